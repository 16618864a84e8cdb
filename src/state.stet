// The stored data, and the rules that every change to it has to follow. The tables are private, so
// routes reach them only through access.stet.
part access, changes, meals, settling, proofs/state

import error
import json { Json }
import server/saved_state { Tx }
import server/store
import ./contract { Contract, Deadline, Plates }
import ./door { Serving }
import ./function { Attendance, Function, plates_moved, plates_moved_to }
import ./guarantee { Guarantee, Limit }
import ./headcount { attends, awaited_diets, Eaten, Headcount, listed_and_came, Party }
import ./household { Diet, Household }
import ./names { MenuName, Name }
import ./schedule
import ./stock { running_out, Stock }

pub data Wedding { name: Name, planner_id: Text }
data WeddingIndexes { planner: store.Index<Text> }

WeddingIndexes is store.Indexes<Text, Wedding> {
  fn add_keys(edit self, _id: Text, wedding: Wedding) { @planner.add(wedding.planner_id) }
}

pub type Role = planner | coordinator | door
pub Role is Json

// `name` is the name of the member's account, which never changes.
pub data Post { name: Text, role: Role }
data PostIndexes { member: store.Index<Text> }

PostIndexes is store.Indexes<(Text, Text), Post> {
  fn add_keys(edit self, key: (Text, Text), _post: Post) { @member.add(key.1) }
}

// Every key begins with a wedding's id.
pub type State {
  weddings: store.Table<Text, Wedding, store.InMemory, WeddingIndexes> = store.Table(),
  staff: store.Table<(Text, Text), Post, store.InMemory, PostIndexes> = store.Table(),  // by member
  contracts: store.Table<(Text, Text), Contract> = store.Table(),
  functions: store.Table<(Text, Text), Function> = store.Table(),
  households: store.Table<(Text, Text), Household> = store.Table(),     // by card
  eaten: store.Table<(Text, Text, Text), Eaten> = store.Table(),        // by function and card
  walk_ins: store.Table<(Text, Text, Text), MenuName> = store.Table(),  // by function and band
}

pub State is store.Tables

pub const database = saved_state.Database<State>.new()

pub State is saved_state.Stored {
  keeps_members = true

  // This runs after every change, whichever route made it. If a rule is broken, nothing is saved.
  fn rules(before: State, after: State, edit tx: Tx) {
    // A new table won't compile until it's listed here.
    State { weddings, staff, contracts, functions, households, eaten, walk_ins } = after

    own_weddings = weddings.all_changes(before.weddings, (_, was, now) => {
      was is none and now is some(wedding) and wedding.planner_id == tx.user_id
    })

    kept_own_weddings = tx.keeps_rule("a wedding stays with the planner who made it", own_weddings)
    proved require kept_own_weddings

    chosen_by_planner = staff.all_changes(before.staff, ((wedding, member), _, post) => {
      weddings.get(wedding)?.planner_id == tx.user_id
        and (member == tx.user_id) == (post?.role == :planner)
    })

    tx.guard_rule("only the planner chooses staff, and stays the only planner", chosen_by_planner)
    if not tx.skips_proof {
      proved require if before.has_true_planners() { chosen_by_planner }
      proved require if before.has_true_planners() { after.has_true_planners() }
    }

    fixed_terms = contracts.all_changes(before.contracts, ((wedding, _), was, _) => {
      was is none and before.allows(tx.user_id, wedding, :plan)
    })

    kept_fixed_terms =
      tx.keeps_rule("only the planner makes a contract, and it never changes", fixed_terms)
    proved require kept_fixed_terms

    planned = functions.all_changes(before.functions, ((wedding, _), was, now) => {
      is_meal = was is some(first) and now is some(second) and only_serves(first, second)
      before.allows(tx.user_id, wedding, if is_meal { :serve } else { :plan })
    })

    kept_planned = tx.keeps_rule("only the planner promises and settles plates", planned)
    proved require kept_planned

    agreed = functions.all_changes(before.functions, ((wedding, _), was, now) => match (was, now) {
      (_, none) => true
      (none, some(added)) => contracts.get((wedding, added.contract_id)) is some(contract)
        and is_made_from(contract, added)
      (some(first), some(second)) => has_same_terms(first, second)
        or (contracts.get((wedding, first.contract_id)) is some(contract)
          and has_rescheduled_terms(contract, first, second, tx.now))
    })

    kept_agreed = tx.keeps_rule("a function has its contract's terms, and keeps them", agreed)
    proved require kept_agreed

    // A deadline that's within a week is then still within a week at the next write, so no number
    // of steps can put it off.
    held = functions.all_changes(before.functions, (_, was, now) => match (was, now) {
      (some(first), some(second)) => holds_near_deadlines(first, second, tx.now)
      else => true
    })

    kept_held = tx.keeps_rule("a deadline that's within a week never falls later", held)
    proved require kept_held

    in_advance = functions.all_changes(before.functions, (_, was, now) => match (was, now) {
      (some(first), some(second)) => has_same_times(first, second)
        or (is_still_to_come(first, tx.now) and is_still_to_come(second, tx.now))
      else => true
    })

    kept_in_advance =
      tx.keeps_rule("a function's times change only before its old and new starts", in_advance)
    proved require kept_in_advance

    // Nor can it change a bill, since a settled function never changes.
    only_times = functions.all_changes(before.functions, (_, was, now) => match (was, now) {
      (some(first), some(second)) => has_same_times(first, second) or has_same_plates(first, second)
      else => true
    })

    kept_only_times =
      tx.keeps_rule("changing a function's times never changes its plates", only_times)
    proved require kept_only_times

    // One that has begun can't be canceled, so its caterer has no bill until it ends. Earlier
    // builds may have stored longer ones.
    soon_over = functions.all_changes(before.functions, (_, was, now) => match (was, now) {
      (_, none) => true
      (some(first), some(second)) if has_same_times(first, second) => true
      (_, some(function)) => function.ends <= function.starts + 24h
    })

    kept_soon_over =
      tx.keeps_rule("a new or rescheduled function ends within 24 hours of its start", soon_over)
    proved require kept_soon_over

    // New times may still make two alike, and earlier builds may have stored copies.
    added_once = functions.all_changes(before.functions, (key, was, now) => match (was, now) {
      (none, some(added)) => after.is_only_one_like(key, added)
      else => true
    })

    kept_added_once = tx.keeps_rule("a function is never added twice", added_once)
    proved require kept_added_once

    // `Guarantee.revise` is proved to keep this. The rule stops a route from swapping in a new one.
    in_range = functions.all_changes(before.functions, (_, was, now) => match (was, now) {
      (none, _) => true
      (some(canceled), none) => canceled.can_cancel(tx.now)
      (some(first), some(second)) => is_permitted_revision(first, second, tx.now)
    })

    kept_in_range = tx.keeps_rule("no revision exceeds what its deadline allows", in_range)
    proved require kept_in_range

    coordinated = households.all_changes(before.households, ((wedding, _), was, now) => {
      before.allows(tx.user_id, wedding, :update_guests)
        and now is some(household)
        and household.guests.size >= (was?.guests.size else 0)
    })

    kept_coordinated =
      tx.keeps_rule("door staff can't change a household, and nobody removes a guest", coordinated)
    proved require kept_coordinated

    // A record has someone in it, so its function has served a plate and can't be canceled.
    remembered = eaten.all_changes(before.eaten, ((wedding, _, _), was, now) => {
      before.allows(tx.user_id, wedding, :serve)
        and now is some(guests)
        and not guests.is_empty()
        and (was else Map()).all((guest, menu) => guests.get(guest) == menu)
    })

    walk_ins_remembered = walk_ins.all_changes(before.walk_ins, ((wedding, _, _), was, _) => {
      before.allows(tx.user_id, wedding, :serve) and was is none
    })

    kept_remembered = tx.keeps_rule(
      "meals are recorded at the door, and never forgotten",
      remembered and walk_ins_remembered,
    )
    proved require kept_remembered

    new_diners = eaten.total_change(before.eaten, guests => guests.size)
      + walk_ins.total_change(before.walk_ins, _ => 1)
    new_plates = functions.total_change(before.functions, all_plates_served)
    tx.guard_rule(
      "a plate is counted for each person who eats, and no more",
      new_plates == new_diners,
    )

    counts_rise = functions.all_changes(before.functions, (_, was, now) => match (was, now) {
      (some(first), some(second)) => counts_only_rise(first, second)
      else => true
    })

    kept_counts_rise =
      tx.keeps_rule("a plate that was served or moved in is never taken back", counts_rise)
    proved require kept_counts_rise

    guests_match = eaten.all_changes(before.eaten, ((wedding, id, _), was, now) => {
      before.functions.get((wedding, id)) is some(first)
        and functions.get((wedding, id)) is some(second)
        and counts_guests(first, second, was else Map(), now else Map())
    })

    walk_ins_match = walk_ins.all_changes(before.walk_ins, ((wedding, id, _), _, now) => {
      before.functions.get((wedding, id)) is some(first)
        and functions.get((wedding, id)) is some(second)
        and now is some(menu)
        and counts_walk_in(first, second, menu)
    })

    kept_meals_match = tx.keeps_rule(
      "a meal is counted at the function and menu that it's recorded for",
      guests_match and walk_ins_match,
    )
    proved require kept_meals_match

    // The rule above looks at each record alone, so two in one write could share a count.
    one_record = after.records_one_party(before)
    all_recorded = functions.all_changes(before.functions, (key, was, now) => match now {
      none => true
      some(function) => serves_nobody(was, function) or after.records_meal_at(before, key)
    })

    kept_recorded = tx.keeps_rule(
      "a write records one card or band, and counts plates only at its function",
      one_record and all_recorded,
    )
    proved require kept_recorded

    // To check this would take a second count of the guests, so it's only proved.
    if not tx.skips_proof {
      proved require after.keeps_set_aside(before)
    }

    final = functions.all_old_rows(before.functions, function => not function.is_settled())
    kept_final = tx.keeps_rule("a settled function never changes", final)
    proved require kept_final

    // With the rule above, an attendance never changes once it's recorded.
    attended = functions.all_changes(before.functions, (_, was, now) => match now {
      none => true
      some(function) => function.is_settled() or function.attendance == was?.attendance
    })

    kept_attended = tx.keeps_rule("only settling a function records its attendance", attended)
    proved require kept_attended

    in_transit = functions.total_change(before.functions, net_moved_out)
    tx.guard_rule("every plate that's moved forward arrives", in_transit == 0)

    as_billed = functions.all_changes(before.functions, ((wedding, _), was, now) => match now {
      none => true
      some(sender) if sender.is_settled() =>
        is_bill_whole(sender) and after.follows_bill(before, wedding, sender)
      some(open) => open.moves == (was?.moves else [])
    })

    kept_as_billed = tx.keeps_rule(
      "plates move where the bill says, to their own menu under their own contract",
      as_billed,
    )
    proved require kept_as_billed

    // As with meals, two bills in one write could share a delivery.
    kept_one_bill =
      tx.keeps_rule("a write settles one function", after.settles_one_function(before))
    proved require kept_one_bill

    // At run time, this follows from the last three rules.
    if not tx.skips_proof {
      proved require after.gains_only_by_bills(before)
    }
  }
}

// Wherever a plate has been handed out, no more guests than before are awaited who need that menu
// and have no plate left. So it wasn't a set-aside plate, or it went to one of those guests.
spec fn State.keeps_set_aside(self, before: State) -> Bool {
  every key: (Text, Text) {
    if before.functions.row(key) is some(was) and @functions.row(key) is some(new) {
      every at, guarantee in new.guarantees {
        if was.guarantees.get(at) is some(had) and guarantee.served > had.served {
          guarantee.short_of(@all_awaited(key.0, key.1, new, :needs(guarantee.menu), none))
            <= had.short_of(before.all_awaited(key.0, key.1, was, :needs(had.menu), none))
        }
      }
    }
  }
}

// A function's plates that have moved in stay as they were, or 0 if it's new, unless it has gained
// just those that a new bill of its wedding lists for it.
spec fn State.gains_only_by_bills(self, before: State) -> Bool {
  every key: (Text, Text) {
    if @functions.row(key) is some(new) {
      new.gains_nothing(before.functions.row(key))
        or any id: Text { @has_billed(before, (key.0, id), key) }
    }
  }
}

spec fn State.has_billed(self, before: State, from: (Text, Text), to: (Text, Text)) -> Bool {
  before.functions.row(from) is some(open)
    and not open.is_settled()
    and @functions.row(from) is some(sender)
    and sender.is_settled()
    and @has_received(before, to, sender)
}

// A wedding's staff have the planner's role just if they made it. A new server starts out that way,
// and every change is proved to keep it so.
spec fn State.has_true_planners(self) -> Bool {
  every key: (Text, Text) {
    if @staff.row(key) is some(post) {
      @weddings.row(key.0) is some(wedding)
        and (post.role == :planner) == (wedding.planner_id == key.1)
    }
  }
}

pub proof fn new_state_has_true_planners() { claim State {}.has_true_planners() }
