// The rules that every write has to follow, by subject. Their helpers are in changes.stet.
//
// In both files, `before` and `after` are the whole state, `was` and `new` are one row before and
// after, and `now` is only ever the clock. A row that may not exist is `old_row` or `new_row`.
//
// Each `keeps_rule` checks a rule at every write, and the `proved require` that has to follow it
// proves the rule for every route. A `guard_rule` only checks.
part of state

pub State is saved_state.Stored {
  keeps_members = true

  // This runs after every change, whichever route made it. If a rule is broken, nothing is saved.
  fn rules(before: State, after: State, edit tx: Tx) {
    // A new table won't compile until it's listed here, so that it isn't left without rules.
    State {
      weddings: _,
      staff: _,
      contracts: _,
      functions: _,
      households: _,
      eaten: _,
      walk_ins: _,
    } = after

    wedding_rules(before, after, edit tx)
    contract_rules(before, after, edit tx)
    function_rules(before, after, edit tx)
    time_rules(before, after, edit tx)
    plate_rules(before, after, edit tx)
    settlement_rules(before, after, edit tx)
    household_rules(before, after, edit tx)
    meal_rules(before, after, edit tx)

    // No meal takes a set-aside plate. To check that would take a second count of the guests, so
    // it's only proved. It can't join `meal_rules`, because this function passes the proofs of
    // those that it calls on to the routes only while it has a `proved require` of its own.
    if not tx.skips_proof {
      proved require after.keeps_set_aside(before)
    }
  }
}

// ## Weddings and their staff

fn wedding_rules(before: State, after: State, edit tx: Tx) {
  own_weddings = after.weddings.all_changes(before.weddings, (_, old_row, new_row) => {
    old_row is none and new_row is some(new) and new.planner_id == tx.user_id
  })

  kept_own_weddings = tx.keeps_rule("a wedding stays with the planner who made it", own_weddings)
  proved require kept_own_weddings

  chosen_by_planner = after.staff.all_changes(before.staff, ((wedding, member), _, new_row) => {
    after.weddings.get(wedding)?.planner_id == tx.user_id
      and (member == tx.user_id) == (new_row?.role == :planner)
  })

  // This one's proof needs a fact about the rows that the write didn't touch.
  tx.guard_rule("only the planner chooses staff, and stays the only planner", chosen_by_planner)
  if not tx.skips_proof {
    proved require if before.has_true_planners() { chosen_by_planner }
    proved require if before.has_true_planners() { after.has_true_planners() }
  }
}

// ## Contracts

fn contract_rules(before: State, after: State, edit tx: Tx) {
  fixed_terms = after.contracts.all_changes(before.contracts, ((wedding, _), old_row, _) => {
    old_row is none and before.allows(tx.user_id, wedding, :plan)
  })

  kept_fixed_terms =
    tx.keeps_rule("only the planner makes a contract, and it never changes", fixed_terms)
  proved require kept_fixed_terms
}

// ## Functions

fn function_rules(before: State, after: State, edit tx: Tx) {
  planned = after.functions.all_changes(before.functions, ((wedding, _), old_row, new_row) => {
    is_meal = old_row is some(was) and new_row is some(new) and only_serves(was, new)
    before.allows(tx.user_id, wedding, if is_meal { :serve } else { :plan })
  })

  kept_planned = tx.keeps_rule("only the planner promises and settles plates", planned)
  proved require kept_planned

  agreed = after.functions.all_changes(before.functions, ((wedding, _), old_row, new_row) => {
    match (old_row, new_row) {
      (_, none) => true
      (none, some(new)) => after.contracts.get((wedding, new.contract_id)) is some(contract)
        and is_made_from(contract, new)
      (some(was), some(new)) => has_same_terms(was, new)
        or (after.contracts.get((wedding, was.contract_id)) is some(contract)
          and has_rescheduled_terms(contract, was, new, tx.now))
    }
  })

  kept_agreed = tx.keeps_rule("a function has its contract's terms, and keeps them", agreed)
  proved require kept_agreed

  // New times may still make two alike, and earlier builds may have stored copies.
  added_once = after.functions.all_changes(before.functions, (key, old_row, new_row) => {
    match (old_row, new_row) {
      (none, some(new)) => after.is_only_one_like(key, new)
      else => true
    }
  })

  kept_added_once = tx.keeps_rule("a function is never added twice", added_once)
  proved require kept_added_once
}

// ## A function's times

fn time_rules(before: State, after: State, edit tx: Tx) {
  // A deadline that's within a week is then still within a week at the next write, so no number of
  // steps can put it off.
  held = all_edited_functions(before, after, (was, new) => holds_near_deadlines(was, new, tx.now))
  kept_held = tx.keeps_rule("a deadline that's within a week never falls later", held)
  proved require kept_held

  in_advance = all_edited_functions(before, after, (was, new) => {
    has_same_times(was, new) or (is_still_to_come(was, tx.now) and is_still_to_come(new, tx.now))
  })

  kept_in_advance =
    tx.keeps_rule("a function's times change only before its old and new starts", in_advance)
  proved require kept_in_advance

  // New times can't change a bill either, since a settled function never changes.
  only_times = all_edited_functions(before, after, (was, new) => {
    has_same_times(was, new) or has_same_plates(was, new)
  })

  kept_only_times =
    tx.keeps_rule("changing a function's times never changes its plates", only_times)
  proved require kept_only_times

  // A function that has begun can't be canceled, so its caterer has no bill until it ends. Earlier
  // builds may have stored longer ones.
  soon_over = after.functions.all_changes(before.functions, (_, old_row, new_row) => {
    match (old_row, new_row) {
      (_, none) => true
      (some(was), some(new)) if has_same_times(was, new) => true
      (_, some(new)) => new.ends <= new.starts + 24h
    }
  })

  kept_soon_over =
    tx.keeps_rule("a new or rescheduled function ends within 24 hours of its start", soon_over)
  proved require kept_soon_over
}

// ## A function's plates

fn plate_rules(before: State, after: State, edit tx: Tx) {
  // `Guarantee.revise` is proved to keep this. The rule stops a route from swapping in a new one.
  in_range = after.functions.all_changes(before.functions, (_, old_row, new_row) => {
    match (old_row, new_row) {
      (none, _) => true
      (some(was), none) => was.can_cancel(tx.now)
      (some(was), some(new)) => is_permitted_revision(was, new, tx.now)
    }
  })

  kept_in_range = tx.keeps_rule("no revision exceeds what its deadline allows", in_range)
  proved require kept_in_range

  counts_rise = all_edited_functions(before, after, counts_only_rise)
  kept_counts_rise =
    tx.keeps_rule("a plate that was served or moved in is never taken back", counts_rise)
  proved require kept_counts_rise
}

// ## Settling a function

fn settlement_rules(before: State, after: State, edit tx: Tx) {
  final = after.functions.all_old_rows(before.functions, was => not was.is_settled())
  kept_final = tx.keeps_rule("a settled function never changes", final)
  proved require kept_final

  // With `final`, this means that an attendance never changes once it's recorded.
  attended = after.functions.all_changes(before.functions, (_, old_row, new_row) => match new_row {
    none => true
    some(new) => new.is_settled() or new.attendance == old_row?.attendance
  })

  kept_attended = tx.keeps_rule("only settling a function records its attendance", attended)
  proved require kept_attended

  in_transit = after.functions.total_change(before.functions, net_moved_out)
  tx.guard_rule("every plate that's moved forward arrives", in_transit == 0)

  as_billed = after.functions.all_changes(before.functions, ((wedding, _), old_row, new_row) => {
    match new_row {
      none => true
      some(new) if new.is_settled() =>
        is_bill_whole(new) and after.follows_bill(before, wedding, new)
      some(new) => new.moves == (old_row?.moves else [])
    }
  })

  kept_as_billed = tx.keeps_rule(
    "plates move where the bill says, to their own menu under their own contract",
    as_billed,
  )
  proved require kept_as_billed

  // `as_billed` looks at each bill alone, so two in one write could share a delivery.
  one_bill = after.settles_one_function(before)
  kept_one_bill = tx.keeps_rule("a write settles one function", one_bill)
  proved require kept_one_bill

  // At run time, this follows from `in_transit`, `as_billed` and `one_bill`, since `plate_rules`
  // lets no function lose a plate that has moved in.
  if not tx.skips_proof {
    proved require after.gains_only_by_bills(before)
  }
}

// ## Households

fn household_rules(before: State, after: State, edit tx: Tx) {
  coordinated = after.households.all_changes(before.households, (key, old_row, new_row) => {
    before.allows(tx.user_id, key.0, :update_guests)
      and new_row is some(new)
      and new.guests.size >= (old_row?.guests.size else 0)
  })

  kept_coordinated =
    tx.keeps_rule("door staff can't change a household, and nobody removes a guest", coordinated)
  proved require kept_coordinated
}

// ## Meals

fn meal_rules(before: State, after: State, edit tx: Tx) {
  // A record has someone in it, so its function has served a plate and can't be canceled.
  guests_remembered = after.eaten.all_changes(before.eaten, ((wedding, _, _), old_row, new_row) => {
    before.allows(tx.user_id, wedding, :serve)
      and new_row is some(new)
      and not new.is_empty()
      and (old_row else Map()).all((guest, menu) => new.get(guest) == menu)
  })

  bands_remembered = after.walk_ins.all_changes(before.walk_ins, ((wedding, _, _), old_row, _) => {
    before.allows(tx.user_id, wedding, :serve) and old_row is none
  })

  kept_remembered = tx.keeps_rule(
    "meals are recorded at the door, and never forgotten",
    guests_remembered and bands_remembered,
  )
  proved require kept_remembered

  new_diners = after.eaten.total_change(before.eaten, guests => guests.size)
    + after.walk_ins.total_change(before.walk_ins, _ => 1)
  new_plates = after.functions.total_change(before.functions, all_plates_served)
  tx.guard_rule(
    "a plate is counted for each person who eats, and no more",
    new_plates == new_diners,
  )

  guests_match = after.eaten.all_changes(before.eaten, ((wedding, id, _), old_row, new_row) => {
    before.functions.get((wedding, id)) is some(was)
      and after.functions.get((wedding, id)) is some(new)
      and counts_guests(was, new, old_row else Map(), new_row else Map())
  })

  bands_match = after.walk_ins.all_changes(before.walk_ins, ((wedding, id, _), _, new_row) => {
    before.functions.get((wedding, id)) is some(was)
      and after.functions.get((wedding, id)) is some(new)
      and new_row is some(menu)
      and counts_walk_in(was, new, menu)
  })

  kept_meals_match = tx.keeps_rule(
    "a meal is counted at the function and menu that it's recorded for",
    guests_match and bands_match,
  )
  proved require kept_meals_match

  // `guests_match` and `bands_match` look at each record alone, so two in one write could share a
  // count.
  one_record = after.records_one_party(before)
  all_recorded = after.functions.all_changes(before.functions, (key, old_row, new_row) => {
    match new_row {
      none => true
      some(new) => serves_nobody(old_row, new) or after.records_meal_at(before, key)
    }
  })

  kept_recorded = tx.keeps_rule(
    "a write records one card or band, and counts plates only at its function",
    one_record and all_recorded,
  )
  proved require kept_recorded
}

// ## The terms of those proofs

// A wedding's staff have the planner's role just if they made it. A new server starts out that way,
// and every change is proved to keep it so.
spec fn State.has_true_planners(self) -> Bool {
  every key: (Text, Text) {
    if @staff.row(key) is some(post) {
      @weddings.row(key.0) is some(wedding)
        and (post.role == :planner) == (wedding.planner_id == key.1)
    }
  }
}

pub proof fn new_state_has_true_planners() { claim State {}.has_true_planners() }

// A function's plates that have moved in stay as they were, or 0 if it's new, unless it has gained
// just those that a new bill of its wedding lists for it.
spec fn State.gains_only_by_bills(self, before: State) -> Bool {
  every key: (Text, Text) {
    if @functions.row(key) is some(new) {
      new.gains_nothing(before.functions.row(key))
        or any id: Text { @has_billed(before, (key.0, id), key) }
    }
  }
}

spec fn State.has_billed(self, before: State, from: (Text, Text), to: (Text, Text)) -> Bool {
  before.functions.row(from) is some(open)
    and not open.is_settled()
    and @functions.row(from) is some(sender)
    and sender.is_settled()
    and @has_received(before, to, sender)
}

// Wherever a plate has been handed out, no more guests than before are awaited who need that menu
// and have no plate left. So it wasn't a set-aside plate, or it went to one of those guests.
spec fn State.keeps_set_aside(self, before: State) -> Bool {
  every key: (Text, Text) {
    if before.functions.row(key) is some(was) and @functions.row(key) is some(new) {
      every at, guarantee in new.guarantees {
        if was.guarantees.get(at) is some(had) and guarantee.served > had.served {
          guarantee.short_of(@all_awaited(key.0, key.1, new, :needs(guarantee.menu), none))
            <= had.short_of(before.all_awaited(key.0, key.1, was, :needs(had.menu), none))
        }
      }
    }
  }
}
