// What rules.stet asks about a change, under the same headings and names. These don't call the code
// that makes the changes, so a slip in that isn't repeated here.
part of state

// ## Functions

// Whether this holds of each function that changed, but for those that were added or removed.
fn all_edited_functions(
  before: State,
  after: State,
  holds: fn(Function, Function) -> Bool,
) -> Bool {
  after.functions.all_changes(before.functions, (_, old_row, new_row) => match (old_row, new_row) {
    (some(was), some(new)) => holds(was, new)
    else => true
  })
}

// Door staff can raise the counts of meals, and change nothing else.
fn only_serves(was: Function, new: Function) -> Bool {
  // A new field won't compile until it's listed here, or below.
  Function { name, contract_id, starts, ends, guarantees, moves, kind, estimate, attendance } = new
  name == was.name
    and contract_id == was.contract_id
    and starts == was.starts
    and ends == was.ends
    and moves == was.moves
    and kind == was.kind
    and estimate == was.estimate
    and attendance == was.attendance
    and guarantees.size == was.guarantees.size
    and every at, guarantee in guarantees { only_counts_meals(was.guarantees[at], guarantee) }
}

fn only_counts_meals(was: Guarantee, new: Guarantee) -> Bool {
  Guarantee {
    menu,
    price,
    margin_percent,
    move_percent,
    plates,
    moved_in,
    limits,
    served,
    second_helpings,
    settlement,
  } = new

  menu == was.menu
    and price == was.price
    and margin_percent == was.margin_percent
    and move_percent == was.move_percent
    and plates == was.plates
    and moved_in == was.moved_in
    and limits == was.limits
    and settlement == was.settlement
    and served >= was.served
    and second_helpings >= was.second_helpings
}

fn is_made_from(contract: Contract, function: Function) -> Bool {
  function.guarantees.size == contract.menus.size and every at, guarantee in function.guarantees {
    guarantee.menu == contract.menus[at].name
      and guarantee.price == contract.menus[at].price
      and guarantee.margin_percent == contract.margin_percent
      and guarantee.move_percent == contract.move_percent
      and guarantee.limits.any(
        it => it.at == function.starts and it.percent == 0 and it.plates == 0
      )
      and contract.deadlines.all(deadline => {
        guarantee.limits.any(it => {
          it.at == function.starts - 1h * deadline.hours_before
            and it.percent == deadline.percent
            and it.plates == deadline.plates
        })
      })
  }
}

fn has_same_terms(was: Function, new: Function) -> Bool {
  new.contract_id == was.contract_id
    and has_same_times(was, new)
    and new.guarantees.size == was.guarantees.size
    and every at, guarantee in new.guarantees { keeps_terms(was.guarantees[at], guarantee) }
}

fn keeps_terms(was: Guarantee, new: Guarantee) -> Bool {
  keeps_menu_terms(was, new)
    and new.limits.size == was.limits.size
    and every i, limit in new.limits { limit == Limit { ..was.limits[i], base: limit.base } }
}

fn keeps_menu_terms(was: Guarantee, new: Guarantee) -> Bool {
  new.menu == was.menu
    and new.price == was.price
    and new.margin_percent == was.margin_percent
    and new.move_percent == was.move_percent
}

// Whether it keeps its terms, but that the deadlines that were still ahead follow its new start as
// far as they may, and hold the guarantees as they stand.
fn has_rescheduled_terms(contract: Contract, was: Function, new: Function, now: Moment) -> Bool {
  new.contract_id == was.contract_id
    and new.guarantees.size == was.guarantees.size
    and every at, had in was.guarantees {
      keeps_menu_terms(had, new.guarantees[at])
        and new.guarantees[at].limits.size == had.limits.size
        and every i, limit in had.limits {
          agreed = agreed_limit(contract, i, new.starts, base: new.guarantees[at].plates)
          new.guarantees[at].limits[i]
            == if now >= limit.at {
              limit
            } else if i < contract.deadlines.size and limit.at <= min(now + 168h, agreed.at) {
              Limit { ..agreed, at: limit.at }
            } else {
              agreed
            }
        }
    }
}

// The limit that follows the contract's deadlines is for the start itself.
fn agreed_limit(contract: Contract, place: Size, starts: Moment, base: Plates) -> Limit {
  deadline = contract.deadlines.get(place) else Deadline { hours_before: 0, percent: 0 }
  Deadline { hours_before, percent, plates } = deadline
  Limit { at: starts - 1h * hours_before, percent, plates, base }
}

// Whether each of the wedding's other functions has another name, contract or times.
fn State.is_only_one_like(self, key: (Text, Text), function: Function) -> Bool {
  @functions.all().under(key.0).to_list().all(((other_key, other)) => {
    other_key == key
      or other.name != function.name
      or other.contract_id != function.contract_id
      or not has_same_times(other, function)
  })
}

// ## A function's times

fn has_same_times(was: Function, new: Function) -> Bool {
  new.starts == was.starts and new.ends == was.ends
}

// Whether no deadline that had passed, or was within a week, is any later. A guarantee's last limit
// is the start, which isn't one of those.
fn holds_near_deadlines(was: Function, new: Function, now: Moment) -> Bool {
  new.guarantees.size == was.guarantees.size and every at, had in was.guarantees {
    new.guarantees[at].limits.size == had.limits.size and every i, limit in had.limits {
      i == had.limits.size - 1
        or limit.at > now + 168h
        or new.guarantees[at].limits[i].at <= limit.at
    }
  }
}

fn is_still_to_come(function: Function, now: Moment) -> Bool {
  now < function.starts and function.guarantees.all(it => it.served == 0 and it.settlement is none)
}

fn has_same_plates(was: Function, new: Function) -> Bool {
  new.guarantees.size == was.guarantees.size and every at, guarantee in new.guarantees {
    guarantee.plates == was.guarantees[at].plates
      and guarantee.moved_in == was.guarantees[at].moved_in
  }
}

// ## A function's plates

fn is_permitted_revision(was: Function, new: Function, now: Moment) -> Bool {
  was.guarantees.size == new.guarantees.size and every at, guarantee in was.guarantees {
    guarantee.range(now).has(new.guarantees[at].plates)
      and guarantee.limits.all(limit => now < limit.at or new.guarantees[at].limits.has(limit))
  }
}

fn counts_only_rise(was: Function, new: Function) -> Bool {
  new.guarantees.size == was.guarantees.size and every at, guarantee in new.guarantees {
    guarantee.served >= was.guarantees[at].served
      and guarantee.moved_in >= was.guarantees[at].moved_in
  }
}

// ## Settling a function

fn net_moved_out(function: Function) -> Int {
  function.guarantees.sum(
    guarantee => Int(guarantee.settlement?.moved_out else 0) - guarantee.moved_in
  )
}

fn billed(function: Function, menu: MenuName) -> Int {
  claim result == plates_moved(function.moves, menu)

  function.moves.sum(move => if move.menu == menu { Int(move.plates) } else { 0 })
}

fn billed_to(function: Function, menu: MenuName, id: Str) -> Int {
  claim result == plates_moved_to(function.moves, menu, id)

  function.moves.sum(move => if move.menu == menu and move.to == id { Int(move.plates) } else { 0 })
}

// Every menu is settled, and the moves that are listed for it add up to the plates that left it.
fn is_bill_whole(function: Function) -> Bool {
  function.guarantees.all(guarantee => {
    guarantee.settlement is some(settled) and billed(function, guarantee.menu) == settled.moved_out
  })
}

fn State.follows_bill(self, before: State, wedding: Text, sender: Function) -> Bool {
  claim if @has_delivered(before, wedding, sender) { result }

  sender.moves.all(move => {
    before.functions.get((wedding, move.to)) is some(was)
      and @functions.get((wedding, move.to)) is some(new)
      and receives(was, new, sender, move.menu, move.to)
  })
}

// Whether the function `id` may have the sender's plates of a menu, and gains as many as are
// billed.
fn receives(was: Function, new: Function, sender: Function, menu: MenuName, id: Text) -> Bool {
  claim if new.has_received(was, id, sender) and sender.guarantees.any(it => it.menu == menu) {
    result
  }

  new.contract_id == sender.contract_id
    and new.starts >= sender.ends
    and any at, guarantee in new.guarantees {
      guarantee.menu == menu
        and was.guarantees.get(at)?.moved_in == guarantee.moved_in - billed_to(sender, menu, id)
    }
}

fn State.settles_one_function(self, before: State) -> Bool {
  @functions.all_changes(before.functions, (key, _, new_row) => {
    new_row?.is_settled() != true
      or @functions.all_changes(
        before.functions,
        (other, _, it) => other == key or it?.is_settled() != true,
      )
  })
}

// ## Meals

fn all_plates_served(function: Function) -> Int {
  function.guarantees.sum(guarantee => Int(guarantee.served))
}

fn plates_served(function: Function, menu: MenuName) -> Int {
  claim result == function.served_from(menu)

  function.guarantees.sum(guarantee => if guarantee.menu == menu {
    Int(guarantee.served)
  } else {
    0
  })
}

fn diners(eaten: Eaten, menu: MenuName) -> Int {
  claim result == eaten.values().count(had => had == menu)

  eaten.count((_, had) => had == menu)
}

// Whether every menu has counted just a household's new diners.
fn counts_guests(was: Function, new: Function, had_eaten: Eaten, eaten: Eaten) -> Bool {
  every _, menu in eaten { counts_diners(was, new, had_eaten, eaten, menu) }
    and new.guarantees.all(guarantee => {
      counts_diners(was, new, had_eaten, eaten, guarantee.menu)
    })
}

fn counts_diners(
  was: Function,
  new: Function,
  had_eaten: Eaten,
  eaten: Eaten,
  menu: MenuName,
) -> Bool {
  plates_served(new, menu) - plates_served(was, menu)
    == diners(eaten, menu) - diners(had_eaten, menu)
}

// Whether this menu has counted one more plate, and the others none.
fn counts_walk_in(was: Function, new: Function, menu: MenuName) -> Bool {
  plates_served(new, menu) == plates_served(was, menu) + 1 and new.guarantees.all(other => {
    other.menu == menu or plates_served(new, other.menu) == plates_served(was, other.menu)
  })
}

// Whether at most one household's or walk-in's record has changed.
fn State.records_one_party(self, before: State) -> Bool {
  @eaten.all_changes(before.eaten, (key, _, _) => {
    @eaten.all_changes(before.eaten, (other, _, _) => other == key)
      and @walk_ins.all_changes(before.walk_ins, (_, _, _) => false)
  })
    and @walk_ins.all_changes(before.walk_ins, (key, _, _) => {
      @walk_ins.all_changes(before.walk_ins, (other, _, _) => other == key)
    })
}

// Whether no count of plates served has moved. A new function's start at 0.
fn serves_nobody(old_row: Function?, new: Function) -> Bool {
  was = old_row else return new.guarantees.all(guarantee => guarantee.served == 0)
  every at, guarantee in new.guarantees { was.guarantees.get(at)?.served == guarantee.served }
}

// Whether any record of meals at this function has changed.
fn State.records_meal_at(self, before: State, function: (Text, Text)) -> Bool {
  not (@eaten.all_changes(before.eaten, (key, _, _) => key.0 != function.0 or key.1 != function.1)
    and @walk_ins.all_changes(
      before.walk_ins,
      (key, _, _) => key.0 != function.0 or key.1 != function.1,
    ))
}
