// Settles a function, which involves the others that are under the same contract.
part proofs/settling

import ./function { Entry, Function, Move, plates_moved, plates_moved_to }
import ./guarantee { Guarantee }

pub type NotReady = not_over | earlier_unsettled

// Whether unused plates can move from one function to the other.
fn leads_to(earlier: Function, later: Function) -> Bool {
  earlier.contract_id == later.contract_id and earlier.ends <= later.starts
}

// Earlier functions have to go first, or their plates would find this one already closed.
fn refusal(function: Function, schedule: [Entry], now: Moment) -> NotReady? {
  if now < function.ends { return :not_over }
  if schedule.any(((_, other)) => leads_to(other, function) and not other.is_settled()) {
    return :earlier_unsettled
  }

  none
}

fn has_same_menus(function: Function, other: Function) -> Bool {
  function.guarantees.size == other.guarantees.size
    and every at, guarantee in function.guarantees { other.guarantees[at].menu == guarantee.menu }
}

// Settles a function, and returns the later ones with the plates that have moved into them.
// `schedule` is the wedding's functions in order, so plates go to the nearest that has room.
pub fn settle(edit function: Function, schedule: [Entry], now: Moment) -> List<Entry> {
  require not function.is_settled(), function.moves.is_empty(), function.has_distinct_menus()
  require every (_, other) in schedule {
    other.contract_id != function.contract_id or has_same_menus(function, other)
  }

  proved require schedule.all_distinct(entry => entry.0)

  // It's settled once it has ended, and nothing could still move plates into it.
  claim succeeds
    == (now >= function.ends and every (_, other) in schedule {
      other.contract_id != function.contract_id
        or other.ends > function.starts
        or other.is_settled()
    })

  // Plates go only to the contract's open functions that start once this one has ended, and the
  // bill names no other function or menu.
  spec open = followers(old function, schedule)
  claim if succeeds {
    changes_only_guarantees(function, old function, result, open)
  }

  claim if succeeds { names_only(function.moves, (old function).guarantees, open) }

  claim if succeeds { result.all_distinct(entry => entry.0) }

  // Every menu is settled, and its plates go where the bill says.
  claim if succeeds {
    every menu, settled in function.guarantees {
      settled.is_settlement_of((old function).guarantees[menu])
        and is_shared_out(settled, function.moves, menu, result, open)
    }
  }

  // So in all:
  claim if succeeds { function.is_settlement_of(old function) }
  claim if succeeds {
    every at, (id, receiver) in result { receiver.has_received(open[at].1, id, function) }
  }

  if refusal(function, schedule, now) is some(reason) { fail reason }

  var later = schedule.filter(((_, other)) => leads_to(function, other) and not other.is_settled())
  prove identical(later, open)
  prove later.all_distinct(entry => entry.0)
  spec was = function
  for menu in 0..function.guarantees.size {
    invariant changes_only_guarantees(function, was, later, open)
    invariant later.all_distinct(entry => entry.0)
    invariant every at, it in function.guarantees { it.menu == was.guarantees[at].menu }
    invariant names_only(function.moves, was.guarantees[..menu], open)
    invariant every done in 0..menu {
      function.guarantees[done].is_settlement_of(was.guarantees[done])
        and is_shared_out(function.guarantees[done], function.moves, done, later, open)
    }

    invariant every left in menu..function.guarantees.size {
      identical(function.guarantees[left], was.guarantees[left]) and every at, (_, other) in later {
        identical(other.guarantees[left], open[at].1.guarantees[left])
      }
    }

    spec earlier_moves = function.moves
    spec so_far = later
    moves = settle_menu(edit function.guarantees[menu], menu, edit later)
    prove every done in 0..menu {
      is_shared_out(function.guarantees[done], earlier_moves + moves, done, later, open)
    } by {
      stays_shared_out(function.guarantees[done], earlier_moves, moves, done, so_far, later, open)
    }

    prove is_shared_out(function.guarantees[menu], earlier_moves + moves, menu, later, open) by {
      becomes_shared_out(function.guarantees[menu], earlier_moves, moves, menu, so_far, later, open)
    }

    function.moves.append(moves)
  }

  later
}

// Settles one guarantee into those at the place `menu` in the later functions.
fn settle_menu(edit guarantee: Guarantee, menu: Size, edit later: List<Entry>) -> List<Move> {
  proved require later.all_distinct(entry => entry.0)
  proved require every (_, other) in later { other.guarantees.get(menu)?.menu == guarantee.menu }
  claim guarantee.is_settlement_of(old guarantee)
  claim is_shared_out(guarantee, result, menu, later, old later)
  claim names_only(result, [guarantee], old later)
  claim later.size == (old later).size and every at, (id, was) in old later {
    later[at].0 == id and differs_only_at(later[at].1, was, menu)
  }

  spec open = later
  var receivers = later.map(((_, other)) => copy other.guarantees[menu])
  spec before = receivers
  guarantee.settle(edit receivers)
  var moves = List<Move>()
  for at, receiver in receivers {
    invariant every i in at..later.size {
      identical(later[i], open[i]) and plates_moved_to(moves, guarantee.menu, open[i].0) == 0
    }

    invariant every i in 0..at {
      later[i].0 == open[i].0
        and differs_only_at(later[i].1, open[i].1, menu)
        and identical(later[i].1.guarantees[menu], receivers[i])
        and plates_moved_to(moves, guarantee.menu, open[i].0)
          == receivers[i].moved_in - before[i].moved_in
    }

    invariant plates_moved(moves, guarantee.menu)
      == receivers[..at].sum(it => Int(it.moved_in)) - before[..at].sum(it => Int(it.moved_in))

    plates = receiver.moved_in - later[at].1.guarantees[menu].moved_in
    if plates == 0 { continue }
    moves.push(Move { menu: receiver.menu, to: later[at].0, plates })
    later[at].1.guarantees[menu] = receiver
  }

  moves
}

// ## The terms of those claims

spec fn followers(function: Function, schedule: [Entry]) -> [Entry] {
  schedule.filter(((_, other)) => {
    other.contract_id == function.contract_id
      and other.starts >= function.ends
      and not other.is_settled()
  })
}

// Settling changes no names, times or contracts, and loses no function or menu.
spec fn changes_only_guarantees(
  function: Function,
  was: Function,
  later: [Entry],
  open: [Entry],
) -> Bool {
  identical(function, Function { ..was, guarantees: function.guarantees, moves: function.moves })
    and function.guarantees.size == was.guarantees.size
    and later.size == open.size
    and every at, (id, other) in later {
      id == open[at].0
        and identical(other, Function { ..open[at].1, guarantees: other.guarantees })
        and other.guarantees.size == was.guarantees.size
    }
}

// Whether `settled` has shared out its plates among the guarantees at the place `menu`, in
// functions that were `open` and are now `later`:
// - `moves` add up to the plates that left it, and to those that reached each function.
// - Each receiver is for the same menu, and gains plates with no other change.
// - If one still has room, then no plate passed it, and none that could move was forfeited.
spec fn is_shared_out(
  settled: Guarantee,
  moves: [Move],
  menu: Int,
  later: [Entry],
  open: [Entry],
) -> Bool {
  plates_moved(moves, settled.menu) == settled.moved_out()
    and later.size == open.size
    and every at, (id, other) in later {
      other.guarantees.get(menu) is some(receiver)
        and open[at].1.guarantees.get(menu) is some(was)
        and receiver.menu == settled.menu
        and receiver.is_credit_to(was)
        and receiver.moved_in == was.moved_in + plates_moved_to(moves, settled.menu, id)
        and (receiver.is_full()
          or (settled.moved_all_it_may() and every further in at + 1..later.size {
            later[further].1.guarantees.get(menu)?.moved_in
              == open[further].1.guarantees.get(menu)?.moved_in
          }))
    }
}

spec fn names_only(moves: [Move], guarantees: [Guarantee], functions: [Entry]) -> Bool {
  every move in moves {
    move.plates > 0
      and guarantees.any(guarantee => guarantee.menu == move.menu)
      and functions.any(entry => entry.0 == move.to)
  }
}

spec fn differs_only_at(new: Function, was: Function, menu: Int) -> Bool {
  identical(new, Function { ..was, guarantees: new.guarantees })
    and new.guarantees.size == was.guarantees.size
    and every at, guarantee in new.guarantees {
      at == menu or identical(guarantee, was.guarantees[at])
    }
}
