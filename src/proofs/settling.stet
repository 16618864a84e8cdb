// Lemmas for `settle`, which say that one menu's moves have no bearing on another's.
part of settling

spec fn agree_at(menu: Int, these: [Entry], those: [Entry]) -> Bool {
  these.size == those.size and every at, (id, it) in these {
    id == those[at].0 and identical(it.guarantees.get(menu), those[at].1.guarantees.get(menu))
  }
}

// Settling another menu leaves this one as it was.
proof fn stays_shared_out(
  settled: Guarantee,
  moves: [Move],
  more: [Move],
  menu: Int,
  so_far: [Entry],
  later: [Entry],
  open: [Entry],
) {
  require is_shared_out(settled, moves, menu, so_far, open), agree_at(menu, so_far, later)
  require every move in more { move.menu != settled.menu }
  claim is_shared_out(settled, moves + more, menu, later, open)
}

// The menus that were settled before this one make no difference to it.
proof fn becomes_shared_out(
  settled: Guarantee,
  moves: [Move],
  more: [Move],
  menu: Int,
  so_far: [Entry],
  later: [Entry],
  open: [Entry],
) {
  require is_shared_out(settled, more, menu, later, so_far), agree_at(menu, so_far, open)
  require every move in moves { move.menu != settled.menu }
  claim is_shared_out(settled, moves + more, menu, later, open)
}
