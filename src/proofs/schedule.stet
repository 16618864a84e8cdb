// Lemmas for `settle`, which say that one menu's moves have no bearing on another's.
part of schedule

spec fn agree_at(menu: Int, these: [Entry], those: [Entry]) -> Bool {
  these.size == those.size and every at, (id, it) in these {
    id == those[at].0 and identical(it.guarantees.get(menu), those[at].1.guarantees.get(menu))
  }
}

proof fn ignores_other_menus(moves: [Move], others: [Move], menu: MenuName) {
  require every move in others { move.menu != menu }
  claim plates_moved(moves + others, menu) == plates_moved(moves, menu)
  claim plates_moved(others + moves, menu) == plates_moved(moves, menu)
  claim every id: Text {
    plates_moved_to(moves + others, menu, id) == plates_moved_to(moves, menu, id)
  }

  claim every id: Text {
    plates_moved_to(others + moves, menu, id) == plates_moved_to(moves, menu, id)
  }
}

// Settling another menu leaves this one as it was.
proof fn stays_shared_out(
  settled: Guarantee,
  moves: [Move],
  more: [Move],
  menu: Int,
  so_far: [Entry],
  later: [Entry],
  open: [Entry],
) {
  require is_shared_out(settled, moves, menu, so_far, open), agree_at(menu, so_far, later)
  require every move in more { move.menu != settled.menu }
  claim is_shared_out(settled, moves + more, menu, later, open)

  ignores_other_menus(moves, more, settled.menu)
}

// The menus that were settled before this one make no difference to it.
proof fn becomes_shared_out(
  settled: Guarantee,
  moves: [Move],
  more: [Move],
  menu: Int,
  so_far: [Entry],
  later: [Entry],
  open: [Entry],
) {
  require is_shared_out(settled, more, menu, later, so_far), agree_at(menu, so_far, open)
  require every move in moves { move.menu != settled.menu }
  claim is_shared_out(settled, moves + more, menu, later, open)

  ignores_other_menus(more, moves, settled.menu)
}
