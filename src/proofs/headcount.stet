// Lemmas about where guests eat when a menu starts or stops being cooked.
part of headcount

// Opening some menus sends no more guests to one that's still closed.
pub proof fn Headcount.opening_menus(self, function: Function, opened: Function) {
  require opened.has_menus_of(function)
  require every at, it in function.guarantees { it.plates == 0 or opened.guarantees[at].plates > 0 }
  claim every at, it in opened.guarantees {
    if it.plates == 0 { @eating(opened, at) <= @eating(function, at) }
  }
}

// Closing menus that nobody would eat from moves no guest.
pub proof fn Headcount.closing_idle_menus(self, function: Function, closed: Function) {
  require closed.has_menus_of(function)
  require every at, it in function.guarantees {
    if it.plates == 0 {
      closed.guarantees[at].plates == 0
    } else {
      closed.guarantees[at].plates > 0 or @eating(function, at) == 0
    }
  }

  claim every menu: Int { @eating(closed, menu) == @eating(function, menu) }
}
