// What each menu's guarantee should be revised to.
import json { Json }
import ./function { Function, Turnout }
import ./contract { Plates }
import ./headcount { Headcount }

pub data Recommendation {
  menu: Text,
  guaranteed: Int,
  expected: Int,
  lowest: Int,
  highest: Int,
  recommended: Plates,
  shortfall: Int,     // guests whom this menu couldn't feed, even with the caterer's margin
  flexible: Int = 0,  // those of its awaited guests who could eat from another
}

pub Recommendation is Json { skip flexible }

// Whether it's advised as high as it may go, or isn't being cooked at all.
spec fn Recommendation.is_full(self) -> Bool {
  @recommended == @highest or @recommended == @guaranteed == 0
}

// How many guests could eat from any menu but don't fit their own, beyond the plates that the other
// menus have to spare.
spec fn going_without(menus: [Recommendation]) -> Int {
  menus.sum(it => min(it.shortfall, it.flexible) - max(it.recommended - it.expected, 0))
}

// Whether `revised` has the function's menus, each with the guarantee that's recommended.
spec fn follows(revised: Function, function: Function, menus: [Recommendation]) -> Bool {
  revised.has_menus_of(function)
    and every at, guarantee in revised.guarantees { menus.get(at)?.recommended == guarantee.plates }
}

// Whether `share` is that percentage of the guests, rounded up.
spec fn is_share(share: Int, guests: Int, percent: Int) -> Bool {
  (share - 1) * 100 < guests * percent <= share * 100
}

fn likely_to_come(guests: Size, turnout: Turnout) -> Int {
  claim is_share(result, guests, turnout)
  claim result >= 0 and (result == 0) == (guests == 0)

  (guests * turnout).ceil_div(100)
}

// `awaited` leaves out those who have eaten. Of each menu's awaited guests who have no need, the
// advice is for `turnout` percent.
pub fn recommendations(
  function: Function,
  awaited: Headcount,
  now: Moment,
  turnout: Turnout = 100,
) -> List<Recommendation> {
  claim result.size == function.guarantees.size
  claim every at, guarantee in function.guarantees {
    result[at].menu == guarantee.menu
      and result[at].guaranteed == guarantee.plates
      and result[at].flexible
        == result[at].expected - guarantee.served - awaited.of(:needs(guarantee.menu))
      and result[at].shortfall
        == max(result[at].expected - guarantee.cooked_for(result[at].recommended), 0)
  }

  // Once the advice is followed, each menu has just the guests that it was advised for. Those
  // who have eaten count, as well as those who are still to come.
  claim every revised: Function {
    if follows(revised, function, result) and turnout == 100 {
      every at, guarantee in function.guarantees {
        result[at].expected == guarantee.served + awaited.eating(revised, at)
      }
    }
  }

  // Another turnout changes just the number of them who have no need.
  claim every revised: Function {
    if follows(revised, function, result) {
      every at, advice in result {
        is_share(
          advice.flexible,
          awaited.eating(revised, at) - awaited.of(:needs(function.guarantees[at].menu)),
          turnout,
        )
      }
    }
  }

  // The range is just what's permitted, and the advice covers as many of a menu's own guests as
  // anything in it would.
  claim every at, advice in result {
    advice.lowest <= advice.recommended <= advice.highest
      and advice.recommended >= min(advice.expected, advice.highest)
      and every plates: Plates {
        function.guarantees[at].permits(plates, now) == (advice.lowest <= plates <= advice.highest)
      }
  }

  // However low the turnout, everyone who needs a menu has a plate, as far as the range allows.
  claim every at, guarantee in function.guarantees {
    result[at].recommended >= min(awaited.of(:needs(guarantee.menu)), result[at].highest)
  }

  // Nobody who could eat from any menu goes without, while one that's being cooked could grow.
  claim going_without(result) <= 0 or every advice in result { advice.is_full() }

  // No plate is advised that nobody would eat, unless the range demands it.
  claim going_without(result) >= 0
    or every advice in result { advice.recommended <= max(advice.expected, advice.lowest) }

  opened = open_menus(function, awaited, now)
  proof awaited.opening_menus(function, opened)
  var menus = List.filled_by(function.guarantees.size, at => {
    guarantee = function.guarantees[at]
    needing = awaited.of(:needs(guarantee.menu))
    flexible = likely_to_come(awaited.for_menu(opened, at) - needing, turnout)
    expected = guarantee.served + needing + flexible
    range = guarantee.range(now)
    recommended = guarantee.recommend(expected, now)
    Recommendation {
      menu: guarantee.menu,
      guaranteed: guarantee.plates,
      expected,
      lowest: range.lowest,
      highest: range.highest,
      recommended,
      shortfall: max(expected - guarantee.cooked_for(recommended), 0),
      flexible,
    }
  })

  prove every it in menus { it.recommended == it.highest or it.shortfall == 0 }
  place_overflow(edit menus)
  prove every at, it in menus {
    opened.guarantees[at].plates == 0 or it.expected == 0 or it.recommended > 0
  }

  prove every at, it in menus { it.recommended == 0 or opened.guarantees[at].plates > 0 }
  prove every revised: Function {
    if follows(revised, function, menus) {
      every at in 0..menus.size { awaited.eating(revised, at) == awaited.eating(opened, at) }
    }
  } by {
    awaited.closing_idle_menus(opened, revised)
  }

  menus
}

// The function with some plates for each menu that has guests but isn't being cooked, where that's
// permitted. Opening a menu draws other guests to it, so they're counted only after this.
fn open_menus(function: Function, awaited: Headcount, now: Moment) -> Function {
  claim result.has_menus_of(function)
  claim every at, was in function.guarantees {
    (result.guarantees[at].plates > 0)
      == (was.plates > 0 or (awaited.eating(function, at) > 0 and was.range(now).highest > 0))
  }

  guarantees = List.filled_by(function.guarantees.size, at => {
    var guarantee = copy function.guarantees[at]
    if guarantee.plates == 0 {
      plates = guarantee.recommend(awaited.for_menu(function, at), now)
      guarantee.revise(plates, now) catch _ { panic("a recommendation is permitted") }
    }

    guarantee
  })

  Function { ..function, guarantees }
}

// Finds plates for the flexible guests who don't fit their own menu, in the first menus that are
// being cooked and have room.
fn place_overflow(edit menus: List<Recommendation>) {
  proved require every it in menus { it.recommended >= min(it.expected, it.highest) }
  proved require every it in menus { it.recommended <= it.highest }
  claim going_without(menus) <= 0 or every it in menus { it.is_full() }
  claim going_without(menus) >= 0 or identical(menus, old menus)
  claim menus.size == (old menus).size and every at, was in old menus {
    identical(menus[at], Recommendation { ..was, recommended: menus[at].recommended })
      and was.recommended <= menus[at].recommended <= was.highest
      and (was.guaranteed != 0 or was.recommended != 0 or menus[at].recommended == 0)
  }

  overflow = menus.sum(it => min(it.shortfall, it.flexible))
  var unplaced = overflow - menus.sum(it => max(it.recommended - it.expected, 0))
  for at, edit menu in menus {
    invariant unplaced == going_without(menus)
    invariant unplaced <= 0 or every it in menus[..at] { it.is_full() }

    if unplaced <= 0 or (menu.guaranteed == 0 and menu.recommended == 0) { continue }
    more = min(unplaced, menu.highest - menu.recommended)
    menu.recommended += more
    unplaced -= more
  }
}
