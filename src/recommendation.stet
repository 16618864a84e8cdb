// What each menu's guarantee should be revised to.
import json { Json }
import ./function { Function }
import ./contract { Plates }
import ./headcount { Headcount }

pub data Recommendation {
  menu: Text,
  guaranteed: Int,
  expected: Int,
  lowest: Int,
  highest: Int,
  recommended: Plates,
  shortfall: Int,     // guests whom this menu couldn't feed, even with the caterer's margin
  flexible: Int = 0,  // those of its awaited guests who could eat from another
}

pub Recommendation is Json { skip flexible }

// How many guests could eat from any menu but don't fit their own, beyond the plates that the other
// menus have to spare.
spec fn going_without(menus: [Recommendation]) -> Int {
  menus.sum(it => min(it.shortfall, it.flexible) - max(it.recommended - it.expected, 0))
}

// `awaited` leaves out those who have eaten.
pub fn recommendations(
  function: Function,
  awaited: Headcount,
  now: Moment,
) -> List<Recommendation> {
  claim result.size == function.guarantees.size

  // Those who have eaten count, as well as those who are still to come.
  claim every at, guarantee in function.guarantees {
    result[at].menu == guarantee.menu
      and result[at].guaranteed == guarantee.plates
      and result[at].expected == guarantee.served + awaited.eating(function, at)
      and result[at].flexible
        == result[at].expected - guarantee.served - awaited.of(:needs(guarantee.menu))
      and result[at].shortfall
        == max(result[at].expected - guarantee.cooked_for(result[at].recommended), 0)
  }

  // The range is just what's permitted, and nothing in it is nearer to the guests than the advice.
  claim every at, advice in result {
    advice.lowest <= advice.recommended <= advice.highest and every plates: Plates {
      function.guarantees[at].permits(plates, now) == (advice.lowest <= plates <= advice.highest)
        and if advice.lowest <= plates <= advice.highest {
          (advice.recommended - advice.expected).abs() <= (plates - advice.expected).abs()
        }
    }
  }

  // Nobody who could eat from any menu goes without, while one that's being cooked could grow.
  claim going_without(result) <= 0 or every advice in result {
    advice.recommended == advice.highest or advice.recommended == advice.guaranteed == 0
  }

  List.filled_by(function.guarantees.size, at => {
    guarantee = function.guarantees[at]
    expected = guarantee.served + awaited.for_menu(function, at)
    range = guarantee.range(now)
    recommended = guarantee.recommend(expected, now)
    Recommendation {
      menu: guarantee.menu,
      guaranteed: guarantee.plates,
      expected,
      lowest: range.lowest,
      highest: range.highest,
      recommended,
      shortfall: max(expected - guarantee.cooked_for(recommended), 0),
      flexible: expected - guarantee.served - awaited.of(:needs(guarantee.menu)),
    }
  })
}
