// Plans a function's plates from the turnout at earlier ones.
import json { Json }
import ./contract { Plates }
import ./function { Entry, Function, max_turnout, Turnout }
import ./headcount { Headcount }
import ./names { MenuName }
import ./recommendation { Recommendation, recommendations }

// This is added to a turnout from history.
const safety = 5

// A lower turnout, with plates to spare, more likely means that the door wasn't scanning.
const min_credible_turnout = 25

pub type Basis = history | estimate | list

pub data Forecast {
  id: Text,
  name: Text,
  turnout: Turnout,
  basis: Basis,
  menus: List<Recommendation>,
  next_deadline: Moment?,
  unmet_needs: Map<MenuName, Int>,
}

pub Forecast is Json

// `schedule` is all of the wedding's functions.
pub fn forecast(
  id: Str,
  function: Function,
  schedule: [Entry],
  awaited: Headcount,
  now: Moment,
) -> Forecast {
  claim (result.turnout, result.basis) == likely_turnout(function, schedule)
  claim identical(result.menus, recommendations(function, awaited, now, result.turnout))
  claim if result.turnout == 100 {
    identical(result.menus, recommendations(function, awaited, now))
  }

  // However few the door recorded at earlier meals, they never cut this one to under 30%.
  claim if result.basis == :history { result.turnout >= 30 }

  // The planner can act on it. Whatever the turnout, no other revision that's permitted would feed
  // more of the guests who need a menu.
  claim result.menus.size == function.guarantees.size and every at, it in function.guarantees {
    result.menus[at].menu == it.menu
      and it.permits(result.menus[at].recommended, now)
      and every plates: Plates {
        if it.permits(plates, now) {
          result.menus[at].recommended >= min(plates, awaited.of(:needs(it.menu)))
        }
      }
  }

  (turnout, basis) = likely_turnout(function, schedule)
  Forecast {
    id,
    name: function.name,
    turnout,
    basis,
    menus: recommendations(function, awaited, now, turnout),
    next_deadline: function.next_deadline(now),
    unmet_needs: awaited.unmet_needs(function),
  }
}

fn likely_turnout(function: Function, schedule: [Entry]) -> (Turnout, Basis) {
  claim (result.1 == :history) == schedule.any(entry => is_history(entry.1, function))
  claim match result.1 {
    :history => (any entry in schedule {
      is_history(entry.1, function) and result.0 == turnout_after(entry.1)
    })
      and every entry in schedule {
        if is_history(entry.1, function) { result.0 >= turnout_after(entry.1) }
      }
    :estimate => function.estimate == result.0
    :list => function.estimate is none and result.0 == 100
  }

  var highest: Int? = none
  for (_, other) in schedule {
    if function.kind is none or other.kind != function.kind { continue }
    attendance = other.attendance else continue
    turnout = attendance.turnout() else continue
    if turnout < min_credible_turnout and not attendance.ran_out { continue }

    // Those who were turned away weren't counted.
    counted = if attendance.ran_out { max(turnout, 100) } else { turnout }
    highest = max(highest else counted, counted)
  }

  if highest is some(turnout) { return (min(turnout + safety, max_turnout), :history) }
  if function.estimate is some(estimate) { return (estimate, :estimate) }
  (100, :list)
}

// Only a settled function has an attendance. Anything over 24% is recorded as at least 25.
spec fn is_history(other: Function, function: Function) -> Bool {
  function.kind is some(kind)
    and other.kind == kind
    and other.attendance is some(it)
    and it.listed > 0
    and it.came > 0
    and (it.ran_out or it.came * 100 > it.listed * 24)
}

// The turnout that would be forecast from this function alone.
spec fn turnout_after(other: Function) -> Int {
  attendance = other.attendance else return 0
  turnout = attendance.turnout() else return 0
  if attendance.ran_out and turnout < 100 { 105 } else { min(turnout + 5, 200) }
}
