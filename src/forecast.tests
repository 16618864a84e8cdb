import server/scenarios { kill, move_clock, start }
import ./scenes {
  anything, Deadline, id_in, in_hours, needs_jain, new_team, outcomes, plain_terms, Plan,
  prefers_jain, strict_terms, Team, Terms, with_server,
}

with scenarios

const plain_meal = Plan { veg: 10, jain: 2 }
const lunch = Plan { ..plain_meal, kind: "lunch" }
const large_lunch = Plan { veg: 100, kind: "lunch" }

// Serves these guests and some walk-ins a lunch, under a contract of its own. Returns the
// attendance in its bill.
fn hold_lunch(team: Team, card: Str, guests: [Int], walk_ins: Int = 0, veg: Int = 10) -> Text {
  meal = team.add_function(team.add_contract(plain_terms), in_hours(0), Plan { ..lunch, veg })
  if not guests.is_empty() { expect team.scan(meal, card, guests).status() == 200 }
  for band in 0..walk_ins { expect team.walk_in(meal, "{band}").status() == 200 }
  move_clock(3h)
  team.settle(meal).json_at("attendance")
}

fn first_menus(team: Team) -> List<Text> {
  reply = team.planner.get("{team.path}/forecasts")
  [0, 1].map(menu => reply.json_at("forecasts.0.menus.{menu}"))
}

test "with no history, a forecast goes by the estimate or else the list, and changes nothing" {
  with_server(() => {
    team = new_team()
    _ = team.add_twelve_guests()
    meal = team.add_function(team.add_contract(plain_terms), in_hours(96), plain_meal)
    advice = team.planner.get("{meal}/recommendations")
    expect advice.int_at("menus.0.recommended") == 10 and advice.int_at("menus.1.recommended") == 2
    expect team.planner.get("{team.path}/forecasts").json_at("forecasts.0")
      == "\{\"id\":\"{id_in(meal)}\","
        + `"name":"Sangeet","turnout":100,"basis":"list",`
        + advice.body[1..]

    outlooks = [
      (`{"estimate":75}`, "estimate 75: 8 and 2"),
      (`{"estimate":1}`, "estimate 1: 1 and 2"),
      (`{"estimate":200}`, "estimate 200: 20 and 2"),
      (`{}`, "list 100: 10 and 2"),
    ]

    for (outlook, summary) in outlooks {
      expect team.set_outlook(meal, outlook).status() == 200
      expect team.forecasts() == [summary]
      expect team.listed_counts(meal, "guaranteed") == [10, 2]
      expect team.planner.get("{meal}/recommendations").body == advice.body
    }
  })
}

test "a forecast goes by the highest turnout that was recorded for its kind, under any contract" {
  with_server(() => {
    team = new_team()
    card = team.add_twelve_guests()
    contract = team.add_contract(plain_terms)
    _ = team.add_function(contract, in_hours(98), plain_meal)
    _ = team.add_function(contract, in_hours(97), Plan { ..plain_meal, kind: "dinner" })
    _ = team.add_function(contract, in_hours(96), Plan { ..lunch, estimate: 90 })
    others = ["list 100: 10 and 2", "list 100: 10 and 2"]

    first = hold_lunch(team, card, [1, 2, 3, 4, 5, 6, 11, 1], walk_ins: 1)
    expect first == `{"listed":10,"came":7,"turnout":70,"ran_out":false}`
    expect team.forecasts() == ["history 75: 8 and 2", others[0], others[1]]

    (second, third) = (hold_lunch(team, card, [1, 2, 3, 4, 5]), hold_lunch(team, card, []))
    expect second == `{"listed":10,"came":5,"turnout":50,"ran_out":false}`
    expect third == `{"listed":10,"came":0,"ran_out":false}`
    expect team.forecasts()[0] == "history 75: 8 and 2"

    for number in 1..=4 { team.change_guest(card, number, `{"is_coming":false}`) }
    for _ in 0..2 {
      expect team.forecasts()[0] == "history 75: 5 and 2"
      statement = team.planner.get("{team.path}/statement")
      expect [0, 1, 2].map(at => statement.json_at("bills.{at}.attendance"))
        == [first, second, third]
      kill()
      start([])
    }
  })
}

test "a function that ran out counts as a turnout of at least 100" {
  with_server(() => {
    team = new_team()
    card = team.add_twelve_guests()
    contract = team.add_contract(plain_terms)
    _ = team.add_function(contract, in_hours(96), lunch)
    small = team.add_function(contract, in_hours(0), Plan { ..lunch, veg: 4 })
    expect outcomes(team.scan(small, card, [1, 2, 3, 4, 5, 6]))
      == "served veg, ".repeat(4) + "sold_out veg, sold_out veg"
    move_clock(3h)
    expect team.settle(small).json_at("attendance")
      == `{"listed":10,"came":4,"turnout":40,"ran_out":true}`
    expect team.forecasts() == ["history 105: 11 and 2"]

    expect hold_lunch(team, card, [], walk_ins: 13, veg: 13)
      .contains(`"turnout":130,"ran_out":true`)
    expect team.forecasts() == ["history 135: 14 and 2"]

    expect hold_lunch(team, card, [], walk_ins: 21, veg: 30).contains(`"turnout":210`)
    expect team.forecasts() == ["history 200: 20 and 2"]
  })
}

// Adds ten guests who eat anything for each card that it returns.
fn add_tens(team: Team, households: Size) -> List<Text> {
  List.filled_by(households, _ => team.add_household(List.filled(10, anything)))
}

test "a lunch that was hardly scanned is no history for the next" {
  with_server(() => {
    team = new_team()
    cards = add_tens(team, households: 30)
    expect hold_lunch(team, cards[0], [], walk_ins: 1, veg: 300)
      == `{"listed":300,"came":1,"turnout":1,"ran_out":false}`

    contract = team.add_contract(plain_terms)
    _ = team.add_function(contract, in_hours(96), Plan { ..lunch, estimate: 90 })
    _ = team.add_function(contract, in_hours(97), lunch)
    expect team.forecasts() == ["estimate 90: 270 and 0", "list 100: 300 and 0"]
  })
}

test "a turnout is history from 25 up, or if its function ran out" {
  with_server(() => {
    team = new_team()
    _ = add_tens(team, households: 10)
    contract = team.add_contract(plain_terms)
    _ = team.add_function(contract, in_hours(96), lunch)
    lunches = [
      (24, 100, "list 100: 100 and 0"),
      (25, 100, "history 30: 30 and 0"),
      (10, 10, "history 105: 105 and 0"),
    ]

    for (came, veg, summary) in lunches {
      meal = team.add_function(team.add_contract(plain_terms), in_hours(0), Plan { veg })
      expect team.set_outlook(meal, `{"kind":"lunch"}`).status() == 200
      for band in 0..came { expect team.walk_in(meal, "{band}").status() == 200 }
      move_clock(3h)
      expect team.settle(meal).contains("\"turnout\":{came},\"ran_out\":{came == veg}")
      expect team.forecasts() == [summary]
    }
  })
}

test "a turnout of just over 24% is recorded as 25, and so is history" {
  with_server(() => {
    team = new_team()
    card = team.add_household(List.filled(29, anything))
    contract = team.add_contract(plain_terms)
    first = team.add_function(contract, in_hours(0), large_lunch)
    _ = team.add_function(contract, in_hours(27), large_lunch)
    expect team.scan(first, card, [1, 2, 3, 4, 5, 6, 7]).status() == 200
    move_clock(3h)
    expect team.settle(first).int_at("attendance.turnout") == 25
    expect team.forecasts() == ["history 30: 9 and 0"]
  })
}

test "guests who are added before a meal is settled lower its turnout, if their stay covers it" {
  (is_settled_first, turnout, summary) =
    each((true, 80, "history 85: 34 and 0"), (false, 40, "history 45: 18 and 0"))

  with_server(() => {
    team = new_team()
    card = team.add_household(List.filled(20, anything))
    contract = team.add_contract(plain_terms)
    first = team.add_function(contract, in_hours(0), large_lunch)
    _ = team.add_function(contract, in_hours(27), large_lunch)
    expect team.scan(first, card, List.filled_by(16, at => Int(at + 1))).status() == 200
    move_clock(3h)

    if is_settled_first { expect team.settle(first).status() == 200 }
    _ = team.add_household(List.filled(20, anything), stay: (-4, 500))
    if not is_settled_first { expect team.settle(first).status() == 200 }
    expect team.planner.get("{team.path}/statement").int_at("bills.0.attendance.turnout") == turnout
    expect team.forecasts() == [summary]
  })
}

test "a function is no history if it has no turnout or no kind, is unsettled or is elsewhere" {
  with_server(() => {
    (team, rival) = (new_team(), new_team("rival"))
    expect hold_lunch(rival, rival.add_twelve_guests(), [1, 2, 3]).contains(`"turnout":30`)

    card = team.add_twelve_guests()
    contract = team.add_contract(plain_terms)
    unsettled = team.add_function(contract, in_hours(0), lunch)
    kindless = team.add_function(contract, in_hours(0), plain_meal)
    for meal in [unsettled, kindless] {
      expect outcomes(team.scan(meal, card, [1, 2, 3])) == "served veg, served veg, served veg"
    }

    expect hold_lunch(team, card, [], veg: 0) == `{"listed":10,"came":0,"ran_out":true}`
    expect team.settle(kindless).int_at("attendance.turnout") == 30

    _ = team.add_function(contract, in_hours(96), lunch)
    _ = team.add_function(contract, in_hours(97), plain_meal)
    expect team.forecasts() == ["list 100: 10 and 2", "list 100: 10 and 2"]
  })
}

test "a forecast is a revision that the deadlines permit, and following it makes no more room" {
  with_server(() => {
    team = new_team()
    _ = team.add_twelve_guests()
    contract = team.add_contract(strict_terms)
    meal = team.add_function(contract, in_hours(2), Plan { veg: 20, jain: 2, estimate: 50 })
    advice = `"expected":5,"lowest":18,"highest":22,"recommended":18,"shortfall":0}`
    expect first_menus(team)[0] == `{"menu":"veg","guaranteed":20,` + advice
    expect team.revise(meal, `{"veg":18,"jain":2}`).status() == 200
    expect first_menus(team)[0] == `{"menu":"veg","guaranteed":18,` + advice
  })
}

test "a forecast finds other plates for the likely guests who don't fit their own menu" {
  with_server(() => {
    team = new_team()
    _ = team.add_twelve_guests()
    _ = team.add_household(List.filled(6, prefers_jain))
    terms = Terms { deadlines: [Deadline { hours_before: 24, percent: 0, plates: 3 }] }
    contract = team.add_contract(terms)
    _ = team.add_function(contract, in_hours(2), Plan { ..plain_meal, estimate: 90 })
    expect first_menus(team) == [
      `{"menu":"veg","guaranteed":10,"expected":9,"lowest":7,"highest":13,"recommended":12,"shortfall":0}`,
      `{"menu":"jain","guaranteed":2,"expected":8,"lowest":0,"highest":5,"recommended":5,"shortfall":3}`,
    ]
  })
}

test "a turnout is rounded once for each menu, and never applies to a need" {
  with_server(() => {
    team = new_team()
    _ = team.add_household([anything, `{"prefers":"veg"}`, `{"prefers":"vegan"}`])
    _ = team.add_household(List.filled(7, needs_jain) + [`{"needs":"vegan"}`, `{"needs":"vegan"}`])
    contract = team.add_contract(plain_terms)
    _ = team.add_function(contract, in_hours(96), Plan { ..plain_meal, estimate: 1 })
    expect team.forecasts() == ["estimate 1: 1 and 7"]
    expect team.planner.get("{team.path}/forecasts").json_at("forecasts.0.unmet_needs")
      == `{"vegan":2}`
  })
}

test "only the planner sees forecasts" {
  with_server(() => {
    team = new_team()
    path = "{team.path}/forecasts"
    expect team.planner.get(path).body == `{"forecasts":[]}`
    expect team.coordinator.get(path).status() == 403 and team.door.get(path).status() == 403
    expect new_team("rival").planner.get(path).status() == 404
  })
}

test "a function that has started has no forecast, even if it's served and the clock is set back" {
  with_server(() => {
    team = new_team()
    served = team.add_function(team.add_contract(plain_terms), in_hours(1), lunch)
    settled = team.add_function(team.add_contract(plain_terms), in_hours(1), lunch)
    expect team.forecasts().size == 2
    move_clock(1h)
    expect team.forecasts().is_empty()

    expect team.walk_in(served, "1").status() == 200
    move_clock(3h)
    expect team.settle(settled).status() == 200
    move_clock(-4h)
    expect team.forecasts().is_empty()
  })
}
