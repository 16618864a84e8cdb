// Changing a function's times, and all that follows them.
import json
import tasks
import server/scenarios { kill, move_clock, start }
import ../scenes {
  anything, Deadline, id_in, in_hours, moves, needs_jain, new_team, outcome, outcomes, plain_terms,
  Plan, restore_clock, strict_terms, Team, Terms, times_body, with_server,
}

with scenarios

const short_meal = Plan { lasts: 1h, veg: 20, jain: 2 }

fn move_to(team: Team, function: Str, starts: Moment) {
  expect team.set_times(function, starts, lasts: 1h).status() == 200
}

fn veg_range(team: Team, function: Str) -> (Int, Int) {
  advice = team.planner.get("{function}/recommendations")
  (advice.int_at("menus.0.lowest"), advice.int_at("menus.0.highest"))
}

fn next_deadline(team: Team, function: Str) -> Moment {
  json.decode<Moment>(team.planner.get("{function}/recommendations").json_at("next_deadline"))
}

fn listed(team: Team) -> Text { team.door.get("{team.path}/functions").body }

fn listed_ids(team: Team) -> List<Text> {
  reply = team.door.get("{team.path}/functions")
  List.filled_by(reply.int_at("functions.size"), at => reply.text_at("functions.{at}.id"))
}

test "a function that's brought forward opens its door, and can be settled, at its new times" {
  with_server(() => {
    team = new_team()
    planned = in_hours(1)
    lunch = team.add_function(team.add_contract(plain_terms), planned, short_meal)
    was = team.set_outlook(lunch, `{"kind":"lunch","estimate":80}`)
    expect team.walk_in(lunch, "1").text_at("error") == "not_started"

    starts = in_hours(0) + 2s
    moved = team.set_times(lunch, starts, lasts: 3s)
    expect moved.status() == 200
    expect moved.body == was.body
      .replace(json.encode(planned), json.encode(starts))
      .replace(json.encode(planned + 1h), json.encode(starts + 3s))
    expect team.door.get("{team.path}/functions").json_at("functions.0") == moved.body
    expect team.walk_in(lunch, "1").text_at("error") == "not_started"

    move_clock(2s)
    expect outcome(team.walk_in(lunch, "1")) == "served veg"
    expect team.settle(lunch).text_at("error") == "not_over"
    move_clock(3s)
    expect team.settle(lunch).status() == 200
  })
}

test "the guests who are expected follow the new times, and those who skip it still do" {
  with_server(() => {
    team = new_team()
    dinner = team.add_function(team.add_contract(plain_terms), in_hours(48), short_meal)
    _ = team.add_household(List.filled(4, anything), stay: (0, 72))
    _ = team.add_household(List.filled(3, anything), stay: (96, 144))
    _ = team.add_household([anything, anything], skips: [id_in(dinner)])
    expect team.planner.get("{dinner}/recommendations").int_at("menus.0.expected") == 4

    move_to(team, dinner, in_hours(120))
    for _ in 0..2 {
      expect team.planner.get("{dinner}/recommendations").int_at("menus.0.expected") == 3
      expect team.planner.get("{team.path}/forecasts").int_at("forecasts.0.menus.0.expected") == 3
      kill()
      start([])
    }
  })
}

test "a near deadline follows only an earlier start, and applies at once if it's then in the past" {
  with_server(() => {
    team = new_team()
    now = in_hours(0)
    dinner = team.add_function(team.add_contract(strict_terms), now + 96h, short_meal)
    expect team.revise(dinner, `{"veg":40}`).status() == 200
    move_to(team, dinner, now + 120h)
    expect next_deadline(team, dinner) == now + 72h

    move_to(team, dinner, now + 2h)
    expect veg_range(team, dinner) == (36, 44)
    refused = team.revise(dinner, `{"veg":35}`)
    expect refused.status() == 409 and refused.text_at("error") == "out_of_range"
  })
}

test "a function can be brought forward after its deadline" {
  with_server(() => {
    team = new_team()
    planned = in_hours(2)
    lunch = team.add_function(team.add_contract(strict_terms), planned, short_meal)
    move_to(team, lunch, planned - 30m)
    expect veg_range(team, lunch) == (18, 22)
    expect next_deadline(team, lunch) == planned - 30m
  })
}

test "no change of times gets a revision or a cancellation past a deadline" {
  with_server(() => {
    team = new_team()
    now = in_hours(0)
    lunch = team.add_function(team.add_contract(strict_terms), now + 2h, short_meal)
    expect team.revise(lunch, `{"veg":18}`).status() == 200
    for starts in [now + 1h, now + 120h, now + 2h, now + 120h] {
      move_to(team, lunch, starts)
      expect veg_range(team, lunch) == (18, 22) and next_deadline(team, lunch) == starts
      expect team.revise(lunch, `{"veg":17}`).text_at("error") == "out_of_range"
      expect team.planner.delete(lunch).text_at("error") == "out_of_range"
    }

    // Its old start no longer stops a revision.
    move_clock(100h)
    expect team.revise(lunch, `{"veg":22}`).status() == 200
  })
}

test "a function that's moved inside a deadline by mistake stays held to it" {
  with_server(() => {
    team = new_team()
    planned = in_hours(24 * 30)
    dinner = team.add_function(team.add_contract(strict_terms), planned, Plan { veg: 500 })
    for starts in [in_hours(1), planned] { move_to(team, dinner, starts) }
    expect veg_range(team, dinner) == (450, 550) and next_deadline(team, dinner) == planned
    refused = team.planner.delete(dinner)
    expect refused.status() == 409 and refused.text_at("error") == "out_of_range"
  })
}

test "putting a function off just before a deadline doesn't dodge it" {
  with_server(() => {
    team = new_team()
    contract = team.add_contract(strict_terms)
    deadline = in_hours(0) + 3s
    (planned, postponed) = (deadline + 24h, deadline + 24h * 31)
    dinner = team.add_function(contract, planned, Plan { veg: 100 })
    expect team.set_times(dinner, postponed).status() == 200
    expect next_deadline(team, dinner) == deadline
    expect team.revise(dinner, `{"veg":120}`).status() == 200

    move_clock(3s)
    expect veg_range(team, dinner) == (108, 132) and next_deadline(team, dinner) == postponed
    for refused in [team.revise(dinner, `{"veg":10}`), team.planner.delete(dinner)] {
      expect refused.status() == 409 and refused.text_at("error") == "out_of_range"
    }

    expect team.set_times(dinner, planned).status() == 200
    expect veg_range(team, dinner) == (108, 132)
    kill()
    start([])
    expect veg_range(team, dinner) == (108, 132)
  })
}

test "putting a function off releases just the deadlines that are over a week away" {
  with_server(() => {
    team = new_team()
    terms = Terms {
      deadlines: [
        Deadline { hours_before: 72, percent: 20 },
        Deadline { hours_before: 24, percent: 5 },
      ],
    }

    contract = team.add_contract(terms)
    (now, day) = (in_hours(0), 24h)
    far = team.add_function(contract, now + day * 11, Plan { veg: 100 })
    near = team.add_function(contract, now + day * 9, Plan { veg: 100 })
    for function in [far, near] { move_to(team, function, now + day * 30) }
    expect next_deadline(team, far) == now + day * 27
    expect next_deadline(team, near) == now + day * 6

    move_clock(day * 10)
    expect veg_range(team, near) == (80, 120) and next_deadline(team, near) == now + day * 29
    expect veg_range(team, far) == (0, 100_000)
  })
}

test "unused plates go by the new order, and stay with a function that's moved again" {
  with_server(() => {
    team = new_team()
    contract = team.add_contract(Terms { move_percent: 50 })
    now = in_hours(0)
    breakfast = team.add_function(contract, now + 2s - 1h, short_meal)
    lunch = team.add_function(contract, now + 24h, short_meal)
    dinner = team.add_function(contract, now + 48h, short_meal)
    move_to(team, dinner, now + 12h)
    expect listed_ids(team) == [id_in(breakfast), id_in(dinner), id_in(lunch)]

    move_clock(2s)
    bill = team.settle(breakfast)
    expect moves(bill) == ["10 veg to {id_in(dinner)}", "1 jain to {id_in(dinner)}"]

    move_to(team, dinner, now + 72h)
    expect veg_range(team, dinner).0 == 10 and veg_range(team, lunch).0 == 0
    expect team.planner.get("{team.path}/statement").json_at("bills.0") == bill.body
  })
}

test "new times have to start in the future, and end within 24 hours" {
  with_server(() => {
    team = new_team()
    lunch = team.add_function(team.add_contract(plain_terms), in_hours(1), short_meal)
    (before, now) = (listed(team), in_hours(0))
    mistakes = [
      (times_body(now, 1h), "starts"),
      (times_body(now - 1m, 1h), "starts"),
      (times_body(now - 1m, 0s), "starts"),
      (times_body(now + 5h, 0s), "ends"),
      (times_body(now + 5h, -1s), "ends"),
      (times_body(now + 5h, 24h + 1s), "ends"),
      (times_body(now + 5h, 24h + 1ms), "ends"),
      (json.object().put("ends", "{now + 5h}").finish(), "starts"),
      (json.object().put("starts", "{now + 90m}").finish(), "ends"),
      (`{"starts":"9999-12-31T23:00:00Z","ends":"9999-12-31T23:59:59-05:00"}`, "ends"),
    ]

    for (body, field) in mistakes {
      reply = team.planner.put("{lunch}/times", body)
      expect reply.status() == 400 and reply.text_at("field") == field
      expect listed(team) == before
    }

    expect team.set_times(lunch, now + 5h, lasts: 24h).status() == 200
  })
}

test "bad times are refused before a canceled function is looked for" {
  with_server(() => {
    team = new_team()
    dinner = team.add_function(team.add_contract(plain_terms), in_hours(100), Plan { veg: 100 })
    expect team.planner.delete(dinner).status() == 204
    for (hours, lasts, field) in [(-1, 3h, "starts"), (5, 25h, "ends")] {
      reply = team.set_times(dinner, in_hours(hours), lasts)
      expect reply.status() == 400 and reply.text_at("field") == field
    }

    expect team.set_times(dinner, in_hours(5)).status() == 404
  })
}

test "only the planner changes a function's times" {
  with_server(() => {
    (team, rival) = (new_team(), new_team("rival"))
    lunch = team.add_function(team.add_contract(plain_terms), in_hours(1), short_meal)
    (before, body) = (listed(team), times_body(in_hours(5), 1h))
    expect team.coordinator.put("{lunch}/times", body).status() == 403
    expect team.door.put("{lunch}/times", body).status() == 403
    expect rival.planner.put("{lunch}/times", body).status() == 404
    expect rival.planner.put("{rival.path}/functions/{id_in(lunch)}/times", body).status() == 404
    expect listed(team) == before
  })
}

fn expect_to_keep_its_times(team: Team, function: Str, refusal: Str) {
  before = listed(team)
  reply = team.set_times(function, in_hours(5))
  expect reply.status() == 409 and reply.text_at("error") == refusal
  expect team.set_times(function, in_hours(-1)).text_at("field") == "starts"
  expect team.set_times(function, in_hours(5), lasts: 25h).text_at("field") == "ends"
  expect listed(team) == before
}

test "a function that has started keeps its times, even if it's served and the clock is set back" {
  with_server(() => {
    team = new_team()
    (contract, starts) = (team.add_contract(plain_terms), in_hours(1))
    served = team.add_function(contract, starts, short_meal)
    settled = team.add_function(contract, starts, Plan { ..short_meal, lasts: 30m })
    move_clock(1h)
    expect_to_keep_its_times(team, served, "started")

    expect outcome(team.walk_in(served, "1")) == "served veg"
    move_clock(1h)
    expect team.settle(settled).status() == 200
    expect_to_keep_its_times(team, settled, "settled")

    move_clock(-2h)
    expect_to_keep_its_times(team, served, "started")
    expect_to_keep_its_times(team, settled, "settled")
  })
}

test "a late meal can't be put off, and holds no plate for a guest who comes after its end" {
  with_server(() => {
    team = new_team()
    contract = team.add_contract(plain_terms)
    dinner = team.add_function(contract, in_hours(0), Plan { veg: 5, jain: 1 })
    move_clock(4h)
    card = team.add_household([needs_jain])
    expect_to_keep_its_times(team, dinner, "started")
    expect team.set_times(dinner, in_hours(1)).text_at("error") == "started"
    expect outcome(team.walk_in(dinner, "1", "jain")) == "served jain"
    expect outcomes(team.scan(dinner, card)) == "sold_out jain"
  })
}

test "when new times race a revision, the deadline holds whichever guarantee stood first" {
  with_server(() => {
    team = new_team()
    now = in_hours(0)
    dinner = team.add_function(team.add_contract(strict_terms), now + 96h, short_meal)
    statuses = simulate(only: [], () => tasks.map_index(3, at => match at {
      0 => team.revise(dinner, `{"veg":40}`).status()
      1 => team.set_times(dinner, now + 2h).status()
      else => team.set_times(dinner, now + 120h).status()
    }))

    expect statuses[1..] == [200, 200]
    expect (statuses[0], veg_range(team, dinner)) is (200, (36, 44)) | (409, (18, 22))
    starts = next_deadline(team, dinner)
    expect (starts == now + 2h or starts == now + 120h) and listed(team).contains("{starts}")
  })
}

test "when new times race a settlement, its plates go just where the bill says" {
  with_server(() => {
    team = new_team()
    contract = team.add_contract()
    breakfast = team.add_function(contract, in_hours(0), short_meal)
    lunch = team.add_function(contract, in_hours(24), short_meal)
    dinner = team.add_function(contract, in_hours(48), short_meal)
    move_clock(1h)
    sooner = in_hours(12)
    replies = simulate(only: [], () => tasks.map_index(2, at => {
      if at == 0 { team.settle(breakfast) } else { team.set_times(dinner, sooner) }
    }))

    // Dinner has the plates only if it was moved first.
    expect replies[1].status() == 200 and replies[1].int_at("menus.0.moved_in") == 0
    (receiver, other) = if replies[0].contains(id_in(dinner)) {
      (dinner, lunch)
    } else {
      (lunch, dinner)
    }

    expect moves(replies[0]) == ["4 veg to {id_in(receiver)}"]
    expect team.listed_counts(receiver, "moved_in") == [4, 0]
    expect team.listed_counts(other, "moved_in") == [0, 0]
  })
}

test "whatever fails during a change of times, the deadlines go with the times that are kept" {
  with_server(() => {
    team = new_team()
    now = in_hours(0)
    dinner = team.add_function(team.add_contract(strict_terms), now + 1_000h, short_meal)
    reply = simulate(() => team.set_times(dinner, now + 2_000h))
    restore_clock(now)
    is_moved = listed(team).contains("{now + 2_000h}")
    if reply.end is :status(200) { expect is_moved }
    expect next_deadline(team, dinner) == now + if is_moved { 1_976h } else { 976h }
  })
}
