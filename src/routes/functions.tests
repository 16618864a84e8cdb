import tasks
import time
import server/scenarios { kill, move_clock, start }
import ../scenes {
  function_body, in_hours, new_team, plain_terms, Plan, restore_clock, with_server,
}

with scenarios

test "functions are listed in order, with what the caterer cooks for each menu" {
  with_server(() => {
    team = new_team()
    contract = team.add_contract()
    _ = team.add_function(contract, in_hours(120), Plan { veg: 300, jain: 19 })
    _ = team.add_function(contract, in_hours(100), Plan { veg: 100 })

    listed = team.door.get("{team.path}/functions")
    expect listed.json_at("functions.0.menus.0")
      == `{"menu":"veg","guaranteed":100,"moved_in":0,"cooked":110,"served":0}`
    expect listed.json_at("functions.1.menus.1")
      == `{"menu":"jain","guaranteed":19,"moved_in":0,"cooked":20,"served":0}`
  })
}

test "a function needs its wedding's contract, that contract's menus, and time still to run" {
  with_server(() => {
    team = new_team()
    contract = team.add_contract()
    (starts, plan) = (in_hours(100), Plan { veg: 100, jain: 5 })
    good = function_body(contract, starts, plan)
    too_early = json.object().put("starts", "0000-01-01T00:00:00+05:30")
    too_late = json.object().put("ends", "9999-12-31T23:59:59-05:00")
    mistakes = [
      (function_body(new_team("rival").add_contract(), starts, plan), "contract"),
      (function_body(contract, starts, Plan { ..plan, chinese: 5 }), "plates"),
      (function_body(contract, in_hours(-4), plan), "ends"),
      (function_body(contract, starts + 24h * 366, Plan { ..plan, lasts: 3h - 24h * 366 }), "ends"),
      (function_body(contract, starts, plan, too_early), "starts"),
      (function_body(contract, starts, plan, too_late), "ends"),
    ]

    for (body, field) in mistakes {
      reply = team.post_function(body)
      expect reply.status() == 400 and reply.text_at("field") == field
    }

    expect team.coordinator.post("{team.path}/functions", good).status() == 403
  })
}

test "a new function may last 24 hours, and no longer" {
  with_server(() => {
    team = new_team()
    (contract, functions) = (team.add_contract(), "{team.path}/functions")
    starts = in_hours(each(0, 100))
    day_long = function_body(contract, starts, Plan { lasts: 24h, veg: 100, jain: 5 })
    expect team.post_function(day_long).status() == 201

    for lasts in [24h + 1s, 24h + 1ms, 3h + 24h * 365] {
      reply = team.post_function(function_body(contract, starts, Plan { lasts, veg: 100, jain: 5 }))
      expect reply.status() == 400 and reply.text_at("field") == "ends"
    }

    expect team.planner.get(functions).int_at("functions.size") == 1
  })
}

fn is_duplicate(reply: scenarios.Reply) -> Bool {
  reply.status() == 409 and reply.text_at("error") == "duplicate"
}

test "a function that's sent twice is added once, until it's canceled" {
  with_server(() => {
    team = new_team()
    (contract, functions) = (team.add_contract(), "{team.path}/functions")
    starts = time.parse("2027-03-09T13:30:00Z") else panic("it's a time")
    plan = Plan { name: "Dinner", veg: 100 }
    only_veg = json.object().raw("plates", `{"veg":100}`)
    dinner = function_body(contract, starts, plan, only_veg)
    with_key = team.planner.with_header("idempotency-key", "k")
    (first, repeat) = (with_key.post(functions, dinner), with_key.post(functions, dinner))
    expect first.status() == 201 and repeat.status() == 201 and repeat.body == first.body

    in_jaipur = json.object()
      .put("starts", "2027-03-09T19:00:00+05:30")
      .put("ends", "2027-03-09T22:00:00+05:30")
    copies: List<Text> = [
      dinner,
      function_body(contract, starts, Plan { ..plan, veg: 50 }),
      function_body(contract, starts, plan, in_jaipur),
    ]

    for same in copies { expect is_duplicate(team.post_function(same)) }

    expect team.planner.get(functions).int_at("functions.size") == 1
    others = [
      function_body(contract, starts, Plan { ..plan, name: "Drivers' dinner" }),
      function_body(team.add_contract(), starts, plan),
      function_body(contract, starts, Plan { ..plan, lasts: 3h + 1s }),
    ]

    for other in others { expect team.post_function(other).status() == 201 }

    expect team.planner.delete("{functions}/{first.text_at("id")}").status() == 204
    replies = simulate(only: [], () => tasks.map_index(2, _ => team.post_function(dinner)))
    expect replies.count(it => it.status() == 201) == 1 and replies.count(is_duplicate) == 1
  })
}

test "names that differ only in case or in spaces aren't duplicates" {
  with_server(() => {
    team = new_team()
    (contract, starts) = (team.add_contract(plain_terms), in_hours(100))
    replies = ["Dinner", "dinner", "Dinner ", "Dinner"].map(name => {
      team.post_function(function_body(contract, starts, Plan { name, veg: 100 }))
    })

    expect replies[..3].all(reply => reply.status() == 201) and is_duplicate(replies[3])
    expect team.planner.delete("{team.path}/functions/{replies[0].text_at("id")}").status() == 204
  })
}

test "any other refusal comes before that of a duplicate" {
  with_server(() => {
    team = new_team()
    (contract, functions) = (team.add_contract(), "{team.path}/functions")
    starts = in_hours(0)
    body = function_body(contract, starts, Plan { veg: 500 })
    expect team.post_function(body).status() == 201
    expect is_duplicate(team.post_function(body))
    expect team.coordinator.post(functions, body).status() == 403
    off_menu = function_body(contract, starts, Plan { veg: 500, chinese: 0 })
    expect team.post_function(off_menu).text_at("field") == "plates"

    for hours in 1..50 {
      _ = team.add_function(contract, in_hours(hours), Plan { veg: 1 })
    }

    expect team.post_function(body).text_at("error") == "quota"
    move_clock(3h)
    expect team.post_function(body).text_at("field") == "ends"
  })
}

test "new times may make two functions alike, and both go on working" {
  with_server(() => {
    team = new_team()
    (contract, starts) = (team.add_contract(), in_hours(100))
    twins = [starts, starts + 1h].map(at => team.add_function(contract, at, Plan { veg: 10 }))
    expect team.set_times(twins[1], starts).status() == 200
    kill()
    start([])

    // Only the times that they have now count.
    expect is_duplicate(team.post_function(function_body(contract, starts, Plan { veg: 10 })))
    expect team.post_function(function_body(contract, starts + 1h, Plan { veg: 10 })).status()
      == 201

    for twin in twins { expect team.revise(twin, `{"veg":20}`).status() == 200 }
    move_clock(103h)
    for twin in twins {
      expect team.walk_in(twin, "1").status() == 200 and team.settle(twin).status() == 200
    }
  })
}

test "whatever fails while a function is added, sending it again leaves just one" {
  with_server(() => {
    team = new_team()
    (now, functions) = (in_hours(0), "{team.path}/functions")
    body = function_body(team.add_contract(), now + 1_000h, Plan { veg: 500 })
    first = simulate(() => team.post_function(body))
    restore_clock(now)
    retry = team.post_function(body)
    if first.end is :status(201) { expect is_duplicate(retry) }
    expect team.planner.get(functions).int_at("functions.size") == 1
  })
}

test "the room to revise shrinks at each deadline, and is gone once the function starts" {
  with_server(() => {
    team = new_team()
    dinner = team.add_function(team.add_contract(), in_hours(100), Plan { veg: 100, jain: 5 })
    expect team.revise(dinner, `{"veg":400}`).int_at("menus.0.guaranteed") == 400

    move_clock(30h)
    refused = team.revise(dinner, `{"veg":441}`)
    expect refused.status() == 409 and refused.text_at("field") == "plates.veg"
    expect refused.contains("360 to 440")
    expect team.revise(dinner, `{"veg":430,"jain":7}`).status() == 200

    move_clock(50h)
    expect team.revise(dinner, `{"veg":441}`).contains("409 to 440")
    expect team.revise(dinner, `{"veg":409}`).status() == 200

    move_clock(20h)
    expect team.revise(dinner, `{"veg":410}`).contains("409 to 409")
  })
}

test "a revision with one menu out of range changes none" {
  with_server(() => {
    team = new_team()
    dinner = team.add_function(team.add_contract(), in_hours(50), Plan { veg: 100, jain: 5 })
    expect team.revise(dinner, `{"veg":105,"jain":8}`).status() == 409
    expect team.revise(dinner, `{"veg":105,"vegan":1}`).status() == 400
    expect team.planner.get("{team.path}/functions").int_at("functions.0.menus.0.guaranteed") == 100
  })
}

test "a function can be canceled only while it could be revised to nothing" {
  with_server(() => {
    team = new_team()
    contract = team.add_contract()
    far = team.add_function(contract, in_hours(73), Plan { veg: 100, jain: 5 })
    near = team.add_function(contract, in_hours(71), Plan { veg: 100, jain: 5 })
    expect team.planner.delete(far).status() == 204
    expect team.planner.delete(near).status() == 409
    expect team.planner.get("{team.path}/functions").int_at("functions.size") == 1
  })
}

test "a function is shown with its outlook, and a new outlook replaces all of it" {
  with_server(() => {
    team = new_team()
    plan = Plan { veg: 10, jain: 2, kind: "lunch", estimate: 75 }
    made = team.post_function(function_body(team.add_contract(), in_hours(100), plan))
    expect made.text_at("kind") == "lunch" and made.int_at("estimate") == 75
    expect team.door.get("{team.path}/functions").json_at("functions.0") == made.body

    lunch = "{team.path}/functions/{made.text_at("id")}"
    for fields in [`"kind":"high-tea-2","estimate":200`, `"estimate":1`, `"kind":"tea"`, ""] {
      reply = team.set_outlook(lunch, "\{{fields}}")
      shown = if fields.is_empty() { "" } else { "{fields}," }
      expect reply.status() == 200
      expect reply.body == made.body.replace(`"kind":"lunch","estimate":75,`, shown)
      expect team.door.get("{team.path}/functions").json_at("functions.0") == reply.body
    }
  })
}

test "a null in an outlook is the same as leaving that field out" {
  with_server(() => {
    team = new_team()
    plan = Plan { veg: 100, kind: "lunch", estimate: 80 }
    lunch = team.add_function(team.add_contract(plain_terms), in_hours(100), plan)
    reply = team.set_outlook(lunch, `{"kind":null,"estimate":60}`)
    expect reply.status() == 200 and reply.int_at("estimate") == 60
    expect not reply.body.contains("kind")
  })
}

test "a bad kind or estimate is refused with its field" {
  with_server(() => {
    team = new_team()
    contract = team.add_contract()
    plan = Plan { veg: 10, jain: 2 }
    lunch = team.add_function(contract, in_hours(100), plan)
    mistakes = [
      ("estimate", "0"),
      ("estimate", "201"),
      ("estimate", "7.5"),
      ("estimate", `"75"`),
      ("kind", `"Lunch"`),
      ("kind", `""`),
    ]

    for (field, value) in mistakes {
      bad = json.object().raw(field, value)
      made = team.post_function(function_body(contract, in_hours(100), plan, bad))
      for reply in [made, team.set_outlook(lunch, bad.finish())] {
        expect reply.status() == 400 and reply.text_at("field") == field
      }
    }
  })
}

test "only the planner gives a function an outlook, and only until it's settled" {
  with_server(() => {
    team = new_team()
    lunch = team.add_function(team.add_contract(), in_hours(0), Plan { veg: 10, jain: 2 })
    outlook = `{"kind":"lunch"}`
    expect team.coordinator.put("{lunch}/outlook", outlook).status() == 403
    expect team.door.put("{lunch}/outlook", outlook).status() == 403
    expect new_team("rival").set_outlook(lunch, outlook).status() == 404

    expect team.walk_in(lunch, "1").status() == 200
    move_clock(3h)
    expect team.set_outlook(lunch, outlook).text_at("kind") == "lunch"

    expect team.settle(lunch).status() == 200
    refused = team.set_outlook(lunch, `{}`)
    expect refused.status() == 409 and refused.text_at("error") == "settled"
    expect team.door.get("{team.path}/functions").text_at("functions.0.kind") == "lunch"
  })
}

test "an outlook changes no guarantee, and no room to revise" {
  with_server(() => {
    team = new_team()
    dinner = team.add_function(team.add_contract(), in_hours(50), Plan { veg: 100, jain: 5 })
    expect team.revise(dinner, `{"veg":110}`).status() == 200
    expect team.set_outlook(dinner, `{"estimate":200}`).int_at("menus.0.guaranteed") == 110
    expect team.revise(dinner, `{"veg":111}`).contains("90 to 110")
  })
}
