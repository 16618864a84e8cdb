import tasks
import server/scenarios { kill, move_clock, start }
import ../scenes { function_body, hours_from_now, new_team, restore_clock, with_server }

with scenarios

test "functions are listed in order, with what the caterer cooks for each menu" {
  with_server(() => {
    team = new_team()
    contract = team.add_contract()
    _ = team.add_function(contract, in_hours: 120, veg: 300, jain: 19)
    _ = team.add_function(contract, in_hours: 100, veg: 100, jain: 0)

    listed = team.door.get("{team.path}/functions")
    expect listed.json_at("functions.0.menus.0")
      == `{"menu":"veg","guaranteed":100,"moved_in":0,"cooked":110,"served":0}`
    expect listed.json_at("functions.1.menus.1")
      == `{"menu":"jain","guaranteed":19,"moved_in":0,"cooked":20,"served":0}`
  })
}

test "a function needs its wedding's contract, that contract's menus, and time still to run" {
  with_server(() => {
    team = new_team()
    contract = team.add_contract()
    starts = hours_from_now(100)
    good = function_body(contract, starts, veg: 100, jain: 5)
    mistakes = [
      (good.replace(contract, new_team("rival").add_contract()), "contract"),
      (good.replace("jain", "vegan"), "plates"),
      (function_body(contract, hours_from_now(-4), veg: 100, jain: 5), "ends"),
      (good.replace(`"starts":"2027`, `"starts":"2028`), "ends"),
      (good.replace("{starts}", "0000-01-01T00:00:00+05:30"), "starts"),
      (good.replace("{starts + 3h}", "9999-12-31T23:59:59-05:00"), "ends"),
    ]

    for (body, field) in mistakes {
      reply = team.planner.post("{team.path}/functions", body)
      expect reply.status() == 400 and reply.text_at("field") == field
    }

    expect team.coordinator.post("{team.path}/functions", good).status() == 403
  })
}

test "a new function may last 24 hours, and no longer" {
  with_server(() => {
    team = new_team()
    (contract, functions) = (team.add_contract(), "{team.path}/functions")
    starts = hours_from_now(each(0, 100))
    day_long = function_body(contract, starts, veg: 100, jain: 5, lasts: 24h)
    expect team.planner.post(functions, day_long).status() == 201

    for lasts in [24h + 1s, 24h + 1ms, 3h + 24h * 365] {
      reply = team.planner.post(functions, function_body(contract, starts, 100, 5, lasts))
      expect reply.status() == 400 and reply.text_at("field") == "ends"
    }

    expect team.planner.get(functions).int_at("functions.size") == 1
  })
}

fn is_duplicate(reply: scenarios.Reply) -> Bool {
  reply.status() == 409 and reply.text_at("error") == "duplicate"
}

test "a function that's sent twice is added once, until it's canceled" {
  with_server(() => {
    team = new_team()
    (contract, functions) = (team.add_contract(), "{team.path}/functions")
    dinner = `{"name":"Dinner","contract":"`
      + contract
      + `","plates":{"veg":100},`
      + `"starts":"2027-03-09T13:30:00Z","ends":"2027-03-09T16:30:00Z"}`
    with_key = team.planner.with_header("idempotency-key", "k")
    (first, repeat) = (with_key.post(functions, dinner), with_key.post(functions, dinner))
    expect first.status() == 201 and repeat.status() == 201 and repeat.body == first.body

    in_jaipur = dinner.replace("13:30:00Z", "19:00:00+05:30").replace("16:30:00Z", "22:00:00+05:30")
    for same in [dinner, dinner.replace(`"veg":100`, `"veg":50`), in_jaipur] {
      expect is_duplicate(team.planner.post(functions, same))
    }

    expect team.planner.get(functions).int_at("functions.size") == 1
    others = [
      dinner.replace("Dinner", "Drivers' dinner"),
      dinner.replace(contract, team.add_contract()),
      dinner.replace("16:30:00Z", "16:30:01Z"),
    ]

    for other in others { expect team.planner.post(functions, other).status() == 201 }

    expect team.planner.delete("{functions}/{first.text_at("id")}").status() == 204
    replies =
      simulate(only: [], () => tasks.map_index(2, _ => team.planner.post(functions, dinner)))
    expect replies.count(it => it.status() == 201) == 1 and replies.count(is_duplicate) == 1
  })
}

test "any other refusal comes before that of a duplicate" {
  with_server(() => {
    team = new_team()
    (contract, functions) = (team.add_contract(), "{team.path}/functions")
    body = function_body(contract, hours_from_now(0), veg: 500, jain: 0)
    expect team.planner.post(functions, body).status() == 201
    expect is_duplicate(team.planner.post(functions, body))
    expect team.coordinator.post(functions, body).status() == 403
    expect team.planner.post(functions, body.replace("jain", "vegan")).text_at("field") == "plates"

    for in_hours in 1..50 { _ = team.add_function(contract, in_hours, veg: 1, jain: 0) }
    expect team.planner.post(functions, body).text_at("error") == "quota"
    move_clock(3h)
    expect team.planner.post(functions, body).text_at("field") == "ends"
  })
}

test "new times may make two functions alike, and both go on working" {
  with_server(() => {
    team = new_team()
    (contract, starts) = (team.add_contract(), hours_from_now(100))
    twins = [starts, starts + 1h].map(at => team.add_function_at(contract, at, veg: 10, jain: 0))
    expect team.set_times(twins[1], starts).status() == 200
    kill()
    start([])

    // Only the times that they have now count.
    functions = "{team.path}/functions"
    expect is_duplicate(team.planner.post(functions, function_body(contract, starts, 10, 0)))
    expect team.planner.post(functions, function_body(contract, starts + 1h, 10, 0)).status() == 201

    for twin in twins { expect team.revise(twin, `{"veg":20}`).status() == 200 }
    move_clock(103h)
    for twin in twins {
      expect team.walk_in(twin, "1").status() == 200 and team.settle(twin).status() == 200
    }
  })
}

test "whatever fails while a function is added, sending it again leaves just one" {
  with_server(() => {
    team = new_team()
    (now, functions) = (hours_from_now(0), "{team.path}/functions")
    body = function_body(team.add_contract(), now + 1_000h, veg: 500, jain: 0)
    first = simulate(() => team.planner.post(functions, body))
    restore_clock(now)
    retry = team.planner.post(functions, body)
    if first.end is :status(201) { expect is_duplicate(retry) }
    expect team.planner.get(functions).int_at("functions.size") == 1
  })
}

test "the room to revise shrinks at each deadline, and is gone once the function starts" {
  with_server(() => {
    team = new_team()
    dinner = team.add_function(team.add_contract(), in_hours: 100, veg: 100, jain: 5)
    expect team.revise(dinner, `{"veg":400}`).int_at("menus.0.guaranteed") == 400

    move_clock(30h)
    refused = team.revise(dinner, `{"veg":441}`)
    expect refused.status() == 409 and refused.text_at("field") == "plates.veg"
    expect refused.contains("360 to 440")
    expect team.revise(dinner, `{"veg":430,"jain":7}`).status() == 200

    move_clock(50h)
    expect team.revise(dinner, `{"veg":441}`).contains("409 to 440")
    expect team.revise(dinner, `{"veg":409}`).status() == 200

    move_clock(20h)
    expect team.revise(dinner, `{"veg":410}`).contains("409 to 409")
  })
}

test "a revision with one menu out of range changes none" {
  with_server(() => {
    team = new_team()
    dinner = team.add_function(team.add_contract(), in_hours: 50, veg: 100, jain: 5)
    expect team.revise(dinner, `{"veg":105,"jain":8}`).status() == 409
    expect team.revise(dinner, `{"veg":105,"vegan":1}`).status() == 400
    expect team.planner.get("{team.path}/functions").int_at("functions.0.menus.0.guaranteed") == 100
  })
}

test "a function can be canceled only while it could be revised to nothing" {
  with_server(() => {
    team = new_team()
    contract = team.add_contract()
    far = team.add_function(contract, in_hours: 73, veg: 100, jain: 5)
    near = team.add_function(contract, in_hours: 71, veg: 100, jain: 5)
    expect team.planner.delete(far).status() == 204
    expect team.planner.delete(near).status() == 409
    expect team.planner.get("{team.path}/functions").int_at("functions.size") == 1
  })
}

test "a function is shown with its outlook, and a new outlook replaces all of it" {
  with_server(() => {
    team = new_team()
    body = function_body(team.add_contract(), hours_from_now(100), veg: 10, jain: 2)
      .replace(`"plates":`, `"kind":"lunch","estimate":75,"plates":`)
    made = team.planner.post("{team.path}/functions", body)
    expect made.text_at("kind") == "lunch" and made.int_at("estimate") == 75
    expect team.door.get("{team.path}/functions").json_at("functions.0") == made.body

    lunch = "{team.path}/functions/{made.text_at("id")}"
    for fields in [`"kind":"high-tea-2","estimate":200`, `"estimate":1`, `"kind":"tea"`, ""] {
      reply = team.set_outlook(lunch, "\{{fields}}")
      shown = if fields.is_empty() { "" } else { "{fields}," }
      expect reply.status() == 200
      expect reply.body == made.body.replace(`"kind":"lunch","estimate":75,`, shown)
      expect team.door.get("{team.path}/functions").json_at("functions.0") == reply.body
    }
  })
}

test "a bad kind or estimate is refused with its field" {
  with_server(() => {
    team = new_team()
    contract = team.add_contract()
    lunch = team.add_function(contract, in_hours: 100, veg: 10, jain: 2)
    good = function_body(contract, hours_from_now(100), veg: 10, jain: 2)
    mistakes = [
      ("estimate", "0"),
      ("estimate", "201"),
      ("estimate", "7.5"),
      ("estimate", `"75"`),
      ("kind", `"Lunch"`),
      ("kind", `""`),
    ]

    for (field, value) in mistakes {
      bad = "\"{field}\":{value}"
      made =
        team.planner.post("{team.path}/functions", good.replace(`"plates":`, "{bad},\"plates\":"))
      for reply in [made, team.set_outlook(lunch, "\{{bad}}")] {
        expect reply.status() == 400 and reply.text_at("field") == field
      }
    }
  })
}

test "only the planner gives a function an outlook, and only until it's settled" {
  with_server(() => {
    team = new_team()
    lunch = team.add_function(team.add_contract(), in_hours: 0, veg: 10, jain: 2)
    outlook = `{"kind":"lunch"}`
    expect team.coordinator.put("{lunch}/outlook", outlook).status() == 403
    expect team.door.put("{lunch}/outlook", outlook).status() == 403
    expect new_team("rival").set_outlook(lunch, outlook).status() == 404

    expect team.walk_in(lunch, "1").status() == 200
    move_clock(3h)
    expect team.set_outlook(lunch, outlook).text_at("kind") == "lunch"

    expect team.settle(lunch).status() == 200
    refused = team.set_outlook(lunch, `{}`)
    expect refused.status() == 409 and refused.text_at("error") == "settled"
    expect team.door.get("{team.path}/functions").text_at("functions.0.kind") == "lunch"
  })
}

test "an outlook changes no guarantee, and no room to revise" {
  with_server(() => {
    team = new_team()
    dinner = team.add_function(team.add_contract(), in_hours: 50, veg: 100, jain: 5)
    expect team.revise(dinner, `{"veg":110}`).status() == 200
    expect team.set_outlook(dinner, `{"estimate":200}`).int_at("menus.0.guaranteed") == 110
    expect team.revise(dinner, `{"veg":111}`).contains("90 to 110")
  })
}
