// Tests that cover every route, and find new ones by themselves.
import json
import server/access_test { Customer }
import server/request_search
import server/scenarios { move_clock }
import server/two_worlds
import ./scenes {
  anything, id_in, in_hours, needs_jain, new_team, Plan, sign_up, times_body, usual_terms,
  with_server,
}

const for_all_staff = "/weddings/:wedding/functions /weddings/:wedding/functions/:id/stock"
  + " /weddings/:wedding/households/*"

fn set_up_customer(name: Str) -> Customer {
  team = new_team(name)
  spare = sign_up("{name}-cousin")
  spare_id = team.appoint("{name}-cousin", "coordinator").text_at("id")
  contract = team.add_contract()
  reception = team.add_function(contract, in_hours(100), Plan { veg: 4, jain: 1 })
  expect team.revise(reception, `{"veg":3,"jain":2}`).status() == 200
  expect team.set_outlook(reception, `{"kind":"dinner","estimate":80}`).status() == 200
  expect team.set_times(reception, in_hours(101)).status() == 200
  card = team.add_household([anything, needs_jain], skips: [id_in(reception)])
  skips = json.object().put("skips", [id_in(reception)]).finish()
  expect team.coordinator.patch("{team.path}/households/{card}", skips).status() == 200

  lunch = team.add_function(contract, in_hours(0), Plan { veg: 2, jain: 1 })
  expect team.scan(lunch, card, [1], menu: "veg").status() == 200
  expect team.walk_in(lunch, "{name} 1", "veg").status() == 200

  // This one has nearly ended, and is under its own contract so that it can be settled first.
  breakfast = team.add_function(team.add_contract(), in_hours(-2), Plan { veg: 5 })
  move_clock(1h)
  expect team.settle(breakfast).status() == 200
  Customer {
    people: [team.planner, team.coordinator, team.door],
    leavers: [(spare, team.planner.new_request("DELETE", "{team.path}/staff/{spare_id}", ""))],
    refused: [
      (team.coordinator, "GET /weddings/:wedding/* except {for_all_staff}"),
      (team.door, "GET /weddings/:wedding/* except {for_all_staff}"),
      (
        team.coordinator,
        "POST PUT PATCH DELETE /weddings/:wedding/* except /weddings/:wedding/households/*",
      ),
      (
        team.door,
        "POST PUT PATCH DELETE /weddings/:wedding/* except /weddings/:wedding/functions/:id/scans /weddings/:wedding/functions/:id/walk-ins",
      ),
    ],
  }
}

test "each route keeps one planner's weddings from another's" with scenarios {
  set_time_limit(5m)

  // A planner may appoint any account, even one that also works for another planner.
  access_test.run(with_server, set_up_customer, [
    :shared_input("POST /weddings/:wedding/staff", "name"),
  ])
}

// Each of these two plays a scene with and without a secret, and compares all that outsiders get.
test "another wedding's planner can't tell who is invited, or what they eat" with scenarios {
  set_time_limit(10m)
  two_worlds.run(with_server, worlds => {
    (team, rival) = (new_team(), sign_up("rival"))
    expect rival.post("/weddings", `{"name":"Another"}`).status() == 201
    lunch = team.add_function(team.add_contract(), in_hours(0), Plan { veg: 2, jain: 1 })
    _ = worlds.secretly(
      owner: team.planner,
      outsiders: [rival],
      () => team.scan(lunch, team.add_household([needs_jain, needs_jain]), [1]),
    )

    expect rival.post("{lunch}/settlement", "").status() == 404
    expect rival.put("{lunch}/times", times_body(in_hours(5), 3h)).status() == 404
    expect rival.delete(lunch).status() == 404
  })
}

test "a wedding's coordinators and door staff can't tell its prices" with scenarios {
  set_time_limit(10m)
  two_worlds.run(with_server, worlds => {
    team = new_team()
    var dearer = copy usual_terms
    dearer.menus[0].price = 7777
    contract = worlds.secretly_either(
      owner: team.planner,
      outsiders: [team.coordinator, team.door],
      () => team.post_contract(usual_terms),
      () => team.post_contract(dearer),
    )

    breakfast = team.add_function(contract.text_at("id"), in_hours(-2), Plan { veg: 10 })
    lunch = team.add_function(contract.text_at("id"), in_hours(1), Plan { veg: 2, jain: 1 })
    move_clock(2h)
    expect team.settle(breakfast).status() == 200
    expect team.scan(lunch, team.add_household([anything, needs_jain])).status() == 200
    expect team.walk_in(lunch, "1", "veg").status() == 200
    for outsider in [team.coordinator, team.door] {
      expect outsider.put("{lunch}/times", times_body(in_hours(5), 3h)).status() == 403
      expect outsider.delete(lunch).status() == 403
    }
  })
}

// This sends thousands of generated requests, and fails if one breaks a rule in rules.stet, causes
// a panic or gets a 500.
test "no sequence of requests breaks a rule" (seed: request_search.Seed) with scenarios {
  set_time_limit(120s)
  request_search.run(with_server, seed, set_up_customer)
}
