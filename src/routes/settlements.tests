import tasks
import server/scenarios { move_clock }
import ../scenes {
  anything, id_in, in_hours, moves, needs_jain, new_team, plain_terms, Plan, prefers_jain,
  restore_clock, with_server,
}

with scenarios

test "unused plates move to the contract's next function, and are paid for once" {
  with_server(() => {
    team = new_team()
    contract = team.add_contract()
    lunch = team.add_function(contract, in_hours(0), Plan { veg: 30, jain: 1 })
    overlapping = team.add_function(contract, in_hours(2), Plan { veg: 30 })
    elsewhere = team.add_function(team.add_contract(), in_hours(4), Plan { veg: 30 })
    dinner = team.add_function(contract, in_hours(8), Plan { veg: 20 })
    _ = team.scan(lunch, team.add_household(List.filled(20, anything)))

    move_clock(3h)
    first = team.settle(lunch)
    expect first.json_at("menus.0")
      == `{"menu":"veg","guaranteed":30,"eaten":20,"forfeited":4,"moved_out":6,"moved_in":0,`
        + `"extra":0,"price":1000.00,"due":30000.00}`
    expect first.json_at("due") == "31200.50"
    expect first.int_at("moves.size") == 1 and first.text_at("moves.0.to") == id_in(dinner)

    move_clock(5h)
    expect team.settle(overlapping).int_at("moves.0.plates") == 6
    _ = team.scan(dinner, team.add_household(List.filled(22, anything)))

    move_clock(3h)
    expect team.settle(dinner).json_at("menus.0")
      == `{"menu":"veg","guaranteed":20,"eaten":20,"forfeited":0,"moved_out":0,"moved_in":12,`
        + `"extra":2,"price":1000.00,"due":10000.00}`

    statement = team.planner.get("{team.path}/statement")
    expect statement.json_at("due") == "71200.50" and statement.int_at("bills.size") == 3
    expect statement.json_at("unsettled") == json.encode([id_in(elsewhere)])
    expect team.coordinator.get("{team.path}/statement").status() == 403
  })
}

test "a bill names each menu's real receivers, past a function that has no room for it" {
  with_server(() => {
    team = new_team()
    contract = team.add_contract()
    lunch = team.add_function(contract, in_hours(0), Plan { veg: 30, jain: 10 })
    dinner = team.add_function(contract, in_hours(8), Plan { veg: 30, jain: 30 })
    tea = team.add_function(contract, in_hours(4), Plan { veg: 4 })

    move_clock(3h)
    expect moves(team.settle(lunch))
      == ["4 veg to {id_in(tea)}", "2 veg to {id_in(dinner)}", "2 jain to {id_in(dinner)}"]
    expect team.listed_counts(tea, "moved_in") == [4, 0]
    expect team.listed_counts(dinner, "moved_in") == [2, 2]
  })
}

test "a function that starts just as another ends gets its plates, and is settled after it" {
  with_server(() => {
    team = new_team()
    contract = team.add_contract()
    noon = in_hours(1)
    lunch = team.add_function(contract, noon, Plan { veg: 30 })
    too_soon = team.add_function(contract, noon + 3h - 1ms, Plan { veg: 30 })
    tea = team.add_function(contract, noon + 3h, Plan { veg: 30 })

    move_clock(7h)
    expect team.settle(tea).text_at("error") == "earlier_unsettled"
    expect moves(team.settle(lunch)) == ["6 veg to {id_in(tea)}"]
    expect team.listed_counts(too_soon, "moved_in") == [0, 0]
  })
}

test "a function that's added after the clock is set back moves nothing into a settled one" {
  with_server(() => {
    team = new_team()
    contract = team.add_contract()
    dinner = team.add_function(contract, in_hours(8), Plan { veg: 30 })
    breakfast = team.add_function(contract, in_hours(20), Plan { veg: 30 })
    move_clock(11h)
    expect team.settle(dinner).status() == 200

    move_clock(-11h)
    lunch = team.add_function(contract, in_hours(0), Plan { veg: 10 })
    move_clock(3h)
    expect moves(team.settle(lunch)) == ["2 veg to {id_in(breakfast)}"]
    expect team.listed_counts(dinner, "moved_in") == [0, 0]
  })
}

test "functions are settled once, in order, after they end, and that closes them" {
  with_server(() => {
    team = new_team()
    contract = team.add_contract()
    lunch = team.add_function(contract, in_hours(0), Plan { veg: 30 })
    dinner = team.add_function(contract, in_hours(8), Plan { veg: 30 })
    card = team.add_household([needs_jain])
    expect team.settle(lunch).text_at("error") == "not_over"

    move_clock(12h)
    expect team.settle(dinner).text_at("error") == "earlier_unsettled"
    expect team.settle(lunch).status() == 200
    expect team.settle(lunch).text_at("error") == "settled"
    expect team.scan(lunch, card).text_at("error") == "settled"
    expect team.walk_in(lunch, "1", "veg").text_at("error") == "settled"
    expect team.door.get("{lunch}/stock").text_at("error") == "settled"
    expect team.revise(lunch, `{"veg":30}`).text_at("error") == "settled"
    expect team.planner.delete(lunch).text_at("error") == "settled"
  })
}

test "a function that holds moved plates can't be revised below them, or canceled" {
  with_server(() => {
    team = new_team()
    contract = team.add_contract()
    lunch = team.add_function(contract, in_hours(0), Plan { veg: 30 })
    reception = team.add_function(contract, in_hours(100), Plan { veg: 30 })
    move_clock(3h)
    expect team.settle(lunch).status() == 200
    expect team.planner.get("{reception}/recommendations").int_at("menus.0.recommended") == 6
    expect team.revise(reception, `{"veg":5}`).status() == 409
    expect team.planner.delete(reception).status() == 409
  })
}

test "when two settlements race a walk-in, plates move once and the bill has whoever ate" {
  with_server(() => {
    team = new_team()
    contract = team.add_contract()
    lunch = team.add_function(contract, in_hours(0), Plan { veg: 10 })
    _ = team.add_function(contract, in_hours(8), Plan { veg: 30 })
    move_clock(3h)
    statuses = simulate(only: [], () => tasks.map_index(3, at => {
      if at == 0 { team.walk_in(lunch, "1", "veg").status() } else { team.settle(lunch).status() }
    }))

    expect statuses[1..].sorted() == [200, 409]
    eaten = team.planner.get("{team.path}/statement").int_at("bills.0.menus.0.eaten")
    expect eaten == if statuses[0] == 200 { 1 } else { 0 }
    expect team.planner.get("{team.path}/statement").int_at("bills.0.attendance.came") == eaten
    expect team.door.get("{team.path}/functions").int_at("functions.1.menus.0.moved_in") == 2
  })
}

test "whatever fails during a settlement, its plates move exactly once" {
  with_server(() => {
    team = new_team()
    contract = team.add_contract()
    lunch = team.add_function(contract, in_hours(0), Plan { veg: 10 })
    _ = team.add_function(contract, in_hours(8), Plan { veg: 30 })
    move_clock(3h)
    ended = in_hours(0)
    first = simulate(() => team.settle(lunch))
    restore_clock(ended)
    retry = team.settle(lunch)
    if first.end is :status(200) { expect retry.text_at("error") == "settled" }
    expect team.planner.get("{team.path}/statement").int_at("bills.0.menus.0.moved_out") == 2
    expect team.door.get("{team.path}/functions").int_at("functions.1.menus.0.moved_in") == 2
  })
}

test "a bill's attendance has everyone who was served once, but for expected guests with a need" {
  with_server(() => {
    team = new_team()
    lunch =
      team.add_function(team.add_contract(plain_terms), in_hours(0), Plan { veg: 10, jain: 2 })
    _ = team.scan(lunch, team.add_twelve_guests(), [1, 2, 3, 4, 5, 6, 11, 1])
    for band in ["a", "A"] { _ = team.walk_in(lunch, band) }

    move_clock(3h)
    attendance = `{"listed":10,"came":7,"turnout":70,"ran_out":false}`
    expect team.settle(lunch).json_at("attendance") == attendance
    expect team.planner.get("{team.path}/statement").json_at("bills.0.attendance") == attendance
  })
}

test "an attendance goes by the guest list at the settlement, and its turnout is rounded up" {
  with_server(() => {
    team = new_team()
    lunch =
      team.add_function(team.add_contract(plain_terms), in_hours(0), Plan { veg: 10, jain: 10 })
    card = team.add_household([anything, prefers_jain, anything, anything, needs_jain, needs_jain])
    _ = team.scan(lunch, card, [2, 3, 4, 5, 6])
    _ = team.scan(lunch, team.add_household([anything, needs_jain], skips: [id_in(lunch)]))
    _ = team.scan(lunch, team.add_household([`{"needs":"vegan"}`]), [1], menu: "veg")

    // The first is now in neither count. The second still came, but is no longer expected.
    move_clock(3h)
    team.change_guest(card, 4, `{"diet":{"needs":"veg"}}`)
    team.change_guest(card, 5, `{"is_coming":false}`)
    expect team.settle(lunch).json_at("attendance")
      == `{"listed":3,"came":5,"turnout":167,"ran_out":false}`
  })
}

test "a function ran out if the only plates left are set aside" {
  (jain, ran_out) = each((2, true), (3, false))
  with_server(() => {
    team = new_team()
    lunch = team.add_function(team.add_contract(plain_terms), in_hours(0), Plan { veg: 4, jain })
    _ = team.scan(lunch, team.add_twelve_guests(), [1, 2, 3, 4])
    move_clock(3h)
    expect team.settle(lunch).json_at("attendance")
      == "\{\"listed\":10,\"came\":4,\"turnout\":40,\"ran_out\":{ran_out}}"
  })
}

test "an attendance has no turnout if nobody was listed, or nobody came" {
  with_server(() => {
    team = new_team()
    contract = team.add_contract(plain_terms)
    lunch = team.add_function(contract, in_hours(0), Plan { veg: 10, jain: 2 })
    tea = team.add_function(contract, in_hours(0), Plan { veg: 10, jain: 2 })
    _ = team.walk_in(lunch, "1")
    move_clock(3h)
    expect team.settle(lunch).json_at("attendance") == `{"listed":0,"came":1,"ran_out":false}`

    // They arrive after tea has ended, and don't come to dinner.
    dinner = team.add_function(contract, in_hours(0), Plan { veg: 10, jain: 2 })
    _ = team.add_twelve_guests()
    move_clock(3h)
    expect team.settle(tea).json_at("attendance") == `{"listed":0,"came":0,"ran_out":false}`
    expect team.settle(dinner).json_at("attendance") == `{"listed":10,"came":0,"ran_out":false}`
  })
}
