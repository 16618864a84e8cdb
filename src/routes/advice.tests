import server/scenarios { move_clock }
import ../scenes { anything, id_in, in_hours, needs_jain, new_team, outcomes, Plan, with_server }

with scenarios

test "the recommendation is the headcount, or as near to it as the deadlines allow" {
  with_server(() => {
    team = new_team()
    dinner = team.add_function(team.add_contract(), in_hours(100), Plan { veg: 40, jain: 2 })
    _ = team.add_household(List.filled(20, anything))
    _ = team.add_household(List.filled(7, needs_jain))

    early = team.planner.get("{dinner}/recommendations")
    expect early.int_at("menus.0.recommended") == 20 and early.int_at("menus.1.recommended") == 7
    expect early.text_at("next_deadline")[..13] == "{in_hours(28)}"[..13]

    move_clock(30h)
    late = team.planner.get("{dinner}/recommendations")
    expect late.int_at("menus.0.recommended") == 36 and late.int_at("menus.0.shortfall") == 0
    expect late.json_at("menus.1")
      == `{"menu":"jain","guaranteed":2,"expected":7,"lowest":0,"highest":4,"recommended":4,"shortfall":3}`
    expect team.revise(dinner, `{"veg":36,"jain":4}`).status() == 200
  })
}

test "those who have eaten are still expected, once each, under the menu that they had" {
  with_server(() => {
    team = new_team()
    dinner = team.add_function(team.add_contract(), in_hours(0), Plan { veg: 2, jain: 2 })
    card = team.add_household([anything, anything, anything, needs_jain])
    expect outcomes(team.scan(dinner, card, [1, 1])) == "served veg, second_helping veg"
    expect outcomes(team.scan(dinner, card, [2], menu: "jain")) == "served jain"
    expect team.walk_in(dinner, "1", "veg").text_at("outcome") == "served"

    advice = team.planner.get("{dinner}/recommendations")
    expect advice.int_at("menus.0.expected") == 3 and advice.int_at("menus.0.shortfall") == 1
    expect advice.int_at("menus.1.expected") == 2 and advice.int_at("menus.1.shortfall") == 0
  })
}

test "only guests who will be there are expected" {
  with_server(() => {
    team = new_team()
    dinner = team.add_function(team.add_contract(), in_hours(100), Plan { veg: 40, jain: 2 })
    times = team.planner.get("{team.path}/functions")
    (starts, ends) = (times.text_at("functions.0.starts"), times.text_at("functions.0.ends"))
    changes = [
      ("", json.object().put("arrives", starts).put("leaves", ends).finish(), 2),
      ("", json.object().put("arrives", ends).finish(), 0),
      ("", json.object().put("leaves", starts).finish(), 0),
      ("", json.object().put("skips", [id_in(dinner)]).finish(), 0),
      ("/guests/1", `{"is_coming":false}`, 1),
    ]

    var total = 0
    for (part, change, expected) in changes {
      card = team.add_household([anything, anything])
      expect team.coordinator.patch("{team.path}/households/{card}{part}", change).status() == 200
      total += expected
      expect team.planner.get("{dinner}/recommendations").int_at("menus.0.expected") == total
    }
  })
}

test "a preference gives way to what's served, but a need doesn't" {
  with_server(() => {
    team = new_team()
    dinner = team.add_function(team.add_contract(), in_hours(100), Plan { veg: 40 })
    _ = team.add_household([
      `{"prefers":"jain"}`,
      `{"prefers":"vegan"}`,
      needs_jain,
      `{"needs":"vegan"}`,
    ])

    stock = team.door.get("{dinner}/stock")
    expect stock.int_at("menus.0.awaited") == 2 and stock.int_at("menus.1.awaited") == 1

    // The advice is to cook jain, so whoever prefers it will have it.
    advice = team.planner.get("{dinner}/recommendations")
    expect advice.int_at("menus.0.expected") == 1 and advice.int_at("menus.1.expected") == 2
    expect advice.json_at("unmet_needs") == `{"vegan":1}`
  })
}

test "the advice doesn't cut plates that would feed guests whose preferred menu can't grow" {
  with_server(() => {
    team = new_team()
    dinner = team.add_function(team.add_contract(), in_hours(50), Plan { veg: 40, jain: 2 })
    _ = team.add_household(List.filled(30, anything))
    _ = team.add_household(List.filled(14, `{"prefers":"jain"}`))

    // Ten of those who prefer jain will have to eat veg.
    advice = team.planner.get("{dinner}/recommendations")
    expect advice.int_at("menus.1.recommended") == 4 and advice.int_at("menus.1.shortfall") == 10
    expect advice.int_at("menus.0.recommended") == 40
  })
}

test "advice that opens a menu for one guest's need counts the others who will then eat from it" {
  // Jain draws those who prefer it. Veg is the contract's first menu, so it draws everyone else.
  (veg, jain, usual, need) =
    each((40, 0, `{"prefers":"jain"}`, needs_jain), (0, 40, anything, `{"needs":"veg"}`))

  with_server(() => {
    team = new_team()
    dinner = team.add_function(team.add_contract(), in_hours(100), Plan { veg, jain })
    card = team.add_household(List.filled(20, usual) + [need])
    advice = team.planner.get("{dinner}/recommendations")
    plates = json.object()
      .put("veg", advice.int_at("menus.0.recommended"))
      .put("jain", advice.int_at("menus.1.recommended"))
    expect team.revise(dinner, plates.finish()).status() == 200

    move_clock(100h)
    expect outcomes(team.scan(dinner, card)).count("served") == 21
  })
}

test "the door is warned as a menu runs low, falls short and sells out" {
  with_server(() => {
    team = new_team()
    dinner = team.add_function(team.add_contract(), in_hours(0), Plan { veg: 10, jain: 3 })
    card = team.add_household(List.filled(10, anything))
    _ = team.add_household([needs_jain, `{"prefers":"jain"}`])
    expect team.scan(dinner, card, [1, 2, 3, 4, 5, 6, 7, 8, 9]).int_at("warnings.size") == 0
    expect team.walk_in(dinner, "1", "veg").text_at("warnings.0.warning") == "low"
    expect team.scan(dinner, card).text_at("warnings.0.warning") == "sold_out"

    expect team.walk_in(dinner, "2", "jain").int_at("warnings.size") == 1
    expect team.walk_in(dinner, "3", "jain").text_at("warnings.1.warning") == "short"

    stock = team.coordinator.get("{dinner}/stock")
    expect stock.int_at("menus.0.served") == 11 and stock.int_at("menus.0.second_helpings") == 9
    expect stock.json_at("menus.1")
      == `{"menu":"jain","cooked":3,"served":2,"second_helpings":0,"left":1,"awaited":2,`
        + `"set_aside":1,"warning":"short"}`
  })
}

test "a menu of under ten plates has a warning before it sells out" {
  with_server(() => {
    team = new_team()
    dinner = team.add_function(team.add_contract(), in_hours(0), Plan { veg: 0, jain: 9 })
    for band in 1..=7 {
      expect team.walk_in(dinner, "{band}", "jain").int_at("warnings.size") == 0
    }

    expect team.walk_in(dinner, "8", "jain").text_at("warnings.0.warning") == "low"
  })
}

test "a scan's warning counts the rest of that household" {
  with_server(() => {
    team = new_team()
    dinner = team.add_function(team.add_contract(), in_hours(0), Plan { veg: 3 })
    scan = team.scan(dinner, team.add_household(List.filled(4, anything)), [1])
    expect scan.text_at("warnings.0.warning") == "short" and scan.int_at("warnings.0.awaited") == 3
  })
}
