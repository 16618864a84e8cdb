import server/scenarios
import ../scenes { function_body, new_team, with_server }

with scenarios

test "functions are listed in order, with what the caterer cooks for each menu" {
  with_server(() => {
    team = new_team()
    contract = team.add_contract()
    _ = team.add_function(contract, in_hours: 120, veg: 300, jain: 19)
    _ = team.add_function(contract, in_hours: 100, veg: 100, jain: 0)

    listed = team.door.get("{team.path}/functions")
    expect listed.json_at("functions.0.menus.0") == `{"menu":"veg","guaranteed":100,"cooked":110}`
    expect listed.json_at("functions.1.menus.1") == `{"menu":"jain","guaranteed":19,"cooked":20}`
  })
}

test "a function needs its wedding's contract, that contract's menus, and time still to run" {
  with_server(() => {
    team = new_team()
    contract = team.add_contract()
    good = function_body(contract, in_hours: 100, veg: 100, jain: 5)
    mistakes = [
      (good.replace(contract, new_team("rival").add_contract()), "contract"),
      (good.replace("jain", "vegan"), "plates"),
      (function_body(contract, in_hours: -4, veg: 100, jain: 5), "ends"),
      (good.replace(`"starts":"2027`, `"starts":"2028`), "ends"),
    ]

    for (body, field) in mistakes {
      reply = team.planner.post("{team.path}/functions", body)
      expect reply.status() == 400 and reply.text_at("field") == field
    }

    expect team.coordinator.post("{team.path}/functions", good).status() == 403
  })
}
