import server/scenarios
import ../scenes { new_team, terms, with_server }

with scenarios

test "only the planner makes and reads contracts" {
  with_server(() => {
    team = new_team()
    path = "{team.path}/contracts"
    expect team.planner.post(path, terms).status() == 201
    expect team.planner.get(path).json_at("contracts.0.menus.1")
      == `{"name":"jain","price":1200.50}`
    for helper in [team.coordinator, team.door] {
      expect helper.post(path, terms).status() == 403
      expect helper.get(path).status() == 403
    }
  })
}

test "terms that make no sense are refused" {
  with_server(() => {
    team = new_team()
    mistakes = [
      (`"jain"`, `"veg"`, "menus"),
      (`"jain"`, `"Jain"`, "menus[1].name"),
      (`1200.50`, `-1`, "menus[1].price"),
      (`"hours_before":24`, `"hours_before":72`, "deadlines"),
      (`"percent":5`, `"percent":11`, "deadlines"),
      (`"plates":1`, `"plates":3`, "deadlines"),
      (`"move_percent":20`, `"move_percent":101`, "move_percent"),
    ]

    for (right, wrong, field) in mistakes {
      reply = team.planner.post("{team.path}/contracts", terms.replace(right, wrong))
      expect reply.status() == 400 and reply.text_at("field") == field
    }
  })
}
