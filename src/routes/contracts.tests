import server/scenarios
import ../scenes { new_team, plain_terms, Team, Terms, usual_terms, with_server }

with scenarios

test "only the planner makes and reads contracts" {
  with_server(() => {
    team = new_team()
    path = "{team.path}/contracts"
    expect team.post_contract(usual_terms).status() == 201
    expect team.planner.get(path).json_at("contracts.0.menus.1")
      == `{"name":"jain","price":1200.50}`
    for helper in [team.coordinator, team.door] {
      expect helper.post(path, json.encode(usual_terms)).status() == 403
      expect helper.get(path).status() == 403
    }
  })
}

// The field that's refused, once this mistake is made in the usual terms.
fn refused_field(team: Team, make_mistake: fn(edit Terms)) -> Text {
  var terms = copy usual_terms
  make_mistake(edit terms)
  reply = team.post_contract(terms)
  expect reply.status() == 400
  reply.text_at("field")
}

test "terms that make no sense are refused" {
  with_server(() => {
    team = new_team()
    expect refused_field(team, terms => terms.menus[1].name = "veg") == "menus"
    expect refused_field(team, terms => terms.menus[1].name = "Jain") == "menus[1].name"
    expect refused_field(team, terms => terms.menus[1].price = -1) == "menus[1].price"
    expect refused_field(team, terms => terms.deadlines[1].hours_before = 72) == "deadlines"
    expect refused_field(team, terms => terms.deadlines[1].percent = 11) == "deadlines"
    expect refused_field(team, terms => terms.deadlines[1].plates = 3) == "deadlines"
    expect refused_field(team, terms => terms.move_percent = 101) == "move_percent"
  })
}

test "each wedding has its own quota of 50 contracts" {
  with_server(() => {
    team = new_team()
    for _ in 0..50 { expect team.post_contract(plain_terms).status() == 201 }
    refused = team.post_contract(plain_terms)
    expect refused.status() == 409 and refused.text_at("error") == "quota"
    expect team.planner.get("{team.path}/contracts").int_at("contracts.size") == 50

    another = team.planner.post("/weddings", `{"name":"Another"}`).text_at("id")
    expect Team { ..team, path: "/weddings/{another}" }.post_contract(plain_terms).status() == 201
  })
}
