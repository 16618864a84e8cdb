import server/scenarios
import ../scenes { anything, id_in, in_hours, needs_jain, new_team, Plan, with_server }

with scenarios

test "a coordinator updates a household's arrival and diets, and door staff only look" {
  with_server(() => {
    team = new_team()
    path = "{team.path}/households/{team.add_household([anything, needs_jain])}"
    later = "{in_hours(30)}"
    delayed = json.object().put("arrives", later).finish()
    expect team.door.patch(path, delayed).status() == 403
    expect team.coordinator.patch(path, delayed).status() == 200
    expect team.coordinator.patch("{path}/guests/2", `{"diet":{"prefers":"veg"}}`).status() == 200
    expect team.coordinator.patch("{path}/guests/1", `{"is_coming":false}`).status() == 200
    expect team.coordinator.post("{path}/guests", `{"name":"दादी"}`).status() == 201

    shown = team.door.get(path)
    expect shown.text_at("arrives") == later and shown.text_at("name") == "Sharma"
    expect shown.json_at("guests.0.is_coming") == "false"
    expect shown.json_at("guests.1.diet") == `{"prefers":"veg"}`
    expect shown.json_at("guests.2")
      == `{"number":3,"name":"दादी","diet":"anything","is_coming":true}`
  })
}

test "plans that make no sense are refused" {
  with_server(() => {
    team = new_team()
    path = "{team.path}/households/{team.add_household(List.filled(30, anything))}"
    aunt = team.coordinator
    expect aunt.patch(path, `{"arrives":"2030-01-01T00:00:00+05:30"}`).text_at("field") == "leaves"
    expect aunt.patch(path, `{"skips":["nothing"]}`).text_at("field") == "skips"
    expect aunt.patch("{path}/guests/1", `{"diet":{"needs":"Jain"}}`).status() == 400
    for number in [0, 31] {
      expect aunt.patch("{path}/guests/{number}", `{}`).status() == 404
    }

    expect aunt.post("{path}/guests", `{"name":"One more"}`).text_at("error") == "quota"
  })
}

test "a null in a change to a household is refused with its field" {
  with_server(() => {
    team = new_team()
    path = "{team.path}/households/{team.add_household([anything])}"
    refused = team.coordinator.patch(path, `{"name":null}`)
    expect refused.status() == 400 and refused.text_at("field") == "name"
  })
}

test "a household that skipped a canceled function can still skip another" {
  with_server(() => {
    team = new_team()
    contract = team.add_contract()
    haldi = team.add_function(contract, in_hours(100), Plan { veg: 10 })
    sangeet = team.add_function(contract, in_hours(110), Plan { veg: 10 })
    path = "{team.path}/households/{team.add_household([anything], skips: [id_in(haldi)])}"
    expect team.planner.delete(haldi).status() == 204

    shown = json.decode<List<Text>>(team.coordinator.get(path).json_at("skips"))
    changes = json.object().put("skips", shown + [id_in(sangeet)]).finish()
    expect team.coordinator.patch(path, changes).status() == 200
    expect team.door.get("{sangeet}/stock").int_at("menus.0.awaited") == 0
  })
}

// One of three functions.
type Which = Int where 0 <= it < 3
type Step = skip(Which) | cancel(Which) | settle(Which) | add_guest(Diet) | drop_out
type Steps = List<Step> where it.size <= 8

// Some of the fields of a reply's record, as a request's body.
fn fields_of(reply: scenarios.Reply, record: Str, fields: [Str]) -> Text {
  "\{" + fields.map(field => "\"{field}\":" + reply.json_at(record + field)).join(",") + "}"
}

test "whatever has happened, a household can be sent back just as it's shown" (steps: Steps) {
  with_server(() => {
    team = new_team()
    contract = team.add_contract()
    functions =
      [100, 110, 120].map(hours => team.add_function(contract, in_hours(hours), Plan { veg: 0 }))
    path = "{team.path}/households/{team.add_household([anything], skips: [id_in(functions[0])])}"
    for step in steps {
      _ = match step {
        :skip(at) =>
          team.coordinator.patch(path, json.object().put("skips", [id_in(functions[at])]).finish())
        :cancel(at) => team.planner.delete(functions[at])
        :settle(at) => {
          scenarios.move_clock(80h)
          team.settle(functions[at])
        }
        :add_guest(diet) =>
          team.coordinator.post("{path}/guests", `{"name":"Om","diet":` + json.encode(diet) + "}")
        :drop_out => team.coordinator.patch("{path}/guests/1", `{"is_coming":false}`)
      }

      shown = team.coordinator.get(path)
      plans = fields_of(shown, "", ["name", "arrives", "leaves", "skips"])
      expect team.coordinator.patch(path, plans).body == shown.body
      for at in 0..shown.int_at("guests.size") {
        guest = fields_of(shown, "guests.{at}.", ["name", "diet", "is_coming"])
        expect team.coordinator.patch("{path}/guests/{at + 1}", guest).body == shown.body
      }
    }
  })
}

test "a time that couldn't be written back as RFC 3339 is refused" {
  (field, last, beyond) = each(
    ("arrives", "0000-01-01T00:00:00Z", "0000-01-01T00:00:00+05:30"),
    ("leaves", "9999-12-31T23:59:59.999999Z", "9999-12-31T23:59:59-05:00"),
  )

  with_server(() => {
    team = new_team()
    path = "{team.path}/households/{team.add_household([anything])}"
    expect team.coordinator.patch(path, json.object().put(field, last).finish()).status() == 200
    refused = team.coordinator.patch(path, json.object().put(field, beyond).finish())
    expect refused.status() == 400 and refused.text_at("field") == field
  })
}

test "households are listed in pages" {
  with_server(() => {
    team = new_team()
    cards = List.filled_by(3, _ => team.add_household([anything]))
    first = team.door.get("{team.path}/households?limit=2")
    second = team.door.get("{team.path}/households?limit=2&from={first.text_at("next")}")
    expect first.int_at("households.size") == 2 and second.int_at("households.size") == 1
    expect second.text_at("households.0.card") == cards[2]
  })
}
