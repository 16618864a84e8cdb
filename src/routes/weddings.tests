import random
import server/scenarios { anonymous, kill, start, stored_rows, TestClient }
import ../scenes { anything, in_hours, new_team, outcomes, Plan, sign_up, Team, with_server }

with scenarios

test "a wedding is saved once for each idempotency key, and survives a crash" {
  with_server(() => {
    meera = sign_up("meera").with_header("idempotency-key", "k")
    for _ in 0..2 {
      expect meera.post("/weddings", `{"name":"Asha and Dev"}`).status() == 201
    }

    kill()
    start([])
    expect stored_rows("weddings").size == 1
  })
}

test "a wedding needs a name and a planner" {
  with_server(() => {
    expect sign_up("meera").post("/weddings", `{"name":" "}`).status() == 400
    expect anonymous().post("/weddings", `{"name":"Asha and Dev"}`).status() == 401
  })
}

test "staff see the weddings that they work at, until they're dismissed" {
  with_server(() => {
    team = new_team()
    expect team.door.get("/weddings").text_at("weddings.0.role") == "door"
    expect team.planner.get("{team.path}/staff").int_at("staff.size") == 3
    expect team.door.get("{team.path}/staff").status() == 403

    id = team.appoint("meera-usher", "coordinator").text_at("id")
    expect team.door.get("/weddings").text_at("weddings.0.role") == "coordinator"

    expect team.planner.delete("{team.path}/staff/{id}").status() == 204
    expect team.door.get("/weddings").int_at("weddings.size") == 0
    expect team.door.get("{team.path}/staff").status() == 404
  })
}

test "someone who has lost their role can't get an old reply again by repeating its key" {
  with_server(() => {
    team = new_team()
    id = team.appoint("meera-aunt", "coordinator").text_at("id")
    path = "{team.path}/households/{team.add_household([anything])}"
    aunt = team.coordinator.with_header("idempotency-key", "k")
    for _ in 0..2 { expect aunt.patch(path, `{}`).contains("Sharma") }

    if each(true, false) {
      expect team.planner.delete("{team.path}/staff/{id}").status() == 204
    } else {
      expect team.appoint("meera-aunt", "door").status() == 200
    }

    expect not aunt.patch(path, `{}`).contains("Sharma")
  })
}

test "a stranger who appoints an usher elsewhere doesn't cost them the reply to a retried scan" {
  with_server(() => {
    (team, rival) = (new_team(), new_team("rival"))
    dinner = team.add_function(team.add_contract(), in_hours(0), Plan { veg: 5 })
    card = team.add_household([anything])
    retrying = Team { ..team, door: team.door.with_header("idempotency-key", "k") }
    expect outcomes(retrying.scan(dinner, card)) == "served veg"

    expect rival.appoint("meera-usher", "door").status() == 200
    retry = retrying.scan(dinner, card)
    expect retry.status() == 200 and outcomes(retry) == "served veg"
  })
}

// A planner gives the helper a role or dismisses them, at this wedding or at another.
type Job = coordinator | door
data Staffing { is_elsewhere: Bool, job: Job? }
type Staffings = List<Staffing> where it.size <= 5

data Write { job: Job, method: Text, path: Text, body: Text }

// Every write that staff other than the planner can make.
fn helpers_writes(team: Team) -> List<Write> {
  dinner = team.add_function(team.add_contract(), in_hours(0), Plan { veg: 5 })
  card = team.add_household([anything])
  (households, household) = ("{team.path}/households", "{team.path}/households/{card}")
  family = `{"name":"Rao","arrives":"2027-03-01T00:00:00Z","leaves":"2027-03-06T00:00:00Z",`
    + `"guests":[{"name":"Uma"}]}`
  [
    Write { job: :door, method: "POST", path: "{dinner}/scans", body: "\{\"card\":\"{card}\"}" },
    Write { job: :door, method: "POST", path: "{dinner}/walk-ins", body: `{"band":"1"}` },
    Write { job: :coordinator, method: "POST", path: households, body: family },
    Write { job: :coordinator, method: "PATCH", path: household, body: `{}` },
    Write { job: :coordinator, method: "POST", path: "{household}/guests", body: `{"name":"Om"}` },
    Write { job: :coordinator, method: "PATCH", path: "{household}/guests/1", body: `{}` },
  ]
}

fn Write.send(self, client: TestClient, key: Int) -> scenarios.Reply {
  client.with_header("idempotency-key", "{key}").call(@method, @path, @body)
}

test "a repeat gets the first reply just when its sender may still make that write" (
  staffings: Staffings,
) {
  with_server(() => {
    (team, rival, helper) = (new_team(), new_team("rival"), sign_up("helper"))
    writes = helpers_writes(team)
    replies = List.filled_by(writes.size, at => {
      expect team.appoint("helper", writes[at].job.name).status() == 200
      writes[at].send(helper, key: at)
    })

    expect replies.all(reply => reply.status() is 200 | 201)
    id = team.appoint("helper", "door").text_at("id")
    var job: Job? = :door
    for staffing in staffings {
      employer = if staffing.is_elsewhere { rival } else { team }
      _ = match staffing.job {
        some(given) => employer.appoint("helper", given.name)
        none => employer.planner.delete("{employer.path}/staff/{id}")
      }

      if not staffing.is_elsewhere { job = staffing.job }
      for at, write in writes {
        repeat = write.send(helper, key: at)
        if job == write.job {
          expect repeat.status() == replies[at].status() and repeat.body == replies[at].body
        } else {
          expect repeat.status() == if job is none { 404 } else { 403 }
        }
      }
    }
  })
}

test "a wedding has exactly one planner, who appoints only real accounts" {
  with_server(() => {
    team = new_team()
    expect team.appoint("meera-aunt", "planner").status() == 400
    expect team.appoint("nobody", "door").status() == 400
    for blank in ["", " "] {
      expect team.appoint(blank, "door").text_at("field") == "name"
    }

    expect team.appoint("meera-aunt" + " ".repeat(100), "door").status() == 200
    expect team.appoint("meera", "door").status() == 409
  })
}

test "an account that's named by an email address can be put on the staff" {
  with_server(() => {
    team = Team { ..new_team(), door: sign_up("ravi@example.com") }
    kill()
    start([])
    appointed = team.appoint("ravi@example.com", "door")
    expect appointed.status() == 200
    dinner = team.add_function(team.add_contract(), in_hours(0), Plan { veg: 5 })
    expect outcomes(team.scan(dinner, team.add_household([anything]))) == "served veg"

    promoted = team.appoint("RAVI@EXAMPLE.COM", "coordinator")
    expect promoted.status() == 200 and promoted.text_at("id") == appointed.text_at("id")
    expect team.planner.get("{team.path}/staff").body.count(appointed.text_at("id")) == 1

    for name in ["ravi@door", "door@gate 1"] {
      _ = sign_up(name)
      expect team.appoint(name, "door").status() == 200
    }

    refused = team.appoint("nobody@example.com", "door")
    expect refused.status() == 400 and refused.text_at("field") == "name"
  })
}

const name_parts: List<Text> = [
  "ravi",
  "@example.com",
  "@",
  "@gate 1",
  ".",
  "+x",
  "Jos\u{e9}",
  "e\u{301}",
  "रवि",
  "7",
]

fn send_password(path: Str, name: Str) -> scenarios.Reply {
  anonymous()
    .post(path, json.object().put("name", name).put("password", "a long password").finish())
}

test "any name that logs in to an account appoints that account" (seed: u64) {
  with_server(() => {
    team = new_team()
    var rng = random.new(seed)
    for number in 0..4 {
      parts = List.filled_by(rng.below(4), _ => copy name_parts[rng.below(name_parts.size)])
      name = "{number}{parts.join("")}"
      id = send_password("/join", name).text_at("id")

      // Logging in ignores case, joiners and spaces at the ends, however long they make a name.
      padding = [" ", "\u{200d}"][rng.below(2)].repeat(rng.below(150))
      for spelling in [name, name.upper_ascii(), " {name}{padding}"] {
        expect send_password("/login", spelling).text_at("id") == id
        appointed = team.appoint(spelling, "door")
        expect appointed.status() == 200 and appointed.text_at("id") == id
      }
    }

    expect team.planner.get("{team.path}/staff").int_at("staff.size") == 3 + 4
  })
}
