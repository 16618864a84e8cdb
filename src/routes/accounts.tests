import server/scenarios { anonymous, checkpoint, Reply, run_command, start }
import ../main
import ../scenes { with_server }

with scenarios

const code = "marigold-season-2027"

fn join_as(name: Str, sent_code: Str? = none) -> Reply {
  client = if sent_code is some(sent) {
    anonymous().with_header("join-code", sent)
  } else {
    anonymous()
  }

  client.post("/join", "name={name}&password={name}+password", :form)
}

fn log_in_as(name: Str) -> Reply {
  anonymous().post("/login", "name={name}&password={name}+password", :form)
}

fn is_refused(join: Reply) -> Bool {
  join.status() == 403 and join.text_at("error") == "join_code"
}

test "once a join code is set, it's needed to join but not to log in" {
  with_server(() => {
    expect join_as("meera").status() == 200
    start(["JOIN_CODE={code}"])
    expect log_in_as("meera").status() == 200

    refusal = join_as("ravi")
    expect is_refused(refusal)
    expect join_as("ravi", "Marigold-season-2027").body == refusal.body
    expect is_refused(join_as("meera")) and join_as("meera").body == refusal.body
    expect log_in_as("ravi").status() == 401

    expect join_as("ravi", code).status() == 200
    expect log_in_as("ravi").status() == 200
    expect join_as("meera", code).status() == 409
  })
}

test "the server doesn't start with a join code that's empty or short" {
  scenarios.run(main.main, autostart: false, () => {
    ended = run_command("JOIN_CODE={each("", "marigold")}")
    expect ended.exit_code != 0 and ended.stderr.contains("JOIN_CODE")
  })
}
