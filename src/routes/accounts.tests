import random { Rng }
import server/scenarios {
  anonymous, as_user, checkpoint, count_writes_containing, kill, Reply, run_command, start,
  stored_rows, write_bytes,
}
import ../main
import ../scenes { with_server }

with scenarios

const code = "marigold-season-2027"

fn join_as(name: Str, sent_code: Str? = none) -> Reply {
  client = if sent_code is some(sent) {
    anonymous().with_header("join-code", sent)
  } else {
    anonymous()
  }

  client.post("/join", "name={name}&password={name}+password", :form)
}

fn log_in_as(name: Str) -> Reply {
  anonymous().post("/login", "name={name}&password={name}+password", :form)
}

fn is_refused(join: Reply) -> Bool {
  join.status() == 403 and join.text_at("error") == "join_code"
}

test "once a join code is set, it's needed to join but not to log in" {
  with_server(() => {
    expect join_as("meera").status() == 200
    start(["JOIN_CODE={code}"])
    expect log_in_as("meera").status() == 200

    refusal = join_as("ravi")
    expect is_refused(refusal)
    expect join_as("ravi", "Marigold-season-2027").body == refusal.body
    expect is_refused(join_as("meera")) and join_as("meera").body == refusal.body
    expect log_in_as("ravi").status() == 401

    expect join_as("ravi", code).status() == 200
    expect log_in_as("ravi").status() == 200
    expect join_as("meera", code).status() == 409
  })
}

test "the server doesn't start with a join code that's empty or short" {
  scenarios.run(main.main, autostart: false, () => {
    ended = run_command("JOIN_CODE={each("", "marigold")}")
    expect ended.exit_code != 0 and ended.stderr.contains("JOIN_CODE")
  })
}

fn draw_code(edit rng: Rng, size: Size) -> Text {
  letters = "abcdefghijklmnopqrstuvwxyzABCDEFGHIJKLMNOPQRSTUVWXYZ0123456789-"
  List.filled_by(size, _ => "{Char(letters[rng.below(letters.size)])}").join("")
}

test "whatever the join code is, nothing else makes an account, and it's never shown" (seed: u64) {
  with_server(() => {
    var rng = random.new(seed)
    size = [16, 100, 16 + rng.below(85)][rng.below(3)]
    right = draw_code(edit rng, size)
    expect join_as("meera").status() == 200
    since = checkpoint()
    start(["JOIN_CODE={right}"])

    at = rng.below(right.size)
    guesses: List<Text> = [
      "",
      right[..at],
      right[at + 1..],
      "{right[..at]}{draw_code(edit rng, 1)}{right[at + 1..]}",
      right + draw_code(edit rng, 1),
      "{right}, {right}",
      right.lower_ascii(),
      right.upper_ascii(),
    ]

    (rows, refusal) = (stored_rows(), join_as("ravi"))
    expect is_refused(refusal) and not refusal.contains(right)
    for guess in guesses.filter(it => it != right) {
      for name in ["ravi", "meera", ""] {
        reply = join_as(name, guess)
        expect is_refused(reply) and reply.body == refusal.body
      }
    }

    expect stored_rows() == rows
    joined = join_as("ravi", right)
    expect joined.status() == 200 and not joined.contains(right)
    expect not since.was_logged(right) and count_writes_containing(right) == 0
  })
}

test "the server doesn't start with a join code of the wrong size or letters, or show it" (
  seed: u64,
) {
  scenarios.run(main.main, autostart: false, () => {
    var rng = random.new(seed)
    (good, at) = (draw_code(edit rng, 20), rng.below(21))
    strays = [" ", "_", ".", "/", ":", "@", "[", "`", "\{", "\t", "\n", "é"]
    mistakes: List<Text> = [draw_code(edit rng, 15), draw_code(edit rng, 101)]
      + strays.map(stray => "{good[..at]}{stray}{good[at..]}")
    for mistake in mistakes {
      ended = run_command("JOIN_CODE='{mistake}'")
      expect ended.exit_code != 0 and ended.stderr.contains("JOIN_CODE")
      expect not (ended.stderr + ended.stdout).contains(mistake)
    }
  })
}

test "a join-code header that can't be read is refused like a wrong one, and only if it's needed" {
  with_server(() => {
    is_needed = each(true, false)
    if is_needed { start(["JOIN_CODE={code}"]) }

    twice: List<u8> = concat(["join-code: {code}\r\njoin-code: another\r\n"])
    not_text: List<u8> = concat(["join-code: {code}", [0xff], "\r\n"])
    body = `{"name":"ravi","password":"ravi password"}`
    request = concat([
      "POST /join HTTP/1.1\r\nhost: 127.0.0.1\r\ncontent-type: application/json\r\n",
      each(twice, not_text),
      "content-length: {body.size}\r\n\r\n{body}",
    ])

    reply = write_bytes("ravi", request, 5s)
    expect reply.contains(if is_needed { `"error":"join_code"` } else { `"token"` })
  })
}

test "logging out ends only the token that it's sent with" {
  with_server(() => {
    first = as_user("phone").with_login(join_as("meera"))
    second = as_user("laptop").with_login(log_in_as("meera"))
    expect first.post("/logout", "").status() == 204
    for _ in 0..2 {
      expect first.get("/weddings").status() == 401 and second.get("/weddings").status() == 200
      kill()
      start([])
    }
  })
}
