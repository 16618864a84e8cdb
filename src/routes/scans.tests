import random
import tasks
import server/scenarios { kill, move_clock, start, stored_rows }
import ../scenes {
  anything, buffet_terms, id_in, in_hours, needs_jain, new_team, outcome, outcomes, per_menu,
  plain_terms, Plan, prefers_jain, restore_clock, with_server,
}

with scenarios

test "a card that's scanned again gets second helpings, and a latecomer gets a first" {
  with_server(() => {
    team = new_team()
    dinner = team.add_function(team.add_contract(), in_hours(0), Plan { veg: 10, jain: 2 })
    card = team.add_household([anything, needs_jain, anything])
    expect outcomes(team.scan(dinner, card, [1, 2])) == "served veg, served jain"
    expect outcomes(team.scan(dinner, card))
      == "second_helping veg, second_helping jain, served veg"

    // Neither a new diet nor another counter makes someone a new guest.
    guest = "{team.path}/households/{card}/guests/1"
    expect team.coordinator.patch(guest, `{"name":"Ravi","diet":{"needs":"jain"}}`).status() == 200
    expect outcomes(team.scan(dinner, card, [1], menu: "jain")) == "second_helping veg"
    expect team.listed_counts(dinner, "served") == [2, 1]
  })
}

test "a set-aside plate waits for its guest, even against their own family" {
  with_server(() => {
    team = new_team()
    dinner = team.add_function(team.add_contract(), in_hours(0), Plan { veg: 1, jain: 2 })
    card = team.add_household([anything, prefers_jain, needs_jain, anything])
    neighbor = team.add_household([needs_jain])
    expect outcomes(team.scan(dinner, card))
      == "served veg, set_aside jain, served jain, sold_out veg"

    // The neighbor's flight is canceled, which frees their plate.
    path = "{team.path}/households/{neighbor}/guests/1"
    expect team.coordinator.patch(path, `{"is_coming":false}`).status() == 200
    expect outcomes(team.scan(dinner, card, [2])) == "served jain"
  })
}

test "a guest whose preferred menu has no plate for them falls back, and eats again from there" {
  with_server(() => {
    team = new_team()
    buffet = team.add_contract(buffet_terms)
    dinner = team.add_function(buffet, in_hours(0), Plan { veg: 5, jain: 2, chinese: 0 })
    (a, b) = (team.add_household([prefers_jain, prefers_jain]), team.add_household([needs_jain]))
    expect outcomes(team.scan(dinner, a)) == "served jain, served veg"
    expect outcomes(team.scan(dinner, a)) == "second_helping jain, second_helping veg"
    expect outcomes(team.scan(dinner, b)) == "served jain"
    expect team.stock_counts(dinner, "served") == [1, 2, 0]
  })
}

test "walk-ins fall back past a set-aside plate, until no menu has one to spare" {
  with_server(() => {
    team = new_team()
    buffet = team.add_contract(buffet_terms)
    dinner = team.add_function(buffet, in_hours(0), Plan { veg: 1, jain: 1, chinese: 1 })
    card = team.add_household([needs_jain])
    expect ["1", "2", "3"].map(band => outcome(team.walk_in(dinner, band)))
      == ["served veg", "served chinese", "sold_out veg"]
    expect outcomes(team.scan(dinner, card)) == "served jain"
    expect outcome(team.walk_in(dinner, "2")) == "second_helping chinese"
  })
}

test "a guest with a need doesn't fall back, and nor does anyone who names a menu" {
  with_server(() => {
    team = new_team()
    buffet = team.add_contract(buffet_terms)
    dinner = team.add_function(buffet, in_hours(0), Plan { veg: 5, jain: 1, chinese: 0 })
    card = team.add_household([needs_jain, needs_jain, prefers_jain])
    expect outcomes(team.scan(dinner, card, [1, 2])) == "served jain, sold_out jain"
    expect outcomes(team.scan(dinner, card, [3], menu: "jain")) == "sold_out jain"
    expect outcome(team.walk_in(dinner, "1", "jain")) == "sold_out jain"
    expect team.stock_counts(dinner, "served") == [0, 1, 0]
    expect outcomes(team.scan(dinner, card, [3])) == "served veg"
  })
}

test "guests fall back in the contract's order, and are billed where they eat" {
  with_server(() => {
    team = new_team()
    buffet = team.add_contract(buffet_terms)
    dinner = team.add_function(buffet, in_hours(0), Plan { veg: 1, jain: 2, chinese: 1 })
    card = team.add_household(List.filled(3, `{"prefers":"chinese"}`))
    expect outcomes(team.scan(dinner, card)) == "served chinese, served veg, served jain"

    move_clock(4h)
    bill = team.settle(dinner)
    expect per_menu(bill, "eaten") == [1, 1, 1]
  })
}

test "a guest who isn't expected has no plate set aside, whatever their diet" {
  with_server(() => {
    team = new_team()
    dinner = team.add_function(team.add_contract(), in_hours(0), Plan { veg: 5, jain: 1 })
    expected = team.add_household([needs_jain])
    surprise = team.add_household([needs_jain], skips: [id_in(dinner)])
    expect outcomes(team.scan(dinner, surprise)) == "set_aside jain"
    expect outcomes(team.scan(dinner, expected)) == "served jain"
  })
}

test "a guest whose need isn't on the menu is served only what they ask for" {
  with_server(() => {
    team = new_team()
    dinner = team.add_function(team.add_contract(), in_hours(0), Plan { veg: 5, jain: 1 })
    card = team.add_household([`{"needs":"nut-free"}`])
    expect team.scan(dinner, card).text_at("guests.0.outcome") == "no_menu"
    expect outcomes(team.scan(dinner, card, [1], menu: "veg")) == "served veg"
  })
}

test "a guest with a need gets their own menu, whichever the scan names" {
  with_server(() => {
    team = new_team()
    dinner =
      team.add_function(team.add_contract(plain_terms), in_hours(0), Plan { veg: 5, jain: 1 })
    card = team.add_household([anything, needs_jain])
    expect outcomes(team.scan(dinner, card, [1, 2], menu: "veg")) == "served veg, served jain"
    expect outcome(team.walk_in(dinner, "1", "jain")) == "sold_out jain"
    expect outcomes(team.scan(dinner, card, [2], menu: "veg")) == "second_helping jain"
    expect team.stock_counts(dinner, "served") == [1, 1]
  })
}

test "a guest with a need gets the menu that's named if their own has no plate for them" {
  with_server(() => {
    team = new_team()
    dinner =
      team.add_function(team.add_contract(plain_terms), in_hours(0), Plan { veg: 5, jain: 1 })
    expected = team.add_household([needs_jain, needs_jain, `{"needs":"vegan"}`])
    surprise = team.add_household([needs_jain], skips: [id_in(dinner)])
    expect outcomes(team.scan(dinner, surprise, [1], menu: "veg")) == "served veg"
    expect outcomes(team.scan(dinner, expected, [1, 2, 3], menu: "veg"))
      == "served jain, served veg, served veg"
  })
}

test "a guest with a need who isn't expected gets their own menu's spare plates first" {
  with_server(() => {
    team = new_team()
    buffet = team.add_contract(buffet_terms)
    dinner = team.add_function(buffet, in_hours(0), Plan { veg: 1, jain: 2, chinese: 5 })
    card = team.add_household(List.filled(4, needs_jain))
    for number in 1..=3 { team.change_guest(card, number, `{"is_coming":false}`) }
    expect outcomes(team.scan(dinner, card, [1, 2, 3, 4], menu: "veg"))
      == "served jain, served veg, sold_out veg, served jain"
  })
}

test "a menu can't be chosen for a whole card, which would override a need" {
  with_server(() => {
    team = new_team()
    dinner = team.add_function(team.add_contract(), in_hours(0), Plan { veg: 5, jain: 1 })
    card = team.add_household([anything, needs_jain])
    expect team.scan(dinner, card, menu: "veg").text_at("field") == "guests"
    expect team.door.get("{dinner}/stock").int_at("menus.1.set_aside") == 1
  })
}

test "a scan needs a function that has started, a real card and a guest who is on it" {
  with_server(() => {
    team = new_team()
    dinner = team.add_function(team.add_contract(), in_hours(1), Plan { veg: 5, jain: 1 })
    card = team.add_household([anything])
    expect team.scan(dinner, card).text_at("error") == "not_started"

    move_clock(1h)
    expect team.scan(dinner, new_team("rival").add_household([anything])).status() == 404
    expect team.scan(dinner, card, [1, 2]).status() == 400
    expect team.scan(dinner, card, [1], menu: "vegan").status() == 400
    expect team.listed_counts(dinner, "served") == [0, 0]
  })
}

test "scans that feed nobody leave nothing behind when their function is canceled" {
  with_server(() => {
    team = new_team()
    dinner = team.add_function(team.add_contract(), in_hours(0), Plan { veg: 0 })
    expect outcomes(team.scan(dinner, team.add_household([anything]))) == "sold_out veg"
    expect team.planner.delete(dinner).status() == 204
    expect stored_rows("eaten").is_empty()
  })
}

test "a card that's scanned at three doors at once is counted once" {
  with_server(() => {
    team = new_team()
    dinner = team.add_function(team.add_contract(), in_hours(0), Plan { veg: 5, jain: 1 })
    card = team.add_household([anything])
    results = simulate(only: [], () => tasks.map_index(3, _ => outcomes(team.scan(dinner, card))))
    expect results.sorted() == ["second_helping veg", "second_helping veg", "served veg"]
    expect team.listed_counts(dinner, "served") == [1, 0]
  })
}

test "a walk-in gets a spare plate and second helpings, but never a set-aside plate" {
  with_server(() => {
    team = new_team()
    dinner = team.add_function(team.add_contract(), in_hours(0), Plan { veg: 5, jain: 2 })
    card = team.add_household([needs_jain])
    expect team.walk_in(dinner, "1", "jain").text_at("outcome") == "served"
    expect team.walk_in(dinner, "1", "jain").text_at("outcome") == "second_helping"
    expect team.walk_in(dinner, "2", "jain").text_at("outcome") == "set_aside"
    expect team.door.post("{dinner}/walk-ins", `{"band":"2"}`).text_at("menu") == "veg"
    expect team.walk_in(dinner, "2", "jain").text_at("menu") == "veg"

    // The plate is still there when the guest arrives, after the planned end.
    move_clock(4h)
    expect team.walk_in(dinner, "3", "jain").text_at("outcome") == "set_aside"
    expect outcomes(team.scan(dinner, card)) == "served jain"
    expect team.listed_counts(dinner, "served") == [1, 2]
  })
}

test "a band that's retyped with other capitals or end spaces is the same band" {
  with_server(() => {
    team = new_team()
    buffet = team.add_contract(buffet_terms)
    dinner = team.add_function(buffet, in_hours(0), Plan { veg: 5, jain: 0, chinese: 0 })
    bands = ["A1", "a1", " A1 ", "A 1", "A01"]
    expect bands.map(band => team.walk_in(dinner, band).text_at("outcome"))
      == ["served", "second_helping", "second_helping", "served", "served"]
    expect team.stock_counts(dinner, "served") == [3, 0, 0]
    expect team.stock_counts(dinner, "second_helpings") == [2, 0, 0]

    kill()
    start([])
    expect outcome(team.walk_in(dinner, "a1 ")) == "second_helping veg"
  })
}

// Each row has one band's spellings, before any spaces are put at its ends. Rows that look alike
// differ in something that matters: an inner space, other whitespace, or a character that isn't one
// of the letters A to Z.
const band_spellings: List<List<Text>> = [
  ["az1", "Az1", "aZ1", "AZ1"],
  ["az 1", "AZ 1"],
  ["az  1", "aZ  1"],
  ["az01", "Az01"],
  ["az1\t", "AZ1\t"],
  ["\naz1", "\nAZ1"],
  ["az1\u{a0}", "AZ1\u{a0}"],
  ["éa", "éA"],
  ["Éa", "ÉA"],
  ["k", "K"],
  ["\u{212a}"],  // the kelvin sign, whose lower case is k
  ["@["],
  ["`\{"],
]

test "however bands are typed, each takes one plate and no two share one" (seed: u64) {
  with_server(() => {
    team = new_team()
    buffet = team.add_contract(buffet_terms)
    dinner = team.add_function(buffet, in_hours(0), Plan { veg: 50, jain: 0, chinese: 0 })
    var rng = random.new(seed), fed = Set<Int>()
    for _ in 0..40 {
      band = rng.below(band_spellings.size)
      spelling = band_spellings[band][rng.below(band_spellings[band].size)]
      label = " ".repeat(rng.below(3)) + spelling + " ".repeat(rng.below(3))
      expect team.walk_in(dinner, label).text_at("outcome")
        == if fed.has(band) { "second_helping" } else { "served" }
      _ = fed.add(band)
    }

    expect team.stock_counts(dinner, "served") == [fed.size, 0, 0]
  })
}

test "walk-ins at several doors share out just the one spare plate" {
  with_server(() => {
    team = new_team()
    dinner = team.add_function(team.add_contract(), in_hours(0), Plan { veg: 5, jain: 2 })
    card = team.add_household([needs_jain])
    results = simulate(only: [], () => tasks.map_index(4, door => {
      if door == 0 { return outcomes(team.scan(dinner, card)) }
      team.walk_in(dinner, "{door}", "jain").text_at("outcome")
    }))

    expect results[0] == "served jain" and results.count(it => it == "served") == 1
    expect team.listed_counts(dinner, "served") == [0, 2]
  })
}

test "guests and walk-ins who fall back at several doors share out just the spare plates" {
  with_server(() => {
    team = new_team()
    buffet = team.add_contract(buffet_terms)
    dinner = team.add_function(buffet, in_hours(0), Plan { veg: 1, jain: 2, chinese: 1 })
    cards = [team.add_household([needs_jain]), team.add_household([prefers_jain])]
    results = simulate(only: [], () => tasks.map_index(5, door => {
      if cards.get(door) is some(card) { return outcomes(team.scan(dinner, card)) }
      outcome(team.walk_in(dinner, "{door}"))
    }))

    expect results[0] == "served jain" and results.count(it => it.starts_with("served")) == 4
    expect team.stock_counts(dinner, "served") == [1, 2, 1]
  })
}

// This runs many times, with a crash, a power loss or a failed disk at each write in turn.
test "whatever fails, a plate that was handed out is remembered, and a retry counts nobody twice" {
  with_server(() => {
    team = new_team()
    dinner = team.add_function(team.add_contract(), in_hours(0), Plan { veg: 5, jain: 2 })
    card = team.add_household([anything, needs_jain])
    started = in_hours(0)
    (scan, walk_in) = simulate(() => {
      tasks.all(() => team.scan(dinner, card), () => team.walk_in(dinner, "1", "veg"))
    })

    restore_clock(started)
    (rescan, walk_in_again) = (team.scan(dinner, card), team.walk_in(dinner, "1", "veg"))
    if scan.end is :status(200) {
      expect outcomes(rescan) == "second_helping veg, second_helping jain"
    }

    if walk_in.end is :status(200) { expect walk_in_again.text_at("outcome") == "second_helping" }
    expect team.listed_counts(dinner, "served") == [2, 1]
  })
}
