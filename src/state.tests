// These tests break each rule in rules.stet on purpose. The routes never do, so nothing else
// would notice if a rule were weakened or removed.

import ./contract { Menu }
import ./function { guarantees_for, Move, Order }
import ./household { Guest }

fn terms() -> Contract {
  Contract {
    caterer: "Kanha",
    menus: [Menu { name: "veg", price: 1000 }, Menu { name: "jain", price: 1200 }],
    margin_percent: 10,
    deadlines: [Deadline { hours_before: 24, percent: 10 }],
    move_percent: 20,
  }
}

// It starts an hour after the time of the tests' changes.
fn dinner(plates: Plates, contract: Contract = terms()) -> Function {
  meal(Moment.epoch() + 1h, plates, contract)
}

// `plates` are for veg. It also has 10 for the second menu.
fn meal(starts: Moment, plates: Plates, contract: Contract = terms()) -> Function {
  order: Order = Map.of_pairs([("veg", plates), ("jain", 10), ("fish", 10)])
  guarantees = guarantees_for(contract, starts, order)
  Function { name: "Dinner", contract_id: "c", starts, ends: starts + 3h, guarantees }
}

fn drivers_dinner() -> Function { Function { ..dinner(100), name: "Drivers' dinner" } }

fn revised_dinner(plates: Plates) -> Function {
  var function = dinner(100)
  function.revise(Map.of_pairs([("veg", plates)]), Moment.epoch()) catch _ { panic("out of range") }
  function
}

fn settled_dinner(take later: List<Guarantee>) -> Function {
  var function = dinner(100)
  var nowhere = List<Guarantee>()
  function.guarantees[0].settle(edit later)
  function.guarantees[1].settle(edit nowhere)
  function
}

fn family(size: Size) -> Household {
  guests = List.filled(size, Guest { name: "A guest", diet: :anything, is_coming: true })
  Household {
    name: "Sharma",
    arrives: Moment.epoch(),
    leaves: Moment.epoch() + 24h,
    skips: [],
    guests,
  }
}

fn count_plate(edit state: State, id: Str = "f", menu: Size = 0) {
  _ = state.functions.update(("w", id), function => {
    _ = function.guarantees[menu].serve(held: 0)
  })
}

fn record_meal(edit state: State, card: Str, guest: Int) {
  state.eaten.put(("w", "f", card), Map.of_pairs([(guest, "veg")]))
}

fn feed(edit state: State, card: Str) {
  count_plate(edit state)
  record_meal(edit state, card, guest: 0)
}

fn feed_walk_in(edit state: State) {
  count_plate(edit state)
  state.walk_ins.put(("w", "f", "2"), "veg")
}

// Meera plans the wedding "w", where "aunt" coordinates and "usher" is at the door.
fn sample() -> State {
  var state = State {}
  state.weddings.insert("w", Wedding { name: "Asha and Dev", planner_id: "meera" })
  for (name, role) in [("meera", Role.planner), ("aunt", :coordinator), ("usher", :door)] {
    state.staff.insert(("w", name), Post { name, role })
  }

  state.contracts.insert(("w", "c"), terms())
  state.functions.insert(("w", "f"), dinner(100))
  state.households.insert(("w", "card"), family(2))
  record_meal(edit state, "card", guest: 0)
  state.walk_ins.insert(("w", "f", "1"), "veg")
  state.functions.insert(("w", "settled"), settled_dinner(later: []))

  // These have room for the dinner's plates, but only the first two may have them.
  (ends, later) = (dinner(100).ends, meal(dinner(100).ends + 8h, 50))
  state.functions.insert(("w", "supper"), meal(ends, 50))
  state.functions.insert(("w", "breakfast"), later)
  state.functions.insert(("w", "overlapping"), meal(ends - 1ms, 50))
  state.functions.insert(("w", "elsewhere"), Function { ..later, contract_id: "d" })
  count_plate(edit state, "supper")
  state
}

// The first rule that `user_id` breaks by making this edit to the sample.
fn broken_rule(user_id: Str, make_edit: fn(edit State), before: State = sample()) -> Text? {
  var after = copy before, tx = saved_state.fake_tx(user_id, Moment.epoch())
  make_edit(edit after)
  saved_state.run_rules(before, after, edit tx)
  tx.broken_rule.map(name => "{name}")
}

fn is_allowed(user_id: Str, make_edit: fn(edit State)) -> Bool {
  broken_rule(user_id, make_edit) is none
}

test "a wedding stays with the planner who made it" {
  wedding = Wedding { name: "Another", planner_id: "bo" }
  expect is_allowed("bo", state => state.weddings.put("x", wedding))
  expect not is_allowed("meera", state => state.weddings.put("x", wedding))
  expect not is_allowed("bo", state => state.weddings.put("w", wedding))
  expect not is_allowed("bo", state => state.weddings.remove("w"))
}

test "a planner's weddings stop at the quota" {
  var state = State {}, tx = saved_state.fake_tx("meera", Moment.epoch())
  for _ in 0..max_weddings { _ = state.add_wedding(edit tx, "A wedding", "meera") }
  expect state.add_wedding(edit tx, "One more", "meera") fails error.Error { status: 409, .. }
}

test "only the planner chooses staff, and stays the only planner" {
  door = Post { name: "bo", role: :door }
  expect is_allowed("meera", state => state.staff.put(("w", "bo"), door))
  expect not is_allowed("aunt", state => state.staff.put(("w", "bo"), door))
  expect not is_allowed("meera", state => state.staff.remove(("w", "meera")))
  expect not is_allowed("meera", state => state.staff.put(("w", "bo"), Post {
    ..door,
    role: :planner,
  }))
}

test "only the planner makes a contract, and it never changes" {
  expect is_allowed("meera", state => state.contracts.put(("w", "d"), terms()))
  expect not is_allowed("aunt", state => state.contracts.put(("w", "d"), terms()))
  expect not is_allowed("meera", state => {
    state.contracts.put(("w", "c"), Contract { ..terms(), move_percent: 100 })
  })
}

test "only the planner promises and settles plates" {
  expect is_allowed("meera", state => state.functions.put(("w", "f"), revised_dinner(105)))
  expect not is_allowed("aunt", state => state.functions.put(("w", "f"), revised_dinner(105)))
  expect not is_allowed("usher", state => state.functions.put(("w", "g"), dinner(100)))
  expect is_allowed("meera", state => state.functions.put(("w", "f"), settled_dinner(later: [])))
  expect not is_allowed(
    "usher",
    state => state.functions.put(("w", "f"), settled_dinner(later: [])),
  )
}

// The sample's dinner, with one of its terms or times changed.
fn altered_dinners() -> List<Function> {
  (usual, deadline) = (dinner(100), terms().deadlines[0])
  [
    dinner(100, Contract { ..terms(), menus: [Menu { name: "veg", price: 1 }, terms().menus[1]] }),
    dinner(100, Contract {
      ..terms(),
      menus: [terms().menus[0], Menu { name: "fish", price: 1200 }],
    }),
    dinner(100, Contract { ..terms(), menus: terms().menus + [Menu { name: "fish", price: 1 }] }),
    dinner(100, Contract { ..terms(), margin_percent: 50 }),
    dinner(100, Contract { ..terms(), move_percent: 50 }),
    dinner(100, Contract { ..terms(), deadlines: [] }),
    dinner(100, Contract { ..terms(), deadlines: [Deadline { ..deadline, hours_before: 23 }] }),
    dinner(100, Contract { ..terms(), deadlines: [Deadline { ..deadline, percent: 50 }] }),
    dinner(100, Contract { ..terms(), deadlines: [Deadline { ..deadline, plates: 50 }] }),
    Function { ..usual, contract_id: "d" },
    Function { ..usual, starts: usual.starts + 1h },
  ]
}

fn prolonged_dinner() -> Function { Function { ..dinner(100), ends: dinner(100).ends + 1h } }

test "door staff change nothing about a function but its counts of meals" {
  renamed = Function { ..dinner(100), name: "Supper" }
  with_moves = Function { ..dinner(100), moves: [Move { menu: "veg", to: "g", plates: 1 }] }
  outlooks = [Function { ..dinner(100), kind: "dinner" }, Function { ..dinner(100), estimate: 80 }]
  var credited = dinner(100), lunch = dinner(100)
  lunch.guarantees[0].settle(edit credited.guarantees)
  for altered in altered_dinners()
      + outlooks
      + [prolonged_dinner(), renamed, with_moves, credited] {
    expect broken_rule("usher", state => state.functions.put(("w", "f"), altered))
      == "only the planner promises and settles plates"
  }

  expect is_allowed("meera", state => state.functions.put(("w", "f"), renamed))
}

test "a function has its contract's terms, and keeps them" {
  rule = "a function has its contract's terms, and keeps them"
  expect is_allowed("meera", state => state.functions.put(("w", "g"), drivers_dinner()))

  (altered, id) = (copy altered_dinners()[each(0..altered_dinners().size)], each("f", "g"))
  expect broken_rule("meera", state => state.functions.put(("w", id), altered)) == rule
}

// Makes `function` start this long after the time of the tests' changes.
fn rescheduled(take function: Function, wait: Duration, contract: Contract = terms()) -> Function {
  starts = Moment.epoch() + wait
  function.reschedule(contract, starts, starts + 3h, Moment.epoch()) catch _ { panic("it started") }
  function
}

// The first rule that the planner breaks by changing the sample's dinner from `was` to `new`.
fn broken_by_change(was: Function, new: Function) -> Text? {
  var before = sample()
  before.functions.put(("w", "f"), was)
  broken_rule("meera", state => state.functions.put(("w", "f"), new), before)
}

test "new times keep a function's terms and passed deadlines, and the rest follow them" {
  rule = "a function has its contract's terms, and keeps them"
  (near, far) = (dinner(100), meal(Moment.epoch() + 50h, 100))
  for wait in [1ms, 100h] {
    expect broken_by_change(near, rescheduled(near, wait)) is none
    expect broken_by_change(far, rescheduled(far, wait)) is none
  }

  // The first forgets a deadline that has passed, and the second leaves its deadlines behind.
  expect broken_by_change(near, meal(Moment.epoch() + 100h, 100)) == rule
  expect broken_by_change(far, Function { ..far, starts: far.starts - 1h }) == rule

  // Of these, `reschedule` can't take one with no deadline, and would mend one whose start is off.
  for altered in altered_dinners() {
    if altered.guarantees[0].limits.size == 1 or altered.starts != near.starts { continue }
    expect broken_by_change(near, rescheduled(altered, 100h)) == rule
  }

  looser = Contract { ..terms(), deadlines: [Deadline { hours_before: 24, percent: 50 }] }
  expect broken_by_change(far, rescheduled(far, 100h, looser)) == rule
}

// The rule about terms refuses these first, so the one about near deadlines is asked directly.
test "a deadline that's within a week never falls later" {
  postponed = meal(Moment.epoch() + 500h, 100)
  for (wait, is_released) in [(1h, false), (24h + 1ms, false), (192h, false), (192h + 1ms, true)] {
    planned = meal(Moment.epoch() + wait, 100)
    expect (broken_by_change(planned, postponed) is none) == is_released
    expect holds_near_deadlines(planned, postponed, Moment.epoch()) == is_released
    expect broken_by_change(planned, rescheduled(planned, 500h)) is none
  }
}

test "a function's times change only before its old and new starts" {
  rule = "a function's times change only before its old and new starts"
  expect broken_by_change(dinner(100), prolonged_dinner()) is none

  // The last two are as they'd be once the clock had been set back.
  var served = dinner(100)
  _ = served.guarantees[1].serve(held: 0)
  for started in [meal(Moment.epoch(), 100), served, settled_dinner(later: [])] {
    expect broken_by_change(started, lasting(started, 4h)) == rule
  }

  expect broken_by_change(meal(Moment.epoch() + 50h, 100), meal(Moment.epoch(), 100)) == rule
}

test "changing a function's times never changes its plates" {
  rule = "changing a function's times never changes its plates"
  expect broken_by_change(dinner(100), rescheduled(revised_dinner(105), 100h)) == rule

  var credited = dinner(100), lunch = dinner(100)
  lunch.guarantees[0].settle(edit credited.guarantees)
  expect broken_by_change(dinner(100), rescheduled(credited, 100h)) == rule
  expect broken_by_change(credited, rescheduled(credited, 100h)) is none
}

fn lasting(function: Function, time: Duration) -> Function {
  Function { ..function, ends: function.starts + time }
}

test "a new or rescheduled function ends within 24 hours of its start" {
  id = each("g", "f")
  expect is_allowed(
    "meera",
    state => state.functions.put(("w", id), lasting(drivers_dinner(), 24h)),
  )
  too_long = lasting(dinner(100), 24h + 1ms)
  expect broken_rule("meera", state => state.functions.put(("w", id), too_long))
    == "a new or rescheduled function ends within 24 hours of its start"
}

test "a longer function that's already stored can be revised, served, settled and rescheduled" {
  var before = sample()
  before.functions.put(("w", "f"), lasting(dinner(100), 48h))
  expect broken_rule("usher", state => feed_walk_in(edit state), before) is none
  for changed in [revised_dinner(105), settled_dinner(later: [])] {
    expect broken_rule(
      "meera",
      state => state.functions.put(("w", "f"), lasting(changed, 48h)),
      before,
    ) is none
  }

  long = lasting(dinner(100), 48h)
  expect broken_by_change(long, rescheduled(long, 100h)) is none
}

test "a function is never added twice" {
  rule = "a function is never added twice"
  expect broken_rule("meera", state => state.functions.put(("w", "g"), dinner(50))) == rule
  for other in [drivers_dinner(), prolonged_dinner(), lasting(meal(Moment.epoch(), 100), 4h)] {
    expect is_allowed("meera", state => state.functions.put(("w", "g"), other))
    broken = broken_rule("meera", state => {
      for id in ["g", "h"] { state.functions.put(("w", id), other) }
    })

    expect broken == rule
  }
}

test "no revision exceeds what its deadline allows" {
  expect is_allowed("meera", state => state.functions.put(("w", "f"), revised_dinner(110)))
  expect not is_allowed("meera", state => state.functions.put(("w", "f"), dinner(111)))
  expect not is_allowed("meera", state => state.functions.remove(("w", "f")))

  // This one is in range, but has forgotten what was promised at the deadline.
  expect not is_allowed("meera", state => state.functions.put(("w", "f"), dinner(110)))
}

test "door staff can't change a household, and nobody removes a guest" {
  expect is_allowed("aunt", state => state.households.put(("w", "card"), family(3)))
  expect not is_allowed("usher", state => state.households.put(("w", "card"), family(3)))
  expect not is_allowed("meera", state => state.households.put(("w", "card"), family(1)))
  expect not is_allowed("meera", state => state.households.remove(("w", "card")))
}

test "meals are recorded at the door, and never forgotten" {
  rule = "meals are recorded at the door, and never forgotten"
  expect is_allowed("usher", state => feed(edit state, "another card"))
  expect not is_allowed("aunt", state => feed(edit state, "another card"))
  expect broken_rule("aunt", state => record_meal(edit state, "another card", guest: 0)) == rule
  expect broken_rule("usher", state => record_meal(edit state, "card", guest: 1)) == rule
  expect broken_rule("usher", state => state.eaten.put(("w", "f", "another card"), Map())) == rule
  expect is_allowed("usher", state => feed_walk_in(edit state))
  expect not is_allowed("aunt", state => feed_walk_in(edit state))
  expect broken_rule("aunt", state => state.walk_ins.put(("w", "f", "2"), "veg")) == rule
  expect broken_rule("usher", state => state.walk_ins.put(("w", "f", "1"), "jain")) == rule
}

test "a band that an earlier build saved as it was typed is still known by that label" {
  var state = sample()
  state.walk_ins.put(("w", "f", "a1"), "veg")
  state.walk_ins.put(("w", "f", "A1"), "jain")
  state.walk_ins.put(("w", "f", " B2 "), "jain")
  usher = state.viewer("usher", "w", :serve)
  for (label, menu) in [("a1", "veg"), ("A1", "jain"), (" B2 ", "jain"), ("A1 ", "veg")] {
    [serving] = state.serve_walk_in(usher, "f", label, none).servings else panic("there's one")
    expect serving.outcome == :second_helping and serving.menu == menu
  }
}

test "a plate is counted for each person who eats, and no more" {
  rule = "a plate is counted for each person who eats, and no more"
  expect broken_rule("usher", state => feed(edit state, "card")) == rule
  expect broken_rule("usher", state => record_meal(edit state, "another card", guest: 0)) == rule
  expect broken_rule("usher", state => state.walk_ins.put(("w", "f", "2"), "veg")) == rule
}

test "a meal is counted at the function and menu that it's recorded for" {
  (id, menu) = each(("f", Size(1)), ("supper", 0))
  is_walk_in = each(false, true)
  broken = broken_rule("usher", state => {
    count_plate(edit state, id, menu)
    if is_walk_in {
      state.walk_ins.put(("w", "f", "2"), "veg")
    } else {
      record_meal(edit state, "another card", guest: 0)
    }
  })

  expect broken == "a meal is counted at the function and menu that it's recorded for"
}

test "two meals can't share one count, even if the total is made up elsewhere" {
  expect not is_allowed("usher", state => {
    feed(edit state, "another card")
    if each(false, true) {
      state.walk_ins.put(("w", "f", "2"), "veg")
    } else {
      record_meal(edit state, "a third card", guest: 0)
    }

    count_plate(edit state, "supper")
  })

  expect not is_allowed("usher", state => {
    feed_walk_in(edit state)
    state.walk_ins.put(("w", "f", "3"), "veg")
    count_plate(edit state, "f", menu: 1)
  })
}

// The check of the totals would refuse these first, but it's these parts that are proved.
test "a count with no record behind it is noticed, at any function or menu" {
  before = sample()
  var after = copy before
  if each(false, true) { feed_walk_in(edit after) } else { feed(edit after, "another card") }
  expect after.records_meal_at(before, ("w", "f"))
  expect not after.records_meal_at(before, ("w", "supper"))

  var fed = dinner(100)
  expect serves_nobody(none, fed) and serves_nobody(dinner(100), fed)
  for edit guarantee in fed.guarantees { _ = guarantee.serve(held: 0) }
  expect not serves_nobody(none, fed) and not serves_nobody(dinner(100), fed)
  expect not counts_walk_in(dinner(100), fed, "veg")
  expect not counts_guests(dinner(100), fed, Map(), Map.of_pairs([(0, "veg")]))
}

test "a plate that was served or moved in is never taken back, even to count it elsewhere" {
  rule = "a plate that was served or moved in is never taken back"
  broken = broken_rule("meera", state => {
    state.functions.put(("w", "supper"), meal(dinner(100).ends, 50))
    count_plate(edit state)
  })

  expect broken == rule

  var before = sample()
  settle_into(edit before, "breakfast", 0, [("veg", "breakfast", 20)])
  uncredited = meal(dinner(100).ends + 8h, 50)
  expect broken_rule("meera", state => state.functions.put(("w", "breakfast"), uncredited), before)
    == rule
}

test "a settled function never changes" {
  expect broken_rule("meera", state => state.functions.put(("w", "settled"), dinner(100)))
    == "a settled function never changes"
}

test "only settling a function records its attendance, which then never changes" {
  attendance = Attendance { listed: 10, came: 7, ran_out: false }
  (open, id) = (Function { ..drivers_dinner(), attendance }, each("f", "g"))
  expect broken_rule("meera", state => state.functions.put(("w", id), open))
    == "only settling a function records its attendance"

  settled = Function { ..settled_dinner(later: []), attendance }
  expect is_allowed("meera", state => state.functions.put(("w", "f"), settled))

  var before = sample()
  before.functions.put(("w", "f"), settled)
  recounted = Function { ..settled, attendance: Attendance { ..attendance, came: 8 } }
  for changed in [recounted, Function { ..settled, attendance: none }] {
    expect broken_rule("meera", state => state.functions.put(("w", "f"), changed), before)
      == "a settled function never changes"
  }
}

test "every plate that's moved forward arrives" {
  sender = settled_dinner(later: dinner(50).guarantees)
  expect broken_rule("meera", state => state.functions.put(("w", "f"), sender))
    == "every plate that's moved forward arrives"
}

// Settles the dinner, moves 20 of its veg plates to a function's menu, and bills those as `moves`.
fn settle_into(edit state: State, id: Str, menu: Size, moves: [(MenuName, Text, Plates)]) {
  var sender = dinner(100), nowhere = List<Guarantee>()
  _ = state.functions.update(("w", id), receiver => {
    var later: List<Guarantee> = [receiver.guarantees[menu]]
    sender.guarantees[0].settle(edit later)
    receiver.guarantees[menu] = later[0]
  })

  sender.guarantees[1].settle(edit nowhere)
  sender.moves = moves.map(((name, to, plates)) => Move { menu: name, to, plates })
  state.functions.put(("w", "f"), sender)
}

fn may_settle_into(id: Str, menu: Size, moves: List<(MenuName, Text, Plates)>) -> Bool {
  broken = broken_rule("meera", state => settle_into(edit state, id, menu, moves))
  expect broken is none
    or broken == "plates move where the bill says, to their own menu under their own contract"
  broken is none
}

test may_settle_into {
  "supper", 0, [("veg", "supper", 20)]           => true
  "breakfast", 0, [("veg", "breakfast", 20)]     => true
  "breakfast", 0, [("veg", "supper", 20)]        => false
  "supper", 0, [("veg", "supper", 19)]           => false
  "supper", 0, [("veg", "supper", 15), ("veg", "breakfast", 5)] => false
  "supper", 0, [("veg", "nowhere", 20)]          => false
  "supper", 0, []                                => false
  "supper", 1, [("veg", "supper", 10)]           => false
  "supper", 1, [("jain", "supper", 10)]          => false
  "overlapping", 0, [("veg", "overlapping", 20)] => false
  "elsewhere", 0, [("veg", "elsewhere", 20)]     => false
}

test "two bills can't share one delivery, even if the total is made up elsewhere" {
  var before = sample()
  before.functions.insert(("w", "twin"), dinner(100))
  broken = broken_rule("meera", before: before, make_edit: state => {
    settle_into(edit state, "elsewhere", 0, [("veg", "supper", 20)])
    state.functions.put(("w", "twin"), state.functions.get(("w", "f")) else panic("it's there"))
    settle_into(edit state, "supper", 0, [("veg", "supper", 20)])
  })

  expect broken == "a write settles one function"
}

test "a function is settled as a whole, and has no moves until then" {
  var half_settled = dinner(100), nowhere = List<Guarantee>()
  half_settled.guarantees[0].settle(edit nowhere)
  with_moves = Function { ..dinner(100), moves: [Move { menu: "veg", to: "supper", plates: 1 }] }
  for function in [half_settled, with_moves] {
    expect broken_rule("meera", state => state.functions.put(("w", "f"), function))
      == "plates move where the bill says, to their own menu under their own contract"
  }
}
