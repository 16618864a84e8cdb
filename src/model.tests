// Plays random weddings on the real server and on a slow model, and compares every answer. The
// model is written from SPEC.md and NOTES.md, keeps whole histories, and calls none of the server's
// code.
import json { Json }
import random { Rng }
import server/scenarios { move_clock, Reply }
import ./scenes { anything, id_in, in_hours, moves, new_team, Plan, Rupees, Team, with_server }

// ## The model

// No caterer offers vegan food.
type Menu = veg | jain | vegan
type Taste = anything | prefers | needs
data Person { taste: Taste = :anything, menu: Menu = :veg, is_coming: Bool = true }

// Times are hours from the start of the test, and `skips` has meals' ids.
data Family { card: Text, arrives: Int = 0, leaves: Int = 500, skips: List<Text> = [] }
data Promise { hour: Int, plates: Int }

// A deadline is its hours before the meal, its percentage and its plates. Prices are in paise.
data Terms { menus: List<(Menu, Int)>, margin: Int, movable: Int, deadlines: List<(Int, Int, Int)> }

// They differ in every term, even in the order of their menus.
const contracts: List<Terms> = [
  Terms {
    menus: [(:veg, 100_000), (:jain, 120_050)],
    margin: 10,
    movable: 20,
    deadlines: [(72, 10, 2), (24, 5, 1)],
  },
  Terms {
    menus: [(:jain, 70_025), (:veg, 50_000)],
    margin: 25,
    movable: 100,
    deadlines: [(24, 50, 0)],
  },
]

// A diner is a guest's place in `Model.people`, or a higher number for a walk-in. `held_to` has the
// deadlines that passed before or at a change of times, by their hours, and the plates at each.
data Counter {
  menu: Menu,
  margin: Int,
  promises: List<Promise>,
  held_to: Map<Int, Int> = Map(),
  diners: List<Int> = [],
  second_helpings: Int = 0,
  prepaid: Int = 0,
  is_opening: Bool = false,  // set only while working out advice
}

// `contract` is a place in `contracts`. A meal is settled once it has a `bill`, which is its JSON.
data Meal {
  path: Text,
  added: Int,  // how many were added before it
  contract: Int,
  starts: Int,
  no_later_than: Map<Int, Int> = Map(),  // for each deadline that was near at a change of times
  counters: List<Counter>,
  bill: Text? = none,
  attendance: Attendance? = none,
  outlook: Outlook = Outlook {},
  turnout: Int = 100,  // changed only while working out a forecast
}

data Outlook is Json { kind: Text? = none, estimate: Int? = none }
data Attendance is Json { listed: Int, came: Int, turnout: Int?, ran_out: Bool }

// There are two families, of three people each. The meals are in order, and ties are in the order
// that they were added.
data Model {
  began: Moment,
  hour: Int = 0,
  earned: Int = 0,  // in paise, by all of the caterers
  people: List<Person>,
  families: List<Family>,
  meals: List<Meal>,
}

fn Model.moment(self, hour: Int) -> Moment { @began + 1h * hour }

fn Counter.plates(self) -> Int { @promises[@promises.size - 1].plates }
fn Counter.is_open(self) -> Bool { @plates() > 0 or @is_opening }
fn Counter.cooked(self) -> Int { @plates() * (100 + @margin) / 100 }
fn Counter.left(self) -> Int { @cooked() - @diners.size }
fn Meal.ends(self) -> Int { @starts + 3 }
fn Meal.has_fed(self, diner: Int) -> Bool { @counters.any(it => it.diners.has(diner)) }

fn Meal.deadline(self, hours_before: Int) -> Int {
  min(@starts - hours_before, @no_later_than.get(hours_before) else @starts)
}

// The counter that someone goes to, unless they ask for another.
fn Meal.counter_for(self, person: Person) -> Size? {
  own = @counters.find_where(it => it.menu == person.menu)
  if person.taste == :needs { return own }
  if person.taste == :prefers and own is some(at) and @counters[at].is_open() { return at }
  @counters.find_where(it => it.is_open()) else 0
}

// The guests who will be at a meal.
fn Model.guest_list(self, at: Int) -> List<Int> {
  meal = @meals[at]
  List.filled_by(@people.size, number => Int(number)).filter(number => {
    family = @families[number / 3]
    is_in_town = [0, 1, 2].any(hour => family.arrives <= meal.starts + hour < family.leaves)
    is_in_town and not family.skips.has(id_in(meal.path)) and @people[number].is_coming
  })
}

// Those of them who haven't eaten yet.
fn Model.awaited(self, at: Int) -> List<Int> {
  @guest_list(at).filter(number => not @meals[at].has_fed(number))
}

fn Model.awaited_at(self, at: Int, counter: Int) -> List<Int> {
  @awaited(at).filter(number => @meals[at].counter_for(@people[number]) == counter)
}

fn Model.owed_at(self, at: Int, counter: Int) -> List<Int> {
  @awaited_at(at, counter).filter(number => @people[number].taste == :needs)
}

// What a counter had been promised when a deadline passed, or none if that's still ahead.
fn Model.plates_at_deadline(self, meal: Meal, counter: Counter, hours_before: Int) -> Int? {
  if counter.held_to.get(hours_before) is some(plates) { return plates }
  deadline = meal.deadline(hours_before)
  if @hour < deadline { return none }
  (counter.promises.last_where(it => it.hour < deadline) else panic("it was promised at 0")).plates
}

fn Model.may_revise(self, meal: Meal, counter: Counter, plates: Int) -> Bool {
  for (hours_before, percent, at_least) in contracts[meal.contract].deadlines + [(0, 0, 0)] {
    then = @plates_at_deadline(meal, counter, hours_before) else continue
    change = (plates - then).abs()
    if change * 100 > then * percent and change > at_least { return false }
  }

  plates >= counter.prepaid
}

fn Model.reschedule(edit self, at: Int, starts: Int) {
  meal = copy @meals[at]
  for place, counter in meal.counters {
    for (hours_before, _, _) in contracts[meal.contract].deadlines {
      if @plates_at_deadline(meal, counter, hours_before) is some(plates) {
        @meals[at].counters[place].held_to[hours_before] = plates
      } else if starts - hours_before <= @hour {
        @meals[at].counters[place].held_to[hours_before] = counter.plates()
      }
    }
  }

  for (hours_before, _, _) in contracts[meal.contract].deadlines {
    deadline = meal.deadline(hours_before)
    if deadline - @hour <= 168 { @meals[at].no_later_than[hours_before] = deadline }
  }

  @meals[at].starts = starts
  @meals.sort_by(it => (it.starts, it.added))
}

// Returns what the door is told, as in "served veg".
fn Model.serve(edit self, at: Int, diner: Int, choice: Size?) -> Text {
  for edit counter in @meals[at].counters {
    if not counter.diners.has(diner) { continue }
    counter.second_helpings += 1
    return "second_helping {counter.menu.name}"
  }

  person = copy (@people.get(diner) else Person {})
  first = (choice else @meals[at].counter_for(person)) else return "no_menu"
  var places: List<Int> = [first]
  if person.taste == :needs and @meals[at].counter_for(person) is some(own) {
    places.insert(0, own)
  }

  if choice is none and person.taste != :needs { places.extend([0, 1]) }
  for place in places {
    owed = @owed_at(at, place)
    edit counter = @meals[at].counters[place]
    if counter.left() == 0 or (not owed.has(diner) and counter.left() <= owed.size) { continue }
    counter.diners.push(diner)
    return "served {counter.menu.name}"
  }

  refused = @meals[at].counters[first]
  if refused.left() == 0 { "sold_out {refused.menu.name}" } else { "set_aside {refused.menu.name}" }
}

// Each menu's entry in a report of the stock, as JSON.
fn Model.stocks(self, at: Int) -> List<Text> {
  List.filled_by(2, place => {
    counter = @meals[at].counters[place]
    awaited = @awaited_at(at, place).size
    var stock = json.object()
      .put("menu", counter.menu.name)
      .put("cooked", counter.cooked())
      .put("served", counter.diners.size)
      .put("second_helpings", counter.second_helpings)
      .put("left", counter.left())
      .put("awaited", awaited)
      .put("set_aside", min(@owed_at(at, place).size, counter.left()))

    if counter.warning(awaited) is some(warning) { stock = stock.put("warning", warning) }
    stock.finish()
  })
}

fn Counter.warning(self, awaited: Int) -> Text? {
  if not @diners.is_empty() and @left() == 0 { return "sold_out" }
  if awaited > @left() { return "short" }
  if not @diners.is_empty() and (@left() <= @cooked() / 10 or @left() == 1) { "low" } else { none }
}

// The guarantees that a counter may be revised to, of those that are near enough to matter.
fn Model.allowed(self, at: Int, place: Int) -> List<Int> {
  tried = List.filled_by(200, plates => Int(plates)) + [100_000]
  tried.filter(plates => @may_revise(@meals[at], @meals[at].counters[place], plates))
}

// How many guests with no need a counter plans for.
fn Model.likely_at(self, at: Int, place: Int) -> Int {
  guests = @awaited_at(at, place).count(number => @people[number].taste != :needs)
  var likely = 0
  while likely * 100 < guests * @meals[at].turnout { likely += 1 }
  likely
}

fn Model.expected_at(self, at: Int, place: Int) -> Int {
  @meals[at].counters[place].diners.size + @owed_at(at, place).size + @likely_at(at, place)
}

// The wedding as it will be once each counter that has guests is open, if it may be.
fn Model.with_counters_opened(self, at: Int) -> Model {
  var model = copy self
  for place, edit counter in model.meals[at].counters {
    counter.is_opening = @expected_at(at, place) > 0 and @allowed(at, place).has(1)
  }

  model
}

// Each counter's best guarantee. A guest with no need who doesn't fit their own goes to the other.
fn Model.best_plates(self, at: Int) -> List<Int> {
  var best = List.filled_by(2, place => {
    @allowed(at, place).min_by(plates => (plates - @expected_at(at, place)).abs())
      else panic("it may stay as it is")
  })

  for (own, other) in [(0, 1), (1, 0)] {
    counter = @meals[at].counters[own]
    if best[other] == 0 and @meals[at].counters[other].plates() == 0 { continue }
    var diners = counter.diners.size + @owed_at(at, own).size, others = @expected_at(at, other)
    for _ in 0..@likely_at(at, own) {
      diners += 1
      if diners * 100 <= best[own] * (100 + counter.margin) { continue }
      others += 1
      if others > best[other] and @allowed(at, other).has(others) { best[other] = others }
    }
  }

  best
}

// Each menu's recommendation, as JSON.
fn Model.recommend(self, at: Int) -> List<Text> {
  best = @best_plates(at)
  List.filled_by(2, place => {
    counter = @meals[at].counters[place]
    (expected, allowed) = (@expected_at(at, place), @allowed(at, place))
    json.object()
      .put("menu", counter.menu.name)
      .put("guaranteed", counter.plates())
      .put("expected", expected)
      .put("lowest", allowed[0])
      .put("highest", allowed[allowed.size - 1])
      .put("recommended", best[place])
      .put("shortfall", max(expected - best[place] * (100 + counter.margin) / 100, 0))
      .finish()
  })
}

// The turnout that's forecast for a meal, and its basis.
fn Model.likely_turnout(self, at: Int) -> (Int, Text) {
  outlook = @meals[at].outlook
  var turnouts = List<Int>()
  for other in @meals {
    if outlook.kind is not none
        and other.outlook.kind == outlook.kind
        and other.attendance is some(attendance)
        and attendance.turnout is some(turnout)
        and (turnout >= 25 or attendance.ran_out) {
      turnouts.push(turnout)
      if attendance.ran_out { turnouts.push(100) }
    }
  }

  if turnouts.max() is some(highest) { return (min(highest + 5, 200), "history") }
  if outlook.estimate is some(estimate) { (estimate, "estimate") } else { (100, "list") }
}

fn Model.unmet_needs(self, at: Int) -> Text {
  guests = @awaited(at).count(number => @meals[at].counter_for(@people[number]) is none)
  if guests == 0 { `{}` } else { json.object().put("vegan", guests).finish() }
}

fn Meal.passes_plates_to(self, other: Meal) -> Bool {
  other.contract == @contract and other.starts - @starts >= 3
}

fn Model.refusal_to_settle(self, meal: Meal) -> Text? {
  if meal.bill is not none { return "settled" }
  if @hour < meal.ends() { return "not_over" }
  if @meals.any(it => it.bill is none and it.passes_plates_to(meal)) { return "earlier_unsettled" }
  none
}

fn Model.attendance(self, at: Int) -> Attendance {
  counters = @meals[at].counters
  needy = @guest_list(at).filter(number => @people[number].taste == :needs)
  listed = @guest_list(at).size - needy.size
  came = counters.sum(it => it.diners.count(diner => not needy.has(diner)))
  var turnout = 0
  while listed > 0 and turnout * listed < came * 100 { turnout += 1 }
  Attendance {
    listed,
    came,
    turnout: if turnout == 0 { none } else { turnout },
    ran_out: not [0, 1].any(place => counters[place].left() > @owed_at(at, place).size),
  }
}

fn rupees(paise: Int) -> Rupees { Rupees.units(paise) }

// One menu's part of a bill. `line` is its JSON, and `moves` are in the words of `scenes.moves`.
data Charge { line: Text, moves: List<Text>, paise: Int }

// Follows each guaranteed plate, the prepaid ones first.
fn Model.settle(edit self, at: Int, place: Int) -> Charge {
  meal = copy @meals[at]
  (counter, terms) = (meal.counters[place], contracts[meal.contract])
  var eaten = 0, forfeited = 0, moved = 0, receivers = Map<Text, Int>()
  for plate in 0..counter.plates() {
    may_move = plate >= counter.prepaid and (moved + 1) * 100 <= counter.plates() * terms.movable
    next = @meals.find_where(other => {
      meal.passes_plates_to(other)
        and other.counters[place].prepaid < other.counters[place].plates()
    })

    if plate < counter.diners.size {
      eaten += 1
    } else if may_move and next is some(receiver) {
      @meals[receiver].counters[place].prepaid += 1
      receivers.increment(id_in(@meals[receiver].path))
      moved += 1
    } else {
      forfeited += 1
    }
  }

  // In the end, a caterer is paid once for each person fed and each plate forfeited.
  price = terms.menus[place].1
  @earned += (counter.diners.size + forfeited) * price

  paise = (counter.diners.size + forfeited + moved - counter.prepaid) * price
  line = json.object()
    .put("menu", counter.menu.name)
    .put("guaranteed", counter.plates())
    .put("eaten", eaten)
    .put("forfeited", forfeited)
    .put("moved_out", moved)
    .put("moved_in", counter.prepaid)
    .put("extra", counter.diners.size - eaten)
    .put("price", rupees(price))
    .put("due", rupees(paise))
    .finish()
  moves = receivers.map((id, plates) => "{plates} {counter.menu.name} to {id}")
  Charge { line, moves, paise }
}

// ## Playing it against the server

fn Terms.as_sent(self) -> scenes.Terms {
  scenes.Terms {
    menus: @menus.map(((menu, paise)) => scenes.Menu { name: menu.name, price: rupees(paise) }),
    margin_percent: @margin,
    deadlines: @deadlines.map(((hours_before, percent, plates)) => {
      scenes.Deadline { hours_before, percent, plates }
    }),
    move_percent: @movable,
  }
}

// Meals may start together, overlap, meet exactly or be days apart.
fn any_start(edit rng: Rng) -> Int { [80, 82, 83, 86, 90, 170][rng.below(6)] }

// The meals are added out of order.
fn set_up(team: Team, edit rng: Rng) -> Model {
  ids = contracts.map(terms => team.add_contract(terms.as_sent()))
  began = in_hours(0)
  var meals = List<Meal>()
  for added in 0..6 {
    (contract, starts) = (rng.below(3) / 2, any_start(edit rng))
    (veg, jain) = (rng.below(25), rng.below(5))
    counters = contracts[contract].menus.map(((menu, _)) => Counter {
      menu,
      margin: contracts[contract].margin,
      promises: [Promise { hour: 0, plates: if menu == :veg { veg } else { jain } }],
    })

    plan = Plan { name: "Meal {added}", veg, jain }
    path = team.add_function(ids[contract], began + 1h * starts, plan)
    meals.push(Meal { path, added, contract, starts, counters })
  }

  meals.sort_by(meal => meal.starts)
  families = List.filled_by(2, _ => Family { card: team.add_household(List.filled(3, anything)) })
  Model { began, people: List.filled(6, Person {}), families, meals }
}

fn try_revision(team: Team, edit model: Model, edit rng: Rng, at: Int) {
  (meal, place) = (copy model.meals[at], rng.below(2))
  counter = meal.counters[place]
  plates = max(counter.plates() + rng.below(9) - 4, 0)
  is_allowed = meal.bill is none and model.may_revise(meal, counter, plates)
  reply = team.revise(meal.path, json.object().put(counter.menu.name, plates).finish())
  expect reply.status() == if is_allowed { 200 } else { 409 }
  if is_allowed {
    model.meals[at].counters[place].promises.push(Promise { hour: model.hour, plates })
  }
}

// Some meals are first put off until a deadline is about a week away, then further, and then
// brought back.
fn move_any_meal(team: Team, edit model: Model, edit rng: Rng) {
  meal = copy model.meals[rng.below(model.meals.size)]
  if rng.below(4) == 0 {
    far = model.hour + 168 + [24, 72][rng.below(2)] + rng.below(2)
    for starts in [far, far + 100, meal.starts] {
      try_new_times(team, edit model, edit rng, meal.path, starts)
    }
  }

  try_new_times(team, edit model, edit rng, meal.path, any_start(edit rng))
}

fn try_new_times(team: Team, edit model: Model, edit rng: Rng, path: Str, starts: Int) {
  at = model.meals.find_where(it => it.path == path) else panic("no meal is canceled")
  meal = copy model.meals[at]
  reply = team.set_times(meal.path, model.moment(starts))
  if starts <= model.hour {
    expect reply.status() == 400 and reply.text_at("field") == "starts"
  } else if meal.starts <= model.hour {
    expect reply.text_at("error") == if meal.bill is none { "started" } else { "settled" }
  } else {
    expect reply.status() == 200
    model.reschedule(at, starts)
    place = model.meals.find_where(it => it.path == meal.path) else panic("it's still there")
    try_revision(team, edit model, edit rng, place)
    compare_advice(team, model, place)
    compare_forecasts(team, model, place)
  }
}

fn change_guest(team: Team, edit model: Model, edit rng: Rng) {
  number = rng.below(6)
  person = Person {
    taste: [Taste.anything, :prefers, :needs, :needs, :needs][rng.below(5)],
    menu: [Menu.veg, :veg, :jain, :jain, :jain, :vegan][rng.below(6)],
    is_coming: rng.below(4) > 0,
  }

  var body = json.object().put("is_coming", person.is_coming)
  body = if person.taste == :anything {
    body.put("diet", "anything")
  } else {
    body.object("diet", json.object().put(person.taste.name, person.menu.name))
  }

  path = "{team.path}/households/{model.families[number / 3].card}/guests/{number % 3 + 1}"
  expect team.coordinator.patch(path, body.finish()).status() == 200
  model.people[number] = person
}

// Changes a family's arrival, its departure or what it skips, often to the very edge of a meal.
fn change_plans(team: Team, edit model: Model, edit rng: Rng, at: Int) {
  number = rng.below(2)
  edge = model.meals[at].starts + rng.below(4)
  var family = copy model.families[number], body = json.object()
  match rng.below(3) {
    0 => {
      family.arrives = if rng.below(2) == 0 { edge } else { 0 }
      body = body.put("arrives", "{model.moment(family.arrives)}")
    }
    1 => {
      family.leaves = if rng.below(2) == 0 { edge } else { 500 }
      body = body.put("leaves", "{model.moment(family.leaves)}")
    }
    else => {
      ids = model.meals.map(meal => id_in(meal.path))
      family.skips = List.filled_by(rng.below(3), _ => copy ids[rng.below(ids.size)])
      body = body.put("skips", family.skips)
    }
  }

  reply = team.coordinator.patch("{team.path}/households/{family.card}", body.finish())
  expect reply.status() == if family.arrives < family.leaves { 200 } else { 400 }
  if family.arrives < family.leaves { model.families[number] = family }
}

data Serving is Json { outcome: Text, menu: Text? }

fn serving_in(reply: Str) -> Text {
  Serving { outcome, menu } = json.decode<Serving>(reply)
  if menu is some(name) { "{outcome} {name}" } else { outcome }
}

fn scan(team: Team, edit model: Model, edit rng: Rng, at: Int) -> Reply {
  family = rng.below(2)
  listed = List.filled_by(rng.below(3), _ => Int(rng.below(3) + 1))
  choice = if listed.is_empty() { none } else { any_choice(edit rng) }
  menu = choice.map(place => model.meals[at].counters[place].menu.name)
  reply = team.scan(model.meals[at].path, model.families[family].card, listed, menu)

  coming = [1, 2, 3].filter(guest => model.people[family * 3 + guest - 1].is_coming)
  guests = if listed.is_empty() { coming } else { listed }
  expect reply.int_at("guests.size") == guests.size
  for turn, guest in guests {
    expect reply.int_at("guests.{turn}.number") == guest
    expect serving_in(reply.json_at("guests.{turn}"))
      == model.serve(at, family * 3 + guest - 1, choice)
  }

  reply
}

fn walk_in(team: Team, edit model: Model, edit rng: Rng, at: Int) -> Reply {
  (diner, choice) = (6 + rng.below(6), any_choice(edit rng))
  var body = json.object().put("band", "{diner}")
  if choice is some(place) {
    body = body.put("menu", model.meals[at].counters[place].menu.name)
  }

  reply = team.door.post("{model.meals[at].path}/walk-ins", body.finish())
  expect serving_in(reply.body) == model.serve(at, diner, choice)
  reply
}

fn any_choice(edit rng: Rng) -> Size? { Size.of(rng.below(3) - 1) }

fn as_json(items: [Text]) -> Text { "[" + items.join(",") + "]" }

fn come_to_the_door(team: Team, edit model: Model, edit rng: Rng, at: Int) {
  reply = if rng.below(3) == 0 {
    scan(team, edit model, edit rng, at)
  } else {
    walk_in(team, edit model, edit rng, at)
  }

  expect reply.json_at("warnings") == as_json(model.stocks(at).filter(it => it.contains("warning")))
}

fn compare_advice(team: Team, model: Model, at: Int) {
  stock = team.door.get("{model.meals[at].path}/stock")
  expect stock.json_at("menus") == as_json(model.stocks(at))
  expect stock.json_at("unmet_needs") == model.unmet_needs(at)

  advice = team.planner.get("{model.meals[at].path}/recommendations")
  expect advice.json_at("menus") == as_json(model.with_counters_opened(at).recommend(at))
  expect advice.json_at("unmet_needs") == model.unmet_needs(at)
}

fn change_outlook(team: Team, edit model: Model, edit rng: Rng, at: Int) {
  kinds: List<Text?> = [none, "dinner", "lunch", "lunch", "lunch"]
  outlook = Outlook {
    kind: kinds[rng.below(5)],
    estimate: if rng.below(3) == 0 { none } else { rng.below(200) + 1 },
  }

  is_open = model.meals[at].bill is none
  reply = team.set_outlook(model.meals[at].path, json.encode(outlook))
  expect reply.status() == if is_open { 200 } else { 409 }
  if is_open { model.meals[at].outlook = outlook }
}

// Compares which meals have forecasts, and then this one's.
fn compare_forecasts(team: Team, model: Model, at: Int) {
  reply = team.planner.get("{team.path}/forecasts")
  ids = List.filled_by(reply.int_at("forecasts.size"), it => reply.text_at("forecasts.{it}.id"))
  expect ids == model.meals.filter(it => it.starts > model.hour).map(it => id_in(it.path))

  place = ids.find(id_in(model.meals[at].path)) else return
  (turnout, basis) = model.likely_turnout(at)
  expect reply.int_at("forecasts.{place}.turnout") == turnout
  expect reply.text_at("forecasts.{place}.basis") == basis

  var likely = copy model
  likely.meals[at].turnout = turnout
  expect reply.json_at("forecasts.{place}.menus")
    == as_json(likely.with_counters_opened(at).recommend(at))
  expect reply.json_at("forecasts.{place}.unmet_needs") == model.unmet_needs(at)
}

fn try_settling(team: Team, edit model: Model, at: Int) {
  bill = team.settle(model.meals[at].path)
  if model.refusal_to_settle(model.meals[at]) is some(refusal) {
    expect bill.text_at("error") == refusal
    return
  }

  charges = [0, 1].map(place => model.settle(at, place))
  expect bill.json_at("menus") == as_json(charges.map(it => copy it.line))
  expect moves(bill) == charges.flat_map(it => copy it.moves)
  expect bill.json_at("due") == "{rupees(charges.sum(it => it.paise))}"
  attendance = model.attendance(at)
  expect bill.json_at("attendance") == json.encode(attendance)
  model.meals[at].attendance = attendance
  model.meals[at].bill = bill.body
}

fn serve_for_a_while(team: Team, edit model: Model, edit rng: Rng, at: Int, turns: Int) {
  for turn in 0..turns {
    if turn % 5 == 4 { change_guest(team, edit model, edit rng) }
    if turn % 5 == 0 { change_plans(team, edit model, edit rng, at) }
    come_to_the_door(team, edit model, edit rng, at)
    if turn % 5 == 2 { compare_advice(team, model, at) }
  }
}

// Takes the steps that concern one meal at this hour.
fn attend_to(team: Team, edit model: Model, edit rng: Rng, at: Int) {
  hours_before = model.meals[at].starts - model.hour

  // These fall on both sides of the meal's deadlines.
  if hours_before is 73 | 72 | 25 | 24 | 1 | 0 {
    change_guest(team, edit model, edit rng)
    try_revision(team, edit model, edit rng, at)
    for _ in 0..2 {
      try_revision(team, edit model, edit rng, at: rng.below(model.meals.size))
    }

    change_outlook(team, edit model, edit rng, at: rng.below(model.meals.size))
    compare_advice(team, model, at)
    compare_forecasts(team, model, at)
  }

  if hours_before == 0 { serve_for_a_while(team, edit model, edit rng, at, turns: 20) }
  if hours_before == -3 { serve_for_a_while(team, edit model, edit rng, at, turns: 3) }

  // Some are tried too early, some twice, and some are left until later meals have been served.
  if hours_before is -2 | -3 | -6 and rng.below(2) == 0 { try_settling(team, edit model, at) }
}

test "the server agrees with a model of a whole wedding" (seed: u64) with scenarios {
  set_time_limit(120s)
  with_server(() => {
    team = new_team()
    var rng = random.new(seed)
    var model = set_up(team, edit rng)
    while model.hour < 176 {
      move_clock(1h)
      model.hour += 1
      if rng.below(8) == 0 { move_any_meal(team, edit model, edit rng) }
      for at in 0..model.meals.size { attend_to(team, edit model, edit rng, at) }
    }

    for at in 0..model.meals.size { try_settling(team, edit model, at) }
    statement = team.planner.get("{team.path}/statement")
    expect statement.json_at("bills") == as_json(model.meals.filter_map(meal => copy meal.bill))
    expect statement.json_at("due") == "{rupees(model.earned)}"
    expect statement.int_at("unsettled.size") == 0
  })
}
