// Plays random weddings on the real server and on a slow model, and compares every answer. The
// model is written from SPEC.md and NOTES.md, keeps whole histories, and calls none of the server's
// code. Its numbers are those of `scenes.terms`.
import json
import random { Rng }
import server/scenarios { move_clock }
import ./scenes { anything, new_team, Team, with_server }

type Menu = veg | jain
data Person { menu: Menu = :veg, is_need: Bool = false, is_coming: Bool = true }
data Promise { hour: Int, plates: Int }

// One menu at one function. A diner is a guest's number or a walk-in's band.
data Counter { promises: List<Promise>, diners: List<Text> = [], prepaid: Int = 0 }
data Meal { path: Text, starts: Int, counters: List<Counter> }

// There are two households, of three people each.
data Model { hour: Int = 0, people: List<Person>, cards: List<Text>, meals: List<Meal> }

fn Counter.plates(self) -> Int { @promises[@promises.size - 1].plates }
fn Counter.left(self) -> Int { @plates() * 110 / 100 - @diners.size }

fn Meal.menu_eaten_by(self, diner: Str) -> Menu? {
  Menu.all.first_where(menu => @counters[Int(menu)].diners.has(diner))
}

fn Model.may_revise(self, meal: Meal, counter: Counter, plates: Int) -> Bool {
  for (hours_before, percent, at_least) in [(72, 10, 2), (24, 5, 1), (0, 0, 0)] {
    deadline = meal.starts - hours_before
    if @hour < deadline { continue }
    then = counter.promises.last_where(it => it.hour < deadline) else panic("it was promised at 0")
    change = (plates - then.plates).abs()
    if change * 100 > then.plates * percent and change > at_least { return false }
  }

  plates >= counter.prepaid
}

fn Model.serve(edit self, at: Int, diner: Str, menu: Menu) -> Text {
  meal = copy @meals[at]
  if meal.menu_eaten_by(diner) is not none { return "second_helping" }
  var owed = List<Text>()
  for number, person in @people {
    is_owed = person.is_coming and person.is_need and person.menu == menu
    if is_owed and meal.menu_eaten_by("{number}") is none { owed.push("{number}") }
  }

  left = meal.counters[Int(menu)].left()
  if left == 0 { return "sold_out" }
  if not owed.has(diner) and left <= owed.size { return "set_aside" }
  @meals[at].counters[Int(menu)].diners.push(diner)
  "served"
}

// Follows each guaranteed plate, the prepaid ones first. Returns how many were eaten, forfeited and
// moved.
fn Model.settle(edit self, at: Int, menu: Menu) -> (Int, Int, Int) {
  counter = copy @meals[at].counters[Int(menu)]
  var eaten = 0, forfeited = 0, moved = 0
  for plate in 0..counter.plates() {
    may_move = plate >= counter.prepaid and (moved + 1) * 100 <= counter.plates() * 20
    next = @meals[at + 1..].find_where(meal => {
      meal.counters[Int(menu)].prepaid < meal.counters[Int(menu)].plates()
    })

    if plate < counter.diners.size {
      eaten += 1
    } else if may_move and next is some(offset) {
      @meals[at + 1 + offset].counters[Int(menu)].prepaid += 1
      moved += 1
    } else {
      forfeited += 1
    }
  }

  (eaten, forfeited, moved)
}

fn any_menu(edit rng: Rng) -> Menu { Menu.all[rng.below(2)] }

fn set_up(team: Team, edit rng: Rng) -> Model {
  contract = team.add_contract()
  meals = [80, 90, 170].map(starts => {
    (veg, jain) = (rng.below(25), rng.below(5))
    counters = [veg, jain].map(plates => Counter { promises: [Promise { hour: 0, plates }] })
    Meal { path: team.add_function(contract, in_hours: starts, veg, jain), starts, counters }
  })

  cards = List.filled_by(2, _ => team.add_household([anything, anything, anything]))
  Model { people: List.filled(6, Person {}), cards, meals }
}

fn try_revision(team: Team, edit model: Model, edit rng: Rng, at: Int) {
  (meal, menu) = (copy model.meals[at], any_menu(edit rng))
  counter = meal.counters[Int(menu)]
  plates = max(counter.plates() + rng.below(9) - 4, 0)
  is_allowed = model.may_revise(meal, counter, plates)
  reply = team.revise(meal.path, json.object().put(menu.name, plates).finish())
  expect reply.status() == if is_allowed { 200 } else { 409 }
  if is_allowed {
    model.meals[at].counters[Int(menu)].promises.push(Promise { hour: model.hour, plates })
  }
}

fn change_guest(team: Team, edit model: Model, edit rng: Rng) {
  number = rng.below(6)
  person = Person {
    menu: any_menu(edit rng),
    is_need: rng.below(3) > 0,
    is_coming: rng.below(4) > 0,
  }

  diet = json.object().put(if person.is_need { "needs" } else { "prefers" }, person.menu.name)
  body = json.object().object("diet", diet).put("is_coming", person.is_coming).finish()
  path = "{team.path}/households/{model.cards[number / 3]}/guests/{number % 3 + 1}"
  expect team.coordinator.patch(path, body).status() == 200
  model.people[number] = person
}

fn come_to_the_door(team: Team, edit model: Model, edit rng: Rng, at: Int) {
  (path, menu, number) = (copy model.meals[at].path, any_menu(edit rng), rng.below(12))
  outcome = if number < 6 {
    team.scan(path, model.cards[number / 3], [number % 3 + 1], menu.name)
      .text_at("guests.0.outcome")
  } else {
    team.walk_in(path, "{number}", menu.name).text_at("outcome")
  }

  expect outcome == model.serve(at, "{number}", menu)
}

fn advance_to(edit model: Model, hour: Int) {
  move_clock(1h * (hour - model.hour))
  model.hour = hour
}

test "the server agrees with a model of a whole wedding" (seed: u64) with scenarios {
  set_time_limit(120s)
  with_server(() => {
    team = new_team()
    var rng = random.new(seed)
    var model = set_up(team, edit rng), paise = 0
    for at in 0..model.meals.size {
      // These fall on both sides of the meal's deadlines.
      for hours_before in [73, 72, 25, 24, 1, 0] {
        advance_to(edit model, max(model.hour, model.meals[at].starts - hours_before))
        change_guest(team, edit model, edit rng)
        for _ in 0..3 {
          try_revision(team, edit model, edit rng, at: at + rng.below(3 - at))
        }
      }

      for step in 0..20 {
        if step % 5 == 4 { change_guest(team, edit model, edit rng) }
        come_to_the_door(team, edit model, edit rng, at)
      }

      advance_to(edit model, model.hour + 3)
      bill = team.settle(model.meals[at].path)
      for menu in Menu.all {
        (eaten, forfeited, moved) = model.settle(at, menu)
        counts =
          ["eaten", "forfeited", "moved_out"].map(it => bill.int_at("menus.{Int(menu)}.{it}"))
        expect counts == [eaten, forfeited, moved]

        // In the end, a caterer is paid once for each person fed and each plate forfeited.
        fed = model.meals[at].counters[Int(menu)].diners.size
        paise += (fed + forfeited) * if menu == :veg { 100_000 } else { 120_050 }
      }
    }

    due = team.planner.get("{team.path}/statement").json_at("due")
    expect due == "{paise / 100}.{(paise % 100).zero_pad(2)}"
  })
}
