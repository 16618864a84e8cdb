// Runs a wedding of the largest size that the quotas allow through the built server, with real
// sockets and files, and kills it in the middle of a meal.
import exec
import json { Json }
import settings
import system
import tasks
import unix
import web

const households = 3_000
const guests_each = 30
const menus = 12
const functions = 50
const scanned = 100

const join_code: Literal = "marigold-season-2027"

// Returns none if the server ends before it's ready.
fn start_with(code: system.Setting) -> exec.Child? {
  program = settings.program("PROGRAM") else panic("PROGRAM isn't set")
  options = exec.Start {
    output: :pipe,
    error: :discard,
    settings: [exec.EnvVar { name: "JOIN_CODE", value: code }],
    overrides: exec.any_environment(),
  }

  :started(server) = exec.start(program, options) else panic("the server didn't start")
  if Exec.stream(server, :output)?.next() is none { none } else { server }
}

fn start() -> exec.Child {
  start_with("{join_code}") else panic("the server didn't start")
}

fn check(holds: Bool, what: Str) {
  if not holds { panic("expected that {what}") }
}

data Login is Json { name: Text, password: Text }
data Joined is Json { token: Text }
data Made is Json { id: Text }
data Card is Json { card: Text }
data Scan is Json { card: Text, guests: List<Int>? = none, menu: Text? = none }

data Menu { name: Text, price: Int = 1_000_000 }
data Deadline { hours_before: Int, percent: Int }

data Contract is Json {
  caterer: Text = "Kanha",
  menus: List<Menu>,
  deadlines: List<Deadline>,
  margin_percent: Int = 100,
  move_percent: Int = 100,
}

data Function is Json {
  name: Text,
  contract: Text,
  starts: Moment,
  ends: Moment,
  plates: Map<Text, Int>,
  estimate: Int,
}

data Times is Json { starts: Moment, ends: Moment }

type Diet = needs(Text)
data Guest { name: Text, diet: Diet }
data Household is Json { name: Text, arrives: Moment, leaves: Moment, guests: List<Guest> }

data Stock { served: Int, set_aside: Int }
data Stocks is Json { menus: List<Stock> }
data Advice { expected: Int }
data Recommendations is Json { menus: List<Advice> }
data Move { plates: Int }
data Attendance { listed: Int, came: Int }
data Bill is Json { moves: List<Move>, attendance: Attendance }
data Forecast { id: Text, next_deadline: Moment, turnout: Int, menus: List<Advice> }
data Forecasts is Json { forecasts: List<Forecast> }
type Rupees = Decimal(2)
data Statement is Json { due: Rupees }

fn menu_name(number: Int) -> Text { "{number}".pad_start(40, 'm') }

// Returns their ids. The first is being served, and ends at `ends`.
fn add_functions(api: web.Client, wedding: Str, ends: Moment) -> List<Text> {
  terms = Contract {
    menus: List.filled_by(menus, at => Menu { name: menu_name(at) }),
    deadlines: List.filled_by(12, at => Deadline { hours_before: 100 - at, percent: 100 - at }),
  }

  contract = api.post_json<Made>("/weddings/{wedding}/contracts", json.encode(terms)).id
  plates = Map.of(terms.menus, menu => (copy menu.name, 100_000))
  var ids = List<Text>()
  for at in 0..functions {
    last = ends + 1h * at
    function = Function {
      name: "A meal",
      contract,
      starts: last - 1h,
      ends: last,
      plates: copy plates,
      estimate: 1,
    }

    ids.push(api.post_json<Made>("/weddings/{wedding}/functions", json.encode(function)).id)
  }

  ids
}

fn add_households(api: web.Client, wedding: Str) -> List<Text> {
  name = "अ".repeat(100)
  guests = List.filled_by(guests_each, at => Guest { name, diet: :needs(menu_name(at % menus)) })
  body =
    json.encode(Household { name, arrives: Clock.now() - 1h, leaves: Clock.now() + 120h, guests })
  cards = tasks.map_index(10, _ => List.filled_by(households / 10, _ => {
    api.post_json<Card>("/weddings/{wedding}/households", body).card
  }))

  cards.flat_map(some_cards => copy some_cards)
}

fn main() {
  url = settings.url("URL") else panic("URL isn't set")
  if start_with("") is some(unguarded) {
    _ = exec.stop(unguarded, :kill, 0s)
    panic("the server started with an empty join code")
  }

  var api = web.Client { site: web.site(url), headers: [("join-code", join_code)] }
  var server = start()
  login = Login { name: "meera", password: "a long password" }
  api.auth = web.bearer_from_secret(api.post_json<Joined>("/join", json.encode(login)).token, url)
  wedding = api.post_json<Made>("/weddings", `{"name":"Asha and Dev"}`).id
  cards = add_households(api, wedding)
  ends = Clock.now() + 10s
  ids = add_functions(api, wedding, ends)
  (meal, postponed) = (ids[0], ids[2])

  // Its deadlines have all passed, and stay that way.
  times = Times { starts: ends + 110h, ends: ends + 134h }
  change = web.Request { method: "PUT", body: :json(json.encode(times)) }
  _ = api.request("/weddings/{wedding}/functions/{postponed}/times", change)

  // Two doors scan the same cards at once, and the second names one menu for everyone.
  _ = tasks.map_index(
    2,
    door => for card in cards[..scanned] {
      guests = List.filled_by(guests_each, at => Int(at + 1))
      scan = if door == 0 { Scan { card } } else { Scan { card, guests, menu: menu_name(0) } }
      _ = api.post("/weddings/{wedding}/functions/{meal}/scans", :json(json.encode(scan)))
    },
  )

  _ = api.post("/weddings/{wedding}/functions/{meal}/walk-ins", :json(`{"band":"1"}`))
  _ = exec.stop(server, :kill, 0s)
  server = start()

  served = scanned * guests_each + 1
  stocks = api.get_json<Stocks>("/weddings/{wedding}/functions/{meal}/stock").menus
  check(stocks.sum(it => it.served) == served, "each diner is counted once")
  check(stocks[0].served == scanned * guests_each.ceil_div(menus) + 1, "each need is met")
  check(stocks.sum(it => it.set_aside) == (households - scanned) * guests_each, "plates are held")

  advice =
    api.get_json<Recommendations>("/weddings/{wedding}/functions/{meal}/recommendations").menus
  check(advice.sum(it => it.expected) == households * guests_each + 1, "everyone is expected")
  _ = api.get("/weddings/{wedding}/households?limit=200")
  _ = api.get("/weddings/{wedding}/functions")

  while Clock.now() <= ends and tasks.sleep(100ms) is :woke {}
  bill = api.post_json<Bill>("/weddings/{wedding}/functions/{meal}/settlement", "\{}")
  check(bill.moves.sum(it => it.plates) == menus * 100_000 - served, "the unused plates move")
  statement = api.get_json<Statement>("/weddings/{wedding}/statement")
  check(statement.due == 1_200_000_000_000, "every guaranteed plate is paid for")

  // Every guest has a need, so none is listed, and no turnout leaves one out. The second function
  // started as the first one ended.
  check(bill.attendance == Attendance { listed: 0, came: 1 }, "only the walk-in is counted")
  forecasts = api.get_json<Forecasts>("/weddings/{wedding}/forecasts").forecasts
  check(forecasts.size == functions - 2, "each function to come has a forecast")
  for forecast in forecasts {
    expected = forecast.menus.sum(it => it.expected)
    check(forecast.turnout == 1 and expected == households * guests_each, "every need is forecast")
  }

  last = forecasts[forecasts.size - 1]
  check(last.id == postponed and last.next_deadline == times.starts, "the new times are kept")

  // On Windows, :term is a kill.
  stopped = exec.stop(server, :term, 10s)
  check(stopped is :exited(0) or Process.system() is :windows, "the server stops cleanly")
}
