// Steps that the routes' tests share. They run the real server on a simulated network, disk and
// clock.
import json { Json }
import server/scenarios { Reply, TestClient, anonymous, as_user, checkpoint, move_clock }
import ./main

pub fn with_server(scene: fn()) { scenarios.run(main.main, scene) }

pub fn sign_up(name: Str) -> TestClient {
  as_user(name).with_login(anonymous().post("/join", "name={name}&password={name}+password", :form))
}

// A wedding and its staff. `path` is the start of its routes' paths.
pub data Team { path: Text, planner: TestClient, coordinator: TestClient, door: TestClient }

pub fn new_team(name: Str = "meera") -> Team {
  planner = sign_up(name)
  path = "/weddings/" + planner.post("/weddings", `{"name":"Asha and Dev"}`).text_at("id")
  team = Team { path, planner, coordinator: sign_up("{name}-aunt"), door: sign_up("{name}-usher") }

  expect team.appoint("{name}-aunt", "coordinator").status() == 200
  expect team.appoint("{name}-usher", "door").status() == 200
  team
}

pub fn Team.appoint(self, name: Str, role: Str) -> Reply {
  @planner.post("{@path}/staff", json.object().put("name", name).put("role", role).finish())
}

// ## Contracts

// A contract, as it's sent. These aren't the server's types, so they can hold terms that it
// refuses.
pub data Menu { name: Text, price: Rupees }
pub data Deadline { hours_before: Int, percent: Int, plates: Int? = none }
pub type Rupees = Decimal(2)

pub data Terms {
  caterer: Text = "Kanha",
  menus: List<Menu> = [Menu { name: "veg", price: 1000 }, Menu { name: "jain", price: 1200 }],
  margin_percent: Int = 0,
  deadlines: List<Deadline> = [],
  move_percent: Int? = none,
}

pub Terms is Json

// It has no margin, no deadlines and nothing that moves.
pub const plain_terms = Terms {}

pub const usual_terms = Terms {
  menus: [Menu { name: "veg", price: 1000 }, Menu { name: "jain", price: 1200.50 }],
  margin_percent: 10,
  deadlines: [
    Deadline { hours_before: 72, percent: 10, plates: 2 },
    Deadline { hours_before: 24, percent: 5, plates: 1 },
  ],
  move_percent: 20,
}

pub const strict_terms = Terms { deadlines: [Deadline { hours_before: 24, percent: 10 }] }

pub const buffet_terms = Terms {
  menus: plain_terms.menus + [Menu { name: "chinese", price: 1500 }],
}

pub fn Team.post_contract(self, terms: Terms) -> Reply {
  @planner.post("{@path}/contracts", json.encode(terms))
}

// Returns its id.
pub fn Team.add_contract(self, terms: Terms = usual_terms) -> Text {
  @post_contract(terms).text_at("id")
}

// ## Times

// Each request takes a little time, so call this once for times that have to meet exactly.
pub fn in_hours(hours: Int) -> Moment { Moment.from_ms(checkpoint().at) + 1h * hours }

// A simulated fault may set the date back. The server is then right to say that a function hasn't
// started or ended, so a retry has to wait until the clock is put right.
pub fn restore_clock(at_least: Moment) { move_clock(max(at_least - in_hours(0), 0s)) }

// ## Functions

// A function to add, but for its contract and start. `veg`, `jain` and `chinese` are its plates,
// and a field that is none is left out of the request.
pub data Plan {
  name: Text = "Sangeet",
  lasts: Duration = 3h,
  veg: Int,
  jain: Int = 0,
  chinese: Int? = none,
  kind: Text? = none,
  estimate: Int? = none,
}

// A field of `overrides` takes the place of the plan's, for a value that a Plan can't hold.
pub fn function_body(
  contract: Str,
  starts: Moment,
  plan: Plan,
  take overrides: json.Writer = json.object(),
) -> Text {
  var plates = json.object().put("veg", plan.veg).put("jain", plan.jain)
  if plan.chinese is some(chinese) { plates = plates.put("chinese", chinese) }
  var body = overrides
    .put("name", plan.name)
    .put("contract", contract)
    .put("starts", "{starts}")
    .put("ends", "{starts + plan.lasts}")
    .object("plates", plates)
  if plan.kind is some(kind) { body = body.put("kind", kind) }
  if plan.estimate is some(estimate) { body = body.put("estimate", estimate) }
  body.finish()
}

pub fn Team.post_function(self, body: Str) -> Reply { @planner.post("{@path}/functions", body) }

// Returns the function's path.
pub fn Team.add_function(self, contract: Str, starts: Moment, plan: Plan) -> Text {
  "{@path}/functions/{@post_function(function_body(contract, starts, plan)).text_at("id")}"
}

pub fn id_in(path: Str) -> Text { path.cut_last('/').1 else panic("that isn't a path") }

pub fn Team.revise(self, function: Str, plates: Str) -> Reply {
  @planner.post("{function}/revisions", `{"plates":` + plates + "}")
}

pub fn Team.set_outlook(self, function: Str, outlook: Str) -> Reply {
  @planner.put("{function}/outlook", outlook)
}

pub fn times_body(starts: Moment, lasts: Duration) -> Text {
  json.object().put("starts", "{starts}").put("ends", "{starts + lasts}").finish()
}

pub fn Team.set_times(self, function: Str, starts: Moment, lasts: Duration = 3h) -> Reply {
  @planner.put("{function}/times", times_body(starts, lasts))
}

// Each forecast's basis, turnout and recommended plates, as in "list 100: 10 and 2".
pub fn Team.forecasts(self) -> List<Text> {
  reply = @planner.get("{@path}/forecasts")
  List.filled_by(reply.int_at("forecasts.size"), at => {
    plates = per_menu(reply, "recommended", "forecasts.{at}.menus").map(it => "{it}")
    (basis, turnout) =
      (reply.text_at("forecasts.{at}.basis"), reply.int_at("forecasts.{at}.turnout"))
    "{basis} {turnout}: {plates.join(" and ")}"
  })
}

// ## Guests

// Diets, as JSON.
pub const anything = `"anything"`
pub const prefers_jain = `{"prefers":"jain"}`
pub const needs_jain = `{"needs":"jain"}`

// Adds a household with a guest for each diet, and returns its card. `stay` is the hours from now
// until it arrives and leaves.
pub fn Team.add_household(
  self,
  diets: [Str],
  skips: [Text] = [],
  stay: (Int, Int) = (0, 500),
) -> Text {
  guests = diets.map(diet => json.object().put("name", "A guest").raw("diet", diet).finish())
  body = json.object()
    .put("name", "Sharma")
    .put("arrives", in_hours(stay.0))
    .put("leaves", in_hours(stay.1))
    .put("skips", skips)
    .raw_list("guests", guests)
    .finish()
  @coordinator.post("{@path}/households", body).text_at("card")
}

// Its guests 1 to 10 eat anything, and 11 and 12 need jain.
pub fn Team.add_twelve_guests(self) -> Text {
  @add_household(List.filled(10, anything) + [needs_jain, needs_jain])
}

pub fn Team.change_guest(self, card: Str, number: Int, change: Str) {
  expect @coordinator.patch("{@path}/households/{card}/guests/{number}", change).status() == 200
}

// ## The door

// With no `guests`, this scans the whole household.
pub fn Team.scan(self, function: Str, card: Str, guests: [Int] = [], menu: Str? = none) -> Reply {
  var body = json.object().put("card", card)
  if not guests.is_empty() { body = body.put("guests", guests) }
  if menu is some(name) { body = body.put("menu", name) }
  @door.post("{function}/scans", body.finish())
}

// What a scan did for each guest, as in "served veg, sold_out jain".
pub fn outcomes(scan: Reply) -> Text {
  List
    .filled_by(scan.int_at("guests.size"), at => {
      "{scan.text_at("guests.{at}.outcome")} {scan.text_at("guests.{at}.menu")}"
    })
    .join(", ")
}

pub fn Team.walk_in(self, function: Str, band: Str, menu: Str? = none) -> Reply {
  var body = json.object().put("band", band)
  if menu is some(name) { body = body.put("menu", name) }
  @door.post("{function}/walk-ins", body.finish())
}

// What a walk-in was told, as in "served veg".
pub fn outcome(walk_in: Reply) -> Text { "{walk_in.text_at("outcome")} {walk_in.text_at("menu")}" }

// ## Settling

pub fn Team.settle(self, function: Str) -> Reply { @planner.post("{function}/settlement", "") }

// A bill's moves, each as in "6 veg to ID".
pub fn moves(bill: Reply) -> List<Text> {
  List.filled_by(bill.int_at("moves.size"), at => {
    (plates, menu) = (bill.int_at("moves.{at}.plates"), bill.text_at("moves.{at}.menu"))
    "{plates} {menu} to {bill.text_at("moves.{at}.to")}"
  })
}

// ## Each menu's counts

// One field of each menu in a reply, whose list of menus is at `menus`.
pub fn per_menu(reply: Reply, field: Str, menus: Str = "menus") -> List<Int> {
  List.filled_by(reply.int_at("{menus}.size"), at => reply.int_at("{menus}.{at}.{field}"))
}

// As the list of functions shows them.
pub fn Team.listed_counts(self, function: Str, field: Str) -> List<Int> {
  listed = @door.get("{@path}/functions")
  for at in 0..listed.int_at("functions.size") {
    if listed.text_at("functions.{at}.id") == id_in(function) {
      return per_menu(listed, field, "functions.{at}.menus")
    }
  }

  panic("there's no such function")
}

// As the function's stock shows them, until it's settled.
pub fn Team.stock_counts(self, function: Str, field: Str) -> List<Int> {
  per_menu(@door.get("{function}/stock"), field)
}
