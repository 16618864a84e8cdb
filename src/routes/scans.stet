// What door staff do.
import error
import json { Json }
import server/http { Request, Response, SignedIn }
import server/verbs { Verbs }
import ../door { Outcome }
import ../function { Function }
import ../household { Household, max_guests }
import ../names { MenuName, Name }
import ../state { Served }
import ../stock { Stock }
import ./inputs { invalid }
import ./writes { as_door_staff }

pub fn add_routes(edit router: http.Router<Text>) {
  router.write("POST /weddings/:wedding/functions/:id/scans", scan)
  router.write("POST /weddings/:wedding/functions/:id/walk-ins", walk_in)
}

type GuestNumbers = List<Int> where 1 <= it.size <= max_guests

// Without `guests`, a scan is for everyone on the card who is coming.
data Scan is Json { card: Text, guests: GuestNumbers?, menu: MenuName? }

data GuestServing { number: Int, name: Text, outcome: Outcome, menu: MenuName? }
data Scanned is Json { guests: List<GuestServing>, warnings: List<Stock> }

// Each guest has an outcome of their own, so one who is refused doesn't hold up their family.
fn scan(caller: SignedIn<Text>, request: Request, wedding: Str, id: Str, sent: Scan) -> Response {
  // One menu for a whole card would go to a guest whose need can't be met, with nobody noticing.
  if sent.menu is not none and sent.guests is none {
    fail invalid("guests", "must say who asked for that menu")
  }

  as_door_staff(request, caller, wedding, (state, tx, viewer) => {
    function = state.open_function(viewer, id)
    check_serving(function, tx.now)
    choice = chosen_menu(function, sent.menu)
    household = state.household(viewer, sent.card)
    places = at_the_door(household, sent.guests)
    Served { servings, warnings } = state.serve_household(viewer, id, sent.card, places, choice)
    guests = List.filled_by(places.size, turn => GuestServing {
      number: places[turn] + 1,
      name: household.guests[places[turn]].name,
      outcome: servings[turn].outcome,
      menu: servings[turn].menu,
    })

    http.json_of(200, Scanned { guests, warnings })
  })
}

// `band` is the label on a wristband that the door gives to someone with no card. It's how their
// second helping is told from another walk-in's first.
data WalkIn is Json { band: Name, menu: MenuName? }
data WalkedIn is Json { outcome: Outcome, menu: MenuName?, warnings: List<Stock> }

fn walk_in(
  caller: SignedIn<Text>,
  request: Request,
  wedding: Str,
  id: Str,
  sent: WalkIn,
) -> Response {
  as_door_staff(request, caller, wedding, (state, tx, viewer) => {
    function = state.open_function(viewer, id)
    check_serving(function, tx.now)
    choice = chosen_menu(function, sent.menu)
    Served { servings, warnings } = state.serve_walk_in(viewer, id, sent.band, choice)
    http.json_of(200, WalkedIn { outcome: servings[0].outcome, menu: servings[0].menu, warnings })
  })
}

// Meals run late, so the door stays open after the planned end, until it's settled.
fn check_serving(function: Function, now: Moment) {
  if now < function.starts {
    fail error.conflict("the function hasn't started", code: "not_started")
  }
}

fn chosen_menu(function: Function, name: MenuName?) -> Size? {
  error.check_field("menu", function.find_menu(try name), "isn't a menu of this function")
}

fn at_the_door(household: Household, numbers: GuestNumbers?) -> List<Size> {
  listed = numbers else return household.coming()
  listed.map(
    number => error.check_field(
      "guests",
      household.find_guest(number),
      "has a number that isn't on this card",
    )
  )
}
