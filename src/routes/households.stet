// Households, whose arrivals and diets the family's coordinators keep up to date.
import error
import json { Json }
import server/http { Created, Reply, Request, Response, SignedIn }
import server/verbs { Verbs }
import ../household { Diet, Guest, Household, max_guests }
import ../names { Name }
import ../state { check_quota, database, State, Viewer }
import ./inputs { invalid, PageQuery, Time }
import ./writes { as_coordinator }

pub fn add_routes(edit router: http.Router<Text>) {
  router.write("POST /weddings/:wedding/households", create)
  router.read("GET /weddings/:wedding/households", list)
  router.read("GET /weddings/:wedding/households/:card", show)
  router.write("PATCH /weddings/:wedding/households/:card", change_plans)
  router.write("POST /weddings/:wedding/households/:card/guests", add_guest)
  router.write("PATCH /weddings/:wedding/households/:card/guests/:number", change_guest)
}

data GuestView { number: Int, name: Text, diet: Diet, is_coming: Bool }

data HouseholdView is Json {
  card: Text,
  name: Text,
  arrives: Moment,
  leaves: Moment,
  skips: List<Text>,
  guests: List<GuestView>,
}

fn view(card: Str, household: Household) -> HouseholdView {
  Household { name, arrives, leaves, skips, guests } = household
  var numbered = List<GuestView>()
  for at, guest in guests {
    numbered.push(GuestView {
      number: at + 1,
      name: guest.name,
      diet: guest.diet,
      is_coming: guest.is_coming,
    })
  }

  HouseholdView { card, name, arrives, leaves, skips, guests: numbered }
}

data NewGuest is Json { name: Name, diet: Diet = :anything }

fn NewGuest.to_guest(self) -> Guest { Guest { name: @name, diet: @diet, is_coming: true } }

type NewGuests = List<NewGuest> where 1 <= it.size <= max_guests
type Skips = List<Text> where it.size <= 50

data NewHousehold is Json {
  name: Name,
  arrives: Time,
  leaves: Time,
  skips: Skips = [],
  guests: NewGuests,
}

fn create(caller: SignedIn<Text>, request: Request, wedding: Str, new: NewHousehold) -> Response {
  as_coordinator(request, caller, wedding, (state, tx, viewer) => {
    NewHousehold { name, arrives, leaves, skips, guests } = new
    check_stay(arrives, leaves)
    check_skips(state, viewer, skips)
    household = Household { name, arrives, leaves, skips, guests: guests.map(it => it.to_guest()) }
    Created(view(state.add_household(viewer, edit tx, household), household)).respond()
  })
}

fn check_stay(arrives: Moment, leaves: Moment) {
  if leaves <= arrives { fail invalid("leaves", "must be after they arrive") }
}

fn check_skips(state: State, viewer: Viewer, skips: [Text]) {
  if not skips.all(id => state.has_function(viewer, id)) {
    fail invalid("skips", "must be the ids of this wedding's functions")
  }
}

data HouseholdList is Json { households: List<HouseholdView>, next: Text? }

fn list(caller: SignedIn<Text>, request: Request, wedding: Str, query: PageQuery) -> HouseholdList {
  database.read(request, state => {
    viewer = state.viewer(caller.id, wedding, :look)
    page = state.page_of_households(viewer, query.from, query.limit)
    HouseholdList { households: page.items.map(((card, it)) => view(card, it)), next: page.next }
  })
}

fn show(caller: SignedIn<Text>, request: Request, wedding: Str, card: Str) -> HouseholdView {
  database.read(request, state => {
    view(card, state.household(state.viewer(caller.id, wedding, :look), card))
  })
}

// In a PATCH, a field that's left out stays as it was.
data PlanChanges { name: Name?, arrives: Time?, leaves: Time?, skips: Skips? }
PlanChanges is Json { null_is_none = false }

fn change_plans(
  caller: SignedIn<Text>,
  request: Request,
  wedding: Str,
  card: Str,
  changes: PlanChanges,
) -> Response {
  as_coordinator(request, caller, wedding, (state, _, viewer) => {
    was = state.household(viewer, card)
    (arrives, leaves) = (changes.arrives else was.arrives, changes.leaves else was.leaves)
    check_stay(arrives, leaves)

    // One that they already skip may have been canceled since.
    if changes.skips is some(skips) {
      check_skips(state, viewer, skips.filter(id => not was.skips.has(id)))
    }

    household = Household {
      ..was,
      name: changes.name else was.name,
      arrives,
      leaves,
      skips: changes.skips else was.skips,
    }

    state.put_household(viewer, card, household)
    http.json_of(200, view(card, household))
  })
}

fn add_guest(
  caller: SignedIn<Text>,
  request: Request,
  wedding: Str,
  card: Str,
  new: NewGuest,
) -> Response {
  as_coordinator(request, caller, wedding, (state, _, viewer) => {
    var household = state.household(viewer, card)
    check_quota(household.guests.size, max_guests)
    household.guests.push(new.to_guest())
    state.put_household(viewer, card, household)
    Created(view(card, household)).respond()
  })
}

data GuestChanges { name: Name?, diet: Diet?, is_coming: Bool? }
GuestChanges is Json { null_is_none = false }

fn change_guest(
  caller: SignedIn<Text>,
  request: Request,
  wedding: Str,
  card: Str,
  number: Int,
  changes: GuestChanges,
) -> Response {
  as_coordinator(request, caller, wedding, (state, _, viewer) => {
    var household = state.household(viewer, card)
    at = error.found(household.find_guest(number))
    was = household.guests[at]
    household.guests[at] = Guest {
      name: changes.name else was.name,
      diet: changes.diet else was.diet,
      is_coming: changes.is_coming else was.is_coming,
    }

    state.put_household(viewer, card, household)
    http.json_of(200, view(card, household))
  })
}
