// Decides who gets a plate.
import ./function { Function }
import ./guarantee { Outcome }
import ./headcount { awaited_diets, feeding_one, Headcount, is_awaited, Party }
import ./names { MenuName }

pub data Serving { outcome: Outcome, menu: MenuName? }

// How many of a menu's plates this says were handed out.
pub spec fn Serving.plates_of(self, menu: MenuName) -> Int {
  if @outcome == :served and @menu == menu { 1 } else { 0 }
}

spec fn menu_at(function: Function, at: Size?) -> MenuName? {
  function.guarantees.get(try at)?.menu
}

// Serves some of a household's guests in turn, as `serve_guest` does.
pub fn serve_party(
  edit function: Function,
  edit party: Party,
  guests: [Size],
  choice: Size?,
  others: Headcount,
) -> List<Serving> {
  claim result.size == guests.size
  claim function.is_serving_of(old function) and party.is_serving_of(old party)
  claim counts_new_diners(function, party, old function, old party)
  claim keeps_set_aside(function, party, old function, old party, others)

  // The replies agree with what's recorded for each guest, and add up to what each menu has
  // counted.
  claim every turn, serving in result {
    if serving.outcome is :served | :second_helping {
      serving.menu is some(menu) and party.eaten.get(guests[turn]) == menu
    }
  }

  claim every menu: MenuName {
    function.served_from(menu)
      == (old function).served_from(menu) + result.sum(it => it.plates_of(menu))
  }

  // Nobody who needs the menu that they came for is turned away while it has a plate.
  claim every guest in guests {
    owes_no_plate(function, party, guest, menu_wanted(old function, old party, guest, choice))
  }

  // Nobody who has no need, and asks for no menu, goes without while any plate isn't set aside.
  claim every guest in guests {
    if is_flexible(party, guest, choice) {
      party.eaten.has(guest) or has_no_spare_plate(function, party, others)
    }
  }

  var servings = List<Serving>()
  for done, guest in guests {
    invariant every earlier in guests[..done] {
      owes_no_plate(function, party, earlier, menu_wanted(old function, old party, earlier, choice))
    }

    invariant servings.size == done and every turn, serving in servings {
      if serving.outcome is :served | :second_helping {
        serving.menu is some(menu) and party.eaten.get(guests[turn]) == menu
      }
    }

    servings.push(serve_guest(edit function, edit party, guest, choice, others))
  }

  servings
}

// Whether the menu at `wanted` has no plate left, if it still owes this guest one.
spec fn owes_no_plate(function: Function, party: Party, guest: Int, wanted: Size?) -> Bool {
  if wanted is some(at) and function.guarantees.get(at) is some(it) {
    it.left() == 0 or not is_owed(party, guest, it.menu)
  }
}

spec fn is_flexible(party: Party, guest: Int, choice: Size?) -> Bool {
  choice is none and party.household.guests.get(guest) is some(it) and it.diet is not :needs(_)
}

spec fn has_no_spare_plate(function: Function, party: Party, others: Headcount) -> Bool {
  every it in function.guarantees { it.left() <= plates_owed(party, others, it.menu) }
}

// Whether the function, and each of its menus, has counted just the party's new diners.
spec fn counts_new_diners(function: Function, party: Party, was: Function, waiting: Party) -> Bool {
  function.served() - party.eaten.size == was.served() - waiting.eaten.size
    and party.eaten.size >= waiting.eaten.size
    and (party.eaten.size > waiting.eaten.size or every at, guarantee in function.guarantees {
      was.guarantees.get(at)?.served == guarantee.served
    })
    and every menu: MenuName {
      function.served_from(menu) - party.count_fed(menu)
        == was.served_from(menu) - waiting.count_fed(menu)
    }
}

// Whether each menu has no more guests than before who need it, and for whom it has no plate.
pub spec fn keeps_set_aside(
  function: Function,
  party: Party,
  was: Function,
  waiting: Party,
  others: Headcount,
) -> Bool {
  function.guarantees.size == was.guarantees.size and every at, guarantee in function.guarantees {
    guarantee.short_of(plates_owed(party, others, guarantee.menu))
      <= was.guarantees[at].short_of(plates_owed(waiting, others, guarantee.menu))
  }
}

// Serves one guest of a household whose card was scanned. `others` are the guests awaited from
// every other household, and `choice` is a menu that the guest asked for in place of their usual
// one.
fn serve_guest(
  edit function: Function,
  edit party: Party,
  guest: Size,
  choice: Size?,
  others: Headcount,
) -> Serving {
  require guest < party.household.guests.size
  require if choice is some(chosen) { chosen < function.guarantees.size }

  claim function.is_serving_of(old function) and party.is_serving_of(old party)
  claim counts_new_diners(function, party, old function, old party)
  claim keeps_set_aside(function, party, old function, old party, others)

  // A guest is counted when they get their first plate, and never again.
  claim (result.outcome == :second_helping) == (old party).eaten.has(guest)
  claim party.eaten.has(guest) == (result.outcome is :served | :second_helping)
  claim every other: Int {
    if other != guest { party.eaten.get(other) == (old party).eaten.get(other) }
  }

  claim function.served() == (old function).served() + if result.outcome == :served { 1 } else { 0 }

  // The reply, the guest's record and the count that goes up are all of the same menu.
  claim if result.outcome is :served | :second_helping { result.menu == party.eaten.get(guest) }
  claim every menu: MenuName {
    function.served_from(menu) == (old function).served_from(menu) + result.plates_of(menu)
  }

  // That's the menu that they had before, or else the one that they ask for, or else their own.
  claim result.menu == match (old party).eaten.get(guest) {
    some(had) => had
    none => menu_at(old function, menu_wanted(old function, old party, guest, choice))
  }

  // A menu gives up one of its set-aside plates only to an awaited guest who needs that menu.
  claim every at, was in (old function).guarantees {
    function.guarantees[at].left() >= min(was.left(), plates_owed(old party, others, was.menu))
      or is_owed(old party, guest, was.menu)
  }

  // That guest gets one if any is left, and anyone else gets any plate that isn't set aside.
  claim if not (old party).eaten.has(guest)
      and menu_wanted(old function, old party, guest, choice) is some(at)
      and (old function).guarantees.get(at) is some(was) {
    (result.outcome == :served) == (was.left() > plates_held(old party, others, guest, was.menu))
  }

  if party.eaten.get(guest) is some(menu) { return second_helping(edit function, menu) }

  diet = party.household.guests[guest].diet
  at = (choice else function.menu_for(diet)) else return Serving { outcome: :no_menu, menu: none }
  menu = copy function.guarantees[at].menu
  held = if is_awaited(party, guest) and diet == :needs(menu) {
    0
  } else {
    others.of(:needs(menu)) + awaited_diets(party).count(it => it == :needs(menu))
  }

  outcome = function.guarantees[at].serve(held)
  if outcome == :served {
    party.eaten[guest] = menu
    proof feeding_one(party, old party, guest)
  }

  Serving { outcome, menu }
}

spec fn is_owed(party: Party, guest: Int, menu: MenuName) -> Bool {
  party.awaits(guest, :needs(menu))
}

spec fn plates_owed(party: Party, others: Headcount, menu: MenuName) -> Int {
  others.of(:needs(menu)) + party.count_awaited(:needs(menu))
}

// How many of a menu's plates this guest may not have.
spec fn plates_held(party: Party, others: Headcount, guest: Int, menu: MenuName) -> Int {
  if is_owed(party, guest, menu) { 0 } else { plates_owed(party, others, menu) }
}

spec fn menu_wanted(function: Function, party: Party, guest: Int, choice: Size?) -> Size? {
  choice else function.menu_for((try party.household.guests.get(guest)).diet)
}

// Serves someone who has no card. `had` is the menu that they've already eaten from, if any, and
// `awaited` covers every household.
pub fn serve_walk_in(
  edit function: Function,
  had: MenuName?,
  choice: Size?,
  awaited: Headcount,
) -> Serving {
  require if choice is some(chosen) { chosen < function.guarantees.size }

  claim function.is_serving_of(old function)
  claim (result.outcome == :second_helping) == (had is not none)
  claim function.served() == (old function).served() + if result.outcome == :served { 1 } else { 0 }

  // The reply names the menu whose count goes up. That's the one that they had before, or else the
  // one that they ask for, or else the main one.
  claim every menu: MenuName {
    function.served_from(menu) == (old function).served_from(menu) + result.plates_of(menu)
  }

  claim result.menu == (had else menu_at(old function, choice else (old function).main_menu()))

  // No menu is left with fewer plates for the guests who need it.
  claim every at, was in (old function).guarantees {
    function.guarantees[at].left() >= min(was.left(), awaited.of(:needs(was.menu)))
  }

  // Any other plate can be had.
  claim if had is none and choice is some(at) and (old function).guarantees.get(at) is some(was) {
    (result.outcome == :served) == (was.left() > awaited.of(:needs(was.menu)))
  }

  // One who asks for no menu is refused only if every plate that's left is set aside.
  claim if choice is none and result.outcome is not :served | :second_helping {
    every it in function.guarantees { it.left() <= awaited.of(:needs(it.menu)) }
  }

  if had is some(menu) { return second_helping(edit function, menu) }

  edit guarantee = function.guarantees[choice else function.main_menu()]
  outcome = guarantee.serve(held: awaited.of(:needs(guarantee.menu)))
  Serving { outcome, menu: guarantee.menu }
}

// It's from the same menu as the first, so that nobody can use one to reach a set-aside plate.
fn second_helping(edit function: Function, menu: MenuName) -> Serving {
  at = function.find_menu(menu) else panic("a function's menus never change")
  function.guarantees[at].count_second_helping()
  Serving { outcome: :second_helping, menu }
}
