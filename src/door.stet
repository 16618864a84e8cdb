// Decides who gets a plate.
import json { Json }
import ./function { Function }
import ./guarantee { Guarantee }
import ./headcount { awaited_diets, feeding_one, Headcount, is_awaited, Party }
import ./household { Diet }
import ./names { MenuName }

pub type Outcome =
  | served
  | second_helping
  | set_aside  // the plates that are left are all held for others
  | sold_out
  | no_menu  // the caterer offers nothing that meets the guest's need

pub Outcome is Json

pub data Serving { outcome: Outcome, menu: MenuName? }

// ## Choosing a menu

// Someone who has come for their first plate.
data Diner {
  diet: Diet,
  is_awaited: Bool,
  family: List<Diet>,  // the diets awaited from their household, including their own
}

// The menu that a diner is served from, or that their refusal names. `choice` is one that the door
// named for them, and `others` are the guests awaited from every other household.
fn choose_menu(function: Function, diner: Diner, choice: Size?, others: Headcount) -> Size? {
  // Only a need that the caterer can't meet has no usual menu.
  usual = function.menu_for(diner.diet) else return choice
  has_need = diner.diet is :needs(_)

  // A named menu may be a slip at the door, so a need that can be met comes first.
  if choice is some(named) {
    can_meet_need = has_need and diner.may_have(function.guarantees[usual], others)
    return if can_meet_need { usual } else { named }
  }

  // Only someone with no need falls back, to the first menu that has a plate for them.
  if has_need or diner.may_have(function.guarantees[usual], others) { return usual }
  function.guarantees.find_where(it => diner.may_have(it, others)) else usual
}

fn Diner.may_have(self, guarantee: Guarantee, others: Headcount) -> Bool {
  guarantee.left() > @held_back(guarantee.menu, others)
}

// How many of a menu's plates are kept from this diner, for the awaited guests who need it.
fn Diner.held_back(self, menu: MenuName, others: Headcount) -> Int {
  need = Diet.needs(menu)
  if @is_awaited and @diet == need { return 0 }
  others.of(need) + @family.count(it => it == need)
}

// ## Serving

// Serves some of a household's guests in turn, as `serve_guest` does.
pub fn serve_party(
  edit function: Function,
  edit party: Party,
  guests: [Size],
  choice: Size?,
  others: Headcount,
) -> List<Serving> {
  require function.has_distinct_menus()

  claim result.size == guests.size
  claim function.is_serving_of(old function) and party.is_serving_of(old party)
  claim counts_new_diners(function, party, old function, old party)
  claim keeps_set_aside(function, party, old function, old party, others)

  // The replies agree with what's recorded for each guest, and add up to what each menu has
  // counted.
  claim every turn, serving in result {
    if serving.outcome is :served | :second_helping {
      serving.menu is some(menu) and party.eaten.get(guests[turn]) == menu
    }
  }

  claim every menu: MenuName {
    function.served_from(menu)
      == (old function).served_from(menu) + result.sum(it => it.plates_of(menu))
  }

  // Nobody who needs the menu that they came for is turned away while it has a plate.
  claim every guest in guests {
    owes_no_plate(function, party, guest, menu_wanted(old function, old party, guest, choice))
  }

  // Whatever menu is named, nobody with a need gets another, or goes without, while theirs has a
  // plate that they may have. Nor does a scan ever free a set-aside plate for someone else.
  claim every guest in guests { meets_need(function, party, old party, others, guest) }
  claim frees_no_plate(function, party, old function, old party, others)

  // Nobody who has no need, and asks for no menu, goes without while any plate isn't set aside.
  claim every guest in guests {
    if is_flexible(party, guest, choice) {
      party.eaten.has(guest) or has_no_spare_plate(function, party, others)
    }
  }

  var servings = List<Serving>()
  for done, guest in guests {
    invariant every earlier in guests[..done] {
      owes_no_plate(function, party, earlier, menu_wanted(old function, old party, earlier, choice))
    }

    invariant every earlier in guests[..done] {
      if is_flexible(party, earlier, choice) {
        party.eaten.has(earlier) or has_no_spare_plate(function, party, others)
      }
    }

    invariant every earlier in guests[..done] {
      meets_need(function, party, old party, others, earlier)
    }

    // A scan may list a guest twice, and their need was then met at their first turn.
    invariant every fed, _ in party.eaten {
      (old party).eaten.has(fed) or guests[..done].any(it => it == fed)
    }

    invariant servings.size == done and every turn, serving in servings {
      if serving.outcome is :served | :second_helping {
        serving.menu is some(menu) and party.eaten.get(guests[turn]) == menu
      }
    }

    servings.push(serve_guest(edit function, edit party, guest, choice, others))
  }

  servings
}

// Serves one guest of a household whose card was scanned.
fn serve_guest(
  edit function: Function,
  edit party: Party,
  guest: Size,
  choice: Size?,
  others: Headcount,
) -> Serving {
  proved require function.has_distinct_menus()
  require guest < party.household.guests.size
  require if choice is some(chosen) { chosen < function.guarantees.size }

  claim function.is_serving_of(old function) and party.is_serving_of(old party)
  claim counts_new_diners(function, party, old function, old party)
  claim keeps_set_aside(function, party, old function, old party, others)

  // A guest is counted when they get their first plate, and never again.
  claim (result.outcome == :second_helping) == (old party).eaten.has(guest)
  claim party.eaten.has(guest) == (result.outcome is :served | :second_helping)
  claim every other: Int {
    if other != guest { party.eaten.get(other) == (old party).eaten.get(other) }
  }

  claim function.served() == (old function).served() + if result.outcome == :served { 1 } else { 0 }

  // The reply, the guest's record and the count that goes up are all of the same menu.
  claim if result.outcome is :served | :second_helping { result.menu == party.eaten.get(guest) }
  claim every menu: MenuName {
    function.served_from(menu) == (old function).served_from(menu) + result.plates_of(menu)
  }

  // Unless they fall back, that's the menu that they had before, or else the one that they're due.
  spec due = menu_due(old function, old party, others, guest, choice)
  spec falls_back = guest_falls_back(old function, old party, others, guest, choice)
  claim falls_back
    or result.menu == match (old party).eaten.get(guest) {
      some(had) => had
      none => menu_at(old function, due)
    }

  // One who falls back is served from the first menu with a plate that isn't set aside.
  claim if falls_back {
    result.outcome == :served
      and result.menu
        == (old function).guarantees.first_where(
          it => it.left() > plates_owed(old party, others, it.menu)
        )?.menu
  }

  // A menu gives up one of its set-aside plates only to an awaited guest who needs that menu.
  claim every at, was in (old function).guarantees {
    function.guarantees[at].left() >= min(was.left(), plates_owed(old party, others, was.menu))
      or is_owed(old party, guest, was.menu)
  }

  // That guest gets one if any is left, and anyone else gets any plate that isn't set aside.
  claim if not (old party).eaten.has(guest)
      and not falls_back
      and due is some(at)
      and (old function).guarantees.get(at) is some(was) {
    (result.outcome == :served) == (was.left() > plates_held(old party, others, guest, was.menu))
  }

  // One who may fall back is refused only if every plate that's left is set aside.
  claim if is_flexible(party, guest, choice) {
    party.eaten.has(guest) or has_no_spare_plate(function, party, others)
  }

  // Once that's so, serving the rest of their family doesn't free a plate.
  claim if choice is none and has_no_spare_plate(old function, old party, others) {
    has_no_spare_plate(function, party, others)
  }

  // Whatever menu is named, a need is met if it can be, and no set-aside plate is freed.
  claim meets_need(function, party, old party, others, guest)
  claim frees_no_plate(function, party, old function, old party, others)

  if party.eaten.get(guest) is some(menu) { return second_helping(edit function, menu) }

  diner = Diner {
    diet: party.household.guests[guest].diet,
    is_awaited: is_awaited(party, guest),
    family: awaited_diets(party),
  }

  at = choose_menu(function, diner, choice, others)
    else return Serving { outcome: :no_menu, menu: none }
  menu = copy function.guarantees[at].menu
  outcome = hand_out(edit function.guarantees[at], diner.held_back(menu, others))
  if outcome == :served {
    party.eaten[guest] = menu
    proof feeding_one(party, old party, guest)
  }

  Serving { outcome, menu }
}

// Serves someone who has no card. `had` is the menu that they've already eaten from, if any, and
// `awaited` covers every household.
pub fn serve_walk_in(
  edit function: Function,
  had: MenuName?,
  choice: Size?,
  awaited: Headcount,
) -> Serving {
  require if choice is some(chosen) { chosen < function.guarantees.size }

  claim function.is_serving_of(old function)
  claim (result.outcome == :second_helping) == (had is not none)
  claim function.served() == (old function).served() + if result.outcome == :served { 1 } else { 0 }

  // The reply names the menu whose count goes up.
  claim every menu: MenuName {
    function.served_from(menu) == (old function).served_from(menu) + result.plates_of(menu)
  }

  // That's the one that they had before, or else the one that they ask for, or else the main one.
  // But if the main one has only set-aside plates, or none, it's the first that has another.
  spec main = (old function).guarantees[(old function).main_menu()]
  spec first_spare =
    (old function).guarantees.first_where(it => it.left() > awaited.of(:needs(it.menu)))
  claim result.menu
    == if had is some(menu) {
      menu
    } else if choice is not none {
      menu_at(old function, choice)
    } else if main.left() > awaited.of(:needs(main.menu)) {
      main.menu
    } else {
      first_spare?.menu else main.menu
    }

  // No menu is left with fewer plates for the guests who need it.
  claim every at, was in (old function).guarantees {
    function.guarantees[at].left() >= min(was.left(), awaited.of(:needs(was.menu)))
  }

  // Any other plate can be had.
  claim if had is none and choice is some(at) and (old function).guarantees.get(at) is some(was) {
    (result.outcome == :served) == (was.left() > awaited.of(:needs(was.menu)))
  }

  // One who asks for no menu is refused only if every plate that's left is set aside.
  claim if choice is none and result.outcome is not :served | :second_helping {
    every it in function.guarantees { it.left() <= awaited.of(:needs(it.menu)) }
  }

  if had is some(menu) { return second_helping(edit function, menu) }

  diner = Diner { diet: :anything, is_awaited: false, family: [] }
  at = choose_menu(function, diner, choice, awaited) else panic("a walk-in has no need to go unmet")
  edit guarantee = function.guarantees[at]
  outcome = hand_out(edit guarantee, diner.held_back(guarantee.menu, awaited))
  Serving { outcome, menu: guarantee.menu }
}

fn hand_out(edit guarantee: Guarantee, held: Int) -> Outcome {
  claim result is :served | :set_aside | :sold_out

  if guarantee.serve(held) { return :served }
  if guarantee.left() == 0 { :sold_out } else { :set_aside }
}

// It's from the same menu as the first, so that nobody can use one to reach a set-aside plate.
fn second_helping(edit function: Function, menu: MenuName) -> Serving {
  at = function.find_menu(menu) else panic("a function's menus never change")
  function.guarantees[at].count_second_helping()
  Serving { outcome: :second_helping, menu }
}

// ## The terms of those claims

// How many of a menu's plates this says were handed out.
pub spec fn Serving.plates_of(self, menu: MenuName) -> Int {
  if @outcome == :served and @menu == menu { 1 } else { 0 }
}

// Whether the function, and each of its menus, has counted just the party's new diners.
spec fn counts_new_diners(function: Function, party: Party, was: Function, waiting: Party) -> Bool {
  function.served() - party.eaten.size == was.served() - waiting.eaten.size
    and party.eaten.size >= waiting.eaten.size
    and (party.eaten.size > waiting.eaten.size or every at, guarantee in function.guarantees {
      was.guarantees.get(at)?.served == guarantee.served
    })
    and every menu: MenuName {
      function.served_from(menu) - party.count_fed(menu)
        == was.served_from(menu) - waiting.count_fed(menu)
    }
}

spec fn is_owed(party: Party, guest: Int, menu: MenuName) -> Bool {
  party.awaits(guest, :needs(menu))
}

spec fn plates_owed(party: Party, others: Headcount, menu: MenuName) -> Int {
  others.of(:needs(menu)) + party.count_awaited(:needs(menu))
}

// How many of a menu's plates this guest may not have.
spec fn plates_held(party: Party, others: Headcount, guest: Int, menu: MenuName) -> Int {
  if is_owed(party, guest, menu) { 0 } else { plates_owed(party, others, menu) }
}

spec fn has_no_spare_plate(function: Function, party: Party, others: Headcount) -> Bool {
  every it in function.guarantees { it.left() <= plates_owed(party, others, it.menu) }
}

// Whether each menu has no more guests than before who need it, and for whom it has no plate.
pub spec fn keeps_set_aside(
  function: Function,
  party: Party,
  was: Function,
  waiting: Party,
  others: Headcount,
) -> Bool {
  function.guarantees.size == was.guarantees.size and every at, guarantee in function.guarantees {
    guarantee.short_of(plates_owed(party, others, guarantee.menu))
      <= was.guarantees[at].short_of(plates_owed(waiting, others, guarantee.menu))
  }
}

// Whether each menu has no more plates than before that aren't set aside.
spec fn frees_no_plate(
  function: Function,
  party: Party,
  was: Function,
  waiting: Party,
  others: Headcount,
) -> Bool {
  function.guarantees.size == was.guarantees.size and every at, it in function.guarantees {
    it.left() - plates_owed(party, others, it.menu)
      <= max(was.guarantees[at].left() - plates_owed(waiting, others, it.menu), 0)
  }
}

// Whether the menu at `wanted` has no plate left, if it still owes this guest one.
spec fn owes_no_plate(function: Function, party: Party, guest: Int, wanted: Size?) -> Bool {
  if wanted is some(at) and function.guarantees.get(at) is some(it) {
    it.left() == 0 or not is_owed(party, guest, it.menu)
  }
}

// Whether this guest, if they have a need and hadn't eaten, has had that menu or can't have it.
spec fn meets_need(
  function: Function,
  party: Party,
  waiting: Party,
  others: Headcount,
  guest: Int,
) -> Bool {
  waiting.eaten.has(guest) or every it in function.guarantees {
    if party.household.guests.get(guest)?.diet == :needs(it.menu) {
      party.eaten.get(guest) == it.menu
        or it.left() == 0
        or (not is_owed(waiting, guest, it.menu)
          and it.left() <= plates_owed(party, others, it.menu))
    }
  }
}

spec fn menu_at(function: Function, at: Size?) -> MenuName? {
  function.guarantees.get(try at)?.menu
}

// The menu that a guest asks for, or else their own.
spec fn menu_wanted(function: Function, party: Party, guest: Int, choice: Size?) -> Size? {
  choice else function.menu_for((try party.household.guests.get(guest)).diet)
}

// The menu that a guest needs, if it has a plate that they may have, or else `menu_wanted`.
spec fn menu_due(
  function: Function,
  party: Party,
  others: Headcount,
  guest: Int,
  choice: Size?,
) -> Size? {
  function.guarantees.find_where(it => {
    party.household.guests.get(guest)?.diet == :needs(it.menu)
      and it.left() > plates_held(party, others, guest, it.menu)
  }) else menu_wanted(function, party, guest, choice)
}

spec fn is_flexible(party: Party, guest: Int, choice: Size?) -> Bool {
  choice is none and party.household.guests.get(guest) is some(it) and it.diet is not :needs(_)
}

// Whether this guest may fall back, and their own menu has no plate for them though another has.
spec fn guest_falls_back(
  function: Function,
  party: Party,
  others: Headcount,
  guest: Int,
  choice: Size?,
) -> Bool {
  is_flexible(party, guest, choice)
    and not party.eaten.has(guest)
    and menu_wanted(function, party, guest, choice) is some(at)
    and function.guarantees.get(at) is some(own)
    and own.left() <= plates_owed(party, others, own.menu)
    and not has_no_spare_plate(function, party, others)
}
