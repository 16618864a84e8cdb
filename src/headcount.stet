// Counts the guests who are expected at a function.
part proofs/headcount

import ./function { Function }
import ./household { Diet, Household }
import ./names { MenuName }

// A household attends if any part of the function falls within its stay.
pub fn attends(household: Household, function_id: Str, function: Function) -> Bool {
  claim result
    == (max(household.arrives, function.starts) < min(household.leaves, function.ends)
      and not household.skips.has(function_id))

  household.arrives < function.ends
    and function.starts < household.leaves
    and not household.skips.has(function_id)
}

// The menu that each guest of a household has eaten from, by their place in it.
pub type Eaten = Map<Int, MenuName>

// A household at one function.
pub data Party { household: Household, attends: Bool, eaten: Eaten }

// A guest is awaited if they're expected, and haven't eaten yet.
pub spec fn Party.awaits(self, guest: Int, diet: Diet) -> Bool {
  @attends
    and not @eaten.has(guest)
    and @household.guests.get(guest) is some(it)
    and it.is_coming
    and it.diet == diet
}

pub spec fn Party.count_awaited(self, diet: Diet) -> Int {
  range_list(0, @household.guests.size).count(guest => @awaits(guest, diet))
}

pub spec fn Party.count_fed(self, menu: MenuName) -> Int {
  @eaten.values().count(had => had == menu)
}

// Whether this is `was`, with no change but that more guests may have eaten.
pub spec fn Party.is_serving_of(self, was: Party) -> Bool {
  identical(self, Party { ..was, eaten: @eaten })
    and every guest, menu in was.eaten { @eaten.get(guest) == menu }
}

// Once a guest has eaten, they're the only one who is no longer awaited.
pub proof fn feeding_one(party: Party, was: Party, guest: Int) {
  require identical(party, Party { ..was, eaten: party.eaten }), party.eaten.has(guest)
  require every other: Int {
    other == guest or party.eaten.has(other) == was.eaten.has(other)
  }

  claim every diet: Diet {
    party.count_awaited(diet)
      == was.count_awaited(diet) - if was.awaits(guest, diet) { 1 } else { 0 }
  } by {
    if 0 <= guest < was.household.guests.size {
      count_differs_at(
        range_list(0, was.household.guests.size),
        guest,
        it => party.awaits(it, diet),
        it => was.awaits(it, diet),
      )
    }
  }
}

pub fn is_awaited(party: Party, guest: Int) -> Bool {
  party.attends and party.household.guests[guest].is_coming and not party.eaten.has(guest)
}

pub fn awaited_diets(party: Party) -> List<Diet> {
  claim every diet: Diet { result.count(it => it == diet) == party.count_awaited(diet) }

  var diets = List<Diet>()
  for at, guest in party.household.guests {
    invariant every diet: Diet {
      diets.count(it => it == diet) == range_list(0, at).count(each => party.awaits(each, diet))
    }

    if is_awaited(party, at) { diets.push(guest.diet) }
  }

  diets
}

// Whether this guest is expected, and has a need or hasn't.
spec fn Party.expects(self, guest: Int, has_need: Bool) -> Bool {
  @attends
    and @household.guests.get(guest) is some(it)
    and it.is_coming
    and (it.diet is :needs(_)) == has_need
}

pub spec fn Party.count_listed(self) -> Int {
  range_list(0, @household.guests.size).count(guest => @expects(guest, has_need: false))
}

pub spec fn Party.count_came(self) -> Int {
  range_list(0, @household.guests.size)
    .count(guest => @eaten.has(guest) and not @expects(guest, has_need: true))
}

// A party's part of a function's attendance.
pub fn listed_and_came(party: Party) -> (Size, Size) {
  claim result.0 == party.count_listed() and result.1 == party.count_came()

  var listed: Size = 0, came: Size = 0
  for at, guest in party.household.guests {
    is_expected = party.attends and guest.is_coming
    if is_expected and guest.diet is :needs(_) { continue }
    if is_expected { listed += 1 }
    if party.eaten.has(at) { came += 1 }
  }

  (listed, came)
}

// How many guests are awaited with each diet.
pub type Headcount { by_diet: Map<Diet, Size> = Map() }

pub fn Headcount.new() -> Headcount { Headcount {} }

pub fn Headcount.of(self, diet: Diet) -> Size { @by_diet.get(diet) else 0 }

pub fn Headcount.add(edit self, diets: [Diet]) {
  claim every diet: Diet {
    @of(diet) == (old self).of(diet) + diets.count(it => it == diet)
  }

  for diet in diets { @by_diet[diet] = @of(diet) + 1 }
}

pub spec fn Headcount.eating(self, function: Function, menu: Int) -> Int {
  @by_diet.entry_list().sum(it => if function.menu_for(it.key) == menu { it.value } else { 0 })
}

// How many of them would eat from one of the function's menus.
pub fn Headcount.for_menu(self, function: Function, menu: Int) -> Int {
  claim result == @eating(function, menu)

  // Whatever the other diets do, it has everyone who needs that menu.
  claim if function.guarantees.get(menu) is some(it) and function.find_menu(it.menu) == menu {
    result >= @of(:needs(it.menu))
  }

  var total = 0
  for diet, guests in @by_diet {
    if function.menu_for(diet) == menu { total += guests }
  }

  total
}

// How many need each menu that the function's caterer doesn't offer.
pub fn Headcount.unmet_needs(self, function: Function) -> Map<MenuName, Int> {
  claim every menu: MenuName {
    (result.get(menu) else 0)
      == if function.guarantees.any(it => it.menu == menu) { 0 } else { @of(:needs(menu)) }
  }

  var unmet = Map<MenuName, Int>()
  for diet, guests in @by_diet {
    invariant every menu: MenuName {
      (unmet.get(menu) else 0)
        == if _rest.has(:needs(menu)) or function.guarantees.any(it => it.menu == menu) {
          0
        } else {
          @of(:needs(menu))
        }
    }

    if diet is :needs(menu) and function.find_menu(menu) is none { unmet[menu] = guests }
  }

  unmet
}
