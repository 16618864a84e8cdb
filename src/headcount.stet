// Counts the guests who are expected at a function.
import ./function { Function }
import ./household { Diet, Household }
import ./names { MenuName }

// A household attends if any part of the function falls within its stay.
pub fn attends(household: Household, function_id: Str, function: Function) -> Bool {
  claim result
    == (max(household.arrives, function.starts) < min(household.leaves, function.ends)
      and not household.skips.has(function_id))

  household.arrives < function.ends
    and function.starts < household.leaves
    and not household.skips.has(function_id)
}

// The diets of a household's guests who are expected at a function.
pub fn awaited_diets(household: Household, function_id: Str, function: Function) -> List<Diet> {
  if not attends(household, function_id, function) { return [] }
  household.guests.filter(guest => guest.is_coming).map(guest => copy guest.diet)
}

// How many guests are awaited with each diet.
pub type Headcount { by_diet: Map<Diet, Size> = Map() }

pub fn Headcount.new() -> Headcount { Headcount {} }

pub fn Headcount.of(self, diet: Diet) -> Size { @by_diet.get(diet) else 0 }

pub fn Headcount.add(edit self, diets: [Diet]) {
  claim every diet: Diet {
    @of(diet) == (old self).of(diet) + diets.count(it => it == diet)
  }

  for diet in diets { @by_diet[diet] = @of(diet) + 1 }
}

// How many of them would eat from one of the function's menus.
pub fn Headcount.for_menu(self, function: Function, menu: Int) -> Int {
  var total = 0
  for diet, guests in @by_diet {
    if function.menu_for(diet) == menu { total += guests }
  }

  total
}

// How many need each menu that the function's caterer doesn't offer.
pub fn Headcount.unmet_needs(self, function: Function) -> Map<MenuName, Int> {
  var unmet = Map<MenuName, Int>()
  for diet, guests in @by_diet {
    if diet is :needs(menu) and function.find_menu(menu) is none { unmet[menu] = guests }
  }

  unmet
}
