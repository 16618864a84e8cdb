// The terms agreed with a caterer. They never change, and any number of functions may share them.
import json { Json }
import ./names { MenuName, Name }

pub const max_plates = 100_000

pub type Plates = Int where 0 <= it <= max_plates
pub type Percent = Int where 0 <= it <= 100
pub type Rupees = Decimal(2)
pub type Price = Rupees where 0 <= it <= 1_000_000
pub type Hours = Int where 0 <= it <= 366 * 24

pub data Menu { name: MenuName, price: Price }

// From `hours_before` a function starts, a guarantee may move only by `percent` of what it was
// then, or by `plates` if that's more. A percentage alone would freeze a small menu.
pub data Deadline { hours_before: Hours, percent: Percent, plates: Plates = 0 }

pub type Menus = List<Menu>
  where 1 <= it.size <= 12 and has_distinct_names(it), "must be 1 to 12 menus with different names"

pub type Deadlines = List<Deadline>
  where it.size <= 12 and is_shrinking(it),
    "must be at most 12, each nearer to the meal than the one before and allowing no more"

pub data Contract {
  caterer: Name,
  menus: Menus,
  margin_percent: Percent,  // how much is cooked above a guarantee
  deadlines: Deadlines,
  move_percent: Percent = 0,  // how much of a guarantee may move forward, if it isn't eaten
}

pub Contract is Json

fn has_distinct_names(menus: [Menu]) -> Bool {
  menus.all(menu => menus.count(other => other.name == menu.name) == 1)
}

fn is_shrinking(deadlines: [Deadline]) -> Bool {
  every i in 1..deadlines.size {
    deadlines[i].hours_before < deadlines[i - 1].hours_before
      and deadlines[i].percent <= deadlines[i - 1].percent
      and deadlines[i].plates <= deadlines[i - 1].plates
  }
}
