// A household is a party of guests who travel together and share a card.
import json { Json }
import ./names { MenuName, Name }

pub const max_guests = 30

// Only a need has a plate set aside for it.
pub type Diet = anything | prefers(MenuName) | needs(MenuName)
pub Diet is Json

pub data Guest { name: Name, diet: Diet, is_coming: Bool }

// A guest is known by their place in `guests`, so none is ever removed. One who drops out is marked
// as not coming.
pub data Household {
  name: Name,
  arrives: Moment,
  leaves: Moment,
  skips: List<Text>,  // the ids of functions that they won't attend
  guests: List<Guest>,
} where arrives < leaves and guests.size <= max_guests

// Callers number a household's guests from 1. Returns that guest's place in `guests`.
pub fn Household.find_guest(self, number: Int) -> Size? {
  if 1 <= number <= @guests.size { number - 1 } else { none }
}

// The places of the guests who are coming.
pub fn Household.coming(self) -> List<Size> {
  List.filled_by(@guests.size, at => Size(at)).filter(at => @guests[at].is_coming)
}
