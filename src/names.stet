// The kinds of text that callers may send.

// The name of a wedding, a caterer, a function, a household or a guest, in any script.
pub type Name = Text
  where not it.is_blank() and it.char_count() <= 100, "must be 1 to 100 characters"

const menu_name_letters = ascii_set("abcdefghijklmnopqrstuvwxyz0123456789-")

// A guest's diet is matched to a menu by this name, so "Jain" is refused and can't miss "jain".
pub type MenuName = Text
  where 1 <= it.size <= 40 and it.skip(0, menu_name_letters) == it.size,
    "must be 1 to 40 lower-case letters, digits and hyphens"

// A kind of function, such as "breakfast".
pub type Kind = MenuName
