// The kinds of text that callers may send.

// The name of a wedding, a caterer, a function, a household or a guest, in any script.
pub type Name = Text
  where not it.is_blank() and it.char_count() <= 100, "must be 1 to 100 characters"
