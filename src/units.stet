// The kinds of value that the whole service shares, and the ranges that a request has to keep to.

pub type Name = Text
  where not it.is_blank() and it.char_count() <= 100, "must have 1 to 100 characters"
