// The kinds of text that people enter.
import unicode

// Names are compared to catch a second entry of the same thing, so they can't hide spaces.
pub type Name = Text
  where 1 <= it.char_count() <= 200 and it == unicode.trim(it),
    "must have 1 to 200 characters, with no space at either end"

pub type Description = Text where 1 <= it.char_count() <= 500

// What a contract's documents call a line, such as "203.01".
pub type Code = Text
  where 1 <= it.char_count() <= 40 and it == unicode.trim(it),
    "must have 1 to 40 characters, with no space at either end"
