// What the tests of several subjects share.

pub table Invisible | text: Str {
  soft_hyphen       | "\u{ad}"
  zero_width        | "\u{200b}"
  left_to_right     | "\u{200e}"
  right_to_left     | "\u{200f}"
  word_joiner       | "\u{2060}"
  byte_order        | "\u{feff}"
}
