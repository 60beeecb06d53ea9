// Lists the characters, apart from white space, for which `is_chosen` is true.
fn characters_where(is_chosen: fn(Char) -> Bool) -> Text {
  var found = ""
  for code in 0..=0xffff {
    if Char.of(u32(code)) is some(c) and not c.is_space() and is_chosen(c) { found.push_char(c) }
  }

  found
}

const invisibles = "\u{ad}\u{200b}\u{200c}\u{200d}\u{200e}\u{200f}\u{2060}\u{feff}"

test "no other character is ignored, or taken for a quote" {
  expect characters_where(c => key("{c}1") == key("1")) == invisibles
  expect characters_where(c => key("1{c}2") == key("12")) == invisibles
  expect characters_where(c => key("1{c}") == key("1")) == "!,.?{invisibles}"
  expect characters_where(c => key("1{c}") == key("1'")) == "'\u{2018}\u{2019}"
  expect characters_where(c => key("1{c}") == key("1\"")) == "\"\u{201c}\u{201d}"
}

test "an invisible character hides no space, accent or ending" {
  expect key("\u{200b} Ren\u{e9} \u{200b} Roy. \u{feff}") == key("rene\u{ad}\u{301} roy")
}

expect key("?") == key("...")
