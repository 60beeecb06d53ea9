// Lists the characters, apart from white space, for which `is_chosen` is true.
fn characters_where(is_chosen: fn(Char) -> Bool) -> Text {
  var found = ""
  for code in 0..=0xffff {
    if Char.of(u32(code)) is some(c) and not c.is_space() and is_chosen(c) { found.push_char(c) }
  }

  found
}

const invisibles = "\u{ad}\u{200b}\u{200c}\u{200d}\u{200e}\u{200f}\u{2060}\u{feff}"

test "no other character is ignored, or taken for a quote" {
  expect characters_where(c => key("{c}1") == key("1")) == invisibles
  expect characters_where(c => key("1{c}2") == key("12")) == invisibles
  expect characters_where(c => key("1{c}") == key("1")) == "!,.?{invisibles}"
  expect characters_where(c => key("1{c}") == key("1'")) == "'\u{2018}\u{2019}"
  expect characters_where(c => key("1{c}") == key("1\"")) == "\"\u{201c}\u{201d}"
}

test "an invisible character hides no space, accent or ending" {
  expect key("\u{200b} Ren\u{e9} \u{200b} Roy. \u{feff}") == key("rene\u{ad}\u{301} roy")
}

expect key("?") == key("...")

// Each way to put a name in capitals or take it out of them, by Unicode's rules and by Turkish
// ones.
fn in_other_cases(name: Str) -> List<Text> {
  [
    unicode.upper(name),
    unicode.lower(name),
    unicode.upper(name.replace("i", "İ")),
    unicode.lower(name.replace("I", "ı").replace("İ", "i")),
  ]
}

test "no letter's case changes which name it is, or its place in the alphabet" {
  accent = each("", "\u{301}", "\u{307}", "\u{323}")
  for code in 0..=0x1ffff {
    c = Char.of(u32(code)) else continue
    if not (unicode.is_upper(c) or unicode.is_lower(c)) { continue }
    name = unicode.nfd("{c}{accent}")
    var others = in_other_cases(name)

    // In capitals, the iota under ᾳ is a letter of its own, and would take an accent that follows.
    if accent == "" or not name.contains("\u{345}") {
      others.append(in_other_cases(unicode.nfc(name)))
    }

    for other in others {
      expect (name, key(other)) == (name, key(name))
      expect (name, place_in_alphabet(other)) == (name, place_in_alphabet(name))
    }
  }
}

test "only those four letters are taken for i, and a dot on any other letter counts" {
  expect characters_where(c => key("{c}") == key("i")) == "Iiİı"
  expect key(each("iż", "İz\u{307}")) != key("iz")
  expect key(each("í", "ı\u{301}", "İ\u{323}")) != key("i")
}
