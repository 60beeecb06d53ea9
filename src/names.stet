// Says when two clients, matters or descriptions are the same, and how they're ordered.
import text_search
import unicode
import ./timers { Minute, Task }

// The invisible characters that make no difference to a name. They're just those that README.md
// lists, since ignoring another would join names that are billed apart.
pub fn is_ignored(c: Char) -> Bool {
  c is '\u{ad}' | '\u{200b}'..='\u{200f}' | '\u{2060}' | '\u{feff}'
}

// True if there's nothing to see or hear. Its key can't tell, since "?" has an empty one too. This
// only refuses a name and never joins two, so unlike `is_ignored` it takes in every character that
// shows nothing.
pub fn is_blank(name: Str) -> Bool {
  name.chars.all(c => c.is_space() or unicode.is_default_ignorable(c))
}

table straightened(c: Char) -> Char {
  '\u{2018}' or '\u{2019}' => '\''
  '\u{201c}' or '\u{201d}' => '"'
  else                     => c
}

// Turkish pairs I with ı, and İ with i, so all four have to be one letter. In lower case, İ is an i
// with a dot as its accent.
fn without_capitals(name: Str) -> Text {
  lower = unicode.name_key(name)
  if not lower.chars.any(c => c is 'ı' | '\u{307}') { return lower }

  var text = "", is_on_i = false
  for c in unicode.nfd(lower.replace("ı", "i")).chars {
    if unicode.category(c) != :nonspacing_mark { is_on_i = c == 'i' }
    if not (is_on_i and c == '\u{307}') { text.push_char(c) }
  }

  unicode.nfc(text)
}

// Two names have the same key if they differ only by what can't be heard: capitals, extra spaces,
// curly quotes, invisible characters, and the punctuation that ends a phrase.
pub fn key(name: Str) -> Text {
  // Invisible characters go first, since one could part two spaces, or a letter and its accent.
  var visible = ""
  for c in name.chars {
    if c.is_space() {
      if not visible.ends_with(" ") { visible.push(' ') }
    } else if not is_ignored(c) {
      visible.push_char(straightened(c))
    }
  }

  (heard, _) = unicode.split_suffix_where(visible, c => c is '.' | ',' | '?' | '!' | ' ')
  without_capitals(heard)
}

// A name's place in the alphabet. Accents only count between names that are otherwise the same.
pub type PlaceInAlphabet = (Text, Text)

fn place_of_lowered(take lower: Text) -> PlaceInAlphabet { (text_search.fold(lower), lower) }

pub fn place_in_alphabet(name: Str) -> PlaceInAlphabet { place_of_lowered(without_capitals(name)) }

// Tasks have three orders. Each goes by client, matter and description, and they differ in how much
// of a name's spelling counts:
//
// - `by_sound` counts none of it. It decides which entry a cap cuts, and nothing announces that, so
//   spelling mustn't change it.
// - `alphabetical` counts all but capitals. It settles ties, which are announced as going by
//   alphabetical order, so it has to agree with the names as they're spelled. Trips are listed in
//   it too.
// - `place_in_list` is alphabetical too, but no two tasks share a place. So a list of things to
//   check comes out the same however the timers were ordered or restarted.

pub fn by_sound(task: Task) -> List<PlaceInAlphabet> {
  [task.client, task.matter, task.description].map(name => place_of_lowered(key(name)))
}

pub fn alphabetical(task: Task) -> List<PlaceInAlphabet> {
  [task.client, task.matter, task.description].map(name => place_in_alphabet(name))
}

// These are compared field by field. The exact names are last, to part those that differ only by
// capitals.
pub data PlaceInList {
  minute: Minute,
  in_alphabet: List<PlaceInAlphabet>,
  activity: Int,
  client: Text,
  matter: Text,
  description: Text,
}

PlaceInList is Ordered

pub fn place_in_list(minute: Minute, task: Task) -> PlaceInList {
  PlaceInList {
    minute,
    in_alphabet: alphabetical(task),
    activity: Int(task.activity),
    client: task.client,
    matter: task.matter,
    description: task.description,
  }
}
