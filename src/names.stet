// Says when two clients, matters or descriptions are the same, and how they're ordered.
import text_search
import unicode
import ./timers { Minute, Task }

pub fn is_invisible(c: Char) -> Bool {
  c is '\u{ad}' | '\u{200b}'..='\u{200f}' | '\u{2060}' | '\u{feff}'
}

// True if there's nothing to see or hear. Its key can't tell, since "?" has an empty one too.
pub fn is_blank(name: Str) -> Bool {
  name.chars.all(c => c.is_space() or unicode.is_default_ignorable(c))
}

table straightened(c: Char) -> Char {
  '\u{2018}' or '\u{2019}' => '\''
  '\u{201c}' or '\u{201d}' => '"'
  else                     => c
}

// Turkish pairs I with ı, and İ with i, so all four have to be one letter. In lower case, İ is an i
// with a dot as its accent.
fn without_capitals(name: Str) -> Text {
  lower = unicode.name_key(name)
  if not lower.chars.any(c => c is 'ı' | '\u{307}') { return lower }

  var text = "", is_on_i = false
  for c in unicode.nfd(lower.replace("ı", "i")).chars {
    if unicode.category(c) != :nonspacing_mark { is_on_i = c == 'i' }
    if not (is_on_i and c == '\u{307}') { text.push_char(c) }
  }

  unicode.nfc(text)
}

// Two names have the same key if they differ only by what can't be heard: capitals, extra spaces,
// curly quotes, invisible characters, and the punctuation that ends a phrase.
pub fn key(name: Str) -> Text {
  // Invisible characters go first, since one could part two spaces, or a letter and its accent.
  var visible = ""
  for c in name.chars {
    if c.is_space() {
      if not visible.ends_with(" ") { visible.push(' ') }
    } else if not is_invisible(c) {
      visible.push_char(straightened(c))
    }
  }

  (heard, _) = unicode.split_suffix_where(visible, c => c is '.' | ',' | '?' | '!' | ' ')
  without_capitals(heard)
}

// The order for ties. It ignores capitals, and accents only count between names that are otherwise
// the same.
pub fn place_in_alphabet(name: Str) -> (Text, Text) {
  lower = without_capitals(name)
  (text_search.fold(lower), lower)
}

pub fn alphabetical(task: Task) -> List<(Text, Text)> {
  [task.client, task.matter, task.description].map(name => place_in_alphabet(name))
}

// The order for things to check. Names that differ only by capitals are equal alphabetically, so
// the exact ones come last.
pub fn place_in_list(
  minute: Minute,
  task: Task,
) -> (Minute, List<(Text, Text)>, Int, Text, Text, Text) {
  (minute, alphabetical(task), Int(task.activity), task.client, task.matter, task.description)
}

// Like `alphabetical`, but the same for every spelling of the task's names.
pub fn by_sound(task: Task) -> List<(Text, Text)> {
  [task.client, task.matter, task.description].map(name => {
    heard = key(name)
    (text_search.fold(heard), heard)
  })
}
