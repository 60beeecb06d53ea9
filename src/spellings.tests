// Ways to spell a name that can't be heard, and tests that they make no difference.
import ./billing
import ./choices
import ./file_bill
import ./names
import ./narration
import ./phrases { BadLine }
import ./terms_file
import ./timers_file
import ./words

const invisibles: [Char; 8] = [
  '\u{ad}', '\u{200b}', '\u{200c}', '\u{200d}', '\u{200e}', '\u{200f}', '\u{2060}', '\u{feff}',
]

const endings: [Char; 5] = ['.', ',', '?', '!', ' ']

type Variation = capitals | curly_quotes | invisible_character | extra_space | ending

// `which` picks a character, and `at` a place for it.
data Change { variation: Variation, which: u8, at: u8 }

fn respelled(name: Str, changes: [Change]) -> Text {
  var chars = name.char_list()
  for change in changes {
    which = Int(change.which)
    at = Int(change.at) % (chars.size + 1)
    match change.variation {
      :capitals => {
        for edit c in chars[at..] { c = c.upper_ascii() }
      }
      :curly_quotes => {
        for edit c in chars[at..] {
          if c == '\'' {
            c = if which % 2 == 0 { '\u{2018}' } else { '\u{2019}' }
          }

          if c == '"' {
            c = if which % 2 == 0 { '\u{201c}' } else { '\u{201d}' }
          }
        }
      }
      :invisible_character => chars.insert(at, invisibles[which % invisibles.size])
      :extra_space => chars.insert(chars[..at].find_last(' ') else 0, ' ')
      :ending => chars.push(endings[which % endings.size])
    }
  }

  chars.map(c => "{c}").join("")
}

// No two of these are the same name.
const near_misses: List<Text> = [
  "Jo's will",
  "Jos will",
  "Jo\"s will",
  "Jo'swill",
  "Jo's \"will\"",
  "Jo's \"will.\"",
  "Jo's, will",
  "Jo's will:",
  ".Jo's will",
  "1.12",
  "11.2",
  "112",
  "Rene",
  "Rene\u{301}",
]

data Typed { pick: u8, changes: List<Change> }

fn Typed.name(self) -> Text { near_misses[Int(@pick) % near_misses.size] }

// The files keep a spelling as it was typed, but for extra spaces.
fn Typed.kept(self) -> Text { respelled(@name(), @changes).words().list().join(" ") }

fn terms_for(clients: [Text]) -> Text {
  "Time zone: UTC\n" + clients.map(name => "Client: {name}\nRate: 300\n").join("")
}

test "however names are spelled, timers get the terms' client and the first of their spellings" (
  in_terms: List<Change>,
  lines: List<(Typed, Typed, Typed)>,
) {
  practice = terms_file.read(terms_for(near_misses.map(name => respelled(name, in_terms))))
  text = lines.map(line => {
    parts = [line.0, line.1, line.2].map(typed => respelled(typed.name(), typed.changes))
    "9 AM to 10 AM; {parts[0]}; {parts[1]}; work; {parts[2]}\n"
  })

  timers = timers_file.read("Date: 2027-01-04\n{text.join("")}", practice)
  var matters = Map<Text, Text>(), descriptions = Map<Text, Text>()
  for index, (client, matter, description) in lines {
    task = timers[index].task
    expect task.client == Typed { ..client, changes: in_terms }.kept()
    expect task.matter == matters.get_or_insert(matter.name(), matter.kept())
    expect task.description == descriptions.get_or_insert(description.name(), description.kept())
  }
}

test "however it's spelled, a client can't have terms twice" (first: Typed, again: List<Change>) {
  clients = [respelled(first.name(), first.changes), respelled(first.name(), again)]
  expect terms_file.read(terms_for(clients)) fails BadLine {
    number: 4,
    advice: "That client already has terms.",
  }
}

// Each task has a timer from 4 PM, so that they all begin together, and compete for the cap.
const tasks: [(Str, Str); 4] = [
  ("Estate", "Jo's will"),
  ("Estate", "Jo's will two"),
  ("Estate", "Joan"),
  ("Estate tax", "Joan"),
]

data Line {
  length: u8,
  is_call: Bool,
  client: List<Change>,
  matter: List<Change>,
  description: List<Change>,
}

// Returns the minutes and the fee of each task, or none if a tie is announced.
fn billed(lines: [Line], cap: u8) -> Map<Text, Text>? {
  terms = terms_for(["O'Neil"]) + "Daily cap: {cap} minutes\nAfter hours: 200 percent"
  var text = "Date: 2027-01-04\n"
  for index, line in lines {
    parts: List<Text> = [
      "4 PM to {words.clock(16 * 60 + 10 * index + line.length + 1)}",
      respelled("O'Neil", line.client),
      respelled(tasks[index].0, line.matter),
      if line.is_call { "call" } else { "work" },
      respelled(tasks[index].1, line.description),
    ]
    text.add("{parts.join("; ")}\n")
  }

  practice = terms_file.read(terms)
  bill = billing.bill(practice, timers_file.read(text, practice))
  if narration.read_aloud(bill, practice.zone).contains("By alphabetical order") { return none }
  Map.of(bill.entries, entry => {
    task = entry.tally.task
    spans = entry.tally.spans.map(span => (span.start, span.stop))
    (
      "{names.key(task.matter)}; {names.key(task.description)}",
      "{spans} {entry.charge.billed.total()} {entry.charge.fee.text()}",
    )
  })
}

test "spelling changes no minutes or money, unless a tie is announced" (lines: [Line; 4], cap: u8) {
  plain = lines.map(line => Line { ..line, client: [], matter: [], description: [] })
  expect billed(lines, cap) == billed(plain, cap)
}

// Besides those that make no difference to a name, Unicode has others that show nothing.
const unseen: [Char; 6] = [' ', '\u{a0}', '\u{34f}', '\u{2063}', '\u{3164}', '\u{fe0f}']

fn blank_from(picks: [u8]) -> Text {
  chars = invisibles[..] + unseen
  picks.map(pick => "{chars[Int(pick) % chars.size]}").join("")
}

// "?" is a name, and once its punctuation is gone it's as short as a blank one.
const questions = "Date: 2027-01-04\n9 AM to 10 AM; ?; ?; work; ?"

test "a client in the terms can't have a name that shows nothing" (picks: List<u8>) {
  expect terms_file.read(terms_for([blank_from(picks)])) fails BadLine {
    number: 2,
    advice: "A client needs a name, with no semicolon.",
  }
}

test "a timer or a write-down can't have a name that shows nothing" (picks: List<u8>) {
  practice = terms_file.read(terms_for(["?"]))
  var parts: List<Text> = [each("1 PM to 2 PM", "No charge"), "?", "?", "work", "?"]
  expect file_bill.read_bill("{questions}\n{parts.join("; ")}", practice).entries.size == 1

  parts[each(1, 2, 4)] = blank_from(picks)
  expect file_bill.read_bill("{questions}\n{parts.join("; ")}", practice) fails BadLine {
    number: 3,
    ..,
  }
}

test "a name that shows nothing chooses no client" (picks: List<u8>) {
  practice = terms_file.read(terms_for(["?"]))
  expect choices.choose(practice, blank_from(picks), none, none) fails choices.BadChoice { .. }
}
