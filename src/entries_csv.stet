// Writes the entries for a billing system. Unlike an explanation, a row names no other client.
import csv
import ./bills { Entry }
import ./choices { Choice }

const columns: List<Text> = [
  "date",
  "client",
  "matter",
  "activity",
  "description",
  "billed minutes",
  "after-hours minutes",
  "fee",
]

fn is_sign(c: Char) -> Bool { c is '=' | '@' | '+' | '-' | '＝' | '＠' | '＋' | '－' }

// A spreadsheet that isn't set to split at commas may begin a cell after one of these, even between
// quotation marks. Only a caller of the library can put one in a name.
fn is_break(c: Char) -> Bool { c is ';' | '\t' | '\r' | '\n' }

// A writer for people knows which names that begin with a sign are only numbers, such as -5%.
fn begins_formula(name: Str) -> Bool {
  first = name.chars.first() else return false
  if not (is_sign(first) or is_break(first)) { return false }
  var trial = csv.Writer.for_people(',')
  trial.write_cell(name)
  trial.take_text().trim_prefix("\"").starts_with("'")
}

// Puts an apostrophe wherever a formula could begin, and nowhere else. A writer for people would
// also double a name's own, as in '456 patent, which a billing system doesn't undo.
fn guarded(name: Str) -> Text {
  var cell = if begins_formula(name) { "'" } else { "" }, is_after_break = false
  for c in name.chars {
    if is_after_break and is_sign(c) { cell.push('\'') }
    cell.push_char(c)

    // A spreadsheet that begins a cell after the break takes quotation marks there for the cell's
    // own, and drops them. So a sign that follows them would still begin a formula.
    is_after_break = is_break(c) or (is_after_break and c == '"')
  }

  cell
}

// Entries that bill nothing, or aren't chosen, are left out.
pub fn write(entries: [Entry], choice: Choice = choices.everything) -> Text {
  var writer = csv.Writer.for_programs(',')
  writer.write_row(columns)
  for entry in entries {
    (task, billed) = (entry.tally.task, entry.charge.billed)
    if billed.total() == 0 or not choice.has(entry) { continue }
    writer.write_row([
      "{entry.tally.date}",
      guarded(task.client),
      guarded(task.matter),
      task.activity.name,
      guarded(task.description),
      "{billed.total()}",
      "{billed.after_hours}",
      entry.charge.fee.text(),
    ])
  }

  writer.take_text()
}
