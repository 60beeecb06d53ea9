// Lays out the spoken bill. It names every client, so it's for the lawyer's own ears.
import zone { Zone }
import ./bills { Bill, Entry }
import ./choices { Choice }
import ./explanations { explain }
import ./things_to_check { warnings }
import ./words { duration, money }

fn amount(entries: [Entry]) -> Text {
  minutes = entries.sum(entry => entry.charge.billed.total())
  "{money(entries.sum(entry => entry.charge.fee))}, for {duration(minutes)}"
}

fn totals(entries: [Entry]) -> List<Text> {
  if entries.is_empty() { return ["There is nothing to bill."] }
  var lines: List<Text> = ["The total is {amount(entries)}."]
  for client, own in entries.group_by(entry => entry.tally.task.client) {
    lines.push("{client} is billed {amount(own)}.")
  }

  lines
}

fn day_lines(entries: [Entry], local: Zone) -> List<Text> {
  count = entries.size.with_noun("entry", "entries")
  var lines: List<Text> = ["{words.date(entries[0].tally.date)} has {count}."]
  for index, entry in entries {
    lines.push("Entry {index + 1}. {explain(entry, local).join(" ")}")
  }

  lines
}

fn spoken_bill(entries: [Entry], to_check: [Text], local: Zone) -> Text {
  var sections: List<List<Text>> = [totals(entries)]
  if not to_check.is_empty() {
    heading: List<Text> = ["You have {to_check.size.with_noun("thing")} to check."]
    sections.push(heading + to_check)
  }

  for day in entries.chunks_by(entry => entry.tally.date) { sections.push(day_lines(day, local)) }

  sections.map(lines => "{lines.join("\n")}\n").join("\n")
}

// Returns the totals, then anything to check, and then each day. Each entry has one line, so that
// a screen reader's arrow keys go from entry to entry, and a blank line begins each section.
pub fn read_aloud(bill: Bill, local: Zone, choice: Choice = choices.everything) -> Text {
  // These aren't narrowed by client, since correcting another's timer can change this one's bill.
  to_check = warnings(bill, local, choice.period)

  // Narrowing copies the entries, which would slow a whole career's bill by a tenth.
  if choice == choices.everything { return spoken_bill(bill.entries, to_check, local) }
  spoken_bill(choice.narrow(bill.entries), to_check, local)
}
