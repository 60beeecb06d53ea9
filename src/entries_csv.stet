// Writes the entries for a billing system. Unlike an explanation, a row names no other client.
import csv
import ./billing { Entry }
import ./choices { Choice }

const columns: List<Text> = [
  "date",
  "client",
  "matter",
  "activity",
  "description",
  "billed minutes",
  "after-hours minutes",
  "fee",
]

// Entries that bill nothing, or aren't chosen, are left out.
pub fn write(entries: [Entry], choice: Choice = choices.everything) -> Text {
  var writer = csv.Writer.for_people(',')
  writer.write_row(columns)
  for entry in entries {
    (task, billed) = (entry.tally.task, entry.charge.billed)
    if billed.total() == 0 or not choice.has(entry) { continue }
    writer.write_row([
      "{entry.tally.date}",
      task.client,
      task.matter,
      task.activity.name,
      task.description,
      "{billed.total()}",
      "{billed.after_hours}",
      entry.charge.fee.text(),
    ])
  }

  writer.take_text()
}
