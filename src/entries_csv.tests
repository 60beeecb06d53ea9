import ./sheets { DrawnPractice, Sheet, practice_of, timers_of }
import ./terms { Dollars }

test "the rows read back as the entries that bill something" (sheet: Sheet, drawn: DrawnPractice) {
  entries = billing.bill(practice_of(drawn), timers_of(sheet, drawn.place)).entries
  rows = csv.rows(write(entries), ',')[1..]
  billed = entries.filter(entry => entry.charge.billed.total() > 0)
  expect rows.size == billed.size
  for index, entry in billed {
    task = entry.tally.task
    [date, client, matter, activity, description, minutes, after_hours, fee] =
      rows[index] else panic("a row has eight cells")
    expect date == "{entry.tally.date}"
    expect (client, matter, activity, description)
      == (task.client, task.matter, task.activity.name, task.description)
    expect minutes.to_int() == entry.charge.billed.total()
    expect after_hours.to_int() == entry.charge.billed.after_hours
    expect Dollars.read(fee) == entry.charge.fee
  }

  // The entries that are left out have no fee.
  expect billed.sum(entry => entry.charge.fee) == entries.sum(entry => entry.charge.fee)
}
