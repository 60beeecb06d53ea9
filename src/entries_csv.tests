import ./billing
import ./samples { at, timer, with_clients }
import ./sheets { DrawnPractice, Sheet, practice_of, timers_of }
import ./terms { Dollars }
import ./timers { Task }

test "the rows read back as the entries that bill something" (sheet: Sheet, drawn: DrawnPractice) {
  entries = billing.bill(practice_of(drawn), timers_of(sheet, drawn.place)).entries
  rows = csv.rows(write(entries), ',')[1..]
  billed = entries.filter(entry => entry.charge.billed.total() > 0)
  expect rows.size == billed.size
  for index, entry in billed {
    task = entry.tally.task
    [date, client, matter, activity, description, minutes, after_hours, fee] =
      rows[index] else panic("a row has eight cells")
    expect date == "{entry.tally.date}"
    expect (client, matter, activity, description)
      == (task.client, task.matter, task.activity.name, task.description)
    expect minutes.to_int() == entry.charge.billed.total()
    expect after_hours.to_int() == entry.charge.billed.after_hours
    expect Dollars.read(fee) == entry.charge.fee
  }

  // The entries that are left out have no fee.
  expect billed.sum(entry => entry.charge.fee) == entries.sum(entry => entry.charge.fee)
}

// The CSV of an entry that has this as its client, its matter and its description.
fn written_with(name: Str) -> Text {
  task = Task { client: name, matter: name, activity: :work, description: name }
  write(billing.bill(with_clients([name]), [timer(task, at(9), at(10))]).entries)
}

fn cells_for(name: Str) -> List<Text> {
  row = csv.rows(written_with(name), ',')[1]
  [row[1], row[2], row[4]]
}

const signs: List<Text> = ["=", "@", "+", "-", "＝", "＠", "＋", "－"]

// The files can't give a name any of these, but a caller of the library can.
const breaks: List<Text> = [";", "\t", "\r", "\n"]

const others: List<Text> = ["'", "'", "\"", ",", " ", "456", "patent", "true", "é"]

type Picks = List<u8> where it.size <= 5

fn name_from(picks: Picks, pieces: [Text]) -> Text {
  picks.map(pick => pieces[Int(pick) % pieces.size]).join("")
}

fn begins_with_sign(text: Str) -> Bool { signs.any(sign => text.starts_with(sign)) }

test "a name that doesn't begin with a sign is read back just as it's spelled" (picks: Picks) {
  name = each(others) + name_from(picks, signs + others)
  expect cells_for(name) == [name, name, name]
}

test "a name that begins with a sign gains one apostrophe, unless it's a number" (picks: Picks) {
  name = "{each(signs)}{name_from(picks, signs + others)}x"
  expect cells_for(name) == ["'{name}", "'{name}", "'{name}"]
}

test "a number with a sign is read back just as it's spelled" {
  name: Text = each("-1", "-1.5", "-5%", "-1,5", "+1 555 1234")
  expect cells_for(name) == [name, name, name]
}

test "no cell can run as a formula, even in a spreadsheet that doesn't split at commas" (
  picks: Picks,
) {
  name = "{name_from(picks, signs + breaks + others)}{each(signs)}sum(1)"
  for cell in cells_for(name) {
    expect not begins_with_sign(cell) and not breaks[1..].any(blank => cell.starts_with(blank))
    expect cell.replace("'", "") == name.replace("'", "")
  }

  for separator in breaks {
    for cell in written_with(name).split_text(separator) {
      expect not begins_with_sign(cell.trim_chars("\""))
    }
  }
}
