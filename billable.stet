// Untangles a lawyer's overlapping timers into billable entries, and explains them in sentences.
//
// This is all that other projects can import. The rules and their claims are in src/.
pub module

import time { Date }
import zone { Zone }
import ./src/billing
import ./src/bills
import ./src/calendar
import ./src/choices
import ./src/doubled
import ./src/entries_csv
import ./src/explanations
import ./src/file_bill
import ./src/forgotten
import ./src/instants
import ./src/narration
import ./src/overlaps
import ./src/phrases
import ./src/runs
import ./src/statement
import ./src/tally
import ./src/terms
import ./src/terms_file
import ./src/things_to_check
import ./src/timers
import ./src/timers_file
import ./src/trips
import ./src/write_downs

// The clients' terms.
pub type Practice = terms.Practice
pub type Terms = terms.Terms
pub type Dollars = terms.Dollars
pub type HourlyRate = terms.HourlyRate
pub type Percent = terms.Percent
pub type Increment = terms.Increment
pub type Rounding = terms.Rounding
pub type OfficeHours = terms.OfficeHours
pub type MinuteOfDay = terms.MinuteOfDay

// What she timed.
pub type Timer = timers.Timer
pub type Task = timers.Task
pub type Activity = timers.Activity
pub type Minute = timers.Minute

// What she takes off a fee.
pub type WriteDown = write_downs.WriteDown
pub type Reduction = write_downs.Reduction

// What a bill is made of.
pub type Bill = bills.Bill
pub type Entry = bills.Entry
pub type Charge = terms.Charge
pub type Minutes = terms.Minutes
pub type Tally = tally.Tally
pub type Span = timers.Span
pub type Loss = tally.Loss
pub type Reason = overlaps.Reason
pub type SetAside = forgotten.SetAside
pub type Run = runs.Run
pub type Doubt = forgotten.Doubt
pub type LeftOn = trips.LeftOn
pub type Instant = instants.Instant
pub type Doubled = doubled.Doubled

// Which part of a bill she wants.
pub type Choice = choices.Choice
pub type Period = calendar.Period

// What can go wrong.
pub type UnknownClient = billing.UnknownClient
pub type BadLine = phrases.BadLine
pub type BadChoice = choices.BadChoice
pub type BadWriteDown = write_downs.BadWriteDown
pub type WriteDownProblem = write_downs.Problem

// Returns the minute that a moment falls in, or none outside the years 1 to 9998.
pub fn minute_at(moment: Moment) -> Minute? { timers.minute_at(moment) }

pub fn moment_of(minute: Minute) -> Moment { timers.moment_of(minute) }

// Reads the text of a terms file.
pub fn read_terms(text: Str) -> Practice fails BadLine { terms_file.read(text) }

// Reads the text of a timers file, in the practice's zone. If it may have write-downs, use
// `read_bill`, since this refuses them.
pub fn read_timers(text: Str, practice: Practice) -> List<Timer> fails BadLine {
  timers_file.read(text, practice)
}

// Bills all the timers in the text of a timers file, and applies its write-downs.
pub fn read_bill(text: Str, practice: Practice) -> Bill fails BadLine {
  file_bill.read_bill(text, practice)
}

// Returns the entries, and the timers that she should check. The timers can be in any order.
pub fn bill(practice: Practice, all: [Timer]) -> Bill fails UnknownClient {
  billing.bill(practice, all)
}

// Returns the bill with those entries' fees lowered. An entry can only be written down once.
pub fn write_down(take of: Bill, all: [WriteDown]) -> Bill fails BadWriteDown {
  write_downs.apply(of, all)
}

// Chooses a client, a period or both. Both dates count, and the name matches as in the files.
pub fn choose(
  practice: Practice,
  client: Str? = none,
  from: Date? = none,
  to: Date? = none,
) -> Choice fails BadChoice {
  choices.choose(practice, client, from, to)
}

// Returns the chosen entries, just as they are in the whole bill.
pub fn chosen_entries(of: Bill, choice: Choice) -> List<Entry> { choice.narrow(of.entries) }

// Returns one entry's sentences. They can name other clients, so they aren't for an invoice.
pub fn explain(entry: Entry, local: Zone) -> List<Text> { explanations.explain(entry, local) }

// Returns a paragraph for each guess that she should check before she sends the bill. A choice
// narrows them by its dates alone.
pub fn warnings(of: Bill, local: Zone, choice: Choice = choices.everything) -> List<Text> {
  things_to_check.warnings(of, local, choice.period)
}

// Returns the totals, then the warnings, and then each day's entries.
pub fn read_aloud(of: Bill, local: Zone, choice: Choice = choices.everything) -> Text {
  narration.read_aloud(of, local, choice)
}

// Writes the entries that bill something as CSV. It has no warnings, so give her those as well.
pub fn write_csv(entries: [Entry]) -> Text { entries_csv.write(entries) }

// Writes a statement to send to one client. It has no warnings, so give her those as well.
pub fn write_statement(of: Bill, practice: Practice, client: Str, from: Date, to: Date) -> Text
    fails BadChoice {
  statement.write(of.entries, choices.choose(practice, client, from, to))
}
