// Reads timers, from lines such as "9 AM to 10:30 AM; Acme; Merger; work; drafting", each of which
// comes after a line such as "Date: 2027-01-04". So does a write-down, such as
// "Write down 50 dollars; Acme; Merger; work; drafting".
import time { Date }
import zone { LocalTime, Zone }
import ./billing
import ./bills { Bill }
import ./names
import ./phrases { BadLine, refuse }
import ./terms { MinuteOfDay, Practice, minutes_in_day }
import ./timers { Activity, Minute, Task, Timer, minute_at }
import ./words
import ./write_downs { Problem, Reduction, WriteDown }

const out_of_range = "Only the years 1 to 9998 can be billed."

fn read_date(text: Str) -> Date {
  Date.parse(text.trim()) else fail refuse("Write a date like 2027-01-04, with the year first.")
}

// Which of two minutes is meant, on the night when the clocks go back.
type Occurrence = first | second

fn split_occurrence(text: Str) -> (Occurrence?, Str) {
  bare = text.trim_prefix("the ")
  for which in Occurrence.all {
    if bare.strip_prefix("{which.name} ") is some(rest) { return (which, rest) }
  }

  (none, text)
}

fn real_minute(local: Zone, date: Date, clock: MinuteOfDay, which: Occurrence?) -> Minute {
  midnight = LocalTime { date, time: time.time_of_day(Moment.epoch()) }
  wall = midnight.plus(1m * clock) else fail refuse(out_of_range)
  shown = words.clock(clock)
  moment = match (local.to_moment(wall), which) {
    (:unique(only), none) => only
    (:unique(_), some(_)) =>
      fail refuse("{shown} happens only once that day. Leave out first or second.")
    (:ambiguous(earlier, _), some(:first)) => earlier
    (:ambiguous(_, later), some(:second)) => later
    (:ambiguous(_, _), none) => {
      fail refuse(
        "The clocks went back that night. Write the first {shown}, or the second {shown}."
      )
    }
    (:skipped(_, _), _) => fail refuse("The clocks went forward that night, and skipped {shown}.")
  }

  // Some zones were once a fraction of a minute off UTC. Rounding up gives back the time as typed.
  minute_at(moment + 59s) else fail refuse(out_of_range)
}

// Reads "9 am to 5 pm", "11 pm to 1 am on 2027-01-05" or "4 pm onward", in lower case.
fn read_times(text: Str, date: Date, local: Zone) -> (Minute, Minute?) {
  if text.strip_suffix(" onward") is some(from) {
    (which, clock) = split_occurrence(from)
    return (real_minute(local, date, phrases.time_of_day(clock), which), none)
  }

  [from, to] = text.split_text(" to ")
    else fail refuse("Begin with the times, like 9 AM to 10:30 AM, or 9 AM onward.")
  (until, stop_date) = to.cut_text(" on ")
  (start_which, start_text) = split_occurrence(from)
  (stop_which, stop_text) = split_occurrence(until)
  (start_clock, stop_clock) = phrases.two_times(start_text, stop_text)
  start = real_minute(local, date, start_clock, start_which)
  stop = if stop_date is some(given) {
    real_minute(local, read_date(given), stop_clock, stop_which)
  } else if start_clock == 0 and stop_clock == 0 and stop_which is none {
    fail refuse(
      "That could be a whole day, or no time. Add the stop's date, like midnight on 2027-01-05."
    )
  } else {
    // A stop at midnight is at the end of the day, unless the clocks went back to its start.
    is_day_end = stop_clock == 0 and start_clock > 0
    real_minute(local, date, if is_day_end { minutes_in_day } else { stop_clock }, stop_which)
  }

  if stop < start {
    fail refuse(
      "It stops before it starts. For a later day, write like 11 PM to 1 AM on 2027-01-05."
    )
  }

  (start, stop)
}

fn read_activity(text: Str) -> Activity {
  Activity.from_name(text.lower_ascii())
    else fail refuse("The activity can be work, call or travel.")
}

fn is_write_down(line: Str) -> Bool {
  ["write down", "no charge"].any(
    opening => line.first_bytes(opening.size).equals_no_case_ascii(opening)
  )
}

// Reads "write down 50 dollars", or "no charge" as no amount, in lower case.
fn read_amount(text: Str) -> Reduction? {
  if text == "no charge" { return none }
  amount = phrases.money(text.trim_prefix("write down "))
    else fail refuse("Begin like Write down 12.50 dollars, with no commas, or with just No charge.")
  Reduction.of(amount) else fail refuse("The amount to write down has to be above zero.")
}

// Names that sound alike all get the first one's spelling.
type Spellings = Map<Text, Text>

fn usual_spelling(edit known: Spellings, name: Str) -> Text {
  if names.is_blank(name) {
    fail refuse("A timer needs both a matter and a description.")
  }

  known.get_or_insert(names.key(name), name)
}

// Its matter and description are as they were typed, since the timer that spells them may be later.
data WriteDownLine { number: Int, typed: WriteDown }

type Reader {
  clients: Map<Text, List<Text>>,  // A caller's practice may have several that sound alike.
  matters: Spellings = Map(),
  descriptions: Spellings = Map(),
  date: Date? = none,
  timers: List<Timer> = [],
  write_downs: List<WriteDownLine> = [],

  // The first write-down that couldn't be read. The timers below it are still needed, to tell
  // whether one above it is wrong too.
  unreadable: BadLine? = none,
}

fn Reader.client_named(self, name: Str) -> Text {
  if names.is_blank(name) or @clients.get(names.key(name)) is not some(alike) {
    fail refuse(words.sentence("The terms have no client named {name}"))
  }

  [only] =
    alike else fail refuse(words.sentence("The terms have more than one client named {name}"))
  only
}

fn Reader.read_write_down(self, line: Str) -> WriteDown {
  date = @date else fail refuse("Above a write-down, put its date, like Date: 2027-01-04.")
  [amount, client, matter, activity, description] = line.split(';').map(part => part.trim())
    else fail refuse(
      "A write-down has five parts, with semicolons between them: the amount or No charge, client, "
        + "matter, activity and description."
    )
  if names.is_blank(matter) or names.is_blank(description) {
    fail refuse("A write-down needs both a matter and a description.")
  }

  WriteDown {
    date,
    amount: read_amount(amount.lower_ascii()),
    task: Task {
      client: @client_named(client),
      matter,
      activity: read_activity(activity),
      description,
    },
  }
}

fn Reader.add_write_down(edit self, number: Int, line: Str) {
  if @unreadable is not none { return }
  typed = @read_write_down(line) catch mistake {
    @unreadable = BadLine { number, advice: mistake.advice }
    return
  }

  @write_downs.push(WriteDownLine { number, typed })
}

// A name that no timer has is left as it is, and matches no entry.
fn Reader.respelled(self, typed: WriteDown) -> WriteDown {
  task = Task {
    ..typed.task,
    matter: @matters.get(names.key(typed.task.matter)) else typed.task.matter,
    description: @descriptions.get(names.key(typed.task.description)) else typed.task.description,
  }

  WriteDown { ..typed, task }
}

fn Reader.add_line(edit self, line: Str, local: Zone) {
  (label, value) = line.cut(':')
  if label.trim().equals_no_case_ascii("date") and value is some(text) {
    @date = read_date(text)
    return
  }

  date = @date else fail refuse("Before the first timer, put a line like Date: 2027-01-04.")
  var parts = line.split(';').map(part => part.trim())
  is_confirmed = parts.size == 6 and parts[5].equals_no_case_ascii("confirmed")
  if is_confirmed { parts.truncate(5) }
  [times, client, matter, activity, description] = parts else fail refuse(
    "A timer has five parts, with semicolons between them: times, client, matter, activity and "
      + "description. The word confirmed can be a sixth."
  )

  (start, stop) = read_times(times.lower_ascii(), date, local)
  task = Task {
    client: @client_named(client),
    matter: usual_spelling(edit @matters, matter),
    activity: read_activity(activity),
    description: usual_spelling(edit @descriptions, description),
  }

  @timers.push(Timer { task, start, stop, is_confirmed })
}

fn Reader.new(practice: Practice) -> Reader {
  Reader { clients: practice.clients.keys().group_by(name => names.key(name)) }
}

// Times are in the practice's zone, and every timer has to be for one of its clients. A write-down
// is refused, since the timers alone would bill what she meant to take off.
pub fn read(text: Str, practice: Practice) -> List<Timer> {
  var reader = Reader(practice)
  phrases.each_line(text, (_, line) => {
    if is_write_down(line) {
      fail refuse("Only timers can be read here, and not a write-down.")
    }

    reader.add_line(line, practice.zone)
  })

  reader.timers
}

fn advice_for(problem: Problem, date: Date) -> Text {
  match problem {
    :no_such_entry => "{words.date(date)} has no entry for that task. Check the date and the names."
    :already_written_down => "That entry already has a write-down or No charge line. Keep only one."
    :above_fee(fee) => "That is more than the entry's fee, which is {words.money(fee)}."
  }
}

// Bills all of the file's timers, and then applies its write-downs.
pub fn read_bill(text: Str, practice: Practice) -> Bill {
  var reader = Reader(practice)
  phrases.each_line(text, (number, line) => {
    if is_write_down(line) {
      reader.add_write_down(number, line)
    } else {
      reader.add_line(line, practice.zone)
    }
  }) catch mistake {
    fail reader.unreadable else mistake
  }

  full = billing.bill(practice, reader.timers) catch _ {
    panic("the reader refuses an unknown client")
  }

  lowered = write_downs.apply(
    full,
    reader.write_downs.map(line => reader.respelled(line.typed)),
  ) catch bad {
    line = reader.write_downs[bad.index]
    fail BadLine { number: line.number, advice: advice_for(bad.problem, line.typed.date) }
  }

  if reader.unreadable is some(mistake) { fail mistake }
  lowered
}
