// Reads timers, from lines such as "9 AM to 10:30 AM; Acme; Merger; work; drafting", each of which
// comes after a line such as "Date: 2027-01-04". So does a write-down, such as
// "Write down 50 dollars; Acme; Merger; work; drafting".
import time { Date }
import zone { Zone }
import ./client_names
import ./clock_times { read_date, read_times }
import ./names
import ./phrases { BadLine, refuse }
import ./terms { Practice }
import ./timers { Activity, Task, Timer }
import ./write_downs { Reduction, WriteDown }

// The five parts of a timer or a write-down. It opens with its times or its amount.
data Parts { opening: Str, client: Str, matter: Str, activity: Str, description: Str }

fn split_line(line: Str) -> List<Str> { line.split(';').map(part => part.trim()) }

fn five_parts(all: [Str]) -> Parts? {
  [opening, client, matter, activity, description] = all else return none
  Parts { opening, client, matter, activity, description }
}

// `kind` is "timer" or "write-down".
fn check_name(name: Str, kind: Str) {
  if names.is_blank(name) {
    fail refuse("A {kind} needs both a matter and a description.")
  }
}

// The client is spelled as in the terms, and the matter and the description as they were typed.
fn Parts.task(self, clients: client_names.Index, kind: Str) -> Task {
  client = clients.find(@client)
  check_name(@matter, kind)
  activity = Activity.from_name(@activity.lower_ascii())
    else fail refuse("The activity can be work, call or travel.")
  check_name(@description, kind)
  Task { client, matter: @matter, activity, description: @description }
}

fn is_write_down(line: Str) -> Bool {
  ["write down", "no charge"].any(
    opening => line.first_bytes(opening.size).equals_no_case_ascii(opening)
  )
}

// Reads "write down 50 dollars", or "no charge" as no amount, in lower case.
fn read_amount(text: Str) -> Reduction? {
  if text == "no charge" { return none }
  amount = phrases.money(text.trim_prefix("write down "))
    else fail refuse("Begin like Write down 12.50 dollars, with no commas, or with just No charge.")
  Reduction.of(amount) else fail refuse("The amount to write down has to be above zero.")
}

// Names that sound alike all get the first one's spelling.
type Spellings = Map<Text, Text>

fn settle_spelling(edit name: Text, edit known: Spellings) {
  usual = known.get_or_insert(names.key(name), name)
  if usual != name { name = usual }
}

// Its matter and description are as they were typed, since the timer that spells them may be later.
data WriteDownLine { number: Int, typed: WriteDown }

type Reader {
  clients: client_names.Index,
  matters: Spellings = Map(),
  descriptions: Spellings = Map(),
  date: Date? = none,
  timers: List<Timer> = [],
  write_downs: List<WriteDownLine> = [],
  bad_write_down: BadLine? = none,  // The first that couldn't be read. Later ones are skipped.
}

fn Reader.new(practice: Practice) -> Reader { Reader { clients: client_names.Index(practice) } }

fn Reader.add_timer(edit self, line: Str, local: Zone) {
  date = @date else fail refuse("Before the first timer, put a line like Date: 2027-01-04.")
  var all = split_line(line)
  is_confirmed = all.size == 6 and all[5].equals_no_case_ascii("confirmed")
  if is_confirmed { all.truncate(5) }
  parts = five_parts(all) else fail refuse(
    "A timer has five parts, with semicolons between them: times, client, matter, activity and "
      + "description. The word confirmed can be a sixth."
  )

  (start, stop) = read_times(parts.opening.lower_ascii(), date, local)
  var task = parts.task(@clients, "timer")
  settle_spelling(edit task.matter, edit @matters)
  settle_spelling(edit task.description, edit @descriptions)
  @timers.push(Timer { task, start, stop, is_confirmed })
}

fn Reader.add_date_or_timer(edit self, line: Str, local: Zone) {
  (label, value) = line.cut(':')
  if label.trim().equals_no_case_ascii("date") and value is some(text) {
    @date = read_date(text)
  } else {
    @add_timer(line, local)
  }
}

fn Reader.read_write_down(self, line: Str) -> WriteDown {
  date = @date else fail refuse("Above a write-down, put its date, like Date: 2027-01-04.")
  all = split_line(line)
  parts = five_parts(all) else fail refuse(
    "A write-down has five parts, with semicolons between them: the amount or No charge, client, "
      + "matter, activity and description."
  )

  // Unlike a timer's, a write-down's missing name is reported before its other mistakes.
  for name in [parts.matter, parts.description] { check_name(name, "write-down") }
  amount = read_amount(parts.opening.lower_ascii())
  WriteDown { date, amount, task: parts.task(@clients, "write-down") }
}

fn Reader.add_write_down(edit self, number: Int, line: Str) {
  if @bad_write_down is not none { return }
  typed = @read_write_down(line) catch mistake {
    @bad_write_down = BadLine { number, advice: mistake.advice }
    return
  }

  @write_downs.push(WriteDownLine { number, typed })
}

// A name that no timer has is left as it is, and matches no entry.
fn Reader.respelled(self, typed: WriteDown) -> WriteDown {
  task = Task {
    ..typed.task,
    matter: @matters.get(names.key(typed.task.matter)) else typed.task.matter,
    description: @descriptions.get(names.key(typed.task.description)) else typed.task.description,
  }

  WriteDown { ..typed, task }
}

// Times are in the practice's zone, and every timer has to be for one of its clients. A write-down
// is refused, since the timers alone would bill what she meant to take off.
pub fn read(text: Str, practice: Practice) -> List<Timer> {
  var reader = Reader(practice)
  phrases.each_line(text, (_, line) => {
    if is_write_down(line) {
      fail refuse("Only timers can be read here, and not a write-down.")
    }

    reader.add_date_or_timer(line, practice.zone)
  })

  reader.timers
}

// A timers file, as far as it could be read. The write-downs are those above the unreadable line,
// and their names are spelled as the timers' are.
pub data Contents {
  timers: List<Timer> = [],
  write_downs: List<WriteDown> = [],
  line_numbers: List<Int> = [],  // The line that each write-down is on.
  unreadable: BadLine? = none,   // The first line that couldn't be read.
}

// It reads on past a bad write-down, since the timers below are needed to check those above. After
// any other mistake a timer may be missing, so it returns nothing to bill or to check.
pub fn read_with_write_downs(text: Str, practice: Practice) -> Contents {
  var reader = Reader(practice)
  phrases.each_line(text, (number, line) => {
    if is_write_down(line) {
      reader.add_write_down(number, line)
    } else {
      reader.add_date_or_timer(line, practice.zone)
    }
  }) catch mistake {
    return Contents { unreadable: reader.bad_write_down else mistake }
  }

  respelled = reader.write_downs.map(line => reader.respelled(line.typed))
  Contents {
    timers: reader.timers,
    write_downs: respelled,
    line_numbers: reader.write_downs.map(line => line.number),
    unreadable: reader.bad_write_down,
  }
}
