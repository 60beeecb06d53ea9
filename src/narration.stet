// Explains a bill in short sentences, each of which makes sense when it's heard alone.
//
// An explanation names the other clients who took an entry's minutes, so it's for the lawyer's own
// ears and not for an invoice.
import zone { Zone }
import ./bills { Bill, Entry }
import ./calendar { Period, date_at }
import ./choices { Choice }
import ./doubled { Doubled }
import ./forgotten { SetAside }
import ./instants { Instant }
import ./runs { Run }
import ./tally { Loss, Tally }
import ./terms { Minutes, Terms }
import ./timers { Activity, Span, Task }
import ./trips { LeftOn }
import ./words { duration, money, sentence }

table activity_name(activity: Activity) -> Str {
  :work   => "work"
  :call   => "a call"
  :travel => "travel"
}

fn task_name(task: Task) -> Text {
  "{activity_name(task.activity)} for {task.client} on {task.matter}, {task.description}"
}

fn time_spent(of: Tally, local: Zone) -> Text {
  first = of.spans.first() else return "All of its time went to other tasks."
  total = duration(of.worked.total())
  start = words.time_at(local, first.start)
  stop = words.time_at(local, of.spans[of.spans.size - 1].stop)
  if of.spans.size == 1 { return "You spent {total}, from {start} to {stop}." }
  "You spent {total}, in {of.spans.size} parts between {start} and {stop}."
}

fn time_lost(loss: Loss, minutes: Int) -> Text {
  (length, other) = (duration(minutes), task_name(loss.to))
  sentence(match loss.reason {
    :interrupted => "It gave up {length} to {other}"
    :replaced_travel => "Of the trip, {length} counted instead as {other}"
    :tied => "It lost a tie for {length} to {other}"
  })
}

fn unpaid_time(entry: Entry) -> Text? {
  unpaid = entry.charge.worked.total() - entry.charge.payable
  if unpaid == 0 { return none }
  kind = if entry.tally.task.activity == :travel { "travel" } else { "work after hours" }
  "This client does not pay for {kind}, which leaves out {duration(unpaid)}."
}

fn making_up(entry: Entry) -> Text? {
  if entry.charge.made_up == 0 { return none }
  minimum = duration(try entry.terms.minimum_call)
  "The minimum of {minimum} for each call added {duration(entry.charge.made_up)}."
}

fn rounding(entry: Entry) -> Text? {
  added = entry.charge.rounded - entry.charge.payable - entry.charge.made_up
  if added == 0 { return none }
  effect = if added > 0 { "added" } else { "removed" }
  "Rounding to increments of {duration(entry.terms.increment)} {effect} {duration(added.abs())}."
}

fn capping(entry: Entry) -> Text? {
  removed = entry.charge.rounded - entry.charge.billed.total()
  if removed == 0 { return none }
  "The daily cap of {duration(try entry.terms.daily_cap)} removed {duration(removed)}."
}

pub data SpecialRate { kind: Text, minutes: Int, percent: Int }

// The billed minutes that aren't at the ordinary rate, which a statement mentions too.
pub fn special_rates(billed: Minutes, agreed: Terms) -> List<SpecialRate> {
  [
    SpecialRate {
      kind: "after hours",
      minutes: billed.after_hours,
      percent: agreed.after_hours_percent,
    },
    SpecialRate { kind: "of travel", minutes: billed.travel, percent: agreed.travel_percent },
  ].filter(rate => rate.minutes > 0 and rate.percent != 100)
}

fn write_down(entry: Entry) -> Text? {
  removed = try entry.written_down
  if removed == 0 { return none }
  "You wrote it down by {money(removed)}."
}

// Says what an entry is and what it bills, and then each thing that changed the amount.
pub fn explain(entry: Entry, local: Zone) -> List<Text> {
  billed = entry.charge.billed
  var sentences: List<Text> = [
    sentence("This is {task_name(entry.tally.task)}"),
    if billed.total() == 0 {
      "Nothing is billed."
    } else {
      "It comes to {money(entry.charge.fee)}, for {duration(billed.total())}."
    },
    time_spent(entry.tally, local),
  ]

  for loss, minutes in entry.tally.losses { sentences.push(time_lost(loss, minutes)) }
  for step in [unpaid_time(entry), making_up(entry), rounding(entry), capping(entry)] {
    if step is some(text) { sentences.push(text) }
  }

  for rate in special_rates(billed, entry.terms) {
    sentences.push(
      "It bills {duration(rate.minutes)} {rate.kind} at {rate.percent} percent of your rate."
    )
  }

  if write_down(entry) is some(text) { sentences.push(text) }
  sentences
}

fn set_aside_warning(item: SetAside, local: Zone) -> Text {
  run = item.run
  opening = sentence("A timer was set aside and is not billed. It is {task_name(run.task)}")
  began = "Counting any restarts, it ran from {words.time_and_date_at(local, run.start)}"
  stop = run.stop else return "{opening} {began}, and was never stopped. Give it a stop time."

  ran = "{began}, to {words.time_and_date_at(local, stop)}."
  how = if item.doubt == :overnight { "through the night" } else { "without a break" }
  advice = "Correct it, or mark each of its parts confirmed."
  "{opening} {ran} That is {duration(stop - run.start)} {how}. {advice}"
}

// Each task's real minutes, in order.
fn spans_by_task(entries: [Entry]) -> Map<Task, List<Span>> {
  var found = Map<Task, List<Span>>()
  for entry in entries {
    found.get_or_insert(entry.tally.task, []).extend(entry.tally.spans)
  }

  for _, edit spans in found { spans.sort_by(span => span.start) }
  found
}

// Where a task's timers overlap, the runs keep no trace of which stop was whose. So the minutes
// that a set-aside run shares with another may be honest work, or may have been forgotten twice.
fn overlap_warning(run: Run, counted: Map<Task, List<Span>>, local: Zone) -> Text? {
  spans = try counted.get(run.task)
  later = spans[spans.partition_point(span => span.stop <= run.start)..]
  end = run.stop else (try later.last()).stop
  during = later[..later.partition_point(span => span.start < end)]
  first = max((try during.first()).start, run.start)
  minutes = during.sum(span => min(span.stop, end) - max(span.start, run.start))
  "This task had another timer going too, so {duration(minutes)} of that time still counted, "
    + "starting at {words.time_and_date_at(local, first)}. "
    + "Either timer may have been left running, so check both."
}

fn tie_warning(loser: Tally, winner: Task, minutes: Int) -> Text {
  [
    "On {words.date(loser.date)}, two timers started together and stopped together.",
    sentence("By alphabetical order, {duration(minutes)} went to {task_name(winner)}"),
    sentence("The other timer is {task_name(loser.task)}"),
    "If that is wrong, correct one of them.",
  ].join(" ")
}

fn left_on_warning(item: LeftOn, local: Zone) -> Text {
  [
    "A work timer was already running when a trip began, and may have been left on.",
    sentence("The trip is {task_name(item.trip)}"),
    "It began at {words.time_and_date_at(local, item.start)}.",
    sentence("The timer is {task_name(item.work)}"),
    "If you had stopped working, correct its stop time.",
  ].join(" ")
}

fn instant_warning(instant: Instant, local: Zone) -> Text {
  [
    "A timer started and stopped in the same minute, and is not billed.",
    sentence("It is {task_name(instant.task)}"),
    "It was at {words.time_and_date_at(local, instant.minute)}.",
    "To bill it, give it a later stop time.",
  ].join(" ")
}

fn doubled_warning(item: Doubled, local: Zone) -> Text {
  [
    "A timer began while another for its task was still running, "
      + "so time may have gone to the wrong task.",
    sentence("It is {task_name(item.task)}"),
    "It began at {words.time_and_date_at(local, item.start)}.",
    "Correct the two so that they do not overlap.",
  ].join(" ")
}

// Returns a paragraph for each guess in the period that the lawyer should check before she sends
// the bill. Each is worded from the whole bill, so that it's the same whatever the period.
pub fn warnings(bill: Bill, local: Zone, period: Period = Period {}) -> List<Text> {
  counted = spans_by_task(bill.entries)
  set_aside = bill.set_aside.filter(item => period.meets(item.run.start, item.run.stop, local))
  var found = set_aside.map(item => {
    warning = set_aside_warning(item, local)
    if overlap_warning(item.run, counted, local) is some(more) {
      "{warning} {more}"
    } else {
      warning
    }
  })

  for entry in bill.entries {
    if not period.has(entry.tally.date) { continue }
    for loss, minutes in entry.tally.losses {
      if loss.reason == :tied { found.push(tie_warning(entry.tally, loss.to, minutes)) }
    }
  }

  for item in bill.left_on {
    if period.meets(item.work_span.start, item.work_span.stop, local) {
      found.push(left_on_warning(item, local))
    }
  }

  for instant in bill.instants {
    if period.has(date_at(local, instant.minute)) { found.push(instant_warning(instant, local)) }
  }

  for item in bill.doubled {
    if period.meets(item.span.start, item.span.stop, local) {
      found.push(doubled_warning(item, local))
    }
  }

  found
}

fn amount(entries: [Entry]) -> Text {
  minutes = entries.sum(entry => entry.charge.billed.total())
  "{money(entries.sum(entry => entry.charge.fee))}, for {duration(minutes)}"
}

fn totals(entries: [Entry]) -> List<Text> {
  if entries.is_empty() { return ["There is nothing to bill."] }
  var lines: List<Text> = ["The total is {amount(entries)}."]
  for client, own in entries.group_by(entry => entry.tally.task.client) {
    lines.push("{client} is billed {amount(own)}.")
  }

  lines
}

fn day_lines(entries: [Entry], local: Zone) -> List<Text> {
  count = entries.size.with_noun("entry", "entries")
  var lines: List<Text> = ["{words.date(entries[0].tally.date)} has {count}."]
  for index, entry in entries {
    lines.push("Entry {index + 1}. {explain(entry, local).join(" ")}")
  }

  lines
}

fn spoken_bill(entries: [Entry], to_check: [Text], local: Zone) -> Text {
  var sections: List<List<Text>> = [totals(entries)]
  if not to_check.is_empty() {
    heading: List<Text> = ["You have {to_check.size.with_noun("thing")} to check."]
    sections.push(heading + to_check)
  }

  for day in entries.chunks_by(entry => entry.tally.date) { sections.push(day_lines(day, local)) }

  sections.map(lines => "{lines.join("\n")}\n").join("\n")
}

// Returns the totals, then anything to check, and then each day. Each entry has one line, so that
// a screen reader's arrow keys go from entry to entry, and a blank line begins each section.
pub fn read_aloud(bill: Bill, local: Zone, choice: Choice = choices.everything) -> Text {
  // These aren't narrowed by client, since correcting another's timer can change this one's bill.
  to_check = warnings(bill, local, choice.period)

  // Narrowing copies the entries, which would slow a whole career's bill by a tenth.
  if choice == choices.everything { return spoken_bill(bill.entries, to_check, local) }
  spoken_bill(choice.narrow(bill.entries), to_check, local)
}
