// Words a warning for each guess that the lawyer should check before she sends the bill.
import zone { Zone }
import ./bills { Bill, Entry }
import ./calendar { Period, date_at }
import ./doubled { Doubled }
import ./forgotten { SetAside }
import ./instants { Instant }
import ./runs { Run }
import ./tally { Tally }
import ./timers { Span, Task }
import ./trips { LeftOn }
import ./words { duration, sentence, task_name }

// Minutes that alphabetical order gave to another task.
data Tie { loser: read Tally, winner: read Task, minutes: Int }

type Thing =
  | set_aside(read SetAside)
  | tie(Tie)
  | left_on(read LeftOn)
  | instant(read Instant)
  | doubled(read Doubled)

// Returns a paragraph for each guess in the period. Each is worded from the whole bill, so that
// it's the same whatever the period.
pub fn warnings(bill: Bill, local: Zone, period: Period = Period {}) -> List<Text> {
  counted = counted_minutes(bill.entries)
  var things = in_order(bill)
  things.retain(thing => thing.is_in(period, local))
  things.map(thing => thing.warning(counted, local))
}

// Each kind keeps the order that it has in the bill.
fn in_order(bill: Bill) -> List<Thing> {
  var all = List<Thing>()
  for item in bill.set_aside { all.push(:set_aside(item)) }
  for entry in bill.entries {
    for loss, minutes in entry.tally.losses {
      if loss.reason == :tied {
        all.push(:tie(Tie { loser: entry.tally, winner: loss.to, minutes }))
      }
    }
  }

  for item in bill.left_on { all.push(:left_on(item)) }
  for item in bill.instants { all.push(:instant(item)) }
  for item in bill.doubled { all.push(:doubled(item)) }
  all
}

fn Thing.is_in(self, period: Period, local: Zone) -> Bool {
  match self {
    :set_aside(item) => period.meets(item.run.start, item.run.stop, local)
    :tie(item) => period.has(item.loser.date)
    :left_on(item) => period.meets(item.work_span.start, item.work_span.stop, local)
    :instant(item) => period.has(date_at(local, item.minute))
    :doubled(item) => period.meets(item.span.start, item.span.stop, local)
  }
}

fn Thing.warning(self, counted: Counted, local: Zone) -> Text {
  match self {
    :set_aside(item) => set_aside_warning(item, counted, local)
    :tie(item) => tie_warning(item)
    :left_on(item) => left_on_warning(item, local)
    :instant(item) => instant_warning(item, local)
    :doubled(item) => doubled_warning(item, local)
  }
}

fn set_aside_warning(item: SetAside, counted: Counted, local: Zone) -> Text {
  opening = sentence("A timer was set aside and is not billed. It is {task_name(item.run.task)}")
  warning = "{opening} {how_it_ran(item, local)}"
  if still_counted(item.run, counted, local) is some(more) { "{warning} {more}" } else { warning }
}

fn how_it_ran(item: SetAside, local: Zone) -> Text {
  run = item.run
  began = "Counting any restarts, it ran from {words.time_and_date_at(local, run.start)}"
  stop = run.stop else return "{began}, and was never stopped. Give it a stop time."

  ran = "{began}, to {words.time_and_date_at(local, stop)}."
  how = if item.doubt == :overnight { "through the night" } else { "without a break" }
  advice = "Correct it, or mark each of its parts confirmed."
  "{ran} That is {duration(stop - run.start)} {how}. {advice}"
}

// The real minutes that each task's entries have, in order.
type Counted = Map<Task, List<Span>>

fn counted_minutes(entries: [Entry]) -> Counted {
  var found = Counted()
  for entry in entries {
    found.get_or_insert(entry.tally.task, []).extend(entry.tally.spans)
  }

  for _, edit spans in found { spans.sort_by(span => span.start) }
  found
}

// Where a task's timers overlap, the runs keep no trace of which stop was whose. So the minutes
// that a set-aside run shares with another may be honest work, or may have been forgotten twice.
fn still_counted(run: Run, counted: Counted, local: Zone) -> Text? {
  spans = try counted.get(run.task)
  later = spans[spans.partition_point(span => span.stop <= run.start)..]
  end = run.stop else (try later.last()).stop
  during = later[..later.partition_point(span => span.start < end)]
  first = max((try during.first()).start, run.start)
  minutes = during.sum(span => min(span.stop, end) - max(span.start, run.start))
  "This task had another timer going too, so {duration(minutes)} of that time still counted, "
    + "starting at {words.time_and_date_at(local, first)}. "
    + "Either timer may have been left running, so check both."
}

fn tie_warning(tie: Tie) -> Text {
  [
    "On {words.date(tie.loser.date)}, two timers started together and stopped together.",
    sentence("By alphabetical order, {duration(tie.minutes)} went to {task_name(tie.winner)}"),
    sentence("The other timer is {task_name(tie.loser.task)}"),
    "If that is wrong, correct one of them.",
  ].join(" ")
}

fn left_on_warning(item: LeftOn, local: Zone) -> Text {
  [
    "A work timer was already running when a trip began, and may have been left on.",
    sentence("The trip is {task_name(item.trip)}"),
    "It began at {words.time_and_date_at(local, item.start)}.",
    sentence("The timer is {task_name(item.work)}"),
    "If you had stopped working, correct its stop time.",
  ].join(" ")
}

fn instant_warning(instant: Instant, local: Zone) -> Text {
  [
    "A timer started and stopped in the same minute, and is not billed.",
    sentence("It is {task_name(instant.task)}"),
    "It was at {words.time_and_date_at(local, instant.minute)}.",
    "To bill it, give it a later stop time.",
  ].join(" ")
}

fn doubled_warning(item: Doubled, local: Zone) -> Text {
  [
    "A timer began while another for its task was still running, "
      + "so time may have gone to the wrong task.",
    sentence("It is {task_name(item.task)}"),
    "It began at {words.time_and_date_at(local, item.start)}.",
    "Correct the two so that they do not overlap.",
  ].join(" ")
}
