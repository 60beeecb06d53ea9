// Words a warning for each guess that the lawyer should check before she sends the bill.
import zone { Zone }
import ./bills { Bill, Entry }
import ./calendar { Period, date_at }
import ./doubled { Doubled }
import ./forgotten { SetAside }
import ./instants { Instant }
import ./runs { Run }
import ./tally { Tally }
import ./timers { Span, Task }
import ./trips { LeftOn }
import ./words { duration, sentence, task_name }

fn set_aside_warning(item: SetAside, local: Zone) -> Text {
  run = item.run
  opening = sentence("A timer was set aside and is not billed. It is {task_name(run.task)}")
  began = "Counting any restarts, it ran from {words.time_and_date_at(local, run.start)}"
  stop = run.stop else return "{opening} {began}, and was never stopped. Give it a stop time."

  ran = "{began}, to {words.time_and_date_at(local, stop)}."
  how = if item.doubt == :overnight { "through the night" } else { "without a break" }
  advice = "Correct it, or mark each of its parts confirmed."
  "{opening} {ran} That is {duration(stop - run.start)} {how}. {advice}"
}

// Each task's real minutes, in order.
fn spans_by_task(entries: [Entry]) -> Map<Task, List<Span>> {
  var found = Map<Task, List<Span>>()
  for entry in entries {
    found.get_or_insert(entry.tally.task, []).extend(entry.tally.spans)
  }

  for _, edit spans in found { spans.sort_by(span => span.start) }
  found
}

// Where a task's timers overlap, the runs keep no trace of which stop was whose. So the minutes
// that a set-aside run shares with another may be honest work, or may have been forgotten twice.
fn overlap_warning(run: Run, counted: Map<Task, List<Span>>, local: Zone) -> Text? {
  spans = try counted.get(run.task)
  later = spans[spans.partition_point(span => span.stop <= run.start)..]
  end = run.stop else (try later.last()).stop
  during = later[..later.partition_point(span => span.start < end)]
  first = max((try during.first()).start, run.start)
  minutes = during.sum(span => min(span.stop, end) - max(span.start, run.start))
  "This task had another timer going too, so {duration(minutes)} of that time still counted, "
    + "starting at {words.time_and_date_at(local, first)}. "
    + "Either timer may have been left running, so check both."
}

fn tie_warning(loser: Tally, winner: Task, minutes: Int) -> Text {
  [
    "On {words.date(loser.date)}, two timers started together and stopped together.",
    sentence("By alphabetical order, {duration(minutes)} went to {task_name(winner)}"),
    sentence("The other timer is {task_name(loser.task)}"),
    "If that is wrong, correct one of them.",
  ].join(" ")
}

fn left_on_warning(item: LeftOn, local: Zone) -> Text {
  [
    "A work timer was already running when a trip began, and may have been left on.",
    sentence("The trip is {task_name(item.trip)}"),
    "It began at {words.time_and_date_at(local, item.start)}.",
    sentence("The timer is {task_name(item.work)}"),
    "If you had stopped working, correct its stop time.",
  ].join(" ")
}

fn instant_warning(instant: Instant, local: Zone) -> Text {
  [
    "A timer started and stopped in the same minute, and is not billed.",
    sentence("It is {task_name(instant.task)}"),
    "It was at {words.time_and_date_at(local, instant.minute)}.",
    "To bill it, give it a later stop time.",
  ].join(" ")
}

fn doubled_warning(item: Doubled, local: Zone) -> Text {
  [
    "A timer began while another for its task was still running, "
      + "so time may have gone to the wrong task.",
    sentence("It is {task_name(item.task)}"),
    "It began at {words.time_and_date_at(local, item.start)}.",
    "Correct the two so that they do not overlap.",
  ].join(" ")
}

// Returns a paragraph for each guess in the period that the lawyer should check before she sends
// the bill. Each is worded from the whole bill, so that it's the same whatever the period.
pub fn warnings(bill: Bill, local: Zone, period: Period = Period {}) -> List<Text> {
  counted = spans_by_task(bill.entries)
  set_aside = bill.set_aside.filter(item => period.meets(item.run.start, item.run.stop, local))
  var found = set_aside.map(item => {
    warning = set_aside_warning(item, local)
    if overlap_warning(item.run, counted, local) is some(more) {
      "{warning} {more}"
    } else {
      warning
    }
  })

  for entry in bill.entries {
    if not period.has(entry.tally.date) { continue }
    for loss, minutes in entry.tally.losses {
      if loss.reason == :tied { found.push(tie_warning(entry.tally, loss.to, minutes)) }
    }
  }

  for item in bill.left_on {
    if period.meets(item.work_span.start, item.work_span.stop, local) {
      found.push(left_on_warning(item, local))
    }
  }

  for instant in bill.instants {
    if period.has(date_at(local, instant.minute)) { found.push(instant_warning(instant, local)) }
  }

  for item in bill.doubled {
    if period.meets(item.span.start, item.span.stop, local) {
      found.push(doubled_warning(item, local))
    }
  }

  found
}
