// Compares whole bills with a slow model that goes a minute at a time, and shares no rule's code.
import time { Date }
import ./billing
import ./bills { Bill }
import ./calendar { Period }
import ./doubled { Doubled }
import ./forgotten { Doubt }
import ./instants { Instant }
import ./overlaps { Reason }
import ./samples { utc_minute }
import ./sheets {
  DrawnPeriod, DrawnPractice, Place, Sheet, period_of, practice_of, timers_of, with_many_calls,
}
import ./terms { Practice, Terms }
import ./things_to_check
import ./timers { Span, Task, Timer, moment_of }
import ./trips { LeftOn }

// The model's times are minutes from the start of its place's two days.
const horizon = 2 * 1440
const never_ends = horizon

// What the lawyer's clock shows.
data Wall { date: Date, clock: Int }

// `first` is the real minute that the model counts from, and `walls` has the clock at each minute.
data Days { first: Int, walls: List<Wall> }

fn days_of(place: Place, practice: Practice) -> Days {
  first = utc_minute(place.begins)
  walls = List.filled_by(horizon, minute => {
    shown = practice.zone.to_local(moment_of(first + minute))
    Wall { date: shown.date, clock: Int(shown.time.hour) * 60 + shown.time.minute }
  })

  Days { first, walls }
}

data Going { task: Task, start: Int, stop: Int }

fn counts(all: [Timer], task: Task, first: Int) -> List<Int> {
  var result = List.filled(horizon, 0)
  for timer in all.filter(each => each.task == task) {
    stop = if timer.stop is some(minute) { minute - first } else { never_ends }
    for minute in timer.start - first..stop { result[minute] += 1 }
  }

  result
}

// A run is a longest stretch in which a task has at least one timer going, or at least two, and so
// on.
fn runs_of(all: [Timer], task: Task, first: Int) -> List<Going> {
  var runs = List<Going>()
  going = counts(all, task, first)
  for level in 1..=(going.max() else 0) {
    for start in 0..horizon {
      if going[start] < level or (start > 0 and going[start - 1] >= level) { continue }
      stop = start + (going[start..].find_where(n => n < level) else (horizon - start))
      runs.push(Going { task, start, stop })
    }
  }

  runs
}

// Returns the runs to bill, and those to set aside.
fn model_runs(all: [Timer], days: Days, longest: Int) -> (List<Going>, List<(Going, Doubt)>) {
  var kept = List<Going>(), set_aside = List<(Going, Doubt)>()
  for task in Set.of(all.map(timer => timer.task)) {
    vouched = runs_of(all.filter(timer => timer.is_confirmed), task, days.first)
    for run in runs_of(all, task, days.first) {
      has_night = days.walls[run.start..run.stop].any(wall => wall.clock == 240)
      if run.stop == never_ends {
        set_aside.push((run, :never_stopped))
      } else if not vouched.has(run) and run.stop - run.start > longest {
        set_aside.push((run, :too_long))
      } else if not vouched.has(run) and has_night and run.stop - run.start > 240 {
        set_aside.push((run, :overnight))
      } else {
        kept.push(run)
      }
    }
  }

  (kept, set_aside)
}

fn names(task: Task) -> Text {
  "{task.client} {task.matter} {task.description}".lower_ascii()
}

fn beats(a: Going, b: Going) -> Bool {
  if (a.task.activity == :travel) != (b.task.activity == :travel) {
    return b.task.activity == :travel
  }

  if a.start != b.start { return a.start > b.start }
  if a.stop != b.stop { return a.stop < b.stop }
  if a.task.activity != b.task.activity { return a.task.activity == :call }
  names(a.task) < names(b.task)
}

// Why `task`, which has some of the runs that are going, didn't get the minute.
fn model_reason(task: Task, going: [Going], winner: Going) -> Reason {
  if task.activity == :travel and winner.task.activity != :travel { return :replaced_travel }
  is_tied = task.activity == winner.task.activity and going.has(Going { ..winner, task })
  if is_tied { :tied } else { :interrupted }
}

data Outcome {
  began: Int,
  minutes: List<Int> = [],
  lost: Map<(Task, Reason), Int> = Map(),
  made_up: Int = 0,
  billed: Int = 0,
  cents: Int = 0,
}

type Outcomes = Map<(Date, Task), Outcome>

// Says who gets each minute. Of tasks that begin a day together, the winner is listed first, and
// then the others by when their runs began, and by name.
fn model_minutes(kept: [Going], days: Days) -> Outcomes {
  var outcomes = Outcomes()
  ordered = kept.sorted_by(run => (run.start, names(run.task), Int(run.task.activity)))
  for minute, wall in days.walls {
    going = ordered.filter(run => run.start <= minute < run.stop)
    winner = going.first_where(run => not going.any(other => beats(other, run))) else continue
    outcomes.get_or_insert((wall.date, winner.task), Outcome { began: minute }).minutes.push(minute)
    for task in Set.of(going.map(run => run.task)) {
      if task == winner.task { continue }
      edit outcome = outcomes.get_or_insert((wall.date, task), Outcome { began: minute })
      outcome.lost.increment((winner.task, model_reason(task, going, winner)))
    }
  }

  outcomes
}

fn is_in_office(wall: Wall, of: Terms) -> Bool {
  office = of.office_hours
  office.days[wall.date.weekday() - 1] and office.opens <= wall.clock < office.closes
}

// A call goes on until a minute in which its task has no run going.
fn model_minimums(edit outcomes: Outcomes, kept: [Going], days: Days, practice: Practice) {
  for task in Set.of(kept.map(run => run.task)) {
    of = practice.clients[task.client]
    minimum = of.minimum_call else continue
    if task.activity != :call { continue }
    var counted = List<Date>()
    for minute, wall in days.walls {
      if kept.any(run => run.task == task and run.start <= minute < run.stop) {
        is_paid = of.after_hours_percent > 0 or is_in_office(wall, of)
        if is_paid and outcomes[(wall.date, task)].minutes.has(minute) { counted.push(wall.date) }
      } else if counted.first() is some(date) {
        outcomes[(date, task)].made_up += max(minimum - counted.size, 0)
        counted.clear()
      }
    }
  }
}

// Lists the percentage of each billed minute: ordinary, then after hours, then what a minimum adds,
// and then what rounding does.
fn model_percents(minutes: [Wall], made_up: Int, task: Task, of: Terms) -> List<Int> {
  in_office = minutes.count(wall => is_in_office(wall, of))
  var percents = if task.activity == :travel {
    List.filled(minutes.size, Int(of.travel_percent))
  } else {
    List.filled(in_office, 100) + List.filled(minutes.size - in_office, Int(of.after_hours_percent))
  }

  percents.retain(percent => percent > 0)
  for _ in 0..made_up { percents.push(percents[0]) }
  over = percents.size % of.increment
  goes_up = of.rounding == :up or (of.rounding == :nearest and over * 2 >= of.increment)
  if over > 0 and goes_up {
    return percents + List.filled(of.increment - over, percents[0])
  }

  percents.truncate(percents.size - over)
  percents
}

fn model_charges(edit outcomes: Outcomes, days: Days, practice: Practice) {
  var used = Map<(Date, Text), Int>()
  for (date, task) in outcomes.keys().sorted_by(key => key.1.activity == :travel) {
    of = practice.clients[task.client]
    edit outcome = outcomes[(date, task)]
    edit so_far = used.get_or_insert((date, task.client), 0)
    walls = outcome.minutes.map(minute => days.walls[minute])
    var percents = model_percents(walls, outcome.made_up, task, of)
    while of.daily_cap is some(cap) and so_far + percents.size > cap {
      percents.truncate(percents.size - of.increment)
    }

    so_far += percents.size
    outcome.billed = percents.size
    outcome.cents = percents.sum().mul_div(of.rate.units, 6000, :half_up) else panic("it's small")
  }
}

fn model_left_on(kept: [Going], first: Int) -> List<LeftOn> {
  var found = List<LeftOn>()
  for trip in kept.sorted_by(run => (run.start, names(run.task))) {
    if trip.task.activity != :travel { continue }
    desk = kept.filter(run => run.task.activity == :work and run.start < trip.start < run.stop)
    work = desk.first_where(run => not desk.any(other => beats(other, run))) else continue
    work_span = Span { start: first + work.start, stop: first + work.stop }
    found.push_unique(LeftOn {
      trip: trip.task,
      start: first + trip.start,
      work: work.task,
      work_span,
    })
  }

  found
}

// A longer timer starts at, runs through or stops at a time if it has the minute before or after
// it.
fn model_instants(all: [Timer], first: Int) -> List<Instant> {
  var found = List<Instant>()
  for timer in all.sorted_by(each => (each.start, names(each.task), Int(each.task.activity))) {
    if timer.stop != timer.start { continue }
    minute = timer.start - first
    if counts(all, timer.task, first)[max(minute - 1, 0)..minute + 1].sum() == 0 {
      found.push_unique(Instant { task: timer.task, minute: timer.start })
    }
  }

  found
}

fn model_doubled(kept: [Going], first: Int) -> List<Doubled> {
  var found = List<Doubled>()
  for late in kept.sorted_by(run => (run.start, names(run.task), Int(run.task.activity))) {
    going = kept.filter(run => run.start <= late.start < run.stop)
    own = going.filter(run => run.task == late.task)
    if own.size == going.size or not own.any(run => run.start < late.start) { continue }
    minutes = List
      .filled_by(horizon, minute => minute)
      .filter(minute => own.any(run => run.start <= minute < run.stop))
    span = Span { start: first + minutes[0], stop: first + minutes[0] + minutes.size }
    found.push_unique(Doubled { task: late.task, start: first + late.start, span })
  }

  found
}

fn outcomes_in(bill: Bill, first: Int) -> Outcomes {
  var actual = Outcomes()
  for entry in bill.entries {
    var minutes = List<Int>()
    for span in entry.tally.spans {
      for minute in span.start..span.stop { minutes.push(minute - first) }
    }

    actual[(entry.tally.date, entry.tally.task)] = Outcome {
      began: entry.tally.began - first,
      minutes,
      lost: Map.of_pairs(
        entry.tally.losses.map((loss, size) => ((loss.to, loss.reason), Int(size)))
      ),
      made_up: entry.charge.made_up,
      billed: entry.charge.billed.total(),
      cents: entry.charge.fee.units,
    }
  }

  actual
}

fn set_aside_in(bill: Bill, first: Int) -> List<(Going, Doubt)> {
  bill.set_aside.map(item => {
    stop = if item.run.stop is some(minute) { minute - first } else { never_ends }
    (Going { task: item.run.task, start: item.run.start - first, stop }, item.doubt)
  })
}

fn compare_with_model(sheet: [sheets.Drawn], drawn: DrawnPractice) {
  practice = practice_of(drawn)
  days = days_of(drawn.place, practice)
  all = timers_of(sheet, drawn.place)
  (kept, set_aside) = model_runs(all, days, practice.longest_timer)
  var expected = model_minutes(kept, days)
  model_minimums(edit expected, kept, days, practice)
  model_charges(edit expected, days, practice)

  bill = billing.bill(practice, all)
  expect outcomes_in(bill, days.first) == expected and bill.entries.size == expected.size
  expect bill.entries.map(entry => (entry.tally.date, entry.tally.began)).is_sorted()

  actual = set_aside_in(bill, days.first)
  expect actual.size == set_aside.size
  expect actual.all(item => actual.count(x => x == item) == set_aside.count(x => x == item))
  expect bill.left_on == model_left_on(kept, days.first)
  expect bill.instants == model_instants(all, days.first)
  expect bill.doubled == model_doubled(kept, days.first)
}

test "a bill matches the model" (sheet: Sheet, drawn: DrawnPractice) {
  compare_with_model(sheet, drawn)
}

test "a bill with many calls matches the model" (sheet: Sheet, drawn: DrawnPractice) {
  compare_with_model(with_many_calls(sheet), drawn)
}

test "restarting timers and reordering them changes nothing" (
  sheet: Sheet,
  restarts: List<(u8, u16)>,
  drawn: DrawnPractice,
) {
  if sheet.is_empty() { return }
  practice = practice_of(drawn)
  var all = timers_of(each(sheet, with_many_calls(sheet)), drawn.place)
  before = billing.bill(practice, all)
  for (which, delay) in restarts {
    index = Int(which) % all.size
    whole = all[index]
    minute = whole.start + Int(delay) % ((whole.stop else (whole.start + 600)) - whole.start + 1)
    all[index] = Timer { ..whole, start: minute }
    all.push(Timer { ..whole, stop: minute })
  }

  expect billing.bill(practice, all.reversed()) == before
}

fn is_within(date: Date, period: Period) -> Bool {
  not (period.from is some(first) and date < first)
    and not (period.to is some(last) and date > last)
}

fn has_any(within: [Bool], span: Span, first: Int) -> Bool {
  within[span.start - first..span.stop - first].has(true)
}

// Says of each of the whole bill's things to check, in order, whether it belongs to the period.
fn model_kept(bill: Bill, days: Days, period: Period) -> List<Bool> {
  within = days.walls.map(wall => is_within(wall.date, period))
  is_later = (period.to else days.walls[horizon - 1].date) >= days.walls[horizon - 1].date
  var kept = set_aside_in(bill, days.first).map(((run, _)) => {
    within[run.start..run.stop].has(true) or (run.stop == never_ends and is_later)
  })

  for entry in bill.entries {
    for loss, _ in entry.tally.losses {
      if loss.reason == :tied { kept.push(is_within(entry.tally.date, period)) }
    }
  }

  kept
    + bill.left_on.map(item => has_any(within, item.work_span, days.first))
    + bill.instants.map(instant => within[instant.minute - days.first])
    + bill.doubled.map(item => has_any(within, item.span, days.first))
}

test "a period keeps the model's things to check, word for word" (
  sheet: Sheet,
  drawn: DrawnPractice,
  ends: DrawnPeriod,
) {
  practice = practice_of(drawn)
  period = period_of(ends, drawn.place)
  bill = billing.bill(practice, timers_of(each(sheet, with_many_calls(sheet)), drawn.place))
  kept = model_kept(bill, days_of(drawn.place, practice), period)
  var expected = List<Text>()
  for index, warning in things_to_check.warnings(bill, practice.zone) {
    if kept[index] { expected.push(warning) }
  }

  expect things_to_check.warnings(bill, practice.zone, period) == expected
}
