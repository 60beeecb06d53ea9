// Compares whole bills with a slow model that goes a minute at a time, and shares no rule's code.
import time { Date }
import tzdata
import ./billing { Bill, Practice }
import ./forgotten { Doubt }
import ./overlaps { Reason }
import ./samples { utc_minute }
import ./terms { OfficeHours, Rounding, Terms, weekdays }
import ./timers { Activity, Minute, Task, Timer, moment_of }

// The model's times are minutes from the start of its place's two days.
const horizon = 2 * 1440
const never_ends = horizon

// The first two go from a Friday into the weekend. In the others the clocks change: forward and
// back at 2 AM, back at 4 AM, forward at midnight, and back to the day before at 12:01 AM.
table Place | zone: Str          | begins: Str {
  greenwich | "UTC"              | "2027-01-08T00:00"
  kolkata   | "Asia/Kolkata"     | "2027-01-07T18:30"
  spring    | "America/Chicago"  | "2027-03-14T00:00"
  autumn    | "America/Chicago"  | "2027-11-07T00:00"
  helsinki  | "Europe/Helsinki"  | "2027-10-30T18:00"
  santiago  | "America/Santiago" | "2026-09-05T18:00"
  st_johns  | "America/St_Johns" | "2006-10-28T18:00"
}

// With their capitals, each of these sorts the other way round.
type Client = acme | baker
const client_names: [Str; 2] = ["acme", "Baker"]
const matters: [Str; 2] = ["audit", "Lease"]
const descriptions: [Str; 2] = ["drafting", "Research"]

type Hour = Int where 0 <= it <= 26
type Few = Int where 0 <= it <= 2

table Length | minutes: Int? {
  nothing    | 0
  scrap      | 7
  hour       | 60
  hours      | 180
  half_day   | 300
  too_long   | 540
  endless    | none
}

// Timers drawn at random would seldom tie, or follow each other without a gap.
type Timing = own | same_as_previous | after_previous

data Drawn {
  client: Client,
  matter: Bool,
  description: Bool,
  activity: Activity,
  hour: Hour,
  late: Few,
  length: Length,
  timing: Timing,
  is_confirmed: Bool,
}

type Sheet = List<Drawn> where it.size <= 10

data DrawnTerms {
  rate: Few,
  increment: Few,
  rounding: Rounding,
  cap: Few?,
  travel: Few,
  after_hours: Few,
  office: Few,
}

data DrawnPractice { place: Place, longest: Few, acme: DrawnTerms, baker: DrawnTerms }

const rates: [terms.HourlyRate; 3] = [333.33, 0.07, 1_000_000]

const offices = [
  OfficeHours { opens: 9 * 60, closes: 17 * 60, days: weekdays },
  OfficeHours { opens: 90, closes: 12 * 60 + 7, days: [true; 7] },
  OfficeHours {
    opens: 14 * 60,
    closes: 24 * 60,
    days: [true, false, true, false, false, true, true],
  },
]

fn terms_of(drawn: DrawnTerms) -> Terms {
  Terms {
    rate: rates[drawn.rate],
    increment: [1, 6, 15][drawn.increment],
    rounding: drawn.rounding,
    daily_cap: drawn.cap.map(n => Size(n * 100)),
    travel_percent: drawn.travel * 50,
    after_hours_percent: [0, 100, 150][drawn.after_hours],
    office_hours: offices[drawn.office],
  }
}

fn practice_of(drawn: DrawnPractice) -> Practice {
  var clients = Map<Text, Terms>()
  clients[client_names[0]] = terms_of(drawn.acme)
  clients[client_names[1]] = terms_of(drawn.baker)
  Practice {
    zone: tzdata.load(drawn.place.zone) else panic("that's a zone"),
    clients,
    longest_timer: [8, 3, 10][drawn.longest] * 60,
  }
}

// Every timer that stops does so before the horizon.
fn timers_of(sheet: [Drawn], place: Place) -> List<Timer> {
  first = utc_minute(place.begins)
  var all = List<Timer>()
  for drawn in sheet {
    start = match (drawn.timing, all.last()) {
      (:same_as_previous, some(previous)) => previous.start
      (:after_previous, some(previous)) => min(previous.stop else previous.start, first + 36 * 60)
      else => first + drawn.hour * 60 + drawn.late * 7
    }

    stop = if drawn.timing == :same_as_previous and all.last() is some(previous) {
      previous.stop
    } else {
      drawn.length.minutes.map(minutes => Minute(start + minutes))
    }

    task = Task {
      client: client_names[Int(drawn.client)],
      matter: matters[Int(drawn.matter)],
      activity: drawn.activity,
      description: descriptions[Int(drawn.description)],
    }

    all.push(Timer { task, start, stop, is_confirmed: drawn.is_confirmed })
  }

  all
}

// What the lawyer's clock shows.
data Wall { date: Date, clock: Int }

// `first` is the real minute that the model counts from, and `walls` has the clock at each minute.
data Days { first: Int, walls: List<Wall> }

fn days_of(place: Place, practice: Practice) -> Days {
  first = utc_minute(place.begins)
  walls = List.filled_by(horizon, minute => {
    shown = practice.zone.to_local(moment_of(first + minute))
    Wall { date: shown.date, clock: Int(shown.time.hour) * 60 + shown.time.minute }
  })

  Days { first, walls }
}

data Going { task: Task, start: Int, stop: Int }

fn counts(all: [Timer], task: Task, first: Int) -> List<Int> {
  var result = List.filled(horizon, 0)
  for timer in all.filter(each => each.task == task) {
    stop = if timer.stop is some(minute) { minute - first } else { never_ends }
    for minute in timer.start - first..stop { result[minute] += 1 }
  }

  result
}

// A run is a longest stretch in which a task has at least one timer going, or at least two, and so
// on. Returns the runs to bill, and those to set aside.
fn model_runs(all: [Timer], days: Days, longest: Int) -> (List<Going>, List<(Going, Doubt)>) {
  var kept = List<Going>(), set_aside = List<(Going, Doubt)>()
  for task in Set.of(all.map(timer => timer.task)) {
    going = counts(all, task, days.first)
    vouched = counts(all.filter(timer => timer.is_confirmed), task, days.first)
    for level in 1..=(going.max() else 0) {
      for start in 0..horizon {
        if going[start] < level or (start > 0 and going[start - 1] >= level) { continue }
        stop = start + (going[start..].find_where(n => n < level) else (horizon - start))
        run = Going { task, start, stop }
        has_night = days.walls[start..stop].any(wall => wall.clock == 240)

        // Confirmed timers that go on for ever from here vouch for nothing.
        is_vouched = vouched[start..stop].min() != vouched[start..].min()
        if stop == never_ends {
          set_aside.push((run, :never_stopped))
        } else if not is_vouched and stop - start > longest {
          set_aside.push((run, :too_long))
        } else if not is_vouched and has_night and stop - start > 240 {
          set_aside.push((run, :overnight))
        } else {
          kept.push(run)
        }
      }
    }
  }

  (kept, set_aside)
}

fn names(task: Task) -> Text {
  "{task.client} {task.matter} {task.description}".lower_ascii()
}

fn beats(a: Going, b: Going) -> Bool {
  if (a.task.activity == :travel) != (b.task.activity == :travel) {
    return b.task.activity == :travel
  }

  if a.start != b.start { return a.start > b.start }
  if a.stop != b.stop { return a.stop < b.stop }
  if a.task.activity != b.task.activity { return a.task.activity == :call }
  names(a.task) < names(b.task)
}

// Why `task`, which has some of the runs that are going, didn't get the minute.
fn model_reason(task: Task, going: [Going], winner: Going) -> Reason {
  if task.activity == :travel and winner.task.activity != :travel { return :replaced_travel }
  is_tied = task.activity == winner.task.activity and going.has(Going { ..winner, task })
  if is_tied { :tied } else { :interrupted }
}

data Outcome {
  began: Int,
  minutes: List<Int> = [],
  lost: Map<(Task, Reason), Int> = Map(),
  billed: Int = 0,
  cents: Int = 0,
}

type Outcomes = Map<(Date, Task), Outcome>

// Says who gets each minute. Of tasks that begin a day together, the winner is listed first, and
// then the others by when their runs began, and by name.
fn model_minutes(kept: [Going], days: Days) -> Outcomes {
  var outcomes = Outcomes()
  ordered = kept.sorted_by(run => (run.start, names(run.task), Int(run.task.activity)))
  for minute, wall in days.walls {
    going = ordered.filter(run => run.start <= minute < run.stop)
    winner = going.first_where(run => not going.any(other => beats(other, run))) else continue
    outcomes.get_or_insert((wall.date, winner.task), Outcome { began: minute }).minutes.push(minute)
    for task in Set.of(going.map(run => run.task)) {
      if task == winner.task { continue }
      edit outcome = outcomes.get_or_insert((wall.date, task), Outcome { began: minute })
      outcome.lost.increment((winner.task, model_reason(task, going, winner)))
    }
  }

  outcomes
}

// Lists the percentage of each billed minute: ordinary, then after hours, then what rounding adds.
fn model_percents(minutes: [Wall], task: Task, of: Terms) -> List<Int> {
  office = of.office_hours
  in_office = minutes.count(wall => {
    office.days[wall.date.weekday() - 1] and office.opens <= wall.clock < office.closes
  })

  var percents = if task.activity == :travel {
    List.filled(minutes.size, Int(of.travel_percent))
  } else {
    List.filled(in_office, 100) + List.filled(minutes.size - in_office, Int(of.after_hours_percent))
  }

  percents.retain(percent => percent > 0)
  over = percents.size % of.increment
  goes_up = of.rounding == :up or (of.rounding == :nearest and over * 2 >= of.increment)
  if over > 0 and goes_up {
    return percents + List.filled(of.increment - over, percents[0])
  }

  percents.truncate(percents.size - over)
  percents
}

fn model_charges(edit outcomes: Outcomes, days: Days, practice: Practice) {
  var used = Map<(Date, Text), Int>()
  for (date, task) in outcomes.keys().sorted_by(key => key.1.activity == :travel) {
    of = practice.clients[task.client]
    edit outcome = outcomes[(date, task)]
    edit so_far = used.get_or_insert((date, task.client), 0)
    var percents = model_percents(outcome.minutes.map(minute => days.walls[minute]), task, of)
    while of.daily_cap is some(cap) and so_far + percents.size > cap {
      percents.truncate(percents.size - of.increment)
    }

    so_far += percents.size
    outcome.billed = percents.size
    outcome.cents = percents.sum().mul_div(of.rate.units, 6000, :half_up) else panic("it's small")
  }
}

fn outcomes_in(bill: Bill, first: Int) -> Outcomes {
  var actual = Outcomes()
  for entry in bill.entries {
    var minutes = List<Int>()
    for span in entry.tally.spans {
      for minute in span.start..span.stop { minutes.push(minute - first) }
    }

    actual[(entry.tally.date, entry.tally.task)] = Outcome {
      began: entry.tally.began - first,
      minutes,
      lost: Map.of_pairs(
        entry.tally.losses.map((loss, size) => ((loss.to, loss.reason), Int(size)))
      ),
      billed: entry.charge.billed.total(),
      cents: entry.charge.fee.units,
    }
  }

  actual
}

fn set_aside_in(bill: Bill, first: Int) -> List<(Going, Doubt)> {
  bill.set_aside.map(item => {
    stop = if item.run.stop is some(minute) { minute - first } else { never_ends }
    (Going { task: item.run.task, start: item.run.start - first, stop }, item.doubt)
  })
}

test "a bill matches the model" (sheet: Sheet, drawn: DrawnPractice) {
  practice = practice_of(drawn)
  days = days_of(drawn.place, practice)
  all = timers_of(sheet, drawn.place)
  (kept, set_aside) = model_runs(all, days, practice.longest_timer)
  var expected = model_minutes(kept, days)
  model_charges(edit expected, days, practice)

  bill = billing.bill(practice, all)
  expect outcomes_in(bill, days.first) == expected and bill.entries.size == expected.size
  expect bill.entries.map(entry => (entry.tally.date, entry.tally.began)).is_sorted()

  actual = set_aside_in(bill, days.first)
  expect actual.size == set_aside.size
  expect actual.all(item => actual.count(x => x == item) == set_aside.count(x => x == item))
}

test "restarting timers and reordering them changes nothing" (
  sheet: Sheet,
  restarts: List<(u8, u16)>,
  drawn: DrawnPractice,
) {
  if sheet.is_empty() { return }
  practice = practice_of(drawn)
  var all = timers_of(sheet, drawn.place)
  before = billing.bill(practice, all)
  for (which, delay) in restarts {
    index = Int(which) % all.size
    whole = all[index]
    minute = whole.start + Int(delay) % ((whole.stop else (whole.start + 600)) - whole.start + 1)
    all[index] = Timer { ..whole, start: minute }
    all.push(Timer { ..whole, stop: minute })
  }

  expect billing.bill(practice, all.reversed()) == before
}
