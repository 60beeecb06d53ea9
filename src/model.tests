// Compares whole bills with a slow model that goes a minute at a time, and shares no rule's code.
import zone { Zone }
import ./billing { Practice }
import ./samples { at }
import ./terms { Rounding, Terms }
import ./timers { Activity, Task, Timer }

// The model's times are minutes from the start of a Friday, so they reach into a weekend.
const horizon = 2 * 1440
const never_ends = horizon

type Client = acme | baker
type Hour = Int where 0 <= it <= 26
type Few = Int where 0 <= it <= 2

table Length | minutes: Int? {
  nothing    | 0
  scrap      | 7
  hour       | 60
  hours      | 180
  half_day   | 300
  too_long   | 540
  endless    | none
}

data Drawn {
  client: Client,
  activity: Activity,
  hour: Hour,
  late: Few,
  length: Length,
  is_confirmed: Bool,
}

type Sheet = List<Drawn> where it.size <= 10

data DrawnTerms { increment: Few, rounding: Rounding, cap: Few?, travel: Few, after_hours: Few }

fn terms_of(drawn: DrawnTerms) -> Terms {
  Terms {
    rate: 333.33,
    increment: [1, 6, 15][drawn.increment],
    rounding: drawn.rounding,
    daily_cap: drawn.cap.map(n => Size(n * 100)),
    travel_percent: drawn.travel * 50,
    after_hours_percent: [0, 100, 150][drawn.after_hours],
  }
}

fn practice_of(acme: DrawnTerms, baker: DrawnTerms) -> Practice {
  var clients = Map<Text, Terms>()
  clients["acme"] = terms_of(acme)
  clients["baker"] = terms_of(baker)
  Practice { zone: Zone.new_utc(), clients }
}

fn friday() -> Int { at(4 * 24) }

fn timer_of(drawn: Drawn) -> Timer {
  start = friday() + drawn.hour * 60 + drawn.late * 7
  Timer {
    task: Task {
      client: drawn.client.name,
      matter: "m",
      activity: drawn.activity,
      description: "d",
    },
    start,
    stop: drawn.length.minutes.map(minutes => start + minutes),
    is_confirmed: drawn.is_confirmed,
  }
}

data Going { task: Task, start: Int, stop: Int }

fn counts(all: [Timer], task: Task) -> List<Int> {
  var result = List.filled(horizon, 0)
  for timer in all.filter(each => each.task == task) {
    stop = if timer.stop is some(minute) { minute - friday() } else { never_ends }
    for minute in timer.start - friday()..stop { result[minute] += 1 }
  }

  result
}

// A run is a longest stretch in which a task has at least one timer going, or at least two, and so
// on. Returns the runs to bill, and how many are set aside.
fn model_runs(all: [Timer]) -> (List<Going>, Int) {
  var kept = List<Going>(), set_aside = 0
  for task in Set.of(all.map(timer => timer.task)) {
    going = counts(all, task)
    vouched = counts(all.filter(timer => timer.is_confirmed), task)
    for level in 1..=(going.max() else 0) {
      for start in 0..horizon {
        if going[start] < level or (start > 0 and going[start - 1] >= level) { continue }
        stop = start + (going[start..].find_where(n => n < level) else (horizon - start))
        has_night = start <= 240 < stop or start <= 1680 < stop
        is_long = stop - start > 480 or (has_night and stop - start > 240)

        // Confirmed timers that go on for ever from here vouch for nothing.
        is_vouched = vouched[start..stop].min() != vouched[start..].min()
        if stop == never_ends or (is_long and not is_vouched) {
          set_aside += 1
        } else {
          kept.push(Going { task, start, stop })
        }
      }
    }
  }

  (kept, set_aside)
}

fn beats(a: Going, b: Going) -> Bool {
  if (a.task.activity == :travel) != (b.task.activity == :travel) {
    return b.task.activity == :travel
  }

  if a.start != b.start { return a.start > b.start }
  if a.stop != b.stop { return a.stop < b.stop }
  if a.task.activity != b.task.activity { return a.task.activity == :call }
  a.task.client < b.task.client
}

data Outcome { minutes: List<Int> = [], lost: Int = 0, billed: Int = 0, cents: Int = 0 }
type Outcomes = Map<(Int, Task), Outcome>

// Says who gets each minute. The keys are a day and a task.
fn model_minutes(kept: [Going]) -> Outcomes {
  var outcomes = Outcomes()
  for minute in 0..horizon {
    going = kept.filter(run => run.start <= minute < run.stop)
    winner = going.first_where(run => not going.any(other => beats(other, run))) else continue
    outcomes.get_or_insert((minute / 1440, winner.task), Outcome {}).minutes.push(minute)
    for task in Set.of(going.map(run => run.task)) {
      if task != winner.task {
        outcomes.get_or_insert((minute / 1440, task), Outcome {}).lost += 1
      }
    }
  }

  outcomes
}

// Lists the percentage of each billed minute: ordinary, then after hours, then what rounding adds.
fn model_percents(minutes: [Int], task: Task, of: Terms) -> List<Int> {
  in_office = minutes.count(minute => 540 <= minute < 1020)
  var percents = if task.activity == :travel {
    List.filled(minutes.size, Int(of.travel_percent))
  } else {
    List.filled(in_office, 100) + List.filled(minutes.size - in_office, Int(of.after_hours_percent))
  }

  percents.retain(percent => percent > 0)
  over = percents.size % of.increment
  goes_up = of.rounding == :up or (of.rounding == :nearest and over * 2 >= of.increment)
  if over > 0 and goes_up {
    return percents + List.filled(of.increment - over, percents[0])
  }

  percents.truncate(percents.size - over)
  percents
}

test "a bill matches the model" (sheet: Sheet, acme: DrawnTerms, baker: DrawnTerms) {
  practice = practice_of(acme, baker)
  all = sheet.map(timer_of)
  (kept, set_aside) = model_runs(all)
  var expected = model_minutes(kept), used = Map<(Int, Text), Int>()
  for (day, task) in expected.keys().sorted_by(key => key.1.activity == :travel) {
    of = practice.clients[task.client]
    edit outcome = expected[(day, task)]
    edit so_far = used.get_or_insert((day, task.client), 0)
    var percents = model_percents(outcome.minutes, task, of)
    while of.daily_cap is some(cap) and so_far + percents.size > cap {
      percents.truncate(percents.size - of.increment)
    }

    so_far += percents.size
    outcome.billed = percents.size
    outcome.cents = percents.sum().mul_div(33333, 6000, :half_up) else panic("it's small")
  }

  bill = billing.bill(practice, all)
  var actual = Outcomes()
  for entry in bill.entries {
    var minutes = List<Int>()
    for span in entry.tally.spans {
      for minute in span.start..span.stop { minutes.push(minute - friday()) }
    }

    actual[(entry.tally.date.day - 8, entry.tally.task)] = Outcome {
      minutes,
      lost: entry.tally.losses.values().sum(),
      billed: entry.charge.billed.total(),
      cents: entry.charge.fee.units,
    }
  }

  expect actual == expected and bill.entries.size == expected.size
  expect bill.set_aside.size == set_aside
}

test "restarting timers and reordering them changes nothing" (
  sheet: Sheet,
  restarts: List<(u8, u16)>,
  acme: DrawnTerms,
  baker: DrawnTerms,
) {
  if sheet.is_empty() { return }
  practice = practice_of(acme, baker)
  var all = sheet.map(timer_of)
  before = billing.bill(practice, all)
  for (which, delay) in restarts {
    index = Int(which) % all.size
    whole = all[index]
    minute = whole.start + Int(delay) % ((whole.stop else (whole.start + 600)) - whole.start + 1)
    all[index] = Timer { ..whole, start: minute }
    all.push(Timer { ..whole, stop: minute })
  }

  expect billing.bill(practice, all.reversed()) == before
}
