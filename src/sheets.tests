// Practices and sheets of timers for generated tests. They have few values, so that timers collide.
import time { Date }
import tzdata
import ./calendar { Period }
import ./samples { utc_minute }
import ./terms { OfficeHours, Practice, Rounding, Terms, weekdays }
import ./timers { Activity, Minute, Task, Timer }

// Each place has two days. The first two go from a Friday into the weekend. In the others the
// clocks change: forward and back at 2 AM, back at 4 AM, forward at midnight, and back to the day
// before at 12:01 AM.
pub table Place | zone: Str          | begins: Str {
  greenwich     | "UTC"              | "2027-01-08T00:00"
  kolkata       | "Asia/Kolkata"     | "2027-01-07T18:30"
  spring        | "America/Chicago"  | "2027-03-14T00:00"
  autumn        | "America/Chicago"  | "2027-11-07T00:00"
  helsinki      | "Europe/Helsinki"  | "2027-10-30T18:00"
  santiago      | "America/Santiago" | "2026-09-05T18:00"
  st_johns      | "America/St_Johns" | "2006-10-28T18:00"
}

// With their capitals, each of these sorts the other way round.
pub type Client = acme | baker
const client_names: [Str; 2] = ["acme", "Baker"]
const matters: [Str; 2] = ["audit", "Lease"]
const descriptions: [Str; 2] = ["drafting", "Research"]

pub type Hour = Int where 0 <= it <= 26
pub type Few = Int where 0 <= it <= 2

pub table Length | minutes: Int? {
  nothing        | 0
  scrap          | 7
  hour           | 60
  hours          | 180
  half_day       | 300
  too_long       | 540
  endless        | none
}

// Timers drawn at random would seldom tie, or follow each other without a gap.
pub type Timing = own | same_as_previous | after_previous

pub data Drawn {
  client: Client,
  matter: Bool,
  description: Bool,
  activity: Activity,
  hour: Hour,
  late: Few,
  length: Length,
  timing: Timing,
  is_confirmed: Bool,
}

pub type Sheet = List<Drawn> where it.size <= 10

pub data DrawnTerms {
  rate: Few,
  increment: Few,
  rounding: Rounding,
  cap: Few?,
  travel: Few,
  after_hours: Few,
  office: Few,
  minimum: Few?,
}

pub data DrawnPractice { place: Place, longest: Few, acme: DrawnTerms, baker: DrawnTerms }

const rates: [terms.HourlyRate; 3] = [333.33, 0.07, 1_000_000]

const minimums: [terms.Increment; 3] = [10, 60, 400]

const offices = [
  OfficeHours { opens: 9 * 60, closes: 17 * 60, days: weekdays },
  OfficeHours { opens: 90, closes: 12 * 60 + 7, days: [true; 7] },
  OfficeHours {
    opens: 14 * 60,
    closes: 24 * 60,
    days: [true, false, true, false, false, true, true],
  },
]

fn terms_of(drawn: DrawnTerms) -> Terms {
  Terms {
    rate: rates[drawn.rate],
    increment: [1, 6, 15][drawn.increment],
    rounding: drawn.rounding,
    daily_cap: drawn.cap.map(n => Size(n * 100)),
    travel_percent: drawn.travel * 50,
    after_hours_percent: [0, 100, 150][drawn.after_hours],
    office_hours: offices[drawn.office],
    minimum_call: drawn.minimum.map(n => minimums[n]),
  }
}

pub fn practice_of(drawn: DrawnPractice) -> Practice {
  var clients = Map<Text, Terms>()
  clients[client_names[0]] = terms_of(drawn.acme)
  clients[client_names[1]] = terms_of(drawn.baker)
  Practice {
    zone: tzdata.load(drawn.place.zone) else panic("that's a zone"),
    clients,
    longest_timer: [8, 3, 10][drawn.longest] * 60,
  }
}

// Every timer that stops does so within the place's two days.
pub fn timers_of(sheet: [Drawn], place: Place) -> List<Timer> {
  first = utc_minute(place.begins)
  var all = List<Timer>()
  for drawn in sheet {
    start = match (drawn.timing, all.last()) {
      (:same_as_previous, some(previous)) => previous.start
      (:after_previous, some(previous)) => min(previous.stop else previous.start, first + 36 * 60)
      else => first + drawn.hour * 60 + drawn.late * 7
    }

    stop = if drawn.timing == :same_as_previous and all.last() is some(previous) {
      previous.stop
    } else {
      drawn.length.minutes.map(minutes => Minute(start + minutes))
    }

    task = Task {
      client: client_names[Int(drawn.client)],
      matter: matters[Int(drawn.matter)],
      activity: drawn.activity,
      description: descriptions[Int(drawn.description)],
    }

    all.push(Timer { task, start, stop, is_confirmed: drawn.is_confirmed })
  }

  all
}

// Few drawn sheets have several calls on one task, so this gives each client one task for calls,
// and turns its work into those.
pub fn with_many_calls(sheet: [Drawn]) -> List<Drawn> {
  sheet.map(drawn => {
    if drawn.activity == :travel { return drawn }
    Drawn { ..drawn, activity: :call, matter: false, description: false }
  })
}

pub type DayIndex = Int where 0 <= it <= 4

// The days around a place's timers, from one before the earliest to one after the latest.
pub fn day_of(index: DayIndex, place: Place) -> Date {
  (Date.parse(place.begins[..10]) else panic("that's a date")).plus_days(index - 1)
    else panic("that's in range")
}

pub data DrawnPeriod { one_end: DayIndex?, other_end: DayIndex? }

pub fn period_of(drawn: DrawnPeriod, place: Place) -> Period {
  (from, to) =
    (drawn.one_end.map(n => day_of(n, place)), drawn.other_end.map(n => day_of(n, place)))
  if from is some(first) and to is some(last) and last < first {
    return Period { from: to, to: from }
  }

  Period { from, to }
}
