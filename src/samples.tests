// Tasks, times and practices that the tests share.
import time { Date }
import tzdata
import zone { Zone }
import ./billing
import ./bills { Bill }
import ./overlaps { Session }
import ./runs { Run }
import ./terms { Practice, Terms }
import ./timers { Minute, Span, Task, Timer, minute_at }

pub const drafting = Task {
  client: "Acme",
  matter: "Merger",
  activity: :work,
  description: "drafting",
}

pub const research = Task {
  client: "Baker",
  matter: "Lease",
  activity: :work,
  description: "research",
}

pub const riding = Task { ..drafting, activity: :travel, description: "train" }

pub const plain = Terms { rate: 300 }

pub fn chicago() -> Zone { tzdata.load("America/Chicago") else panic("that's a zone") }

// Reads a time in UTC such as 2027-01-04T09:30.
pub fn utc_minute(text: Str) -> Minute {
  minute_at(time.parse("{text}:00Z") else panic("that's a time")) else panic("that's in range")
}

// A time of day in UTC, on Monday, January 4, 2027. An hour of 24 or more is on a later day.
pub fn at(hour: Int, minute: Int = 0) -> Minute {
  utc_minute("2027-01-04T00:00") + hour * 60 + minute
}

pub fn january(day: Int) -> Date { Date.of(2027, 1, day) else panic("that's a date") }

pub fn timer(task: Task, start: Minute, stop: Minute?) -> Timer { Timer { task, start, stop } }

pub fn run(task: Task, start: Minute, stop: Minute?) -> Run { Run { task, start, stop } }

// It goes from one hour to another, counted as for `at`.
pub fn session(task: Task, from: Int, to: Int) -> Session {
  Session { task, span: Span { start: at(from), stop: at(to) } }
}

// Acme and Baker, in UTC.
pub fn acme_and_baker(acme: Terms = plain, baker: Terms = Terms { rate: 200 }) -> Practice {
  clients = Map.of_pairs<Text, Terms>([("Acme", acme), ("Baker", baker)])
  Practice { zone: Zone.new_utc(), clients }
}

// These clients, in UTC. Each pays a dollar a minute.
pub fn with_clients(all: [Str]) -> Practice {
  Practice { zone: Zone.new_utc(), clients: Map.of(all, name => (Text(name), Terms { rate: 60 })) }
}

pub fn bill_for(timers: [Timer], acme: Terms = plain) -> Bill {
  billing.bill(acme_and_baker(acme), timers)
}
