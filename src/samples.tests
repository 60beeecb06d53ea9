// Tasks and times that the tests share.
import time
import ./timers { Minute, Task, Timer, minute_at }

pub const drafting = Task {
  client: "Acme",
  matter: "Merger",
  activity: :work,
  description: "drafting",
}

pub const research = Task {
  client: "Baker",
  matter: "Lease",
  activity: :work,
  description: "research",
}

// A time of day in UTC, on Monday, January 4, 2027. An hour of 24 or more is on a later day.
pub fn at(hour: Int, minute: Int = 0) -> Minute {
  monday = time.parse("2027-01-04T00:00:00Z") else panic("that's a time")
  (minute_at(monday) else panic("that's in range")) + hour * 60 + minute
}

pub fn timer(task: Task, start: Minute, stop: Minute?) -> Timer { Timer { task, start, stop } }
