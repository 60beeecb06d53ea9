// Finds timers that started and stopped in the same minute. They make no run, so nothing else would
// mention them.
import ./names { alphabetical }
import ./timers { Minute, Task, Timer }

pub data Instant { task: Task, minute: Minute }

// Names that differ only by capitals are equal alphabetically, so the exact ones come last.
fn Instant.order(self) -> (Minute, List<(Text, Text)>, Int, Text, Text, Text) {
  (@minute, alphabetical(@task), Int(@task.activity), @task.client, @task.matter, @task.description)
}

// Lists them by time and then alphabetically, once each. It leaves out those that a longer timer
// for the task starts at, runs through or stops at, since those could be part of a restart.
pub fn lone(timers: [Timer]) -> List<Instant> {
  tasks = Set.of(timers.filter(timer => timer.stop == timer.start).map(timer => timer.task))
  var ordered = timers.filter(timer => tasks.has(timer.task))

  // Of timers that start together, the longer ones come first.
  ordered.sort_by(timer => (timer.start, timer.stop == timer.start))
  var found = Set<Instant>(), latest_stops = Map<Task, Int>()
  for timer in ordered {
    edit latest = latest_stops.get_or_insert(timer.task, Int.min_value())
    if timer.stop != timer.start {
      latest = max(latest, timer.stop else Int.max_value())
    } else if latest < timer.start {
      found.add(Instant { task: timer.task, minute: timer.start })
    }
  }

  found.keys().sorted_by(instant => instant.order())
}
