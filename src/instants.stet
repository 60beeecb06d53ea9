// Finds timers that started and stopped in the same minute. They make no run, so nothing else would
// mention them.
import ./names
import ./runs
import ./timers { Minute, Task, Timer }

pub data Instant { task: Task, minute: Minute }

// A timer for its task started and stopped in its minute, and none that's longer touches that time.
pub spec fn Instant.is_lone_in(self, timers: [Timer]) -> Bool {
  timers.any(timer => timer.task == @task and timer.start == @minute and timer.stop == @minute)
    and not timers.any(
      timer => timer.task == @task and (timer.has(@minute) or timer.has(@minute - 1))
    )
}

fn Instant.order(self) -> names.PlaceInList { names.place_in_list(@minute, @task) }

fn in_order(found: Set<Instant>) -> List<Instant> {
  claim every instant: Instant { result.has(instant) == found.has(instant) }
  claim result.strictly_sorted((a, b) => a.order() < b.order())

  all = found.keys()
  prove is_strict_weak_order(all, (a, b) => a.order() < b.order())
  all.sorted_by(instant => instant.order())
}

// Lists them by time and then alphabetically, once each. It leaves out those that a longer timer
// for the task starts at, runs through or stops at, since those could be part of a restart.
pub fn lone(timers: [Timer]) -> List<Instant> {
  claim every instant: Instant { result.has(instant) == instant.is_lone_in(timers) }
  claim result.strictly_sorted((a, b) => a.order() < b.order())

  tasks = Set.of(timers.filter(timer => timer.stop == timer.start).map(timer => timer.task))
  var ordered = timers.filter(timer => tasks.has(timer.task))

  // Of timers that start together, the longer ones come first.
  ordered.sort_by(timer => (timer.start, timer.stop == timer.start))
  var found = Set<Instant>(), latest_stops = Map<Task, Int>()
  for done, timer in ordered {
    invariant every task, latest in latest_stops {
      latest == Int.min_value() or any seen in ordered[..done] {
        seen.task == task and seen.stop != seen.start and latest == (seen.stop else Int.max_value())
      }
    }

    invariant every seen in ordered[..done] {
      seen.stop == seen.start
        or (latest_stops.get(seen.task) is some(latest)
          and (seen.stop else Int.max_value()) <= latest)
    }

    invariant every instant in found { instant.is_lone_in(ordered) }
    invariant every seen in ordered[..done] {
      instant = Instant { task: seen.task, minute: seen.start }
      if seen.stop == seen.start and instant.is_lone_in(ordered) { found.has(instant) }
    }

    edit latest = latest_stops.get_or_insert(timer.task, Int.min_value())
    if timer.stop != timer.start {
      latest = max(latest, timer.stop else Int.max_value())
    } else if latest < timer.start {
      found.add(Instant { task: timer.task, minute: timer.start })
    }
  }

  prove every instant: Instant { instant.is_lone_in(ordered) == instant.is_lone_in(timers) }
  prove every instant: Instant { found.has(instant) == instant.is_lone_in(ordered) }
  in_order(found)
}

// `after` is `before` in any order, but with `first` and `second` in place of `whole`. Either of
// those may have no length.
pub proof fn restart_leaves_no_trace(
  before: [Timer],
  after: [Timer],
  whole: Timer,
  first: Timer,
  second: Timer,
) {
  require runs.is_split(whole, first, second)
  require is_permutation(before + [first, second], after + [whole])
  require before.has(whole)
  claim if lone(before) returns original {
    if lone(after) returns restarted { restarted == original }
  }

  prove every instant: Instant { instant.is_lone_in(before) == instant.is_lone_in(after) }

  if lone(before) returns original {
    if lone(after) returns restarted {
      same_members_sorted(original, restarted, (a, b) => a.order() < b.order())
    }
  }
}
