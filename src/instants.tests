import ./samples { at, drafting, research, timer }

fn instant(task: Task, minute: Minute) -> Timer { timer(task, minute, minute) }

// Says whether an instant of drafting at 10 AM is listed, beside another timer.
fn is_listed(other: Timer) -> Bool {
  lone([instant(drafting, at(10)), other]).has(Instant { task: drafting, minute: at(10) })
}

test "one is left out if a longer timer for its task starts at, runs through or stops at it" {
  expect not is_listed(timer(drafting, at(10), each<Minute?>(at(10, 1), none)))
  expect not is_listed(timer(drafting, at(9), each<Minute?>(at(10), at(11), at(40), none)))
}

test "one is listed if the other timer is a minute away, as short, or for another task" {
  expect is_listed(timer(drafting, at(9), at(9, 59)))
  expect is_listed(timer(drafting, at(10, 1), none))
  expect is_listed(instant(drafting, at(10)))
  expect is_listed(timer(each(research, Task { ..drafting, activity: :call }), at(9), at(11)))
}

test "a short timer inside a long one doesn't cut it short" {
  expect lone([
    timer(drafting, at(8), at(12)),
    timer(drafting, at(9), at(10)),
    instant(drafting, at(11)),
  ]) == []
}

test "each is listed once, by time, then by name whatever its capitals, and then by activity" {
  zoning = Task { ..drafting, description: "Zoning" }
  phoning = Task { ..drafting, activity: :call }
  expected = [(research, at(8)), (drafting, at(9)), (phoning, at(9)), (zoning, at(9))]
  timers = expected.map(((task, minute)) => instant(task, minute))
  expect lone(timers.reversed() + timers).map(found => (found.task, found.minute)) == expected
}
