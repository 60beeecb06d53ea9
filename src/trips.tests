import ./samples { at, drafting, research, riding, session }

// Returns the work that's named for a trip from 2 PM to 5 PM.
fn named(others: List<Session>) -> List<Task> {
  all = (others + [session(riding, 14, 17)]).sorted_by(each => each.span.start)
  left_on(all).map(item => item.work)
}

test "the work has to begin before the trip's first minute, and run in it" {
  expect named([session(drafting, 13, 15)]) == [drafting]
  expect named([session(drafting, 13, 14)]) == []
  expect named([session(drafting, each(14, 15), 16)]) == []
  expect named([session(Task { ..research, activity: each(:call, :travel) }, 13, 15)]) == []
}

test "of several, it's the one that began last, then that stopped first, and then by name" {
  expect named([session(drafting, 12, 15), session(research, 13, 16)]) == [research]
  expect named([session(drafting, 13, 16), session(research, 13, 15)]) == [research]
  expect named([session(research, 13, 15), session(drafting, 13, 15)]) == [drafting]
}

test "work that ends or begins with the trip doesn't hide an earlier timer" {
  expect named([session(drafting, 12, 15), session(research, 13, 14), session(research, 14, 15)])
    == [drafting]
}

test "each trip is listed once, by time and then by name" {
  bus = Task { ..riding, description: "bus" }
  sessions = [
    session(drafting, 9, 17),
    session(riding, 10, 11),
    session(riding, 10, 12),
    session(riding, 14, 15),
    session(bus, 14, 16),
  ]
  expect left_on(sessions).map(item => (item.trip, item.start))
    == [(riding, at(10)), (bus, at(14)), (riding, at(14))]
}
