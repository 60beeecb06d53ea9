import ./samples { at, drafting, research, riding, session }

const phoning = Task { ..research, activity: :call }

// Lists each stretch as its first hour, the hour at which it ends, and its winner.
fn winners(sessions: [Session]) -> List<(Int, Int, Int)> {
  award(sessions).map(stretch => {
    ((stretch.span.start - at(0)) / 60, (stretch.span.stop - at(0)) / 60, Int(stretch.winner))
  })
}

expect winners([]) == []

test "an interruption gets its minutes, and then the earlier work resumes" {
  expect winners([session(drafting, 9, 14), session(research, 10, 13), session(phoning, 11, 12)])
    == [(9, 10, 0), (10, 11, 1), (11, 12, 2), (12, 13, 1), (13, 14, 0)]
}

test "nobody gets the minutes between timers" {
  expect winners([session(drafting, 9, 10), session(research, 11, 12)]) == [(9, 10, 0), (11, 12, 1)]
}

test "work replaces travel, whichever began first" {
  expect winners([session(riding, 9, 12), session(research, 10, 11)])
    == [(9, 10, 0), (10, 11, 1), (11, 12, 0)]
  expect winners([session(research, 9, 11), session(riding, 10, 12)])
    == [(9, 10, 0), (10, 11, 0), (11, 12, 1)]
  expect reason_for_losing(session(riding, 9, 12), session(research, 10, 11)) == :replaced_travel
}

test "of two that began together, the shorter wins, then a call, then the first by name" {
  expect winners([session(phoning, 9, 11), session(drafting, 9, 10)]) == [(9, 10, 1), (10, 11, 0)]
  expect winners([session(drafting, 9, 10), session(phoning, 9, 10)]) == [(9, 10, 1)]
  expect winners([session(drafting, 9, 10), session(research, 9, 10)]) == [(9, 10, 0)]
  expect winners([session(research, 9, 10), session(drafting, 9, 10)]) == [(9, 10, 1)]
  expect reason_for_losing(session(drafting, 9, 10), session(phoning, 9, 10)) == :interrupted
  expect reason_for_losing(session(research, 9, 10), session(drafting, 9, 10)) == :tied
}
