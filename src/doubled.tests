import ./samples { at, drafting, research, session }

fn found_in(sessions: [Session]) -> List<(Task, Minute)> {
  find(sessions.sorted_by(each => each.span.start)).map(item => (item.task, item.start))
}

test "another task's timer has to be running in that minute, whatever its activity" {
  twice: List<Session> = [session(drafting, 9, 14), session(drafting, 11, 13)]
  other = Task { ..research, activity: each(timers.Activity.all) }
  expect found_in(twice + [session(other, each(8, 10, 11), 12)]) == [(drafting, at(11))]
  expect found_in(twice + [session(other, 10, 11), session(other, 12, 13)]) == []
}

test "the task's other timer has to have begun earlier, and not have stopped" {
  (from, to) = each((11, 14), (9, 11))
  expect found_in([
    session(research, 8, 15),
    session(drafting, from, to),
    session(drafting, 11, 13),
  ]) == []
}

test "the span has all the task's timers that were running then, and no others" {
  sessions = [
    session(drafting, 7, 8),
    session(research, 7, 17),
    session(drafting, 9, 14),
    session(drafting, 11, 12),
    session(drafting, 11, 13),
    session(drafting, 15, 16),
  ]
  expect find(sessions)
    == [Doubled { task: drafting, start: at(11), span: Span { start: at(9), stop: at(14) } }]
}

test "they're listed by time, then by name, and then by activity" {
  call = Task { ..drafting, activity: :call }
  sessions =
    [research, call, drafting].flat_map(task => [session(task, 9, 14), session(task, 11, 13)])
  expect found_in(sessions + [session(research, 10, 14)])
    == [(research, at(10)), (drafting, at(11)), (call, at(11)), (research, at(11))]
}
