import ./samples { at, drafting, research, run, timer }

test "a restart without a gap leaves one run, whatever the order" {
  expect join([timer(drafting, at(10), at(11)), timer(drafting, at(9), at(10))])
    == [run(drafting, at(9), at(11))]
  expect join([timer(drafting, at(9), at(10)), timer(drafting, at(10), none)])
    == [run(drafting, at(9), none)]
}

test "a gap or another task makes a new run" {
  expect join([timer(drafting, at(9), at(10)), timer(drafting, at(10, 1), at(11))]).size == 2
  expect join([timer(drafting, at(9), at(10)), timer(research, at(10), at(11))]).size == 2
}

test "a short timer stays apart from a forgotten one for the same task" {
  expect join([timer(drafting, at(9), none), timer(drafting, at(34), at(35))])
    == [run(drafting, at(34), at(35)), run(drafting, at(9), none)]
}

expect join([timer(drafting, at(9), at(9))]) == []

type Small = Int where 0 <= it <= 8

test "at every minute, a task has as many runs as timers" (drawn: List<(Bool, Small, Small?)>) {
  all = drawn.map(((is_drafting, start, length)) => {
    timer(if is_drafting { drafting } else { research }, start, length.map(n => start + n))
  })

  runs = join(all)
  for task in [drafting, research] {
    for minute in 0..20 {
      expect runs.count(r => r.task == task and r.start <= minute < (r.stop else 99))
        == all.count(t => t.task == task and t.start <= minute < (t.stop else 99))
    }
  }
}
