import ./samples { at, chicago, drafting, research, run }

fn doubt(of: Run, confirmed: [Run] = [], local: Zone = Zone.new_utc()) -> Doubt? {
  sifted = sift([of], confirmed, local, 8 * 60)
  expect sifted.sessions.size + sifted.set_aside.size == 1
  sifted.set_aside.first()?.doubt
}

test "a run that never ended is set aside, even if it's confirmed" {
  expect doubt(run(drafting, at(9), none), [run(drafting, at(9), none)]) == :never_stopped
}

test "a run over the limit is set aside" {
  expect doubt(run(drafting, at(9), at(17))) is none
  expect doubt(run(drafting, at(9), at(17, 1))) == :too_long
}

test "a run of over four hours that's going at 4 AM is set aside" {
  expect doubt(run(drafting, at(23), at(30))) == :overnight
  expect doubt(run(drafting, at(4), at(8, 1))) == :overnight
  expect doubt(run(drafting, at(23), at(28, 1))) == :overnight
  expect doubt(run(drafting, at(23), at(28))) is none
  expect doubt(run(drafting, at(4, 1), at(11))) is none
  expect doubt(run(drafting, at(2), at(6))) is none
}

test "the night is local" {
  expect doubt(run(drafting, at(23), at(30)), local: chicago()) is none
  expect doubt(run(drafting, at(9), at(14)), local: chicago()) == :overnight
}

test "a long run is kept if the confirmed timers of its task make just that run" {
  long = run(drafting, at(9), at(20))
  expect doubt(long, [long]) is none
  expect doubt(long, [run(drafting, at(9), at(19))]) == :too_long
  expect doubt(long, [run(drafting, at(10), at(20))]) == :too_long
  expect doubt(long, [run(drafting, at(8), at(21))]) == :too_long
  expect doubt(long, [run(drafting, at(9), none)]) == :too_long
  expect doubt(long, [Run { ..long, task: research }]) == :too_long
}
