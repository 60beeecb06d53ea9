import ./samples { acme_and_baker, at, chicago, drafting, research, riding, timer }
import ./sheets { DrawnPractice, Sheet, practice_of, timers_of }
import ./tally { Loss }
import ./terms { Minutes, OfficeHours, weekdays }
import ./timers { Span }

const reading = Task { ..drafting, matter: "Audit", description: "reading" }

// Baker's increments are longer than Acme's, so that an entry shows whose terms it got.
fn practice(acme: Terms = Terms { rate: 300 }) -> Practice {
  acme_and_baker(acme, Terms { rate: 200, increment: 15 })
}

// Lists each entry as its description, its real minutes and its billed minutes.
fn summary(timers: [Timer], acme: Terms = Terms { rate: 300 }) -> List<Text> {
  bill(practice(acme), timers).entries.map(entry => {
    "{entry.tally.task.description} {entry.charge.worked.total()} {entry.charge.billed.total()}"
  })
}

test "scraps of a task are joined before they're rounded, but not across midnight" {
  expect summary([9, 10, 11].map(hour => timer(drafting, at(hour), at(hour, 2))))
    == ["drafting 6 6"]
  expect summary([timer(drafting, at(23, 58), at(24, 1))]) == ["drafting 2 6", "drafting 1 6"]
}

test "an interruption comes out of the interrupted task, which says where it went" {
  timers = [timer(drafting, at(9), at(10)), timer(research, at(9, 20), at(9, 30))]
  expect summary(timers) == ["drafting 50 54", "research 10 15"]
  first = bill(practice(), timers).entries[0].tally
  expect first.spans
    == [Span { start: at(9), stop: at(9, 20) }, Span { start: at(9, 30), stop: at(10) }]
  expect first.losses == Map.of_pairs([(Loss { to: research, reason: :interrupted }, Size(10))])
}

test "two timers for one task count their shared minutes once" {
  timers = [
    timer(drafting, at(9), at(11)),
    timer(drafting, at(9), at(11)),
    timer(research, at(10), at(11)),
  ]
  expect summary(timers) == ["drafting 60 60", "research 60 60"]
  expect bill(practice(), timers).entries[0].tally.losses.values() == [60]
}

test "work on a trip replaces the travel, and a trip with nothing left still has an entry" {
  expect summary([timer(riding, at(9), at(11)), timer(research, at(9, 30), at(10))])
    == ["train 90 90", "research 30 30"]
  expect summary([timer(research, at(9), at(12)), timer(riding, at(10), at(11))])
    == ["research 180 180", "train 0 0"]
}

test "a cap covers all the client's matters, cuts travel first, and starts again each day" {
  expect summary(
    [
      timer(riding, at(8), at(9)),
      timer(drafting, at(9), at(10)),
      timer(research, at(10), at(13)),
      timer(reading, at(13), at(13, 30)),
      timer(drafting, at(33), at(36)),
    ],
    Terms { rate: 300, daily_cap: 120 },
  ) == ["train 60 30", "drafting 60 60", "research 180 180", "reading 30 30", "drafting 180 120"]
}

test "a restart doesn't take an interruption's minutes" {
  expect summary([
    timer(drafting, at(9), at(10)),
    timer(research, at(9, 30), at(10, 30)),
    timer(drafting, at(10), at(11)),
  ]) == ["drafting 60 60", "research 60 60"]
}

test "a restart doesn't disguise a forgotten timer" {
  result = bill(practice(), [timer(drafting, at(9), at(15)), timer(drafting, at(15), at(21))])
  expect result.entries.is_empty() and result.set_aside.map(each => each.doubt) == [:too_long]
}

test "a forgotten timer takes nothing from others, until it's confirmed" {
  trip = timer(riding, at(9), at(11))
  long = timer(research, at(10), at(22))
  expect summary([trip, long]) == ["train 120 120"]
  expect summary([trip, Timer { ..long, is_confirmed: true }])
    == ["train 60 60", "research 720 720"]
}

test "a trip is only flagged once restarts are joined, and never for a set-aside timer" {
  left_on = bill(
    practice(),
    each(
      [
        timer(riding, at(9), at(11)),
        timer(research, at(10), at(12)),
        timer(riding, at(11), at(13)),
      ],
      [timer(research, at(9), at(20)), timer(riding, at(10), at(11)), timer(reading, at(9), none)],
      [timer(research, at(9), at(12)), timer(riding, at(10), none), timer(riding, at(11), at(22))],
    ),
  ).left_on
  expect left_on == []
}

test "a forgotten timer for a task of its own changes no entry" (
  sheet: Sheet,
  drawn: DrawnPractice,
  delay: u8,
  never_stops: Bool,
) {
  own = practice_of(drawn)
  honest = timers_of(sheet, drawn.place)
  like = honest.first() else return
  start = like.start + delay - 60
  stop: Minute? = if never_stops { none } else { start + own.longest_timer + 1 }
  left_on = timer(Task { ..like.task, description: "left on" }, start, stop)
  (before, after) = (bill(own, honest), bill(own, honest + [left_on]))
  expect after.entries == before.entries
  expect after.set_aside.size == before.set_aside.size + 1
}

// README.md gives this limit. A restart at 11 turns either sheet into the same timers.
test "where a forgotten timer overlaps one for its own task, their shared minutes are billed" {
  (first_stop, second_stop) = each<(Minute?, Minute?)>((at(11), none), (none, at(11)))
  timers = [
    timer(drafting, at(9), first_stop),
    timer(research, at(9, 15), at(11)),
    timer(drafting, at(9, 30), second_stop),
  ]
  expect summary(timers) == ["research 15 15", "drafting 90 90"]
  expect bill(practice(), timers).set_aside.map(item => item.run)
    == [Run { task: drafting, start: at(9), stop: none }]
}

test "a later timer that never ends doesn't undo a confirmation" {
  long = Timer { ..timer(drafting, at(0), at(9)), is_confirmed: true }
  expect summary([long, Timer { ..long, start: at(10), stop: none }]) == ["drafting 540 540"]
}

test "confirming a long timer doesn't confirm a forgotten one inside it" {
  trial = Timer { ..timer(drafting, at(8), at(22)), is_confirmed: true }
  timers = [trial, timer(research, at(9), at(12)), timer(drafting, at(10), at(21))]
  expect summary(timers) == ["drafting 660 660", "research 180 180"]
  expect bill(practice(), timers).set_aside.map(item => item.run)
    == [Run { task: drafting, start: at(10), stop: at(21) }]
}

test "a tie goes to the first name, whatever its capitals" {
  tied =
    ["Zoning", "appeal"].map(name => timer(Task { ..drafting, description: name }, at(9), at(10)))
  expect summary(tied) == ["appeal 60 60", "Zoning 0 0"]
}

test "an accented letter ties as the plain one does, and only then comes after it" {
  (first, second) = each(("Émile", "Zeller"), ("Émile", "Eve"), ("Emile", "Émile"))
  tied = [second, first].map(name => timer(Task { ..drafting, description: name }, at(9), at(10)))
  expect summary(tied) == ["{first} 60 60", "{second} 0 0"]
}

test "a tie goes by the names as they're spelled" {
  tied = ["draft.", "draft two"].map(
    name => timer(Task { ..drafting, description: name }, at(9), at(10))
  )
  expect summary(tied) == ["draft two 60 60", "draft. 0 0"]
}

test "tasks that are given straight to the library are compared exactly" {
  scraps = [
    timer(drafting, at(9), at(9, 1)),
    timer(Task { ..drafting, description: "drafting." }, at(9, 1), at(9, 2)),
  ]
  expect summary(scraps) == ["drafting 1 6", "drafting. 1 6"]
}

test "a tie goes by client, then by matter, and then by description" {
  (winner, loser) = each(
    (Task { ..drafting, matter: "Zoning", description: "zipping" }, research),
    (reading, drafting),
    (drafting, Task { ..drafting, description: "editing" }),
  )
  entries = bill(practice(), [loser, winner].map(task => timer(task, at(9), at(10)))).entries
  expect entries.map(entry => (entry.tally.task, Int(entry.charge.worked.total())))
    == [(winner, 60), (loser, 0)]
}

test "spelling doesn't decide which of two interrupted tasks a cap cuts" {
  draft = Task { ..drafting, description: each("draft", "draft.", "dra\u{200b}ft") }
  timers = [
    timer(Task { ..drafting, activity: :call }, at(15), at(15, 30)),
    timer(draft, at(15), at(17)),
    timer(Task { ..drafting, description: "draft two" }, at(15), at(19)),
  ]
  capped = practice(Terms { rate: 300, daily_cap: 120, after_hours_percent: 200 })
  expect bill(capped, timers).entries.map(entry => entry.charge.fee) == [150, 450, 0]
}

test "a minute is after hours by the office hours of the client that gets it" {
  early = OfficeHours { opens: 6 * 60, closes: 10 * 60, days: weekdays }
  result = bill(practice(Terms { rate: 300, office_hours: early }), [
    timer(drafting, at(7), at(12)),
    timer(research, at(8, 45), at(11)),
  ])
  expect result.entries.map(entry => entry.charge.worked)
    == [Minutes { ordinary: 105, after_hours: 60 }, Minutes { ordinary: 120, after_hours: 15 }]
}

fn doubts(of: Practice, start: Minute, stop: Minute) -> List<forgotten.Doubt> {
  bill(of, [timer(drafting, start, stop)]).set_aside.map(item => item.doubt)
}

test "the longest timer is the practice's own, whether it's shorter or longer than usual" {
  longest: Size = each(2 * 60, 12 * 60)
  own = Practice { ..practice(), longest_timer: longest }
  expect doubts(own, at(9), at(9, longest)) == []
  expect doubts(own, at(9), at(9, longest + 1)) == [:too_long]
}

test "the night is in the practice's own zone" {
  own = Practice { ..practice(), zone: chicago() }
  expect doubts(own, at(23), at(30)) == []
  expect doubts(own, at(9), at(14)) == [:overnight]
}

test "a client with no terms is refused" {
  expect bill(practice(), [
    timer(Task { ..drafting, client: "Cole" }, at(9), none),
  ]) fails UnknownClient { name: "Cole" }
}
