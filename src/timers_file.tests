import ./calendar
import ./samples { acme_and_baker, at, drafting, research, timer, with_clients }
import ./sheets { DrawnPractice, Sheet, practice_of, timers_of }
import ./words

test "timers are read, and names are matched without their capitals or spacing" {
  expect read(
    """
      Date: 2027-01-04
      9 AM to 10:30 AM; Acme; Merger; work; drafting
      22:00 to midnight;ACME ;  merger; Work; Drafting
      11 PM to 9 AM on 2027-01-05; baker; Lease; work; research; Confirmed

      date: 2027-01-05
      4 PM onward; Baker; Lease; call; research
      """,
    acme_and_baker(),
  )
    == [
      timer(drafting, at(9), at(10, 30)),
      timer(drafting, at(22), at(24)),
      Timer { ..timer(research, at(23), at(33)), is_confirmed: true },
      timer(Task { ..research, activity: :call }, at(40), none),
    ]
}

test "a comment doesn't swallow the timer on the next line, however the line ends" {
  ending = each("\r", "\u{2028}")
  expect read(
    "Date: 2027-01-04\n# morning{ending}9 AM to 10 AM; Acme; Merger; work; drafting",
    acme_and_baker(),
  ) == [timer(drafting, at(9), at(10))]
}

test "a name that could be either of two clients is refused" {
  expect read("Date: 2027-01-04\n9 AM to 10 AM; Acme; Merger; work; drafting", with_clients([
    "Acme", "ACME",
  ])) fails BadLine { number: 2, advice: "The terms have more than one client named Acme." }
}

test "whoever the clients are, a timer goes to the only one that sounds like its name" (
  picks: List<u8>,
  typed_pick: u8,
) {
  // Each spelling is listed with how it sounds.
  spellings: List<(Str, Int)> = [
    ("Acme", 1),
    ("ACME", 1),
    ("acme", 1),
    ("\u{c9}mile", 2),
    ("E\u{301}mile", 2),
    ("Emile", 3),
  ]
  clients = Set.of(picks.map(pick => Int(pick) % spellings.size)).map(index => spellings[index])
  (name, sound) = spellings[Int(typed_pick) % spellings.size]
  alike = clients.filter(client => client.1 == sound)
  text = "Date: 2027-01-04\n9 AM to 10 AM; {name}; Merger; work; drafting"
  own = with_clients(clients.map(client => client.0))
  if alike is [only] {
    expect read(text, own)[0].task.client == only.0
  } else {
    expect read(text, own) fails BadLine { number: 2, .. }
  }
}

test "a bad timer is refused, with its line" {
  line = each(
    "2 PM to 1 PM; Acme; Merger; work; drafting",
    "1:00 to 2:00; Acme; Merger; work; drafting",
    "1 PM; Acme; Merger; work; drafting",
    "1 PM to 2 PM on Tuesday; Acme; Merger; work; drafting",
    "1 PM to 2 PM on 9999-12-31; Acme; Merger; work; drafting",
    "1 PM to 2 PM; Cole; Merger; work; drafting",
    "1 PM to 2 PM; Acme; ; work; drafting",
    "1 PM to 2 PM; Acme; Merger; nap; drafting",
    "1 PM to 2 PM; Acme; Merger; work",
    "1 PM to 2 PM; Acme; Merger; work; drafting; sure",
    "Date: 2027-02-30",
  )
  expect read("Date: 2027-01-04\n{line}", acme_and_baker()) fails BadLine { number: 2, .. }
}

expect read("1 PM to 2 PM; Acme; Merger; work; drafting", acme_and_baker()) fails BadLine {
  number: 1,
  ..,
}

// Writes a timer with its times as they'd be read aloud.
fn typed(of: Timer, local: Zone) -> Text {
  ending = if of.stop is some(stop) {
    "to {words.time_at(local, stop)} on {calendar.date_at(local, stop)}"
  } else {
    "onward"
  }

  task = of.task
  "Date: {calendar.date_at(local, of.start)}\n{words.time_at(local, of.start)} {ending}; "
    + "{task.client}; {task.matter}; {task.activity.name}; {task.description}"
    + if of.is_confirmed { "; confirmed" } else { "" }
}

test "timers that are typed as they're spoken read back the same" (
  sheet: Sheet,
  drawn: DrawnPractice,
) {
  own = practice_of(drawn)
  all = timers_of(sheet, drawn.place)
  expect read(all.map(one => typed(one, own.zone)).join("\n"), own) == all
}

test "reading only the timers doesn't drop a write-down without a word" {
  text = """
    Date: 2027-01-04
    9 AM to 10 AM; Acme; Merger; work; drafting
    No charge; Acme; Merger; work; drafting
    """
  expect read(text, acme_and_baker()) fails BadLine { number: 3, .. }
}
