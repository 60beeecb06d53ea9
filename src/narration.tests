import ./billing
import ./samples { acme_and_baker, at, chicago, drafting, january, research, riding, timer }
import ./sheets { DrawnPractice, Sheet, practice_of, timers_of }
import ./terms { Practice }
import ./timers { Minute, Timer }
import ./write_downs { WriteDown }

const plain = Terms { rate: 300 }

fn bill_for(timers: [Timer], acme: Terms = plain) -> Bill {
  billing.bill(acme_and_baker(acme), timers)
}

fn first_entry(timers: [Timer], acme: Terms = plain) -> List<Text> {
  explain(bill_for(timers, acme).entries[0], Zone.new_utc())
}

test "an entry that nothing changed takes three sentences" {
  expect first_entry([timer(drafting, at(9), at(10))]) == [
    "This is work for Acme on Merger, drafting.",
    "It comes to 300 dollars, for 1 hour.",
    "You spent 1 hour, from 9 AM to 10 AM.",
  ]
}

test "an interruption, rounding, the cap and the after-hours rate are each explained" {
  call = timer(Task { ..research, activity: :call, description: "landlord" }, at(17), at(17, 10))
  expect first_entry([timer(drafting, at(16), at(19)), call], Terms {
    ..plain,
    daily_cap: 120,
    after_hours_percent: 150,
  })
    == [
      "This is work for Acme on Merger, drafting.",
      "It comes to 750 dollars, for 2 hours.",
      "You spent 2 hours and 50 minutes, in 2 parts between 4 PM and 7 PM.",
      "It gave up 10 minutes to a call for Baker on Lease, landlord.",
      "Rounding to increments of 6 minutes added 4 minutes.",
      "The daily cap of 2 hours removed 54 minutes.",
      "It bills 1 hour after hours at 150 percent of your rate.",
    ]
}

test "travel says what replaced it, and its rate" {
  trip = [timer(riding, at(9), at(11)), timer(research, at(10), at(10, 31))]
  expect first_entry(trip, Terms { ..plain, travel_percent: 50, rounding: :down })[3..] == [
    "Of the trip, 31 minutes counted instead as work for Baker on Lease, research.",
    "Rounding to increments of 6 minutes removed 5 minutes.",
    "It bills 1 hour and 24 minutes of travel at 50 percent of your rate.",
  ]
}

test "unpaid time is explained" {
  unpaid = Terms { ..plain, travel_percent: 0, after_hours_percent: 0 }
  expect first_entry([timer(riding, at(9), at(10))], unpaid)[3..]
    == ["This client does not pay for travel, which leaves out 1 hour."]
  expect first_entry([timer(drafting, at(16), at(17, 30))], unpaid)[3..]
    == ["This client does not pay for work after hours, which leaves out 30 minutes."]
}

test "a minimum is explained after unpaid time, and before rounding and the cap" {
  terms = Terms { ..plain, minimum_call: 61, after_hours_percent: 0, daily_cap: 60 }
  expect first_entry([timer(Task { ..drafting, activity: :call }, at(16), at(17, 10))], terms)[1..]
    == [
      "It comes to 300 dollars, for 1 hour.",
      "You spent 1 hour and 10 minutes, from 4 PM to 5:10 PM.",
      "This client does not pay for work after hours, which leaves out 10 minutes.",
      "The minimum of 1 hour and 1 minute for each call added 1 minute.",
      "Rounding to increments of 6 minutes added 5 minutes.",
      "The daily cap of 1 hour removed 6 minutes.",
    ]
}

test "an entry with no time left says so" {
  tied = bill_for([timer(drafting, at(9), at(10)), timer(research, at(9), at(10))])
  expect explain(tied.entries[1], Zone.new_utc())[1..] == [
    "Nothing is billed.",
    "All of its time went to other tasks.",
    "It lost a tie for 1 hour to work for Acme on Merger, drafting.",
  ]
}

fn warnings_for(timers: [Timer]) -> List<Text> { warnings(bill_for(timers), Zone.new_utc()) }

test "each timer that's set aside is announced, with the reason and what to do" {
  opening = "A timer was set aside and is not billed. It is work for Acme on Merger, drafting. "
  expect warnings_for([timer(drafting, at(9), at(18))]) == [
    opening
      + "Counting any restarts, "
      + "it ran from 9 AM on Monday, January 4, 2027, to 6 PM on Monday, January 4, 2027. "
      + "That is 9 hours without a break. Correct it, or mark each of its parts confirmed.",
  ]
  expect warnings_for([timer(drafting, at(23), at(30))]) == [
    opening
      + "Counting any restarts, "
      + "it ran from 11 PM on Monday, January 4, 2027, to 6 AM on Tuesday, January 5, 2027. "
      + "That is 7 hours through the night. Correct it, or mark each of its parts confirmed.",
  ]
}

test "a warning says so if some of a set-aside timer's minutes still counted for its task" {
  expect warnings_for([timer(drafting, at(9), at(23)), timer(drafting, at(17), none)]) == [
    "A timer was set aside and is not billed. It is work for Acme on Merger, drafting. "
      + "Counting any restarts, "
      + "it ran from 9 AM on Monday, January 4, 2027, and was never stopped. Give it a stop time. "
      + "This task had another timer going too, so 6 hours of that time still counted, "
      + "starting at 5 PM on Monday, January 4, 2027. "
      + "Either timer may have been left running, so check both.",
  ]
}

test "a tie is announced" {
  expect warnings_for([timer(research, at(9), at(10)), timer(drafting, at(9), at(10))]) == [
    "On Monday, January 4, 2027, two timers started together and stopped together. "
      + "By alphabetical order, 1 hour went to work for Acme on Merger, drafting. "
      + "The other timer is work for Baker on Lease, research. "
      + "If that is wrong, correct one of them.",
  ]
}

test "set-aside timers and ties come before trips and timers of under a minute" {
  said = warnings_for([
    timer(riding, at(7), at(7)),
    timer(drafting, at(8), at(10)),
    timer(riding, at(9), at(10)),
    timer(drafting, at(11), at(12)),
    timer(research, at(11), at(12)),
    timer(research, at(13), none),
  ])
  expect said.map(warning => warning.first_bytes(15))
    == ["A timer was set", "On Monday, Janu", "A work timer wa", "A timer started"]
}

expect read_aloud(bill_for([]), Zone.new_utc()) == "There is nothing to bill.\n"

test "the totals come first, then what to check, and then each day" {
  bill = bill_for([
    timer(drafting, at(9), at(10)),
    timer(research, at(10), at(11)),
    timer(drafting, at(33), at(34)),
    timer(research, at(36), none),
  ])
  expect read_aloud(bill, Zone.new_utc()) == """
    The total is 800 dollars, for 3 hours.
    Acme is billed 600 dollars, for 2 hours.
    Baker is billed 200 dollars, for 1 hour.

    You have 1 thing to check.
    A timer was set aside and is not billed. It is work for Baker on Lease, research. Counting any restarts, it ran from noon on Tuesday, January 5, 2027, and was never stopped. Give it a stop time.

    Monday, January 4, 2027 has 2 entries.
    Entry 1. This is work for Acme on Merger, drafting. It comes to 300 dollars, for 1 hour. You spent 1 hour, from 9 AM to 10 AM.
    Entry 2. This is work for Baker on Lease, research. It comes to 200 dollars, for 1 hour. You spent 1 hour, from 10 AM to 11 AM.

    Tuesday, January 5, 2027 has 1 entry.
    Entry 1. This is work for Acme on Merger, drafting. It comes to 300 dollars, for 1 hour. You spent 1 hour, from 9 AM to 10 AM.

    """
}

test "whatever the bill, each set-aside timer and each tie is announced" (
  sheet: Sheet,
  drawn: DrawnPractice,
) {
  practice = practice_of(drawn)
  bill = billing.bill(practice, timers_of(sheet, drawn.place))
  spoken = read_aloud(bill, practice.zone)
  announced = spoken.lines().filter(line => line.starts_with("A timer was set aside"))
  expect announced.size == bill.set_aside.size
  for index, item in bill.set_aside {
    task = item.run.task
    expect announced[index].contains("for {task.client} on {task.matter}, {task.description}.")
    expect announced[index].contains(
      "from {words.time_and_date_at(practice.zone, item.run.start)},"
    )
    if item.run.stop is some(stop) {
      expect announced[index].contains("to {words.time_and_date_at(practice.zone, stop)}.")
    }
  }

  ties = bill.entries.sum(entry => entry.tally.losses.count((loss, _) => loss.reason == :tied))
  expect spoken.count("two timers started together") == ties
}

test "whatever the bill, each flagged trip and timer of under a minute is announced" (
  sheet: Sheet,
  drawn: DrawnPractice,
) {
  practice = practice_of(drawn)
  bill = billing.bill(practice, timers_of(sheet, drawn.place))
  lines = read_aloud(bill, practice.zone).lines()
  of_trips = lines.filter(line => line.starts_with("A work timer was already running"))
  expect of_trips.size == bill.left_on.size
  for index, item in bill.left_on {
    began = words.time_and_date_at(practice.zone, item.start)
    expect of_trips[index].contains("The trip is {task_name(item.trip)}. It began at {began}.")
    expect of_trips[index].contains("The timer is {task_name(item.work)}.")
  }

  of_instants = lines.filter(line => line.starts_with("A timer started and stopped"))
  expect of_instants.size == bill.instants.size
  for index, instant in bill.instants {
    moment = words.time_and_date_at(practice.zone, instant.minute)
    expect of_instants[index].contains("It is {task_name(instant.task)}. It was at {moment}.")
  }
}

test "whatever the bill, a warning owns up to just the minutes that still counted" (
  sheet: Sheet,
  drawn: DrawnPractice,
) {
  practice = practice_of(drawn)
  bill = billing.bill(practice, timers_of(sheet, drawn.place))
  said = warnings(bill, practice.zone)
  for index, item in bill.set_aside {
    var counted = List<Minute>()
    for entry in bill.entries.filter(each => each.tally.task == item.run.task) {
      for span in entry.tally.spans {
        for minute in span.start..span.stop { counted.push(minute) }
      }
    }

    counted.retain(minute => item.run.start <= minute < (item.run.stop else (minute + 1)))
    if counted.min() is some(first) {
      expect said[index].contains("so {duration(counted.size)} of that time still counted,")
      expect said[index].contains("starting at {words.time_and_date_at(practice.zone, first)}.")
    } else {
      expect not said[index].contains("still counted")
    }
  }
}

test "whatever the bill, each fee is spoken, and the totals add them up" (
  sheet: Sheet,
  drawn: DrawnPractice,
) {
  practice = practice_of(drawn)
  bill = billing.bill(practice, timers_of(sheet, drawn.place))
  spoken = read_aloud(bill, practice.zone)
  said = spoken.lines().filter(line => line.starts_with("Entry "))
  expect said.size == bill.entries.size

  var cents = Map<Text, Int>(), minutes = Map<Text, Int>()
  for index, entry in bill.entries {
    billed = entry.charge.billed.total()
    expect said[index].contains(
      if billed == 0 {
        "Nothing is billed."
      } else {
        "It comes to {in_words(entry.charge.fee.units, billed)}."
      }
    )
    cents.get_or_insert(entry.tally.task.client, 0) += entry.charge.fee.units
    minutes.get_or_insert(entry.tally.task.client, 0) += billed
  }

  for client, owed in cents {
    expect spoken.contains("\n{client} is billed {in_words(owed, minutes[client])}.\n")
    expect spoken.starts_with(
      "The total is {in_words(cents.values().sum(), minutes.values().sum())}.\n"
    )
  }
}

fn in_words(cents: Int, minutes: Int) -> Text {
  "{money(terms.Dollars.units(cents))}, for {duration(minutes)}"
}

test "times and dates are spoken in the practice's zone" {
  local = chicago()
  practice = Practice { ..acme_and_baker(), zone: local }
  expect read_aloud(billing.bill(practice, [timer(drafting, at(26), at(27))]), local).ends_with("""
    Monday, January 4, 2027 has 1 entry.
    Entry 1. This is work for Acme on Merger, drafting. It comes to 300 dollars, for 1 hour. You spent 1 hour, from 8 PM to 9 PM.

    """)
}

fn written_down(amount: write_downs.Reduction?, acme: Terms) -> List<Text> {
  bill = bill_for([timer(riding, at(9), at(10))], acme)
  item = WriteDown { date: bill.entries[0].tally.date, task: riding, amount }
  explain(write_downs.apply(bill, [item]).entries[0], Zone.new_utc())
}

test "a write-down is explained last, unless there was no fee to lower" {
  half = Terms { ..plain, travel_percent: 50 }
  expect written_down(50, half)[1..] == [
    "It comes to 100 dollars, for 1 hour.",
    "You spent 1 hour, from 9 AM to 10 AM.",
    "It bills 1 hour of travel at 50 percent of your rate.",
    "You wrote it down by 50 dollars.",
  ]
  expect written_down(none, half)[1] == "It comes to 0 dollars, for 1 hour."
  expect written_down(none, half).last() == "You wrote it down by 150 dollars."
  expect written_down(none, Terms { rate: 0 }).last() == "You spent 1 hour, from 9 AM to 10 AM."
}

test "a set-aside timer's warning still tells of minutes that counted outside the period" {
  bill = bill_for([timer(drafting, at(9), none), timer(drafting, at(10), at(11))])
  said = warnings(bill, Zone.new_utc(), Period { from: january(5) })
  expect said == warnings(bill, Zone.new_utc()) and said[0].contains("1 hour of that time")
}

type Step = Int where 0 <= it <= 5

// These crowd three tasks into the two hours around a midnight, and none is set aside.
data Crowded { task: sheets.Few, start: Step, length: Step }

fn Crowded.timer(self) -> Timer {
  task = [drafting, research, riding][@task]
  timer(task, at(23, 30 + @start * 10), at(23, 40 + (@start + @length) * 10))
}

// Whether `late`, as she typed it, should have had some of the minutes that `got` has.
fn was_passed_over(late: Timer, got: Tally, typed: [Timer]) -> Bool {
  if got.task == late.task or (late.task == riding and got.task != riding) { return false }
  for span in got.spans {
    for minute in span.start..span.stop {
      going = typed.filter(each => each.start <= minute < (each.stop else (minute + 1)))
      if going.has(late) and going.all(each => each.task != got.task or each.start < late.start) {
        return true
      }
    }
  }

  false
}

test "a timer only loses time to an earlier one with a warning, unless it's a restart" (
  drawn: [Crowded; 5],
) {
  typed = drawn.map(each => each.timer())
  bill = bill_for(typed)
  said = warnings(bill, Zone.new_utc())
  for late in typed {
    if typed.any(each => each.task == late.task and each.stop == late.start) { continue }
    if bill.entries.any(entry => was_passed_over(late, entry.tally, typed)) {
      began = words.time_and_date_at(Zone.new_utc(), late.start)
      expect said.any(
        warning => warning.contains("It is {task_name(late.task)}. It began at {began}.")
      )
    }
  }
}

test "a day that bills work which ran into a trip is warned, wherever the trip began" (
  desk: Crowded,
  trip: Crowded,
) {
  (work, ride) = (Crowded { ..desk, task: 0 }.timer(), Crowded { ..trip, task: 2 }.timer())
  if not (work.start < ride.start and work.stop is some(stop) and ride.start < stop) { return }
  bill = bill_for([work, ride])
  for day in [january(4), january(5)] {
    is_billed = bill.entries.any(entry => entry.tally.date == day and entry.tally.task == drafting)
    expect warnings(bill, Zone.new_utc(), Period { from: day, to: day }).size == Int(is_billed)
  }
}
