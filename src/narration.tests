import ./billing
import ./samples { acme_and_baker, at, bill_for, chicago, drafting, research, timer }
import ./sheets { DrawnPractice, Sheet, practice_of, timers_of }
import ./terms { Practice }
import ./words { task_name }

expect read_aloud(bill_for([]), Zone.new_utc()) == "There is nothing to bill.\n"

test "the totals come first, then what to check, and then each day" {
  bill = bill_for([
    timer(drafting, at(9), at(10)),
    timer(research, at(10), at(11)),
    timer(drafting, at(33), at(34)),
    timer(research, at(36), none),
  ])
  expect read_aloud(bill, Zone.new_utc()) == """
    The total is 800 dollars, for 3 hours.
    Acme is billed 600 dollars, for 2 hours.
    Baker is billed 200 dollars, for 1 hour.

    You have 1 thing to check.
    A timer was set aside and is not billed. It is work for Baker on Lease, research. Counting any restarts, it ran from noon on Tuesday, January 5, 2027, and was never stopped. Give it a stop time.

    Monday, January 4, 2027 has 2 entries.
    Entry 1. This is work for Acme on Merger, drafting. It comes to 300 dollars, for 1 hour. You spent 1 hour, from 9 AM to 10 AM.
    Entry 2. This is work for Baker on Lease, research. It comes to 200 dollars, for 1 hour. You spent 1 hour, from 10 AM to 11 AM.

    Tuesday, January 5, 2027 has 1 entry.
    Entry 1. This is work for Acme on Merger, drafting. It comes to 300 dollars, for 1 hour. You spent 1 hour, from 9 AM to 10 AM.

    """
}

test "whatever the bill, each set-aside timer and each tie is announced" (
  sheet: Sheet,
  drawn: DrawnPractice,
) {
  practice = practice_of(drawn)
  bill = billing.bill(practice, timers_of(sheet, drawn.place))
  spoken = read_aloud(bill, practice.zone)
  announced = spoken.lines().filter(line => line.starts_with("A timer was set aside"))
  expect announced.size == bill.set_aside.size
  for index, item in bill.set_aside {
    task = item.run.task
    expect announced[index].contains("for {task.client} on {task.matter}, {task.description}.")
    expect announced[index].contains(
      "from {words.time_and_date_at(practice.zone, item.run.start)},"
    )
    if item.run.stop is some(stop) {
      expect announced[index].contains("to {words.time_and_date_at(practice.zone, stop)}.")
    }
  }

  ties = bill.entries.sum(entry => entry.tally.losses.count((loss, _) => loss.reason == :tied))
  expect spoken.count("two timers started together") == ties
}

test "whatever the bill, each flagged trip and timer of under a minute is announced" (
  sheet: Sheet,
  drawn: DrawnPractice,
) {
  practice = practice_of(drawn)
  bill = billing.bill(practice, timers_of(sheet, drawn.place))
  lines = read_aloud(bill, practice.zone).lines()
  of_trips = lines.filter(line => line.starts_with("A work timer was already running"))
  expect of_trips.size == bill.left_on.size
  for index, item in bill.left_on {
    began = words.time_and_date_at(practice.zone, item.start)
    expect of_trips[index].contains("The trip is {task_name(item.trip)}. It began at {began}.")
    expect of_trips[index].contains("The timer is {task_name(item.work)}.")
  }

  of_instants = lines.filter(line => line.starts_with("A timer started and stopped"))
  expect of_instants.size == bill.instants.size
  for index, instant in bill.instants {
    moment = words.time_and_date_at(practice.zone, instant.minute)
    expect of_instants[index].contains("It is {task_name(instant.task)}. It was at {moment}.")
  }
}

test "whatever the bill, each fee is spoken, and the totals add them up" (
  sheet: Sheet,
  drawn: DrawnPractice,
) {
  practice = practice_of(drawn)
  bill = billing.bill(practice, timers_of(sheet, drawn.place))
  spoken = read_aloud(bill, practice.zone)
  said = spoken.lines().filter(line => line.starts_with("Entry "))
  expect said.size == bill.entries.size

  var cents = Map<Text, Int>(), minutes = Map<Text, Int>()
  for index, entry in bill.entries {
    billed = entry.charge.billed.total()
    expect said[index].contains(
      if billed == 0 {
        "Nothing is billed."
      } else {
        "It comes to {in_words(entry.charge.fee.units, billed)}."
      }
    )
    cents.get_or_insert(entry.tally.task.client, 0) += entry.charge.fee.units
    minutes.get_or_insert(entry.tally.task.client, 0) += billed
  }

  for client, owed in cents {
    expect spoken.contains("\n{client} is billed {in_words(owed, minutes[client])}.\n")
    expect spoken.starts_with(
      "The total is {in_words(cents.values().sum(), minutes.values().sum())}.\n"
    )
  }
}

fn in_words(cents: Int, minutes: Int) -> Text {
  "{money(terms.Dollars.units(cents))}, for {duration(minutes)}"
}

test "times and dates are spoken in the practice's zone" {
  local = chicago()
  practice = Practice { ..acme_and_baker(), zone: local }
  expect read_aloud(billing.bill(practice, [timer(drafting, at(26), at(27))]), local).ends_with("""
    Monday, January 4, 2027 has 1 entry.
    Entry 1. This is work for Acme on Merger, drafting. It comes to 300 dollars, for 1 hour. You spent 1 hour, from 8 PM to 9 PM.

    """)
}
