import ./samples { at, bill_for, drafting, plain, research, riding, timer }
import ./terms { Terms }
import ./timers { Task, Timer }
import ./write_downs { WriteDown }

fn first_entry(timers: [Timer], acme: Terms = plain) -> List<Text> {
  explain(bill_for(timers, acme).entries[0], Zone.new_utc())
}

test "an entry that nothing changed takes three sentences" {
  expect first_entry([timer(drafting, at(9), at(10))]) == [
    "This is work for Acme on Merger, drafting.",
    "It comes to 300 dollars, for 1 hour.",
    "You spent 1 hour, from 9 AM to 10 AM.",
  ]
}

test "an interruption, rounding, the cap and the after-hours rate are each explained" {
  call = timer(Task { ..research, activity: :call, description: "landlord" }, at(17), at(17, 10))
  expect first_entry([timer(drafting, at(16), at(19)), call], Terms {
    ..plain,
    daily_cap: 120,
    after_hours_percent: 150,
  })
    == [
      "This is work for Acme on Merger, drafting.",
      "It comes to 750 dollars, for 2 hours.",
      "You spent 2 hours and 50 minutes, in 2 parts between 4 PM and 7 PM.",
      "It gave up 10 minutes to a call for Baker on Lease, landlord.",
      "Rounding to increments of 6 minutes added 4 minutes.",
      "The daily cap of 2 hours removed 54 minutes.",
      "It bills 1 hour after hours at 150 percent of your rate.",
    ]
}

test "travel says what replaced it, and its rate" {
  trip = [timer(riding, at(9), at(11)), timer(research, at(10), at(10, 31))]
  expect first_entry(trip, Terms { ..plain, travel_percent: 50, rounding: :down })[3..] == [
    "Of the trip, 31 minutes counted instead as work for Baker on Lease, research.",
    "Rounding to increments of 6 minutes removed 5 minutes.",
    "It bills 1 hour and 24 minutes of travel at 50 percent of your rate.",
  ]
}

test "unpaid time is explained" {
  unpaid = Terms { ..plain, travel_percent: 0, after_hours_percent: 0 }
  expect first_entry([timer(riding, at(9), at(10))], unpaid)[3..]
    == ["This client does not pay for travel, which leaves out 1 hour."]
  expect first_entry([timer(drafting, at(16), at(17, 30))], unpaid)[3..]
    == ["This client does not pay for work after hours, which leaves out 30 minutes."]
}

test "a minimum is explained after unpaid time, and before rounding and the cap" {
  terms = Terms { ..plain, minimum_call: 61, after_hours_percent: 0, daily_cap: 60 }
  expect first_entry([timer(Task { ..drafting, activity: :call }, at(16), at(17, 10))], terms)[1..]
    == [
      "It comes to 300 dollars, for 1 hour.",
      "You spent 1 hour and 10 minutes, from 4 PM to 5:10 PM.",
      "This client does not pay for work after hours, which leaves out 10 minutes.",
      "The minimum of 1 hour and 1 minute for each call added 1 minute.",
      "Rounding to increments of 6 minutes added 5 minutes.",
      "The daily cap of 1 hour removed 6 minutes.",
    ]
}

test "an entry with no time left says so" {
  tied = bill_for([timer(drafting, at(9), at(10)), timer(research, at(9), at(10))])
  expect explain(tied.entries[1], Zone.new_utc())[1..] == [
    "Nothing is billed.",
    "All of its time went to other tasks.",
    "It lost a tie for 1 hour to work for Acme on Merger, drafting.",
  ]
}

fn written_down(amount: write_downs.Reduction?, acme: Terms) -> List<Text> {
  bill = bill_for([timer(riding, at(9), at(10))], acme)
  item = WriteDown { date: bill.entries[0].tally.date, task: riding, amount }
  explain(write_downs.apply(bill, [item]).entries[0], Zone.new_utc())
}

test "a write-down is explained last, unless there was no fee to lower" {
  half = Terms { ..plain, travel_percent: 50 }
  expect written_down(50, half)[1..] == [
    "It comes to 100 dollars, for 1 hour.",
    "You spent 1 hour, from 9 AM to 10 AM.",
    "It bills 1 hour of travel at 50 percent of your rate.",
    "You wrote it down by 50 dollars.",
  ]
  expect written_down(none, half)[1] == "It comes to 0 dollars, for 1 hour."
  expect written_down(none, half).last() == "You wrote it down by 150 dollars."
  expect written_down(none, Terms { rate: 0 }).last() == "You spent 1 hour, from 9 AM to 10 AM."
}
