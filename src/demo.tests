// Calls the library as another project would. The first test is README.md's example.
import billable { Practice, Task, Terms, Timer }
import time
import tzdata

test "the library bills a call that interrupts drafting" {
  zone = tzdata.load("America/Chicago") else panic("that's a zone")
  var practice = Practice { zone, clients: Map() }
  practice.clients["Acme"] = Terms { rate: 300 }
  practice.clients["Baker"] = Terms { rate: 240, increment: 15 }

  moment = time.parse("2027-01-04T09:00:00-06:00") else panic("that's a time")
  nine = billable.minute_at(moment) else panic("that's in range")
  drafting = Task { client: "Acme", matter: "Merger", activity: :work, description: "drafting" }
  call = Task { client: "Baker", matter: "Lease", activity: :call, description: "landlord" }
  day = [
    Timer { task: drafting, start: nine, stop: nine + 60 },
    Timer { task: call, start: nine + 20, stop: nine + 32 },
  ]

  bill = billable.bill(practice, day)
  expect bill.entries.map(entry => entry.charge.fee) == [240, 60]
  expect billable.explain(bill.entries[0], zone)
    .has("It gave up 12 minutes to a call for Baker on Lease, landlord.")
}

test "a caller can get the rows, what to check, and a set-aside timer's start" {
  practice = billable.read_terms("Time zone: UTC\nClient: Acme\nRate: 300")
  text = "Date: 2027-01-04\n9 AM to 10 AM; Acme; Will; work; a\n1 PM onward; Acme; Will; work; b"
  bill = billable.bill(practice, billable.read_timers(text, practice))
  expect billable.write_csv(bill.entries).lines()[1..]
    == ["2027-01-04,Acme,Will,work,a,60,0,300.00"]
  expect billable.warnings(bill, practice.zone).map(said => said.contains("Will, b.")) == [true]
  expect time.parse("2027-01-04T13:00:00Z") == billable.moment_of(bill.set_aside[0].run.start)
}

test "a caller is told of a desk timer left on during a trip, and of a timer of under a minute" {
  practice = billable.read_terms("Time zone: UTC\nClient: Acme\nRate: 300")
  text = """
    Date: 2027-01-04
    9 AM to 11 AM; Acme; Will; work; drafting
    10 AM to 11 AM; Acme; Will; travel; taxi
    noon to noon; Acme; Will; call; voicemail
    """
  bill = billable.bill(practice, billable.read_timers(text, practice))
  left_on: billable.LeftOn = bill.left_on[0]
  instant: billable.Instant = bill.instants[0]
  expect [left_on.trip, left_on.work, instant.task].map(task => task.description)
    == ["taxi", "drafting", "voicemail"]
  expect billable.warnings(bill, practice.zone).size == 2
}

test "a caller is told of a timer that began while another for its task was running" {
  practice = billable.read_terms("Time zone: UTC\nClient: Acme\nRate: 300")
  text = """
    Date: 2027-01-04
    9 AM to 11 AM; Acme; Will; work; drafting
    9:30 AM to noon; Acme; Will; call; heir
    10 AM to noon; Acme; Will; work; drafting
    """
  doubled: billable.Doubled = billable.read_bill(text, practice).doubled[0]
  expect doubled.task.description == "drafting"
  expect time.parse("2027-01-04T10:00:00Z") == billable.moment_of(doubled.start)
}

test "a caller can write an entry down, in the file or by itself" {
  practice = billable.read_terms("Time zone: UTC\nClient: Acme\nRate: 300")
  text = "Date: 2027-01-04\n9 AM to 10 AM; Acme; Will; work; drafting"
  full = billable.read_bill(text, practice)
  tally = full.entries[0].tally
  item = billable.WriteDown { date: tally.date, task: tally.task, amount: 50 }
  lowered = billable.write_down(full, [item])
  expect lowered.entries.map(entry => (entry.charge.fee, entry.written_down)) == [(250, 50)]
  expect billable.read_bill("{text}\nWrite down 50; Acme; Will; work; drafting", practice)
    == lowered
}

test "a caller can choose a client and a period" {
  practice = billable.read_terms("Time zone: UTC\nClient: Acme\nRate: 300\nClient: Baker\nRate: 60")
  text = """
    Date: 2027-01-04
    9 AM to 10 AM; Acme; Will; work; drafting
    noon to noon; Acme; Will; call; voicemail
    Date: 2027-01-05
    9 AM to 11 AM; Acme; Will; work; drafting
    1 PM to 2 PM; Baker; Lease; work; reading
    """
  bill = billable.read_bill(text, practice)
  choice = billable.choose(practice, "acme", from: time.Date.parse("2027-01-05"))
  expect billable.chosen_entries(bill, choice) == [bill.entries[1]]
  expect billable.warnings(bill, practice.zone, choice).is_empty()
  expect billable.read_aloud(bill, practice.zone, choice).starts_with("The total is 600 dollars,")
}

test "a caller can write a statement" {
  practice = billable.read_terms("Time zone: UTC\nClient: Acme\nRate: 300")
  bill = billable.read_bill("Date: 2027-01-04\n9 AM to 10 AM; Acme; Will; work; drafting", practice)
  day = bill.entries[0].tally.date
  expect billable.write_statement(bill, practice, "ACME", day, day).lines()[..3] == [
    "Statement for Acme, from January 4, 2027 to January 4, 2027.",
    "The rate is 300 dollars an hour.",
    "The total is 300 dollars, for 1.0 hours.",
  ]
  expect billable.write_statement(bill, practice, "Cole", day, day) fails billable.BadChoice { .. }
}

test "a caller can give a client a minimum for each call" {
  var practice = billable.read_terms("Time zone: UTC\nClient: Acme\nRate: 300")
  practice.clients["Acme"] = Terms { rate: 300, minimum_call: 12 }
  bill = billable.read_bill("Date: 2027-01-04\n9 AM to 9:03 AM; Acme; Will; call; heir", practice)
  expect bill.entries.map(entry => (Int(entry.charge.made_up), entry.charge.fee)) == [(9, 60)]
}
