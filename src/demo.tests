// README.md's example of calling the library.
import billable { Practice, Task, Terms, Timer }
import time
import tzdata

test "the library bills a call that interrupts drafting" {
  zone = tzdata.load("America/Chicago") else panic("that's a zone")
  var practice = Practice { zone, clients: Map() }
  practice.clients["Acme"] = Terms { rate: 300 }
  practice.clients["Baker"] = Terms { rate: 240, increment: 15 }

  moment = time.parse("2027-01-04T09:00:00-06:00") else panic("that's a time")
  nine = billable.minute_at(moment) else panic("that's in range")
  drafting = Task { client: "Acme", matter: "Merger", activity: :work, description: "drafting" }
  call = Task { client: "Baker", matter: "Lease", activity: :call, description: "landlord" }
  day = [
    Timer { task: drafting, start: nine, stop: nine + 60 },
    Timer { task: call, start: nine + 20, stop: nine + 32 },
  ]

  bill = billable.bill(practice, day)
  expect bill.entries.map(entry => entry.charge.fee) == [240, 60]
  expect billable.explain(bill.entries[0], zone)
    .has("It gave up 12 minutes to a call for Baker on Lease, landlord.")
}
