import ./billing
import ./samples { acme_and_baker, at, drafting, january, research, riding, timer }
import ./terms { Terms }

const monday = january(4)
const tuesday = january(5)
const reading = Task { ..drafting, description: "reading" }

// On Monday, research interrupts drafting, the cap cuts reading, and reading replaces a whole trip.
fn two_days() -> Bill {
  billing.bill(acme_and_baker(Terms { rate: 300, daily_cap: 60 }), [
    timer(drafting, at(9), at(10)),
    timer(research, at(9, 10), at(9, 40)),
    timer(reading, at(11), at(12)),
    timer(riding, at(11), at(12)),
    timer(drafting, at(33), at(34)),
  ])
}

fn on_monday(task: Task, amount: Reduction?) -> WriteDown {
  WriteDown { date: monday, task, amount }
}

fn fees(all: [WriteDown]) -> List<Dollars> {
  apply(two_days(), all).entries.map(entry => entry.charge.fee)
}

test "a write-down lowers that day's fee for that task, and frees no minutes for another" {
  expect fees([]) == [150, 100, 150, 0, 300]
  expect fees([on_monday(drafting, 12.50)]) == [137.50, 100, 150, 0, 300]
  expect fees([on_monday(drafting, each(none, 150))]) == [0, 100, 150, 0, 300]
  expect fees([on_monday(research, none), WriteDown { date: tuesday, task: drafting, amount: 1 }])
    == [150, 0, 150, 0, 299]
}

test "the amount can't be above what rounding and the cap left of the fee" {
  expect fees([on_monday(reading, 150.01)]) fails BadWriteDown { index: 0, problem: :above_fee(_) }
  expect fees([on_monday(riding, 0.01)]) fails BadWriteDown { index: 0, problem: :above_fee(_) }
}

test "a write-down needs an entry" {
  expect fees([
    on_monday(research, 1),
    WriteDown { date: tuesday, task: research, amount: none },
  ]) fails BadWriteDown { index: 1, problem: :no_such_entry }
}

test "an entry is only written down once, even if it had no fee" {
  free = on_monday(each(drafting, riding), none)
  expect fees([free, free]) fails BadWriteDown { index: 1, problem: :already_written_down }
  expect apply(apply(two_days(), [free]), [free]) fails BadWriteDown {
    index: 0,
    problem: :already_written_down,
  }
}
