import ./billing
import ./bills { Bill }
import ./samples { acme_and_baker, at, drafting, research, timer }
import ./sheets { DrawnPractice, Sheet, practice_of, timers_of, with_many_calls }
import ./terms { OfficeHours }
import ./timers { Timer }

const landlord = Task { ..research, activity: :call, description: "landlord" }
const status = Task { ..drafting, activity: :call, description: "status" }
const twelve = Terms { rate: 240, minimum_call: 12 }

// Lists the minutes that were added to each entry. Acme has no minimum.
fn added(timers: [Timer], baker: Terms = twelve) -> List<Int> {
  billing.bill(acme_and_baker(baker: baker), timers).entries.map(entry => Int(entry.charge.made_up))
}

test "each call is made up separately, and a long one makes up for no other" {
  expect [1, 11, 12, 13].flat_map(length => added([timer(landlord, at(9), at(9, length))]))
    == [11, 1, 0, 0]
  expect added([timer(landlord, at(9), at(9, 3)), timer(landlord, at(10), at(10, 20))]) == [9]
  expect added([timer(landlord, at(9), at(9, 3)), timer(landlord, at(9, 4), at(9, 6))]) == [19]
}

test "work, travel and another client's calls have no minimum" {
  task = each(research, Task { ..research, activity: :travel }, status)
  expect added([timer(task, at(9), at(9, 3))]) == [0]
}

test "an interrupted call is one call, as long as the minutes that it got" {
  expect added([timer(landlord, at(9), at(9, 20)), timer(status, at(9, 2), at(9, 17))]) == [7, 0]
}

test "timers that overlap or have no gap between them are one call" {
  (first_stop, second_start, second_stop) =
    each((5, 3, 8), (8, 3, 5), (5, 0, 8), (8, 0, 8), (5, 5, 8))
  expect added([
    timer(landlord, at(9), at(9, first_stop)),
    timer(landlord, at(9, second_start), at(9, second_stop)),
  ]) == [4]
}

test "a timer that's set aside is no call, and doesn't join those inside it" {
  forgotten = timer(landlord, at(9), each<Minute?>(none, at(20)))
  expect added([forgotten]) == []
  expect added([forgotten, timer(landlord, at(10), at(10, 3)), timer(landlord, at(11), at(11, 4))])
    == [17]
}

test "a call that got no minutes has nothing added, even beside one that did" {
  lost = [timer(landlord, at(9), at(9, 3)), timer(status, at(9), at(9, 3))]
  expect added(lost) == [0, 0]
  expect added(lost + [timer(landlord, at(10), at(10, 4)), timer(landlord, at(11), at(11))])
    == [0, 8]
}

test "a call that crosses midnight is made up once, on the day of the first minute that it got" {
  late = timer(landlord, at(23, 57), at(24, 2))
  expect added([late]) == [7, 0]
  expect added([late, timer(status, at(23, 57), at(24))]) == [0, 0, 10]
}

test "minutes that the client doesn't pay for are no part of a call" {
  unpaid = Terms { ..twelve, after_hours_percent: 0 }
  expect added([timer(landlord, at(16, 56), at(17, 10))], unpaid) == [8]
  expect added([timer(landlord, at(19), at(19, 3))], unpaid) == [0]

  mornings = OfficeHours { opens: 0, closes: 12 * 60, days: [true; 7] }
  expect added([timer(landlord, at(23, 57), at(24, 2))], Terms { ..unpaid, office_hours: mornings })
    == [0, 10]
}

test "a minimum takes no real minute, and changes nothing for a client that has none" (
  sheet: Sheet,
  drawn: DrawnPractice,
) {
  practice = practice_of(drawn)
  var without = copy practice
  for _, edit agreed in without.clients { agreed.minimum_call = none }
  all = timers_of(with_many_calls(sheet), drawn.place)
  (before, after) = (billing.bill(without, all), billing.bill(practice, all))
  expect after.entries.map(entry => entry.tally) == before.entries.map(entry => entry.tally)
  expect Bill { ..after, entries: before.entries } == before
  for index, entry in after.entries {
    if entry.terms.minimum_call is none { expect entry == before.entries[index] }
    if entry.terms.daily_cap is none { expect entry.charge.fee >= before.entries[index].charge.fee }
  }
}

test "a minimum's minutes use up the cap, and leave a later entry's real minutes alone" {
  practice = acme_and_baker(baker: Terms { ..twelve, daily_cap: 60 })
  timers = [timer(landlord, at(9), at(9, 3)), timer(research, at(10), at(10, 54))]
  entries = billing.bill(practice, timers).entries
  expect entries.map(entry => (Int(entry.charge.worked.total()), Int(entry.charge.billed.total())))
    == [(3, 12), (54, 48)]
}
