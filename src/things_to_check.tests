import ./billing
import ./samples { at, bill_for, drafting, january, research, riding, timer }
import ./sheets { DrawnPractice, Sheet, practice_of, timers_of }
import ./timers { Minute, Timer }

fn warnings_for(timers: [Timer]) -> List<Text> { warnings(bill_for(timers), Zone.new_utc()) }

test "each timer that's set aside is announced, with the reason and what to do" {
  opening = "A timer was set aside and is not billed. It is work for Acme on Merger, drafting. "
  expect warnings_for([timer(drafting, at(9), at(18))]) == [
    opening
      + "Counting any restarts, "
      + "it ran from 9 AM on Monday, January 4, 2027, to 6 PM on Monday, January 4, 2027. "
      + "That is 9 hours without a break. Correct it, or mark each of its parts confirmed.",
  ]
  expect warnings_for([timer(drafting, at(23), at(30))]) == [
    opening
      + "Counting any restarts, "
      + "it ran from 11 PM on Monday, January 4, 2027, to 6 AM on Tuesday, January 5, 2027. "
      + "That is 7 hours through the night. Correct it, or mark each of its parts confirmed.",
  ]
}

test "a warning says so if some of a set-aside timer's minutes still counted for its task" {
  expect warnings_for([timer(drafting, at(9), at(23)), timer(drafting, at(17), none)]) == [
    "A timer was set aside and is not billed. It is work for Acme on Merger, drafting. "
      + "Counting any restarts, "
      + "it ran from 9 AM on Monday, January 4, 2027, and was never stopped. Give it a stop time. "
      + "This task had another timer going too, so 6 hours of that time still counted, "
      + "starting at 5 PM on Monday, January 4, 2027. "
      + "Either timer may have been left running, so check both.",
  ]
}

test "a tie is announced" {
  expect warnings_for([timer(research, at(9), at(10)), timer(drafting, at(9), at(10))]) == [
    "On Monday, January 4, 2027, two timers started together and stopped together. "
      + "By alphabetical order, 1 hour went to work for Acme on Merger, drafting. "
      + "The other timer is work for Baker on Lease, research. "
      + "If that is wrong, correct one of them.",
  ]
}

test "set-aside timers and ties come before trips and timers of under a minute" {
  said = warnings_for([
    timer(riding, at(7), at(7)),
    timer(drafting, at(8), at(10)),
    timer(riding, at(9), at(10)),
    timer(drafting, at(11), at(12)),
    timer(research, at(11), at(12)),
    timer(research, at(13), none),
  ])
  expect said.map(warning => warning.first_bytes(15))
    == ["A timer was set", "On Monday, Janu", "A work timer wa", "A timer started"]
}

test "whatever the bill, a warning owns up to just the minutes that still counted" (
  sheet: Sheet,
  drawn: DrawnPractice,
) {
  practice = practice_of(drawn)
  bill = billing.bill(practice, timers_of(sheet, drawn.place))
  said = warnings(bill, practice.zone)
  for index, item in bill.set_aside {
    var counted = List<Minute>()
    for entry in bill.entries.filter(each => each.tally.task == item.run.task) {
      for span in entry.tally.spans {
        for minute in span.start..span.stop { counted.push(minute) }
      }
    }

    counted.retain(minute => item.run.start <= minute < (item.run.stop else (minute + 1)))
    if counted.min() is some(first) {
      expect said[index].contains("so {duration(counted.size)} of that time still counted,")
      expect said[index].contains("starting at {words.time_and_date_at(practice.zone, first)}.")
    } else {
      expect not said[index].contains("still counted")
    }
  }
}

test "a set-aside timer's warning still tells of minutes that counted outside the period" {
  bill = bill_for([timer(drafting, at(9), none), timer(drafting, at(10), at(11))])
  said = warnings(bill, Zone.new_utc(), Period { from: january(5) })
  expect said == warnings(bill, Zone.new_utc()) and said[0].contains("1 hour of that time")
}

type Step = Int where 0 <= it <= 5

// These crowd three tasks into the two hours around a midnight, and none is set aside.
data Crowded { task: sheets.Few, start: Step, length: Step }

fn Crowded.timer(self) -> Timer {
  task = [drafting, research, riding][@task]
  timer(task, at(23, 30 + @start * 10), at(23, 40 + (@start + @length) * 10))
}

// Whether `late`, as she typed it, should have had some of the minutes that `got` has.
fn was_passed_over(late: Timer, got: Tally, typed: [Timer]) -> Bool {
  if got.task == late.task or (late.task == riding and got.task != riding) { return false }
  for span in got.spans {
    for minute in span.start..span.stop {
      going = typed.filter(each => each.start <= minute < (each.stop else (minute + 1)))
      if going.has(late) and going.all(each => each.task != got.task or each.start < late.start) {
        return true
      }
    }
  }

  false
}

test "a timer only loses time to an earlier one with a warning, unless it's a restart" (
  drawn: [Crowded; 5],
) {
  typed = drawn.map(each => each.timer())
  bill = bill_for(typed)
  said = warnings(bill, Zone.new_utc())
  for late in typed {
    if typed.any(each => each.task == late.task and each.stop == late.start) { continue }
    if bill.entries.any(entry => was_passed_over(late, entry.tally, typed)) {
      began = words.time_and_date_at(Zone.new_utc(), late.start)
      expect said.any(
        warning => warning.contains("It is {task_name(late.task)}. It began at {began}.")
      )
    }
  }
}

test "a day that bills work which ran into a trip is warned, wherever the trip began" (
  desk: Crowded,
  trip: Crowded,
) {
  (work, ride) = (Crowded { ..desk, task: 0 }.timer(), Crowded { ..trip, task: 2 }.timer())
  if not (work.start < ride.start and work.stop is some(stop) and ride.start < stop) { return }
  bill = bill_for([work, ride])
  for day in [january(4), january(5)] {
    is_billed = bill.entries.any(entry => entry.tally.date == day and entry.tally.task == drafting)
    expect warnings(bill, Zone.new_utc(), Period { from: day, to: day }).size == Int(is_billed)
  }
}
