// What `billing.bill` claims about the trips and the second timers that it lists to check.
import ../bills { Bill }
import ../doubled
import ../forgotten { SetAside }
import ../overlaps { Session }
import ../runs { Run }
import ../timers { Minute, Task }
import ../trips
import ./minutes { is_kept_in }

// This is `trips.was_at_desk`, said of a kept run in place of a session.
spec fn is_earlier_work(run: Run, minute: Int, set_aside: [SetAside]) -> Bool {
  run.task.activity == :work and run.start < minute and is_kept_in(run, minute, set_aside)
}

spec fn is_kept_trip(run: Run, set_aside: [SetAside]) -> Bool {
  run.task.activity == :travel and not forgotten.is_set_aside(run, set_aside)
}

// The trips that are listed are just those that began inside earlier work, and each names the work
// that began last. Runs that are set aside play no part.
pub spec fn lists_left_on(bill: Bill, all: [Run]) -> Bool {
  (every trip in all {
    if is_kept_trip(trip, bill.set_aside)
        and all.any(work => is_earlier_work(work, trip.start, bill.set_aside)) {
      trips.is_listed(trip.task, trip.start, bill.left_on)
    }
  })
    and every item in bill.left_on {
      all.any(
        trip => is_kept_trip(trip, bill.set_aside)
          and trip.task == item.trip
          and trip.start == item.start
      )
        and any work in all {
          forgotten.is_same(Session { task: item.work, span: item.work_span }, work)
            and is_earlier_work(work, item.start, bill.set_aside)
            and every other in all {
              if is_earlier_work(other, item.start, bill.set_aside) { other.start <= work.start }
            }
        }
    }
}

// A run for the task began in the minute, and both an earlier one for it and one for another task
// were going. This is `doubled.is_doubled`, said of kept runs in place of sessions.
spec fn was_doubled(task: Task, minute: Int, all: [Run], set_aside: [SetAside]) -> Bool {
  all.any(run => run.task == task and run.start == minute and is_kept_in(run, minute, set_aside))
    and all.any(
      run => run.task == task and run.start < minute and is_kept_in(run, minute, set_aside)
    )
    and all.any(run => run.task != task and is_kept_in(run, minute, set_aside))
}

// Just those are listed, each with the minutes of its task's runs that were going then.
pub spec fn lists_doubled(bill: Bill, all: [Run]) -> Bool {
  (every run in all {
    if was_doubled(run.task, run.start, all, bill.set_aside) {
      doubled.is_listed(run.task, run.start, bill.doubled)
    }
  })
    and every item in bill.doubled {
      was_doubled(item.task, item.start, all, bill.set_aside) and every minute: Minute {
        item.span.has(minute) == all.any(
          run => run.task == item.task
            and is_kept_in(run, item.start, bill.set_aside)
            and run.has(minute)
        )
      }
    }
}

pub proof fn doubled_sessions_are_runs(bill: Bill, sessions: [Session], all: [Run]) {
  require every session in sessions {
    any run in all {
      forgotten.is_same(session, run) and not forgotten.is_set_aside(run, bill.set_aside)
    }
  }

  require every run in all {
    forgotten.is_set_aside(run, bill.set_aside)
      or sessions.any(session => forgotten.is_same(session, run))
  }

  require every item in bill.doubled { doubled.is_found_in(item, sessions) }
  require every late in sessions {
    if doubled.is_doubled(late.task, late.span.start, sessions) {
      doubled.is_listed(late.task, late.span.start, bill.doubled)
    }
  }

  claim lists_doubled(bill, all)
}
