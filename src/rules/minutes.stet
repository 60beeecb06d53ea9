// What `billing.bill` claims about real minutes: which are billed, and to which task.
//
// The steps of billing only see sessions, which are the runs that weren't set aside. A caller never
// sees those, so the rules here and in listings.stet speak of all the runs, and of the bill's own
// list of those that are set aside.
import ../bills { Bill, Entry }
import ../forgotten { SetAside }
import ../overlaps
import ../runs { Run }
import ../terms { Practice }
import ../timers { Minute, Task, Timer }

// How many of the entries' spans have this minute.
pub spec fn times_billed(entries: [Entry], minute: Int) -> Int {
  entries.sum(entry => entry.tally.times_counted(minute))
}

pub spec fn is_kept_in(run: Run, minute: Int, set_aside: [SetAside]) -> Bool {
  run.has(minute) and not forgotten.is_set_aside(run, set_aside)
}

// A minute is billed once if a run that wasn't set aside was going in it, and otherwise not at all.
pub spec fn bills_kept_minutes(bill: Bill, all: [Run]) -> Bool {
  every minute: Minute {
    times_billed(bill.entries, minute)
      == if all.any(run => is_kept_in(run, minute, bill.set_aside)) { 1 } else { 0 }
  }
}

// A run for the task was going in the minute, and all the others that were going give way to it.
// This is `overlaps.deserves`, said of kept runs in place of sessions, and is proved from it.
pub spec fn has_best_run(task: Task, minute: Int, all: [Run], set_aside: [SetAside]) -> Bool {
  any winner in all {
    winner.task == task and is_kept_in(winner, minute, set_aside) and every other in all {
      if is_kept_in(other, minute, set_aside) {
        overlaps.gives_way(other.task, other.start, task, winner.start)
      }
    }
  }
}

pub spec fn is_awarded_fairly(bill: Bill, all: [Run]) -> Bool {
  every entry in bill.entries {
    every minute: Minute {
      if entry.tally.has(minute) { has_best_run(entry.tally.task, minute, all, bill.set_aside) }
    }
  }
}

// A run that seems to have been left running is only kept if it starts and stops when timers that
// she confirmed did. Lying inside a confirmed timer isn't enough.
pub spec fn keeps_only_confirmed(
  bill: Bill,
  all: [Run],
  timers: [Timer],
  practice: Practice,
) -> Bool {
  every run in all {
    forgotten.expected_doubt(run, [], practice.zone, practice.longest_timer) is none
      or forgotten.is_set_aside(run, bill.set_aside)
      or run.has_ends_of(timers.filter(timer => timer.is_confirmed))
  }
}

// The next three are the harms to rule out. They speak of the timers as she gave them, and not of
// runs that the code made from those.
pub spec fn bills_only_timed_minutes(bill: Bill, timers: [Timer]) -> Bool {
  every entry in bill.entries {
    every minute: Minute {
      if entry.tally.has(minute) {
        timers.any(timer => timer.task == entry.tally.task and timer.has(minute))
      }
    }
  }
}

pub spec fn loses_no_minute(bill: Bill, timers: [Timer]) -> Bool {
  every timer in timers {
    every minute: Minute {
      if timer.has(minute) {
        times_billed(bill.entries, minute) == 1 or bill.sets_aside(timer.task, minute)
      }
    }
  }
}

pub spec fn bills_no_travel_during_work(bill: Bill, timers: [Timer]) -> Bool {
  every entry in bill.entries {
    every timer in timers {
      every minute: Minute {
        if entry.tally.task.activity == :travel and entry.tally.has(minute) and timer.has(minute) {
          timer.task.activity == :travel or bill.sets_aside(timer.task, minute)
        }
      }
    }
  }
}

pub proof fn runs_stand_for_timers(bill: Bill, all: [Run], timers: [Timer]) {
  require runs.cover_same_minutes(all, timers)
  require bills_kept_minutes(bill, all) and is_awarded_fairly(bill, all)
  claim bills_only_timed_minutes(bill, timers)
  claim loses_no_minute(bill, timers)
  claim bills_no_travel_during_work(bill, timers)
}
