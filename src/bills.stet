// What a bill is made of. billing.stet makes one, and the rest of the program reads it.
import ./doubled { Doubled }
import ./forgotten { SetAside }
import ./instants { Instant }
import ./tally { Tally }
import ./terms { Charge, Dollars, Terms }
import ./timers { Task }
import ./trips { LeftOn }

// One task on one day. It bills nothing if other tasks took all its minutes.
pub data Entry {
  tally: Tally,
  terms: Terms,
  charge: Charge,
  written_down: Dollars? = none,  // What a write-down has already taken off the charge's fee.
}

pub spec fn Entry.has_sound_fee(self) -> Bool {
  @charge.fee >= 0 and if @charge.billed.exact_total() == 0 { @charge.fee == 0 }
}

// The entries are in order of date, and then of when they began.
pub data Bill {
  entries: List<Entry>,
  set_aside: List<SetAside>,
  left_on: List<LeftOn> = [],    // Trips that began while a work timer was running.
  instants: List<Instant> = [],  // Timers of under a minute that stand alone.
  doubled: List<Doubled> = [],   // Timers that began while their task and another were being timed.
}

pub spec fn Bill.sets_aside(self, task: Task, minute: Int) -> Bool {
  @set_aside.any(item => item.run.task == task and item.run.has(minute))
}

pub spec fn has_no_repeats(entries: [Entry]) -> Bool {
  every j in 0..entries.size {
    every i in 0..j {
      entries[i].tally.date != entries[j].tally.date
        or entries[i].tally.task != entries[j].tally.task
    }
  }
}
