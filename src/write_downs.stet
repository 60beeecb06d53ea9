// Lowers the fees of a finished bill. Minutes, rounding and caps are all settled by then, so no
// other entry can gain or lose by it.
import time { Date }
import ./bills { Bill, Entry }
import ./terms { Charge, Dollars }
import ./timers { Task }

pub type Reduction = Dollars where it > 0

// It's for the entry with this date and task. With no amount, it removes the whole fee.
pub data WriteDown { date: Date, task: Task, amount: Reduction? }

pub type Problem = no_such_entry | already_written_down | above_fee(Dollars)

// `index` is the position of the first write-down that's wrong.
pub data BadWriteDown { index: Size, problem: Problem }

pub spec fn WriteDown.is_for(self, entry: Entry) -> Bool {
  @date == entry.tally.date and @task == entry.tally.task
}

// Nothing but the fee has changed, and that has neither risen nor gone below zero.
pub spec fn is_only_lowered(after: Entry, before: Entry) -> Bool {
  identical(after.tally, before.tally)
    and after.terms == before.terms
    and Charge { ..after.charge, fee: before.charge.fee } == before.charge
    and if before.charge.fee >= 0 { 0 <= after.charge.fee <= before.charge.fee }
}

// The fee went down by the amount, or else to nothing, and the entry records by how much.
pub spec fn WriteDown.was_applied(self, after: Entry, before: Entry) -> Bool {
  after.written_down is some(removed)
    and after.charge.fee.units + removed.units == before.charge.fee.units
    and if @amount is some(amount) { removed == amount } else { after.charge.fee == 0 }
}

// The write-down has an entry whose fee covers it, and is the first for that entry.
pub spec fn is_allowed(all: [WriteDown], index: Int, entries: [Entry]) -> Bool {
  item = all.get(index) else return false
  any entry in entries {
    item.is_for(entry)
      and entry.written_down is none
      and (if item.amount is some(amount) { amount <= entry.charge.fee })
      and every earlier in 0..index { not all[earlier].is_for(entry) }
  }
}

fn positions(entries: [Entry]) -> Map<(Date, Task), Size> {
  claim every key, at in result {
    at < entries.size and key == (entries[at].tally.date, entries[at].tally.task)
  }

  claim every entry in entries { result.has((entry.tally.date, entry.tally.task)) }

  var found = Map<(Date, Task), Size>()
  for at, entry in entries { found[(entry.tally.date, entry.tally.task)] = at }
  found
}

// Names are compared exactly.
pub fn apply(take bill: Bill, all: [WriteDown]) -> Bill {
  spec before = (old bill).entries

  // A write-down changes only its own entry's fee, which never rises or goes below zero.
  claim if succeeds {
    identical(Bill { ..result, entries: (old bill).entries }, old bill)
      and result.entries.size == before.size
      and every i in 0..before.size {
        is_only_lowered(result.entries[i], before[i])
          and (identical(result.entries[i], before[i]) or all.any(item => item.is_for(before[i])))
      }
  }

  // So an entry with no minutes, which a statement leaves out, still has no fee.
  claim if succeeds and before.all(entry => entry.has_sound_fee()) {
    result.entries.all(entry => entry.has_sound_fee())
  }

  // Each one is applied in full, and they're refused just when one of them is a mistake.
  claim if succeeds and bills.has_no_repeats(before) {
    every item in all {
      every i in 0..before.size {
        if item.is_for(before[i]) { item.was_applied(result.entries[i], before[i]) }
      }
    }
  }

  claim if bills.has_no_repeats(before) {
    succeeds == every index in 0..all.size { is_allowed(all, index, before) }
  }

  if all.is_empty() { return bill }
  places = positions(bill.entries)
  for index, item in all {
    invariant identical(Bill { ..bill, entries: (old bill).entries }, old bill)
    invariant bill.entries.size == before.size and every i in 0..before.size {
      is_only_lowered(bill.entries[i], before[i])
        and (identical(bill.entries[i], before[i])
          or any done in 0..index { all[done].is_for(before[i]) })
    }

    invariant if bills.has_no_repeats(before) {
      every done in 0..index {
        every i in 0..before.size {
          if all[done].is_for(before[i]) { all[done].was_applied(bill.entries[i], before[i]) }
        }
      }
    }

    invariant every i in 0..before.size {
      if before[i].written_down is not none { bill.entries[i].written_down is not none }
    }

    invariant if bills.has_no_repeats(before) {
      every done in 0..index { is_allowed(all, done, before) }
    }

    at = places.get((item.date, item.task))
      else fail BadWriteDown { index, problem: :no_such_entry }
    edit entry = bill.entries[at]
    if entry.written_down is not none {
      fail BadWriteDown { index, problem: :already_written_down }
    }

    fee = entry.charge.fee
    removed: Dollars = item.amount else fee
    if removed > fee { fail BadWriteDown { index, problem: :above_fee(fee) } }
    entry.charge.fee = fee - removed
    entry.written_down = removed
  }

  bill
}
