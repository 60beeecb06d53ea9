// Lowers the fees of a finished bill. Minutes, rounding and caps are all settled by then, so no
// other entry can gain or lose by it.
import time { Date }
import ./billing { Bill, Entry }
import ./terms { Dollars }
import ./timers { Task }

pub type Reduction = Dollars where it > 0

// It's for the entry with this date and task. With no amount, it removes the whole fee.
pub data WriteDown { date: Date, task: Task, amount: Reduction? }

pub type Problem = no_such_entry | already_written_down | above_fee(Dollars)

// `index` is the position of the first write-down that's wrong.
pub data BadWriteDown { index: Size, problem: Problem }

fn positions(entries: [Entry]) -> Map<(Date, Task), Size> {
  var found = Map<(Date, Task), Size>()
  for at, entry in entries { found[(entry.tally.date, entry.tally.task)] = at }
  found
}

// Names are compared exactly.
pub fn apply(take bill: Bill, all: [WriteDown]) -> Bill {
  if all.is_empty() { return bill }
  places = positions(bill.entries)
  for index, item in all {
    at = places.get((item.date, item.task))
      else fail BadWriteDown { index, problem: :no_such_entry }
    edit entry = bill.entries[at]
    if entry.written_down is not none {
      fail BadWriteDown { index, problem: :already_written_down }
    }

    fee = entry.charge.fee
    removed: Dollars = item.amount else fee
    if removed > fee { fail BadWriteDown { index, problem: :above_fee(fee) } }
    entry.charge.fee = fee - removed
    entry.written_down = removed
  }

  bill
}
