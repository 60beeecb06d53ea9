// Joins timers that were stopped and restarted without a gap.
//
// A restart mustn't make a timer look newer than one that interrupted it, or make a forgotten timer
// look like two short ones. So everything else works on runs, which keep no trace of a restart.
import ./timers { Activity, Minute, Task, Timer }

// An unbroken stretch on one task. `stop` is none if it never ended.
pub data Run { task: Task, start: Minute, stop: Minute? } where start < (stop else start + 1)

pub spec fn Run.has(self, minute: Int) -> Bool {
  @start <= minute and if @stop is some(stop) { minute < stop }
}

// One of the timers for its task started when it did, and one stopped when it did.
pub spec fn Run.has_ends_of(self, timers: [Timer]) -> Bool {
  timers.any(timer => timer.task == @task and timer.start == @start)
    and (@stop is none or timers.any(timer => timer.task == @task and timer.stop == @stop))
}

pub spec fn runs_going(runs: [Run], task: Task, minute: Int) -> Int {
  runs.count(run => run.task == task and run.has(minute))
}

pub spec fn timers_going(timers: [Timer], task: Task, minute: Int) -> Int {
  timers.count(timer => timer.task == task and timer.has(minute))
}

// Each minute of a timer is in a run for its task, and each minute of a run is in a timer.
pub spec fn cover_same_minutes(runs: [Run], timers: [Timer]) -> Bool {
  (every timer in timers {
    every minute: Minute {
      if timer.has(minute) { runs.any(run => run.task == timer.task and run.has(minute)) }
    }
  })
    and every run in runs {
      every minute: Minute {
        if run.has(minute) {
          timers.any(timer => timer.task == run.task and timer.has(minute))
        }
      }
    }
}

// A run that starts during another for the same task stops no later than that one does.
pub spec fn are_nested(runs: [Run]) -> Bool {
  every outer in runs {
    every inner in runs {
      if inner.task == outer.task
          and outer.start < inner.start
          and outer.stop is some(end)
          and inner.start < end {
        inner.stop is some(stop) and stop <= end
      }
    }
  }
}

type ActivityIndex = Int where 0 <= it < Activity.all.size

// A task at a minute, in a form that can be sorted.
data Mark { client: Text, matter: Text, activity: ActivityIndex, description: Text, minute: Minute }
Mark is Ordered

fn mark(task: Task, minute: Minute) -> Mark {
  Task { client, matter, activity, description } = task
  Mark { client, matter, activity: Int(activity), description, minute }
}

fn Mark.task(self) -> Task {
  claim self == mark(result, @minute)

  Task {
    client: @client,
    matter: @matter,
    activity: Activity.all[@activity],
    description: @description,
  }
}

// How many more of a task's timers started than stopped at a minute.
data Change { mark: Mark, started: Int }

spec fn effect(timer: Timer, at: Mark) -> Int {
  (if mark(timer.task, timer.start) == at { 1 } else { 0 })
    - (if timer.stop is some(stop) and mark(timer.task, stop) == at { 1 } else { 0 })
}

spec fn net(timers: [Timer], at: Mark) -> Int { timers.sum(timer => effect(timer, at)) }

// What the timers that started at a mark add to those of `task` that are going in `minute`.
spec fn share(at: Mark, started: Int, task: Task, minute: Int) -> Int {
  if at == mark(task, at.minute) and at.minute <= minute { started } else { 0 }
}

spec fn going_by_counts(counts: Map<Mark, Int>, task: Task, minute: Int) -> Int {
  counts.entry_list().sum(count => share(count.key, count.value, task, minute))
}

spec fn going_by_changes(all: [Change], task: Task, minute: Int) -> Int {
  all.sum(change => share(change.mark, change.started, task, minute))
}

fn count_starts(timers: [Timer]) -> Map<Mark, Int> {
  claim every at: Mark { (result.get(at) else 0) == net(timers, at) }
  claim every task: Task {
    every minute: Minute {
      going_by_counts(result, task, minute) == timers_going(timers, task, minute)
    }
  }

  var started = Map<Mark, Int>()
  for done, timer in timers {
    invariant every at: Mark { (started.get(at) else 0) == net(timers[..done], at) }
    invariant every task: Task {
      every minute: Minute {
        going_by_counts(started, task, minute) == timers_going(timers[..done], task, minute)
      }
    }

    started.get_or_insert(mark(timer.task, timer.start), 0) += 1
    if timer.stop is some(stop) { started.get_or_insert(mark(timer.task, stop), 0) -= 1 }
  }

  started
}

// Lists the changes by task and then by minute. A stop and a start that coincide cancel out.
fn changes(timers: [Timer]) -> List<Change> {
  claim result.strictly_sorted((a, b) => a.mark < b.mark)
  claim every change in result {
    change.started == net(timers, change.mark) and change.started != 0
  }

  claim every change: Change {
    if change.started == net(timers, change.mark) and change.started != 0 { result.has(change) }
  }

  claim every task: Task {
    every minute: Minute {
      going_by_changes(result, task, minute) == timers_going(timers, task, minute)
    }
  }

  counts = count_starts(timers).entry_list()
  var result = List<Change>()
  for done, count in counts {
    invariant every change in result {
      any i in 0..done {
        counts[i].key == change.mark and counts[i].value == change.started
      }
    }

    invariant every change in result { change.started != 0 }
    invariant every j in 0..result.size {
      every i in 0..j { result[i].mark != result[j].mark }
    }

    invariant every seen in counts[..done] {
      seen.value == 0 or result.has(Change { mark: seen.key, started: seen.value })
    }

    invariant every task: Task {
      every minute: Minute {
        going_by_changes(result, task, minute)
          == counts[..done].sum(seen => share(seen.key, seen.value, task, minute))
      }
    }

    if count.value != 0 {
      result.push(Change { mark: count.key, started: count.value })
    }
  }

  result.sort_by(change => change.mark)
  result
}

spec fn starts_at(all: [Change], task: Task, minute: Minute) -> Bool {
  all.any(change => change.mark == mark(task, minute) and change.started > 0)
}

spec fn has_ends_in(run: Run, all: [Change]) -> Bool {
  starts_at(all, run.task, run.start)
    and if run.stop is some(stop) {
      all.any(change => change.mark == mark(run.task, stop) and change.started < 0)
    }
}

// Counts a start that has no stop yet as a run that goes on for ever.
spec fn going_so_far(runs: [Run], starts: [Minute], minute: Int) -> Int {
  runs.count(run => run.has(minute)) + starts.count(start => start <= minute)
}

spec fn is_in_order(all: [Change]) -> Bool {
  every j in 0..all.size {
    every i in 0..j { all[i].mark < all[j].mark }
  }
}

// The starts that have no stop yet are in order, and none is inside a run that has ended.
spec fn is_stacked(runs: [Run], starts: [Minute], now: Int) -> Bool {
  are_nested(runs)
    and (every j in 0..starts.size {
      starts[j] <= now and every i in 0..j { starts[i] <= starts[j] }
    })
    and every run in runs {
      run.stop is some(stop)
        and stop <= now
        and every start in starts { start <= run.start or stop <= start }
    }
}

// Each stop ends its task's latest start. So a short timer stays a run of its own, even inside a
// forgotten one for the same task.
fn pair_up_task(task: Task, own: [Change]) -> List<Run> {
  proved require every change in own { change.mark == mark(task, change.mark.minute) }
  claim every minute: Minute {
    result.count(run => run.has(minute)) == going_by_changes(own, task, minute)
  }

  claim every run in result { run.task == task and has_ends_in(run, own) }
  claim if is_in_order(own) { are_nested(result) }

  var runs = List<Run>(), starts = List<Minute>()
  for done, change in own {
    // Each start adds one to the runs that are going from then on, and each stop takes one away.
    invariant every minute: Minute {
      going_so_far(runs, starts, minute) == going_by_changes(own[..done], task, minute)
    }

    invariant if is_in_order(own) {
      if done == 0 {
        runs.is_empty() and starts.is_empty()
      } else {
        is_stacked(runs, starts, own[done - 1].mark.minute)
      }
    }

    for pushed in 0..change.started {
      invariant every minute: Minute {
        going_so_far(runs, starts, minute)
          == going_by_changes(own[..done], task, minute) + share(change.mark, pushed, task, minute)
      }

      invariant every start in starts { starts_at(own, task, start) }

      starts.push(change.mark.minute)
    }

    for popped in 0..-change.started {
      invariant every minute: Minute {
        going_so_far(runs, starts, minute)
          == going_by_changes(own[..done], task, minute)
            + share(change.mark, max(change.started, 0) - popped, task, minute)
      }

      start = starts.pop() else panic("a timer starts before it stops")
      runs.push(Run { task, start, stop: change.mark.minute })
    }
  }

  for done, start in starts {
    invariant every minute: Minute {
      going_so_far(runs, starts[done..], minute) == going_by_changes(own, task, minute)
    }

    invariant if is_in_order(own) {
      are_nested(runs) and every run in runs {
        if run.stop is some(stop) {
          every start in starts { start <= run.start or stop <= start }
        }
      }
    }

    runs.push(Run { task, start, stop: none })
  }

  runs
}

// Sorting puts all of a task's changes together.
proof fn one_chunk_each(all: [Change]) {
  require is_in_order(all)

  spec chunks = all.chunks_by(change => change.mark.task())
  claim every chunk in chunks {
    is_in_order(chunk) and every change in chunk { all.has(change) }
  }

  claim every j in 0..chunks.size {
    every i in 0..j { chunks[i][0].mark.task() != chunks[j][0].mark.task() }
  }

  decreases all.size

  if all.size > 0 {
    spec rest = all[chunks[0].size..]
    prove identical(chunks, [all[..chunks[0].size]] + rest.chunks_by(change => change.mark.task()))
    one_chunk_each(rest)
    prove if rest.size > 0 { rest[0].mark.task() != all[0].mark.task() }
    prove every change in rest { change.mark.task() != all[0].mark.task() }
  }
}

fn pair_up(all: [Change]) -> List<Run> {
  claim every task: Task {
    every minute: Minute {
      runs_going(result, task, minute) == going_by_changes(all, task, minute)
    }
  }

  claim every run in result { has_ends_in(run, all) }
  claim if is_in_order(all) { are_nested(result) }

  var runs = List<Run>()
  chunks = all.chunks_by(change => change.mark.task())
  proof if is_in_order(all) { one_chunk_each(all) }
  for done, of_task in chunks {
    invariant if is_in_order(all) {
      are_nested(runs) and every run in runs {
        every j in done..chunks.size { run.task != chunks[j][0].mark.task() }
      }
    }

    invariant every task: Task {
      every minute: Minute {
        runs_going(runs, task, minute)
          == chunks[..done].sum(chunk => going_by_changes(chunk, task, minute))
      }
    }

    invariant every run in runs { has_ends_in(run, all) }

    prove every i in 0..of_task.size {
      of_task.map(change => change.mark.task())[i] == of_task[0].mark.task()
    }

    prove every change in of_task { change.mark.task() == of_task[0].mark.task() }
    runs.append(pair_up_task(of_task[0].mark.task(), of_task))
  }

  prove every task: Task {
    every minute: Minute {
      chunks.sum(chunk => going_by_changes(chunk, task, minute))
        == going_by_changes(all, task, minute)
    }
  } by {
    sum_by_pieces(all, chunks, change => share(change.mark, change.started, task, minute))
  }

  runs
}

// Returns the runs that the timers make, in an order that doesn't depend on the timers' order.
pub fn join(timers: [Timer]) -> List<Run> {
  // In every minute, a task has as many runs going as timers.
  claim every task: Task {
    every minute: Minute {
      runs_going(result, task, minute) == timers_going(timers, task, minute)
    }
  }

  claim cover_same_minutes(result, timers)
  claim every run in result { run.has_ends_of(timers) }

  // No run stops where another for its task starts.
  claim every earlier in result {
    every later in result { earlier.task != later.task or earlier.stop != later.start }
  }

  // Where a task's timers overlap, each stop ends the latest start.
  claim are_nested(result)

  pair_up(changes(timers))
}

// True if `first` and `second` are `whole`, stopped and restarted without a gap.
pub spec fn is_split(whole: Timer, first: Timer, second: Timer) -> Bool {
  [first, second].all(half => half.task == whole.task and half.is_confirmed == whole.is_confirmed)
    and first.start == whole.start
    and first.stop == second.start
    and second.stop == whole.stop
}

pub spec fn joins_alike(a: [Timer], b: [Timer]) -> Bool {
  if join(a) returns of_a {
    if join(b) returns of_b { of_a == of_b }
  }
}

proof fn same_net_same_runs(a: [Timer], b: [Timer]) {
  require every at: Mark { net(a, at) == net(b, at) }
  claim joins_alike(a, b)

  if changes(a) returns of_a {
    if changes(b) returns of_b { same_members_sorted(of_a, of_b, (x, y) => x.mark < y.mark) }
  }
}

proof fn net_of_confirmed(timers: [Timer], at: Mark) {
  claim net(timers.filter(timer => timer.is_confirmed), at)
    == timers.sum(timer => if timer.is_confirmed { effect(timer, at) } else { 0 })
}

// `after` is `before` in any order, but with `first` and `second` in place of `whole`.
pub proof fn restart_leaves_no_trace(
  before: [Timer],
  after: [Timer],
  whole: Timer,
  first: Timer,
  second: Timer,
) {
  require is_split(whole, first, second)
  require is_permutation(before + [first, second], after + [whole])
  claim joins_alike(after, before)
  claim joins_alike(
    after.filter(timer => timer.is_confirmed),
    before.filter(timer => timer.is_confirmed),
  )

  // The first half's stop cancels the second half's start.
  prove every at: Mark { net(before, at) == net(after, at) } by {
    // Their order makes no difference.
    permutation_sum(before + [first, second], after + [whole], timer => effect(timer, at))
  }

  same_net_same_runs(after, before)  // The runs depend on nothing else.

  spec confirmed_before = before.filter(timer => timer.is_confirmed)
  spec confirmed_after = after.filter(timer => timer.is_confirmed)

  // Both halves are confirmed or neither is, so they cancel here too.
  prove every at: Mark { net(confirmed_before, at) == net(confirmed_after, at) } by {
    net_of_confirmed(before, at)
    net_of_confirmed(after, at)  // The same goes for both lists.
    permutation_sum(before + [first, second], after + [whole], timer => if timer.is_confirmed {
      effect(timer, at)
    } else {
      0
    })
  }

  same_net_same_runs(confirmed_after, confirmed_before)
}
