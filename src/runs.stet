// Joins timers that were stopped and restarted without a gap.
//
// A restart mustn't make a timer look newer than one that interrupted it, or make a forgotten timer
// look like two short ones. So everything else works on runs, which keep no trace of a restart.
import ./timers { Activity, Minute, Task, Timer }

// An unbroken stretch on one task. `stop` is none if it never ended.
pub data Run { task: Task, start: Minute, stop: Minute? } where start < (stop else start + 1)

// A task at a minute, in a form that can be sorted.
data Mark { client: Text, matter: Text, activity: Int, description: Text, minute: Minute }
Mark is Ordered

fn mark(task: Task, minute: Minute) -> Mark {
  Task { client, matter, activity, description } = task
  Mark { client, matter, activity: Int(activity), description, minute }
}

fn Mark.task(self) -> Task {
  Task {
    client: @client,
    matter: @matter,
    activity: Activity.all[@activity],
    description: @description,
  }
}

// How many more of a task's timers started than stopped at a minute.
data Change { mark: Mark, started: Int }

spec fn effect(timer: Timer, at: Mark) -> Int {
  (if mark(timer.task, timer.start) == at { 1 } else { 0 })
    - (if timer.stop is some(stop) and mark(timer.task, stop) == at { 1 } else { 0 })
}

spec fn net(timers: [Timer], at: Mark) -> Int { timers.sum(timer => effect(timer, at)) }

fn count_starts(timers: [Timer]) -> Map<Mark, Int> {
  claim every at: Mark { (result.get(at) else 0) == net(timers, at) }

  var started = Map<Mark, Int>()
  for done, timer in timers {
    invariant every at: Mark { (started.get(at) else 0) == net(timers[..done], at) }

    started.get_or_insert(mark(timer.task, timer.start), 0) += 1
    if timer.stop is some(stop) { started.get_or_insert(mark(timer.task, stop), 0) -= 1 }
  }

  started
}

// Lists the changes by task and then by minute. A stop and a start that coincide cancel out.
fn changes(timers: [Timer]) -> List<Change> {
  claim result.strictly_sorted((a, b) => a.mark < b.mark)
  claim every change in result {
    change.started == net(timers, change.mark) and change.started != 0
  }

  claim every change: Change {
    if change.started == net(timers, change.mark) and change.started != 0 { result.has(change) }
  }

  counts = count_starts(timers).entry_list()
  var result = List<Change>()
  for done, count in counts {
    invariant every change in result {
      any i in 0..done {
        counts[i].key == change.mark and counts[i].value == change.started
      }
    }

    invariant every change in result { change.started != 0 }
    invariant every j in 0..result.size {
      every i in 0..j { result[i].mark != result[j].mark }
    }

    invariant every seen in counts[..done] {
      seen.value == 0 or result.has(Change { mark: seen.key, started: seen.value })
    }

    if count.value != 0 {
      result.push(Change { mark: count.key, started: count.value })
    }
  }

  result.sort_by(change => change.mark)
  result
}

// Each stop ends its task's latest start. So a short timer stays a run of its own, even inside a
// forgotten one for the same task.
fn pair_up(all: [Change]) -> List<Run> {
  var runs = List<Run>()
  for of_task in all.chunks_by(change => change.mark.task()) {
    task = of_task[0].mark.task()
    var starts = List<Minute>()
    for change in of_task {
      for _ in 0..change.started { starts.push(change.mark.minute) }
      for _ in change.started..0 {
        start = starts.pop() else panic("a timer starts before it stops")
        runs.push(Run { task, start, stop: change.mark.minute })
      }
    }

    for start in starts { runs.push(Run { task, start, stop: none }) }
  }

  runs
}

// Returns the runs that the timers make, in an order that doesn't depend on the timers' order.
pub fn join(timers: [Timer]) -> List<Run> { pair_up(changes(timers)) }

// True if `first` and `second` are `whole`, stopped and restarted without a gap.
pub spec fn is_split(whole: Timer, first: Timer, second: Timer) -> Bool {
  [first, second].all(half => half.task == whole.task and half.is_confirmed == whole.is_confirmed)
    and first.start == whole.start
    and first.stop == second.start
    and second.stop == whole.stop
}

pub spec fn joins_alike(a: [Timer], b: [Timer]) -> Bool {
  if join(a) returns of_a {
    if join(b) returns of_b { of_a == of_b }
  }
}

proof fn same_net_same_runs(a: [Timer], b: [Timer]) {
  require every at: Mark { net(a, at) == net(b, at) }
  claim joins_alike(a, b)

  if changes(a) returns of_a {
    if changes(b) returns of_b { same_members_sorted(of_a, of_b, (x, y) => x.mark < y.mark) }
  }
}

proof fn net_of_confirmed(timers: [Timer], at: Mark) {
  claim net(timers.filter(timer => timer.is_confirmed), at)
    == timers.sum(timer => if timer.is_confirmed { effect(timer, at) } else { 0 })
}

// `after` is `before` in any order, but with `first` and `second` in place of `whole`.
pub proof fn restart_leaves_no_trace(
  before: [Timer],
  after: [Timer],
  whole: Timer,
  first: Timer,
  second: Timer,
) {
  require is_split(whole, first, second)
  require is_permutation(before + [first, second], after + [whole])
  claim joins_alike(after, before)
  claim joins_alike(
    after.filter(timer => timer.is_confirmed),
    before.filter(timer => timer.is_confirmed),
  )

  // The first half's stop cancels the second half's start.
  prove every at: Mark { net(before, at) == net(after, at) } by {
    permutation_sum(before + [first, second], after + [whole], timer => effect(timer, at))
  }

  same_net_same_runs(after, before)  // The runs depend on nothing else.

  spec confirmed_before = before.filter(timer => timer.is_confirmed)
  spec confirmed_after = after.filter(timer => timer.is_confirmed)

  // Both halves are confirmed or neither is, so they cancel here too.
  prove every at: Mark { net(confirmed_before, at) == net(confirmed_after, at) } by {
    net_of_confirmed(before, at)
    net_of_confirmed(after, at)
    permutation_sum(before + [first, second], after + [whole], timer => if timer.is_confirmed {
      effect(timer, at)
    } else {
      0
    })
  }

  same_net_same_runs(confirmed_after, confirmed_before)
}
