// Joins timers that were stopped and restarted without a gap.
//
// A restart mustn't make a timer look newer than one that interrupted it, or make a forgotten timer
// look like two short ones. So everything else works on runs, which keep no trace of a restart.
import sorted
import ./timers { Activity, Minute, Task, Timer }

// An unbroken stretch on one task. `stop` is none if it never ended.
pub data Run { task: Task, start: Minute, stop: Minute? } where start < (stop else start + 1)

// A task at a minute, in a form that can be sorted.
data Mark { client: Text, matter: Text, activity: Int, description: Text, minute: Minute }
Mark is Ordered

fn mark(task: Task, minute: Minute) -> Mark {
  Task { client, matter, activity, description } = task
  Mark { client, matter, activity: Int(activity), description, minute }
}

fn Mark.task(self) -> Task {
  Task {
    client: @client,
    matter: @matter,
    activity: Activity.all[@activity],
    description: @description,
  }
}

// How many more of a task's timers started than stopped at a minute.
data Change { mark: Mark, started: Int }

// Lists the changes by task and then by minute. A stop and a start that coincide cancel out.
fn changes(timers: [Timer]) -> List<Change> {
  var started = sorted.SortedMap<Mark, Int>.new()
  for timer in timers {
    started.get_or_insert(mark(timer.task, timer.start), 0) += 1
    if timer.stop is some(stop) { started.get_or_insert(mark(timer.task, stop), 0) -= 1 }
  }

  var result = List<Change>()
  for (key, count) in started.pairs() {
    if count != 0 { result.push(Change { mark: key, started: count }) }
  }

  result
}

// Each stop ends its task's latest start. So a short timer stays a run of its own, even inside a
// forgotten one for the same task.
fn pair_up(all: [Change]) -> List<Run> {
  var runs = List<Run>()
  for of_task in all.chunks_by(change => change.mark.task()) {
    task = of_task[0].mark.task()
    var starts = List<Minute>()
    for change in of_task {
      for _ in 0..change.started { starts.push(change.mark.minute) }
      for _ in change.started..0 {
        start = starts.pop() else panic("a timer starts before it stops")
        runs.push(Run { task, start, stop: change.mark.minute })
      }
    }

    for start in starts { runs.push(Run { task, start, stop: none }) }
  }

  runs
}

// Returns the runs that the timers make, in an order that doesn't depend on the timers' order.
pub fn join(timers: [Timer]) -> List<Run> { pair_up(changes(timers)) }
