// Gives each minute to one of the sessions that were running in it.
import ./names { alphabetical }
import ./timers { Minute, Span, Task }

// A run that ended, and that's to be billed.
pub data Session { task: Task, span: Span }

// Why a session didn't get minutes in which it was running.
pub type Reason = interrupted | replaced_travel | tied

// Minutes in which the same sessions were running. Those are given by their positions, and the
// winner is one of them.
pub data Stretch { span: Span, winner: Size, running: List<Size> }

// The highest rank gets the minute. Anything else replaces travel. Then the session that began last
// is the interruption, or else the one that ended first, or else the call.
fn Session.rank(self) -> (Bool, Int, Int, Bool) {
  (@task.activity != :travel, @span.start, -@span.stop, @task.activity == :call)
}

pub fn Session.beats(self, other: Session) -> Bool {
  if @rank() != other.rank() { return @rank() > other.rank() }
  @task != other.task and alphabetical(@task) < alphabetical(other.task)
}

pub fn reason_for_losing(loser: Session, winner: Session) -> Reason {
  if loser.task.activity == :travel and winner.task.activity != :travel { return :replaced_travel }
  if loser.rank() == winner.rank() { :tied } else { :interrupted }
}

// The winner was running throughout. If it's travel then so is all that it overlaps, and among its
// own kind, nothing that it overlaps began later.
pub spec fn is_fair(stretch: Stretch, sessions: [Session]) -> Bool {
  winner = sessions.get(stretch.winner) else return false
  winner.span.start <= stretch.span.start
    and stretch.span.stop <= winner.span.stop
    and every other in sessions {
      if other.span.start < stretch.span.stop and stretch.span.start < other.span.stop {
        if (other.task.activity == :travel) == (winner.task.activity == :travel) {
          other.span.start <= winner.span.start
        } else {
          other.task.activity == :travel
        }
      }
    }
}

// A session for the task was running in the minute, and none that was running has a better right to
// it.
pub spec fn deserves(task: Task, minute: Int, sessions: [Session]) -> Bool {
  any winner in sessions {
    winner.task == task and winner.span.has(minute) and every other in sessions {
      if other.span.has(minute) {
        gives_way(other.task, other.span.start, task, winner.span.start)
      }
    }
  }
}

// Travel gives way to anything else. Otherwise a task gives way to one that began no earlier.
pub spec fn gives_way(task: Task, start: Int, to: Task, its_start: Int) -> Bool {
  if (task.activity == :travel) == (to.activity == :travel) {
    start <= its_start
  } else {
    task.activity == :travel
  }
}

// Returns the stretches in order of time. The sessions have to be in order of their starts.
pub fn award(sessions: [Session]) -> List<Stretch> {
  require every i in 1..sessions.size { sessions[i - 1].span.start <= sessions[i].span.start }

  // No minute is given twice, each is given fairly, and none that was timed is left out.
  claim every i in 1..result.size { result[i - 1].span.stop <= result[i].span.start }
  claim every stretch in result { is_fair(stretch, sessions) }
  claim every session in sessions {
    every minute: Minute {
      if session.span.has(minute) {
        any stretch in result { stretch.span.has(minute) }
      }
    }
  }

  var stretches = List<Stretch>(), running = List<Size>(), next: Size = 0
  var now: Minute = sessions.first()?.span.start else return stretches
  while next < sessions.size or not running.is_empty() {
    invariant every index in running { index < next and sessions[index].span.has(now) }
    invariant every index in 0..next { sessions[index].span.stop <= now or running.has(index) }
    invariant every index in next..sessions.size { now <= sessions[index].span.start }
    invariant every stretch in stretches { stretch.span.stop <= now and is_fair(stretch, sessions) }
    invariant every session in sessions {
      every minute: Minute {
        if session.span.has(minute) and minute < now {
          any stretch in stretches { stretch.span.has(minute) }
        }
      }
    }

    if next < sessions.size and (running.is_empty() or sessions[next].span.start == now) {
      now = sessions[next].span.start
      running.push(next)
      next += 1
      continue
    }

    var winner = running[0], stop = sessions[winner].span.stop
    for at, index in running {
      invariant running.has(winner) and now < stop <= sessions[winner].span.stop
      invariant every seen in running[..at] { sessions[seen].rank() <= sessions[winner].rank() }

      if sessions[index].beats(sessions[winner]) { winner = index }
      stop = min(stop, sessions[index].span.stop)
    }

    if next < sessions.size { stop = min(stop, sessions[next].span.start) }
    stretches.push(Stretch { span: Span { start: now, stop }, winner, running })
    now = stop
    running.retain(index => sessions[index].span.stop > now)
  }

  stretches
}

pub proof fn no_minute_twice(stretches: [Stretch], minute: Int) {
  require every i in 1..stretches.size { stretches[i - 1].span.stop <= stretches[i].span.start }
  claim stretches.count(stretch => stretch.span.has(minute)) <= 1
  claim if stretches.last() is some(last) and minute >= last.span.stop {
    stretches.count(stretch => stretch.span.has(minute)) == 0
  }

  if stretches.size > 0 { no_minute_twice(stretches[..stretches.size - 1], minute) }
}
