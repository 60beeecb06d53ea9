// Finds desk timers that may have been left on when a trip began.
import ./names { alphabetical }
import ./overlaps { Session }
import ./timers { Minute, Span, Task }

// A trip that began at `start`, and a work timer that was already running then.
pub data LeftOn { trip: Task, start: Minute, work: Task, work_span: Span }

pub spec fn was_at_desk(work: Session, minute: Int) -> Bool {
  work.task.activity == :work and work.span.start < minute < work.span.stop
}

// The trip and the work are both real, and no other such work began later.
pub spec fn is_found_in(item: LeftOn, sessions: [Session]) -> Bool {
  item.trip.activity == :travel
    and sessions.any(trip => trip.task == item.trip and trip.span.start == item.start)
    and any work in sessions {
      work.task == item.work
        and work.span == item.work_span
        and was_at_desk(work, item.start)
        and every other in sessions {
          if was_at_desk(other, item.start) { other.span.start <= work.span.start }
        }
    }
}

pub spec fn is_listed(trip: Task, start: Int, all: [LeftOn]) -> Bool {
  all.any(item => item.trip == trip and item.start == start)
}

// Of the sessions that began before `minute`, returns the one that beats the others.
fn best_before(desk: [Session], minute: Minute) -> read Session? {
  claim (result is none) == desk.all(work => work.span.start >= minute)
  claim if result is some(best) {
    desk.has(best) and best.span.start < minute and every other in desk {
      if other.span.start < minute and other.task.activity == :work {
        other.span.start <= best.span.start
      }
    }
  }

  var best: Size? = none
  for index, work in desk {
    invariant if best is some(at) {
      at < index and desk[at].span.start < minute and every seen in desk[..index] {
        if seen.span.start < minute and seen.task.activity == :work {
          desk[at].task.activity != :travel and seen.span.start <= desk[at].span.start
        }
      }
    }

    if work.span.start >= minute { continue }
    if best is some(earlier) and not work.beats(desk[earlier]) { continue }
    best = index
  }

  desk[try best]
}

// The sessions have to be in order of their starts. The trips are too, and then alphabetical.
pub fn left_on(sessions: [Session]) -> List<LeftOn> {
  require every i in 1..sessions.size { sessions[i - 1].span.start <= sessions[i].span.start }
  claim every item in result { is_found_in(item, sessions) }
  claim every trip in sessions {
    if trip.task.activity == :travel and sessions.any(work => was_at_desk(work, trip.span.start)) {
      is_listed(trip.task, trip.span.start, result)
    }
  }

  // This is a Set because a trip that was timed twice is still one trip.
  var found = Set<LeftOn>(), desk = List<Session>()
  for done, session in sessions {
    invariant every work in sessions[..done] {
      work.task.activity != :work
        or desk.has(work)
        or work.span.stop <= sessions[done - 1].span.start
    }

    invariant every item in found { is_found_in(item, sessions) }
    invariant every trip in sessions[..done] {
      if trip.task.activity == :travel
          and sessions.any(work => was_at_desk(work, trip.span.start)) {
        any item in found { item.trip == trip.task and item.start == trip.span.start }
      }
    }

    start = session.span.start
    desk.retain(work => work.span.stop > start)
    if session.task.activity == :work { desk.push(session) }
    prove every work in sessions {
      if was_at_desk(work, start) { desk.has(work) }
    }

    if session.task.activity == :travel and best_before(desk, start) is some(work) {
      prove sessions.has(work) and was_at_desk(work, start)
      found.add(LeftOn { trip: session.task, start, work: work.task, work_span: work.span })
    }
  }

  found.keys().sorted_by(item => (item.start, alphabetical(item.trip)))
}
