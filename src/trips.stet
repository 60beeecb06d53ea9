// Finds desk timers that may have been left on when a trip began.
import ./names { alphabetical }
import ./overlaps { Session }
import ./timers { Minute, Task }

// A trip that began at `start`, and a work timer that was already running then.
pub data LeftOn { trip: Task, start: Minute, work: Task }

// Of the sessions that began before `minute`, returns the one that beats the others.
fn best_before(desk: [Session], minute: Minute) -> read Session? {
  var best: Size? = none
  for index, work in desk {
    if work.span.start >= minute { continue }
    if best is some(earlier) and not work.beats(desk[earlier]) { continue }
    best = index
  }

  desk[try best]
}

// The sessions have to be in order of their starts. The trips are too, and then alphabetical.
pub fn left_on(sessions: [Session]) -> List<LeftOn> {
  require every i in 1..sessions.size { sessions[i - 1].span.start <= sessions[i].span.start }

  // This is a Set because a trip that was timed twice is still one trip.
  var found = Set<LeftOn>(), desk = List<Session>()
  for session in sessions {
    start = session.span.start
    desk.retain(work => work.span.stop > start)
    if session.task.activity == :work { desk.push(session) }
    if session.task.activity == :travel and best_before(desk, start) is some(work) {
      found.add(LeftOn { trip: session.task, start, work: work.task })
    }
  }

  found.keys().sorted_by(item => (item.start, alphabetical(item.trip)))
}
