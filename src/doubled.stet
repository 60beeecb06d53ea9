// Finds timers that began while another for their task was still running. Joining counts such a
// timer as having begun when the first did, so its time may go to a task that began in between.
import ./names
import ./overlaps { Session }
import ./timers { Minute, Span, Task }

// A timer that began at `start`. `span` has the minutes of all its task's timers that were running
// then.
pub data Doubled { task: Task, start: Minute, span: Span }

// Each task's minutes, from its first start to its last stop.
fn spans_by_task(sessions: [Session]) -> Map<Task, Span> {
  var spans = Map<Task, Span>()
  for session in sessions {
    edit span = spans.get_or_insert(session.task, session.span)
    span = Span {
      start: min(span.start, session.span.start),
      stop: max(span.stop, session.span.stop),
    }
  }

  spans
}

// `running` is all the sessions that have the minute `now`.
fn doubled_at(now: Minute, running: [Session]) -> List<Doubled> {
  // It takes two timers for one task, and one for another.
  if running.size < 3 { return [] }
  spans = spans_by_task(running)
  if spans.size < 2 { return [] }

  var found = List<Doubled>()
  for session in running {
    if session.span.start == now and spans[session.task].start < now {
      found.push(Doubled { task: session.task, start: now, span: spans[session.task] })
    }
  }

  found
}

// Lists them by time and then alphabetically, once for each task and minute. The sessions have to
// be in order of their starts.
pub fn find(sessions: [Session]) -> List<Doubled> {
  require every i in 1..sessions.size { sessions[i - 1].span.start <= sessions[i].span.start }

  var found = Set<Doubled>(), running = List<Session>()
  for done, session in sessions {
    running.push(session)
    now = session.span.start
    if sessions.get(done + 1)?.span.start == now { continue }
    running.retain(each => each.span.stop > now)
    found.extend(doubled_at(now, running))
  }

  found.keys().sorted_by(item => names.place_in_list(item.start, item.task))
}
