// Finds timers that began while another for their task was still running. Joining counts such a
// timer as having begun when the first did, so its time may go to a task that began in between.
import ./names
import ./overlaps { Session }
import ./timers { Minute, Span, Task }

// A timer that began at `start`. `span` has the minutes of all its task's timers that were running
// then.
pub data Doubled { task: Task, start: Minute, span: Span }

// A session for the task began in the minute, and both an earlier one for it and one for another
// task were running.
pub spec fn is_doubled(task: Task, minute: Int, sessions: [Session]) -> Bool {
  sessions.any(late => late.task == task and late.span.start == minute)
    and sessions.any(early => early.task == task and early.span.start < minute < early.span.stop)
    and sessions.any(other => other.task != task and other.span.has(minute))
}

// The span goes from the first start to the last stop of the task's sessions that have the minute.
pub spec fn is_extent(span: Span, task: Task, minute: Int, sessions: [Session]) -> Bool {
  sessions.any(own => own.task == task and own.span.has(minute) and own.span.start == span.start)
    and sessions.any(
      own => own.task == task and own.span.has(minute) and own.span.stop == span.stop
    )
    and every own in sessions {
      if own.task == task and own.span.has(minute) {
        span.start <= own.span.start and own.span.stop <= span.stop
      }
    }
}

pub spec fn is_found_in(item: Doubled, sessions: [Session]) -> Bool {
  is_doubled(item.task, item.start, sessions)
    and is_extent(item.span, item.task, item.start, sessions)
}

pub spec fn is_listed(task: Task, start: Int, all: [Doubled]) -> Bool {
  all.any(item => item.task == task and item.start == start)
}

spec fn are_spans_of(spans: Map<Task, Span>, sessions: [Session]) -> Bool {
  (every own in sessions {
    spans.get(own.task) is some(span)
      and span.start <= own.span.start
      and own.span.stop <= span.stop
  })
    and every task, span in spans {
      sessions.any(own => own.task == task and own.span.start == span.start)
        and sessions.any(own => own.task == task and own.span.stop == span.stop)
    }
}

// Each task's minutes, from its first start to its last stop.
fn spans_by_task(sessions: [Session]) -> Map<Task, Span> {
  claim are_spans_of(result, sessions)

  var spans = Map<Task, Span>()
  for done, session in sessions {
    invariant are_spans_of(spans, sessions[..done])

    edit span = spans.get_or_insert(session.task, session.span)
    span = Span {
      start: min(span.start, session.span.start),
      stop: max(span.stop, session.span.stop),
    }
  }

  spans
}

fn doubled_at(now: Minute, running: [Session]) -> List<Doubled> {
  proved require every session in running { session.span.has(now) }
  claim every item in result { item.start == now and is_found_in(item, running) }
  claim every late in running {
    if is_doubled(late.task, now, running) { is_listed(late.task, now, result) }
  }

  // It takes two timers for one task, and one for another.
  if running.size < 3 { return [] }
  spans = spans_by_task(running)
  if spans.size < 2 { return [] }

  var found = List<Doubled>()
  for done, session in running {
    invariant every item in found { item.start == now and is_found_in(item, running) }
    invariant every late in running[..done] {
      if late.span.start == now and is_doubled(late.task, now, running) {
        is_listed(late.task, now, found)
      }
    }

    if session.span.start == now and spans[session.task].start < now {
      found.push(Doubled { task: session.task, start: now, span: spans[session.task] })
    }
  }

  found
}

fn in_order(found: Set<Doubled>) -> List<Doubled> {
  claim every item: Doubled { result.has(item) == found.has(item) }

  found.keys().sorted_by(item => names.place_in_list(item.start, item.task))
}

// Lists them by time and then alphabetically, once for each task and minute. The sessions have to
// be in order of their starts.
pub fn find(sessions: [Session]) -> List<Doubled> {
  require every i in 1..sessions.size { sessions[i - 1].span.start <= sessions[i].span.start }
  claim every item in result { is_found_in(item, sessions) }
  claim every late in sessions {
    if is_doubled(late.task, late.span.start, sessions) {
      is_listed(late.task, late.span.start, result)
    }
  }

  var found = Set<Doubled>(), running = List<Session>()
  for done, session in sessions {
    invariant every each in running { sessions[..done].has(each) }
    invariant every each in sessions[..done] {
      running.has(each) or each.span.stop <= sessions[done - 1].span.start
    }

    invariant every item in found { is_found_in(item, sessions) }
    invariant every late in sessions[..done] {
      if is_doubled(late.task, late.span.start, sessions)
          and (done == sessions.size or late.span.start < sessions[done].span.start) {
        any item in found { item.task == late.task and item.start == late.span.start }
      }
    }

    running.push(session)
    now = session.span.start
    if sessions.get(done + 1)?.span.start == now { continue }
    running.retain(each => each.span.stop > now)
    prove every each in running { sessions.has(each) and each.span.has(now) }
    prove every each in sessions {
      if each.span.has(now) { running.has(each) }
    }

    fresh = doubled_at(now, running)
    prove every late in sessions {
      if is_doubled(late.task, now, sessions) {
        running.any(own => own.task == late.task) and is_doubled(late.task, now, running)
      }
    }

    prove every late in sessions {
      if is_doubled(late.task, now, sessions) { is_listed(late.task, now, fresh) }
    }

    found.extend(fresh)
    prove every item in fresh { found.has(item) }
  }

  in_order(found)
}
