// Works out what a client's minimum for each call adds to its entries.
//
// This only reads the tallies, once each real minute has its task, so a minimum can't take one.
import time { Date }
import zone { Zone }
import ./calendar { Piece }
import ./overlaps { Session }
import ./tally { Tally }
import ./terms { Terms }
import ./timers { Minute, Span, Task }

pub spec fn is_made_up(task: Task, clients: Map<Text, Terms>) -> Bool {
  task.activity == :call
    and clients.get(task.client) is some(agreed)
    and agreed.minimum_call is not none
}

fn has_minimum(task: Task, clients: Map<Text, Terms>) -> Bool {
  claim result == is_made_up(task, clients)

  task.activity == :call and clients[task.client].minimum_call is not none
}

// A session that starts during another for the same task stops no later than that one does.
pub spec fn are_nested(sessions: [Session]) -> Bool {
  every outer in sessions {
    every inner in sessions {
      if inner.task == outer.task and outer.span.start < inner.span.start < outer.span.stop {
        inner.span.stop <= outer.span.stop
      }
    }
  }
}

pub spec fn is_within_one(task: Task, start: Int, stop: Int, calls: [Session]) -> Bool {
  calls.any(call => call.task == task and call.span.start <= start and stop <= call.span.stop)
}

// Each task's calls are in order, and don't overlap.
pub spec fn are_apart(calls: [Session]) -> Bool {
  every j in 0..calls.size {
    every i in 0..j {
      calls[i].task != calls[j].task or calls[i].span.stop <= calls[j].span.start
    }
  }
}

pub spec fn are_outermost(
  calls: [Session],
  sessions: [Session],
  clients: Map<Text, Terms>,
) -> Bool {
  are_apart(calls)
    and (every call in calls { sessions.has(call) and is_made_up(call.task, clients) })
    and if are_nested(sessions) {
      every session in sessions {
        if is_made_up(session.task, clients) {
          is_within_one(session.task, session.span.start, session.span.stop, calls)
        }
      }
    }
}

// Returns the calls that have a minimum. Where a task's timers overlap, their sessions lie one
// inside another, and the outermost is the call.
pub fn with_minimum(sessions: [Session], clients: Map<Text, Terms>) -> List<Session> {
  claim are_outermost(result, sessions, clients)

  var timed = sessions.filter(session => has_minimum(session.task, clients))
  timed.sort_by(session => (session.span.start, -session.span.stop))
  var calls = List<Session>(), latest_stop = Map<Task, Minute>()
  for done, session in timed {
    invariant every call in calls { timed[..done].has(call) }
    invariant every call in calls {
      latest_stop.get(call.task) is some(stop) and call.span.stop <= stop
    }

    invariant every task, stop in latest_stop {
      calls.any(call => call.task == task and call.span.stop == stop)
    }

    invariant are_apart(calls)
    invariant if are_nested(sessions) {
      every seen in timed[..done] {
        is_within_one(seen.task, seen.span.start, seen.span.stop, calls)
      }
    }

    prove every call in calls {
      sessions.has(call)
        and (call.span.start < session.span.start
          or (call.span.start == session.span.start and session.span.stop <= call.span.stop))
    }

    prove sessions.has(session)
    if latest_stop.get(session.task) is some(stop) and session.span.start < stop { continue }
    latest_stop[session.task] = session.span.stop
    calls.push(session)
  }

  calls
}

// The minutes from `start` up to `stop` that the task got and that its client pays for, in order.
pub spec fn paid_minutes(
  task: Task,
  start: Minute,
  stop: Minute,
  tallies: [Tally],
  local: Zone,
  agreed: Terms,
) -> [Int] {
  decreases stop - start

  if stop <= start { return [] }
  earlier = paid_minutes(task, start, stop - 1, tallies, local, agreed)
  is_paid = agreed.after_hours_percent > 0
    or not calendar.is_after_hours(local, stop - 1, agreed.office_hours)
  if is_paid and tallies.any(each => each.task == task and each.has(stop - 1)) {
    earlier + [stop - 1]
  } else {
    earlier
  }
}

// What a call falls short of the minimum by, if `own` is the tally with its first paid minute.
pub spec fn owed_to(
  own: Tally,
  call: Session,
  tallies: [Tally],
  local: Zone,
  clients: Map<Text, Terms>,
) -> Int {
  agreed = clients.get(call.task.client) else return 0
  minimum = agreed.minimum_call else return 0
  minutes = paid_minutes(call.task, call.span.start, call.span.stop, tallies, local, agreed)
  if own.task == call.task and minutes.size > 0 and own.has(minutes[0]) {
    max(minimum - minutes.size, 0)
  } else {
    0
  }
}

// A task's minutes for a date are all in one tally, once each.
pub spec fn are_filed(tallies: [Tally], local: Zone) -> Bool {
  (every j in 0..tallies.size {
    every i in 0..j {
      tallies[i].date != tallies[j].date or tallies[i].task != tallies[j].task
    }
  })
    and every each in tallies {
      every minute: Minute {
        each.times_counted(minute) <= 1
          and if each.has(minute) { calendar.falls_on(local, minute, each.date) }
      }
    }
}

// Where each task's tally for each date is.
type Places = Map<(Date, Task), Size>

spec fn are_places_in(places: Places, tallies: [Tally]) -> Bool {
  every key, at in places {
    at < tallies.size and key == (tallies[at].date, tallies[at].task)
  }
}

fn places_of(tallies: [Tally], clients: Map<Text, Terms>) -> Places {
  claim are_places_in(result, tallies)

  var places = Places()
  for at, each in tallies {
    if has_minimum(each.task, clients) { places[(each.date, each.task)] = at }
  }

  places
}

spec fn shared(spans: [Span], start: Int, stop: Int) -> Int {
  spans.sum(span => max(min(span.stop, stop) - max(span.start, start), 0))
}

fn minutes_within(spans: [Span], within: Span) -> Int {
  claim result == shared(spans, within.start, within.stop)

  spans.sum(span => max(min(span.stop, within.stop) - max(span.start, within.start), 0))
}

proof fn one_more_minute(spans: [Span], start: Int, stop: Int) {
  require start < stop
  claim shared(spans, start, stop)
    == shared(spans, start, stop - 1) + spans.count(span => span.has(stop - 1))
  claim shared(spans, start, start) == 0

  if spans.size > 0 { one_more_minute(spans[..spans.size - 1], start, stop) }
}

// Of the task's tallies, just the one at `place` has the minute.
spec fn is_in(tallies: [Tally], place: Int, task: Task, minute: Int) -> Bool {
  0 <= place < tallies.size and every i in 0..tallies.size {
    (tallies[i].task == task and tallies[i].has(minute)) == (i == place)
  }
}

// A piece adds to a call just the minutes that it shares with that date's tally, if it's paid for.
proof fn add_piece(
  task: Task,
  start: Minute,
  piece: Piece,
  tallies: [Tally],
  local: Zone,
  agreed: Terms,
) {
  require are_filed(tallies, local)
  require piece.agrees_with(local, agreed.office_hours) and start <= piece.span.start

  spec before = paid_minutes(task, start, piece.span.start, tallies, local, agreed)
  spec after = paid_minutes(task, start, piece.span.stop, tallies, local, agreed)
  claim after.size >= before.size and if before.size > 0 { after[0] == before[0] }
  claim if piece.is_after_hours and agreed.after_hours_percent == 0 {
    after.size == before.size
  } else {
    every at in 0..tallies.size {
      if tallies[at].date == piece.date and tallies[at].task == task {
        after.size == before.size + shared(tallies[at].spans, piece.span.start, piece.span.stop)
          and if before.size == 0 and after.size > 0 { is_in(tallies, at, task, after[0]) }
      }
    }
  }

  decreases piece.span.stop - piece.span.start

  prove every each in tallies {
    shared(each.spans, piece.span.start, piece.span.stop)
        == shared(each.spans, piece.span.start, piece.span.stop - 1)
          + each.times_counted(piece.span.stop - 1)
      and shared(each.spans, piece.span.start, piece.span.start) == 0
  } by {
    one_more_minute(each.spans, piece.span.start, piece.span.stop)
  }

  if piece.span.stop - piece.span.start > 1 {
    shorter = Span { start: piece.span.start, stop: piece.span.stop - 1 }
    add_piece(task, start, Piece { ..piece, span: shorter }, tallies, local, agreed)
  }
}

// How many minutes a call got that its client pays for, and the place of the tally with the first.
data Measure { length: Size, first: Size }

// Returns none if the call has no such minutes.
fn measure(
  call: Session,
  tallies: [Tally],
  places: Places,
  local: Zone,
  agreed: Terms,
) -> Measure? {
  proved require are_filed(tallies, local) and are_places_in(places, tallies)

  spec minutes = paid_minutes(call.task, call.span.start, call.span.stop, tallies, local, agreed)
  claim (result is none) == (minutes.size == 0)
  claim if result is some(found) {
    found.length == minutes.size and is_in(tallies, found.first, call.task, minutes[0])
  }

  var length: Size = 0, first: Size? = none
  pieces = calendar.cut(call.span, local, agreed.office_hours)
  for done, piece in pieces {
    invariant {
      so_far = paid_minutes(
        call.task,
        call.span.start,
        calendar.reached(pieces, call.span.start, done),
        tallies,
        local,
        agreed,
      )
      length == so_far.size
        and (first is none) == (length == 0)
        and if first is some(at) { is_in(tallies, at, call.task, so_far[0]) }
    }

    proof add_piece(call.task, call.span.start, piece, tallies, local, agreed)
    if piece.is_after_hours and agreed.after_hours_percent == 0 { continue }
    at = places[(piece.date, call.task)]
    got = minutes_within(tallies[at].spans, piece.span)
    if got > 0 and first is none { first = at }
    length += got
  }

  Measure { length, first: try first }
}

// Returns the minutes that the calls add to each of the tallies.
pub fn shortfalls(
  calls: [Session],
  tallies: [Tally],
  local: Zone,
  clients: Map<Text, Terms>,
) -> List<Size> {
  proved require are_filed(tallies, local)
  claim result.size == tallies.size and every i in 0..tallies.size {
    result[i] == calls.sum(call => owed_to(tallies[i], call, tallies, local, clients))
  }

  claim if calls.all(call => is_made_up(call.task, clients)) {
    every i in 0..tallies.size { result[i] == 0 or is_made_up(tallies[i].task, clients) }
  }

  places = places_of(tallies, clients)
  var added = List.filled(tallies.size, Size(0))
  for done, call in calls {
    invariant added.size == tallies.size and every i in 0..tallies.size {
      added[i] == calls[..done].sum(seen => owed_to(tallies[i], seen, tallies, local, clients))
    }

    agreed = clients[call.task.client]
    minimum = agreed.minimum_call else panic("these calls have a minimum")
    Measure { length, first } = measure(call, tallies, places, local, agreed) else continue
    if length < minimum { added[first] += minimum - length }
  }

  added
}

pub spec fn have_same_members(a: [Tally], b: [Tally]) -> Bool {
  (every one in a { b.any(other => identical(one, other)) })
    and every one in b { a.any(other => identical(one, other)) }
}

// The order of the tallies makes no difference.
pub proof fn same_owed(
  own: Tally,
  calls: [Session],
  a: [Tally],
  b: [Tally],
  local: Zone,
  clients: Map<Text, Terms>,
) {
  require have_same_members(a, b)
  claim calls.sum(call => owed_to(own, call, a, local, clients))
    == calls.sum(call => owed_to(own, call, b, local, clients))

  if calls.last() is some(last) {
    same_owed(own, calls[..calls.size - 1], a, b, local, clients)
  }
}
