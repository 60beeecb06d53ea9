// Works out what a client's minimum for each call adds to its entries.
//
// This only reads the tallies, once each real minute has its task, so a minimum can't take one.
import time { Date }
import zone { Zone }
import ./calendar
import ./overlaps { Session }
import ./tally { Tally }
import ./terms { Terms }
import ./timers { Minute, Span, Task }

pub fn has_minimum(task: Task, clients: Map<Text, Terms>) -> Bool {
  task.activity == :call and clients[task.client].minimum_call is not none
}

// Where a task's timers overlap, their sessions lie one inside another, and the outermost is the
// call.
fn whole_calls(sessions: [Session], clients: Map<Text, Terms>) -> List<Session> {
  var timed = sessions.filter(session => has_minimum(session.task, clients))
  timed.sort_by(session => (session.span.start, -session.span.stop))
  var calls = List<Session>(), latest_stop = Map<Task, Minute>()
  for session in timed {
    if latest_stop.get(session.task) is some(stop) and session.span.start < stop { continue }
    latest_stop[session.task] = session.span.stop
    calls.push(session)
  }

  calls
}

// Where each task's tally for each date is.
type Places = Map<(Date, Task), Size>

fn places_of(tallies: [Tally], clients: Map<Text, Terms>) -> Places {
  var places = Places()
  for at, each in tallies {
    if has_minimum(each.task, clients) { places[(each.date, each.task)] = at }
  }

  places
}

fn minutes_within(spans: [Span], within: Span) -> Int {
  spans.sum(span => max(min(span.stop, within.stop) - max(span.start, within.start), 0))
}

// How many minutes a call got that its client pays for, and the place of the tally with the first.
data Measure { length: Size, first: Size }

// Returns none if the call has no such minutes.
fn measure(
  call: Session,
  tallies: [Tally],
  places: Places,
  local: Zone,
  agreed: Terms,
) -> Measure? {
  var length: Size = 0, first: Size? = none
  for piece in calendar.cut(call.span, local, agreed.office_hours) {
    if piece.is_after_hours and agreed.after_hours_percent == 0 { continue }
    at = places[(piece.date, call.task)]
    got = minutes_within(tallies[at].spans, piece.span)
    if got > 0 and first is none { first = at }
    length += got
  }

  Measure { length, first: try first }
}

// Returns the minutes to add to each of the tallies, which are those of these sessions.
pub fn shortfalls(
  sessions: [Session],
  tallies: [Tally],
  local: Zone,
  clients: Map<Text, Terms>,
) -> List<Size> {
  places = places_of(tallies, clients)
  var added = List.filled(tallies.size, Size(0))
  for call in whole_calls(sessions, clients) {
    agreed = clients[call.task.client]
    minimum = agreed.minimum_call else panic("these calls have a minimum")
    Measure { length, first } = measure(call, tallies, places, local, agreed) else continue
    if length < minimum { added[first] += minimum - length }
  }

  added
}
