// Places real minutes on the lawyer's own clock and calendar.
import time { Date }
import zone { Zone }
import ./terms { MinuteOfDay, OfficeHours, minutes_in_day }
import ./timers { Minute, Span, moment_of }

// What the clock shows, in minutes from the start of 1970. Unlike a Minute, this jumps when the
// clocks change.
pub fn wall_minute(local: Zone, minute: Minute) -> Int {
  minute + local.offset_at(moment_of(minute)).seconds.floor_div(60)
}

pub fn date_at(local: Zone, minute: Minute) -> Date {
  Date.from_day_number(wall_minute(local, minute).floor_div(minutes_in_day))
}

pub fn minute_of_day(local: Zone, minute: Minute) -> MinuteOfDay {
  wall_minute(local, minute).floor_mod(minutes_in_day)
}

// A span that lies on one date, and is wholly inside or outside office hours.
pub data Piece { span: Span, date: Date, is_after_hours: Bool }

// Returns the longest piece that the span begins with.
fn first_piece(span: Span, local: Zone, office: OfficeHours) -> Piece {
  claim result.span.start == span.start and result.span.stop <= span.stop

  date = date_at(local, span.start)
  clock = minute_of_day(local, span.start)
  is_working_day = office.days[date.weekday() - 1]
  (is_after_hours, until) = if not is_working_day or clock >= office.closes {
    (true, minutes_in_day)
  } else if clock < office.opens {
    (true, Int(office.opens))
  } else {
    (false, Int(office.closes))
  }

  var stop = min(span.stop, span.start + until - clock)
  if local.next_change(moment_of(span.start)) is some(change) {
    stop = min(stop, change.ms().ceil_div(60_000))
  }

  Piece { span: Span { start: span.start, stop }, date, is_after_hours }
}

// Cuts a span at midnight, where the office opens and closes, and where the clocks change.
pub fn cut(span: Span, local: Zone, office: OfficeHours) -> List<Piece> {
  claim every minute: Minute {
    result.count(piece => piece.span.has(minute)) == if span.has(minute) { 1 } else { 0 }
  }

  var pieces = List<Piece>(), start = span.start
  while start < span.stop {
    invariant every minute: Minute {
      pieces.count(piece => piece.span.has(minute))
        == if span.start <= minute < start { 1 } else { 0 }
    }

    piece = first_piece(Span { start, stop: span.stop }, local, office)
    start = piece.span.stop
    pieces.push(piece)
  }

  pieces
}
