// Places real minutes on the lawyer's own clock and calendar.
import time { Date }
import zone { Zone }
import ./terms { MinuteOfDay, OfficeHours, minutes_in_day }
import ./timers { Minute, Span, last_minute, moment_of }

// For claims, this is what the clock shows as a minute begins, in seconds from the start of 1970.
// It asks the zone afresh, and shares nothing with the code below.
pub spec fn clock_seconds(local: Zone, minute: Minute) -> Int {
  minute * 60 + local.offset_at(Moment.from_ms(minute * 60_000)).seconds
}

pub spec fn falls_on(local: Zone, minute: Minute, date: Date) -> Bool {
  clock_seconds(local, minute).floor_div(86_400) == time.epoch_day(date)
}

pub spec fn is_after_hours(local: Zone, minute: Minute, office: OfficeHours) -> Bool {
  seconds = clock_seconds(local, minute)
  weekday = (seconds.floor_div(86_400) + 3).floor_mod(7)  // 1970 began on a Thursday.
  not (office.days[weekday] and office.opens * 60 <= seconds.floor_mod(86_400) < office.closes * 60)
}

// How many of the minutes from `start` up to `stop` are after hours.
pub spec fn count_after_hours(
  local: Zone,
  start: Minute,
  stop: Minute,
  office: OfficeHours,
) -> Int {
  decreases stop - start

  if stop <= start { return 0 }
  count_after_hours(local, start, stop - 1, office) + Int(is_after_hours(local, stop - 1, office))
}

// What the clock shows, in minutes from the start of 1970. Unlike a Minute, this jumps when the
// clocks change.
pub fn wall_minute(local: Zone, minute: Minute) -> Int {
  claim result == clock_seconds(local, minute).floor_div(60)

  minute + local.offset_at(moment_of(minute)).seconds.floor_div(60)
}

pub fn date_at(local: Zone, minute: Minute) -> Date {
  claim falls_on(local, minute, result)

  Date.from_day_number(wall_minute(local, minute).floor_div(minutes_in_day))
}

pub fn minute_of_day(local: Zone, minute: Minute) -> MinuteOfDay {
  wall_minute(local, minute).floor_mod(minutes_in_day)
}

// A span that lies on one date, and is wholly inside or outside office hours.
pub data Piece { span: Span, date: Date, is_after_hours: Bool }

// What the piece says is true of each of its minutes.
pub spec fn Piece.agrees_with(self, local: Zone, office: OfficeHours) -> Bool {
  every minute: Minute {
    if @span.has(minute) {
      falls_on(local, minute, @date) and is_after_hours(local, minute, office) == @is_after_hours
    }
  }
}

// A span that's extended by a piece gains all of its minutes as after hours, or none of them.
pub proof fn count_piece(local: Zone, start: Minute, piece: Piece, office: OfficeHours) {
  require piece.agrees_with(local, office) and start <= piece.span.start
  claim count_after_hours(local, start, piece.span.stop, office)
    == count_after_hours(local, start, piece.span.start, office)
      + if piece.is_after_hours { piece.span.stop - piece.span.start } else { 0 }
  decreases piece.span.stop - piece.span.start

  if piece.span.stop - piece.span.start > 1 {
    shorter = Span { start: piece.span.start, stop: piece.span.stop - 1 }
    count_piece(local, start, Piece { ..piece, span: shorter }, office)
  }
}

// Returns the longest piece that the span begins with.
fn first_piece(span: Span, local: Zone, office: OfficeHours) -> Piece {
  claim result.span.start == span.start and result.span.stop <= span.stop
  claim result.agrees_with(local, office)

  date = date_at(local, span.start)
  clock = minute_of_day(local, span.start)
  is_working_day = office.days[date.weekday() - 1]
  (is_closed, until) = if not is_working_day or clock >= office.closes {
    (true, minutes_in_day)
  } else if clock < office.opens {
    (true, Int(office.opens))
  } else {
    (false, Int(office.closes))
  }

  var stop = min(span.stop, span.start + until - clock)
  if local.next_change(moment_of(span.start)) is some(change) {
    stop = min(stop, change.ms().ceil_div(60_000))
  }

  Piece { span: Span { start: span.start, stop }, date, is_after_hours: is_closed }
}

// The pieces go from `start` to `stop`, each beginning where the one before it ends.
pub spec fn reaches(pieces: [Piece], start: Minute, stop: Minute) -> Bool {
  reached(pieces, start, pieces.size) == stop and every i in 0..pieces.size {
    start <= pieces[i].span.start and pieces[i].span.start == reached(pieces, start, i)
  }
}

pub spec fn reached(pieces: [Piece], start: Minute, count: Int) -> Minute {
  if 0 < count <= pieces.size { pieces[count - 1].span.stop } else { start }
}

// Cuts a span at midnight, where the office opens and closes, and where the clocks change.
pub fn cut(span: Span, local: Zone, office: OfficeHours) -> List<Piece> {
  claim every minute: Minute {
    result.count(piece => piece.span.has(minute)) == if span.has(minute) { 1 } else { 0 }
  }

  claim every piece in result { piece.agrees_with(local, office) }
  claim reaches(result, span.start, span.stop)

  var pieces = List<Piece>(), start = span.start
  while start < span.stop {
    invariant every minute: Minute {
      pieces.count(piece => piece.span.has(minute))
        == if span.start <= minute < start { 1 } else { 0 }
    }

    piece = first_piece(Span { start, stop: span.stop }, local, office)
    start = piece.span.stop
    pieces.push(piece)
  }

  pieces
}

// The days from `from` to `to`, both of which count. An end that's none is left open.
pub data Period { from: Date? = none, to: Date? = none }

// `day` is counted from the start of 1970.
pub spec fn Period.covers(self, day: Int) -> Bool {
  (if @from is some(first) { time.epoch_day(first) <= day })
    and if @to is some(last) { day <= time.epoch_day(last) }
}

pub spec fn Period.covers_minute(self, minute: Minute, local: Zone) -> Bool {
  @covers(clock_seconds(local, minute).floor_div(86_400))
}

pub fn Period.has(self, date: Date) -> Bool {
  claim result == @covers(time.epoch_day(date))

  (@from else date) <= date <= (@to else date)
}

const always_open = OfficeHours { opens: 0, closes: minutes_in_day, days: [true; 7] }

// The span's two ends aren't enough to go by, since the clocks can go back to the day before.
fn Period.has_part_of(self, span: Span, local: Zone) -> Bool {
  claim result == any minute: Minute { span.has(minute) and @covers_minute(minute, local) }

  // A Zone is under 8 days from UTC, so this looks at few days, however long the span is.
  var start: Int = span.start, stop: Int = span.stop
  if @from is some(first) {
    start = max(start, (first.day_number() - 8) * minutes_in_day)
  }

  if @to is some(last) {
    stop = min(stop, (last.day_number() + 1 + 8) * minutes_in_day)
  }

  while start < stop {
    piece = first_piece(Span { start, stop }, local, always_open)
    if @has(piece.date) { return true }
    start = piece.span.stop
  }

  false
}

// Whether a timer has any minute in the period. One with no stop runs forever, so for that only the
// period's end matters.
pub fn Period.meets(self, start: Minute, stop: Minute?, local: Zone) -> Bool {
  if stop is some(end) { return @has_part_of(Span { start, stop: end }, local) }
  so_far = Period { to: @to }
  so_far.has(date_at(local, start))
    or (start < last_minute and so_far.has_part_of(Span { start, stop: last_minute }, local))
}
