import ./samples { at, chicago, utc_minute }
import ./terms { weekdays }

const nine_to_five = OfficeHours { opens: 9 * 60, closes: 17 * 60, days: weekdays }

fn described(start: Minute, stop: Minute, local: Zone) -> List<Text> {
  cut(Span { start, stop }, local, nine_to_five).map(piece => {
    "{piece.date} {piece.span.minutes()} {if piece.is_after_hours { "after" } else { "office" }}"
  })
}

test "a span is cut at opening time, closing time and midnight" {
  expect described(at(8), at(25), Zone.new_utc()) == [
    "2027-01-04 60 after",
    "2027-01-04 480 office",
    "2027-01-04 420 after",
    "2027-01-05 60 after",
  ]
}

test "the date and the office hours are local" {
  expect described(at(22), at(25), chicago()) == ["2027-01-04 60 office", "2027-01-04 120 after"]
}

test "a weekend is after hours, and its days have their real lengths when the clocks change" {
  expect described(utc_minute("2027-03-14T06:00"), utc_minute("2027-03-15T05:00"), chicago())
    == ["2027-03-14 120 after", "2027-03-14 1260 after"]
  expect described(utc_minute("2027-11-07T05:00"), utc_minute("2027-11-08T06:00"), chicago())
    == ["2027-11-07 120 after", "2027-11-07 1380 after"]
}

type Few = Int where 1 <= it <= 3000

test "every minute is in one piece, which agrees with the clock" (lead: Few, length: Few) {
  local = chicago()
  change = utc_minute(each("2027-03-14T08:00", "2027-11-07T07:00"))
  office = OfficeHours { opens: 90, closes: 150, days: [true; 7] }
  var minute = change - lead
  for piece in cut(Span { start: minute, stop: minute + length }, local, office) {
    expect piece.span.start == minute
    minute = piece.span.stop
    for inside in [piece.span.start, minute - 1, piece.span.start + piece.span.minutes() / 2] {
      wall = local.to_local(moment_of(inside))
      expect piece.date == wall.date
      expect piece.is_after_hours == not (90 <= Int(wall.time.hour) * 60 + wall.time.minute < 150)
    }
  }

  expect minute == change - lead + length
}
