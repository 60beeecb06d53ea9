import tzdata
import ./samples { at, chicago, utc_minute }
import ./terms { weekdays }

const nine_to_five = OfficeHours { opens: 9 * 60, closes: 17 * 60, days: weekdays }

fn described(start: Minute, stop: Minute, local: Zone) -> List<Text> {
  cut(Span { start, stop }, local, nine_to_five).map(piece => {
    "{piece.date} {piece.span.minutes()} {if piece.is_after_hours { "after" } else { "office" }}"
  })
}

test "a span is cut at opening time, closing time and midnight" {
  expect described(at(8), at(25), Zone.new_utc()) == [
    "2027-01-04 60 after",
    "2027-01-04 480 office",
    "2027-01-04 420 after",
    "2027-01-05 60 after",
  ]
}

test "the date and the office hours are local" {
  expect described(at(22), at(25), chicago()) == ["2027-01-04 60 office", "2027-01-04 120 after"]
}

test "a weekend is after hours, and its days have their real lengths when the clocks change" {
  expect described(utc_minute("2027-03-14T06:00"), utc_minute("2027-03-15T05:00"), chicago())
    == ["2027-03-14 120 after", "2027-03-14 1260 after"]
  expect described(utc_minute("2027-11-07T05:00"), utc_minute("2027-11-08T06:00"), chicago())
    == ["2027-11-07 120 after", "2027-11-07 1380 after"]
}

type Few = Int where 1 <= it <= 3000

test "every minute is in one piece, which agrees with the clock" (lead: Few, length: Few) {
  local = chicago()
  change = utc_minute(each("2027-03-14T08:00", "2027-11-07T07:00"))
  office = OfficeHours { opens: 90, closes: 150, days: [true; 7] }
  var minute = change - lead
  for piece in cut(Span { start: minute, stop: minute + length }, local, office) {
    expect piece.span.start == minute
    minute = piece.span.stop
    for inside in [piece.span.start, minute - 1, piece.span.start + piece.span.minutes() / 2] {
      wall = local.to_local(moment_of(inside))
      expect piece.date == wall.date
      expect piece.is_after_hours == not (90 <= Int(wall.time.hour) * 60 + wall.time.minute < 150)
    }
  }

  expect minute == change - lead + length
}

fn one_day(text: Str) -> Period { Period { from: Date.parse(text), to: Date.parse(text) } }

test "a timer meets a period just if it has a minute in it, by the local clock" {
  monday = one_day("2027-01-04")
  expect not monday.meets(at(0), at(6), chicago()) and monday.meets(at(0), at(6, 1), chicago())
  expect monday.meets(at(29, 59), at(40), chicago()) and not monday.meets(at(30), at(40), chicago())
  expect monday.meets(utc_minute("0001-01-02T00:00"), utc_minute("9998-01-01T00:00"), chicago())
}

test "a timer that was never stopped meets every period that doesn't end before it" {
  expect each(Period {}, one_day("2027-01-04"), one_day("9999-12-31")).meets(at(9), none, chicago())
  expect not one_day("2027-01-03").meets(at(9), none, chicago())
}

test "when the clocks go back to the day before, a timer meets both days" {
  st_johns = tzdata.load("America/St_Johns") else panic("that's a zone")
  midnight = utc_minute("2006-10-29T02:30")  // A minute later, it's 11:01 PM on the 28th.
  expect one_day("2006-10-28").meets(midnight, each(none, midnight + 600), st_johns)
  expect one_day("2006-10-29").meets(midnight - 600, midnight + 30, st_johns)
}

test "a period's days follow even a caller's zone that's a week from UTC" {
  hours = each(-168, 168)
  far = Zone.from_changes(zone.Offset { seconds: hours * 3600, name: "far" }, [])
  expect one_day("2027-01-04").meets(at(12 - hours), at(13 - hours), far)
}
