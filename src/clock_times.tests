import tzdata
import ./phrases { BadLine }
import ./samples { acme_and_baker, at, chicago, drafting, timer, utc_minute }
import ./terms { Practice }
import ./timers { Timer }
import ./timers_file

fn in_chicago(date: Str, times: Str) -> List<Timer> {
  practice = Practice { ..acme_and_baker(), zone: chicago() }
  timers_file.read("Date: {date}\n{times}; Acme; Merger; work; drafting", practice)
}

test "a timer has its real length when the clocks change" {
  expect in_chicago("2027-03-14", "1:30 AM to 3:30 AM")
    == [timer(drafting, utc_minute("2027-03-14T07:30"), utc_minute("2027-03-14T08:30"))]
  expect in_chicago("2027-11-07", "first 1:45 AM to the second 1:15 AM")
    == [timer(drafting, utc_minute("2027-11-07T06:45"), utc_minute("2027-11-07T07:15"))]
}

test "a time reads back as typed in a zone whose offset has seconds" {
  expect words.time_at(chicago(), in_chicago("1850-01-04", "9 AM onward")[0].start) == "9 AM"
}

test "a time that didn't happen exactly once isn't guessed at" {
  expect in_chicago("2027-03-14", "2:30 AM onward") fails BadLine {
    advice: "The clocks went forward that night, and skipped 2:30 AM.",
    ..,
  }

  expect in_chicago("2027-11-07", "1:30 AM onward") fails BadLine {
    advice: "The clocks went back that night. Write the first 1:30 AM, or the second 1:30 AM.",
    ..,
  }

  expect in_chicago("2027-11-08", "the second 1:30 AM onward") fails BadLine { .. }
}

test "midnight ends the day, unless it has a date" {
  expect in_chicago("2027-01-04", each("11 PM to midnight", "11 PM to midnight on 2027-01-05"))
    == [timer(drafting, at(29), at(30))]
  expect in_chicago("2027-01-04", "11 PM to midnight on 2027-01-04") fails BadLine { .. }
}

test "midnight to midnight could be a whole day or no time, so it has to say which" {
  expect in_chicago("2027-01-04", each("midnight to midnight", "00:00 to 00:00")) fails BadLine {
    number: 2,
    ..,
  }

  expect in_chicago("2027-01-04", "midnight to midnight on 2027-01-05")
    == [timer(drafting, at(6), at(30))]
  expect in_chicago("2027-01-04", "midnight to midnight on 2027-01-04")
    == [timer(drafting, at(6), at(6))]

  havana = tzdata.load("America/Havana") else panic("that's a zone")
  expect timers_file.read(
    "Date: 2027-11-07\nthe first midnight to the second midnight; Acme; Merger; work; drafting",
    Practice { ..acme_and_baker(), zone: havana },
  ) == [timer(drafting, utc_minute("2027-11-07T04:00"), utc_minute("2027-11-07T05:00"))]
}

test "two times with no date are both in that day, with a stop at midnight as its end" {
  for from in 0..minutes_in_day by 30 {
    for to in 30..=minutes_in_day by 30 {
      times = "{words.clock(from)} to {words.clock(to)}"
      found = in_chicago("2027-01-04", times) catch _ {
        expect to < from or to - from == minutes_in_day
        continue
      }

      expect found == [timer(drafting, at(6, from), at(6, to))]
    }
  }
}

test "any date and times are read or refused, without a panic" (
  date: Date,
  clock: MinuteOfDay,
  noise: Text,
) {
  _ = in_chicago(
    "{date}",
    each("{words.clock(clock)} to midnight", "{noise} onward", noise),
  ) catch _ {
    return
  }
}
