import ./samples { at, chicago, utc_minute }

test "durations" {
  expect duration(0) == "0 minutes"
  expect duration(1) == "1 minute"
  expect duration(60) == "1 hour"
  expect duration(121) == "2 hours and 1 minute"
}

test "hours" {
  expect [3, 6, 15, 60, 63, 60_030].map(minutes => hours(minutes))
    == ["0.05 hours", "0.1 hours", "0.25 hours", "1.0 hours", "1.05 hours", "1,000.5 hours"]
  expect [1, 20, 67].map(minutes => hours(minutes))
    == ["1 minute", "20 minutes", "1 hour and 7 minutes"]
}

test "money" {
  expect money(0) == "0 dollars"
  expect money(0.05) == "5 cents"
  expect money(1) == "1 dollar"
  expect money(1250.01) == "1,250 dollars and 1 cent"
}

test "times of day" {
  expect [0, 5, 540, 719, 720, 721, 1439, 1440].map(minute => clock(MinuteOfDay(minute)))
    == ["midnight", "12:05 AM", "9 AM", "11:59 AM", "noon", "12:01 PM", "11:59 PM", "midnight"]
}

test "times are local, and one that happens twice says which it is" {
  expect time_and_date_at(chicago(), at(2)) == "8 PM on Sunday, January 3, 2027"
  expect time_at(chicago(), utc_minute("2027-11-07T06:30")) == "the first 1:30 AM"
  expect time_at(chicago(), utc_minute("2027-11-07T07:30")) == "the second 1:30 AM"
}

expect sentence("For Acme") == "For Acme."
expect sentence("For Acme, Inc.") == "For Acme, Inc."
