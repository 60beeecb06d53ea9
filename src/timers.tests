import time

fn minute(text: Str) -> Minute? { minute_at(time.parse(text) else panic("that's a time")) }

test "a moment counts as the minute that it falls in" {
  expect minute("1970-01-01T00:01:59Z") == 1
  expect minute("1969-12-31T23:59:01Z") == -1
}

test "minutes run from the year 1 to the end of 9998" {
  expect minute("0000-12-31T23:59:00Z") is none
  expect minute("0001-01-01T00:00:00Z") is not none
  expect minute("9999-01-01T00:00:00Z") is not none
  expect minute("9999-01-01T00:01:00Z") is none
}
