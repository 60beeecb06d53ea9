import ./terms { minutes_in_day }
import ./words

test "lines are tidied and numbered, and blank lines and comments are skipped" {
  var seen = List<Text>()
  each_line("\u{feff} a \t\u{a0}b \r\n\n # note\nc", (number, line) => seen.push("{number} {line}"))
  expect seen == ["1 a b", "4 c"]
  expect each_line("a\nb\u{1b}", (_, _) => {}) fails BadLine { number: 2, .. }
}

test "the invisible direction marks are let through, but not those that reverse a line" {
  var seen = List<Text>()
  each_line("a\u{200e}b\u{200f}", (_, line) => seen.push(line))
  expect seen == ["a\u{200e}b\u{200f}"]
  expect each_line(each("a\u{202e}b", "a\u{2067}b"), (_, _) => {}) fails BadLine { number: 1, .. }
}

test "a comment ends at any white space that isn't a tab or a kind of space" {
  for code in 0..=0xffff {
    c = Char.of(u32(code)) else continue
    var seen = List<Text>()
    each_line("# note{c}timer", (number, line) => seen.push("{number} {line}")) catch _ {
      expect c.is_unsafe_to_print() and not c.is_space()
    }

    is_break = c.is_space() and c != '\t' and unicode.category(c).label != "Zs"
    expect seen == if is_break { ["2 timer"] } else { [] }
  }
}

test "durations" {
  expect duration("1 Minute") == 1
  expect duration("0.25 hours") == 15
  expect duration("7 hours 30 minutes") == 450
  expect duration(each("6", "0.01 hours", "-1 hours", "2 days", "90000000000000000 hours")) is none
}

test "times of day" {
  expect time_of_day(each("2:05 PM", "2:05pm", "02:05 p.m.", "14:05")) == 14 * 60 + 5
  expect time_of_day(each("12 AM", "Midnight", "00:00")) == 0
  expect time_of_day(each("12 PM", "noon", "12:00")) == 12 * 60
  expect time_of_day(
    each("2:00", "14", "24:00", "13 PM", "0 AM", "9:5 AM", "09:60", "09:00:30", "")
  ) fails Mistake { .. }
}

test "a range can't mix the two clocks" {
  expect two_times("10:00", "11:30 PM") fails Mistake { .. }
  expect two_times("10:00", "noon") == (600, 720)
}

test "what's spoken can be typed back" (minute: MinuteOfDay) {
  expect time_of_day(words.clock(minute)) == minute % minutes_in_day
  expect duration(words.duration(minute)) == minute
}

type WholeDollars = Int where 0 <= it <= 999

test "whole dollars can be typed back as they're spoken" (dollars: WholeDollars) {
  amount = Dollars.units(dollars * 100)
  expect money(words.money(amount)) == amount
}

test "any amount can have dollar or dollars after it, but only one of them" (cents: u32) {
  amount = Dollars.units(cents)
  expect money("{amount.text()}{each("", " dollar", " dollars")}") == amount
  expect money("{amount.text()} {each("dollar dollars", "dollars dollar")}") is none
}
