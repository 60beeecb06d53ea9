// What the terms file and the timers file share: lines, money, lengths of time and times of day.
// They're written as they'd be spoken, and capitals and extra spaces make no difference.
import unicode
import ./names
import ./terms { Dollars, MinuteOfDay }

// What's wrong with a phrase, and how to mend it, in whole sentences.
pub data Mistake { advice: Text }

pub data BadLine { number: Int, advice: Text }

pub fn refuse(advice: Str) -> Mistake { Mistake { advice } }

// Trims the text, and turns each run of spaces, of any kind, into one plain space.
fn tidy(text: Str) -> Text {
  tidied = unicode.words(text).join(" ")
  if tidied.chars.any(c => c.is_unsafe_to_print() and not names.is_ignored(c)) {
    fail refuse("It has a control character. Retype the line.")
  }

  tidied
}

// Editors also begin a new line at these, though `Str.lines` doesn't.
fn is_rare_line_end(c: Char) -> Bool {
  c is '\r' | '\u{b}' | '\u{c}' | '\u{85}' | '\u{2028}' | '\u{2029}'
}

// Passes on each line and its number, tidied, apart from blank lines and those that begin with #.
pub fn each_line(text: Str, handle: fn(Int, Str) fails Mistake) {
  for index, line in text.lines().flat_map(part => unicode.split_where(part, is_rare_line_end)) {
    {
      tidied = tidy(line)
      if not tidied.is_empty() and not tidied.starts_with("#") { handle(index + 1, tidied) }
    } catch mistake {
      fail BadLine { number: index + 1, advice: mistake.advice }
    }
  }
}

// Reads "312.50 dollars", "1 dollar" or "312.50", in lower case.
pub fn money(text: Str) -> Dollars? {
  Dollars.read(text.strip_suffix(" dollars") else text.trim_suffix(" dollar"))
}

type Hundredths = Decimal(2)

fn minutes_in(number: Str, unit: Str) -> Size? {
  per_unit = match unit {
    "hour" | "hours" => 60
    "minute" | "minutes" => 1
    else => return none
  }

  hundredths = try (try Hundredths.read(number)).units.checked_mul(per_unit)
  if hundredths % 100 == 0 { Size.of(hundredths / 100) } else { none }
}

// Reads "6 minutes", "0.25 hours" or "7 hours and 30 minutes" as a whole number of minutes.
pub fn duration(text: Str) -> Size? {
  lower = text.lower_ascii()
  match lower.words().filter(word => word != "and")[..] {
    [number, unit] => minutes_in(number, unit)
    [hours, "hour" | "hours", minutes, "minute" | "minutes"] => {
      Size.of((try minutes_in(hours, "hours")) + (try minutes_in(minutes, "minutes")))
    }
    else => none
  }
}

type Style = twelve_hour | twenty_four_hour | named

data TimeOfDay { minute: MinuteOfDay, style: Style }

// An hour of one digit needs AM or PM, since "2:00" is likelier to be the afternoon.
fn parse_time(text: Str) -> TimeOfDay? {
  lower = text.lower_ascii().replace(".m.", "m")
  if lower == "midnight" { return TimeOfDay { minute: 0, style: :named } }
  if lower == "noon" { return TimeOfDay { minute: 12 * 60, style: :named } }

  with_half = lower.strip_suffix("am") else lower.strip_suffix("pm")
  (hour_digits, minute_digits) = (with_half else lower).trim().cut(':')
  if (minute_digits else "00").size != 2 or hour_digits.size > 2 { return none }
  hour = Int(try hour_digits.parse_digits(10))
  minute = Int(try (minute_digits else "00").parse_digits(10))
  if minute > 59 { return none }

  if with_half is none {
    if hour_digits.size != 2 or minute_digits is none or hour > 23 { return none }
    return TimeOfDay { minute: hour * 60 + minute, style: :twenty_four_hour }
  }

  if not (1 <= hour <= 12) { return none }
  half = if lower.ends_with("pm") { 12 } else { 0 }
  TimeOfDay { minute: (hour % 12 + half) * 60 + minute, style: :twelve_hour }
}

fn read_time(text: Str) -> TimeOfDay {
  parse_time(text)
    else fail refuse("Write each time like 9:30 AM, or like 09:30 on the 24 hour clock.")
}

pub fn time_of_day(text: Str) -> MinuteOfDay { read_time(text).minute }

// Reads the two ends of a range, and refuses "10:00 to 11:30 PM", which would begin in the morning.
pub fn two_times(from: Str, to: Str) -> (MinuteOfDay, MinuteOfDay) {
  (first, second) = (read_time(from), read_time(to))
  if first.style != second.style and first.style != :named and second.style != :named {
    fail refuse("Give both times an AM or PM, or neither.")
  }

  (first.minute, second.minute)
}
