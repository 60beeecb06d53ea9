// Writes amounts, times and tasks as a person would say them, without symbols that a screen reader
// might skip or misread.
import time { Date }
import zone { Zone }
import ./calendar { date_at, minute_of_day }
import ./terms { Dollars, MinuteOfDay }
import ./timers { Activity, Minute, Task, moment_of }

pub const day_names: [Str; 7] = [
  "Monday", "Tuesday", "Wednesday", "Thursday", "Friday", "Saturday", "Sunday",
]

// Leaves out a unit that there's none of, as in "2 hours", unless there's none of either.
fn in_two_units(amount: Int, per_large: Int, large: Str, small: Str) -> Text {
  wholes = (amount / per_large).with_noun(large)
  rest = (amount % per_large).with_noun(small)
  if amount < per_large { return rest }
  if amount % per_large == 0 { wholes } else { "{wholes} and {rest}" }
}

pub fn duration(minutes: Int) -> Text { in_two_units(minutes, 60, "hour", "minute") }

// Writes "4.0 hours" or "0.25 hours", unless two decimal places can't give the length exactly.
pub fn hours(minutes: Int) -> Text {
  if minutes % 3 != 0 { return duration(minutes) }
  hundredths = minutes % 60 * 100 / 60
  decimals = if hundredths % 10 == 0 { "{hundredths / 10}" } else { hundredths.zero_pad(2) }
  "{(minutes / 60).with_commas()}.{decimals} hours"
}

pub fn money(amount: Dollars) -> Text {
  if amount == 0 { "0 dollars" } else { in_two_units(amount.units, 100, "dollar", "cent") }
}

pub fn calendar_date(day: Date) -> Text {
  "{time.month_names[day.month - 1]} {day.day}, {day.year}"
}

pub fn date(day: Date) -> Text { "{day_names[day.weekday() - 1]}, {calendar_date(day)}" }

pub fn clock(minute: MinuteOfDay) -> Text {
  if minute % (24 * 60) == 0 { return "midnight" }
  if minute == 12 * 60 { return "noon" }
  hour = (minute / 60 + 11) % 12 + 1
  half = if minute < 12 * 60 { "AM" } else { "PM" }
  if minute % 60 == 0 { "{hour} {half}" } else { "{hour}:{(minute % 60).zero_pad(2)} {half}" }
}

// Says which one is meant if the clocks show this time twice, as they do when they go back.
pub fn time_at(local: Zone, minute: Minute) -> Text {
  shown = clock(minute_of_day(local, minute))
  moment = moment_of(minute)
  :ambiguous(first, _) = local.to_moment(local.to_local(moment)) else return shown
  "the {if moment == first { "first" } else { "second" }} {shown}"
}

pub fn time_and_date_at(local: Zone, minute: Minute) -> Text {
  "{time_at(local, minute)} on {date(date_at(local, minute))}"
}

table activity_name(activity: Activity) -> Str {
  :work   => "work"
  :call   => "a call"
  :travel => "travel"
}

pub fn task_name(task: Task) -> Text {
  "{activity_name(task.activity)} for {task.client} on {task.matter}, {task.description}"
}

// Ends a sentence, unless a name such as "Acme, Inc." already has.
pub fn sentence(text: Str) -> Text {
  if [".", "?", "!"].any(mark => text.ends_with(mark)) { text } else { "{text}." }
}
