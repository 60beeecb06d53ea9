// Reads the dates and times in a timers file, and finds the real minutes that they stand for.
import time { Date }
import zone { LocalTime, Zone }
import ./phrases { refuse }
import ./terms { MinuteOfDay, minutes_in_day }
import ./timers { Minute, minute_at }
import ./words

const out_of_range = "Only the years 1 to 9998 can be billed."

pub fn read_date(text: Str) -> Date {
  Date.parse(text.trim()) else fail refuse("Write a date like 2027-01-04, with the year first.")
}

// Which of two minutes is meant, on the night when the clocks go back.
type Occurrence = first | second

fn split_occurrence(text: Str) -> (Occurrence?, Str) {
  bare = text.trim_prefix("the ")
  for which in Occurrence.all {
    if bare.strip_prefix("{which.name} ") is some(rest) { return (which, rest) }
  }

  (none, text)
}

fn real_minute(local: Zone, date: Date, clock: MinuteOfDay, which: Occurrence?) -> Minute {
  midnight = LocalTime { date, time: time.time_of_day(Moment.epoch()) }
  wall = midnight.plus(1m * clock) else fail refuse(out_of_range)
  shown = words.clock(clock)
  moment = match (local.to_moment(wall), which) {
    (:unique(only), none) => only
    (:unique(_), some(_)) =>
      fail refuse("{shown} happens only once that day. Leave out first or second.")
    (:ambiguous(earlier, _), some(:first)) => earlier
    (:ambiguous(_, later), some(:second)) => later
    (:ambiguous(_, _), none) => {
      fail refuse(
        "The clocks went back that night. Write the first {shown}, or the second {shown}."
      )
    }
    (:skipped(_, _), _) => fail refuse("The clocks went forward that night, and skipped {shown}.")
  }

  // Some zones were once a fraction of a minute off UTC. Rounding up gives back the time as typed.
  minute_at(moment + 59s) else fail refuse(out_of_range)
}

// Reads "9 am to 5 pm", "11 pm to 1 am on 2027-01-05" or "4 pm onward", in lower case.
pub fn read_times(text: Str, date: Date, local: Zone) -> (Minute, Minute?) {
  if text.strip_suffix(" onward") is some(from) {
    (which, clock) = split_occurrence(from)
    return (real_minute(local, date, phrases.time_of_day(clock), which), none)
  }

  [from, to] = text.split_text(" to ")
    else fail refuse("Begin with the times, like 9 AM to 10:30 AM, or 9 AM onward.")
  (until, stop_date) = to.cut_text(" on ")
  (start_which, start_text) = split_occurrence(from)
  (stop_which, stop_text) = split_occurrence(until)
  (start_clock, stop_clock) = phrases.two_times(start_text, stop_text)
  start = real_minute(local, date, start_clock, start_which)
  stop = if stop_date is some(given) {
    real_minute(local, read_date(given), stop_clock, stop_which)
  } else if start_clock == 0 and stop_clock == 0 and stop_which is none {
    fail refuse(
      "That could be a whole day, or no time. Add the stop's date, like midnight on 2027-01-05."
    )
  } else {
    // A stop at midnight is at the end of the day, unless the clocks went back to its start.
    is_day_end = stop_clock == 0 and start_clock > 0
    real_minute(local, date, if is_day_end { minutes_in_day } else { stop_clock }, stop_which)
  }

  if stop < start {
    fail refuse(
      "It stops before it starts. For a later day, write like 11 PM to 1 AM on 2027-01-05."
    )
  }

  (start, stop)
}
