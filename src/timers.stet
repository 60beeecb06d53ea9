// What the lawyer's timers recorded.

// A real minute, counted in UTC from the start of 1970, so that clock changes can't add or lose
// one. The range is the years 1 to 9998, in which every time zone has a date for it.
pub type Minute = Int where -1_035_593_280 <= it <= 4_222_846_080

pub const last_minute: Minute = 4_222_846_080

// Returns the minute that a moment falls in, or none if that's outside Minute's range.
pub fn minute_at(moment: Moment) -> Minute? { Minute.of(moment.ms().floor_div(60_000)) }

pub fn moment_of(minute: Minute) -> Moment { Moment.from_ms(minute * 60_000) }

// The minutes from `start` up to, but not including, `stop`.
pub data Span { start: Minute, stop: Minute } where start < stop

pub fn Span.minutes(self) -> Int { @stop - @start }

pub spec fn Span.has(self, minute: Int) -> Bool { @start <= minute < @stop }

pub type Activity = work | call | travel

// Timers are for the same task if all four fields are equal.
pub data Task { client: Text, matter: Text, activity: Activity, description: Text }

pub data Timer {
  task: Task,
  start: Minute,
  stop: Minute?,               // This is none if the timer was never stopped.
  is_confirmed: Bool = false,  // The lawyer vouches for it, however long it is.
} where start <= (stop else start), "a timer can't stop before it starts"

pub spec fn Timer.has(self, minute: Int) -> Bool {
  @start <= minute and if @stop is some(stop) { minute < stop }
}
