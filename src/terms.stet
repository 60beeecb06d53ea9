// The clients' terms, and what they make of the minutes that were worked.
import zone { Zone }

pub type Dollars = Decimal(2)

// These two limits are far above any real terms. They keep every fee within a Dollars.
pub type HourlyRate = Dollars where 0 <= it <= 1_000_000
pub type Percent = Int where 0 <= it <= 10_000

pub const minutes_in_day = 24 * 60

pub type Increment = Int where 1 <= it <= minutes_in_day
pub type MinuteOfDay = Int where 0 <= it <= minutes_in_day

// Halfway between two increments, `nearest` goes up.
pub type Rounding = up | nearest | down

// `days` says which days of the week are working days, starting with Monday.
pub data OfficeHours { opens: MinuteOfDay, closes: MinuteOfDay, days: [Bool; 7] }
  where opens < closes, "the office has to open before it closes"

pub const weekdays = [true, true, true, true, true, false, false]

pub data Terms {
  rate: HourlyRate,
  increment: Increment = 6,
  rounding: Rounding = :up,
  daily_cap: Size? = none,  // This is in minutes, for all of the client's matters together.
  travel_percent: Percent = 100,
  after_hours_percent: Percent = 100,  // Travel has its own percentage at any hour.
  office_hours: OfficeHours = OfficeHours { opens: 9 * 60, closes: 17 * 60, days: weekdays },
  minimum_call: Increment? = none,  // Each call is made up to this many minutes, before rounding.
}

pub const default_longest_timer = 8 * 60

pub data Practice {
  zone: Zone,  // Days, office hours and nights are all in this zone.
  clients: Map<Text, Terms>,
  longest_timer: Size = default_longest_timer,  // A run of more minutes has to be confirmed.
}

// Minutes, by the rate that they're billed at.
pub data Minutes { ordinary: Size = 0, after_hours: Size = 0, travel: Size = 0 }

pub fn Minutes.total(self) -> Size { @ordinary + @after_hours + @travel }

// The total for claims, which can't overflow.
pub spec fn Minutes.exact_total(self) -> Int { @ordinary + @after_hours + @travel }

// Returns these minutes with the total changed. Added minutes are only after hours if all the
// others are, and after-hours minutes are the first to be removed.
fn Minutes.resized(self, total: Size) -> Minutes {
  if @travel > 0 { return Minutes { travel: total } }
  if @ordinary == 0 { return Minutes { after_hours: total } }
  after_hours = (total - @ordinary).clamp(0, @after_hours)
  Minutes { ordinary: total - after_hours, after_hours }
}

// Leaves out the kinds of time that the client pays nothing for, so that they don't use up its cap.
fn Terms.payable(self, worked: Minutes) -> Minutes {
  Minutes {
    ordinary: worked.ordinary,
    after_hours: if @after_hours_percent == 0 { 0 } else { worked.after_hours },
    travel: if @travel_percent == 0 { 0 } else { worked.travel },
  }
}

fn Terms.round(self, minutes: Size) -> Size {
  slack = match @rounding {
    :up => @increment - 1
    :nearest => @increment / 2
    :down => 0
  }

  (minutes + slack) / @increment * @increment
}

// The fee is rounded once, to the nearest cent, and half a cent goes up.
fn Terms.fee(self, billed: Minutes) -> Dollars {
  percent_minutes = billed.ordinary * 100
    + billed.after_hours * @after_hours_percent
    + billed.travel * @travel_percent
  Dollars.units((@rate.units * percent_minutes + 3000) / 6000)
}

// The steps from the minutes that were worked to a fee.
pub data Charge {
  worked: Minutes,
  payable: Size,      // What's left without the time that the client doesn't pay for.
  made_up: Size = 0,  // What the minimum for each call adds to that.
  rounded: Size,
  billed: Minutes,  // What's left of the rounded minutes under the daily cap.
  fee: Dollars,
}

// Unpaid time is left out, and calls are made up. Then rounding gives whole increments, and moves
// by less than one, in the client's direction. Whatever the cap leaves of those is whole increments
// too.
pub spec fn Charge.is_rounded_by(self, agreed: Terms) -> Bool {
  added = @rounded - @payable - @made_up
  total = @billed.exact_total()
  is_near = match agreed.rounding {
    :up => 0 <= added < agreed.increment
    :nearest => -agreed.increment < 2 * added <= agreed.increment
    :down => -agreed.increment < added <= 0
  }

  paid_for = @worked.ordinary
    + (if agreed.after_hours_percent > 0 { @worked.after_hours } else { 0 })
    + (if agreed.travel_percent > 0 { @worked.travel } else { 0 })
  @payable == paid_for
    and is_near
    and @rounded % agreed.increment == 0
    and total <= @rounded
    and total % agreed.increment == 0
}

// Travel is billed as travel, and work that's wholly after hours as that. Other work has ordinary
// minutes billed first, and never more after-hours minutes than were worked.
pub spec fn Charge.is_split_by(self, agreed: Terms) -> Bool {
  if @worked.travel > 0 { return @billed.ordinary == 0 and @billed.after_hours == 0 }
  if @worked.ordinary == 0 { return @billed.ordinary == 0 and @billed.travel == 0 }
  late = if agreed.after_hours_percent > 0 { @worked.after_hours } else { 0 }
  beyond_ordinary = max(@billed.ordinary + @billed.after_hours - @worked.ordinary, 0)
  @billed.travel == 0 and @billed.after_hours == min(late, beyond_ordinary)
}

// The fee is each billed minute at its percentage of the hourly rate, to the nearest cent.
pub spec fn Charge.is_priced_by(self, agreed: Terms) -> Bool {
  parts_in_cent = 60 * 100  // That's minutes in an hour, times percent in a whole.
  exact = agreed.rate.units * 100 * @billed.ordinary
    + agreed.rate.units * agreed.after_hours_percent * @billed.after_hours
    + agreed.rate.units * agreed.travel_percent * @billed.travel
  -parts_in_cent < 2 * (@fee.units * parts_in_cent - exact) <= parts_in_cent
}

// Charges for a day's minutes on one task, which are either all travel or all not. `already` is how
// many minutes the client has been billed that day, and `made_up` is what its calls fall short of
// the minimum by. Only whole increments are billed, even at the cap.
pub fn Terms.charge(self, worked: Minutes, already: Size, made_up: Size = 0) -> Charge {
  require worked.travel == 0 or worked.ordinary + worked.after_hours == 0
  require already <= (@daily_cap else already)
  require made_up == 0 or @payable(worked).total() > 0

  claim result.worked == worked and result.made_up == made_up
  claim result.is_rounded_by(self) and result.is_split_by(self) and result.is_priced_by(self)

  // The cap is kept, and only removes an increment that wouldn't fit.
  spec total = result.billed.exact_total()
  claim if @daily_cap is some(cap) { already + total <= cap }
  claim total == result.rounded or (@daily_cap is some(cap) and already + total + @increment > cap)

  // Nobody pays for a task that took no time, or an after-hours rate for work in office hours.
  claim if worked.exact_total() == 0 { result.fee == 0 }
  claim if worked.ordinary > 0 or worked.after_hours == 0 {
    result.billed.after_hours <= worked.after_hours
  }

  payable = @payable(worked)
  rounded = @round(payable.total() + made_up)
  allowed = if @daily_cap is some(cap) {
    min(rounded, (cap - already) / @increment * @increment)
  } else {
    rounded
  }

  billed = payable.resized(allowed)
  Charge { worked, payable: payable.total(), made_up, rounded, billed, fee: @fee(billed) }
}
