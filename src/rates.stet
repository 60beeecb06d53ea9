// Finds the billed minutes that aren't at the ordinary rate. An explanation and a statement both
// mention those.
import ./terms { Minutes, Terms }

pub data SpecialRate { kind: Text, minutes: Int, percent: Int }

pub fn special_rates(billed: Minutes, agreed: Terms) -> List<SpecialRate> {
  [
    SpecialRate {
      kind: "after hours",
      minutes: billed.after_hours,
      percent: agreed.after_hours_percent,
    },
    SpecialRate { kind: "of travel", minutes: billed.travel, percent: agreed.travel_percent },
  ].filter(rate => rate.minutes > 0 and rate.percent != 100)
}
