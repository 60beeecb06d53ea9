// What `billing.bill` claims about rounding, daily caps and fees.
import time { Date }
import ../bills { Entry }
import ../terms { Terms }

// The entry's own minutes are rounded and priced by its own client's terms.
pub spec fn follows_terms(entry: Entry, clients: Map<Text, Terms>) -> Bool {
  clients.get(entry.tally.task.client) is some(agreed)
    and entry.terms == agreed
    and entry.charge.worked == entry.tally.worked
    and entry.charge.is_rounded_by(agreed)
    and entry.charge.is_split_by(agreed)
    and entry.charge.is_priced_by(agreed)
}

// The entry bills less than one increment more than the real minutes in its spans, and those that a
// minimum added. That follows from `follows_terms`, which restates each step of a charge. This is
// the harm to rule out, and names no step, so a slip in both a step and its rule can't hide it.
pub spec fn is_not_padded(entry: Entry, clients: Map<Text, Terms>) -> Bool {
  clients.get(entry.tally.task.client) is some(agreed)
    and entry.charge.billed.exact_total()
      < entry.tally.spans.sum(span => span.stop - span.start)
        + entry.charge.made_up
        + agreed.increment
}

pub spec fn minutes_billed(entries: [Entry], date: Date, client: Str) -> Int {
  entries.sum(entry => {
    is_counted = entry.tally.date == date and entry.tally.task.client == client
    if is_counted { entry.charge.billed.exact_total() } else { 0 }
  })
}

pub spec fn keeps_caps(entries: [Entry], clients: Map<Text, Terms>) -> Bool {
  every client, agreed in clients {
    every date: Date {
      if agreed.daily_cap is some(cap) { minutes_billed(entries, date, client) <= cap }
    }
  }
}

// The entry bills all its rounded minutes, unless its client's day has no room for an increment.
pub spec fn is_cut_only_by_cap(entry: Entry, entries: [Entry]) -> Bool {
  days_total = minutes_billed(entries, entry.tally.date, entry.tally.task.client)
  entry.charge.billed.exact_total() == entry.charge.rounded
    or (entry.terms.daily_cap is some(cap) and days_total + entry.terms.increment > cap)
}
