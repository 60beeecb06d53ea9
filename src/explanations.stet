// Explains an entry in short sentences, each of which makes sense when it's heard alone.
//
// An explanation names the other clients who took an entry's minutes, so it's for the lawyer's own
// ears and not for an invoice.
import zone { Zone }
import ./bills { Entry }
import ./rates { special_rates }
import ./tally { Loss, Tally }
import ./words { duration, money, sentence, task_name }

fn time_spent(of: Tally, local: Zone) -> Text {
  first = of.spans.first() else return "All of its time went to other tasks."
  total = duration(of.worked.total())
  start = words.time_at(local, first.start)
  stop = words.time_at(local, of.spans[of.spans.size - 1].stop)
  if of.spans.size == 1 { return "You spent {total}, from {start} to {stop}." }
  "You spent {total}, in {of.spans.size} parts between {start} and {stop}."
}

fn time_lost(loss: Loss, minutes: Int) -> Text {
  (length, other) = (duration(minutes), task_name(loss.to))
  sentence(match loss.reason {
    :interrupted => "It gave up {length} to {other}"
    :replaced_travel => "Of the trip, {length} counted instead as {other}"
    :tied => "It lost a tie for {length} to {other}"
  })
}

fn unpaid_time(entry: Entry) -> Text? {
  unpaid = entry.charge.worked.total() - entry.charge.payable
  if unpaid == 0 { return none }
  kind = if entry.tally.task.activity == :travel { "travel" } else { "work after hours" }
  "This client does not pay for {kind}, which leaves out {duration(unpaid)}."
}

fn making_up(entry: Entry) -> Text? {
  if entry.charge.made_up == 0 { return none }
  minimum = duration(try entry.terms.minimum_call)
  "The minimum of {minimum} for each call added {duration(entry.charge.made_up)}."
}

fn rounding(entry: Entry) -> Text? {
  added = entry.charge.rounded - entry.charge.payable - entry.charge.made_up
  if added == 0 { return none }
  effect = if added > 0 { "added" } else { "removed" }
  "Rounding to increments of {duration(entry.terms.increment)} {effect} {duration(added.abs())}."
}

fn capping(entry: Entry) -> Text? {
  removed = entry.charge.rounded - entry.charge.billed.total()
  if removed == 0 { return none }
  "The daily cap of {duration(try entry.terms.daily_cap)} removed {duration(removed)}."
}

fn write_down(entry: Entry) -> Text? {
  removed = try entry.written_down
  if removed == 0 { return none }
  "You wrote it down by {money(removed)}."
}

// Says what an entry is and what it bills, and then each thing that changed the amount.
pub fn explain(entry: Entry, local: Zone) -> List<Text> {
  billed = entry.charge.billed
  var sentences: List<Text> = [
    sentence("This is {task_name(entry.tally.task)}"),
    if billed.total() == 0 {
      "Nothing is billed."
    } else {
      "It comes to {money(entry.charge.fee)}, for {duration(billed.total())}."
    },
    time_spent(entry.tally, local),
  ]

  for loss, minutes in entry.tally.losses { sentences.push(time_lost(loss, minutes)) }
  for step in [unpaid_time(entry), making_up(entry), rounding(entry), capping(entry)] {
    if step is some(text) { sentences.push(text) }
  }

  for rate in special_rates(billed, entry.terms) {
    sentences.push(
      "It bills {duration(rate.minutes)} {rate.kind} at {rate.percent} percent of your rate."
    )
  }

  if write_down(entry) is some(text) { sentences.push(text) }
  sentences
}
