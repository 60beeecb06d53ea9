// Writes the statement that's sent to one client for one period.
import time { Date }
import ./bills { Entry }
import ./choices { Choice }
import ./names
import ./rates { special_rates }
import ./terms { Charge, Dollars, Terms }
import ./timers { Activity, Task }
import ./words { calendar_date, hours, money, sentence }

// What a client may be told of an entry. The tasks that it gave up time to are left behind, so no
// sentence here can name them.
data Item { date: Date, task: Task, terms: Terms, charge: Charge, written_down: Dollars? }

spec fn Item.is_from(self, entry: Entry) -> Bool {
  @date == entry.tally.date
    and @task == entry.tally.task
    and @terms == entry.terms
    and @charge == entry.charge
    and @written_down == entry.written_down
}

fn item_for(entry: Entry) -> Item {
  Item {
    date: entry.tally.date,
    task: entry.tally.task,
    terms: entry.terms,
    charge: entry.charge,
    written_down: entry.written_down,
  }
}

fn items_for(entries: [Entry], choice: Choice) -> List<Item> {
  // There's nothing of another client's, or from another day.
  claim every item in result {
    (if choice.client is some(name) { item.task.client == name })
      and choice.period.covers(time.epoch_day(item.date))
  }

  // The items are just the chosen entries that bill a minute, unchanged.
  claim every item in result { item.charge.billed.exact_total() > 0 }
  claim every item in result { entries.any(entry => item.is_from(entry)) }
  claim every entry in entries {
    if choices.is_for(entry, choice.client, choice.period)
        and entry.charge.billed.exact_total() > 0 {
      result.any(item => item.is_from(entry))
    }
  }

  claim if entries.all(entry => entry.has_sound_fee()) {
    result.sum(item => item.charge.fee.units)
      == choices.cents_for(entries, choice.client, choice.period)
  }

  var items = List<Item>()
  for entry in entries {
    if choice.has(entry) and entry.charge.billed.total() > 0 { items.push(item_for(entry)) }
  }

  items
}

table activity_label(activity: Activity) -> Str {
  :work   => "Work"
  :call   => "Call"
  :travel => "Travel"
}

fn fee_sentences(item: Item) -> Text {
  if item.charge.fee == 0 { return "No charge." }
  fee = "The fee is {money(item.charge.fee)}."
  if item.written_down is some(removed) { "Reduced by {money(removed)}. {fee}" } else { fee }
}

fn item_line(item: Item) -> Text {
  var sentences: List<Text> = [
    "{calendar_date(item.date)}.",
    sentence("{activity_label(item.task.activity)}: {item.task.description}"),
    "{hours(item.charge.billed.total())}.",
  ]

  for rate in special_rates(item.charge.billed, item.terms) {
    sentences.push(
      "It bills {hours(rate.minutes)} {rate.kind} at {rate.percent} percent of the rate."
    )
  }

  sentences.push(fee_sentences(item))
  sentences.join(" ")
}

fn amount(items: [Item]) -> Text {
  minutes = items.sum(item => item.charge.billed.total())
  "{money(items.sum(item => item.charge.fee))}, for {hours(minutes)}"
}

// All that follows the first line.
fn body(items: [Item]) -> Text {
  first = items.first() else return "There is nothing to bill.\n"
  var text = "The rate is {money(first.terms.rate)} an hour.\nThe total is {amount(items)}.\n"
  by_matter = items.group_by(item => item.task.matter)
  for matter in by_matter.keys().sorted_by(name => names.place_in_alphabet(name)) {
    text.add("\n{matter} comes to {amount(by_matter[matter])}.\n")
    for item in by_matter[matter] { text.add("{item_line(item)}\n") }
  }

  text
}

// The choice has to have a client and both dates.
pub fn write(entries: [Entry], choice: Choice) -> Text {
  (some(client), some(from), some(to)) = (choice.client, choice.period.from, choice.period.to)
    else panic("a statement has all three choices")
  heading = "Statement for {client}, from {calendar_date(from)} to {calendar_date(to)}."
  "{heading}\n{body(items_for(entries, choice))}"
}
