// Chooses one client's or one period's entries, from a bill that's already been made for them all.
import time { Date }
import ./bills { Entry }
import ./calendar { Period }
import ./client_names
import ./terms { Practice }

// The client is spelled as in the terms. If it's none, every client is chosen.
pub type Choice { pub readonly client: Text? = none, pub readonly period: Period = Period {} }

Choice is Equal

pub const everything = Choice {}

// What to correct, in whole sentences.
pub data BadChoice { advice: Text }

pub fn choose(practice: Practice, client: Str?, from: Date?, to: Date?) -> Choice {
  if from is some(first) and to is some(last) and last < first {
    fail BadChoice { advice: "The period ends before it begins. Correct one of its dates." }
  }

  period = Period { from, to }
  name = client else return Choice { period }
  found = client_names.for_choice(practice, name) catch mistake {
    fail BadChoice { advice: "{mistake.advice} Give the name as it is in the terms." }
  }

  Choice { client: found, period }
}

pub spec fn is_for(entry: Entry, client: Text?, period: Period) -> Bool {
  (client is none or client == entry.tally.task.client)
    and period.covers(time.epoch_day(entry.tally.date))
}

pub fn Choice.has(self, entry: Entry) -> Bool {
  claim result == is_for(entry, @client, @period)

  if @client is some(name) and entry.tally.task.client != name { return false }
  @period.has(entry.tally.date)
}

pub fn Choice.narrow(self, entries: [Entry]) -> List<Entry> {
  // Choosing changes no entry, and keeps their order.
  claim identical(result, entries.filter(entry => is_for(entry, @client, @period)))

  entries.filter(entry => @has(entry))
}

pub spec fn share_of(entry: Entry, client: Text?, period: Period) -> Int {
  if is_for(entry, client, period) { entry.charge.fee.units } else { 0 }
}

pub spec fn cents_for(entries: [Entry], client: Text?, period: Period) -> Int {
  entries.sum(entry => share_of(entry, client, period))
}

proof fn share_over_periods(entry: Entry, client: Text, periods: [Period]) {
  claim periods.sum(period => share_of(entry, client, period))
    == share_of(entry, client, Period {})
      * periods.count(period => period.covers(time.epoch_day(entry.tally.date)))

  if periods.size > 0 {
    share_over_periods(entry, client, periods[..periods.size - 1])
  }
}

proof fn share_over_clients(entry: Entry, clients: [Text]) {
  claim clients.sum(client => share_of(entry, client, Period {}))
    == entry.charge.fee.units * clients.count(client => client == entry.tally.task.client)

  if clients.size > 0 { share_over_clients(entry, clients[..clients.size - 1]) }
}

proof fn periods_add_up(entries: [Entry], client: Text, periods: [Period]) {
  require every entry in entries {
    periods.count(period => period.covers(time.epoch_day(entry.tally.date))) == 1
  }

  claim periods.sum(period => cents_for(entries, client, period))
    == cents_for(entries, client, Period {})

  prove every entry in entries {
    share_of(entry, client, Period {}) == periods.sum(period => share_of(entry, client, period))
  } by {
    share_over_periods(entry, client, periods)
  }

  sum_by_rows_or_columns(
    entries,
    periods,
    (entry, period) => share_of(entry, client, period),
    entry => share_of(entry, client, Period {}),
    period => cents_for(entries, client, period),
  )
}

// If each client is listed once, and the periods cover each day once, no cent is lost or repeated.
pub proof fn parts_add_up(entries: [Entry], clients: [Text], periods: [Period]) {
  require every entry in entries {
    clients.count(client => client == entry.tally.task.client) == 1
      and periods.count(period => period.covers(time.epoch_day(entry.tally.date))) == 1
  }

  claim clients.sum(client => periods.sum(period => cents_for(entries, client, period)))
    == entries.sum(entry => entry.charge.fee.units)

  prove every client in clients {
    periods.sum(period => cents_for(entries, client, period))
      == cents_for(entries, client, Period {})
  } by {
    periods_add_up(entries, client, periods)
  }

  prove every entry in entries {
    entry.charge.fee.units == clients.sum(client => share_of(entry, client, Period {}))
  } by {
    share_over_clients(entry, clients)
  }

  sum_by_rows_or_columns(
    entries,
    clients,
    (entry, client) => share_of(entry, client, Period {}),
    entry => entry.charge.fee.units,
    client => periods.sum(period => cents_for(entries, client, period)),
  )
}
