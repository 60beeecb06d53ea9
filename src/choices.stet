// Chooses one client's or one period's entries, from a bill that's already been made for them all.
import time { Date }
import ./billing { Entry, Practice }
import ./calendar { Period }
import ./names
import ./words { sentence }

// The client is spelled as in the terms. If it's none, every client is chosen.
pub type Choice { pub readonly client: Text? = none, pub readonly period: Period = Period {} }

Choice is Equal

pub const everything = Choice {}

// What to correct, in whole sentences.
pub data BadChoice { advice: Text }

// A caller's practice may have several clients that sound alike, so the exact name is tried first.
fn client_named(practice: Practice, name: Str) -> Text {
  if practice.clients.has(name) { return name }
  heard = names.key(name)
  alike = practice.clients.keys().filter(client => names.key(client) == heard)
  if alike is [only] { return only }
  how_many = if alike.is_empty() { "no client" } else { "more than one client" }
  problem = sentence("The terms have {how_many} named {name}")
  fail BadChoice { advice: "{problem} Give the name as it is in the terms." }
}

pub fn choose(practice: Practice, client: Str?, from: Date?, to: Date?) -> Choice {
  if from is some(first) and to is some(last) and last < first {
    fail BadChoice { advice: "The period ends before it begins. Correct one of its dates." }
  }

  period = Period { from, to }
  name = client else return Choice { period }
  Choice { client: client_named(practice, name), period }
}

pub fn Choice.has(self, entry: Entry) -> Bool {
  if @client is some(name) and entry.tally.task.client != name { return false }
  @period.has(entry.tally.date)
}

pub fn Choice.narrow(self, entries: [Entry]) -> List<Entry> { entries.filter(entry => @has(entry)) }
