// The library's main call, which turns timers into a bill.
import time { Date }
import unicode
import zone { Zone }
import ./forgotten { SetAside }
import ./runs { Run }
import ./tally { Tally }
import ./terms { Charge, Terms }
import ./timers { Task, Timer }

pub const default_longest_timer = 8 * 60

pub data Practice {
  zone: Zone,  // Days, office hours and nights are all in this zone.
  clients: Map<Text, Terms>,
  longest_timer: Size = default_longest_timer,  // A run of more minutes has to be confirmed.
}

// One task on one day. It bills nothing if other tasks took all its minutes.
pub data Entry { tally: Tally, terms: Terms, charge: Charge }

// The entries are in order of date, and then of when they began.
pub data Bill { entries: List<Entry>, set_aside: List<SetAside> }

pub data UnknownClient { name: Text }

// Ignores capitals, so that how a task was typed can't decide a tie.
fn alphabetical(task: Task) -> List<Text> {
  [task.client, task.matter, task.description].map(name => unicode.name_key(name))
}

// Charges each tally in turn, out of what the earlier ones left of their client's cap for the day.
fn charge_in_order(tallies: [Tally], clients: Map<Text, Terms>) -> List<Entry> {
  var entries = List<Entry>(), used = Map<(Date, Text), Size>()
  for each in tallies {
    day = (each.date, each.task.client)
    already = used.get(day) else 0
    agreed = clients[each.task.client]
    charge = agreed.charge(each.worked, already)
    used[day] = already + charge.billed.total()
    entries.push(Entry { tally: each, terms: agreed, charge })
  }

  entries
}

fn bill_runs(practice: Practice, all: [Run], confirmed: [Run]) -> Bill {
  ordered = all.sorted_by(run => (run.start, alphabetical(run.task)))
  sifted = forgotten.sift(ordered, confirmed, practice.zone, practice.longest_timer)
  var tallies = tally.gather(sifted.sessions, practice.zone, practice.clients)

  // Travel comes last, so that it never crowds work out of a capped day.
  tallies.sort_by(each => each.task.activity == :travel)
  var entries = charge_in_order(tallies, practice.clients)
  entries.sort_by(entry => (entry.tally.date, entry.tally.began))
  Bill { entries, set_aside: sifted.set_aside }
}

// The timers can be in any order. Names are compared exactly.
pub fn bill(practice: Practice, timers: [Timer]) -> Bill {
  if timers.first_where(timer => not practice.clients.has(timer.task.client)) is some(stray) {
    fail UnknownClient { name: stray.task.client }
  }

  bill_runs(practice, runs.join(timers), runs.join(timers.filter(timer => timer.is_confirmed)))
}

// Stopping and restarting a timer without a gap leaves the whole bill as it was. `after` is
// `before` in any order, but with `first` and `second` in place of `whole`.
pub proof fn restart_changes_nothing(
  practice: Practice,
  before: [Timer],
  after: [Timer],
  whole: Timer,
  first: Timer,
  second: Timer,
) {
  require runs.is_split(whole, first, second)
  require is_permutation(before + [first, second], after + [whole])
  claim if bill(practice, before) returns original {
    if bill(practice, after) returns restarted { identical(restarted, original) }
  }

  runs.restart_leaves_no_trace(before, after, whole, first, second)
}
