// The library's main call, which turns timers into a bill.
import time { Date }
import ./bills { Bill, Entry }
import ./calls
import ./doubled
import ./forgotten { SetAside }
import ./instants { Instant }
import ./names
import ./overlaps { Session }
import ./runs { Run }
import ./tally { Tally }
import ./terms { Practice, Terms }
import ./timers { Minute, Task, Timer }
import ./trips

pub data UnknownClient { name: Text }

// How many of the entries' spans have this minute.
pub spec fn times_billed(entries: [Entry], minute: Int) -> Int {
  entries.sum(entry => entry.tally.times_counted(minute))
}

pub spec fn minutes_billed(entries: [Entry], date: Date, client: Str) -> Int {
  entries.sum(entry => {
    is_counted = entry.tally.date == date and entry.tally.task.client == client
    if is_counted { entry.charge.billed.exact_total() } else { 0 }
  })
}

pub spec fn keeps_caps(entries: [Entry], clients: Map<Text, Terms>) -> Bool {
  every client, agreed in clients {
    every date: Date {
      if agreed.daily_cap is some(cap) { minutes_billed(entries, date, client) <= cap }
    }
  }
}

// The entry bills less than one increment more than the real minutes in its spans, and those that a
// minimum added.
pub spec fn is_rounded_once(entry: Entry, clients: Map<Text, Terms>) -> Bool {
  clients.get(entry.tally.task.client) is some(agreed)
    and entry.charge.billed.exact_total()
      < entry.tally.spans.sum(span => span.stop - span.start)
        + entry.charge.made_up
        + agreed.increment
}

// The entry's own minutes are rounded and priced by its own client's terms.
pub spec fn follows_terms(entry: Entry, clients: Map<Text, Terms>) -> Bool {
  clients.get(entry.tally.task.client) is some(agreed)
    and entry.terms == agreed
    and entry.charge.worked == entry.tally.worked
    and entry.charge.is_rounded_by(agreed)
    and entry.charge.is_split_by(agreed)
    and entry.charge.is_priced_by(agreed)
}

// The entry bills all its rounded minutes, unless its client's day has no room for an increment.
pub spec fn is_cut_only_by_cap(entry: Entry, entries: [Entry]) -> Bool {
  days_total = minutes_billed(entries, entry.tally.date, entry.tally.task.client)
  entry.charge.billed.exact_total() == entry.charge.rounded
    or (entry.terms.daily_cap is some(cap) and days_total + entry.terms.increment > cap)
}

pub spec fn is_kept_in(run: Run, minute: Int, set_aside: [SetAside]) -> Bool {
  run.has(minute) and not forgotten.is_set_aside(run, set_aside)
}

// A minute is billed once if a run that wasn't set aside was going in it, and otherwise not at all.
pub spec fn bills_kept_minutes(bill: Bill, all: [Run]) -> Bool {
  every minute: Minute {
    times_billed(bill.entries, minute)
      == if all.any(run => is_kept_in(run, minute, bill.set_aside)) { 1 } else { 0 }
  }
}

// A run for the task was going in the minute, and all the others that were going give way to it.
// Runs that are set aside play no part.
pub spec fn deserves(task: Task, minute: Int, all: [Run], set_aside: [SetAside]) -> Bool {
  any winner in all {
    winner.task == task and is_kept_in(winner, minute, set_aside) and every other in all {
      if is_kept_in(other, minute, set_aside) {
        overlaps.gives_way(other.task, other.start, task, winner.start)
      }
    }
  }
}

pub spec fn is_awarded_fairly(bill: Bill, all: [Run]) -> Bool {
  every entry in bill.entries {
    every minute: Minute {
      if entry.tally.has(minute) { deserves(entry.tally.task, minute, all, bill.set_aside) }
    }
  }
}

// A run that seems to have been left running is only kept if it starts and stops when timers that
// she confirmed did. Lying inside a confirmed timer isn't enough.
pub spec fn keeps_only_confirmed(
  bill: Bill,
  all: [Run],
  timers: [Timer],
  practice: Practice,
) -> Bool {
  every run in all {
    forgotten.expected_doubt(run, [], practice.zone, practice.longest_timer) is none
      or forgotten.is_set_aside(run, bill.set_aside)
      or run.has_ends_of(timers.filter(timer => timer.is_confirmed))
  }
}

spec fn was_at_desk(run: Run, minute: Int, set_aside: [SetAside]) -> Bool {
  run.task.activity == :work and run.start < minute and is_kept_in(run, minute, set_aside)
}

spec fn is_kept_trip(run: Run, set_aside: [SetAside]) -> Bool {
  run.task.activity == :travel and not forgotten.is_set_aside(run, set_aside)
}

// The trips that are listed are just those that began inside earlier work, and each names the work
// that began last. Runs that are set aside play no part.
pub spec fn lists_left_on(bill: Bill, all: [Run]) -> Bool {
  (every trip in all {
    if is_kept_trip(trip, bill.set_aside)
        and all.any(work => was_at_desk(work, trip.start, bill.set_aside)) {
      trips.is_listed(trip.task, trip.start, bill.left_on)
    }
  })
    and every item in bill.left_on {
      all.any(
        trip => is_kept_trip(trip, bill.set_aside)
          and trip.task == item.trip
          and trip.start == item.start
      )
        and any work in all {
          forgotten.is_same(Session { task: item.work, span: item.work_span }, work)
            and was_at_desk(work, item.start, bill.set_aside)
            and every other in all {
              if was_at_desk(other, item.start, bill.set_aside) { other.start <= work.start }
            }
        }
    }
}

// A run for the task began in the minute, and both an earlier one for it and one for another task
// were going. Runs that are set aside play no part.
spec fn was_doubled(task: Task, minute: Int, all: [Run], set_aside: [SetAside]) -> Bool {
  all.any(run => run.task == task and run.start == minute and is_kept_in(run, minute, set_aside))
    and all.any(
      run => run.task == task and run.start < minute and is_kept_in(run, minute, set_aside)
    )
    and all.any(run => run.task != task and is_kept_in(run, minute, set_aside))
}

// Just those are listed, each with the minutes of its task's runs that were going then.
pub spec fn lists_doubled(bill: Bill, all: [Run]) -> Bool {
  (every run in all {
    if was_doubled(run.task, run.start, all, bill.set_aside) {
      doubled.is_listed(run.task, run.start, bill.doubled)
    }
  })
    and every item in bill.doubled {
      was_doubled(item.task, item.start, all, bill.set_aside) and every minute: Minute {
        item.span.has(minute) == all.any(
          run => run.task == item.task
            and is_kept_in(run, item.start, bill.set_aside)
            and run.has(minute)
        )
      }
    }
}

// `found` has the calls that have a minimum. Each is a run that wasn't set aside, and all the other
// such runs lie inside them.
pub spec fn are_calls(
  found: [Session],
  all: [Run],
  set_aside: [SetAside],
  clients: Map<Text, Terms>,
) -> Bool {
  calls.are_apart(found)
    and (every call in found {
      calls.is_made_up(call.task, clients) and any run in all {
        forgotten.is_same(call, run) and not forgotten.is_set_aside(run, set_aside)
      }
    })
    and every run in all {
      if calls.is_made_up(run.task, clients) and not forgotten.is_set_aside(run, set_aside) {
        run.stop is some(stop) and calls.is_within_one(run.task, run.start, stop, found)
      }
    }
}

pub spec fn adds_shortfalls(entries: [Entry], found: [Session], practice: Practice) -> Bool {
  tallies = entries.map(entry => entry.tally)
  every entry in entries {
    entry.charge.made_up == found.sum(
      call => calls.owed_to(entry.tally, call, tallies, practice.zone, practice.clients)
    )
  }
}

// Each entry has added to it just what the calls whose first paid minute it has fall short by.
pub spec fn makes_up_calls(
  entries: [Entry],
  set_aside: [SetAside],
  all: [Run],
  practice: Practice,
) -> Bool {
  any found: List<Session> {
    are_calls(found, all, set_aside, practice.clients) and adds_shortfalls(entries, found, practice)
  }
}

pub spec fn adds_only_to_calls(entries: [Entry], clients: Map<Text, Terms>) -> Bool {
  every entry in entries {
    entry.charge.made_up == 0 or calls.is_made_up(entry.tally.task, clients)
  }
}

// The next three are the harms to rule out. They speak of the timers as she gave them, and not of
// runs that the code made from those.
pub spec fn bills_only_timed_minutes(bill: Bill, timers: [Timer]) -> Bool {
  every entry in bill.entries {
    every minute: Minute {
      if entry.tally.has(minute) {
        timers.any(timer => timer.task == entry.tally.task and timer.has(minute))
      }
    }
  }
}

pub spec fn loses_no_minute(bill: Bill, timers: [Timer]) -> Bool {
  every timer in timers {
    every minute: Minute {
      if timer.has(minute) {
        times_billed(bill.entries, minute) == 1 or bill.sets_aside(timer.task, minute)
      }
    }
  }
}

pub spec fn bills_no_travel_during_work(bill: Bill, timers: [Timer]) -> Bool {
  every entry in bill.entries {
    every timer in timers {
      every minute: Minute {
        if entry.tally.task.activity == :travel and entry.tally.has(minute) and timer.has(minute) {
          timer.task.activity == :travel or bill.sets_aside(timer.task, minute)
        }
      }
    }
  }
}

proof fn runs_stand_for_timers(bill: Bill, all: [Run], timers: [Timer]) {
  require runs.cover_same_minutes(all, timers)
  require bills_kept_minutes(bill, all) and is_awarded_fairly(bill, all)
  claim bills_only_timed_minutes(bill, timers)
  claim loses_no_minute(bill, timers)
  claim bills_no_travel_during_work(bill, timers)
}

proof fn doubled_sessions_are_runs(bill: Bill, sessions: [Session], all: [Run]) {
  require every session in sessions {
    any run in all {
      forgotten.is_same(session, run) and not forgotten.is_set_aside(run, bill.set_aside)
    }
  }

  require every run in all {
    forgotten.is_set_aside(run, bill.set_aside)
      or sessions.any(session => forgotten.is_same(session, run))
  }

  require every item in bill.doubled { doubled.is_found_in(item, sessions) }
  require every late in sessions {
    if doubled.is_doubled(late.task, late.span.start, sessions) {
      doubled.is_listed(late.task, late.span.start, bill.doubled)
    }
  }

  claim lists_doubled(bill, all)
}

proof fn entries_stand_for_tallies(
  entries: [Entry],
  charged: [Entry],
  tallies: [Tally],
  made_up: [Size],
  found: [Session],
  practice: Practice,
) {
  require is_permutation(entries, charged)
    and charged.size == tallies.size
    and made_up.size == tallies.size
  require every i in 0..tallies.size {
    identical(charged[i].tally, tallies[i]) and charged[i].charge.made_up == made_up[i]
  }

  require every i in 0..tallies.size {
    made_up[i] == found.sum(
      call => calls.owed_to(tallies[i], call, tallies, practice.zone, practice.clients)
    )
  }

  claim adds_shortfalls(entries, found, practice)

  spec sorted = entries.map(entry => entry.tally)
  prove every entry in entries {
    entry.charge.made_up == found.sum(
      call => calls.owed_to(entry.tally, call, sorted, practice.zone, practice.clients)
    )
  } by {
    calls.same_owed(entry.tally, found, sorted, tallies, practice.zone, practice.clients)
  }
}

// Charges each tally in turn, out of what the earlier ones left of their client's cap for the day.
// `made_up` has the minutes to add to each.
fn charge_in_order(tallies: [Tally], made_up: [Size], clients: Map<Text, Terms>) -> List<Entry> {
  claim result.size == tallies.size
    and every i in 0..tallies.size { identical(result[i].tally, tallies[i]) }
  claim every minute: Minute {
    times_billed(result, minute) == tally.times_counted(tallies, minute)
  }

  claim every i in 0..tallies.size { result[i].charge.made_up == made_up[i] }
  claim keeps_caps(result, clients)
  claim every entry in result { is_rounded_once(entry, clients) }
  claim every entry in result {
    follows_terms(entry, clients) and is_cut_only_by_cap(entry, result)
  }

  var entries = List<Entry>(), used = Map<(Date, Text), Size>()
  for done, each in tallies {
    invariant entries.size == done
      and every i in 0..done { identical(entries[i].tally, tallies[i]) }
    invariant every minute: Minute {
      times_billed(entries, minute) == tally.times_counted(tallies[..done], minute)
    }

    invariant every day: (Date, Text) {
      (used.get(day) else 0) == minutes_billed(entries, day.0, day.1)
    }

    invariant every i in 0..done { entries[i].charge.made_up == made_up[i] }
    invariant keeps_caps(entries, clients)
    invariant every entry in entries { is_rounded_once(entry, clients) }
    invariant every entry in entries { follows_terms(entry, clients) }
    invariant every entry in entries { is_cut_only_by_cap(entry, entries) }

    day = (each.date, each.task.client)
    already = used.get(day) else 0
    agreed = clients[each.task.client]
    charge = agreed.charge(each.worked, already, made_up[done])
    used[day] = already + charge.billed.total()
    entries.push(Entry { tally: each, terms: agreed, charge })
  }

  entries
}

fn bill_runs(practice: Practice, all: [Run], confirmed: [Run]) -> Bill {
  claim every minute: Minute { times_billed(result.entries, minute) <= 1 }
  claim keeps_caps(result.entries, practice.clients)
  claim bills.has_no_repeats(result.entries)
  claim every entry in result.entries { is_rounded_once(entry, practice.clients) }
  claim every entry in result.entries { follows_terms(entry, practice.clients) }
  claim every entry in result.entries { is_cut_only_by_cap(entry, result.entries) }
  claim every entry in result.entries {
    entry.tally.follows_calendar(practice.zone, practice.clients)
  }

  claim forgotten.follows_rule(
    result.set_aside, all, confirmed, practice.zone, practice.longest_timer,
  )
  claim bills_kept_minutes(result, all)
  claim is_awarded_fairly(result, all)
  claim lists_left_on(result, all)
  claim lists_doubled(result, all)
  claim if runs.are_nested(all) {
    makes_up_calls(result.entries, result.set_aside, all, practice)
  }

  claim adds_only_to_calls(result.entries, practice.clients)

  // This order decides which entry a cap cuts, and that isn't announced, so spelling mustn't count.
  ordered = all.sorted_by(run => (run.start, names.by_sound(run.task)))
  sifted = forgotten.sift(ordered, confirmed, practice.zone, practice.longest_timer)
  prove every task: Task {
    every minute: Minute {
      if overlaps.deserves(task, minute, sifted.sessions) {
        deserves(task, minute, all, sifted.set_aside)
      }
    }
  }

  var tallies = tally.gather(sifted.sessions, practice.zone, practice.clients)

  // Travel comes last, so that it never crowds work out of a capped day.
  tallies.sort_by(each => each.task.activity == :travel)
  timed_calls = calls.with_minimum(sifted.sessions, practice.clients)
  made_up = calls.shortfalls(timed_calls, tallies, practice.zone, practice.clients)
  var entries = charge_in_order(tallies, made_up, practice.clients)
  spec charged = entries
  entries.sort_by(entry => (entry.tally.date, entry.tally.began))
  proof entries_stand_for_tallies(entries, charged, tallies, made_up, timed_calls, practice)
  spec sessions = sifted.sessions
  made = Bill {
    entries,
    set_aside: sifted.set_aside,
    left_on: trips.left_on(sifted.sessions),
    doubled: doubled.find(sifted.sessions),
  }

  proof doubled_sessions_are_runs(made, sessions, all)
  made
}

// The timers can be in any order. Names are compared exactly.
pub fn bill(practice: Practice, timers: [Timer]) -> Bill {
  claim fails == timers.any(timer => not practice.clients.has(timer.task.client))

  // No real minute is billed twice, whether to two clients or to one.
  claim if succeeds {
    every minute: Minute { times_billed(result.entries, minute) <= 1 }
  }

  // A run is set aside just when it seems to have been left running, by this practice's clock and
  // limit.
  claim if succeeds {
    forgotten.follows_rule(
      result.set_aside,
      runs.join(timers),
      runs.join(timers.filter(timer => timer.is_confirmed)),
      practice.zone,
      practice.longest_timer,
    )
  }

  // A run that needs confirming is kept only if confirmed timers start it and stop it.
  claim if succeeds {
    keeps_only_confirmed(result, runs.join(timers), timers, practice)
  }

  // Every minute of the other runs is billed. Work gets it before travel, and otherwise the
  // interruption does.
  claim if succeeds { bills_kept_minutes(result, runs.join(timers)) }
  claim if succeeds { is_awarded_fairly(result, runs.join(timers)) }

  // Whatever the runs are, no minute is made up or silently lost, and work replaces travel.
  claim if succeeds { bills_only_timed_minutes(result, timers) }
  claim if succeeds { loses_no_minute(result, timers) }
  claim if succeeds { bills_no_travel_during_work(result, timers) }

  // A trip is listed just when it began while an earlier work timer was running.
  claim if succeeds { lists_left_on(result, runs.join(timers)) }

  // A timer is listed just when it began while its own task and another were both being timed.
  claim if succeeds { lists_doubled(result, runs.join(timers)) }

  // A timer of under a minute is left out just when a longer one for its task touches it.
  claim if succeeds {
    every instant: Instant { result.instants.has(instant) == instant.is_lone_in(timers) }
  }

  // An entry's minutes fell on its date, and are after hours just when its client's terms say so.
  claim if succeeds {
    every entry in result.entries {
      entry.tally.follows_calendar(practice.zone, practice.clients)
    }
  }

  // Each short call is made up to its client's minimum, once, in the entry that has its first paid
  // minute. Nothing is added to work or travel, or for a client with no minimum.
  claim if succeeds {
    makes_up_calls(result.entries, result.set_aside, runs.join(timers), practice)
  }

  claim if succeeds { adds_only_to_calls(result.entries, practice.clients) }

  // A task has one entry for each day, which is rounded once.
  claim if succeeds { bills.has_no_repeats(result.entries) }
  claim if succeeds {
    every entry in result.entries { is_rounded_once(entry, practice.clients) }
  }

  // No client is billed beyond its daily cap.
  claim if succeeds { keeps_caps(result.entries, practice.clients) }

  // Each fee is what the client's terms make of the minutes, and only a full cap holds any back.
  claim if succeeds {
    every entry in result.entries {
      follows_terms(entry, practice.clients) and is_cut_only_by_cap(entry, result.entries)
    }
  }

  // No fee is below zero, and there's none without minutes.
  claim if succeeds {
    every entry in result.entries { entry.has_sound_fee() }
  }

  if timers.first_where(timer => not practice.clients.has(timer.task.client)) is some(stray) {
    fail UnknownClient { name: stray.task.client }
  }

  all = runs.join(timers)
  made = bill_runs(practice, all, runs.join(timers.filter(timer => timer.is_confirmed)))
  proof runs_stand_for_timers(made, all, timers)
  Bill { ..made, instants: instants.lone(timers) }
}

// Stopping and restarting a timer without a gap leaves the whole bill as it was, with all that's
// to be checked. `after` is `before` in any order, but with `first` and `second` in place of
// `whole`.
pub proof fn restart_changes_nothing(
  practice: Practice,
  before: [Timer],
  after: [Timer],
  whole: Timer,
  first: Timer,
  second: Timer,
) {
  require runs.is_split(whole, first, second)
  require before.has(whole) and is_permutation(before + [first, second], after + [whole])
  claim if bill(practice, before) returns original {
    if bill(practice, after) returns restarted { identical(restarted, original) }
  }

  runs.restart_leaves_no_trace(before, after, whole, first, second)
  instants.restart_leaves_no_trace(before, after, whole, first, second)
}

// A timer of under a minute changes nothing but the list of those. `after` is `before` in any
// order, with `extra` added.
pub proof fn instant_changes_no_entry(
  practice: Practice,
  before: [Timer],
  after: [Timer],
  extra: Timer,
) {
  require extra.stop == extra.start and is_permutation(before + [extra], after)
  claim if bill(practice, before) returns original {
    if bill(practice, after) returns added {
      identical(Bill { ..added, instants: original.instants }, original)
    }
  }

  // To the runs, that's the same as splitting it into two of itself.
  runs.restart_leaves_no_trace(before, after, extra, extra, extra)
}
