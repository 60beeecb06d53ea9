// The library's main call, which turns timers into a bill. The spec functions and lemmas that its
// claims use are in rules/.
import time { Date }
import ./bills { Bill, Entry }
import ./calls
import ./doubled
import ./forgotten
import ./instants { Instant }
import ./names
import ./overlaps
import ./rules/fees { follows_terms, is_cut_only_by_cap, is_not_padded, keeps_caps, minutes_billed }
import ./rules/listings { doubled_sessions_are_runs, lists_doubled, lists_left_on }
import ./rules/minimums { adds_only_to_calls, entries_stand_for_tallies, makes_up_calls }
import ./rules/minutes {
  bills_kept_minutes, bills_no_travel_during_work, bills_only_timed_minutes, has_best_run,
  is_awarded_fairly, keeps_only_confirmed, loses_no_minute, runs_stand_for_timers, times_billed,
}
import ./runs { Run }
import ./tally { Tally }
import ./terms { Practice, Terms }
import ./timers { Minute, Task, Timer }
import ./trips

pub data UnknownClient { name: Text }

// The timers can be in any order. Names are compared exactly.
pub fn bill(practice: Practice, timers: [Timer]) -> Bill {
  claim fails == timers.any(timer => not practice.clients.has(timer.task.client))

  // No real minute is billed twice, whether to two clients or to one.
  claim if succeeds {
    every minute: Minute { times_billed(result.entries, minute) <= 1 }
  }

  // A run is set aside just when it seems to have been left running, by this practice's clock and
  // limit.
  claim if succeeds {
    forgotten.follows_rule(
      result.set_aside,
      runs.join(timers),
      runs.join(timers.filter(timer => timer.is_confirmed)),
      practice.zone,
      practice.longest_timer,
    )
  }

  // A run that needs confirming is kept only if confirmed timers start it and stop it.
  claim if succeeds {
    keeps_only_confirmed(result, runs.join(timers), timers, practice)
  }

  // Every minute of the other runs is billed. Work gets it before travel, and otherwise the
  // interruption does.
  claim if succeeds { bills_kept_minutes(result, runs.join(timers)) }
  claim if succeeds { is_awarded_fairly(result, runs.join(timers)) }

  // Whatever the runs are, no minute is made up or silently lost, and work replaces travel.
  claim if succeeds { bills_only_timed_minutes(result, timers) }
  claim if succeeds { loses_no_minute(result, timers) }
  claim if succeeds { bills_no_travel_during_work(result, timers) }

  // A trip is listed just when it began while an earlier work timer was running.
  claim if succeeds { lists_left_on(result, runs.join(timers)) }

  // A timer is listed just when it began while its own task and another were both being timed.
  claim if succeeds { lists_doubled(result, runs.join(timers)) }

  // A timer of under a minute is left out just when a longer one for its task touches it.
  claim if succeeds {
    every instant: Instant { result.instants.has(instant) == instant.is_lone_in(timers) }
  }

  // An entry's minutes fell on its date, and are after hours just when its client's terms say so.
  claim if succeeds {
    every entry in result.entries {
      entry.tally.follows_calendar(practice.zone, practice.clients)
    }
  }

  // Each short call is made up to its client's minimum, once, in the entry that has its first paid
  // minute. Nothing is added to work or travel, or for a client with no minimum.
  claim if succeeds {
    makes_up_calls(result.entries, result.set_aside, runs.join(timers), practice)
  }

  claim if succeeds { adds_only_to_calls(result.entries, practice.clients) }

  // A task has one entry for each day, and rounding adds less than one increment to that.
  claim if succeeds { bills.has_no_repeats(result.entries) }
  claim if succeeds {
    every entry in result.entries { is_not_padded(entry, practice.clients) }
  }

  // No client is billed beyond its daily cap.
  claim if succeeds { keeps_caps(result.entries, practice.clients) }

  // Each fee is what the client's terms make of the minutes, and only a full cap holds any back.
  claim if succeeds {
    every entry in result.entries {
      follows_terms(entry, practice.clients) and is_cut_only_by_cap(entry, result.entries)
    }
  }

  // No fee is below zero, and there's none without minutes.
  claim if succeeds {
    every entry in result.entries { entry.has_sound_fee() }
  }

  if timers.first_where(timer => not practice.clients.has(timer.task.client)) is some(stray) {
    fail UnknownClient { name: stray.task.client }
  }

  all = runs.join(timers)
  made = bill_runs(practice, all, runs.join(timers.filter(timer => timer.is_confirmed)))
  proof runs_stand_for_timers(made, all, timers)

  // A timer of under a minute makes no run, so these can only be found in the timers. They're added
  // last so that `bill_runs` sees nothing but runs, which the two proofs at the end of this file
  // rely on: the same runs make the same entries.
  Bill { ..made, instants: instants.lone(timers) }
}

// Makes all of the bill but its `instants`. `confirmed` is the runs that the confirmed timers make
// on their own.
fn bill_runs(practice: Practice, all: [Run], confirmed: [Run]) -> Bill {
  claim every minute: Minute { times_billed(result.entries, minute) <= 1 }
  claim keeps_caps(result.entries, practice.clients)
  claim bills.has_no_repeats(result.entries)
  claim every entry in result.entries { follows_terms(entry, practice.clients) }
  claim every entry in result.entries { is_cut_only_by_cap(entry, result.entries) }
  claim every entry in result.entries {
    entry.tally.follows_calendar(practice.zone, practice.clients)
  }

  claim forgotten.follows_rule(
    result.set_aside, all, confirmed, practice.zone, practice.longest_timer,
  )
  claim bills_kept_minutes(result, all)
  claim is_awarded_fairly(result, all)
  claim lists_left_on(result, all)
  claim lists_doubled(result, all)
  claim if runs.are_nested(all) {
    makes_up_calls(result.entries, result.set_aside, all, practice)
  }

  claim adds_only_to_calls(result.entries, practice.clients)

  // This order decides which entry a cap cuts, and that isn't announced, so spelling mustn't count.
  ordered = all.sorted_by(run => (run.start, names.by_sound(run.task)))
  sifted = forgotten.sift(ordered, confirmed, practice.zone, practice.longest_timer)
  prove every task: Task {
    every minute: Minute {
      if overlaps.deserves(task, minute, sifted.sessions) {
        has_best_run(task, minute, all, sifted.set_aside)
      }
    }
  }

  var tallies = tally.gather(sifted.sessions, practice.zone, practice.clients)

  // Travel comes last, so that it never crowds work out of a capped day.
  tallies.sort_by(each => each.task.activity == :travel)
  timed_calls = calls.with_minimum(sifted.sessions, practice.clients)
  made_up = calls.shortfalls(timed_calls, tallies, practice.zone, practice.clients)
  var entries = charge_in_order(tallies, made_up, practice.clients)
  spec charged = entries
  entries.sort_by(entry => (entry.tally.date, entry.tally.began))
  proof entries_stand_for_tallies(entries, charged, tallies, made_up, timed_calls, practice)
  spec sessions = sifted.sessions
  made = Bill {
    entries,
    set_aside: sifted.set_aside,
    left_on: trips.left_on(sifted.sessions),
    doubled: doubled.find(sifted.sessions),
  }

  proof doubled_sessions_are_runs(made, sessions, all)
  made
}

// Charges each tally in turn, out of what the earlier ones left of their client's cap for the day.
// `made_up` has the minutes to add to each.
fn charge_in_order(tallies: [Tally], made_up: [Size], clients: Map<Text, Terms>) -> List<Entry> {
  claim result.size == tallies.size
    and every i in 0..tallies.size { identical(result[i].tally, tallies[i]) }
  claim every minute: Minute {
    times_billed(result, minute) == tally.times_counted(tallies, minute)
  }

  claim every i in 0..tallies.size { result[i].charge.made_up == made_up[i] }
  claim keeps_caps(result, clients)
  claim every entry in result {
    follows_terms(entry, clients) and is_cut_only_by_cap(entry, result)
  }

  var entries = List<Entry>(), used = Map<(Date, Text), Size>()
  for done, each in tallies {
    invariant entries.size == done
      and every i in 0..done { identical(entries[i].tally, tallies[i]) }
    invariant every minute: Minute {
      times_billed(entries, minute) == tally.times_counted(tallies[..done], minute)
    }

    invariant every day: (Date, Text) {
      (used.get(day) else 0) == minutes_billed(entries, day.0, day.1)
    }

    invariant every i in 0..done { entries[i].charge.made_up == made_up[i] }
    invariant keeps_caps(entries, clients)
    invariant every entry in entries { follows_terms(entry, clients) }
    invariant every entry in entries { is_cut_only_by_cap(entry, entries) }

    day = (each.date, each.task.client)
    already = used.get(day) else 0
    agreed = clients[each.task.client]
    charge = agreed.charge(each.worked, already, made_up[done])
    used[day] = already + charge.billed.total()
    entries.push(Entry { tally: each, terms: agreed, charge })
  }

  entries
}

// Stopping and restarting a timer without a gap leaves the whole bill as it was, with all that's
// to be checked. `after` is `before` in any order, but with `first` and `second` in place of
// `whole`.
pub proof fn restart_changes_nothing(
  practice: Practice,
  before: [Timer],
  after: [Timer],
  whole: Timer,
  first: Timer,
  second: Timer,
) {
  require runs.is_split(whole, first, second)
  require before.has(whole) and is_permutation(before + [first, second], after + [whole])
  claim if bill(practice, before) returns original {
    if bill(practice, after) returns restarted { identical(restarted, original) }
  }

  runs.restart_leaves_no_trace(before, after, whole, first, second)
  instants.restart_leaves_no_trace(before, after, whole, first, second)
}

// A timer of under a minute changes nothing but the list of those. `after` is `before` in any
// order, with `extra` added.
pub proof fn instant_changes_no_entry(
  practice: Practice,
  before: [Timer],
  after: [Timer],
  extra: Timer,
) {
  require extra.stop == extra.start and is_permutation(before + [extra], after)
  claim if bill(practice, before) returns original {
    if bill(practice, after) returns added {
      identical(Bill { ..added, instants: original.instants }, original)
    }
  }

  // To the runs, that's the same as splitting it into two of itself.
  runs.restart_leaves_no_trace(before, after, extra, extra, extra)
}
