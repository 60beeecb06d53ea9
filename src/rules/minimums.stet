// What `billing.bill` claims about a client's minimum for each call.
import ../bills { Entry }
import ../calls
import ../forgotten { SetAside }
import ../overlaps { Session }
import ../runs { Run }
import ../tally { Tally }
import ../terms { Practice, Terms }

// `found` has the calls that have a minimum. Each is a run that wasn't set aside, and all the other
// such runs lie inside them.
pub spec fn are_calls(
  found: [Session],
  all: [Run],
  set_aside: [SetAside],
  clients: Map<Text, Terms>,
) -> Bool {
  calls.are_apart(found)
    and (every call in found {
      calls.is_made_up(call.task, clients) and any run in all {
        forgotten.is_same(call, run) and not forgotten.is_set_aside(run, set_aside)
      }
    })
    and every run in all {
      if calls.is_made_up(run.task, clients) and not forgotten.is_set_aside(run, set_aside) {
        run.stop is some(stop) and calls.is_within_one(run.task, run.start, stop, found)
      }
    }
}

pub spec fn adds_shortfalls(entries: [Entry], found: [Session], practice: Practice) -> Bool {
  tallies = entries.map(entry => entry.tally)
  every entry in entries {
    entry.charge.made_up == found.sum(
      call => calls.owed_to(entry.tally, call, tallies, practice.zone, practice.clients)
    )
  }
}

// Each entry has added to it just what the calls whose first paid minute it has fall short by.
pub spec fn makes_up_calls(
  entries: [Entry],
  set_aside: [SetAside],
  all: [Run],
  practice: Practice,
) -> Bool {
  any found: List<Session> {
    are_calls(found, all, set_aside, practice.clients) and adds_shortfalls(entries, found, practice)
  }
}

pub spec fn adds_only_to_calls(entries: [Entry], clients: Map<Text, Terms>) -> Bool {
  every entry in entries {
    entry.charge.made_up == 0 or calls.is_made_up(entry.tally.task, clients)
  }
}

pub proof fn entries_stand_for_tallies(
  entries: [Entry],
  charged: [Entry],
  tallies: [Tally],
  made_up: [Size],
  found: [Session],
  practice: Practice,
) {
  require is_permutation(entries, charged)
    and charged.size == tallies.size
    and made_up.size == tallies.size
  require every i in 0..tallies.size {
    identical(charged[i].tally, tallies[i]) and charged[i].charge.made_up == made_up[i]
  }

  require every i in 0..tallies.size {
    made_up[i] == found.sum(
      call => calls.owed_to(tallies[i], call, tallies, practice.zone, practice.clients)
    )
  }

  claim adds_shortfalls(entries, found, practice)

  spec sorted = entries.map(entry => entry.tally)
  prove every entry in entries {
    entry.charge.made_up == found.sum(
      call => calls.owed_to(entry.tally, call, sorted, practice.zone, practice.clients)
    )
  } by {
    calls.same_owed(entry.tally, found, sorted, tallies, practice.zone, practice.clients)
  }
}
