// Sets aside runs that seem to have been left running.
import zone { Zone }
import ./calendar { wall_minute }
import ./overlaps { Session }
import ./runs { Run }
import ./terms { minutes_in_day }
import ./timers { Minute, Span }

// A run seems to have been left on overnight if it's going at this time and is longer than this.
pub const dead_of_night = 4 * 60
pub const longest_at_night = 4 * 60

pub type Doubt = never_stopped | too_long | overnight

pub data SetAside { run: Run, doubt: Doubt }

pub data Sifted { sessions: List<Session>, set_aside: List<SetAside> }

fn is_overnight(span: Span, local: Zone) -> Bool {
  claim result
    == (span.stop - span.start > 4 * 60
      and nights_before(local, span.start) < nights_before(local, span.stop))

  days = (wall_minute(local, span.start) - dead_of_night).ceil_div(minutes_in_day)
  span.minutes() > longest_at_night
    and days * minutes_in_day + dead_of_night < wall_minute(local, span.stop)
}

fn doubt_about(span: Span, local: Zone, longest: Size) -> Doubt? {
  if span.minutes() > longest { return :too_long }
  if is_overnight(span, local) { :overnight } else { none }
}

// This goes up by one each night, once the minute of 4 AM is over.
spec fn nights_before(local: Zone, minute: Minute) -> Int {
  (calendar.clock_seconds(local, minute) - 4 * 3600 - 60).floor_div(86_400)
}

// The rule for setting a run aside, as README.md gives it. It shares nothing with the code above.
pub spec fn expected_doubt(run: Run, confirmed: [Run], local: Zone, longest: Int) -> Doubt? {
  stop = run.stop else return :never_stopped
  if confirmed.has(run) { return none }
  if stop - run.start > longest { return :too_long }
  is_going_at_four = nights_before(local, run.start) < nights_before(local, stop)
  if stop - run.start > 4 * 60 and is_going_at_four { :overnight } else { none }
}

// The runs that are set aside are just those that the rule doubts, and each has the rule's reason.
pub spec fn follows_rule(
  set_aside: [SetAside],
  all: [Run],
  confirmed: [Run],
  local: Zone,
  longest: Int,
) -> Bool {
  (every item in set_aside {
    all.has(item.run) and expected_doubt(item.run, confirmed, local, longest) == item.doubt
  })
    and every run in all {
      expected_doubt(run, confirmed, local, longest) is none or is_set_aside(run, set_aside)
    }
}

pub spec fn is_set_aside(run: Run, set_aside: [SetAside]) -> Bool {
  set_aside.any(item => item.run == run)
}

pub spec fn is_same(session: Session, run: Run) -> Bool {
  session.task == run.task and session.span.start == run.start and run.stop == session.span.stop
}

// Divides the runs into those to bill and those to set aside, keeping their order. `confirmed` is
// the runs that the confirmed timers make on their own, and `longest` is in minutes.
pub fn sift(all: [Run], confirmed: [Run], local: Zone, longest: Size) -> Sifted {
  // No run is dropped without a word, or billed as well as set aside.
  claim result.sessions.size + result.set_aside.size == all.size
  claim every run in all {
    result.set_aside.any(item => item.run == run)
      or result.sessions.any(session => is_same(session, run))
  }

  // Only a run that ended is billed, and a long one only if it's confirmed.
  claim every session in result.sessions {
    all.any(run => is_same(session, run))
      and (session.span.stop - session.span.start <= longest
        or confirmed.any(run => is_same(session, run)))
  }

  claim follows_rule(result.set_aside, all, confirmed, local, longest)
  claim every session in result.sessions {
    any run in all {
      is_same(session, run) and not is_set_aside(run, result.set_aside)
    }
  }

  // A short run is never held back.
  claim every item in result.set_aside {
    if item.run.stop is some(stop) { stop - item.run.start > min(longest, 4 * 60) }
  }

  // Confirming a timer vouches for it alone, and not for one that follows it or lies inside it.
  vouched_for = Set.of(confirmed)
  var sessions = List<Session>(), set_aside = List<SetAside>()
  for run in all {
    invariant every session in sessions {
      any kept in all {
        is_same(session, kept) and expected_doubt(kept, confirmed, local, longest) is none
      }
    }

    stop = run.stop else {
      set_aside.push(SetAside { run, doubt: :never_stopped })
      continue
    }

    session = Session { task: run.task, span: Span { start: run.start, stop } }
    if doubt_about(session.span, local, longest) is some(doubt) and not vouched_for.has(run) {
      set_aside.push(SetAside { run, doubt })
    } else {
      sessions.push(session)
    }
  }

  Sifted { sessions, set_aside }
}
