// Gathers the scraps of each task into one tally for each day.
import time { Date }
import zone { Zone }
import ./calendar { Piece }
import ./overlaps { Reason, Session, Stretch }
import ./terms { Minutes, Terms }
import ./timers { Minute, Span, Task }

// Minutes in which a task's timer was running, but which went to another task.
pub data Loss { to: Task, reason: Reason }

// What became of one task's timers on one day.
pub type Tally {
  pub readonly date: Date,
  pub readonly task: Task,
  pub readonly began: Minute,           // The day's first minute in which its timer was running.
  pub readonly spans: List<Span> = [],  // The real minutes that it got, in order.
  pub readonly worked: Minutes = Minutes {},
  pub readonly losses: Map<Loss, Size> = Map(),
}
  claim @worked.ordinary + @worked.after_hours + @worked.travel
    == @spans.sum(span => span.stop - span.start)

Tally is Equal

pub spec fn Tally.times_counted(self, minute: Int) -> Int { @spans.count(span => span.has(minute)) }

pub spec fn times_counted(tallies: [Tally], minute: Int) -> Int {
  tallies.sum(each => each.times_counted(minute))
}

fn Tally.add(edit self, piece: Piece) {
  claim @date == old @date and @task == old @task
  claim every minute: Minute {
    @times_counted(minute)
      == (old self).times_counted(minute) + if piece.span.has(minute) { 1 } else { 0 }
  }

  minutes = piece.span.minutes()
  if @task.activity == :travel {
    @worked.travel += minutes
  } else if piece.is_after_hours {
    @worked.after_hours += minutes
  } else {
    @worked.ordinary += minutes
  }

  if @spans.last() is some(last) and last.stop == piece.span.start {
    @spans[@spans.size - 1] = Span { start: last.start, stop: piece.span.stop }
  } else {
    @spans.push(piece.span)
  }
}

// Lists each other task that was running once, even if it had several timers going.
fn losers(stretch: Stretch, sessions: [Session]) -> Map<Task, Reason> {
  winner = sessions[stretch.winner]
  var found = Map<Task, Reason>()
  for index in stretch.running {
    loser = sessions[index]
    if loser.task != winner.task and found.get(loser.task) != :tied {
      found[loser.task] = overlaps.reason_for_losing(loser, winner)
    }
  }

  found
}

type Tallies = Map<(Date, Task), Tally>

spec fn times_in(tallies: Tallies, minute: Int) -> Int {
  tallies.entry_list().sum(entry => entry.value.times_counted(minute))
}

spec fn is_filed(tallies: Tallies) -> Bool {
  every key, each in tallies { key == (each.date, each.task) }
}

fn record(edit tallies: Tallies, piece: Piece, winner: Task, others: Map<Task, Reason>) {
  claim if is_filed(old tallies) { is_filed(tallies) }
  claim every minute: Minute {
    times_in(tallies, minute)
      == times_in(old tallies, minute) + if piece.span.has(minute) { 1 } else { 0 }
  }

  date = piece.date
  began = piece.span.start
  tallies.get_or_insert_by((date, winner), () => Tally { date, task: winner, began }).add(piece)
  for task, reason in others {
    invariant if is_filed(old tallies) { is_filed(tallies) }
    invariant every minute: Minute {
      times_in(tallies, minute)
        == times_in(old tallies, minute) + if piece.span.has(minute) { 1 } else { 0 }
    }

    edit tally = tallies.get_or_insert_by((date, task), () => Tally { date, task, began })
    tally.losses.get_or_insert(Loss { to: winner, reason }, 0) += piece.span.minutes()
  }
}

// Returns the tallies in the order in which they began. The sessions have to be in order of their
// starts, and their clients have to have terms.
pub fn gather(sessions: [Session], local: Zone, clients: Map<Text, Terms>) -> List<Tally> {
  // A minute is counted once if a session was running in it, and otherwise not at all.
  claim every minute: Minute {
    times_counted(result, minute) == if sessions.any(each => each.span.has(minute)) { 1 } else { 0 }
  }

  // A task's scraps from one day are all in one tally.
  claim every j in 0..result.size {
    every i in 0..j {
      result[i].date != result[j].date or result[i].task != result[j].task
    }
  }

  var tallies = Tallies()
  stretches = overlaps.award(sessions)
  for done, stretch in stretches {
    invariant is_filed(tallies)
    invariant every minute: Minute {
      times_in(tallies, minute) == stretches[..done].count(each => each.span.has(minute))
    }

    winner = sessions[stretch.winner].task
    others = losers(stretch, sessions)
    pieces = calendar.cut(stretch.span, local, clients[winner.client].office_hours)
    for recorded, piece in pieces {
      invariant is_filed(tallies)
      invariant every minute: Minute {
        times_in(tallies, minute)
          == stretches[..done].count(each => each.span.has(minute))
            + pieces[..recorded].count(each => each.span.has(minute))
      }

      record(edit tallies, piece, winner, others)
    }
  }

  prove every minute: Minute { times_in(tallies, minute) <= 1 } by {
    overlaps.no_minute_twice(stretches, minute)
  }

  tallies.values()
}
