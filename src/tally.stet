// Gathers the scraps of each task into one tally for each day.
import time { Date }
import zone { Zone }
import ./calendar { Piece }
import ./overlaps { Reason, Session, Stretch }
import ./terms { Minutes, Terms }
import ./timers { Minute, Span, Task }

// Minutes in which a task's timer was running, but which went to another task.
pub data Loss { to: Task, reason: Reason }

// What became of one task's timers on one day.
pub data Tally {
  date: Date,
  task: Task,
  began: Minute,           // The day's first minute in which its timer was running.
  spans: List<Span> = [],  // The real minutes that it got, in order, with gaps between them.
  worked: Minutes = Minutes {},
  losses: Map<Loss, Size> = Map(),
}

fn Tally.add(edit self, piece: Piece) {
  minutes = piece.span.minutes()
  if @task.activity == :travel {
    @worked.travel += minutes
  } else if piece.is_after_hours {
    @worked.after_hours += minutes
  } else {
    @worked.ordinary += minutes
  }

  if @spans.last() is some(last) and last.stop == piece.span.start {
    @spans[@spans.size - 1] = Span { start: last.start, stop: piece.span.stop }
  } else {
    @spans.push(piece.span)
  }
}

// Lists each other task that was running once, even if it had several timers going.
fn losers(stretch: Stretch, sessions: [Session]) -> Map<Task, Reason> {
  winner = sessions[stretch.winner]
  var found = Map<Task, Reason>()
  for index in stretch.running {
    loser = sessions[index]
    if loser.task != winner.task and found.get(loser.task) != :tied {
      found[loser.task] = overlaps.reason_for_losing(loser, winner)
    }
  }

  found
}

type Tallies = Map<(Date, Task), Tally>

fn record(edit tallies: Tallies, piece: Piece, winner: Task, others: Map<Task, Reason>) {
  date = piece.date
  began = piece.span.start
  tallies.get_or_insert_by((date, winner), () => Tally { date, task: winner, began }).add(piece)
  for task, reason in others {
    edit tally = tallies.get_or_insert_by((date, task), () => Tally { date, task, began })
    tally.losses.get_or_insert(Loss { to: winner, reason }, 0) += piece.span.minutes()
  }
}

// Returns the tallies in the order in which they began. The sessions have to be in order of their
// starts, and their clients have to have terms.
pub fn gather(sessions: [Session], local: Zone, clients: Map<Text, Terms>) -> List<Tally> {
  var tallies = Tallies()
  for stretch in overlaps.award(sessions) {
    winner = sessions[stretch.winner].task
    others = losers(stretch, sessions)
    for piece in calendar.cut(stretch.span, local, clients[winner.client].office_hours) {
      record(edit tallies, piece, winner, others)
    }
  }

  tallies.values()
}
