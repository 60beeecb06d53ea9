// Gathers the scraps of each task into one tally for each day.
import time { Date }
import zone { Zone }
import ./calendar { Piece }
import ./overlaps { Reason, Session, Stretch }
import ./terms { Minutes, OfficeHours, Terms }
import ./timers { Minute, Span, Task }

// Minutes in which a task's timer was running, but which went to another task.
pub data Loss { to: Task, reason: Reason }

// What became of one task's timers on one day.
pub type Tally {
  pub readonly date: Date,
  pub readonly task: Task,
  pub readonly began: Minute,           // The day's first minute in which its timer was running.
  pub readonly spans: List<Span> = [],  // The real minutes that it got, in order.
  pub readonly worked: Minutes = Minutes {},
  pub readonly losses: Map<Loss, Size> = Map(),
}
  claim @worked.ordinary + @worked.after_hours + @worked.travel
    == @spans.sum(span => span.stop - span.start)

Tally is Equal

pub spec fn Tally.times_counted(self, minute: Int) -> Int { @spans.count(span => span.has(minute)) }

pub spec fn times_counted(tallies: [Tally], minute: Int) -> Int {
  tallies.sum(each => each.times_counted(minute))
}

pub spec fn Tally.has(self, minute: Int) -> Bool { @spans.any(span => span.has(minute)) }

// Each minute fell on the tally's date. A trip's minutes all count as travel, and the others count
// as after hours just when the office was closed.
pub spec fn Tally.agrees_with(self, local: Zone, office: OfficeHours) -> Bool {
  is_dated = every minute: Minute {
    if @has(minute) { calendar.falls_on(local, minute, @date) }
  }

  late = @spans.sum(span => calendar.count_after_hours(local, span.start, span.stop, office))
  is_dated
    and if @task.activity == :travel {
      @worked.ordinary == 0 and @worked.after_hours == 0
    } else {
      @worked.travel == 0 and @worked.after_hours == late
    }
}

// The office hours are those of the tally's own client.
pub spec fn Tally.follows_calendar(self, local: Zone, clients: Map<Text, Terms>) -> Bool {
  if clients.get(@task.client) is some(agreed) {
    @agrees_with(local, agreed.office_hours)
  } else {
    @spans.is_empty()
  }
}

spec fn Tally.is_deserved(self, sessions: [Session]) -> Bool {
  every minute: Minute {
    if @has(minute) { overlaps.deserves(@task, minute, sessions) }
  }
}

fn Tally.add(edit self, piece: Piece) {
  claim @date == old @date and @task == old @task
  claim every minute: Minute {
    @has(minute) == ((old self).has(minute) or piece.span.has(minute))
  }

  claim every minute: Minute {
    @times_counted(minute)
      == (old self).times_counted(minute) + if piece.span.has(minute) { 1 } else { 0 }
  }

  claim every local: Zone {
    every office: OfficeHours {
      if (old self).agrees_with(local, office)
          and piece.agrees_with(local, office)
          and piece.date == @date {
        @agrees_with(local, office)
      }
    }
  }

  prove every local: Zone {
    every office: OfficeHours {
      every start: Minute {
        if piece.agrees_with(local, office) and start <= piece.span.start {
          calendar.count_after_hours(local, start, piece.span.stop, office)
            == calendar.count_after_hours(local, start, piece.span.start, office)
              + if piece.is_after_hours { piece.span.stop - piece.span.start } else { 0 }
        }
      }
    }
  } by {
    calendar.count_piece(local, start, piece, office)
  }

  minutes = piece.span.minutes()
  if @task.activity == :travel {
    @worked.travel += minutes
  } else if piece.is_after_hours {
    @worked.after_hours += minutes
  } else {
    @worked.ordinary += minutes
  }

  if @spans.last() is some(last) and last.stop == piece.span.start {
    @spans[@spans.size - 1] = Span { start: last.start, stop: piece.span.stop }
  } else {
    @spans.push(piece.span)
  }
}

// Lists each other task that was running once, even if it had several timers going.
fn losers(stretch: Stretch, sessions: [Session]) -> Map<Task, Reason> {
  winner = sessions[stretch.winner]
  var found = Map<Task, Reason>()
  for index in stretch.running {
    loser = sessions[index]
    if loser.task != winner.task and found.get(loser.task) != :tied {
      found[loser.task] = overlaps.reason_for_losing(loser, winner)
    }
  }

  found
}

type Tallies = Map<(Date, Task), Tally>

spec fn times_in(tallies: Tallies, minute: Int) -> Int {
  tallies.entry_list().sum(entry => entry.value.times_counted(minute))
}

spec fn is_filed(tallies: Tallies) -> Bool {
  every key, each in tallies { key == (each.date, each.task) }
}

spec fn all_follow_calendar(tallies: Tallies, local: Zone, clients: Map<Text, Terms>) -> Bool {
  every _, each in tallies { each.follows_calendar(local, clients) }
}

spec fn are_all_deserved(tallies: Tallies, sessions: [Session]) -> Bool {
  every _, each in tallies { each.is_deserved(sessions) }
}

// The only tallies that are new have no minutes, and the others have the minutes that they had.
spec fn has_same_minutes(tallies: Tallies, before: Tallies) -> Bool {
  every key, each in tallies {
    if before.get(key) is some(earlier) {
      each.spans == earlier.spans and each.worked == earlier.worked
    } else {
      each.spans.is_empty()
    }
  }
}

fn record_losses(edit tallies: Tallies, piece: Piece, winner: Task, others: Map<Task, Reason>) {
  claim if is_filed(old tallies) { is_filed(tallies) }
  claim every minute: Minute { times_in(tallies, minute) == times_in(old tallies, minute) }
  claim has_same_minutes(tallies, old tallies)

  date = piece.date
  began = piece.span.start
  for task, reason in others {
    invariant if is_filed(old tallies) { is_filed(tallies) }
    invariant every minute: Minute { times_in(tallies, minute) == times_in(old tallies, minute) }
    invariant has_same_minutes(tallies, old tallies)
    invariant every key, _ in old tallies { tallies.has(key) }

    edit tally = tallies.get_or_insert_by((date, task), () => Tally { date, task, began })
    tally.losses.get_or_insert(Loss { to: winner, reason }, 0) += piece.span.minutes()
  }
}

fn record_win(edit tallies: Tallies, piece: Piece, winner: Task) {
  claim if is_filed(old tallies) { is_filed(tallies) }
  claim every minute: Minute {
    times_in(tallies, minute)
      == times_in(old tallies, minute) + if piece.span.has(minute) { 1 } else { 0 }
  }

  // No other tally gains a minute.
  claim every key, each in tallies {
    every minute: Minute {
      if each.has(minute) {
        (key.1 == winner and piece.span.has(minute))
          or ((old tallies).get(key) is some(before) and before.has(minute))
      }
    }
  }

  claim every local: Zone {
    every clients: Map<Text, Terms> {
      if is_filed(old tallies)
          and all_follow_calendar(old tallies, local, clients)
          and clients.get(winner.client) is some(agreed)
          and piece.agrees_with(local, agreed.office_hours) {
        all_follow_calendar(tallies, local, clients)
      }
    }
  }

  date = piece.date
  began = piece.span.start
  tallies.get_or_insert_by((date, winner), () => Tally { date, task: winner, began }).add(piece)
}

// Returns the tallies in the order in which they began. The sessions have to be in order of their
// starts, and their clients have to have terms.
pub fn gather(sessions: [Session], local: Zone, clients: Map<Text, Terms>) -> List<Tally> {
  // A minute is counted once if a session was running in it, and otherwise not at all.
  claim every minute: Minute {
    times_counted(result, minute) == if sessions.any(each => each.span.has(minute)) { 1 } else { 0 }
  }

  // A task's scraps from one day are all in one tally.
  claim every j in 0..result.size {
    every i in 0..j {
      result[i].date != result[j].date or result[i].task != result[j].task
    }
  }

  // Each minute goes to a task that has the best right to it.
  claim every each in result { each.is_deserved(sessions) }

  // A tally's minutes fell on its date, and are after hours by its own client's office hours.
  claim every each in result { each.follows_calendar(local, clients) }

  var tallies = Tallies()
  stretches = overlaps.award(sessions)
  for done, stretch in stretches {
    invariant is_filed(tallies)
    invariant are_all_deserved(tallies, sessions)
    invariant all_follow_calendar(tallies, local, clients)
    invariant every minute: Minute {
      times_in(tallies, minute) == stretches[..done].count(each => each.span.has(minute))
    }

    winner = sessions[stretch.winner].task
    others = losers(stretch, sessions)
    pieces = calendar.cut(stretch.span, local, clients[winner.client].office_hours)
    for recorded, piece in pieces {
      invariant is_filed(tallies)
      invariant are_all_deserved(tallies, sessions)
      invariant all_follow_calendar(tallies, local, clients)
      invariant every minute: Minute {
        times_in(tallies, minute)
          == stretches[..done].count(each => each.span.has(minute))
            + pieces[..recorded].count(each => each.span.has(minute))
      }

      prove every minute: Minute {
        if piece.span.has(minute) {
          stretch.span.has(minute) and overlaps.deserves(winner, minute, sessions)
        }
      }

      record_win(edit tallies, piece, winner)
      record_losses(edit tallies, piece, winner, others)
    }
  }

  prove every minute: Minute { times_in(tallies, minute) <= 1 } by {
    overlaps.no_minute_twice(stretches, minute)
  }

  tallies.values()
}
