// Which of an earlier plan's turns count on which to keep their pipes full. It only proposes turns
// to keep, which `Timetable.book` checks.
import ./timetable { Minute, Timetable, Turn, max_minutes }

// A turn, and its request's place in the order of service.
pub data Ranked { rank: Size, turn: Turn }

// An earlier plan's turns, each of which is removed once it's offered to the new timetable.
pub type OldTurns {
  by_rank: List<List<Turn>>,    // those that are left, in order of starting
  all: List<Ranked>,            // in order of rank
  by_minute: List<List<Size>>,  // which of `all` keep their pipes full as each minute begins
}

pub fn OldTurns.new(turns: [List<Turn>]) -> OldTurns {
  var all = List<Ranked>(), by_minute = List.filled(max_minutes + 1, List<Size>())
  for rank, own in turns {
    for turn in own {
      for minute in turn.starts..turn.ends { by_minute[minute + 1].push(all.size) }
      all.push(Ranked { rank, turn })
    }
  }

  OldTurns { by_rank: turns.map(own => own.sorted_by(turn => turn.starts)), all, by_minute }
}

pub fn OldTurns.of_rank(self, rank: Size) -> List<Ranked> {
  @by_rank[rank].map(turn => Ranked { rank, turn })
}

pub fn OldTurns.remove(edit self, gone: Ranked) {
  @by_rank[gone.rank].retain(turn => turn.starts != gone.turn.starts)
}

// A turn only counts on those that start before it, so they can be booked in this order.
pub fn OldTurns.in_time_order(self) -> List<Ranked> { @all.sorted_by(each => each.turn.starts) }

// The lowest pipe that a turn leaves no time to fill, unless the timetable keeps that full.
fn dry_pipe(day: Timetable, turn: Turn) -> Size? {
  var minutes_left = turn.starts - turn.opens
  for pipe in day.network.path(turn.pipe) {
    minutes_left -= day.minutes_to_fill(pipe, turn.opens)
    if minutes_left < 0 { return pipe }
  }

  none
}

// The old turns behind this one that have to run for its pipes to be full, given the timetable
// and the `chosen` turns. Each helps the next. Where several could, the highest-ranked does.
fn OldTurns.chain_for(self, day: Timetable, chosen: [Turn], own: Ranked) -> List<Ranked>? {
  claim if result is some(helpers) {
    every helper in helpers { helper.rank > own.rank }
  }

  var chain = List<Ranked>(), first = own.turn
  while dry_pipe(day, first) is some(pipe) {
    opens = first.opens
    if chosen.any(
      other => other.starts < opens <= other.ends and day.network.feeds(pipe, other.pipe)
    ) {
      break
    }

    found = try @by_minute[opens].first_where(at => {
      other = @all[at]
      other.rank > own.rank
        and day.network.feeds(pipe, other.turn.pipe)
        and @by_rank[other.rank].has(other.turn)
    })

    chain.push(@all[found])
    first = @all[found].turn
  }

  chain.reversed()
}

// When a turn would run out of room, or end, if the `chosen` turns were booked first.
fn room_until(day: Timetable, chosen: [Turn], turn: Turn) -> Minute {
  meanwhile = chosen.filter(other => other.opens < turn.ends and turn.opens < other.ends)
  var until = turn.ends
  for pipe in day.network.path(turn.pipe) {
    sharing = meanwhile.filter(other => day.network.feeds(pipe, other.pipe))
    for minute in turn.opens..until {
      taken =
        sharing.sum(other => if other.opens <= minute < other.ends { Int(other.flow) } else { 0 })
      if taken + turn.flow > day.spare(pipe, minute) {
        until = minute
        break
      }
    }
  }

  until
}

// Turns that can all be booked, in this order, and how many of their liters are one request's.
pub data Help { turns: List<Ranked> = [], liters: Int = 0 }

// As much of a request's old turns as there's room for, with those that they count on.
pub fn OldTurns.help_for(self, day: Timetable, rank: Size) -> Help {
  claim every each in result.turns { each.rank >= rank }

  var help = Help {}
  for own in @of_rank(rank) {
    chosen = help.turns.map(each => each.turn)
    chain = @chain_for(day, chosen, own) else continue
    trial = chosen + chain.map(helper => helper.turn)
    if any at in chosen.size..trial.size {
      room_until(day, trial[..at], trial[at]) < trial[at].ends
    } {
      continue
    }

    turn = own.turn.stop_at(room_until(day, trial, own.turn)) else continue
    help.turns.append(chain + [Ranked { rank, turn }])
    help.liters += turn.liters
  }

  help
}
