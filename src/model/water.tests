// A slow model of the water in the pipes, which the rest of this folder builds on. It's written
// from the spec's words, and calls nothing of the planner's.
import ../bookings { Booking }
import ../network { Pipe }
import ../placement { Need }
import ../timetable { Minute, Start, Turn }
import ./draws { day_minutes }

pub fn feeds(pipes: [Pipe], upper: Int, pipe: Int) -> Bool {
  pipe == upper or (pipes[pipe].parent is some(parent) and feeds(pipes, upper, parent))
}

pub fn drawn_through(pipes: [Pipe], turns: [Turn], pipe: Int, minute: Int) -> Int {
  open = turns.filter(turn => turn.opens <= minute < turn.ends and feeds(pipes, pipe, turn.pipe))
  open.sum(turn => Int(turn.flow))
}

// Runs the water through the pipes a minute at a time. An open pipe fills once the one above it is
// full, and a closed one drains at once.
pub fn expect_safe_to_run(pipes: [Pipe], turns: [Turn]) {
  var filled = List.filled(pipes.size, 0)
  for minute in 0..day_minutes {
    var has_arrived = List<Bool>()
    for at, pipe in pipes {
      flow = drawn_through(pipes, turns, at, minute)
      expect flow <= pipe.limit

      is_fed = flow > 0 and (if pipe.parent is some(parent) { has_arrived[parent] } else { true })
      has_arrived.push(is_fed and filled[at] >= pipe.fill_minutes)
      filled[at] = if is_fed { filled[at] + 1 } else { 0 }
    }

    expect turns.all(turn => has_arrived[turn.pipe] or not (turn.starts <= minute < turn.ends))
  }
}

pub fn has_no_room(pipes: [Pipe], ahead: [Turn], need: Need, pipe: Int, minute: Int) -> Bool {
  feeds(pipes, pipe, need.pipe)
    and drawn_through(pipes, ahead, pipe, minute) + need.flow > pipes[pipe].limit
}

// Each pipe that has no room for a turn, with the minute.
pub fn crowded(pipes: [Pipe], ahead: [Turn], need: Need, turn: Turn) -> List<(Int, Int)> {
  var found = List<(Int, Int)>()
  for pipe in 0..pipes.size {
    for minute in turn.opens..turn.ends {
      if has_no_room(pipes, ahead, need, pipe, minute) { found.push((pipe, minute)) }
    }
  }

  found
}

// The pipe of each plot that's watered in the minute before this one.
pub fn watered_before(turns: [Turn], minute: Int) -> List<Size> {
  turns.filter(turn => turn.starts <= minute - 1 < turn.ends).map(turn => turn.pipe)
}

// The pipes that have to fill on the way to the end of one, when the ways to the `wet` ones are
// full.
pub fn empty_pipes(pipes: [Pipe], end: Int, wet: [Size]) -> List<Int> {
  List
    .filled_by(pipes.size, at => Int(at))
    .filter(at => feeds(pipes, at, end) and not wet.any(other => feeds(pipes, at, other)))
}

pub fn time_to_reach(pipes: [Pipe], end: Int, wet: [Size] = []) -> Int {
  empty_pipes(pipes, end, wet).sum(at => Int(pipes[at].fill_minutes))
}

// Has a turn open as late as it can and still start on time, given the watering of `turns`. If it
// can't open afresh, one that opened before the plan took over carries on.
pub fn opened_last(pipes: [Pipe], start: Start, turns: [Turn], turn: Turn) -> Turn? {
  for opens in reverse start.minute..=turn.starts {
    wet = watered_before(start.kept, opens) + watered_before(turns, opens)
    if opens + time_to_reach(pipes, turn.pipe, wet) <= turn.starts { return Turn { ..turn, opens } }
  }

  if turn.opens < start.minute { turn } else { none }
}

// A turn that's been planned always has some time to open.
pub fn reopened(pipes: [Pipe], start: Start, turns: [Turn], turn: Turn) -> Turn {
  opened_last(pipes, start, turns, turn) else panic("a turn has no time to fill its pipes")
}

// When a turn's pipes were opened, if it can carry on from one that was filling.
pub fn begun_at(need: Need, starts: Minute) -> Minute {
  if need.filling is some(was) and was.starts <= starts { was.opens } else { starts }
}

// Whether any turn at all could water the plot in this minute. The turns ahead keep their watering
// times, and if they may move, hold their pipes for no longer than they have to.
pub fn could_water(
  pipes: [Pipe],
  start: Start,
  ahead: [Turn],
  need: Need,
  minute: Minute,
  may_move: Bool,
) -> Bool {
  for starts in reverse need.from..=minute {
    (ends, liters) = (minute + 1, (minute + 1 - starts) * need.flow)
    opens = begun_at(need, starts)
    wanted = Turn { pipe: need.pipe, flow: need.flow, opens, starts, ends, liters }
    turn = opened_last(pipes, start, ahead, wanted) else continue
    others = ahead.map(other => if may_move {
      reopened(pipes, start, ahead + [turn], other)
    } else {
      other
    })

    if crowded(pipes, others, need, turn).is_empty() { return true }
  }

  false
}

pub fn start_at(minute: Minute, turns: [Turn]) -> Start {
  kept = turns.filter(turn => turn.starts < minute).map(turn => {
    ends = min(turn.ends, minute)
    Turn { ..turn, ends, liters: (ends - turn.starts) * turn.flow }
  })

  Start { minute, kept }
}

pub fn liters_by_minute(booked: [Booking], id: Int) -> List<Int> {
  var liters = List.filled(day_minutes, 0)
  for turn in booked.filter(each => each.request_id == id).map(each => each.turn) {
    for minute in turn.starts..turn.ends {
      expect liters[minute] == 0
      liters[minute] = min(turn.flow, turn.liters - (minute - turn.starts) * turn.flow)
    }
  }

  liters
}
