// What some turns take of each pipe, minute by minute. Unlike a timetable, this checks nothing, so
// it can hold any part of a plan.
part proofs/loads

import ./network { Network, Pipe, path_of }
import ./timetable { Load, Minute, Timetable, Turn, flow_through, max_minutes }

// Each pipe that's counted has a row, with the minutes from `from` until just before `until`.
pub data Loads { from: Minute, until: Minute, rows: Map<Size, List<Load>> }

pub fn Loads.for_whole_day(network: Network) -> Loads {
  var rows = Map<Size, List<Load>>()
  for pipe in 0..network.pipes.size { rows[pipe] = List.filled(max_minutes, Load {}) }
  Loads { from: 0, until: max_minutes, rows }
}

// What a timetable's turns take of the pipes on one path.
pub fn Loads.booked(day: Timetable, path: [Size], from: Minute, until: Minute) -> Loads {
  claim result.from == from and result.until == until
  claim every pipe, row in result.rows {
    row.size == until - from and every at, load in row {
      load.flow == flow_through(day.network.pipes, day.turns, pipe, from + at)
    }
  }

  Loads { from, until, rows: Map.of(path, pipe => (pipe, day.loads(pipe, from, until))) }
}

pub fn Loads.part(self, path: [Size], from: Minute, until: Minute) -> Loads {
  rows = Map.of(path, pipe => (pipe, copy @rows[pipe][from - @from..until - @from]))
  Loads { from, until, rows }
}

pub fn Loads.add(edit self, network: Network, turns: [Turn]) {
  for turn in turns { @adjust(network, turn, i32(turn.flow)) }
}

pub fn Loads.remove(edit self, network: Network, turns: [Turn]) {
  claim @has_lost(old self, network.pipes, turns)

  for done, turn in turns {
    invariant @has_lost(old self, network.pipes, turns[..done])

    if turn.opens < @until and @from < turn.ends { @adjust(network, turn, -i32(turn.flow)) }
  }
}

fn Loads.adjust(edit self, network: Network, turn: Turn, flow: i32) {
  claim @has_same_shape(old self) and every pipe, row in @rows {
    if path_of(network.pipes, turn.pipe).has(pipe) {
      is_adjusted(old @rows[pipe], row, @column(turn.opens), @column(turn.ends), flow)
    } else {
      row == old @rows[pipe]
    }
  }

  (opens, starts, ends) = (@column(turn.opens), @column(turn.starts), @column(turn.ends))
  path = network.path(turn.pipe)
  for done, pipe in path {
    invariant @has_same_shape(old self) and every other, row in @rows {
      if path[..done].has(other) {
        is_adjusted(old @rows[other], row, opens, ends, flow)
      } else {
        row == old @rows[other]
      }
    }

    edit row = @rows.get(pipe) else continue
    adjust_row(edit row, opens, starts, ends, flow)
  }
}

fn adjust_row(edit row: List<Load>, opens: Size, starts: Size, ends: Size, flow: i32) {
  claim is_adjusted(old row, row, opens, ends, flow)

  for edit load in row[opens..ends] { load.flow += flow }
  for edit load in row[starts..ends] { load.watering += flow }
}

// A minute that's outside the rows goes to their nearer end.
fn Loads.column(self, minute: Minute) -> Size { minute.clamp(@from, @until) - @from }
