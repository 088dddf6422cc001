// One day's turns. Every turn goes through `Timetable.book`, and the claims on Timetable say that
// no pipe is overloaded and no plot is watered through a pipe that's still filling.
import ./network { Flow, Network, Pipe, path_of }

// The day on which the clocks go back has 25 hours.
pub const max_minutes = 25 * 60

pub type Minute = Int where 0 <= it <= max_minutes    // since midnight
pub type Liters = Int where 0 <= it <= 1_500_000_000  // up to the largest flow for a whole day

// The pipes above the plot open at `opens`, and fill. The plot is watered from `starts` until just
// before `ends`. The turn takes its whole flow from `opens` on, even in a last minute that needs
// only part of it.
pub data Turn {
  pipe: Size,
  flow: Flow,
  opens: Minute,
  starts: Minute,
  ends: Minute,
  liters: Liters,
} where opens <= starts < ends and (ends - starts - 1) * flow < liters <= (ends - starts) * flow

// Has the turn that was booked at this position open later.
pub data Delay { at: Size, opens: Minute }

// Whether these are the same turns, with the same watering, except that some may open later.
pub spec fn only_delayed(before: [Turn], after: [Turn]) -> Bool {
  after.size == before.size and every at, turn in after {
    turn.opens >= before[at].opens
      and turn.pipe == before[at].pipe
      and turn.flow == before[at].flow
      and turn.starts == before[at].starts
      and turn.ends == before[at].ends
      and turn.liters == before[at].liters
  }
}

// When a timetable takes over the valves, which is after midnight if the day has begun. `running`
// has the pipe of each plot that's being watered in the minute before.
pub data Start { minute: Minute = 0, running: List<Size> = [] }

// The combined flow through a pipe in one minute.
pub spec fn flow_through(pipes: [Pipe], turns: [Turn], pipe: Size, minute: Int) -> Int {
  turns.sum(turn => {
    if turn.opens <= minute < turn.ends and path_of(pipes, turn.pipe).has(pipe) {
      turn.flow
    } else {
      0
    }
  })
}

// A pipe is full as a minute begins if a plot was watered through it in the minute before.
pub spec fn is_full(pipes: [Pipe], start: Start, turns: [Turn], pipe: Size, minute: Int) -> Bool {
  turns.any(turn => turn.starts < minute <= turn.ends and path_of(pipes, turn.pipe).has(pipe))
    or (minute == start.minute and start.running.any(end => path_of(pipes, end).has(pipe)))
}

// How long water that's let in at `opens` takes to reach the end of a pipe. The pipes on its way
// fill one after another, unless they're full already.
pub spec fn filling_time(
  pipes: [Pipe],
  start: Start,
  turns: [Turn],
  pipe: Size,
  opens: Int,
) -> Int {
  path_of(pipes, pipe).sum(upper => {
    if is_full(pipes, start, turns, upper, opens) { 0 } else { pipes[upper].fill_minutes }
  })
}

spec fn has_room(pipes: [Pipe], turns: [Turn], pipe: Size, turn: Turn) -> Bool {
  every minute in turn.opens..turn.ends {
    flow_through(pipes, turns, pipe, minute) + turn.flow <= pipes[pipe].limit
  }
}

// What a pipe is doing in one minute.
data Cell { flow: Int = 0, is_full: Bool = false }

pub type Timetable {
  pub readonly network: Network,
  pub readonly start: Start,
  pub readonly turns: List<Turn>,
  cells: List<List<Cell>>,  // by pipe, and then by minute
}
  // No pipe ever carries more than its limit.
  claim every pipe in 0..@network.pipes.size {
    every minute in 0..=max_minutes {
      flow_through(@network.pipes, @turns, pipe, minute) <= @network.pipes[pipe].limit
    }
  }
  // Each turn waits for its pipes to fill. It counts only on turns that were watering before it
  // opened, so no two can count on each other.
  claim every turn in @turns {
    turn.pipe < @network.pipes.size
      and turn.opens + filling_time(@network.pipes, @start, @turns, turn.pipe, turn.opens)
        <= turn.starts
  }
  claim every turn in @turns { turn.opens >= @start.minute }
  // The cells only cache what the turns say.
  claim @cells.size == @network.pipes.size
  claim every row in @cells { row.size == max_minutes + 1 }
  claim every pipe, row in @cells {
    every minute, cell in row {
      cell.flow == flow_through(@network.pipes, @turns, pipe, minute)
        and cell.is_full == is_full(@network.pipes, @start, @turns, pipe, minute)
    }
  }

pub fn Timetable.new(take network: Network, take start: Start = Start {}) -> Timetable {
  claim result.network == old network and result.start == old start and result.turns.is_empty()

  var full = Set<Size>()
  for end in start.running { full.extend(network.path(end)) }
  cells = List.filled_by(network.pipes.size, pipe => idle_row(start.minute, full.has(pipe)))
  Timetable { network, start, turns: [], cells }
}

fn idle_row(first: Minute, is_full_at_first: Bool) -> List<Cell> {
  var row = List.filled(max_minutes + 1, Cell {})
  row[first].is_full = is_full_at_first
  row
}

// The flow that a pipe can still take in a minute.
pub fn Timetable.spare(self, pipe: Size, minute: Minute) -> Int {
  require pipe < @network.pipes.size
  claim result == @network.pipes[pipe].limit - flow_through(@network.pipes, @turns, pipe, minute)

  @network.pipes[pipe].limit - @cells[pipe][minute].flow
}

// How long a pipe takes to fill, for a turn that opens in this minute.
pub fn Timetable.minutes_to_fill(self, pipe: Size, opens: Minute) -> Int {
  require pipe < @network.pipes.size
  claim result
    == if is_full(@network.pipes, @start, @turns, pipe, opens) {
      0
    } else {
      @network.pipes[pipe].fill_minutes
    }

  if @cells[pipe][opens].is_full { 0 } else { @network.pipes[pipe].fill_minutes }
}

// Whether every pipe above the turn has room for it, and time to fill.
pub fn Timetable.fits(self, turn: Turn) -> Bool {
  require turn.pipe < @network.pipes.size
  claim result
    == (path_of(@network.pipes, turn.pipe).all(pipe => has_room(@network.pipes, @turns, pipe, turn))
      and turn.opens + filling_time(@network.pipes, @start, @turns, turn.pipe, turn.opens)
        <= turn.starts)

  can_carry(@network, @cells, turn) and fills_in_time(@network, @cells, turn)
}

fn can_carry(network: Network, cells: [List<Cell>], turn: Turn) -> Bool {
  network.path(turn.pipe).all(pipe => {
    cells[pipe][turn.opens..turn.ends].all(
      cell => cell.flow + turn.flow <= network.pipes[pipe].limit
    )
  })
}

fn fills_in_time(network: Network, cells: [List<Cell>], turn: Turn) -> Bool {
  filling = network.path(turn.pipe).sum(pipe => {
    if cells[pipe][turn.opens].is_full { 0 } else { network.pipes[pipe].fill_minutes }
  })

  turn.opens + filling <= turn.starts
}

// Delays some turns, and books a new one. That's one step, since the new turn may need the room
// that they leave, and they may need it to keep their pipes full. Panics if any of them then
// doesn't fit, so a mistake in choosing turns can't reach the valves.
pub fn Timetable.book(edit self, turn: Turn, delays: [Delay] = []) {
  require turn.pipe < @network.pipes.size and turn.opens >= @start.minute
  claim only_delayed(old @turns + [turn], @turns) and @turns.last() == turn
  claim @network == old @network and @start == old @start

  for delay in delays {
    open_later(@network, edit @cells, edit @turns[delay.at], delay.opens)
  }

  if not can_carry(@network, @cells, turn) { panic("a turn would overload a pipe") }

  add_to_cells(@network, edit @cells, turn)
  @turns.push(turn)
  if not (fills_in_time(@network, @cells, turn)
      and delays.all(delay => fills_in_time(@network, @cells, @turns[delay.at]))) {
    panic("a turn would start before its pipes are full")
  }
}

fn open_later(network: Network, edit cells: List<List<Cell>>, edit turn: Turn, opens: Minute) {
  require turn.opens <= opens <= turn.starts

  for pipe in network.path(turn.pipe) {
    edit row = cells[pipe]
    for minute in turn.opens..opens { row[minute].flow -= turn.flow }
  }

  turn.opens = opens
}

fn add_to_cells(network: Network, edit cells: List<List<Cell>>, turn: Turn) {
  path = network.path(turn.pipe)
  for at, pipe in path {
    invariant every other, row in cells {
      if path[..at].has(other) {
        is_marked(old cells[other], row, turn)
      } else {
        row == old cells[other]
      }
    }

    mark(edit cells[pipe], turn)
  }
}

spec fn is_marked(before: [Cell], after: [Cell], turn: Turn) -> Bool {
  after.size == before.size and every minute, cell in after {
    cell.flow
        == before[minute].flow + (if turn.opens <= minute < turn.ends { turn.flow } else { 0 })
      and cell.is_full == (before[minute].is_full or turn.starts < minute <= turn.ends)
  }
}

fn mark(edit row: List<Cell>, turn: Turn) {
  require row.size == max_minutes + 1
  claim is_marked(old row, row, turn)

  for minute in turn.opens..turn.ends { row[minute].flow += turn.flow }
  for minute in turn.starts..turn.ends { row[minute + 1].is_full = true }
}
