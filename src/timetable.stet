// One day's turns. Every turn goes through `Timetable.book`, and the claims on Timetable say that
// no pipe is overloaded and no plot is watered through a pipe that's still filling.
import ./network { Flow, Network, Pipe, path_of }

// The day on which the clocks go back has 25 hours.
pub const max_minutes = 25 * 60

pub type Minute = Int where 0 <= it <= max_minutes  // since midnight

pub type Liters = Int where 0 <= it <= 1_500_000_000  // up to the largest flow for a whole day

// The pipes above the plot open at `opens`, and fill. The plot is watered from `starts` until just
// before `ends`. The turn takes its whole flow from `opens` on, even in a last minute that needs
// only part of it.
pub data Turn {
  pipe: Size,
  flow: Flow,
  opens: Minute,
  starts: Minute,
  ends: Minute,
  liters: Liters,
} where opens <= starts < ends and (ends - starts - 1) * flow < liters <= (ends - starts) * flow

// The part of a turn that waters before this minute.
pub fn Turn.stop_at(self, minute: Minute) -> Turn? {
  if @starts >= minute { return none }
  if @ends <= minute { return self }
  Turn { ..self, ends: minute, liters: (minute - @starts) * @flow }
}

// Has the turn that was booked at this position open later.
pub data Delay { at: Size, opens: Minute }

pub spec fn waters_alike(a: Turn, b: Turn) -> Bool {
  a.pipe == b.pipe
    and a.flow == b.flow
    and a.starts == b.starts
    and a.ends == b.ends
    and a.liters == b.liters
}

// Whether these are the same turns, except that some may open later.
pub spec fn only_delayed(before: [Turn], after: [Turn]) -> Bool {
  after.size == before.size and every at, turn in after {
    waters_alike(before[at], turn) and turn.opens >= before[at].opens
  }
}

// The same, where more turns may have been added at the end.
pub spec fn keeps_watering(before: [Turn], after: [Turn]) -> Bool {
  before.size <= after.size and every at, turn in before {
    waters_alike(turn, after[at]) and after[at].opens >= turn.opens
  }
}

// How many turns have been added at one position.
pub spec fn added_at(before: [Turn], after: [Turn], at: Int) -> Int {
  if before.size <= at < after.size { 1 } else { 0 }
}

// When a timetable takes over the valves, which is after midnight if the day has begun. The `kept`
// turns have run by then. They ran by the limits of their own time, so they only count for keeping
// pipes full.
pub data Start { minute: Minute = 0, kept: List<Turn> = [] }

// The combined flow through a pipe in one minute.
pub spec fn flow_through(pipes: [Pipe], turns: [Turn], pipe: Size, minute: Int) -> Int {
  turns.sum(turn => {
    if turn.opens <= minute < turn.ends and path_of(pipes, turn.pipe).has(pipe) {
      turn.flow
    } else {
      0
    }
  })
}

// A pipe is full as a minute begins if a plot was watered through it in the minute before.
pub spec fn keeps_full(pipes: [Pipe], turns: [Turn], pipe: Size, minute: Int) -> Bool {
  turns.any(turn => turn.starts < minute <= turn.ends and path_of(pipes, turn.pipe).has(pipe))
}

pub spec fn is_full(pipes: [Pipe], start: Start, turns: [Turn], pipe: Size, minute: Int) -> Bool {
  keeps_full(pipes, turns, pipe, minute) or keeps_full(pipes, start.kept, pipe, minute)
}

// How long water that's let in at `opens` takes to reach the end of a pipe. The pipes on its way
// fill one after another, unless they're full already.
pub spec fn filling_time(
  pipes: [Pipe],
  start: Start,
  turns: [Turn],
  pipe: Size,
  opens: Int,
) -> Int {
  path_of(pipes, pipe).sum(upper => {
    if is_full(pipes, start, turns, upper, opens) { 0 } else { pipes[upper].fill_minutes }
  })
}

spec fn has_room(pipes: [Pipe], turns: [Turn], pipe: Size, turn: Turn) -> Bool {
  every minute in turn.opens..turn.ends {
    flow_through(pipes, turns, pipe, minute) + turn.flow <= pipes[pipe].limit
  }
}

// What a pipe is doing in one minute. `watering` is the part of the flow that isn't for filling. It
// only breaks ties between pipes to name, so no claim covers it.
data Cell { flow: i32 = 0, watering: i32 = 0, is_full: Bool = false }

// The cells only cache what the turns say.
spec fn is_cached(pipes: [Pipe], start: Start, turns: [Turn], cells: [List<Cell>]) -> Bool {
  cells.size == pipes.size and every pipe, row in cells {
    row.size == max_minutes + 1 and every minute, cell in row {
      cell.flow == flow_through(pipes, turns, pipe, minute)
        and cell.is_full == is_full(pipes, start, turns, pipe, minute)
    }
  }
}

pub type Timetable {
  pub readonly network: Network,
  pub readonly start: Start,
  pub readonly turns: List<Turn>,
  cells: List<List<Cell>>,  // by pipe, and then by minute
}
  // No pipe ever carries more than its limit.
  claim every pipe in 0..@network.pipes.size {
    every minute in 0..=max_minutes {
      flow_through(@network.pipes, @turns, pipe, minute) <= @network.pipes[pipe].limit
    }
  }
  // Each turn waits for its pipes to fill. It counts only on turns that were watering before it
  // opened, so no two can count on each other.
  claim every turn in @turns {
    turn.pipe < @network.pipes.size
      and turn.opens + filling_time(@network.pipes, @start, @turns, turn.pipe, turn.opens)
        <= turn.starts
  }
  claim every turn in @turns { turn.starts >= @start.minute }
  claim is_cached(@network.pipes, @start, @turns, @cells)
  // Nothing takes water from a turn once it's booked.
  claim every method { keeps_watering(old @turns, @turns) }

pub fn Timetable.new(take network: Network, take start: Start = Start {}) -> Timetable {
  claim result.network == old network and result.start == old start and result.turns.is_empty()

  var cells = List.filled(network.pipes.size, List.filled(max_minutes + 1, Cell {}))
  for turn in start.kept { mark_path_full(edit cells, network.path(turn.pipe), turn) }

  Timetable { network, start, turns: [], cells }
}

spec fn is_marked_full(before: [Cell], after: [Cell], turn: Turn) -> Bool {
  after.size == before.size and every minute, cell in after {
    cell.flow == before[minute].flow
      and cell.is_full == (before[minute].is_full or turn.starts < minute <= turn.ends)
  }
}

fn mark_path_full(edit cells: List<List<Cell>>, path: [Size], turn: Turn) {
  claim cells.size == (old cells).size and every pipe, row in cells {
    if path.has(pipe) { is_marked_full(old cells[pipe], row, turn) } else { row == old cells[pipe] }
  }

  for pipe in path { mark_full(edit cells[pipe], turn) }
}

fn mark_full(edit row: List<Cell>, turn: Turn) {
  require row.size == max_minutes + 1
  claim is_marked_full(old row, row, turn)

  for minute in turn.starts..turn.ends { row[minute + 1].is_full = true }
}

// The flow that a pipe can still take in a minute.
pub fn Timetable.spare(self, pipe: Size, minute: Minute) -> Int {
  require pipe < @network.pipes.size
  claim result == @network.pipes[pipe].limit - flow_through(@network.pipes, @turns, pipe, minute)

  @network.pipes[pipe].limit - @cells[pipe][minute].flow
}

// A flow through a pipe, and the part of it that isn't for filling.
pub data Load { flow: i32 = 0, watering: i32 = 0 }

pub fn Timetable.loads(self, pipe: Size, from: Minute, until: Minute) -> List<Load> {
  claim result.size == until - from and every at, load in result {
    load.flow == flow_through(@network.pipes, @turns, pipe, from + at)
  }

  @cells[pipe][from..until].map(cell => Load { flow: cell.flow, watering: cell.watering })
}

pub fn Timetable.is_full(self, pipe: Size, minute: Minute) -> Bool { @cells[pipe][minute].is_full }

// How long a pipe takes to fill, for a turn that opens in this minute.
pub fn Timetable.minutes_to_fill(self, pipe: Size, opens: Minute) -> Int {
  require pipe < @network.pipes.size
  claim result
    == if is_full(@network.pipes, @start, @turns, pipe, opens) {
      0
    } else {
      @network.pipes[pipe].fill_minutes
    }

  if @cells[pipe][opens].is_full { 0 } else { @network.pipes[pipe].fill_minutes }
}

// When water that's let in at `opens` reaches the end of a path. Above a full pipe, all are full.
pub fn Timetable.arrival(self, path: [Size], opens: Minute) -> Int {
  from_empty = opens + @network.time_to_reach[path[0]]
  if not @is_full(path[path.size - 1], opens) { return from_empty }
  lowest_full = path[path.partition_point(pipe => not @is_full(pipe, opens))]
  from_empty - @network.time_to_reach[lowest_full]
}

// The last minute to come in which water could be let in, and reach the end of a pipe by `starts`.
pub fn Timetable.last_opening_for(self, pipe: Size, starts: Minute) -> Minute? {
  path = @network.path(pipe)
  for opens in reverse @start.minute..=starts {
    if @arrival(path, opens) <= starts { return opens }
  }

  none
}

// The same for a turn. If there's no such minute, one that's already filling carries on.
pub fn Timetable.last_opening(self, turn: Turn) -> Minute? {
  begun: Minute? = if turn.opens < @start.minute { turn.opens } else { none }
  @last_opening_for(turn.pipe, turn.starts) else begun
}

// Whether every pipe above the turn has room for it, and time to fill.
pub fn Timetable.fits(self, turn: Turn) -> Bool {
  require turn.pipe < @network.pipes.size
  claim result
    == (path_of(@network.pipes, turn.pipe).all(pipe => has_room(@network.pipes, @turns, pipe, turn))
      and turn.opens + filling_time(@network.pipes, @start, @turns, turn.pipe, turn.opens)
        <= turn.starts)

  can_carry(@network, @cells, turn) and fills_in_time(@network, @cells, turn)
}

fn can_carry(network: Network, cells: [List<Cell>], turn: Turn) -> Bool {
  network.path(turn.pipe).all(pipe => {
    cells[pipe][turn.opens..turn.ends].all(
      cell => cell.flow + turn.flow <= network.pipes[pipe].limit
    )
  })
}

fn fills_in_time(network: Network, cells: [List<Cell>], turn: Turn) -> Bool {
  filling = network.path(turn.pipe).sum(pipe => {
    if cells[pipe][turn.opens].is_full { 0 } else { network.pipes[pipe].fill_minutes }
  })

  turn.opens + filling <= turn.starts
}

// Delays some turns, and books a new one. That's one step, since the new turn may need the room
// that they leave, and they may need it to keep their pipes full. Panics if any of them then
// doesn't fit, so a mistake in choosing turns can't reach the valves.
pub fn Timetable.book(edit self, turn: Turn, delays: [Delay] = []) {
  require turn.pipe < @network.pipes.size and turn.starts >= @start.minute
  claim only_delayed(old @turns + [turn], @turns) and @turns.last() == turn
  claim @network == old @network and @start == old @start

  for done, delay in delays {
    invariant every at, other in @turns {
      other == old @turns[at] or delays[..done].any(each => each.at == at)
    }

    open_later(@network, @start, edit @turns, edit @cells, delay)
  }

  proof delays_only_free(@network.pipes, @start, old @turns, @turns)

  spec delayed = @turns
  if not can_carry(@network, @cells, turn) { panic("a turn would overload a pipe") }

  add(@network, @start, edit @turns, edit @cells, turn)
  if not (fills_in_time(@network, @cells, turn)
      and delays.all(delay => fills_in_time(@network, @cells, @turns[delay.at]))) {
    panic("a turn would start before its pipes are full")
  }

  prove every other in old @turns {
    filling_time(@network.pipes, @start, delayed, other.pipe, other.opens)
      == filling_time(@network.pipes, @start, old @turns, other.pipe, other.opens)
  }

  prove every other in old @turns {
    filling_time(@network.pipes, @start, @turns, other.pipe, other.opens)
      <= filling_time(@network.pipes, @start, delayed, other.pipe, other.opens)
  }

  prove every other in @turns {
    if fills_in_time(@network, @cells, other) {
      other.opens + filling_time(@network.pipes, @start, @turns, other.pipe, other.opens)
        <= other.starts
    }
  } by {
    cells_give_filling_time(@network, @start, @turns, @cells, other)
  }

  prove every at, other in delayed {
    other == old @turns[at] or fills_in_time(@network, @cells, other)
  }
}

proof fn cells_give_filling_time(
  network: Network,
  start: Start,
  turns: [Turn],
  cells: [List<Cell>],
  turn: Turn,
) {
  require is_cached(network.pipes, start, turns, cells) and turn.pipe < network.pipes.size
  claim if fills_in_time(network, cells, turn) returns true {
    turn.opens + filling_time(network.pipes, start, turns, turn.pipe, turn.opens) <= turn.starts
  }
}

fn open_later(
  network: Network,
  start: Start,
  edit turns: List<Turn>,
  edit cells: List<List<Cell>>,
  delay: Delay,
) {
  require delay.at < turns.size and turns[delay.at].opens <= delay.opens <= turns[delay.at].starts
  proved require is_cached(network.pipes, start, turns, cells)
  claim is_cached(network.pipes, start, turns, cells) and only_delayed(old turns, turns)
  claim every at, turn in turns { at == delay.at or turn == old turns[at] }

  turn = turns[delay.at]
  path = network.path(turn.pipe)
  for at, pipe in path {
    invariant every other, row in cells {
      if path[..at].has(other) {
        is_released(old cells[other], row, turn, delay.opens)
      } else {
        row == old cells[other]
      }
    }

    release(edit cells[pipe], turn, delay.opens)
  }

  turns[delay.at].opens = delay.opens
}

spec fn is_released(before: [Cell], after: [Cell], turn: Turn, opens: Int) -> Bool {
  after.size == before.size and every minute, cell in after {
    cell.flow == before[minute].flow - (if turn.opens <= minute < opens { turn.flow } else { 0 })
      and cell.is_full == before[minute].is_full
  }
}

fn release(edit row: List<Cell>, turn: Turn, opens: Minute) {
  claim is_released(old row, row, turn, opens)

  for minute in turn.opens..opens { row[minute].flow -= i32(turn.flow) }
}

// A delay adds no flow to any pipe, and empties none.
proof fn delays_only_free(pipes: [Pipe], start: Start, before: [Turn], after: [Turn]) {
  require only_delayed(before, after)
  claim every pipe: Size {
    every minute: Int {
      flow_through(pipes, after, pipe, minute) <= flow_through(pipes, before, pipe, minute)
        and is_full(pipes, start, after, pipe, minute)
          == is_full(pipes, start, before, pipe, minute)
    }
  }
}

fn add(
  network: Network,
  start: Start,
  edit turns: List<Turn>,
  edit cells: List<List<Cell>>,
  turn: Turn,
) {
  proved require is_cached(network.pipes, start, turns, cells)
  claim is_cached(network.pipes, start, turns, cells) and turns == old turns + [turn]

  path = network.path(turn.pipe)
  for at, pipe in path {
    invariant every other, row in cells {
      if path[..at].has(other) {
        is_marked(old cells[other], row, turn)
      } else {
        row == old cells[other]
      }
    }

    mark(edit cells[pipe], turn)
  }

  turns.push(turn)
}

spec fn is_marked(before: [Cell], after: [Cell], turn: Turn) -> Bool {
  after.size == before.size and every minute, cell in after {
    cell.flow
        == before[minute].flow + (if turn.opens <= minute < turn.ends { turn.flow } else { 0 })
      and cell.is_full == (before[minute].is_full or turn.starts < minute <= turn.ends)
  }
}

fn mark(edit row: List<Cell>, turn: Turn) {
  require row.size == max_minutes + 1
  claim is_marked(old row, row, turn)

  for minute in turn.opens..turn.ends {
    row[minute].flow += i32(turn.flow)
    if minute >= turn.starts { row[minute].watering += i32(turn.flow) }
  }

  mark_full(edit row, turn)
}
