// Says what stands in the way of a request that can't be met.
import ./network { Flow, Network, Pipe, path_of }
import ./placement { Need }
import ./timetable { Minute, Start, Timetable, Turn, flow_through, max_minutes }

pub type Limit =
  | capacity(Size)  // This pipe had no room for the plot's flow.
  | filling(Size)   // There was room, but no time to fill the pipes, of which this is the slowest.
  | hours           // The chosen hours are too short, even with the valve open throughout.

// In the minutes of a request's own turns, every pipe had room for it.
spec fn is_ever_busy(pipes: [Pipe], turns: [Turn], own: [Turn], pipe: Size, need: Need) -> Bool {
  any minute in 0..need.until {
    flow_through(pipes, turns, pipe, minute) + need.flow > pipes[pipe].limit
      and not own.any(turn => turn.opens <= minute < turn.ends)
  }
}

// A flow through a pipe, and the part of it that isn't for filling.
data Load { flow: Int = 0, watering: Int = 0 }

fn Load.add(edit self, other: Load) {
  @flow += other.flow
  @watering += other.watering
}

// What some turns take of each of a plot's pipes, in each minute from `first` on.
data Taken { first: Minute, loads: Map<Size, List<Load>> }

fn Taken.new(network: Network, need: Need, turns: [Turn], first: Minute) -> Taken {
  var loads =
    Map.of(network.path(need.pipe), pipe => (pipe, List.filled(need.until - first + 1, Load {})))
  for turn in turns.filter(turn => turn.opens < need.until and first < turn.ends) {
    for pipe in network.path(turn.pipe) {
      edit row = loads.get(pipe) else continue
      row[max(turn.opens, first) - first].flow += turn.flow
      row[turn.starts.clamp(first, need.until) - first].watering += turn.flow
      row[min(turn.ends, need.until) - first].add(Load { flow: -turn.flow, watering: -turn.flow })
    }
  }

  // So far, each minute only has the change since the one before.
  for _, edit row in loads {
    for at in 1..row.size { row[at].add(row[at - 1]) }
  }

  Taken { first, loads }
}

// For how many minutes a pipe has no room for a plot, and for how many watering alone leaves none.
data Busy { minutes: Size, by_watering: Size }

// This counts a timetable's turns, apart from the plot's `own` and those that are `ignored`.
fn busy_with_others(
  day: Timetable,
  own: [Turn],
  ignored: Taken,
  pipe: Size,
  flow: Flow,
  from: Minute,
  until: Minute,
) -> Busy {
  loads = ignored.loads[pipe]
  room = day.network.pipes[pipe].limit - flow
  var minutes: Size = 0, by_watering: Size = 0
  for minute in from..until {
    lacking = flow - day.spare(pipe, minute)
    if lacking <= 0 or own.any(turn => turn.opens <= minute < turn.ends) { continue }
    if lacking > loads[minute - ignored.first].flow { minutes += 1 }
    if day.watering(pipe, minute) - loads[minute - ignored.first].watering > room {
      by_watering += 1
    }
  }

  Busy { minutes, by_watering }
}

// A pipe that's busy in the chosen hours matters more than one that only delays the filling.
fn periods(need: Need, opens: Minute) -> [(Minute, Minute); 2] {
  claim every period in result { period.1 <= need.until }

  [(need.from, need.until), (opens, need.from)]
}

// Of pipes that are busy for as long, one that's too narrow for the plot has to be widened whatever
// else is done. Filling may make way, where watering can't. And one that's nearer the pump is in
// more growers' way.
fn busiest(network: Network, need: Need, busy: fn(Size) -> Busy) -> Size {
  claim path_of(network.pipes, need.pipe).has(result)

  network.path(need.pipe).min_by(pipe => {
    Busy { minutes, by_watering } = busy(pipe)
    (-minutes, network.pipes[pipe].limit >= need.flow, -by_watering, pipe)
  }) else panic("a path has at least one pipe")
}

// Call this once the request's `own` turns are booked, so that filling which has made way for them
// isn't blamed. The turns of the requests `behind` it only took room that it couldn't use.
pub fn limiting_pipe(day: Timetable, need: Need, own: [Turn], behind: [Turn]) -> Limit {
  claim match result {
    :capacity(pipe) => path_of(day.network.pipes, need.pipe).has(pipe)
      and is_ever_busy(day.network.pipes, day.turns, own, pipe, need)
    :filling(pipe) => path_of(day.network.pipes, need.pipe).has(pipe)
    :hours => false
  }

  path = day.network.path(need.pipe)
  opens = placement.first_useful_minute(day.network, day.start, need)
  for (from, until) in periods(need, opens) {
    ignored = Taken(day.network, need, behind, from)
    pipe = busiest(
      day.network,
      need,
      pipe => busy_with_others(day, own, ignored, pipe, need.flow, from, until),
    )
    if busy_with_others(day, own, ignored, pipe, need.flow, from, until).minutes > 0 {
      return :capacity(pipe)
    }
  }

  slowest = path.min_by(pipe => (-day.minutes_to_fill(pipe, opens), pipe))
  :filling(slowest else panic("a path has at least one pipe"))
}

// What the requests ahead of one take in a finished plan, by pipe and then by minute.
pub type Ahead { loads: List<List<Load>> }

pub fn Ahead.new(network: Network) -> Ahead {
  Ahead { loads: List.filled(network.pipes.size, List.filled(max_minutes, Load {})) }
}

pub fn Ahead.add(edit self, network: Network, turn: Turn) {
  for pipe in network.path(turn.pipe) {
    edit row = @loads[pipe]
    for edit load in row[turn.opens..turn.ends] { load.flow += turn.flow }
    for edit load in row[turn.starts..turn.ends] { load.watering += turn.flow }
  }
}

fn Ahead.busy(self, network: Network, pipe: Size, flow: Flow, from: Minute, until: Minute) -> Busy {
  (loads, room) = (@loads[pipe][from..until], network.pipes[pipe].limit - flow)
  Busy {
    minutes: loads.count(load => load.flow > room),
    by_watering: loads.count(load => load.watering > room),
  }
}

// The pipe in which they leave a request no room, if there is one.
pub fn Ahead.pipe_in_the_way(self, network: Network, start: Start, need: Need) -> Size? {
  claim if result is some(pipe) { path_of(network.pipes, need.pipe).has(pipe) }

  for (from, until) in periods(need, placement.first_useful_minute(network, start, need)) {
    pipe = busiest(network, need, pipe => @busy(network, pipe, need.flow, from, until))
    if @busy(network, pipe, need.flow, from, until).minutes > 0 { return pipe }
  }

  none
}
