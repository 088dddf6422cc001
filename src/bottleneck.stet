// Says what stands in the way of a request that can't be met.
import ./network { Flow, Network, Pipe, path_of }
import ./placement { Need }
import ./timetable { Minute, Start, Timetable, Turn, flow_through }

pub type Limit =
  | capacity(Size)  // This pipe had no room for the plot's flow.
  | filling(Size)   // There was room, but no time to fill the pipes, of which this is the slowest.
  | hours           // The chosen hours are too short, even with the valve open throughout.

// In the minutes of a request's own turns, every pipe had room for it.
spec fn is_ever_busy(pipes: [Pipe], turns: [Turn], own: [Turn], pipe: Size, need: Need) -> Bool {
  any minute in 0..need.until {
    flow_through(pipes, turns, pipe, minute) + need.flow > pipes[pipe].limit
      and not own.any(turn => turn.opens <= minute < turn.ends)
  }
}

// A flow through a pipe, and the part of it that isn't for filling.
data Load { flow: Int = 0, watering: Int = 0 }

fn Load.add(edit self, other: Load) {
  @flow += other.flow
  @watering += other.watering
}

// What some turns take of some pipes, from `first` until just before `until`. Each minute has the
// change since the one before.
pub type Taken { first: Minute, until: Minute, changes: Map<Size, List<Load>> }

pub fn Taken.new(pipes: [Size], first: Minute, until: Minute) -> Taken {
  changes = Map.of(pipes, pipe => (pipe, List.filled(until - first + 1, Load {})))
  Taken { first, until, changes }
}

pub fn Taken.add(edit self, network: Network, turns: [Turn]) {
  for turn in turns {
    if turn.ends <= @first or @until <= turn.opens { continue }
    for pipe in network.path(turn.pipe) {
      edit row = @changes.get(pipe) else continue
      row[max(turn.opens, @first) - @first].flow += turn.flow
      row[turn.starts.clamp(@first, @until) - @first].watering += turn.flow
      row[min(turn.ends, @until) - @first].add(Load { flow: -turn.flow, watering: -turn.flow })
    }
  }
}

// A pipe's load in each of these minutes.
fn Taken.loads(self, pipe: Size, from: Minute, until: Minute) -> List<Load> {
  row = @changes[pipe]
  var loads = List<Load>(), load = Load {}
  for change in row[..from - @first] { load.add(change) }
  for minute in from..until {
    load.add(row[minute - @first])
    loads.push(load)
  }

  loads
}

// For how many minutes a pipe has no room for a plot, and for how many watering alone leaves none.
data Busy { minutes: Size, by_watering: Size }

fn Busy.new(loads: [Load], room: Int) -> Busy {
  Busy {
    minutes: loads.count(load => load.flow > room),
    by_watering: loads.count(load => load.watering > room),
  }
}

// The same for a timetable's turns, apart from the plot's `own` and those that are `ignored`.
fn busy_with_others(
  day: Timetable,
  own: [Turn],
  ignored: Taken,
  pipe: Size,
  flow: Flow,
  from: Minute,
  until: Minute,
) -> Busy {
  loads = ignored.loads(pipe, from, until)
  room = day.network.pipes[pipe].limit - flow
  var minutes: Size = 0, by_watering: Size = 0
  for minute in from..until {
    lacking = flow - day.spare(pipe, minute)
    if lacking <= 0 or own.any(turn => turn.opens <= minute < turn.ends) { continue }
    if lacking > loads[minute - from].flow { minutes += 1 }
    if day.watering(pipe, minute) - loads[minute - from].watering > room { by_watering += 1 }
  }

  Busy { minutes, by_watering }
}

// A pipe that's busy in the chosen hours matters more than one that only delays the filling.
fn periods(need: Need, opens: Minute) -> [(Minute, Minute); 2] {
  claim every period in result { period.1 <= need.until }

  [(need.from, need.until), (opens, need.from)]
}

// Of pipes that are busy for as long, one that's too narrow for the plot has to be widened whatever
// else is done. Filling may make way, where watering can't. And one that's nearer the pump is in
// more growers' way.
fn busiest(network: Network, need: Need, busy: fn(Size) -> Busy) -> Size {
  claim path_of(network.pipes, need.pipe).has(result)

  network.path(need.pipe).min_by(pipe => {
    Busy { minutes, by_watering } = busy(pipe)
    (-minutes, network.pipes[pipe].limit >= need.flow, -by_watering, pipe)
  }) else panic("a path has at least one pipe")
}

// Call this once the request's `own` turns are booked, so that filling which has made way for them
// isn't blamed. The turns of the requests `behind` it only took room that it couldn't use.
pub fn limiting_pipe(day: Timetable, need: Need, own: [Turn], behind: [Turn]) -> Limit {
  claim match result {
    :capacity(pipe) => path_of(day.network.pipes, need.pipe).has(pipe)
      and is_ever_busy(day.network.pipes, day.turns, own, pipe, need)
    :filling(pipe) => path_of(day.network.pipes, need.pipe).has(pipe)
    :hours => false
  }

  path = day.network.path(need.pipe)
  opens = placement.first_useful_minute(day.network, day.start, need)
  for (from, until) in periods(need, opens) {
    var ignored = Taken(path, from, need.until)
    ignored.add(day.network, behind)
    pipe = busiest(
      day.network,
      need,
      pipe => busy_with_others(day, own, ignored, pipe, need.flow, from, until),
    )
    if busy_with_others(day, own, ignored, pipe, need.flow, from, until).minutes > 0 {
      return :capacity(pipe)
    }
  }

  slowest = path.min_by(pipe => (-day.minutes_to_fill(pipe, opens), pipe))
  :filling(slowest else panic("a path has at least one pipe"))
}

// The pipe in which the turns `ahead` of a request leave it no room, if there is one.
pub fn pipe_in_the_way(network: Network, start: Start, ahead: Taken, need: Need) -> Size? {
  claim if result is some(pipe) { path_of(network.pipes, need.pipe).has(pipe) }

  for (from, until) in periods(need, placement.first_useful_minute(network, start, need)) {
    busy = Map.of(network.path(need.pipe), pipe => {
      (pipe, Busy(ahead.loads(pipe, from, until), network.pipes[pipe].limit - need.flow))
    })

    pipe = busiest(network, need, pipe => busy[pipe])
    if busy[pipe].minutes > 0 { return pipe }
  }

  none
}
