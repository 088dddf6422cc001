// Says what stands in the way of a request that can't be met.
import ./network { Flow, Network, Pipe, path_of }
import ./placement { Need }
import ./timetable { Minute, Start, Timetable, Turn, flow_through }

pub type Limit =
  | capacity(Size)  // This pipe had no room for the plot's flow.
  | filling(Size)   // There was room, but no time to fill the pipes, of which this is the slowest.
  | hours           // The chosen hours are too short, even with the valve open throughout.

// In the minutes of a request's own turns, every pipe had room for it.
spec fn is_ever_busy(pipes: [Pipe], turns: [Turn], own: [Turn], pipe: Size, need: Need) -> Bool {
  any minute in 0..need.until {
    flow_through(pipes, turns, pipe, minute) + need.flow > pipes[pipe].limit
      and not own.any(turn => turn.opens <= minute < turn.ends)
  }
}

// The flow that some turns take in some pipes, from `first` until just before `until`. Each minute
// has the change since the one before.
pub type Taken { first: Minute, until: Minute, changes: Map<Size, List<Int>> }

pub fn Taken.new(pipes: [Size], first: Minute, until: Minute) -> Taken {
  Taken { first, until, changes: Map.of(pipes, pipe => (pipe, List.filled(until - first + 1, 0))) }
}

pub fn Taken.add(edit self, network: Network, turns: [Turn]) {
  for turn in turns {
    if turn.ends <= @first or @until <= turn.opens { continue }
    for pipe in network.path(turn.pipe) {
      edit row = @changes.get(pipe) else continue
      row[max(turn.opens, @first) - @first] += turn.flow
      row[min(turn.ends, @until) - @first] -= turn.flow
    }
  }
}

// A pipe's flow in each of these minutes.
fn Taken.flows(self, pipe: Size, from: Minute, until: Minute) -> List<Int> {
  row = @changes[pipe]
  var flows = List<Int>(), flow = row[..from - @first].sum()
  for minute in from..until {
    flow += row[minute - @first]
    flows.push(flow)
  }

  flows
}

fn busy_minutes(
  day: Timetable,
  own: [Turn],
  ignored: Taken,
  pipe: Size,
  flow: Flow,
  from: Minute,
  until: Minute,
) -> Size {
  flows = ignored.flows(pipe, from, until)
  var count: Size = 0
  for minute in from..until {
    lacking = flow - day.spare(pipe, minute)
    if lacking <= 0 or own.any(turn => turn.opens <= minute < turn.ends) { continue }
    if lacking > flows[minute - from] { count += 1 }
  }

  count
}

// A pipe that's busy in the chosen hours matters more than one that only delays the filling.
fn periods(need: Need, opens: Minute) -> [(Minute, Minute); 2] {
  claim every period in result { period.1 <= need.until }

  [(need.from, need.until), (opens, need.from)]
}

// Call this once the request's `own` turns are booked, so that filling which has made way for them
// isn't blamed. The turns of the requests `behind` it only took room that it couldn't use.
pub fn limiting_pipe(day: Timetable, need: Need, own: [Turn], behind: [Turn]) -> Limit {
  claim match result {
    :capacity(pipe) => path_of(day.network.pipes, need.pipe).has(pipe)
      and is_ever_busy(day.network.pipes, day.turns, own, pipe, need)
    :filling(pipe) => path_of(day.network.pipes, need.pipe).has(pipe)
    :hours => false
  }

  path = day.network.path(need.pipe)
  opens = placement.first_useful_minute(day.network, day.start, need)
  for (from, until) in periods(need, opens) {
    var ignored = Taken(path, from, need.until)
    ignored.add(day.network, behind)
    pipe = worst(path, pipe => busy_minutes(day, own, ignored, pipe, need.flow, from, until))
    if busy_minutes(day, own, ignored, pipe, need.flow, from, until) > 0 { return :capacity(pipe) }
  }

  :filling(worst(path, pipe => day.minutes_to_fill(pipe, opens)))
}

// The pipe in which the turns `ahead` of a request leave it no room, if there is one.
pub fn pipe_in_the_way(network: Network, start: Start, ahead: Taken, need: Need) -> Size? {
  claim if result is some(pipe) { path_of(network.pipes, need.pipe).has(pipe) }

  path = network.path(need.pipe)
  for (from, until) in periods(need, placement.first_useful_minute(network, start, need)) {
    pipe = worst(path, pipe => ahead.busy_minutes(network, pipe, need.flow, from, until))
    if ahead.busy_minutes(network, pipe, need.flow, from, until) > 0 { return pipe }
  }

  none
}

fn Taken.busy_minutes(
  self,
  network: Network,
  pipe: Size,
  flow: Flow,
  from: Minute,
  until: Minute,
) -> Size {
  @flows(pipe, from, until).count(taken => taken + flow > network.pipes[pipe].limit)
}

// A tie goes to the pipe that's nearer the pump, since that one is in more growers' way.
fn worst(path: [Size], minutes_lost: fn(Size) -> Int) -> Size {
  path.min_by(pipe => (-minutes_lost(pipe), pipe)) else panic("a path has at least one pipe")
}
