// Says what stands in the way of a request that can't be met.
import ./network { Flow, Pipe, path_of }
import ./placement { Need }
import ./timetable { Minute, Timetable, Turn, flow_through }

pub type Limit =
  | capacity(Size)  // This pipe had no room for the plot's flow.
  | filling(Size)   // There was room, but no time to fill the pipes, of which this is the slowest.
  | hours           // The chosen hours are too short, even with the valve open throughout.

// In the minutes of a request's own turns, every pipe had room for it.
spec fn is_ever_busy(pipes: [Pipe], turns: [Turn], own: [Turn], pipe: Size, need: Need) -> Bool {
  any minute in 0..need.until {
    flow_through(pipes, turns, pipe, minute) + need.flow > pipes[pipe].limit
      and not own.any(turn => turn.opens <= minute < turn.ends)
  }
}

// The flow that some turns take in each of a plot's pipes, in each minute from `first` on.
data Taken { first: Minute, flows: Map<Size, List<Int>> }

fn Taken.new(day: Timetable, need: Need, turns: [Turn], first: Minute) -> Taken {
  var flows =
    Map.of(day.network.path(need.pipe), pipe => (pipe, List.filled(need.until - first + 1, 0)))
  for turn in turns.filter(turn => turn.opens < need.until and first < turn.ends) {
    for pipe in day.network.path(turn.pipe) {
      edit row = flows.get(pipe) else continue
      row[max(turn.opens, first) - first] += turn.flow
      row[min(turn.ends, need.until) - first] -= turn.flow
    }
  }

  // So far, each minute only has the change since the one before.
  for _, edit row in flows {
    for at in 1..row.size { row[at] += row[at - 1] }
  }

  Taken { first, flows }
}

fn busy_minutes(
  day: Timetable,
  own: [Turn],
  ignored: Taken,
  pipe: Size,
  flow: Flow,
  from: Minute,
  until: Minute,
) -> Size {
  flows = ignored.flows[pipe]
  var count: Size = 0
  for minute in from..until {
    lacking = flow - day.spare(pipe, minute)
    if lacking <= 0 or own.any(turn => turn.opens <= minute < turn.ends) { continue }
    if lacking > flows[minute - ignored.first] { count += 1 }
  }

  count
}

// Call this once the request's `own` turns are booked, so that filling which has made way for them
// isn't blamed. The turns of the requests `behind` it only took room that it couldn't use.
pub fn limiting_pipe(day: Timetable, need: Need, own: [Turn], behind: [Turn]) -> Limit {
  claim match result {
    :capacity(pipe) => path_of(day.network.pipes, need.pipe).has(pipe)
      and is_ever_busy(day.network.pipes, day.turns, own, pipe, need)
    :filling(pipe) => path_of(day.network.pipes, need.pipe).has(pipe)
    :hours => false
  }

  path = day.network.path(need.pipe)
  opens = placement.first_useful_minute(day, need)

  // A pipe that's busy in the chosen hours matters more than one that only delays the filling.
  for (from, until) in [(need.from, need.until), (opens, need.from)] {
    ignored = Taken(day, need, behind, from)
    pipe = worst(path, pipe => busy_minutes(day, own, ignored, pipe, need.flow, from, until))
    if busy_minutes(day, own, ignored, pipe, need.flow, from, until) > 0 { return :capacity(pipe) }
  }

  :filling(worst(path, pipe => day.minutes_to_fill(pipe, opens)))
}

// A tie goes to the pipe that's nearer the pump, since that one is in more growers' way.
fn worst(path: [Size], minutes_lost: fn(Size) -> Int) -> Size {
  path.min_by(pipe => (-minutes_lost(pipe), pipe)) else panic("a path has at least one pipe")
}
