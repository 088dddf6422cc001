// How much later the booked turns could open and still start on time, if a plot's watering kept
// their pipes full. It only proposes delays, which `Timetable.book` checks.
import ./network { Network }
import ./placement { Need }
import ./timetable { Delay, Minute, Timetable, Turn, max_minutes }

// Where the way to a pipe leaves a plot's path: how many pipes they share, from the pump down, and
// how long the others take to fill.
data Branch { shared: Size = 0, filling: Int = 0 }

// A plot that's watered from `starts` until just before `ends`. It has a branch for each pipe.
data Watering { starts: Minute, ends: Minute, path: List<Size>, branches: List<Branch> }

fn Watering.new(network: Network, end: Size, starts: Minute, ends: Minute) -> Watering {
  path = network.path(end).reversed()
  var branches = List.filled(network.pipes.size, Branch {})
  for depth, pipe in path { branches[pipe].shared = depth + 1 }
  for at, pipe in network.pipes {
    if branches[at].shared > 0 { continue }
    above = if pipe.parent is some(parent) { branches[parent] } else { Branch {} }
    branches[at] = Branch { ..above, filling: above.filling + pipe.fill_minutes }
  }

  Watering { starts, ends, path, branches }
}

// The last minute in which a turn could open, if it could already wait until `opens`. It has to
// find the shared pipes full, and leave time to fill its own.
fn Watering.last_opening(self, turn: Turn, opens: Minute) -> Minute {
  later = min(turn.starts - @branches[turn.pipe].filling, @ends)
  if later > @starts { max(later, opens) } else { opens }
}

// How late each of one timetable's turns could open. It takes in new turns only when it's asked
// something, so it costs nothing while every request is met.
pub type Leeway {
  last_openings: List<Minute> = [],  // by turn, given the watering of the others
  by_start: List<List<Size>>,        // the turns that start watering in each minute
  longest_wait: Int = 0,             // of any turn, from opening to starting
  freed: Set<Int> = Set(),           // the minutes that `newly_freed` will give
  pub readonly has_delayed: Bool = false,
}

pub fn Leeway.new() -> Leeway { Leeway { by_start: List.filled(max_minutes, List<Size>()) } }

// The turns that may be filling between these minutes. A large day has too many to look at them
// all.
fn Leeway.nearby(self, from: Minute, until: Minute) -> List<Size> {
  var turns = List<Size>()
  for starts in from + 1..min(until + @longest_wait, max_minutes) {
    turns.extend(@by_start[starts])
  }

  turns
}

fn Leeway.catch_up(edit self, day: Timetable) {
  for new in day.turns[@last_openings.size..] {
    watering = Watering(day.network, new.pipe, new.starts, new.ends)
    for at in @nearby(new.starts, new.ends) {
      later = watering.last_opening(day.turns[at], @last_openings[at])
      for minute in @last_openings[at]..later { @freed.add(minute) }
      @last_openings[at] = later
    }

    @by_start[new.starts].push(@last_openings.size)
    @longest_wait = max(@longest_wait, new.starts - new.opens)
    @last_openings.push(new.opens)
  }
}

// Call this on booking a turn from the last plan. Unlike a new one, it may open sooner than it
// needs to.
pub fn Leeway.take_in_kept(edit self, day: Timetable) {
  @catch_up(day)
  at = day.turns.size - 1
  @last_openings[at] = day.last_opening(day.turns[at]) else panic("a booked turn fills in time")
}

// The minutes in which some turn has stopped needing to fill its pipes, since this was last asked.
pub fn Leeway.newly_freed(edit self, day: Timetable) -> Set<Int> {
  @catch_up(day)
  replace(edit @freed, Set())
}

// The minutes from `first` on in which the plot's pipes would all have room for it, if it were
// watered from the very start of its hours and every turn opened as late as that allows.
pub fn Leeway.minutes_with_room(edit self, day: Timetable, need: Need, first: Minute) -> Set<Int> {
  @catch_up(day)
  watering = Watering(day.network, need.pipe, need.from, need.until)

  // How the freed flow changes at each minute, by the number of pipes that it's freed in.
  var changes = List.filled(watering.path.size + 1, List.filled(need.until - first + 1, 0))
  for at in @nearby(first, need.until) {
    turn = day.turns[at]
    from = max(turn.opens, first)
    until = min(watering.last_opening(turn, @last_openings[at]), need.until)
    if from >= until { continue }
    edit row = changes[watering.branches[turn.pipe].shared]
    row[from - first] += turn.flow
    row[until - first] -= turn.flow
  }

  // What's freed in a pipe is freed in all those above it too.
  var freed = List.filled(need.until - first, 0), has_room = List.filled(need.until - first, true)
  for depth, pipe in reverse watering.path {
    var flow = 0
    for at in 0..freed.size {
      flow += changes[depth + 1][at]
      freed[at] += flow
      if day.spare(pipe, first + at) + freed[at] < need.flow { has_room[at] = false }
    }
  }

  var minutes = Set<Int>()
  for at, ok in has_room {
    if ok { minutes.add(first + at) }
  }

  minutes
}

// Has each turn whose filling is in a new turn's way open as late as it can.
pub fn Leeway.make_way(edit self, day: Timetable, new: Turn) -> List<Delay> {
  if day.fits(new) { return [] }
  @has_delayed = true
  @catch_up(day)
  watering = Watering(day.network, new.pipe, new.starts, new.ends)

  // For each of its minutes, the first pipe from the pump that has no room.
  blocked = List.filled_by(new.ends - new.opens, at => {
    watering.path.find_where(pipe => day.spare(pipe, new.opens + at) < new.flow)
  })

  var delays = List<Delay>()
  for at in @nearby(new.opens, new.ends) {
    turn = day.turns[at]
    opens = watering.last_opening(turn, @last_openings[at])
    shared = watering.branches[turn.pipe].shared
    if any minute in max(turn.opens, new.opens)..min(opens, new.ends) {
      blocked[minute - new.opens] is some(depth) and depth < shared
    } {
      delays.push(Delay { at, opens })
    }
  }

  delays
}
