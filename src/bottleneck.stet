// Says what stands in the way of a request that can't be met. The planner only gathers `Clues`.
// `limit` chooses among them, and `limit_to_save` then says when the last plan's answer stays.
import ./carryover { Carryover }
import ./loads { Loads }
import ./network { Network, Pipe, path_of }
import ./placement { Need, serves }
import ./timetable { Liters, Minute, Start, Timetable, Turn, flow_through }

pub type Limit =
  | capacity(Size)  // This pipe had no room for the plot's flow.
  | filling(Size)   // There was room, but no time to fill the pipes, of which this is the slowest.
  | hours           // The chosen hours are too short, even with the valve open throughout.

// The pipes that a request may be told of, with the best clue first.
pub data Clues {
  // Where the turns of the requests ahead leave it no room, in the finished plan. This is the rule,
  // and the rest are fallbacks.
  in_finished_plan: Size? = none,
  // Where they left none when it was served, or last ran on. They may have opened later since.
  in_draft: Size? = none,
  // The same when it was served, counting the turns behind it that stay for their sake.
  with_helpers: Size? = none,
  slowest_to_fill: Size,
}

pub spec fn Clues.are_among(self, path: [Size]) -> Bool {
  (if @in_finished_plan is some(pipe) { path.has(pipe) })
    and (if @in_draft is some(pipe) { path.has(pipe) })
    and (if @with_helpers is some(pipe) { path.has(pipe) })
    and path.has(@slowest_to_fill)
}

// ## Which answer wins

// Whether a request is short of water that its hours had time for. Only then are clues needed.
pub fn is_held_up(need: Need, unmet: Liters) -> Bool {
  unmet > 0 and need.liters - unmet != need.most_liters()
}

// What limits a request in one plan.
pub fn limit(need: Need, unmet: Liters, clues: Clues) -> Limit? {
  claim (result is none) == (unmet == 0)

  // If the hours were long enough, a request that isn't met always names a pipe.
  claim if result is some(:hours) { need.liters > (need.until - need.from) * need.flow }

  if unmet == 0 { return none }
  if not is_held_up(need, unmet) { return :hours }
  if (clues.in_finished_plan else clues.in_draft else clues.with_helpers) is some(pipe) {
    return :capacity(pipe)
  }

  :filling(clues.slowest_to_fill)
}

// What had become of a request when a plan took over: the limit that the last plan saved for it,
// and how many minutes of its hours had passed with its valve closed.
pub data Past { limit: Limit?, missed_minutes: Int }

// A plan only sees the `rest` of a request. If those hours are too short because a pipe was in the
// way earlier, it's still to blame. None was in the way of a valve that's open throughout.
pub fn limit_to_save(found: Limit, rest: Need, unmet: Liters, past: Past) -> Limit {
  // The missed minutes only lose it the liters that the rest of its hours can't make up.
  already_lost = min(past.missed_minutes * rest.flow, rest.liters - rest.most_liters())
  still_to_lose = rest.most_liters() - (rest.liters - unmet)
  last = past.limit else return found
  match found {
    :filling(_) if last is :capacity(_) and already_lost > still_to_lose => last
    :hours if past.missed_minutes != 0 => last
    else => found
  }
}

// ## Gathering clues

// Call this once the request's `own` turns are booked, so that filling which has made way for them
// isn't blamed.
pub fn when_served(day: Timetable, need: Need, own: [Turn], carried: Carryover) -> Clues {
  proved require every turn in own { serves(turn, need) }
  claim result.are_among(path_of(day.network.pipes, need.pipe))

  opens = placement.first_useful_minute(day.network, day.start, need)
  slowest = day.network.path(need.pipe).min_by(pipe => (-day.minutes_to_fill(pipe, opens), pipe))
  var clues = Clues { slowest_to_fill: slowest else panic("a path has at least one pipe") }
  if not is_held_up(need, need.beyond(own).liters) { return clues }

  helpers = carried.helpers(day)
  clues.in_draft = busiest_in_draft(day, need, own, helpers)
  if clues.in_draft is none and not helpers.is_empty() {
    clues.with_helpers = busiest_in_draft(day, need, own, [])
  }

  clues
}

// The turns of the requests `behind` it only took room that it couldn't use. The pipe that made it
// start late may have been freed since, and is still a clue.
pub fn Clues.after_running_on(
  self,
  day: Timetable,
  need: Need,
  own: [Turn],
  behind: [Turn],
) -> Clues {
  proved require every turn in own { serves(turn, need) }
  claim if @are_among(path_of(day.network.pipes, need.pipe)) {
    result.are_among(path_of(day.network.pipes, need.pipe))
  }

  if not is_held_up(need, need.beyond(own).liters) { return self }
  Clues { ..self, in_draft: busiest_in_draft(day, need, own, behind) else @in_draft }
}

pub fn Clues.once_finished(
  self,
  network: Network,
  start: Start,
  need: Need,
  ahead: Loads,
) -> Clues {
  claim if @are_among(path_of(network.pipes, need.pipe)) {
    result.are_among(path_of(network.pipes, need.pipe))
  }

  Clues {
    ..self,
    in_finished_plan: busiest(
      network,
      start,
      need,
      (from, until) => ahead.part(network.path(need.pipe), from, until),
    ),
  }
}

// In the minutes of a request's own turns, every pipe had room for it.
spec fn is_ever_busy(pipes: [Pipe], turns: [Turn], own: [Turn], pipe: Size, need: Need) -> Bool {
  any minute in 0..need.until {
    flow_through(pipes, turns, pipe, minute) + need.flow > pipes[pipe].limit
      and not own.any(turn => turn.opens <= minute < turn.ends)
  }
}

// This goes by a timetable's turns, apart from the request's `own` and those that are `ignored`.
fn busiest_in_draft(day: Timetable, need: Need, own: [Turn], ignored: [Turn]) -> Size? {
  proved require every turn in own { serves(turn, need) }
  claim if result is some(pipe) {
    path_of(day.network.pipes, need.pipe).has(pipe)
      and is_ever_busy(day.network.pipes, day.turns, own, pipe, need)
  }

  busiest(day.network, day.start, need, (from, until) => {
    loads_of_others(day, need, own, ignored, from, until)
  })
}

fn loads_of_others(
  day: Timetable,
  need: Need,
  own: [Turn],
  ignored: [Turn],
  from: Minute,
  until: Minute,
) -> Loads {
  proved require until <= need.until and every turn in own { serves(turn, need) }
  claim every pipe in path_of(day.network.pipes, need.pipe) {
    if result.rows.get(pipe) is some(row)
        and row.any(load => load.flow + need.flow > day.network.pipes[pipe].limit) {
      is_ever_busy(day.network.pipes, day.turns, own, pipe, need)
    }
  }

  var others = Loads.booked(day, day.network.path(need.pipe), from, until)
  others.remove(day.network, own)
  others.remove(day.network, ignored)
  prove every pipe in path_of(day.network.pipes, need.pipe) {
    every minute in from..until {
      flow_through(day.network.pipes, ignored, pipe, minute) >= 0
        and flow_through(day.network.pipes, own, pipe, minute)
          >= if own.any(turn => turn.opens <= minute < turn.ends) { Int(need.flow) } else { 0 }
    }
  }

  others
}

// The pipe in which some loads leave a request no room for longest, if there's any. One that's busy
// in the chosen hours matters more than one that only delays the filling.
//
// Of pipes that are busy for as long, one that's too narrow for the plot has to be widened whatever
// else is done. Filling may make way, where watering can't. And one that's nearer the pump is in
// more growers' way.
inline fn busiest(
  network: Network,
  start: Start,
  need: Need,
  loads_during: fn(Minute, Minute) -> Loads,
) -> Size? {
  (path, opens) = (network.path(need.pipe), placement.first_useful_minute(network, start, need))
  for (from, until) in [(need.from, need.until), (opens, need.from)] {
    rows = loads_during(from, until).rows
    worst = path.max_by(pipe => {
      room = i32(network.pipes[pipe].limit - need.flow)
      busy = rows[pipe].count(load => load.flow > room)
      (busy, room < 0, rows[pipe].count(load => load.watering > room), -pipe)
    }) else panic("a path has at least one pipe")

    if rows[worst].any(load => load.flow + need.flow > network.pipes[worst].limit) { return worst }
  }

  none
}
