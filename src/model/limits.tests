// A slow model of the pipe that a request should be told of.
import ../bottleneck { Limit }
import ../draft { Outcome }
import ../network { Pipe }
import ../placement { Need }
import ../timetable { Start, Turn }
import ./water { empty_pipes, has_no_room, time_to_reach, watered_before }

pub fn minutes_without_room(
  pipes: [Pipe],
  ahead: [Turn],
  need: Need,
  pipe: Int,
  first: Int,
) -> Int {
  var busy = 0
  for minute in first..need.until {
    if has_no_room(pipes, ahead, need, pipe, minute) { busy += 1 }
  }

  busy
}

// The pipe that has no room for the most of a request's hours, or else of the filling time before
// them. A tie goes to one that's too narrow, then by watering alone, and then to the upper one.
pub fn most_in_the_way(pipes: [Pipe], start: Start, ahead: [Turn], need: Need) -> Int? {
  filling = time_to_reach(pipes, need.pipe)
  watering = ahead.map(turn => Turn { ..turn, opens: turn.starts })
  for first in [Int(need.from), max(need.from - filling, start.minute)] {
    var worst: Int? = none, most = (0, false, 0)
    for pipe in 0..pipes.size {
      busy = (
        minutes_without_room(pipes, ahead, need, pipe, first),
        pipes[pipe].limit < need.flow,
        minutes_without_room(pipes, watering, need, pipe, first),
      )
      if busy.0 > 0 and busy > most { (worst, most) = (pipe, busy) }
    }

    if worst is not none { return worst }
  }

  none
}

pub fn expect_true_limit(pipes: [Pipe], start: Start, ahead: [Turn], need: Need, limit: Limit) {
  worst = most_in_the_way(pipes, start, ahead, need)
  running = watered_before(start.kept, start.minute)
  filling = time_to_reach(pipes, need.pipe, running)
  slowest = empty_pipes(pipes, need.pipe, running).min_by(at => (-pipes[at].fill_minutes, at))
  match limit {
    :capacity(pipe) => expect worst == pipe
    :filling(pipe) =>
      expect worst is none and start.minute + filling > need.from and slowest == pipe
    :hours => expect need.liters > (need.until - need.from) * need.flow
  }
}

// Looks only at the finished plan. Returns false if the turns ahead leave room in every pipe, and
// otherwise expects the right one to be named.
pub fn names_pipe_in_the_way(pipes: [Pipe], start: Start, outcomes: [Outcome], rank: Size) -> Bool {
  (need, limit) = (outcomes[rank].request.need, outcomes[rank].limit())
  if limit is some(:hours) { return false }
  ahead = outcomes[..rank].flat_map(each => copy each.turns)
  worst = most_in_the_way(pipes, start, ahead, need) else return false
  expect limit is some(:capacity(pipe)) and pipe == worst
  true
}
