// A slow model of a cut, and of the filling that has to move for it.
import ../bookings { Booking }
import ../network { Pipe }
import ../timetable { Minute, Start, Turn }
import ./water { drawn_through, expect_safe_to_run, feeds, reopened, time_to_reach, watered_before }

// Takes one liter at a time off the end of a request's latest turn.
pub fn without_last_liters(booked: [Booking], id: Int, fewer: Int) -> List<Booking> {
  var left = copy booked
  for _ in 0..fewer {
    at = left.find_last_where(each => each.request_id == id) else panic("it keeps a liter")
    turn = left[at].turn
    if turn.liters == 1 {
      _ = left.remove(at)
    } else {
      ends = if (turn.liters - 1) % turn.flow == 0 { turn.ends - 1 } else { turn.ends }
      left[at].turn = Turn { ..turn, ends, liters: turn.liters - 1 }
    }
  }

  left
}

fn is_overloaded(pipes: [Pipe], turns: [Turn], turn: Turn) -> Bool {
  any at, pipe in pipes {
    feeds(pipes, at, turn.pipe) and any minute in turn.opens..turn.ends {
      drawn_through(pipes, turns, at, minute) > pipe.limit
    }
  }
}

// `wanted` has the watering that's asked for, with each turn opening as it did.
pub fn expect_refilled(pipes: [Pipe], minute: Minute, wanted: [Booking], found: List<Booking>?) {
  turns = wanted.map(each => each.turn)
  latest = turns.map(turn => reopened(pipes, Start { minute }, turns, turn))
  expect (found is none) == latest.any(turn => is_overloaded(pipes, latest, turn))
  after = found else return

  in_time = List.filled_by(turns.size, at => {
    turn = turns[at]
    filling = time_to_reach(pipes, turn.pipe, watered_before(turns, turn.opens))
    if turn.opens + filling <= turn.starts { turn } else { latest[at] }
  })

  expect after.map(each => each.request_id) == wanted.map(each => each.request_id)
  for at, each in after {
    expect each.turn == in_time[at]
      or (each.turn == latest[at] and is_overloaded(pipes, in_time, in_time[at]))
  }

  expect_safe_to_run(pipes, after.map(each => each.turn))
}
