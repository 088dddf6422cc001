// Makes a cut, which takes water off the end of one request's turns and leaves every other's
// watering as it is.
part proofs/cutting

import ./bookings { Booking }
import ./draft { is_safe }
import ./leeway { Leeway }
import ./network { Network, Pipe }
import ./placement
import ./takeover { delivered_by, scheduled, turns_of }
import ./timetable {
  Liters, Minute, Start, Timetable, Turn, filling_time, flow_through, is_full, keeps_full,
  max_minutes, waters_alike,
}

// From `minute` on, no pipe is over its limit, and no turn starts before its pipes are full.
spec fn can_run_from(pipes: [Pipe], turns: [Turn], minute: Int) -> Bool {
  (every pipe in 0..pipes.size {
    every at in minute..=max_minutes { flow_through(pipes, turns, pipe, at) <= pipes[pipe].limit }
  })
    and every turn in turns {
      turn.starts < minute
        or turn.opens + filling_time(pipes, Start {}, turns, turn.pipe, turn.opens) <= turn.starts
    }
}

// Keeps the first `liters` of a request's watering.
fn keep_first(booked: [Booking], id: Int, liters: Liters) -> List<Booking> {
  claim scheduled(result, id) == min(scheduled(booked, id), liters)
  claim every other: Int {
    every at: Int {
      other == id or delivered_by(result, other, at) == delivered_by(booked, other, at)
    }
  }

  var kept = List<Booking>(), left = liters
  for each in booked {
    if each.request_id != id {
      kept.push(each)
    } else if left > 0 {
      given = min(left, each.turn.liters)
      ends = each.turn.starts + given.ceil_div(each.turn.flow)
      kept.push(Booking { ..each, turn: Turn { ..each.turn, ends, liters: given } })
      left -= given
    }
  }

  kept
}

// Only the times when they open may differ, and none has moved back to before `minute`.
spec fn are_reopened(before: [Booking], after: [Booking], minute: Int) -> Bool {
  after.size == before.size and every at, each in after {
    each.request_id == before[at].request_id
      and waters_alike(each.turn, before[at].turn)
      and each.turn.opens >= min(before[at].turn.opens, minute)
  }
}

// A timetable from `minute` on, with what's left of the turns that have begun by then.
fn under_way(network: Network, begun: [Turn], minute: Minute) -> Timetable {
  proved require every turn in begun { turn.starts < minute }
  claim result.network == network and result.start.minute == minute
  claim every turn in result.turns { turn.opens == turn.starts }
  claim stands_for(network.pipes, result.start, result.turns, begun)

  var start = Start { minute }, running = List<Turn>()
  for done, turn in begun {
    invariant start.minute == minute and stands_for(network.pipes, start, running, begun[..done])
    invariant every rest in running { rest.opens == rest.starts }

    if turn.stop_at(minute) is some(past) { start.kept.push(past) }
    if takeover.resume_at(turn, minute) is some(rest) { running.push(rest) }
  }

  var day = Timetable(network, start)
  for done, turn in running {
    invariant day.turns == running[..done]

    day.book(turn)
  }

  day
}

// Has each turn that's to come open in time to fill its pipes, or returns none if there's no room
// for that. A turn only counts on those that start before it, so they're booked in that order.
fn refill(network: Network, begun: [Turn], to_come: [Booking], minute: Minute) -> List<Booking>? {
  proved require every turn in begun { turn.starts < minute }
  claim if result is some(refilled) { are_reopened(to_come, refilled, minute) }
  claim if result is some(refilled) {
    can_run_from(network.pipes, begun + turns_of(refilled), minute)
  }

  var day = under_way(network, begun, minute), leeway = Leeway()
  first = day.turns.size
  spec running = day.turns
  spec start = day.start
  for done, each in to_come {
    invariant day.network == network and day.start == start and day.turns.size == first + done

    if placement.keep(edit day, edit leeway, each.turn)?.ends != each.turn.ends { return none }
  }

  refilled =
    List.filled_by(to_come.size, at => Booking { ..to_come[at], turn: day.turns[first + at] })
  prove day.turns == running + turns_of(refilled)
  proof joins_safely(network.pipes, start, begun, running, turns_of(refilled))
  refilled
}

// A day's turns, once one request has no more than `liters`. The valves follow them from `minute`
// on. Returns none if another turn counts on the lost watering, and has no room to fill its pipes.
pub fn cut(
  network: Network,
  booked: [Booking],
  id: Int,
  liters: Liters,
  minute: Minute,
) -> List<Booking>? {
  require booked.map(each => each.turn.starts).is_sorted()
  require booked.all(each => each.request_id != id or each.turn.starts >= minute)
  claim if result is some(after) { scheduled(after, id) == min(scheduled(booked, id), liters) }

  // Every other request gets the same water, in the same minutes.
  claim if result is some(after) {
    every other: Int {
      every at: Int {
        other == id or delivered_by(after, other, at) == delivered_by(booked, other, at)
      }
    }
  }

  claim if result is some(after) { can_run_from(network.pipes, turns_of(after), minute) }
  claim if result is some(after) {
    every each in booked { each.turn.starts >= minute or after.has(each) }
  }

  begun = booked.filter(each => each.turn.starts < minute)
  to_come = booked.filter(each => each.turn.starts >= minute)
  kept = keep_first(to_come, id, liters)
  refilled = try refill(network, begun.map(each => each.turn), kept, minute)
  proof splits(booked, begun, to_come, minute)
  proof same_water(kept, refilled, minute)
  begun + refilled
}
