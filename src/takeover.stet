// Joins a new plan to the turns that will have run by the minute when it takes over. The claims
// are about the whole day that results, which is what's saved.
part proofs/takeover

import ./bookings { Booking }
import ./network { Network, Pipe, path_of }
import ./openings
import ./placement { serves }
import ./planner { Outcome, Request, all_turns, is_safe, outranks }
import ./timetable { Minute, Start, Turn, filling_time, flow_through, is_full, max_minutes }

// `bookings` has the turns that were kept, and then those of the outcomes.
pub data DayPlan { bookings: List<Booking>, outcomes: List<Outcome> }

spec fn turns_of(booked: [Booking]) -> [Turn] { booked.map(each => each.turn) }

// The liters that a turn has given its plot as a minute begins.
spec fn given_by(turn: Turn, minute: Int) -> Int {
  min(max(minute - turn.starts, 0) * turn.flow, turn.liters)
}

spec fn delivered_by(booked: [Booking], id: Int, minute: Int) -> Int {
  booked.sum(each => if each.request_id == id { given_by(each.turn, minute) } else { 0 })
}

spec fn scheduled(booked: [Booking], id: Int) -> Int {
  booked.sum(each => if each.request_id == id { each.turn.liters } else { 0 })
}

spec fn unmet(outcomes: [Outcome], id: Int) -> Int {
  outcomes.sum(outcome => if outcome.request.id == id { outcome.unmet } else { 0 })
}

spec fn have_own_ids(requests: [Request]) -> Bool {
  every later, request in requests {
    every earlier in 0..later { requests[earlier].id != request.id }
  }
}

// Until `minute`, the same pipes are full, and none carries more than it did.
spec fn has_same_past(pipes: [Pipe], before: [Turn], after: [Turn], minute: Int) -> Bool {
  every pipe: Size {
    every at in 0..minute {
      flow_through(pipes, after, pipe, at) <= flow_through(pipes, before, pipe, at)
        and is_full(pipes, Start {}, after, pipe, at) == is_full(pipes, Start {}, before, pipe, at)
    }
  }
}

// From `minute` on, no pipe is over its limit, and each turn waits for its pipes to fill. It counts
// only on the day's own turns to keep them full.
spec fn is_safe_from(pipes: [Pipe], turns: [Turn], minute: Int) -> Bool {
  (every pipe in 0..pipes.size {
    every at in minute..=max_minutes { flow_through(pipes, turns, pipe, at) <= pipes[pipe].limit }
  })
    and every turn in turns {
      if turn.ends > minute {
        turn.opens >= minute
          and turn.opens + filling_time(pipes, Start {}, turns, turn.pipe, turn.opens)
            <= turn.starts
      }
    }
}

// A turn that's only filling by then is dropped.
fn stop_at(turn: Turn, minute: Minute) -> Turn? {
  if turn.starts >= minute { return none }
  if turn.ends <= minute { return turn }
  Turn { ..turn, ends: minute, liters: (minute - turn.starts) * turn.flow }
}

fn stop_all(network: Network, booked: [Booking], minute: Minute) -> List<Booking> {
  claim every each in result { each.turn.ends <= minute }
  claim every each in result {
    any was in booked {
      was.request_id == each.request_id and stop_at(was.turn, minute) == each.turn
    }
  }

  claim has_same_past(network.pipes, turns_of(booked), turns_of(result), minute)
  claim every id: Int {
    every at in 0..=minute { delivered_by(result, id, at) == delivered_by(booked, id, at) }
  }

  var kept = List<Booking>()
  for done, booking in booked {
    invariant has_same_past(network.pipes, turns_of(booked[..done]), turns_of(kept), minute)
    invariant every id: Int {
      every at in 0..=minute {
        delivered_by(kept, id, at) == delivered_by(booked[..done], id, at)
      }
    }

    if stop_at(booking.turn, minute) is some(turn) { kept.push(Booking { ..booking, turn }) }
  }

  kept
}

fn start_after(kept: [Booking], minute: Minute) -> Start {
  claim result.minute == minute
  claim every pipe: Size {
    result.running.has(pipe)
      == kept.any(each => each.turn.pipe == pipe and each.turn.ends == minute)
  }

  Start {
    minute,
    running: kept.filter(each => each.turn.ends == minute).map(each => each.turn.pipe),
  }
}

// What each request still needs, once the kept turns have run.
fn still_needed(requests: [Request], kept: [Booking], minute: Minute) -> List<Request> {
  claim result.size == requests.size
    and every at, rest in result { is_rest_of(requests[at], rest, kept) }

  var delivered = Map<Int, Int>()
  for done, each in kept {
    invariant every id: Int { (delivered.get(id) else 0) == scheduled(kept[..done], id) }

    delivered.get_or_insert(each.request_id, 0) += each.turn.liters
  }

  requests.map(request => Request {
    ..request,
    need: request.need.rest(delivered.get(request.id) else 0, minute),
  })
}

fn book_all(outcomes: [Outcome]) -> List<Booking> {
  claim turns_of(result) == all_turns(outcomes)
  claim every each in result {
    any outcome in outcomes {
      outcome.request.id == each.request_id and serves(each.turn, outcome.request.need)
    }
  }

  claim every id: Int {
    scheduled(result, id) + unmet(outcomes, id)
      == requested(outcomes.map(outcome => outcome.request), id)
  }

  var booked = List<Booking>()
  for done, outcome in outcomes {
    invariant turns_of(booked) == all_turns(outcomes[..done])

    booked.append(book(outcome))
  }

  booked
}

fn book(outcome: Outcome) -> List<Booking> {
  claim turns_of(result) == outcome.turns
  claim every each in result {
    each.request_id == outcome.request.id and serves(each.turn, outcome.request.need)
  }

  claim every id: Int {
    scheduled(result, id)
      == if id == outcome.request.id { outcome.request.need.liters - outcome.unmet } else { 0 }
  }

  outcome.turns.map(turn => Booking { request_id: outcome.request.id, turn })
}

// Plans a day from `minute` on. `booked` has the turns of its last plan, if any, which may have
// been made for other limits and filling times. The requests are as their growers made them.
pub fn plan(network: Network, booked: [Booking], requests: [Request], minute: Minute) -> DayPlan {
  claim is_safe_from(network.pipes, turns_of(result.bookings), minute)
  claim has_same_past(network.pipes, turns_of(booked), turns_of(result.bookings), minute)

  // A day with no turns is safe, so this covers its first plan and each that follows.
  claim if is_safe(network.pipes, Start {}, turns_of(booked)) {
    is_safe(network.pipes, Start {}, turns_of(result.bookings))
      and openings.all_wait(network.pipes, turns_of(result.bookings))
  }

  // Water that's been delivered is neither forgotten nor made up.
  claim every id: Int {
    every at in 0..=minute {
      delivered_by(result.bookings, id, at) == delivered_by(booked, id, at)
    }
  }

  claim if have_own_ids(requests) {
    every request in requests {
      scheduled(result.bookings, request.id) + unmet(result.outcomes, request.id)
        == request.need.liters
    }
  }

  claim every each in result.bookings {
    each.turn.ends <= minute or any request in requests {
      request.id == each.request_id and serves(each.turn, request.need)
    }
  }

  claim every later in 0..result.outcomes.size {
    every earlier in 0..later {
      not outranks(result.outcomes[later].request, result.outcomes[earlier].request)
    }
  }

  kept = stop_all(network, booked, minute)
  start = start_after(kept, minute)
  rests = still_needed(requests, kept, minute)
  outcomes = planner.plan(network, rests, start)
  new = book_all(outcomes)
  proof joins_safely(network.pipes, start, turns_of(booked), turns_of(kept), turns_of(new))
  prove turns_of(kept + new) == turns_of(kept) + turns_of(new)
  proof asks_for_the_rest(requests, rests, outcomes.map(outcome => outcome.request), kept)
  proof gives_nothing_yet(new, minute)
  DayPlan { bookings: kept + new, outcomes }
}
