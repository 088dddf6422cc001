// Joins a new plan to the turns that will have run by the minute when it takes over. The claims
// are about the whole day that results, which is what's saved.
part proofs/takeover

import ./bookings { Booking }
import ./draft { Outcome, all_turns, is_safe }
import ./network { Network, Pipe, path_of }
import ./openings
import ./placement { serves }
import ./planner
import ./ranking { Request, outranks }
import ./timetable {
  Minute, Start, Timetable, Turn, filling_time, flow_through, is_full, max_minutes,
}

// `bookings` has the turns that were kept, and then those of the outcomes.
pub data DayPlan { bookings: List<Booking>, outcomes: List<Outcome> }

pub spec fn turns_of(booked: [Booking]) -> [Turn] { booked.map(each => each.turn) }

// The liters that a turn has given its plot as a minute begins.
spec fn given_by(turn: Turn, minute: Int) -> Int {
  min(max(minute - turn.starts, 0) * turn.flow, turn.liters)
}

pub spec fn delivered_by(booked: [Booking], id: Int, minute: Int) -> Int {
  booked.sum(each => if each.request_id == id { given_by(each.turn, minute) } else { 0 })
}

pub spec fn scheduled(booked: [Booking], id: Int) -> Int {
  booked.sum(each => if each.request_id == id { each.turn.liters } else { 0 })
}

spec fn unmet(outcomes: [Outcome], id: Int) -> Int {
  outcomes.sum(outcome => if outcome.request.id == id { outcome.unmet } else { 0 })
}

spec fn have_own_ids(requests: [Request]) -> Bool {
  every later, request in requests {
    every earlier in 0..later { requests[earlier].id != request.id }
  }
}

// Until `minute`, the same pipes are full, and none carries more than it did.
spec fn has_same_past(pipes: [Pipe], before: [Turn], after: [Turn], minute: Int) -> Bool {
  every pipe: Size {
    every at in 0..minute {
      flow_through(pipes, after, pipe, at) <= flow_through(pipes, before, pipe, at)
        and is_full(pipes, Start {}, after, pipe, at) == is_full(pipes, Start {}, before, pipe, at)
    }
  }
}

// From `minute` on, no pipe is over its limit, and each turn waits for its pipes to fill. It counts
// only on the day's own turns to keep them full.
spec fn is_safe_from(pipes: [Pipe], turns: [Turn], minute: Int) -> Bool {
  (every pipe in 0..pipes.size {
    every at in minute..=max_minutes { flow_through(pipes, turns, pipe, at) <= pipes[pipe].limit }
  })
    and every turn in turns {
      if turn.ends > minute {
        turn.starts >= minute
          and turn.opens + filling_time(pipes, Start {}, turns, turn.pipe, turn.opens)
            <= turn.starts
      }
    }
}

// `filling` has the turns that have opened their pipes, and not yet watered. They're left to the
// new plan, which may carry them on.
data Stopped { kept: List<Booking>, filling: List<Booking> }

fn stop_all(network: Network, booked: [Booking], minute: Minute) -> Stopped {
  claim every each in result.kept { each.turn.ends <= minute }
  claim every each in result.filling { each.turn.starts >= minute }
  claim every each in result.kept {
    any was in booked {
      was.request_id == each.request_id and was.turn.stop_at(minute) == each.turn
    }
  }

  claim has_same_past(
    network.pipes,
    turns_of(booked),
    turns_of(result.kept) + turns_of(result.filling),
    minute,
  )
  claim every id: Int {
    every at in 0..=minute {
      delivered_by(result.kept, id, at) == delivered_by(booked, id, at)
    }
  }

  var kept = List<Booking>(), filling = List<Booking>()
  for done, booking in booked {
    invariant has_same_past(
      network.pipes,
      turns_of(booked[..done]),
      turns_of(kept) + turns_of(filling),
      minute,
    )
    invariant every id: Int {
      every at in 0..=minute {
        delivered_by(kept, id, at) == delivered_by(booked[..done], id, at)
      }
    }

    if booking.turn.stop_at(minute) is some(turn) {
      kept.push(Booking { ..booking, turn })
    } else if booking.turn.opens < minute {
      filling.push(booking)
    }
  }

  Stopped { kept, filling }
}

// Panics unless each new turn that opens in the past carries on from a different one of those that
// were filling.
fn check_carried_on(network: Network, filling: [Booking], new: [Booking], minute: Minute) {
  proved require every each in filling { each.turn.starts >= minute }
  proved require every turn in turns_of(new) { turn.starts >= minute }
  claim every pipe: Size {
    every at in 0..minute {
      flow_through(network.pipes, turns_of(new), pipe, at)
        <= flow_through(network.pipes, turns_of(filling), pipe, at)
    }
  }

  var unused = filling.map(each => each.turn)
  for done, each in new {
    invariant every pipe: Size {
      every at in 0..minute {
        flow_through(network.pipes, turns_of(new[..done]), pipe, at)
            + flow_through(network.pipes, unused, pipe, at)
          == flow_through(network.pipes, turns_of(filling), pipe, at)
      }
    }

    if each.turn.opens < minute { use_filling(network, edit unused, each.turn, minute) }
  }
}

fn use_filling(network: Network, edit unused: List<Turn>, turn: Turn, minute: Minute) {
  proved require turn.starts >= minute and every was in unused { was.starts >= minute }
  claim every was in unused { was.starts >= minute }
  claim every pipe: Size {
    every at in 0..minute {
      flow_through(network.pipes, [turn], pipe, at) + flow_through(network.pipes, unused, pipe, at)
        == flow_through(network.pipes, old unused, pipe, at)
    }
  }

  found = unused.find_where(was => {
    was.pipe == turn.pipe and was.flow == turn.flow and was.opens == turn.opens
  })

  _ = unused.remove(found else panic("a turn would open its pipes in the past"))
}

fn liters_by_request(booked: [Booking]) -> Map<Int, Int> {
  claim every id: Int { (result.get(id) else 0) == scheduled(booked, id) }

  var liters = Map<Int, Int>()
  for done, each in booked {
    invariant every id: Int { (liters.get(id) else 0) == scheduled(booked[..done], id) }

    liters.get_or_insert(each.request_id, 0) += each.turn.liters
  }

  liters
}

// What each request still needs, once the kept turns have run.
fn still_needed(
  requests: [Request],
  kept: [Booking],
  filling: [Booking],
  minute: Minute,
) -> List<Request> {
  claim result.size == requests.size
    and every at, rest in result { is_rest_of(requests[at], rest, kept) }

  delivered = liters_by_request(kept)
  begun = Map.of(filling, each => (each.request_id, each.turn))
  requests.map(request => {
    var need = request.need.rest(delivered.get(request.id) else 0, minute)
    if begun.get(request.id) is some(turn) and turn.pipe == need.pipe and turn.flow == need.flow {
      need.filling = turn
    }

    Request { ..request, need }
  })
}

// What's left of a turn. One that's watering goes on as a new turn, through its own full pipes.
pub fn resume_at(turn: Turn, minute: Minute) -> Turn? {
  if turn.ends <= minute { return none }
  if turn.starts >= minute { return turn }
  liters = turn.liters - (minute - turn.starts) * turn.flow
  Turn { ..turn, opens: minute, starts: minute, liters }
}

// Whether a turn that's filling might not get through a pipe whose filling time has just been
// lengthened. One above that may have been shortened since the turn opened, so the water may only
// now be leaving the first pipe that it had to fill.
fn may_be_late(day: Timetable, turn: Turn, slowed: Size) -> Bool {
  if turn.opens >= day.start.minute { return false }
  var lower = day.network.path(turn.pipe).filter(pipe => not day.is_full(pipe, turn.opens))
  _ = lower.pop()
  lower.has(slowed)
    and day.start.minute + lower.sum(pipe => day.network.pipes[pipe].fill_minutes) > turn.starts
}

// The last plan's remaining turns, or none if they can't all run as they stand.
fn still_to_run(
  network: Network,
  start: Start,
  booked: [Booking],
  requests: [Request],
  slowed: Size?,
) -> List<Booking>? {
  needs = Map.of(requests, request => (request.id, request.need))
  var day = Timetable(network, start), remaining = List<Booking>()
  for booking in booked.sorted_by(each => each.turn.starts) {
    need = needs.get(booking.request_id) else continue  // It's been cancelled.
    turn = resume_at(booking.turn, start.minute) else continue
    if not (need.allows(turn) and day.fits(turn)) { return none }
    if slowed is some(pipe) and may_be_late(day, turn, pipe) { return none }
    day.book(turn)
    remaining.push(Booking { ..booking, turn })
  }

  remaining
}

fn book_all(outcomes: [Outcome]) -> List<Booking> {
  claim turns_of(result) == all_turns(outcomes)
  claim every each in result {
    any outcome in outcomes {
      outcome.request.id == each.request_id and serves(each.turn, outcome.request.need)
    }
  }

  claim every id: Int {
    scheduled(result, id) + unmet(outcomes, id)
      == requested(outcomes.map(outcome => outcome.request), id)
  }

  var booked = List<Booking>()
  for outcome in outcomes { booked.append(book(outcome)) }

  booked
}

fn book(outcome: Outcome) -> List<Booking> {
  claim turns_of(result) == outcome.turns
  claim every each in result {
    each.request_id == outcome.request.id and serves(each.turn, outcome.request.need)
  }

  claim every id: Int {
    scheduled(result, id)
      == if id == outcome.request.id { outcome.request.need.liters - outcome.unmet } else { 0 }
  }

  outcome.turns.map(turn => Booking { request_id: outcome.request.id, turn })
}

// Plans a day from `minute` on. `booked` has the turns of its last plan, if any, which may have
// been made for other limits and filling times. The requests are as their growers made them.
// `slowed` is a pipe whose filling time has just been lengthened.
pub fn plan(
  network: Network,
  booked: [Booking],
  requests: [Request],
  minute: Minute,
  slowed: Size? = none,
) -> DayPlan {
  claim is_safe_from(network.pipes, turns_of(result.bookings), minute)
  claim has_same_past(network.pipes, turns_of(booked), turns_of(result.bookings), minute)

  // A day with no turns is safe, so this covers its first plan and each that follows.
  claim if is_safe(network.pipes, Start {}, turns_of(booked)) {
    is_safe(network.pipes, Start {}, turns_of(result.bookings))
      and openings.all_wait(network.pipes, turns_of(result.bookings))
  }

  // Water that's been delivered is neither forgotten nor made up.
  claim every id: Int {
    every at in 0..=minute {
      delivered_by(result.bookings, id, at) == delivered_by(booked, id, at)
    }
  }

  claim if have_own_ids(requests) {
    every request in requests {
      scheduled(result.bookings, request.id) + unmet(result.outcomes, request.id)
        == request.need.liters
    }
  }

  claim every each in result.bookings {
    each.turn.ends <= minute or any request in requests {
      request.id == each.request_id and serves(each.turn, request.need)
    }
  }

  claim every later in 0..result.outcomes.size {
    every earlier in 0..later {
      not outranks(result.outcomes[later].request, result.outcomes[earlier].request)
    }
  }

  Stopped { kept, filling } = stop_all(network, booked, minute)
  start = Start { minute, kept: kept.map(each => each.turn) }

  // There's no telling how far the water has got below that pipe, so a new turn fills it again.
  usable =
    filling.filter(each => not (slowed is some(pipe) and network.feeds(pipe, each.turn.pipe)))
  rests = still_needed(requests, kept, usable, minute)
  remaining = still_to_run(network, start, booked, requests, slowed) else []
  outcomes = planner.plan(network, rests, start, remaining)
  new = book_all(outcomes)
  check_carried_on(network, filling, new, minute)
  proof joins_safely(
    network.pipes,
    start,
    turns_of(booked),
    turns_of(kept),
    turns_of(filling),
    turns_of(new),
  )
  prove turns_of(kept + new) == turns_of(kept) + turns_of(new)
  proof asks_for_the_rest(requests, rests, outcomes.map(outcome => outcome.request), kept)
  proof gives_nothing_yet(new, minute)
  DayPlan { bookings: kept + new, outcomes }
}

spec fn DayPlan.gain(self, last: [Booking], rank: Int) -> Int {
  scheduled(@bookings, @outcomes[rank].request.id) - scheduled(last, @outcomes[rank].request.id)
}

// Whether the highest-ranked request whose liters differ from the last plan's has lost some.
pub fn DayPlan.is_worse_than(self, last: [Booking]) -> Bool {
  claim result == any rank in 0..@outcomes.size {
    @gain(last, rank) < 0 and every ahead in 0..rank { @gain(last, ahead) <= 0 }
  }

  (before, after) = (liters_by_request(last), liters_by_request(@bookings))
  for rank, outcome in @outcomes {
    invariant every ahead in 0..rank { @gain(last, ahead) == 0 }

    (had, has) = (before.get(outcome.request.id) else 0, after.get(outcome.request.id) else 0)
    if has != had { return has < had }
  }

  false
}
