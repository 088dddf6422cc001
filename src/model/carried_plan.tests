// A slow model of a plan that carries on the last one. It only gives bounds, one of which is the
// planner's own fresh plan.
import ../bookings { Booking }
import ../draft { Outcome }
import ../network { Network, Pipe }
import ../placement { Need }
import ../planner
import ../ranking { Request }
import ../takeover { DayPlan }
import ../timetable { Minute, Start, Turn }
import ./water {
  begun_at, could_water, crowded, drawn_through, feeds, liters_by_minute, opened_last,
  time_to_reach, watered_before,
}
import ./limits { expect_true_limit, minutes_without_room, names_pipe_in_the_way }

// ## Compared with the last plan

// What's still to run of the turns of these requests.
pub fn remaining_at(minute: Minute, booked: [Booking], requests: [Request]) -> List<Booking> {
  var remaining = booked.filter(each => {
    each.turn.ends > minute and requests.any(request => request.id == each.request_id)
  })

  for edit each in remaining {
    if each.turn.starts >= minute { continue }
    liters = each.turn.liters - (minute - each.turn.starts) * each.turn.flow
    each.turn = Turn { ..each.turn, opens: minute, starts: minute, liters }
  }

  remaining
}

pub fn could_run(pipes: [Pipe], start: Start, remaining: [Booking], requests: [Request]) -> Bool {
  turns = remaining.map(each => each.turn)
  needs = Map.of(requests, request => (request.id, request.need))
  remaining.all(each => {
    (turn, need) = (each.turn, needs[each.request_id])
    wet = watered_before(start.kept + turns, turn.opens)
    turn.pipe == need.pipe
      and turn.flow == need.flow
      and turn.opens + time_to_reach(pipes, turn.pipe, wet) <= turn.starts
      and every at, pipe in pipes { drawn_through(pipes, turns, at, turn.opens) <= pipe.limit }
  })
}

// Whether a turn is filling the slowed pipe and one above it, and couldn't fill all but the first
// of its pipes in the time that it has left.
fn is_in_doubt(pipes: [Pipe], start: Start, turn: Turn, slowed: Size) -> Bool {
  wet = watered_before(start.kept, turn.opens)
  for first in 0..slowed {
    if not feeds(pipes, first, slowed) or wet.any(end => feeds(pipes, first, end)) { continue }
    return turn.opens < start.minute
      and feeds(pipes, slowed, turn.pipe)
      and start.minute + time_to_reach(pipes, turn.pipe, [first]) > turn.starts
  }

  false
}

// The liters that a request could add to its turns, without taking any from the others.
fn room_left(pipes: [Pipe], start: Start, booked: [Booking], request: Request) -> Int {
  (turns, own) = (booked.map(each => each.turn), liters_by_minute(booked, request.id))
  var liters = 0
  for minute in request.need.from..request.need.until {
    if own[minute] == 0 and could_water(pipes, start, turns, request.need, minute, false) {
      liters += request.need.flow
    }
  }

  min(liters, request.need.liters - own.sum())
}

fn scheduled_liters(outcome: Outcome) -> Int { outcome.turns.sum(turn => Int(turn.liters)) }

// Lists of liters are in the order of service, so the greater of two is the better plan.
pub fn expect_no_worse(
  tree: Network,
  start: Start,
  last: [Booking],
  day: DayPlan,
  slowed: Size? = none,
) {
  requests = day.outcomes.map(outcome => outcome.request)
  (afresh, remaining) =
    (planner.plan(tree, requests, start), remaining_at(start.minute, last, requests))
  has_doubt =
    slowed is some(pipe) and remaining.any(each => is_in_doubt(tree.pipes, start, each.turn, pipe))
  if has_doubt or not could_run(tree.pipes, start, remaining, requests) {
    expect day.outcomes == afresh
    return
  }

  before = requests.map(request => liters_by_minute(last, request.id))
  after = requests.map(request => liters_by_minute(day.bookings, request.id))
  expect after == before or after.map(own => own.sum()) > before.map(own => own.sum())

  liters = day.outcomes.map(scheduled_liters)
  expect liters >= afresh.map(scheduled_liters)
  for rank, request in requests {
    var carried_on = requests.map(each => liters_by_minute(remaining, each.id).sum())
    carried_on[rank] += room_left(tree.pipes, start, remaining, request)
    expect liters >= carried_on
  }
}

// ## The water that there was plainly room for

// The earliest that a turn may have been due to open, in this plan or the last.
fn first_opening(pipes: [Pipe], last: [Booking], turn: Turn) -> Minute {
  var opens = min(turn.opens, max(turn.starts - time_to_reach(pipes, turn.pipe), 0))
  for each in last {
    if each.turn.starts == turn.starts { opens = min(opens, each.turn.opens) }
  }

  opens
}

fn opened_first(pipes: [Pipe], last: [Booking], turns: [Turn]) -> List<Turn> {
  turns.map(turn => Turn { ..turn, opens: first_opening(pipes, last, turn) })
}

// The turns behind a request that may have stayed for its sake, or for that of one ahead. That's
// any which waters while one of theirs, or another such turn, would be filling from empty.
fn possible_helpers(pipes: [Pipe], last: [Booking], outcomes: [Outcome], rank: Size) -> List<Turn> {
  var dependent = outcomes[..rank + 1].flat_map(each => copy each.turns)
  var behind = outcomes[rank + 1..].flat_map(each => copy each.turns), found = List<Turn>()
  while dependent.pop() is some(turn) {
    opens = first_opening(pipes, last, turn)
    helpers = behind.filter(other => other.starts < turn.starts and opens <= other.ends)
    behind.retain(other => not helpers.has(other))
    found.extend(helpers)
    dependent.extend(helpers)
  }

  found
}

// What fits beside these turns, without counting on them to keep any pipe full.
fn liters_unaided(pipes: [Pipe], start: Start, turns: [Turn], need: Need) -> Int {
  var liters = 0, is_watering = false
  for starts in need.from..need.until {
    opens = begun_at(need, starts)
    minute = Turn { pipe: need.pipe, flow: need.flow, opens, starts, ends: starts + 1, liters: 1 }
    turn = if is_watering {
      some(Turn { ..minute, opens: starts })
    } else {
      opened_last(pipes, start, [], minute)
    }

    is_watering = turn is some(found) and crowded(pipes, turns, need, found).is_empty()
    if is_watering { liters += need.flow }
  }

  liters
}

// A request that's short has had every minute that plainly had room for it. The turns ahead are
// taken to fill from empty, and any turn that waters meanwhile may be there for their sake.
pub fn expect_none_held_back(pipes: [Pipe], start: Start, last: [Booking], outcomes: [Outcome]) {
  for rank, outcome in outcomes {
    helpers = possible_helpers(pipes, last, outcomes, rank)
    ahead = opened_first(pipes, last, outcomes[..rank].flat_map(each => copy each.turns) + helpers)
    need = outcome.request.need
    expect scheduled_liters(outcome) >= min(need.liters, liters_unaided(pipes, start, ahead, need))
    expect outcome.unmet == 0 or scheduled_liters(outcome) % need.flow == 0

    // Filling can only be to blame for the minutes before its pipes could be full.
    if outcome.limit() is some(:filling(_)) {
      ready = max(start.minute + time_to_reach(pipes, need.pipe), need.from)
      expect scheduled_liters(outcome) >= (need.until - ready) * need.flow
    }
  }
}

// ## The pipe that's named

// Whether a turn goes straight on from its plot's watering, where another may have been filling.
fn may_have_run_on(start: Start, longest: [Turn], own: [Turn], turn: Turn) -> Bool {
  turn.opens == turn.starts
    and (turn.starts == start.minute or own.any(other => other.ends == turn.starts))
    and longest.any(other => other.opens <= turn.starts < other.starts)
}

// The most that may have stood in a request's way when it was served. A finished plan doesn't show
// which turns have since made way, or stayed for the sake of one ahead.
fn possible_rivals(
  pipes: [Pipe],
  start: Start,
  last: [Booking],
  outcomes: [Outcome],
  rank: Size,
) -> List<Turn> {
  longest = opened_first(pipes, last, outcomes.flat_map(each => copy each.turns))
  var later = List<Turn>()
  for at, outcome in outcomes {
    for turn in outcome.turns {
      if at > rank or may_have_run_on(start, longest, outcome.turns, turn) { later.push(turn) }
    }
  }

  var ahead = outcomes[..rank].flat_map(each => copy each.turns)
  for edit turn in ahead {
    opens = first_opening(pipes, last, turn)
    if later.any(other => other.opens < turn.opens and opens < other.ends) { turn.opens = opens }
  }

  ahead + opened_first(pipes, last, possible_helpers(pipes, last, outcomes, rank))
}

pub fn expect_right_pipes(pipes: [Pipe], start: Start, last: [Booking], outcomes: [Outcome]) {
  for rank, outcome in outcomes {
    (need, limit) = (outcome.request.need, outcome.limit() else continue)
    expect (limit is :hours) == (scheduled_liters(outcome) == (need.until - need.from) * need.flow)

    if names_pipe_in_the_way(pipes, start, outcomes, rank) { continue }

    if limit is :capacity(pipe) {
      rivals = possible_rivals(pipes, start, last, outcomes, rank)
      first = max(need.from - time_to_reach(pipes, need.pipe), start.minute)
      expect minutes_without_room(pipes, rivals, need, pipe, first) > 0
    } else {
      expect_true_limit(pipes, start, [], need, limit)
    }
  }
}
