// Makes one draft of a plan, by serving each request in turn from the room that's left.
part proofs/draft

import ./bottleneck { Clues, Limit }
import ./carryover { Carryover, Earlier }
import ./demand { Demand }
import ./leeway { Leeway }
import ./loads { Loads }
import ./network { Network, Pipe, path_of }
import ./placement { Need, serves }
import ./ranking { Request }
import ./timetable {
  Liters, Minute, Start, Timetable, Turn, added_at, filling_time, flow_through, is_full,
  keeps_watering, max_minutes, only_delayed, waters_alike,
}

pub type Outcome {
  pub readonly request: Request,
  pub readonly turns: List<Turn>,
  pub readonly unmet: Liters,
  clues: Clues,
}
  claim @turns.sum(turn => turn.liters) + @unmet == @request.need.liters
  claim every turn in @turns { serves(turn, @request.need) }

// What a request comes to, once these turns are booked for it.
fn Outcome.new(request: Request, take turns: List<Turn>, clues: Clues) -> Outcome {
  proved require every turn in turns { serves(turn, request.need) }
  claim result.request == request and result.turns == old turns and result.clues == clues

  Outcome { request, turns, unmet: request.need.liters - turns.sum(turn => turn.liters), clues }
}

pub fn Outcome.limit(self) -> Limit? { bottleneck.limit(@request.need, @unmet, @clues) }

pub spec fn all_turns(outcomes: [Outcome]) -> [Turn] { outcomes.flat_map(outcome => outcome.turns) }

// Whether each pipe that an outcome might name is one that its plot's water has to pass.
pub spec fn has_own_clues(pipes: [Pipe], outcome: Outcome) -> Bool {
  outcome.clues.are_among(path_of(pipes, outcome.request.need.pipe))
}

// The same of the pipe that it does name, if any.
pub spec fn blames_own_pipe(pipes: [Pipe], outcome: Outcome) -> Bool {
  match outcome.limit() {
    some(:capacity(pipe) | :filling(pipe)) => path_of(pipes, outcome.request.need.pipe).has(pipe)
    else => true
  }
}

// Whether a request still has all the water that it had, at the same times.
spec fn loses_no_water(before: Outcome, after: Outcome) -> Bool {
  after.request == before.request
    and after.unmet <= before.unmet
    and before.turns.size <= after.turns.size
    and every at, turn in before.turns { waters_alike(turn, after.turns[at]) }
}

// No pipe is ever over its limit, each turn waits for its pipes to fill, and none waters in the
// past.
pub spec fn is_safe(pipes: [Pipe], start: Start, turns: [Turn]) -> Bool {
  (every pipe in 0..pipes.size {
    every minute in 0..=max_minutes {
      flow_through(pipes, turns, pipe, minute) <= pipes[pipe].limit
    }
  })
    and (every turn in turns {
      turn.opens + filling_time(pipes, start, turns, turn.pipe, turn.opens) <= turn.starts
    })
    and (every turn in turns { turn.starts >= start.minute })
}

// An eager request takes the earliest time that holds it. A considerate one takes the time that's
// least wanted by those behind it. Neither gives up any of its own water.
pub type Manner = eager | considerate

// `has_delays` says whether any turn had to open later, to make way for a request behind it.
// `promised` has each request's outcome as it was first served, before any behind it was looked at.
pub data Draft { outcomes: List<Outcome>, has_delays: Bool, promised: ProofOnly<List<Outcome>> }

// An outcome, and where its turns are in the timetable, which may since have delayed them.
data Served { outcome: Outcome, positions: List<Size> }

fn Served.turns(self, day: Timetable) -> List<Turn> {
  claim result.size == @positions.size
    and every at, position in @positions { day.turns.get(position) == result[at] }

  @positions.map(at => day.turns[at])
}

spec fn Served.is_in(self, turns: [Turn]) -> Bool {
  @positions.size == @outcome.turns.size and every at, position in @positions {
    position < turns.size and waters_alike(@outcome.turns[at], turns[position])
  }
}

spec fn all_positions(served: [Served]) -> [Size] { served.flat_map(each => each.positions) }

// Whether each of the turns belongs to exactly one outcome, or is held for one that's to come.
spec fn accounts_for(served: [Served], carried: Carryover, turns: [Turn]) -> Bool {
  (every each in served { each.is_in(turns) }) and every at: Size {
    all_positions(served).count_of(at) + carried.holders(at) == added_at([], turns, at)
  }
}

// `kept` has the positions of the turns that the request has already.
fn serve(
  edit day: Timetable,
  edit leeway: Leeway,
  carried: Carryover,
  request: Request,
  kept: [Size],
  demand: Demand,
) -> Served {
  claim result.outcome.request == request and has_own_clues(day.network.pipes, result.outcome)
  claim keeps_watering(old day.turns, day.turns) and result.is_in(day.turns)
  claim every at: Size {
    result.positions.count_of(at) == kept.count_of(at) + added_at(old day.turns, day.turns, at)
  }

  claim day.network == old day.network and day.start == old day.start

  first = day.turns.size
  own = kept.map(at => day.turns[at])
  if not own.all(turn => request.need.allows(turn)) {
    panic("a kept turn doesn't suit its request")
  }

  turns = placement.place(edit day, edit leeway, request.need.beyond(own), own, demand)
  added: List<Size> = List.filled_by(turns.size, at => first + at)
  proof counts_up(added, first)
  positions = kept + added
  booked = positions.map(at => day.turns[at])
  clues = bottleneck.when_served(day, request.need, booked, carried)
  Served { outcome: Outcome(request, booked, clues), positions }
}

// The watering of a request that's short had to stop at `from`. Its hours end, or its next turn
// starts, at `until`.
data Stop { rank: Size, from: Minute, until: Minute }

fn stops_in(outcome: Outcome, rank: Size, start: Start) -> List<Stop> {
  if outcome.unmet == 0 { return [] }
  need = outcome.request.need
  var ends = outcome.turns.map(turn => turn.ends).sorted()
  if need.from == start.minute
      and start.kept.any(turn => turn.pipe == need.pipe and turn.ends == start.minute) {
    ends.insert(0, need.from)
  }

  ends
    .map(from => {
      next = outcome.turns.filter(turn => turn.starts >= from).map(turn => turn.starts).min()
      Stop { rank, from, until: next else need.until }
    })
    .filter(stop => stop.from < stop.until)
}

// Returns whether there was room for any more water.
fn Served.run_on(
  edit self,
  edit day: Timetable,
  edit leeway: Leeway,
  edit stop: Stop,
  carried: Carryover,
  behind: [Served],
) -> Bool {
  require @outcome.request.need.from <= stop.from and stop.until <= @outcome.request.need.until
  proved require @is_in(day.turns) and has_own_clues(day.network.pipes, @outcome)
  claim @is_in(day.turns) and has_own_clues(day.network.pipes, @outcome)
  claim @outcome.request == old @outcome.request
  claim loses_no_water(old @outcome, @outcome) and keeps_watering(old day.turns, day.turns)
  claim result or (self == old self and day.turns == old day.turns)
  claim if result {
    @positions == old @positions + [(old day.turns).size]
      and day.turns.size == (old day.turns).size + 1
      and only_delayed(old day.turns, day.turns[..day.turns.size - 1])
  }

  claim day.network == old day.network and day.start == old day.start

  rest = Need {
    ..@outcome.request.need,
    liters: @outcome.unmet,
    from: stop.from,
    until: stop.until,
  }

  turn = placement.run_on(edit day, edit leeway, rest) else return false
  @positions.push(day.turns.size - 1)
  others = behind.flat_map(each => each.turns(day)) + carried.helpers(day)
  clues = @outcome.clues.after_running_on(day, @outcome.request.need, @turns(day), others)
  outcome = Outcome(@outcome.request, @turns(day), clues)
  proof no_fewer_liters(@outcome.turns, outcome.turns)
  @outcome = outcome
  stop.from = turn.ends
  true
}

// A request's watering can free minutes in which one ahead of it had to stop. That one comes
// first, so it runs on into them before anyone else is served.
fn offer_freed_minutes(
  edit day: Timetable,
  edit leeway: Leeway,
  edit served: List<Served>,
  edit stops: List<Stop>,
  carried: Carryover,
) {
  proved require accounts_for(served, carried, day.turns)
  proved require every each in served { has_own_clues(day.network.pipes, each.outcome) }
  claim accounts_for(served, carried, day.turns)
  claim served.size == (old served).size and every rank, each in served {
    each.outcome.request == old served[rank].outcome.request
      and has_own_clues(day.network.pipes, each.outcome)
  }

  claim every rank, each in served { loses_no_water(old served[rank].outcome, each.outcome) }
  claim keeps_watering(old day.turns, day.turns)
  claim day.network == old day.network and day.start == old day.start

  if stops.is_empty() { return }
  var freed = leeway.newly_freed(day), at = 0
  while at < stops.size and not freed.is_empty() {
    invariant every rank, each in served { loses_no_water(old served[rank].outcome, each.outcome) }

    spec served_before = served
    spec turns_before = day.turns
    edit stop = stops[at]
    rank = stop.rank
    if freed.has(stop.from)
        and served[rank].run_on(edit day, edit leeway, edit stop, carried, served[rank + 1..]) {
      proof one_more_turn(served_before, served, carried, rank, turns_before, day.turns)
      freed.add_all(leeway.newly_freed(day))
      at = 0  // Its watering may have freed more, for those ahead of it.
    } else {
      at += 1
    }
  }
}

pub spec fn is_plan_for(
  pipes: [Pipe],
  start: Start,
  requests: [Request],
  outcomes: [Outcome],
) -> Bool {
  outcomes.map(outcome => outcome.request) == requests
    and (every outcome in outcomes { has_own_clues(pipes, outcome) })
    and is_safe(pipes, start, all_turns(outcomes))
}

pub fn serve_all(
  network: Network,
  start: Start,
  requests: [Request],
  earlier: Earlier,
  manner: Manner,
) -> Draft {
  require earlier.turns.size == requests.size
  claim is_plan_for(network.pipes, start, requests, result.outcomes)
  claim result.promised.size == requests.size
    and every rank, outcome in result.outcomes { loses_no_water(result.promised[rank], outcome) }

  var day = Timetable(network, start), leeway = Leeway()
  var served = List<Served>(), stops = List<Stop>(), demand = Demand()
  var carried = Carryover(edit day, edit leeway, earlier)
  if manner is :considerate {
    for rank, request in requests {
      for need in earlier.wants(rank, request.need) { demand.add(day, need) }
    }
  }

  spec var promised: [Outcome] = []
  for rank, request in requests {
    invariant accounts_for(served, carried, day.turns)
      and day.network == network
      and day.start == start
    invariant served.size == rank and every at, each in served {
      each.outcome.request == requests[at] and has_own_clues(network.pipes, each.outcome)
    }

    invariant promised.size == rank
      and every at, each in served { loses_no_water(promised[at], each.outcome) }

    if manner is :considerate {
      for need in earlier.wants(rank, request.need) { demand.remove(day, need) }
    }

    spec served_before = served
    spec carried_before = carried
    spec turns_before = day.turns
    kept = carried.hand_over(edit day, edit leeway, rank, request.need)
    served.push(serve(edit day, edit leeway, carried, request, kept, demand))
    proof one_more_request(
      served_before,
      served[rank],
      carried_before,
      carried,
      turns_before,
      day.turns,
    )
    spec promised = promised + [served[rank].outcome]
    stops.extend(stops_in(served[rank].outcome, rank, start))
    offer_freed_minutes(edit day, edit leeway, edit served, edit stops, carried)
  }

  outcomes = served.map(each => Outcome { ..each.outcome, turns: each.turns(day) })
  proof same_turns(served, carried, outcomes, day.turns)
  proof safe_in_any_order(network.pipes, start, day.turns, all_turns(outcomes))
  Draft { outcomes, has_delays: leeway.has_delayed, promised: proof_only(promised) }
}

// ## Comparing drafts

// Making way for one request can put a turn in the way of a more urgent one. So the first request
// that two plans treat differently decides between them. If there's none, a plan that delays no
// turn is better.
pub fn Draft.drawbacks(self) -> (List<Liters>, Bool) { (@unmet(), @has_delays) }

pub fn Draft.unmet(self) -> List<Liters> { @outcomes.map(outcome => outcome.unmet) }

pub fn Draft.meets_all(self) -> Bool { @outcomes.all(outcome => outcome.unmet == 0) }

// ## Finishing a draft

// Whether these are the same turns, apart from their liters.
pub spec fn are_timed_alike(before: [Turn], after: [Turn]) -> Bool {
  after.size == before.size and every at, turn in after {
    turn.pipe == before[at].pipe
      and turn.flow == before[at].flow
      and turn.opens == before[at].opens
      and turn.starts == before[at].starts
      and turn.ends == before[at].ends
  }
}

// A request that has lost one turn may have kept another, which didn't need all of its last minute.
pub fn Outcome.topped_up(self) -> Outcome {
  claim result.request == @request and result.clues == @clues
  claim are_timed_alike(@turns, result.turns)

  var turns = List<Turn>(), unmet = @unmet
  for done, turn in @turns {
    invariant turns.sum(each => each.liters) + unmet
      == @turns[..done].sum(each => each.liters) + @unmet

    extra = min(unmet, (turn.ends - turn.starts) * turn.flow - turn.liters)
    turns.push(Turn { ..turn, liters: turn.liters + extra })
    unmet -= extra
  }

  Outcome { request: @request, turns, unmet, clues: @clues }
}

// The turns ahead of a request may have opened later or run on since it was served, so this looks
// at them again.
pub fn with_final_clues(network: Network, start: Start, outcomes: [Outcome]) -> List<Outcome> {
  proved require every outcome in outcomes { has_own_clues(network.pipes, outcome) }
  claim every outcome in result { has_own_clues(network.pipes, outcome) }
  claim result.map(outcome => outcome.request) == outcomes.map(outcome => outcome.request)
  claim all_turns(result) == all_turns(outcomes)

  if outcomes.all(outcome => outcome.unmet == 0) { return outcomes }
  var ahead = Loads.for_whole_day(network), finished = List<Outcome>()
  for done, outcome in outcomes {
    invariant all_turns(finished) == all_turns(outcomes[..done])

    var clues = outcome.clues
    if bottleneck.is_held_up(outcome.request.need, outcome.unmet) {
      clues = clues.once_finished(network, start, outcome.request.need, ahead)
    }

    finished.push(Outcome { ..outcome, clues })
    ahead.add(network, outcome.turns)
  }

  finished
}
