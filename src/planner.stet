// Plans a day, by making several drafts and choosing the best. If the day has a plan already,
// that's the one to beat.
part proofs/planner

import ./bookings { Booking }
import ./carryover { Earlier }
import ./draft { Draft, Outcome, all_turns, are_timed_alike, blames_own_pipe, is_plan_for, is_safe }
import ./network { Network, Pipe }
import ./ranking { Request, outranks }
import ./timetable { Start, Turn, flow_through, is_full }

// Keeps all of the earlier turns, and shares out the room that they leave.
fn share_room(network: Network, start: Start, requests: [Request], earlier: Earlier) -> Draft {
  claim is_plan_for(network.pipes, start, requests, result.outcomes)

  eager = draft.serve_all(network, start, requests, earlier, :eager)
  if eager.meets_all() and not eager.has_delays { return eager }

  considerate = draft.serve_all(network, start, requests, earlier, :considerate)
  if considerate.drawbacks() < eager.drawbacks() { considerate } else { eager }
}

fn plan_afresh(network: Network, start: Start, requests: [Request]) -> Draft {
  share_room(network, start, requests, Earlier.nothing(requests.size))
}

// Requests that are new or short first get the room that the last plan leaves. Any that are still
// short then take water from those behind them. No turn moves until one of them has gained.
fn carry_on(network: Network, start: Start, requests: [Request], remaining: [Booking]) -> Draft {
  claim is_plan_for(network.pipes, start, requests, result.outcomes)

  by_id = remaining.group_by(each => each.request_id)
  last = requests.map(request => (by_id.get(request.id) else []).map(each => each.turn))
  filled = share_room(network, start, requests, Earlier { turns: last, terms: :firm })
  if filled.meets_all() { return filled }

  earlier = Earlier { turns: filled.outcomes.map(outcome => outcome.turns), terms: :yielding }
  yielded = draft.serve_all(network, start, requests, earlier, :considerate)
  outcomes = yielded.outcomes.map(outcome => outcome.topped_up())
  proof same_timings(yielded.outcomes, outcomes)
  proof safe_with_any_liters(network.pipes, start, all_turns(yielded.outcomes), all_turns(outcomes))
  Draft { ..yielded, outcomes }
}

// The last plan's remaining turns only change for a better plan.
fn best_draft(network: Network, start: Start, requests: [Request], remaining: [Booking]) -> Draft {
  claim is_plan_for(network.pipes, start, requests, result.outcomes)

  if remaining.is_empty() { return plan_afresh(network, start, requests) }

  carried = carry_on(network, start, requests, remaining)
  if carried.meets_all() { return carried }

  afresh = plan_afresh(network, start, requests)
  if afresh.unmet() < carried.unmet() { afresh } else { carried }
}

// Returns an outcome for each request, in the order that they were served. `remaining` has what's
// left of the last plan's turns, if they can still run.
pub fn plan(
  network: Network,
  requests: [Request],
  start: Start = Start {},
  remaining: [Booking] = [],
) -> List<Outcome> {
  claim is_safe(network.pipes, start, all_turns(result))
  claim is_permutation(result.map(outcome => outcome.request), requests)
  claim every later in 0..result.size {
    every earlier in 0..later { not outranks(result[later].request, result[earlier].request) }
  }

  claim every outcome in result { blames_own_pipe(network.pipes, outcome) }

  best = best_draft(network, start, ranking.by_priority(requests), remaining)
  draft.with_final_clues(network, start, best.outcomes)
}
