import ./draft { serve_all }
import ./forks {
  booking, fork, hour, in_order, north, plan_with, south, times, trunk, turn, unmet_by_id, wanting,
}
import ./placement { Need }
import ./model/draws { day_minutes, draw, draw_network, draw_relay, draw_requests }
import ./model/water { expect_safe_to_run, start_at }
import ./model/fresh_plan { expect_all_that_is_left, expect_none_cut_short }

// ## Choosing among drafts

expect plan(Network(), []).is_empty()

test "a request with hours to spare makes way for one with none" {
  for (minutes, from_hour) in [(60, 6), (30, 6), (60, 7)] {
    narrow = wanting(2, south, minutes, from_hour, from_hour + 1)
    expect unmet_by_id(plan(fork(), [wanting(1, north, 60, 6, 12), narrow])) == [(1, 0), (2, 0)]
  }
}

test "a request with hours to spare doesn't make way at the cost of a request that ranks higher" {
  // The third wants more of its hour than the second does, so the first would rather take the
  // second's.
  requests = [
    wanting(1, north, 165, 6, 10),
    wanting(2, south, 20, 9, 10),
    wanting(3, south, 60, 6, 7),
  ]
  expect unmet_by_id(
    serve_all(fork(), Start {}, requests, Earlier.nothing(3), :considerate).outcomes
  )[1].1 > 0
  expect unmet_by_id(plan(fork(), requests)) == [(1, 0), (2, 0), (3, 3_600)]
}

test "no turn is delayed on a day when everyone can be met without that" {
  requests = [wanting(1, north, 60, 7, 12), wanting(2, north, 60, 6, 7)]
  eager = serve_all(fork(), Start {}, requests, Earlier.nothing(2), :eager)
  expect eager.has_delays and unmet_by_id(eager.outcomes) == [(1, 0), (2, 0)]
  expect plan(fork(), requests).map(times) == [[(420, 435, 495)], [(345, 360, 420)]]
}

// ## Carrying on the last plan

test "late requests make way for each other in the room that's left, and move no planned turn" {
  late = [wanting(1, north, 60, 6, 12), wanting(2, north, 60, 7, 8)]
  expect plan_with([wanting(3, north, 60, 6, 12)], late).map(times)
    == [[(480, 495, 555)], [(420, 420, 480)], [(345, 360, 420)]]
}

test "a late request isn't held back by the turn that would have filled its pipes" {
  outcomes = plan_with([wanting(2, north, 30, 6, 7)], [wanting(1, north, 60, 6, 7)])
  expect outcomes.map(times) == [[(345, 360, 420)], []]
}

test "a turn that has to move goes where it moves no other" {
  requests = [
    wanting(1, north, 60, 6, 7),
    wanting(2, north, 60, 6, 12),
    wanting(3, north, 60, 6, 12),
  ]
  last = [booking(2, turn(north, 60, 345, 360, 420)), booking(3, turn(north, 60, 420, 420, 480))]
  expect plan(fork(), requests, remaining: last).map(times)
    == [[(345, 360, 420)], [(480, 495, 555)], [(420, 420, 480)]]
}

test "a request that loses one turn gets the whole last minute of another" {
  requests = [wanting(1, north, 60, 7, 8), wanting(2, north, 119, 6, 8)]
  last = [turn(north, 60, 345, 360, 420), turn(north, 60, 420, 420, 480)].map(
    whole => booking(2, Turn { ..whole, liters: 3_570 })
  )
  expect unmet_by_id(carry_on(fork(), Start {}, requests, last).outcomes) == [(1, 0), (2, 3_540)]
}

test "a turn that stays for the sake of a request ahead is named, if it's all that's in the way" {
  requests = [wanting(1, north, 60, 7, 8), wanting(2, south, 60, 6, 7), wanting(3, north, 60, 6, 7)]
  last = [booking(1, turn(north, 60, 420, 420, 480)), booking(3, turn(north, 60, 345, 360, 420))]
  carried = carry_on(fork(), Start {}, requests, last).outcomes
  expect unmet_by_id(carried) == [(1, 0), (2, 3_600), (3, 0)]
  expect carried[1].limit() == :capacity(trunk)

  // Here the first has time to fill its own pipes, so a fresh plan is better.
  expect unmet_by_id(plan(fork(), requests, remaining: last)) == [(1, 0), (2, 300), (3, 3_600)]
}

// A last plan that meets some of the needs at once. Each has its id, and when it opens.
fn opening_at(needs: [Need], openings: [(Int, Int)]) -> List<Booking> {
  openings.map(((id, opens)) => {
    Need { pipe, flow, liters, from, .. } = needs[id]
    booking(id, turn(pipe, flow, opens, from, from + liters / flow))
  })
}

test "a tie between the turns that stay goes to the pipe that watering alone leaves no room in" {
  needs = [
    hour(north, 20, from: 420),
    hour(south, 30, from: 420),
    Need { pipe: north, flow: 45, liters: 450, from: 410, until: 420 },
    hour(north, 30),
  ]

  // The last stays for the first's sake, and the second's filling takes the rest of the trunk.
  carried =
    carry_on(fork(), Start {}, in_order(needs), opening_at(needs, [(0, 420), (1, 405), (3, 345)]))
  expect carried.outcomes[2].limit() == :capacity(north)
}

test "a request that runs on doesn't blame the turns that stay, if those ahead were in its way" {
  var tree = Network()
  _ = tree.add(Pipe { parent: none, limit: 6, fill_minutes: 3 })
  _ = tree.add(Pipe { parent: trunk, limit: 5, fill_minutes: 0 })
  end = tree.add(Pipe { parent: north, limit: 5, fill_minutes: 1 })
  needs = [
    Need { pipe: trunk, flow: 1, liters: 8, from: 20, until: 30 },
    Need { pipe: end, flow: 5, liters: 40, from: 10, until: 20 },
    Need { pipe: north, flow: 1, liters: 9, from: 10, until: 20 },
    Need { pipe: end, flow: 4, liters: 32, from: 10, until: 20 },
    Need { pipe: trunk, flow: 1, liters: 10, from: 10, until: 20 },
  ]

  // The second is new. The last stays for the first's sake, and the fourth lets the third run on.
  last = opening_at(needs, [(0, 20), (2, 7), (3, 6), (4, 7)])
  third = plan(tree, in_order(needs), remaining: last)[2]
  expect times(third) == [(7, 10, 11), (11, 11, 12)] and third.limit() == :capacity(north)
}

// ## Drawn days

test "no turn in a plan stops while there's room for it but for needless filling" (_seed: u64) {
  var tree = Network()
  _ = tree.add(Pipe { parent: none, limit: draw(8, 12), fill_minutes: draw(0, 4) })
  for at in 1..draw(3, 4) {
    _ = tree.add(Pipe { parent: draw(0, at / 2), limit: draw(5, 10), fill_minutes: draw(1, 4) })
  }

  outcomes = plan(tree, draw_relay(tree.pipes.size))
  expect_none_cut_short(tree.pipes, Start {}, outcomes)
  expect_all_that_is_left(tree.pipes, Start {}, outcomes)
  expect_safe_to_run(tree.pipes, outcomes.flat_map(outcome => copy outcome.turns))
}

test "a plan is safe to run, and gives each request all that those ahead of it leave" (_seed: u64) {
  tree = draw_network()
  outcomes = plan(tree, draw_requests(tree.pipes.size))
  expect_none_cut_short(tree.pipes, Start {}, outcomes)
  expect_all_that_is_left(tree.pipes, Start {}, outcomes)
  expect_safe_to_run(tree.pipes, outcomes.flat_map(outcome => copy outcome.turns))
}

test "a day that's planned afresh at any minute is safe, and gives each request all that's left" (
  _seed: u64,
) {
  (tree, minute) = (draw_network(), draw(0, day_minutes))
  earlier = plan(tree, draw_requests(tree.pipes.size))
  start = start_at(minute, earlier.flat_map(outcome => copy outcome.turns))

  var requests = draw_requests(tree.pipes.size)
  for edit request in requests { request.need = request.need.rest(0, minute) }
  outcomes = plan(tree, requests, start)
  expect_none_cut_short(tree.pipes, start, outcomes)
  expect_all_that_is_left(tree.pipes, start, outcomes)
  expect_safe_to_run(tree.pipes, start.kept + outcomes.flat_map(outcome => copy outcome.turns))
}
