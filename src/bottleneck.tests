import ./forks { fork, hour, in_order, north, plan_with, south, trunk, wanting }
import ./planner
import ./ranking { Request }
import ./takeover
import ./model/draws { draw, draw_network, draw_relay, draw_requests }
import ./model/fresh_plan { expect_all_that_is_left }
import ./model/carried_plan { expect_right_pipes }

// ## Examples

// An hour in which a plot could get 3,600 liters.
const whole_hour = Need { pipe: 3, flow: 60, liters: 3_600, from: 360, until: 420 }

test "the finished plan is the best clue, then the draft, then the helpers, and then filling" {
  var clues = Clues { in_finished_plan: 0, in_draft: 1, with_helpers: 2, slowest_to_fill: 3 }
  expect limit(whole_hour, 0, clues) is none
  expect limit(Need { ..whole_hour, liters: 3_660 }, 60, clues) == :hours
  expect limit(whole_hour, 60, clues) == :capacity(0)
  clues.in_finished_plan = none
  expect limit(whole_hour, 60, clues) == :capacity(1)
  clues.in_draft = none
  expect limit(whole_hour, 60, clues) == :capacity(2)
  clues.with_helpers = none
  expect limit(whole_hour, 60, clues) == :filling(3)
}

// The limit on the last of these, when they're served in this order.
fn last_limit(needs: [Need]) -> Limit? {
  planner.plan(fork(), in_order(needs))[needs.size - 1].limit()
}

test "the pipe that's named is the one that had no room" {
  expect last_limit([hour(north, 60), hour(south, 40)]) is none
  expect last_limit([hour(north, 60), hour(south, 41)]) == :capacity(trunk)
  expect last_limit([hour(north, 40), hour(north, 40)]) == :capacity(north)
  expect last_limit([hour(north, 61)]) == :capacity(north)
}

test "of two busy pipes, the one that's busy for longer is named, and then the upper one" {
  brief = Need { ..hour(south, 60), liters: 60 }
  expect last_limit([hour(north, 40), brief, hour(north, 40)]) == :capacity(north)
  expect last_limit([hour(north, 60), hour(north, 60)]) == :capacity(trunk)
}

test "a pipe is named if it's only busy while the plot's pipes should be filling" {
  expect last_limit([hour(north, 60, from: 300), hour(south, 60)]) == :capacity(trunk)
}

test "with no time to fill the pipes, the slowest is named" {
  expect last_limit([hour(north, 60, from: 0)]) == :filling(trunk)
}

test "no pipe is blamed for hours that are too short" {
  expect last_limit([Need { ..hour(north, 60), liters: 3_601 }]) == :hours
}

test "a pipe isn't blamed for filling that has made way" {
  // North would have been filling for 15 minutes, and the trunk is busy for 10.
  brief = Need { ..hour(south, 60), liters: 600 }
  expect last_limit([hour(north, 40, from: 420), brief, hour(north, 60)]) == :capacity(trunk)
}

test "a pipe isn't blamed for room that only went to a request behind" {
  // South is in the third's way until 06:30. The fourth takes what that leaves of the trunk, and
  // lets the third run on.
  requests = [
    wanting(1, north, 60, 7, 8),
    Request { ..wanting(2, south, 30, 6, 7), need: hour(south, 10, from: 330) },
    wanting(3, south, 60, 6, 7),
    Request { ..wanting(4, north, 60, 6, 7), need: hour(north, 40) },
  ]
  expect planner.plan(fork(), requests[..each(3, 4)])[2].limit() == :capacity(south)

  // Nor is it when the fourth's turn is kept for the sake of the first.
  expect plan_with(requests, [])[2].limit() == :capacity(south)
}

// ## Drawn days

// North has to fill for the first request, which cuts short those on south until one of the last
// keeps it full. So they often run on, and are still short.
test "a request that runs on names the pipe that those ahead of it left no room in" (_seed: u64) {
  var tree = Network()
  _ = tree.add(Pipe { parent: none, limit: 10, fill_minutes: draw(0, 3) })
  for _ in [north, south] {
    _ = tree.add(Pipe { parent: trunk, limit: draw(6, 7), fill_minutes: draw(1, 3) })
  }

  var needs: List<Need> = [Need { pipe: north, flow: 6, liters: 60, from: 20, until: 30 }]
  for (pipe, flow, minutes) in [
    (draw(trunk, south), draw(1, 5), draw(1, 6)),
    (south, draw(1, 3), draw(1, 6)),
    (south, draw(5, 6), 10),
    (north, draw(1, 4), 10),
    (draw(trunk, south), draw(1, 5), draw(1, 10)),
  ] {
    needs.push(Need { pipe, flow, liters: flow * minutes, from: 10, until: 20 })
  }

  requests = in_order(needs)
  expect_all_that_is_left(tree.pipes, Start {}, planner.plan(tree, requests))

  // When that plan is carried on, the turn that keeps north full stays for the first's sake.
  last = takeover.plan(tree, [], requests, 0).bookings
  expect_right_pipes(tree.pipes, Start {}, last, planner.plan(tree, requests, remaining: last))
}

// The first request fills a slow trunk during the others' hours, and often makes way for one.
test "a request names a pipe that's in its way in the finished plan, if there is one" (_seed: u64) {
  var tree = Network()
  _ = tree.add(Pipe { parent: none, limit: draw(10, 15), fill_minutes: draw(3, 10) })
  for at in 1..draw(2, 4) {
    _ = tree.add(Pipe { parent: draw(0, at - 1), limit: draw(3, 6), fill_minutes: draw(0, 2) })
  }

  first = Need { pipe: trunk, flow: 8, liters: 80, from: 20, until: 30 }
  var requests = draw_relay(tree.pipes.size)
  requests.push(Request { id: requests.size, urgency: :high, shortfall: 1, need: first })
  day = takeover.plan(tree, [], requests, 0)
  expect_all_that_is_left(tree.pipes, Start {}, day.outcomes)
  again = planner.plan(tree, requests, remaining: day.bookings)
  expect_right_pipes(tree.pipes, Start {}, day.bookings, again)
}

// This knows nothing of who's in the way, or for how long.
test "a plot that one of its pipes could never carry is told of such a pipe" (_seed: u64) {
  tree = draw_network()
  var requests = draw_requests(tree.pipes.size) + draw_relay(tree.pipes.size)
  for id, edit request in requests { request.id = id }
  for outcome in planner.plan(tree, requests) {
    need = outcome.request.need
    narrow = tree.path(need.pipe).filter(pipe => tree.pipes[pipe].limit < need.flow)
    expect narrow.is_empty() or (outcome.limit() is some(:capacity(pipe)) and narrow.has(pipe))
  }
}
