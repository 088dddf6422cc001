import ./bottleneck { Limit }
import ./cutting
import ./draft { serve_all }
import ./forks { booking, fork, north, south, trunk, turn }
import ./network { Flow }
import ./placement { Need }
import ./ranking { Urgency }
import ./takeover
import ./timetable { Minute }
import ./model/draws { change_a_pipe, day_minutes, draw, draw_network, draw_relay, draw_requests }
import ./model/water { expect_safe_to_run, liters_by_minute, start_at }
import ./model/fresh_plan { expect_all_that_is_left, expect_none_cut_short }
import ./model/carried_plan {
  could_run, expect_no_worse, expect_none_held_back, expect_right_pipes, remaining_at,
}
import ./model/cuts { expect_refilled, without_last_liters }

// ## Examples

// Asks for the whole hour from 06:00, and for so much of the trunk that no two of these fit.
fn rival(id: Int, pipe: Size, urgency: Urgency, shortfall: Size) -> Request {
  need = Need { pipe, flow: 60, liters: 3_600, from: 360, until: 420 }
  Request { id, urgency, shortfall, need }
}

fn unmet_by_id(outcomes: [Outcome]) -> List<(Int, Int)> {
  outcomes.map(outcome => (outcome.request.id, Int(outcome.unmet)))
}

test "urgency comes before having been shorted" {
  outcomes = plan(fork(), [rival(1, north, :normal, 1_000_000), rival(2, south, :high, 0)])
  expect unmet_by_id(outcomes) == [(2, 0), (1, 3_600)]
}

test "at equal urgency, whoever was shorted more comes first" {
  outcomes = plan(fork(), [rival(1, north, :low, 10), rival(2, south, :low, 11)])
  expect unmet_by_id(outcomes) == [(2, 0), (1, 3_600)]
}

test "a tie goes to whoever asked first" {
  outcomes = plan(fork(), [rival(2, north, :normal, 0), rival(1, south, :normal, 0)])
  expect unmet_by_id(outcomes) == [(1, 0), (2, 3_600)]
}

expect plan(Network(), []).is_empty()

fn in_order(needs: [Need]) -> List<Request> {
  List.filled_by(needs.size, id => Request { id, urgency: :low, shortfall: 0, need: needs[id] })
}

// The limit on the last of these, when they're served in this order.
fn last_limit(needs: [Need]) -> Limit? { plan(fork(), in_order(needs))[needs.size - 1].limit() }

fn hour(pipe: Size, flow: Flow, from: Minute = 360) -> Need {
  Need { pipe, flow, liters: flow * 60, from, until: from + 60 }
}

test "the pipe that's named is the one that had no room" {
  expect last_limit([hour(north, 60), hour(south, 40)]) is none
  expect last_limit([hour(north, 60), hour(south, 41)]) == :capacity(trunk)
  expect last_limit([hour(north, 40), hour(north, 40)]) == :capacity(north)
  expect last_limit([hour(north, 61)]) == :capacity(north)
}

test "of two busy pipes, the one that's busy for longer is named, and then the upper one" {
  brief = Need { ..hour(south, 60), liters: 60 }
  expect last_limit([hour(north, 40), brief, hour(north, 40)]) == :capacity(north)
  expect last_limit([hour(north, 60), hour(north, 60)]) == :capacity(trunk)
}

test "a pipe is named if it's only busy while the plot's pipes should be filling" {
  expect last_limit([hour(north, 60, from: 300), hour(south, 60)]) == :capacity(trunk)
}

test "with no time to fill the pipes, the slowest is named" {
  expect last_limit([hour(north, 60, from: 0)]) == :filling(trunk)
}

test "no pipe is blamed for hours that are too short" {
  expect last_limit([Need { ..hour(north, 60), liters: 3_601 }]) == :hours
}

fn wanting(id: Int, pipe: Size, minutes: Int, from_hour: Int, until_hour: Int) -> Request {
  need = Need { pipe, flow: 60, liters: minutes * 60, from: from_hour * 60, until: until_hour * 60 }
  Request { id, urgency: :normal, shortfall: 0, need }
}

test "a request with hours to spare makes way for one with none" {
  for (minutes, from_hour) in [(60, 6), (30, 6), (60, 7)] {
    narrow = wanting(2, south, minutes, from_hour, from_hour + 1)
    expect unmet_by_id(plan(fork(), [wanting(1, north, 60, 6, 12), narrow])) == [(1, 0), (2, 0)]
  }
}

test "it doesn't make way at the cost of a request that ranks higher" {
  // The third wants more of its hour than the second does, so the first would rather take the
  // second's.
  requests = [
    wanting(1, north, 165, 6, 10),
    wanting(2, south, 20, 9, 10),
    wanting(3, south, 60, 6, 7),
  ]
  expect unmet_by_id(
    serve_all(fork(), Start {}, requests, Earlier.nothing(3), :considerate).outcomes
  )[1].1 > 0
  expect unmet_by_id(plan(fork(), requests)) == [(1, 0), (2, 0), (3, 3_600)]
}

// When each turn opens, starts and ends.
fn times(outcome: Outcome) -> List<(Int, Int, Int)> {
  outcome.turns.map(turn => (Int(turn.opens), Int(turn.starts), Int(turn.ends)))
}

test "no turn is delayed on a day when everyone can be met without that" {
  requests = [wanting(1, north, 60, 7, 12), wanting(2, north, 60, 6, 7)]
  eager = serve_all(fork(), Start {}, requests, Earlier.nothing(2), :eager)
  expect eager.has_delays and unmet_by_id(eager.outcomes) == [(1, 0), (2, 0)]
  expect plan(fork(), requests).map(times) == [[(420, 435, 495)], [(345, 360, 420)]]
}

test "a pipe isn't blamed for filling that has made way" {
  // North would have been filling for 15 minutes, and the trunk is busy for 10.
  brief = Need { ..hour(south, 60), liters: 600 }
  expect last_limit([hour(north, 40, from: 420), brief, hour(north, 60)]) == :capacity(trunk)
}

test "a turn that was cut short runs on if a later request frees the next minutes" {
  // The third keeps north full for the first, which the second alone couldn't.
  gentle = Request { ..wanting(3, north, 60, 6, 7), need: hour(north, 30) }
  requests = [
    wanting(1, north, 60, 7, 8),
    wanting(2, south, 60, 6, 7),
    gentle,
    wanting(4, south, 5, 6, 7),
  ]
  outcomes = plan(fork(), requests)
  expect unmet_by_id(outcomes) == [(1, 0), (2, 0), (3, 0), (4, 300)]
  expect times(outcomes[1]) == [(345, 360, 415), (415, 415, 420)]
}

test "so does one that was cut short just as the day was planned again" {
  gentle = Request { ..wanting(3, north, 60, 6, 7), need: hour(north, 30) }
  var requests = [wanting(1, north, 60, 7, 8), wanting(2, south, 60, 6, 7), gentle]
  for edit request in requests { request.need = request.need.rest(0, 415) }
  kept = [north, south].map(pipe => turn(pipe, 30, 345, 360, 415))

  outcomes = plan(fork(), requests, Start { minute: 415, kept })
  expect outcomes.map(times) == [[(420, 420, 480)], [(415, 415, 420)], [(415, 415, 420)]]
}

test "a pipe isn't blamed for room that only went to a request behind" {
  // South is in the third's way until 06:30. The fourth takes what that leaves of the trunk, and
  // lets the third run on.
  requests = [
    wanting(1, north, 60, 7, 8),
    Request { ..wanting(2, south, 30, 6, 7), need: hour(south, 10, from: 330) },
    wanting(3, south, 60, 6, 7),
    Request { ..wanting(4, north, 60, 6, 7), need: hour(north, 40) },
  ]
  expect plan(fork(), requests[..each(3, 4)])[2].limit() == :capacity(south)

  // Nor is it when the fourth's turn is kept for the sake of the first.
  expect plan_with(requests, [])[2].limit() == :capacity(south)
}

// Plans a day, and then again with some late requests.
fn plan_with(early: [Request], late: [Request]) -> List<Outcome> {
  first = takeover.plan(fork(), [], early, 0)
  takeover.plan(fork(), first.bookings, early + late, 0).outcomes
}

test "late requests make way for each other in the room that's left, and move no planned turn" {
  late = [wanting(1, north, 60, 6, 12), wanting(2, north, 60, 7, 8)]
  expect plan_with([wanting(3, north, 60, 6, 12)], late).map(times)
    == [[(480, 495, 555)], [(420, 420, 480)], [(345, 360, 420)]]
}

test "a late request isn't held back by the turn that would have filled its pipes" {
  outcomes = plan_with([wanting(2, north, 30, 6, 7)], [wanting(1, north, 60, 6, 7)])
  expect outcomes.map(times) == [[(345, 360, 420)], []]
}

test "a turn that has to move goes where it moves no other" {
  requests = [
    wanting(1, north, 60, 6, 7),
    wanting(2, north, 60, 6, 12),
    wanting(3, north, 60, 6, 12),
  ]
  last = [booking(2, turn(north, 60, 345, 360, 420)), booking(3, turn(north, 60, 420, 420, 480))]
  expect plan(fork(), requests, remaining: last).map(times)
    == [[(345, 360, 420)], [(480, 495, 555)], [(420, 420, 480)]]
}

test "a request that loses one turn gets the whole last minute of another" {
  requests = [wanting(1, north, 60, 7, 8), wanting(2, north, 119, 6, 8)]
  last = [turn(north, 60, 345, 360, 420), turn(north, 60, 420, 420, 480)].map(
    whole => booking(2, Turn { ..whole, liters: 3_570 })
  )
  expect unmet_by_id(carry_on(fork(), Start {}, requests, last).outcomes) == [(1, 0), (2, 3_540)]
}

test "a turn that stays for the sake of a request ahead is named, if it's all that's in the way" {
  requests = [wanting(1, north, 60, 7, 8), wanting(2, south, 60, 6, 7), wanting(3, north, 60, 6, 7)]
  last = [booking(1, turn(north, 60, 420, 420, 480)), booking(3, turn(north, 60, 345, 360, 420))]
  carried = carry_on(fork(), Start {}, requests, last).outcomes
  expect unmet_by_id(carried) == [(1, 0), (2, 3_600), (3, 0)]
  expect carried[1].limit() == :capacity(trunk)

  // Here the first has time to fill its own pipes, so a fresh plan is better.
  expect unmet_by_id(plan(fork(), requests, remaining: last)) == [(1, 0), (2, 300), (3, 3_600)]
}

// A last plan that meets some of the needs at once. Each has its id, and when it opens.
fn opening_at(needs: [Need], openings: [(Int, Int)]) -> List<Booking> {
  openings.map(((id, opens)) => {
    Need { pipe, flow, liters, from, .. } = needs[id]
    booking(id, turn(pipe, flow, opens, from, from + liters / flow))
  })
}

test "a tie between the turns that stay goes to the pipe that watering alone leaves no room in" {
  needs = [
    hour(north, 20, from: 420),
    hour(south, 30, from: 420),
    Need { pipe: north, flow: 45, liters: 450, from: 410, until: 420 },
    hour(north, 30),
  ]

  // The last stays for the first's sake, and the second's filling takes the rest of the trunk.
  carried =
    carry_on(fork(), Start {}, in_order(needs), opening_at(needs, [(0, 420), (1, 405), (3, 345)]))
  expect carried.outcomes[2].limit() == :capacity(north)
}

test "a request that runs on doesn't blame the turns that stay, if those ahead were in its way" {
  var tree = Network()
  _ = tree.add(Pipe { parent: none, limit: 6, fill_minutes: 3 })
  _ = tree.add(Pipe { parent: trunk, limit: 5, fill_minutes: 0 })
  end = tree.add(Pipe { parent: north, limit: 5, fill_minutes: 1 })
  needs = [
    Need { pipe: trunk, flow: 1, liters: 8, from: 20, until: 30 },
    Need { pipe: end, flow: 5, liters: 40, from: 10, until: 20 },
    Need { pipe: north, flow: 1, liters: 9, from: 10, until: 20 },
    Need { pipe: end, flow: 4, liters: 32, from: 10, until: 20 },
    Need { pipe: trunk, flow: 1, liters: 10, from: 10, until: 20 },
  ]

  // The second is new. The last stays for the first's sake, and the fourth lets the third run on.
  last = opening_at(needs, [(0, 20), (2, 7), (3, 6), (4, 7)])
  third = plan(tree, in_order(needs), remaining: last)[2]
  expect times(third) == [(7, 10, 11), (11, 11, 12)] and third.limit() == :capacity(north)
}

test "no turn in a plan stops while there's room for it but for needless filling" (_seed: u64) {
  var tree = Network()
  _ = tree.add(Pipe { parent: none, limit: draw(8, 12), fill_minutes: draw(0, 4) })
  for at in 1..draw(3, 4) {
    _ = tree.add(Pipe { parent: draw(0, at / 2), limit: draw(5, 10), fill_minutes: draw(1, 4) })
  }

  outcomes = plan(tree, draw_relay(tree.pipes.size))
  expect_none_cut_short(tree.pipes, Start {}, outcomes)
  expect_all_that_is_left(tree.pipes, Start {}, outcomes)
  expect_safe_to_run(tree.pipes, outcomes.flat_map(outcome => copy outcome.turns))
}

// North has to fill for the first request, which cuts short those on south until one of the last
// keeps it full. So they often run on, and are still short.
test "a request that runs on names the pipe that those ahead of it left no room in" (_seed: u64) {
  var tree = Network()
  _ = tree.add(Pipe { parent: none, limit: 10, fill_minutes: draw(0, 3) })
  for _ in [north, south] {
    _ = tree.add(Pipe { parent: trunk, limit: draw(6, 7), fill_minutes: draw(1, 3) })
  }

  var needs: List<Need> = [Need { pipe: north, flow: 6, liters: 60, from: 20, until: 30 }]
  for (pipe, flow, minutes) in [
    (draw(trunk, south), draw(1, 5), draw(1, 6)),
    (south, draw(1, 3), draw(1, 6)),
    (south, draw(5, 6), 10),
    (north, draw(1, 4), 10),
    (draw(trunk, south), draw(1, 5), draw(1, 10)),
  ] {
    needs.push(Need { pipe, flow, liters: flow * minutes, from: 10, until: 20 })
  }

  requests = in_order(needs)
  expect_all_that_is_left(tree.pipes, Start {}, plan(tree, requests))

  // When that plan is carried on, the turn that keeps north full stays for the first's sake.
  last = takeover.plan(tree, [], requests, 0).bookings
  expect_right_pipes(tree.pipes, Start {}, last, plan(tree, requests, remaining: last))
}

// The first request fills a slow trunk during the others' hours, and often makes way for one.
test "a request names a pipe that's in its way in the finished plan, if there is one" (_seed: u64) {
  var tree = Network()
  _ = tree.add(Pipe { parent: none, limit: draw(10, 15), fill_minutes: draw(3, 10) })
  for at in 1..draw(2, 4) {
    _ = tree.add(Pipe { parent: draw(0, at - 1), limit: draw(3, 6), fill_minutes: draw(0, 2) })
  }

  first = Need { pipe: trunk, flow: 8, liters: 80, from: 20, until: 30 }
  var requests = draw_relay(tree.pipes.size)
  requests.push(Request { id: requests.size, urgency: :high, shortfall: 1, need: first })
  day = takeover.plan(tree, [], requests, 0)
  expect_all_that_is_left(tree.pipes, Start {}, day.outcomes)
  again = plan(tree, requests, remaining: day.bookings)
  expect_right_pipes(tree.pipes, Start {}, day.bookings, again)
}

// This knows nothing of who's in the way, or for how long.
test "a plot that one of its pipes could never carry is told of such a pipe" (_seed: u64) {
  tree = draw_network()
  var requests = draw_requests(tree.pipes.size) + draw_relay(tree.pipes.size)
  for id, edit request in requests { request.id = id }
  for outcome in plan(tree, requests) {
    need = outcome.request.need
    narrow = tree.path(need.pipe).filter(pipe => tree.pipes[pipe].limit < need.flow)
    expect narrow.is_empty() or (outcome.limit() is some(:capacity(pipe)) and narrow.has(pipe))
  }
}

test "a plan is safe to run, and gives each request all that those ahead of it leave" (_seed: u64) {
  tree = draw_network()
  outcomes = plan(tree, draw_requests(tree.pipes.size))
  expect_none_cut_short(tree.pipes, Start {}, outcomes)
  expect_all_that_is_left(tree.pipes, Start {}, outcomes)
  expect_safe_to_run(tree.pipes, outcomes.flat_map(outcome => copy outcome.turns))
}

test "the same holds of a day that's planned afresh at any minute" (_seed: u64) {
  (tree, minute) = (draw_network(), draw(0, day_minutes))
  earlier = plan(tree, draw_requests(tree.pipes.size))
  start = start_at(minute, earlier.flat_map(outcome => copy outcome.turns))

  var requests = draw_requests(tree.pipes.size)
  for edit request in requests { request.need = request.need.rest(0, minute) }
  outcomes = plan(tree, requests, start)
  expect_none_cut_short(tree.pipes, start, outcomes)
  expect_all_that_is_left(tree.pipes, start, outcomes)
  expect_safe_to_run(tree.pipes, start.kept + outcomes.flat_map(outcome => copy outcome.turns))
}

test "and of one that's taken over again and again, as requests come and go" (_seed: u64) {
  tree = draw_network()
  requests = draw_requests(tree.pipes.size)
  var booked = List<Booking>(), minute = 0
  while minute <= day_minutes {
    begun = booked.filter(each => each.turn.starts < minute)
    wanted =
      requests.filter(request => begun.any(each => each.request_id == request.id) or draw(0, 3) > 0)

    day = takeover.plan(tree, booked, wanted, minute)
    start = start_at(minute, booked.map(each => each.turn))
    expect_none_cut_short(tree.pipes, start, day.outcomes)
    expect_no_worse(tree, start, booked, day)
    expect_none_held_back(tree.pipes, start, booked, day.outcomes)
    expect_right_pipes(tree.pipes, start, booked, day.outcomes)
    afresh = plan(tree, day.outcomes.map(outcome => outcome.request), start)
    expect_all_that_is_left(tree.pipes, start, afresh)
    expect_safe_to_run(tree.pipes, day.bookings.map(each => each.turn))

    booked = day.bookings
    minute += draw(1, 10)
  }
}

// This doesn't look at how a plan takes over, so it can't share a mistake with that.
test "planning again takes no water from the first request, once its pipes are open" (_seed: u64) {
  tree = draw_network()
  requests = draw_requests(tree.pipes.size)
  var day = takeover.plan(tree, [], requests, 0)
  for minute in 1..day_minutes {
    (id, unmet) = (day.outcomes[0].request.id, day.outcomes[0].unmet)
    own = day.bookings.filter(each => each.request_id == id)
    if not own.any(each => each.turn.opens < minute < each.turn.ends) { continue }

    day = takeover.plan(tree, day.bookings, requests, minute)
    expect day.outcomes[0].unmet <= unmet
  }
}

test "a new plan only takes water or moves it for a better one, and is no worse than afresh" (
  _seed: u64,
) {
  var tree = draw_network(), booked = List<Booking>(), minute = 0
  var to_come = draw_requests(tree.pipes.size) + draw_relay(tree.pipes.size)
  for id, edit request in to_come { request.id = id }
  var requests = to_come.split_off(to_come.size / 2), slowed: Size? = none
  while minute <= day_minutes and not requests.is_empty() {
    day = takeover.plan(tree, booked, requests, minute, slowed)
    start = start_at(minute, booked.map(each => each.turn))
    expect_no_worse(tree, start, booked, day, slowed.take())
    expect_none_held_back(tree.pipes, start, booked, day.outcomes)
    expect_right_pipes(tree.pipes, start, booked, day.outcomes)
    expect_none_cut_short(tree.pipes, start, day.outcomes)

    booked = day.bookings
    minute += draw(0, 3)
    at = draw(0, requests.size - 1)
    match draw(0, 7) {
      0 => {}
      1 => slowed = change_a_pipe(edit tree)
      2 => requests[at].need.flow = draw(1, 5)
      3 => requests[at].shortfall = draw(0, 2)
      4 => if liters_by_minute(booked, requests[at].id).first_items(minute).sum() == 0 {
        _ = requests.remove(at)
      }
      else => requests.append(to_come.split_off(max(to_come.size - draw(1, 2), 0)))
    }
  }
}

test "asking for less moves only the filling that it must, and is refused only if none fits" (
  _seed: u64,
) {
  tree = draw_network()
  var requests = draw_requests(tree.pipes.size) + draw_relay(tree.pipes.size)
  for id, edit request in requests { request.id = id }
  var booked = takeover.plan(tree, [], requests, 0).bookings
  for minute in 0..day_minutes {
    booked.sort_by(each => each.turn.starts)
    id = draw(0, requests.size - 1)
    had = liters_by_minute(booked, id)
    if had.sum() < 2 or had[..minute].sum() > 0 { continue }

    liters = draw(1, had.sum() - 1)
    after = cutting.cut(tree, booked, id, liters, minute)
    expect_refilled(tree.pipes, minute, without_last_liters(booked, id, had.sum() - liters), after)
    booked = after else continue
    requests[id].need.liters = liters

    // If the next plan couldn't carry these turns on, it might take anyone's water.
    start = start_at(minute, booked.map(each => each.turn))
    expect could_run(tree.pipes, start, remaining_at(minute, booked, requests), requests)
    if draw(0, 2) > 0 { continue }
    day = takeover.plan(tree, booked, requests, minute)
    expect_no_worse(tree, start, booked, day)
    booked = day.bookings
  }
}

// Slow pipes and short turns, so that many count on others, and many open sooner than they need to.
test "the same holds whoever asks for less, on a day that is mostly filling" (_seed: u64) {
  var tree = Network()
  _ = tree.add(Pipe { parent: none, limit: draw(8, 12), fill_minutes: draw(3, 8) })
  for _ in 0..3 {
    _ = tree.add(Pipe { parent: trunk, limit: draw(5, 6), fill_minutes: draw(2, 6) })
  }

  requests = List.filled_by(20, id => {
    (from, flow) = (draw(14, 25), draw(1, 5))
    need = Need { pipe: draw(0, 3), flow, liters: draw(2, 5) * flow, from, until: from + 5 }
    Request { id, urgency: :normal, shortfall: 0, need }
  })

  booked = takeover.plan(tree, [], requests, 0).bookings.sorted_by(each => each.turn.starts)
  for id, own in booked.group_by(each => each.request_id) {
    minute = draw(0, own[0].turn.starts)
    wanted = without_last_liters(booked, id, liters_by_minute(booked, id).sum() - 1)
    expect_refilled(tree.pipes, minute, wanted, cutting.cut(tree, booked, id, 1, minute))
  }
}
