import ./model/draws { change_a_pipe, day_minutes, draw, draw_network, draw_relay, draw_requests }
import ./model/water { expect_safe_to_run, liters_by_minute, start_at }
import ./model/fresh_plan { expect_all_that_is_left, expect_none_cut_short }
import ./model/carried_plan { expect_no_worse, expect_none_held_back, expect_right_pipes }

test "a day that's taken over again and again, as requests come and go, stays safe and fair" (
  _seed: u64,
) {
  tree = draw_network()
  requests = draw_requests(tree.pipes.size)
  var booked = List<Booking>(), minute = 0
  while minute <= day_minutes {
    begun = booked.filter(each => each.turn.starts < minute)
    wanted =
      requests.filter(request => begun.any(each => each.request_id == request.id) or draw(0, 3) > 0)

    day = plan(tree, booked, wanted, minute)
    start = start_at(minute, booked.map(each => each.turn))
    expect_none_cut_short(tree.pipes, start, day.outcomes)
    expect_no_worse(tree, start, booked, day)
    expect_none_held_back(tree.pipes, start, booked, day.outcomes)
    expect_right_pipes(tree.pipes, start, booked, day.outcomes)
    afresh = planner.plan(tree, day.outcomes.map(outcome => outcome.request), start)
    expect_all_that_is_left(tree.pipes, start, afresh)
    expect_safe_to_run(tree.pipes, day.bookings.map(each => each.turn))

    booked = day.bookings
    minute += draw(1, 10)
  }
}

// This doesn't look at how a plan takes over, so it can't share a mistake with that.
test "planning again takes no water from the first request, once its pipes are open" (_seed: u64) {
  tree = draw_network()
  requests = draw_requests(tree.pipes.size)
  var day = plan(tree, [], requests, 0)
  for minute in 1..day_minutes {
    (id, unmet) = (day.outcomes[0].request.id, day.outcomes[0].unmet)
    own = day.bookings.filter(each => each.request_id == id)
    if not own.any(each => each.turn.opens < minute < each.turn.ends) { continue }

    day = plan(tree, day.bookings, requests, minute)
    expect day.outcomes[0].unmet <= unmet
  }
}

test "a new plan only takes water or moves it for a better one, and is no worse than afresh" (
  _seed: u64,
) {
  var tree = draw_network(), booked = List<Booking>(), minute = 0
  var to_come = draw_requests(tree.pipes.size) + draw_relay(tree.pipes.size)
  for id, edit request in to_come { request.id = id }
  var requests = to_come.split_off(to_come.size / 2), slowed: Size? = none
  while minute <= day_minutes and not requests.is_empty() {
    day = plan(tree, booked, requests, minute, slowed)
    start = start_at(minute, booked.map(each => each.turn))
    expect_no_worse(tree, start, booked, day, slowed.take())
    expect_none_held_back(tree.pipes, start, booked, day.outcomes)
    expect_right_pipes(tree.pipes, start, booked, day.outcomes)
    expect_none_cut_short(tree.pipes, start, day.outcomes)

    booked = day.bookings
    minute += draw(0, 3)
    at = draw(0, requests.size - 1)
    match draw(0, 7) {
      0 => {}
      1 => slowed = change_a_pipe(edit tree)
      2 => requests[at].need.flow = draw(1, 5)
      3 => requests[at].shortfall = draw(0, 2)
      4 => if liters_by_minute(booked, requests[at].id).first_items(minute).sum() == 0 {
        _ = requests.remove(at)
      }
      else => requests.append(to_come.split_off(max(to_come.size - draw(1, 2), 0)))
    }
  }
}
