import ./forks { booking, fork, north, south, trunk, turn }
import ./placement { Need }
import ./ranking { Request }
import ./model/draws { day_minutes, draw, draw_network, draw_relay, draw_requests }
import ./model/water { liters_by_minute, start_at }
import ./model/carried_plan { could_run, expect_no_worse, remaining_at }
import ./model/cuts { expect_refilled, without_last_liters }

// ## Examples

// When each turn opens, starts and ends, once request 1 has no more than `liters`.
fn times(booked: [Booking], liters: Liters, minute: Minute = 0) -> List<(Int, Int, Int)>? {
  after = try cut(fork(), booked, 1, liters, minute)
  after.map(each => (Int(each.turn.opens), Int(each.turn.starts), Int(each.turn.ends)))
}

test "water comes off the latest turn first, and a turn that's left with none goes" {
  booked = [booking(1, turn(north, 60, 0, 15, 25)), booking(1, turn(north, 60, 100, 115, 125))]
  expect times(booked, 1_200) == [(0, 15, 25), (100, 115, 125)]
  expect times(booked, 601) == [(0, 15, 25), (100, 115, 116)]
  expect times(booked, 600) == [(0, 15, 25)]
  expect times(booked, 1) == [(0, 15, 16)]
}

test "a turn that counted on the lost watering opens earlier, by as little as it can" {
  booked = [booking(1, turn(north, 60, 0, 15, 60)), booking(2, turn(south, 60, 60, 65, 90))]
  expect times(booked, 44 * 60 + 1) == [(0, 15, 60), (60, 65, 90)]
  expect times(booked, 44 * 60) == [(0, 15, 59), (59, 65, 90)]
  expect times(booked, 60) == [(0, 15, 16), (50, 65, 90)]
}

test "the watering stays if that turn has no room to open earlier" {
  // The second waters until the first ends, which leaves the trunk no room for the third.
  booked = [
    booking(1, turn(north, 40, 0, 15, 60)),
    booking(2, turn(south, 60, 0, 15, 60)),
    booking(3, turn(north, each(40, 41), 60, 60, 90)),
  ]
  expect (times(booked, 40) is none) == (booked[2].turn.flow == 41)
}

test "filling that's in its way opens later, even if it has begun" {
  booked = [
    booking(4, turn(south, 10, 0, 15, 20)),
    booking(1, turn(north, 10, 0, 15, 20)),
    booking(2, turn(north, 60, 20, 20, 25)),
    booking(3, turn(trunk, 40, 0, 25, 90)),
  ]
  minute = each(0, 10)
  expect times(booked[1..], 10, minute) == [(0, 15, 16), (16, 20, 25), (0, 25, 90)]
  expect times(booked, 10, minute) == [(0, 15, 20), (0, 15, 16), (16, 20, 25), (25, 25, 90)]
}

// ## Drawn days

test "asking for less moves only the filling that it must, and is refused only if none fits" (
  _seed: u64,
) {
  tree = draw_network()
  var requests = draw_requests(tree.pipes.size) + draw_relay(tree.pipes.size)
  for id, edit request in requests { request.id = id }
  var booked = takeover.plan(tree, [], requests, 0).bookings
  for minute in 0..day_minutes {
    booked.sort_by(each => each.turn.starts)
    id = draw(0, requests.size - 1)
    had = liters_by_minute(booked, id)
    if had.sum() < 2 or had[..minute].sum() > 0 { continue }

    liters = draw(1, had.sum() - 1)
    after = cut(tree, booked, id, liters, minute)
    expect_refilled(tree.pipes, minute, without_last_liters(booked, id, had.sum() - liters), after)
    booked = after else continue
    requests[id].need.liters = liters

    // If the next plan couldn't carry these turns on, it might take anyone's water.
    start = start_at(minute, booked.map(each => each.turn))
    expect could_run(tree.pipes, start, remaining_at(minute, booked, requests), requests)
    if draw(0, 2) > 0 { continue }
    day = takeover.plan(tree, booked, requests, minute)
    expect_no_worse(tree, start, booked, day)
    booked = day.bookings
  }
}

// Slow pipes and short turns, so that many count on others, and many open sooner than they need to.
test "on a day that's mostly filling, a cut to any request moves only the filling that it must" (
  _seed: u64,
) {
  var tree = Network()
  _ = tree.add(Pipe { parent: none, limit: draw(8, 12), fill_minutes: draw(3, 8) })
  for _ in 0..3 {
    _ = tree.add(Pipe { parent: trunk, limit: draw(5, 6), fill_minutes: draw(2, 6) })
  }

  requests = List.filled_by(20, id => {
    (from, flow) = (draw(14, 25), draw(1, 5))
    need = Need { pipe: draw(0, 3), flow, liters: draw(2, 5) * flow, from, until: from + 5 }
    Request { id, urgency: :normal, shortfall: 0, need }
  })

  booked = takeover.plan(tree, [], requests, 0).bookings.sorted_by(each => each.turn.starts)
  for id, own in booked.group_by(each => each.request_id) {
    minute = draw(0, own[0].turn.starts)
    wanted = without_last_liters(booked, id, liters_by_minute(booked, id).sum() - 1)
    expect_refilled(tree.pipes, minute, wanted, cut(tree, booked, id, 1, minute))
  }
}
