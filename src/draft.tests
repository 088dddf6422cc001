import ./forks { fork, hour, north, south, times, turn, unmet_by_id, wanting }
import ./planner

test "a turn that was cut short runs on if a later request frees the next minutes" {
  // The third keeps north full for the first, which the second alone couldn't.
  gentle = Request { ..wanting(3, north, 60, 6, 7), need: hour(north, 30) }
  requests = [
    wanting(1, north, 60, 7, 8),
    wanting(2, south, 60, 6, 7),
    gentle,
    wanting(4, south, 5, 6, 7),
  ]
  outcomes = planner.plan(fork(), requests)
  expect unmet_by_id(outcomes) == [(1, 0), (2, 0), (3, 0), (4, 300)]
  expect times(outcomes[1]) == [(345, 360, 415), (415, 415, 420)]
}

test "a turn that was cut short just as the day was planned again runs on too" {
  gentle = Request { ..wanting(3, north, 60, 6, 7), need: hour(north, 30) }
  var requests = [wanting(1, north, 60, 7, 8), wanting(2, south, 60, 6, 7), gentle]
  for edit request in requests { request.need = request.need.rest(0, 415) }
  kept = [north, south].map(pipe => turn(pipe, 30, 345, 360, 415))

  outcomes = planner.plan(fork(), requests, Start { minute: 415, kept })
  expect outcomes.map(times) == [[(420, 420, 480)], [(415, 415, 420)], [(415, 415, 420)]]
}
