import ./forks { fork, north, south, unmet_by_id }
import ./planner

// Asks for the whole hour from 06:00, and for so much of the trunk that no two of these fit.
fn rival(id: Int, pipe: Size, urgency: Urgency, shortfall: Size) -> Request {
  need = Need { pipe, flow: 60, liters: 3_600, from: 360, until: 420 }
  Request { id, urgency, shortfall, need }
}

test "urgency comes before having been shorted" {
  outcomes = planner.plan(fork(), [rival(1, north, :normal, 1_000_000), rival(2, south, :high, 0)])
  expect unmet_by_id(outcomes) == [(2, 0), (1, 3_600)]
}

test "at equal urgency, whoever was shorted more comes first" {
  outcomes = planner.plan(fork(), [rival(1, north, :low, 10), rival(2, south, :low, 11)])
  expect unmet_by_id(outcomes) == [(2, 0), (1, 3_600)]
}

test "a tie goes to whoever asked first" {
  outcomes = planner.plan(fork(), [rival(2, north, :normal, 0), rival(1, south, :normal, 0)])
  expect unmet_by_id(outcomes) == [(1, 0), (2, 3_600)]
}
