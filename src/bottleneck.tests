// An hour in which a plot could get 3,600 liters.
const whole_hour = Need { pipe: 3, flow: 60, liters: 3_600, from: 360, until: 420 }

test "the finished plan is the best clue, then the draft, then the helpers, and then filling" {
  var clues = Clues { in_finished_plan: 0, in_draft: 1, with_helpers: 2, slowest_to_fill: 3 }
  expect limit(whole_hour, 0, clues) is none
  expect limit(Need { ..whole_hour, liters: 3_660 }, 60, clues) == :hours
  expect limit(whole_hour, 60, clues) == :capacity(0)
  clues.in_finished_plan = none
  expect limit(whole_hour, 60, clues) == :capacity(1)
  clues.in_draft = none
  expect limit(whole_hour, 60, clues) == :capacity(2)
  clues.with_helpers = none
  expect limit(whole_hour, 60, clues) == :filling(3)
}
