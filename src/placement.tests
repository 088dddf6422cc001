import ./forks { fork, north, south, turn }

// Returns when each turn opens, starts and ends, and its liters.
fn ask(
  edit day: Timetable,
  pipe: Size,
  flow: Flow,
  liters: Liters,
  from: Minute,
  until: Minute,
) -> List<(Int, Int, Int, Int)> {
  var leeway = Leeway()
  turns = place(edit day, edit leeway, Need { pipe, flow, liters, from, until }, [], Demand())
  turns.map(turn => (Int(turn.opens), Int(turn.starts), Int(turn.ends), Int(turn.liters)))
}

test "pipes fill just before the chosen hours, and the last minute gives what's left" {
  var day = Timetable(fork())
  expect ask(edit day, north, 60, 1_000, 360, 480) == [(345, 360, 377, 1_000)]
}

test "pipes can't fill before midnight" {
  var day = Timetable(fork())
  expect ask(edit day, north, 60, 3_600, 0, 60) == [(0, 15, 60, 2_700)]
}

test "plots water together if the trunk can carry both" {
  var day = Timetable(fork())
  expect ask(edit day, north, 60, 600, 360, 480) == [(345, 360, 370, 600)]
  expect ask(edit day, south, 40, 400, 360, 480) == [(345, 360, 370, 400)]
}

test "a turn that follows another only fills its own branch" {
  var day = Timetable(fork())
  _ = ask(edit day, north, 60, 600, 360, 480)
  expect ask(edit day, south, 60, 600, 360, 480) == [(370, 375, 385, 600)]
}

test "a request is only split if no gap holds all of it" {
  var day = Timetable(fork())
  _ = ask(edit day, north, 60, 600, 400, 410)

  var whole = copy day
  expect ask(edit whole, south, 60, 3_000, 360, 480) == [(410, 415, 465, 3_000)]
  expect ask(edit day, south, 60, 4_500, 360, 480) == [(410, 415, 480, 3_900), (345, 360, 370, 600)]
}

test "a plot that takes more than its pipe can carry gets nothing" {
  var day = Timetable(fork())
  expect ask(edit day, north, 61, 61, 360, 480) == []
}

test "part of the way through a day, only the pipes that are running are full" {
  running = turn(north, 60, 345, 360, 400)
  start = timetable.Start { minute: 400, kept: [running] }
  var day = Timetable(fork(), start)
  expect ask(edit day, north, 60, 600, 400, 480) == [(400, 400, 410, 600)]

  day = Timetable(fork(), start)
  expect ask(edit day, south, 60, 600, 400, 480) == [(400, 405, 415, 600)]

  // The trunk drains if nothing uses it, so it's opened at once to keep it full.
  day = Timetable(fork(), start)
  expect ask(edit day, south, 60, 600, 410, 480) == [(400, 410, 420, 600)]
}

test "a turn from the last plan keeps its start, for as long as the turn ahead leaves room" {
  (ahead, expected) = each<(Turn, Turn?)>(
    (turn(north, 60, 285, 300, 360), some(turn(north, 60, 360, 360, 420))),
    (turn(north, 60, 285, 300, 350), some(turn(north, 60, 350, 360, 420))),
    (turn(north, 60, 405, 420, 480), some(turn(north, 60, 345, 360, 420))),
    (turn(south, 60, 405, 420, 480), some(turn(north, 60, 345, 360, 415))),
    (turn(south, 60, 345, 360, 370), none),
  )
  var day = Timetable(fork()), leeway = Leeway()
  day.book(ahead)
  expect keep(edit day, edit leeway, turn(north, 60, 350, 360, 420)) == expected
}

test "a kept turn makes way with filling time that it never needed" {
  var day = Timetable(fork()), leeway = Leeway()
  _ = keep(edit day, edit leeway, turn(north, 60, 300, 420, 480))
  early = turn(south, 60, 345, 360, 370)
  expect place(edit day, edit leeway, Need.of_turn(early), [], Demand()) == [early]
  expect day.turns[0].opens == 405
}

test "a plot isn't given a turn during one that it has, however wide its pipes are" {
  var day = Timetable(fork()), leeway = Leeway()
  own = turn(north, 1, 365, 380, 400)
  _ = keep(edit day, edit leeway, own)
  need = Need { pipe: north, flow: 1, liters: 60, from: 360, until: 420 }
  turns = place(edit day, edit leeway, need.beyond([own]), [own], Demand())
  expect turns.map(turn => (Int(turn.starts), Int(turn.ends))) == [(360, 380), (400, 420)]
}
