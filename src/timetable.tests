import ./forks { fork, north, south }

fn turn(pipe: Size, flow: Flow, opens: Minute, starts: Minute, ends: Minute) -> Turn {
  Turn { pipe, flow, opens, starts, ends, liters: (ends - starts) * flow }
}

test "a turn needs room in every pipe above it, in every minute" {
  var day = Timetable(fork())
  expect not day.fits(turn(north, 61, 0, 15, 60))

  day.book(turn(north, 60, 100, 115, 200))
  expect day.fits(turn(south, 40, 100, 115, 200))
  expect not day.fits(turn(south, 41, 100, 115, 200))
  expect day.fits(turn(south, 41, 0, 15, 100))
  expect not day.fits(turn(south, 41, 0, 15, 101))  // North is filling by then.
  expect not day.fits(turn(south, 41, 199, 214, 300))
}

test "empty pipes fill one after another" {
  expect Timetable(fork()).fits(turn(north, 10, 0, 15, 60))
  expect not Timetable(fork()).fits(turn(north, 10, 0, 14, 60))
}

test "a pipe is only full while it's watering, and as that ends" {
  var day = Timetable(fork())
  day.book(turn(north, 10, 100, 115, 200))
  expect not day.fits(turn(south, 10, 115, 120, 300))
  expect day.fits(turn(south, 10, 116, 121, 300))
  expect day.fits(turn(south, 10, 200, 205, 300))
  expect not day.fits(turn(south, 10, 200, 204, 300))
  expect not day.fits(turn(south, 10, 201, 215, 300))
}
