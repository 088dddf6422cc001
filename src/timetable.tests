// A trunk of 100 liters a minute that fills in 10 minutes, and two branches of 60 that fill in 5.
const trunk = 0
const north = 1
const south = 2

fn empty_fork() -> Timetable {
  var fork = Network()
  _ = fork.add(Pipe { parent: none, limit: 100, fill_minutes: 10 })
  for _ in [north, south] {
    _ = fork.add(Pipe { parent: trunk, limit: 60, fill_minutes: 5 })
  }

  Timetable(fork)
}

fn turn(pipe: Size, flow: Flow, opens: Minute, starts: Minute, ends: Minute) -> Turn {
  Turn { pipe, flow, opens, starts, ends, liters: (ends - starts) * flow }
}

test "a turn needs room in every pipe above it, in every minute" {
  var day = empty_fork()
  expect not day.fits(turn(north, 61, 0, 15, 60))

  day.book(turn(north, 60, 100, 115, 200))
  expect day.fits(turn(south, 40, 100, 115, 200))
  expect not day.fits(turn(south, 41, 100, 115, 200))
  expect day.fits(turn(south, 41, 0, 15, 100))
  expect not day.fits(turn(south, 41, 0, 15, 101))  // North is filling by then.
  expect not day.fits(turn(south, 41, 199, 214, 300))
}

test "empty pipes fill one after another" {
  expect empty_fork().fits(turn(north, 10, 0, 15, 60))
  expect not empty_fork().fits(turn(north, 10, 0, 14, 60))
}

test "a pipe is only full while it's watering, and as that ends" {
  var day = empty_fork()
  day.book(turn(north, 10, 100, 115, 200))
  expect not day.fits(turn(south, 10, 115, 120, 300))
  expect day.fits(turn(south, 10, 116, 121, 300))
  expect day.fits(turn(south, 10, 200, 205, 300))
  expect not day.fits(turn(south, 10, 200, 204, 300))
  expect not day.fits(turn(south, 10, 201, 215, 300))
}
