import sim
import tasks
import ./forks { fork, north, south, turn }

test "a turn needs room in every pipe above it, in every minute" {
  var day = Timetable(fork())
  expect not day.fits(turn(north, 61, 0, 15, 60))

  day.book(turn(north, 60, 100, 115, 200))
  expect day.fits(turn(south, 40, 100, 115, 200))
  expect not day.fits(turn(south, 41, 100, 115, 200))
  expect day.fits(turn(south, 41, 0, 15, 100))
  expect not day.fits(turn(south, 41, 0, 15, 101))  // North is filling by then.
  expect not day.fits(turn(south, 41, 199, 214, 300))
}

test "empty pipes fill one after another" {
  expect Timetable(fork()).fits(turn(north, 10, 0, 15, 60))
  expect not Timetable(fork()).fits(turn(north, 10, 0, 14, 60))
}

test "a pipe is only full while it's watering, and as that ends" {
  var day = Timetable(fork())
  day.book(turn(north, 10, 100, 115, 200))
  expect not day.fits(turn(south, 10, 115, 120, 300))
  expect day.fits(turn(south, 10, 116, 121, 300))
  expect day.fits(turn(south, 10, 200, 205, 300))
  expect not day.fits(turn(south, 10, 200, 204, 300))
  expect not day.fits(turn(south, 10, 201, 215, 300))
}

// North is to fill from 100, and to be watered from 115.
fn day_with_north() -> Timetable {
  var day = Timetable(fork())
  day.book(turn(north, 60, 100, 115, 200))
  day
}

test "a turn can open later for one that keeps its pipes full" {
  var day = day_with_north()
  day.book(turn(south, 60, 0, 15, 110), [Delay { at: 0, opens: 110 }])
  expect day.turns == [turn(north, 60, 110, 115, 200), turn(south, 60, 0, 15, 110)]
  expect day.spare(north, 109) == 60 and day.spare(north, 110) == 0
}

test "a delay is refused if it leaves a pipe too little time to fill, or too little room" {
  (ends, opens) = each((111, 111), (109, 110), (110, 109))
  sim.allow_panics(1)
  expect tasks.isolated(() => {
    var day = day_with_north()
    day.book(turn(south, 60, 0, 15, ends), [Delay { at: 0, opens }])
  }) fails tasks.StopReport { .. }
}
