import ./forks { booking, fork, north, south, trunk, turn }

// When each turn opens, starts and ends, once request 1 has no more than `liters`.
fn times(booked: [Booking], liters: Liters, minute: Minute = 0) -> List<(Int, Int, Int)>? {
  after = try cut(fork(), booked, 1, liters, minute)
  after.map(each => (Int(each.turn.opens), Int(each.turn.starts), Int(each.turn.ends)))
}

test "water comes off the latest turn first, and a turn that's left with none goes" {
  booked = [booking(1, turn(north, 60, 0, 15, 25)), booking(1, turn(north, 60, 100, 115, 125))]
  expect times(booked, 1_200) == [(0, 15, 25), (100, 115, 125)]
  expect times(booked, 601) == [(0, 15, 25), (100, 115, 116)]
  expect times(booked, 600) == [(0, 15, 25)]
  expect times(booked, 1) == [(0, 15, 16)]
}

test "a turn that counted on the lost watering opens earlier, by as little as it can" {
  booked = [booking(1, turn(north, 60, 0, 15, 60)), booking(2, turn(south, 60, 60, 65, 90))]
  expect times(booked, 44 * 60 + 1) == [(0, 15, 60), (60, 65, 90)]
  expect times(booked, 44 * 60) == [(0, 15, 59), (59, 65, 90)]
  expect times(booked, 60) == [(0, 15, 16), (50, 65, 90)]
}

test "the watering stays if that turn has no room to open earlier" {
  // The second waters until the first ends, which leaves the trunk no room for the third.
  booked = [
    booking(1, turn(north, 40, 0, 15, 60)),
    booking(2, turn(south, 60, 0, 15, 60)),
    booking(3, turn(north, each(40, 41), 60, 60, 90)),
  ]
  expect (times(booked, 40) is none) == (booked[2].turn.flow == 41)
}

test "filling that's in its way opens later, even if it has begun" {
  booked = [
    booking(4, turn(south, 10, 0, 15, 20)),
    booking(1, turn(north, 10, 0, 15, 20)),
    booking(2, turn(north, 60, 20, 20, 25)),
    booking(3, turn(trunk, 40, 0, 25, 90)),
  ]
  minute = each(0, 10)
  expect times(booked[1..], 10, minute) == [(0, 15, 16), (16, 20, 25), (0, 25, 90)]
  expect times(booked, 10, minute) == [(0, 15, 20), (0, 15, 16), (16, 20, 25), (25, 25, 90)]
}
