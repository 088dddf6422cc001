// A small network for tests: a trunk of 100 liters a minute that fills in 10 minutes, and two
// branches of 60 that fill in 5.
import ./bookings { Booking }
import ./network { Flow, Network, Pipe }
import ./timetable { Minute, Turn }

pub const trunk = 0

pub const north = 1

pub const south = 2

pub fn fork() -> Network {
  var pipes = Network()
  _ = pipes.add(Pipe { parent: none, limit: 100, fill_minutes: 10 })
  for _ in [north, south] {
    _ = pipes.add(Pipe { parent: trunk, limit: 60, fill_minutes: 5 })
  }

  pipes
}

// A turn that takes its whole flow in every minute.
pub fn turn(pipe: Size, flow: Flow, opens: Minute, starts: Minute, ends: Minute) -> Turn {
  Turn { pipe, flow, opens, starts, ends, liters: (ends - starts) * flow }
}

pub fn booking(request_id: Int, turn: Turn) -> Booking { Booking { request_id, turn } }
