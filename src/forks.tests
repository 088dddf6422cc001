// A small network for tests: a trunk of 100 liters a minute that fills in 10 minutes, and two
// branches of 60 that fill in 5.
import ./network { Network, Pipe }

pub const trunk = 0
pub const north = 1
pub const south = 2

pub fn fork() -> Network {
  var pipes = Network()
  _ = pipes.add(Pipe { parent: none, limit: 100, fill_minutes: 10 })
  for _ in [north, south] {
    _ = pipes.add(Pipe { parent: trunk, limit: 60, fill_minutes: 5 })
  }

  pipes
}
