// A small network for tests, with helpers that make turns and requests on it. Its trunk carries 100
// liters a minute and fills in 10 minutes, and its two branches carry 60 and fill in 5.
import ./bookings { Booking }
import ./draft { Outcome }
import ./network { Flow, Network, Pipe }
import ./placement { Need }
import ./ranking { Request }
import ./takeover
import ./timetable { Minute, Turn }

pub const trunk = 0
pub const north = 1
pub const south = 2

pub fn fork() -> Network {
  var pipes = Network()
  _ = pipes.add(Pipe { parent: none, limit: 100, fill_minutes: 10 })
  for _ in [north, south] {
    _ = pipes.add(Pipe { parent: trunk, limit: 60, fill_minutes: 5 })
  }

  pipes
}

// A turn that takes its whole flow in every minute.
pub fn turn(pipe: Size, flow: Flow, opens: Minute, starts: Minute, ends: Minute) -> Turn {
  Turn { pipe, flow, opens, starts, ends, liters: (ends - starts) * flow }
}

pub fn booking(request_id: Int, turn: Turn) -> Booking { Booking { request_id, turn } }

pub fn hour(pipe: Size, flow: Flow, from: Minute = 360) -> Need {
  Need { pipe, flow, liters: flow * 60, from, until: from + 60 }
}

pub fn wanting(id: Int, pipe: Size, minutes: Int, from_hour: Int, until_hour: Int) -> Request {
  need = Need { pipe, flow: 60, liters: minutes * 60, from: from_hour * 60, until: until_hour * 60 }
  Request { id, urgency: :normal, shortfall: 0, need }
}

pub fn in_order(needs: [Need]) -> List<Request> {
  List.filled_by(needs.size, id => Request { id, urgency: :low, shortfall: 0, need: needs[id] })
}

// Plans a day, and then again with some late requests.
pub fn plan_with(early: [Request], late: [Request]) -> List<Outcome> {
  first = takeover.plan(fork(), [], early, 0)
  takeover.plan(fork(), first.bookings, early + late, 0).outcomes
}

pub fn unmet_by_id(outcomes: [Outcome]) -> List<(Int, Int)> {
  outcomes.map(outcome => (outcome.request.id, Int(outcome.unmet)))
}

// When each turn opens, starts and ends.
pub fn times(outcome: Outcome) -> List<(Int, Int, Int)> {
  outcome.turns.map(turn => (Int(turn.opens), Int(turn.starts), Int(turn.ends)))
}
