// Takes water off the end of one request's turns, and leaves every other's watering as it is.
import ./bookings { Booking }
import ./leeway { Leeway }
import ./network { Network }
import ./placement
import ./takeover
import ./timetable { Liters, Minute, Start, Timetable, Turn }

// Keeps the first `liters` of a request's watering.
fn cut_down(booked: [Booking], id: Int, liters: Liters) -> List<Booking> {
  var kept = List<Booking>(), left = liters
  for each in booked {
    if each.request_id != id {
      kept.push(each)
    } else if left > 0 {
      given = min(left, each.turn.liters)
      ends = each.turn.starts + given.ceil_div(each.turn.flow)
      kept.push(Booking { ..each, turn: Turn { ..each.turn, ends, liters: given } })
      left -= given
    }
  }

  kept
}

// Has each turn that's to come open in time to fill its pipes, or returns none if there's no room
// for that. A turn only counts on those that start before it, so they're booked in that order.
fn refill(network: Network, booked: [Booking], minute: Minute) -> List<Booking>? {
  start = Start { minute, kept: booked.filter_map(each => each.turn.stop_at(minute)) }
  var day = Timetable(network, start), leeway = Leeway()
  for each in booked {
    turn = takeover.resume_at(each.turn, minute) else continue
    if placement.keep(edit day, edit leeway, turn)?.ends != turn.ends { return none }
  }

  var refilled = List<Booking>(), at = 0
  for each in booked {
    refilled.push(
      if each.turn.starts < minute { each } else { Booking { ..each, turn: day.turns[at] } }
    )
    if each.turn.ends > minute { at += 1 }
  }

  refilled
}

// A day's turns, once one request has no more than `liters`. The valves follow them from `minute`
// on. Returns none if another turn counts on the lost watering, and has no room to fill its pipes.
pub fn trim(
  network: Network,
  booked: [Booking],
  id: Int,
  liters: Liters,
  minute: Minute,
) -> List<Booking>? {
  require booked.map(each => each.turn.starts).is_sorted()
  require booked.all(each => each.request_id != id or each.turn.starts >= minute)

  refill(network, cut_down(booked, id, liters), minute)
}
