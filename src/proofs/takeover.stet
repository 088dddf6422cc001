// Why the kept turns and a new plan make one safe day, whose liters add up.
part of takeover

spec fn requested(requests: [Request], id: Int) -> Int {
  requests.sum(request => if request.id == id { request.need.liters } else { 0 })
}

spec fn is_rest_of(whole: Request, rest: Request, kept: [Booking]) -> Bool {
  rest.id == whole.id
    and rest.order_id == whole.order_id
    and rest.urgency == whole.urgency
    and rest.shortfall == whole.shortfall
    and rest.need.liters + scheduled(kept, whole.id) == whole.need.liters
    and rest.need.pipe == whole.need.pipe
    and rest.need.flow == whole.need.flow
    and rest.need.from >= whole.need.from
    and rest.need.until == whole.need.until
}

proof fn gives_nothing_yet(new: [Booking], minute: Minute) {
  require every turn in turns_of(new) { turn.starts >= minute }
  claim every id: Int {
    every at in 0..=minute { delivered_by(new, id, at) == 0 }
  }
}

proof fn asks_for_the_rest(
  requests: [Request],
  rests: [Request],
  ranked: [Request],
  kept: [Booking],
) {
  require rests.size == requests.size
    and every at, rest in rests { is_rest_of(requests[at], rest, kept) }
  require is_permutation(ranked, rests)
  claim if have_own_ids(requests) {
    every request in requests {
      requested(ranked, request.id) + scheduled(kept, request.id) == request.need.liters
    }
  }

  if not have_own_ids(requests) { return }
  prove have_own_ids(rests)
}

proof fn joins_safely(
  pipes: [Pipe],
  start: Start,
  before: [Turn],
  kept: [Turn],
  filling: [Turn],
  new: [Turn],
) {
  require is_safe(pipes, start, new) and has_same_past(pipes, before, kept + filling, start.minute)
  require every turn in kept { turn.ends <= start.minute }
  require every turn in kept {
    any was in before {
      was.pipe == turn.pipe and was.opens == turn.opens and was.starts == turn.starts
    }
  }

  require start.kept == kept and every turn in filling { turn.starts >= start.minute }
  require every pipe: Size {
    every at in 0..start.minute {
      flow_through(pipes, new, pipe, at) <= flow_through(pipes, filling, pipe, at)
    }
  }

  claim is_safe_from(pipes, kept + new, start.minute)
  claim has_same_past(pipes, before, kept + new, start.minute)
  claim if is_safe(pipes, Start {}, before) { is_safe(pipes, Start {}, kept + new) }

  prove every pipe: Size {
    every at: Int {
      if is_full(pipes, start, new, pipe, at) { is_full(pipes, Start {}, kept + new, pipe, at) }
    }
  }

  prove every turn in new {
    filling_time(pipes, Start {}, kept + new, turn.pipe, turn.opens)
      <= filling_time(pipes, start, new, turn.pipe, turn.opens)
  }

  prove has_same_past(pipes, before, kept + new, start.minute)
  prove every turn in kept {
    filling_time(pipes, Start {}, kept + new, turn.pipe, turn.opens)
      == filling_time(pipes, Start {}, before, turn.pipe, turn.opens)
  }
}
