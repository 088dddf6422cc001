// Why the turns that have begun and those that are reopened make one safe day.
part of cutting

// Whether a timetable's first turns take the room that the `begun` ones do, and keep no more pipes
// full.
spec fn stands_for(pipes: [Pipe], start: Start, running: [Turn], begun: [Turn]) -> Bool {
  every pipe: Size {
    every at: Int {
      (at < start.minute
          or flow_through(pipes, running, pipe, at) == flow_through(pipes, begun, pipe, at))
        and if is_full(pipes, start, running, pipe, at) { keeps_full(pipes, begun, pipe, at) }
    }
  }
}

proof fn joins_safely(pipes: [Pipe], start: Start, begun: [Turn], running: [Turn], new: [Turn]) {
  require is_safe(pipes, start, running + new) and stands_for(pipes, start, running, begun)
  require every turn in begun { turn.starts < start.minute }
  claim can_run_from(pipes, begun + new, start.minute)

  prove every pipe: Size {
    every at: Int {
      if is_full(pipes, start, running + new, pipe, at) {
        is_full(pipes, Start {}, begun + new, pipe, at)
      }
    }
  }

  prove every turn in new {
    filling_time(pipes, Start {}, begun + new, turn.pipe, turn.opens)
      <= filling_time(pipes, start, running + new, turn.pipe, turn.opens)
  }
}

proof fn splits(booked: [Booking], begun: [Booking], to_come: [Booking], minute: Minute) {
  require begun == booked.filter(each => each.turn.starts < minute)
  require to_come == booked.filter(each => each.turn.starts >= minute)
  claim every id: Int {
    scheduled(begun, id) + scheduled(to_come, id) == scheduled(booked, id)
  }

  claim every id: Int {
    every at: Int {
      delivered_by(begun, id, at) + delivered_by(to_come, id, at) == delivered_by(booked, id, at)
    }
  }
}

proof fn same_water(before: [Booking], after: [Booking], minute: Minute) {
  require are_reopened(before, after, minute)
  claim every id: Int { scheduled(after, id) == scheduled(before, id) }
  claim every id: Int {
    every at: Int { delivered_by(after, id, at) == delivered_by(before, id, at) }
  }
}
