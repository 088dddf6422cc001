// Why the planner's rule on filling times gets water to every plot before its valve opens.
part of openings

spec fn is_way_open(pipes: [Pipe], openings: [Opening], end: Size, from: Int, until: Int) -> Bool {
  every pipe in path_of(pipes, end) {
    every minute in from..until { is_open(openings, pipe, minute) }
  }
}

proof fn comes_from_above(pipes: [Pipe], openings: [Opening], end: Size, minute: Int) {
  require has_water(pipes, openings, end, minute)
  claim every pipe in path_of(pipes, end) { has_water(pipes, openings, pipe, minute) }
  decreases end

  if pipes[end].parent is some(parent) and parent < end {
    comes_from_above(pipes, openings, parent, minute)
  }
}

proof fn stays_full(pipes: [Pipe], openings: [Opening], end: Size, from: Int, until: Int) {
  require has_water(pipes, openings, end, from - 1)
    and is_way_open(pipes, openings, end, from, until)
  claim every minute in from..until { has_water(pipes, openings, end, minute) }
  decreases end

  if pipes[end].parent is some(parent) and parent < end {
    stays_full(pipes, openings, parent, from, until)
  }
}

// If the pipes that count as full really are, `filling_time` is long enough for the rest.
proof fn fills(
  pipes: [Pipe],
  openings: [Opening],
  turns: [Turn],
  end: Size,
  from: Int,
  until: Int,
) {
  require end < pipes.size and is_way_open(pipes, openings, end, from, until)
  require every pipe: Size {
    if is_full(pipes, Start {}, turns, pipe, from) { has_water(pipes, openings, pipe, from - 1) }
  }

  claim filling_time(pipes, Start {}, turns, end, from) >= 0
  claim every minute in from + filling_time(pipes, Start {}, turns, end, from)..until {
    has_water(pipes, openings, end, minute)
  }

  decreases end

  if pipes[end].parent is some(parent) and parent < end {
    fills(pipes, openings, turns, parent, from, until)
  }

  if is_full(pipes, Start {}, turns, end, from) { stays_full(pipes, openings, end, from, until) }
}

spec fn is_watered_until(pipes: [Pipe], openings: [Opening], turn: Turn, until: Int) -> Bool {
  every minute in turn.starts..min(turn.ends, until) {
    every pipe in path_of(pipes, turn.pipe) { has_water(pipes, openings, pipe, minute) }
  }
}

// A turn only counts on water that had arrived before it opened, so this goes a minute at a time.
proof fn water_arrives(pipes: [Pipe], openings: [Opening], turns: [Turn], until: Size) {
  require every pipe: Size {
    every minute: Int {
      is_open(openings, pipe, minute) == is_needed(pipes, turns, pipe, minute)
    }
  }

  claim if all_wait(pipes, turns) {
    every turn in turns { is_watered_until(pipes, openings, turn, until) }
  }

  decreases until

  if until == 0 or not all_wait(pipes, turns) { return }
  water_arrives(pipes, openings, turns, until - 1)
  prove every turn in turns { is_watered_until(pipes, openings, turn, until) } by {
    one_more_minute(pipes, openings, turns, turn, until - 1)
  }
}

proof fn one_more_minute(pipes: [Pipe], openings: [Opening], turns: [Turn], turn: Turn, now: Int) {
  require every pipe: Size {
    every minute: Int {
      is_open(openings, pipe, minute) == is_needed(pipes, turns, pipe, minute)
    }
  }

  require all_wait(pipes, turns) and turns.has(turn)
  require every other in turns { is_watered_until(pipes, openings, other, now) }
  claim is_watered_until(pipes, openings, turn, now + 1)

  if turn.starts <= now < turn.ends and turn.pipe < pipes.size {
    fills(pipes, openings, turns, turn.pipe, turn.opens, turn.ends)
    comes_from_above(pipes, openings, turn.pipe, now)
  }
}
