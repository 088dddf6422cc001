// Why the outcomes end up with exactly the timetable's turns, and so are as safe as it is.
part of draft

proof fn counts_up(positions: [Size], first: Int) {
  require every at, position in positions { position == first + at }
  claim every at: Size {
    positions.count_of(at) == if first <= at < first + positions.size { 1 } else { 0 }
  }

  if positions.size > 0 { counts_up(positions[..positions.size - 1], first) }
}

proof fn one_more_request(
  served: [Served],
  new: Served,
  earlier: Carryover,
  later: Carryover,
  before: [Turn],
  after: [Turn],
) {
  require accounts_for(served, earlier, before)
  require keeps_watering(before, after) and new.is_in(after)
  require every at: Size {
    new.positions.count_of(at) + later.holders(at)
      == earlier.holders(at) + added_at(before, after, at)
  }

  claim accounts_for(served + [new], later, after)
}

proof fn one_more_turn(
  earlier: [Served],
  later: [Served],
  carried: Carryover,
  rank: Size,
  before: [Turn],
  after: [Turn],
) {
  require accounts_for(earlier, carried, before)
    and rank < earlier.size
    and later.size == earlier.size
  require every at, each in later { at == rank or each == earlier[at] }
  require after.size == before.size + 1 and only_delayed(before, after[..before.size])
  require later[rank].is_in(after)
    and later[rank].positions == earlier[rank].positions + [before.size]
  claim accounts_for(later, carried, after)

  prove every each in later { each.is_in(after) }

  spec head = earlier[..rank]
  spec tail = earlier[rank + 1..]
  prove later == head + [later[rank]] + tail
}

proof fn no_fewer_liters(before: [Turn], after: [Turn]) {
  require before.size <= after.size and every at, turn in before { waters_alike(turn, after[at]) }
  claim before.sum(turn => turn.liters) <= after.sum(turn => turn.liters)

  if before.size > 0 { no_fewer_liters(before[1..], after[1..]) }
}

spec fn were_read(served: [Served], outcomes: [Outcome], turns: [Turn]) -> Bool {
  outcomes.size == served.size and every at, each in served {
    outcomes[at].turns.map(turn => some(turn))
      == each.positions.map(position => turns.get(position))
  }
}

proof fn read_in_order(served: [Served], outcomes: [Outcome], turns: [Turn]) {
  require were_read(served, outcomes, turns)
  claim all_turns(outcomes).map(turn => some(turn))
    == all_positions(served).map(at => turns.get(at))

  if served.size > 0 {
    last = served.size - 1
    read_in_order(served[..last], outcomes[..last], turns)
  }
}

proof fn range_counts(size: Int) {
  claim every at: Int {
    range_list(0, size).count_of(at) == if 0 <= at < size { 1 } else { 0 }
  }

  if size > 0 { range_counts(size - 1) }
}

proof fn each_once(positions: [Size], size: Int) {
  require size >= 0 and every at: Size {
    positions.count_of(at) == if at < size { 1 } else { 0 }
  }

  require Size.of(size) is not none
  claim is_permutation(positions.map(at => Int(at)), range_list(0, size))

  range_counts(size)
}

proof fn same_turns(served: [Served], carried: Carryover, outcomes: [Outcome], turns: [Turn]) {
  require carried.only_holds_for(served.size, served.size) and Size.of(turns.size) is not none
  require accounts_for(served, carried, turns) and were_read(served, outcomes, turns)
  claim is_permutation(all_turns(outcomes).map(turn => some(turn)), turns.map(turn => some(turn)))

  read_in_order(served, outcomes, turns)
  spec positions = all_positions(served).map(at => Int(at))
  each_once(all_positions(served), turns.size)
  permutation_map(positions, range_list(0, turns.size), at => turns.get(at))
  prove positions.map(at => turns.get(at)) == all_positions(served).map(at => turns.get(at))
}

proof fn safe_in_any_order(pipes: [Pipe], start: Start, turns: [Turn], others: [Turn]) {
  require is_safe(pipes, start, turns)
  require is_permutation(others.map(turn => some(turn)), turns.map(turn => some(turn)))
  claim is_safe(pipes, start, others)

  prove every turn: Turn {
    others.count_of(turn) == others.map(each => some(each)).count_of(some(turn))
  }

  prove every turn: Turn {
    turns.count_of(turn) == turns.map(each => some(each)).count_of(some(turn))
  }

  prove is_permutation(others, turns)
  prove every pipe: Size {
    every minute: Int {
      flow_through(pipes, others, pipe, minute) == flow_through(pipes, turns, pipe, minute)
    }
  }

  prove every pipe: Size {
    every minute: Int {
      is_full(pipes, start, others, pipe, minute) == is_full(pipes, start, turns, pipe, minute)
    }
  }
}
