// The terms in which the claims say that a turn comes off just its own pipes and minutes.
part of loads

spec fn Loads.has_same_shape(self, other: Loads) -> Bool {
  @from == other.from
    and @until == other.until
    and every pipe, row in @rows { other.rows.has(pipe) and other.rows[pipe].size == row.size }
}

spec fn is_adjusted(before: [Load], after: [Load], opens: Int, ends: Int, flow: Int) -> Bool {
  after.size == before.size and every at, load in after {
    load.flow == before[at].flow + if opens <= at < ends { flow } else { 0 }
  }
}

// Whether just the flow of these turns has come off.
pub spec fn Loads.has_lost(self, before: Loads, pipes: [Pipe], turns: [Turn]) -> Bool {
  @has_same_shape(before) and every pipe, row in @rows {
    every at, load in row {
      @from + at >= @until
        or load.flow == before.rows[pipe][at].flow - flow_through(pipes, turns, pipe, @from + at)
    }
  }
}
