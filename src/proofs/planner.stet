// Why a draft is still safe once its last minutes are topped up.
part of planner

proof fn same_timings(before: [Outcome], after: [Outcome]) {
  require after.size == before.size
    and every at, outcome in after { are_timed_alike(before[at].turns, outcome.turns) }
  claim are_timed_alike(all_turns(before), all_turns(after))

  if before.size > 0 {
    last = before.size - 1
    same_timings(before[..last], after[..last])
  }
}

proof fn safe_with_any_liters(pipes: [Pipe], start: Start, before: [Turn], after: [Turn]) {
  require is_safe(pipes, start, before) and are_timed_alike(before, after)
  claim is_safe(pipes, start, after)

  prove every pipe: Size {
    every minute: Int {
      flow_through(pipes, after, pipe, minute) == flow_through(pipes, before, pipe, minute)
        and is_full(pipes, start, after, pipe, minute)
          == is_full(pipes, start, before, pipe, minute)
    }
  }
}
