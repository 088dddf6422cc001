// When the valve at the head of each pipe is open.
part proofs/openings

import ./network { Network, Pipe, path_of }
import ./timetable { Minute, Start, Turn, filling_time, is_full }

// The valve is open from `from` until just before `until`.
pub data Opening { pipe: Size, from: Minute, until: Minute }

pub spec fn is_open(openings: [Opening], pipe: Size, minute: Int) -> Bool {
  openings.any(opening => opening.pipe == pipe and opening.from <= minute < opening.until)
}

spec fn is_needed(pipes: [Pipe], turns: [Turn], pipe: Size, minute: Int) -> Bool {
  turns.any(turn => turn.opens <= minute < turn.ends and path_of(pipes, turn.pipe).has(pipe))
}

// Whether water is coming out of the end of a pipe, going by the valves alone. For all of its
// filling time, its valve has been open, and the pipe above has had water to give it.
spec fn has_water(pipes: [Pipe], openings: [Opening], pipe: Size, minute: Int) -> Bool {
  decreases pipe

  pipe < pipes.size and every earlier in minute - pipes[pipe].fill_minutes..=minute {
    is_open(openings, pipe, earlier)
      and if pipes[pipe].parent is some(parent) and parent < pipe {
        has_water(pipes, openings, parent, earlier)
      }
  }
}

// The planner's rule, for a day that begins with every pipe empty.
pub spec fn all_wait(pipes: [Pipe], turns: [Turn]) -> Bool {
  every turn in turns {
    turn.opens + filling_time(pipes, Start {}, turns, turn.pipe, turn.opens) <= turn.starts
  }
}

spec fn any_is_open(by_pipe: [List<Opening>], pipe: Size, minute: Int) -> Bool {
  by_pipe.any(own => is_open(own, pipe, minute))
}

// Whether these are one pipe's openings, in order, with its valve closed in between.
spec fn are_apart(own: [Opening], pipe: Int) -> Bool {
  every later, opening in own {
    opening.pipe == pipe
      and opening.from < opening.until
      and every earlier in 0..later { own[earlier].until < opening.from }
  }
}

// Keeps one valve open for longer. If the new opening touches its last one, they become one, since
// closing the valve in between would drain the pipe.
fn keep_open(edit own: List<Opening>, new: Opening) {
  require if own.last() is some(last) { last.pipe == new.pipe and last.from <= new.from }
  require new.from < new.until
  proved require are_apart(own, new.pipe)
  claim are_apart(own, new.pipe)
  claim every pipe: Size {
    every minute: Int {
      is_open(own, pipe, minute)
        == (is_open(old own, pipe, minute) or (pipe == new.pipe and new.from <= minute < new.until))
    }
  }

  if edit own.last() is some(last) and new.from <= last.until {
    last.until = max(last.until, new.until)
  } else {
    own.push(new)
  }
}

fn open_path(edit by_pipe: List<List<Opening>>, path: [Size], from: Minute, until: Minute) {
  proved require every pipe, own in by_pipe { are_apart(own, pipe) }
  claim every pipe, own in by_pipe { are_apart(own, pipe) }
  claim every pipe: Size {
    every minute: Int {
      any_is_open(by_pipe, pipe, minute)
        == (any_is_open(old by_pipe, pipe, minute) or (path.has(pipe) and from <= minute < until))
    }
  }

  for pipe in path { keep_open(edit by_pipe[pipe], Opening { pipe, from, until }) }
}

// They're in order of opening, and then from the pump down.
pub fn for_turns(network: Network, turns: [Turn]) -> List<Opening> {
  claim every pipe: Size {
    every minute: Int {
      is_open(result, pipe, minute) == is_needed(network.pipes, turns, pipe, minute)
    }
  }

  // No valve is told to close while another of its openings needs it, or just as one begins.
  claim every a in result {
    every b in result {
      a == b or a.pipe != b.pipe or a.until < b.from or b.until < a.from
    }
  }

  // No plot's valve is open while a pipe above it is dry.
  claim if all_wait(network.pipes, turns) {
    every turn in turns {
      every minute in turn.starts..turn.ends {
        every pipe in path_of(network.pipes, turn.pipe) {
          has_water(network.pipes, result, pipe, minute)
        }
      }
    }
  }

  var by_pipe = List.filled(network.pipes.size, List<Opening>())
  in_order = turns.sorted_by(turn => turn.opens)
  for at, turn in in_order {
    invariant every pipe, own in by_pipe { are_apart(own, pipe) }
    invariant every pipe: Size {
      every minute: Int {
        any_is_open(by_pipe, pipe, minute) == is_needed(network.pipes, in_order[..at], pipe, minute)
      }
    }

    open_path(edit by_pipe, network.path(turn.pipe), turn.opens, turn.ends)
  }

  openings = by_pipe.flat_map(own => copy own).sorted_by(opening => opening.from)
  proof water_arrives(network.pipes, openings, turns, timetable.max_minutes)
  openings
}
