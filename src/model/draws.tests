// Draws small days for the models in this folder. The numbers are small, so that requests often get
// in each other's way.
import sim
import ../network { Network, Pipe }
import ../placement { Need }
import ../ranking { Request, Urgency }

pub const day_minutes = 30

pub fn draw(low: Int, high: Int) -> Int { low + Sim.below(high - low + 1) }

pub fn draw_network() -> Network {
  var drawn = Network()
  for at in 0..draw(1, 6) {
    parent: Size? = if at == 0 { none } else { draw(0, at - 1) }
    _ = drawn.add(Pipe { parent, limit: draw(3, 8), fill_minutes: draw(0, 3) })
  }

  drawn
}

pub fn draw_requests(pipe_count: Int) -> List<Request> {
  List.filled_by(draw(1, 8), id => {
    (from, flow) = (draw(0, day_minutes - 1), draw(1, 5))
    until = draw(from + 1, day_minutes)
    liters = draw(1, (until - from) * flow + 1)
    need = Need { pipe: draw(0, pipe_count - 1), flow, liters, from, until }
    Request { id, urgency: Urgency.all[draw(0, 2)], shortfall: draw(0, 1), need }
  })
}

// Requests whose hours follow one another on a few slow pipes, so that filling is often in the way.
pub fn draw_relay(pipe_count: Int) -> List<Request> {
  List.filled_by(draw(4, 10), id => {
    (from, flow) = (draw(1, 2) * 10, draw(1, 5))
    need = Need {
      pipe: draw(0, pipe_count - 1),
      flow,
      liters: draw(8, 10) * flow,
      from,
      until: from + 10,
    }

    Request { id, urgency: if from == 20 { :high } else { :low }, shortfall: 0, need }
  })
}

// Returns the pipe, if its filling time was lengthened.
pub fn change_a_pipe(edit tree: Network) -> Size? {
  var pipes = copy tree.pipes
  at = draw(0, pipes.size - 1)
  if draw(0, 1) == 0 { pipes[at].limit = draw(3, 10) } else { pipes[at].fill_minutes = draw(0, 4) }
  is_slower = pipes[at].fill_minutes > tree.pipes[at].fill_minutes

  tree = Network()
  for pipe in pipes { _ = tree.add(pipe) }
  if is_slower { at } else { none }
}
