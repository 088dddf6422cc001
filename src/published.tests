// A schedule as a client reads it, and a simulation of the water that runs when its valves are
// worked. It's written from the spec and the README, and calls nothing of the service's.
import json { Json }

pub data Turn { fills_at: Moment, starts_at: Moment, ends_at: Moment, liters: Int }
pub data LimitedBy { reason: Text, pipe_id: Int? }

pub data Report {
  id: Int,
  order_id: Int?,
  plot_id: Int,
  from_hour: Int,
  until_hour: Int,
  urgency: Text,
  liters: Int,
  status: Text,
  scheduled_liters: Int,
  unmet_liters: Int,
  limited_by: LimitedBy?,
  turns: List<Turn>,
}

pub data PipeValve { pipe_id: Int, opens_at: Moment, closes_at: Moment }

pub data PlotValve {
  plot_id: Int,
  request_id: Int,
  opens_at: Moment,
  closes_at: Moment,
  liters: Int,
}

pub data Valves { pipes: List<PipeValve>, plots: List<PlotValve> }
pub data Schedule { planned_at: Moment, valves: Valves, requests: List<Report> }
pub Schedule is Json

pub data Pipe { parent_id: Int?, limit: Int, fill_minutes: Int }
pub data Plot { pipe_id: Int, flow: Int }

// What the technician has recorded, by id, and when it began to hold. Parents come first.
pub data Figures { since: Moment, pipes: Map<Int, Pipe>, plots: Map<Int, Plot> }

pub fn Figures.pipes_above(self, plot_id: Int) -> List<Int> {
  var above: List<Int> = [@plots[plot_id].pipe_id]
  while @pipes[above[above.size - 1]].parent_id is some(parent_id) { above.push(parent_id) }
  above
}

pub fn minutes_between(from: Moment, until: Moment) -> List<Moment> {
  List.filled_by(max((until - from).seconds() / 60, 0), at => from + 1m * at)
}

pub fn figures_at(history: [Figures], moment: Moment) -> read Figures {
  history.last_where(each => each.since <= moment) else panic("pipes are recorded before plans")
}

// An open pipe fills once the one above it is full, and a closed one drains at once.
fn Schedule.run_water(self, history: [Figures]) {
  first = @valves.pipes.map(valve => valve.opens_at).min() else Moment.epoch()
  last = @valves.pipes.map(valve => valve.closes_at).max() else Moment.epoch()
  expect @valves.plots.all(valve => first <= valve.opens_at < valve.closes_at <= last)

  var filled = Map<Int, Int>(), full = Set<Int>()
  for now in minutes_between(first, last) {
    figures = figures_at(history, now)
    var flows = Map<Int, Int>()
    for report in @requests {
      turns = report.turns.count(turn => turn.fills_at <= now < turn.ends_at)
      if turns == 0 { continue }
      for id in figures.pipes_above(report.plot_id) {
        flows.get_or_insert(id, 0) += turns * figures.plots[report.plot_id].flow
      }
    }

    for id, pipe in figures.pipes {
      flow = flows.get(id) else 0
      is_open =
        @valves.pipes.any(valve => valve.pipe_id == id and valve.opens_at <= now < valve.closes_at)
      expect flow <= pipe.limit and is_open == (flow > 0)

      if is_open and (if pipe.parent_id is some(parent_id) { full.has(parent_id) } else { true }) {
        if (filled.get(id) else 0) >= pipe.fill_minutes { full.add(id) }
        filled.increment(id)
      } else {
        filled[id] = 0
        _ = full.swap_remove(id)
      }
    }

    watering = @valves.plots.filter(valve => valve.opens_at <= now < valve.closes_at)
    for valve in watering {
      expect full.has(figures.plots[valve.plot_id].pipe_id)
      expect watering.count(other => other.plot_id == valve.plot_id) == 1
    }
  }
}

// The valves give each request just what its grower is told.
fn Schedule.expect_liters(self, history: [Figures]) {
  expect @valves.plots.size == @requests.sum(report => report.turns.size)
  for report in @requests {
    valves = @valves.plots.filter(valve => valve.request_id == report.id)
    expect valves.map(valve => (valve.plot_id, valve.opens_at, valve.closes_at, valve.liters))
      == report.turns.map(turn => (report.plot_id, turn.starts_at, turn.ends_at, turn.liters))
    expect valves.sum(valve => valve.liters) == report.scheduled_liters
    expect report.scheduled_liters + report.unmet_liters == report.liters

    for valve in valves {
      flow = figures_at(history, valve.opens_at).plots[valve.plot_id].flow
      expect valve.opens_at + 1m * valve.liters.ceil_div(flow) == valve.closes_at
    }
  }
}

// Checks the spec's three rules, by the figures that hold in each minute.
pub fn Schedule.expect_safe(self, history: [Figures]) {
  expect @valves.pipes.map(valve => valve.opens_at).is_sorted()
  expect @valves.plots.map(valve => valve.opens_at).is_sorted()

  // A valve that was told to close and to open at once might let its pipe drain.
  for at, valve in @valves.pipes {
    expect @valves.pipes[..at].all(
      earlier => earlier.pipe_id != valve.pipe_id or earlier.closes_at < valve.opens_at
    )
  }

  @run_water(history)
  @expect_liters(history)
}

// A request may only have less water than it had if one ahead of it has more.
pub fn Schedule.expect_none_shorted(self, before: [Report]) {
  had = Map.of(before, report => (report.id, report.scheduled_liters))
  gains = @requests.map(report => report.scheduled_liters - (had.get(report.id) else 0))
  for rank, gain in gains { expect gain >= 0 or gains[..rank].any(ahead => ahead > 0) }
}
