// Turns a day's turns into the times when each valve is open. There's a valve at the head of each
// pipe, and one at each plot.
import json { Json }
import sql { Row }
import server/db { Tx }
import ./access { Technician }
import ./bookings
import ./calendar { Day }
import ./layout
import ./openings
import ./timetable { Liters }

data PipeOpening is Json { pipe_id: Int, name: Text, opens_at: Text, closes_at: Text }

// The valve closes once `liters` have passed, which is in the last minute before `closes_at`.
data PlotOpening is Json {
  plot_id: Int,
  name: Text,
  request_id: Int,
  opens_at: Text,
  closes_at: Text,
  liters: Liters,
}

// Both lists are in order of opening, and then of id. A valve is closed at any time that they don't
// give.
pub type Valves { pipes: List<PipeOpening>, plots: List<PlotOpening> }
pub Valves is Json

data Plot is Row { request_id: Int, id: Int, name: Text }

pub fn read(technician: Technician, edit tx: Tx, day: Day) -> Valves {
  tree = layout.read(edit tx)
  rows = tx.all<Plot>("""
    select request.id as request_id, plot.id, plot.name
    from {access.all_requests(technician)}
    join {access.all_plots(technician)} on plot.id = request.plot_id
    where request.day = {day}
    """)

  plots = Map.of(rows, plot => (plot.request_id, plot))
  booked = bookings.read(access.turns_on(technician, day), edit tx, day, tree)
    .sorted_by(each => (each.turn.starts, plots[each.request_id].id))
  midnight = calendar.moment_at_hour(day, 0)
  Valves {
    pipes: openings.for_turns(tree.network, booked.map(each => each.turn))
      .map(opening => PipeOpening {
        pipe_id: tree.ids[opening.pipe],
        name: tree.names[opening.pipe],
        opens_at: calendar.show(midnight + 1m * opening.from),
        closes_at: calendar.show(midnight + 1m * opening.until),
      }),
    plots: booked.map(each => PlotOpening {
      plot_id: plots[each.request_id].id,
      name: plots[each.request_id].name,
      request_id: each.request_id,
      opens_at: calendar.show(midnight + 1m * each.turn.starts),
      closes_at: calendar.show(midnight + 1m * each.turn.ends),
      liters: each.turn.liters,
    }),
  }
}
