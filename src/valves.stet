// Turns a day's turns into the times when each valve is open. There's a valve at the head of each
// pipe, and one at each plot.
import json { Json }
import sql { Row }
import server/db { Tx }
import ./access { Technician }
import ./calendar { Day }
import ./layout { Layout }
import ./timetable { Liters }

data PipeOpening is Json { pipe_id: Int, name: Text, opens_at: Text, closes_at: Text }

// The valve closes once `liters` have passed, which is in the last minute before `closes_at`.
data PlotOpening is Json {
  plot_id: Int,
  name: Text,
  request_id: Int,
  opens_at: Text,
  closes_at: Text,
  liters: Liters,
}

// Both lists are in order of opening. A valve is closed at any time that they don't give.
pub type Valves { pipes: List<PipeOpening>, plots: List<PlotOpening> }
pub Valves is Json

data Span { from: Moment, until: Moment }

spec fn covers(spans: [Span], moment: Moment) -> Bool {
  spans.any(span => span.from <= moment < span.until)
}

// Keeps a valve open for one more span. If the span touches the last one, they become one, since
// closing the valve in between would drain the pipe.
fn keep_open(edit spans: List<Span>, span: Span) {
  require if spans.last() is some(last) { last.from <= span.from }
  claim every moment: Moment {
    covers(spans, moment) == (covers(old spans, moment) or span.from <= moment < span.until)
  }

  if edit spans.last() is some(last) and span.from <= last.until {
    last.until = max(last.until, span.until)
  } else {
    spans.push(span)
  }
}

data Turn is Row {
  request_id: Int,
  plot_id: Int,
  plot_name: Text,
  pipe_id: Int,
  fills_at: Moment,
  starts_at: Moment,
  ends_at: Moment,
  liters: Liters,
}

fn pipe_openings(tree: Layout, turns: [Turn]) -> List<PipeOpening> {
  var spans = List.filled(tree.ids.size, List<Span>())
  for turn in turns.sorted_by(turn => turn.fills_at) {
    for pipe in tree.network.path(tree.position(turn.pipe_id)) {
      keep_open(edit spans[pipe], Span { from: turn.fills_at, until: turn.ends_at })
    }
  }

  var openings = List<(Size, Span)>()
  for pipe, own in spans { openings.extend(own.map(span => (pipe, span))) }
  openings.sort_by(((_, span)) => span.from)
  openings.map(((pipe, span)) => PipeOpening {
    pipe_id: tree.ids[pipe],
    name: tree.names[pipe],
    opens_at: calendar.show(span.from),
    closes_at: calendar.show(span.until),
  })
}

pub fn read(technician: Technician, edit tx: Tx, day: Day) -> Valves {
  turns = tx.all<Turn>("""
    select turn.*, request.plot_id, plot.name as plot_name
    from {access.all_requests(technician)}
    join {access.all_turns(technician)} on turn.request_id = request.id
    join {access.all_plots(technician)} on plot.id = request.plot_id
    where request.day = {day} order by turn.starts_at, request.plot_id
    """)
  Valves {
    pipes: pipe_openings(layout.read(edit tx), turns),
    plots: turns.map(turn => PlotOpening {
      plot_id: turn.plot_id,
      name: turn.plot_name,
      request_id: turn.request_id,
      opens_at: calendar.show(turn.starts_at),
      closes_at: calendar.show(turn.ends_at),
      liters: turn.liters,
    }),
  }
}
