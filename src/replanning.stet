// Finds the days that a change to a pipe or a plot affects, and plans them again.
import sql { Row }
import server/db { Tx }
import ./access { Technician }
import ./calendar { Day, Hour }
import ./layout
import ./planning
import ./timing

// Call this once a pipe's limit has been lowered, or its filling time lengthened.
pub fn after_tighter_pipe(technician: Technician, edit tx: Tx, id: Int, is_slower: Bool) {
  now = Clock.now()
  for day in in_order(days_using_pipe(technician, edit tx, id, now)) {
    planning.plan_day(technician, edit tx, day, now, slowed_id: if is_slower { id } else { none })
  }
}

// Call this once a plot has a new pipe or flow.
pub fn after_changed_plot(technician: Technician, edit tx: Tx, id: Int) {
  now = Clock.now()
  for day in in_order(days_planned_for_plot(technician, edit tx, id, now)) {
    planning.plan_day(technician, edit tx, day, now)
  }
}

// Each day decides who was shorted for the next.
fn in_order(days: [Day]) -> List<Day> { Set.of(days).keys().sorted_by(day => day.day_number()) }

data PipeInUse is Row { day: Day, pipe_id: Int }

// The days on which water is still to run through a pipe.
fn days_using_pipe(technician: Technician, edit tx: Tx, id: Int, now: Moment) -> List<Day> {
  tree = layout.read(edit tx)
  in_use = tx.all<PipeInUse>("""
    select distinct request.day, turn.pipe_id
    from {access.all_requests(technician)}
    join {access.all_turns(technician)} on turn.request_id = request.id
    where request.day >= {calendar.day_of(now)} and turn.ends_at > {timing.takes_effect(now)}
    """)
  in_use.filter(each => tree.feeds(id, each.pipe_id)).map(each => each.day)
}

data Deadline is Row { day: Day, until_hour: Hour }

// The days on which a plot has a planned request whose hours aren't over, even one with no turns.
fn days_planned_for_plot(technician: Technician, edit tx: Tx, id: Int, now: Moment) -> List<Day> {
  deadlines = tx.all<Deadline>("""
    select request.day, request.until_hour
    from {access.all_requests(technician)}
    join {access.all_outcomes(technician)} on outcome.request_id = request.id
    where request.plot_id = {id} and request.day >= {calendar.day_of(now)}
    """)
  deadlines
    .filter(each => calendar.moment_at_hour(each.day, each.until_hour) > timing.takes_effect(now))
    .map(each => each.day)
}
