// Reads a day's pipes and requests, plans it, and saves the result, all in one transaction.
import sql { Row }
import server/db { Tx }
import ./access { Technician }
import ./bottleneck { Limit }
import ./calendar { Day, Hour }
import ./network { Flow }
import ./layout { Layout }
import ./placement { Need }
import ./planner { Outcome, Urgency }
import ./reports { Reason }
import ./timetable { Liters }

data LastTime is Row { grower_id: Int, liters: Int, unmet_liters: Int }

// For each grower who asks for water on this day, the share that went unmet on their last planned
// day before it.
fn read_shortfalls(technician: Technician, edit tx: Tx, day: Day) -> Map<Int, Size> {
  (requests, outcomes) = (access.all_requests(technician), access.all_outcomes(technician))
  rows = tx.all<LastTime>("""
    with last_day as materialized (
      select grower.id as grower_id, (
        select request.day from {requests} join {outcomes} on outcome.request_id = request.id
        where request.grower_id = grower.id and request.day < {day}
        order by request.day desc limit 1) as day
      from (select distinct grower_id as id from {requests} where day = {day}) grower)
    select request.grower_id, sum(request.liters)::bigint as liters,
      sum(outcome.unmet_liters)::bigint as unmet_liters
    from last_day
    join {requests} on request.grower_id = last_day.grower_id and request.day = last_day.day
    join {outcomes} on outcome.request_id = request.id
    group by request.grower_id
    """)
  Map.of(rows, last => (last.grower_id, planner.shortfall(last.unmet_liters, last.liters)))
}

data RequestRow is Row {
  id: Int,
  grower_id: Int,
  pipe_id: Int,
  flow_lpm: Flow,
  from_hour: Hour,
  until_hour: Hour,
  urgency: Urgency,
  liters: Liters,
}

fn read_requests(technician: Technician, edit tx: Tx, day: Day) -> List<RequestRow> {
  tx.all<RequestRow>("""
    select request.*, plot.pipe_id, plot.flow_lpm
    from {access.all_requests(technician)}
    join {access.all_plots(technician)} on plot.id = request.plot_id
    where request.day = {day}
    """)
}

fn RequestRow.need(self, day: Day, tree: Layout) -> Need {
  Need {
    pipe: tree.position(@pipe_id),
    flow: @flow_lpm,
    liters: @liters,
    from: calendar.minute_at_hour(day, @from_hour),
    until: calendar.minute_at_hour(day, @until_hour),
  }
}

data OutcomeRow is Row {
  request_id: Int,
  position: Int,
  unmet_liters: Liters,
  reason: Reason?,
  pipe_id: Int?,
}

fn describe(tree: Layout, limit: Limit?) -> (Reason?, Int?) {
  match limit {
    none => (none, none)
    some(:capacity(pipe)) => (:capacity, tree.ids[pipe])
    some(:filling(pipe)) => (:filling, tree.ids[pipe])
    some(:hours) => (:hours, none)
  }
}

data TurnRow is Row {
  request_id: Int,
  pipe_id: Int,
  flow_lpm: Flow,
  fills_at: Moment,
  starts_at: Moment,
  ends_at: Moment,
  liters: Liters,
}

fn save(technician: Technician, edit tx: Tx, day: Day, tree: Layout, outcomes: [Outcome]) {
  midnight = calendar.moment_at_hour(day, 0)
  var outcome_rows = List<OutcomeRow>(), turn_rows = List<TurnRow>()
  for position, outcome in outcomes {
    request_id = outcome.request.id
    (reason, pipe_id) = describe(tree, outcome.limit)
    outcome_rows.push(OutcomeRow {
      request_id,
      position,
      unmet_liters: outcome.unmet,
      reason,
      pipe_id,
    })

    for turn in outcome.turns {
      turn_rows.push(TurnRow {
        request_id,
        pipe_id: tree.ids[turn.pipe],
        flow_lpm: turn.flow,
        fills_at: midnight + 1m * turn.opens,
        starts_at: midnight + 1m * turn.starts,
        ends_at: midnight + 1m * turn.ends,
        liters: turn.liters,
      })
    }
  }

  ids = outcomes.map(outcome => outcome.request.id)
  tx.execute("delete from {access.all_turns(technician)} where request_id = any({ids})")
  tx.execute("delete from {access.all_outcomes(technician)} where request_id = any({ids})")
  _ = tx.insert_all(access.all_outcomes(technician), outcome_rows)
  _ = tx.insert_all(access.all_turns(technician), turn_rows)
}

// Replaces any schedule that the day has.
pub fn plan_day(technician: Technician, edit tx: Tx, day: Day, now: Moment) {
  tx.execute("""
    insert into {access.schedules(technician)} (day, planned_at) values ({day}, {now})
    on conflict (day) do update set planned_at = excluded.planned_at
    """)

  tree = layout.read(edit tx)
  shortfalls = read_shortfalls(technician, edit tx, day)
  requests = read_requests(technician, edit tx, day).map(request => planner.Request {
    id: request.id,
    urgency: request.urgency,
    shortfall: shortfalls.get(request.grower_id) else 0,  // A newcomer has never been shorted.
    need: request.need(day, tree),
  })

  save(technician, edit tx, day, tree, planner.plan(tree.network, requests))
}
