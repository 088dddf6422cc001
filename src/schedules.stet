// A technician has a day planned, and reads its schedule.
import error
import json { Json }
import time { Date }
import server/db { Tx }
import server/http
import server/row_ids
import server/verbs { Verbs }
import ./access { Caller, Technician }
import ./calendar { Day }
import ./reports { Report, Request }
import ./valves { Valves }
import ./planning
import ./timing

pub fn add_routes(edit router: http.Router<Caller>) {
  router.with(whole_day, group => {
    // A schedule is too large to keep for a repeat, so a repeat plans the day again.
    group.change("POST /schedules/:day", plan_schedule, key: :ignored)
    group.query("GET /schedules/:day", show_schedule)
  })
}

// For a route that plans or shows a whole day, which can have thousands of requests. Each of 2,000
// pipes can open 750 times, and each opening repeats its pipe's name, so a reply can reach 1 GB.
pub const whole_day = http.Options {
  cpu: timing.time_limit,
  time_limit: timing.time_limit,
  memory: 4 << 30,
}

// Enough to plan a weekend on Friday. A change to one pipe may have to plan all of these days again
// within `timing.time_limit`, and the largest day takes several seconds.
const max_days_to_plan_ahead = 3

data Schedule is Json { day: Date, planned_at: Text, valves: Valves, requests: List<Report> }

// The reply is never kept, so it needn't be searched for rows that are later deleted.
Schedule is row_ids.Searchable { skip planned_at, valves, requests }

fn plan_schedule(technician: Technician, edit tx: Tx, day: Day) -> Schedule {
  now = Clock.now()
  if not (0 <= time.days_between(calendar.day_of(now), day) <= max_days_to_plan_ahead) {
    fail error.new(
      422,
      "only today and the next {max_days_to_plan_ahead} days can be planned",
      code: "out_of_reach",
    )
  }

  planning.plan_day(technician, edit tx, day, now)
  show_schedule(technician, edit tx, day)
}

// The requests are in the order that they were served, followed by any that came too late.
fn show_schedule(technician: Technician, edit tx: Tx, day: Day) -> Schedule {
  planned_at = error.found(
    tx.one<Moment>("select planned_at from {access.schedules(technician)} where day = {day}")
  )
  rows = access.everyone(technician)
  requests = tx.all<Request>("""
    select request.* from {rows.requests}
    left join {rows.outcomes} on outcome.request_id = request.id
    where request.day = {day} order by outcome.position nulls last, request.id
    """)
  Schedule {
    day,
    planned_at: calendar.show(planned_at),
    valves: valves.read(technician, edit tx, day),
    requests: reports.read(edit tx, rows, requests),
  }
}
