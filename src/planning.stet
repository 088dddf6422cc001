// Reads a day's pipes and requests, plans it, and saves the result, all in one transaction.
import error
import sql { Row }
import server/db { Tx }
import ./access { Technician }
import ./bookings { Booking }
import ./calendar { Day, Hour }
import ./network { Flow }
import ./layout { Layout }
import ./orders
import ./outcomes
import ./placement { Need }
import ./ranking { Urgency }
import ./shortfalls
import ./takeover { DayPlan }
import ./timetable { Liters }
import ./timing

data RequestRow is Row {
  id: Int,
  order_id: Int?,
  grower_id: Int,
  pipe_id: Int,
  flow_lpm: Flow,
  from_hour: Hour,
  until_hour: Hour,
  urgency: Urgency,
  liters: Liters,
}

fn read_requests(technician: Technician, edit tx: Tx, day: Day) -> List<RequestRow> {
  tx.all<RequestRow>("""
    select request.*, plot.pipe_id, plot.flow_lpm
    from {access.all_requests(technician)}
    join {access.all_plots(technician)} on plot.id = request.plot_id
    where request.day = {day}
    """)
}

fn RequestRow.need(self, day: Day, tree: Layout) -> Need {
  Need {
    pipe: tree.position(@pipe_id),
    flow: @flow_lpm,
    liters: @liters,
    from: calendar.minute_at_hour(day, @from_hour),
    until: calendar.minute_at_hour(day, @until_hour),
  }
}

pub fn accept_any(_plan: DayPlan, _last: [Booking]) {}

// Plans whatever is left of the day, carrying on any schedule that it has. `slowed_id` is a pipe
// whose filling time has just been lengthened. `review` is shown the new plan and the last one's
// turns, and can fail to refuse it before any time is spent on saving it.
pub fn plan_day(
  technician: Technician,
  edit tx: Tx,
  day: Day,
  now: Moment,
  slowed_id: Int? = none,
  review: fn(DayPlan, [Booking]) fails error.Error = accept_any,
) {
  claim before bookings.save(_, _, _, _, saved) {
    last takeover.plan(_, _, _, _) returned made and saved == made.bookings
  }

  claim before read_requests(_, _, read_day) { orders.make_requests(_, _, read_day) returned _ }

  // Writing this row has the database check the day's turns, at the commit.
  tx.execute("""
    insert into {access.schedules(technician)} (day, planned_at) values ({day}, {now})
    on conflict (day) do update set planned_at = excluded.planned_at
    """)

  orders.make_requests(technician, edit tx, day)
  tree = layout.read(edit tx)
  minute = calendar.minutes_gone(day, timing.takes_effect(now))
  booked = bookings.read(access.turns_on(technician, day), edit tx, day, tree)
  shorted = shortfalls.read(technician, edit tx, day)
  requests = read_requests(technician, edit tx, day).map(row => ranking.Request {
    id: row.id,
    order_id: row.order_id,
    urgency: row.urgency,
    shortfall: shorted.get(row.grower_id) else 0,  // A newcomer has never been shorted.
    need: row.need(day, tree),
  })

  plan =
    takeover.plan(tree.network, booked, requests, minute, slowed_id.map(id => tree.position(id)))
  review(plan, booked)
  outcomes.save(technician, edit tx, tree, requests, plan)
  bookings.save(technician, edit tx, day, tree, plan.bookings)
}
