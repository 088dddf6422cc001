// Reads a day's pipes and requests, plans it, and saves the result, all in one transaction.
import error
import sql { Row }
import server/db { Tx }
import ./access { Grower, SharedDay, Technician }
import ./bookings { Booking }
import ./calendar { Day, Hour }
import ./network { Flow }
import ./layout { Layout }
import ./orders
import ./outcomes
import ./placement { Need }
import ./ranking { Urgency }
import ./reports
import ./shortfalls
import ./takeover { DayPlan }
import ./timetable { Liters }
import ./timing
import ./trimming

data RequestRow is Row {
  id: Int,
  order_id: Int?,
  grower_id: Int,
  pipe_id: Int,
  flow_lpm: Flow,
  from_hour: Hour,
  until_hour: Hour,
  urgency: Urgency,
  liters: Liters,
}

fn read_requests(technician: Technician, edit tx: Tx, day: Day) -> List<RequestRow> {
  tx.all<RequestRow>("""
    select request.*, plot.pipe_id, plot.flow_lpm
    from {access.all_requests(technician)}
    join {access.all_plots(technician)} on plot.id = request.plot_id
    where request.day = {day}
    """)
}

fn RequestRow.need(self, day: Day, tree: Layout) -> Need {
  Need {
    pipe: tree.position(@pipe_id),
    flow: @flow_lpm,
    liters: @liters,
    from: calendar.minute_at_hour(day, @from_hour),
    until: calendar.minute_at_hour(day, @until_hour),
  }
}

pub fn accept_any(_plan: DayPlan, _last: [Booking]) {}

// Plans whatever is left of the day, carrying on any schedule that it has. `slowed_id` is a pipe
// whose filling time has just been lengthened. `review` is shown the new plan and the last one's
// turns, and can fail to refuse it before any time is spent on saving it.
pub fn plan_day(
  technician: Technician,
  edit tx: Tx,
  day: Day,
  now: Moment,
  slowed_id: Int? = none,
  review: fn(DayPlan, [Booking]) fails error.Error = accept_any,
) {
  claim before bookings.save(_, _, _, _, saved) {
    last takeover.plan(_, _, _, _) returned made and saved == made.bookings
  }

  claim before read_requests(_, _, read_day) { orders.make_requests(_, _, read_day) returned _ }

  // Writing this row has the database check the day's turns, at the commit.
  tx.execute("""
    insert into {access.schedules(technician)} (day, planned_at) values ({day}, {now})
    on conflict (day) do update set planned_at = excluded.planned_at
    """)

  orders.make_requests(technician, edit tx, day)
  tree = layout.read(edit tx)
  minute = calendar.minutes_gone(day, timing.takes_effect(now))
  booked = bookings.read(technician, edit tx, day, tree)
  shorted = shortfalls.read(technician, edit tx, day)
  requests = read_requests(technician, edit tx, day).map(row => ranking.Request {
    id: row.id,
    order_id: row.order_id,
    urgency: row.urgency,
    shortfall: shorted.get(row.grower_id) else 0,  // A newcomer has never been shorted.
    need: row.need(day, tree),
  })

  plan =
    takeover.plan(tree.network, booked, requests, minute, slowed_id.map(id => tree.position(id)))
  review(plan, booked)
  outcomes.save(technician, edit tx, tree, requests, plan)
  bookings.save(technician, edit tx, day, tree, plan.bookings)
}

// ## Asking for less

// Fits what's planned for a request, if anything, to fewer liters. It plans nothing again.
pub fn lower(grower: Grower, edit tx: Tx, request: reports.Request, liters: Liters, now: Moment) {
  claim before bookings.save_changes(_, _, _, _, _, saved) {
    last trimming.trim(_, _, _, _, _) returned made and made == saved
  }

  (id, day, outcomes) = (request.id, request.day, access.own_outcomes(grower))
  unmet = tx.one<Int>("select unmet_liters from {outcomes} where request_id = {id}") else return
  scheduled = request.liters - unmet
  if liters < scheduled {
    SharedDay { schedule, turns } = access.shared_day(grower, id)

    // This has the database check the day's turns at the commit. It comes first, so that a call
    // which has lost a race for the day starts again before it has done any work.
    tx.must_change("update {schedule} set trimmed_at = {now}")

    tree = layout.read(edit tx)
    minute = calendar.minutes_gone(day, timing.takes_effect(now))
    booked = bookings.read_shared(turns, edit tx, day, tree)
    trimmed = trimming.trim(tree.network, booked, id, liters, minute) else fail error.conflict(
      "another turn needs that watering to keep its pipes full",
      code: "needed_for_filling",
    )
    bookings.save_changes(turns, edit tx, day, tree, booked, trimmed)
    tx.must_change("""
      update {access.own_requests(grower)} set cut_liters = cut_liters + {scheduled - liters}
      where id = {id}
      """)
  }

  changes: sql.Assign<access.Outcomes> = if liters > scheduled {
    "unmet_liters = {liters - scheduled}"
  } else {
    "unmet_liters = 0, reason = null, pipe_id = null"
  }

  tx.must_change("update {outcomes} set {changes} where request_id = {id}")
}
