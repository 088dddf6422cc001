// Reads a day's pipes and requests, plans it, and saves the result, all in one transaction.
import error
import sql { Row }
import server/db { Tx }
import ./access { Grower, SharedDay, Technician }
import ./bookings { Booking }
import ./bottleneck { Limit, Past }
import ./calendar { Day, Hour }
import ./draft { Outcome }
import ./network { Flow }
import ./layout { Layout }
import ./orders
import ./placement { Need }
import ./ranking { Urgency }
import ./reports { Reason }
import ./takeover { DayPlan }
import ./timetable { Liters }
import ./trimming

data LastTime is Row { grower_id: Int, liters: Int, unmet_liters: Int }

// For each grower who asks for water on this day, the share that went unmet on their last planned
// day before it. Watering that they gave up counts as asked for and delivered.
fn read_shortfalls(technician: Technician, edit tx: Tx, day: Day) -> Map<Int, Size> {
  (requests, outcomes) = (access.all_requests(technician), access.all_outcomes(technician))
  rows = tx.all<LastTime>("""
    with last_day as materialized (
      select grower.id as grower_id, (
        select request.day from {requests} join {outcomes} on outcome.request_id = request.id
        where request.grower_id = grower.id and request.day < {day}
        order by request.day desc limit 1) as day
      from (select distinct grower_id as id from {requests} where day = {day}) grower)
    select request.grower_id, sum(request.liters + request.cut_liters)::bigint as liters,
      sum(outcome.unmet_liters)::bigint as unmet_liters
    from last_day
    join {requests} on request.grower_id = last_day.grower_id and request.day = last_day.day
    join {outcomes} on outcome.request_id = request.id
    group by request.grower_id
    """)
  Map.of(rows, last => (last.grower_id, ranking.shortfall(last.unmet_liters, last.liters)))
}

data RequestRow is Row {
  id: Int,
  order_id: Int?,
  grower_id: Int,
  pipe_id: Int,
  flow_lpm: Flow,
  from_hour: Hour,
  until_hour: Hour,
  urgency: Urgency,
  liters: Liters,
  last_reason: Reason?,
  last_pipe_id: Int?,
}

fn read_requests(technician: Technician, edit tx: Tx, day: Day) -> List<RequestRow> {
  tx.all<RequestRow>("""
    select request.*, plot.pipe_id, plot.flow_lpm,
      outcome.reason as last_reason, outcome.pipe_id as last_pipe_id
    from {access.all_requests(technician)}
    join {access.all_plots(technician)} on plot.id = request.plot_id
    left join {access.all_outcomes(technician)} on outcome.request_id = request.id
    where request.day = {day}
    """)
}

fn RequestRow.need(self, day: Day, tree: Layout) -> Need {
  Need {
    pipe: tree.position(@pipe_id),
    flow: @flow_lpm,
    liters: @liters,
    from: calendar.minute_at_hour(day, @from_hour),
    until: calendar.minute_at_hour(day, @until_hour),
  }
}

data OutcomeRow is Row {
  request_id: Int,
  position: Int,
  unmet_liters: Liters,
  reason: Reason?,
  pipe_id: Int?,
}

fn RequestRow.last_limit(self, tree: Layout) -> Limit? {
  match try @last_reason {
    :capacity => :capacity(tree.position(try @last_pipe_id))
    :filling => :filling(tree.position(try @last_pipe_id))
    :hours => :hours
  }
}

// The reason and the pipe that are saved for a request.
fn RequestRow.describe(
  self,
  day: Day,
  tree: Layout,
  outcome: Outcome,
  own: [Booking],
) -> (Reason?, Int?) {
  found = outcome.limit() else return (none, none)
  rest = outcome.request.need
  watered =
    own.filter(each => each.turn.ends <= rest.from).sum(each => each.turn.ends - each.turn.starts)
  missed_minutes = rest.from - calendar.minute_at_hour(day, @from_hour) - watered
  past = Past { limit: @last_limit(tree), missed_minutes }
  match bottleneck.limit_to_save(found, rest, outcome.unmet, past) {
    :capacity(pipe) => (:capacity, tree.ids[pipe])
    :filling(pipe) => (:filling, tree.ids[pipe])
    :hours => (:hours, none)
  }
}

fn save(
  technician: Technician,
  edit tx: Tx,
  day: Day,
  tree: Layout,
  requests: [RequestRow],
  plan: DayPlan,
) {
  by_id = Map.of(requests, request => (request.id, request))
  booked = plan.bookings.group_by(each => each.request_id)
  var rows = List<OutcomeRow>()
  for position, outcome in plan.outcomes {
    request_id = outcome.request.id
    request = by_id.get(request_id) else panic("each outcome is for one of the requests")
    (reason, pipe_id) = request.describe(day, tree, outcome, booked.get(request_id) else [])
    rows.push(OutcomeRow { request_id, position, unmet_liters: outcome.unmet, reason, pipe_id })
  }

  ids = rows.map(row => row.request_id)
  tx.execute("delete from {access.all_outcomes(technician)} where request_id = any({ids})")
  _ = tx.insert_all(access.all_outcomes(technician), rows)
  bookings.save(technician, edit tx, day, tree, plan.bookings)
}

// A request that plans has to end in this time, so that its plan is saved before `takes_effect`.
pub const time_limit = 60s

// When a change that's made now reaches the valves. That's a whole minute at least 60 seconds away,
// so whatever works them has time to hear of it.
pub fn takes_effect(now: Moment) -> Moment {
  claim result.micros() % 60_000_000 == 0
  claim if now >= Moment.epoch() { time_limit < result - now <= 120s }

  Moment.from_seconds((now.seconds() / 60 + 2) * 60)
}

// Plans whatever is left of the day, carrying on any schedule that it has. `slowed_id` is a pipe
// whose filling time has just been lengthened. `was_filling` is for a request that's just been
// cancelled while it filled its pipes, which is refused if the new plan would be worse.
pub fn plan_day(
  technician: Technician,
  edit tx: Tx,
  day: Day,
  now: Moment,
  slowed_id: Int? = none,
  was_filling: Bool = false,
) {
  claim before bookings.save(_, _, _, _, saved) {
    last takeover.plan(_, _, _, _) returned made and saved == made.bookings
  }

  claim before read_requests(_, _, read_day) { orders.make_requests(_, _, read_day) returned _ }

  // Writing this row has the database check the day's turns, at the commit.
  tx.execute("""
    insert into {access.schedules(technician)} (day, planned_at) values ({day}, {now})
    on conflict (day) do update set planned_at = excluded.planned_at
    """)

  orders.make_requests(technician, edit tx, day)
  tree = layout.read(edit tx)
  minute = calendar.minutes_gone(day, takes_effect(now))
  booked = bookings.read(technician, edit tx, day, tree)
  shortfalls = read_shortfalls(technician, edit tx, day)
  rows = read_requests(technician, edit tx, day)
  requests = rows.map(row => ranking.Request {
    id: row.id,
    order_id: row.order_id,
    urgency: row.urgency,
    shortfall: shortfalls.get(row.grower_id) else 0,  // A newcomer has never been shorted.
    need: row.need(day, tree),
  })

  plan =
    takeover.plan(tree.network, booked, requests, minute, slowed_id.map(id => tree.position(id)))
  if was_filling and plan.is_worse_than(booked) {
    fail error.conflict(
      "another request would lose water without its filling",
      code: "needed_for_filling",
    )
  }

  save(technician, edit tx, day, tree, rows, plan)
}

// ## Planning again after a change

// The days go in order, since each decides who was shorted for the next.
pub fn replan(
  technician: Technician,
  edit tx: Tx,
  days: [Day],
  now: Moment,
  slowed_id: Int? = none,
) {
  for day in Set.of(days).keys().sorted_by(day => day.day_number()) {
    plan_day(technician, edit tx, day, now, slowed_id)
  }
}

data PipeInUse is Row { day: Day, pipe_id: Int }

// The days on which water is still to run through a pipe.
pub fn days_using_pipe(technician: Technician, edit tx: Tx, id: Int, now: Moment) -> List<Day> {
  tree = layout.read(edit tx)
  in_use = tx.all<PipeInUse>("""
    select distinct request.day, turn.pipe_id
    from {access.all_requests(technician)}
    join {access.all_turns(technician)} on turn.request_id = request.id
    where request.day >= {calendar.day_of(now)} and turn.ends_at > {takes_effect(now)}
    """)
  in_use.filter(each => tree.feeds(id, each.pipe_id)).map(each => each.day)
}

data Deadline is Row { day: Day, until_hour: Hour }

// The days on which a plot has a planned request whose hours aren't over, even one with no turns.
pub fn days_planned_for_plot(
  technician: Technician,
  edit tx: Tx,
  id: Int,
  now: Moment,
) -> List<Day> {
  deadlines = tx.all<Deadline>("""
    select request.day, request.until_hour
    from {access.all_requests(technician)}
    join {access.all_outcomes(technician)} on outcome.request_id = request.id
    where request.plot_id = {id} and request.day >= {calendar.day_of(now)}
    """)
  deadlines
    .filter(each => calendar.moment_at_hour(each.day, each.until_hour) > takes_effect(now))
    .map(each => each.day)
}

// ## Asking for less

// Fits what's planned for a request, if anything, to fewer liters. It plans nothing again.
pub fn lower(grower: Grower, edit tx: Tx, request: reports.Request, liters: Liters, now: Moment) {
  claim before bookings.save_changes(_, _, _, _, _, saved) {
    last trimming.trim(_, _, _, _, _) returned made and made == saved
  }

  (id, day, outcomes) = (request.id, request.day, access.own_outcomes(grower))
  unmet = tx.one<Int>("select unmet_liters from {outcomes} where request_id = {id}") else return
  scheduled = request.liters - unmet
  if liters < scheduled {
    SharedDay { schedule, turns } = access.shared_day(grower, id)

    // This has the database check the day's turns at the commit. It comes first, so that a call
    // which has lost a race for the day starts again before it has done any work.
    tx.must_change("update {schedule} set trimmed_at = {now}")

    tree = layout.read(edit tx)
    minute = calendar.minutes_gone(day, takes_effect(now))
    booked = bookings.read_shared(turns, edit tx, day, tree)
    trimmed = trimming.trim(tree.network, booked, id, liters, minute) else fail error.conflict(
      "another turn needs that watering to keep its pipes full",
      code: "needed_for_filling",
    )
    bookings.save_changes(turns, edit tx, day, tree, booked, trimmed)
    tx.must_change("""
      update {access.own_requests(grower)} set cut_liters = cut_liters + {scheduled - liters}
      where id = {id}
      """)
  }

  changes: sql.Assign<access.Outcomes> = if liters > scheduled {
    "unmet_liters = {liters - scheduled}"
  } else {
    "unmet_liters = 0, reason = null, pipe_id = null"
  }

  tx.must_change("update {outcomes} set {changes} where request_id = {id}")
}
