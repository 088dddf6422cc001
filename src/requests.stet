// Growers ask for water for a plot, within hours of their choice.
import error
import json { Json }
import sql { Row }
import time { Date }
import server/db { Page, Tx }
import server/http { Created }
import server/row
import server/verbs { Verbs }
import ./access { Caller, Grower, Technician, User }
import ./calendar { Day, Hour }
import ./lowering
import ./paging { Paging }
import ./planning
import ./plots
import ./ranking { Urgency }
import ./reports { Report, Request }
import ./schedules
import ./timetable { Liters }
import ./timing

pub fn add_routes(edit router: http.Router<Caller>) {
  router.query("GET /requests", list_requests)
  router.query("GET /requests/:id", show_request)
  router.change("POST /requests", add_request)
  router.with(schedules.whole_day, group => {
    group.change("PATCH /requests/:id", lower_request)
    group.change("DELETE /requests/:id", cancel_request)
  })
}

// A plot's requests can't overlap, so this bounds how many a grower can have waiting.
const max_days_to_ask_ahead = 366

data Filter is http.Query { day: Day? = none }

fn list_requests(user: User, edit tx: Tx, filter: Filter, paging: Paging) -> Page<Report> {
  rows = access.visible(user)
  var wanted = rows.requests
  if filter.day is some(day) { wanted = wanted.where("day = {day}") }
  page = tx.page<Request>(wanted, "id", paging.page())
  Page { items: reports.read(edit tx, rows, page.items), next: page.next }
}

fn show_request(user: User, edit tx: Tx, id: Int) -> Report {
  rows = access.visible(user)
  request = error.found(tx.find<Request>(rows.requests, id))
  reports.read(edit tx, rows, [request])[0]
}

pub type Amount = Liters where it > 0

data NewRequest is Json {
  plot_id: Int,
  day: Day,
  from_hour: Hour,
  until_hour: Hour,
  liters: Amount,
  urgency: Urgency = :normal,
}

pub fn check_hours(from_hour: Hour, until_hour: Hour) {
  if from_hour >= until_hour {
    fail error.with_field(error.bad_request("must be after from_hour"), "until_hour")
  }
}

pub fn check_within_year(day: Day, today: Date) {
  if time.days_between(today, day) > max_days_to_ask_ahead {
    fail error.new(422, "that day is over a year away", code: "too_far_ahead")
  }
}

pub fn check_plot_can_take(liters: Amount, flow: Int, minutes: Int) {
  most = minutes * flow
  if liters > most {
    fail error.new(
      422,
      "the plot takes at most {most} liters in those hours",
      code: "too_many_liters",
    )
  }
}

fn check_not_over(day: Day, until_hour: Hour, now: Moment) {
  if calendar.moment_at_hour(day, until_hour) <= timing.takes_effect(now) {
    fail error.new(422, "those hours are over", code: "hours_over")
  }
}

fn check_not_begun(starts: [Moment], now: Moment) {
  if starts.any(start => start < timing.takes_effect(now)) {
    fail error.conflict("its watering has begun", code: "already_watered")
  }
}

// Refuses a request that couldn't be met even if its plot had the pipes to itself. No pipe would be
// to blame for that, and it would be an easy way to count as shorted.
fn check_request(new: NewRequest, flow: Int, now: Moment) {
  check_hours(new.from_hour, new.until_hour)
  check_not_over(new.day, new.until_hour, now)
  check_within_year(new.day, calendar.day_of(now))
  soonest = timing.takes_effect(now)
  from =
    max(calendar.minute_at_hour(new.day, new.from_hour), calendar.minutes_gone(new.day, soonest))
  check_plot_can_take(new.liters, flow, calendar.minute_at_hour(new.day, new.until_hour) - from)
}

fn add_request(grower: Grower, edit tx: Tx, new: NewRequest) -> Created<Request> {
  plots.wait_for_changes(edit tx, new.plot_id)
  check_request(new, plots.own_flow(grower, edit tx, new.plot_id), Clock.now())

  added = tx.execute_one<Request>("""
    insert into {access.own_requests(grower)} (plot_id, day, from_hour, until_hour, urgency, liters)
    values ({new.plot_id}, {new.day}, {new.from_hour}, {new.until_hour}, {new.urgency}, {new.liters})
    returning *
    """) catch e {
    if e.cause is not :duplicate("one_request_at_a_time") { fail e }
    fail error.conflict("the plot has a request in those hours", code: "overlap")
  }

  Created(row.required(added))
}

// This has no upper bound, since any number that's too large gets `not_lower`.
type Positive = Int where it > 0
data Lowering is Json { liters: Positive }

fn lower_request(user: User, edit tx: Tx, id: Int, body: http.Later<Lowering>) -> Report {
  request = error.found(tx.find<Request>(access.own_requests(user.caller), id))
  (liters, now) = (body.read().liters, Clock.now())
  turns = access.visible(user).turns
  check_not_begun(tx.all<Moment>("select starts_at from {turns} where request_id = {id}"), now)
  check_not_over(request.day, request.until_hour, now)
  if liters > request.liters {
    fail error.new(422, "it only asks for {request.liters} liters", code: "not_lower")
  }

  if liters < request.liters { lowering.lower(user.caller, edit tx, request, liters, now) }

  show_request(user, edit tx, id)
}

// Other turns may count on a planned one to keep the pipes full. So dropping it means planning the
// day again, which only a technician may do.
fn cancel_request(user: User, edit tx: Tx, id: Int) {
  if user.staff is some(technician) { return cancel_and_replan(technician, edit tx, id) }

  outcomes = access.visible(user).outcomes
  if tx.one<Int>("select request_id from {outcomes} where request_id = {id}") is not none {
    fail error.conflict("it's been planned, so ask a technician", code: "already_planned")
  }

  tx.must_change("delete from {access.own_requests(user.caller)} where id = {id}")
}

data TurnTimes is Row { fills_at: Moment, starts_at: Moment }

fn cancel_and_replan(technician: Technician, edit tx: Tx, id: Int) {
  now = Clock.now()
  turns = tx.all<TurnTimes>("select * from {access.all_turns(technician)} where request_id = {id}")
  check_not_begun(turns.map(turn => turn.starts_at), now)

  day = error.found(
    tx.execute_one<Day>(
      "delete from {access.all_requests(technician)} where id = {id} returning day"
    )
  )
  if turns.is_empty() { return }
  was_filling = turns.any(turn => turn.fills_at < timing.takes_effect(now))
  planning.plan_day(technician, edit tx, day, now, review: (plan, last) => {
    if was_filling and plan.is_worse_than(last) {
      fail error.conflict(
        "another request would lose water without its filling",
        code: "needed_for_filling",
      )
    }
  })
}
