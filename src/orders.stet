// Growers leave standing orders, which ask for the same water on many days.
import error
import json { Json }
import sql { Row }
import time { Date }
import server/db { Page, Tx }
import server/http { Created }
import server/row
import server/verbs { Verbs }
import ./access { Caller, Grower, Technician, User }
import ./calendar { Day, Hour }
import ./paging { Paging }
import ./plots
import ./ranking { Urgency }
import ./requests { Amount }

pub fn add_routes(edit router: http.Router<Caller>) {
  // These routes plan nothing, and can't write a request or what's been planned for it.
  claim never uses access.own_requests
  claim never uses access.all_requests
  claim never uses access.all_outcomes
  claim never uses access.editable_turns

  router.read("GET /orders", list_orders)
  router.query("GET /orders/:id", show_order)
  router.change("POST /orders", add_order)
  router.change("PATCH /orders/:id", change_order)
  router.change("DELETE /orders/:id", remove_order)
}

const max_orders_per_plot = 48

type Weekday = Int where 1 <= it <= 7  // 1 is Monday.
type Weekdays = List<Weekday> where not it.is_empty(), "can't be empty"
type SkipDays = List<Day> where it.size <= 366, "must have at most 366 dates"

data Order is Json, Row {
  id: Int,
  grower_id: Int,
  plot_id: Int,
  first_day: Day,
  last_day: Day,
  weekdays: Weekdays,
  skip_days: SkipDays,
  from_hour: Hour,
  until_hour: Hour,
  urgency: Urgency,
  liters: Amount,
}

// `make_requests` has the same rule in SQL.
fn Order.covers(self, day: Date) -> Bool {
  @first_day <= day <= @last_day
    and @weekdays.has(day.weekday())
    and not @skip_days.any(skipped => skipped == day)
}

// Whether two orders share an hour on a day that both cover, from today on.
fn Order.overlaps(self, other: Order, today: Date) -> Bool {
  claim result == any day: Date {
    day >= today and @covers(day) and other.covers(day) and any hour in 0..24 {
      @from_hour <= hour < @until_hour and other.from_hour <= hour < other.until_hour
    }
  }

  max(@from_hour, other.from_hour) < min(@until_hour, other.until_hour)
    and today.through(@last_day).any(day => @covers(day) and other.covers(day))
}

fn list_orders(user: User, paging: Paging) -> Page<Order> {
  db.page<Order>(access.visible_orders(user), "id", paging.page())
}

fn show_order(user: User, edit tx: Tx, id: Int) -> Order {
  error.found(tx.find<Order>(access.visible_orders(user), id))
}

data NewOrder is Json {
  plot_id: Int,
  first_day: Day,
  last_day: Day,
  weekdays: Weekdays = [1, 2, 3, 4, 5, 6, 7],
  skip_days: SkipDays = [],
  from_hour: Hour,
  until_hour: Hour,
  urgency: Urgency = :normal,
  liters: Amount,
}

fn sorted_unique<T: Key + Ordered + Copy>(items: [T]) -> List<T> { Set.of(items).keys().sorted() }

fn check_days(first_day: Day, last_day: Day) {
  if last_day < first_day {
    fail error.with_field(error.bad_request("can't be before first_day"), "last_day")
  }
}

// An order is for many days, so it counts 60 minutes to an hour, whatever the clocks do.
fn check_fits_ordinary_day(liters: Amount, flow: Int, from_hour: Hour, until_hour: Hour) {
  requests.check_plot_can_take(liters, flow, (until_hour - from_hour) * 60)
}

// Call this once the order is written. A refusal rolls that back.
fn check_no_overlap(grower: Grower, edit tx: Tx, order: Order, today: Date) {
  others = tx.all<Order>("""
    select * from {access.own_orders(grower)} where plot_id = {order.plot_id} and id <> {order.id}
    """)
  if others.any(other => order.overlaps(other, today)) {
    fail error.conflict("the plot has an order in those hours", code: "overlap")
  }
}

fn add_order(grower: Grower, edit tx: Tx, new: NewOrder) -> Created<Order> {
  (flow, today) = (plots.own_flow(grower, edit tx, new.plot_id), calendar.day_of(Clock.now()))
  requests.check_hours(new.from_hour, new.until_hour)
  check_days(new.first_day, new.last_day)
  if new.first_day <= today {
    fail error.new(422, "an order must begin after today", code: "too_soon")
  }

  requests.check_within_year(new.last_day, today)
  check_fits_ordinary_day(new.liters, flow, new.from_hour, new.until_hour)

  orders = access.own_orders(grower)
  held = row.required(tx.one<Int>("select count(*) from {orders} where plot_id = {new.plot_id}"))
  if held >= max_orders_per_plot {
    fail error.conflict("the plot has too many orders", code: "too_many_orders")
  }

  added = row.required(tx.execute_one<Order>("""
    insert into {orders}
      (plot_id, first_day, last_day, weekdays, skip_days, from_hour, until_hour, urgency, liters)
    values ({new.plot_id}, {new.first_day}, {new.last_day},
      {sorted_unique(new.weekdays)}::integer[], {sorted_unique(new.skip_days)}::date[],
      {new.from_hour}, {new.until_hour}, {new.urgency}, {new.liters})
    returning *
    """))
  check_no_overlap(grower, edit tx, added, today)
  Created(added)
}

data Terms is Json, Row {
  last_day: Day,
  weekdays: Weekdays,
  skip_days: SkipDays,
  from_hour: Hour,
  until_hour: Hour,
  urgency: Urgency,
  liters: Amount,
}

data Editable is Row { id: Int, plot_id: Int, first_day: Day, terms: Terms }

fn change_order(grower: Grower, edit tx: Tx, id: Int, patch: http.Patch<Terms>) -> Order {
  (orders, today) = (access.own_orders(grower), calendar.day_of(Clock.now()))
  before = error.found(tx.find<Editable>(orders, id))
  var terms = patch.applied_to(before.terms)
  terms.weekdays = sorted_unique(terms.weekdays)
  terms.skip_days = sorted_unique(terms.skip_days)

  requests.check_hours(terms.from_hour, terms.until_hour)
  check_days(before.first_day, terms.last_day)
  requests.check_within_year(terms.last_day, today)

  // The plot's flow may have been lowered since, which mustn't stop its grower from skipping a day.
  if (terms.liters, terms.from_hour, terms.until_hour)
      != (before.terms.liters, before.terms.from_hour, before.terms.until_hour) {
    flow = plots.own_flow(grower, edit tx, before.plot_id)
    check_fits_ordinary_day(terms.liters, flow, terms.from_hour, terms.until_hour)
  }

  tx.save(orders, before, Editable { ..before, terms })
  changed = row.required(tx.find<Order>(orders, id))
  check_no_overlap(grower, edit tx, changed, today)
  changed
}

fn remove_order(user: User, edit tx: Tx, id: Int) {
  if user.staff is some(technician) {
    tx.must_change("delete from {access.all_orders(technician)} where id = {id}")
  } else {
    tx.must_change("delete from {access.own_orders(user.caller)} where id = {id}")
  }
}

// Gives each order that covers the day its one chance at it. This runs in the plan's transaction,
// so a plan that fails spends none. The database picks the orders, since all of their skipped days
// can come to millions.
pub fn make_requests(technician: Technician, edit tx: Tx, day: Day) {
  orders = access.all_orders(technician)
  ids = tx.execute_all<Int>("""
    insert into {access.spent_chances(technician)} (order_id, day)
    select id, {day}::date from {orders}
    where {day}::date between first_day and last_day
      and {day.weekday()}::integer = any(weekdays) and {day}::date <> all(skip_days)
    on conflict do nothing returning order_id
    """)

  // The conflict is with a request that the plot has in those hours. If that's only just been
  // typed, the plan starts again.
  tx.execute("""
    insert into {access.all_requests(technician)}
      (order_id, grower_id, plot_id, day, from_hour, until_hour, urgency, liters)
    select id, grower_id, plot_id, {day}::date, from_hour, until_hour, urgency, liters
    from {orders} where id = any({ids}) order by id
    on conflict do nothing
    """)
}
