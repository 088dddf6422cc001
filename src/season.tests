// Draws requests, orders, plans, cancellations and changes over three days, and sends them through
// the routes as the clock moves. A plain model, written from NOTES.md and README.md, says what each
// should do.
import json
import sim
import time
import server/scenarios { TestClient, as_user, checkpoint, move_clock }
import ./published { Figures, LimitedBy, Pipe, Plot, Report, Schedule, Turn, minutes_between }

fn draw(low: Int, high: Int) -> Int { low + Sim.below(high - low + 1) }

fn now() -> Moment { Moment.from_ms(checkpoint().at) }

// The first whole minute that's over 60 seconds away.
fn takeover() -> Moment { (now() + 60s + 1ms).round_up(1m) }

// `hours` has the moments at which the clocks first reach 00:00 to 04:00. Requests keep to those
// few, so that they're in each other's way.
data Day { date: Text, hours: List<Moment>, schedule: Schedule? = none }

fn Day.new(date: Str, offset: Str, hours_gone: [Int] = [0, 1, 2, 3, 4]) -> Day {
  midnight = time.parse("{date}T00:00:00{offset}") else panic("the test's date is valid")
  Day { date, hours: hours_gone.map(hours => midnight + 1h * hours) }
}

// The clocks change on the second day.
fn draw_days() -> List<Day> {
  if draw(0, 1) == 0 {
    forward = Day("2027-03-28", "+01:00", [0, 1, 2, 2, 3])
    [Day("2027-03-27", "+01:00"), forward, Day("2027-03-29", "+02:00")]
  } else {
    back = Day("2027-10-31", "+02:00", [0, 1, 2, 4, 5])
    [Day("2027-10-30", "+02:00"), back, Day("2027-11-01", "+01:00")]
  }
}

fn Day.reports(self) -> List<Report> { (@schedule else return []).requests }

fn Day.report(self, id: Int) -> Report? { @reports().first_where(report => report.id == id) }

const urgencies: [Str; 3] = ["low", "normal", "high"]

data Request {
  plot_id: Int,
  day: Size,
  from_hour: Int,
  until_hour: Int,
  liters: Int,
  urgency: Int,
  order_id: Int? = none,
}

fn Request.shares_an_hour(self, other: Request) -> Bool {
  @plot_id == other.plot_id and @from_hour < other.until_hour and other.from_hour < @until_hour
}

fn Request.figures(self) -> json.Writer {
  json.object()
    .put("liters", @liters)
    .put("from_hour", @from_hour)
    .put("until_hour", @until_hour)
    .put("urgency", urgencies[@urgency])
}

// `first` is what it asks for on its first day.
data Order { first: Request, last_day: Size, weekdays: List<Int>, skipped: List<Size> }

// The three days are a Saturday, a Sunday and a Monday.
fn Order.covers(self, day: Size) -> Bool {
  @first.day <= day <= @last_day and @weekdays.has([6, 7, 1][day]) and not @skipped.has(day)
}

data Grower { id: Int, client: TestClient }

pub type Season {
  technician: TestClient,
  owners: Map<Int, Grower>,  // by plot
  history: List<Figures>,
  days: List<Day>,
  today: Size = 0,
  requests: Map<Int, Request> = Map(),
  cut_liters: Map<Int, Int> = Map(),  // by request, the planned watering that's been given up
  orders: Map<Int, Order> = Map(),
  spent_chances: Set<(Int, Size)> = Set(),  // by order and day
  asked: List<Int> = [],  // the ids of the orders and typed requests, as they were sent
}

// Records four pipes, and five plots of three growers, shortly before the first day.
pub fn Season.new(take technician: TestClient) -> Season {
  days = draw_days()
  move_clock(days[0].hours[0] - 10m - now())

  var figures = Figures { since: now(), pipes: Map(), plots: Map() }, owners = Map<Int, Grower>()
  for at in 0..4 {
    parent_id: Int? = if at == 0 { none } else { sim.one_of(figures.pipes.keys()) }
    pipe = Pipe { parent_id, limit: draw(4, 9), fill_minutes: draw(0, 9) }
    body = settings(pipe).put("name", "{at}").put("parent_id", parent_id)
    figures.pipes[technician.post("/pipes", body.finish()).int_at("id")] = pipe
  }

  growers = ["ana", "bea", "carmen"].map(name => {
    body = json.object().put("name", name).put("role", "grower")
    id = technician.post("/accounts", body.finish()).int_at("id")
    token = technician.post("/accounts/{id}/token", "").text_at("token")
    Grower { id, client: as_user(name).with_header("authorization", "Bearer {token}") }
  })

  for at in 0..5 {
    plot = Plot { pipe_id: sim.one_of(figures.pipes.keys()), flow: draw(2, 5) }
    body = json.object()
      .put("name", "{at}")
      .put("grower_id", growers[at % 3].id)
      .put("pipe_id", plot.pipe_id)
      .put("flow_lpm", plot.flow)
    id = technician.post("/plots", body.finish()).int_at("id")
    figures.plots[id] = plot
    owners[id] = growers[at % 3]
  }

  Season { technician, owners, history: [figures], days }
}

fn settings(pipe: Pipe) -> json.Writer {
  json.object().put("limit_lpm", pipe.limit).put("fill_minutes", pipe.fill_minutes)
}

fn Season.figures(self) -> read Figures { @history[@history.size - 1] }

// ## Calls
// Each expects its exact status, and returns the days that it should have had planned.

fn Season.draw_day(self) -> Size {
  if draw(0, 3) == 0 { draw(0, 2) } else { @today }
}

fn Season.is_over(self, day: Size) -> Bool {
  @days.get(day + 1) is some(next) and now() >= next.hours[0]
}

fn Season.is_taken(self, request: Request) -> Bool {
  @requests.any((_, other) => other.day == request.day and other.shares_an_hour(request))
}

fn Season.ask(edit self) -> List<Size> {
  (plot_id, day, from_hour) = (sim.one_of(@owners.keys()), @draw_day(), draw(0, 3))
  until_hour = draw(from_hour + 1, 4)
  (from, until) = (@days[day].hours[from_hour], @days[day].hours[until_hour])
  most = minutes_between(max(from, takeover()), until).size * @figures().plots[plot_id].flow
  liters = max(sim.one_of([most + 1, most, most, most, most / 2, draw(0, most), draw(0, most)]), 1)
  request = Request {
    plot_id,
    day,
    from_hour,
    until_hour,
    liters,
    urgency: sim.one_of([0, 1, 1, 1, 1, 2]),
  }

  body = request.figures().put("plot_id", plot_id).put("day", @days[day].date)
  reply = @owners[plot_id].client.post("/requests", body.finish())
  if until <= takeover() {
    expect reply.status() == 422 and reply.text_at("code") == "hours_over"
  } else if liters > most {
    expect reply.status() == 422 and reply.text_at("code") == "too_many_liters"
  } else if @is_taken(request) {
    expect reply.status() == 409 and reply.text_at("code") == "overlap"
  } else {
    expect reply.status() == 201
    @requests[reply.int_at("id")] = request
    @asked.push(reply.int_at("id"))
  }

  []
}

fn Season.most_liters(self, request: Request) -> Int {
  (request.until_hour - request.from_hour) * 60 * @figures().plots[request.plot_id].flow
}

fn Season.draw_order(self, plot_id: Int, day: Size) -> Order {
  from_hour = draw(0, 3)
  until_hour = draw(from_hour + 1, min(from_hour + 2, 4))
  var first = Request {
    plot_id,
    day,
    from_hour,
    until_hour,
    liters: 0,
    urgency: sim.one_of([0, 1, 1, 2]),
  }

  most = @most_liters(first)
  first.liters = sim.one_of([most + 1, most, most, most / 2, draw(1, most), draw(1, most)])
  Order {
    first,
    last_day: sim.one_of([2, draw(day, 2)]),
    weekdays: [6, 7, 1].filter(_ => draw(0, 5) > 0) + [3],
    skipped: if draw(0, 2) == 0 { [draw(0, 2)] } else { [] },
  }
}

fn Season.terms(self, order: Order) -> json.Writer {
  order.first.figures()
    .put("last_day", @days[order.last_day].date)
    .put("weekdays", order.weekdays)
    .put("skip_days", order.skipped.map(day => copy @days[day].date))
}

fn Season.has_rival(self, order: Order, own_id: Int?) -> Bool {
  @orders.any((id, other) => {
    own_id != id and other.first.shares_an_hour(order.first) and any day in 0..@days.size {
      not @is_over(day) and order.covers(day) and other.covers(day)
    }
  })
}

fn Season.order(edit self) -> List<Size> {
  (plot_id, day) = (sim.one_of(@owners.keys()), draw(@today, min(@today + 1, 2)))
  order = @draw_order(plot_id, day)
  body = @terms(order).put("plot_id", plot_id).put("first_day", @days[day].date)
  reply = @owners[plot_id].client.post("/orders", body.finish())
  if now() >= @days[day].hours[0] {
    expect reply.status() == 422 and reply.text_at("code") == "too_soon"
  } else if order.first.liters > @most_liters(order.first) {
    expect reply.status() == 422 and reply.text_at("code") == "too_many_liters"
  } else if @has_rival(order, none) {
    expect reply.status() == 409 and reply.text_at("code") == "overlap"
  } else {
    expect reply.status() == 201
    @orders[reply.int_at("id")] = order
    @asked.push(reply.int_at("id"))
  }

  []
}

fn Season.change_order(edit self) -> List<Size> {
  if @orders.is_empty() { return [] }
  id = sim.one_of(@orders.keys())
  before = @orders[id].first
  var order = @draw_order(before.plot_id, before.day)
  if draw(0, 1) == 0 { order.first = before }

  reply = @owners[before.plot_id].client.patch("/orders/{id}", @terms(order).finish())
  is_resized = Request { ..order.first, urgency: before.urgency } != before
  if is_resized and order.first.liters > @most_liters(order.first) {
    expect reply.status() == 422 and reply.text_at("code") == "too_many_liters"
  } else if @has_rival(order, id) {
    expect reply.status() == 409 and reply.text_at("code") == "overlap"
  } else {
    expect reply.status() == 200
    @orders[id] = order
  }

  []
}

fn Season.delete_order(edit self) -> List<Size> {
  if @orders.is_empty() { return [] }
  id = sim.one_of(@orders.keys())
  expect @owners[@orders[id].first.plot_id].client.delete("/orders/{id}").status() == 204
  _ = @orders.swap_remove(id)
  []
}

fn Season.plan(self, day: Size) -> List<Size> {
  is_over = @is_over(day)
  reply = @technician.post("/schedules/{@days[day].date}", "")
  expect reply.status() == if is_over { 422 } else { 200 }
  if is_over { [] } else { [day] }
}

fn Season.cancel(edit self) -> List<Size> {
  if @requests.is_empty() { return [] }
  id = sim.one_of(@requests.keys())
  request = @requests[id]
  report = @days[request.day].report(id)
  first = if report is some(planned) { planned.turns.first() } else { none }

  grower = sim.one_of(@owners.values())
  (client, status) = if draw(0, 1) == 0 {
    (copy @technician, if first is some(turn) and turn.starts_at < takeover() { 409 } else { 204 })
  } else if grower.id != @owners[request.plot_id].id {
    (copy grower.client, 404)
  } else {
    (
      copy grower.client,
      if report is some(known) and known.status != "pending" { 409 } else { 204 },
    )
  }

  reply = client.delete("/requests/{id}")
  is_filling = status == 204 and first is some(turn) and turn.fills_at < takeover()

  // Only the planner knows who would have lost water, but it must have had some still to come.
  if is_filling and reply.status() == 409 {
    expect reply.text_at("code") == "needed_for_filling"
    expect @days[request.day].reports().any(other => {
      other.id != id and other.turns.any(turn => turn.ends_at > takeover())
    })

    return []
  }

  expect reply.status() == status
  if status != 204 { return [] }
  _ = @requests.swap_remove(id)
  if is_filling {
    day = copy @days[request.day]
    after = json.decode<Schedule>(@technician.get("/schedules/{day.date}").body)
    after.expect_none_shorted(day.reports())
  }

  if first is none { [] } else { [request.day] }
}

// Takes off the unmet liters, and then the end of the watering.
fn Season.lowered(self, take report: Report, liters: Int) -> Report {
  var excess = report.scheduled_liters - liters
  while excess > 0 and report.turns.pop() is some(last) {
    if last.liters > excess {
      minutes = (last.liters - excess).ceil_div(@figures().plots[report.plot_id].flow)
      report.turns.push(Turn {
        ..last,
        ends_at: last.starts_at + 1m * minutes,
        liters: last.liters - excess,
      })
    }

    excess -= last.liters
  }

  report.liters = liters
  report.scheduled_liters = min(report.scheduled_liters, liters)
  report.unmet_liters = liters - report.scheduled_liters
  if report.unmet_liters > 0 {
    report
  } else {
    Report { ..report, status: "met", limited_by: none }
  }
}

// The last minute to come in which a turn could open, or else when it did.
fn Season.last_opening(self, reports: [Report], plot_id: Int, turn: Turn) -> Moment {
  figures = @figures()
  for opens in reverse minutes_between(takeover(), turn.starts_at + 1m) {
    full = reports
      .filter(other => other.turns.any(each => each.starts_at < opens <= each.ends_at))
      .flat_map(other => figures.pipes_above(other.plot_id))
    empty = figures.pipes_above(plot_id).filter(id => not full.has(id))
    if opens + 1m * empty.sum(id => figures.pipes[id].fill_minutes) <= turn.starts_at {
      return opens
    }
  }

  turn.fills_at
}

// Whether the pipes have room for this watering, if every turn opens as late as it can.
fn Season.has_room(self, reports: [Report]) -> Bool {
  var flows = Map<(Int, Moment), Int>()
  for report in reports {
    for turn in report.turns {
      opens = max(@last_opening(reports, report.plot_id, turn), takeover())
      for id in @figures().pipes_above(report.plot_id) {
        for minute in minutes_between(opens, turn.ends_at) {
          flows.get_or_insert((id, minute), 0) += @figures().plots[report.plot_id].flow
        }
      }
    }
  }

  flows.all(((id, _), flow) => flow <= @figures().pipes[id].limit)
}

// Leaves out when the turns that haven't begun are to open.
fn watering_of(report: Report) -> Report {
  turns = report.turns.map(turn => if turn.starts_at < takeover() {
    turn
  } else {
    Turn { ..turn, fills_at: turn.starts_at }
  })

  Report { ..report, turns }
}

fn Season.lower(edit self) -> List<Size> {
  if @requests.is_empty() { return [] }
  to_come = @days[@today].reports()
    .filter(report => report.turns.first() is some(turn) and turn.starts_at >= now())
  id = if to_come.is_empty() or draw(0, 2) == 0 {
    sim.one_of(@requests.keys())
  } else {
    sim.one_of(to_come).id
  }

  (request, day) = (@requests[id], copy @days[@requests[id].day])
  had = max(day.report(id)?.scheduled_liters else 0, 1)
  liters = sim.one_of([
    request.liters + draw(0, 1),
    draw(1, request.liters),
    had,
    draw(1, had),
    draw(1, had),
  ])
  wanted =
    day.reports().map(report => if report.id == id { @lowered(report, liters) } else { report })

  reply = @owners[request.plot_id].client.patch(
    "/requests/{id}",
    json.object().put("liters", liters).finish(),
  )
  if day.report(id) is some(report) and report.turns.any(turn => turn.starts_at < takeover()) {
    expect reply.status() == 409 and reply.text_at("code") == "already_watered"
  } else if day.hours[request.until_hour] <= takeover() {
    expect reply.status() == 422 and reply.text_at("code") == "hours_over"
  } else if liters > request.liters {
    expect reply.status() == 422 and reply.text_at("code") == "not_lower"
  } else if not @has_room(wanted) {
    expect reply.status() == 409 and reply.text_at("code") == "needed_for_filling"
  } else {
    expect reply.status() == 200
    @requests[id].liters = liters
    @cut_liters.get_or_insert(id, 0) += max(had - liters, 0)

    // Only the times when turns open are taken from the schedule, which then has water run through
    // it.
    if edit @days[request.day].schedule is some(known) {
      known.requests = json.decode<Schedule>(@technician.get("/schedules/{day.date}").body).requests
      expect known.requests.map(watering_of) == wanted.map(watering_of)
      expect liters < had or known.requests == wanted
    }
  }

  []
}

// Changes the limit, the filling time or both, in either direction.
fn Season.change_pipe(edit self) -> List<Size> {
  var figures = Figures { ..@figures(), since: takeover() }
  (id, which) = (sim.one_of(figures.pipes.keys()), draw(0, 2))
  before = figures.pipes[id]
  if which != 0 { figures.pipes[id].limit = draw(3, 10) }
  if which != 1 { figures.pipes[id].fill_minutes = draw(0, 20) }
  after = figures.pipes[id]
  expect @technician.patch("/pipes/{id}", settings(after).finish()).status() == 200
  @history.push(figures)

  if after.limit >= before.limit and after.fill_minutes <= before.fill_minutes { return [] }
  @days_with(report => {
    figures.pipes_above(report.plot_id).has(id)
      and report.turns.any(turn => turn.ends_at > takeover())
  })
}

fn Season.change_plot(edit self) -> List<Size> {
  var figures = Figures { ..@figures(), since: takeover() }
  id = sim.one_of(figures.plots.keys())
  before = figures.plots[id]
  after = if draw(0, 1) == 0 {
    Plot { ..before, flow: draw(1, 6) }
  } else {
    Plot { ..before, pipe_id: sim.one_of(figures.pipes.keys()) }
  }

  body = json.object().put("pipe_id", after.pipe_id).put("flow_lpm", after.flow)
  expect @technician.patch("/plots/{id}", body.finish()).status() == 200
  figures.plots[id] = after
  @history.push(figures)

  if after == before { return [] }
  @days_with(report => {
    report.plot_id == id and report.status != "pending" and @hours(report).1 > takeover()
  })
}

fn Season.days_with(self, is_affected: fn(Report) -> Bool) -> List<Size> {
  var days = List<Size>()
  for at, day in @days {
    if day.reports().any(is_affected) { days.push(at) }
  }

  days
}

// Often stops where a new plan would take over just as a turn opens, starts or ends.
fn Season.let_time_pass(self) {
  edges = @days[@today].reports().flat_map(report => report.turns.flat_map(turn => [
    turn.fills_at,
    turn.starts_at,
    turn.ends_at,
  ]))
  if draw(0, 1) == 0 and edges.filter(edge => edge > takeover()).min() is some(edge) {
    move_clock(edge + 1m * draw(-1, 1) - takeover())
  } else {
    move_clock(1m * draw(1, 50))
  }
}

// ## What each schedule should then be

fn Season.hours(self, report: Report) -> (Moment, Moment) {
  request = @requests[report.id]
  hours = @days[request.day].hours
  (hours[request.from_hour], hours[request.until_hour])
}

// The share that went unmet on the grower's last planned day before this one, in millionths.
fn Season.shortfall(self, grower_id: Int, day: Size) -> Int {
  for earlier in reverse @days[..day] {
    own = earlier.reports()
      .filter(report => @owners[report.plot_id].id == grower_id and report.status != "pending")
    if own.is_empty() { continue }
    unmet = own.sum(report => report.unmet_liters)
    asked = own.sum(report => report.liters + (@cut_liters.get(report.id) else 0))
    return (unmet * 1_000_000).ceil_div(asked)
  }

  0
}

fn Season.priority(self, id: Int) -> (Int, Int, Int) {
  request = @requests[id]
  place = @asked.find(request.order_id else id) else panic("it was typed or ordered")
  (-request.urgency, -@shortfall(@owners[request.plot_id].id, request.day), place)
}

// Adds the requests that a new plan should have made. Only their ids are taken from it.
fn Season.add_ordered_requests(edit self, day: Size) {
  for id in @orders.keys() {
    if not @orders[id].covers(day) or @spent_chances.has((id, day)) { continue }
    @spent_chances.add((id, day))
    request = Request { ..@orders[id].first, day, order_id: id }
    if @is_taken(request) { continue }

    made = @days[day].reports().filter(report => report.order_id == id)
    expect made.size == 1
    @requests[made[0].id] = request
  }
}

// Until the new plan takes over, the plot gets just what the old one gave it.
fn Season.expect_same_past(self, report: Report, before: Report?) {
  var kept = List<Turn>(), was_filling = List<Moment>()
  if before is some(old_report) {
    kept = old_report.turns.filter(turn => turn.starts_at < takeover())
    was_filling = filling_since(old_report)
  }

  for edit turn in kept {
    if turn.ends_at <= takeover() { continue }
    flow = published.figures_at(@history, turn.starts_at).plots[report.plot_id].flow
    turn.ends_at = takeover()
    turn.liters = minutes_between(turn.starts_at, turn.ends_at).size * flow
  }

  expect report.turns.filter(turn => turn.starts_at < takeover()) == kept
  expect filling_since(report).is_empty() or filling_since(report) == was_filling
}

fn filling_since(report: Report) -> List<Moment> {
  report.turns
    .filter(turn => turn.fills_at < takeover() <= turn.starts_at)
    .map(turn => turn.fills_at)
}

fn dry_minutes(report: Report, from: Moment, until: Moment) -> List<Moment> {
  minutes_between(from, until)
    .filter(minute => not report.turns.any(turn => turn.starts_at <= minute < turn.ends_at))
}

fn Season.expect_reason(self, report: Report, before: Report?) {
  if report.unmet_liters == 0 {
    expect report.status == "met" and report.limited_by is none
    return
  }

  expect report.status == if report.scheduled_liters == 0 { "unmet" } else { "partial" }
  (from, until) = @hours(report)
  by_hours = LimitedBy { reason: "hours", pipe_id: none }
  flow = @figures().plots[report.plot_id].flow
  still_to_lose = dry_minutes(report, max(from, takeover()), until).size * flow
  is_own_pipe =
    report.limited_by?.pipe_id is some(id) and @figures().pipes_above(report.plot_id).has(id)
  if dry_minutes(report, from, until).is_empty() {
    expect report.limited_by == by_hours
  } else if still_to_lose == 0 {
    expect report.limited_by == (before?.limited_by else by_hours)
  } else if before?.limited_by is some(last)
      and last.reason == "capacity"
      and still_to_lose * 2
        < min(report.unmet_liters, dry_minutes(report, from, until).size * flow) {
    // More water was lost before this plan than in it, so its filling can't be the cause.
    expect report.limited_by == last or (report.limited_by?.reason == "capacity" and is_own_pipe)
  } else {
    expect is_own_pipe
  }
}

fn Season.filling(self, plot_id: Int) -> Duration {
  1m * @figures().pipes_above(plot_id).sum(id => @figures().pipes[id].fill_minutes)
}

// A plan doesn't newly blame a pipe that those ahead left room in, if they left none in another.
fn Season.expect_full_pipe(self, day: Day, report: Report, before: Report?, ahead: [Report]) {
  named = report.limited_by?.pipe_id else return
  if report.limited_by == before?.limited_by { return }

  (figures, (from, until)) = (@figures(), @hours(report))
  first = max(from - @filling(report.plot_id), max(day.hours[0], takeover()))
  full = figures.pipes_above(report.plot_id).filter(id => {
    sharing = ahead.filter(other => figures.pipes_above(other.plot_id).has(id))
    minutes_between(first, until).any(minute => {
      open =
        sharing.filter(other => other.turns.any(turn => turn.fills_at <= minute < turn.ends_at))
      open.sum(other => figures.plots[other.plot_id].flow) + figures.plots[report.plot_id].flow
        > figures.pipes[id].limit
    })
  })

  expect full.is_empty() or full.has(named)
}

// A request that's short has had every minute that plainly had room for it: one in which it would
// fit, even if it and those ahead of it all had to fill their pipes from empty.
fn Season.expect_no_water_left(self, day: Day, report: Report, ahead: [Report]) {
  if report.unmet_liters == 0 { return }
  figures = @figures()
  var busy = Set<Moment>()
  for id in figures.pipes_above(report.plot_id) {
    room = figures.pipes[id].limit - figures.plots[report.plot_id].flow
    if room < 0 { return }

    var flows = Map<Moment, Int>()
    for other in ahead.filter(other => figures.pipes_above(other.plot_id).has(id)) {
      for turn in other.turns {
        for minute in minutes_between(turn.starts_at - @filling(other.plot_id), turn.ends_at) {
          flows.get_or_insert(minute, 0) += figures.plots[other.plot_id].flow
          if flows[minute] > room { busy.add(minute) }
        }
      }
    }
  }

  (from, until) = @hours(report)
  filling = @filling(report.plot_id)
  for minute in dry_minutes(report, max(from, max(day.hours[0], takeover()) + filling), until) {
    expect minutes_between(minute - filling, minute + 1m).any(each => busy.has(each))
  }
}

// The first request whose liters change gains, and if there's none, no watering moves.
fn Season.expect_no_worse(self, day: Day, before: Day) {
  for report in day.reports() {
    had = before.report(report.id)?.scheduled_liters else 0
    expect report.scheduled_liters >= had
    if report.scheduled_liters > had { return }
  }

  for report in day.reports() {
    (from, until) = @hours(report)
    last = before.report(report.id) else continue
    expect dry_minutes(report, from, until) == dry_minutes(last, from, until)
  }
}

fn Season.expect_new_plan(self, day: Day, before: Day) {
  reports = day.reports()
  expect reports.map(report => @priority(report.id)).is_sorted()
  for at, report in reports {
    @expect_same_past(report, before.report(report.id))
    @expect_reason(report, before.report(report.id))
    @expect_full_pipe(day, report, before.report(report.id), reports[..at])
    @expect_no_water_left(day, report, reports[..at])
  }
}

// Reads each day's schedule again, in order, since each decides who was shorted for the next.
fn Season.expect_schedules(edit self, call: Call, planned: [Size]) {
  for at in 0..@days.size {
    before = copy @days[at]
    reply = @technician.get("/schedules/{before.date}")
    if before.schedule is none and not planned.has(at) {
      expect reply.status() == 404
      continue
    }

    schedule = json.decode<Schedule>(reply.body)
    @days[at].schedule = schedule
    schedule.expect_safe(@history)
    if planned.has(at) { @add_ordered_requests(at) }
    expect schedule.requests.map(report => report.id).sorted()
      == @requests.keys().filter(id => @requests[id].day == at).sorted()
    for report in schedule.requests {
      (request, (from, until)) = (@requests[report.id], @hours(report))
      expect report.plot_id == request.plot_id and report.liters == request.liters
      expect report.from_hour == request.from_hour and report.until_hour == request.until_hour
      expect report.urgency == urgencies[request.urgency] and report.order_id == request.order_id
      expect report.turns.all(turn => from <= turn.starts_at and turn.ends_at <= until)
    }

    expect planned.has(at) == (schedule.planned_at != before.schedule?.planned_at)
    if planned.has(at) {
      @expect_new_plan(@days[at], before)

      // Any other call may have left the last plan unable to run.
      if call is :plan { @expect_no_worse(@days[at], before) }
      continue
    }

    for report in schedule.requests {
      expect if before.report(report.id) is some(same) {
        report == same
      } else {
        report.status == "pending"
      }
    }
  }
}

// Gives each call a second of its own, so that `planned_at` shows which one planned a day. It keeps
// clear of the end of a minute, where the server's clock could pass into the next.
fn next_second() {
  move_clock(if now().seconds() % 60 >= 55 { 5s } else { 2s })
}

type Call =
  | ask
  | plan
  | cancel
  | lower
  | change_pipe
  | change_plot
  | order
  | change_order
  | delete_order

fn Season.make(edit self, call: Call) {
  next_second()
  planned = match call {
    :ask => @ask()
    :plan => @plan(@draw_day())
    :cancel => @cancel()
    :lower => @lower()
    :change_pipe => @change_pipe()
    :change_plot => @change_plot()
    :order => @order()
    :change_order => @change_order()
    :delete_order => @delete_order()
  }

  @expect_schedules(call, planned)
}

pub fn Season.run(edit self) {
  for day in 0..@days.size {
    @today = day
    move_clock(max(@days[day].hours[0] - 10m - now(), 0s))
    for at in 0..12 {
      _ = if at % 4 == 1 { @order() } else { @ask() }
    }

    @make(:plan)

    for _ in 0..10 {
      if draw(0, 3) > 0 { @let_time_pass() }
      if draw(0, 1) == 0 {
        @make(sim.one_of([Call.order, :change_order, :change_order, :delete_order]))
      }

      if draw(0, 1) == 0 { @make(:lower) }
      @make(sim.one_of([Call.ask, :plan, :cancel, :change_pipe, :change_plot]))
    }
  }
}
