// The requests that standing orders make when a day is planned.
import keys
import tasks
import server/scenarios { becomes_true, move_clock }
import ./calls {
  Days, by_hours, by_trunk, cancel, expect_refusal, march_3, march_4, openings, order_path, plan,
  request_at, schedule_for, skip_to, summary, technician, wait_for_calls_to_end, watering,
  with_server,
}
import ./farms { four_plots, two_plots }

with scenarios
with Keys, keys.KeyChecks = calls.secrets()

test "an order makes one request for each of its weekdays, when that's planned" {
  with_server(() => {
    tunnel = four_plots().tunnel
    ordered = tunnel.order(1_800, 6, 7, Days { weekdays: [4, 2, 2] })
    expect tunnel.client.get("/requests").int_at("items.size") == 0

    for schedule in [plan(), plan()] {
      expect schedule.int_at("requests.size") == 1
      made = tunnel.report(request_at(schedule, 0))
      expect made.int_at("order_id") == ordered.int_at("id")
      expect watering(made) == ["met 1800+0 null", "fills 05:45, waters 06:00-06:30"]
    }

    expect plan(march_3).int_at("requests.size") == 0
    expect plan(march_4).int_at("requests.size") == 1
  })
}

test "an order's request counts as asked when the order was created, whatever becomes of that" {
  with_server(() => {
    farm = four_plots()
    ordered = farm.tunnel.order(3_000, 6, 7)
    (first, second) = (farm.field.ask(3_600, 6, 7), farm.field.ask(3_600, 6, 7, march_3))
    expect farm.tunnel.change_order(ordered, `{"liters":3600}`).status() == 200
    schedule = plan()
    expect schedule.int_at("requests.0.order_id") == ordered.int_at("id")
    expect summary(request_at(schedule, 0)) == "met 3600+0 null"
    expect watering(first) == ["unmet 0+3600 {by_trunk}"]

    expect summary(request_at(plan(march_3), 1)) == "unmet 0+3600 {by_trunk}"
    expect watering(second)[0] == "met 3600+0 null"

    expect farm.tunnel.client.delete(order_path(ordered)).status() == 204
    expect plan().json_at("requests") == schedule.json_at("requests")
  })
}

test "a request that was typed before an order is ahead of it, until the order is shorted" {
  with_server(() => {
    farm = four_plots()
    _ = (farm.field.ask(3_600, 6, 7), farm.field.ask(3_600, 6, 7, march_3))
    _ = farm.tunnel.order(3_600, 6, 7)
    expect openings(plan(), "plots") == ["field 06:00-07:00"]
    expect openings(plan(march_3), "plots") == ["tunnel 06:00-07:00"]
  })
}

test "a typed request takes an order's place for a day, and a cancelled one doesn't come back" {
  with_server(() => {
    tunnel = four_plots().tunnel
    (_, typed) = (tunnel.order(3_600, 6, 8), tunnel.ask(600, 7, 9))
    expect typed.status() == 201 and typed.json_at("order_id") == "null"
    schedule = plan()
    expect schedule.int_at("requests.size") == 1
    expect schedule.json_at("requests.0.order_id") == "null"
    expect openings(schedule, "plots") == ["tunnel 07:00-07:10"]
    expect cancel(technician(), typed).status() == 204 and plan().int_at("requests.size") == 0

    made = request_at(plan(march_3), 0)
    expect watering(made) == ["met 3600+0 null", "fills 05:45, waters 06:00-07:00"]
    expect_refusal(tunnel.ask(600, 7, 9, march_3), 409, "overlap")
    expect_refusal(cancel(tunnel.client, made), 409, "already_planned")
    expect cancel(technician(), made).status() == 204 and plan(march_3).int_at("requests.size") == 0
  })
}

test "a changed order leaves a planned day alone, and keeps its chance at one that it skipped" {
  with_server(() => {
    tunnel = four_plots().tunnel
    (ordered, first) = (tunnel.order(1_800, 6, 7), plan())
    change = `{"from_hour":9,"until_hour":10,"liters":600,"skip_days":["2027-03-03"]}`
    expect tunnel.change_order(ordered, change).status() == 200
    expect plan().json_at("requests") == first.json_at("requests")
    expect openings(schedule_for(), "plots") == ["tunnel 06:00-06:30"]
    expect plan(march_3).int_at("requests.size") == 0
    expect openings(plan(march_4), "plots") == ["tunnel 09:00-09:10"]

    expect tunnel.change_order(ordered, `{"skip_days":[]}`).status() == 200
    expect schedule_for(march_3).int_at("requests.size") == 0
    expect openings(plan(march_3), "plots") == ["tunnel 09:00-09:10"]
  })
}

test "an order asks for its full liters, despite a lower flow, a late plan or the clocks" {
  with_server(() => {
    farm = four_plots()
    ordered = farm.tunnel.order(3_600, 6, 7)
    expect technician().patch("/plots/{farm.tunnel.id}", `{"flow_lpm":40}`).status() == 200
    made = request_at(plan(), 0)
    expect made.int_at("liters") == 3_600 and summary(made) == "partial 2400+1200 {by_hours}"
    for change in [`{"urgency":"high"}`, `{"liters":3600,"from_hour":6}`] {
      expect farm.tunnel.change_order(ordered, change).status() == 200
    }

    for change in [`{"liters":3000}`, `{"from_hour":7,"until_hour":8}`] {
      expect_refusal(farm.tunnel.change_order(ordered, change), 422, "too_many_liters")
    }

    skip_to("08:00:00")
    move_clock(24h)
    expect summary(request_at(plan(march_3), 0)) == "unmet 0+3600 {by_hours}"

    sunday = "2027-03-28"
    expect farm.field.order(600, 2, 3, Days { first: sunday, last: sunday }).status() == 201
    move_clock(24h * 24)
    for _ in 0..2 {
      expect summary(request_at(plan(sunday), 1)) == "unmet 0+600 {by_hours}"
    }
  })
}

test "an order that comes after a plan makes its request when any call plans that day again" {
  (method, path, body) = each(
    ("PATCH", "/pipes/1", `{"limit_lpm":90}`),
    ("PATCH", "/plots/4", `{"flow_lpm":30}`),
    ("DELETE", "/requests/1", ""),
  )
  with_server(() => {
    farm = four_plots()
    (_, field, first) = (farm.slope.ask(60, 20, 21), farm.field.ask(3_600, 7, 8), plan())
    expect farm.tunnel.order(3_600, 6, 7).status() == 201 and schedule_for().body == first.body

    expect technician().call(method, path, body).status()
      == if method == "PATCH" { 200 } else { 204 }
    schedule = schedule_for()
    made = request_at(schedule, schedule.int_at("requests.size") - 1)
    expect watering(made) == ["met 3600+0 null", "fills 05:45, waters 06:00-07:00"]
    expect watering(field) == ["met 3600+0 null", "fills 07:00, waters 07:00-08:00"]
    expect technician().get("/requests?day={march_3}").int_at("items.size") == 0
  })
}

test "an order runs on after its grower's token has ended, until a technician deletes it" {
  with_server(() => {
    ordered = four_plots().tunnel.order(1_800, 6, 7)
    expect technician().delete("/accounts/{ordered.int_at("grower_id")}/token").status() == 204
    schedule = plan()
    expect openings(schedule, "plots") == ["tunnel 06:00-06:30"]

    expect technician().delete(order_path(ordered)).status() == 204
    expect plan(march_3).int_at("requests.size") == 0 and schedule_for().body == schedule.body
  })
}

test "an order makes one request, however often its plan fails or is repeated" {
  set_time_limit(5m)
  with_server(() => {
    _ = two_plots().0.order(1_800, 6, 7)
    reply = simulate(() => plan())
    wait_for_calls_to_end()
    expect becomes_true(2m, () => schedule_for().end is :status(200 | 404))

    is_planned = schedule_for().status() == 200
    expect is_planned or reply.end is not :status(200)
    expect technician().get("/requests").int_at("items.size") == if is_planned { 1 } else { 0 }
    expect openings(plan(), "plots") == ["ana 06:00-06:30"]
  })
}

test "of an order and a request that's typed as its day is planned, one gets the hour" {
  set_time_limit(2m)
  with_server(() => {
    (ana, _) = two_plots()
    _ = ana.order(1_800, 6, 8)
    replies = simulate(only: [], () => tasks.map_index(3, i => if i == 1 {
      ana.ask(600, 7, 9)
    } else {
      plan()
    }))

    expect replies[0].status() == 200 and replies[2].status() == 200
    is_typed = replies[1].status() == 201
    if not is_typed { expect_refusal(replies[1], 409, "overlap") }
    expect schedule_for().int_at("requests.size") == 1
    expect openings(schedule_for(), "plots")
      == [if is_typed { "ana 07:00-07:10" } else { "ana 06:00-06:30" }]
  })
}

test "orders that are changed and deleted as their day is planned fail no plan, nor ask twice" {
  set_time_limit(2m)
  with_server(() => {
    (ana, bea) = two_plots()
    (moved, deleted) = (ana.order(1_800, 6, 7), bea.order(600, 12, 13))
    statuses = simulate(only: [], () => tasks.map_index(4, i => match i {
      0 | 3 => plan().status()
      1 => ana.change_order(moved, `{"from_hour":9,"until_hour":10}`).status()
      else => bea.client.delete(order_path(deleted)).status()
    }))

    expect statuses == [200, 200, 204, 200]
    plots = openings(schedule_for(), "plots")
    expect plots[0] == "ana 06:00-06:30" or plots[0] == "ana 09:00-09:30"
    expect plots.size == 1 or plots[1..] == ["bea 12:00-12:10"]
    expect openings(plan(), "plots") == plots
  })
}
