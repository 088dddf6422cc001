// Asking for less. shortfalls.tests has what that does to the next day's order of service.
import keys
import tasks
import server/scenarios { becomes_true, move_clock }
import ./calls {
  Plot, by_trunk, expect_refusal, march_3, openings, order_path, plan, request_at, request_path,
  schedule_for, skip_to, technician, wait_for_calls_to_end, watering, with_server,
}
import ./farms { four_plots }

with scenarios
with Keys, keys.KeyChecks = calls.secrets()

test "a pending request that's lowered stays pending, and keeps its place" {
  with_server(() => {
    farm = four_plots()
    (tunnel, field) = (farm.tunnel.ask(3_000, 6, 7), farm.field.ask(3_600, 6, 7))
    expect farm.tunnel.lowered(tunnel, 1_200) == ["pending 0+1200 null"]
    expect openings(plan(), "plots") == ["tunnel 06:00-06:20", "field 06:20-07:00"]
    expect watering(field)[0] == "partial 2400+1200 {by_trunk}"
  })
}

test "lowering a planned request changes the valves at once, and plans nothing" {
  with_server(() => {
    farm = four_plots()
    (tunnel, _, first) = (farm.tunnel.ask(3_000, 6, 7), farm.field.ask(1_800, 9, 10), plan())
    _ = (farm.yard.ask(600, 12, 13), farm.slope.order(600, 14, 15))
    move_clock(1m)
    expect farm.tunnel.lowered(tunnel, 1_230)
      == ["met 1230+0 null", "fills 05:45, waters 06:00-06:21"]

    schedule = schedule_for()
    expect openings(schedule, "pipes")
      == ["trunk 05:45-06:21", "north 05:45-06:21", "trunk 08:45-09:30", "north 08:45-09:30"]
    expect openings(schedule, "plots") == ["tunnel 06:00-06:21", "field 09:00-09:30"]
    expect schedule.text_at("planned_at") == first.text_at("planned_at")
  })
}

test "unmet liters come off first, and no longer count towards last time's shortfall" {
  with_server(() => {
    farm = four_plots()
    (_, tunnel, _) =
      (farm.field.ask(2_400, 6, 7, urgency: "high"), farm.tunnel.ask(3_000, 6, 7), plan())
    turn = "fills 06:40, waters 06:40-07:00"
    expect watering(tunnel) == ["partial 1200+1800 {by_trunk}", turn]
    expect farm.tunnel.lowered(tunnel, 2_000) == ["partial 1200+800 {by_trunk}", turn]
    expect farm.tunnel.lowered(tunnel, 1_200) == ["met 1200+0 null", turn]
    expect farm.tunnel.lowered(tunnel, 600) == ["met 600+0 null", "fills 06:40, waters 06:40-06:50"]

    _ = (farm.field.ask(3_600, 6, 7, march_3), farm.tunnel.ask(3_600, 6, 7, march_3))
    expect openings(plan(march_3), "plots") == ["field 06:00-07:00"]
  })
}

test "the latest turn loses water first, and a neighbor fills the pipes that then drain" {
  with_server(() => {
    farm = four_plots()
    (field, tunnel) = (farm.field.ask(3_600, 7, 8, urgency: "high"), farm.tunnel.ask(7_200, 6, 9))
    (first, _) = ("fills 05:45, waters 06:00-07:00", plan())
    expect farm.tunnel.lowered(tunnel, 4_200)
      == ["met 4200+0 null", first, "fills 08:00, waters 08:00-08:10"]
    expect farm.tunnel.lowered(tunnel, 3_600) == ["met 3600+0 null", first]
    expect openings(schedule_for(), "pipes") == ["trunk 05:45-08:00", "north 05:45-08:00"]

    for (liters, fills) in [(3_600, "07:00"), (3_000, "06:50"), (1_800, "06:45")] {
      _ = farm.tunnel.lowered(tunnel, liters)
      expect watering(field) == ["met 3600+0 null", "fills {fills}, waters 07:00-08:00"]
    }
  })
}

test "lowering an order's request changes neither the order nor its other days" {
  with_server(() => {
    tunnel = four_plots().tunnel
    (ordered, made) = (tunnel.order(1_800, 6, 7), request_at(plan(), 0))
    expect tunnel.lowered(made, 600) == ["met 600+0 null", "fills 05:45, waters 06:00-06:10"]
    lowered = tunnel.report(made)
    expect lowered.int_at("order_id") == ordered.int_at("id")
    expect tunnel.client.get(order_path(ordered)).body == ordered.body
    expect plan().json_at("requests") == "[{lowered.body}]"
    expect plan(march_3).int_at("requests.0.liters") == 1_800
  })
}

test "the minutes that are freed are given out by the next plan" {
  with_server(() => {
    farm = four_plots()
    (tunnel, field, _) = (farm.tunnel.ask(3_600, 6, 7), farm.field.ask(1_800, 6, 7), plan())
    _ = farm.tunnel.lowered(tunnel, 1_800)
    expect watering(field) == ["unmet 0+1800 {by_trunk}"]
    expect openings(plan(), "plots") == ["tunnel 06:00-06:30", "field 06:30-07:00"]
    for asked in [tunnel, field] { expect watering(asked)[0] == "met 1800+0 null" }
  })
}

test "only its grower can lower a request, and only its liters" {
  with_server(() => {
    farm = four_plots()
    (tunnel, schedule) = (farm.tunnel.ask(1_800, 6, 7), plan())
    for client in [farm.field.client, technician()] {
      for liters in [0, 600, 1_801] {
        expect Plot { ..farm.tunnel, client }.lower(tunnel, liters).status() == 404
      }
    }

    for body in [
      `{"liters":0}`,
      `{"liters":600.5}`,
      `{"liters":"600"}`,
      `{"liters":null}`,
      `{}`,
      `{"urgency":"low"}`,
      `{"liters":1801,"urgency":"low"}`,
    ] {
      expect farm.tunnel.client.patch(request_path(tunnel), body).status() == 400
    }

    for liters in [1_801, Int.max_value()] {
      expect_refusal(farm.tunnel.lower(tunnel, liters), 422, "not_lower")
    }

    expect farm.tunnel.lower(tunnel, 1_800).status() == 200 and schedule_for().body == schedule.body
  })
}

test "a request can be lowered until its watering begins, or its hours are over" {
  with_server(() => {
    farm = four_plots()
    (tunnel, _, field) = (farm.tunnel.ask(1_800, 6, 7), plan(), farm.field.ask(600, 3, 4))
    skip_to("05:50:00")
    for liters in [300, 600, 601] {
      expect_refusal(farm.field.lower(field, liters), 422, "hours_over")
    }

    expect farm.tunnel.lowered(tunnel, 1_200)
      == ["met 1200+0 null", "fills 05:45, waters 06:00-06:20"]
    skip_to("05:58:50")
    expect farm.tunnel.lowered(tunnel, 900) == ["met 900+0 null", "fills 05:45, waters 06:00-06:15"]

    schedule = schedule_for()
    for clock_time in ["05:59:00", "08:00:00"] {
      skip_to(clock_time)
      expect farm.tunnel.lower(tunnel, 0).status() == 400
      for liters in [600, 900, 901] {
        expect_refusal(farm.tunnel.lower(tunnel, liters), 409, "already_watered")
      }
    }

    expect schedule_for().body == schedule.body
  })
}

test "less water is refused if a neighbor would have no room to fill its pipes" {
  with_server(() => {
    farm = four_plots()
    expect technician().patch("/plots/{farm.tunnel.id}", `{"flow_lpm":40}`).status() == 200
    (tunnel, slope) = (farm.tunnel.ask(2_400, 6, 7), farm.slope.ask(3_600, 6, 7))
    (field, schedule) = (farm.field.ask(3_600, 7, 8), plan())
    expect_refusal(farm.tunnel.lower(tunnel, 1_200), 409, "needed_for_filling")
    expect schedule_for().body == schedule.body

    _ = (farm.slope.lowered(slope, 3_300), farm.tunnel.lowered(tunnel, 1_200))
    expect watering(field) == ["met 3600+0 null", "fills 06:55, waters 07:00-08:00"]
  })
}

test "a turn that ran before its pipe was tightened doesn't stop a later one from being lowered" {
  with_server(() => {
    farm = four_plots()
    (_, slope, _) = (farm.tunnel.ask(600, 6, 7), farm.slope.ask(1_200, 12, 13), plan())
    skip_to("08:00:00")
    expect technician().patch("/pipes/2", `{"limit_lpm":1,"fill_minutes":60}`).status() == 200
    expect farm.slope.lowered(slope, 600) == ["met 600+0 null", "fills 11:45, waters 12:00-12:10"]
  })
}

// Either of the first two would keep the field's pipes full without the other.
test "growers who ask for less at once, as their day is planned, leave no neighbor dry" {
  set_time_limit(2m)
  with_server(() => {
    farm = four_plots()
    for plot in [farm.tunnel, farm.yard] {
      expect technician().patch("/plots/{plot.id}", `{"flow_lpm":30}`).status() == 200
    }

    (tunnel, yard) = (farm.tunnel.ask(1_800, 6, 7), farm.yard.ask(1_800, 6, 7))
    (field, _) = (farm.field.ask(3_600, 7, 8), plan())
    replies = simulate(only: [], () => tasks.map_index(4, i => match i {
      0 => farm.tunnel.lower(tunnel, 300)
      1 => farm.yard.lower(yard, 600)
      2 => plan()
      else => farm.tunnel.lower(tunnel, 900)
    }))

    expect replies[..3].all(reply => reply.status() == 200)
    if replies[3].status() != 200 { expect_refusal(replies[3], 422, "not_lower") }
    expect openings(schedule_for(), "plots")[..2] == ["tunnel 06:00-06:10", "yard 06:00-06:20"]
    expect watering(field) == ["met 3600+0 null", "fills 06:45, waters 07:00-08:00"]
  })
}

test "less water and a neighbor's earlier filling are saved together or not at all" {
  set_time_limit(5m)
  with_server(() => {
    farm = four_plots()
    (morning, _) = (farm.ask_for_morning(), plan())
    reply = simulate(() => farm.tunnel.lower(morning.tunnel, 600))
    wait_for_calls_to_end()
    expect becomes_true(2m, () => schedule_for().end is :status(200))

    is_lowered = farm.tunnel.report(morning.tunnel).int_at("liters") == 600
    expect is_lowered or reply.end is not :status(200)
    expect openings(schedule_for(), "pipes").filter(valve => valve.starts_with("north"))
      == if is_lowered { ["north 05:45-06:10", "north 06:45-08:00"] } else { ["north 05:45-08:00"] }
  })
}
