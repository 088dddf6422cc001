// Planning a day again, when a technician asks for that or changes a pipe or a plot.
import keys
import sql
import tasks
import server/scenarios { becomes_true, move_clock }
import server/test_db
import ./calls {
  by_north, by_trunk, cancel, expect_refusal, march_3, openings, plan, request_at, schedule_for,
  skip_to, summary, technician, tomorrow, wait_for_calls_to_end, watering, with_server,
}
import ./farms { Farm, Morning, four_plots, two_plots }

with scenarios
with Keys, keys.KeyChecks = calls.secrets()

// ## Carrying on the last plan

test "a late request waits for the day to be planned again" {
  with_server(() => {
    (ana, bea) = two_plots()
    usual = ana.ask(3_600, 6, 7)
    _ = plan()
    late = bea.ask(3_600, 6, 7, urgency: "high")
    expect schedule_for().text_at("requests.1.status") == "pending"

    _ = plan()
    expect summary(bea.report(late)) == "met 3600+0 null"
    expect summary(ana.report(usual)) == "unmet 0+3600 {by_trunk}"
  })
}

test "an urgent request can break into a day, and delivered water still counts" {
  with_server(() => {
    (ana, bea) = two_plots()
    usual = ana.ask(7_200, 6, 8)
    _ = plan()

    skip_to("06:28:30")
    expect openings(plan(), "plots") == ["ana 06:00-06:30", "ana 06:30-08:00"]

    _ = bea.ask(600, 6, 7, urgency: "high")
    expect openings(plan(), "plots") == ["ana 06:00-06:30", "bea 06:35-06:45", "ana 06:50-08:00"]
    expect summary(ana.report(usual)) == "partial 6000+1200 {by_trunk}"

    // What's over isn't rewritten, even when no minute of the day is left.
    for clock_time in ["07:58:30", "23:59:30"] {
      skip_to(clock_time)
      expect openings(plan(), "pipes")[0] == "trunk 05:45-08:00"
      expect summary(ana.report(usual)) == "partial 6000+1200 {by_trunk}"
    }
  })
}

test "a running turn isn't cut short for filling when its day is planned again" {
  (clock_time, minute) = each(("06:28:30", "06:30"), ("06:48:30", "06:50"))
  with_server(() => {
    farm = four_plots()
    tunnel = farm.tunnel.ask(3_600, 6, 7)
    _ = plan()

    skip_to(clock_time)
    field = farm.field.ask(3_600, 7, 8, urgency: "high")
    expect openings(plan(), "pipes") == ["trunk 05:45-08:00", "north 05:45-08:00"]
    expect watering(field) == ["met 3600+0 null", "fills 07:00, waters 07:00-08:00"]
    expect watering(tunnel) == [
      "met 3600+0 null",
      "fills 05:45, waters 06:00-{minute}",
      "fills {minute}, waters {minute}-07:00",
    ]
  })
}

test "a turn that's filling loses no water when its day is planned again" {
  (clock_time, is_cancelled) = (each("05:48:30", "05:58:30"), each(false, true))
  with_server(() => {
    farm = four_plots()
    tunnel = farm.tunnel.ask(3_600, 6, 7, urgency: "high")
    evening = farm.slope.ask(60, 20, 21, urgency: "low")
    _ = plan()

    skip_to(clock_time)
    if is_cancelled {
      expect cancel(technician(), evening).status() == 204
    } else {
      expect plan().status() == 200
    }

    expect watering(tunnel) == ["met 3600+0 null", "fills 05:45, waters 06:00-07:00"]
    expect openings(schedule_for(), "pipes")[..2] == ["trunk 05:45-07:00", "north 05:45-07:00"]
  })
}

fn Morning.expect_as_planned(self) {
  expect watering(@tunnel) == ["met 3600+0 null", "fills 04:25, waters 06:00-07:00"]
  expect watering(@field) == ["met 3600+0 null", "fills 07:00, waters 07:00-08:00"]
}

test "planning again with nothing changed takes back no water" {
  with_server(() => {
    morning = four_plots(trunk_fill_minutes: 90).ask_for_morning()
    _ = plan()
    morning.expect_as_planned()

    skip_to("05:48:30")
    schedule = plan()
    morning.expect_as_planned()
    expect openings(schedule, "pipes") == ["trunk 04:25-08:00", "north 04:25-08:00"]
  })
}

test "an evening request that comes and goes takes back no water from the morning" {
  with_server(() => {
    farm = four_plots(trunk_fill_minutes: 90)
    (morning, _) = (farm.ask_for_morning(), plan())
    skip_to("05:48:30")
    (slope, _) = (farm.slope.ask(600, 20, 21, urgency: "high"), plan())
    expect watering(slope) == ["met 600+0 null", "fills 18:25, waters 20:00-20:10"]
    morning.expect_as_planned()

    skip_to("05:55:30")
    expect cancel(technician(), slope).status() == 204
    morning.expect_as_planned()
  })
}

test "a new request takes a running turn's water, if the one ahead can do without that turn" {
  with_server(() => {
    farm = four_plots(trunk_fill_minutes: 90)
    (morning, _) = (farm.ask_for_morning(), plan())
    skip_to("06:28:30")
    (slope, _) = (farm.slope.ask(1_200, 6, 7, urgency: "high"), plan())
    expect watering(morning.tunnel)
      == ["partial 1800+1800 {by_trunk}", "fills 04:25, waters 06:00-06:30"]
    expect watering(slope) == ["met 1200+0 null", "fills 06:30, waters 06:35-06:55"]
    expect watering(morning.field) == ["met 3600+0 null", "fills 06:55, waters 07:00-08:00"]
  })
}

test "a new request takes water from one behind it, and takes back no water from the others" {
  with_server(() => {
    farm = four_plots(trunk_fill_minutes: 90)
    (morning, yard) = (farm.ask_for_morning(), farm.yard.ask(3_600, 9, 10, urgency: "low"))
    _ = plan()
    expect watering(yard)[0] == "met 3600+0 null"

    skip_to("05:48:30")
    (slope, _) = (farm.slope.ask(3_600, 9, 10, urgency: "high"), plan())
    morning.expect_as_planned()
    expect watering(slope) == ["met 3600+0 null", "fills 08:00, waters 09:00-10:00"]
    expect watering(yard) == ["unmet 0+3600 {by_trunk}"]
  })
}

test "a planned turn moves within its hours so that a new request can be met" {
  with_server(() => {
    farm = four_plots()
    (tunnel, _) = (farm.tunnel.ask(3_600, 6, 9), plan())
    expect watering(tunnel) == ["met 3600+0 null", "fills 05:45, waters 06:00-07:00"]

    (field, _) = (farm.field.ask(3_600, 6, 7), plan())
    expect watering(field) == ["met 3600+0 null", "fills 05:45, waters 06:00-07:00"]
    expect watering(tunnel) == ["met 3600+0 null", "fills 07:00, waters 07:15-08:15"]
  })
}

// ## Changes to pipes and plots

test "tightening a pipe plans its days again, and no other change to a pipe does" {
  with_server(() => {
    (ana, _) = two_plots()
    _ = (ana.ask(3_600, 0, 1), ana.ask(3_600, 0, 1, march_3), plan(march_3))
    first = plan()

    move_clock(1h)
    expect technician().patch("/pipes/3", `{"limit_lpm":1}`).int_at("limit_lpm") == 1
    expect technician().patch("/pipes/1", `{"fill_minutes":9}`).status() == 200
    expect technician().patch("/pipes/1", `{"parent_id":3}`).status() == 400
    expect technician().patch("/pipes/1", `{"name":"north"}`).status() == 409
    expect schedule_for().body == first.body

    _ = technician().patch("/pipes/1", `{"fill_minutes":25}`)
    for on_day in [tomorrow, march_3] {
      expect openings(schedule_for(on_day), "plots") == ["ana 00:30-01:00"]
    }
  })
}

test "a tighter pipe's days are planned again in order, so each decides who was shorted" {
  with_server(() => {
    Farm { tunnel, field, .. } = four_plots()
    for plot in [tunnel, field] {
      expect technician().patch("/plots/{plot.id}", `{"flow_lpm":30}`).status() == 200
    }

    for on_day in [tomorrow, march_3] {
      _ = (tunnel.ask(1_800, 6, 7, on_day), field.ask(1_800, 6, 7, on_day))
      expect openings(plan(on_day), "plots") == ["tunnel 06:00-07:00", "field 06:00-07:00"]
    }

    expect technician().patch("/pipes/2", `{"limit_lpm":59}`).status() == 200
    for (on_day, watered) in [(tomorrow, "tunnel"), (march_3, "field")] {
      expect openings(schedule_for(on_day), "plots") == ["{watered} 06:00-07:00"]
      expect summary(request_at(schedule_for(on_day), 1)) == "unmet 0+1800 {by_north}"
    }
  })
}

test "a turn only has to fill again if its own pipes, or its flow, have changed" {
  (path, change, expected) = each(
    ("/pipes/1", `{"limit_lpm":90}`, "fills 05:45, waters 06:00-06:10"),
    ("/pipes/3", `{"fill_minutes":6}`, "fills 05:45, waters 06:00-06:10"),
    ("/pipes/1", `{"fill_minutes":11}`, "fills 05:50, waters 06:06-06:16"),
    ("/plots/1", `{"pipe_id":3}`, "fills 05:50, waters 06:05-06:15"),
    ("/plots/1", `{"flow_lpm":30}`, "fills 05:50, waters 06:05-06:25"),
  )
  with_server(() => {
    (ana, bea) = two_plots()
    asked = ana.ask(600, 6, 7)
    _ = (bea.ask(600, 20, 21), plan())
    skip_to("05:48:30")
    expect technician().patch(path, change).status() == 200
    expect watering(asked) == ["met 600+0 null", expected]
  })
}

test "a turn that's filling carries on through a slower pipe, if it has time to spare" {
  with_server(() => {
    farm = four_plots(trunk_fill_minutes: 90)
    (_, slope) = (farm.field.ask(3_600, 7, 8), farm.slope.ask(3_600, 9, 10))
    _ = plan()
    skip_to("08:28:30")
    expect technician().patch("/pipes/3", `{"fill_minutes":60}`).status() == 200
    expect watering(slope) == ["met 3600+0 null", "fills 08:00, waters 09:00-10:00"]
  })
}

// The trunk took 90 minutes until 05:50, so north can't be full by 06:00, whatever the figures say.
test "a pipe that's shortened while it fills leaves no time to spare for a slower one" {
  with_server(() => {
    (tunnel, _) = (four_plots(trunk_fill_minutes: 90).tunnel.ask(600, 6, 7), plan())
    skip_to("05:48:30")
    expect technician().patch("/pipes/1", `{"fill_minutes":10}`).status() == 200
    expect technician().patch("/pipes/2", `{"fill_minutes":11}`).status() == 200
    expect watering(tunnel) == ["met 600+0 null", "fills 05:50, waters 06:11-06:21"]
  })
}

test "lowering a limit stops a turn that's running" {
  with_server(() => {
    (ana, _) = two_plots()
    asked = ana.ask(3_600, 6, 7)
    _ = plan()
    skip_to("06:08:30")
    _ = technician().patch("/pipes/1", `{"limit_lpm":59}`)
    expect openings(schedule_for(), "pipes") == ["trunk 05:45-06:10", "north 05:45-06:10"]
    expect summary(ana.report(asked)) == "partial 600+3000 {by_trunk}"
  })
}

test "a change to a plot's flow or pipe plans its days again" {
  with_server(() => {
    (ana, _) = two_plots()
    (asked, path) = (ana.ask(3_600, 6, 7), "/plots/{ana.id}")
    _ = plan()
    expect_refusal(technician().patch(path, `{"pipe_id":99}`), 422, "unknown_pipe")

    _ = technician().patch(path, `{"flow_lpm":90}`)
    expect ana.report(asked).text_at("limited_by.pipe_name") == "north"
    _ = technician().patch(path, `{"pipe_id":1}`)
    expect openings(schedule_for(), "plots") == ["ana 06:00-06:40"]
    _ = technician().patch(path, `{"pipe_id":3,"flow_lpm":60}`)
    expect openings(schedule_for(), "pipes") == ["trunk 05:45-07:00", "south 05:45-07:00"]
  })
}

// ## Races and failures

test "plans, a new limit, a request and a cancellation that come at once leave a safe schedule" {
  set_time_limit(2m)
  with_server(() => {
    (ana, bea) = two_plots()
    _ = technician().patch("/pipes/1", `{"limit_lpm":120}`)
    _ = (ana.ask(3_600, 6, 7), bea.ask(3_600, 6, 7))
    spare = ana.ask(60, 12, 13)
    statuses = simulate(only: [], () => tasks.map_index(5, i => match i {
      0 | 1 => plan().status()
      2 => technician().patch("/pipes/1", `{"limit_lpm":100}`).status()
      3 => bea.ask(60, 14, 15).status()
      else => cancel(ana.client, spare).status()
    }))

    expect statuses[..4] == [200, 200, 200, 201]
    plots = openings(schedule_for(), "plots")
    expect plots.has("ana 06:00-07:00") and not plots.any(turn => turn.starts_with("bea 06"))
    expect statuses[4] == if plots.has("ana 12:00-12:01") { 409 } else { 204 }
  })
}

// A sequence isn't rolled back, so this counts the tries at a plan that weren't saved too.
const count_tries: Sql = """
  create sequence tries;
  create function count_try() returns trigger language plpgsql security definer as $$
  begin
    perform nextval('tries');
    return new;
  end
  $$;
  create trigger count_try before insert on schedule for each row execute function count_try()
  """

test "requests for other days are accepted, and make no call start its plan again" {
  set_time_limit(2m)
  (method, path, body, status) = each(
    ("POST", "/schedules/2027-03-02", "", 200),
    ("PATCH", "/pipes/1", `{"limit_lpm":90}`, 200),
    ("PATCH", "/plots/1", `{"flow_lpm":30}`, 200),
    ("DELETE", "/requests/1", "", 204),
  )
  with_server(inserts: [count_tries], () => {
    (ana, bea) = two_plots()
    _ = (bea.ask(600, 6, 7), ana.ask(600, 6, 7), plan(), ana.order(600, 12, 13))
    statuses = simulate(only: [], () => tasks.map_index(3, i => {
      if i == 0 {
        return List.filled(1, technician().call(method, path, body).status())
      }

      List.filled_by(4, hour => [ana, bea][i - 1].ask(600, hour, hour + 1, march_3).status())
    }))

    expect statuses.flat_map(each => each) == [status] + List.filled(8, 201)
    expect test_db.rows("select last_value from tries") == [["2"]]
  })
}

test "a new limit and its new schedule are saved together or not at all" {
  set_time_limit(5m)
  with_server(() => {
    _ = (two_plots().0.ask(3_600, 6, 7), plan())
    reply = simulate(() => technician().patch("/pipes/1", `{"limit_lpm":59}`))
    wait_for_calls_to_end()
    expect becomes_true(2m, () => schedule_for().end is :status(200))

    is_lowered = technician().get("/pipes").int_at("items.0.limit_lpm") == 59
    expect is_lowered or reply.end is not :status(200)
    expect openings(schedule_for(), "plots") == if is_lowered { [] } else { ["ana 06:00-07:00"] }
  })
}
