// These tests run the real server beside an empty database, on a simulated network and clock.
import json
import sql
import tasks
import server/access_test { Customer }
import server/request_search
import server/scenarios { Reply, anonymous, becomes_true, kill, move_clock, start }
import server/test_db
import server/two_worlds
import ./season { Season }
import ./scenes/calls {
  Days, Plot, add_grower, by_hours, by_north, by_trunk, cancel, expect_refusal, march_3, march_4,
  openings, plan, post_grower, post_pipe, post_plot, schedule_for, skip_to, summary, technician,
  tomorrow, watering, with_server,
}
import ./scenes/farms { Morning, four_plots, two_plots }

with scenarios
with Keys, KeyChecks = calls.secrets()

// ## Schedules

test "a schedule serves the urgent request first, and names the pipe that limits the other" {
  with_server(() => {
    (ana, bea) = two_plots()
    (usual, urgent) = (ana.ask(3_600, 6, 7), bea.ask(1_790, 6, 7, urgency: "high"))
    expect summary(ana.report(usual)) == "pending 0+3600 null"
    expect schedule_for().status() == 404

    schedule = plan()
    expect schedule.int_at("requests.0.id") == urgent.int_at("id")
    expect summary(bea.report(urgent)) == "met 1790+0 null"
    expect summary(ana.report(usual)) == "partial 1500+2100 {by_trunk}"
    expect ana.report(usual).json_at("turns.0")
      == json.object()
        .put("fills_at", "2027-03-02T06:30:00+01:00")
        .put("starts_at", "2027-03-02T06:35:00+01:00")
        .put("ends_at", "2027-03-02T07:00:00+01:00")
        .put("liters", 1_500)
        .finish()

    kill()
    start([])
    expect schedule_for().body == schedule.body
    expect ana.client.get("/schedules/{tomorrow}").status() == 403
  })
}

test "a pipe's valve opens to fill it, and stays open from one turn to the next" {
  with_server(() => {
    (ana, bea) = two_plots()
    _ = (ana.ask(1_790, 6, 8), bea.ask(600, 6, 8), ana.ask(60, 12, 13), ana.ask(60, 6, 7, march_3))
    _ = plan(march_3)
    schedule = plan()
    expect openings(schedule, "plots") == ["ana 06:00-06:30", "bea 06:35-06:45", "ana 12:00-12:01"]
    expect schedule.int_at("valves.plots.0.liters") == 1_790
    expect openings(schedule, "pipes") == [
      "trunk 05:45-06:45",
      "north 05:45-06:30",
      "south 06:30-06:45",
      "trunk 11:45-12:01",
      "north 11:45-12:01",
    ]
  })
}

test "pipes get their whole filling time when the clocks go forward" {
  with_server(() => {
    (ana, _) = two_plots()
    move_clock(24h * 26)
    _ = ana.ask(3_600, 3, 4, "2027-03-28")
    schedule = plan("2027-03-28")
    expect schedule.text_at("valves.pipes.0.opens_at") == "2027-03-28T01:45:00+01:00"
    expect schedule.text_at("valves.plots.0.opens_at") == "2027-03-28T03:00:00+02:00"
  })
}

test "a late request waits for the day to be planned again" {
  with_server(() => {
    (ana, bea) = two_plots()
    usual = ana.ask(3_600, 6, 7)
    _ = plan()
    late = bea.ask(3_600, 6, 7, urgency: "high")
    expect schedule_for().text_at("requests.1.status") == "pending"

    _ = plan()
    expect summary(bea.report(late)) == "met 3600+0 null"
    expect summary(ana.report(usual)) == "unmet 0+3600 {by_trunk}"
  })
}

test "an urgent request can break into a day, and delivered water still counts" {
  with_server(() => {
    (ana, bea) = two_plots()
    usual = ana.ask(7_200, 6, 8)
    _ = plan()

    skip_to("06:28:30")
    expect openings(plan(), "plots") == ["ana 06:00-06:30", "ana 06:30-08:00"]

    _ = bea.ask(600, 6, 7, urgency: "high")
    expect openings(plan(), "plots") == ["ana 06:00-06:30", "bea 06:35-06:45", "ana 06:50-08:00"]
    expect summary(ana.report(usual)) == "partial 6000+1200 {by_trunk}"

    // What's over isn't rewritten, even when no minute of the day is left.
    for clock_time in ["07:58:30", "23:59:30"] {
      skip_to(clock_time)
      expect openings(plan(), "pipes")[0] == "trunk 05:45-08:00"
      expect summary(ana.report(usual)) == "partial 6000+1200 {by_trunk}"
    }
  })
}

test "a pipe that was in the way is still named when the rest of the day is planned again" {
  clock_time = each("06:28:30", "06:58:30", "07:01:30", "07:28:30")
  with_server(() => {
    (ana, bea) = two_plots()
    asked = ana.ask(7_200, 6, 8)
    _ = (bea.ask(3_600, 6, 7, urgency: "high"), plan())
    expect summary(ana.report(asked)) == "partial 3300+3900 {by_trunk}"

    skip_to(clock_time)
    _ = plan()
    expect summary(ana.report(asked)) == "partial 3300+3900 {by_trunk}"
  })
}

test "hours that pass before a day is planned are lost, and no pipe is blamed" {
  with_server(() => {
    (ana, bea) = two_plots()
    (missed, late) = (ana.ask(600, 5, 6), bea.ask(3_600, 6, 7))
    skip_to("06:28:30")
    expect openings(plan(), "plots") == ["bea 06:45-07:00"]
    expect summary(ana.report(missed)) == "unmet 0+600 {by_hours}"
    expect bea.report(late).text_at("limited_by.reason") == "filling"
  })
}

test "only today and the next three days can be planned" {
  with_server(() => {
    expect plan(march_4).int_at("requests.size") == 0
    expect_refusal(plan("2027-03-05"), 422, "out_of_reach")
    expect_refusal(plan("2027-02-28"), 422, "out_of_reach")
    expect plan("0000-01-01").status() == 404
  })
}

// ## Pipes that are already full

test "a turn isn't cut short to fill the pipes that it keeps full" {
  with_server(() => {
    farm = four_plots()
    (field, tunnel) = (farm.field.ask(3_600, 7, 8), farm.tunnel.ask(3_600, 6, 7))
    expect openings(plan(), "pipes") == ["trunk 05:45-08:00", "north 05:45-08:00"]
    expect watering(tunnel) == ["met 3600+0 null", "fills 05:45, waters 06:00-07:00"]
    expect watering(field) == ["met 3600+0 null", "fills 07:00, waters 07:00-08:00"]
  })
}

test "a plot's request keeps the pipes full for its next one" {
  with_server(() => {
    tunnel = four_plots().tunnel
    (first, second) = (tunnel.ask(3_600, 6, 7), tunnel.ask(3_600, 7, 8, urgency: "high"))
    _ = plan()
    expect watering(first) == ["met 3600+0 null", "fills 05:45, waters 06:00-07:00"]
    expect watering(second) == ["met 3600+0 null", "fills 07:00, waters 07:00-08:00"]
  })
}

test "a branch that's really empty still gets its whole filling time" {
  with_server(() => {
    farm = four_plots()
    (slope, tunnel) = (farm.slope.ask(3_600, 7, 8, urgency: "high"), farm.tunnel.ask(3_600, 6, 7))
    expect openings(plan(), "pipes")
      == ["trunk 05:45-08:00", "north 05:45-06:55", "south 06:55-08:00"]
    expect watering(slope) == ["met 3600+0 null", "fills 06:55, waters 07:00-08:00"]
    expect watering(tunnel) == ["partial 3300+300 {by_trunk}", "fills 05:45, waters 06:00-06:55"]
  })
}

test "a request can water right up to a turn ahead of it, and again straight after" {
  with_server(() => {
    farm = four_plots()
    (field, tunnel) = (farm.field.ask(3_600, 7, 8, urgency: "high"), farm.tunnel.ask(7_200, 6, 9))
    _ = plan()
    expect watering(field) == ["met 3600+0 null", "fills 07:00, waters 07:00-08:00"]
    expect watering(tunnel)
      == ["met 7200+0 null", "fills 05:45, waters 06:00-07:00", "fills 08:00, waters 08:00-09:00"]
  })
}

test "the minutes that aren't needed for filling go to requests in the usual order" {
  with_server(() => {
    farm = four_plots()
    field = farm.field.ask(3_600, 7, 8, urgency: "high")
    (yard, tunnel) = (farm.yard.ask(1_200, 6, 7, urgency: "low"), farm.tunnel.ask(3_000, 6, 7))
    _ = plan()
    expect watering(field) == ["met 3600+0 null", "fills 07:00, waters 07:00-08:00"]
    expect watering(tunnel) == ["met 3000+0 null", "fills 05:45, waters 06:00-06:50"]
    expect watering(yard) == ["partial 600+600 {by_trunk}", "fills 06:50, waters 06:50-07:00"]
  })
}

test "a request is met even if a turn ahead would have been filling for all of its hours" {
  with_server(() => {
    farm = four_plots(trunk_fill_minutes: 60)
    (field, tunnel) = (farm.field.ask(3_600, 7, 8), farm.tunnel.ask(3_600, 6, 7))
    _ = plan()
    expect watering(tunnel) == ["met 3600+0 null", "fills 04:55, waters 06:00-07:00"]
    expect watering(field) == ["met 3600+0 null", "fills 07:00, waters 07:00-08:00"]
  })
}

test "pipes that drain between two turns are filled again" {
  with_server(() => {
    farm = four_plots()
    (field, tunnel) = (farm.field.ask(3_600, 7, 8, urgency: "high"), farm.tunnel.ask(3_600, 5, 6))
    expect openings(plan(), "pipes")
      == ["trunk 04:45-06:00", "north 04:45-06:00", "trunk 06:45-08:00", "north 06:45-08:00"]
    expect watering(tunnel) == ["met 3600+0 null", "fills 04:45, waters 05:00-06:00"]
    expect watering(field) == ["met 3600+0 null", "fills 06:45, waters 07:00-08:00"]
  })
}

test "a running turn isn't cut short for filling when its day is planned again" {
  (clock_time, minute) = each(("06:28:30", "06:30"), ("06:48:30", "06:50"))
  with_server(() => {
    farm = four_plots()
    tunnel = farm.tunnel.ask(3_600, 6, 7)
    _ = plan()

    skip_to(clock_time)
    field = farm.field.ask(3_600, 7, 8, urgency: "high")
    expect openings(plan(), "pipes") == ["trunk 05:45-08:00", "north 05:45-08:00"]
    expect watering(field) == ["met 3600+0 null", "fills 07:00, waters 07:00-08:00"]
    expect watering(tunnel) == [
      "met 3600+0 null",
      "fills 05:45, waters 06:00-{minute}",
      "fills {minute}, waters {minute}-07:00",
    ]
  })
}

test "a turn that's filling loses no water when its day is planned again" {
  (clock_time, is_cancelled) = (each("05:48:30", "05:58:30"), each(false, true))
  with_server(() => {
    farm = four_plots()
    tunnel = farm.tunnel.ask(3_600, 6, 7, urgency: "high")
    evening = farm.slope.ask(60, 20, 21, urgency: "low")
    _ = plan()

    skip_to(clock_time)
    if is_cancelled {
      expect cancel(technician(), evening).status() == 204
    } else {
      expect plan().status() == 200
    }

    expect watering(tunnel) == ["met 3600+0 null", "fills 05:45, waters 06:00-07:00"]
    expect openings(schedule_for(), "pipes")[..2] == ["trunk 05:45-07:00", "north 05:45-07:00"]
  })
}

// ## The pipe that's named

data Neighbors { ana: Plot, dan: Plot, bea: Plot, carmen: Plot }

// Ana takes 100 of the trunk's 150, and Carmen 40. Dan or Bea takes all 40 of north's.
fn neighbors(trunk_fill_minutes: Int, is_dan_below: Bool = false) -> Neighbors {
  trunk = post_pipe("trunk", none, 150, trunk_fill_minutes).int_at("id")
  north = post_pipe("north", trunk, 40, 0).int_at("id")
  dans = if is_dan_below { post_pipe("lane", north, 40, 15).int_at("id") } else { north }
  Neighbors {
    ana: add_grower("ana").add_plot("ana", trunk, 100),
    dan: add_grower("dan").add_plot("dan", dans, 40),
    bea: add_grower("bea").add_plot("bea", north, 40),
    carmen: add_grower("carmen").add_plot("carmen", trunk, 40),
  }
}

test "a pipe isn't blamed for filling that made way for a request behind" {
  with_server(() => {
    Neighbors { ana, dan, bea, carmen } = neighbors(60)
    asked = [ana.ask(6_000, 7, 8)] + [dan, bea, carmen].map(plot => plot.ask(2_400, 6, 7))
    for _ in 0..2 {
      _ = plan()
      expect asked.map(watering) == [
        ["met 6000+0 null", "fills 07:00, waters 07:00-08:00"],
        ["met 2400+0 null", "fills 05:00, waters 06:00-07:00"],
        ["unmet 0+2400 {by_north}"],
        ["met 2400+0 null", "fills 05:00, waters 06:00-07:00"],
      ]
    }
  })
}

test "nor is it when the request is cut short by another's filling" {
  with_server(() => {
    Neighbors { ana, dan, bea, carmen } = neighbors(15, is_dan_below: true)
    (_, _, beas) = (ana.ask(6_000, 7, 8), dan.ask(2_400, 7, 8), bea.ask(2_400, 6, 7))
    _ = (carmen.ask(2_400, 6, 7), plan())
    expect watering(beas) == ["partial 1800+600 {by_north}", "fills 05:45, waters 06:00-06:45"]
  })
}

test "in a tie, a pipe that's full of watering is named before one that's full of filling" {
  with_server(() => {
    Neighbors { ana, dan, bea, .. } = neighbors(60)
    (anas, _, beas) = (ana.ask(6_000, 7, 8), dan.ask(2_400, 6, 7), bea.ask(2_400, 6, 7))
    _ = plan()
    expect watering(anas) == ["met 6000+0 null", "fills 06:00, waters 07:00-08:00"]
    expect watering(beas) == ["unmet 0+2400 {by_north}"]
  })
}

test "in a tie, a pipe that's too narrow for the plot is named before one nearer the pump" {
  (north_limit, anas_pipe, named) = each((50, 1, by_north), (60, 2, by_trunk))
  with_server(() => {
    north = post_pipe("north", post_pipe("trunk", none, 100, 10).int_at("id"), north_limit)
    (ana, bea) = (
      add_grower("ana").add_plot("ana", anas_pipe),
      add_grower("bea").add_plot("bea", north.int_at("id")),
    )
    (_, beas, _) = (ana.ask(3_600, 6, 7), bea.ask(3_600, 6, 7), plan())
    expect watering(beas) == ["unmet 0+3600 {named}"]
  })
}

// ## Carrying on the last plan

fn Morning.expect_as_planned(self) {
  expect watering(@tunnel) == ["met 3600+0 null", "fills 04:25, waters 06:00-07:00"]
  expect watering(@field) == ["met 3600+0 null", "fills 07:00, waters 07:00-08:00"]
}

test "planning again with nothing changed takes back no water" {
  with_server(() => {
    morning = four_plots(trunk_fill_minutes: 90).ask_for_morning()
    _ = plan()
    morning.expect_as_planned()

    skip_to("05:48:30")
    schedule = plan()
    morning.expect_as_planned()
    expect openings(schedule, "pipes") == ["trunk 04:25-08:00", "north 04:25-08:00"]
  })
}

test "an evening request that comes and goes takes back no water from the morning" {
  with_server(() => {
    farm = four_plots(trunk_fill_minutes: 90)
    (morning, _) = (farm.ask_for_morning(), plan())
    skip_to("05:48:30")
    (slope, _) = (farm.slope.ask(600, 20, 21, urgency: "high"), plan())
    expect watering(slope) == ["met 600+0 null", "fills 18:25, waters 20:00-20:10"]
    morning.expect_as_planned()

    skip_to("05:55:30")
    expect cancel(technician(), slope).status() == 204
    morning.expect_as_planned()
  })
}

test "a new request takes a running turn's water, if the one ahead can do without that turn" {
  with_server(() => {
    farm = four_plots(trunk_fill_minutes: 90)
    (morning, _) = (farm.ask_for_morning(), plan())
    skip_to("06:28:30")
    (slope, _) = (farm.slope.ask(1_200, 6, 7, urgency: "high"), plan())
    expect watering(morning.tunnel)
      == ["partial 1800+1800 {by_trunk}", "fills 04:25, waters 06:00-06:30"]
    expect watering(slope) == ["met 1200+0 null", "fills 06:30, waters 06:35-06:55"]
    expect watering(morning.field) == ["met 3600+0 null", "fills 06:55, waters 07:00-08:00"]
  })
}

test "a new request takes water from one behind it, and takes back no water from the others" {
  with_server(() => {
    farm = four_plots(trunk_fill_minutes: 90)
    (morning, yard) = (farm.ask_for_morning(), farm.yard.ask(3_600, 9, 10, urgency: "low"))
    _ = plan()
    expect watering(yard)[0] == "met 3600+0 null"

    skip_to("05:48:30")
    (slope, _) = (farm.slope.ask(3_600, 9, 10, urgency: "high"), plan())
    morning.expect_as_planned()
    expect watering(slope) == ["met 3600+0 null", "fills 08:00, waters 09:00-10:00"]
    expect watering(yard) == ["unmet 0+3600 {by_trunk}"]
  })
}

test "a planned turn moves within its hours so that a new request can be met" {
  with_server(() => {
    farm = four_plots()
    (tunnel, _) = (farm.tunnel.ask(3_600, 6, 9), plan())
    expect watering(tunnel) == ["met 3600+0 null", "fills 05:45, waters 06:00-07:00"]

    (field, _) = (farm.field.ask(3_600, 6, 7), plan())
    expect watering(field) == ["met 3600+0 null", "fills 05:45, waters 06:00-07:00"]
    expect watering(tunnel) == ["met 3600+0 null", "fills 07:00, waters 07:15-08:15"]
  })
}

// ## Changes to what's been planned

test "tightening a pipe plans its days again, and no other change to a pipe does" {
  with_server(() => {
    (ana, _) = two_plots()
    _ = (ana.ask(3_600, 0, 1), ana.ask(3_600, 0, 1, march_3), plan(march_3))
    first = plan()

    move_clock(1h)
    expect technician().patch("/pipes/3", `{"limit_lpm":1}`).int_at("limit_lpm") == 1
    expect technician().patch("/pipes/1", `{"fill_minutes":9}`).status() == 200
    expect technician().patch("/pipes/1", `{"parent_id":3}`).status() == 400
    expect technician().patch("/pipes/1", `{"name":"north"}`).status() == 409
    expect schedule_for().body == first.body

    _ = technician().patch("/pipes/1", `{"fill_minutes":25}`)
    for on_day in [tomorrow, march_3] {
      expect openings(schedule_for(on_day), "plots") == ["ana 00:30-01:00"]
    }
  })
}

test "a turn only has to fill again if its own pipes, or its flow, have changed" {
  (path, change, expected) = each(
    ("/pipes/1", `{"limit_lpm":90}`, "fills 05:45, waters 06:00-06:10"),
    ("/pipes/3", `{"fill_minutes":6}`, "fills 05:45, waters 06:00-06:10"),
    ("/pipes/1", `{"fill_minutes":11}`, "fills 05:50, waters 06:06-06:16"),
    ("/plots/1", `{"pipe_id":3}`, "fills 05:50, waters 06:05-06:15"),
    ("/plots/1", `{"flow_lpm":30}`, "fills 05:50, waters 06:05-06:25"),
  )
  with_server(() => {
    (ana, bea) = two_plots()
    asked = ana.ask(600, 6, 7)
    _ = (bea.ask(600, 20, 21), plan())
    skip_to("05:48:30")
    expect technician().patch(path, change).status() == 200
    expect watering(asked) == ["met 600+0 null", expected]
  })
}

test "a turn that's filling carries on through a slower pipe, if it has time to spare" {
  with_server(() => {
    farm = four_plots(trunk_fill_minutes: 90)
    (_, slope) = (farm.field.ask(3_600, 7, 8), farm.slope.ask(3_600, 9, 10))
    _ = plan()
    skip_to("08:28:30")
    expect technician().patch("/pipes/3", `{"fill_minutes":60}`).status() == 200
    expect watering(slope) == ["met 3600+0 null", "fills 08:00, waters 09:00-10:00"]
  })
}

// The trunk took 90 minutes until 05:50, so north can't be full by 06:00, whatever the figures say.
test "a pipe that's shortened while it fills leaves no time to spare for a slower one" {
  with_server(() => {
    (tunnel, _) = (four_plots(trunk_fill_minutes: 90).tunnel.ask(600, 6, 7), plan())
    skip_to("05:48:30")
    expect technician().patch("/pipes/1", `{"fill_minutes":10}`).status() == 200
    expect technician().patch("/pipes/2", `{"fill_minutes":11}`).status() == 200
    expect watering(tunnel) == ["met 600+0 null", "fills 05:50, waters 06:11-06:21"]
  })
}

test "lowering a limit stops a turn that's running" {
  with_server(() => {
    (ana, _) = two_plots()
    asked = ana.ask(3_600, 6, 7)
    _ = plan()
    skip_to("06:08:30")
    _ = technician().patch("/pipes/1", `{"limit_lpm":59}`)
    expect openings(schedule_for(), "pipes") == ["trunk 05:45-06:10", "north 05:45-06:10"]
    expect summary(ana.report(asked)) == "partial 600+3000 {by_trunk}"
  })
}

test "a change to a plot's flow or pipe plans its days again" {
  with_server(() => {
    (ana, _) = two_plots()
    (asked, path) = (ana.ask(3_600, 6, 7), "/plots/{ana.id}")
    _ = plan()
    expect_refusal(technician().patch(path, `{"pipe_id":99}`), 422, "unknown_pipe")

    _ = technician().patch(path, `{"flow_lpm":90}`)
    expect ana.report(asked).text_at("limited_by.pipe_name") == "north"
    _ = technician().patch(path, `{"pipe_id":1}`)
    expect openings(schedule_for(), "plots") == ["ana 06:00-06:40"]
    _ = technician().patch(path, `{"pipe_id":3,"flow_lpm":60}`)
    expect openings(schedule_for(), "pipes") == ["trunk 05:45-07:00", "south 05:45-07:00"]
  })
}

test "no pipe is blamed once a lower flow has the valve open throughout" {
  clock_time = each("05:00:00", "06:28:30")
  with_server(() => {
    (ana, bea) = two_plots()
    asked = ana.ask(7_200, 6, 8)
    _ = (bea.ask(3_600, 7, 8, urgency: "high"), plan())
    expect summary(ana.report(asked)) == "partial 3300+3900 {by_trunk}"

    skip_to(clock_time)
    _ = technician().patch("/plots/{ana.id}", `{"flow_lpm":40}`)
    expect ana.report(asked).json_at("limited_by") == by_hours
  })
}

test "a lower flow blames its filling, unless a full pipe has already cost it more" {
  (clock_time, reason) = each(("00:00:30", "filling"), ("00:28:30", "capacity"))
  with_server(() => {
    (ana, bea) = two_plots()
    asked = ana.ask(7_200, 0, 2)
    _ = (bea.ask(3_600, 0, 1, urgency: "high"), plan())
    expect summary(ana.report(asked)) == "partial 3300+3900 {by_trunk}"

    skip_to(clock_time)
    _ = technician().patch("/plots/{ana.id}", `{"flow_lpm":40}`)
    expect ana.report(asked).text_at("limited_by.reason") == reason
  })
}

test "plans, a new limit, a request and a cancellation that come at once leave a safe schedule" {
  set_time_limit(2m)
  with_server(() => {
    (ana, bea) = two_plots()
    _ = technician().patch("/pipes/1", `{"limit_lpm":120}`)
    _ = (ana.ask(3_600, 6, 7), bea.ask(3_600, 6, 7))
    spare = ana.ask(60, 12, 13)
    statuses = simulate(only: [], () => tasks.map_index(5, i => match i {
      0 | 1 => plan().status()
      2 => technician().patch("/pipes/1", `{"limit_lpm":100}`).status()
      3 => bea.ask(60, 14, 15).status()
      else => cancel(ana.client, spare).status()
    }))

    expect statuses[..4] == [200, 200, 200, 201]
    plots = openings(schedule_for(), "plots")
    expect plots.has("ana 06:00-07:00") and not plots.any(turn => turn.starts_with("bea 06"))
    expect statuses[4] == if plots.has("ana 12:00-12:01") { 409 } else { 204 }
  })
}

// A sequence isn't rolled back, so this counts the tries at a plan that weren't saved too.
const count_tries: Sql = """
  create sequence tries;
  create function count_try() returns trigger language plpgsql security definer as $$
  begin
    perform nextval('tries');
    return new;
  end
  $$;
  create trigger count_try before insert on schedule for each row execute function count_try()
  """

test "requests for other days are accepted, and make no call start its plan again" {
  set_time_limit(2m)
  (method, path, body, status) = each(
    ("POST", "/schedules/2027-03-02", "", 200),
    ("PATCH", "/pipes/1", `{"limit_lpm":90}`, 200),
    ("PATCH", "/plots/1", `{"flow_lpm":30}`, 200),
    ("DELETE", "/requests/1", "", 204),
  )
  with_server(inserts: [count_tries], () => {
    (ana, bea) = two_plots()
    _ = (bea.ask(600, 6, 7), ana.ask(600, 6, 7), plan(), ana.order(600, 12, 13))
    statuses = simulate(only: [], () => tasks.map_index(3, i => {
      if i == 0 {
        return List.filled(1, technician().call(method, path, body).status())
      }

      List.filled_by(4, hour => [ana, bea][i - 1].ask(600, hour, hour + 1, march_3).status())
    }))

    expect statuses.flat_map(each => each) == [status] + List.filled(8, 201)
    expect test_db.rows("select last_value from tries") == [["2"]]
  })
}

test "a new limit and its new schedule are saved together or not at all" {
  set_time_limit(5m)
  with_server(() => {
    _ = (two_plots().0.ask(3_600, 6, 7), plan())
    reply = simulate(() => technician().patch("/pipes/1", `{"limit_lpm":59}`))
    expect becomes_true(2m, () => schedule_for().end is :status(200))

    is_lowered = technician().get("/pipes").int_at("items.0.limit_lpm") == 59
    expect is_lowered or reply.end is not :status(200)
    expect openings(schedule_for(), "plots") == if is_lowered { [] } else { ["ana 06:00-07:00"] }
  })
}

test "any sequence of calls leaves schedules that are safe and fair, as the clock moves" (
  _seed: u64,
) {
  set_time_limit(2m)
  with_server(() => {
    var drawn = Season(technician())
    drawn.run()
  })
}

// ## Every route

// With so few names and hours, writes often ask for what's taken.
type Few = Int where 0 <= it <= 2

type Write =
  | account(Few)
  | pipe(Few)
  | plot(Few)
  | rename_trunk(Few)
  | rename_tunnel(Few)
  | hours(Few)

fn rename(path: Str, name: Few) -> Reply {
  technician().patch(path, json.object().put("name", "{name}").finish())
}

test "a write that clashes with what's there is told why, and no other is refused" (
  writes: [Write; 12],
) {
  with_server(() => {
    (ana, trunk) = (add_grower("ana"), post_pipe("trunk", none).int_at("id"))
    tunnel = ana.add_plot("tunnel", trunk)
    _ = add_grower("bea").add_plot("0", trunk)  // Another grower's names don't clash.

    var saved = List<Write>(), trunk_name: Few? = none, tunnel_name: Few? = none
    for write in writes {
      (reply, clashes) = match write {
        :account(n) => (post_grower("{n}"), saved.has(write))
        :pipe(n) => (post_pipe("{n}", trunk), saved.has(write) or trunk_name == n)
        :plot(n) => (post_plot("{n}", ana.id, trunk), saved.has(write) or tunnel_name == n)
        :rename_trunk(n) => (rename("/pipes/{trunk}", n), saved.has(:pipe(n)))
        :rename_tunnel(n) => (rename("/plots/{tunnel.id}", n), saved.has(:plot(n)))
        :hours(n) => (
          tunnel.ask(60, n, n + 2),
          saved.any(other => other is :hours(from) and (from - n).abs() < 2),
        )
      }

      if clashes {
        expect_refusal(reply, 409, if write is :hours(_) { "overlap" } else { "name_taken" })
        continue
      }

      expect reply.status() is 200 | 201
      saved.push(write)
      if write is :rename_trunk(n) { trunk_name = n }
      if write is :rename_tunnel(n) { tunnel_name = n }
    }
  })
}

// Ids start above 7, or the access test would take a weekday for another grower's order.
fn with_pump(scene: fn()) {
  with_server(inserts: ["select setval('request_id_seq', 7)"], () => {
    expect post_pipe("trunk", none).int_at("id") == 1
    scene()
  })
}

// It keeps to one hour. Given another, the access test would ask for that as the first grower, and
// take it for a leak when the second's set-up planned that request.
fn set_up_grower(name: Str) -> Customer {
  grower = add_grower(name)
  for side in ["east", "west"] {
    plot = grower.add_plot("{name} {side}", 1)
    _ = (plot.lower(plot.ask(600, 6, 7), 300), plot.ask(600, 6, 7, march_3))

    // The first covers no day, so it can be sent again without overlapping itself.
    _ = plot.order(600, 6, 7, Days { last: tomorrow, skipped: [tomorrow] })
    _ = plot.change_order(plot.order(600, 6, 7), `{"liters":300}`)
  }

  _ = plan()

  for list in ["/plots", "/requests", "/orders"] {
    _ = grower.client.get("{list}?after={grower.client.get("{list}?limit=1").text_at("next")}")
  }

  Customer {
    people: [grower.client],
    staff: [technician()],
    staff_only: [
      "/accounts/*",
      "/schedules/*",
      "POST PATCH DELETE /pipes/*",
      "POST PATCH DELETE /plots/*",
    ],
  }
}

// This finds each route by itself, and fails if one grower can see or change another's data.
test "each route keeps growers apart" {
  set_time_limit(5m)
  access_test.run(with_pump, set_up_grower, [:shared("GET /pipes")])
}

// Bea's hours are clear of Ana's, or her own turns would show when the pipes were busy.
test "nothing that a grower is sent depends on another's request, or on their plot" {
  set_time_limit(2m)
  is_about_plot = each(false, true)
  two_worlds.run(with_server, worlds => {
    (ana, bea) = two_plots()
    (own, _) = (bea.ask(600, 12, 13), ana.ask(600, 4, 5))
    path = "/plots/{ana.id}"
    _ = worlds.secretly_either(
      owner: ana.client,
      outsiders: [bea.client, anonymous()],
      () => if is_about_plot {
        technician().patch(path, `{"name":"tunnel","pipe_id":2,"flow_lpm":5}`)
      } else {
        ana.ask(600, 6, 7)
      },
      () => if is_about_plot {
        technician().patch(path, `{"name":"slope","pipe_id":3,"flow_lpm":61}`)
      } else {
        ana.ask(900, 7, 9, march_3, "high")
      },
    )

    // In one world, this leaves Ana's last request pending.
    _ = plan()
    _ = (bea.lower(own, 300), bea.client.patch("/requests/3", `{"liters":700}`))
    _ = bea.client.delete("/requests/3")
    _ = Plot { ..bea, id: ana.id }.ask(600, 6, 7)
    worlds.also_get(["/requests?limit=1", "/requests?day={tomorrow}&limit=1", "/plots?limit=1"])
  })
}

// Both of Ana's cover the planned day, since gaps in ids may show how many requests there are.
test "nothing that a grower is sent depends on another's order" {
  set_time_limit(2m)
  two_worlds.run(with_server, worlds => {
    (ana, bea) = two_plots()
    _ = bea.order(600, 12, 13)
    ordered = worlds.secretly_either(
      owner: ana.client,
      outsiders: [bea.client, anonymous()],
      () => ana.order(600, 6, 7),
      () => ana.order(7_200, 7, 9, Days { last: march_4, weekdays: [2] }),
    )

    _ = plan()
    _ = bea.change_order(ordered, `{"liters":3601}`)  // That's too many in one world.
    _ = Plot { ..bea, id: ana.id }.order(600, 6, 7)
    worlds.also_get(["/orders?limit=1", "/requests?limit=1"])
  })
}

test "no generated request panics or breaks a rule of the database's" (seed: request_search.Seed) {
  set_time_limit(5m)
  request_search.run(with_pump, seed, set_up_grower)
}
