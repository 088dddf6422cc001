// Planning a day, and the schedule that results.
import json
import keys
import server/scenarios { kill, move_clock, start }
import ./calls {
  by_trunk, expect_refusal, march_3, march_4, openings, plan, schedule_for, summary, technician,
  tomorrow, with_server,
}
import ./farms { two_plots }

with scenarios
with Keys, keys.KeyChecks = calls.secrets()

test "a schedule serves the urgent request first, and names the pipe that limits the other" {
  with_server(() => {
    (ana, bea) = two_plots()
    (usual, urgent) = (ana.ask(3_600, 6, 7), bea.ask(1_790, 6, 7, urgency: "high"))
    expect summary(ana.report(usual)) == "pending 0+3600 null"
    expect schedule_for().status() == 404

    schedule = plan()
    expect schedule.int_at("requests.0.id") == urgent.int_at("id")
    expect summary(bea.report(urgent)) == "met 1790+0 null"
    expect summary(ana.report(usual)) == "partial 1500+2100 {by_trunk}"
    expect ana.report(usual).json_at("turns.0")
      == json.object()
        .put("fills_at", "2027-03-02T06:30:00+01:00")
        .put("starts_at", "2027-03-02T06:35:00+01:00")
        .put("ends_at", "2027-03-02T07:00:00+01:00")
        .put("liters", 1_500)
        .finish()

    kill()
    start([])
    expect schedule_for().body == schedule.body
    expect ana.client.get("/schedules/{tomorrow}").status() == 403
  })
}

test "a pipe's valve opens to fill it, and stays open from one turn to the next" {
  with_server(() => {
    (ana, bea) = two_plots()
    _ = (ana.ask(1_790, 6, 8), bea.ask(600, 6, 8), ana.ask(60, 12, 13), ana.ask(60, 6, 7, march_3))
    _ = plan(march_3)
    schedule = plan()
    expect openings(schedule, "plots") == ["ana 06:00-06:30", "bea 06:35-06:45", "ana 12:00-12:01"]
    expect schedule.int_at("valves.plots.0.liters") == 1_790
    expect openings(schedule, "pipes") == [
      "trunk 05:45-06:45",
      "north 05:45-06:30",
      "south 06:30-06:45",
      "trunk 11:45-12:01",
      "north 11:45-12:01",
    ]
  })
}

test "pipes get their whole filling time when the clocks go forward" {
  with_server(() => {
    (ana, _) = two_plots()
    move_clock(24h * 26)
    _ = ana.ask(3_600, 3, 4, "2027-03-28")
    schedule = plan("2027-03-28")
    expect schedule.text_at("valves.pipes.0.opens_at") == "2027-03-28T01:45:00+01:00"
    expect schedule.text_at("valves.plots.0.opens_at") == "2027-03-28T03:00:00+02:00"
  })
}

test "the hour that the clocks repeat is watered for 120 minutes" {
  with_server(() => {
    (ana, _) = two_plots()
    move_clock(24h * 243)  // to 30 October
    expect_refusal(ana.ask(7_201, 2, 3, "2027-10-31"), 422, "too_many_liters")
    (asked, _) = (ana.ask(7_200, 2, 3, "2027-10-31"), plan("2027-10-31"))
    report = ana.report(asked)
    expect summary(report) == "met 7200+0 null" and report.int_at("turns.size") == 1
    expect report.text_at("turns.0.fills_at") == "2027-10-31T01:45:00+02:00"
    expect report.text_at("turns.0.starts_at") == "2027-10-31T02:00:00+02:00"
    expect report.text_at("turns.0.ends_at") == "2027-10-31T03:00:00+01:00"
  })
}

test "valves that open together are listed by plot, whichever was asked for first" {
  with_server(() => {
    (ana, bea) = two_plots()
    expect technician().patch("/pipes/1", `{"limit_lpm":120}`).status() == 200
    _ = (bea.ask(600, 6, 7), ana.ask(1_200, 6, 7))
    expect openings(plan(), "plots") == ["ana 06:00-06:20", "bea 06:00-06:10"]
  })
}

test "only today and the next three days can be planned" {
  with_server(() => {
    expect plan(march_4).int_at("requests.size") == 0
    expect_refusal(plan("2027-03-05"), 422, "out_of_reach")
    expect_refusal(plan("2027-02-28"), 422, "out_of_reach")
    expect plan("0000-01-01").status() == 404
  })
}
