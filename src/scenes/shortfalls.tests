// Last time's shortfall, which decides who goes first among requests that are equally urgent.
import keys
import sim
import server/scenarios { Reply, kill, move_clock, start }
import ./calls {
  by_trunk, cancel, march_3, march_4, openings, plan, schedule_for, technician, with_server,
}
import ./farms { Farm, four_plots, two_plots }

with scenarios
with Keys, keys.KeyChecks = calls.secrets()

test "whoever was shorted last time goes first, however long ago that was" {
  with_server(() => {
    (ana, bea) = two_plots()
    for (on_day, is_anas) in [("02", true), ("03", false), ("04", true), ("07", false)] {
      date = "2027-03-{on_day}"
      (anas, beas) = (ana.ask(3_600, 6, 7, date), bea.ask(3_600, 6, 7, date))

      // Planning a day again doesn't count its own first plan as last time.
      for _ in 0..2 {
        _ = plan(date)
        expect ana.report(anas).text_at("status") == if is_anas { "met" } else { "unmet" }
        expect bea.report(beas).text_at("status") == if is_anas { "unmet" } else { "met" }
      }

      // Nor does a day that's never planned count.
      if on_day == "04" { expect ana.ask(3_600, 6, 7, "2027-03-06").status() == 201 }
      move_clock(24h)
    }
  })
}

test "a shortfall is a share of all that the grower asked for that day" {
  with_server(() => {
    (ana, bea) = two_plots()

    // Filling takes 900 liters' time from each. That's an eighth of Ana's, and a quarter of Bea's.
    _ = (ana.ask(3_600, 0, 1), ana.ask(3_600, 12, 13), bea.ask(3_600, 0, 1, march_3))
    expect plan().json_at("requests.0.limited_by")
      == `{"reason":"filling","pipe_id":1,"pipe_name":"trunk"}`
    expect plan(march_3).int_at("requests.0.unmet_liters") == 900

    _ = (ana.ask(3_600, 6, 7, march_4), bea.ask(3_600, 6, 7, march_4))
    expect plan(march_4).int_at("requests.0.plot_id") == bea.id
  })
}

// ## After asking for less

// Ana is short by a seventh tomorrow, and this is her request that's met.
fn Farm.ask_for_a_seventh_too_much(self) -> Reply {
  (met, _) = (@tunnel.ask(3_600, 6, 7, urgency: "high"), @tunnel.ask(600, 9, 10))
  _ = @field.ask(3_600, 9, 10, urgency: "high")
  met
}

test "asking for less today takes no water from a neighbor tomorrow" {
  with_server(() => {
    farm = four_plots()
    (anas, beas, _) = (farm.ask_for_a_seventh_too_much(), farm.field.ask(1_200, 6, 7), plan())
    _ = (farm.tunnel.ask(3_600, 6, 7, march_3), farm.field.ask(3_600, 6, 7, march_3))
    expect openings(plan(march_3), "plots") == ["field 06:00-07:00"]

    expect farm.tunnel.lowered(anas, 1)[0] == "met 1+0 null"
    expect openings(plan(march_3), "plots") == ["field 06:00-07:00"]

    // Bea was short by a quarter, and now is by a thirteenth.
    expect farm.field.lowered(beas, 300) == ["unmet 0+300 {by_trunk}"]
    expect openings(plan(march_3), "plots") == ["tunnel 06:00-07:00"]
  })
}

test "liters that are cut still count as delivered after another cut, a plan and a restart" {
  with_server(() => {
    farm = four_plots()
    anas = farm.ask_for_a_seventh_too_much()
    _ = (farm.field.ask(1_200, 12, 13), farm.yard.ask(3_600, 12, 13, urgency: "high"), plan())
    _ = (farm.tunnel.lowered(anas, 1_800), farm.tunnel.lowered(anas, 1), plan())
    kill()
    start([])

    _ = (farm.tunnel.ask(3_600, 6, 7, march_3), farm.field.ask(3_600, 6, 7, march_3))
    expect openings(plan(march_3), "plots") == ["field 06:00-07:00"]
  })
}

// Ana is short by a third, unless her first request counts for more than it now asks.
test "only a cut counts as delivered, and not liters that were pending or unmet" {
  (when_lowered, first) = each(("pending", "tunnel"), ("unmet", "tunnel"), ("planned", "field"))
  with_server(() => {
    farm = four_plots()
    (anas, _) = (farm.tunnel.ask(3_600, 6, 7), farm.tunnel.ask(600, 9, 10))
    _ = (farm.field.ask(3_600, 9, 10, urgency: "high"), farm.field.ask(1_200, 12, 13))
    _ = farm.yard.ask(3_600, 12, 13, urgency: "high")
    if when_lowered == "unmet" { _ = farm.yard.ask(2_400, 6, 7, urgency: "high") }
    if when_lowered != "pending" { _ = plan() }
    _ = (farm.tunnel.lowered(anas, 1_200), plan())

    _ = (farm.field.ask(3_600, 6, 7, march_3), farm.tunnel.ask(3_600, 6, 7, march_3))
    expect openings(plan(march_3), "plots") == ["{first} 06:00-07:00"]
  })
}

test "a cancelled request counts for nothing, even its liters that were cut" {
  with_server(() => {
    farm = four_plots()
    (anas, _, _) = (farm.ask_for_a_seventh_too_much(), farm.field.ask(1_200, 6, 7), plan())
    _ = farm.tunnel.lowered(anas, 600)
    _ = (farm.tunnel.ask(3_600, 6, 7, march_3), farm.field.ask(3_600, 6, 7, march_3))
    expect openings(plan(march_3), "plots") == ["field 06:00-07:00"]

    expect cancel(technician(), anas).status() == 204
    expect openings(schedule_for(march_3), "plots") == ["field 06:00-07:00"]
    expect openings(plan(march_3), "plots") == ["tunnel 06:00-07:00"]
  })
}

fn plots_in_order(schedule: Reply) -> List<Int> {
  List.filled_by(schedule.int_at("requests.size"), at => schedule.int_at("requests.{at}.plot_id"))
}

// This knows nothing of how a shortfall is worked out.
test "lowering a planned request never moves its grower ahead of another the next day" (
  _seed: u64,
) {
  with_server(() => {
    farm = four_plots()
    plots = [farm.tunnel, farm.field, farm.yard]
    var asked = List<(Size, Reply)>()
    for at, plot in plots {
      expect plot.ask(60, 6, 7, march_3).status() == 201
      for hour in [6, 9, 12] {
        urgency = sim.one_of(["low", "normal", "high"])
        asked.push((at, plot.ask(1 + Sim.below(3_600), hour, hour + 1, urgency: urgency)))
      }
    }

    _ = plan()
    var before = plots_in_order(plan(march_3))
    for _ in 0..8 {
      (at, request) = sim.one_of(asked)
      report = plots[at].report(request)
      expect plots[at].lower(request, 1 + Sim.below(report.int_at("liters"))).status() == 200

      after = plots_in_order(plan(march_3))
      ahead = before[..before.find(plots[at].id) else panic("each plot has asked")]
      expect after[..ahead.size] == ahead

      // Nor is a grower put behind for giving up water that they were to get.
      expect report.int_at("unmet_liters") > 0 or after == before
      before = after
    }
  })
}
