// Cancelling a request, and what that does to the others.
import json
import keys
import sim
import server/scenarios { Reply, checkpoint, move_clock }
import ../published { Schedule }
import ./calls {
  Days, Plot, add_grower, by_trunk, cancel, expect_refusal, openings, plan, post_pipe, schedule_for,
  skip_to, technician, watering, with_server,
}
import ./farms { Farm, four_plots, two_plots }

with scenarios
with Keys, keys.KeyChecks = calls.secrets()

// ## Who may cancel, and until when

test "a grower can cancel their own pending request, and no other grower can" {
  with_server(() => {
    (ana, bea) = two_plots()
    asked = ana.ask(1_000, 6, 8)
    expect cancel(bea.client, asked).status() == 404
    expect cancel(ana.client, asked).status() == 204 and ana.report(asked).status() == 404
  })
}

test "a grower can't cancel a request that's been planned" {
  with_server(() => {
    (ana, _) = two_plots()
    (asked, _) = (ana.ask(3_600, 6, 7), plan())
    expect_refusal(cancel(ana.client, asked), 409, "already_planned")
  })
}

test "a technician can cancel a planned request until its watering begins" {
  with_server(() => {
    (ana, bea) = two_plots()
    (first, second) = (ana.ask(600, 6, 7), bea.ask(600, 6, 7))
    _ = plan()
    expect cancel(technician(), first).status() == 204
    expect openings(schedule_for(), "plots") == ["bea 06:00-06:10"]

    skip_to("05:59:30")
    expect_refusal(cancel(technician(), second), 409, "already_watered")
  })
}

// ## The plan that follows

test "cancelling a request that has no turns plans nothing" {
  with_server(() => {
    Farm { tunnel, field, .. } = four_plots()
    (_, unmet, first) = (tunnel.ask(3_600, 6, 7), field.ask(3_600, 6, 7), plan())
    expect watering(unmet) == ["unmet 0+3600 {by_trunk}"]
    (pending, _) = (field.ask(600, 12, 13), tunnel.order(600, 14, 15))

    move_clock(1m)
    expect cancel(technician(), unmet).status() == 204
    expect schedule_for().text_at("planned_at") == first.text_at("planned_at")
    expect watering(pending) == ["pending 0+600 null"]
    expect schedule_for().int_at("requests.size") == 2  // The order has made none.
  })
}

test "a turn doesn't move to be earlier, until the one that fills its pipes is cancelled" {
  with_server(() => {
    farm = four_plots()
    (tunnel, slope) = (farm.tunnel.ask(3_600, 6, 7, urgency: "high"), farm.slope.ask(1_800, 6, 9))
    for limit in [100, 120] {
      _ = (technician().patch("/pipes/1", json.object().put("limit_lpm", limit).finish()), plan())
      expect watering(slope) == ["met 1800+0 null", "fills 07:00, waters 07:05-07:35"]
    }

    expect cancel(technician(), tunnel).status() == 204
    expect watering(slope) == ["met 1800+0 null", "fills 05:45, waters 06:00-06:30"]
  })
}

// ## A request that's filling

// Two plots that take 60 from a trunk of 100, which fills in 30 minutes.
fn two_plots_on_a_slow_trunk() -> (Plot, Plot) {
  trunk = post_pipe("trunk", none, 100, 30).int_at("id")
  (add_grower("ana").add_plot("ana", trunk), add_grower("bea").add_plot("bea", trunk))
}

// It has just time to fill the trunk, and to water until 07:00.
fn Plot.ask_late(self, urgency: Str) -> Reply {
  skip_to("06:08:00")
  (asked, _) = (@ask(1_200, 6, 7, urgency: urgency), plan())
  expect watering(asked) == ["met 1200+0 null", "fills 06:10, waters 06:40-07:00"]
  asked
}

test "a request that's filling can't be cancelled if that would short another" {
  (first, late) = each(("high", "low"), ("low", "high"))
  (clock_time, code) = each(
    ("06:29:00", "needed_for_filling"),
    ("06:35:00", "needed_for_filling"),
    ("06:39:00", "already_watered"),
  )
  with_server(() => {
    (ana, bea) = two_plots_on_a_slow_trunk()
    (anas, _) = (ana.ask(3_600, 7, 8, urgency: first), plan())
    expect watering(anas) == ["met 3600+0 null", "fills 06:30, waters 07:00-08:00"]
    (beas, schedule) = (bea.ask_late(late), schedule_for())
    expect watering(anas) == ["met 3600+0 null", "fills 07:00, waters 07:00-08:00"]

    skip_to(clock_time)
    expect_refusal(cancel(technician(), beas), 409, code)
    expect schedule_for().body == schedule.body
    if code == "already_watered" { return }

    expect bea.lowered(beas, 60) == ["met 60+0 null", "fills 06:10, waters 06:40-06:41"]
    expect watering(anas) == ["met 3600+0 null", "fills 06:41, waters 07:00-08:00"]
  })
}

test "a request that's filling can be cancelled while another has time to fill its own pipes" {
  with_server(() => {
    (ana, bea) = two_plots_on_a_slow_trunk()
    (anas, _, beas) = (ana.ask(3_600, 7, 8, urgency: "high"), plan(), bea.ask_late("low"))
    skip_to("06:28:00")
    expect cancel(technician(), beas).status() == 204
    expect watering(anas) == ["met 3600+0 null", "fills 06:30, waters 07:00-08:00"]
  })
}

test "a request that's filling can be cancelled if nobody counts on it" {
  with_server(() => {
    beas = two_plots_on_a_slow_trunk().1.ask_late("low")
    skip_to("06:35:00")
    expect cancel(technician(), beas).status() == 204
  })
}

test "a request that's filling can be cancelled if one ahead of the loser gains, even if pending" {
  (urgency, status) = each(("high", 204), ("low", 409))
  with_server(() => {
    (ana, bea) = two_plots_on_a_slow_trunk()
    (anas, _, beas) = (ana.ask(3_600, 7, 8), plan(), bea.ask_late("low"))
    noon = bea.ask(600, 12, 13, urgency: urgency)
    skip_to("06:35:00")
    expect cancel(technician(), beas).status() == status
    expect [ana.report(anas), bea.report(noon)].map(report => report.int_at("scheduled_liters"))
      == if status == 204 { [3_180, 600] } else { [3_600, 0] }
  })
}

test "a request that was pending doesn't count as gaining once its day has been planned" {
  with_server(() => {
    (ana, bea) = two_plots_on_a_slow_trunk()
    (anas, _, beas) = (ana.ask(3_600, 7, 8), plan(), bea.ask_late("low"))
    noon = bea.ask(600, 12, 13, urgency: "high")
    skip_to("06:35:00")
    _ = plan()
    expect_refusal(cancel(technician(), beas), 409, "needed_for_filling")
    expect [anas, beas, noon].map(asked => watering(asked)[0])
      == ["met 3600+0 null", "met 1200+0 null", "met 600+0 null"]
  })
}

test "a cancellation that's refused doesn't spend an order's chance at the day" {
  with_server(() => {
    (ana, bea) = two_plots_on_a_slow_trunk()
    _ = (ana.ask(3_600, 7, 8), plan())
    (ordered, beas) = (bea.order(600, 12, 13, Days { weekdays: [3] }), bea.ask_late("low"))
    expect bea.change_order(ordered, `{"weekdays":[2],"urgency":"low"}`).status() == 200

    skip_to("06:35:00")
    expect_refusal(cancel(technician(), beas), 409, "needed_for_filling")
    expect schedule_for().int_at("requests.size") == 2
    expect openings(plan(), "plots") == ["bea 06:40-07:00", "ana 07:00-08:00", "bea 12:00-12:10"]
  })
}

// The field can't fill its pipes beside the slope, so one of them needs the tunnel's watering.
test "a request can be cancelled before its filling begins, whoever loses" {
  (clock_time, status, slopes) = each(("05:43:00", 204, 3_300), ("05:44:00", 409, 3_600))
  with_server(() => {
    farm = four_plots()
    expect technician().patch("/plots/{farm.tunnel.id}", `{"flow_lpm":40}`).status() == 200
    (tunnel, _) = (farm.tunnel.ask(2_400, 6, 7), farm.field.ask(3_600, 7, 8))
    (slope, _) = (farm.slope.ask(3_600, 6, 7), plan())
    expect watering(tunnel) == ["met 2400+0 null", "fills 05:45, waters 06:00-07:00"]

    skip_to(clock_time)
    expect cancel(technician(), tunnel).status() == status
    expect farm.slope.report(slope).int_at("scheduled_liters") == slopes
  })
}

// Late requests fill slow pipes for those that were planned before them, and are then cancelled.
test "once a request is filling, cancelling it takes water only if one ahead gains" (_seed: u64) {
  with_server(() => {
    farm = four_plots(trunk_fill_minutes: 15 + Sim.below(20))
    plots = [farm.tunnel, farm.field, farm.yard, farm.slope]
    for (clock_time, from_hour, most) in [("05:00:00", 7, 3_600), ("06:08:00", 6, 1_800)] {
      skip_to(clock_time)
      for plot in plots.filter(_ => Sim.below(3) > 0) {
        liters = sim.one_of([most, 1 + Sim.below(most)])
        urgency = sim.one_of(["low", "normal", "high"])
        expect plot.ask(liters, from_hour, from_hour + 1, urgency: urgency).status() == 201
      }

      _ = plan()
    }

    for _ in 0..8 {
      move_clock(1m * (1 + Sim.below(9)))
      before = json.decode<Schedule>(schedule_for().body)
      minute = (Moment.from_ms(checkpoint().at) + 1m).round_up(1m)
      filling = before.requests.first_where(report => {
        report.turns.first() is some(turn) and turn.fills_at < minute <= turn.starts_at
      })

      reply = technician().delete("/requests/{(filling else continue).id}")
      after = json.decode<Schedule>(schedule_for().body)
      if reply.status() == 204 {
        after.expect_none_shorted(before.requests)
      } else {
        expect_refusal(reply, 409, "needed_for_filling")
        expect after == before and before.requests.count(report => not report.turns.is_empty()) > 1
      }
    }
  })
}
