// The reason and the pipe that a request is given when it's short.
import keys
import server/scenarios
import ./calls {
  Plot, add_grower, by_hours, by_north, by_trunk, openings, plan, post_pipe, skip_to, summary,
  technician, watering, with_server,
}
import ./farms { two_plots }

with scenarios
with Keys, keys.KeyChecks = calls.secrets()

// ## The pipe that's named

data Neighbors { ana: Plot, dan: Plot, bea: Plot, carmen: Plot }

// Ana takes 100 of the trunk's 150, and Carmen 40. Dan or Bea takes all 40 of north's.
fn neighbors(trunk_fill_minutes: Int, is_dan_below: Bool = false) -> Neighbors {
  trunk = post_pipe("trunk", none, 150, trunk_fill_minutes).int_at("id")
  north = post_pipe("north", trunk, 40, 0).int_at("id")
  dans = if is_dan_below { post_pipe("lane", north, 40, 15).int_at("id") } else { north }
  Neighbors {
    ana: add_grower("ana").add_plot("ana", trunk, 100),
    dan: add_grower("dan").add_plot("dan", dans, 40),
    bea: add_grower("bea").add_plot("bea", north, 40),
    carmen: add_grower("carmen").add_plot("carmen", trunk, 40),
  }
}

test "a pipe isn't blamed for filling that made way for a request behind" {
  with_server(() => {
    Neighbors { ana, dan, bea, carmen } = neighbors(60)
    asked = [ana.ask(6_000, 7, 8)] + [dan, bea, carmen].map(plot => plot.ask(2_400, 6, 7))
    for _ in 0..2 {
      _ = plan()
      expect asked.map(watering) == [
        ["met 6000+0 null", "fills 07:00, waters 07:00-08:00"],
        ["met 2400+0 null", "fills 05:00, waters 06:00-07:00"],
        ["unmet 0+2400 {by_north}"],
        ["met 2400+0 null", "fills 05:00, waters 06:00-07:00"],
      ]
    }
  })
}

test "a request that another's filling cuts short doesn't blame filling that made way" {
  with_server(() => {
    Neighbors { ana, dan, bea, carmen } = neighbors(15, is_dan_below: true)
    (_, _, beas) = (ana.ask(6_000, 7, 8), dan.ask(2_400, 7, 8), bea.ask(2_400, 6, 7))
    _ = (carmen.ask(2_400, 6, 7), plan())
    expect watering(beas) == ["partial 1800+600 {by_north}", "fills 05:45, waters 06:00-06:45"]
  })
}

test "in a tie, a pipe that's full of watering is named before one that's full of filling" {
  with_server(() => {
    Neighbors { ana, dan, bea, .. } = neighbors(60)
    (anas, _, beas) = (ana.ask(6_000, 7, 8), dan.ask(2_400, 6, 7), bea.ask(2_400, 6, 7))
    _ = plan()
    expect watering(anas) == ["met 6000+0 null", "fills 06:00, waters 07:00-08:00"]
    expect watering(beas) == ["unmet 0+2400 {by_north}"]
  })
}

test "in a tie, a pipe that's too narrow for the plot is named before one nearer the pump" {
  (north_limit, anas_pipe, named) = each((50, 1, by_north), (60, 2, by_trunk))
  with_server(() => {
    north = post_pipe("north", post_pipe("trunk", none, 100, 10).int_at("id"), north_limit)
    (ana, bea) = (
      add_grower("ana").add_plot("ana", anas_pipe),
      add_grower("bea").add_plot("bea", north.int_at("id")),
    )
    (_, beas, _) = (ana.ask(3_600, 6, 7), bea.ask(3_600, 6, 7), plan())
    expect watering(beas) == ["unmet 0+3600 {named}"]
  })
}

test "with no time to fill, the slowest pipe is named, and in a tie the one nearer the pump" {
  (north_fill_minutes, expected) = each(
    (10, `partial 2400+1200 {"reason":"filling","pipe_id":1,"pipe_name":"trunk"}`),
    (11, `partial 2340+1260 {"reason":"filling","pipe_id":2,"pipe_name":"north"}`),
  )
  with_server(() => {
    north =
      post_pipe("north", post_pipe("trunk", none, 100, 10).int_at("id"), 60, north_fill_minutes)
    ana = add_grower("ana").add_plot("ana", north.int_at("id"))
    (asked, _) = (ana.ask(3_600, 0, 1), plan())
    expect summary(ana.report(asked)) == expected
  })
}

// ## Once the day has begun

test "a pipe that was in the way is still named when the rest of the day is planned again" {
  clock_time = each("06:28:30", "06:58:30", "07:01:30", "07:28:30")
  with_server(() => {
    (ana, bea) = two_plots()
    asked = ana.ask(7_200, 6, 8)
    _ = (bea.ask(3_600, 6, 7, urgency: "high"), plan())
    expect summary(ana.report(asked)) == "partial 3300+3900 {by_trunk}"

    skip_to(clock_time)
    _ = plan()
    expect summary(ana.report(asked)) == "partial 3300+3900 {by_trunk}"
  })
}

test "hours that pass before a day is planned are lost, and no pipe is blamed" {
  with_server(() => {
    (ana, bea) = two_plots()
    (missed, late) = (ana.ask(600, 5, 6), bea.ask(3_600, 6, 7))
    skip_to("06:28:30")
    expect openings(plan(), "plots") == ["bea 06:45-07:00"]
    expect summary(ana.report(missed)) == "unmet 0+600 {by_hours}"
    expect bea.report(late).text_at("limited_by.reason") == "filling"
  })
}

test "no pipe is blamed once a lower flow has the valve open throughout" {
  clock_time = each("05:00:00", "06:28:30")
  with_server(() => {
    (ana, bea) = two_plots()
    asked = ana.ask(7_200, 6, 8)
    _ = (bea.ask(3_600, 7, 8, urgency: "high"), plan())
    expect summary(ana.report(asked)) == "partial 3300+3900 {by_trunk}"

    skip_to(clock_time)
    _ = technician().patch("/plots/{ana.id}", `{"flow_lpm":40}`)
    expect ana.report(asked).json_at("limited_by") == by_hours
  })
}

test "a lower flow blames its filling, unless a full pipe has already cost it more" {
  (clock_time, reason) = each(("00:00:30", "filling"), ("00:28:30", "capacity"))
  with_server(() => {
    (ana, bea) = two_plots()
    asked = ana.ask(7_200, 0, 2)
    _ = (bea.ask(3_600, 0, 1, urgency: "high"), plan())
    expect summary(ana.report(asked)) == "partial 3300+3900 {by_trunk}"

    skip_to(clock_time)
    _ = technician().patch("/plots/{ana.id}", `{"flow_lpm":40}`)
    expect ana.report(asked).text_at("limited_by.reason") == reason
  })
}
