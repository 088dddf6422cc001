// Turns that keep each other's pipes full.
import keys
import server/scenarios
import ./calls { by_trunk, openings, plan, watering, with_server }
import ./farms { four_plots }

with scenarios
with Keys, keys.KeyChecks = calls.secrets()

test "a turn isn't cut short to fill the pipes that it keeps full" {
  with_server(() => {
    farm = four_plots()
    (field, tunnel) = (farm.field.ask(3_600, 7, 8), farm.tunnel.ask(3_600, 6, 7))
    expect openings(plan(), "pipes") == ["trunk 05:45-08:00", "north 05:45-08:00"]
    expect watering(tunnel) == ["met 3600+0 null", "fills 05:45, waters 06:00-07:00"]
    expect watering(field) == ["met 3600+0 null", "fills 07:00, waters 07:00-08:00"]
  })
}

test "a plot's request keeps the pipes full for its next one" {
  with_server(() => {
    tunnel = four_plots().tunnel
    (first, second) = (tunnel.ask(3_600, 6, 7), tunnel.ask(3_600, 7, 8, urgency: "high"))
    _ = plan()
    expect watering(first) == ["met 3600+0 null", "fills 05:45, waters 06:00-07:00"]
    expect watering(second) == ["met 3600+0 null", "fills 07:00, waters 07:00-08:00"]
  })
}

test "a branch that's really empty still gets its whole filling time" {
  with_server(() => {
    farm = four_plots()
    (slope, tunnel) = (farm.slope.ask(3_600, 7, 8, urgency: "high"), farm.tunnel.ask(3_600, 6, 7))
    expect openings(plan(), "pipes")
      == ["trunk 05:45-08:00", "north 05:45-06:55", "south 06:55-08:00"]
    expect watering(slope) == ["met 3600+0 null", "fills 06:55, waters 07:00-08:00"]
    expect watering(tunnel) == ["partial 3300+300 {by_trunk}", "fills 05:45, waters 06:00-06:55"]
  })
}

test "a request can water right up to a turn ahead of it, and again straight after" {
  with_server(() => {
    farm = four_plots()
    (field, tunnel) = (farm.field.ask(3_600, 7, 8, urgency: "high"), farm.tunnel.ask(7_200, 6, 9))
    _ = plan()
    expect watering(field) == ["met 3600+0 null", "fills 07:00, waters 07:00-08:00"]
    expect watering(tunnel)
      == ["met 7200+0 null", "fills 05:45, waters 06:00-07:00", "fills 08:00, waters 08:00-09:00"]
  })
}

test "the minutes that aren't needed for filling go to requests in the usual order" {
  with_server(() => {
    farm = four_plots()
    field = farm.field.ask(3_600, 7, 8, urgency: "high")
    (yard, tunnel) = (farm.yard.ask(1_200, 6, 7, urgency: "low"), farm.tunnel.ask(3_000, 6, 7))
    _ = plan()
    expect watering(field) == ["met 3600+0 null", "fills 07:00, waters 07:00-08:00"]
    expect watering(tunnel) == ["met 3000+0 null", "fills 05:45, waters 06:00-06:50"]
    expect watering(yard) == ["partial 600+600 {by_trunk}", "fills 06:50, waters 06:50-07:00"]
  })
}

test "a request is met even if a turn ahead would have been filling for all of its hours" {
  with_server(() => {
    farm = four_plots(trunk_fill_minutes: 60)
    (field, tunnel) = (farm.field.ask(3_600, 7, 8), farm.tunnel.ask(3_600, 6, 7))
    _ = plan()
    expect watering(tunnel) == ["met 3600+0 null", "fills 04:55, waters 06:00-07:00"]
    expect watering(field) == ["met 3600+0 null", "fills 07:00, waters 07:00-08:00"]
  })
}

test "pipes that drain between two turns are filled again" {
  with_server(() => {
    farm = four_plots()
    (field, tunnel) = (farm.field.ask(3_600, 7, 8, urgency: "high"), farm.tunnel.ask(3_600, 5, 6))
    expect openings(plan(), "pipes")
      == ["trunk 04:45-06:00", "north 04:45-06:00", "trunk 06:45-08:00", "north 06:45-08:00"]
    expect watering(tunnel) == ["met 3600+0 null", "fills 04:45, waters 05:00-06:00"]
    expect watering(field) == ["met 3600+0 null", "fills 06:45, waters 07:00-08:00"]
  })
}
