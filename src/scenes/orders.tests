// Adding, changing and deleting standing orders. ordered_requests.tests has what they ask for.
import keys
import tasks
import time
import server/scenarios { move_clock }
import ./calls {
  Days, Plot, expect_refusal, march_3, order_path, skip_to, technician, today, tomorrow,
  with_server,
}
import ./farms { four_plots }

with scenarios
with Keys, keys.KeyChecks = calls.secrets()

test "an order comes back with every field, and its lists sorted without repeats" {
  with_server(() => {
    tunnel = four_plots().tunnel
    ordered = tunnel.order(1_800, 6, 7, Days { weekdays: [4, 2, 2] })
    expect ordered.status() == 201
    expect ordered.body
      == `{"id":1,"grower_id":2,"plot_id":1,"first_day":"2027-03-02","last_day":"2027-03-31",`
        + `"weekdays":[2,4],"skip_days":[],"from_hour":6,"until_hour":7,"urgency":"normal",`
        + `"liters":1800}`
    expect tunnel.client.get(order_path(ordered)).body == ordered.body

    second = tunnel.order(60, 7, 8, Days { skipped: ["2027-04-01", "2027-03-09", "2027-04-01"] })
    expect second.json_at("weekdays") == "[1,2,3,4,5,6,7]"
    expect second.json_at("skip_days") == `["2027-03-09","2027-04-01"]`

    page = tunnel.client.get("/orders?limit=1")
    expect page.json_at("items") == "[{ordered.body}]"
    expect tunnel.client.get("/orders?after={page.text_at("next")}").json_at("items")
      == "[{second.body}]"
  })
}

fn dates_from_2026(count: Int) -> List<Text> {
  first = time.Date { year: 2026, month: 1, day: 1 }.day_number()
  List.filled_by(count, at => time.Date.from_day_number(first + at).text())
}

test "an order is refused as a request is, and for its days" {
  with_server(() => {
    tunnel = four_plots().tunnel
    for (liters, until_hour) in [(0, 9), (60, 8), (60, 25)] {
      expect tunnel.order(liters, 8, until_hour).status() == 400
    }

    for days in [
      Days { weekdays: [] },
      Days { weekdays: [0] },
      Days { weekdays: [8] },
      Days { first: "2027-04-01" },
      Days { skipped: ["2027-02-30"] },
      Days { skipped: ["0000-01-01"] },
      Days { skipped: dates_from_2026(367) },
    ] {
      expect tunnel.order(600, 8, 9, days).status() == 400
    }

    mondays = Days { weekdays: [1] }
    expect_refusal(tunnel.order(600, 8, 9, Days { ..mondays, first: today }), 422, "too_soon")
    expect_refusal(
      tunnel.order(600, 8, 9, Days { ..mondays, last: "2028-03-02" }),
      422,
      "too_far_ahead",
    )
    expect_refusal(tunnel.order(3_601, 8, 9, mondays), 422, "too_many_liters")
    expect tunnel.client.get("/orders").int_at("items.size") == 0

    expect tunnel.order(3_600, 8, 9, Days { ..mondays, last: "2028-03-01" }).status() == 201
    expect tunnel.order(60, 9, 10, Days { last: tomorrow, skipped: dates_from_2026(366) }).status()
      == 201

    skip_to("00:00:00")  // It's still 1 March in UTC.
    expect_refusal(tunnel.order(60, 10, 11), 422, "too_soon")
  })
}

test "a plot's orders can't share an hour on a day that both cover" {
  with_server(() => {
    farm = four_plots()
    (field, wednesdays) = (farm.field, Days { weekdays: [3] })
    expect field.order(600, 6, 8, Days { weekdays: [1, 3] }).status() == 201
    expect_refusal(field.order(600, 7, 9, wednesdays), 409, "overlap")
    expect_refusal(field.order(600, 7, 9, Days { first: "2027-03-31" }), 409, "overlap")
    expect field.client.get("/orders").int_at("items.size") == 1

    brief = Days { ..wednesdays, last: "2027-03-09", skipped: [march_3] }
    second = field.order(600, 7, 9, brief)
    expect second.status() == 201
    for change in [`{"last_day":"2027-03-10"}`, `{"skip_days":[]}`, `{"weekdays":[1]}`] {
      expect_refusal(field.change_order(second, change), 409, "overlap")
      expect field.client.get(order_path(second)).body == second.body
    }

    expect field.order(600, 8, 9, wednesdays).status() == 201
    expect field.order(600, 6, 8, Days { weekdays: [2, 7] }).status() == 201
    expect farm.slope.order(600, 6, 8).status() == 201
  })
}

test "orders may overlap on a day that's over, but not today" {
  with_server(() => {
    tunnel = four_plots().tunnel
    (_, later) = (tunnel.order(600, 6, 7, Days { last: tomorrow }), tunnel.order(600, 7, 8))
    skip_to("23:59:00")
    expect_refusal(tunnel.change_order(later, `{"from_hour":6}`), 409, "overlap")
    move_clock(1m)
    expect tunnel.change_order(later, `{"from_hour":6}`).status() == 200
  })
}

test "of the orders that are added or moved into one hour at once, one gets it" {
  with_server(() => {
    tunnel = four_plots().tunnel
    ordered = [tunnel.order(600, 4, 5), tunnel.order(600, 5, 6)]
    replies = simulate(only: [], () => tasks.map_index(4, i => if i < 2 {
      tunnel.change_order(ordered[i], `{"from_hour":6,"until_hour":7}`)
    } else {
      tunnel.order(600, 6, 7)
    })).sorted_by(reply => reply.status())

    expect replies[0].status() is 200 | 201
    for reply in replies[1..] { expect_refusal(reply, 409, "overlap") }
  })
}

test "a grower changes anything in an order but its plot and its first day" {
  with_server(() => {
    field = four_plots().field
    ordered = field.order(1_800, 6, 7)
    move_clock(24h * 5)
    for change in [
      `{"plot_id":4}`,
      `{"first_day":"2027-03-20"}`,
      `{"last_day":"2027-03-01"}`,
      `{"from_hour":7}`,
      `{"weekdays":[]}`,
      `{"weekdays":[8]}`,
      `{"skip_days":null}`,
      `{"liters":0}`,
    ] {
      expect field.change_order(ordered, change).status() == 400
    }

    expect_refusal(field.change_order(ordered, `{"last_day":"2028-03-07"}`), 422, "too_far_ahead")
    expect_refusal(field.change_order(ordered, `{"liters":3601}`), 422, "too_many_liters")
    expect field.change_order(ordered, `{}`).body == ordered.body

    for change in [
      `{"last_day":"2027-03-02"}`,
      `{"last_day":"2028-03-06","weekdays":[7,1,7]}`,
      `{"skip_days":["2027-05-02","2027-05-01","2027-05-02"]}`,
      `{"from_hour":9,"until_hour":11,"urgency":"high","liters":7200}`,
    ] {
      expect field.change_order(ordered, change).body == field.client.get(order_path(ordered)).body
    }

    expect_refusal(field.change_order(ordered, `{"from_hour":10}`), 422, "too_many_liters")
    expect_refusal(field.change_order(ordered, `{"until_hour":10}`), 422, "too_many_liters")
    expect field.client.get(order_path(ordered)).body
      == `{"id":1,"grower_id":3,"plot_id":2,"first_day":"2027-03-02","last_day":"2028-03-06",`
        + `"weekdays":[1,7],"skip_days":["2027-05-01","2027-05-02"],"from_hour":9,"until_hour":11,`
        + `"urgency":"high","liters":7200}`
  })
}

test "a plot holds 48 orders, even if they've ended or the last are sent at once" {
  with_server(() => {
    farm = four_plots()
    for at in 0..47 {
      on_day = if at < 24 { tomorrow } else { march_3 }
      expect farm.field.order(60, at % 24, at % 24 + 1, Days { first: on_day, last: on_day })
          .status()
        == 201
    }

    move_clock(24h * 5)
    later = Days { first: "2027-03-10" }
    replies = tasks
      .map_index(3, i => farm.field.order(60, i, i + 1, later))
      .sorted_by(reply => reply.status())
    expect replies[0].status() == 201
    for reply in replies[1..] { expect_refusal(reply, 409, "too_many_orders") }

    expect farm.slope.order(60, 6, 7, later).status() == 201
    expect farm.field.client.delete(order_path(replies[0])).status() == 204
    expect farm.field.order(60, 6, 7, later).status() == 201
  })
}

test "an order is hidden from other growers, and keeps its plot from being deleted" {
  with_server(() => {
    farm = four_plots()
    (ordered, bea) = (farm.tunnel.order(1_800, 6, 7), farm.field.client)
    (path, plot_path) = (order_path(ordered), "/plots/{farm.tunnel.id}")
    expect bea.get("/orders").int_at("items.size") == 0
    expect bea.get(path).status() == 404 and bea.delete(path).status() == 404
    for client in [bea, technician()] {
      other = Plot { ..farm.tunnel, client }
      expect other.order(600, 8, 9).status() == 404
      expect other.change_order(ordered, `{"liters":600}`).status() == 404
    }

    expect technician().get("/orders").json_at("items") == "[{ordered.body}]"
    expect technician().get(path).body == ordered.body
    expect technician().delete(plot_path).status() == 409
    expect technician().delete(path).status() == 204 and technician().delete(path).status() == 404
    expect technician().delete(plot_path).status() == 204
  })
}
