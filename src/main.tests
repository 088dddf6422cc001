// These tests run the real server beside an empty database, on a simulated network and clock.
import error
import json
import sim
import sql
import tasks
import time
import server/access_test { Customer }
import server/db
import server/request_search
import server/scenarios {
  Reply, TestClient, anonymous, becomes_true, checkpoint, kill, move_clock, start,
}
import server/test_db
import server/two_worlds
import ./published { Schedule }
import ./season { Season }
import ./scenes/calls {
  Days, Plot, add_grower, by_hours, by_north, by_trunk, cancel, expect_refusal, march_3, march_4,
  openings, order_path, plan, post_grower, post_pipe, post_plot, request_at, request_path,
  schedule_for, skip_to, summary, take_token, technician, today, tomorrow, watering, with_server,
  with_token,
}
import ./scenes/farms { Farm, Morning, four_plots, two_plots }

with scenarios
with Keys, KeyChecks = calls.secrets()

// ## Accounts

test "only technicians hand out tokens, and a new token ends the last one" {
  with_server(() => {
    ana = add_grower("ana")
    path = "/accounts/{ana.id}/token"
    expect anonymous().post(path, "").status() == 401
    expect ana.client.post(path, "").status() == 403
    expect technician().post(path, "").status() == 201
    expect ana.client.post(path, "").status() == 401
  })
}

fn add_technician(caller: TestClient, name: Str) -> Int {
  caller.post("/accounts", json.object().put("name", name).put("role", "technician").finish())
    .int_at("id")
}

test "a technician who leaves can be shut out, along with their spare account" {
  with_server(() => {
    ana = add_grower("ana").client
    luis = take_token(technician(), add_technician(technician(), "luis"))
    spare = take_token(luis, add_technician(luis, "spare"))
    listed = technician().get("/accounts")
    expect listed.status() == 200
    expect List.filled_by(listed.int_at("items.size"), at => listed.json_at("items.{at}")) == [
      `{"id":1,"name":"admin","role":"technician","has_token":true}`,
      `{"id":2,"name":"ana","role":"grower","has_token":true}`,
      `{"id":3,"name":"luis","role":"technician","has_token":true}`,
      `{"id":4,"name":"spare","role":"technician","has_token":true}`,
    ]
    expect ana.get("/accounts").status() == 403 and ana.delete("/accounts/3/token").status() == 403

    for id in [3, 4, 3, 4] {
      expect technician().delete("/accounts/{id}/token").status() == 204
    }

    expect luis.get("/pipes").status() == 401 and spare.get("/pipes").status() == 401
    expect technician().delete("/accounts/999/token").status() == 404

    next = technician().get("/accounts?limit=2").text_at("next")
    rest = technician().get("/accounts?after={next}")
    expect rest.json_at("items.0") == `{"id":3,"name":"luis","role":"technician","has_token":false}`
    expect rest.json_at("items.1.has_token") == "false"
  })
}

test "ending a grower's token leaves their planned request" {
  with_server(() => {
    (ana, _) = two_plots()
    (asked, schedule) = (ana.ask(600, 6, 7), plan())
    id = asked.int_at("grower_id")
    expect technician().delete("/accounts/{id}/token").status() == 204
    expect ana.report(asked).status() == 401 and schedule_for().body == schedule.body

    expect summary(Plot { ..ana, client: take_token(technician(), id) }.report(asked))
      == "met 600+0 null"
  })
}

test "account 1's token can't be given or ended" {
  with_server(() => {
    expect_refusal(technician().post("/accounts/1/token", ""), 409, "admin_token")
    expect_refusal(technician().delete("/accounts/1/token"), 409, "admin_token")
    expect technician().get("/pipes").status() == 200
  })
}

test "a token that an older version gave to account 1 opens nothing, and others' still work" {
  inserts: [Sql; 2] = [
    "update account set token_hash = sha256('0123456789abcdef')",
    "insert into account values (2, 'luis', 'technician', sha256('fedcba9876543210'))",
  ]
  with_server(inserts: inserts, () => {
    expect with_token("luis", "fedcba9876543210").get("/pipes").status() == 200
    expect with_token("luis", "0123456789abcdef").get("/pipes").status() == 401
  })
}

type AccountId = Int where 1 <= it <= 4

type TokenStep = add | give(AccountId) | end(AccountId)

test "a token only works while it's its account's latest, and the list shows who has one" (
  steps: [TokenStep; 12],
) {
  with_server(() => {
    // Each account has the position in `holders` of the one token that should open it, if any.
    var holders: List<TestClient> = [technician()], model: List<Int?> = [0]
    for step in steps {
      match step {
        :add => {
          model.push(none)
          expect add_technician(technician(), "{model.size}") == model.size
        }
        :give(id) | :end(id) => {
          method = if step is :give(_) { "POST" } else { "DELETE" }
          reply = technician().call(method, "/accounts/{id}/token", "")
          if id == 1 {
            expect_refusal(reply, 409, "admin_token")
          } else if id > model.size {
            expect reply.status() == 404
          } else if step is :end(_) {
            expect reply.status() == 204
            model[id - 1] = none
          } else {
            model[id - 1] = holders.size
            holders.push(with_token("holder", reply.text_at("token")))
          }
        }
      }

      for at, holder in holders {
        expect holder.get("/pipes").status() == if model.has(at) { 200 } else { 401 }
      }

      listed = technician().get("/accounts")
      expect listed.int_at("items.size") == model.size
      for at, token in model {
        expect listed.json_at("items.{at}.has_token") == "{token is not none}"
      }
    }
  })
}

test "a call that's still arriving when its token ends changes no account" {
  ending = each("DELETE", "POST")
  (method, path) = each(
    ("POST", "/accounts/2/token"),
    ("POST", "/accounts/3/token"),
    ("DELETE", "/accounts/3/token"),
    ("POST", "/accounts"),
  )
  with_server(() => {
    luis = take_token(technician(), add_technician(technician(), "luis")).with_slow_body(2s)
    ana = add_grower("ana").client
    replies = tasks.map_index(2, i => {
      if i == 0 {
        return luis.call(method, path, `{"name":"spare","role":"technician"}`)
      }

      scenarios.wait(1s)
      technician().call(ending, "/accounts/2/token", "")
    })

    expect replies.map(reply => reply.status()) == [401, if ending == "POST" { 201 } else { 204 }]
    expect ana.get("/pipes").status() == 200
    expect technician().get("/accounts").int_at("items.size") == 3
  })
}

test "an account needs a name of its own" {
  with_server(() => {
    expect technician().post("/accounts", `{"name":"admin","role":"grower"}`).status() == 409
    expect technician().post("/accounts", `{"name":" ","role":"grower"}`).status() == 400
  })
}

// ## Pipes

test "a technician records one tree of pipes, which growers can only read" {
  with_server(() => {
    trunk = post_pipe("trunk", none).int_at("id")
    north = post_pipe("north", trunk, 60).int_at("id")
    expect_refusal(post_pipe("second pump", none), 409, "needs_parent")
    expect_refusal(post_pipe("north", trunk), 409, "name_taken")
    expect_refusal(post_pipe("loose", 99), 422, "unknown_pipe")
    expect post_pipe("blocked", trunk, limit_lpm: 0).status() == 400
    expect post_pipe("early", trunk, fill_minutes: -1).status() == 400

    ana = add_grower("ana").client
    expect ana.get("/pipes").json_at("items.1")
      == `{"id":2,"name":"north","parent_id":1,"limit_lpm":60,"fill_minutes":5}`
    expect ana.delete("/pipes/{north}").status() == 403

    expect technician().delete("/pipes/{trunk}").status() == 409
    expect technician().delete("/pipes/{north}").status() == 204
    expect ana.get("/pipes").int_at("items.size") == 1
  })
}

test "two technicians can't each record a pump at once" {
  with_server(() => {
    statuses = tasks.map_index(2, i => post_pipe("pump {i}", none).status())
    expect statuses.sorted() == [201, 409]
  })
}

// ## Plots

test "a plot belongs to a grower and hangs from a pipe" {
  with_server(() => {
    (ana, bea, trunk) =
      (add_grower("ana"), add_grower("bea"), post_pipe("trunk", none).int_at("id"))
    plot = post_plot("tunnel", ana.id, trunk).int_at("id")
    expect_refusal(post_plot("tunnel", ana.id, trunk), 409, "name_taken")
    expect_refusal(post_plot("field", ana.id, 99), 422, "unknown_pipe")
    expect_refusal(post_plot("field", 1, trunk), 422, "unknown_grower")
    expect post_plot("field", ana.id, trunk, flow_lpm: 0).status() == 400

    expect ana.client.get("/plots").text_at("items.0.name") == "tunnel"
    expect bea.client.get("/plots").int_at("items.size") == 0
    expect technician().get("/plots").int_at("items.size") == 1

    expect technician().delete("/pipes/{trunk}").status() == 409
    expect ana.client.delete("/plots/{plot}").status() == 403
    expect technician().delete("/plots/{plot}").status() == 204
  })
}

// ## Requests

test "a grower asks for water for their own plot, and can cancel" {
  with_server(() => {
    (ana, bea) = two_plots()
    path = request_path(ana.ask(1_000, 6, 8))
    expect ana.client.get(path).int_at("liters") == 1_000
    expect ana.client.get("/requests?day={tomorrow}").int_at("items.size") == 1
    expect ana.client.get("/requests?day={today}").int_at("items.size") == 0

    expect Plot { client: bea.client, id: ana.id }.ask(1_000, 8, 9).status() == 404
    expect bea.client.get(path).status() == 404 and bea.client.delete(path).status() == 404
    expect ana.client.delete(path).status() == 204 and ana.client.get(path).status() == 404
  })
}

test "a request that could never be met is refused" {
  with_server(() => {
    (ana, _) = two_plots()
    expect ana.ask(0, 6, 7).status() == 400 and ana.ask(60, 7, 7).status() == 400
    expect ana.ask(60, 6, 25).status() == 400 and ana.ask(60, 6, 7, "0000-01-01").status() == 400
    expect_refusal(ana.ask(3_601, 6, 7), 422, "too_many_liters")
    expect_refusal(ana.ask(1, 2, 3, "2027-03-28"), 422, "too_many_liters")  // The clocks skip it.
    expect_refusal(ana.ask(60, 6, 10, today), 422, "hours_over")
    expect_refusal(ana.ask(3_600, 6, 11, today), 422, "too_many_liters")  // Under an hour is left.
    expect_refusal(ana.ask(60, 6, 7, "2028-03-02"), 422, "too_far_ahead")
    expect ana.ask(3_600, 6, 7).status() == 201 and ana.ask(60, 6, 11, today).status() == 201
  })
}

test "a plot's requests can't overlap, even if they're sent at once" {
  with_server(() => {
    (ana, bea) = two_plots()
    replies = tasks.map_index(3, i => ana.ask(60, 5 + i, 8))
    expect replies.map(reply => reply.status()).sorted() == [201, 409, 409]
    expect replies.all(reply => reply.status() == 201 or reply.text_at("code") == "overlap")
    expect ana.ask(60, 8, 9).status() == 201 and bea.ask(60, 6, 8).status() == 201
  })
}

test "a grower is told that a request overlaps another, and it isn't saved" {
  with_server(() => {
    (ana, _) = two_plots()
    expect ana.ask(1_000, 6, 8).status() == 201
    for reply in [ana.ask(2_000, 7, 9), ana.ask(2_000, 6, 8)] {
      expect reply.text_at("error") == "the plot has a request in those hours"
      expect_refusal(reply, 409, "overlap")
    }

    expect ana.client.get("/requests").int_at("items.size") == 1
    expect ana.ask(2_000, 8, 9).status() == 201
  })
}

test "a retry doesn't ask twice, even if a reply is lost" {
  with_server(() => {
    (plot, _) = two_plots()
    ana = Plot { ..plot, client: plot.client.with_header("idempotency-key", "k") }
    _ = simulate(only: [:lost_reply], () => ana.ask(60, 6, 7))
    expect ana.ask(60, 6, 7).status() == 201
    expect ana.client.get("/requests").int_at("items.size") == 1
  })
}

// ## Schedules

test "a schedule serves the urgent request first, and names the pipe that limits the other" {
  with_server(() => {
    (ana, bea) = two_plots()
    (usual, urgent) = (ana.ask(3_600, 6, 7), bea.ask(1_790, 6, 7, urgency: "high"))
    expect summary(ana.report(usual)) == "pending 0+3600 null"
    expect schedule_for().status() == 404

    schedule = plan()
    expect schedule.int_at("requests.0.id") == urgent.int_at("id")
    expect summary(bea.report(urgent)) == "met 1790+0 null"
    expect summary(ana.report(usual)) == "partial 1500+2100 {by_trunk}"
    expect ana.report(usual).json_at("turns.0")
      == json.object()
        .put("fills_at", "2027-03-02T06:30:00+01:00")
        .put("starts_at", "2027-03-02T06:35:00+01:00")
        .put("ends_at", "2027-03-02T07:00:00+01:00")
        .put("liters", 1_500)
        .finish()

    kill()
    start([])
    expect schedule_for().body == schedule.body
    expect ana.client.get("/schedules/{tomorrow}").status() == 403
  })
}

test "a pipe's valve opens to fill it, and stays open from one turn to the next" {
  with_server(() => {
    (ana, bea) = two_plots()
    _ = (ana.ask(1_790, 6, 8), bea.ask(600, 6, 8), ana.ask(60, 12, 13), ana.ask(60, 6, 7, march_3))
    _ = plan(march_3)
    schedule = plan()
    expect openings(schedule, "plots") == ["ana 06:00-06:30", "bea 06:35-06:45", "ana 12:00-12:01"]
    expect schedule.int_at("valves.plots.0.liters") == 1_790
    expect openings(schedule, "pipes") == [
      "trunk 05:45-06:45",
      "north 05:45-06:30",
      "south 06:30-06:45",
      "trunk 11:45-12:01",
      "north 11:45-12:01",
    ]
  })
}

test "pipes get their whole filling time when the clocks go forward" {
  with_server(() => {
    (ana, _) = two_plots()
    move_clock(24h * 26)
    _ = ana.ask(3_600, 3, 4, "2027-03-28")
    schedule = plan("2027-03-28")
    expect schedule.text_at("valves.pipes.0.opens_at") == "2027-03-28T01:45:00+01:00"
    expect schedule.text_at("valves.plots.0.opens_at") == "2027-03-28T03:00:00+02:00"
  })
}

test "whoever was shorted last time goes first, however long ago that was" {
  with_server(() => {
    (ana, bea) = two_plots()
    for (on_day, is_anas) in [("02", true), ("03", false), ("04", true), ("07", false)] {
      date = "2027-03-{on_day}"
      (anas, beas) = (ana.ask(3_600, 6, 7, date), bea.ask(3_600, 6, 7, date))

      // Planning a day again doesn't count its own first plan as last time.
      for _ in 0..2 {
        _ = plan(date)
        expect ana.report(anas).text_at("status") == if is_anas { "met" } else { "unmet" }
        expect bea.report(beas).text_at("status") == if is_anas { "unmet" } else { "met" }
      }

      // Nor does a day that's never planned count.
      if on_day == "04" { expect ana.ask(3_600, 6, 7, "2027-03-06").status() == 201 }
      move_clock(24h)
    }
  })
}

test "a shortfall is a share of all that the grower asked for that day" {
  with_server(() => {
    (ana, bea) = two_plots()

    // Filling takes 900 liters' time from each. That's an eighth of Ana's, and a quarter of Bea's.
    _ = (ana.ask(3_600, 0, 1), ana.ask(3_600, 12, 13), bea.ask(3_600, 0, 1, march_3))
    expect plan().json_at("requests.0.limited_by")
      == `{"reason":"filling","pipe_id":1,"pipe_name":"trunk"}`
    expect plan(march_3).int_at("requests.0.unmet_liters") == 900

    _ = (ana.ask(3_600, 6, 7, march_4), bea.ask(3_600, 6, 7, march_4))
    expect plan(march_4).int_at("requests.0.plot_id") == bea.id
  })
}

test "a late request waits for the day to be planned again" {
  with_server(() => {
    (ana, bea) = two_plots()
    usual = ana.ask(3_600, 6, 7)
    _ = plan()
    late = bea.ask(3_600, 6, 7, urgency: "high")
    expect schedule_for().text_at("requests.1.status") == "pending"
    expect_refusal(cancel(ana.client, usual), 409, "already_planned")

    _ = plan()
    expect summary(bea.report(late)) == "met 3600+0 null"
    expect summary(ana.report(usual)) == "unmet 0+3600 {by_trunk}"
  })
}

test "an urgent request can break into a day, and delivered water still counts" {
  with_server(() => {
    (ana, bea) = two_plots()
    usual = ana.ask(7_200, 6, 8)
    _ = plan()

    skip_to("06:28:30")
    expect openings(plan(), "plots") == ["ana 06:00-06:30", "ana 06:30-08:00"]

    _ = bea.ask(600, 6, 7, urgency: "high")
    expect openings(plan(), "plots") == ["ana 06:00-06:30", "bea 06:35-06:45", "ana 06:50-08:00"]
    expect summary(ana.report(usual)) == "partial 6000+1200 {by_trunk}"

    // What's over isn't rewritten, even when no minute of the day is left.
    for clock_time in ["07:58:30", "23:59:30"] {
      skip_to(clock_time)
      expect openings(plan(), "pipes")[0] == "trunk 05:45-08:00"
      expect summary(ana.report(usual)) == "partial 6000+1200 {by_trunk}"
    }
  })
}

test "a pipe that was in the way is still named when the rest of the day is planned again" {
  clock_time = each("06:28:30", "06:58:30", "07:01:30", "07:28:30")
  with_server(() => {
    (ana, bea) = two_plots()
    asked = ana.ask(7_200, 6, 8)
    _ = (bea.ask(3_600, 6, 7, urgency: "high"), plan())
    expect summary(ana.report(asked)) == "partial 3300+3900 {by_trunk}"

    skip_to(clock_time)
    _ = plan()
    expect summary(ana.report(asked)) == "partial 3300+3900 {by_trunk}"
  })
}

test "hours that pass before a day is planned are lost, and no pipe is blamed" {
  with_server(() => {
    (ana, bea) = two_plots()
    (missed, late) = (ana.ask(600, 5, 6), bea.ask(3_600, 6, 7))
    skip_to("06:28:30")
    expect openings(plan(), "plots") == ["bea 06:45-07:00"]
    expect summary(ana.report(missed)) == "unmet 0+600 {by_hours}"
    expect bea.report(late).text_at("limited_by.reason") == "filling"
  })
}

test "only today and the next three days can be planned" {
  with_server(() => {
    expect plan(march_4).int_at("requests.size") == 0
    expect_refusal(plan("2027-03-05"), 422, "out_of_reach")
    expect_refusal(plan("2027-02-28"), 422, "out_of_reach")
    expect plan("0000-01-01").status() == 404
  })
}

test "the database refuses liters that don't add up" {
  write = each(0..9)
  with_server(() => {
    (ana, bea) = two_plots()
    _ = (ana.ask(600, 6, 7), plan(), bea.ask(600, 6, 7))
    with db.Pool = db.new_pool(), db.Db = test_db.of_scene() {
      expect db.transaction(tx => match write {
        0 => tx.execute("update turn set liters = 599")
        1 => tx.execute("update turn set request_id = 2")
        2 => tx.execute("delete from turn")
        3 => tx.execute("""
          insert into turn select 2, pipe_id, flow_lpm, fills_at, starts_at, ends_at, 600 from turn
          """)
        4 => tx.execute("update outcome set unmet_liters = 1, reason = 'hours'")
        5 => tx.execute("update outcome set request_id = 2")
        6 => tx.execute("delete from outcome")
        7 => tx.execute("insert into outcome values (2, 1, 599, 'hours')")
        else => tx.execute("update request set liters = 601 where id = 1")
      }) fails error.Error { status: 500, code: "P0001", .. }

      expect db.transaction(tx => tx.execute("update turn set liters = 600")) succeeds
    }
  })
}

test "the database refuses a truncate that would leave liters not adding up" {
  statement = each<sql.Statement>("truncate turn", "truncate outcome")
  with_server(() => {
    (asked, _) = (two_plots().0.ask(600, 6, 7), plan())
    with db.Pool = db.new_pool(), db.Db = test_db.of_scene() {
      expect db.transaction(tx => tx.execute(statement)) fails error.Error {
        status: 500,
        code: "P0001",
        ..,
      }
    }

    expect watering(asked) == ["met 600+0 null", "fills 05:45, waters 06:00-06:10"]
  })
}

test "the database allows a truncate if the liters add up by the commit" {
  statements =
    each<List<sql.Statement>>(["truncate turn, outcome"], ["truncate turn", "truncate outcome"])
  with_server(() => {
    (asked, _) = (two_plots().0.ask(600, 6, 7), plan())
    with db.Pool = db.new_pool(), db.Db = test_db.of_scene() {
      db.transaction(tx => for statement in statements { tx.execute(statement) })
    }

    expect watering(asked) == ["pending 0+600 null"]
  })
}

// ## Pipes that are already full

test "a turn isn't cut short to fill the pipes that it keeps full" {
  with_server(() => {
    farm = four_plots()
    (field, tunnel) = (farm.field.ask(3_600, 7, 8), farm.tunnel.ask(3_600, 6, 7))
    expect openings(plan(), "pipes") == ["trunk 05:45-08:00", "north 05:45-08:00"]
    expect watering(tunnel) == ["met 3600+0 null", "fills 05:45, waters 06:00-07:00"]
    expect watering(field) == ["met 3600+0 null", "fills 07:00, waters 07:00-08:00"]
  })
}

test "a plot's request keeps the pipes full for its next one" {
  with_server(() => {
    tunnel = four_plots().tunnel
    (first, second) = (tunnel.ask(3_600, 6, 7), tunnel.ask(3_600, 7, 8, urgency: "high"))
    _ = plan()
    expect watering(first) == ["met 3600+0 null", "fills 05:45, waters 06:00-07:00"]
    expect watering(second) == ["met 3600+0 null", "fills 07:00, waters 07:00-08:00"]
  })
}

test "a branch that's really empty still gets its whole filling time" {
  with_server(() => {
    farm = four_plots()
    (slope, tunnel) = (farm.slope.ask(3_600, 7, 8, urgency: "high"), farm.tunnel.ask(3_600, 6, 7))
    expect openings(plan(), "pipes")
      == ["trunk 05:45-08:00", "north 05:45-06:55", "south 06:55-08:00"]
    expect watering(slope) == ["met 3600+0 null", "fills 06:55, waters 07:00-08:00"]
    expect watering(tunnel) == ["partial 3300+300 {by_trunk}", "fills 05:45, waters 06:00-06:55"]
  })
}

test "a request can water right up to a turn ahead of it, and again straight after" {
  with_server(() => {
    farm = four_plots()
    (field, tunnel) = (farm.field.ask(3_600, 7, 8, urgency: "high"), farm.tunnel.ask(7_200, 6, 9))
    _ = plan()
    expect watering(field) == ["met 3600+0 null", "fills 07:00, waters 07:00-08:00"]
    expect watering(tunnel)
      == ["met 7200+0 null", "fills 05:45, waters 06:00-07:00", "fills 08:00, waters 08:00-09:00"]
  })
}

test "the minutes that aren't needed for filling go to requests in the usual order" {
  with_server(() => {
    farm = four_plots()
    field = farm.field.ask(3_600, 7, 8, urgency: "high")
    (yard, tunnel) = (farm.yard.ask(1_200, 6, 7, urgency: "low"), farm.tunnel.ask(3_000, 6, 7))
    _ = plan()
    expect watering(field) == ["met 3600+0 null", "fills 07:00, waters 07:00-08:00"]
    expect watering(tunnel) == ["met 3000+0 null", "fills 05:45, waters 06:00-06:50"]
    expect watering(yard) == ["partial 600+600 {by_trunk}", "fills 06:50, waters 06:50-07:00"]
  })
}

test "a request is met even if a turn ahead would have been filling for all of its hours" {
  with_server(() => {
    farm = four_plots(trunk_fill_minutes: 60)
    (field, tunnel) = (farm.field.ask(3_600, 7, 8), farm.tunnel.ask(3_600, 6, 7))
    _ = plan()
    expect watering(tunnel) == ["met 3600+0 null", "fills 04:55, waters 06:00-07:00"]
    expect watering(field) == ["met 3600+0 null", "fills 07:00, waters 07:00-08:00"]
  })
}

test "pipes that drain between two turns are filled again" {
  with_server(() => {
    farm = four_plots()
    (field, tunnel) = (farm.field.ask(3_600, 7, 8, urgency: "high"), farm.tunnel.ask(3_600, 5, 6))
    expect openings(plan(), "pipes")
      == ["trunk 04:45-06:00", "north 04:45-06:00", "trunk 06:45-08:00", "north 06:45-08:00"]
    expect watering(tunnel) == ["met 3600+0 null", "fills 04:45, waters 05:00-06:00"]
    expect watering(field) == ["met 3600+0 null", "fills 06:45, waters 07:00-08:00"]
  })
}

test "a running turn isn't cut short for filling when its day is planned again" {
  (clock_time, minute) = each(("06:28:30", "06:30"), ("06:48:30", "06:50"))
  with_server(() => {
    farm = four_plots()
    tunnel = farm.tunnel.ask(3_600, 6, 7)
    _ = plan()

    skip_to(clock_time)
    field = farm.field.ask(3_600, 7, 8, urgency: "high")
    expect openings(plan(), "pipes") == ["trunk 05:45-08:00", "north 05:45-08:00"]
    expect watering(field) == ["met 3600+0 null", "fills 07:00, waters 07:00-08:00"]
    expect watering(tunnel) == [
      "met 3600+0 null",
      "fills 05:45, waters 06:00-{minute}",
      "fills {minute}, waters {minute}-07:00",
    ]
  })
}

test "a turn that's filling loses no water when its day is planned again" {
  (clock_time, is_cancelled) = (each("05:48:30", "05:58:30"), each(false, true))
  with_server(() => {
    farm = four_plots()
    tunnel = farm.tunnel.ask(3_600, 6, 7, urgency: "high")
    evening = farm.slope.ask(60, 20, 21, urgency: "low")
    _ = plan()

    skip_to(clock_time)
    if is_cancelled {
      expect cancel(technician(), evening).status() == 204
    } else {
      expect plan().status() == 200
    }

    expect watering(tunnel) == ["met 3600+0 null", "fills 05:45, waters 06:00-07:00"]
    expect openings(schedule_for(), "pipes")[..2] == ["trunk 05:45-07:00", "north 05:45-07:00"]
  })
}

// ## The pipe that's named

data Neighbors { ana: Plot, dan: Plot, bea: Plot, carmen: Plot }

// Ana takes 100 of the trunk's 150, and Carmen 40. Dan or Bea takes all 40 of north's.
fn neighbors(trunk_fill_minutes: Int, is_dan_below: Bool = false) -> Neighbors {
  trunk = post_pipe("trunk", none, 150, trunk_fill_minutes).int_at("id")
  north = post_pipe("north", trunk, 40, 0).int_at("id")
  dans = if is_dan_below { post_pipe("lane", north, 40, 15).int_at("id") } else { north }
  Neighbors {
    ana: add_grower("ana").add_plot("ana", trunk, 100),
    dan: add_grower("dan").add_plot("dan", dans, 40),
    bea: add_grower("bea").add_plot("bea", north, 40),
    carmen: add_grower("carmen").add_plot("carmen", trunk, 40),
  }
}

test "a pipe isn't blamed for filling that made way for a request behind" {
  with_server(() => {
    Neighbors { ana, dan, bea, carmen } = neighbors(60)
    asked = [ana.ask(6_000, 7, 8)] + [dan, bea, carmen].map(plot => plot.ask(2_400, 6, 7))
    for _ in 0..2 {
      _ = plan()
      expect asked.map(watering) == [
        ["met 6000+0 null", "fills 07:00, waters 07:00-08:00"],
        ["met 2400+0 null", "fills 05:00, waters 06:00-07:00"],
        ["unmet 0+2400 {by_north}"],
        ["met 2400+0 null", "fills 05:00, waters 06:00-07:00"],
      ]
    }
  })
}

test "nor is it when the request is cut short by another's filling" {
  with_server(() => {
    Neighbors { ana, dan, bea, carmen } = neighbors(15, is_dan_below: true)
    (_, _, beas) = (ana.ask(6_000, 7, 8), dan.ask(2_400, 7, 8), bea.ask(2_400, 6, 7))
    _ = (carmen.ask(2_400, 6, 7), plan())
    expect watering(beas) == ["partial 1800+600 {by_north}", "fills 05:45, waters 06:00-06:45"]
  })
}

test "in a tie, a pipe that's full of watering is named before one that's full of filling" {
  with_server(() => {
    Neighbors { ana, dan, bea, .. } = neighbors(60)
    (anas, _, beas) = (ana.ask(6_000, 7, 8), dan.ask(2_400, 6, 7), bea.ask(2_400, 6, 7))
    _ = plan()
    expect watering(anas) == ["met 6000+0 null", "fills 06:00, waters 07:00-08:00"]
    expect watering(beas) == ["unmet 0+2400 {by_north}"]
  })
}

test "in a tie, a pipe that's too narrow for the plot is named before one nearer the pump" {
  (north_limit, anas_pipe, named) = each((50, 1, by_north), (60, 2, by_trunk))
  with_server(() => {
    north = post_pipe("north", post_pipe("trunk", none, 100, 10).int_at("id"), north_limit)
    (ana, bea) = (
      add_grower("ana").add_plot("ana", anas_pipe),
      add_grower("bea").add_plot("bea", north.int_at("id")),
    )
    (_, beas, _) = (ana.ask(3_600, 6, 7), bea.ask(3_600, 6, 7), plan())
    expect watering(beas) == ["unmet 0+3600 {named}"]
  })
}

// ## Carrying on the last plan

fn Morning.expect_as_planned(self) {
  expect watering(@tunnel) == ["met 3600+0 null", "fills 04:25, waters 06:00-07:00"]
  expect watering(@field) == ["met 3600+0 null", "fills 07:00, waters 07:00-08:00"]
}

test "planning again with nothing changed takes back no water" {
  with_server(() => {
    morning = four_plots(trunk_fill_minutes: 90).ask_for_morning()
    _ = plan()
    morning.expect_as_planned()

    skip_to("05:48:30")
    schedule = plan()
    morning.expect_as_planned()
    expect openings(schedule, "pipes") == ["trunk 04:25-08:00", "north 04:25-08:00"]
  })
}

test "an evening request that comes and goes takes back no water from the morning" {
  with_server(() => {
    farm = four_plots(trunk_fill_minutes: 90)
    (morning, _) = (farm.ask_for_morning(), plan())
    skip_to("05:48:30")
    (slope, _) = (farm.slope.ask(600, 20, 21, urgency: "high"), plan())
    expect watering(slope) == ["met 600+0 null", "fills 18:25, waters 20:00-20:10"]
    morning.expect_as_planned()

    skip_to("05:55:30")
    expect cancel(technician(), slope).status() == 204
    morning.expect_as_planned()
  })
}

test "a new request takes a running turn's water, if the one ahead can do without that turn" {
  with_server(() => {
    farm = four_plots(trunk_fill_minutes: 90)
    (morning, _) = (farm.ask_for_morning(), plan())
    skip_to("06:28:30")
    (slope, _) = (farm.slope.ask(1_200, 6, 7, urgency: "high"), plan())
    expect watering(morning.tunnel)
      == ["partial 1800+1800 {by_trunk}", "fills 04:25, waters 06:00-06:30"]
    expect watering(slope) == ["met 1200+0 null", "fills 06:30, waters 06:35-06:55"]
    expect watering(morning.field) == ["met 3600+0 null", "fills 06:55, waters 07:00-08:00"]
  })
}

test "a new request takes water from one behind it, and takes back no water from the others" {
  with_server(() => {
    farm = four_plots(trunk_fill_minutes: 90)
    (morning, yard) = (farm.ask_for_morning(), farm.yard.ask(3_600, 9, 10, urgency: "low"))
    _ = plan()
    expect watering(yard)[0] == "met 3600+0 null"

    skip_to("05:48:30")
    (slope, _) = (farm.slope.ask(3_600, 9, 10, urgency: "high"), plan())
    morning.expect_as_planned()
    expect watering(slope) == ["met 3600+0 null", "fills 08:00, waters 09:00-10:00"]
    expect watering(yard) == ["unmet 0+3600 {by_trunk}"]
  })
}

test "a turn doesn't move to be earlier, until the one that fills its pipes is cancelled" {
  with_server(() => {
    farm = four_plots()
    (tunnel, slope) = (farm.tunnel.ask(3_600, 6, 7, urgency: "high"), farm.slope.ask(1_800, 6, 9))
    for limit in [100, 120] {
      _ = (technician().patch("/pipes/1", json.object().put("limit_lpm", limit).finish()), plan())
      expect watering(slope) == ["met 1800+0 null", "fills 07:00, waters 07:05-07:35"]
    }

    expect cancel(technician(), tunnel).status() == 204
    expect watering(slope) == ["met 1800+0 null", "fills 05:45, waters 06:00-06:30"]
  })
}

test "a planned turn moves within its hours so that a new request can be met" {
  with_server(() => {
    farm = four_plots()
    (tunnel, _) = (farm.tunnel.ask(3_600, 6, 9), plan())
    expect watering(tunnel) == ["met 3600+0 null", "fills 05:45, waters 06:00-07:00"]

    (field, _) = (farm.field.ask(3_600, 6, 7), plan())
    expect watering(field) == ["met 3600+0 null", "fills 05:45, waters 06:00-07:00"]
    expect watering(tunnel) == ["met 3600+0 null", "fills 07:00, waters 07:15-08:15"]
  })
}

// ## Changes to what's been planned

test "tightening a pipe plans its days again, and no other change to a pipe does" {
  with_server(() => {
    (ana, _) = two_plots()
    _ = (ana.ask(3_600, 0, 1), ana.ask(3_600, 0, 1, march_3), plan(march_3))
    first = plan()

    move_clock(1h)
    expect technician().patch("/pipes/3", `{"limit_lpm":1}`).int_at("limit_lpm") == 1
    expect technician().patch("/pipes/1", `{"fill_minutes":9}`).status() == 200
    expect technician().patch("/pipes/1", `{"parent_id":3}`).status() == 400
    expect technician().patch("/pipes/1", `{"name":"north"}`).status() == 409
    expect schedule_for().body == first.body

    _ = technician().patch("/pipes/1", `{"fill_minutes":25}`)
    for on_day in [tomorrow, march_3] {
      expect openings(schedule_for(on_day), "plots") == ["ana 00:30-01:00"]
    }
  })
}

test "a turn only has to fill again if its own pipes, or its flow, have changed" {
  (path, change, expected) = each(
    ("/pipes/1", `{"limit_lpm":90}`, "fills 05:45, waters 06:00-06:10"),
    ("/pipes/3", `{"fill_minutes":6}`, "fills 05:45, waters 06:00-06:10"),
    ("/pipes/1", `{"fill_minutes":11}`, "fills 05:50, waters 06:06-06:16"),
    ("/plots/1", `{"pipe_id":3}`, "fills 05:50, waters 06:05-06:15"),
    ("/plots/1", `{"flow_lpm":30}`, "fills 05:50, waters 06:05-06:25"),
  )
  with_server(() => {
    (ana, bea) = two_plots()
    asked = ana.ask(600, 6, 7)
    _ = (bea.ask(600, 20, 21), plan())
    skip_to("05:48:30")
    expect technician().patch(path, change).status() == 200
    expect watering(asked) == ["met 600+0 null", expected]
  })
}

test "a turn that's filling carries on through a slower pipe, if it has time to spare" {
  with_server(() => {
    farm = four_plots(trunk_fill_minutes: 90)
    (_, slope) = (farm.field.ask(3_600, 7, 8), farm.slope.ask(3_600, 9, 10))
    _ = plan()
    skip_to("08:28:30")
    expect technician().patch("/pipes/3", `{"fill_minutes":60}`).status() == 200
    expect watering(slope) == ["met 3600+0 null", "fills 08:00, waters 09:00-10:00"]
  })
}

// The trunk took 90 minutes until 05:50, so north can't be full by 06:00, whatever the figures say.
test "a pipe that's shortened while it fills leaves no time to spare for a slower one" {
  with_server(() => {
    (tunnel, _) = (four_plots(trunk_fill_minutes: 90).tunnel.ask(600, 6, 7), plan())
    skip_to("05:48:30")
    expect technician().patch("/pipes/1", `{"fill_minutes":10}`).status() == 200
    expect technician().patch("/pipes/2", `{"fill_minutes":11}`).status() == 200
    expect watering(tunnel) == ["met 600+0 null", "fills 05:50, waters 06:11-06:21"]
  })
}

test "lowering a limit stops a turn that's running" {
  with_server(() => {
    (ana, _) = two_plots()
    asked = ana.ask(3_600, 6, 7)
    _ = plan()
    skip_to("06:08:30")
    _ = technician().patch("/pipes/1", `{"limit_lpm":59}`)
    expect openings(schedule_for(), "pipes") == ["trunk 05:45-06:10", "north 05:45-06:10"]
    expect summary(ana.report(asked)) == "partial 600+3000 {by_trunk}"
  })
}

test "a change to a plot's flow or pipe plans its days again" {
  with_server(() => {
    (ana, _) = two_plots()
    (asked, path) = (ana.ask(3_600, 6, 7), "/plots/{ana.id}")
    _ = plan()
    expect_refusal(technician().patch(path, `{"pipe_id":99}`), 422, "unknown_pipe")

    _ = technician().patch(path, `{"flow_lpm":90}`)
    expect ana.report(asked).text_at("limited_by.pipe_name") == "north"
    _ = technician().patch(path, `{"pipe_id":1}`)
    expect openings(schedule_for(), "plots") == ["ana 06:00-06:40"]
    _ = technician().patch(path, `{"pipe_id":3,"flow_lpm":60}`)
    expect openings(schedule_for(), "pipes") == ["trunk 05:45-07:00", "south 05:45-07:00"]
  })
}

test "no pipe is blamed once a lower flow has the valve open throughout" {
  clock_time = each("05:00:00", "06:28:30")
  with_server(() => {
    (ana, bea) = two_plots()
    asked = ana.ask(7_200, 6, 8)
    _ = (bea.ask(3_600, 7, 8, urgency: "high"), plan())
    expect summary(ana.report(asked)) == "partial 3300+3900 {by_trunk}"

    skip_to(clock_time)
    _ = technician().patch("/plots/{ana.id}", `{"flow_lpm":40}`)
    expect ana.report(asked).json_at("limited_by") == by_hours
  })
}

test "a lower flow blames its filling, unless a full pipe has already cost it more" {
  (clock_time, reason) = each(("00:00:30", "filling"), ("00:28:30", "capacity"))
  with_server(() => {
    (ana, bea) = two_plots()
    asked = ana.ask(7_200, 0, 2)
    _ = (bea.ask(3_600, 0, 1, urgency: "high"), plan())
    expect summary(ana.report(asked)) == "partial 3300+3900 {by_trunk}"

    skip_to(clock_time)
    _ = technician().patch("/plots/{ana.id}", `{"flow_lpm":40}`)
    expect ana.report(asked).text_at("limited_by.reason") == reason
  })
}

test "a technician can cancel a planned request until its watering begins" {
  with_server(() => {
    (ana, bea) = two_plots()
    (first, second) = (ana.ask(600, 6, 7), bea.ask(600, 6, 7))
    _ = plan()
    expect cancel(technician(), first).status() == 204
    expect openings(schedule_for(), "plots") == ["bea 06:00-06:10"]

    skip_to("05:59:30")
    expect_refusal(cancel(technician(), second), 409, "already_watered")
  })
}

test "plans, a new limit, a request and a cancellation that come at once leave a safe schedule" {
  set_time_limit(2m)
  with_server(() => {
    (ana, bea) = two_plots()
    _ = technician().patch("/pipes/1", `{"limit_lpm":120}`)
    _ = (ana.ask(3_600, 6, 7), bea.ask(3_600, 6, 7))
    spare = ana.ask(60, 12, 13)
    statuses = simulate(only: [], () => tasks.map_index(5, i => match i {
      0 | 1 => plan().status()
      2 => technician().patch("/pipes/1", `{"limit_lpm":100}`).status()
      3 => bea.ask(60, 14, 15).status()
      else => cancel(ana.client, spare).status()
    }))

    expect statuses[..4] == [200, 200, 200, 201]
    plots = openings(schedule_for(), "plots")
    expect plots.has("ana 06:00-07:00") and not plots.any(turn => turn.starts_with("bea 06"))
    expect statuses[4] == if plots.has("ana 12:00-12:01") { 409 } else { 204 }
  })
}

// A sequence isn't rolled back, so this counts the tries at a plan that weren't saved too.
const count_tries: Sql = """
  create sequence tries;
  create function count_try() returns trigger language plpgsql security definer as $$
  begin
    perform nextval('tries');
    return new;
  end
  $$;
  create trigger count_try before insert on schedule for each row execute function count_try()
  """

test "requests for other days are accepted, and make no call start its plan again" {
  set_time_limit(2m)
  (method, path, body, status) = each(
    ("POST", "/schedules/2027-03-02", "", 200),
    ("PATCH", "/pipes/1", `{"limit_lpm":90}`, 200),
    ("PATCH", "/plots/1", `{"flow_lpm":30}`, 200),
    ("DELETE", "/requests/1", "", 204),
  )
  with_server(inserts: [count_tries], () => {
    (ana, bea) = two_plots()
    _ = (bea.ask(600, 6, 7), ana.ask(600, 6, 7), plan(), ana.order(600, 12, 13))
    statuses = simulate(only: [], () => tasks.map_index(3, i => {
      if i == 0 {
        return List.filled(1, technician().call(method, path, body).status())
      }

      List.filled_by(4, hour => [ana, bea][i - 1].ask(600, hour, hour + 1, march_3).status())
    }))

    expect statuses.flat_map(each => each) == [status] + List.filled(8, 201)
    expect test_db.rows("select last_value from tries") == [["2"]]
  })
}

test "a new limit and its new schedule are saved together or not at all" {
  set_time_limit(5m)
  with_server(() => {
    _ = (two_plots().0.ask(3_600, 6, 7), plan())
    reply = simulate(() => technician().patch("/pipes/1", `{"limit_lpm":59}`))
    expect becomes_true(2m, () => schedule_for().end is :status(200))

    is_lowered = technician().get("/pipes").int_at("items.0.limit_lpm") == 59
    expect is_lowered or reply.end is not :status(200)
    expect openings(schedule_for(), "plots") == if is_lowered { [] } else { ["ana 06:00-07:00"] }
  })
}

test "any sequence of calls leaves schedules that are safe and fair, as the clock moves" (
  _seed: u64,
) {
  set_time_limit(2m)
  with_server(() => {
    var drawn = Season(technician())
    drawn.run()
  })
}

// ## Standing orders

test "an order comes back with every field, and its lists sorted without repeats" {
  with_server(() => {
    tunnel = four_plots().tunnel
    ordered = tunnel.order(1_800, 6, 7, Days { weekdays: [4, 2, 2] })
    expect ordered.status() == 201
    expect ordered.body
      == `{"id":1,"grower_id":2,"plot_id":1,"first_day":"2027-03-02","last_day":"2027-03-31",`
        + `"weekdays":[2,4],"skip_days":[],"from_hour":6,"until_hour":7,"urgency":"normal",`
        + `"liters":1800}`
    expect tunnel.client.get(order_path(ordered)).body == ordered.body

    second = tunnel.order(60, 7, 8, Days { skipped: ["2027-04-01", "2027-03-09", "2027-04-01"] })
    expect second.json_at("weekdays") == "[1,2,3,4,5,6,7]"
    expect second.json_at("skip_days") == `["2027-03-09","2027-04-01"]`

    page = tunnel.client.get("/orders?limit=1")
    expect page.json_at("items") == "[{ordered.body}]"
    expect tunnel.client.get("/orders?after={page.text_at("next")}").json_at("items")
      == "[{second.body}]"
  })
}

fn dates_from_2026(count: Int) -> List<Text> {
  first = time.Date { year: 2026, month: 1, day: 1 }.day_number()
  List.filled_by(count, at => time.Date.from_day_number(first + at).text())
}

test "an order is refused as a request is, and for its days" {
  with_server(() => {
    tunnel = four_plots().tunnel
    for (liters, until_hour) in [(0, 9), (60, 8), (60, 25)] {
      expect tunnel.order(liters, 8, until_hour).status() == 400
    }

    for days in [
      Days { weekdays: [] },
      Days { weekdays: [0] },
      Days { weekdays: [8] },
      Days { first: "2027-04-01" },
      Days { skipped: ["2027-02-30"] },
      Days { skipped: ["0000-01-01"] },
      Days { skipped: dates_from_2026(367) },
    ] {
      expect tunnel.order(600, 8, 9, days).status() == 400
    }

    mondays = Days { weekdays: [1] }
    expect_refusal(tunnel.order(600, 8, 9, Days { ..mondays, first: today }), 422, "too_soon")
    expect_refusal(
      tunnel.order(600, 8, 9, Days { ..mondays, last: "2028-03-02" }),
      422,
      "too_far_ahead",
    )
    expect_refusal(tunnel.order(3_601, 8, 9, mondays), 422, "too_many_liters")
    expect tunnel.client.get("/orders").int_at("items.size") == 0

    expect tunnel.order(3_600, 8, 9, Days { ..mondays, last: "2028-03-01" }).status() == 201
    expect tunnel.order(60, 9, 10, Days { last: tomorrow, skipped: dates_from_2026(366) }).status()
      == 201

    skip_to("00:00:00")  // It's still 1 March in UTC.
    expect_refusal(tunnel.order(60, 10, 11), 422, "too_soon")
  })
}

test "a plot's orders can't share an hour on a day that both cover" {
  with_server(() => {
    farm = four_plots()
    (field, wednesdays) = (farm.field, Days { weekdays: [3] })
    expect field.order(600, 6, 8, Days { weekdays: [1, 3] }).status() == 201
    expect_refusal(field.order(600, 7, 9, wednesdays), 409, "overlap")
    expect_refusal(field.order(600, 7, 9, Days { first: "2027-03-31" }), 409, "overlap")
    expect field.client.get("/orders").int_at("items.size") == 1

    brief = Days { ..wednesdays, last: "2027-03-09", skipped: [march_3] }
    second = field.order(600, 7, 9, brief)
    expect second.status() == 201
    for change in [`{"last_day":"2027-03-10"}`, `{"skip_days":[]}`, `{"weekdays":[1]}`] {
      expect_refusal(field.change_order(second, change), 409, "overlap")
      expect field.client.get(order_path(second)).body == second.body
    }

    expect field.order(600, 8, 9, wednesdays).status() == 201
    expect field.order(600, 6, 8, Days { weekdays: [2, 7] }).status() == 201
    expect farm.slope.order(600, 6, 8).status() == 201
  })
}

test "orders may overlap on a day that's over, but not today" {
  with_server(() => {
    tunnel = four_plots().tunnel
    (_, later) = (tunnel.order(600, 6, 7, Days { last: tomorrow }), tunnel.order(600, 7, 8))
    skip_to("23:59:00")
    expect_refusal(tunnel.change_order(later, `{"from_hour":6}`), 409, "overlap")
    move_clock(1m)
    expect tunnel.change_order(later, `{"from_hour":6}`).status() == 200
  })
}

test "of the orders that are added or moved into one hour at once, one gets it" {
  with_server(() => {
    tunnel = four_plots().tunnel
    ordered = [tunnel.order(600, 4, 5), tunnel.order(600, 5, 6)]
    replies = simulate(only: [], () => tasks.map_index(4, i => if i < 2 {
      tunnel.change_order(ordered[i], `{"from_hour":6,"until_hour":7}`)
    } else {
      tunnel.order(600, 6, 7)
    })).sorted_by(reply => reply.status())

    expect replies[0].status() is 200 | 201
    for reply in replies[1..] { expect_refusal(reply, 409, "overlap") }
  })
}

test "a grower changes anything in an order but its plot and its first day" {
  with_server(() => {
    field = four_plots().field
    ordered = field.order(1_800, 6, 7)
    move_clock(24h * 5)
    for change in [
      `{"plot_id":4}`,
      `{"first_day":"2027-03-20"}`,
      `{"last_day":"2027-03-01"}`,
      `{"from_hour":7}`,
      `{"weekdays":[]}`,
      `{"weekdays":[8]}`,
      `{"skip_days":null}`,
      `{"liters":0}`,
    ] {
      expect field.change_order(ordered, change).status() == 400
    }

    expect_refusal(field.change_order(ordered, `{"last_day":"2028-03-07"}`), 422, "too_far_ahead")
    expect_refusal(field.change_order(ordered, `{"liters":3601}`), 422, "too_many_liters")
    expect field.change_order(ordered, `{}`).body == ordered.body

    for change in [
      `{"last_day":"2027-03-02"}`,
      `{"last_day":"2028-03-06","weekdays":[7,1,7]}`,
      `{"skip_days":["2027-05-02","2027-05-01","2027-05-02"]}`,
      `{"from_hour":9,"until_hour":11,"urgency":"high","liters":7200}`,
    ] {
      expect field.change_order(ordered, change).body == field.client.get(order_path(ordered)).body
    }

    expect_refusal(field.change_order(ordered, `{"from_hour":10}`), 422, "too_many_liters")
    expect_refusal(field.change_order(ordered, `{"until_hour":10}`), 422, "too_many_liters")
    expect field.client.get(order_path(ordered)).body
      == `{"id":1,"grower_id":3,"plot_id":2,"first_day":"2027-03-02","last_day":"2028-03-06",`
        + `"weekdays":[1,7],"skip_days":["2027-05-01","2027-05-02"],"from_hour":9,"until_hour":11,`
        + `"urgency":"high","liters":7200}`
  })
}

test "a plot holds 48 orders, even if they've ended or the last are sent at once" {
  with_server(() => {
    farm = four_plots()
    for at in 0..47 {
      on_day = if at < 24 { tomorrow } else { march_3 }
      expect farm.field.order(60, at % 24, at % 24 + 1, Days { first: on_day, last: on_day })
          .status()
        == 201
    }

    move_clock(24h * 5)
    later = Days { first: "2027-03-10" }
    replies = tasks
      .map_index(3, i => farm.field.order(60, i, i + 1, later))
      .sorted_by(reply => reply.status())
    expect replies[0].status() == 201
    for reply in replies[1..] { expect_refusal(reply, 409, "too_many_orders") }

    expect farm.slope.order(60, 6, 7, later).status() == 201
    expect farm.field.client.delete(order_path(replies[0])).status() == 204
    expect farm.field.order(60, 6, 7, later).status() == 201
  })
}

test "an order is hidden from other growers, and keeps its plot from being deleted" {
  with_server(() => {
    farm = four_plots()
    (ordered, bea) = (farm.tunnel.order(1_800, 6, 7), farm.field.client)
    (path, plot_path) = (order_path(ordered), "/plots/{farm.tunnel.id}")
    expect bea.get("/orders").int_at("items.size") == 0
    expect bea.get(path).status() == 404 and bea.delete(path).status() == 404
    for client in [bea, technician()] {
      other = Plot { ..farm.tunnel, client }
      expect other.order(600, 8, 9).status() == 404
      expect other.change_order(ordered, `{"liters":600}`).status() == 404
    }

    expect technician().get("/orders").json_at("items") == "[{ordered.body}]"
    expect technician().get(path).body == ordered.body
    expect technician().delete(plot_path).status() == 409
    expect technician().delete(path).status() == 204 and technician().delete(path).status() == 404
    expect technician().delete(plot_path).status() == 204
  })
}

// ## From orders to requests

test "an order makes one request for each of its weekdays, when that's planned" {
  with_server(() => {
    tunnel = four_plots().tunnel
    ordered = tunnel.order(1_800, 6, 7, Days { weekdays: [4, 2, 2] })
    expect tunnel.client.get("/requests").int_at("items.size") == 0

    for schedule in [plan(), plan()] {
      expect schedule.int_at("requests.size") == 1
      made = tunnel.report(request_at(schedule, 0))
      expect made.int_at("order_id") == ordered.int_at("id")
      expect watering(made) == ["met 1800+0 null", "fills 05:45, waters 06:00-06:30"]
    }

    expect plan(march_3).int_at("requests.size") == 0
    expect plan(march_4).int_at("requests.size") == 1
  })
}

test "an order's request counts as asked when the order was created, whatever becomes of that" {
  with_server(() => {
    farm = four_plots()
    ordered = farm.tunnel.order(3_000, 6, 7)
    (first, second) = (farm.field.ask(3_600, 6, 7), farm.field.ask(3_600, 6, 7, march_3))
    expect farm.tunnel.change_order(ordered, `{"liters":3600}`).status() == 200
    schedule = plan()
    expect schedule.int_at("requests.0.order_id") == ordered.int_at("id")
    expect summary(request_at(schedule, 0)) == "met 3600+0 null"
    expect watering(first) == ["unmet 0+3600 {by_trunk}"]

    expect summary(request_at(plan(march_3), 1)) == "unmet 0+3600 {by_trunk}"
    expect watering(second)[0] == "met 3600+0 null"

    expect farm.tunnel.client.delete(order_path(ordered)).status() == 204
    expect plan().json_at("requests") == schedule.json_at("requests")
  })
}

test "a request that was typed before an order is ahead of it, until the order is shorted" {
  with_server(() => {
    farm = four_plots()
    _ = (farm.field.ask(3_600, 6, 7), farm.field.ask(3_600, 6, 7, march_3))
    _ = farm.tunnel.order(3_600, 6, 7)
    expect openings(plan(), "plots") == ["field 06:00-07:00"]
    expect openings(plan(march_3), "plots") == ["tunnel 06:00-07:00"]
  })
}

test "requests that were saved before there were orders keep their places" {
  inserts: [Sql; 4] = [
    "insert into account values (2, 'ana', 'grower', sha256('0123456789abcdef'))",
    "insert into pipe values (1, 'trunk', null, 1, 100, 10)",
    "insert into plot values (1, 2, 'tunnel', 1, 60)",
    """
      insert into request (grower_id, plot_id, day, from_hour, until_hour, urgency, liters)
      values (2, 1, '2027-03-02', 9, 10, 'normal', 600), (2, 1, '2027-03-02', 8, 9, 'normal', 600)
      """,
  ]
  with_server(migrated_to: 9, inserts: inserts, () => {
    tunnel = Plot { client: with_token("ana", "0123456789abcdef"), id: 1 }
    (_, _, schedule) = (tunnel.order(600, 7, 8), tunnel.ask(600, 6, 7), plan())
    expect List.filled_by(4, at => schedule.int_at("requests.{at}.from_hour")) == [9, 8, 7, 6]
    expect schedule.json_at("requests.0.order_id") == "null"
  })
}

test "a typed request takes an order's place for a day, and a cancelled one doesn't come back" {
  with_server(() => {
    tunnel = four_plots().tunnel
    (_, typed) = (tunnel.order(3_600, 6, 8), tunnel.ask(600, 7, 9))
    expect typed.status() == 201 and typed.json_at("order_id") == "null"
    schedule = plan()
    expect schedule.int_at("requests.size") == 1
    expect schedule.json_at("requests.0.order_id") == "null"
    expect openings(schedule, "plots") == ["tunnel 07:00-07:10"]
    expect cancel(technician(), typed).status() == 204 and plan().int_at("requests.size") == 0

    made = request_at(plan(march_3), 0)
    expect watering(made) == ["met 3600+0 null", "fills 05:45, waters 06:00-07:00"]
    expect_refusal(tunnel.ask(600, 7, 9, march_3), 409, "overlap")
    expect_refusal(cancel(tunnel.client, made), 409, "already_planned")
    expect cancel(technician(), made).status() == 204 and plan(march_3).int_at("requests.size") == 0
  })
}

test "a changed order leaves a planned day alone, and keeps its chance at one that it skipped" {
  with_server(() => {
    tunnel = four_plots().tunnel
    (ordered, first) = (tunnel.order(1_800, 6, 7), plan())
    change = `{"from_hour":9,"until_hour":10,"liters":600,"skip_days":["2027-03-03"]}`
    expect tunnel.change_order(ordered, change).status() == 200
    expect plan().json_at("requests") == first.json_at("requests")
    expect openings(schedule_for(), "plots") == ["tunnel 06:00-06:30"]
    expect plan(march_3).int_at("requests.size") == 0
    expect openings(plan(march_4), "plots") == ["tunnel 09:00-09:10"]

    expect tunnel.change_order(ordered, `{"skip_days":[]}`).status() == 200
    expect schedule_for(march_3).int_at("requests.size") == 0
    expect openings(plan(march_3), "plots") == ["tunnel 09:00-09:10"]
  })
}

test "an order asks for its full liters, despite a lower flow, a late plan or the clocks" {
  with_server(() => {
    farm = four_plots()
    ordered = farm.tunnel.order(3_600, 6, 7)
    expect technician().patch("/plots/{farm.tunnel.id}", `{"flow_lpm":40}`).status() == 200
    made = request_at(plan(), 0)
    expect made.int_at("liters") == 3_600 and summary(made) == "partial 2400+1200 {by_hours}"
    for change in [`{"urgency":"high"}`, `{"liters":3600,"from_hour":6}`] {
      expect farm.tunnel.change_order(ordered, change).status() == 200
    }

    for change in [`{"liters":3000}`, `{"from_hour":7,"until_hour":8}`] {
      expect_refusal(farm.tunnel.change_order(ordered, change), 422, "too_many_liters")
    }

    skip_to("08:00:00")
    move_clock(24h)
    expect summary(request_at(plan(march_3), 0)) == "unmet 0+3600 {by_hours}"

    sunday = "2027-03-28"
    expect farm.field.order(600, 2, 3, Days { first: sunday, last: sunday }).status() == 201
    move_clock(24h * 24)
    for _ in 0..2 {
      expect summary(request_at(plan(sunday), 1)) == "unmet 0+600 {by_hours}"
    }
  })
}

test "an order that comes after a plan makes its request when any call plans that day again" {
  (method, path, body) = each(
    ("PATCH", "/pipes/1", `{"limit_lpm":90}`),
    ("PATCH", "/plots/4", `{"flow_lpm":30}`),
    ("DELETE", "/requests/1", ""),
  )
  with_server(() => {
    farm = four_plots()
    (_, field, first) = (farm.slope.ask(60, 20, 21), farm.field.ask(3_600, 7, 8), plan())
    expect farm.tunnel.order(3_600, 6, 7).status() == 201 and schedule_for().body == first.body

    expect technician().call(method, path, body).status()
      == if method == "PATCH" { 200 } else { 204 }
    schedule = schedule_for()
    made = request_at(schedule, schedule.int_at("requests.size") - 1)
    expect watering(made) == ["met 3600+0 null", "fills 05:45, waters 06:00-07:00"]
    expect watering(field) == ["met 3600+0 null", "fills 07:00, waters 07:00-08:00"]
    expect technician().get("/requests?day={march_3}").int_at("items.size") == 0
  })
}

test "an order runs on after its grower's token has ended, until a technician deletes it" {
  with_server(() => {
    ordered = four_plots().tunnel.order(1_800, 6, 7)
    expect technician().delete("/accounts/{ordered.int_at("grower_id")}/token").status() == 204
    schedule = plan()
    expect openings(schedule, "plots") == ["tunnel 06:00-06:30"]

    expect technician().delete(order_path(ordered)).status() == 204
    expect plan(march_3).int_at("requests.size") == 0 and schedule_for().body == schedule.body
  })
}

test "an order makes one request, however often its plan fails or is repeated" {
  set_time_limit(5m)
  with_server(() => {
    _ = two_plots().0.order(1_800, 6, 7)
    reply = simulate(() => plan())
    expect becomes_true(2m, () => schedule_for().end is :status(200 | 404))

    is_planned = schedule_for().status() == 200
    expect is_planned or reply.end is not :status(200)
    expect technician().get("/requests").int_at("items.size") == if is_planned { 1 } else { 0 }
    expect openings(plan(), "plots") == ["ana 06:00-06:30"]
  })
}

test "of an order and a request that's typed as its day is planned, one gets the hour" {
  set_time_limit(2m)
  with_server(() => {
    (ana, _) = two_plots()
    _ = ana.order(1_800, 6, 8)
    replies = simulate(only: [], () => tasks.map_index(3, i => if i == 1 {
      ana.ask(600, 7, 9)
    } else {
      plan()
    }))

    expect replies[0].status() == 200 and replies[2].status() == 200
    is_typed = replies[1].status() == 201
    if not is_typed { expect_refusal(replies[1], 409, "overlap") }
    expect schedule_for().int_at("requests.size") == 1
    expect openings(schedule_for(), "plots")
      == [if is_typed { "ana 07:00-07:10" } else { "ana 06:00-06:30" }]
  })
}

test "orders that are changed and deleted as their day is planned fail no plan, nor ask twice" {
  set_time_limit(2m)
  with_server(() => {
    (ana, bea) = two_plots()
    (moved, deleted) = (ana.order(1_800, 6, 7), bea.order(600, 12, 13))
    statuses = simulate(only: [], () => tasks.map_index(4, i => match i {
      0 | 3 => plan().status()
      1 => ana.change_order(moved, `{"from_hour":9,"until_hour":10}`).status()
      else => bea.client.delete(order_path(deleted)).status()
    }))

    expect statuses == [200, 200, 204, 200]
    plots = openings(schedule_for(), "plots")
    expect plots[0] == "ana 06:00-06:30" or plots[0] == "ana 09:00-09:30"
    expect plots.size == 1 or plots[1..] == ["bea 12:00-12:10"]
    expect openings(plan(), "plots") == plots
  })
}

// ## Asking for less

test "a pending request that's lowered stays pending, and keeps its place" {
  with_server(() => {
    farm = four_plots()
    (tunnel, field) = (farm.tunnel.ask(3_000, 6, 7), farm.field.ask(3_600, 6, 7))
    expect farm.tunnel.lowered(tunnel, 1_200) == ["pending 0+1200 null"]
    expect openings(plan(), "plots") == ["tunnel 06:00-06:20", "field 06:20-07:00"]
    expect watering(field)[0] == "partial 2400+1200 {by_trunk}"
  })
}

test "lowering a planned request changes the valves at once, and plans nothing" {
  with_server(() => {
    farm = four_plots()
    (tunnel, _, first) = (farm.tunnel.ask(3_000, 6, 7), farm.field.ask(1_800, 9, 10), plan())
    _ = (farm.yard.ask(600, 12, 13), farm.slope.order(600, 14, 15))
    move_clock(1m)
    expect farm.tunnel.lowered(tunnel, 1_230)
      == ["met 1230+0 null", "fills 05:45, waters 06:00-06:21"]

    schedule = schedule_for()
    expect openings(schedule, "pipes")
      == ["trunk 05:45-06:21", "north 05:45-06:21", "trunk 08:45-09:30", "north 08:45-09:30"]
    expect openings(schedule, "plots") == ["tunnel 06:00-06:21", "field 09:00-09:30"]
    expect schedule.text_at("planned_at") == first.text_at("planned_at")
  })
}

test "unmet liters come off first, and no longer count towards last time's shortfall" {
  with_server(() => {
    farm = four_plots()
    (_, tunnel, _) =
      (farm.field.ask(2_400, 6, 7, urgency: "high"), farm.tunnel.ask(3_000, 6, 7), plan())
    turn = "fills 06:40, waters 06:40-07:00"
    expect watering(tunnel) == ["partial 1200+1800 {by_trunk}", turn]
    expect farm.tunnel.lowered(tunnel, 2_000) == ["partial 1200+800 {by_trunk}", turn]
    expect farm.tunnel.lowered(tunnel, 1_200) == ["met 1200+0 null", turn]
    expect farm.tunnel.lowered(tunnel, 600) == ["met 600+0 null", "fills 06:40, waters 06:40-06:50"]

    _ = (farm.field.ask(3_600, 6, 7, march_3), farm.tunnel.ask(3_600, 6, 7, march_3))
    expect openings(plan(march_3), "plots") == ["field 06:00-07:00"]
  })
}

// Ana is short by a seventh tomorrow, and this is her request that's met.
fn Farm.ask_for_a_seventh_too_much(self) -> Reply {
  (met, _) = (@tunnel.ask(3_600, 6, 7, urgency: "high"), @tunnel.ask(600, 9, 10))
  _ = @field.ask(3_600, 9, 10, urgency: "high")
  met
}

test "asking for less today takes no water from a neighbor tomorrow" {
  with_server(() => {
    farm = four_plots()
    (anas, beas, _) = (farm.ask_for_a_seventh_too_much(), farm.field.ask(1_200, 6, 7), plan())
    _ = (farm.tunnel.ask(3_600, 6, 7, march_3), farm.field.ask(3_600, 6, 7, march_3))
    expect openings(plan(march_3), "plots") == ["field 06:00-07:00"]

    expect farm.tunnel.lowered(anas, 1)[0] == "met 1+0 null"
    expect openings(plan(march_3), "plots") == ["field 06:00-07:00"]

    // Bea was short by a quarter, and now is by a thirteenth.
    expect farm.field.lowered(beas, 300) == ["unmet 0+300 {by_trunk}"]
    expect openings(plan(march_3), "plots") == ["tunnel 06:00-07:00"]
  })
}

test "liters that are cut still count as delivered after another cut, a plan and a restart" {
  with_server(() => {
    farm = four_plots()
    anas = farm.ask_for_a_seventh_too_much()
    _ = (farm.field.ask(1_200, 12, 13), farm.yard.ask(3_600, 12, 13, urgency: "high"), plan())
    _ = (farm.tunnel.lowered(anas, 1_800), farm.tunnel.lowered(anas, 1), plan())
    kill()
    start([])

    _ = (farm.tunnel.ask(3_600, 6, 7, march_3), farm.field.ask(3_600, 6, 7, march_3))
    expect openings(plan(march_3), "plots") == ["field 06:00-07:00"]
  })
}

// Ana is short by a third, unless her first request counts for more than it now asks.
test "only a cut counts as delivered, and not liters that were pending or unmet" {
  (when_lowered, first) = each(("pending", "tunnel"), ("unmet", "tunnel"), ("planned", "field"))
  with_server(() => {
    farm = four_plots()
    (anas, _) = (farm.tunnel.ask(3_600, 6, 7), farm.tunnel.ask(600, 9, 10))
    _ = (farm.field.ask(3_600, 9, 10, urgency: "high"), farm.field.ask(1_200, 12, 13))
    _ = farm.yard.ask(3_600, 12, 13, urgency: "high")
    if when_lowered == "unmet" { _ = farm.yard.ask(2_400, 6, 7, urgency: "high") }
    if when_lowered != "pending" { _ = plan() }
    _ = (farm.tunnel.lowered(anas, 1_200), plan())

    _ = (farm.field.ask(3_600, 6, 7, march_3), farm.tunnel.ask(3_600, 6, 7, march_3))
    expect openings(plan(march_3), "plots") == ["{first} 06:00-07:00"]
  })
}

test "a request that was saved before cuts were recorded counts by its liters" {
  inserts: [Sql; 5] = [
    "insert into account values (2, 'ana', 'grower'), (3, 'bea', 'grower')",
    "insert into pipe values (1, 'trunk', null, 1, 100, 10)",
    "insert into plot values (1, 2, 'tunnel', 1, 60), (2, 3, 'field', 1, 60)",
    """
      insert into request values (1, 2, 1, '2027-03-02', 6, 7, 'normal', 600),
        (2, 3, 2, '2027-03-03', 6, 7, 'normal', 3600), (3, 2, 1, '2027-03-03', 6, 7, 'normal', 3600)
      """,
    "insert into outcome values (1, 0, 600, 'hours')",
  ]
  with_server(migrated_to: 13, inserts: inserts, () => {
    expect openings(plan(march_3), "plots") == ["tunnel 06:00-07:00"]
  })
}

// This knows nothing of how a shortfall is worked out.
test "lowering a planned request never moves its grower ahead of another the next day" (
  _seed: u64,
) {
  with_server(() => {
    farm = four_plots()
    plots = [farm.tunnel, farm.field, farm.yard]
    var asked = List<(Size, Reply)>()
    for at, plot in plots {
      expect plot.ask(60, 6, 7, march_3).status() == 201
      for hour in [6, 9, 12] {
        urgency = sim.one_of(["low", "normal", "high"])
        asked.push((at, plot.ask(1 + Sim.below(3_600), hour, hour + 1, urgency: urgency)))
      }
    }

    _ = plan()
    var before = plots_in_order(plan(march_3))
    for _ in 0..8 {
      (at, request) = sim.one_of(asked)
      report = plots[at].report(request)
      expect plots[at].lower(request, 1 + Sim.below(report.int_at("liters"))).status() == 200

      after = plots_in_order(plan(march_3))
      ahead = before[..before.find(plots[at].id) else panic("each plot has asked")]
      expect after[..ahead.size] == ahead

      // Nor is a grower put behind for giving up water that they were to get.
      expect report.int_at("unmet_liters") > 0 or after == before
      before = after
    }
  })
}

fn plots_in_order(schedule: Reply) -> List<Int> {
  List.filled_by(schedule.int_at("requests.size"), at => schedule.int_at("requests.{at}.plot_id"))
}

test "the latest turn loses water first, and a neighbor fills the pipes that then drain" {
  with_server(() => {
    farm = four_plots()
    (field, tunnel) = (farm.field.ask(3_600, 7, 8, urgency: "high"), farm.tunnel.ask(7_200, 6, 9))
    (first, _) = ("fills 05:45, waters 06:00-07:00", plan())
    expect farm.tunnel.lowered(tunnel, 4_200)
      == ["met 4200+0 null", first, "fills 08:00, waters 08:00-08:10"]
    expect farm.tunnel.lowered(tunnel, 3_600) == ["met 3600+0 null", first]
    expect openings(schedule_for(), "pipes") == ["trunk 05:45-08:00", "north 05:45-08:00"]

    for (liters, fills) in [(3_600, "07:00"), (3_000, "06:50"), (1_800, "06:45")] {
      _ = farm.tunnel.lowered(tunnel, liters)
      expect watering(field) == ["met 3600+0 null", "fills {fills}, waters 07:00-08:00"]
    }
  })
}

test "lowering an order's request changes neither the order nor its other days" {
  with_server(() => {
    tunnel = four_plots().tunnel
    (ordered, made) = (tunnel.order(1_800, 6, 7), request_at(plan(), 0))
    expect tunnel.lowered(made, 600) == ["met 600+0 null", "fills 05:45, waters 06:00-06:10"]
    lowered = tunnel.report(made)
    expect lowered.int_at("order_id") == ordered.int_at("id")
    expect tunnel.client.get(order_path(ordered)).body == ordered.body
    expect plan().json_at("requests") == "[{lowered.body}]"
    expect plan(march_3).int_at("requests.0.liters") == 1_800
  })
}

test "the minutes that are freed are given out by the next plan" {
  with_server(() => {
    farm = four_plots()
    (tunnel, field, _) = (farm.tunnel.ask(3_600, 6, 7), farm.field.ask(1_800, 6, 7), plan())
    _ = farm.tunnel.lowered(tunnel, 1_800)
    expect watering(field) == ["unmet 0+1800 {by_trunk}"]
    expect openings(plan(), "plots") == ["tunnel 06:00-06:30", "field 06:30-07:00"]
    for asked in [tunnel, field] { expect watering(asked)[0] == "met 1800+0 null" }
  })
}

test "only its grower can lower a request, and only its liters" {
  with_server(() => {
    farm = four_plots()
    (tunnel, schedule) = (farm.tunnel.ask(1_800, 6, 7), plan())
    for client in [farm.field.client, technician()] {
      for liters in [0, 600, 1_801] {
        expect Plot { ..farm.tunnel, client }.lower(tunnel, liters).status() == 404
      }
    }

    for body in [
      `{"liters":0}`,
      `{"liters":600.5}`,
      `{"liters":"600"}`,
      `{"liters":null}`,
      `{}`,
      `{"urgency":"low"}`,
      `{"liters":1801,"urgency":"low"}`,
    ] {
      expect farm.tunnel.client.patch(request_path(tunnel), body).status() == 400
    }

    for liters in [1_801, Int.max_value()] {
      expect_refusal(farm.tunnel.lower(tunnel, liters), 422, "not_lower")
    }

    expect farm.tunnel.lower(tunnel, 1_800).status() == 200 and schedule_for().body == schedule.body
  })
}

test "a request can be lowered until its watering begins, or its hours are over" {
  with_server(() => {
    farm = four_plots()
    (tunnel, _, field) = (farm.tunnel.ask(1_800, 6, 7), plan(), farm.field.ask(600, 3, 4))
    skip_to("05:50:00")
    for liters in [300, 600, 601] {
      expect_refusal(farm.field.lower(field, liters), 422, "hours_over")
    }

    expect farm.tunnel.lowered(tunnel, 1_200)
      == ["met 1200+0 null", "fills 05:45, waters 06:00-06:20"]
    skip_to("05:58:50")
    expect farm.tunnel.lowered(tunnel, 900) == ["met 900+0 null", "fills 05:45, waters 06:00-06:15"]

    schedule = schedule_for()
    for clock_time in ["05:59:00", "08:00:00"] {
      skip_to(clock_time)
      expect farm.tunnel.lower(tunnel, 0).status() == 400
      for liters in [600, 900, 901] {
        expect_refusal(farm.tunnel.lower(tunnel, liters), 409, "already_watered")
      }
    }

    expect schedule_for().body == schedule.body
  })
}

test "less water is refused if a neighbor would have no room to fill its pipes" {
  with_server(() => {
    farm = four_plots()
    expect technician().patch("/plots/{farm.tunnel.id}", `{"flow_lpm":40}`).status() == 200
    (tunnel, slope) = (farm.tunnel.ask(2_400, 6, 7), farm.slope.ask(3_600, 6, 7))
    (field, schedule) = (farm.field.ask(3_600, 7, 8), plan())
    expect_refusal(farm.tunnel.lower(tunnel, 1_200), 409, "needed_for_filling")
    expect schedule_for().body == schedule.body

    _ = (farm.slope.lowered(slope, 3_300), farm.tunnel.lowered(tunnel, 1_200))
    expect watering(field) == ["met 3600+0 null", "fills 06:55, waters 07:00-08:00"]
  })
}

test "a turn that ran before its pipe was tightened doesn't stop a later one from being lowered" {
  with_server(() => {
    farm = four_plots()
    (_, slope, _) = (farm.tunnel.ask(600, 6, 7), farm.slope.ask(1_200, 12, 13), plan())
    skip_to("08:00:00")
    expect technician().patch("/pipes/2", `{"limit_lpm":1,"fill_minutes":60}`).status() == 200
    expect farm.slope.lowered(slope, 600) == ["met 600+0 null", "fills 11:45, waters 12:00-12:10"]
  })
}

// Either of the first two would keep the field's pipes full without the other.
test "growers who ask for less at once, as their day is planned, leave no neighbor dry" {
  set_time_limit(2m)
  with_server(() => {
    farm = four_plots()
    for plot in [farm.tunnel, farm.yard] {
      expect technician().patch("/plots/{plot.id}", `{"flow_lpm":30}`).status() == 200
    }

    (tunnel, yard) = (farm.tunnel.ask(1_800, 6, 7), farm.yard.ask(1_800, 6, 7))
    (field, _) = (farm.field.ask(3_600, 7, 8), plan())
    replies = simulate(only: [], () => tasks.map_index(4, i => match i {
      0 => farm.tunnel.lower(tunnel, 300)
      1 => farm.yard.lower(yard, 600)
      2 => plan()
      else => farm.tunnel.lower(tunnel, 900)
    }))

    expect replies[..3].all(reply => reply.status() == 200)
    if replies[3].status() != 200 { expect_refusal(replies[3], 422, "not_lower") }
    expect openings(schedule_for(), "plots")[..2] == ["tunnel 06:00-06:10", "yard 06:00-06:20"]
    expect watering(field) == ["met 3600+0 null", "fills 06:45, waters 07:00-08:00"]
  })
}

test "less water and a neighbor's earlier filling are saved together or not at all" {
  set_time_limit(5m)
  with_server(() => {
    farm = four_plots()
    (morning, _) = (farm.ask_for_morning(), plan())
    reply = simulate(() => farm.tunnel.lower(morning.tunnel, 600))
    expect becomes_true(2m, () => schedule_for().end is :status(200))

    is_lowered = farm.tunnel.report(morning.tunnel).int_at("liters") == 600
    expect is_lowered or reply.end is not :status(200)
    expect openings(schedule_for(), "pipes").filter(valve => valve.starts_with("north"))
      == if is_lowered { ["north 05:45-06:10", "north 06:45-08:00"] } else { ["north 05:45-08:00"] }
  })
}

// ## Cancelling a request that's filling

// Two plots that take 60 from a trunk of 100, which fills in 30 minutes.
fn two_plots_on_a_slow_trunk() -> (Plot, Plot) {
  trunk = post_pipe("trunk", none, 100, 30).int_at("id")
  (add_grower("ana").add_plot("ana", trunk), add_grower("bea").add_plot("bea", trunk))
}

// It has just time to fill the trunk, and to water until 07:00.
fn Plot.ask_late(self, urgency: Str) -> Reply {
  skip_to("06:08:00")
  (asked, _) = (@ask(1_200, 6, 7, urgency: urgency), plan())
  expect watering(asked) == ["met 1200+0 null", "fills 06:10, waters 06:40-07:00"]
  asked
}

test "a request that's filling can't be cancelled if that would short another" {
  (first, late) = each(("high", "low"), ("low", "high"))
  (clock_time, code) = each(
    ("06:29:00", "needed_for_filling"),
    ("06:35:00", "needed_for_filling"),
    ("06:39:00", "already_watered"),
  )
  with_server(() => {
    (ana, bea) = two_plots_on_a_slow_trunk()
    (anas, _) = (ana.ask(3_600, 7, 8, urgency: first), plan())
    expect watering(anas) == ["met 3600+0 null", "fills 06:30, waters 07:00-08:00"]
    (beas, schedule) = (bea.ask_late(late), schedule_for())
    expect watering(anas) == ["met 3600+0 null", "fills 07:00, waters 07:00-08:00"]

    skip_to(clock_time)
    expect_refusal(cancel(technician(), beas), 409, code)
    expect schedule_for().body == schedule.body
    if code == "already_watered" { return }

    expect bea.lowered(beas, 60) == ["met 60+0 null", "fills 06:10, waters 06:40-06:41"]
    expect watering(anas) == ["met 3600+0 null", "fills 06:41, waters 07:00-08:00"]
  })
}

test "it can be cancelled while the other has time to fill its own pipes" {
  with_server(() => {
    (ana, bea) = two_plots_on_a_slow_trunk()
    (anas, _, beas) = (ana.ask(3_600, 7, 8, urgency: "high"), plan(), bea.ask_late("low"))
    skip_to("06:28:00")
    expect cancel(technician(), beas).status() == 204
    expect watering(anas) == ["met 3600+0 null", "fills 06:30, waters 07:00-08:00"]
  })
}

test "or if nobody counts on it" {
  with_server(() => {
    beas = two_plots_on_a_slow_trunk().1.ask_late("low")
    skip_to("06:35:00")
    expect cancel(technician(), beas).status() == 204
  })
}

test "or if a request ahead of the one that loses gains, even one that was pending" {
  (urgency, status) = each(("high", 204), ("low", 409))
  with_server(() => {
    (ana, bea) = two_plots_on_a_slow_trunk()
    (anas, _, beas) = (ana.ask(3_600, 7, 8), plan(), bea.ask_late("low"))
    noon = bea.ask(600, 12, 13, urgency: urgency)
    skip_to("06:35:00")
    expect cancel(technician(), beas).status() == status
    expect [ana.report(anas), bea.report(noon)].map(report => report.int_at("scheduled_liters"))
      == if status == 204 { [3_180, 600] } else { [3_600, 0] }
  })
}

// The field can't fill its pipes beside the slope, so one of them needs the tunnel's watering.
test "or if its filling hasn't begun, whoever loses" {
  (clock_time, status, slopes) = each(("05:43:00", 204, 3_300), ("05:44:00", 409, 3_600))
  with_server(() => {
    farm = four_plots()
    expect technician().patch("/plots/{farm.tunnel.id}", `{"flow_lpm":40}`).status() == 200
    (tunnel, _) = (farm.tunnel.ask(2_400, 6, 7), farm.field.ask(3_600, 7, 8))
    (slope, _) = (farm.slope.ask(3_600, 6, 7), plan())
    expect watering(tunnel) == ["met 2400+0 null", "fills 05:45, waters 06:00-07:00"]

    skip_to(clock_time)
    expect cancel(technician(), tunnel).status() == status
    expect farm.slope.report(slope).int_at("scheduled_liters") == slopes
  })
}

// Late requests fill slow pipes for those that were planned before them, and are then cancelled.
test "once a request is filling, cancelling it takes water only if one ahead gains" (_seed: u64) {
  with_server(() => {
    farm = four_plots(trunk_fill_minutes: 15 + Sim.below(20))
    plots = [farm.tunnel, farm.field, farm.yard, farm.slope]
    for (clock_time, from_hour, most) in [("05:00:00", 7, 3_600), ("06:08:00", 6, 1_800)] {
      skip_to(clock_time)
      for plot in plots.filter(_ => Sim.below(3) > 0) {
        liters = sim.one_of([most, 1 + Sim.below(most)])
        urgency = sim.one_of(["low", "normal", "high"])
        expect plot.ask(liters, from_hour, from_hour + 1, urgency: urgency).status() == 201
      }

      _ = plan()
    }

    for _ in 0..8 {
      move_clock(1m * (1 + Sim.below(9)))
      before = json.decode<Schedule>(schedule_for().body)
      minute = (Moment.from_ms(checkpoint().at) + 1m).round_up(1m)
      filling = before.requests.first_where(report => {
        report.turns.first() is some(turn) and turn.fills_at < minute <= turn.starts_at
      })

      reply = technician().delete("/requests/{(filling else continue).id}")
      after = json.decode<Schedule>(schedule_for().body)
      if reply.status() == 204 {
        after.expect_none_shorted(before.requests)
      } else {
        expect_refusal(reply, 409, "needed_for_filling")
        expect after == before and before.requests.count(report => not report.turns.is_empty()) > 1
      }
    }
  })
}

// ## Every route

// With so few names and hours, writes often ask for what's taken.
type Few = Int where 0 <= it <= 2

type Write =
  | account(Few)
  | pipe(Few)
  | plot(Few)
  | rename_trunk(Few)
  | rename_tunnel(Few)
  | hours(Few)

fn rename(path: Str, name: Few) -> Reply {
  technician().patch(path, json.object().put("name", "{name}").finish())
}

test "a write that clashes with what's there is told why, and no other is refused" (
  writes: [Write; 12],
) {
  with_server(() => {
    (ana, trunk) = (add_grower("ana"), post_pipe("trunk", none).int_at("id"))
    tunnel = ana.add_plot("tunnel", trunk)
    _ = add_grower("bea").add_plot("0", trunk)  // Another grower's names don't clash.

    var saved = List<Write>(), trunk_name: Few? = none, tunnel_name: Few? = none
    for write in writes {
      (reply, clashes) = match write {
        :account(n) => (post_grower("{n}"), saved.has(write))
        :pipe(n) => (post_pipe("{n}", trunk), saved.has(write) or trunk_name == n)
        :plot(n) => (post_plot("{n}", ana.id, trunk), saved.has(write) or tunnel_name == n)
        :rename_trunk(n) => (rename("/pipes/{trunk}", n), saved.has(:pipe(n)))
        :rename_tunnel(n) => (rename("/plots/{tunnel.id}", n), saved.has(:plot(n)))
        :hours(n) => (
          tunnel.ask(60, n, n + 2),
          saved.any(other => other is :hours(from) and (from - n).abs() < 2),
        )
      }

      if clashes {
        expect_refusal(reply, 409, if write is :hours(_) { "overlap" } else { "name_taken" })
        continue
      }

      expect reply.status() is 200 | 201
      saved.push(write)
      if write is :rename_trunk(n) { trunk_name = n }
      if write is :rename_tunnel(n) { tunnel_name = n }
    }
  })
}

// Ids start above 7, or the access test would take a weekday for another grower's order.
fn with_pump(scene: fn()) {
  with_server(inserts: ["select setval('request_id_seq', 7)"], () => {
    expect post_pipe("trunk", none).int_at("id") == 1
    scene()
  })
}

// It keeps to one hour. Given another, the access test would ask for that as the first grower, and
// take it for a leak when the second's set-up planned that request.
fn set_up_grower(name: Str) -> Customer {
  grower = add_grower(name)
  for side in ["east", "west"] {
    plot = grower.add_plot("{name} {side}", 1)
    _ = (plot.lower(plot.ask(600, 6, 7), 300), plot.ask(600, 6, 7, march_3))

    // The first covers no day, so it can be sent again without overlapping itself.
    _ = plot.order(600, 6, 7, Days { last: tomorrow, skipped: [tomorrow] })
    _ = plot.change_order(plot.order(600, 6, 7), `{"liters":300}`)
  }

  _ = plan()

  for list in ["/plots", "/requests", "/orders"] {
    _ = grower.client.get("{list}?after={grower.client.get("{list}?limit=1").text_at("next")}")
  }

  Customer {
    people: [grower.client],
    staff: [technician()],
    staff_only: [
      "/accounts/*",
      "/schedules/*",
      "POST PATCH DELETE /pipes/*",
      "POST PATCH DELETE /plots/*",
    ],
  }
}

// This finds each route by itself, and fails if one grower can see or change another's data.
test "each route keeps growers apart" {
  set_time_limit(5m)
  access_test.run(with_pump, set_up_grower, [:shared("GET /pipes")])
}

// Bea's hours are clear of Ana's, or her own turns would show when the pipes were busy.
test "nothing that a grower is sent depends on another's request, or on their plot" {
  set_time_limit(2m)
  is_about_plot = each(false, true)
  two_worlds.run(with_server, worlds => {
    (ana, bea) = two_plots()
    (own, _) = (bea.ask(600, 12, 13), ana.ask(600, 4, 5))
    path = "/plots/{ana.id}"
    _ = worlds.secretly_either(
      owner: ana.client,
      outsiders: [bea.client, anonymous()],
      () => if is_about_plot {
        technician().patch(path, `{"name":"tunnel","pipe_id":2,"flow_lpm":5}`)
      } else {
        ana.ask(600, 6, 7)
      },
      () => if is_about_plot {
        technician().patch(path, `{"name":"slope","pipe_id":3,"flow_lpm":61}`)
      } else {
        ana.ask(900, 7, 9, march_3, "high")
      },
    )

    // In one world, this leaves Ana's last request pending.
    _ = plan()
    _ = (bea.lower(own, 300), bea.client.patch("/requests/3", `{"liters":700}`))
    _ = bea.client.delete("/requests/3")
    _ = Plot { ..bea, id: ana.id }.ask(600, 6, 7)
    worlds.also_get(["/requests?limit=1", "/requests?day={tomorrow}&limit=1", "/plots?limit=1"])
  })
}

// Both of Ana's cover the planned day, since gaps in ids may show how many requests there are.
test "nothing that a grower is sent depends on another's order" {
  set_time_limit(2m)
  two_worlds.run(with_server, worlds => {
    (ana, bea) = two_plots()
    _ = bea.order(600, 12, 13)
    ordered = worlds.secretly_either(
      owner: ana.client,
      outsiders: [bea.client, anonymous()],
      () => ana.order(600, 6, 7),
      () => ana.order(7_200, 7, 9, Days { last: march_4, weekdays: [2] }),
    )

    _ = plan()
    _ = bea.change_order(ordered, `{"liters":3601}`)  // That's too many in one world.
    _ = Plot { ..bea, id: ana.id }.order(600, 6, 7)
    worlds.also_get(["/orders?limit=1", "/requests?limit=1"])
  })
}

test "no generated request panics or breaks a rule of the database's" (seed: request_search.Seed) {
  set_time_limit(5m)
  request_search.run(with_pump, seed, set_up_grower)
}
