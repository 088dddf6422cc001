// Tests that span the server's routes. Those of each feature are in scenes/, with the helpers.
import json
import server/access_test { Customer }
import server/request_search
import server/scenarios { Reply, anonymous }
import server/two_worlds
import ./season { Season }
import ./scenes/calls {
  Days, Plot, add_grower, expect_refusal, march_3, march_4, plan, post_grower, post_pipe, post_plot,
  technician, tomorrow, with_server,
}
import ./scenes/farms { two_plots }

with scenarios
with Keys, KeyChecks = calls.secrets()

test "any sequence of calls leaves schedules that are safe and fair, as the clock moves" (
  _seed: u64,
) {
  set_time_limit(2m)
  with_server(() => {
    var drawn = Season(technician())
    drawn.run()
  })
}

// With so few names and hours, writes often ask for what's taken.
type Few = Int where 0 <= it <= 2

type Write =
  | account(Few)
  | pipe(Few)
  | plot(Few)
  | rename_trunk(Few)
  | rename_tunnel(Few)
  | hours(Few)

fn rename(path: Str, name: Few) -> Reply {
  technician().patch(path, json.object().put("name", "{name}").finish())
}

test "a write that clashes with what's there is told why, and no other is refused" (
  writes: [Write; 12],
) {
  with_server(() => {
    (ana, trunk) = (add_grower("ana"), post_pipe("trunk", none).int_at("id"))
    tunnel = ana.add_plot("tunnel", trunk)
    _ = add_grower("bea").add_plot("0", trunk)  // Another grower's names don't clash.

    var saved = List<Write>(), trunk_name: Few? = none, tunnel_name: Few? = none
    for write in writes {
      (reply, clashes) = match write {
        :account(n) => (post_grower("{n}"), saved.has(write))
        :pipe(n) => (post_pipe("{n}", trunk), saved.has(write) or trunk_name == n)
        :plot(n) => (post_plot("{n}", ana.id, trunk), saved.has(write) or tunnel_name == n)
        :rename_trunk(n) => (rename("/pipes/{trunk}", n), saved.has(:pipe(n)))
        :rename_tunnel(n) => (rename("/plots/{tunnel.id}", n), saved.has(:plot(n)))
        :hours(n) => (
          tunnel.ask(60, n, n + 2),
          saved.any(other => other is :hours(from) and (from - n).abs() < 2),
        )
      }

      if clashes {
        expect_refusal(reply, 409, if write is :hours(_) { "overlap" } else { "name_taken" })
        continue
      }

      expect reply.status() is 200 | 201
      saved.push(write)
      if write is :rename_trunk(n) { trunk_name = n }
      if write is :rename_tunnel(n) { tunnel_name = n }
    }
  })
}

// Ids start above 7, or the access test would take a weekday for another grower's order.
fn with_pump(scene: fn()) {
  with_server(inserts: ["select setval('request_id_seq', 7)"], () => {
    expect post_pipe("trunk", none).int_at("id") == 1
    scene()
  })
}

// It keeps to one hour. Given another, the access test would ask for that as the first grower, and
// take it for a leak when the second's set-up planned that request.
fn set_up_grower(name: Str) -> Customer {
  grower = add_grower(name)
  for side in ["east", "west"] {
    plot = grower.add_plot("{name} {side}", 1)
    _ = (plot.lower(plot.ask(600, 6, 7), 300), plot.ask(600, 6, 7, march_3))

    // The first covers no day, so it can be sent again without overlapping itself.
    _ = plot.order(600, 6, 7, Days { last: tomorrow, skipped: [tomorrow] })
    _ = plot.change_order(plot.order(600, 6, 7), `{"liters":300}`)
  }

  _ = plan()

  for list in ["/plots", "/requests", "/orders"] {
    _ = grower.client.get("{list}?after={grower.client.get("{list}?limit=1").text_at("next")}")
  }

  Customer {
    people: [grower.client],
    staff: [technician()],
    staff_only: [
      "/accounts/*",
      "/schedules/*",
      "POST PATCH DELETE /pipes/*",
      "POST PATCH DELETE /plots/*",
    ],
  }
}

// This finds each route by itself, and fails if one grower can see or change another's data.
test "each route keeps growers apart" {
  set_time_limit(5m)
  access_test.run(with_pump, set_up_grower, [:shared("GET /pipes")])
}

// Bea's hours are clear of Ana's, or her own turns would show when the pipes were busy.
test "nothing that a grower is sent depends on another's request, or on their plot" {
  set_time_limit(2m)
  is_about_plot = each(false, true)
  two_worlds.run(with_server, worlds => {
    (ana, bea) = two_plots()
    (own, _) = (bea.ask(600, 12, 13), ana.ask(600, 4, 5))
    path = "/plots/{ana.id}"
    _ = worlds.secretly_either(
      owner: ana.client,
      outsiders: [bea.client, anonymous()],
      () => if is_about_plot {
        technician().patch(path, `{"name":"tunnel","pipe_id":2,"flow_lpm":5}`)
      } else {
        ana.ask(600, 6, 7)
      },
      () => if is_about_plot {
        technician().patch(path, `{"name":"slope","pipe_id":3,"flow_lpm":61}`)
      } else {
        ana.ask(900, 7, 9, march_3, "high")
      },
    )

    // In one world, this leaves Ana's last request pending.
    _ = plan()
    _ = (bea.lower(own, 300), bea.client.patch("/requests/3", `{"liters":700}`))
    _ = bea.client.delete("/requests/3")
    _ = Plot { ..bea, id: ana.id }.ask(600, 6, 7)
    worlds.also_get(["/requests?limit=1", "/requests?day={tomorrow}&limit=1", "/plots?limit=1"])
  })
}

// Both of Ana's cover the planned day, since gaps in ids may show how many requests there are.
test "nothing that a grower is sent depends on another's order" {
  set_time_limit(2m)
  two_worlds.run(with_server, worlds => {
    (ana, bea) = two_plots()
    _ = bea.order(600, 12, 13)
    ordered = worlds.secretly_either(
      owner: ana.client,
      outsiders: [bea.client, anonymous()],
      () => ana.order(600, 6, 7),
      () => ana.order(7_200, 7, 9, Days { last: march_4, weekdays: [2] }),
    )

    _ = plan()
    _ = bea.change_order(ordered, `{"liters":3601}`)  // That's too many in one world.
    _ = Plot { ..bea, id: ana.id }.order(600, 6, 7)
    worlds.also_get(["/orders?limit=1", "/requests?limit=1"])
  })
}

test "no generated request panics or breaks a rule of the database's" (seed: request_search.Seed) {
  set_time_limit(5m)
  request_search.run(with_pump, seed, set_up_grower)
}
