// These tests run the real server beside an empty database, on a simulated network and clock.
import json
import keys { FakeKeys }
import tasks
import server/access_test { Customer }
import server/db { Schema }
import server/scenarios { Reply, TestClient, anonymous, as_user }
import server/test_db

with scenarios

const admin_token: Str = "the admin's token for tests"

// The test database accepts any client, so its password is empty.
with Keys, KeyChecks =
  FakeKeys.with_keys([("DATABASE_URL", "".bytes), ("ADMIN_TOKEN", admin_token.bytes)])

fn with_server(scene: fn()) { test_db.run(main, database.Migrations.steps, scene) }

fn with_token(name: Str, token: Str) -> TestClient {
  as_user(name).with_header("authorization", "Bearer {token}")
}

fn technician() -> TestClient { with_token("admin", admin_token) }

// ## Accounts

data Grower { id: Int, client: TestClient }

fn add_grower(name: Str) -> Grower {
  body = json.object().put("name", name).put("role", "grower").finish()
  id = technician().post("/accounts", body).int_at("id")
  token = technician().post("/accounts/{id}/token", "").text_at("token")
  Grower { id, client: with_token(name, token) }
}

test "only technicians hand out tokens, and a new token ends the last one" {
  with_server(() => {
    ana = add_grower("ana")
    path = "/accounts/{ana.id}/token"
    expect anonymous().post(path, "").status() == 401
    expect ana.client.post(path, "").status() == 403
    expect technician().post(path, "").status() == 201
    expect ana.client.post(path, "").status() == 401
  })
}

test "an account needs a name of its own" {
  with_server(() => {
    expect technician().post("/accounts", `{"name":"admin","role":"grower"}`).status() == 409
    expect technician().post("/accounts", `{"name":" ","role":"grower"}`).status() == 400
  })
}

// ## Pipes

fn post_pipe(name: Str, parent_id: Int?, limit_lpm: Int = 100, fill_minutes: Int = 5) -> Reply {
  body = json.object().put("name", name).put("parent_id", parent_id).put("limit_lpm", limit_lpm)
  technician().post("/pipes", body.put("fill_minutes", fill_minutes).finish())
}

fn expect_refusal(reply: Reply, status: Int, code: Str) {
  expect reply.status() == status and reply.text_at("code") == code
}

test "a technician records one tree of pipes, which growers can only read" {
  with_server(() => {
    trunk = post_pipe("trunk", none).int_at("id")
    north = post_pipe("north", trunk, 60).int_at("id")
    expect_refusal(post_pipe("second pump", none), 409, "needs_parent")
    expect_refusal(post_pipe("north", trunk), 409, "name_taken")
    expect_refusal(post_pipe("loose", 99), 422, "unknown_pipe")
    expect post_pipe("blocked", trunk, limit_lpm: 0).status() == 400
    expect post_pipe("early", trunk, fill_minutes: -1).status() == 400

    ana = add_grower("ana").client
    expect ana.get("/pipes").json_at("items.1")
      == `{"id":2,"name":"north","parent_id":1,"limit_lpm":60,"fill_minutes":5}`
    expect ana.delete("/pipes/{north}").status() == 403

    expect technician().delete("/pipes/{trunk}").status() == 409
    expect technician().delete("/pipes/{north}").status() == 204
    expect ana.get("/pipes").int_at("items.size") == 1
  })
}

test "two technicians can't each record a pump at once" {
  with_server(() => {
    statuses = tasks.map_index(2, i => post_pipe("pump {i}", none).status())
    expect statuses.sorted() == [201, 409]
  })
}

// ## Plots

fn post_plot(name: Str, grower_id: Int, pipe_id: Int, flow_lpm: Int = 60) -> Reply {
  body = json.object().put("name", name).put("grower_id", grower_id).put("pipe_id", pipe_id)
  technician().post("/plots", body.put("flow_lpm", flow_lpm).finish())
}

test "a plot belongs to a grower and hangs from a pipe" {
  with_server(() => {
    (ana, bea, trunk) =
      (add_grower("ana"), add_grower("bea"), post_pipe("trunk", none).int_at("id"))
    plot = post_plot("tunnel", ana.id, trunk).int_at("id")
    expect_refusal(post_plot("tunnel", ana.id, trunk), 409, "name_taken")
    expect_refusal(post_plot("field", ana.id, 99), 422, "unknown_pipe")
    expect_refusal(post_plot("field", 1, trunk), 422, "unknown_grower")
    expect post_plot("field", ana.id, trunk, flow_lpm: 0).status() == 400

    expect ana.client.get("/plots").text_at("items.0.name") == "tunnel"
    expect bea.client.get("/plots").int_at("items.size") == 0
    expect technician().get("/plots").int_at("items.size") == 1

    expect technician().delete("/pipes/{trunk}").status() == 409
    expect ana.client.delete("/plots/{plot}").status() == 403
    expect technician().delete("/plots/{plot}").status() == 204
  })
}

// ## Every route

fn with_pump(scene: fn()) {
  with_server(() => {
    expect post_pipe("trunk", none).int_at("id") == 1
    scene()
  })
}

fn set_up_grower(name: Str) -> Customer {
  grower = add_grower(name)
  for side in ["east", "west"] { _ = post_plot("{name} {side}", grower.id, 1) }
  _ = grower.client.get("/plots?after={grower.client.get("/plots?limit=1").text_at("next")}")
  Customer {
    people: [grower.client],
    staff: [technician()],
    staff_only: ["/accounts/*", "POST DELETE /pipes/*", "POST DELETE /plots/*"],
  }
}

// This finds each route by itself, and fails if one grower can see or change another's data.
test "each route keeps growers apart" {
  set_time_limit(5m)
  access_test.run(with_pump, set_up_grower, [:shared("GET /pipes")])
}
