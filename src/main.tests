// These tests run the real server beside an empty database, on a simulated network and clock.
import json
import keys { FakeKeys }
import tasks
import server/db { Schema }
import server/scenarios { Reply, TestClient, anonymous, as_user }
import server/test_db

with scenarios

const admin_token: Str = "the admin's token for tests"

// The test database accepts any client, so its password is empty.
with Keys, KeyChecks =
  FakeKeys.with_keys([("DATABASE_URL", "".bytes), ("ADMIN_TOKEN", admin_token.bytes)])

fn with_server(scene: fn()) { test_db.run(main, database.Migrations.steps, scene) }

fn with_token(name: Str, token: Str) -> TestClient {
  as_user(name).with_header("authorization", "Bearer {token}")
}

fn technician() -> TestClient { with_token("admin", admin_token) }

// ## Accounts

data Grower { id: Int, client: TestClient }

fn add_grower(name: Str) -> Grower {
  body = json.object().put("name", name).put("role", "grower").finish()
  id = technician().post("/accounts", body).int_at("id")
  token = technician().post("/accounts/{id}/token", "").text_at("token")
  Grower { id, client: with_token(name, token) }
}

test "only technicians hand out tokens, and a new token ends the last one" {
  with_server(() => {
    ana = add_grower("ana")
    path = "/accounts/{ana.id}/token"
    expect anonymous().post(path, "").status() == 401
    expect ana.client.post(path, "").status() == 403
    expect technician().post(path, "").status() == 201
    expect ana.client.post(path, "").status() == 401
  })
}

test "an account needs a name of its own" {
  with_server(() => {
    expect technician().post("/accounts", `{"name":"admin","role":"grower"}`).status() == 409
    expect technician().post("/accounts", `{"name":" ","role":"grower"}`).status() == 400
  })
}

// ## Pipes

fn post_pipe(name: Str, parent_id: Int?, limit_lpm: Int = 100, fill_minutes: Int = 5) -> Reply {
  body = json.object().put("name", name).put("parent_id", parent_id).put("limit_lpm", limit_lpm)
  technician().post("/pipes", body.put("fill_minutes", fill_minutes).finish())
}

fn expect_refusal(reply: Reply, status: Int, code: Str) {
  expect reply.status() == status and reply.text_at("code") == code
}

test "a technician records one tree of pipes, which growers can only read" {
  with_server(() => {
    trunk = post_pipe("trunk", none).int_at("id")
    north = post_pipe("north", trunk, 60).int_at("id")
    expect_refusal(post_pipe("second pump", none), 409, "needs_parent")
    expect_refusal(post_pipe("north", trunk), 409, "name_taken")
    expect_refusal(post_pipe("loose", 99), 422, "unknown_pipe")
    expect post_pipe("blocked", trunk, limit_lpm: 0).status() == 400
    expect post_pipe("early", trunk, fill_minutes: -1).status() == 400

    ana = add_grower("ana").client
    expect ana.get("/pipes").json_at("items.1")
      == `{"id":2,"name":"north","parent_id":1,"limit_lpm":60,"fill_minutes":5}`
    expect ana.delete("/pipes/{north}").status() == 403

    expect technician().delete("/pipes/{trunk}").status() == 409
    expect technician().delete("/pipes/{north}").status() == 204
    expect ana.get("/pipes").int_at("items.size") == 1
  })
}

test "two technicians can't each record a pump at once" {
  with_server(() => {
    statuses = tasks.map_index(2, i => post_pipe("pump {i}", none).status())
    expect statuses.sorted() == [201, 409]
  })
}
