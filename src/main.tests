// These tests run the real server beside an empty database, on a simulated network and clock.
import json
import keys { FakeKeys }
import server/db { Schema }
import server/scenarios { TestClient, anonymous, as_user }
import server/test_db

with scenarios

const admin_token: Str = "the admin's token for tests"

// The test database accepts any client, so its password is empty.
with Keys, KeyChecks =
  FakeKeys.with_keys([("DATABASE_URL", "".bytes), ("ADMIN_TOKEN", admin_token.bytes)])

fn with_server(scene: fn()) { test_db.run(main, database.Migrations.steps, scene) }

fn with_token(name: Str, token: Str) -> TestClient {
  as_user(name).with_header("authorization", "Bearer {token}")
}

fn technician() -> TestClient { with_token("admin", admin_token) }

// ## Accounts

data Grower { id: Int, client: TestClient }

fn add_grower(name: Str) -> Grower {
  body = json.object().put("name", name).put("role", "grower").finish()
  id = technician().post("/accounts", body).int_at("id")
  token = technician().post("/accounts/{id}/token", "").text_at("token")
  Grower { id, client: with_token(name, token) }
}

test "only technicians hand out tokens, and a new token ends the last one" {
  with_server(() => {
    ana = add_grower("ana")
    path = "/accounts/{ana.id}/token"
    expect anonymous().post(path, "").status() == 401
    expect ana.client.post(path, "").status() == 403
    expect technician().post(path, "").status() == 201
    expect ana.client.post(path, "").status() == 401
  })
}

test "an account needs a name of its own" {
  with_server(() => {
    expect technician().post("/accounts", `{"name":"admin","role":"grower"}`).status() == 409
    expect technician().post("/accounts", `{"name":" ","role":"grower"}`).status() == 400
  })
}
