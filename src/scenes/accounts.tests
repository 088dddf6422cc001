// Accounts and their tokens.
import json
import keys
import tasks
import server/scenarios { TestClient, anonymous }
import ./calls {
  Plot, add_grower, expect_refusal, plan, schedule_for, summary, take_token, technician,
  with_server, with_token,
}
import ./farms { two_plots }

with scenarios
with Keys, keys.KeyChecks = calls.secrets()

fn add_technician(caller: TestClient, name: Str) -> Int {
  caller.post("/accounts", json.object().put("name", name).put("role", "technician").finish())
    .int_at("id")
}

test "only technicians hand out tokens, and a new token ends the last one" {
  with_server(() => {
    ana = add_grower("ana")
    path = "/accounts/{ana.id}/token"
    expect anonymous().post(path, "").status() == 401
    expect ana.client.post(path, "").status() == 403
    expect technician().post(path, "").status() == 201
    expect ana.client.post(path, "").status() == 401
  })
}

test "a technician who leaves can be shut out, along with their spare account" {
  with_server(() => {
    ana = add_grower("ana").client
    luis = take_token(technician(), add_technician(technician(), "luis"))
    spare = take_token(luis, add_technician(luis, "spare"))
    listed = technician().get("/accounts")
    expect listed.status() == 200
    expect List.filled_by(listed.int_at("items.size"), at => listed.json_at("items.{at}")) == [
      `{"id":1,"name":"admin","role":"technician","has_token":true}`,
      `{"id":2,"name":"ana","role":"grower","has_token":true}`,
      `{"id":3,"name":"luis","role":"technician","has_token":true}`,
      `{"id":4,"name":"spare","role":"technician","has_token":true}`,
    ]
    expect ana.get("/accounts").status() == 403 and ana.delete("/accounts/3/token").status() == 403

    for id in [3, 4, 3, 4] {
      expect technician().delete("/accounts/{id}/token").status() == 204
    }

    expect luis.get("/pipes").status() == 401 and spare.get("/pipes").status() == 401
    expect technician().delete("/accounts/999/token").status() == 404

    next = technician().get("/accounts?limit=2").text_at("next")
    rest = technician().get("/accounts?after={next}")
    expect rest.json_at("items.0") == `{"id":3,"name":"luis","role":"technician","has_token":false}`
    expect rest.json_at("items.1.has_token") == "false"
  })
}

test "ending a grower's token leaves their planned request" {
  with_server(() => {
    (ana, _) = two_plots()
    (asked, schedule) = (ana.ask(600, 6, 7), plan())
    id = asked.int_at("grower_id")
    expect technician().delete("/accounts/{id}/token").status() == 204
    expect ana.report(asked).status() == 401 and schedule_for().body == schedule.body

    expect summary(Plot { ..ana, client: take_token(technician(), id) }.report(asked))
      == "met 600+0 null"
  })
}

test "account 1's token can't be given or ended" {
  with_server(() => {
    expect_refusal(technician().post("/accounts/1/token", ""), 409, "admin_token")
    expect_refusal(technician().delete("/accounts/1/token"), 409, "admin_token")
    expect technician().get("/pipes").status() == 200
  })
}

type AccountId = Int where 1 <= it <= 4

type TokenStep = add | give(AccountId) | end(AccountId)

test "a token only works while it's its account's latest, and the list shows who has one" (
  steps: [TokenStep; 12],
) {
  with_server(() => {
    // Each account has the position in `holders` of the one token that should open it, if any.
    var holders: List<TestClient> = [technician()], model: List<Int?> = [0]
    for step in steps {
      match step {
        :add => {
          model.push(none)
          expect add_technician(technician(), "{model.size}") == model.size
        }
        :give(id) | :end(id) => {
          method = if step is :give(_) { "POST" } else { "DELETE" }
          reply = technician().call(method, "/accounts/{id}/token", "")
          if id == 1 {
            expect_refusal(reply, 409, "admin_token")
          } else if id > model.size {
            expect reply.status() == 404
          } else if step is :end(_) {
            expect reply.status() == 204
            model[id - 1] = none
          } else {
            model[id - 1] = holders.size
            holders.push(with_token("holder", reply.text_at("token")))
          }
        }
      }

      for at, holder in holders {
        expect holder.get("/pipes").status() == if model.has(at) { 200 } else { 401 }
      }

      listed = technician().get("/accounts")
      expect listed.int_at("items.size") == model.size
      for at, token in model {
        expect listed.json_at("items.{at}.has_token") == "{token is not none}"
      }
    }
  })
}

test "a call that's still arriving when its token ends changes no account" {
  ending = each("DELETE", "POST")
  (method, path) = each(
    ("POST", "/accounts/2/token"),
    ("POST", "/accounts/3/token"),
    ("DELETE", "/accounts/3/token"),
    ("POST", "/accounts"),
  )
  with_server(() => {
    luis = take_token(technician(), add_technician(technician(), "luis")).with_slow_body(2s)
    ana = add_grower("ana").client
    replies = tasks.map_index(2, i => {
      if i == 0 {
        return luis.call(method, path, `{"name":"spare","role":"technician"}`)
      }

      scenarios.wait(1s)
      technician().call(ending, "/accounts/2/token", "")
    })

    expect replies.map(reply => reply.status()) == [401, if ending == "POST" { 201 } else { 204 }]
    expect ana.get("/pipes").status() == 200
    expect technician().get("/accounts").int_at("items.size") == 3
  })
}

test "an account needs a name of its own" {
  with_server(() => {
    expect technician().post("/accounts", `{"name":"admin","role":"grower"}`).status() == 409
    expect technician().post("/accounts", `{"name":" ","role":"grower"}`).status() == 400
  })
}
