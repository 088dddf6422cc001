// The helpers that start the server, move its clock, call its routes and read its replies.
import json
import keys { FakeKeys }
import sql
import time
import server/db { Schema }
import server/scenarios { Reply, TestClient, as_user, checkpoint, move_clock }
import server/test_db
import ../database
import ../main
import ../timing

const admin_token: Str = "the admin's token for tests"

// Each file of scenes provides these. The test database accepts any client, so it has no password.
pub fn secrets() -> FakeKeys {
  FakeKeys.with_keys([("DATABASE_URL", "".bytes), ("ADMIN_TOKEN", admin_token.bytes)])
}

// Runs the real server beside a new database, on a simulated network and clock. For the rows of an
// older version, `migrated_to` is how many migrations have run before the `inserts`.
pub fn with_server(migrated_to: Size? = none, inserts: [Sql] = [], scene: fn()) {
  steps = database.Migrations.steps
  test_db.run(main.main, steps[..migrated_to else steps.size], inserts: inserts, scene)
}

// ## The clock
// A scene starts just after 10:00 on Monday 2027-03-01, by Spanish clocks.

pub const today: Str = "2027-03-01"
pub const tomorrow: Str = "2027-03-02"
pub const march_3: Str = "2027-03-03"
pub const march_4: Str = "2027-03-04"

// Sets the clocks to a time tomorrow.
pub fn skip_to(clock_time: Str) {
  wanted = time.parse("{tomorrow}T{clock_time}+01:00") else panic("the test's time is valid")
  move_clock(wanted - Moment.from_ms(checkpoint().at))
}

// A write goes on after its caller's connection is lost, and could be saved between two reads.
pub fn wait_for_calls_to_end() { scenarios.wait(timing.time_limit) }

// ## Accounts

pub fn with_token(name: Str, token: Str) -> TestClient {
  as_user(name).with_header("authorization", "Bearer {token}")
}

pub fn technician() -> TestClient { with_token("admin", admin_token) }

pub data Grower { id: Int, client: TestClient }

pub fn post_grower(name: Str) -> Reply {
  technician().post("/accounts", json.object().put("name", name).put("role", "grower").finish())
}

pub fn add_grower(name: Str) -> Grower {
  id = post_grower(name).int_at("id")
  token = technician().post("/accounts/{id}/token", "").text_at("token")
  Grower { id, client: with_token(name, token) }
}

pub fn take_token(caller: TestClient, id: Int) -> TestClient {
  with_token("account {id}", caller.post("/accounts/{id}/token", "").text_at("token"))
}

// ## Pipes and plots

pub fn post_pipe(name: Str, parent_id: Int?, limit_lpm: Int = 100, fill_minutes: Int = 5) -> Reply {
  body = json.object().put("name", name).put("parent_id", parent_id).put("limit_lpm", limit_lpm)
  technician().post("/pipes", body.put("fill_minutes", fill_minutes).finish())
}

pub fn post_plot(name: Str, grower_id: Int, pipe_id: Int, flow_lpm: Int = 60) -> Reply {
  body = json.object().put("name", name).put("grower_id", grower_id).put("pipe_id", pipe_id)
  technician().post("/plots", body.put("flow_lpm", flow_lpm).finish())
}

// A plot, with the client of its grower.
pub data Plot { id: Int, client: TestClient }

pub fn Grower.add_plot(self, name: Str, pipe_id: Int, flow_lpm: Int = 60) -> Plot {
  Plot { id: post_plot(name, @id, pipe_id, flow_lpm).int_at("id"), client: @client }
}

// ## Requests
// A request is known by the reply to the call that asked for it, or by any report of it.

pub fn request_path(asked: Reply) -> Text { "/requests/{asked.int_at("id")}" }

pub fn Plot.ask(
  self,
  liters: Int,
  from_hour: Int,
  until_hour: Int,
  on_day: Str = tomorrow,
  urgency: Str = "normal",
) -> Reply {
  body = json.object()
    .put("plot_id", @id)
    .put("day", on_day)
    .put("urgency", urgency)
    .put("from_hour", from_hour)
    .put("until_hour", until_hour)
    .put("liters", liters)
  @client.post("/requests", body.finish())
}

pub fn Plot.report(self, asked: Reply) -> Reply { @client.get(request_path(asked)) }

pub fn Plot.lower(self, asked: Reply, liters: Int) -> Reply {
  @client.patch(request_path(asked), json.object().put("liters", liters).finish())
}

pub fn cancel(client: TestClient, asked: Reply) -> Reply { client.delete(request_path(asked)) }

// ## Schedules

pub fn plan(on_day: Str = tomorrow) -> Reply { technician().post("/schedules/{on_day}", "") }

pub fn schedule_for(on_day: Str = tomorrow) -> Reply { technician().get("/schedules/{on_day}") }

// One of a schedule's requests, as its own route shows it.
pub fn request_at(schedule: Reply, at: Int) -> Reply {
  technician().get("/requests/{schedule.int_at("requests.{at}.id")}")
}

// ## Standing orders

// When an order runs. A list that's none isn't sent.
pub data Days {
  first: Text = tomorrow,
  last: Text = "2027-03-31",
  weekdays: List<Int>? = none,
  skipped: List<Text>? = none,
}

pub fn Plot.order(
  self,
  liters: Int,
  from_hour: Int,
  until_hour: Int,
  days: Days = Days {},
) -> Reply {
  var body = json.object()
    .put("plot_id", @id)
    .put("first_day", days.first)
    .put("last_day", days.last)
    .put("from_hour", from_hour)
    .put("until_hour", until_hour)
    .put("liters", liters)
  if days.weekdays is some(weekdays) { body = body.put("weekdays", weekdays) }
  if days.skipped is some(skipped) { body = body.put("skip_days", skipped) }
  @client.post("/orders", body.finish())
}

pub fn order_path(ordered: Reply) -> Text { "/orders/{ordered.int_at("id")}" }

pub fn Plot.change_order(self, ordered: Reply, body: Str) -> Reply {
  @client.patch(order_path(ordered), body)
}

// ## Reading replies

pub fn expect_refusal(reply: Reply, status: Int, code: Str) {
  expect reply.status() == status and reply.text_at("code") == code
}

// What may limit a request. The trunk is always pipe 1, and north is pipe 2.
pub const by_trunk: Str = `{"reason":"capacity","pipe_id":1,"pipe_name":"trunk"}`
pub const by_north: Str = `{"reason":"capacity","pipe_id":2,"pipe_name":"north"}`
pub const by_hours: Str = `{"reason":"hours","pipe_id":null,"pipe_name":null}`

// The status, the scheduled and unmet liters, and the limit.
pub fn summary(report: Reply) -> Text {
  liters = "{report.int_at("scheduled_liters")}+{report.int_at("unmet_liters")}"
  "{report.text_at("status")} {liters} {report.json_at("limited_by")}"
}

// The summary of a request, and then when each of its turns fills and waters.
pub fn watering(asked: Reply) -> List<Text> {
  report = technician().get(request_path(asked))
  [summary(report)] + List.filled_by(report.int_at("turns.size"), at => {
    times = ["fills_at", "starts_at", "ends_at"].map(name => report.text_at("turns.{at}.{name}"))
    "fills {times[0][11..16]}, waters {times[1][11..16]}-{times[2][11..16]}"
  })
}

// The request's `watering`, once it's been lowered.
pub fn Plot.lowered(self, asked: Reply, liters: Int) -> List<Text> {
  reply = @lower(asked, liters)
  expect reply.status() == 200 and reply.int_at("liters") == liters
  expect reply.body == @report(asked).body
  watering(asked)
}

// Each valve's name and clock times.
pub fn openings(schedule: Reply, kind: Str) -> List<Text> {
  List.filled_by(schedule.int_at("valves.{kind}.size"), at => {
    valve = "valves.{kind}.{at}"
    (opens, closes) = (schedule.text_at("{valve}.opens_at"), schedule.text_at("{valve}.closes_at"))
    "{schedule.text_at("{valve}.name")} {opens[11..16]}-{closes[11..16]}"
  })
}
