// Asking for water.
import keys
import tasks
import server/scenarios
import ./calls { Plot, expect_refusal, request_path, today, tomorrow, with_server }
import ./farms { two_plots }

with scenarios
with Keys, keys.KeyChecks = calls.secrets()

test "a grower asks for water for their own plot, which no other grower sees" {
  with_server(() => {
    (ana, bea) = two_plots()
    path = request_path(ana.ask(1_000, 6, 8))
    expect ana.client.get(path).int_at("liters") == 1_000
    expect ana.client.get("/requests?day={tomorrow}").int_at("items.size") == 1
    expect ana.client.get("/requests?day={today}").int_at("items.size") == 0

    expect Plot { client: bea.client, id: ana.id }.ask(1_000, 8, 9).status() == 404
    expect bea.client.get(path).status() == 404
  })
}

test "a request that could never be met is refused" {
  with_server(() => {
    (ana, _) = two_plots()
    expect ana.ask(0, 6, 7).status() == 400 and ana.ask(60, 7, 7).status() == 400
    expect ana.ask(60, 6, 25).status() == 400 and ana.ask(60, 6, 7, "0000-01-01").status() == 400
    expect_refusal(ana.ask(3_601, 6, 7), 422, "too_many_liters")
    expect_refusal(ana.ask(1, 2, 3, "2027-03-28"), 422, "too_many_liters")  // The clocks skip it.
    expect_refusal(ana.ask(60, 6, 10, today), 422, "hours_over")
    expect_refusal(ana.ask(3_600, 6, 11, today), 422, "too_many_liters")  // Under an hour is left.
    expect_refusal(ana.ask(60, 6, 7, "2028-03-02"), 422, "too_far_ahead")
    expect ana.ask(3_600, 6, 7).status() == 201 and ana.ask(60, 6, 11, today).status() == 201
  })
}

test "a plot's requests can't overlap, even if they're sent at once" {
  with_server(() => {
    (ana, bea) = two_plots()
    replies = tasks.map_index(3, i => ana.ask(60, 5 + i, 8))
    expect replies.map(reply => reply.status()).sorted() == [201, 409, 409]
    expect replies.all(reply => reply.status() == 201 or reply.text_at("code") == "overlap")
    expect ana.ask(60, 8, 9).status() == 201 and bea.ask(60, 6, 8).status() == 201
  })
}

test "a grower is told that a request overlaps another, and it isn't saved" {
  with_server(() => {
    (ana, _) = two_plots()
    expect ana.ask(1_000, 6, 8).status() == 201
    for reply in [ana.ask(2_000, 7, 9), ana.ask(2_000, 6, 8)] {
      expect reply.text_at("error") == "the plot has a request in those hours"
      expect_refusal(reply, 409, "overlap")
    }

    expect ana.client.get("/requests").int_at("items.size") == 1
    expect ana.ask(2_000, 8, 9).status() == 201
  })
}

test "a retry doesn't ask twice, even if a reply is lost" {
  with_server(() => {
    (plot, _) = two_plots()
    ana = Plot { ..plot, client: plot.client.with_header("idempotency-key", "k") }
    _ = simulate(only: [:lost_reply], () => ana.ask(60, 6, 7))
    expect ana.ask(60, 6, 7).status() == 201
    expect ana.client.get("/requests").int_at("items.size") == 1
  })
}
