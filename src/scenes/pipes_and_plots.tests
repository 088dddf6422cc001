// Recording pipes and plots. replanning.tests has what a change to one does to a plan.
import keys
import tasks
import server/scenarios
import ./calls { add_grower, expect_refusal, post_pipe, post_plot, technician, with_server }

with scenarios
with Keys, keys.KeyChecks = calls.secrets()

test "a technician records one tree of pipes, which growers can only read" {
  with_server(() => {
    trunk = post_pipe("trunk", none).int_at("id")
    north = post_pipe("north", trunk, 60).int_at("id")
    expect_refusal(post_pipe("second pump", none), 409, "needs_parent")
    expect_refusal(post_pipe("north", trunk), 409, "name_taken")
    expect_refusal(post_pipe("loose", 99), 422, "unknown_pipe")
    expect post_pipe("blocked", trunk, limit_lpm: 0).status() == 400
    expect post_pipe("early", trunk, fill_minutes: -1).status() == 400

    ana = add_grower("ana").client
    expect ana.get("/pipes").json_at("items.1")
      == `{"id":2,"name":"north","parent_id":1,"limit_lpm":60,"fill_minutes":5}`
    expect ana.delete("/pipes/{north}").status() == 403

    expect technician().delete("/pipes/{trunk}").status() == 409
    expect technician().delete("/pipes/{north}").status() == 204
    expect ana.get("/pipes").int_at("items.size") == 1
  })
}

test "two technicians can't each record a pump at once" {
  with_server(() => {
    statuses = tasks.map_index(2, i => post_pipe("pump {i}", none).status())
    expect statuses.sorted() == [201, 409]
  })
}

test "a plot belongs to a grower and hangs from a pipe" {
  with_server(() => {
    (ana, bea, trunk) =
      (add_grower("ana"), add_grower("bea"), post_pipe("trunk", none).int_at("id"))
    plot = post_plot("tunnel", ana.id, trunk).int_at("id")
    expect_refusal(post_plot("tunnel", ana.id, trunk), 409, "name_taken")
    expect_refusal(post_plot("field", ana.id, 99), 422, "unknown_pipe")
    expect_refusal(post_plot("field", 1, trunk), 422, "unknown_grower")
    expect post_plot("field", ana.id, trunk, flow_lpm: 0).status() == 400

    expect ana.client.get("/plots").text_at("items.0.name") == "tunnel"
    expect bea.client.get("/plots").int_at("items.size") == 0
    expect technician().get("/plots").int_at("items.size") == 1

    expect technician().delete("/pipes/{trunk}").status() == 409
    expect ana.client.delete("/plots/{plot}").status() == 403
    expect technician().delete("/plots/{plot}").status() == 204
  })
}
