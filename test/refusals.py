#!/usr/bin/env python3
"""Checks the status, code and words of the built server's refusals, that none of them changes
anything, and that the nearest valid call is accepted. largest_day.py has the limits on size, and
`already_watered` is left to src/scenes/, which can move the clock."""
import datetime, zoneinfo
from server import ADMIN, add_grower, call, running_server

SPAIN = zoneinfo.ZoneInfo("Europe/Madrid")

SIGNED_OUT = 401, None, "sign in to do this"
FORBIDDEN = 403, None, "this isn't allowed"
NOT_FOUND = 404, None, "it wasn't found"
IN_USE = 409, None, "a link to another record doesn't allow this change"
UNKNOWN_PIPE = 422, "unknown_pipe", "there's no such pipe"


def day(days_ahead):
    return str(datetime.datetime.now(SPAIN).date() + datetime.timedelta(days=days_ahead))


def accepted(route, body=None, token=ADMIN):
    return call(route, body, token, (200, 201, 204))


def refused(route, body, status, code, words, token=ADMIN):
    def everything():
        return [accepted(f"GET /{rows}") for rows in ["accounts", "pipes", "plots", "requests", "orders"]]

    before = everything()
    reply = call(route, body, token, [status])
    assert (reply.get("code"), reply.get("error")) == (code, words), (route, body, reply)
    assert everything() == before, (route, body)


def pipe(name, parent_id, **changes):
    return {"name": name, "parent_id": parent_id, "limit_lpm": 100, "fill_minutes": 0, **changes}


def plot(name, grower_id, pipe_id, **changes):
    return {"name": name, "grower_id": grower_id, "pipe_id": pipe_id, "flow_lpm": 60, **changes}


def check_accounts():
    refused("POST /accounts", {"name": "ana", "role": "grower"}, 409, "name_taken", "another account has that name")
    refused("POST /accounts", {"name": " ", "role": "grower"}, 400, None, "name: must be 1 to 100 characters")
    for method in ["POST", "DELETE"]:
        refused(f"{method} /accounts/999/token", None, *NOT_FOUND)
        refused(f"{method} /accounts/1/token", None, 409, "admin_token", "this account only signs in by ADMIN_TOKEN")


def check_pipes(trunk, north):
    taken = 409, "name_taken", "another pipe has that name"
    refused("POST /pipes", pipe("north", trunk), *taken)
    refused(f"PATCH /pipes/{trunk}", {"name": "north", "limit_lpm": 1}, *taken)
    refused("POST /pipes", pipe("pump", None), 409, "needs_parent", "only one pipe leaves the pump, so give a parent_id")
    refused("POST /pipes", pipe("loose", 999), *UNKNOWN_PIPE)
    refused("POST /pipes", pipe("blocked", trunk, limit_lpm=0), 400, None, "limit_lpm: must be 1 to 1000000")
    refused(f"PATCH /pipes/{north}", {"fill_minutes": 1441}, 400, None, "fill_minutes: must be 0 to 1440")
    refused(f"PATCH /pipes/{north}", {"parent_id": north}, 400, "unknown_name", "parent_id: isn't a known field")
    refused("PATCH /pipes/999", {"limit_lpm": 1}, *NOT_FOUND)
    refused("DELETE /pipes/999", None, *NOT_FOUND)
    refused(f"DELETE /pipes/{trunk}", None, *IN_USE)
    refused(f"DELETE /pipes/{north}", None, *IN_USE)

    end = trunk
    for depth in range(2, 65):
        end = accepted("POST /pipes", pipe(f"depth {depth}", end))["id"]
    refused("POST /pipes", pipe("depth 65", end), 409, "too_deep", "the branch is too deep")
    accepted(f"PATCH /pipes/{end}", {"name": "depth 64", "fill_minutes": 1440})
    accepted(f"DELETE /pipes/{end}")


def check_plots(ana, bea, north):
    spare = accepted("POST /plots", plot("spare", ana["id"], north))["id"]
    taken = 409, "name_taken", "the grower has a plot of that name"
    refused("POST /plots", plot("tunnel", ana["id"], north), *taken)
    refused(f"PATCH /plots/{spare}", {"name": "tunnel", "flow_lpm": 1}, *taken)
    for grower_id in [1, 999]:  # The first is a technician.
        refused("POST /plots", plot("field", grower_id, north), 422, "unknown_grower", "there's no such grower")
    refused("POST /plots", plot("field", ana["id"], 999), *UNKNOWN_PIPE)
    refused(f"PATCH /plots/{spare}", {"pipe_id": 999}, *UNKNOWN_PIPE)
    refused("POST /plots", plot("field", ana["id"], north, flow_lpm=0), 400, None, "flow_lpm: must be 1 to 1000000")
    refused(f"PATCH /plots/{spare}", {"grower_id": bea["id"]}, 400, "unknown_name", "grower_id: isn't a known field")
    refused("PATCH /plots/999", {"flow_lpm": 1}, *NOT_FOUND)
    refused("DELETE /plots/999", None, *NOT_FOUND)
    accepted("POST /plots", plot("tunnel", bea["id"], north))
    accepted(f"DELETE /plots/{spare}")


def check_requests(ana, bea, tunnel):
    """Its days keep a day clear of each limit, in case midnight passes while this runs."""
    usual = {"plot_id": tunnel, "day": day(2), "from_hour": 6, "until_hour": 8, "liters": 600}

    def refused_with(changes, *refusal):
        refused("POST /requests", {**usual, **changes}, *refusal, token=ana["token"])

    refused_with({"until_hour": 6}, 400, None, "until_hour: must be after from_hour")
    refused_with({"until_hour": 25}, 400, None, "until_hour: must be 0 to 24")
    refused_with({"liters": 0}, 400, None, "liters: must be at least 1")
    refused_with({"day": day(-1)}, 422, "hours_over", "those hours are over")
    refused_with({"day": day(368)}, 422, "too_far_ahead", "that day is over a year away")
    refused_with({"liters": 7201}, 422, "too_many_liters", "the plot takes at most 7200 liters in those hours")

    id = accepted("POST /requests", {**usual, "liters": 7200}, ana["token"])["id"]
    for hours in [{}, {"from_hour": 7, "until_hour": 9}]:
        refused_with(hours, 409, "overlap", "the plot has a request in those hours")
    following = accepted("POST /requests", {**usual, "from_hour": 8, "until_hour": 9}, ana["token"])["id"]
    accepted(f"DELETE /requests/{following}", token=ana["token"])
    refused(f"DELETE /plots/{tunnel}", None, *IN_USE)

    refused(f"GET /schedules/{usual['day']}", None, *NOT_FOUND)
    for days_ahead in [-1, 5]:
        refused(f"POST /schedules/{day(days_ahead)}", None, 422, "out_of_reach", "only today and the next 3 days can be planned")
    accepted(f"POST /schedules/{usual['day']}")

    # Another grower is told the same of Ana's rows as of rows that don't exist.
    for plot_id, request_id in [(tunnel, id), (999, 999)]:
        refused("POST /requests", {**usual, "plot_id": plot_id}, *NOT_FOUND, token=bea["token"])
        refused(f"GET /requests/{request_id}", None, *NOT_FOUND, token=bea["token"])
        refused(f"DELETE /requests/{request_id}", None, *NOT_FOUND, token=bea["token"])
        refused(f"PATCH /requests/{request_id}", {"liters": 600}, *NOT_FOUND, token=bea["token"])

    for body, *refusal in [
        ({"liters": 0}, 400, None, "liters: must be at least 1"),
        ({"liters": 600, "urgency": "low"}, 400, "unknown_name", "urgency: isn't a known field"),
        ({"liters": 7201}, 422, "not_lower", "it only asks for 7200 liters"),
    ]:
        refused(f"PATCH /requests/{id}", body, *refusal, token=ana["token"])
    for liters in [7200, 1]:
        accepted(f"PATCH /requests/{id}", {"liters": liters}, ana["token"])

    refused(f"DELETE /requests/{id}", None, 409, "already_planned", "it's been planned, so ask a technician", token=ana["token"])
    accepted(f"DELETE /requests/{id}")


def check_orders(ana, bea, north):
    yard = accepted("POST /plots", plot("yard", ana["id"], north))["id"]
    usual = {"plot_id": yard, "first_day": day(2), "last_day": day(2), "from_hour": 6, "until_hour": 8, "liters": 7200}
    accepted("POST /orders", {**usual, "from_hour": 8, "until_hour": 10}, ana["token"])
    id = accepted("POST /orders", usual, ana["token"])["id"]

    for changes, *refusal in [
        ({"until_hour": 6}, 400, None, "until_hour: must be after from_hour"),
        ({"last_day": day(0)}, 400, None, "last_day: can't be before first_day"),
        ({"weekdays": []}, 400, None, "weekdays: can't be empty"),
        ({"weekdays": [8]}, 400, None, "weekdays[0]: must be 1 to 7"),
        ({"skip_days": [day(n) for n in range(367)]}, 400, None, "skip_days: must have at most 366 dates"),
        ({"last_day": day(368)}, 422, "too_far_ahead", "that day is over a year away"),
        ({"liters": 7201}, 422, "too_many_liters", "the plot takes at most 7200 liters in those hours"),
        ({"until_hour": 9}, 409, "overlap", "the plot has an order in those hours"),
    ]:
        refused("POST /orders", {**usual, **changes}, *refusal, token=ana["token"])
        refused(f"PATCH /orders/{id}", changes, *refusal, token=ana["token"])

    refused("POST /orders", {**usual, "first_day": day(0)}, 422, "too_soon", "an order must begin after today", token=ana["token"])
    for field in ["plot_id", "first_day"]:
        refused(f"PATCH /orders/{id}", {field: usual[field]}, 400, "unknown_name", f"{field}: isn't a known field", token=ana["token"])
    refused(f"DELETE /plots/{yard}", None, *IN_USE)

    for plot_id, order_id in [(yard, id), (999, 999)]:
        refused("POST /orders", {**usual, "plot_id": plot_id}, *NOT_FOUND, token=bea["token"])
        for method, body in [("GET", None), ("PATCH", {"liters": 7201}), ("DELETE", None)]:
            refused(f"{method} /orders/{order_id}", body, *NOT_FOUND, token=bea["token"])

    for n in range(46):
        date = day(3 + n)
        accepted("POST /orders", {**usual, "first_day": date, "last_day": date}, ana["token"])
    refused("POST /orders", {**usual, "from_hour": 0, "until_hour": 2}, 409, "too_many_orders", "the plot has too many orders", token=ana["token"])


def check_callers(ana):
    for route in [
        "GET /accounts", "POST /accounts", "POST /accounts/1/token", "DELETE /accounts/1/token",
        f"POST /schedules/{day(2)}", f"GET /schedules/{day(2)}",
        "POST /pipes", "PATCH /pipes/1", "DELETE /pipes/1", "POST /plots", "PATCH /plots/1", "DELETE /plots/1",
    ]:
        refused(route, None, *FORBIDDEN, token=ana["token"])
        refused(route, None, *SIGNED_OUT, token=None)

    accepted("GET /plots", token=accepted(f"POST /accounts/{ana['id']}/token")["token"])
    refused("GET /plots", None, *SIGNED_OUT, token=ana["token"])


def run():
    ana, bea = add_grower("ana"), add_grower("bea")
    trunk = accepted("POST /pipes", pipe("trunk", None))["id"]
    north = accepted("POST /pipes", pipe("north", trunk))["id"]
    tunnel = accepted("POST /plots", plot("tunnel", ana["id"], north))["id"]

    check_accounts()
    check_pipes(trunk, north)
    check_plots(ana, bea, north)
    check_requests(ana, bea, tunnel)
    check_orders(ana, bea, north)
    check_callers(ana)


with running_server():
    run()
