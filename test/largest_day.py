#!/usr/bin/env python3
"""Fills the built server to its limits, has a day planned twice while growers go on asking, has
some of them ask for less, and runs water through the published valve times to check them. Its
argument is how many of the day's hours each plot asks for, and slow/largest_day.sh gives it all 24."""
import collections, datetime, sys
from concurrent.futures import ThreadPoolExecutor
from largest_farm import DAY, add_pipes, add_plots, ask, check_requests, check_valves, first_hours, plan_while_asking, rng, timed
from server import LOG, call, running_server

HOURS = int(sys.argv[1]) if sys.argv[1:] else 6


def check_overlaps(plot, day):
    def send(from_hour, until_hour, liters, status):
        body = {"plot_id": plot["id"], "day": str(day), "from_hour": from_hour, "until_hour": until_hour, "liters": liters}
        return call("POST /requests", body, plot["token"], [status])

    send(6, 8, 500, 201)
    for hours in [(7, 9), (6, 8)]:
        assert send(*hours, 1000, 409) == {"error": "the plot has a request in those hours", "code": "overlap"}
    send(8, 9, 1000, 201)


def check_better(schedule, last):
    had = {request["id"]: request["scheduled_liters"] for request in last["requests"]}
    gains = [request["scheduled_liters"] - had.get(request["id"], 0) for request in schedule["requests"]]
    assert next(gain for gain in gains if gain) > 0


def lower_at_once(pool, schedule, pipes, plots):
    """The pipes are so busy that a few are refused. src/season.tests checks which should be."""
    def lower(request):
        return call(f"PATCH /requests/{request['id']}", {"liters": 1}, plots[request["plot_id"]]["token"], [200, 409])

    def watering(request):
        return {**request, "turns": [{**turn, "fills_at": None} for turn in request["turns"]]}

    chosen = rng.sample([request for request in schedule["requests"] if request["scheduled_liters"] > 1], 4)
    expected = {request["id"]: request for request in schedule["requests"]}
    replies = timed("ask for less", lambda: list(pool.map(lower, chosen)))
    lowered = [reply for reply in replies if reply.get("code") != "needed_for_filling"]
    assert lowered
    for reply in lowered:
        assert (reply["liters"], reply["scheduled_liters"], reply["status"]) == (1, 1, "met"), reply
        expected[reply["id"]] = reply

    after = call(f"GET /schedules/{DAY}")
    assert list(map(watering, after["requests"])) == list(map(watering, expected.values()))
    check_requests(after, plots)
    check_valves(after, pipes, plots)


def run(pool):
    pipes = timed("pipes", add_pipes)
    plots = timed("plots", lambda: add_plots(pipes))
    check_overlaps(plots[min(plots)], DAY + datetime.timedelta(days=7))
    wanted = [(plot, DAY, hour) for hour in first_hours(DAY, HOURS) for plot in plots.values()]
    early, late = [each for n, each in enumerate(wanted) if n % 50], wanted[::50]
    timed("requests", lambda: list(pool.map(lambda each: ask(*each), early)))
    assert "being rolled back" not in open(LOG).read(), "growers' requests conflict with each other"

    next_day = DAY + datetime.timedelta(days=1)
    meanwhile = [pool.submit(ask, plot, next_day, 6) for plot in plots.values()]
    schedule = timed("plan", lambda: plan_while_asking(pool, plots, 6))
    for asked in meanwhile:
        asked.result()
    assert len(schedule["requests"]) == len(early)
    statuses = collections.Counter(request["status"] for request in schedule["requests"])
    print(dict(statuses))
    assert set(statuses) == {"met", "partial", "unmet"}
    check_requests(schedule, plots)
    check_valves(schedule, pipes, plots)

    list(pool.map(lambda each: ask(*each), late))
    again = timed("plan again", lambda: plan_while_asking(pool, plots, 7))
    assert len(again["requests"]) == len(wanted)
    check_better(again, schedule)
    check_requests(again, plots)
    check_valves(again, pipes, plots)
    lower_at_once(pool, again, pipes, plots)

    timed("plan the next day", lambda: call(f"POST /schedules/{next_day}"))
    trunk = min(pipes)
    pipes[trunk] = timed("lower a limit", lambda: call(f"PATCH /pipes/{trunk}", {"limit_lpm": 7000}))
    schedule = timed("read", lambda: call(f"GET /schedules/{DAY}"))
    check_requests(schedule, plots)
    check_valves(schedule, pipes, plots)


with running_server(), ThreadPoolExecutor(4) as pool:
    run(pool)
