#!/usr/bin/env python3
"""Has the built server plan the day of largest_day.py wholly from standing orders, each with the
most skipped days. Its argument is how many of the day's hours each plot has two orders for, and
slow/largest_day.sh gives it all 24, which is the most orders."""
import datetime, random, sys, time
from concurrent.futures import ThreadPoolExecutor
from largest_farm import DAY, add_pipes, add_plots, check_requests, check_valves, first_hours, plan_while_asking, timed
from server import call, running_server

HOURS = int(sys.argv[1]) if sys.argv[1:] else 6
SKIPPED = [str(DAY + datetime.timedelta(days)) for days in range(1, 367)]


def order(plot, hour, weekdays):
    draw = random.Random(plot["id"] * 24 + hour)
    return call("POST /orders", {
        "plot_id": plot["id"],
        "first_day": str(DAY),
        "last_day": str(DAY + datetime.timedelta(363)),
        "weekdays": weekdays,
        "skip_days": SKIPPED,
        "from_hour": hour,
        "until_hour": hour + 1,
        "liters": draw.randint(1, plot["flow_lpm"] * 30),
        "urgency": draw.choice(["low", "normal", "high"]),
    }, plot["token"])["id"]


def run(pool):
    pipes = add_pipes()
    plots = add_plots(pipes)

    def order_all(weekdays):
        wanted = [(plot, hour, weekdays) for hour in first_hours(DAY, HOURS) for plot in plots.values()]
        return list(pool.map(lambda each: order(*each), wanted))

    due = timed("orders for the day", lambda: order_all([DAY.isoweekday()]))
    timed("orders for other days", lambda: order_all([DAY.isoweekday() % 7 + 1]))

    for what, hour in [("plan", 6), ("plan again", 7)]:
        began = time.monotonic()
        schedule = timed(what, lambda: plan_while_asking(pool, plots, hour))
        took = time.monotonic() - began
        ranks = [(["high", "normal", "low"].index(each["urgency"]), each["order_id"]) for each in schedule["requests"]]
        assert ranks == sorted(ranks) and sorted(id for _, id in ranks) == sorted(due)
        check_requests(schedule, plots)
        check_valves(schedule, pipes, plots)

    # The gate runs its scripts side by side, so times only compare when this is run by hand.
    if HOURS == 24:
        began = time.monotonic()
        timed("plan again, with no other calls", lambda: call(f"POST /schedules/{DAY}"))
        assert took < 2 * (time.monotonic() - began)

    timed("list", lambda: call("GET /orders?limit=100"))


with running_server(), ThreadPoolExecutor(4) as pool:
    run(pool)
