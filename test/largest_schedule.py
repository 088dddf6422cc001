#!/usr/bin/env python3
"""Has the built server save a schedule whose valves open as often as they can, with the longest
names, and checks that it can be read back. Its argument is how many of the day's hours each plot
asks for, and slow/largest_day.sh gives it all 24."""
import datetime, sys
from server import call, running_server, send

# The trunk feeds half of the branches at once, so each of their valves opens every other minute.
BRANCHES, LENGTH, PLOTS = 30, 63, 900
HOURS = int(sys.argv[1]) if sys.argv[1:] else 5
# A day that's neither begun nor a Sunday, when the clocks may change.
DAY = next(day for days in (2, 3) if (day := datetime.date.today() + datetime.timedelta(days)).weekday() != 6)


def add(rows, name, **fields):
    return call(f"POST /{rows}", {"name": name.ljust(100, "🍓"), **fields})["id"]


def run():
    trunk = add("pipes", "trunk", limit_lpm=PLOTS, fill_minutes=0)
    ends = [trunk] * BRANCHES
    for depth in range(LENGTH):
        ends = [add("pipes", f"{n} {depth}", parent_id=end, limit_lpm=PLOTS, fill_minutes=0) for n, end in enumerate(ends)]

    grower = add("accounts", "ana", role="grower")
    token = call(f"POST /accounts/{grower}/token")["token"]
    for n in range(PLOTS):
        plot = add("plots", str(n), grower_id=grower, pipe_id=ends[n % BRANCHES], flow_lpm=1)
        for hour in range(HOURS):
            send("POST /requests", {"plot_id": plot, "day": str(DAY), "from_hour": hour, "until_hour": hour + 1, "liters": 1}, token)

    # A change saves its plan without showing it, so nothing tells the technician that it's large.
    send(f"POST /schedules/{DAY}")
    send(f"PATCH /pipes/{trunk}", {"limit_lpm": BRANCHES // 2})
    for method in ["GET", "POST"]:
        # Each turn opens its branch's valves and its plot's, and the trunk's stays open.
        assert send(f"{method} /schedules/{DAY}").count(b'"opens_at"') == PLOTS * HOURS * (LENGTH + 1) + 1


with running_server():
    run()
