"""Records the most pipes and plots that the server allows, and checks a schedule for them against
the spec's three rules. largest_day.py and largest_orders.py both use it."""
import collections, datetime, random, threading, time, zoneinfo
from server import add_grower, call

PIPES, DEPTH, PLOTS, GROWERS = 2000, 64, 1000, 50
# Two days off, so that no part of it is over when this runs near midnight.
DAY = datetime.date.today() + datetime.timedelta(days=2)
SPAIN = zoneinfo.ZoneInfo("Europe/Madrid")
rng = random.Random(1)


def add_pipes():
    """A main line that's as deep as is allowed, with every other pipe branching from its far end."""
    pipes, main = {}, [None]
    for n in range(PIPES):
        is_main = n < DEPTH - 1
        pipe = call("POST /pipes", {
            "name": f"pipe {n}",
            "parent_id": main[-1] if is_main else rng.choice(main[-3:]),
            "limit_lpm": rng.randint(9000, 12000) if is_main else rng.randint(50, 200),
            "fill_minutes": rng.randint(0, 3),
        })
        pipes[pipe["id"]] = pipe
        if is_main:
            main.append(pipe["id"])
    extra = {"name": "extra", "parent_id": main[1], "limit_lpm": 1, "fill_minutes": 0}
    assert call("POST /pipes", extra, statuses=[409])["code"] == "too_many_pipes"
    return pipes


def add_plots(pipes):
    tokens, plots, branches = {}, {}, list(pipes)[DEPTH:]
    for n in range(GROWERS):
        grower = add_grower(f"grower {n}")
        tokens[grower["id"]] = grower["token"]
    for n in range(PLOTS + 1):
        plot = call("POST /plots", {
            "name": f"plot {n}",
            "grower_id": rng.choice(list(tokens)),
            "pipe_id": rng.choice(branches),
            "flow_lpm": rng.randint(20, 60),
        }, statuses=[201 if n < PLOTS else 409])
        if n < PLOTS:
            plots[plot["id"]] = {**plot, "token": tokens[plot["grower_id"]]}
    return plots


def minute(text):
    return int(datetime.datetime.fromisoformat(text).timestamp()) // 60


def hour_begins(day, hour):
    midnight = datetime.datetime.combine(day, datetime.time(), SPAIN)
    return int((midnight + datetime.timedelta(hours=hour)).timestamp()) // 60


def first_hours(day, count):
    """Leaves out an hour that the clocks skip."""
    return [hour for hour in range(count) if hour_begins(day, hour) < hour_begins(day, hour + 1)]


def ask(plot, day, hour):
    draw = random.Random(plot["id"] * 24 + hour)
    call("POST /requests", {
        "plot_id": plot["id"],
        "day": str(day),
        "from_hour": hour,
        "until_hour": hour + 1,
        "liters": draw.randint(1, plot["flow_lpm"] * 30),
        "urgency": draw.choice(["low", "normal", "high"]),
    }, plot["token"])


def keep_asking(plots, hour, is_planned):
    """A plan has to get through even if the requests for later days never stop."""
    for days in range(10, 300):
        for plot in plots.values():
            if is_planned.wait(0.05):
                return
            ask(plot, DAY + datetime.timedelta(days=days), hour)


def plan_while_asking(pool, plots, hour):
    is_planned = threading.Event()
    asking = pool.submit(keep_asking, plots, hour, is_planned)
    try:
        sent = time.time()
        schedule = call(f"POST /schedules/{DAY}")
        took = time.time() - sent
    finally:
        is_planned.set()
        asking.result()

    # `planned_at` is when the try that was saved began.
    lost = datetime.datetime.fromisoformat(schedule["planned_at"]).timestamp() - sent
    assert lost < max(took / 4, 1), f"the plan started again, after {lost:.0f} of its {took:.0f} s"
    return schedule


def check_valves(schedule, pipes, plots):
    opening, closing = collections.defaultdict(list), collections.defaultdict(list)
    for valve in schedule["valves"]["pipes"]:
        opening[minute(valve["opens_at"])].append(valve["pipe_id"])
        closing[minute(valve["closes_at"])].append(valve["pipe_id"])

    # A plot draws its flow while its pipes fill too.
    drawing, watering = collections.defaultdict(list), collections.defaultdict(list)
    for request in schedule["requests"]:
        for turn in request["turns"]:
            for now in range(minute(turn["fills_at"]), minute(turn["ends_at"])):
                drawing[now].append(plots[request["plot_id"]])
    for valve in schedule["valves"]["plots"]:
        for now in range(minute(valve["opens_at"]), minute(valve["closes_at"])):
            watering[now].append(valve["plot_id"])

    is_open, filled = set(), dict.fromkeys(pipes, 0)
    for now in range(hour_begins(DAY, 0), hour_begins(DAY, 24)):
        is_open = (is_open - set(closing[now])) | set(opening[now])
        full = {None}
        for id, pipe in pipes.items():
            is_fed = id in is_open and pipe["parent_id"] in full
            if is_fed and filled[id] >= pipe["fill_minutes"]:
                full.add(id)
            filled[id] = filled[id] + 1 if is_fed else 0
        assert all(plots[id]["pipe_id"] in full for id in watering[now]), now
        assert len(set(watering[now])) == len(watering[now]), now

        flow = collections.Counter()
        for plot in drawing[now]:
            flow[plot["pipe_id"]] += plot["flow_lpm"]
        for id, pipe in reversed(pipes.items()):
            assert flow[id] <= pipe["limit_lpm"], (id, now)
            flow[pipe["parent_id"]] += flow[id]


def check_requests(schedule, plots):
    valves = collections.defaultdict(list)
    for valve in schedule["valves"]["plots"]:
        valves[valve["request_id"]].append(valve)
    for request in schedule["requests"]:
        own, flow = valves[request["id"]], plots[request["plot_id"]]["flow_lpm"]
        assert sum(valve["liters"] for valve in own) == request["scheduled_liters"]
        assert request["scheduled_liters"] + request["unmet_liters"] == request["liters"]
        assert request["unmet_liters"] == 0 or request["limited_by"]["pipe_name"]
        for valve in own:
            opens, closes = minute(valve["opens_at"]), minute(valve["closes_at"])
            assert hour_begins(DAY, request["from_hour"]) <= opens
            assert closes <= hour_begins(DAY, request["until_hour"])
            assert (closes - opens - 1) * flow < valve["liters"] <= (closes - opens) * flow


def timed(what, action):
    began = time.monotonic()
    result = action()
    print(f"{what}: {time.monotonic() - began:.1f} s", flush=True)
    return result
