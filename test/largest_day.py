#!/usr/bin/env python3
"""Fills the built server to its limits, has a day planned twice while growers go on asking, has
some of them ask for less, and runs water through the published valve times to check them. Its
argument is how many of the day's hours each plot asks for, and slow/largest_day.sh gives it all 24."""
import collections, datetime, http.client, json, os, random, subprocess, sys, threading, time, zoneinfo
from concurrent.futures import ThreadPoolExecutor

PIPES, DEPTH, PLOTS, GROWERS = 2000, 64, 1000, 50
HOURS = int(sys.argv[1]) if sys.argv[1:] else 6
ADMIN = "a technician's token for this script".replace(" ", "-")
# Two days off, so that no part of it is over when this runs near midnight.
DAY = datetime.date.today() + datetime.timedelta(days=2)
SPAIN = zoneinfo.ZoneInfo("Europe/Madrid")
local = threading.local()
rng = random.Random(1)


def call(method, path, body=None, token=ADMIN, status=(200, 201)):
    if not hasattr(local, "connection"):
        local.connection = http.client.HTTPConnection("127.0.0.1", int(os.environ["PORT"]))
    headers = {"authorization": f"Bearer {token}", "content-type": "application/json"}
    local.connection.request(method, path, body and json.dumps(body), headers)
    reply = local.connection.getresponse()
    text = reply.read()
    assert reply.status in status, (method, path, reply.status, text[:300])
    return json.loads(text)


def wait_for_server():
    for _ in range(300):
        try:
            return call("GET", "/pipes")
        except OSError:
            del local.connection
            time.sleep(0.1)
    raise SystemExit("the server didn't start")


def add_pipes():
    """A main line that's as deep as is allowed, with every other pipe branching from its far end."""
    pipes, main = {}, [None]
    for n in range(PIPES):
        is_main = n < DEPTH - 1
        pipe = call("POST", "/pipes", {
            "name": f"pipe {n}",
            "parent_id": main[-1] if is_main else rng.choice(main[-3:]),
            "limit_lpm": rng.randint(9000, 12000) if is_main else rng.randint(50, 200),
            "fill_minutes": rng.randint(0, 3),
        })
        pipes[pipe["id"]] = pipe
        if is_main:
            main.append(pipe["id"])
    extra = {"name": "extra", "parent_id": main[1], "limit_lpm": 1, "fill_minutes": 0}
    assert call("POST", "/pipes", extra, status=[409])["code"] == "too_many_pipes"
    return pipes


def add_plots(pipes):
    tokens, plots, branches = {}, {}, list(pipes)[DEPTH:]
    for n in range(GROWERS):
        grower = call("POST", "/accounts", {"name": f"grower {n}", "role": "grower"})["id"]
        tokens[grower] = call("POST", f"/accounts/{grower}/token")["token"]
    for n in range(PLOTS + 1):
        plot = call("POST", "/plots", {
            "name": f"plot {n}",
            "grower_id": rng.choice(list(tokens)),
            "pipe_id": rng.choice(branches),
            "flow_lpm": rng.randint(20, 60),
        }, status=[201 if n < PLOTS else 409])
        if n < PLOTS:
            plots[plot["id"]] = {**plot, "token": tokens[plot["grower_id"]]}
    return plots


def minute(text):
    return int(datetime.datetime.fromisoformat(text).timestamp()) // 60


def hour_begins(day, hour):
    midnight = datetime.datetime.combine(day, datetime.time(), SPAIN)
    return int((midnight + datetime.timedelta(hours=hour)).timestamp()) // 60


def ask(plot, day, hour):
    draw = random.Random(plot["id"] * 24 + hour)
    call("POST", "/requests", {
        "plot_id": plot["id"],
        "day": str(day),
        "from_hour": hour,
        "until_hour": hour + 1,
        "liters": draw.randint(1, plot["flow_lpm"] * 30),
        "urgency": draw.choice(["low", "normal", "high"]),
    }, plot["token"])


def keep_asking(plots, hour, is_planned):
    """A plan has to get through even if the requests for later days never stop."""
    for days in range(10, 300):
        for plot in plots.values():
            if is_planned.wait(0.05):
                return
            ask(plot, DAY + datetime.timedelta(days=days), hour)


def plan_while_asking(pool, plots, hour):
    is_planned = threading.Event()
    asking = pool.submit(keep_asking, plots, hour, is_planned)
    try:
        sent = time.time()
        schedule = call("POST", f"/schedules/{DAY}")
        took = time.time() - sent
    finally:
        is_planned.set()
        asking.result()

    # `planned_at` is when the try that was saved began.
    lost = datetime.datetime.fromisoformat(schedule["planned_at"]).timestamp() - sent
    assert lost < max(took / 4, 1), f"the plan started again, after {lost:.0f} of its {took:.0f} s"
    return schedule


def check_overlaps(plot, day):
    def send(from_hour, until_hour, liters, status):
        body = {"plot_id": plot["id"], "day": str(day), "from_hour": from_hour, "until_hour": until_hour, "liters": liters}
        return call("POST", "/requests", body, plot["token"], [status])

    send(6, 8, 500, 201)
    for hours in [(7, 9), (6, 8)]:
        assert send(*hours, 1000, 409) == {"error": "the plot has a request in those hours", "code": "overlap"}
    send(8, 9, 1000, 201)


def hours_of(day):
    return [hour for hour in range(HOURS) if hour_begins(day, hour) < hour_begins(day, hour + 1)]


def check_valves(schedule, pipes, plots):
    opening, closing = collections.defaultdict(list), collections.defaultdict(list)
    for valve in schedule["valves"]["pipes"]:
        opening[minute(valve["opens_at"])].append(valve["pipe_id"])
        closing[minute(valve["closes_at"])].append(valve["pipe_id"])

    # A plot draws its flow while its pipes fill too.
    drawing, watering = collections.defaultdict(list), collections.defaultdict(list)
    for request in schedule["requests"]:
        for turn in request["turns"]:
            for now in range(minute(turn["fills_at"]), minute(turn["ends_at"])):
                drawing[now].append(plots[request["plot_id"]])
    for valve in schedule["valves"]["plots"]:
        for now in range(minute(valve["opens_at"]), minute(valve["closes_at"])):
            watering[now].append(valve["plot_id"])

    is_open, filled = set(), dict.fromkeys(pipes, 0)
    for now in range(hour_begins(DAY, 0), hour_begins(DAY, 24)):
        is_open = (is_open - set(closing[now])) | set(opening[now])
        full = {None}
        for id, pipe in pipes.items():
            is_fed = id in is_open and pipe["parent_id"] in full
            if is_fed and filled[id] >= pipe["fill_minutes"]:
                full.add(id)
            filled[id] = filled[id] + 1 if is_fed else 0
        assert all(plots[id]["pipe_id"] in full for id in watering[now]), now
        assert len(set(watering[now])) == len(watering[now]), now

        flow = collections.Counter()
        for plot in drawing[now]:
            flow[plot["pipe_id"]] += plot["flow_lpm"]
        for id, pipe in reversed(pipes.items()):
            assert flow[id] <= pipe["limit_lpm"], (id, now)
            flow[pipe["parent_id"]] += flow[id]


def check_requests(schedule, plots):
    valves = collections.defaultdict(list)
    for valve in schedule["valves"]["plots"]:
        valves[valve["request_id"]].append(valve)
    for request in schedule["requests"]:
        own, flow = valves[request["id"]], plots[request["plot_id"]]["flow_lpm"]
        assert sum(valve["liters"] for valve in own) == request["scheduled_liters"]
        assert request["scheduled_liters"] + request["unmet_liters"] == request["liters"]
        assert request["unmet_liters"] == 0 or request["limited_by"]["pipe_name"]
        for valve in own:
            opens, closes = minute(valve["opens_at"]), minute(valve["closes_at"])
            assert hour_begins(DAY, request["from_hour"]) <= opens
            assert closes <= hour_begins(DAY, request["until_hour"])
            assert (closes - opens - 1) * flow < valve["liters"] <= (closes - opens) * flow


def check_better(schedule, last):
    had = {request["id"]: request["scheduled_liters"] for request in last["requests"]}
    gains = [request["scheduled_liters"] - had.get(request["id"], 0) for request in schedule["requests"]]
    assert next(gain for gain in gains if gain) > 0


def lower_at_once(pool, schedule, pipes, plots):
    """The pipes are so busy that a few are refused. src/season.tests checks which should be."""
    def lower(request):
        return call("PATCH", f"/requests/{request['id']}", {"liters": 1}, plots[request["plot_id"]]["token"], [200, 409])

    def watering(request):
        return {**request, "turns": [{**turn, "fills_at": None} for turn in request["turns"]]}

    chosen = rng.sample([request for request in schedule["requests"] if request["scheduled_liters"] > 1], 4)
    expected = {request["id"]: request for request in schedule["requests"]}
    replies = timed("ask for less", lambda: list(pool.map(lower, chosen)))
    lowered = [reply for reply in replies if reply.get("code") != "needed_for_filling"]
    assert lowered
    for reply in lowered:
        assert (reply["liters"], reply["scheduled_liters"], reply["status"]) == (1, 1, "met"), reply
        expected[reply["id"]] = reply

    after = call("GET", f"/schedules/{DAY}")
    assert list(map(watering, after["requests"])) == list(map(watering, expected.values()))
    check_requests(after, plots)
    check_valves(after, pipes, plots)


def timed(what, action):
    began = time.monotonic()
    result = action()
    print(f"{what}: {time.monotonic() - began:.1f} s", flush=True)
    return result


def run(pool):
    wait_for_server()
    pipes = timed("pipes", add_pipes)
    plots = timed("plots", lambda: add_plots(pipes))
    check_overlaps(plots[min(plots)], DAY + datetime.timedelta(days=7))
    wanted = [(plot, DAY, hour) for hour in hours_of(DAY) for plot in plots.values()]
    early, late = [each for n, each in enumerate(wanted) if n % 50], wanted[::50]
    timed("requests", lambda: list(pool.map(lambda each: ask(*each), early)))
    assert "being rolled back" not in open("server.log").read(), "growers' requests conflict with each other"

    next_day = DAY + datetime.timedelta(days=1)
    meanwhile = [pool.submit(ask, plot, next_day, 6) for plot in plots.values()]
    schedule = timed("plan", lambda: plan_while_asking(pool, plots, 6))
    for asked in meanwhile:
        asked.result()
    assert len(schedule["requests"]) == len(early)
    statuses = collections.Counter(request["status"] for request in schedule["requests"])
    print(dict(statuses))
    assert set(statuses) == {"met", "partial", "unmet"}
    check_requests(schedule, plots)
    check_valves(schedule, pipes, plots)

    list(pool.map(lambda each: ask(*each), late))
    again = timed("plan again", lambda: plan_while_asking(pool, plots, 7))
    assert len(again["requests"]) == len(wanted)
    check_better(again, schedule)
    check_requests(again, plots)
    check_valves(again, pipes, plots)
    lower_at_once(pool, again, pipes, plots)

    timed("plan the next day", lambda: call("POST", f"/schedules/{next_day}"))
    trunk = min(pipes)
    pipes[trunk] = timed("lower a limit", lambda: call("PATCH", f"/pipes/{trunk}", {"limit_lpm": 7000}))
    schedule = timed("read", lambda: call("GET", f"/schedules/{DAY}"))
    check_requests(schedule, plots)
    check_valves(schedule, pipes, plots)


def with_server(run):
    with open("server.log", "w") as log:
        server = subprocess.Popen([os.environ["PROGRAM"]], env={**os.environ, "ADMIN_TOKEN": ADMIN}, stdout=log, stderr=log)
    try:
        with ThreadPoolExecutor(4) as pool:
            run(pool)
    except BaseException:
        print("".join(open("server.log").readlines()[-20:]))
        raise
    finally:
        server.terminate()
        server.wait()


if __name__ == "__main__":
    with_server(run)
