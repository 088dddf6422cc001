"""Starts the built server for a script, and calls it. PROGRAM and PORT come from `stet test`."""
import contextlib, http.client, json, os, subprocess, threading, time

ADMIN = "a-technician's-token-for-this-script"
LOG = "server.log"
local = threading.local()  # Each thread keeps a connection of its own.


def send(route, body=None, token=ADMIN, statuses=(200, 201)):
    """Calls a route such as "GET /pipes", expects one of the statuses, and returns the reply's bytes."""
    if not hasattr(local, "connection"):
        # The server gives up on a call after 60 seconds.
        local.connection = http.client.HTTPConnection("127.0.0.1", int(os.environ["PORT"]), timeout=90)
    headers = {"content-type": "application/json"}
    if token:
        headers["authorization"] = f"Bearer {token}"
    local.connection.request(*route.split(), body and json.dumps(body), headers)
    reply = local.connection.getresponse()
    text = reply.read()
    assert reply.status in statuses, (route, body, reply.status, text[:300])
    return text


def call(route, body=None, token=ADMIN, statuses=(200, 201)):
    """The same, but it returns the reply's JSON, if there is any."""
    return json.loads(send(route, body, token, statuses) or "null")


def add_grower(name):
    id = call("POST /accounts", {"name": name, "role": "grower"})["id"]
    return {"id": id, "token": call(f"POST /accounts/{id}/token")["token"]}


def wait_until_ready():
    for _ in range(600):
        try:
            return send("GET /pipes")
        except OSError:
            local.connection.close()
            time.sleep(0.1)
    raise SystemExit("the server didn't start")


@contextlib.contextmanager
def running_server():
    """If the script fails, this prints the end of the server's log."""
    with open(LOG, "w") as log:
        server = subprocess.Popen([os.environ["PROGRAM"]], env={**os.environ, "ADMIN_TOKEN": ADMIN}, stdout=log, stderr=log)
    try:
        wait_until_ready()
        yield
    except BaseException:
        print("".join(open(LOG).readlines()[-20:]))
        raise
    finally:
        server.terminate()
        server.wait()
