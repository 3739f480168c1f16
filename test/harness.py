"""What the scripts here share: starting the built server, and calling it."""
import contextlib
import datetime
import http.client
import json
import os
import subprocess
import time

OWNER, ENGINEER = "owner-token-for-this-test", "engineer-token-for-this-test"
FIRST_MINUTE = datetime.datetime(datetime.date.today().year + 2, 1, 1)  # so that no plan has ended


def start():
    tokens = {"OWNER_TOKENS": f"olga:{OWNER}", "ENGINEER_TOKENS": f"ed:{ENGINEER}"}
    server = subprocess.Popen(
        [os.environ["PROGRAM"]], env=os.environ | tokens, stdout=subprocess.PIPE, stderr=open("log", "a")
    )
    assert server.stdout.readline(), "the server didn't start"
    return server


@contextlib.contextmanager
def serving():
    server = start()
    try:
        yield server
    finally:
        server.terminate()
        code = server.wait()
    assert code == 0, "the server didn't stop cleanly"


def call(method, path, body=None, *, status, token=ENGINEER):
    connection = http.client.HTTPConnection("127.0.0.1", int(os.environ["PORT"]), timeout=60)
    headers = {"authorization": f"Bearer {token}", "content-type": "application/json"}
    connection.request(method, path, body and json.dumps(body), headers)
    response = connection.getresponse()
    text = response.read()
    connection.close()
    assert response.status == status, (method, path, response.status, text[:300])
    reply = text and json.loads(text)
    assert status < 400 or (reply["error"] and reply["message"]), (method, path, text[:300])
    return reply


def put(name, component, status=201):
    call("PUT", f"/components/{name}", component, status=status, token=OWNER)


def timed(label, *args, **options):
    began = time.monotonic()
    reply = call(*args, **options)
    print(f"{label}: {time.monotonic() - began:.2f} s, {len(json.dumps(reply)) // 1000} kB")
    return reply


def current_minute():
    """The minute that's under way, counted from FIRST_MINUTE as an outage's start is."""
    now = datetime.datetime.now(datetime.timezone.utc).replace(tzinfo=None)
    return (now - FIRST_MINUTE) // datetime.timedelta(minutes=1)


def outage(component, start, minutes):
    def at(minute):
        return (FIRST_MINUTE + datetime.timedelta(minutes=minute)).isoformat() + "Z"

    return {"component": component, "start": at(start), "end": at(start + minutes)}


def plan(*outages, title="Patching", **fields):
    return {"title": title, "outages": outages} | fields


def record(*outages):
    """Records a plan that has to pass, and returns its id."""
    return call("POST", "/plans", plan(*outages), status=201)["id"]


def change(label, name, component):
    """Replaces a stored component, and prints how long that took."""
    return timed(label, "PUT", f"/components/{name}", component, status=200, token=OWNER)


def newly_failing(reply):
    return [each["id"] for each in reply["newly_failing"]]
