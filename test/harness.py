"""What the scripts in test/ and slow/ share. It has no #! line, so it isn't run as a test."""
import contextlib
import json
import os
import subprocess
import time
import urllib.error
import urllib.request
from decimal import Decimal

SUBSYSTEMS = [f"part-{n}" for n in range(100)]
PORTS = [int(os.environ["PORT"]), int(os.environ["PORT"]) + 1]


def call(method, path, body=None, token=None, expected=(200, 201, 204), port=PORTS[0]):
    headers = {"content-type": "application/json"}
    if token:
        headers["authorization"] = f"Bearer {token}"
    data = None if body is None else json.dumps(body).encode()
    request = urllib.request.Request(f"http://127.0.0.1:{port}{path}", data, headers, method=method)
    try:
        reply = urllib.request.urlopen(request, timeout=90)
    except urllib.error.HTTPError as refusal:
        reply = refusal
    text = reply.read().decode()
    assert reply.status in expected, (method, path[:80], reply.status, text[:200])
    return json.loads(text, parse_float=Decimal) if text.startswith("{") else text


@contextlib.contextmanager
def server(port, removed=""):
    settings = {"PORT": str(port), "ADMIN_NAME": "admin", "ADMIN_PASSWORD": "admin's password"}
    settings["REMOVE_ADMINS"] = removed
    process = subprocess.Popen([os.environ["PROGRAM"]], env=os.environ | settings)
    try:
        for _ in range(600):
            with contextlib.suppress(OSError):
                call("GET", "/healthz", port=port)
                break
            time.sleep(0.1)
        yield
    finally:
        process.terminate()
        process.wait()


@contextlib.contextmanager
def timed(label):
    start = time.monotonic()
    yield
    print(f"{label}: {time.monotonic() - start:.2f} s", flush=True)


def log_in(name):
    return call("POST", "/login", {"name": name, "password": f"{name}'s password"})["token"]


def single_blocks(blocks):
    return [{"first": block, "last": block} for block in blocks]


def set_up():
    """Adds every subsystem, with Ann on its crew. Returns the admin's token and hers."""
    admin = log_in("admin")
    invitation = call("POST", "/invitations", {"name": "ann"}, admin)
    call("POST", "/join", {"code": invitation["code"], "password": "ann's password"})
    for name in SUBSYSTEMS:
        call("POST", "/subsystems", {"name": name}, admin)
        call("PUT", f"/subsystems/{name}/crew/{invitation['id']}", token=admin)
    return admin, log_in("ann")


def time_crew_during(rush, subsystem, token):
    """Revises a flag of run 1 until the rush's requests are done, and returns the longest it took."""
    slowest = 0
    while not all(request.done() for request in rush):
        for verdict in ["bad", "good"]:
            start = time.monotonic()
            call("PATCH", "/runs/1/flags", {"flags": {subsystem: {verdict: single_blocks([1])}}}, token)
            slowest = max(slowest, time.monotonic() - start)
    print(f"a crew's slowest request meanwhile: {slowest:.2f} s", flush=True)
    return slowest
