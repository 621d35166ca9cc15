"""Starts the built server and calls it, for the scripts beside this one."""
import contextlib
import json
import os
import re
import secrets
import subprocess
import time
import urllib.error
import urllib.request

ADMIN = secrets.token_hex(16)
PORT = int(os.environ["PORT"])


@contextlib.contextmanager
def servers(ports=(PORT,)):
    """Runs a copy of the server on each port, and prints the end of their log if anything fails."""
    copies = [start(port) for port in ports]
    try:
        for port in ports:
            wait_for(port)
        yield
    except BaseException:
        with open("server.log") as log:
            print(log.read()[-2000:])
        raise
    finally:
        for copy in copies:
            copy.terminate()
            copy.wait()


def start(port):
    settings = {**os.environ, "ADMIN_TOKEN": ADMIN, "PORT": str(port)}
    with open("server.log", "a") as log:
        return subprocess.Popen([os.environ["PROGRAM"]], env=settings, stderr=log)


def wait_for(port):
    for _ in range(300):
        try:
            return urllib.request.urlopen(f"http://127.0.0.1:{port}/healthz", timeout=5)
        except OSError:
            time.sleep(0.1)
    raise SystemExit("a server didn't start")


def send(method, path, body=None, token=ADMIN, port=PORT):
    """Returns the reply's status and its bytes."""
    data = None if body is None else json.dumps(body).encode()
    headers = {"authorization": f"Bearer {token}", "content-type": "application/json"}
    request = urllib.request.Request(f"http://127.0.0.1:{port}{path}", data, headers, method=method)
    try:
        reply = urllib.request.urlopen(request, timeout=60)
    except urllib.error.HTTPError as refusal:
        reply = refusal
    return reply.status, reply.read()


# The longest that each route has taken in `call`, in seconds.
slowest = {}


def call(method, path, body=None, token=ADMIN, port=PORT, *, status=200):
    """Returns the reply's JSON, and fails unless it has this status."""
    started = time.monotonic()
    found, text = send(method, path, body, token, port)
    route = method + " " + re.sub(r"\d+", ":n", path)
    slowest[route] = max(slowest.get(route, 0), time.monotonic() - started)
    assert found == status, (method, path, found, text[:300])
    return json.loads(text) if text else None


def add(path, body, token=ADMIN):
    """Posts a new row, and returns its id."""
    return call("POST", path, body, token, status=201)["id"]
