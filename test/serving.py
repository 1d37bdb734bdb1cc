"""Starts the built server and calls it, for the scripts in this folder."""
import json
import os
import subprocess
import time
import urllib.error
import urllib.request


def token(name):
    return f"{name}-0123456789abcdef"


def call(name, path, body=None, method=None):
    data = body and json.dumps(body, separators=(",", ":")).encode()
    headers = {"authorization": f"Bearer {token(name)}", "content-type": "application/json"}
    request = urllib.request.Request(os.environ["URL"] + path, data, headers, method=method)
    try:
        with urllib.request.urlopen(request, timeout=60) as reply:
            return reply.status, json.load(reply)
    except urllib.error.HTTPError as reply:
        return reply.code, json.load(reply)


def wait_until(condition, seconds=120):
    deadline = time.monotonic() + seconds
    while not condition():
        assert time.monotonic() < deadline, "timed out"
        time.sleep(0.1)


def is_up():
    try:
        return call("finance", "/finality")[0] == 200
    except OSError:
        return False


def start(regions=("eu", "us"), program=None):
    tokens = {
        "REGION_TOKENS": ",".join(f"{name}:{token(name)}" for name in regions),
        "OPERATIONS_TOKENS": f"operations:{token('operations')}",
        "FINANCE_TOKENS": f"finance:{token('finance')}",
    }
    return subprocess.Popen([program or os.environ["PROGRAM"]], env=os.environ | tokens)


def post(region, first, events):
    numbered = [event | {"sequence": first + i} for i, event in enumerate(events)]
    for at in range(0, len(numbered), 1_000):
        batch = {"events": numbered[at:at + 1_000]}
        status, reply = call(region, f"/regions/{region}/events", batch)
        assert status == 200, reply
    return reply
