"""Runs the built server, calls it and builds its events, for the scripts in this folder."""
import json
import math
import os
import subprocess
import time
import urllib.error
import urllib.request
from contextlib import contextmanager
from datetime import datetime, timedelta


def at(clock="00:00", hours_later=0):
    """Writes a time on 2026-12-01, or some hours from it."""
    time_of_day = datetime.fromisoformat(f"2026-12-01T{clock}")
    return (time_of_day + timedelta(hours=hours_later)).isoformat() + "Z"


def between(start, end):
    return f"from={start}&to={end}"


def order(when, order_id, amount, currency="EUR"):
    return {"type": "order", "at": when, "order_id": order_id, "amount": amount,
            "currency": currency}


def refund(when, refund_id, order_id, amount):
    return {"type": "refund", "at": when, "refund_id": refund_id, "order_id": order_id,
            "amount": amount}


def marker(when):
    return {"type": "marker", "at": when}


def needing(region, sequences, event):
    return event | {"depends_on": [{"region": region, "sequence": number} for number in sequences]}


def token(name):
    return f"{name}-0123456789abcdef"


def call(name, path, body=None, method=None):
    data = body and json.dumps(body, separators=(",", ":")).encode()
    headers = {"authorization": f"Bearer {token(name)}", "content-type": "application/json"}
    request = urllib.request.Request(os.environ["URL"] + path, data, headers, method=method)
    try:
        with urllib.request.urlopen(request, timeout=60) as reply:
            return reply.status, json.load(reply)
    except urllib.error.HTTPError as reply:
        return reply.code, json.load(reply)


def wait_until(condition, seconds=120):
    deadline = time.monotonic() + seconds
    while not condition():
        assert time.monotonic() < deadline, "timed out"
        time.sleep(0.1)


def is_up():
    try:
        return call("finance", "/finality")[0] == 200
    except OSError:
        return False


@contextmanager
def running(regions=("eu", "us"), data="data", program=None):
    """Starts the server on the folder `data`, waits until it's up, and kills it at the end."""
    settings = {
        "DATA": data,
        "REGION_TOKENS": ",".join(f"{name}:{token(name)}" for name in regions),
        "OPERATIONS_TOKENS": f"operations:{token('operations')}",
        "FINANCE_TOKENS": f"finance:{token('finance')}",
    }
    server = subprocess.Popen([program or os.environ["PROGRAM"]], env=os.environ | settings)
    try:
        wait_until(is_up)
        yield server
    finally:
        server.kill()
        server.wait()


def post(region, first, events):
    """Numbers the events from `first`, posts them in batches, and returns the last reply."""
    numbered = [event | {"sequence": first + i} for i, event in enumerate(events)]
    for start in range(0, len(numbered), 1_000):
        batch = {"events": numbered[start:start + 1_000]}
        status, reply = call(region, f"/regions/{region}/events", batch)
        assert status == 200, reply
    return reply


def get(name, path, within_seconds=math.inf):
    """Returns a reply that has to be a 200, and to come in time."""
    began = time.monotonic()
    status, reply = call(name, path)
    seconds = time.monotonic() - began
    assert status == 200 and seconds < within_seconds, (path, status, seconds)
    return reply


def get_all(name, path, field, within_seconds=math.inf):
    """Follows `next` to the end of a list, and returns what's in each page's `field`."""
    items, cursor = [], ""
    while cursor is not None:
        page = get(name, f"{path}&cursor={cursor}", within_seconds)
        items += page[field]
        cursor = page.get("next")
    return items
