#!/usr/bin/env python3
"""Asks the built server what to expect of 300,000 waiting orders, with each reply under 5 s."""
import sys
import time
from concurrent.futures import ThreadPoolExecutor

from serving import call, is_up, post, start, wait_until

HOUR = "from=2026-12-01T09:00:00Z&to=2026-12-01T10:00:00Z"
ORDERS = [{"type": "order", "at": "2026-12-01T09:30:00Z", "order_id": f"o{number}",
           "amount": number, "currency": "EUR"} for number in range(2, 300_002)]


def ask(filters=""):
    """Checks that each order is expected once, and returns how many are in the totals."""
    began = time.monotonic()
    status, reply = call("operations", f"/totals/provisional?{HOUR}&expected=true{filters}")
    seconds = time.monotonic() - began
    assert status == 200 and seconds < 5, (status, seconds)
    assert reply["expected"] == [{"currency": "EUR", "orders": 300_000, "sales": 45_000_450_000}]
    return sum(line["orders"] for line in reply["totals"])


def ask_while_busy():
    # Operations go on asking while the hole is filled and the backlog is merged,
    post("eu", 1, [{"type": "marker", "at": "2026-12-01T09:00:00Z"}])
    wait_until(lambda: ask() == len(ORDERS))

    # and while another region replays every order behind a hole of its own.
    with ThreadPoolExecutor() as pool:
        replay = pool.submit(post, "us", 2, ORDERS)
        wait_until(lambda: ask() == len(ORDERS) and replay.done())
        assert replay.result()["stream"]["waiting"] == len(ORDERS)
    assert ask() == len(ORDERS)


server = start()
try:
    wait_until(is_up)
    post("eu", 2, ORDERS)
    assert ask() == ask("&region=eu") == 0
    if "--busy" in sys.argv:  # slow/busy_streams.sh says why the gate leaves this out.
        ask_while_busy()
finally:
    server.kill()
    server.wait()
