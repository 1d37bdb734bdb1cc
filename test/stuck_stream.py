#!/usr/bin/env python3
"""Asks the built server what to expect of 300,000 waiting orders, with each reply under 5 s."""
import sys
from concurrent.futures import ThreadPoolExecutor

from serving import at, between, get, marker, order, post, running, wait_until

HOUR = between(at("09:00"), at("10:00"))
ORDERS = [order(at("09:30"), f"o{number}", number) for number in range(2, 300_002)]


def ask(filters=""):
    """Checks that each order is expected once, and returns how many are in the totals."""
    path = f"/totals/provisional?{HOUR}&expected=true{filters}"
    reply = get("operations", path, within_seconds=5)
    assert reply["expected"] == [{"currency": "EUR", "orders": 300_000, "sales": 45_000_450_000}]
    return sum(line["orders"] for line in reply["totals"])


def ask_while_busy():
    # Operations go on asking while the hole is filled and the backlog is merged,
    post("eu", 1, [marker(at("09:00"))])
    wait_until(lambda: ask() == len(ORDERS))

    # and while another region replays every order behind a hole of its own.
    with ThreadPoolExecutor() as pool:
        replay = pool.submit(post, "us", 2, ORDERS)
        wait_until(lambda: ask() == len(ORDERS) and replay.done())
        assert replay.result()["stream"]["waiting"] == len(ORDERS)
    assert ask() == len(ORDERS)


with running():
    post("eu", 2, ORDERS)
    assert ask() == ask("&region=eu") == 0
    if "--busy" in sys.argv:  # slow/busy_streams.sh says why the gate leaves this out.
        ask_while_busy()
