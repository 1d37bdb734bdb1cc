#!/usr/bin/env python3
"""Reconciles an hour of 300,000 orders on the built server, with each reply under a second."""
import time

from serving import call, is_up, post, start, wait_until

ORDERS = 300_000
HOUR = "from=2026-12-01T09:00:00Z&to=2026-12-01T10:00:00Z"


def order(number):
    return {"type": "order", "at": "2026-12-01T09:30:00Z", "order_id": f"o{number}",
            "amount": number, "currency": "EUR"}


def ask(path):
    began = time.monotonic()
    status, reply = call("finance", path)
    seconds = time.monotonic() - began
    assert status == 200 and seconds < 1, (path, status, seconds)
    return reply


def all_entries(query):
    entries, cursor = [], ""
    while cursor is not None:
        page = ask(f"/entries/final?{query}&limit=1000&cursor={cursor}")
        entries += page["entries"]
        cursor = page.get("next")
    return entries


server = start()
try:
    wait_until(is_up)
    marker = {"type": "marker", "at": "2026-12-01T10:00:00Z"}
    refund = {"type": "refund", "at": "2026-12-01T09:45:00Z", "refund_id": "R-1",
              "order_id": "o299999", "amount": 9}
    post("eu", 1, [*map(order, range(1, ORDERS + 1)), marker])
    post("us", 1, [refund, marker])

    *orders, last = all_entries(HOUR)
    assert [entry["order_id"] for entry in orders] == sorted(f"o{n + 1}" for n in range(ORDERS))
    assert sum(entry["amount"] for entry in orders) == 45_000_150_000
    assert last["refund_id"] == "R-1"

    refunded = next(entry for entry in orders if entry["order_id"] == "o299999")
    assert ask("/entries/final?order_id=o299999") == {"entries": [refunded, last]}
    for keeps_nothing in ["region=us", "currency=USD", "moved=true"]:
        assert all_entries(f"{HOUR}&{keeps_nothing}") == []

    assert ask(f"/totals/final?{HOUR}&region=eu")["totals"][0]["net"] == 45_000_149_991
    assert ask(f"/totals/final?{HOUR}&region=us") == {"is_final": True, "totals": [], "periods": []}
finally:
    server.kill()
    server.wait()
