#!/usr/bin/env python3
"""Reconciles an hour of 300,000 orders on the built server, with each reply under a second."""
from serving import at, between, get, get_all, marker, order, post, refund, running

ORDERS = 300_000
HOUR = between(at("09:00"), at("10:00"))


def ask(path):
    return get("finance", path, within_seconds=1)


def all_entries(query):
    return get_all("finance", f"/entries/final?{query}&limit=1000", "entries", within_seconds=1)


with running():
    sales = [order(at("09:30"), f"o{number}", number) for number in range(1, ORDERS + 1)]
    post("eu", 1, [*sales, marker(at("10:00"))])
    post("us", 1, [refund(at("09:45"), "R-1", "o299999", 9), marker(at("10:00"))])

    *orders, last = all_entries(HOUR)
    assert [entry["order_id"] for entry in orders] == sorted(f"o{n + 1}" for n in range(ORDERS))
    assert sum(entry["amount"] for entry in orders) == 45_000_150_000
    assert last["refund_id"] == "R-1"

    refunded = next(entry for entry in orders if entry["order_id"] == "o299999")
    assert ask("/entries/final?order_id=o299999") == {"entries": [refunded, last]}
    for keeps_nothing in ["region=us", "currency=USD", "moved=true"]:
        assert all_entries(f"{HOUR}&{keeps_nothing}") == []

    assert ask(f"/totals/final?{HOUR}&region=eu")["totals"][0]["net"] == 45_000_149_991
    assert ask(f"/totals/final?{HOUR}&region=us") == {"is_final": True, "totals": [], "periods": []}
