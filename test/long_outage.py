#!/usr/bin/env python3
"""Asks the built server what to expect of more waiting orders than one reply can work out.

With --all, it goes on to the other things that can make the work too much.
"""
import os
import sys
from datetime import datetime, timedelta

from serving import call, is_up, post, start, wait_until

HOUR = "from=2026-12-01T09:00:00Z&to=2026-12-01T10:00:00Z"
EMPTY_HOUR = "from=2026-12-01T11:00:00Z&to=2026-12-01T12:00:00Z"


def post_orders(first, last, id_size):
    for at in range(first, last + 1, 100_000):
        post("eu", at, [{"type": "order", "at": "2026-12-01T09:30:00Z", "amount": number,
                         "order_id": f"o{number}".ljust(id_size, "x"), "currency": "EUR"}
                        for number in range(at, min(at + 100_000, last + 1))])


def added_by_asking(query):
    """Checks that the rest of the reply is as usual, and returns the fields that were added."""
    _, plain = call("operations", f"/totals/provisional?{query}")
    status, reply = call("operations", f"/totals/provisional?{query}&expected=true")
    assert status == 200 and reply.items() >= plain.items(), (status, reply)
    return {name: value for name, value in reply.items() if name not in plain}


def euros(orders, sales):
    return {"expected": [{"currency": "EUR", "orders": orders, "sales": sales}]}


UNAVAILABLE = {"expected_unavailable": True}


def short_ids():
    post_orders(2, 900_001, id_size=0)
    assert added_by_asking(HOUR) == euros(900_000, 405_001_350_000)
    post_orders(900_002, 1_200_001, id_size=0)
    assert added_by_asking(HOUR) in [euros(1_200_000, 720_001_800_000), UNAVAILABLE]
    assert added_by_asking(EMPTY_HOUR) in [{"expected": []}, UNAVAILABLE]
    assert added_by_asking(f"{HOUR}&region=us") == {"expected": []}


def long_ids():
    post_orders(2, 700_001, id_size=200)
    assert added_by_asking(HOUR) in [euros(700_000, 245_001_050_000), UNAVAILABLE]


def each_size_beside_the_largest_report():
    hours = [(datetime(2016, 1, 1) + timedelta(hours=n)).isoformat() + "Z" for n in range(10_000)]
    currencies = [letter * 3 for letter in "ABCDFGHIJK"]
    post("us", 1, [{"type": "order", "at": at, "order_id": at + currency, "amount": 1,
                    "currency": currency} for at in hours for currency in currencies])
    counted = [{"currency": currency, "orders": 10_000, "sales": 10_000} for currency in currencies]
    for last in range(100_001, 1_300_002, 100_000):
        post_orders(last - 99_999, last, id_size=0)
        [waiting] = euros(last - 1, last * (last + 1) // 2 - 1)["expected"]
        right = {"expected": sorted([*counted, waiting], key=lambda line: line["currency"])}
        added = added_by_asking(f"from={hours[0]}&to=2026-12-01T10:00:00Z")
        assert added == right or (added == UNAVAILABLE and last > 900_001), last


def events_that_take_time_and_no_memory():
    needs = [{"region": "us", "sequence": number} for number in range(1, 101)]
    batch = [{"type": "marker", "at": "2026-12-01T09:00:00Z", "depends_on": needs}] * 500
    post_orders(2, 2, id_size=0)
    sequence = 3
    while (added := added_by_asking(HOUR)) != UNAVAILABLE:
        assert added == euros(1, 2)
        for _ in range(1_000):
            post("eu", sequence, batch)
            sequence += len(batch)


MORE_CASES = [each_size_beside_the_largest_report, events_that_take_time_and_no_memory]
for case in [short_ids, long_ids, *(MORE_CASES if "--all" in sys.argv else [])]:
    os.environ["DATA"] = case.__name__
    server = start()
    try:
        wait_until(is_up)
        case()
    finally:
        server.kill()
        server.wait()
