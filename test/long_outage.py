#!/usr/bin/env python3
"""Asks the built server what to expect of more waiting orders than one reply can work out.

With --all, it goes on to the other things that can make the work too much.
"""
import sys

from serving import at, between, get, marker, needing, order, post, running

HOUR = between(at("09:00"), at("10:00"))
EMPTY_HOUR = between(at("11:00"), at("12:00"))


def post_orders(first, last, id_size):
    when = at("09:30")
    for start in range(first, last + 1, 100_000):
        post("eu", start, [order(when, f"o{number}".ljust(id_size, "x"), number)
                           for number in range(start, min(start + 100_000, last + 1))])


def added_by_asking(query):
    """Checks that the rest of the reply is as usual, and returns the fields that were added."""
    plain = get("operations", f"/totals/provisional?{query}")
    reply = get("operations", f"/totals/provisional?{query}&expected=true")
    assert reply.items() >= plain.items(), reply
    return {name: value for name, value in reply.items() if name not in plain}


def euros(orders, sales):
    return {"expected": [{"currency": "EUR", "orders": orders, "sales": sales}]}


UNAVAILABLE = {"expected_unavailable": True}


def short_ids():
    post_orders(2, 900_001, id_size=0)
    assert added_by_asking(HOUR) == euros(900_000, 405_001_350_000)
    post_orders(900_002, 1_200_001, id_size=0)
    assert added_by_asking(HOUR) in [euros(1_200_000, 720_001_800_000), UNAVAILABLE]
    assert added_by_asking(EMPTY_HOUR) in [{"expected": []}, UNAVAILABLE]
    assert added_by_asking(f"{HOUR}&region=us") == {"expected": []}


def long_ids():
    post_orders(2, 700_001, id_size=200)
    assert added_by_asking(HOUR) in [euros(700_000, 245_001_050_000), UNAVAILABLE]


def each_size_beside_the_largest_report():
    hours = [at(hours_later=-ago) for ago in range(10_000, 0, -1)]
    currencies = [letter * 3 for letter in "ABCDFGHIJK"]
    post("us", 1, [order(hour, hour + currency, 1, currency)
                   for hour in hours for currency in currencies])
    counted = [{"currency": currency, "orders": 10_000, "sales": 10_000} for currency in currencies]
    for last in range(100_001, 1_300_002, 100_000):
        post_orders(last - 99_999, last, id_size=0)
        [waiting] = euros(last - 1, last * (last + 1) // 2 - 1)["expected"]
        right = {"expected": sorted([*counted, waiting], key=lambda line: line["currency"])}
        added = added_by_asking(between(hours[0], at("10:00")))
        assert added == right or (added == UNAVAILABLE and last > 900_001), last


def events_that_take_time_and_no_memory():
    batch = [needing("us", range(1, 101), marker(at("09:00")))] * 500
    post_orders(2, 2, id_size=0)
    sequence = 3
    while (added := added_by_asking(HOUR)) != UNAVAILABLE:
        assert added == euros(1, 2)
        for _ in range(1_000):
            post("eu", sequence, batch)
            sequence += len(batch)


MORE_CASES = [each_size_beside_the_largest_report, events_that_take_time_and_no_memory]
for case in [short_ids, long_ids, *(MORE_CASES if "--all" in sys.argv else [])]:
    with running(data=case.__name__):
        case()
