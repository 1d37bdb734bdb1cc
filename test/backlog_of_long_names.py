#!/usr/bin/env python3
"""Has the built server clear a backlog that touches 2,000 hours of 122 regions with long names.

Given an earlier build's program, it lets that one take the backlog and get stuck.
"""
import sys
import time

from serving import at, between, call, get, marker, order, post, running, wait_until

REGIONS = [f"r{number:03}".ljust(255, "x") for number in range(122)]
*OTHERS, LAST = REGIONS
HOURS = [at(hours_later=-ago) for ago in range(2_000, 0, -1)]
END = at("00:00")
FILLER = marker("1970-01-01T00:00:00Z")


def orders(prefix, hours):
    return [order(hour, f"{prefix}-{number}", 1) for number, hour in enumerate(hours)]


def final(filters=""):
    return call("finance", f"/totals/final?{between(HOURS[0], END)}{filters}")


def sold(filters=""):
    [line] = final(filters)[1]["totals"]
    return line["orders"], line["sales"]


def leave_a_backlog():
    for number, region in enumerate(OTHERS):
        post(region, 1, orders(number, HOURS))
    post(LAST, 2, [FILLER] * 2_298 + orders("last", HOURS * 3))
    post(LAST, 1, [FILLER])


def check_that_it_clears():
    for region in OTHERS:
        post(region, 2_001, [marker(END)])
    post(LAST, 8_300, [marker(END)])
    wait_until(lambda: final()[0] == 200, seconds=60)
    assert sold() == (248_000, 248_000)
    assert sold(f"&region={OTHERS[0]}") == (2_000, 2_000)
    assert sold(f"&region={LAST}") == (6_000, 6_000)


earlier_build = sys.argv[1] if len(sys.argv) > 1 else None
if earlier_build:
    with running(REGIONS, program=earlier_build):
        leave_a_backlog()
        time.sleep(10)
        assert get(LAST, f"/regions/{LAST}")["merged"] == 4_002

with running(REGIONS):
    if not earlier_build:
        leave_a_backlog()
    check_that_it_clears()
