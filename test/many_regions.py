#!/usr/bin/env python3
"""Has the built server clear a backlog that touches 2,000 hours of 122 regions with long names.

Given an earlier build's program, it lets that one take the backlog and get stuck.
"""
import sys
import time
from datetime import datetime, timedelta

from serving import call, is_up, post, start, wait_until

REGIONS = [f"r{number:03}".ljust(255, "x") for number in range(122)]
HOURS = [(datetime(2026, 12, 1) - timedelta(hours=ago)).isoformat() + "Z"
         for ago in range(2_000, 0, -1)]
END = "2026-12-01T00:00:00Z"
FILLER = {"type": "marker", "at": "1970-01-01T00:00:00Z"}


def orders(prefix, hours):
    return [{"type": "order", "at": at, "order_id": f"{prefix}-{number}", "amount": 1,
             "currency": "EUR"} for number, at in enumerate(hours)]


def final(filters=""):
    return call("finance", f"/totals/final?from={HOURS[0]}&to={END}{filters}")


def sold(filters=""):
    [line] = final(filters)[1]["totals"]
    return line["orders"], line["sales"]


*others, last = REGIONS
earlier_build = sys.argv[1] if len(sys.argv) > 1 else None
server = start(REGIONS, earlier_build)
try:
    wait_until(is_up)
    for number, region in enumerate(others):
        post(region, 1, orders(number, HOURS))
    post(last, 2, [FILLER] * 2_298 + orders("last", HOURS * 3))
    post(last, 1, [FILLER])

    if earlier_build:
        time.sleep(10)
        assert call(last, f"/regions/{last}")[1]["merged"] == 4_002
        server.kill()
        server.wait()
        server = start(REGIONS)
        wait_until(is_up)

    for region in others:
        post(region, 2_001, [{"type": "marker", "at": END}])
    post(last, 8_300, [{"type": "marker", "at": END}])
    wait_until(lambda: final()[0] == 200, seconds=60)
    assert sold() == (248_000, 248_000)
    assert sold(f"&region={others[0]}") == (2_000, 2_000)
    assert sold(f"&region={last}") == (6_000, 6_000)
finally:
    server.kill()
    server.wait()
