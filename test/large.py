#!/usr/bin/env python3
"""Runs the built server on the largest requests and replies, and kills it during a long merge.

Each check has a data folder of its own.
"""
from concurrent.futures import ThreadPoolExecutor

from serving import (at, between, call, get, get_all, marker, needing, order, post, refund, running,
                     wait_until)

LINES = 100_000  # the most that a report has
CURRENCIES = [letter * 3 for letter in "ABCDEFGHIJ"]
HOURS = LINES // len(CURRENCIES)
MAX_AMOUNT = 10**12
MAX_SEQUENCE = 2**53 - 1
REFUNDS = 5_000  # more than one change releases
LONGEST_NAME = "x" * 255


def hour(number):
    return at(hours_later=number - HOURS - 1)


MARKER = marker(hour(HOURS + 1))


def long_id(number):
    return str(number).zfill(200)


def large_order(number):
    period, currency = divmod(number, len(CURRENCIES))
    return order(hour(period), long_id(number), MAX_AMOUNT, CURRENCIES[currency])


def long_refund(number):
    return refund(hour(0), long_id(number), long_id(0), 1)


def final(hours, filters=""):
    return call("finance", f"/totals/final?{between(hour(0), hour(hours))}{filters}")


def largest_report_after_a_kill(data):
    # Both regions send the same events at once, behind a hole at number 1.
    events = [*map(long_refund, range(REFUNDS)), *map(large_order, range(LINES + 1)), MARKER]
    with running(data=data):
        with ThreadPoolExecutor() as pool:
            list(pool.map(lambda region: post(region, 2, events), ["eu", "us"]))
        for region in ["eu", "us"]:
            assert post(region, 1, [marker(hour(0))])["stream"]["held_up_by"] == {"type": "backlog"}

    with running(data=data) as server:
        wait_until(lambda: get("finance", "/finality")["final_before"] == hour(HOURS + 1))
        check_largest_report()
        server.terminate()
        assert server.wait() == 0

    with running(data=data):
        assert final(1)[0] == 200


def check_largest_report():
    status, report = final(HOURS)
    assert status == 200 and len(report["periods"]) == HOURS, status
    assert [line["sales"] for line in report["totals"]] == [HOURS * MAX_AMOUNT] * len(CURRENCIES)
    assert report["totals"][0]["refunded"] == REFUNDS
    assert final(HOURS + 1)[1]["error"] == "range_too_large"

    # Every order belongs to "eu", whose hole was filled first. No range is too large for entries.
    assert final(HOURS, "&region=eu") == (200, report)
    assert final(HOURS + 1, "&region=eu")[1]["error"] == "range_too_large"
    assert final(HOURS + 1, "&region=us")[1]["totals"] == []
    page = get("finance", f"/entries/final?{between(hour(0), hour(HOURS + 1))}&limit=1000")
    assert len(page["entries"]) == 1_000


def largest_batch(data):
    """Its body is just under 2 MB."""
    with running(data=data):
        post("us", 1, [MARKER] * 100)
        reply = post("eu", 1, [needing("us", range(1, 101), MARKER)] * 640)
        assert reply["stream"]["waiting"] == 0, reply


def largest_hole(data):
    with running(data=data):
        post("us", 1, [MARKER])
        reply = post("us", MAX_SEQUENCE, [MARKER])
        assert reply["stream"]["holes"] == [{"first": 2, "last": MAX_SEQUENCE - 1}], reply


def backlog_beside_stuck_regions(data):
    """Many stuck regions, each costly to check, mustn't use up another's CPU limit."""
    stuck = [f"asia-{number}" for number in range(50)]
    with running(["eu", "us", *stuck, LONGEST_NAME], data):
        post("us", 1, [MARKER] * 100)
        for region in stuck:
            post(region, 1, [needing("us", [*range(1, 100), 10**9], MARKER)])
        post("us", 102, [MARKER] * 3_000)
        post("us", 101, [MARKER])
        wait_until(lambda: get("us", "/regions/us")["merged"] == 3_101)


def page_of_the_largest_notices(data):
    versions = [needing(LONGEST_NAME, [MAX_SEQUENCE] * 100, long_refund(number))
                for number in range(1_001)]
    with running(["eu", LONGEST_NAME], data):
        post("eu", 1, [needing(LONGEST_NAME, [1], MARKER)])
        for version in versions:
            status, reply = call("eu", "/regions/eu/events/1", version, "PUT")
            assert status == 200, reply
        notices = get_all("operations", "/notices?limit=1000", "notices")
        assert [notice["problem"]["was"] for notice in reversed(notices)] == versions[:-1]


for check in [largest_report_after_a_kill, largest_batch, largest_hole,
              backlog_beside_stuck_regions, page_of_the_largest_notices]:
    check(data=check.__name__)
