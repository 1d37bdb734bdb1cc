#!/usr/bin/env python3
"""Runs the built server on the largest requests and replies, and kills it during a long merge."""
from concurrent.futures import ThreadPoolExecutor
from datetime import datetime, timedelta

from serving import call, is_up, post, start, wait_until

LINES = 100_000  # the most that a report has
CURRENCIES = [letter * 3 for letter in "ABCDEFGHIJ"]
HOURS = LINES // len(CURRENCIES)
MAX_AMOUNT = 10**12
REFUNDS = 5_000  # more than one change releases
LONGEST_NAME = "x" * 255


def hour(number):
    return (datetime(2020, 1, 1) + timedelta(hours=number)).isoformat() + "Z"


def long_id(number):
    return str(number).zfill(200)


def order(number):
    period, currency = divmod(number, len(CURRENCIES))
    return {"type": "order", "at": hour(period), "order_id": long_id(number),
            "amount": MAX_AMOUNT, "currency": CURRENCIES[currency]}


def refund(number):
    return {"type": "refund", "at": hour(0), "refund_id": long_id(number),
            "order_id": long_id(0), "amount": 1}


def final(hours, filters=""):
    return call("finance", f"/totals/final?from={hour(0)}&to={hour(hours)}{filters}")


def all_notices():
    notices, cursor = [], ""
    while cursor is not None:
        status, page = call("operations", f"/notices?limit=1000&cursor={cursor}")
        assert status == 200, page
        notices += page["notices"]
        cursor = page.get("next")
    return notices


server = start()
try:
    wait_until(is_up)

    # Both regions send the same events at once, behind a hole at number 1.
    first_marker = {"type": "marker", "at": hour(0)}
    last_marker = {"type": "marker", "at": hour(HOURS + 1)}
    events = [*map(refund, range(REFUNDS)), *map(order, range(LINES + 1)), last_marker]
    with ThreadPoolExecutor() as pool:
        list(pool.map(lambda region: post(region, 2, events), ["eu", "us"]))
    for region in ["eu", "us"]:
        assert post(region, 1, [first_marker])["stream"]["held_up_by"] == {"type": "backlog"}

    server.kill()
    server.wait()
    server = start()
    wait_until(is_up)
    wait_until(lambda: call("finance", "/finality")[1]["final_before"] == hour(HOURS + 1))

    status, report = final(HOURS)
    assert status == 200 and len(report["periods"]) == HOURS, status
    assert [line["sales"] for line in report["totals"]] == [HOURS * MAX_AMOUNT] * len(CURRENCIES)
    assert report["totals"][0]["refunded"] == REFUNDS
    assert final(HOURS + 1)[1]["error"] == "range_too_large"

    # Every order belongs to "eu", whose hole was filled first. No range is too large for entries.
    assert final(HOURS, "&region=eu") == (200, report)
    assert final(HOURS + 1, "&region=eu")[1]["error"] == "range_too_large"
    assert final(HOURS + 1, "&region=us")[1]["totals"] == []
    status, page = call("finance", f"/entries/final?from={hour(0)}&to={hour(HOURS + 1)}&limit=1000")
    assert status == 200 and len(page["entries"]) == 1_000, status

    # This body is just under 2 MB.
    needs = [{"region": "us", "sequence": number} for number in range(1, 101)]
    reply = post("eu", len(events) + 2, [last_marker | {"depends_on": needs}] * 640)
    assert reply["stream"]["waiting"] == 0, reply

    reply = post("us", 2**53 - 1, [last_marker])
    assert reply["stream"]["holes"] == [{"first": len(events) + 2, "last": 2**53 - 2}], reply

    # Many stuck regions, each costly to check, mustn't use up another's CPU limit.
    stuck = [f"asia-{number}" for number in range(50)]
    server.terminate()
    assert server.wait() == 0
    server = start(["eu", "us", *stuck, LONGEST_NAME])
    wait_until(is_up)
    needs[-1]["sequence"] = 10**9
    for region in stuck:
        post(region, 1, [last_marker | {"depends_on": needs}])
    post("us", len(events) + 3, [last_marker] * 3_000)
    post("us", len(events) + 2, [last_marker])
    wait_until(lambda: call("us", "/regions/us")[1]["merged"] == len(events) + 3_002)

    # A page's worth of the largest notices.
    largest = {"depends_on": [{"region": LONGEST_NAME, "sequence": 2**53 - 1}] * 100}
    for number in range(1_001):
        status, reply = call("asia-0", "/regions/asia-0/events/1", refund(number) | largest, "PUT")
        assert status == 200, reply
    replaced = [notice["problem"]["was"] for notice in reversed(all_notices())]
    assert replaced == [refund(number) | largest for number in range(1_000)]
finally:
    server.kill()
    server.wait()
