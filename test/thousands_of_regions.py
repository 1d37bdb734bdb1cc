#!/usr/bin/env python3
"""Has the built server clear a backlog of markers, each of which reads all of 12,000 regions."""
from serving import call, is_up, post, start, wait_until

REGIONS = [f"r{number}" for number in range(12_000)]
PER_START = 3_000  # as many as fit in an environment variable
MARKERS = [{"type": "marker", "at": "2026-12-01T00:00:00Z"}] * 10_000

for first in range(0, len(REGIONS), PER_START):
    server = start(REGIONS[first:first + PER_START])
    try:
        wait_until(is_up)
    finally:
        server.kill()
        server.wait()

server = start()
try:
    wait_until(is_up)
    post("eu", 2, MARKERS)
    post("eu", 1, MARKERS[:1])
    post("us", 1, MARKERS[:1])
    wait_until(lambda: call("eu", "/regions/eu")[1]["waiting"] == 0)
finally:
    server.kill()
    server.wait()
