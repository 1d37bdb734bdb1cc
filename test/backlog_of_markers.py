#!/usr/bin/env python3
"""Has the built server clear a backlog of markers, each of which reads all of 12,000 regions."""
from serving import at, get, marker, post, running, wait_until

REGIONS = [f"r{number}" for number in range(12_000)]
PER_START = 3_000  # as many as fit in an environment variable
MARKER = marker(at("00:00"))

for first in range(0, len(REGIONS), PER_START):
    with running(REGIONS[first:first + PER_START]):
        pass  # A start stores its regions.

with running():
    post("eu", 2, [MARKER] * 10_000)
    post("eu", 1, [MARKER])
    post("us", 1, [MARKER])
    wait_until(lambda: get("eu", "/regions/eu")["waiting"] == 0)
