#!/bin/sh
# Times `expected` while 300,000 orders are merged and replayed. Run it from the project's top.
#
# A read that shares its core with merging takes over three times as long. That's within five
# seconds for an optimized build with the machine to itself. But `stet test` runs its scripts side
# by side, and without --thorough it gives them a build that's half as fast.
. slow/setup.sh
"$project/test/stuck_stream.py" --busy
