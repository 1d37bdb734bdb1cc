#!/bin/sh
# Times `expected` while 300,000 orders are merged and replayed. Run it from the project's top.
#
# A read that shares its core with merging takes over three times as long. That's within five
# seconds for an optimized build with the machine to itself. But `stet test` runs its scripts side
# by side, and without --thorough it gives them a build that's half as fast.
set -e
stet build
project=$PWD
folder=$(mktemp -d)
trap 'rm -r "$folder"' EXIT
cd "$folder"
export PORT="${PORT:-18080}"
PROGRAM=$project/tmp/main URL=http://127.0.0.1:$PORT python3 -B "$project/test/stuck_stream.py" --busy
