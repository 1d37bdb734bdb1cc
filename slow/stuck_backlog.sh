#!/bin/sh
# Gets the build of 7c17ce6 stuck on a backlog, and has today's build clear it. That data is too
# large to keep in test/old-data. Run this from the project's top.
set -e
stet build
project=$PWD
folder=$(mktemp -d)
trap 'rm -r "$folder"' EXIT
git archive 7c17ce6 | tar -x -C "$folder"
cd "$folder"
stet build
export PORT="${PORT:-18080}"
export PROGRAM="$project/tmp/main" URL="http://127.0.0.1:$PORT"
python3 -B "$project/test/many_regions.py" "$folder/tmp/main"
