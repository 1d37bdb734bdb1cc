#!/bin/sh
# Piles up each kind of waiting event until `expected` is too much to work out, and checks every
# reply on the way. It takes about 15 minutes. Run it from the project's top.
set -e
stet build
project=$PWD
folder=$(mktemp -d)
trap 'rm -r "$folder"' EXIT
cd "$folder"
export PORT="${PORT:-18080}"
PROGRAM=$project/tmp/main URL=http://127.0.0.1:$PORT python3 -B "$project/test/long_outage.py" --all
