#!/bin/sh
# Piles up each kind of waiting event until `expected` is too much to work out, and checks every
# reply on the way. It takes about 15 minutes. Run it from the project's top.
. slow/setup.sh
"$project/test/long_outage.py" --all
