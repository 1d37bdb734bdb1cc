#!/bin/sh
# Gets the build of 7c17ce6 stuck on a backlog, and has today's build clear it. That data is too
# large to keep in test/old-data. Run this from the project's top.
. slow/setup.sh
git -C "$project" archive 7c17ce6 | tar -x
stet build
"$project/test/backlog_of_long_names.py" "$folder/tmp/main"
