# The scripts in this folder begin by reading this, from the project's top. It builds the server,
# and gives a script of test/ what `stet test` would: an empty folder, PROGRAM, PORT and URL.
set -e
stet build
project=$PWD
folder=$(mktemp -d)
trap 'rm -r "$folder"' EXIT
cd "$folder"
export PORT="${PORT:-18080}"
export PROGRAM="$project/tmp/main" URL="http://127.0.0.1:$PORT" PYTHONDONTWRITEBYTECODE=1
