#!/bin/sh
# Runs test/largest.py with over a million references on record. It takes a few minutes, so the gate
# leaves it out. Run it from the project's top, after `stet build`.
set -eu
DATA=$(mktemp -d)
trap 'rm -rf "$DATA"' EXIT
export DATA PROGRAM="${PROGRAM:-tmp/main}" PORT="${PORT:-8099}"
export URL="http://127.0.0.1:$PORT"
kit/bin/with-database test/largest.py 101
