#!/bin/sh
# The season of test/season.py at a real game's size: about 20,000 players, 800 teams and 4,000
# formations. Build the program, and then run this from the project's top.
set -e
DATA=$(mktemp -d)
trap 'rm -rf "$DATA"' EXIT
export DATA CLUBS=700 PORT="${PORT:-8470}" PROGRAM="${PROGRAM:-tmp/main}"
kit/bin/with-database test/season.py
