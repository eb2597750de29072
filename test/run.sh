#!/bin/sh
# Tests the output and exit codes of the built program, $PROGRAM. It runs in an empty folder.
set -eu

# Runs a command, saves what it prints in the files out and err, and checks its exit code.
expect_exit() {
  expected_code=$1
  shift
  code=0
  "$@" > out 2> err || code=$?
  if [ "$code" != "$expected_code" ]; then
    echo "$*: expected exit code $expected_code, but got $code: $(cat err)"
    exit 1
  fi
}

expect_text() {
  grep -qF -- "$2" "$1" || { echo "expected '$2' in $1, but got: $(cat "$1")"; exit 1; }
}

demo=$(dirname "$0")/../demo
with_demo() { python3 "$demo/registers.py" "$demo/island.csv" "$PROGRAM" "$@"; }

expect_exit 0 with_demo ARD --since 2026-10-01 --window 14
expect_text out 'Holdings to visit: 3 recorded, 1 possible.'
expect_text out 'at Common: DUN grazed after BAL'
expect_text out 'ARD, move M1: the animal counts differ'

expect_exit 0 python3 "$demo/registers.py" "$demo/sale.csv" "$PROGRAM" ARD --since 2026-10-01 \
  --window 14 --visits 1 --seen Ardmore --off-island Stirling
expect_text out '1. Culaig (recorded)'
expect_text out 'at Stirling: BAL came from Mart on move M4'
expect_text out '  Balnahard: BAL, EAS'

expect_exit 0 python3 "$demo/registers.py" "$demo/abattoir.csv" "$PROGRAM" ARD --since 2026-10-01 \
  --window 14 --abattoir Works
expect_text out 'Holdings to visit: 1 recorded, 0 possible.'

# The name has to survive the query string, or the register would answer about another flock.
expect_exit 1 with_demo 'Àird & co+/?' --since 2026-10-01 --window 14

# Nothing is listening at $URL.
expect_exit 3 env FARM_URL="$URL" MARKET_URL="$URL" "$PROGRAM" ARD --since 2020-10-01 --window 14
expect_text err "couldn't get the moves of flock ARD"

expect_exit 0 "$PROGRAM" --help
expect_text out usage
