#!/bin/sh
# Runs the built program, $PROGRAM, with its standard output on a full disk.
set -eu

cat > in.json <<'END'
{"rules": {"daily_minimum_seconds": 600, "tokens": {"days_per_token": 7, "max_held": 2}},
 "listeners": [{"name": "Ann", "now": "2027-01-03T18:00:00Z", "plays": []}]}
END

code=0
"$PROGRAM" in.json > /dev/full 2> error || code=$?
case "$code $(cat error)" in
  "3 streaks: the output is incomplete"*) ;;
  *) echo "expected 3 and that the output is incomplete, but got $code: $(cat error)"; exit 1 ;;
esac
