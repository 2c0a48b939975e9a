#!/bin/sh
# Checks that --dimers -4 takes at most three times as long, for 400 pairs in four tubes, and that
# adapter tails take at most ten times as long, on several targets.
# Run it by hand on a quiet machine, after `stet build`. It takes about five minutes.
set -eu

top=$(cd "$(dirname "$0")/.." && pwd)
work=$(mktemp -d)
trap 'rm -r "$work"' EXIT
cd "$work"
for temperature in 55 60 62; do
  PROGRAM=$top/tmp/main python3 "$top/test/large.py" 400 4 "$temperature"
done
PROGRAM=$top/tmp/main python3 "$top/test/tails.py" 2 3 4 5 6 7
