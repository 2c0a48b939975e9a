#!/bin/sh
# Runs the built program, $PROGRAM, on the example.
set -eu

example=$(dirname "$0")/../example
run() {
  pairs=$1
  shift
  "$PROGRAM" "$example/$pairs" --targets "$example/targets.fasta" \
    --energies "$example/energies.csv" --temperature 62 "$@"
}

run pairs.csv --tubes 2 > out
diff "$example/report.txt" out

run mixed.csv --tubes 12 --keep > out
diff "$example/mixed_report.txt" out

code=0
run pairs.csv --tubes 1 > out 2> err || code=$?
test "$code" = 1
test ! -s out
grep -q 'needs at least 2 tubes' err
