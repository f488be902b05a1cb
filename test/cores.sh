#!/bin/sh
# Cores take shares as they come free, which the other tests can't show. Whoever rolls what, a run
# has to print the same, down to its examples and the order of its stopped rolls.
set -eu

run() {
  STET_CORES=$1 "$PROGRAM" -n 300001 --loop-limit 40 --examples 1000 '
    n = 0
    while d6 > 1 { n = n + (d4 explode max) }
    '"$2"'
    n / (d100 > 1)'
}

for line in '' 'if n < 5 { restart }'; do
  run 1 "$line" > alone
  grep -q 'Stopped by the loop limit' alone
  for cores in 2 3 7; do run "$cores" "$line" | cmp - alone; done
done
