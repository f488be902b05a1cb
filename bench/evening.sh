#!/bin/sh
# Rolls an evening's worth of procedures. The odds go to standard output, so that two builds can be
# compared, and each one's time and peak memory go to standard error.
#
#     bench/evening.sh tmp/odds [TRIALS] > tmp/odds.txt
set -eu
program=$1
trials=${2:-1000000000}
examples=$(dirname "$0")/../examples

roll() {
  name=$1
  shift
  env time -f "%e s  %M KB  $name" "$program" "$@" --trials "$trials"
}

roll "best three" '4d6 explode 6 keep highest 3'
roll "better of two" '(d8 compound max with d6 compound max) keep highest'
roll "successes" '10d10 reroll 1 explode 10 count >= 8'
roll "keep five" '10d10 compound 10 keep highest 5'
for name in volley attack push-your-luck fight; do
  roll "$name" --file "$examples/$name.dice"
done
