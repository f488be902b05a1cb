#!/bin/sh
# Checks the real vector instructions on sample procedures, using only the built command: a run's
# counts have to be those that --replay gives for its trials, one by one. generated_dice.sh looks
# at each die, but needs a build of its own for that.
set -eu
examples=$(dirname "$0")/../examples

# 2,100 trials are four full batches and part of another.
check() {
  "$PROGRAM" "$@" -n 2100 --rows 2100 --examples 0 | tr -d , | awk '
    /^Wanted/ { exit }
    $1 ~ /^-?[0-9]+$/ && $2 ~ /^[0-9]+$/ { print $2, "gives", $1 }
    /^Stopped by/ { split($0, parts, ": "); print parts[2] + 0, "is s" substr(parts[1], 2) }
  ' | sort > together

  for trial in $(seq 2100); do "$PROGRAM" "$@" --replay "$trial"; done |
    sed -n 's/^Trial [0-9]* \(.*\):$/\1/p' | sort | uniq -c | sed 's/^ *//' | sort > alone

  test -s alone
  diff together alone
}

check --file "$examples/attack.dice" --seed 18446744073709551615
check --file "$examples/push-your-luck.dice" --loop-limit 3
check --file "$examples/fight.dice" --loop-limit 8
check --file "$examples/volley.dice"
check --loop-limit 4 --dice-limit 13 '
  (10d10 reroll 1 explode 10 count >= 8) + (6d6 compound 6 keep highest 2) + (4d6 drop lowest)'
check --loop-limit 9 --dice-limit 9 '
  pool p = (d4)d8 explode max with 2d6 compound >= 5
  repeat d4 { p = p keep highest 2 with 2d(d10) reroll 2 repeatedly }
  (p drop lowest) * (d3 * 20000000) / (d8 - 3)'
check 'matches((d200)d365 drop < (d99)) + 10 * matches(30d40 compound > 30 with (d60)d100000)'
check '
  pool p = (d20)d100
  while matches(p) < 3 { if d30 == 1 { p = p drop highest 5 } else { p = p with (d12 - 2)d100 } }
  size(p)'
