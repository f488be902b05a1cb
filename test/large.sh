#!/bin/sh
# Runs large inputs through the built program, and checks that every trial is counted.
set -eu

expect_counted() {
  trials=$1
  shift
  "$PROGRAM" "$@" -n "$trials" --examples 0 > out
  counted=$(tr -d , < out | awk '
    /^Wanted/ { exit }
    /^Stopped by/ { split($0, parts, ": "); total += parts[2]; next }
    $2 == "to" { total += $4; next }
    $2 ~ /^[0-9]+$/ { total += $2 }
    END { printf "%.0f", total }
  ')
  [ "$counted" = "$trials" ] || { echo "$*: counted $counted of $trials trials"; exit 1; }
}

expect_counted 30000007 '4d6 explode 6 keep highest 3' --loop-limit 3
expect_counted 1000000 'd100000 * d30000'
expect_counted 2048 '20000d100000 keep highest 10000' --dice-limit 20000
expect_counted 2048 'while 1 {}' --loop-limit 1000000
expect_counted 2048 'restart' --loop-limit 1000000
expect_counted 30000007 'if d20 < 20 { restart }; d6'
[ "$("$PROGRAM" restart --loop-limit 1000000 --replay 1 | wc -l)" -eq 1000002 ]

awk 'BEGIN { printf "d6"; for (i = 0; i < 100000; i++) printf " + d6" }' > long.dice
expect_counted 2048 --file long.dice

# The largest table has 1,000 rows and 100 targets. Its last row has to be what that gives alone.
procedure='d100 + a - b d6'
"$PROGRAM" "$procedure" --for a=1..100 --for b=1..10 --target 1..100 -n 100000 > table
[ "$(wc -l < table)" -eq 1003 ]
"$PROGRAM" "a = 100; b = 10; $procedure" --target 1..100 -n 100000 --examples 0 |
  awk '$2 == "or" { print $4 }' > alone
tail -n 1 table | awk '{ for (i = 5; i <= NF; i++) print $i }' | cmp - alone
