#!/bin/sh
# Checks that `matches` costs little more than a total does, however a pool grows. It compares
# processor time, so that neither a slow machine nor a busy one matters.
set -eu

# Runs the program into the file out, and prints the seconds that it used.
seconds() {
  ("$PROGRAM" "$@" --loop-limit 5000 --dice-limit 5000 > out; times) |
    awk -F '[ms]' 'NR == 2 { print 60 * $1 + $2 }'
}

# Takes a ratio, a procedure with `matches`, one like it with a total, and their options.
expect_within() {
  ratio=$1 with_matches=$2 with_total=$3
  shift 3
  usual=$(seconds "$with_total" "$@")
  taken=$(seconds "$with_matches" "$@")
  awk "BEGIN { exit !($taken <= $ratio * ($usual + 0.01)) }" ||
    { echo "$with_matches: took $taken s, and with a total $usual s"; exit 1; }
}

birthdays() { echo "pool p = 0d6; while $1 { p = p with d365 }; size(p)"; }

expect_within 20 "$(birthdays 'matches(p) < 4')" "$(birthdays 'p < 34200')" -n 100000
grep -qF 'Results from 9 to 405, with mean 187.48 and median 188.' out
