#!/bin/sh
# Checks that `matches` costs at most 20 times what a total does, however a pool grows. It
# compares processor time, so that neither a slow machine nor a busy one matters.
set -eu

# Runs the program into the file out, and prints the seconds that it used.
seconds() {
  ("$PROGRAM" "$@" --loop-limit 1000 --dice-limit 20000 > out; times) |
    awk -F '[ms]' 'NR == 2 { print 60 * $1 + $2 }'
}

# Takes a procedure with `matches`, one like it with a total, and their options.
expect_cheap() {
  with_matches=$1 with_total=$2
  shift 2
  usual=$(seconds "$with_total" "$@")
  taken=$(seconds "$with_matches" "$@")
  awk "BEGIN { exit !($taken <= 20 * ($usual + 0.01)) }" ||
    { echo "$with_matches: took $taken s, and with a total $usual s"; exit 1; }
}

birthdays() { echo "pool p = 0d6; while $1 { p = p with d365 }; size(p)"; }

expect_cheap "$(birthdays 'matches(p) < 4')" "$(birthdays 'p < 34200')" -n 100000
grep -qF 'Results from 9 to 405, with mean 187.48 and median 188.' out

# Each line is what a loop does 500 times, and `@` is where it measures the pool.
while read -r pass; do
  for die in d6 d365 d100000; do
    loop="pool p = 2$die; repeat 500 { $(echo "$pass" | sed "s/DIE/$die/g") }; 1"
    expect_cheap "$(echo "$loop" | sed s/@/matches/)" "$(echo "$loop" | sed s/@//)" \
      -n 2048 --examples 0
  done
done <<'END'
p = p with DIE; y = @(p)
p = DIE with p; y = @(p)
p = p with DIE; y = @(p with DIE)
p = (p with 2DIE) reroll 1; y = @(p)
if d4 > 1 { p = p with DIE compound 1 }; y = @(p)
END

# The examples are replays, so one of those mustn't be slow either.
expect_cheap 'pool p = 0d6; repeat 200 { p = p with 100d100000; y = matches(p) }; 1' \
  'pool p = 0d6; repeat 200 { p = p with 100d100000; y = p }; 1' --replay 1
