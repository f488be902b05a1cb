#!/bin/sh
# Checks the real vector instructions on generated procedures, in all the lanes. An optimized build
# of checks/real_vectors.stet compares each lane's dice and ending with its replay, and then the
# command has to print what the replays add up to. Any arguments are passed to the build.
set -eu
project=$(cd "$(dirname "$0")/.." && pwd)
count=${PROCEDURES:-300}

check=$PWD/check
(cd "$project" && stet build checks/real_vectors.stet -o "$check" "$@")
"$check" "$count"

for number in $(seq 0 $((count - 1))); do
  "$PROGRAM" --file "$number.dice" $(cat "$number.options") --examples 0 > printed
  sed -e '/^Wanted/,$d' -e '/^$/d' printed | diff - "$number.expected" ||
    { cat "$number.options" "$number.dice"; exit 1; }
done
