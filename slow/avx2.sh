#!/bin/sh
# A machine with AVX-512 never runs the AVX2 code that most others do. This checks that code as
# test/lanes.sh and test/vectors.sh do, on more procedures. Run it after changing any vector code.
set -eu
project=$(cd "$(dirname "$0")/.." && pwd)
folder=$(mktemp -d)
trap 'rm -rf "$folder"' EXIT

export PROGRAM="$folder/odds" PROCEDURES="${PROCEDURES:-3000}"
(cd "$project" && stet build --no-avx512 -o "$PROGRAM")
cd "$folder"
"$project/test/lanes.sh" --no-avx512
"$project/test/vectors.sh"
echo "The AVX2 code agrees with the replays."
