#!/bin/sh
# A machine with AVX-512 never runs the AVX2 code that most others do. This checks that code as
# test/generated_dice.sh and test/sample_counts.sh do, on more procedures. Run it after changing
# any vector code.
set -eu
project=$(cd "$(dirname "$0")/.." && pwd)
folder=$(mktemp -d)
trap 'rm -rf "$folder"' EXIT

export PROGRAM="$folder/odds" PROCEDURES="${PROCEDURES:-3000}"
(cd "$project" && stet build --no-avx512 -o "$PROGRAM")
cd "$folder"
"$project/test/generated_dice.sh" --no-avx512
"$project/test/sample_counts.sh"
echo "The AVX2 code agrees with the replays."
