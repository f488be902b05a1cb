#!/bin/sh
# Checks that README.md's examples print just what it shows. An example is a `tmp/odds` command with
# a block of text right below it.
set -eu

awk '
  /^```$/ { is_shown = 0 }
  is_shown { print > (count ".shown"); next }
  /^```text$/ && command { count++; print command > (count ".command"); is_shown = 1 }
  NF { command = sub(/^    tmp\/odds /, "\"$PROGRAM\" ") ? $0 : "" }
' "$(dirname "$0")/../README.md"

for command in *.command; do
  sh "$command" > printed
  diff printed "${command%.command}.shown"
done
