#!/bin/sh
# Runs the scenarios in examples/ through the built program, $PROGRAM.
set -eu
examples=$(dirname "$0")/../examples

# README.md shows this scenario and its report, each as an indented block.
"$PROGRAM" "$examples/late-copy.txt" > report
for shown in "$examples/late-copy.txt" report; do
  case $(sed 's/^    //' "$examples/../README.md") in
    *"$(cat "$shown")"*) ;;
    *) echo "README.md doesn't show $shown as it is"; exit 1 ;;
  esac
done

"$PROGRAM" "$examples/late-copy.txt" --trace > out
grep -qxF '2d 01:00:03  barn refuses a copy of attic:1 (its record was pruned)' out
grep -qxF '3d 01:00:05  barn posts attic:2 (attic > barn)' out

# Separate processes repeat a run exactly, and another seed changes it.
"$PROGRAM" "$examples/storm.txt" --trace > first
"$PROGRAM" "$examples/storm.txt" --trace > second
cmp first second
"$PROGRAM" "$examples/storm.txt" --trace --seed 2 > other
[ "$(grep -v '^Seed' first)" != "$(grep -v '^Seed' other)" ]

"$PROGRAM" "$examples/storm.txt" --runs 1000 > out
[ "$(grep -cF '97 of 97 messages reached every host. No rule was broken.' out)" = 1000 ]
