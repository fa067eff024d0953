#!/bin/sh
# Checks that a call isn't slowed by how many hosts have written, or in how many areas.
set -eu
. "$(dirname "$0")/quick"

# This many hosts form a tree, and each calls its parent hourly.
tree() {
  echo hosts $(seq -f h%g 0 $(($1 - 1)))
  for i in $(seq $(($1 - 1))); do
    echo "link h$i h$(((i - 1) / 3))"
    echo "at ${i}m every 1h call h$i h$(((i - 1) / 3))"
  done
}

# Each of this many hosts writes once in each of that many areas.
area_writes() {
  for area in $(seq -f x%g "$2"); do
    echo area "$area" $(seq -f h%g 0 $(($1 - 1)))
    seq -f "at 0s write h%g/$area Hi" 0 $(($1 - 1))
  done
}

{ tree 50; area_writes 50 50; echo 'end 365d'; } | expect_quick 'a year with nothing to send'
[ "$(grep -cE '^h[0-9]+ +2500 +0 +0 +0 +0 +2500 +2500 +0$' out)" = 50 ]
grep -qxF 'Calls: 429240 connected, 0 dropped, 1054 busy, 0 unanswered.' out
