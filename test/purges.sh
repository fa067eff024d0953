#!/bin/sh
# Checks that what's queued in other areas doesn't slow a purge.
set -eu
. "$(dirname "$0")/quick"

{
  printf '%s\n' 'hosts hub a dead' 'link hub a' 'link hub dead' 'at 30m every 1d call a hub' 'end 365d'
  for area in $(seq -f x%g 200); do
    echo "area $area hub a dead"
    echo "at 0s every 8h write hub/$area Hi"
    echo "at 3h every 1d purge hub $area"
  done
} | expect_quick 'nightly purges, with a neighbor that never calls' 1
head -n 4 out > hosts
cmp - hosts <<END
host  posted  out of order  refused  after pruning  crashes  records  marks  queued
hub   219200             0        0              0        0     1600    200  219800
a     218600             0        0              0        0     1000    200       0
dead       0             0        0              0        0        0      0       0
END
