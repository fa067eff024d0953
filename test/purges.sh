#!/bin/sh
# Checks that what's queued in other areas doesn't slow a purge.
set -eu
. "$(dirname "$0")/quick"

{
  printf '%s\n' 'hosts hub a dead' 'link hub a' 'link hub dead' 'at 30m every 1d call a hub' 'end 365d'
  for area in $(seq -f x%g 200); do
    echo "area $area hub a dead"
    echo "at 0s every 8h write hub/$area Hi"
    echo "at 3h every 1d purge hub $area"
  done
} | expect_quick 'nightly purges, with a neighbor that never calls' 1
head -n 4 out > hosts
cmp - hosts <<END
host  posted  out of order  refused  after pruning  crashes  records  marks  queued
hub   219200             0        0              0        0     1600    200  219800
a     218600             0        0              0        0     1000    200       0
dead       0             0        0              0        0        0      0       0
END

# A hub purges a small area every minute, with 200,000 other messages queued for one neighbor. It makes no
# difference what those are, where that neighbor comes among the links, or whether it's owed the small area too.
for backlog in hub hub/big; do
  for links in 'link hub a\nlink hub dead' 'link hub dead\nlink hub a'; do
    for readers in 'a' 'a dead'; do
      expect_quick "a backlog from $backlog, with $links and readers $readers" 1 <<END
hosts hub a dead
$(printf '%b' "$links")
area big hub dead
area small hub $readers
at 1s every 1s until 200000s write $backlog Hi
at 3d call a hub
at 6d every 1d write hub/small Hi
at 6d12h every 1d call a hub
at 6d every 1m purge hub small
end 100d
END
    done
  done
done
