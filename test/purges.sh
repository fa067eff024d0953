#!/bin/sh
# Checks that purges stay quick: after a long history has gone, whatever is queued in other areas, and
# in a huge area.
set -eu
. "$(dirname "$0")/quick"

expect_quick 'purges after a long history has gone' <<END
hosts a b
link a b
area chess a b
at 1m every 1m until 200000m write a/chess Move
at 1m10s every 1m call a b
at 100000m every 20s purge a chess
end 200010m
END

# A hub purges each of 200 areas every night for a year.
{
  printf '%s\n' 'hosts hub a dead' 'link hub a' 'link hub dead' 'at 30m every 1d call a hub' 'end 365d'
  for area in $(seq -f x%g 200); do
    echo "area $area hub a dead"
    echo "at 0s every 8h write hub/$area Hi"
    echo "at 3h every 1d purge hub $area"
  done
} | expect_quick 'nightly purges, with a neighbor that never calls' 1
head -n 4 out > hosts
cmp - hosts <<END
host  posted  out of order  refused  after pruning  crashes  records  marks  queued
hub   219200             0        0              0        0     1600    200  219800
a     218600             0        0              0        0     1000    200       0
dead       0             0        0              0        0        0      0       0
END

# A hub purges a small area every minute, with 200,000 other messages queued for one neighbor. It makes no
# difference what those are, where that neighbor comes among the links, or whether it's owed the small area too.
for backlog in hub hub/big; do
  for links in 'link hub a\nlink hub dead' 'link hub dead\nlink hub a'; do
    for readers in 'a' 'a dead'; do
      expect_quick "a backlog from $backlog, with $links and readers $readers" 1 <<END
hosts hub a dead
$(printf '%b' "$links")
area big hub dead
area small hub $readers
at 1s every 1s until 200000s write $backlog Hi
at 3d call a hub
at 6d every 1d write hub/small Hi
at 6d12h every 1d call a hub
at 6d every 1m purge hub small
end 100d
END
    done
  done
done

# A hub with 100,000 messages or more purges ten times with all of them queued, ten times after half
# have gone, and then with none queued. The whole run takes under a second.
cpu_seconds=10
expect_quick 'purges of a huge area' 0 --trace <<END
hosts hub attic barn
link hub attic
link hub barn
area chess hub attic barn
at 1s every 1s until 50000s write hub/chess Move
at 50001s every 1s until 100000s write barn/chess Move
at 2d call barn hub
at 4d every 1s until 4d9s purge hub chess
at 5d call attic hub
at 7d every 1s until 7d99999s write hub/chess Move
at 9d every 1s until 9d9s purge hub chess
at 10d call attic hub
at 12d call barn hub
at 14d purge hub chess
end 14d
END
cat > expected <<END
10 hub purges 0 messages from chess, and keeps 100,000
1 hub purges 100,000 messages from chess, and keeps 100,000
9 hub purges 0 messages from chess, and keeps 100,000
1 hub purges 100,000 messages from chess, and keeps 0
END
grep -o 'hub purges.*' out | uniq -c | sed 's/^ *//' | cmp expected -
