#!/bin/sh
# Checks that a call isn't slowed by how many hosts have written, or in how many areas.
set -eu
. "$(dirname "$0")/quick"

# This many hosts form a tree, and each calls its parent hourly.
tree() {
  echo hosts $(seq -f h%g 0 $(($1 - 1)))
  for i in $(seq $(($1 - 1))); do
    echo "link h$i h$(((i - 1) / 3))"
    echo "at ${i}m every 1h call h$i h$(((i - 1) / 3))"
  done
}

# Each of this many hosts writes once in each of that many areas.
area_writes() {
  for area in $(seq -f x%g "$2"); do
    echo area "$area" $(seq -f h%g 0 $(($1 - 1)))
    seq -f "at 0s write h%g/$area Hi" 0 $(($1 - 1))
  done
}

{ tree 50; area_writes 50 50; echo 'end 365d'; } | expect_quick 'a year with nothing to send'
[ "$(grep -cE '^h[0-9]+ +2500 +0 +0 +0 +0 +2500 +2500 +0$' out)" = 50 ]
grep -qxF 'Calls: 429240 connected, 0 dropped, 1054 busy, 0 unanswered.' out

# The same goes for many origins, many areas or some of each, whether or not a little news keeps coming,
# and whether or not late packets hold on to old hellos and receipts. With both, each post copies its host's
# list of origins, so that run has a number of days of its own.
while read -r host_count area_count usual_days costly_days; do
  for news in no yes; do
    for chance in 0% 20%; do
      if [ "$news $chance" = 'yes 20%' ]; then days=$costly_days; else days=$usual_days; fi
      {
        tree "$host_count"
        area_writes "$host_count" "$area_count"
        [ "$news" = no ] || echo "at 0s every 1h until $((days - 2))d write h1/x1 News"
        echo "at 0s randomly repeat $chance up to 5d"
        echo "at 0s randomly delay $chance up to 2d"
        echo "at $((days - 2))d calm"
        echo "end ${days}d"
      } | expect_quick "$host_count hosts and $area_count areas, with $chance late (news: $news)"
    done
  done
done <<END
500 1 40 20
50 50 100 100
10 500 200 200
END
