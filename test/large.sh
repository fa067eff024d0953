#!/bin/sh
# Runs a long backlog and a wide network through the built program, $PROGRAM.
set -eu

cat > backlog <<END
hosts a b c
link a b
link b c
at 0s every 1s until 99999s write a Hi
at 0s cut b c for 10d
at 0s every 1h call a b
at 30m every 1h call b c
at 0s randomly lose 20%
at 0s randomly repeat 20% up to 5d
at 0s randomly crash 0.01% up to 1m
at 20d calm
at 30d prune a
at 30d prune b
at 30d prune c
end 30d
END
"$PROGRAM" backlog > out
grep -qF '100,000 of 100,000 messages reached every host' out
# Each host is left with no records, one mark and nothing queued.
[ "$(grep -cE '^[abc] +100000 .* 0 +1 +0$' out)" = 3 ]

{
  echo hosts $(seq -f h%g 0 99)
  for host in $(seq 0 99); do
    for step in 1 10; do
      pair="h$host h$(((host + step) % 100))"
      echo "link $pair"
      echo "at ${step}m every 2h call $pair"
    done
    echo "at ${host}m every 6h until 59h write h$host News"
  done
  cat <<END
at 0s randomly lose 10%
at 0s randomly delay 10% up to 1d
at 0s randomly repeat 10% up to 3d
at 0s randomly drop 1%
at 0s randomly crash 0.1% up to 1h
at 3d calm
end 7d
END
} > wide
"$PROGRAM" wide --brief > out
grep -qF '1,000 of 1,000 messages reached every host' out

# A host joins an area that has 100,000 messages, and is sent them all in one call.
cat > history <<END
hosts hub attic depot
link hub attic
link hub depot
area chess hub attic
at 1m every 1m until 100000m write attic/chess Move
at 1m10s every 1m until 100000m10s call attic hub
at 1m30s every 1m until 100000m30s call depot hub
at 70d join depot chess
at 70d call depot hub
end 72d
END
cat > expected <<END
host   posted  out of order  refused  after pruning  crashes  records  marks  queued
hub    100000             0        0              0        0        6      1       0
attic  100000             0        0              0        0        6      1       0
depot  100000             0        0              0        0        6      1       0

Calls: 200001 connected, 0 dropped, 0 busy, 0 unanswered.
Packets: 0 lost, 0 delayed, 0 repeated.
Area chess: 100,000 of 100,000 messages reached its 3 hosts.
Seed 1: 100,000 of 100,000 messages reached every host. No rule was broken.
END
"$PROGRAM" history --brief > out
cmp expected out

# A hub with 100,000 messages or more purges ten times with all of them queued, ten times after half
# have gone, and then with none queued. The whole run takes under a second.
cat > purges <<END
hosts hub attic barn
link hub attic
link hub barn
area chess hub attic barn
at 1s every 1s until 50000s write hub/chess Move
at 50001s every 1s until 100000s write barn/chess Move
at 2d call barn hub
at 4d every 1s until 4d9s purge hub chess
at 5d call attic hub
at 7d every 1s until 7d99999s write hub/chess Move
at 9d every 1s until 9d9s purge hub chess
at 10d call attic hub
at 12d call barn hub
at 14d purge hub chess
end 14d
END
cat > expected <<END
10 hub purges 0 messages from chess, and keeps 100,000
1 hub purges 100,000 messages from chess, and keeps 100,000
9 hub purges 0 messages from chess, and keeps 100,000
1 hub purges 100,000 messages from chess, and keeps 0
END
(ulimit -t 10; "$PROGRAM" purges --trace --brief > out)
grep -o 'hub purges.*' out | uniq -c | sed 's/^ *//' | cmp expected -
