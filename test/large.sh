#!/bin/sh
# Checks what the built program, $PROGRAM, delivers in three large runs: a long backlog, a wide network
# and a late joiner's history.
set -eu

# 100,000 messages cross two faulty links, one of which is cut for ten days.
cat > backlog <<END
hosts a b c
link a b
link b c
at 0s every 1s until 99999s write a Hi
at 0s cut b c for 10d
at 0s every 1h call a b
at 30m every 1h call b c
at 0s randomly lose 20%
at 0s randomly repeat 20% up to 5d
at 0s randomly crash 0.01% up to 1m
at 20d calm
at 30d prune a
at 30d prune b
at 30d prune c
end 30d
END
"$PROGRAM" backlog > out
grep -qF '100,000 of 100,000 messages reached every host' out
# Each host is left with no records, one mark and nothing queued.
[ "$(grep -cE '^[abc] +100000 .* 0 +1 +0$' out)" = 3 ]

# 100 hosts, with four neighbors each, write and relay through three days of every fault.
{
  echo hosts $(seq -f h%g 0 99)
  for host in $(seq 0 99); do
    for step in 1 10; do
      pair="h$host h$(((host + step) % 100))"
      echo "link $pair"
      echo "at ${step}m every 2h call $pair"
    done
    echo "at ${host}m every 6h until 59h write h$host News"
  done
  cat <<END
at 0s randomly lose 10%
at 0s randomly delay 10% up to 1d
at 0s randomly repeat 10% up to 3d
at 0s randomly drop 1%
at 0s randomly crash 0.1% up to 1h
at 3d calm
end 7d
END
} > wide
"$PROGRAM" wide --brief > out
grep -qF '1,000 of 1,000 messages reached every host' out

# A host joins an area that has 100,000 messages, and is sent them all in one call.
cat > history <<END
hosts hub attic depot
link hub attic
link hub depot
area chess hub attic
at 1m every 1m until 100000m write attic/chess Move
at 1m10s every 1m until 100000m10s call attic hub
at 1m30s every 1m until 100000m30s call depot hub
at 70d join depot chess
at 70d call depot hub
end 72d
END
cat > expected <<END
host   posted  out of order  refused  after pruning  crashes  records  marks  queued
hub    100000             0        0              0        0        6      1       0
attic  100000             0        0              0        0        6      1       0
depot  100000             0        0              0        0        6      1       0

Calls: 200001 connected, 0 dropped, 0 busy, 0 unanswered.
Packets: 0 lost, 0 delayed, 0 repeated.
Area chess: 100,000 of 100,000 messages reached its 3 hosts.
Seed 1: 100,000 of 100,000 messages reached every host. No rule was broken.
END
"$PROGRAM" history --brief > out
cmp expected out
