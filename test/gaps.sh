#!/bin/sh
# Checks that a gap in a host's records doesn't slow later calls once it has been filled.
set -eu
. "$(dirname "$0")/quick"

expect_quick 'a long gap that was filled' <<END
hosts a b
link a b
at 1s every 1s until 200000s write a Hi
at 0s lose a:1 to b
at 3d call a b
at 6d every 1m call a b
end 200d
END

expect_quick 'one record that still waits' 1 <<END
hosts a b c
link a b
link b c
area x a b
at 1s every 1s until 200000s write a/x Hi
at 0s delay a/x:1 to b by 3d
at 0s lose a/x:199999 to b
at 3d call a b
at 7d every 1m call c b
end 365d
END
cmp - out <<END
host  posted  out of order  refused  after pruning  crashes  records  marks  queued
a     200000             0        0              0        0       12      1       2
b     199999             1        0              0        0        1      1       0
c          0             0        0              0        0        0      0       0

Calls: 515522 connected, 0 dropped, 0 busy, 0 unanswered.
Packets: 1 lost, 1 delayed, 0 repeated.
Area x: 199,999 of 200,000 messages reached its 2 hosts.
Seed 1: 199,999 of 200,000 messages reached every host. No rule was broken.
END

# However the gap was filled, and however few records are left behind another, calls stay quick. That
# goes for calls that bring news too, even with late copies of their hellos on the way.
for filling in 'at 0s delay a/x:1 to b by 3d' 'at 3d1m randomly delay 50% up to 3d'; do
  for left in 1 50; do
    for calls in 'call c b' 'call a b\nat 9d every 1m write a Hi\nat 9d randomly repeat 100% up to 5m'; do
      expect_quick "$filling, with $left left, and $calls" 1 <<END
hosts a b c
link a b
link b c
area x a b
at 1s every 1s until 200000s write a/x Hi
at 0s every 30s lose a/x:$((200000 - left)) to b
$filling
at 3d call a b
at 6d calm
at 9d30s every 1m $(printf '%b' "$calls")
end 100d
END
      grep -qF 'Area x: 199,999 of 200,000 messages' out
    done
  done
done
