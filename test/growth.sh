#!/bin/sh
# Checks that the built program, $PROGRAM, doesn't slow down as things pile up in a run. Each case
# takes about a second. If a step's work grew with the steps before it, it would take minutes.
# Gaps, purges and idle calls have scripts of their own.
set -eu
. "$(dirname "$0")/quick"

# For 100,000 minutes, a host writes a message and passes it on.
steady='hosts a b
link a b
at 1m every 1m until 100000m write a Hi
at 1m every 1m call a b
end 100010m'

printf '%s\n' "$steady" 'at 0s every 10s lose b:1 to a' | expect_quick 'traps that wait'
printf '%s\n' "$steady" 'records 1000000' | expect_quick 'records that are never pruned'
{ echo 'end 0s'; printf 'hosts '; seq -f 'h%g' 0 799999 | tr '\n' ' '; } | expect_quick 'a long line'
{ echo 'end 0s'; seq -f 'hosts h%g' 0 799999; seq -f 'link h0 h%g' 1 799999; } | expect_quick 'a hub'

# Host b gathers a long history from a, and calls c every minute. Host c carries the area from the
# start, joins it early or late, or never does. The crashes pause while a late joiner catches up, since
# any huge backlog that takes many calls is slow, as README.md says.
while read -r membership; do
  expect_quick "an area's history, with $membership" <<END
hosts a b c
link a b
link b c
$(printf '%b' "$membership")
at 1m every 1m until 100000m write a/chess Move
at 1m10s every 1m call a b
at 1m30s every 1m call c b
at 50s every 1m until 69d crash b for 1s
at 72d50s every 1m crash b for 1s
end 200000m
END
done <<'END'
area chess a b
area chess a b c
area chess a b\nat 1h every 1m join c chess
area chess a b\nat 70d join c chess
END

# No order may make the rest of the run slower, however often it's given and whatever the limit.
while read -r action; do
  for limit in 0 1000000; do
    printf '%s\n' "$steady" "records $limit" "at 10s every 20s until 100000m $action" \
      | expect_quick "$action, with records $limit"
  done
done <<END
write b Hi
call b a
prune b
crash a for 1s
cut a b for 1s
lose b:1 to a
delay b:1 to a by 1h
repeat b:1 to a after 1h
randomly lose 1%
randomly delay 10% up to 30d
randomly repeat 50% up to 30d
randomly drop 1%
randomly crash 1% up to 1m
calm
END
