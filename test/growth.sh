#!/bin/sh
# Checks that the built program, $PROGRAM, doesn't slow down as things pile up in a run. Each case
# takes about a second. If a step's work grew with the steps before it, it would take minutes.
set -eu

# Runs the scenario on standard input, which has to deliver everything within 20 seconds of CPU.
expect_quick() {
  (ulimit -t 20; "$PROGRAM" --brief > out) || { echo "$1: exit code $?"; exit 1; }
}

# For 100,000 minutes, a host writes a message and passes it on.
steady='hosts a b
link a b
at 1m every 1m until 100000m write a Hi
at 1m every 1m call a b
end 100010m'

printf '%s\n' "$steady" 'at 0s every 10s lose b:1 to a' | expect_quick 'traps that wait'
printf '%s\n' "$steady" 'records 1000000' | expect_quick 'records that are never pruned'
{ echo 'end 0s'; printf 'hosts '; seq -f 'h%g' 0 799999 | tr '\n' ' '; } | expect_quick 'a long line'
{ echo 'end 0s'; seq -f 'hosts h%g' 0 799999; seq -f 'link h0 h%g' 1 799999; } | expect_quick 'a hub'
