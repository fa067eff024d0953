# Reviews

## 2027-01-06, of 7ec7b5a
I found two bugs, both of speed, and no wrong answer, lost message or panic.

### What I tried
- The 22 given cases, which all match.
- 5,000 generated scenarios with areas, joins, purges, prunes, crashes, cuts and aimed faults, against a
  separate model of README.md and NOTES.md, written after I had read the code. The trace, report and exit
  code all matched, apart from spacing, which I ignored. 56 were compared only up to their first busy modem.
- 2,000 storms of all five random faults, at up to 100%, followed by calm. Each message reached just the
  hosts that it should, once. Purge counts added up, and purges changed nothing else in the output.
- Odd text and options: a BOM, CRLF, Unicode spaces, control characters, keywords as names, a doubled or
  cut-off file, the program's own output, extreme times, chances, IDs and seeds, and a full disk.
- Large runs: 500 hosts, a chain of 2,000, a hub with 400 neighbors, 200 areas, and a year of calls.

The times below are from a slow machine. README.md's backlog of "13 to 15 seconds" took 35 here, as it did
with 8a96709, the commit that gave that figure. So I left the figures alone.

### Bug 1: calls with nothing to send take minutes, once many hosts have written in many areas
50 hosts each write one message in each of 50 areas, and then call hourly for a year:

    { echo hosts $(seq -f h%g 0 49); echo end 365d
      for i in $(seq 49); do
        echo "link h$i h$(((i - 1) / 3))"; echo "at ${i}m every 1h call h$i h$(((i - 1) / 3))"
      done
      for x in $(seq -f x%g 50); do
        echo area $x $(seq -f h%g 0 49); seq -f "at 0s write h%g/$x Hi" 0 49
      done; } > idle
    tmp/main idle --brief

**Right:** seconds. There are no faults, and all 2,500 messages have arrived within two days. README.md
says that calls are slowed by what's queued and by waiting records, and that "otherwise an area's history
doesn't slow a call". With the same messages made plain (`sed 's,/x[0-9]*,,' idle`), the same 429,240 calls
take 6 seconds.

**It did:** the right report, after 192 and 224 seconds in two runs. With `end 2d` it takes 2 seconds, so
nearly all of the time goes on calls that carry no message.

Two smaller cases look related:
- With `end 30d`, adding `randomly repeat 20% up to 5d` and `randomly delay 15% up to 2d` takes the memory
  from 133 MB to 1.3 GB.
- With plain messages alone, a call takes 8 times as long among 500 hosts that have written as among 50.
  README.md said that hosts were tested not to slow a run down. I've corrected that line.

### Bug 2: nightly purges take minutes when one neighbor has stopped calling
A hub writes three messages a day in each of 200 areas, and purges each area every night for a year:

    { printf '%s\n' 'hosts hub a dead' 'link hub a' 'link hub dead' 'at 30m every 1d call a hub' 'end 365d'
      for x in $(seq -f x%g 200); do
        printf '%s\n' "area $x hub a dead" "at 0s every 8h write hub/$x Hi" "at 3h every 1d purge hub $x"
      done; } > nightly
    tmp/main nightly --brief

**Right:** seconds. Nightly purging is the ticket's own use, and no area ever has more than 1,096 messages.
The run takes 1 second with no purges. It takes 2 if the same purges keep the same messages because `dead`
joins each area at 365d instead of being on its `area` line.

**It did:** the right totals, after 148 and 170 seconds in two runs. README.md does warn that a purge may go
through all that's queued, but its "about 5 ms" doesn't suggest minutes.

One purge can also miss the ticket's "under a second, however many are still queued", though only on a slow
machine or a huge hub. Of 100,000 messages, let 1,000 be delivered and the rest be queued for every neighbor.
The purge took 0.7 to 0.8 seconds with 200 neighbors, and 1.6 with 400. With 200 and none delivered, it took 0.02.

### For the owner to decide
README.md or NOTES.md names each of these, and the program does as they say.
- **A join far in the future can stop a neighbor's purges from freeing anything.** Host a writes to area x
  hourly and purges it nightly. With `at 365d join b x`, its purge on day 364 says `purges 0 messages from x,
  and keeps 8,740`, though nothing is queued and the trace gives no reason. Without the join it keeps 0.
  This is the open question in NOTES.md. Should the joiner go without?
- **A faultless call can fail to bring a joiner its messages.** In this run the call at 4s connects and ends
  with no fault, but a late hello from the call before stands in for b's. So a/x:1 doesn't arrive, and the
  exit code is 1. One more call delivers it. Should the faultless call have been enough?

      hosts a b
      link a b
      area x a
      at 0s write a/x Hi
      at 0s randomly delay 100% up to 10s
      at 0s call a b
      at 3s calm
      at 3s join b x
      at 4s call a b
      end 1d

- **Two busy hosts may never reach each other.** On the chain a, b, c, d, with `at 0s every 8s call a b` and
  `at 3s every 8s call d c`, a message written at b hadn't reached every host after two days of
  `at 1m every 1h call b c`, and 1,049 busy dials. It takes a schedule that keeps both modems in use most of
  the time. Is that acceptable?
