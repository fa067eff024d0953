# Reviews

## 2027-01-06, of 7ec7b5a
I found two bugs, both of speed, and no wrong answer, lost message or panic.

### What I tried
- The 22 given cases, which all match.
- 5,000 generated scenarios with areas, joins, purges, prunes, crashes, cuts and aimed faults, against a
  separate model of README.md and NOTES.md, written after I had read the code. The trace, report and exit
  code all matched, apart from spacing, which I ignored. 56 were compared only up to their first busy modem.
- 2,000 storms of all five random faults, at up to 100%, followed by calm. Each message reached just the
  hosts that it should, once. Purge counts added up, and purges changed nothing else in the output.
- Odd text and options: a BOM, CRLF, Unicode spaces, control characters, keywords as names, a doubled or
  cut-off file, the program's own output, extreme times, chances, IDs and seeds, and a full disk.
- Large runs: 500 hosts, a chain of 2,000, a hub with 400 neighbors, 200 areas, and a year of calls.

The times below are from a slow machine. README.md's backlog of "13 to 15 seconds" took 35 here, as it did
with 8a96709, the commit that gave that figure. So I left the figures alone.

### Bug 1: calls with nothing to send take minutes, once many hosts have written in many areas
50 hosts each write one message in each of 50 areas, and then call hourly for a year:

    { echo hosts $(seq -f h%g 0 49); echo end 365d
      for i in $(seq 49); do
        echo "link h$i h$(((i - 1) / 3))"; echo "at ${i}m every 1h call h$i h$(((i - 1) / 3))"
      done
      for x in $(seq -f x%g 50); do
        echo area $x $(seq -f h%g 0 49); seq -f "at 0s write h%g/$x Hi" 0 49
      done; } > idle
    tmp/main idle --brief

**Right:** seconds. There are no faults, and all 2,500 messages have arrived within two days. README.md
says that calls are slowed by what's queued and by waiting records, and that "otherwise an area's history
doesn't slow a call". With the same messages made plain (`sed 's,/x[0-9]*,,' idle`), the same 429,240 calls
take 6 seconds.

**It did:** the right report, after 192 and 224 seconds in two runs. With `end 2d` it takes 2 seconds, so
nearly all of the time goes on calls that carry no message.

Two smaller cases look related:
- With `end 30d`, adding `randomly repeat 20% up to 5d` and `randomly delay 15% up to 2d` takes the memory
  from 133 MB to 1.3 GB.
- With plain messages alone, a call takes 8 times as long among 500 hosts that have written as among 50.
  README.md said that hosts were tested not to slow a run down. I've corrected that line.

### Bug 2: nightly purges take minutes when one neighbor has stopped calling
A hub writes three messages a day in each of 200 areas, and purges each area every night for a year:

    { printf '%s\n' 'hosts hub a dead' 'link hub a' 'link hub dead' 'at 30m every 1d call a hub' 'end 365d'
      for x in $(seq -f x%g 200); do
        printf '%s\n' "area $x hub a dead" "at 0s every 8h write hub/$x Hi" "at 3h every 1d purge hub $x"
      done; } > nightly
    tmp/main nightly --brief

**Right:** seconds. Nightly purging is the ticket's own use, and no area ever has more than 1,096 messages.
The run takes 1 second with no purges. It takes 2 if the same purges keep the same messages because `dead`
joins each area at 365d instead of being on its `area` line.

**It did:** the right totals, after 148 and 170 seconds in two runs. README.md does warn that a purge may go
through all that's queued, but its "about 5 ms" doesn't suggest minutes.

One purge can also miss the ticket's "under a second, however many are still queued", though only on a slow
machine or a huge hub. Of 100,000 messages, let 1,000 be delivered and the rest be queued for every neighbor.
The purge took 0.7 to 0.8 seconds with 200 neighbors, and 1.6 with 400. With 200 and none delivered, it took 0.02.

### For the owner to decide
README.md or NOTES.md names each of these, and the program does as they say.
- **A join far in the future can stop a neighbor's purges from freeing anything.** Host a writes to area x
  hourly and purges it nightly. With `at 365d join b x`, its purge on day 364 says `purges 0 messages from x,
  and keeps 8,740`, though nothing is queued and the trace gives no reason. Without the join it keeps 0.
  This is the open question in NOTES.md. Should the joiner go without?
- **A faultless call can fail to bring a joiner its messages.** In this run the call at 4s connects and ends
  with no fault, but a late hello from the call before stands in for b's. So a/x:1 doesn't arrive, and the
  exit code is 1. One more call delivers it. Should the faultless call have been enough?

      hosts a b
      link a b
      area x a
      at 0s write a/x Hi
      at 0s randomly delay 100% up to 10s
      at 0s call a b
      at 3s calm
      at 3s join b x
      at 4s call a b
      end 1d

- **Two busy hosts may never reach each other.** On the chain a, b, c, d, with `at 0s every 8s call a b` and
  `at 3s every 8s call d c`, a message written at b hadn't reached every host after two days of
  `at 1m every 1h call b c`, and 1,049 busy dials. It takes a schedule that keeps both modems in use most of
  the time. Is that acceptable?

## 2027-01-06, a second review, of 3afec60
I found two more bugs, both of speed, and no wrong answer, lost message or panic. The code hasn't changed
since the first review, so its bugs and questions still stand.

### What I tried
- Busy modems, where the first review's model stopped. In 3,000 generated scenarios with crowded schedules,
  cuts, crashes and all five random faults, I checked each dial, redial and waiting write, and the `Calls:`
  line, against NOTES.md. They had 229,311 busy dials, and all agreed. I wrote the checker after reading the code.
- The tickets' promise that older scenarios give the same output, as quickly. Half of those 3,000 ran on the
  build before areas (6b44779), and half on the one before purges (e1a7e80). Every byte and exit code matched.
  Three large runs showed no clear change in time.
- `--runs 200` against 200 runs with `--seed`, which matched.
- A scenario through a symbolic link, a broken link, a folder and a slow pipe, other ways to write a time, and
  message text that looks like a comment, an ID or an order.
- Messages of up to 3,000 bytes, and long gaps in a host's records that are only partly filled.

### Bug 3: one waiting record slows every later call, if a long gap was filled before it
Of 200,000 messages from a to b, the first is three days late, and the last but one is lost. Host a doesn't
call again. From day 7, b has one mark, one record and nothing queued. Then c, which doesn't carry the area,
calls b every minute:

    hosts a b c
    link a b
    link b c
    area x a b
    at 1s every 1s until 200000s write a/x Hi
    at 0s delay a/x:1 to b by 3d
    at 0s lose a/x:199999 to b
    at 3d call a b
    at 7d every 1m call c b
    end 365d

**Right:** about a second with `--brief`, which is what it takes without the `delay` line, or without the
`lose` line. README.md says that a call is slowed by what's queued and by waiting records, and that "otherwise
an area's history doesn't slow a call". The ticket for areas (ce22b19) says that a long history "mustn't slow
later calls, whether or not the neighbor carries it".

**It did:** the right report, after 175 and 195 seconds in two runs. With 20,000 messages it took 9 seconds.
Plain messages are slow too. Unlike bug 1, this takes only one origin and one area.

### Bug 4: README.md's time for a backlog holds only for short messages
This is README.md's own case, of 100,000 queued messages and 3% drops, with a page of text in each:

    printf '%s\n' 'hosts a b' 'link a b' 'at 0s randomly drop 3%' 'at 2d every 1h call a b' 'end 200d' \
      "at 1s every 1s until 100000s write a $(printf %02000d 0)" > long
    tmp/main long --brief

**Right:** README.md's "13 to 15 seconds". It says nothing of a message's length, and NOTES.md says that its
figures have to stay true. With messages of 2 or 40 bytes, this machine takes 10 to 12 seconds.

**It did:** the right report, after 86 and 99 seconds in two runs. With 500 bytes it took 43. Every one of these
runs had 4,753 calls, of which 3,652 dropped. This is the lesser bug, since the owner has accepted that such a
backlog is slow.

### For the owner to decide
README.md or NOTES.md allows each of these, and the program does as they say.
- **A late copy that never arrives passes in silence.** This run is meant to try a copy after pruning, but the
  copy is due an hour after the end. The `repeat` caught a packet, so it isn't listed, and the run says
  `1 repeated` and "No rule was broken", and exits with 0. The report's only sign is a 0 under `refused`. Nor is
  the line listed if b is down when the copy comes. The ticket in 3b6eeb9 complained of much the same false
  comfort. Should the report name such lines too?

      hosts a b
      link a b
      at 0s write a Hi
      at 0s repeat a:1 to b after 2d
      at 1h call a b
      at 1d prune b
      end 2d

- **One long message can hold up all that's behind it for good.** Host a writes 3,000 bytes, which take 13
  seconds to send, and then a short message each day. It calls b hourly, and each call is cut after 12 seconds.
  After 30 days and 720 calls, none of the 31 messages had arrived, though any short one would fit in a call.
  Should short messages get past one that keeps failing?
- **A `lose` with `every` outlasts its `until`, and `calm` too.** Each repeat waits for a packet of its own.
  So `at 0s every 1m until 1h lose a:1 to b`, with `calm` at 2h and a daily call from day 1, had lost a:1
  59 times by day 60, and never delivered it. Should `until` also end the waiting?
