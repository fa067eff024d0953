# Dial-up message relay simulator

Hobbyist bulletin boards, or *hosts*, pass public messages along by phoning one another and trading what's new.
Each host keeps a *record* of every message that it has posted, so that it can spot duplicates, and has to
*prune* those records to save space. Even so, it must never post an old copy twice, or turn away a message that's
merely late.

This program has the rules that each host follows, and a simulated network in which calls drop, packets are lost,
delayed or repeated, and hosts crash. You give it a scenario, and it shows what arrived where.

## A first run
This scenario is in examples/late-copy.txt:

    # The two cases that pruning has to tell apart. Both packets reach the barn days late, after it has
    # pruned and crashed. One is a copy of a message that it has posted, and the other is new to it.
    hosts attic barn
    link attic barn

    at 0s write attic Swap meet on Saturday
    at 0s write attic Bring spare modems
    at 0s write attic Moved to Sunday
    at 0s repeat attic:1 to barn after 2d
    at 0s delay attic:2 to barn by 3d
    at 1h call attic barn
    at 1d prune barn
    at 1d crash barn for 1h
    end 4d

Build the program, and run it on that file:

    stet build
    tmp/main examples/late-copy.txt

It prints this report:

    attic:1  Swap meet on Saturday
      attic  0d 00:00:00  attic
      barn   0d 01:00:03  attic > barn

    attic:2  Bring spare modems
      attic  0d 00:00:00  attic
      barn   3d 01:00:05  attic > barn

    attic:3  Moved to Sunday
      attic  0d 00:00:00  attic
      barn   0d 01:00:06  attic > barn

    host   posted  out of order  refused  after pruning  crashes  records  marks  queued
    attic       3             0        0              0        0        3      1       1
    barn        3             1        1              1        1        2      1       0

    Calls: 1 connected, 0 dropped, 0 busy, 0 unanswered.
    Packets: 0 lost, 1 delayed, 1 repeated.
    Seed 1: 3 of 3 messages reached every host. No rule was broken.

Each message is listed with when it reached each host, and by what path. The barn posted attic:2 though it came
three days late, and refused the second copy of attic:1 though it had pruned that record.

## Running it
    tmp/main examples/late-copy.txt --trace     # Print every event, and then the report.
    tmp/main examples/storm.txt --brief         # Leave out the list of messages.
    tmp/main examples/storm.txt --seed 7        # Run the same scenario with other luck.
    tmp/main examples/storm.txt --runs 100      # Print a line for each of 100 seeds.

With no file, the program reads standard input. It exits with 0 if every message reached every host that it's
for, 1 if some hadn't by the end, 2 for a bad scenario or option, 3 if a host broke a rule, and 101 if the output
couldn't be written.

## How the hosts work
- **Areas.** A plain message goes to every host. A message can instead be written in an *area*, such as chess,
  and then it goes only to the hosts that carry that area. No other host relays it.
- **IDs.** A message's *origin* is the host where it was written. A host numbers its own messages attic:1,
  attic:2 and so on, and each area's separately, as in attic/chess:1. It saves the count with the message,
  before anyone hears of it.
- **Pruning.** Each ID that a host posts gets a record. Pruning replaces an unbroken run of records with one
  *mark* for their origin and area, which means "everything up to here". A mark never steps over a gap, so an old
  copy is under the mark and a late message is above it. No clock is involved.
- **Calls.** Each end says `hello` with its marks and remaining records, sends the messages that the other
  lacks, oldest first, and says `done`. The other answers with a `receipt` for what it now has. Each of those is
  one packet. The caller goes first, and then the two ends take turns, a packet at a time, so neither's messages
  wait for the other's whole backlog. A short message doesn't overtake a long one from the same end.
- **Relaying.** A host adds itself to a message's path, and queues it for each neighbor that isn't on the path.
  If the message has an area, the neighbor must also be known to carry it. The message stays queued until that
  neighbor's hello or receipt shows that it has it.
- **Joining.** Hosts know from the start who carries each area, but a host can also *join* one later. A hello
  names the areas that its sender carried when the call connected. Only from that, even if it's late, does a
  neighbor learn of a join, and it never forgets. It then queues all that it has posted in the area, except what
  the hello shows or what has been through the joiner. These messages go behind what's already queued, area by
  area as declared, in the order that it posted them. If that hello is the one that it answers, they go in that
  call.
- **Purging.** Pruning deletes no messages. A host stores an area's messages until a *purge* deletes those that
  it has finished passing on. One that's still queued stays. So does one that it will owe a neighbor whose `join`
  it hasn't yet learned of, even if that join is later in the scenario. So a late joiner still gets the whole
  history.

## Scenarios
A scenario is a text file made of the lines below. A line that begins with # is a comment.

| Line | Meaning |
|-|-|
| `hosts NAME...` | This declares hosts, before any line that names them. |
| `link A B` | This makes two hosts neighbors, so that either may call the other. |
| `area NAME HOST...` | This declares an area, before any line that names it, and the hosts that carry it from the start. |
| `records N` | A host prunes its records for an origin and area once it has more than N of them. The default is 16. |
| `seed N` | The seed decides everything that's random. The default is 1. |
| `at TIME ACTION` | The action happens then. A time is written as in `90s`, `2h` or `1d12h`. |
| `at TIME every TIME [until TIME] ACTION` | The action happens again and again. |
| `end TIME` | The run stops then. |

Hosts, links and areas are the same for a whole run. Calls happen only when the scenario orders them, so a host
with no route of calls to it gets nothing.

| Action | Meaning |
|-|-|
| `write HOST TEXT` | A user writes a message there, for every host. |
| `write HOST/AREA TEXT` | A user writes a message in that area. Unless the host is on the `area` line, this can't start before its first `join`. Within a second, the order of the file decides. |
| `join HOST AREA` | The host carries that area for good, if it doesn't already. If it's down, it makes its joins in order as it restarts, before any waiting write. |
| `call A B` | A phones B, and they trade messages both ways. |
| `prune HOST` | The host prunes all that it can, now. |
| `purge HOST AREA` | The host deletes the messages of that area that it has finished passing on, unless it's down. The trace says `attic purges 2 messages from chess, and keeps 1`. Records, marks and the report don't change. |
| `crash HOST for TIME` | The host goes down, and restarts with only what it saved. |
| `cut A B for TIME` | No call between them gets through. |
| `lose ID to HOST` | The next packet that carries that message, such as `attic:1` or `attic/chess:1`, to that host is lost. |
| `delay ID to HOST by TIME` | That packet is delayed. |
| `repeat ID to HOST after TIME` | That packet arrives, and later so does a copy of it. |
| `randomly lose N%` | From now on, each packet has this chance of being lost. |
| `randomly delay N% up to TIME` | Each packet has this chance of being delayed. |
| `randomly repeat N% up to TIME` | Each packet has this chance of being repeated. |
| `randomly drop N%` | At each packet, the call has this chance of dropping. |
| `randomly crash N% up to TIME` | A host has this chance of crashing as it handles a packet or a write, either before it saves or just after. |
| `calm` | All of the `randomly` faults end. |

`until` ends an order's repeats. Neither it nor `calm` cancels a `lose`, `delay` or `repeat` that's waiting
for a packet. Each repeat waits for a packet of its own, so `at 0s every 1m until 1h lose attic:1 to barn`
loses the next 61 packets that carry that message there, however late they're sent.

## The report
The report lists each message with when and by what path it reached each host. A table then gives, for each
host, the messages that it `posted`, how many of those came `out of order`, the copies that it `refused`, how
many of those came `after pruning`, and its `crashes`. The last three columns are what it still keeps: `records`,
`marks`, and messages `queued` for its neighbors. `records` counts what a real host would keep, and not the
simulator's memory, where an unbroken run of records is just a count.

An area's hosts are those on its `area` line or in a `join` for it. Only they are listed under its
messages, and only they count toward "reached every host". `out of order`, `records` and `marks` go by
origin and area together.

After the totals, even with `--brief` but not with `--runs`, each area has a line, which also counts the
messages that were never written. If the links among its hosts don't connect them all, a second line
gives the groups:

    Area chess: 2 of 3 messages reached its 3 hosts.
    Area chess is split: attic barn | depot

After that, even with `--brief`, it names each `lose`, `delay` or `repeat` line that caught no packet, and
each `delay` or `repeat` line whose late packet never arrived, all in the order of the file:

    Line 4's late packet never arrived: repeat attic:1 to barn
    Line 6 caught no packet: delay attic:2 to barn

A `delay` line's late packet is the one that it delayed, and a `repeat` line's is the copy. It arrives if it's
due by the end, that second included, and its host is up then, even if the host refuses it or crashes handling
it. Another packet with the same message doesn't count.

A line with `every` is listed once, and only if none of its repeats caught a packet, or none of its late packets
arrived. Lines that aim at the same message and host each answer for themselves. None of this changes the exit
code, and `--runs` leaves it out.

## Speed
Each call goes through all that's queued for its peer, and the list of areas that each end carries. So a huge
backlog that takes many calls to clear is slow, and so is a long history that a late joiner takes many calls to
fetch. Long messages take more memory, but hardly more time. Otherwise a call isn't slowed by an area's history,
by how many marks a host has or by a gap that has been filled. Records that wait behind a missing message can
slow it, if news comes while a late hello or receipt is on its way.

A purge goes through all that its host keeps in the area, each time, even if none can be deleted. What's queued
in other areas doesn't slow it. One purge may take over a second on a hub with a huge backlog for hundreds of
neighbors.

These times were measured on one machine, with `--brief`. Machines differ, and yours may take several times as
long.

| Scenario | Time |
|-|-|
| The backlog below, of 100,000 messages | 6 seconds |
| The same, with 2,000 bytes in each message | 6 seconds |
| The same, with a and b each writing `until 50000s` | 7 seconds |
| The same, with a writing `until 25000s` | 0.4 seconds |
| The purges below: 1,000 of them, which each keep 100,000 messages | 2 seconds, or 2 ms a purge |
| The same, with `at 2d call a b`, so that the first purge deletes them all | 0.2 seconds |

This is the backlog's scenario:

    hosts a b
    link a b
    at 0s randomly drop 3%
    at 1s every 1s until 100000s write a Hi
    at 2d every 1h call a b
    end 200d

This is the purges' scenario:

    hosts a b
    link a b
    area x a b
    at 1s every 1s until 100000s write a/x Hi
    at 5d every 1s until 5d999s purge a x
    end 9d

## What's proved, and what's tested
It's proved that no host posts a message twice or reuses an ID, that a late message is still accepted, and that
faultless calls along a route, made one at a time, take a message to every host on it. For an area's message, they
all have to carry the area. Delivery in whole simulated runs is only tested, and so are the scenario reader, the
timing and the report. The sections below give the details. `stet prove` checks the proofs, and
`stet test --scripts` runs the tests.

### Proved of one host
These hold for any series of writes, joins, packets, prunes, purges and restarts:
- It never posts an ID twice. A message that's written there gets an ID that it has never used, and no
  number is skipped.
- It posts any message from another origin that it hasn't posted before, however late or out of order,
  if it's plain or from an area that it carries.
- It has more records for an origin and area than the limit only while they all wait behind a missing
  message.
- It queues each post for just the neighbors that aren't on the path and, if it has an area, are known to
  carry it. The message leaves a neighbor's queue when that neighbor says it has it, and at no other time.
- It takes up an area just when it joins, and learns of a neighbor's just when that neighbor's hello names
  it. It never loses either.
- On learning of a join, it queues just the unpurged posts in that area that the hello doesn't show and that
  haven't been through that neighbor, whatever was pruned. They go behind what's queued, in the order given
  above.
- A purge keeps the area's messages that are queued, or that it will owe a neighbor whose join it hasn't yet
  learned of, and deletes the rest. It changes no other area, and no queue, record, mark or call. Nothing
  that's queued has ever been purged.
- What it has purged from an area and what it keeps add up to what it has posted there. That the trace
  gives those counts is only tested.
- It opens a call with a hello. It answers the peer's first hello with just the queued messages that the
  hello lacks, in order, and then `done`. It answers the peer's `done` with a receipt, and says nothing
  else.
- Its hellos and receipts cover exactly the messages that it has posted, and its hellos name exactly the
  areas that it carries.
- Putting its marks and records in a hello or a receipt takes no new memory, and nor does putting a queued
  message's text and path in a packet.
- It never panics, so long as its packets come from its neighbors, what it's sent or asked to write is
  plain or in an area that it carries, and it has numbers left, of which there are 9 billion billion.

### Proved of all the hosts together
These hold after every step of every simulated run, whatever the faults:
- Whatever a host has posted, each of its neighbors has posted too, or it's still queued for that neighbor.
  For an area's message, that's each neighbor that the host knows to carry the area.
- No host is sent, or posts, a message from an area that it doesn't carry, however late the packet. For a
  user's own write, that rule is checked on every write. That the scenario reader refuses any write that
  would fail the check, and that a restarted host joins before it writes, is only tested.
- Whatever a host has purged, each neighbor that carries the area or ever will has already posted. That
  rests on every join being known from the start of the run, which is checked on every join.
- No host forgets that it posted a message, even a purged one, and a host that handles a message has then
  posted it, now or earlier.
- An ID stands for one text. Every post has the text that was written under its ID.
- A post's path runs from its origin to the host that posts it, with no host twice, and every host on it
  has posted it. The path of a message that's being sent ends with its sender.
- A crash takes its host down, and changes no disk. The host restarts with just what it had saved, and
  on no call. That it forgets its redials, which the simulator keeps for it, is only tested.
- No packet, however late, says that a host has a message that it hasn't.

### Proved of delivery
Start from any state that faults can leave. After one good call between two neighbors, each has every
message that either had. After one good call on each link of a route, in order, every host on the route
has all that the first one had. For an area's message, this holds if both neighbors, or all the hosts
on the route, carry the area by then. It doesn't matter how late they joined, whether any host had
learned of it, or what was purged.

A good call is one between hosts that are up, which doesn't drop, in which no packet is lost, delayed or
repeated, and during which no late packet turns up.

That proof, in src/delivery.stet, uses the simulator's hosts but makes its own calls, one at a time. Delivery
by the simulator's calls, with late packets and other calls going on, is only tested. It has one known
exception: a late hello from before a join can put off an area's messages until a later call.

### Proved of a call's line
- While both ends have a packet waiting, neither sends two in a row. The caller goes first.
- Each end's packets go in the order that they were queued, and a new one never displaces the packet
  that's on the line. The line is left idle only if neither end has anything.

Those claims, in src/line.stet, are about how a line picks its next packet. That the simulator asks it at
the right moments, and sends what it picks, is only tested.

### Proved of `lose`, `delay` and `repeat`
A scenario's line counts as having caught a packet just when its own fault decides what happens to one, and
nothing undoes that. That the report lists exactly the other lines, under their own numbers, is only tested.
So is which lines it lists for a late packet that never arrived.

### Where the proofs stop
- They take a save to be all or nothing, as it is in the simulator.
- They don't say that a run follows its scenario. That it has the scenario's hosts, links, areas, joins and
  record limit, and that each order and restart happens when it's due, is only tested.
- They say nothing of a step that never ends, or of a panic in the simulator around the hosts. That
  neither happens is only tested.
- An event never tells of a post that its host doesn't have. That each post has just one event is only
  tested, and so are the other events and the report.

### Only tested
- Messages are delivered in whole runs. The tests use generated networks, areas, joins and faults, and also runs
  with 100 hosts and with 100,000 messages.
- A host that's down skips a purge, and makes its joins as it restarts.
- A purge changes nothing in a run but its own line of the trace, and what later purges count.
- The network is as harsh as it says. Every fault can strike every kind of packet, at the chance that's given.
  Late packets arrive when they're due, and a crash before a save loses that work.
- Packets travel only along links, so each step of a path is a link.
- The same scenario and seed give the same run. The compiler does check that the simulator uses no clock, file or
  outside source of chance.
- Waiting `lose`, `delay` and `repeat` orders, records and one area's history don't slow a run down as they pile
  up. A scenario with many hosts and links starts quickly.
- Calls stay quick with many marks, after a filled gap and with long messages. What's queued in other areas
  doesn't slow a purge. The times under "Speed", and the memory that late packets take, were only measured by
  hand.
- Calls take turns in whole runs, and the report lists just the faults that caught nothing or whose late packets
  never arrived. Both are checked on generated scenarios, against what the run's events show.
- Calls and redials are timed as NOTES.md says. The scenario reader, the trace and the report work as this page
  says.

### Checked as it runs
Every run is audited by a ledger that never prunes, for a double post, a reused ID, a new message that was
refused, a text that nobody wrote or a post from an area that its host doesn't carry.

## Finding your way in the code
- src/host.stet has the rules that a host follows, and src/promises.stet spells out what it's proved to do.
- src/store.stet is a host's disk. Its records are in src/seen.stet, its queues in src/outboxes.stet, and the
  messages that it stores in src/history.stet. None of these files knows of the simulator.
- src/fleet.stet holds all of a run's hosts, and the claims that join them. src/network.stet runs a scenario on
  them, with the faults in src/faults.stet.
- src/parser.stet reads a scenario, src/ledger.stet audits a run, and src/report.stet and src/trace.stet put it
  into words.
- src/proofs has the lemmas, which only guide the prover.
- A module's own tests are beside it. src/tests has those of whole runs, by topic, and src/tests/generated checks
  generated scenarios against separate models. The scripts in test/ try the built program, mostly for speed.
- NOTES.md lists the rules that must always hold, and the finer ones that this page leaves out.
