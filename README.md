# Dial-up message relay simulator

Bulletin hosts spread messages by phoning one another. This program has the rules that each host
follows, and a simulated network in which calls drop, packets are lost, delayed or repeated, and hosts
crash. You give it a scenario, and it shows what arrived where.

Build it with `stet build`, which writes tmp/main. Then:

    tmp/main examples/late-copy.txt --trace     # every event, and then the report
    tmp/main examples/storm.txt --brief         # just the totals
    tmp/main examples/storm.txt --seed 7        # the same scenario with other luck
    tmp/main examples/storm.txt --runs 100      # a line for each of 100 seeds

With no file, it reads standard input. It exits with 0 if every message reached every host, 1 if some
hadn't by the end, 2 for a bad scenario or option, 3 if a host broke a rule, and 101 if the output
couldn't be written.

Each call goes through all that's queued for its peer, and all records that wait behind a missing
message. So a huge backlog that takes many calls to clear is slow: with `randomly drop 3%`, 25,000 queued
messages take under a second, and 100,000 take 13 to 15 seconds, whether one end has them all or each
has half.

## How the hosts work
- **IDs.** A host numbers its own messages attic:1, attic:2 and so on. The count is saved with the
  message, before anyone hears of it.
- **Pruning.** Each ID that a host posts gets a record. Pruning replaces an unbroken run of records
  with one *mark* for their origin, which means "everything up to here". A mark never steps over a gap,
  so an old copy is under the mark and a late message is above it. No clock is involved.
- **Calls.** Each end says `hello` with its marks and remaining records, sends the messages that the
  other lacks, and says `done`. The other answers with a `receipt` for what it now has. The two
  ends take turns, a packet at a time, so neither's messages wait for the other's whole backlog.
- **Relaying.** A host adds itself to a message's path, and queues it for each neighbor that isn't on
  the path. It stays queued until that neighbor's hello or receipt shows that it has it.

The rules are in src/host.stet, src/store.stet and src/seen.stet, which know nothing of the simulator.
src/fleet.stet holds all of a run's hosts, and the claims that join them.

## Scenarios
    # A line that begins with # is a comment.
    hosts attic barn
    link attic barn
    at 0s write attic Hello, world
    at 1h every 2h call attic barn
    at 0s randomly lose 30%
    end 2d

| Line | Meaning |
|-|-|
| `hosts NAME...` | Declares hosts, before any line that names them. |
| `link A B` | Makes two hosts neighbors, so that either may call the other. |
| `records N` | A host prunes an origin's records once it has more than N of them. The default is 16. |
| `seed N` | Decides everything that's random. The default is 1. |
| `at TIME ACTION` | Does something. A time is written as in `90s`, `2h` or `1d12h`. |
| `at TIME every TIME [until TIME] ACTION` | Does it again and again. |
| `end TIME` | When the run stops. |

| Action | Meaning |
|-|-|
| `write HOST TEXT` | A user writes a message there. |
| `call A B` | A phones B, and they trade messages both ways. |
| `prune HOST` | The host prunes all that it can, now. |
| `crash HOST for TIME` | It goes down, and restarts with only what it saved. |
| `cut A B for TIME` | No call between them gets through. |
| `lose ID to HOST` | Loses the next packet that carries that message, such as `attic:1`, to that host. |
| `delay ID to HOST by TIME` | Delays that packet. |
| `repeat ID to HOST after TIME` | Delivers that packet, and later a copy of it. |
| `randomly lose N%` | From now on, each packet has this chance of being lost. |
| `randomly delay N% up to TIME` | The same, for being delayed. |
| `randomly repeat N% up to TIME` | The same, for being repeated. |
| `randomly drop N%` | The chance, at each packet, that the call drops. |
| `randomly crash N% up to TIME` | The chance that a host crashes as it handles a packet or a write, either before it saves or just after. |
| `calm` | Ends all of the `randomly` faults. |

## The report
It lists each message with when and by what path it reached each host. A table then gives, for each
host, the messages that it `posted`, how many of those came `out of order`, the copies that it
`refused`, how many of those came `after pruning`, and its `crashes`. The last three columns are what it
still keeps: `records`, `marks`, and messages `queued` for its neighbors.

After the totals, even with `--brief`, it names each `lose`, `delay` or `repeat` line that caught no
packet, in the order of the file:

    Line 6 caught no packet: delay attic:2 to barn

A line with `every` is listed once, and only if none of its repeats caught a packet. Lines that aim at the
same message and host each answer for themselves. None of this changes the exit code, and `--runs` leaves
it out.

## What's proved, and what's tested
### Proved of one host
These hold for any series of writes, packets, prunes and restarts:
- It never posts an ID twice. A message that's written there gets an ID that it has never used, and no
  number is skipped.
- It posts any message from another origin that it hasn't posted before, however late or out of order.
- It has more records for an origin than the limit only while they all wait behind a missing message.
- It queues each post for every neighbor that isn't on the path. The message leaves that outbox when
  that neighbor says it has it, and at no other time. No outbox is ever added or removed.
- It opens a call with a hello. It answers the peer's first hello with just the queued messages that the
  hello lacks, in order, and then `done`. It answers the peer's `done` with a receipt, and says nothing
  else.
- Its hellos and receipts cover exactly the messages that it has posted.
- It never panics, so long as its packets come from its neighbors and it has numbers left, of which
  there are 9 billion billion.

### Proved of all the hosts together
These hold after every step of every simulated run, whatever the faults:
- Whatever a host has posted, each of its neighbors has posted too, or it's still queued for that neighbor.
- No host forgets a post, and a host that handles a message has then posted it, now or earlier.
- An ID stands for one text. Every post has the text that was written under its ID.
- A post's path runs from its origin to the host that posts it, with no host twice, and every host on it
  has posted it. The path of a message that's being sent ends with its sender.
- A crash takes its host down, and changes no disk. The host restarts with just what it had saved, and
  on no call. That it forgets its redials, which the simulator keeps for it, is only tested.
- No packet, however late, says that a host has a message that it hasn't.

### Proved of delivery
Start from any state that faults can leave. After one good call between two neighbors, each has every
message that either had. After one good call on each link of a route, in order, every host on the route
has all that the first one had. A good call is one between hosts that are up, in which no packet is lost
or delayed and which doesn't drop.

That proof, in src/delivery.stet, uses the simulator's hosts but makes its own calls, one at a time. That
the simulator's good calls do as much, with late packets and other calls going on, is only tested. So is
that it makes the calls that a scenario orders, and so that a whole run ends with every message delivered.

### Proved of a call's line
- While both ends have a packet waiting, neither sends two in a row. The caller goes first.
- Each end's packets go in the order that they were queued, and a new one never displaces the packet
  that's on the line. The line is left idle only if neither end has anything.

Those claims, in src/line.stet, are about how a line picks its next packet. That the simulator asks it at
the right moments, and sends what it picks, is only tested.

### Proved of `lose`, `delay` and `repeat`
A line is marked as having caught a packet just when its own fault decides what happens to one, and the
mark stays. That the report lists exactly the lines with no mark, under their own numbers, is only tested.

### Where the proofs stop
- They take a save to be all or nothing, as it is in the simulator.
- They say nothing of a step that never ends, or of a panic in the simulator around the hosts. That
  neither happens is only tested.
- An event never tells of a post that its host doesn't have. That each post has just one event is only
  tested, and so are the other events and the report.

### Only tested
- Delivery in whole runs, on generated networks and faults, and with 100 hosts and with 100,000 messages.
- That the network is as harsh as it says: every fault can strike every kind of packet, at the chance
  that's given, late packets arrive when they're due, and a crash before a save loses that work.
- That packets travel only along links, and so that each step of a path is a link.
- That the same scenario and seed give the same run. The compiler does check that the simulator uses no
  clock, file or outside source of chance.
- That traps, records, hosts and links don't slow a run down as they pile up.
- That calls take turns in whole runs, and that the report lists just the faults that caught nothing. Both
  are checked on generated scenarios, against what the run's events show.
- The timing of calls and redials, the scenario reader, the trace and the report.

### Checked as it runs
Every run is audited by a ledger that never prunes, for a double post, a reused ID, a new message that was
refused or a text that nobody wrote.
