# Notes

## Rules that must always hold
1. No host posts a message twice, even when a copy turns up after its record was pruned.
2. A message that's merely late or out of order is still accepted.
3. Once calls get through without dropping, a plain message reaches every host. An area's message reaches
   each host that's connected to its origin through hosts that carry the area, however late any of them
   joined, and whatever was pruned or purged.
4. A host never uses an ID twice, however often it crashes and restarts.
5. Records don't pile up: a host keeps more than its limit for an origin and area only while it waits
   for a missing message from there.
6. The same scenario with the same seed gives the same run.
7. While both ends of a call have a packet waiting, neither sends two in a row, whatever the faults.
8. A `lose`, `delay` or `repeat` line is listed as having caught no packet exactly when it caught none. A
   `delay` or `repeat` line's late packet is listed as never having arrived exactly when the line caught a
   packet and none of its late packets arrived.
9. No host is ever sent, or posts, a message from an area that it doesn't carry.
10. A purge never deletes a message that's still queued for a neighbor.
11. What a host has purged from an area so far, and what it keeps, add up to what it has posted there,
    whatever crashes or late copies there were.

## Other rules
These are the ones that neither SPEC.md nor README.md gives.

### Calls
- A host has one modem. If either end is busy, the caller redials after 30 seconds to 5 minutes, and further
  orders for that call are skipped meanwhile. A redial comes after all else in its second, so it can have a
  modem that came free in that second, but it needs both at once. A call that gets no answer isn't redialed.
- A packet takes a second, and one more for every 240 bytes of message text. So a hello takes one second,
  however many records it lists.
- A turn is one packet, of any kind or length, and is over when that packet's time is, whether it arrived, was
  lost or was delayed. An end with nothing waiting misses its turn, and the call ends when neither has anything.
  A late packet's arrival takes no turn. If it comes in the second that a turn ends, any answer to it is waiting
  for the next turn.

### Faults
- A packet is never forged or garbled, a host never lies, and a disk never loses what was saved.
- Posting, recording and queuing a message are one save. So are learning of a join and queuing the area's
  messages. A `join` or a `purge` is saved at once, and `randomly crash` never strikes it.
- A host that's down skips its calls and prunes, and a late packet that reaches it is lost. Otherwise a late
  packet arrives even if its call has ended, its link is cut or `calm` has come.
- A user whose host is down, or crashes before saving, writes the message when it restarts. If the run ends
  first, the message is listed as never written, and counts as not having arrived.
- Crashes of one host that overlap, or cuts of one link, last until the latest of their ends.
- A packet that `lose`, `delay` or `repeat` catches isn't also lost, delayed or repeated at random. If several
  are aimed at one message and host, they catch one packet each, in order. None catches a late packet as it
  arrives, or the packet at which a call drops, which is never sent. One may name an origin or a host that
  never carries the area, and then catches nothing.

### Areas
- A host learns of a neighbor's join even if it doesn't carry that area itself. If the hello with that news
  isn't the one that it answers, the area's messages wait for the next hello that it does answer.
- If a host is down from its `join` until the end, the join is never made and the trace doesn't show it, but
  the host still counts as one of the area's.
- Until a host learns of a neighbor's `join`, its purges keep each message that hasn't been through that
  neighbor, even if another host could supply it, or the join is never made. Those count under `keeps`, but
  not under `queued`.
- Whether an area is split goes by all of its hosts and the `link` lines, whatever calls, cuts or crashes there
  were. Hosts are listed in the order of the `hosts` lines, and not of the `area` line.

### Scenarios and output
- Orders that are due at once run in the order of the file, after any restart that's due then. Restarts go in
  the order that the hosts were declared. A host's first `join` is the earliest in time, wherever it is in the
  file.
- `until` and `end` include their own second, and an order that starts after `end` is refused.
- Names are made of ASCII letters, digits, dots, dashes and underscores, and case matters. An area may have the
  same name as a host.
- A message is one line. Control characters in it are shown as U+FFFD.
- The trace shows a prune that the scenario orders, but not one that a host makes at its limit.

### Memory
- Random delays and repeats don't double the memory of 50 hosts that have each written in 50 areas.
