# Notes

## Open questions
None.

## Rules that must always hold
1. No host posts a message twice, even when a copy turns up after its record was pruned.
2. A message that's merely late or out of order is still accepted.
3. Once calls get through, a plain message reaches every host. An area's message reaches each host that's
   connected to its origin through hosts that carry the area, however late any of them joined, and
   whatever was pruned or purged.
4. A host never uses an ID twice, however often it crashes and restarts.
5. Records don't pile up: a host keeps more than its limit for an origin and area only while it waits
   for a missing message from there.
6. The same scenario with the same seed gives the same run.
7. While both ends of a call have a packet waiting, neither sends two in a row, whatever the faults.
8. A `lose`, `delay` or `repeat` line is listed as having caught no packet exactly when it caught none. A
   `delay` or `repeat` line's late packet is listed as never having arrived exactly when the line caught a
   packet and none of its late packets arrived.
9. No host is ever sent, or posts, a message from an area that it doesn't carry.
10. A purge never deletes a message that's still queued for a neighbor.
11. What a host has purged from an area so far, and what it keeps, add up to what it has posted there,
    whatever crashes or late copies there were.

## Other rules
- Posting, recording and queuing a message are one save, which a crash leaves whole or undone.
- What's saved stays saved: a host doesn't lose its disk or go back to a backup.
- Hosts, links and areas are the same for a whole run, and a host never leaves an area.
- Hosts don't lie, and packets are never forged or garbled.
- Records may wait behind a missing message, as rule 5 says, however many there are. A hello lists them
  all in its one second. A gap that has been filled doesn't slow later calls.
- A call with nothing to send isn't slowed by how many marks its hosts have. Random delays and repeats don't
  double the memory of 50 hosts that have each written in 50 areas.
- A huge backlog that takes many dropped calls to clear may be as slow as README.md says. Its figures have
  to stay true. Each gives its scenario, and says that machines differ. Long messages don't make it slower.
- Calls happen only when the scenario orders them. A host with no route of calls to it gets nothing.
- A host has one modem. If either end is busy, the caller redials after 30 seconds to 5 minutes, and
  further orders for that call are skipped meanwhile. A call that gets no answer isn't redialed, and a
  caller that crashes forgets its redials.
- A redial comes after all else in its second, so it can have a modem that came free in that second.
  It needs both modems at once, so hosts whose modems are never both free never connect.
- A call carries one packet at a time. Each takes a second, and one more for every 240 bytes of text.
- The ends take turns of one packet, of any kind or length, and the caller's hello goes first. When a
  packet's time on the line is over, it's the other end's turn, whether it arrived, was lost or was delayed.
- If the end whose turn it is has nothing waiting, the other sends again at once. If neither has anything,
  the call ends. Each end's packets go in the order that it made them, so short messages don't overtake a
  long one that keeps failing.
- The arrival of a delayed packet or a repeated copy takes no turn, and never displaces the packet that's
  on the line. If it comes in the second that a turn ends, any answer to it is waiting for the next turn.
- A call that drops hasn't "got through" for rule 3, but its ends share it in the same way.
- A host that's down skips its calls, prunes and purges, and a late packet that reaches it is lost.
- A user whose host is down, or crashes before saving, writes the message when it restarts. If the run
  ends first, the message is listed as never written, and counts as not having arrived.
- A delayed or repeated packet arrives even if its call has ended, its link is cut or `calm` has come.
- Crashes of one host that overlap, or cuts of one link, last until the latest of their ends.
- A packet that `lose`, `delay` or `repeat` catches isn't also lost, delayed or repeated at random. If
  several are aimed at one message and host, they catch one packet each, in order. A packet at which
  the call drops is never sent, so nothing catches it. Nor does anything catch a late packet as it arrives.
- Orders that are due at once run in the order of the file, after any restart that's due then. Restarts
  go in the order that the hosts were declared.
- `until` and `end` include their own second, and an order that starts after `end` is refused.
- `until` ends an order's repeats. Neither it nor `calm` cancels a `lose`, `delay` or `repeat` that's waiting
  for a packet.
- Names are made of ASCII letters, digits, dots, dashes and underscores, and case matters.
- A message is one line. Control characters in it are shown as U+FFFD.
- The trace shows a prune that the scenario orders, but not one that a host makes at its limit.
- An area may have the same name as a host.
- A host keeps each message that it has posted in an area until a purge deletes it. Those aren't records, and
  are never pruned. However many there are, only a purge or a hello with news of a join goes through them.
- A late joiner gets the whole history. Sysops know of joins in advance, and their purges keep what the joiner
  will be owed.
- For a neighbor whose `join` it hasn't learned of, a purge keeps each message that hasn't been through that
  neighbor, even if another host could supply it, or the join is never made. Those count under `keeps`, but not
  under `queued`. It keeps nothing for a neighbor that isn't one of the area's hosts.
- What's queued in other areas doesn't slow a purge.
- One purge may take over a second on a hub with a huge backlog for hundreds of neighbors.
- A purge is saved at once, and `randomly crash` never strikes it. It changes nothing in a run but its own
  line of the trace, and what later purges count.
- A host learns of a neighbor's join even if it doesn't carry that area itself. It learns nothing from a
  message or a receipt.
- Learning of a join and queuing the area's messages are one save. If the hello isn't the one that the host
  answers, those messages wait for the next hello that it does answer.
- A late hello from before a join may put off that area's messages until a later call.
- A join is saved at once, and `randomly crash` never strikes it. If its host is down until the end, the join
  is never made and the trace doesn't show it, but the host still counts as one of the area's.
- A host's first `join` is the earliest in time, wherever it is in the file.
- A `lose`, `delay` or `repeat` may name an origin or a host that never carries the area. It catches nothing.
- Whether an area is split goes by all of its hosts and the `link` lines, whatever calls, cuts or crashes
  there were. Hosts are listed in the order of the `hosts` lines, and not of the `area` line.
