# Notes

## Open questions
- **Is posting a message part of a save?** The spec doesn't say. Here a host posts a message, records
  its ID and queues it for its neighbors in one save, which a crash leaves whole or undone. If the
  board were a separate file, a crash between the two writes would have to repeat or lose a post.
- **Can a host lose its disk, or go back to a backup?** Taken as no: what was saved stays saved.
- **Can hosts or links join during a run?** Taken as no. A host lets go of a message once its
  neighbors have it, so a newcomer would need some other way to get the old ones.
- **Do hosts lie?** Taken as no. Packets are lost, delayed and repeated, but never forged or garbled.

## Rules that must always hold
1. No host posts a message twice, even when a copy turns up after its record was pruned.
2. A message that's merely late or out of order is still accepted.
3. Every message reaches every host once calls get through.
4. A host never uses an ID twice, however often it crashes and restarts.
5. Records don't pile up: a host keeps more than its limit only while it waits for a missing message.
6. The same scenario with the same seed gives the same run.
