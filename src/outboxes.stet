// The messages that a host has yet to pass on to each of its neighbors.
import ./counts { Counts, count_in, is_counted }
import ./message { AreaId, HostId, Message, MessageId }
import ./seen { Seen }

// Pairs of a neighbor and an area that it's known to carry.
pub type Carriers = Set<(HostId, AreaId)>

pub spec fn is_carrier(carriers: Carriers, neighbor: HostId, area: AreaId?) -> Bool {
  if area is some(named) { carriers.has((neighbor, named)) } else { true }
}

pub type Outboxes {
  // For each neighbor, the messages that it isn't yet known to have, oldest first.
  queues: Map<HostId, List<Message>>,
  // An index of the queues, so that a purge needn't read them.
  counts: Counts = Counts.new(),
}
  // The index is never out of date.
  claim every id: MessageId { @counts.of(id) == total_count(@queues, id) }

spec fn total_count(queues: Map<HostId, List<Message>>, id: MessageId) -> Int {
  // A map and a list each hold at most 2^56 items, so a count fits in an i128 with room to spare.
  claim 0 <= result <= 1 << 112 by {
    sum_bounds(queues.values(), queue => count_in(queue, id), 0, 1 << 56)
  }

  queues.values().sum(queue => count_in(queue, id))
}

pub fn Outboxes.new(neighbors: [HostId]) -> Outboxes {
  claim every host: HostId { result.has_neighbor(host) == neighbors.has(host) }
  claim every host: HostId { result.of(host).is_empty() }

  Outboxes { queues: Map.of(neighbors, neighbor => (neighbor, List<Message>())) }
}

pub fn Outboxes.has_neighbor(self, neighbor: HostId) -> Bool { @queues.has(neighbor) }

pub fn Outboxes.neighbors(self) -> List<HostId> { @queues.keys() }

// Each neighbor keeps its outbox, even when it's empty, and nobody else gets one.
pub spec fn Outboxes.has_same_neighbors(self, before: Outboxes) -> Bool {
  every host: HostId { @has_neighbor(host) == before.has_neighbor(host) }
}

// What's queued for a host, which is nothing unless it's a neighbor.
pub fn Outboxes.of(self, host: HostId) -> [Message] {
  if @queues.get(host) is some(queue) { queue } else { [] }
}

// Counts a message once for each neighbor that it's waiting for.
pub fn Outboxes.message_count(self) -> Int { @queues.map((_, queue) => queue.size).sum() }

pub spec fn Outboxes.holds(self, id: MessageId) -> Bool {
  any host: HostId { @of(host).any(message => message.id == id) }
}

// Whether an area's message is still queued for any neighbor.
pub fn Outboxes.is_waiting(self, id: MessageId) -> Bool {
  claim if is_counted(id) { result == @holds(id) }

  @counts.of(id) != 0
}

// The message has joined the outbox of each neighbor that's known to carry its area and that it
// hasn't visited, and no outbox has changed in any other way.
pub spec fn Outboxes.has_queued(
  self,
  message: Message,
  carriers: Carriers,
  before: Outboxes,
) -> Bool {
  @has_same_neighbors(before) and every host: HostId {
    @of(host)
      == if before.has_neighbor(host)
          and is_carrier(carriers, host, message.id.area)
          and not message.path.has(host) {
            before.of(host) + [message]
          } else {
            before.of(host)
          }
  }
}

pub fn Outboxes.queue(edit self, message: Message, carriers: Carriers) {
  claim @has_queued(message, carriers, old self)

  var count = 0
  for neighbor, edit queue in @queues {
    invariant every id: MessageId {
      total_count(@queues, id)
        == total_count(old @queues, id)
          + if id == message.id and is_counted(id) { count } else { 0 }
    }

    if message.id.area is some(area) and not carriers.has((neighbor, area)) { continue }
    if message.path.has(neighbor) { continue }
    queue.push(message)
    count += 1
  }

  @counts.add(message.id, count)
}

// The messages are behind what was queued for this neighbor, and no other outbox has changed.
pub spec fn Outboxes.has_appended(
  self,
  neighbor: HostId,
  messages: [Message],
  before: Outboxes,
) -> Bool {
  @has_same_neighbors(before) and every host: HostId {
    @of(host) == if host == neighbor { before.of(host) + messages } else { before.of(host) }
  }
}

pub fn Outboxes.append(edit self, neighbor: HostId, take messages: List<Message>) {
  claim @has_appended(neighbor, old messages, old self)

  edit queue = @queues.get(neighbor) else panic("calls are only made between neighbors")
  @counts.step_each(messages, 1, _ => true)
  queue.append(messages)
}

// Just what the summary shows has left this neighbor's outbox, and no other outbox has changed.
pub spec fn Outboxes.has_released(self, neighbor: HostId, summary: Seen, before: Outboxes) -> Bool {
  @has_same_neighbors(before) and every host: HostId {
    @of(host)
      == if host == neighbor {
        before.of(host).filter(message => not summary.has(message.id))
      } else {
        before.of(host)
      }
  }
}

pub fn Outboxes.release(edit self, neighbor: HostId, summary: Seen) {
  claim @has_released(neighbor, summary, old self)

  edit queue = @queues.get(neighbor) else panic("calls are only made between neighbors")
  @counts.step_each(queue, -1, id => summary.has(id))
  queue.retain(message => not summary.has(message.id))
}
