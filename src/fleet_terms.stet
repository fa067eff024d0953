// The words that the claims about a fleet use. None of this runs.
part of fleet

pub spec fn Fleet.has(self, host: HostId) -> Bool { 0 <= Int(host) < @machines.size }

pub spec fn Fleet.is_linked(self, host: HostId, neighbor: HostId) -> Bool {
  @has(host) and @machines[Int(host)].store().outboxes.has_neighbor(neighbor)
}

pub spec fn Fleet.outbox(self, host: HostId, neighbor: HostId) -> [Message] {
  if @is_linked(host, neighbor) { @machines[Int(host)].store().outboxes.of(neighbor) } else { [] }
}

pub spec fn Fleet.archived(self, host: HostId, area: AreaId) -> [Message] {
  if @has(host) { @machines[Int(host)].store().history.archived(area) } else { [] }
}

// Every host carries the plain messages, and its neighbors know that.
pub spec fn Fleet.carries(self, host: HostId, area: AreaId?) -> Bool {
  if area is some(named) {
    @has(host) and @machines[Int(host)].store().areas.has(named)
  } else {
    true
  }
}

pub spec fn Fleet.knows_carrier(self, host: HostId, neighbor: HostId, area: AreaId?) -> Bool {
  @is_linked(host, neighbor) and is_carrier(@machines[Int(host)].store().carriers, neighbor, area)
}

pub spec fn Fleet.has_posted(self, host: HostId, id: MessageId) -> Bool {
  @has(host) and @machines[Int(host)].store().history.posted.has(id)
}

spec fn Fleet.has_purged(self, host: HostId, id: MessageId) -> Bool {
  @has(host) and @machines[Int(host)].store().history.purged.has(id)
}

spec fn Fleet.may_join(self, host: HostId, area: AreaId) -> Bool { @joins.has((host, area)) }

spec fn Fleet.will_want(self, host: HostId, id: MessageId) -> Bool {
  id.area is some(area) and (@carries(host, area) or @may_join(host, area))
}

// These are just the neighbors of this host that have joined the area or are going to.
pub spec fn Fleet.are_joiners(self, joiners: [HostId], host: HostId, area: AreaId) -> Bool {
  every neighbor: HostId {
    joiners.has(neighbor) == (@is_linked(host, neighbor) and @may_join(neighbor, area))
  }
}

// The neighbor has posted this message, or the host has it queued for that neighbor.
spec fn Fleet.is_provided(self, host: HostId, neighbor: HostId, id: MessageId) -> Bool {
  @has_posted(neighbor, id) or @outbox(host, neighbor).any(message => message.id == id)
}

pub spec fn Fleet.awaits_hello(self, host: HostId, peer: HostId) -> Bool {
  @has(host) and @machines[Int(host)] is :up(running) and running.awaits_hello(peer)
}

// A user wrote this text under this ID. Its path runs from its origin to the host that holds this
// copy, with no host twice, and every host on it has posted it.
pub spec fn Fleet.is_genuine(self, message: Message, holder: HostId) -> Bool {
  @written.has((message.id, message.text))
    and message.path.first() == message.id.origin
    and message.path.last() == holder
    and (every host in message.path { message.path.count_of(host) == 1 })
    and every host in message.path { @has_posted(host, message.id) }
}

pub spec fn Fleet.has_posted_all(self, host: HostId, summary: Seen) -> Bool {
  every id: MessageId {
    if summary.has(id) { @has_posted(host, id) }
  }
}

// A host only says what's true, and that stays true however long the packet takes to arrive.
pub spec fn Fleet.is_truthful(self, from: HostId, packet: Packet) -> Bool {
  match packet {
    :hello(summary, areas) => {
      @has_posted_all(from, summary) and every area in areas { @carries(from, area) }
    }
    :receipt(summary) => @has_posted_all(from, summary)
    :message(message) => @is_genuine(message, from)
    :done => true
  }
}

// A packet may go to this host unless it has a message from an area that the host doesn't carry.
pub spec fn Fleet.is_welcome(self, to: HostId, packet: Packet) -> Bool {
  if packet is :message(message) { @carries(to, message.id.area) } else { true }
}

// The hosts and links are the same, and nothing that was written, posted, joined or learned has
// been forgotten.
pub spec fn Fleet.follows(self, earlier: Fleet) -> Bool {
  (every message in earlier.written { @written.has(message) })
    and (every host: HostId { @has(host) == earlier.has(host) })
    and (every a: HostId, b: HostId { @is_linked(a, b) == earlier.is_linked(a, b) })
    and (every host: HostId, area: AreaId {
      if earlier.carries(host, area) { @carries(host, area) }
    })
    and (every a: HostId, b: HostId, area: AreaId {
      if earlier.knows_carrier(a, b, area) { @knows_carrier(a, b, area) }
    })
    and every host: HostId, id: MessageId {
      if earlier.has_posted(host, id) { @has_posted(host, id) }
    }
}

pub spec fn Fleet.differs_only_at(self, id: HostId, earlier: Fleet) -> Bool {
  @machines.size == earlier.machines.size and every index, machine in @machines {
    index == Int(id) or identical(machine, earlier.machines[index])
  }
}

// A call opens with a hello that names every area that its sender carries, and whoever hears one
// knows of those from then on. What one host does leaves the others' calls alone.
pub spec fn Fleet.has_followed_hellos(
  self,
  id: HostId,
  input: Input,
  output: Output,
  earlier: Fleet,
) -> Bool {
  (if input is :connect(peer) { @awaits_hello(id, peer) and output.packets is [:hello(_, _)] })
    and (if output.packets is [:hello(_, areas)] {
      every area: AreaId { areas.has(area) == @carries(id, area) }
    })
    and (if input is :receive(peer, :hello(_, areas)) {
      every area in areas { @knows_carrier(id, peer, area) }
    })
    and every other: HostId, peer: HostId {
      other == id or @awaits_hello(other, peer) == earlier.awaits_hello(other, peer)
    }
}

// The reply to a call's first hello has every message that the peer lacks in the areas that it's
// known to carry, however old the hello.
pub spec fn Fleet.has_answered_in_full(
  self,
  id: HostId,
  input: Input,
  output: Output,
  earlier: Fleet,
) -> Bool {
  if input is :receive(peer, :hello(_, _)) and earlier.awaits_hello(id, peer) {
    every posted: MessageId {
      if @knows_carrier(id, peer, posted.area)
          and @has_posted(id, posted)
          and not @has_posted(peer, posted) {
        output.packets.any(packet => packet is :message(message) and message.id == posted)
      }
    }
  } else {
    true
  }
}
