// The machines that all of the hosts run on. Only this module can give a host an input, or crash or
// restart it.
import ./clock { Seconds }
import ./host { Host, Input, Output, Packet }
import ./message { HostId, Message, MessageId }
import ./scenario { Site }
import ./store { Store }

// All that's left of a host that has crashed is its disk.
type Machine = up(Host) | down(disk: Store, until: Seconds)

fn Machine.store(self) -> read Store {
  match self {
    :up(host) => host.store
    :down(disk, _) => disk
  }
}

// These two move the disk from one state to the other, since a backlog can be too large to copy.
fn Machine.stopped(take self, back_at: Seconds) -> Machine {
  match take self {
    :up(host) => :down(host.into_store(), back_at)
    :down(disk, until) => :down(disk, max(until, back_at))
  }
}

fn Machine.started(take self) -> Machine {
  match take self {
    :up(host) => :up(host)
    :down(disk, _) => :up(Host.start(disk))
  }
}

pub type Fleet {
  // A HostId is a position in this list.
  machines: List<Machine>,
  // Every message that a user has written anywhere. It exists only in proofs.
  written: ProofOnly<List<(MessageId, Text)>> = proof_only([]),
}
  claim every index, machine in @machines { machine.store().owner == HostId(index) }

  // An ID stands for one message, and no host has it before its origin does.
  claim every (id, _) in @written { @has_posted(id.origin, id) }
  claim every index, (id, _) in @written {
    every (earlier, _) in @written[..index] { earlier != id }
  }

  claim every host: HostId, id: MessageId {
    if @has_posted(host, id) { @has_posted(id.origin, id) }
  }

  // No message is dropped on the way. What a host has posted, each of its neighbors has posted too,
  // or else it's still queued for that neighbor.
  claim every host: HostId, neighbor: HostId, id: MessageId {
    if @is_linked(host, neighbor) and @has_posted(host, id) {
      @has_posted(neighbor, id) or @outbox(host, neighbor).any(message => message.id == id)
    }
  }

  // A path decides who isn't sent a message, so a queued one must name only hosts that have it.
  claim every host: HostId, neighbor: HostId {
    if @is_linked(host, neighbor) {
      every message in @outbox(host, neighbor) { @is_genuine(message, host) }
    }
  }

pub spec fn Fleet.has(self, host: HostId) -> Bool { 0 <= Int(host) < @machines.size }

pub spec fn Fleet.is_linked(self, host: HostId, neighbor: HostId) -> Bool {
  @has(host) and @machines[Int(host)].store().outboxes.has(neighbor)
}

pub spec fn Fleet.outbox(self, host: HostId, neighbor: HostId) -> [Message] {
  if @is_linked(host, neighbor) { @machines[Int(host)].store().outboxes[neighbor] } else { [] }
}

pub spec fn Fleet.has_posted(self, host: HostId, id: MessageId) -> Bool {
  @has(host) and @machines[Int(host)].store().posted.has(id)
}

pub spec fn Fleet.awaits_hello(self, host: HostId, peer: HostId) -> Bool {
  @has(host) and @machines[Int(host)] is :up(running) and running.awaits_hello(peer)
}

// A user wrote this text under this ID. Its path runs from its origin to the host that holds this
// copy, with no host twice, and every host on it has posted it.
pub spec fn Fleet.is_genuine(self, message: Message, holder: HostId) -> Bool {
  @written.has((message.id, message.text))
    and message.path.first() == message.id.origin
    and message.path.last() == holder
    and (every host in message.path { message.path.count_of(host) == 1 })
    and every host in message.path { @has_posted(host, message.id) }
}

// A host only says what's true, and that stays true however long the packet takes to arrive.
pub spec fn Fleet.is_truthful(self, from: HostId, packet: Packet) -> Bool {
  match packet {
    :hello(summary, _) | :receipt(summary) => {
      every id: MessageId {
        if summary.has(id) { @has_posted(from, id) }
      }
    }
    :message(message) => @is_genuine(message, from)
    :done => true
  }
}

// The hosts and links are the same, and nothing that was written or posted has been forgotten.
pub spec fn Fleet.follows(self, earlier: Fleet) -> Bool {
  (every message in earlier.written { @written.has(message) })
    and (every host: HostId { @has(host) == earlier.has(host) })
    and (every a: HostId, b: HostId { @is_linked(a, b) == earlier.is_linked(a, b) })
    and every host: HostId, id: MessageId {
      if earlier.has_posted(host, id) { @has_posted(host, id) }
    }
}

pub spec fn Fleet.differs_only_at(self, id: HostId, earlier: Fleet) -> Bool {
  @machines.size == earlier.machines.size and every index, machine in @machines {
    index == Int(id) or identical(machine, earlier.machines[index])
  }
}

pub fn Fleet.new(sites: [Site], record_limit: Size) -> Fleet {
  claim every host: HostId { result.has(host) == (0 <= Int(host) < sites.size) }
  claim every host: HostId, neighbor: HostId {
    result.is_linked(host, neighbor)
      == (result.has(host) and sites[Int(host)].neighbors.has(neighbor))
  }

  Fleet {
    machines: List.filled_by(sites.size, index => {
      site = sites[index]
      carriers = site.neighbors.flat_map(host => sites[Int(host)].areas.map(area => (host, area)))
      Machine.up(
        Host.start(Store(HostId(index), site.neighbors, record_limit, site.areas, carriers))
      )
    }),
  }
}

pub fn Fleet.store(self, id: HostId) -> read Store { @machines[Int(id)].store() }

pub fn Fleet.is_up(self, id: HostId) -> Bool { @machines[Int(id)] is :up(_) }

pub fn Fleet.is_due_to_restart(self, id: HostId, now: Seconds) -> Bool {
  @machines[Int(id)] is :down(_, until) and until <= now
}

pub fn Fleet.give(edit self, id: HostId, input: Input) -> Output {
  proved require if input is :receive(from, packet) { @is_truthful(from, packet) }
  claim @follows(old self)
  claim every packet in result.packets { @is_truthful(id, packet) }

  // A post has the text that was written under its ID, and a true path.
  claim if result.posted is some(post) { @is_genuine(post, id) }
  claim if input is :write(draft) {
    result.posted is some(post) and @written == old @written + [(post.id, draft.text)]
  } else {
    @written == old @written
  }

  // Once a message has arrived, the host has posted it, now or earlier. There's no exception.
  claim if input is :receive(_, :message(message)) { @has_posted(id, message.id) }

  // A call opens with a hello, and what one host does leaves the others' calls alone.
  claim if input is :connect(peer) { @awaits_hello(id, peer) and result.packets is [:hello(_, _)] }
  claim every other: HostId, peer: HostId {
    other == id or @awaits_hello(other, peer) == (old self).awaits_hello(other, peer)
  }

  // The reply to a call's first hello has every message that the peer lacks, however old the hello.
  claim if input is :receive(peer, :hello(_, _)) and (old self).awaits_hello(id, peer) {
    every posted: MessageId {
      if @has_posted(id, posted) and not @has_posted(peer, posted) {
        result.packets.any(packet => packet is :message(message) and message.id == posted)
      }
    }
  }

  :up(host) = edit @machines[Int(id)] else panic("a host that's down is given nothing")
  output = host.handle(input)
  if input is :write(draft) and output.posted is some(post) {
    @written = proof_only(@written + [(post.id, draft.text)])
  }

  // So each queued message is genuine: it's either this post, or was queued already.
  prove @follows(old self)
  prove if output.posted is some(post) { @is_genuine(post, id) }
  prove every holder: HostId, neighbor: HostId {
    every message in @outbox(holder, neighbor) {
      (old self).outbox(holder, neighbor).has(message)
        or (holder == id and output.posted == message)
    }
  }

  output
}

// A host that's already down stays down until the later of its two times.
pub fn Fleet.crash(edit self, id: HostId, back_at: Seconds) {
  claim @follows(old self)
  claim @machines[Int(id)] is :down(disk, _) and identical(disk, (old @machines)[Int(id)].store())
  claim @differs_only_at(id, old self)

  edit machine = @machines[Int(id)]
  machine = machine.stopped(back_at)
}

pub fn Fleet.restart(edit self, id: HostId) {
  claim @follows(old self)
  claim @differs_only_at(id, old self)

  // A host comes back with just what it saved.
  claim if (old @machines)[Int(id)] is :down(disk, _) {
    @machines[Int(id)] is :up(host) and identical(host.store, disk) and host.is_idle()
  }

  edit machine = @machines[Int(id)]
  machine = machine.started()
}
