// The machines that all of the hosts run on. Only this module can give a host an input, or crash or
// restart it.
import ./clock { Seconds }
import ./host { Host, Input, Output, Packet }
import ./message { AreaId, HostId, Message, MessageId }
import ./outboxes { is_carrier }
import ./promises
import ./scenario { Site }
import ./seen { Seen }
import ./store { Store }

// All that's left of a host that has crashed is its disk.
type Machine = up(Host) | down(disk: Store, until: Seconds)

fn Machine.store(self) -> read Store {
  match self {
    :up(host) => host.store
    :down(disk, _) => disk
  }
}

// These two move the disk from one state to the other, since a backlog can be too large to copy.
fn Machine.stopped(take self, back_at: Seconds) -> Machine {
  match take self {
    :up(host) => :down(host.into_store(), back_at)
    :down(disk, until) => :down(disk, max(until, back_at))
  }
}

fn Machine.started(take self) -> Machine {
  match take self {
    :up(host) => :up(host)
    :down(disk, _) => :up(Host.start(disk))
  }
}

pub type Fleet {
  // A HostId is a position in this list.
  machines: List<Machine>,
  // Every join that may be made in this run, so that a purge can leave what a joiner will need.
  joins: Set<(HostId, AreaId)>,
  // Every message that a user has written anywhere. It exists only in proofs.
  written: ProofOnly<List<(MessageId, Text)>> = proof_only([]),
}
  claim every index, machine in @machines { machine.store().owner == HostId(index) }

  // An ID stands for one message, and no host has it before its origin does.
  claim every (id, _) in @written { @has_posted(id.origin, id) }
  claim every index, (id, _) in @written {
    every (earlier, _) in @written[..index] { earlier != id }
  }

  claim every host: HostId, id: MessageId {
    if @has_posted(host, id) { @has_posted(id.origin, id) }
  }

  // What a host knows of its neighbors' areas is true.
  claim every host: HostId, neighbor: HostId, area: AreaId {
    if @knows_carrier(host, neighbor, area) { @carries(neighbor, area) }
  }

  // All that it may not know of are their joins.
  claim every host: HostId, neighbor: HostId, area: AreaId {
    if @is_linked(host, neighbor) and @carries(neighbor, area) {
      @knows_carrier(host, neighbor, area) or @may_join(neighbor, area)
    }
  }

  // A purge costs nobody a message. What a host has purged, each neighbor that carries its area or
  // ever will has posted.
  claim every host: HostId, neighbor: HostId, id: MessageId {
    if @is_linked(host, neighbor) and @has_purged(host, id) and @will_want(neighbor, id) {
      @has_posted(neighbor, id)
    }
  }

  // No message is dropped on the way. What a host has posted, each neighbor that's known to carry
  // its area has posted too, or else it's still queued for that neighbor.
  claim every host: HostId, neighbor: HostId, id: MessageId {
    if @knows_carrier(host, neighbor, id.area) and @has_posted(host, id) {
      @is_provided(host, neighbor, id)
    }
  }

  // A path decides who isn't sent a message, so a queued one must name only hosts that have it.
  claim every host: HostId, neighbor: HostId {
    if @is_linked(host, neighbor) {
      every message in @outbox(host, neighbor) { @is_genuine(message, host) }
    }
  }

  // So must one that may be queued later.
  claim every host: HostId, area: AreaId {
    every message in @archived(host, area) { @is_genuine(message, host) }
  }

pub spec fn Fleet.has(self, host: HostId) -> Bool { 0 <= Int(host) < @machines.size }

pub spec fn Fleet.is_linked(self, host: HostId, neighbor: HostId) -> Bool {
  @has(host) and @machines[Int(host)].store().outboxes.has_neighbor(neighbor)
}

pub spec fn Fleet.outbox(self, host: HostId, neighbor: HostId) -> [Message] {
  if @is_linked(host, neighbor) { @machines[Int(host)].store().outboxes.of(neighbor) } else { [] }
}

pub spec fn Fleet.archived(self, host: HostId, area: AreaId) -> [Message] {
  if @has(host) { @machines[Int(host)].store().history.archived(area) } else { [] }
}

// Every host carries the plain messages, and its neighbors know that.
pub spec fn Fleet.carries(self, host: HostId, area: AreaId?) -> Bool {
  if area is some(named) {
    @has(host) and @machines[Int(host)].store().areas.has(named)
  } else {
    true
  }
}

pub spec fn Fleet.knows_carrier(self, host: HostId, neighbor: HostId, area: AreaId?) -> Bool {
  @is_linked(host, neighbor) and is_carrier(@machines[Int(host)].store().carriers, neighbor, area)
}

pub spec fn Fleet.has_posted(self, host: HostId, id: MessageId) -> Bool {
  @has(host) and @machines[Int(host)].store().history.posted.has(id)
}

spec fn Fleet.has_purged(self, host: HostId, id: MessageId) -> Bool {
  @has(host) and @machines[Int(host)].store().history.purged.has(id)
}

spec fn Fleet.may_join(self, host: HostId, area: AreaId) -> Bool { @joins.has((host, area)) }

spec fn Fleet.will_want(self, host: HostId, id: MessageId) -> Bool {
  id.area is some(area) and (@carries(host, area) or @may_join(host, area))
}

// These are just the neighbors of this host that have joined the area or are going to.
pub spec fn Fleet.are_joiners(self, joiners: [HostId], host: HostId, area: AreaId) -> Bool {
  every neighbor: HostId {
    joiners.has(neighbor) == (@is_linked(host, neighbor) and @may_join(neighbor, area))
  }
}

// The neighbor has posted this message, or the host has it queued for that neighbor.
spec fn Fleet.is_provided(self, host: HostId, neighbor: HostId, id: MessageId) -> Bool {
  @has_posted(neighbor, id) or @outbox(host, neighbor).any(message => message.id == id)
}

pub spec fn Fleet.awaits_hello(self, host: HostId, peer: HostId) -> Bool {
  @has(host) and @machines[Int(host)] is :up(running) and running.awaits_hello(peer)
}

// A user wrote this text under this ID. Its path runs from its origin to the host that holds this
// copy, with no host twice, and every host on it has posted it.
pub spec fn Fleet.is_genuine(self, message: Message, holder: HostId) -> Bool {
  @written.has((message.id, message.text))
    and message.path.first() == message.id.origin
    and message.path.last() == holder
    and (every host in message.path { message.path.count_of(host) == 1 })
    and every host in message.path { @has_posted(host, message.id) }
}

pub spec fn Fleet.has_posted_all(self, host: HostId, summary: Seen) -> Bool {
  every id: MessageId {
    if summary.has(id) { @has_posted(host, id) }
  }
}

// A host only says what's true, and that stays true however long the packet takes to arrive.
pub spec fn Fleet.is_truthful(self, from: HostId, packet: Packet) -> Bool {
  match packet {
    :hello(summary, areas) => {
      @has_posted_all(from, summary) and every area in areas { @carries(from, area) }
    }
    :receipt(summary) => @has_posted_all(from, summary)
    :message(message) => @is_genuine(message, from)
    :done => true
  }
}

// A packet may go to this host unless it has a message from an area that the host doesn't carry.
pub spec fn Fleet.is_welcome(self, to: HostId, packet: Packet) -> Bool {
  if packet is :message(message) { @carries(to, message.id.area) } else { true }
}

// The hosts and links are the same, and nothing that was written, posted, joined or learned has
// been forgotten.
pub spec fn Fleet.follows(self, earlier: Fleet) -> Bool {
  (every message in earlier.written { @written.has(message) })
    and (every host: HostId { @has(host) == earlier.has(host) })
    and (every a: HostId, b: HostId { @is_linked(a, b) == earlier.is_linked(a, b) })
    and (every host: HostId, area: AreaId {
      if earlier.carries(host, area) { @carries(host, area) }
    })
    and (every a: HostId, b: HostId, area: AreaId {
      if earlier.knows_carrier(a, b, area) { @knows_carrier(a, b, area) }
    })
    and every host: HostId, id: MessageId {
      if earlier.has_posted(host, id) { @has_posted(host, id) }
    }
}

pub spec fn Fleet.differs_only_at(self, id: HostId, earlier: Fleet) -> Bool {
  @machines.size == earlier.machines.size and every index, machine in @machines {
    index == Int(id) or identical(machine, earlier.machines[index])
  }
}

pub fn Fleet.new(sites: [Site], record_limit: Size, joins: [(HostId, AreaId)] = []) -> Fleet {
  claim every host: HostId { result.has(host) == (0 <= Int(host) < sites.size) }
  claim every host: HostId, neighbor: HostId {
    result.is_linked(host, neighbor)
      == (result.has(host) and sites[Int(host)].neighbors.has(neighbor))
  }

  // From the start, each host carries its areas, and its neighbors know it.
  claim every host: HostId, area: AreaId {
    result.carries(host, area) == (result.has(host) and sites[Int(host)].areas.has(area))
  }

  claim every host: HostId, neighbor: HostId, area: AreaId {
    result.knows_carrier(host, neighbor, area)
      == (result.is_linked(host, neighbor) and result.carries(neighbor, area))
  }

  machines = List.filled_by(sites.size, index => {
    site = sites[index]
    carriers = first_carriers(sites, site.neighbors)
    Machine.up(Host.start(Store(HostId(index), site.neighbors, record_limit, site.areas, carriers)))
  })

  Fleet { machines, joins: Set.of(joins) }
}

// Each of these hosts, with each area that it carries from the start.
fn first_carriers(sites: [Site], hosts: [HostId]) -> List<(HostId, AreaId)> {
  claim every host: HostId, area: AreaId {
    result.has((host, area))
      == (hosts.has(host) and sites.get(Int(host)) is some(site) and site.areas.has(area))
  }

  hosts.flat_map(host => sites[Int(host)].areas.map(area => (host, area)))
}

pub fn Fleet.store(self, id: HostId) -> read Store { @machines[Int(id)].store() }

pub fn Fleet.is_up(self, id: HostId) -> Bool { @machines[Int(id)] is :up(_) }

pub fn Fleet.is_due_to_restart(self, id: HostId, now: Seconds) -> Bool {
  @machines[Int(id)] is :down(_, until) and until <= now
}

pub fn Fleet.joiners(self, id: HostId, area: AreaId) -> List<HostId> {
  claim @are_joiners(result, id, area)

  @store(id).outboxes.neighbors().filter(neighbor => @joins.has((neighbor, area)))
}

pub fn Fleet.give(edit self, id: HostId, input: Input) -> Output {
  require if input is :join(area) { @joins.has((id, area)) }
  proved require if input is :receive(from, packet) {
    @is_truthful(from, packet) and @is_welcome(id, packet)
  }

  proved require if input is :purge(area, joiners) { @are_joiners(joiners, id, area) }

  claim @follows(old self)
  claim every packet in result.packets { @is_truthful(id, packet) }

  // A message is sent only in reply to a host that carries its area.
  claim every packet in result.packets {
    if packet is :message(_) { input is :receive(peer, _) and @is_welcome(peer, packet) }
  }

  // A post has the text that was written under its ID, and a true path.
  claim if result.posted is some(post) { @is_genuine(post, id) }
  claim if input is :write(draft) {
    result.posted is some(post) and @written == old @written + [(post.id, draft.text)]
  } else {
    @written == old @written
  }

  // Once a message has arrived, the host has posted it, now or earlier. There's no exception.
  claim if input is :receive(_, :message(message)) { @has_posted(id, message.id) }

  // A call opens with a hello, and what one host does leaves the others' calls alone.
  claim if input is :connect(peer) { @awaits_hello(id, peer) and result.packets is [:hello(_, _)] }
  claim every other: HostId, peer: HostId {
    other == id or @awaits_hello(other, peer) == (old self).awaits_hello(other, peer)
  }

  // A hello names every area that its sender carries, and whoever hears it knows of them from then
  // on.
  claim if result.packets is [:hello(_, areas)] {
    every area: AreaId { areas.has(area) == @carries(id, area) }
  }

  claim if input is :receive(peer, :hello(_, areas)) {
    every area in areas { @knows_carrier(id, peer, area) }
  }

  // The reply to a call's first hello has every message that the peer lacks in the areas that it's
  // known to carry, however old the hello.
  claim if input is :receive(peer, :hello(_, _)) and (old self).awaits_hello(id, peer) {
    every posted: MessageId {
      if @knows_carrier(id, peer, posted.area)
          and @has_posted(id, posted)
          and not @has_posted(peer, posted) {
        result.packets.any(packet => packet is :message(message) and message.id == posted)
      }
    }
  }

  :up(host) = edit @machines[Int(id)] else panic("a host that's down is given nothing")
  spec before = host
  output = host.handle(input)
  proof {
    promises.sends_only_what_is_owed(before, input, output, host.store)
    promises.sends_all_that_is_owed(before, input, output, host.store)
    promises.queues_old_posts(before.store, input, output, host.store)
  }

  if input is :write(draft) and output.posted is some(post) {
    @written = proof_only(@written + [(post.id, draft.text)])
  }

  // So each queued message is genuine: it's either this post, or was queued or archived already.
  prove @follows(old self)
  prove if output.posted is some(post) { @is_genuine(post, id) }
  prove every holder: HostId, neighbor: HostId {
    every message in @outbox(holder, neighbor) {
      (old self).outbox(holder, neighbor).has(message)
        or (message.id.area is some(area) and (old self).archived(holder, area).has(message))
        or (holder == id and output.posted == message)
    }
  }

  // A neighbor whose join is news has each old post, or else it's now queued.
  prove if input is :receive(peer, :hello(summary, areas)) {
    every area in areas {
      (old self).knows_carrier(id, peer, area) or every post in (old self).archived(id, area) {
        summary.has(post.id) or post.path.has(peer) or @outbox(id, peer).has(post)
      }
    }
  }

  prove if input is :receive(peer, :hello(_, areas)) {
    every area in areas {
      (old self).knows_carrier(id, peer, area)
        or every post in (old self).archived(id, area) { @is_provided(id, peer, post.id) }
    }
  }

  prove every posted: MessageId {
    if (old self).has_posted(id, posted) and posted.area is some(area) {
      (old self).has_purged(id, posted)
        or (old self).archived(id, area).any(post => post.id == posted)
    }
  }

  // Any other neighbor is still provided for, with the new post too.
  prove every neighbor: HostId, posted: MessageId {
    if (old self).is_provided(id, neighbor, posted) { @is_provided(id, neighbor, posted) }
  }

  prove if output.posted is some(post) {
    every neighbor: HostId {
      if @knows_carrier(id, neighbor, post.id.area) { @is_provided(id, neighbor, post.id) }
    }
  }

  prove every neighbor: HostId, posted: MessageId {
    if @knows_carrier(id, neighbor, posted.area) and @has_posted(id, posted) {
      @is_provided(id, neighbor, posted)
    }
  }

  prove every neighbor: HostId, area: AreaId {
    if @knows_carrier(id, neighbor, area) { @carries(neighbor, area) }
  }

  // A purged post wasn't queued, so each known carrier had it. Any other joiner is on its path.
  prove if input is :purge(area, joiners) {
    every post in (old self).archived(id, area) {
      every neighbor: HostId {
        if (old self).store(id).is_finished(post, area, joiners)
            and (old self).is_linked(id, neighbor)
            and (old self).will_want(neighbor, post.id) {
          (old self).has_posted(neighbor, post.id)
        }
      }
    }
  }

  prove every neighbor: HostId, posted: MessageId {
    if @will_want(neighbor, posted) { (old self).will_want(neighbor, posted) }
  }

  prove every neighbor: HostId, posted: MessageId {
    if @is_linked(id, neighbor) and @has_purged(id, posted) and @will_want(neighbor, posted) {
      (old self).has_posted(neighbor, posted)
    }
  }

  output
}

// A host that's already down stays down until the later of its two times.
pub fn Fleet.crash(edit self, id: HostId, back_at: Seconds) {
  claim @follows(old self)
  claim @machines[Int(id)] is :down(disk, _) and identical(disk, (old @machines)[Int(id)].store())
  claim @differs_only_at(id, old self)

  edit machine = @machines[Int(id)]
  machine = machine.stopped(back_at)
}

pub fn Fleet.restart(edit self, id: HostId) {
  claim @follows(old self)
  claim @differs_only_at(id, old self)

  // A host comes back with just what it saved.
  claim if (old @machines)[Int(id)] is :down(disk, _) {
    @machines[Int(id)] is :up(host) and identical(host.store, disk) and host.is_idle()
  }

  edit machine = @machines[Int(id)]
  machine = machine.started()
}
