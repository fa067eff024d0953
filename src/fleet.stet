// The machines that all of the hosts run on. Only this module can give a host an input, or crash or
// restart it. The words that its claims use are defined in src/fleet_terms.stet.
part fleet_terms, proofs/fleet

import ./clock { Seconds }
import ./host { Host, Input, Output, Packet }
import ./message { AreaId, HostId, Message, MessageId }
import ./outboxes { is_carrier }
import ./promises
import ./scenario { Site }
import ./seen { Seen }
import ./store { Store }

// All that's left of a host that has crashed is its disk.
type Machine = up(Host) | down(disk: Store, until: Seconds)

fn Machine.store(self) -> read Store {
  match self {
    :up(host) => host.store
    :down(disk, _) => disk
  }
}

// These two move the disk from one state to the other, since a backlog can be too large to copy.
fn Machine.stopped(take self, back_at: Seconds) -> Machine {
  match take self {
    :up(host) => :down(host.into_store(), back_at)
    :down(disk, until) => :down(disk, max(until, back_at))
  }
}

fn Machine.started(take self) -> Machine {
  match take self {
    :up(host) => :up(host)
    :down(disk, _) => :up(Host.start(disk))
  }
}

pub type Fleet {
  // A HostId is a position in this list.
  machines: List<Machine>,
  // Every join that may be made in this run, so that a purge can leave what a joiner will need.
  joins: Set<(HostId, AreaId)>,
  // Every message that a user has written anywhere. It exists only in proofs.
  written: ProofOnly<List<(MessageId, Text)>> = proof_only([]),
}
  claim every index, machine in @machines { machine.store().owner == HostId(index) }

  // An ID stands for one message, and no host has it before its origin does.
  claim every (id, _) in @written { @has_posted(id.origin, id) }
  claim every index, (id, _) in @written {
    every (earlier, _) in @written[..index] { earlier != id }
  }

  claim every host: HostId, id: MessageId {
    if @has_posted(host, id) { @has_posted(id.origin, id) }
  }

  // What a host knows of its neighbors' areas is true.
  claim every host: HostId, neighbor: HostId, area: AreaId {
    if @knows_carrier(host, neighbor, area) { @carries(neighbor, area) }
  }

  // All that it may not know of are their joins.
  claim every host: HostId, neighbor: HostId, area: AreaId {
    if @is_linked(host, neighbor) and @carries(neighbor, area) {
      @knows_carrier(host, neighbor, area) or @may_join(neighbor, area)
    }
  }

  // A purge costs nobody a message. What a host has purged, each neighbor that carries its area or
  // ever will has posted.
  claim every host: HostId, neighbor: HostId, id: MessageId {
    if @is_linked(host, neighbor) and @has_purged(host, id) and @will_want(neighbor, id) {
      @has_posted(neighbor, id)
    }
  }

  // No message is dropped on the way. What a host has posted, each neighbor that's known to carry
  // its area has posted too, or else it's still queued for that neighbor.
  claim every host: HostId, neighbor: HostId, id: MessageId {
    if @knows_carrier(host, neighbor, id.area) and @has_posted(host, id) {
      @is_provided(host, neighbor, id)
    }
  }

  // A path decides who isn't sent a message, so a queued one must name only hosts that have it.
  claim every host: HostId, neighbor: HostId {
    if @is_linked(host, neighbor) {
      every message in @outbox(host, neighbor) { @is_genuine(message, host) }
    }
  }

  // So must one that may be queued later.
  claim every host: HostId, area: AreaId {
    every message in @archived(host, area) { @is_genuine(message, host) }
  }

pub fn Fleet.new(sites: [Site], record_limit: Size, joins: [(HostId, AreaId)] = []) -> Fleet {
  claim every host: HostId { result.has(host) == (0 <= Int(host) < sites.size) }
  claim every host: HostId, neighbor: HostId {
    result.is_linked(host, neighbor)
      == (result.has(host) and sites[Int(host)].neighbors.has(neighbor))
  }

  // From the start, each host carries its areas, and its neighbors know it.
  claim every host: HostId, area: AreaId {
    result.carries(host, area) == (result.has(host) and sites[Int(host)].areas.has(area))
  }

  claim every host: HostId, neighbor: HostId, area: AreaId {
    result.knows_carrier(host, neighbor, area)
      == (result.is_linked(host, neighbor) and result.carries(neighbor, area))
  }

  machines = List.filled_by(sites.size, index => {
    site = sites[index]
    carriers = first_carriers(sites, site.neighbors)
    Machine.up(Host.start(Store(HostId(index), site.neighbors, record_limit, site.areas, carriers)))
  })

  Fleet { machines, joins: Set.of(joins) }
}

// Each of these hosts, with each area that it carries from the start.
fn first_carriers(sites: [Site], hosts: [HostId]) -> List<(HostId, AreaId)> {
  claim every host: HostId, area: AreaId {
    result.has((host, area))
      == (hosts.has(host) and sites.get(Int(host)) is some(site) and site.areas.has(area))
  }

  hosts.flat_map(host => sites[Int(host)].areas.map(area => (host, area)))
}

pub fn Fleet.store(self, id: HostId) -> read Store { @machines[Int(id)].store() }

pub fn Fleet.is_up(self, id: HostId) -> Bool { @machines[Int(id)] is :up(_) }

pub fn Fleet.is_due_to_restart(self, id: HostId, now: Seconds) -> Bool {
  @machines[Int(id)] is :down(_, until) and until <= now
}

pub fn Fleet.joiners(self, id: HostId, area: AreaId) -> List<HostId> {
  claim @are_joiners(result, id, area)

  @store(id).outboxes.neighbors().filter(neighbor => @joins.has((neighbor, area)))
}

pub fn Fleet.give(edit self, id: HostId, input: Input) -> Output {
  require if input is :join(area) { @joins.has((id, area)) }
  proved require if input is :receive(from, packet) {
    @is_truthful(from, packet) and @is_welcome(id, packet)
  }

  proved require if input is :purge(area, joiners) { @are_joiners(joiners, id, area) }

  claim @follows(old self)
  claim every packet in result.packets { @is_truthful(id, packet) }

  // A message is sent only in reply to a host that carries its area.
  claim every packet in result.packets {
    if packet is :message(_) { input is :receive(peer, _) and @is_welcome(peer, packet) }
  }

  // A post has the text that was written under its ID, and a true path.
  claim if result.posted is some(post) { @is_genuine(post, id) }
  claim if input is :write(draft) {
    result.posted is some(post) and @written == old @written + [(post.id, draft.text)]
  } else {
    @written == old @written
  }

  // Once a message has arrived, the host has posted it, now or earlier. There's no exception.
  claim if input is :receive(_, :message(message)) { @has_posted(id, message.id) }

  // These two are stepping stones, from which src/delivery.stet proves that a good call delivers.
  claim @has_followed_hellos(id, input, result, old self)
  claim @has_answered_in_full(id, input, result, old self)

  :up(host) = edit @machines[Int(id)] else panic("a host that's down is given nothing")
  spec before = host
  output = host.handle(input)
  proof {
    promises.sends_only_what_is_owed(before, input, output, host.store)
    promises.sends_all_that_is_owed(before, input, output, host.store)
    messages_stay_genuine(old self, id, input, output, host.store)
    carriers_stay_true(old self, id, input, output, host.store)
    neighbors_stay_provided(old self, id, input, output, host.store)
    purges_cost_nothing(old self, id, input, output, host.store)
  }

  if input is :write(draft) and output.posted is some(post) {
    @written = proof_only(@written + [(post.id, draft.text)])
  }

  // The lemmas speak of the fleet as it was. These steps carry that over to the fleet as it is.
  prove @follows(old self)
  prove if output.posted is some(post) { @is_genuine(post, id) }
  prove every neighbor: HostId, posted: MessageId {
    if @will_want(neighbor, posted) { (old self).will_want(neighbor, posted) }
  }

  output
}

// A host that's already down stays down until the later of its two times.
pub fn Fleet.crash(edit self, id: HostId, back_at: Seconds) {
  claim @follows(old self)
  claim @machines[Int(id)] is :down(disk, _) and identical(disk, (old @machines)[Int(id)].store())
  claim @differs_only_at(id, old self)

  edit machine = @machines[Int(id)]
  machine = machine.stopped(back_at)
}

pub fn Fleet.restart(edit self, id: HostId) {
  claim @follows(old self)
  claim @differs_only_at(id, old self)

  // A host comes back with just what it saved.
  claim if (old @machines)[Int(id)] is :down(disk, _) {
    @machines[Int(id)] is :up(host) and identical(host.store, disk) and host.is_idle()
  }

  edit machine = @machines[Int(id)]
  machine = machine.started()
}
