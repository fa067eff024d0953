// The rules that a host follows. A call is the same from both ends:
//
//   hello    "This is what I have, and these are the areas that I carry."
//   message  one for each message that the other end lacks, oldest first
//   done     "That's all from me."
//   receipt  "This is what I have now."
//
// Any packet may be lost or repeated, or turn up during some later call. Nothing is resent within a
// call, and nothing times out: whatever is missed, the next call's hello asks for again.
import ./message { AreaId, Draft, HostId, Message, MessageId, largest_number }
import ./outboxes { is_carrier }
import ./seen { Seen }
import ./store { Store }

pub type Packet = hello(Seen, List<AreaId>) | message(Message) | done | receipt(Seen)

pub type Input =
  | write(Draft)     // A user writes a message here.
  | connect(HostId)  // A call with this neighbor begins.
  | receive(from: HostId, Packet)
  | hang_up
  | join(AreaId)
  | prune
  | purge(AreaId, joiners: List<HostId>)

// What a host does about one input. It has saved before it returns this, so nothing that it shows
// or says can be undone by a crash. The packets go to the other end of the current call.
pub data Output { posted: Message? = none, packets: List<Packet> = [] }

type Call { peer: HostId, has_sent_messages: Bool = false }

// `store` is on the disk, and `call` is only in memory.
pub type Host { pub readonly store: Store, call: Call? = none }

pub spec fn Host.is_on_line(self, peer: HostId) -> Bool {
  @call is some(call) and call.peer == peer
}

// It's on a call with this peer, and hasn't yet answered a hello.
pub spec fn Host.awaits_hello(self, peer: HostId) -> Bool { @call == Call { peer } }

pub spec fn Host.is_idle(self) -> Bool { @call is none }

// Starts a host from what's on its disk, for the first time or after a crash.
pub fn Host.start(take store: Store) -> Host {
  claim identical(result.store, old store) and result.call is none

  Host { store }
}

// All that a crash leaves of a host.
pub fn Host.into_store(take self) -> Store {
  claim identical(result, old @store)

  @store
}

pub fn Host.handle(edit self, input: Input) -> Output {
  require if input is :receive(from, _) { @store.outboxes.has_neighbor(from) }
  require if input is :write(draft) {
    @store.carries(draft.area) and @store.last_number(draft.area) < largest_number
  }

  proved require if input is :receive(_, :message(message)) { @store.carries(message.id.area) }

  // No input can stop a host, so the claims below aren't met by giving up.
  claim never panics
  claim @store.owner == old @store.owner and @store.record_limit == old @store.record_limit

  // A message is posted only if it never has been, and the store's history misses no post.
  claim if result.posted is some(post) {
    not (old @store.history.posted).has(post.id)
      and @store.history.posted == old @store.history.posted + [post.id]
  } else {
    @store.history.posted == old @store.history.posted
  }

  // Any new message from elsewhere is posted, whether or not it comes during a call.
  claim if input is :receive(_, :message(message)) {
    if message.id.origin != @store.owner and not (old @store.history.posted).has(message.id) {
      result.posted is some(post) and post.id == message.id and post.text == message.text
    }
  }

  claim if input is :write(draft) {
    result.posted is some(post)
      and post.id.origin == @store.owner
      and post.id.area == draft.area
      and post.text == draft.text
  }

  // Nothing else is ever posted.
  claim if result.posted is some(post) {
    match input {
      :write(_) => true
      :receive(_, :message(message)) => post.id == message.id and post.text == message.text
      else => false
    }
  }

  // A post's path is the way that it came, and then this host.
  claim if result.posted is some(post) {
    if input is :receive(_, :message(message)) {
      post.path == message.path + [@store.owner]
    } else {
      post.path == [@store.owner]
    }
  }

  // Whatever is posted is queued for the known carriers of its area that it hasn't visited.
  claim if result.posted is some(post) {
    @store.outboxes.has_queued(post, @store.carriers, old @store.outboxes)
  }

  // An area's posts are kept, just as they were posted, until a purge finds them finished.
  claim input is :purge(_, _) or @store.history.purged == old @store.history.purged
  claim if result.posted is some(post) {
    @store.history.has_added(post, old @store.history)
  } else if input is :purge(area, joiners) {
    @store.has_purged(area, joiners, old @store)
  } else {
    every area: AreaId {
      @store.history.archived(area) == (old @store.history).archived(area)
    }
  }

  // A host takes up an area only by joining it, and learns of a neighbor's only from that
  // neighbor's hello, whenever that comes. It never loses either.
  claim every area: AreaId {
    @store.areas.has(area) == ((old @store.areas).has(area) or input == :join(area))
  }

  claim every neighbor: HostId, area: AreaId {
    @store.carriers.has((neighbor, area))
      == ((old @store.carriers).has((neighbor, area))
        or (input is :receive(from, :hello(_, areas)) and from == neighbor and areas.has(area)))
  }

  // A message leaves a neighbor's outbox only when that neighbor says that it has it.
  claim every neighbor: HostId {
    every message in (old @store.outboxes).of(neighbor) {
      @store.outboxes.of(neighbor).has(message) or is_confirmation(input, neighbor, message.id)
    }
  }

  // It does leave then. Unless there's a post, nothing moves within an outbox, and all that joins
  // one is what's owed after a hello with news of a join.
  claim if result.posted is none {
    every neighbor: HostId {
      @store.outboxes.of(neighbor)
        == (old @store.outboxes).of(neighbor)
            .filter(message => not is_confirmation(input, neighbor, message.id))
          + owed_after(input, old @store, neighbor)
    }
  }

  // Each neighbor keeps its outbox, even when it's empty, and nobody else gets one.
  claim @store.outboxes.has_same_neighbors(old @store.outboxes)

  // A call stays as it is until the peer's first hello or a hang-up.
  claim match input {
    :connect(peer) => @awaits_hello(peer)
    :hang_up => @call is none
    :receive(from, :hello(_, _)) if (old self).awaits_hello(from) => {
      @is_on_line(from) and not @awaits_hello(from)
    }
    else => @call == old @call
  }

  // This is all that a host ever says. A call opens with a hello. The peer's first hello gets
  // what's still queued for it, oldest first, and then `done`. The peer's `done` gets a receipt.
  claim match input {
    :connect(_) => result.packets is [:hello(_, _)]
    :receive(from, :hello(_, _)) if (old self).awaits_hello(from) => {
      result.packets == @store.outboxes.of(from).map(message => Packet.message(message)) + [:done]
    }
    :receive(from, :done) if (old self).is_on_line(from) => result.packets is [:receipt(_)]
    else => result.packets.is_empty()
  }

  // A message is sent only to a neighbor that it was queued for or is owed to, and whose hello
  // lacks it.
  claim every packet in result.packets {
    if packet is :message(message) {
      input is :receive(from, :hello(summary, _))
        and ((old @store.outboxes).of(from).has(message)
          or owed_after(input, old @store, from).has(message))
        and not summary.has(message.id)
    }
  }

  // That neighbor is known to carry its area.
  claim every packet in result.packets {
    if packet is :message(message) {
      input is :receive(from, _) and is_carrier(@store.carriers, from, message.id.area)
    }
  }

  // On learning of a join, a host queues every old post in that area, unless the hello shows it or
  // that neighbor is on its path.
  claim if input is :receive(from, :hello(summary, areas)) {
    every area in areas {
      (old @store.carriers).has((from, area)) or every post in (old @store.history).archived(area) {
        summary.has(post.id) or post.path.has(from) or @store.outboxes.of(from).has(post)
      }
    }
  }

  // The first hello of a call is answered with every queued message that the peer lacks.
  claim if input is :receive(from, :hello(summary, _)) and (old self).awaits_hello(from) {
    every message in (old @store.outboxes).of(from) {
      summary.has(message.id) or result.packets.has(:message(message))
    }
  }

  // That includes those that the hello itself has just added.
  claim if input is :receive(from, :hello(_, _)) and (old self).awaits_hello(from) {
    every message in @store.outboxes.of(from) { result.packets.has(:message(message)) }
  }

  // A host says that it has just what it has posted.
  claim every packet in result.packets {
    if packet is :hello(summary, _) | :receipt(summary) {
      every id: MessageId { summary.has(id) == @store.history.posted.has(id) }
    }
  }

  // A hello names just the areas that its sender carries, in the order that they were declared.
  claim every packet in result.packets {
    if packet is :hello(_, areas) {
      areas.is_sorted() and every area: AreaId { areas.has(area) == @store.areas.has(area) }
    }
  }

  // An order to prune leaves only the records that wait behind a missing message.
  claim if input is :prune { @store.seen.is_within(0) }

  // A purge leaves the records and marks as they are.
  claim if input is :purge(_, _) { identical(@store.seen, old @store.seen) }

  match input {
    :write(draft) => Output { posted: @store.write(draft.text, draft.area) }
    :connect(peer) => {
      @call = Call { peer }
      Output { packets: [:hello(@store.summary(), @store.areas.keys().sorted())] }
    }
    :receive(_, :message(message)) => Output { posted: @store.accept(message) }
    :receive(from, :hello(summary, areas)) => {
      @store.confirm(from, summary)
      @store.learn(from, areas, summary)
      prove every message in (old @store.outboxes).of(from) {
        summary.has(message.id) or @store.outboxes.of(from).has(message)
      }

      Output { packets: @answer_hello(from) }
    }
    :receive(from, :done) => {
      is_on_line = @call is some(call) and call.peer == from
      if is_on_line { Output { packets: [:receipt(@store.summary())] } } else { Output {} }
    }
    :receive(from, :receipt(summary)) => {
      @store.confirm(from, summary)
      Output {}
    }
    :hang_up => {
      @call = none
      Output {}
    }
    :join(area) => {
      @store.join(area)
      Output {}
    }
    :prune => {
      @store.prune()
      Output {}
    }
    :purge(area, joiners) => {
      @store.purge(area, joiners)
      Output {}
    }
  }
}

pub spec fn is_confirmation(input: Input, neighbor: HostId, id: MessageId) -> Bool {
  input is :receive(from, :hello(summary, _) | :receipt(summary))
    and from == neighbor
    and summary.has(id)
}

pub spec fn owed_after(input: Input, store: Store, neighbor: HostId) -> [Message] {
  :receive(from, :hello(summary, areas)) = input else return []
  if from == neighbor { store.owed(neighbor, areas, summary) } else { [] }
}

// Sends the peer's outbox, once in each call. A hello left over from an earlier call will do as
// well as this call's, since at worst it asks for some duplicates, or leaves a newly joined area
// for the next call.
fn Host.answer_hello(edit self, from: HostId) -> List<Packet> {
  edit call = @call else return []
  if call.peer != from or call.has_sent_messages { return [] }

  call.has_sent_messages = true
  @store.outboxes.of(from).map(message => packet_for(message)) + [Packet.done]
}

// A call makes one for each message in the outbox, so it mustn't cost more for a long message.
fn packet_for(message: Message) -> Packet {
  claim never allocates

  :message(message)
}
