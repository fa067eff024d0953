// The rules that a host follows. A call is the same from both ends:
//
//   hello    "This is what I have."
//   message  one for each message that the other end lacks, oldest first
//   done     "That's all from me."
//   receipt  "This is what I have now."
//
// Any packet may be lost or repeated, or turn up during some later call. Nothing is resent within a
// call, and nothing times out: whatever is missed, the next call's hello asks for again.
import ./message { HostId, Message, MessageId }
import ./seen { Seen }
import ./store { Store, is_queued }

pub type Packet = hello(Seen) | message(Message) | done | receipt(Seen)

pub type Input =
  | write(Text)      // A user writes a message here.
  | connect(HostId)  // A call with this neighbor begins.
  | receive(from: HostId, Packet)
  | hang_up
  | prune

// What a host does about one input. It has saved before it returns this, so nothing that it shows
// or says can be undone by a crash. The packets go to the other end of the current call.
pub data Output { posted: Message? = none, packets: List<Packet> = [] }

type Call { peer: HostId, has_sent_messages: Bool = false }

// `store` is on the disk, and `call` is only in memory.
pub type Host { pub readonly store: Store, call: Call? = none }

// Starts a host from what's on its disk, for the first time or after a crash.
pub fn Host.start(take store: Store) -> Host {
  claim identical(result.store, old store)

  Host { store }
}

// All that a crash leaves of a host.
pub fn Host.into_store(take self) -> Store {
  claim identical(result, old @store)

  @store
}

pub fn Host.handle(edit self, input: Input) -> Output {
  claim @store.owner == old @store.owner and @store.record_limit == old @store.record_limit

  // A message is posted only if it never has been, and the store's history misses no post.
  claim if result.posted is some(post) {
    not (old @store.posted).has(post.id) and @store.posted == old @store.posted + [post.id]
  } else {
    @store.posted == old @store.posted
  }

  // Any new message from elsewhere is posted, whether or not it comes during a call.
  claim if input is :receive(_, :message(message)) {
    if message.id.origin != @store.owner and not (old @store.posted).has(message.id) {
      result.posted is some(post) and post.id == message.id and post.text == message.text
    }
  }

  claim if input is :write(text) {
    result.posted is some(post) and post.id.origin == @store.owner and post.text == text
  }

  // A post's path is the way that it came, and then this host.
  claim if result.posted is some(post) {
    if input is :receive(_, :message(message)) {
      post.path == message.path + [@store.owner]
    } else {
      post.path == [@store.owner]
    }
  }

  // Whatever is posted is queued for the neighbors that it hasn't visited.
  claim if result.posted is some(post) { is_queued(post, old @store.outboxes, @store.outboxes) }

  // A message leaves a neighbor's outbox only when that neighbor says that it has it.
  claim every neighbor, outbox in old @store.outboxes {
    every message in outbox {
      (@store.outboxes.get(neighbor) is some(kept) and kept.has(message))
        or is_confirmation(input, neighbor, message.id)
    }
  }

  // A call opens with a hello, and stays as it is until the peer's hello or a hang-up.
  claim match input {
    :connect(peer) => @call == Call { peer } and result.packets is [:hello(_)]
    :hang_up => @call is none
    :receive(from, :hello(_)) => @call == old @call or old @call == Call { peer: from }
    else => @call == old @call
  }

  // The first hello of a call is answered with every queued message that the peer lacks.
  claim if input is :receive(from, :hello(summary)) and old @call == Call { peer: from } {
    every message in (old @store.outboxes)[from] {
      summary.has(message.id) or result.packets.has(:message(message))
    }
  }

  // A host says that it has just what it has posted.
  claim every packet in result.packets {
    if packet is :hello(summary) | :receipt(summary) {
      every id: MessageId { summary.has(id) == @store.posted.has(id) }
    }
  }

  match input {
    :write(text) => Output { posted: @store.write(text) }
    :connect(peer) => {
      @call = Call { peer }
      Output { packets: [:hello(@store.summary())] }
    }
    :receive(_, :message(message)) => Output { posted: @store.accept(message) }
    :receive(from, :hello(summary)) => {
      @store.confirm(from, summary)
      Output { packets: @answer_hello(from) }
    }
    :receive(from, :done) => {
      is_on_line = @call is some(call) and call.peer == from
      if is_on_line { Output { packets: [:receipt(@store.summary())] } } else { Output {} }
    }
    :receive(from, :receipt(summary)) => {
      @store.confirm(from, summary)
      Output {}
    }
    :hang_up => {
      @call = none
      Output {}
    }
    :prune => {
      @store.prune()
      Output {}
    }
  }
}

pub spec fn is_confirmation(input: Input, neighbor: HostId, id: MessageId) -> Bool {
  input is :receive(from, :hello(summary) | :receipt(summary))
    and from == neighbor
    and summary.has(id)
}

// Sends the peer's outbox, once in each call. A hello left over from an earlier call will do as
// well as this call's, since at worst it asks for some duplicates.
fn Host.answer_hello(edit self, from: HostId) -> List<Packet> {
  edit call = @call else return []
  if call.peer != from or call.has_sent_messages { return [] }

  call.has_sent_messages = true
  @store.outboxes[from].map(message => Packet.message(message)) + [Packet.done]
}
