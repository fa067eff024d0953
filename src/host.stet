// The rules that a host follows. A call is the same from both ends:
//
//   hello    "This is what I have, and these are the areas that I carry."
//   message  one for each message that the other end lacks, oldest first
//   done     "That's all from me."
//   receipt  "This is what I have now."
//
// Any packet may be lost or repeated, or turn up during some later call. Nothing is resent within a
// call, and nothing times out: whatever is missed, the next call's hello asks for again.
import ./message { AreaId, Draft, HostId, Message, largest_number }
import ./promises
import ./seen { Seen }
import ./store { Store }

pub type Packet = hello(Seen, List<AreaId>) | message(Message) | done | receipt(Seen)

pub type Input =
  | write(Draft)     // A user writes a message here.
  | connect(HostId)  // A call with this neighbor begins.
  | receive(from: HostId, Packet)
  | hang_up
  | join(AreaId)
  | prune
  | purge(AreaId, joiners: List<HostId>)

// What a host does about one input. It has saved before it returns this, so nothing that it shows
// or says can be undone by a crash. The packets go to the other end of the current call.
pub data Output { posted: Message? = none, packets: List<Packet> = [] }

// One host's side of a call.
type Session { peer: HostId, has_sent_messages: Bool = false }

// `store` is on the disk, and `session` is only in memory.
pub type Host { pub readonly store: Store, session: Session? = none }

pub spec fn Host.is_on_line(self, peer: HostId) -> Bool {
  @session is some(session) and session.peer == peer
}

// It's on a call with this peer, and hasn't yet answered a hello.
pub spec fn Host.awaits_hello(self, peer: HostId) -> Bool { @session == Session { peer } }

pub spec fn Host.is_idle(self) -> Bool { @session is none }

pub spec fn Host.has_same_session(self, before: Host) -> Bool { @session == before.session }

// Starts a host from what's on its disk, for the first time or after a crash.
pub fn Host.start(take store: Store) -> Host {
  claim identical(result.store, old store) and result.session is none

  Host { store }
}

// All that a crash leaves of a host.
pub fn Host.into_store(take self) -> Store {
  claim identical(result, old @store)

  @store
}

pub fn Host.handle(edit self, input: Input) -> Output {
  require if input is :receive(from, _) { @store.outboxes.has_neighbor(from) }
  require if input is :write(draft) {
    @store.carries(draft.area) and @store.last_number(draft.area) < largest_number
  }

  proved require if input is :receive(_, :message(message)) { @store.carries(message.id.area) }

  // No input can stop a host, so its promises aren't met by giving up.
  claim never panics
  claim @store.owner == old @store.owner and @store.record_limit == old @store.record_limit

  claim promises.posts_once(old @store, result, @store)
  claim promises.posts_what_is_new(old @store, input, result)
  claim promises.keeps_posts_until_purged(old @store, input, result, @store)
  claim promises.prunes_when_told(old @store, input, @store)
  claim promises.follows_joins(old @store, input, @store)
  claim promises.queues_what_is_owed(old @store, input, result, @store)
  claim promises.drops_no_message(old @store, input, @store)
  claim promises.follows_calls(old self, input, self)
  claim promises.answers_its_peer(old self, input, result, @store)
  claim promises.tells_the_truth(result, @store)

  match input {
    :write(draft) => Output { posted: @store.write(draft.text, draft.area) }
    :connect(peer) => {
      @session = Session { peer }
      Output { packets: [:hello(@store.summary(), @store.areas.keys().sorted())] }
    }
    :receive(_, :message(message)) => Output { posted: @store.accept(message) }
    :receive(from, :hello(summary, areas)) => {
      @store.confirm(from, summary)
      @store.learn(from, areas, summary)
      prove every message in (old @store.outboxes).of(from) {
        summary.has(message.id) or @store.outboxes.of(from).has(message)
      }

      Output { packets: @answer_hello(from) }
    }
    :receive(from, :done) => {
      is_on_line = @session is some(session) and session.peer == from
      if is_on_line { Output { packets: [:receipt(@store.summary())] } } else { Output {} }
    }
    :receive(from, :receipt(summary)) => {
      @store.confirm(from, summary)
      Output {}
    }
    :hang_up => {
      @session = none
      Output {}
    }
    :join(area) => {
      @store.join(area)
      Output {}
    }
    :prune => {
      @store.prune()
      Output {}
    }
    :purge(area, joiners) => {
      @store.purge(area, joiners)
      Output {}
    }
  }
}

// Sends the peer's outbox, once in each call. A hello left over from an earlier call will do as
// well as this call's, since at worst it asks for some duplicates, or leaves a newly joined area
// for the next call.
fn Host.answer_hello(edit self, from: HostId) -> List<Packet> {
  edit session = @session else return []
  if session.peer != from or session.has_sent_messages { return [] }

  session.has_sent_messages = true
  @store.outboxes.of(from).map(message => packet_for(message)) + [Packet.done]
}

// A call makes one for each message in the outbox, so it mustn't cost more for a long message.
fn packet_for(message: Message) -> Packet {
  claim never allocates

  :message(message)
}
