// What a host promises about each input that it handles. `Host.handle` claims all of these, and
// README.md's "Proved of one host" puts them in a user's words. `before` and `after` are the host,
// or just its disk, on either side of the input.
part proofs/promises

import ./host { Host, Input, Output, Packet }
import ./message { AreaId, HostId, Message, MessageId }
import ./outboxes { is_carrier }
import ./store { Store }

// A message is posted only if it never has been, and the store's history misses no post.
pub spec fn posts_once(before: Store, output: Output, after: Store) -> Bool {
  if output.posted is some(post) {
    not before.history.posted.has(post.id)
      and after.history.posted == before.history.posted + [post.id]
  } else {
    after.history.posted == before.history.posted
  }
}

// It posts what a user writes, and any new message from elsewhere, whether or not that comes during
// a call. Nothing else is ever posted. A post's path is the way that it came, and then this host.
pub spec fn posts_what_is_new(before: Store, input: Input, output: Output) -> Bool {
  match input {
    :write(draft) => {
      output.posted is some(post)
        and post.id.origin == before.owner
        and post.id.area == draft.area
        and post.text == draft.text
        and post.path == [before.owner]
    }
    :receive(_, :message(message)) => if output.posted is some(post) {
      post.id == message.id
        and post.text == message.text
        and post.path == message.path + [before.owner]
    } else {
      message.id.origin == before.owner or before.history.posted.has(message.id)
    }
    else => output.posted is none
  }
}

// An area's posts are kept, just as they were posted, until a purge finds them finished.
pub spec fn keeps_posts_until_purged(
  before: Store,
  input: Input,
  output: Output,
  after: Store,
) -> Bool {
  if output.posted is some(post) {
    after.history.has_added(post, before.history)
  } else if input is :purge(area, joiners) {
    after.has_purged(area, joiners, before)
  } else {
    after.history.purged == before.history.purged and every area: AreaId {
      after.history.archived(area) == before.history.archived(area)
    }
  }
}

// An order to prune leaves only the records that wait behind a missing message. A purge leaves the
// records and marks as they are.
pub spec fn prunes_when_told(before: Store, input: Input, after: Store) -> Bool {
  match input {
    :prune => after.seen.is_within(0)
    :purge(_, _) => identical(after.seen, before.seen)
    else => true
  }
}

// A host takes up an area only by joining it, and learns of a neighbor's only from that neighbor's
// hello, whenever that comes. It never loses either.
pub spec fn follows_joins(before: Store, input: Input, after: Store) -> Bool {
  (every area: AreaId {
    after.areas.has(area) == (before.areas.has(area) or input == :join(area))
  })
    and every neighbor: HostId, area: AreaId {
      after.carriers.has((neighbor, area))
        == (before.carriers.has((neighbor, area))
          or (input is :receive(from, :hello(_, areas)) and from == neighbor and areas.has(area)))
    }
}

// A post is queued for the known carriers of its area that it hasn't visited. Without a post, an
// outbox loses what its neighbor says that it has, and gains what's owed after a hello with news of
// a join. Nothing moves within it.
pub spec fn queues_what_is_owed(before: Store, input: Input, output: Output, after: Store) -> Bool {
  if output.posted is some(post) {
    after.outboxes.has_queued(post, after.carriers, before.outboxes)
  } else {
    after.outboxes.has_same_neighbors(before.outboxes) and every neighbor: HostId {
      after.outboxes.of(neighbor)
        == before.outboxes.of(neighbor)
            .filter(message => not is_confirmation(input, neighbor, message.id))
          + owed_after(input, before, neighbor)
    }
  }
}

// A message leaves a neighbor's outbox only when that neighbor says that it has it.
pub spec fn drops_no_message(before: Store, input: Input, after: Store) -> Bool {
  every neighbor: HostId {
    every message in before.outboxes.of(neighbor) {
      after.outboxes.of(neighbor).has(message) or is_confirmation(input, neighbor, message.id)
    }
  }
}

pub spec fn is_confirmation(input: Input, neighbor: HostId, id: MessageId) -> Bool {
  input is :receive(from, :hello(summary, _) | :receipt(summary))
    and from == neighbor
    and summary.has(id)
}

pub spec fn owed_after(input: Input, store: Store, neighbor: HostId) -> [Message] {
  :receive(from, :hello(summary, areas)) = input else return []
  if from == neighbor { store.owed(neighbor, areas, summary) } else { [] }
}

// A call stays as it is until the peer's first hello or a hang-up.
pub spec fn follows_calls(before: Host, input: Input, after: Host) -> Bool {
  match input {
    :connect(peer) => after.awaits_hello(peer)
    :hang_up => after.is_idle()
    :receive(from, :hello(_, _)) if before.awaits_hello(from) => {
      after.is_on_line(from) and not after.awaits_hello(from)
    }
    else => after.has_same_session(before)
  }
}

// This is all that a host ever says. A call opens with a hello. The peer's first hello gets what's
// still queued for it, oldest first, and then `done`. The peer's `done` gets a receipt.
pub spec fn answers_its_peer(before: Host, input: Input, output: Output, after: Store) -> Bool {
  match input {
    :connect(_) => output.packets is [:hello(_, _)]
    :receive(from, :hello(_, _)) if before.awaits_hello(from) => {
      output.packets == after.outboxes.of(from).map(message => Packet.message(message)) + [:done]
    }
    :receive(from, :done) if before.is_on_line(from) => output.packets is [:receipt(_)]
    else => output.packets.is_empty()
  }
}

// A host says that it has just what it has posted. A hello names just the areas that it carries, in
// the order that they were declared.
pub spec fn tells_the_truth(output: Output, after: Store) -> Bool {
  every packet in output.packets {
    (if packet is :hello(summary, _) | :receipt(summary) {
      every id: MessageId { summary.has(id) == after.history.posted.has(id) }
    })
      and if packet is :hello(_, areas) {
        areas.is_sorted() and every area: AreaId { areas.has(area) == after.areas.has(area) }
      }
  }
}
