// Everything that a host keeps on its disk. Each call that edits a Store is one save, which a crash
// leaves whole or undone. So a message can't be posted without being recorded and queued, and a
// number can't be used without being counted.
import ./history { History }
import ./message { AreaId, HostId, Message, MessageId, Number }
import ./outboxes { Carriers, Outboxes, is_carrier }
import ./seen { Seen }

pub type Store {
  pub readonly owner: HostId,
  pub readonly record_limit: Size,
  // The areas that this host carries.
  pub readonly areas: Set<AreaId>,
  pub readonly carriers: Carriers,
  // The number of the last message that began here, in each area that has had one.
  last_numbers: Map<AreaId?, Number> = Map(),
  pub readonly seen: Seen = Seen.new(),
  pub readonly outboxes: Outboxes,
  pub readonly history: History = History.new(),
}
  // However much has been pruned, the host knows exactly what it has posted.
  claim every id: MessageId { @seen.has(id) == @history.posted.has(id) }

  // The numbers after the last one are all unused.
  claim every area: AreaId? { @last_number(area) >= 0 }
  claim every id in @history.posted { id.origin != @owner or id.number <= @last_number(id.area) }

  // No number is skipped, since other hosts would wait for it forever, and never prune past it.
  claim every id: MessageId {
    if id.origin == @owner and id.number <= @last_number(id.area) { @history.posted.has(id) }
  }

  // Records don't pile up.
  claim @seen.is_within(@record_limit)

  // Nothing is posted from an area that this host doesn't carry, or queued for a neighbor that
  // isn't known to carry it.
  claim every id in @history.posted { @carries(id.area) }
  claim every neighbor: HostId {
    every message in @outboxes.of(neighbor) { is_carrier(@carriers, neighbor, message.id.area) }
  }

  // Nothing that's queued has been purged.
  claim every neighbor: HostId {
    every message in @outboxes.of(neighbor) { not @history.purged.has(message.id) }
  }

pub fn Store.new(
  owner: HostId,
  neighbors: [HostId],
  record_limit: Size,
  areas: [AreaId] = [],
  carriers: [(HostId, AreaId)] = [],
) -> Store {
  claim result.owner == owner and result.record_limit == record_limit
  claim result.history.posted.is_empty()
  claim every host: HostId { result.outboxes.has_neighbor(host) == neighbors.has(host) }
  claim every host: HostId { result.outboxes.of(host).is_empty() }
  claim every area: AreaId { result.areas.has(area) == areas.has(area) }
  claim every pair: (HostId, AreaId) { result.carriers.has(pair) == carriers.has(pair) }

  Store {
    owner,
    record_limit,
    areas: Set.of(areas),
    carriers: Set.of(carriers),
    outboxes: Outboxes(neighbors),
  }
}

pub fn Store.last_number(self, area: AreaId?) -> Int { @last_numbers.get(area) else 0 }

// Every host carries the plain messages.
pub fn Store.carries(self, area: AreaId?) -> Bool {
  if area is some(named) { @areas.has(named) } else { true }
}

// How many of an area's messages this host still stores.
pub fn Store.kept_count(self, area: AreaId) -> Size { @history.archived(area).size }

pub fn Store.queued_count(self) -> Int { @outboxes.message_count() }

// What this host tells its neighbors that it has.
pub fn Store.summary(self) -> Seen {
  claim every id: MessageId { result.has(id) == @history.posted.has(id) }

  // Every call makes four of these, and late packets hold on to them, so none takes new memory.
  claim never allocates

  @seen
}

// The post is in the history, and queued for each neighbor that should have it.
pub spec fn Store.has_added(self, post: Message, before: Store) -> Bool {
  @history.has_added(post, before.history)
    and @outboxes.has_queued(post, @carriers, before.outboxes)
}

// Records, queues and archives a new message, which is all that it takes to post one.
fn Store.add(edit self, post: Message) {
  proved require @carries(post.id.area) and not @history.posted.has(post.id)
  proved require post.id.origin != @owner or post.id.number == @last_number(post.id.area) + 1
  claim @has_added(post, old self)

  if post.id.origin == @owner { @last_numbers[post.id.area] = post.id.number }
  @seen.add(post.id, @record_limit)
  @outboxes.queue(post, @carriers)
  @history.add(post)
}

// Posts a message that begins here, under a new ID.
pub fn Store.write(edit self, text: Str, area: AreaId? = none) -> Message {
  require @carries(area)
  claim result.id.origin == @owner and result.id.area == area
  claim not (old @history.posted).has(result.id)
  claim result.text == text and result.path == [@owner]
  claim @has_added(result, old self)

  id = MessageId { origin: @owner, area, number: @last_number(area) + 1 }
  post = Message { id, text: Frozen.of(copy text), path: Frozen.of([@owner]) }
  @add(post)
  post
}

// Posts a message from another host, and returns it with this host added to its path. Returns none
// for a duplicate. A message that began here is always one, since it was posted as it was written.
pub fn Store.accept(edit self, message: Message) -> Message? {
  proved require @carries(message.id.area)

  // It makes no difference how late the message is, or what has come before it.
  claim (result is none) == (message.id.origin == @owner or (old @history.posted).has(message.id))
  claim if result is some(post) {
    post.id == message.id
      and post.text == message.text
      and post.path == message.path + [@owner]
      and @has_added(post, old self)
  } else {
    identical(self, old self)
  }

  if message.id.origin == @owner or @seen.has(message.id) { return none }

  // Adding to a copy of the path would leave spare space in it, for as long as the post is kept.
  var path = List<HostId>()
  path.reserve(message.path.size + 1)
  path.extend(message.path.value)
  path.push(@owner)
  post = Message { ..message, path: Frozen.of(path) }
  @add(post)
  post
}

// Lets go of the messages that a neighbor's summary says it has. An old summary is harmless,
// because a host never forgets an ID.
pub fn Store.confirm(edit self, neighbor: HostId, summary: Seen) {
  claim @outboxes.has_released(neighbor, summary, old @outboxes)
  claim identical(self, Store { ..old self, outboxes: @outboxes })

  @outboxes.release(neighbor, summary)
}

pub fn Store.prune(edit self) {
  claim identical(self, Store { ..old self, seen: @seen })
  claim @seen.is_within(0)

  @seen.prune()
}

pub fn Store.join(edit self, area: AreaId) {
  claim every other: AreaId {
    @areas.has(other) == (other == area or (old @areas).has(other))
  }

  claim identical(self, Store { ..old self, areas: @areas })

  @areas.add(area)
}

// What a hello makes this host owe its sender: for each area that's news, in the hello's order,
// the posts that the hello doesn't show and that haven't been through that neighbor.
pub spec fn Store.owed(self, neighbor: HostId, areas: [AreaId], summary: Seen) -> [Message] {
  opaque

  claim every post in result {
    post.id.area is some(area)
      and areas.has(area)
      and @history.archived(area).has(post)
      and not summary.has(post.id)
  }

  claim every area in areas {
    @carriers.has((neighbor, area)) or every post in @history.archived(area) {
      summary.has(post.id) or post.path.has(neighbor) or result.has(post)
    }
  }

  areas
    .filter(area => not @carriers.has((neighbor, area)))
    .flat_map(
      area => @history.archived(area)
        .filter(post => not summary.has(post.id) and not post.path.has(neighbor))
    )
}

// A hello with no news of a join leaves the archives unread.
fn Store.backlog(self, neighbor: HostId, areas: [AreaId], summary: Seen) -> List<Message> {
  claim result == @owed(neighbor, areas, summary)

  joined = areas.filter(area => not @carriers.has((neighbor, area)))
  joined.flat_map(area => @posts_lacking(area, neighbor, summary))
}

fn Store.posts_lacking(self, area: AreaId, neighbor: HostId, summary: Seen) -> List<Message> {
  claim result == @history.archived(area)
    .filter(post => not summary.has(post.id) and not post.path.has(neighbor))

  @history.archived(area).filter(post => not summary.has(post.id) and not post.path.has(neighbor))
}

// Takes note of the areas that a neighbor's hello names, and queues the old posts that it's owed.
pub fn Store.learn(edit self, neighbor: HostId, areas: [AreaId], summary: Seen) {
  claim @outboxes.has_appended(neighbor, (old self).owed(neighbor, areas, summary), old @outboxes)
  claim every host: HostId, area: AreaId {
    @carriers.has((host, area))
      == ((old @carriers).has((host, area)) or (host == neighbor and areas.has(area)))
  }

  claim identical(self, Store { ..old self, outboxes: @outboxes, carriers: @carriers })

  backlog = @backlog(neighbor, areas, summary)
  @outboxes.append(neighbor, backlog)
  for area in areas { @carriers.add((neighbor, area)) }
}

// Whether this host has finished passing a post on. `joiners` are the neighbors that have joined
// the area or are going to. Nothing is queued for one until its hello says that it has, so until
// then the posts that it will be owed aren't finished either.
pub spec fn Store.is_finished(self, post: Message, area: AreaId, joiners: [HostId]) -> Bool {
  not @outboxes.holds(post.id)
    and every joiner in joiners { @carriers.has((joiner, area)) or post.path.has(joiner) }
}

// The area's finished posts have left its archive, and no others have.
pub spec fn Store.has_purged(self, area: AreaId, joiners: [HostId], before: Store) -> Bool {
  posts = before.history.archived(area)
  @history.posted == before.history.posted
    and @history.archived(area) == posts.filter(post => not before.is_finished(post, area, joiners))
    and (every other: AreaId {
      other == area or @history.archived(other) == before.history.archived(other)
    })
    and every id: MessageId {
      @history.purged.has(id)
        == (before.history.purged.has(id)
          or posts.any(post => post.id == id and before.is_finished(post, area, joiners)))
    }
}

fn Store.finished(self, area: AreaId, joiners: [HostId]) -> Set<MessageId> {
  claim every post in @history.archived(area) {
    result.has(post.id) == @is_finished(post, area, joiners)
  }

  posts = @history.archived(area)
  unheard = joiners.filter(joiner => not @carriers.has((joiner, area)))
  var ids = Set<MessageId>()
  for index, post in posts {
    invariant every id: MessageId {
      ids.has(id) == posts[..index].any(each => each.id == id and @is_finished(each, area, joiners))
    }

    if unheard.all(joiner => post.path.has(joiner)) and not @outboxes.is_waiting(post.id) {
      ids.add(post.id)
    }
  }

  ids
}

pub fn Store.purge(edit self, area: AreaId, joiners: [HostId]) {
  claim @has_purged(area, joiners, old self)
  claim identical(self, Store { ..old self, history: @history })

  @history.purge(area, @finished(area, joiners))
}
