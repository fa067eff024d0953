// Everything that a host keeps on its disk. Each call that edits a Store is one save, which a crash
// leaves whole or undone. So a message can't be posted without being recorded and queued, and a
// number can't be used without being counted.
import ./message { AreaId, HostId, Message, MessageId, Number }
import ./outboxes { Carriers, Outboxes, is_carrier }
import ./seen { Seen }

pub type Store {
  pub readonly owner: HostId,
  pub readonly record_limit: Size,
  // The areas that this host carries.
  pub readonly areas: Set<AreaId>,
  pub readonly carriers: Carriers,
  // The number of the last message that began here, in each area that has had one.
  last_numbers: Map<AreaId?, Number> = Map(),
  pub readonly seen: Seen = Seen.new(),
  pub readonly outboxes: Outboxes,
  // Each area's posts that haven't been purged, oldest first, for neighbors that join later.
  archives: Map<AreaId, List<Message>> = Map(),
  // Every ID that this host has ever posted. It exists only in proofs, so it takes no space.
  pub readonly posted: ProofOnly<List<MessageId>> = proof_only([]),
  // Those of them that it has purged, also only in proofs.
  pub readonly purged: ProofOnly<List<MessageId>> = proof_only([]),
}
  // No message is posted twice.
  claim every id in @posted { @posted.count_of(id) == 1 }

  // However much has been pruned, the host knows exactly what it has posted.
  claim every id: MessageId { @seen.has(id) == @posted.has(id) }

  // The numbers after the last one are all unused.
  claim every area: AreaId? { @last_number(area) >= 0 }
  claim every id in @posted { id.origin != @owner or id.number <= @last_number(id.area) }

  // No number is skipped, since other hosts would wait for it forever, and never prune past it.
  claim every id: MessageId {
    if id.origin == @owner and id.number <= @last_number(id.area) { @posted.has(id) }
  }

  // Records don't pile up.
  claim @seen.is_within(@record_limit)

  // Nothing is posted from an area that this host doesn't carry, or queued for a neighbor that
  // isn't known to carry it.
  claim every id in @posted { @carries(id.area) }
  claim every neighbor: HostId {
    every message in @outboxes.of(neighbor) { is_carrier(@carriers, neighbor, message.id.area) }
  }

  // However much has been pruned, an area's archive has all of its posts that haven't been purged,
  // in the order of posting.
  claim every area: AreaId { is_archive(@archived(area), area, @posted, @purged) }
  claim every area: AreaId { are_distinct(@archived(area)) }

  // What has been purged from an area, and what's kept, add up to what has been posted there.
  claim every id in @purged { @posted.has(id) }
  claim every area: AreaId {
    count_in(@purged, area) + @archived(area).size == count_in(@posted, area)
  }

  // Nothing that's queued has been purged.
  claim every neighbor: HostId {
    every message in @outboxes.of(neighbor) { not @purged.has(message.id) }
  }

pub spec fn count_in(ids: [MessageId], area: AreaId) -> Int { ids.count(id => id.area == area) }

pub fn Store.new(
  owner: HostId,
  neighbors: [HostId],
  record_limit: Size,
  areas: [AreaId] = [],
  carriers: [(HostId, AreaId)] = [],
) -> Store {
  claim result.owner == owner and result.record_limit == record_limit and result.posted.is_empty()
  claim every host: HostId { result.outboxes.has_neighbor(host) == neighbors.has(host) }
  claim every host: HostId { result.outboxes.of(host).is_empty() }
  claim every area: AreaId { result.areas.has(area) == areas.has(area) }
  claim every pair: (HostId, AreaId) { result.carriers.has(pair) == carriers.has(pair) }

  Store {
    owner,
    record_limit,
    areas: Set.of(areas),
    carriers: Set.of(carriers),
    outboxes: Outboxes(neighbors),
  }
}

pub fn Store.last_number(self, area: AreaId?) -> Int { @last_numbers.get(area) else 0 }

// Every host carries the plain messages.
pub fn Store.carries(self, area: AreaId?) -> Bool {
  if area is some(named) { @areas.has(named) } else { true }
}

pub spec fn Store.archived(self, area: AreaId) -> [Message] { posts_in(@archives, area) }

spec fn posts_in(archives: Map<AreaId, List<Message>>, area: AreaId) -> [Message] {
  if archives.get(area) is some(posts) { posts } else { [] }
}

spec fn is_archive(
  posts: [Message],
  area: AreaId,
  posted: [MessageId],
  purged: [MessageId],
) -> Bool {
  opaque

  claim if result {
    (every post in posts {
      post.id.area == area and posted.has(post.id) and not purged.has(post.id)
    })
      and every id in posted {
        id.area != area or purged.has(id) or posts.any(post => post.id == id)
      }
  }

  posts.map(post => post.id) == posted.filter(id => id.area == area and not purged.has(id))
}

spec fn are_distinct(posts: [Message]) -> Bool {
  every a in posts {
    every b in posts { a.id != b.id or a == b }
  }
}

proof fn archive_keeps_up(
  posts: [Message],
  area: AreaId,
  posted: [MessageId],
  purged: [MessageId],
  post: Message,
) {
  require is_archive(posts, area, posted, purged) and not purged.has(post.id)
  claim is_archive(
    if post.id.area == area { posts + [post] } else { posts },
    area,
    posted + [post.id],
    purged,
  )

  filter_join(posted, [post.id], id => id.area == area and not purged.has(id))
  map_join(posts, [post], each => each.id)
}

proof fn archive_shrinks(
  posts: [Message],
  area: AreaId,
  posted: [MessageId],
  purged: [MessageId],
  gone: [MessageId],
) {
  require is_archive(posts, area, posted, purged)
  claim is_archive(posts.filter(post => not gone.has(post.id)), area, posted, purged + gone)

  ids_of_rest(posts, gone)
  rest_of_rest(posted, area, purged, gone)
}

proof fn ids_of_rest(posts: [Message], gone: [MessageId]) {
  claim posts.filter(post => not gone.has(post.id)).map(post => post.id)
    == posts.map(post => post.id).filter(id => not gone.has(id))
}

proof fn rest_of_rest(posted: [MessageId], area: AreaId, purged: [MessageId], gone: [MessageId]) {
  claim posted.filter(id => id.area == area and not purged.has(id)).filter(id => not gone.has(id))
    == posted.filter(id => id.area == area and not (purged + gone).has(id))
}

// The post joins its own area's archive, and no other.
pub spec fn Store.has_archived(self, post: Message, before: Store) -> Bool {
  every area: AreaId {
    @archived(area)
      == if post.id.area == area { before.archived(area) + [post] } else { before.archived(area) }
  }
}

fn archive(edit archives: Map<AreaId, List<Message>>, post: Message) {
  claim every area: AreaId {
    posts_in(archives, area)
      == if post.id.area == area {
        posts_in(old archives, area) + [post]
      } else {
        posts_in(old archives, area)
      }
  }

  if post.id.area is some(area) { archives.get_or_insert(area, []).push(post) }
}

// Posts a message that begins here, under a new ID.
pub fn Store.write(edit self, text: Str, area: AreaId? = none) -> Message {
  require @carries(area)
  claim result.id.origin == @owner and result.id.area == area and not (old @posted).has(result.id)
  claim result.text == text and result.path == [@owner]
  claim @posted == old @posted + [result.id]
  claim @outboxes.has_queued(result, @carriers, old @outboxes)
  claim @has_archived(result, old self)

  id = MessageId { origin: @owner, area, number: @last_number(area) + 1 }
  @last_numbers[area] = id.number
  message = Message { id, text: Frozen.of(copy text), path: Frozen.of([@owner]) }
  @seen.add(id, @record_limit)
  @outboxes.queue(message, @carriers)
  archive(edit @archives, message)
  prove every each: AreaId {
    is_archive(posts_in(@archives, each), each, @posted + [id], @purged)
  } by {
    archive_keeps_up(posts_in(old @archives, each), each, @posted, @purged, message)
  }

  @posted = proof_only(@posted + [id])
  message
}

// Posts a message from another host, and returns it with this host added to its path. Returns none
// for a duplicate. A message that began here is always one, since it was posted as it was written.
pub fn Store.accept(edit self, message: Message) -> Message? {
  proved require @carries(message.id.area)

  // It makes no difference how late the message is, or what has come before it.
  claim (result is none) == (message.id.origin == @owner or (old @posted).has(message.id))
  claim if result is some(post) {
    post.id == message.id
      and post.text == message.text
      and post.path == message.path + [@owner]
      and @posted == old @posted + [message.id]
      and @outboxes.has_queued(post, @carriers, old @outboxes)
      and @has_archived(post, old self)
  } else {
    identical(self, old self)
  }

  if message.id.origin == @owner or @seen.has(message.id) { return none }

  // Adding to a copy of the path would leave spare space in it, for as long as the post is kept.
  var path = List<HostId>()
  path.reserve(message.path.size + 1)
  path.extend(message.path.value)
  path.push(@owner)
  post = Message { ..message, path: Frozen.of(path) }
  @seen.add(post.id, @record_limit)
  @outboxes.queue(post, @carriers)
  archive(edit @archives, post)
  prove every area: AreaId {
    is_archive(posts_in(@archives, area), area, @posted + [post.id], @purged)
  } by {
    // The post is new, so it can't be one that was purged.
    archive_keeps_up(posts_in(old @archives, area), area, @posted, @purged, post)
  }

  @posted = proof_only(@posted + [post.id])
  post
}

// What this host tells its neighbors that it has.
pub fn Store.summary(self) -> Seen {
  claim every id: MessageId { result.has(id) == @posted.has(id) }

  // Every call makes four of these, and late packets hold on to them, so none takes new memory.
  claim never allocates

  @seen
}

// Lets go of the messages that a neighbor's summary says it has. An old summary is harmless,
// because a host never forgets an ID.
pub fn Store.confirm(edit self, neighbor: HostId, summary: Seen) {
  claim @outboxes.has_released(neighbor, summary, old @outboxes)
  claim identical(self, Store { ..old self, outboxes: @outboxes })

  @outboxes.release(neighbor, summary)
}

pub fn Store.join(edit self, area: AreaId) {
  claim every other: AreaId {
    @areas.has(other) == (other == area or (old @areas).has(other))
  }

  claim identical(self, Store { ..old self, areas: @areas })

  @areas.add(area)
}

// What a hello makes this host owe its sender: for each area that's news, in the hello's order,
// the posts that the hello doesn't show and that haven't been through that neighbor.
pub spec fn Store.owed(self, neighbor: HostId, areas: [AreaId], summary: Seen) -> [Message] {
  opaque

  claim every post in result {
    post.id.area is some(area)
      and areas.has(area)
      and @archived(area).has(post)
      and not summary.has(post.id)
  }

  claim every area in areas {
    @carriers.has((neighbor, area)) or every post in @archived(area) {
      summary.has(post.id) or post.path.has(neighbor) or result.has(post)
    }
  }

  areas
    .filter(area => not @carriers.has((neighbor, area)))
    .flat_map(
      area => @archived(area)
        .filter(post => not summary.has(post.id) and not post.path.has(neighbor))
    )
}

// A hello with no news of a join leaves the archives unread.
fn Store.backlog(self, neighbor: HostId, areas: [AreaId], summary: Seen) -> List<Message> {
  claim result == @owed(neighbor, areas, summary)

  joined = areas.filter(area => not @carriers.has((neighbor, area)))
  joined.flat_map(area => @posts_lacking(area, neighbor, summary))
}

fn Store.posts_lacking(self, area: AreaId, neighbor: HostId, summary: Seen) -> List<Message> {
  claim result
    == @archived(area).filter(post => not summary.has(post.id) and not post.path.has(neighbor))

  posts = @archives.get(area) else return []
  posts.filter(post => not summary.has(post.id) and not post.path.has(neighbor))
}

// Takes note of the areas that a neighbor's hello names, and queues the old posts that it's owed.
pub fn Store.learn(edit self, neighbor: HostId, areas: [AreaId], summary: Seen) {
  claim @outboxes.has_appended(neighbor, (old self).owed(neighbor, areas, summary), old @outboxes)
  claim every host: HostId, area: AreaId {
    @carriers.has((host, area))
      == ((old @carriers).has((host, area)) or (host == neighbor and areas.has(area)))
  }

  claim identical(self, Store { ..old self, outboxes: @outboxes, carriers: @carriers })

  backlog = @backlog(neighbor, areas, summary)
  @outboxes.append(neighbor, backlog)
  for area in areas { @carriers.add((neighbor, area)) }
}

pub fn Store.prune(edit self) {
  claim identical(self, Store { ..old self, seen: @seen })
  claim @seen.is_within(0)

  @seen.prune()
}

// Whether this host has finished passing a post on. `joiners` are the neighbors that have joined
// the area or are going to. Nothing is queued for one until its hello says that it has, so until
// then the posts that it will be owed aren't finished either.
pub spec fn Store.is_finished(self, post: Message, area: AreaId, joiners: [HostId]) -> Bool {
  not @outboxes.holds(post.id)
    and every joiner in joiners { @carriers.has((joiner, area)) or post.path.has(joiner) }
}

// The area's finished posts leave its archive, and no others do.
pub spec fn Store.has_purged(self, area: AreaId, joiners: [HostId], before: Store) -> Bool {
  @archived(area)
      == before.archived(area).filter(post => not before.is_finished(post, area, joiners))
    and (every other: AreaId { other == area or @archived(other) == before.archived(other) })
    and every id: MessageId {
      @purged.has(id)
        == (before.purged.has(id)
          or before.archived(area)
            .any(post => post.id == id and before.is_finished(post, area, joiners)))
    }
}

fn Store.finished(self, area: AreaId, joiners: [HostId]) -> Set<MessageId> {
  claim every post in @archived(area) { result.has(post.id) == @is_finished(post, area, joiners) }

  posts = @archives.get(area) else return Set()
  unheard = joiners.filter(joiner => not @carriers.has((joiner, area)))
  var ids = Set<MessageId>()
  for index, post in posts {
    invariant every id: MessageId {
      ids.has(id) == posts[..index].any(each => each.id == id and @is_finished(each, area, joiners))
    }

    if unheard.all(joiner => post.path.has(joiner)) and not @outboxes.is_waiting(post.id) {
      ids.add(post.id)
    }
  }

  ids
}

pub fn Store.purge(edit self, area: AreaId, joiners: [HostId]) {
  claim @has_purged(area, joiners, old self)
  claim identical(self, Store { ..old self, archives: @archives, purged: @purged })

  finished = @finished(area, joiners)
  spec gone = @archived(area).filter(post => finished.has(post.id)).map(post => post.id)
  prove every id: MessageId {
    gone.has(id) == (finished.has(id) and @archived(area).any(post => post.id == id))
  }

  prove every id in gone { id.area == area }
  prove @archived(area).filter(post => not finished.has(post.id))
    == @archived(area).filter(post => not gone.has(post.id))
  prove @archived(area).filter(post => not finished.has(post.id))
    == @archived(area).filter(post => not @is_finished(post, area, joiners))
  prove every each: AreaId {
    each == area or every post in @archived(each) { not gone.has(post.id) }
  }

  if edit @archives.get(area) is some(posts) { posts.retain(post => not finished.has(post.id)) }
  prove every each: AreaId {
    posts_in(@archives, each) == posts_in(old @archives, each).filter(post => not gone.has(post.id))
  } by {
    cases each == area
  }

  prove every each: AreaId {
    is_archive(posts_in(@archives, each), each, @posted, @purged + gone)
  } by {
    archive_shrinks(posts_in(old @archives, each), each, @posted, @purged, gone)
  }

  prove every each: AreaId {
    count_in(@purged + gone, each) + posts_in(@archives, each).size == count_in(@posted, each)
  } by {
    count_join(@purged, gone, id => id.area == each)
    prove count_in(gone, each) == if each == area { gone.size } else { 0 }
    prove gone.size + posts_in(@archives, area).size == posts_in(old @archives, area).size by {
      permutation_partition(
        posts_in(old @archives, area),
        post => finished.has(post.id),
        post => not finished.has(post.id),
      )
    }

    cases each == area
  }

  @purged = proof_only(@purged + gone)
}

// How many of an area's messages this host still stores.
pub fn Store.kept_count(self, area: AreaId) -> Size {
  claim result == @archived(area).size

  @archives.get(area)?.size else 0
}

pub fn Store.queued_count(self) -> Int { @outboxes.message_count() }
