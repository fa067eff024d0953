// What a host has posted. It keeps each area's posts in an archive until they're purged, for
// neighbors that join later. Plain messages aren't kept.
part proofs/history

import ./message { AreaId, Message, MessageId }

pub type History {
  // Each area's posts that haven't been purged, oldest first.
  archives: Map<AreaId, List<Message>> = Map(),
  // Every ID that has ever been posted. It exists only in proofs, so it takes no space.
  pub readonly posted: ProofOnly<List<MessageId>> = proof_only([]),
  // Those of them that have been purged, also only in proofs.
  pub readonly purged: ProofOnly<List<MessageId>> = proof_only([]),
}
  // No message is posted twice.
  claim every id in @posted { @posted.count_of(id) == 1 }

  // An area's archive has all of its posts that haven't been purged, in the order of posting.
  claim every area: AreaId {
    is_archive(posts_in(@archives, area), area, @posted, @purged)
  }

  claim every area: AreaId { are_distinct(posts_in(@archives, area)) }

  // What has been purged from an area, and what's kept, add up to what has been posted there.
  claim every id in @purged { @posted.has(id) }
  claim every area: AreaId {
    count_in_area(@purged, area) + posts_in(@archives, area).size == count_in_area(@posted, area)
  }

spec fn posts_in(archives: Map<AreaId, List<Message>>, area: AreaId) -> [Message] {
  if archives.get(area) is some(posts) { posts } else { [] }
}

spec fn is_archive(
  posts: [Message],
  area: AreaId,
  posted: [MessageId],
  purged: [MessageId],
) -> Bool {
  opaque

  claim if result {
    (every post in posts {
      post.id.area == area and posted.has(post.id) and not purged.has(post.id)
    })
      and every id in posted {
        id.area != area or purged.has(id) or posts.any(post => post.id == id)
      }
  }

  posts.map(post => post.id) == posted.filter(id => id.area == area and not purged.has(id))
}

spec fn are_distinct(posts: [Message]) -> Bool {
  every a in posts {
    every b in posts { a.id != b.id or a == b }
  }
}

spec fn count_in_area(ids: [MessageId], area: AreaId) -> Int { ids.count(id => id.area == area) }

pub fn History.new() -> History {
  claim result.posted.is_empty()

  History {}
}

pub fn History.archived(self, area: AreaId) -> [Message] {
  claim result == posts_in(@archives, area)

  if @archives.get(area) is some(posts) { posts } else { [] }
}

// The post is the only new one, and has joined its own area's archive and no other.
pub spec fn History.has_added(self, post: Message, before: History) -> Bool {
  @posted == before.posted + [post.id] and @purged == before.purged and every area: AreaId {
    @archived(area)
      == if post.id.area == area { before.archived(area) + [post] } else { before.archived(area) }
  }
}

pub fn History.add(edit self, post: Message) {
  proved require not @posted.has(post.id)
  claim @has_added(post, old self)

  if post.id.area is some(area) { @archives.get_or_insert(area, []).push(post) }
  @posted = proof_only(@posted + [post.id])
  prove every area: AreaId {
    is_archive(posts_in(@archives, area), area, @posted, @purged)
  }
}

// Deletes the area's posts that have these IDs, and no others.
pub fn History.purge(edit self, area: AreaId, ids: Set<MessageId>) {
  claim @posted == old @posted
  claim @archived(area) == (old self).archived(area).filter(post => not ids.has(post.id))
  claim every other: AreaId {
    other == area or @archived(other) == (old self).archived(other)
  }

  claim every id: MessageId {
    @purged.has(id)
      == ((old @purged).has(id)
        or (ids.has(id) and (old self).archived(area).any(post => post.id == id)))
  }

  if edit @archives.get(area) is some(posts) { posts.retain(post => not ids.has(post.id)) }
  @purged = proof_only(@purged + ids_among((old self).archived(area), ids))
  prove every each: AreaId {
    is_archive(posts_in(@archives, each), each, @posted, @purged)
      and count_in_area(@purged, each) + posts_in(@archives, each).size
        == count_in_area(@posted, each)
  } by {
    purge_keeps_archive(old self, area, ids, each, posts_in(@archives, each))
  }
}

spec fn ids_among(posts: [Message], ids: Set<MessageId>) -> [MessageId] {
  claim every id: MessageId {
    result.has(id) == (ids.has(id) and posts.any(post => post.id == id))
  }

  posts.filter(post => ids.has(post.id)).map(post => post.id)
}
