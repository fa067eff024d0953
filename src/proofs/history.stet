// Lemmas for src/history.stet. They only guide the prover.
part of history

proof fn archive_shrinks(
  posts: [Message],
  area: AreaId,
  posted: [MessageId],
  purged: [MessageId],
  gone: [MessageId],
) {
  require is_archive(posts, area, posted, purged)
  claim is_archive(posts.filter(post => not gone.has(post.id)), area, posted, purged + gone)

  ids_of_rest(posts, gone)
  rest_of_rest(posted, area, purged, gone)
}

proof fn ids_of_rest(posts: [Message], gone: [MessageId]) {
  claim posts.filter(post => not gone.has(post.id)).map(post => post.id)
    == posts.map(post => post.id).filter(id => not gone.has(id))
}

proof fn rest_of_rest(posted: [MessageId], area: AreaId, purged: [MessageId], gone: [MessageId]) {
  claim posted.filter(id => id.area == area and not purged.has(id)).filter(id => not gone.has(id))
    == posted.filter(id => id.area == area and not (purged + gone).has(id))
}

// `kept` is what's left of the archive of `each`, after a purge of `area`.
proof fn purge_keeps_archive(
  before: History,
  area: AreaId,
  ids: Set<MessageId>,
  each: AreaId,
  kept: [Message],
) {
  spec posts = before.archived(each)
  spec gone = ids_among(before.archived(area), ids)

  require kept == if each == area { posts.filter(post => not ids.has(post.id)) } else { posts }

  claim is_archive(kept, each, before.posted, before.purged + gone)
  claim count_in_area(before.purged + gone, each) + kept.size == count_in_area(before.posted, each)

  prove every id in gone { id.area == area }
  prove each == area or every post in posts { not gone.has(post.id) }
  prove kept == posts.filter(post => not gone.has(post.id))
  archive_shrinks(posts, each, before.posted, before.purged, gone)

  count_join(before.purged, gone, id => id.area == each)
  prove count_in_area(gone, each) == if each == area { gone.size } else { 0 }
  cases each == area
}
