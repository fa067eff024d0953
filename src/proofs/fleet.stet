// Why `Fleet.give` keeps the fleet's claims. These lemmas only guide the prover. Each takes the
// fleet as it was before host `id` handled an input, and that host's disk as it is `after`.
part of fleet

spec fn Fleet.is_step(self, id: HostId, input: Input, output: Output, after: Store) -> Bool {
  @has(id)
    and after.owner == id
    and (if input is :receive(from, packet) { @is_linked(id, from) and @is_truthful(from, packet) })
    and (if input is :purge(area, joiners) { @are_joiners(joiners, id, area) })
    and promises.posts_once(@disk(id), output, after)
    and promises.posts_what_is_new(@disk(id), input, output)
    and promises.keeps_posts_until_purged(@disk(id), input, output, after)
    and promises.follows_joins(@disk(id), input, after)
    and promises.queues_what_is_owed(@disk(id), input, output, after)
    and promises.drops_no_message(@disk(id), input, after)
}

spec fn Fleet.disk(self, id: HostId) -> Store {
  require @has(id)

  @machines[Int(id)].store()
}

// Whatever the host holds is the new post, or else it was queued or archived already.
proof fn messages_stay_genuine(
  fleet: Fleet,
  id: HostId,
  input: Input,
  output: Output,
  after: Store,
) {
  require fleet.is_step(id, input, output, after)
  claim every area: AreaId {
    every message in after.history.archived(area) {
      fleet.is_genuine(message, id) or output.posted == message
    }
  }

  claim every neighbor: HostId {
    every message in after.outboxes.of(neighbor) {
      fleet.is_genuine(message, id) or output.posted == message
    }
  }

  prove every area: AreaId {
    every message in after.history.archived(area) {
      fleet.archived(id, area).has(message) or output.posted == message
    }
  }

  prove every neighbor: HostId {
    every message in after.outboxes.of(neighbor) {
      fleet.outbox(id, neighbor).has(message)
        or (message.id.area is some(area) and fleet.archived(id, area).has(message))
        or output.posted == message
    }
  }
}

// It learns of a join only from a hello, which is true.
proof fn carriers_stay_true(fleet: Fleet, id: HostId, input: Input, output: Output, after: Store) {
  require fleet.is_step(id, input, output, after)
  claim every neighbor: HostId, area: AreaId {
    if fleet.is_linked(id, neighbor) and after.carriers.has((neighbor, area)) {
      fleet.carries(neighbor, area)
    }
  }
}

spec fn Fleet.is_provided_by(self, store: Store, neighbor: HostId, id: MessageId) -> Bool {
  @has_posted(neighbor, id) or store.outboxes.of(neighbor).any(message => message.id == id)
}

proof fn neighbors_stay_provided(
  fleet: Fleet,
  id: HostId,
  input: Input,
  output: Output,
  after: Store,
) {
  require fleet.is_step(id, input, output, after)
  claim every neighbor: HostId, posted: MessageId {
    if fleet.is_linked(id, neighbor)
        and is_carrier(after.carriers, neighbor, posted.area)
        and after.history.posted.has(posted) {
      neighbor == id or fleet.is_provided_by(after, neighbor, posted)
    }
  } by {
    if not fleet.has_posted(id, posted) {
      new_post_is_provided(fleet, id, input, output, after, neighbor, posted)
    } else {
      if fleet.knows_carrier(id, neighbor, posted.area) {
        old_post_stays_provided(fleet, id, input, output, after, neighbor, posted)
      } else {
        joiner_is_provided(fleet, id, input, output, after, neighbor, posted)
      }
    }
  }
}

// A new post is queued for each carrier that isn't on its path, and those that are have it.
proof fn new_post_is_provided(
  fleet: Fleet,
  id: HostId,
  input: Input,
  output: Output,
  after: Store,
  neighbor: HostId,
  posted: MessageId,
) {
  require fleet.is_step(id, input, output, after) and fleet.is_linked(id, neighbor)
  require is_carrier(after.carriers, neighbor, posted.area)
  require after.history.posted.has(posted) and not fleet.has_posted(id, posted)
  claim neighbor == id or fleet.is_provided_by(after, neighbor, posted)

  prove output.posted is some(post) and post.id == posted
}

// An old one leaves an outbox only for a summary, which is true.
proof fn old_post_stays_provided(
  fleet: Fleet,
  id: HostId,
  input: Input,
  output: Output,
  after: Store,
  neighbor: HostId,
  posted: MessageId,
) {
  require fleet.is_step(id, input, output, after)
  require fleet.has_posted(id, posted) and fleet.knows_carrier(id, neighbor, posted.area)
  claim fleet.is_provided_by(after, neighbor, posted)

  prove fleet.is_provided(id, neighbor, posted)
}

// A neighbor whose join is news has each purged post. It has each archived one too, or else that's
// now queued.
proof fn joiner_is_provided(
  fleet: Fleet,
  id: HostId,
  input: Input,
  output: Output,
  after: Store,
  neighbor: HostId,
  posted: MessageId,
) {
  require fleet.is_step(id, input, output, after) and fleet.is_linked(id, neighbor)
  require is_carrier(after.carriers, neighbor, posted.area)
  require fleet.has_posted(id, posted) and not fleet.knows_carrier(id, neighbor, posted.area)
  claim fleet.is_provided_by(after, neighbor, posted)

  promises.queues_old_posts(fleet.disk(id), input, output, after)
  if posted.area is some(area) {
    prove input is :receive(from, :hello(_, areas)) and from == neighbor and areas.has(area)
    prove fleet.will_want(neighbor, posted)
    prove fleet.has_purged(id, posted) or fleet.archived(id, area).any(post => post.id == posted)
    prove every post in fleet.archived(id, area) { fleet.is_genuine(post, id) }
    prove every post in fleet.archived(id, area) { fleet.is_provided_by(after, neighbor, post.id) }
  }
}

// A purged post wasn't queued, so each known carrier had it. Any other joiner is on its path.
proof fn purges_cost_nothing(fleet: Fleet, id: HostId, input: Input, output: Output, after: Store) {
  require fleet.is_step(id, input, output, after)
  claim every neighbor: HostId, purged: MessageId {
    if fleet.is_linked(id, neighbor)
        and after.history.purged.has(purged)
        and fleet.will_want(neighbor, purged) {
      fleet.has_posted(neighbor, purged)
    }
  }

  if input is :purge(area, joiners) {
    prove every post in fleet.archived(id, area) {
      every neighbor: HostId {
        if fleet.disk(id).is_finished(post, area, joiners)
            and fleet.is_linked(id, neighbor)
            and fleet.will_want(neighbor, post.id) {
          fleet.has_posted(neighbor, post.id)
        }
      }
    } by {
      prove post.id.area == area and fleet.has_posted(id, post.id) and fleet.is_genuine(post, id)
    }
  }
}
