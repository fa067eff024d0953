// What follows from a host's promises. These lemmas only guide the proof of src/fleet.stet.
part of promises

pub proof fn sends_only_what_is_owed(before: Host, input: Input, output: Output, after: Store) {
  require posts_what_is_new(before.store, input, output)
  require queues_what_is_owed(before.store, input, output, after)
  require answers_its_peer(before, input, output, after)
  claim every packet in output.packets {
    if packet is :message(message) {
      input is :receive(from, :hello(summary, _))
        and (before.store.outboxes.of(from).has(message)
          or owed_after(input, before.store, from).has(message))
        and not summary.has(message.id)
        and is_carrier(after.carriers, from, message.id.area)
    }
  }
}

pub proof fn sends_all_that_is_owed(before: Host, input: Input, output: Output, after: Store) {
  require drops_no_message(before.store, input, after)
  require answers_its_peer(before, input, output, after)
  claim if input is :receive(from, :hello(summary, _)) and before.awaits_hello(from) {
    (every message in after.outboxes.of(from) { output.packets.has(:message(message)) })
      and every message in before.store.outboxes.of(from) {
        summary.has(message.id) or output.packets.has(:message(message))
      }
  }
}

pub proof fn queues_old_posts(before: Store, input: Input, output: Output, after: Store) {
  require posts_what_is_new(before, input, output)
  require queues_what_is_owed(before, input, output, after)
  claim if input is :receive(from, :hello(summary, areas)) {
    every area in areas {
      before.carriers.has((from, area)) or every post in before.history.archived(area) {
        summary.has(post.id) or post.path.has(from) or after.outboxes.of(from).has(post)
      }
    }
  }
}
