const attic = HostId(0)
const barn = HostId(1)
const cellar = HostId(2)

fn new_host(owner: HostId, neighbors: [HostId]) -> Host { Host.start(Store(owner, neighbors, 0)) }

fn Host.write(edit self, text: Str) -> Message {
  @handle(:write(Draft { text })).posted else panic("a written message is always posted")
}

// Hands over the packets, and returns the replies.
fn Host.hear(edit self, from: HostId, packets: [Packet]) -> List<Packet> {
  var replies = List<Packet>()
  for packet in packets { replies.append(@handle(:receive(from, packet)).packets) }
  replies
}

// Makes a call in which nothing goes wrong.
fn call(edit a: Host, edit b: Host) {
  var from_a = a.handle(:connect(b.store.owner)).packets
  var from_b = b.handle(:connect(a.store.owner)).packets
  while not (from_a.is_empty() and from_b.is_empty()) {
    replies = a.hear(b.store.owner, from_b)
    from_b = b.hear(a.store.owner, from_a)
    from_a = replies
  }

  _ = a.handle(:hang_up)
  _ = b.handle(:hang_up)
}

test "one call trades messages both ways, and empties both outboxes" {
  var a = new_host(attic, [barn]), b = new_host(barn, [attic])
  from_a = a.write("from the attic")
  from_b = b.write("from the barn")
  call(edit a, edit b)
  expect b.store.seen.has(from_a.id) and a.store.seen.has(from_b.id)
  expect a.store.queued_count() == 0 and b.store.queued_count() == 0
}

test "a hello is answered once, with just what the peer lacks" {
  var a = new_host(attic, [barn]), b = new_host(barn, [attic])
  first = a.write("first")
  _ = b.hear(attic, [:message(a.write("second"))])
  third = a.write("third")

  _ = a.handle(:connect(barn))
  hello = b.handle(:connect(attic)).packets
  expect a.hear(barn, hello) == [:message(first), :message(third), :done]
  expect a.hear(barn, hello) == []
}

test "a stray packet gets no reply on someone else's call, or between calls" {
  var b = new_host(barn, [attic, cellar])
  _ = b.write("hello")
  expect b.hear(attic, [:hello(Seen(), []), :done]) == []
  _ = b.handle(:connect(cellar))
  expect b.hear(attic, [:hello(Seen(), []), :done]) == []
}

test "a restarted host forgets its call, and keeps its IDs and its outbox" {
  var a = new_host(attic, [barn]), b = new_host(barn, [attic])
  first = a.write("before")
  _ = a.handle(:connect(barn))

  var restarted = Host.start(a.store)
  expect restarted.hear(barn, [:hello(Seen(), [])]) == []
  second = restarted.write("after")
  expect second.id.number == 2

  call(edit restarted, edit b)
  expect b.store.seen.has(first.id) and b.store.seen.has(second.id)
}

const chess = AreaId(0)

// The attic has written a chess move, and the barn has said one hello before joining and one after.
fn after_a_join() -> (Host, Message, List<Packet>, List<Packet>) {
  var a = Host.start(Store(attic, [barn], 0, [chess])), b = new_host(barn, [attic])
  move = a.handle(:write(Draft { text: "e4", area: chess })).posted else panic("it's posted")
  before = b.handle(:connect(attic)).packets
  _ = b.handle(:join(chess))
  (a, move, before, b.handle(:connect(attic)).packets)
}

test "the answer to a hello with news of a join has that area's old messages" {
  (start, move, _, after) = after_a_join()
  var a = start
  _ = a.handle(:connect(barn))
  expect a.hear(barn, after) == [:message(move), :done]
}

test "a host learns of a join from a hello that it doesn't answer, and a restart doesn't undo that" {
  (start, move, before, after) = after_a_join()
  var a = start
  if each(false, true) {
    _ = a.handle(:connect(barn))
    expect a.hear(barn, before) == [:done]
  }

  expect a.hear(barn, after) == []
  var restarted = Host.start(a.store)
  _ = restarted.handle(:connect(barn))
  expect restarted.hear(barn, before) == [:message(move), :done]
}

test "a hello names its areas in the order that they were declared, and not joined" {
  var a = new_host(attic, [barn])
  for area in [AreaId(1), chess, AreaId(1)] { _ = a.handle(:join(area)) }
  expect a.handle(:connect(barn)).packets == [:hello(Seen(), [chess, AreaId(1)])]
}
