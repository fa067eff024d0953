const attic = HostId(0)
const barn = HostId(1)
const cellar = HostId(2)
const chess = AreaId(0)
const modems = AreaId(1)

// The barn is between the other two, and prunes each record as soon as it can. The cellar carries
// no chess.
fn new_attic() -> Store {
  Store(attic, [barn], 0, [chess, modems], [(barn, chess), (barn, modems)])
}

fn new_barn() -> Store {
  carriers = [(attic, chess), (attic, modems), (cellar, modems)]
  Store(barn, [attic, cellar], 0, [chess, modems], carriers)
}

test "messages are numbered in order, even after their records are pruned" {
  var store = new_attic()
  expect store.write("one").id == MessageId { origin: attic, number: 1 }
  expect store.seen.record_count() == 0
  expect store.write("two").id == MessageId { origin: attic, number: 2 }
}

test "each area's messages are numbered separately, and so are the plain ones" {
  var store = new_attic()
  expect store.write("e4", chess).id == MessageId { origin: attic, area: chess, number: 1 }
  expect store.write("Hi").id == MessageId { origin: attic, number: 1 }
  expect store.write("For sale", modems).id == MessageId { origin: attic, area: modems, number: 1 }
  expect store.write("Your move", chess).id == MessageId { origin: attic, area: chess, number: 2 }
}

test "a copy is refused after its record is pruned" {
  var origin = new_attic(), store = new_barn()
  message = origin.write("hello")
  expect store.accept(message) == Message { ..message, path: Frozen.of([attic, barn]) }
  expect not store.seen.has_record(message.id)
  expect store.accept(message) is none
  expect origin.accept(message) is none
}

test "a message is accepted after later ones, and after pruning" {
  var origin = new_attic(), store = new_barn()
  first = origin.write("first")
  for _ in 0..100 { expect store.accept(origin.write("later")) is not none }
  store.prune()
  expect store.accept(first) is not none
  expect store.seen.record_count() == 0
}

test "a message is queued only for neighbors that it hasn't visited" {
  var origin = new_attic(), store = new_barn()
  post = store.accept(origin.write("hello")) else panic("it's new")
  expect store.outboxes.of(attic) == [] and store.outboxes.of(cellar) == [post]
}

test "an area's message is queued only for neighbors that are known to carry it" {
  var origin = new_attic(), store = new_barn()
  _ = store.accept(origin.write("e4", chess))
  reply = store.write("e5", chess)
  offer = store.accept(origin.write("For sale", modems)) else panic("it's new")
  expect store.outboxes.of(attic) == [reply] and store.outboxes.of(cellar) == [offer]
}

test "a message stays queued until that neighbor's summary has it" {
  var store = new_barn(), neighbor = new_attic()
  first = store.write("first")
  second = store.write("second")
  old_summary = neighbor.summary()
  _ = neighbor.accept(second)

  store.confirm(attic, neighbor.summary())
  store.confirm(attic, old_summary)
  expect store.outboxes.of(attic) == [first] and store.outboxes.of(cellar) == [first, second]
  expect store.queued_count() == 3
}

test "on learning of a join, a host queues the old posts that the neighbor may lack" {
  var store = Store(barn, [attic, cellar], 0, [modems, chess])
  var neighbor = Store(cellar, [barn], 0, [modems, chess]), origin = new_attic()
  offer = store.write("For sale", modems)
  first = origin.write("e4", chess)
  second = store.accept(origin.write("d4", chess)) else panic("it's new")
  reply = store.write("e5", chess)
  late = store.accept(first) else panic("it's new")
  _ = neighbor.accept(store.write("It has this one already", chess))
  summary = neighbor.summary()
  _ = store.accept(neighbor.write("It wrote this one since", chess))
  news = store.write("News")
  store.prune()
  expect store.outboxes.of(cellar) == [news]

  // A second hello changes nothing, and nor does an old one that names no area.
  hellos: List<List<AreaId>> = [[chess, modems], [chess, modems], [], [chess]]
  for areas in hellos {
    store.learn(cellar, areas, summary)
    expect store.outboxes.of(cellar) == [news, second, reply, late, offer]
    expect store.outboxes.of(attic) == [news]
  }
}

test "a host remembers a neighbor's join of an area that it only joins later" {
  var store = Store(barn, [attic, cellar], 0)
  store.learn(cellar, [chess], Seen())
  store.join(chess)
  move = store.write("e4", chess)
  expect store.outboxes.of(cellar) == [move] and store.outboxes.of(attic) == []
}

test "a purge keeps a message until every neighbor that it's queued for has it" {
  var store = new_barn()
  _ = store.write("For sale", modems)
  summary = store.summary()
  for neighbor in [attic, cellar] {
    store.purge(modems, [])
    expect store.kept_count(modems) == 1
    store.confirm(neighbor, summary)
  }

  unsent = store.write("Sold", modems)
  store.purge(modems, [])
  expect store.history.archived(modems) == [unsent]
}

test "a purge touches only its own area's messages, and a copy of one is still refused" {
  var origin = new_attic(), store = new_barn()
  move = origin.write("e4", chess)
  _ = store.accept(move)
  _ = store.accept(origin.write("For sale", modems))
  store.confirm(cellar, store.summary())
  _ = store.accept(origin.write("News"))
  before = copy store

  store.purge(chess, [])
  expect store.accept(move) is none
  expect store.kept_count(chess) == 0 and store.kept_count(modems) == 1
  expect store.seen == before.seen and store.outboxes == before.outboxes
}

test "a purge keeps what a joiner will be owed, until the joiner has it" {
  var store = Store(barn, [attic], 0, [chess]), joiner = new_attic()
  move = store.write("e4", chess)
  _ = store.accept(joiner.write("It has this one already", chess))
  store.purge(chess, [attic])
  expect store.history.archived(chess) == [move] and store.queued_count() == 0

  store.learn(attic, [chess], joiner.summary())
  store.purge(chess, [attic])
  expect store.history.archived(chess) == [move] and store.outboxes.of(attic) == [move]

  _ = joiner.accept(move)
  store.confirm(attic, joiner.summary())
  store.purge(chess, [attic])
  expect store.kept_count(chess) == 0
}
