// The proofs say nothing of a call that panics, so these show that the proved calls do return.
import ./host { Input }
import ./message { AreaId, Draft }
import ./scenario { Site }

const attic = HostId(0)
const barn = HostId(1)
const cellar = HostId(2)
const chess = AreaId(0)

fn chain() -> Fleet {
  sites = [
    Site { name: "attic", neighbors: [barn] },
    Site { name: "barn", neighbors: [attic, cellar] },
    Site { name: "cellar", neighbors: [barn] },
  ]

  Fleet(sites, 0, [(attic, chess), (barn, chess), (cellar, chess)])
}

fn write(edit fleet: Fleet, host: HostId) -> MessageId {
  fleet.give(host, :write(Draft { text: "Hi" })).posted?.id
    else panic("a written message is always posted")
}

test "calls there and back take every message to every host, and leave nothing queued" {
  var fleet = chain(), ids = List<MessageId>()
  for host in [attic, barn, cellar] { ids.push(write(edit fleet, host)) }
  relay(edit fleet, [attic, barn, cellar, barn, attic])
  for host in [attic, barn, cellar] {
    expect ids.all(id => fleet.store(host).seen.has(id))
    expect fleet.store(host).queued_count() == 0
  }
}

test "a good call makes up for one whose messages were all lost, and for a crash" {
  var fleet = chain()
  id = write(edit fleet, attic)
  _ = fleet.give(attic, :connect(barn))
  _ = hand_over(edit fleet, barn, attic, fleet.give(barn, :connect(attic)).packets)
  expect not fleet.store(barn).seen.has(id)

  victim = each(attic, barn)
  fleet.crash(victim, 1)
  fleet.restart(victim)
  call(edit fleet, barn, attic)
  expect fleet.store(barn).seen.has(id)
}

test "an area's message waits at a gap in the route, and crosses once that host joins" {
  var fleet = chain()
  for host in [attic, cellar] { _ = fleet.give(host, :join(chess)) }
  move =
    fleet.give(attic, :write(Draft { text: "e4", area: chess })).posted else panic("it's posted")
  relay(edit fleet, [attic, barn, cellar])
  expect not [barn, cellar].any(host => fleet.store(host).seen.has(move.id))

  _ = fleet.give(barn, :join(chess))
  relay(edit fleet, [attic, barn, cellar])
  expect [barn, cellar].all(host => fleet.store(host).seen.has(move.id))
}

test "a purge before a neighbor's join doesn't cost it the area's old messages" {
  var fleet = chain()
  _ = fleet.give(attic, :join(chess))
  move =
    fleet.give(attic, :write(Draft { text: "e4", area: chess })).posted else panic("it's posted")
  purge = Input.purge(chess, fleet.joiners(attic, chess))
  _ = fleet.give(attic, purge)
  _ = fleet.give(barn, :join(chess))
  call(edit fleet, attic, barn)
  expect fleet.store(barn).seen.has(move.id)

  _ = fleet.give(attic, purge)
  expect fleet.store(attic).kept_count(chess) == 0
}
