// The proofs say nothing of a call that panics, so these show that the proved calls do return.
import ./message { AreaId, Draft }
import ./scenario { Site }

const attic = HostId(0)
const barn = HostId(1)
const cellar = HostId(2)

fn chain() -> Fleet {
  sites = [
    Site { name: "attic", neighbors: [barn] },
    Site { name: "barn", neighbors: [attic, cellar] },
    Site { name: "cellar", neighbors: [barn] },
  ]

  Fleet(sites, 0)
}

fn write(edit fleet: Fleet, host: HostId) -> MessageId {
  fleet.give(host, :write(Draft { text: "Hi" })).posted?.id
    else panic("a written message is always posted")
}

test "calls there and back take every message to every host, and leave nothing queued" {
  var fleet = chain(), ids = List<MessageId>()
  for host in [attic, barn, cellar] { ids.push(write(edit fleet, host)) }
  relay(edit fleet, [attic, barn, cellar, barn, attic])
  for host in [attic, barn, cellar] {
    expect ids.all(id => fleet.store(host).seen.has(id))
    expect fleet.store(host).queued_count() == 0
  }
}

test "a good call makes up for one whose messages were all lost, and for a crash" {
  var fleet = chain()
  id = write(edit fleet, attic)
  _ = fleet.give(attic, :connect(barn))
  _ = hand_over(edit fleet, barn, attic, fleet.give(barn, :connect(attic)).packets)
  expect not fleet.store(barn).seen.has(id)

  victim = each(attic, barn)
  fleet.crash(victim, 1)
  fleet.restart(victim)
  call(edit fleet, barn, attic)
  expect fleet.store(barn).seen.has(id)
}

test "an area's message waits at a gap in the route, and crosses once that host joins" {
  chess = AreaId(0)
  var fleet = chain()
  for host in [attic, cellar] { _ = fleet.give(host, :join(chess)) }
  move =
    fleet.give(attic, :write(Draft { text: "e4", area: chess })).posted else panic("it's posted")
  relay(edit fleet, [attic, barn, cellar])
  expect not [barn, cellar].any(host => fleet.store(host).seen.has(move.id))

  _ = fleet.give(barn, :join(chess))
  relay(edit fleet, [attic, barn, cellar])
  expect [barn, cellar].all(host => fleet.store(host).seen.has(move.id))
}
