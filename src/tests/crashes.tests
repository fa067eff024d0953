// What a crash loses, and what waits for its host to restart.
import server/scenarios
import /src/main { expect_output }
import /src/event { CrashPoint }
import /src/message { HostId }
import /src/store { Store }
import ./runs { Run, disks_after, events_with, trace_of }
import ./scenes { chain, one_call, only_at }

test "a crash drops the call, and the host picks up from its disk" {
  orders = """
    at 0s write a One
    at 0s write a Two
    at 0s every 1h until 2h call b a
    at 5s crash a for 90m
    at 1m write a Three
    """

  expect trace_of(chain + orders) == [
    "0d 00:00:00  a writes a:1",
    "0d 00:00:00  a writes a:2",
    "0d 00:00:00  call from b to a connects",
    "0d 00:00:04  b posts a:1 (a > b)",
    "0d 00:00:05  a crashes",
    "0d 00:00:05  call from b to a drops",
    "0d 01:00:00  call from b to a gets no answer",
    "0d 01:30:05  a restarts",
    "0d 01:30:05  a writes a:3",
    "0d 02:00:00  call from b to a connects",
    "0d 02:00:04  b posts a:2 (a > b)",
    "0d 02:00:05  b posts a:3 (a > b)",
    "0d 02:00:08  call from b to a ends",
  ]
}

test "a host is back in time for a call at the second that it restarts" {
  expect events_with("call", chain + "at 1h crash b for 1h\nat 2h call a b")
    == ["call from a to b connects", "call from a to b ends"]
}

test "hosts that restart at the same second do so in the order that they were declared" {
  (first, second) = each(("a", "c"), ("c", "a"))
  expect events_with("restarts", chain + "at 0s crash {first} for 2m\nat 1m crash {second} for 1m")
    == ["a restarts", "c restarts"]
}

test "a host that crashes again while it's down restarts once, at the later time" {
  crashes = "at 0s crash a for 2h\nat 1m crash a for 1m\nat 1h crash a for 2h"
  expect trace_of(chain + crashes) == ["0d 00:00:00  a crashes", "0d 03:00:00  a restarts"]
}

test "a crash that ends a second after another one keeps the host down for that second" {
  crashes = each("crash a for 9s\nat 0s crash a for 10s", "crash a for 10s\nat 0s crash a for 9s")
  expect trace_of(chain + "at 0s {crashes}")
    == ["0d 00:00:00  a crashes", "0d 00:00:10  a restarts"]
}

test "a host that's down skips its calls and prunes" {
  expect events_with("", chain + "at 0s crash a for 1h\nat 1m call a b\nat 1m prune a")
    == ["a crashes", "a restarts"]
}

test "messages that waited for a host are written in order, however often it crashes" {
  writes = "at 0s crash a for 1h\nat 1s write a One\nat 2s write a Two\nat 3s write a Three\n"
  text = chain + writes + "at 0s randomly crash 100% up to 1m\nseed {each(0..10)}"
  expect disks_after(text)[0].outboxes.of(HostId(1)).map(message => copy message.text.value)
    == ["One", "Two", "Three"]
}

test "every message that's still waiting at the end is listed" {
  expect events_with("", chain + "at 0s crash a for 2d\nat 1h every 1h until 2h write a Hi") == [
    "a crashes",
    "a is still down, with a user waiting to write",
    "a is still down, with a user waiting to write",
  ]
}

test "a host that crashes at every write still gives each message one ID" {
  text = chain + "at 0s randomly crash 100% up to 1m\nat 0s every 1s until 19s write a Hi"
  expect events_with("writes", text) == List.filled_by(20, index => "a writes a:{index + 1}")
  expect events_with("just after saving", text).size == 20
  expect not events_with("before it can save", text).is_empty()
}

test "a random crash comes before the save about half the time, and lasts up to its longest time" {
  text = chain + "at 0s randomly crash 100% up to 5s\nat 0s every 2m write a Hi"
  var crashed_at = 0, downtimes = Set<Int>(), points = List<CrashPoint>()
  for (at, event) in Run.of(text).events {
    if event is :crashed(_, point) {
      crashed_at = at
      points.push(point)
    }

    if event is :restarted(_) { downtimes.add(at - crashed_at) }
  }

  expect downtimes.keys().sorted() == [1, 2, 3, 4, 5]
  expect 45 <= 100 * points.count(point => point == :before_save) / points.size <= 55
}

// Runs `one_call` with a crash at the packet that's sent at this second, for each of many seeds.
fn crashes_at(second: Int) -> List<(CrashPoint, List<Store>)> {
  List.filled_by(20, seed => {
    var points = List<CrashPoint>()
    text = one_call + only_at(second, "crash", "1m") + "seed {seed}"
    run = Run.of(text)
    for (_, event) in run.events {
      if event is :crashed(_, point) { points.push(point) }
    }

    expect points.size == 1
    (points[0], run.disks)
  })
}

test "a packet is on the disk after a crash only if the host had saved it" {
  at_message = crashes_at(3)
  at_receipt = crashes_at(6)
  for (point, disks) in at_message {
    expect disks[1].seen.record_count() == if point == :after_save { 1 } else { 0 }
  }

  for (point, disks) in at_receipt {
    expect disks[0].queued_count() == if point == :after_save { 0 } else { 1 }
  }

  for crashes in [at_message, at_receipt] {
    expect Set.of(crashes.map(crash => crash.0)) == Set.of([CrashPoint.before_save, :after_save])
  }
}

test "overlapping crashes and cuts last until the latest of their ends" with scenarios {
  input = """
    # Overlapping crashes and cuts last until the latest of their ends.
    hosts attic barn
    link attic barn
    at 0s write attic Hi
    at 0s crash barn for 2h
    at 1h crash barn for 1m
    at 2h cut attic barn for 2h
    at 3h cut barn attic for 1m
    at 90m every 1h until 4h30m call attic barn
    end 1d
    """

  expected = """
    0d 00:00:00  attic writes attic:1
    0d 00:00:00  barn crashes
    0d 01:30:00  call from attic to barn gets no answer
    0d 02:00:00  barn restarts
    0d 02:30:00  call from attic to barn gets no answer
    0d 03:30:00  call from attic to barn gets no answer
    0d 04:30:00  call from attic to barn connects
    0d 04:30:03  barn posts attic:1 (attic > barn)
    0d 04:30:07  call from attic to barn ends

    host   posted  out of order  refused  after pruning  crashes  records  marks  queued
    attic       1             0        0              0        0        1      1       0
    barn        1             0        0              0        1        1      1       0

    Calls: 1 connected, 0 dropped, 0 busy, 3 unanswered.
    Packets: 0 lost, 0 delayed, 0 repeated.
    Seed 1: 1 of 1 message reached every host. No rule was broken.

    """

  expect_output("--trace --brief", input, 0, expected)
}
