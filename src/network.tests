import ./clock
import ./parser
import ./trace

fn trace_of(text: Str) -> List<Text> {
  scenario = parser.parse(text)
  var lines = List<Text>()
  _ = run(scenario, (at, event) => lines.push(trace.line(scenario, at, event)))
  lines
}

// The events that mention a word, without their times.
fn events_with(word: Str, text: Str) -> List<Text> {
  trace_of(text).filter(line => line.contains(word)).map(line => copy line[13..])
}

const chain = "hosts a b c\nlink a b\nlink b c\nend 1d\n"

test "a message is relayed along a chain, and gains a path" {
  expect trace_of(chain + "at 0s write a Hi\nat 1h call a b\nat 2h call c b\nat 3h prune b") == [
    "0d 00:00:00  a writes a:1",
    "0d 01:00:00  call from a to b connects",
    "0d 01:00:03  b posts a:1 (a > b)",
    "0d 01:00:07  call from a to b ends",
    "0d 02:00:00  call from c to b connects",
    "0d 02:00:04  c posts a:1 (a > b > c)",
    "0d 02:00:07  call from c to b ends",
    "0d 03:00:00  b prunes 1 record",
  ]
}

test "in a ring, a host isn't sent what it got the other way round" {
  calls = "link a c\nat 0s write a Hi\nat 1h call a b\nat 2h call a c\nat 3h call b c"
  expect events_with("a:1", chain + calls)
    == ["a writes a:1", "b posts a:1 (a > b)", "c posts a:1 (a > c)"]
}

test "a caller that finds a modem busy redials" {
  expect events_with("from c", chain + "at 1h call a b\nat 1h call c b")
    == ["call from c to b finds a modem busy", "call from c to b connects", "call from c to b ends"]
}

test "hosts that never stop calling don't shut each other out" {
  text = "hosts a b c\nlink a b\nlink b c\nend 1h\nat 0s write a Hi\n"
  expect events_with("posts", text + "at 0s every 1s call a b\nat 0s every 1s call c b").size == 2
}

test "a caller gets through to a modem that's free for one second between calls" {
  // Each call from a takes six seconds.
  orders = "at 0s write c Hi\nat 0s every 7s call a b\nat 1s call c b"
  expect events_with("posts", chain + orders) == ["b posts c:1 (c > b)", "a posts c:1 (c > b > a)"]
}

test "an order repeats up to and including its last time, or the end" {
  expect events_with("writes", chain + "at 1h every 1h until 3h write a Hi").size == 3
  expect events_with("writes", chain + "at 0s every 12h write a Hi").size == 3
  expect events_with("writes", chain + "at 0s every 12h until 9d write a Hi").size == 3
}

test "orders that are due at once go in the order of the file" {
  expect events_with("writes", chain + "at 0s every 1d write a Hi\nat 1d write b Hi")
    == ["a writes a:1", "a writes a:2", "b writes b:1"]
}

test "a long message takes longer to send" {
  expect trace_of(chain + "at 0s write a {"x".repeat(2400)}\nat 0s call b a")
    .has("0d 00:00:14  b posts a:1 (a > b)")
}

const hourly = chain + "at 0s write a Hi\nat 1h every 1h call a b\nat 90m every 1h call b c\n"

test "nothing gets through while every packet is lost or every call drops, and then it does" {
  fault = each("lose", "drop")
  expect trace_of(hourly + "at 0s randomly {fault} 100%\nat 5h1m calm")
      .filter(line => line.contains("posts"))
    == ["0d 06:00:03  b posts a:1 (a > b)", "0d 06:30:03  c posts a:1 (a > b > c)"]
}

test "a repeated packet is refused, by its record or after pruning" {
  repeats = hourly + "at 0s randomly repeat 100% up to 10m\n"
  expect events_with("refuses", repeats + "records 1")
    == ["b refuses a copy of a:1 (it has a record)", "c refuses a copy of a:1 (it has a record)"]
  expect events_with("refuses", repeats + "records 0") == [
    "b refuses a copy of a:1 (its record was pruned)",
    "c refuses a copy of a:1 (its record was pruned)",
  ]
}

test "a message that's delayed past the end of its call is still posted" {
  text = chain + "at 0s write a Hi\nat 0s call a b\nat 3s randomly delay 100% up to 9h"
  expect events_with("b", text).last_items(2) == ["call from a to b ends", "b posts a:1 (a > b)"]
}

test "the seed alone decides a run" (seed: i32) {
  text = hourly + "at 0s randomly lose 30%\nat 0s randomly delay 30% up to 1h\n"
  expect trace_of(text + "seed {seed}") == trace_of(text + "seed {seed}")
  expect trace_of(text + "seed {seed}") != trace_of(text + "seed {Int(seed) + 1}")
}

test "a crash drops the call, and the host picks up from its disk" {
  orders = """
    at 0s write a One
    at 0s write a Two
    at 0s every 1h until 2h call b a
    at 5s crash a for 90m
    at 1m write a Three
    """

  expect trace_of(chain + orders) == [
    "0d 00:00:00  a writes a:1",
    "0d 00:00:00  a writes a:2",
    "0d 00:00:00  call from b to a connects",
    "0d 00:00:04  b posts a:1 (a > b)",
    "0d 00:00:05  a crashes",
    "0d 00:00:05  call from b to a drops",
    "0d 01:00:00  call from b to a gets no answer",
    "0d 01:30:05  a restarts",
    "0d 01:30:05  a writes a:3",
    "0d 02:00:00  call from b to a connects",
    "0d 02:00:04  b posts a:2 (a > b)",
    "0d 02:00:05  b posts a:3 (a > b)",
    "0d 02:00:08  call from b to a ends",
  ]
}

test "a host is back in time for a call at the second that it restarts" {
  expect events_with("call", chain + "at 1h crash b for 1h\nat 2h call a b")
    == ["call from a to b connects", "call from a to b ends"]
}

test "hosts that restart at the same second do so in the order that they were declared" {
  (first, second) = each(("a", "c"), ("c", "a"))
  expect events_with("restarts", chain + "at 0s crash {first} for 2m\nat 1m crash {second} for 1m")
    == ["a restarts", "c restarts"]
}

test "a host that crashes again while it's down restarts once, at the later time" {
  crashes = "at 0s crash a for 2h\nat 1m crash a for 1m\nat 1h crash a for 2h"
  expect trace_of(chain + crashes) == ["0d 00:00:00  a crashes", "0d 03:00:00  a restarts"]
}

test "a host that crashes at every write still gives each message one ID" {
  text = chain + "at 0s randomly crash 100% up to 1m\nat 0s every 1s until 19s write a Hi"
  expect events_with("writes", text) == List.filled_by(20, index => "a writes a:{index + 1}")
  expect events_with("just after saving", text).size == 20
  expect not events_with("before it can save", text).is_empty()
}

test "a cut drops the call on that link, and blocks calls both ways until it's over" {
  orders = "at 0s every 1h until 2h call a b\nat 2s cut b a for 1h59m58s\nat 1m cut a b for 1s"
  expect trace_of(chain + orders) == [
    "0d 00:00:00  call from a to b connects",
    "0d 00:00:02  call from a to b drops",
    "0d 01:00:00  call from a to b gets no answer",
    "0d 02:00:00  call from a to b connects",
    "0d 02:00:06  call from a to b ends",
  ]
  expect events_with("drops", chain + "at 0s call a b\nat 2s cut b c for 1h") == []
}

test "a trap catches one packet, and the next call makes up for it" {
  expect events_with("a:1", hourly + "at 0s lose a:1 to c")
    == ["a writes a:1", "b posts a:1 (a > b)", "a:1 from b to c is lost", "c posts a:1 (a > b > c)"]
}

test "a copy that turns up after a prune and a crash is refused" {
  orders = "at 0s repeat a:1 to b after 9h\nat 2h prune b\nat 3h crash b for 1m"
  expect events_with("a:1", hourly + orders) == [
    "a writes a:1",
    "a:1 from a to b will be repeated at 0d 10:00:03",
    "b posts a:1 (a > b)",
    "c posts a:1 (a > b > c)",
    "b refuses a copy of a:1 (its record was pruned)",
  ]
}

test "a message that turns up after a later one, a prune and a crash is posted" {
  orders = """
    at 0s write a One
    at 0s write a Two
    at 0s delay a:1 to b by 9h
    at 1h call a b
    at 2h prune b
    at 3h crash b for 1m
    """

  expect events_with("posts", chain + orders) == ["b posts a:2 (a > b)", "b posts a:1 (a > b)"]
}

// In this call, each packet takes a second: a's hello at 1s, b's hello at 2s, a:1 at 3s, b's done
// at 4s, a's done at 5s, b's receipt at 6s and a's receipt at 7s.
const one_call = chain + "at 0s write a Hi\nat 0s call a b\n"

// Turns a fault on for just the packet that's sent at this second.
fn only_at(second: Int, fault: Str, longest: Str) -> Text {
  "at {second}s randomly {fault} 100% up to {longest}\nat {second + 1}s calm\n"
}

fn disks_after(text: Str) -> List<Store> {
  run(parser.parse(text), (_, _) => {}).stores
}

test "a late packet of any kind turns up when the trace says, and is lost if its host is down" {
  second = each(1..=7)
  fault = each("delay", "repeat")
  orders = only_at(second, fault, "20h") + "at 10s crash a for 2d\nat 10s crash b for 2d"
  var promised = List<(Seconds, Envelope)>(), lost = List<(Seconds, Envelope)>()
  _ = run(parser.parse(one_call + orders), (at, event) => {
    if event is :delayed(envelope, wait) | :repeated(envelope, wait) {
      promised.push((at + wait, envelope))
    }

    if event is :lost(envelope) { lost.push((at, envelope)) }
  })

  expect promised.size == 1 and lost == promised
}

test "a late receipt or hello still empties the outbox" {
  // The receipt is lost, so the message stays queued until b's hello in a second call.
  no_receipt = one_call + "at 6s randomly lose 100%\nat 7s calm\n"
  expect disks_after(no_receipt)[0].queued_count() == 1
  expect disks_after(no_receipt + "at 1m call a b\n" + only_at(62, "delay", "20h"))[0]
      .queued_count()
    == 0
  expect disks_after(one_call + only_at(6, "delay", "20h"))[0].queued_count() == 0
}

test "a hello or a done that's repeated during its call is heard twice" {
  // Only the first hello is answered, but each done gets a receipt, which takes a second.
  expect trace_of(one_call + only_at(2, "repeat", "1s")).last()
    == "0d 00:00:07  call from a to b ends"
  expect trace_of(one_call + only_at(4, "repeat", "1s")).last()
    == "0d 00:00:08  call from a to b ends"
}

test "a late packet arrives even if its link is cut, or calm has come" {
  meanwhile = each("cut a b for 1d", "calm")
  expect trace_of(one_call + "at 0s delay a:1 to b by 1h\nat 1m {meanwhile}").last()
    == "0d 01:00:03  b posts a:1 (a > b)"
  expect trace_of(one_call + "at 0s repeat a:1 to b after 1h\nat 1m {meanwhile}").last()
    == "0d 01:00:03  b refuses a copy of a:1 (it has a record)"
}

// Runs `one_call` with a crash at the packet that's sent at this second, for each of many seeds.
fn crashes_at(second: Int) -> List<(CrashPoint, List<Store>)> {
  List.filled_by(20, seed => {
    var points = List<CrashPoint>()
    text = one_call + only_at(second, "crash", "1m") + "seed {seed}"
    ending = run(parser.parse(text), (_, event) => {
      if event is :crashed(_, point) { points.push(point) }
    })

    expect points.size == 1
    (points[0], ending.stores)
  })
}

test "a packet is on the disk after a crash only if the host had saved it" {
  at_message = crashes_at(3)
  at_receipt = crashes_at(6)
  for (point, disks) in at_message {
    expect disks[1].seen.record_count() == if point == :after_save { 1 } else { 0 }
  }

  for (point, disks) in at_receipt {
    expect disks[0].queued_count() == if point == :after_save { 0 } else { 1 }
  }

  for crashes in [at_message, at_receipt] {
    expect Set.of(crashes.map(crash => crash.0)) == Set.of([CrashPoint.before_save, :after_save])
  }
}

test "a trap that's waiting when calm comes still catches its packet" {
  expect events_with("lost", hourly + "at 0s lose a:1 to b\nat 1m calm")
    == ["a:1 from a to b is lost"]
}

// Every ten minutes, a takes up the modem at b.
const collisions = "hosts a b c\nlink a b\nlink b c\nat 0s every 10m call a b\n"

test "`until` ends a trap's repeats, and those that are waiting still catch a packet each" {
  orders = "at 0s write a Hi\nat 0s every 1m until 2m lose a:1 to b\nat 1h every 1h call a b"
  lost = "a:1 from a to b is lost"
  expect events_with("a:1", chain + orders)
    == ["a writes a:1", lost, lost, lost, "b posts a:1 (a > b)"]
}

test "a short message doesn't overtake a long one that keeps failing" {
  writes = "at 0s write a {"x".repeat(3000)}\nat 1s write a Hi\n"
  cuts = "at 1h every 1h call a b\nat 1h12s every 1h until 20h12s cut a b for 1s"
  expect trace_of(chain + writes + cuts).filter(line => line.contains("posts"))
    == ["0d 21:00:15  b posts a:1 (a > b)", "0d 21:00:17  b posts a:2 (a > b)"]
}

test "hosts whose modems are never both free never connect" {
  text = "hosts a b c d\nlink a b\nlink b c\nlink c d\nend 2h\nat 1m call b c\n"
  dials = events_with("from b", text + "at 0s every 8s call a b\nat 3s every 8s call d c")
  expect Set.of(dials) == Set.of(["call from b to c finds a modem busy"])
}

test "a redial comes after 30 seconds to 5 minutes, whichever end was busy" {
  call = each("c b", "b c")
  var busy_at: Seconds? = none, waits = Set<Int>()
  _ = run(parser.parse(collisions + "at 0s every 10m call {call}\nend 20d"), (at, event) => {
    if event is :busy(_) { busy_at = at }
    if event is :connected(_) and busy_at.take() is some(earlier) { waits.add(at - earlier) }
  })

  expect waits.keys().sorted() == List.filled_by(271, index => 30 + index)
}

test "orders for a call are skipped while its redial is waiting" {
  expect events_with("from c", chain + "at 0s call a b\nat 0s every 1s until 29s call c b")
    == ["call from c to b finds a modem busy", "call from c to b connects", "call from c to b ends"]
}

test "a caller that crashes forgets its redial, and makes the next call that's ordered" {
  orders = "at 0s call a b\nat 0s call c b\nat 1s crash c for 9s\nat 20s call c b"
  expect trace_of(chain + orders).filter(line => line.contains("from c")) == [
    "0d 00:00:00  call from c to b finds a modem busy",
    "0d 00:00:20  call from c to b connects",
    "0d 00:00:26  call from c to b ends",
  ]
}

test "a call that gets no answer isn't redialed" {
  expect events_with("call", chain + "at 0s {each("crash b", "cut a b")} for 10s\nat 0s call a b")
    == ["call from a to b gets no answer"]
}

test "a host that's down skips its calls and prunes" {
  expect events_with("", chain + "at 0s crash a for 1h\nat 1m call a b\nat 1m prune a")
    == ["a crashes", "a restarts"]
}

test "a packet takes another second for each whole 240 bytes" {
  (size, second) = each((239, 4), (240, 5), (479, 5), (480, 6))
  expect trace_of(chain + "at 0s write a {"x".repeat(size)}\nat 0s call b a")
    .has("0d 00:00:0{second}  b posts a:1 (a > b)")
}

test "messages that waited for a host are written in order, however often it crashes" {
  writes = "at 0s crash a for 1h\nat 1s write a One\nat 2s write a Two\nat 3s write a Three\n"
  text = chain + writes + "at 0s randomly crash 100% up to 1m\nseed {each(0..10)}"
  expect disks_after(text)[0].outboxes.of(HostId(1)).map(message => copy message.text.value)
    == ["One", "Two", "Three"]
}

test "a host keeps as many records as the scenario allows, or else 16" {
  (setting, limit) = each(("records 3", 3), ("", 16))
  writes = "{chain}{setting}\nat 1s every 1s until"
  expect disks_after("{writes} {limit}s write a Hi")[0].seen.record_count() == limit
  expect disks_after("{writes} {limit + 1}s write a Hi")[0].seen.record_count() == 0
}

test "every fault can strike every packet of a call" {
  (second, packet, to) = each(
    (1, "hello from a to b", "b"),
    (2, "hello from b to a", "a"),
    (3, "a:1 from a to b", "b"),
    (4, "done from b to a", "a"),
    (5, "done from a to b", "b"),
    (6, "receipt from b to a", "a"),
    (7, "receipt from a to b", "b"),
  )

  (fault, outcome) = each<(Text, Text)>(
    ("lose 100%", "{packet} is lost"),
    ("drop 100%", "call from a to b drops"),
    ("delay 100% up to 1s", "{packet} is delayed until {clock.format(second + 1)}"),
    ("repeat 100% up to 1s", "{packet} will be repeated at {clock.format(second + 1)}"),
    ("crash 100% up to 1s", "{to} crashes "),
  )

  expect trace_of(one_call + "at {second}s randomly {fault}")
    .any(line => line.starts_with("{clock.format(second)}  {outcome}"))
}

test "a packet that's both delayed and repeated turns up twice" {
  faults = only_at(3, "delay", "1h") + only_at(3, "repeat", "1h")
  expect events_with("a:1", one_call + faults).last_items(2)
    == ["b posts a:1 (a > b)", "b refuses a copy of a:1 (it has a record)"]
}

test "a random crash comes before the save about half the time, and lasts up to its longest time" {
  text = chain + "at 0s randomly crash 100% up to 5s\nat 0s every 2m write a Hi"
  var crashed_at = 0, downtimes = Set<Int>(), points = List<CrashPoint>()
  _ = run(parser.parse(text), (at, event) => {
    if event is :crashed(_, point) {
      crashed_at = at
      points.push(point)
    }

    if event is :restarted(_) { downtimes.add(at - crashed_at) }
  })

  expect downtimes.keys().sorted() == [1, 2, 3, 4, 5]
  expect 45 <= 100 * points.count(point => point == :before_save) / points.size <= 55
}

test "a crash that ends a second after another one keeps the host down for that second" {
  crashes = each("crash a for 9s\nat 0s crash a for 10s", "crash a for 10s\nat 0s crash a for 9s")
  expect trace_of(chain + "at 0s {crashes}")
    == ["0d 00:00:00  a crashes", "0d 00:00:10  a restarts"]
}

test "a cut leaves alone the calls that its two ends are making to others" {
  orders = "hosts d\nlink c d\nat 0s call a b\nat 0s call c d\nat 2s cut b c for 1h"
  expect events_with("drops", chain + orders) == []
}

test "a prune doesn't count the records that wait behind a missing message" {
  orders = "at 0s write a Two\nat 0s write a Three\nat 0s lose a:2 to b\nat 1h prune b"
  expect events_with("prunes", one_call + orders) == ["b prunes 1 record"]
}

test "every message that's still waiting at the end is listed" {
  expect events_with("", chain + "at 0s crash a for 2d\nat 1h every 1h until 2h write a Hi") == [
    "a crashes",
    "a is still down, with a user waiting to write",
    "a is still down, with a user waiting to write",
  ]
}

test "an area's message goes only to hosts that carry it, and no other host relays it" {
  orders = "at 0s write a/chess e4\nat 1h every 1h call a b\nat 90m every 1h call b c"
  expect events_with("chess", chain + "area chess a b\n" + orders)
    == ["a writes a/chess:1", "b posts a/chess:1 (a > b)"]
  expect events_with("chess", chain + "area chess a c\n" + orders) == ["a writes a/chess:1"]
}

test "a trap tells an area's message from a plain one with the same number" {
  orders = "area chess a b\nat 0s write a/chess e4\n"
  id = each("a:1", "a/chess:1")
  expect events_with("lost", hourly + orders + "at 0s lose {id} to b")
    == ["{id} from a to b is lost"]
}

const chess_at_a = chain + "area chess a\narea modems a\nat 0s write a/chess e4\n"

test "a host that's down makes its joins in order as it restarts, and then its writes" {
  orders = """
    at 1m crash b for 1h
    at 2m write b Hi
    at 3m every 1m join b modems
    at 4m join b chess
    at 5m write b/chess e5
    """

  expect events_with("b ", chess_at_a + orders) == [
    "b crashes",
    "b restarts",
    "b joins modems",
    "b joins chess",
    "b writes b:1",
    "b writes b/chess:1",
  ]
}

test "a join is never made if its host stays down, and no random crash strikes one" {
  expect events_with("b ", chess_at_a + "at 1m crash b for 2d\nat 1h join b chess") == ["b crashes"]
  expect events_with("b ", chess_at_a + "at 1m randomly crash 100% up to 1h\nat 1h join b chess")
    == ["b joins chess"]
}

test "a host learns of a join from a late hello, but not from a lost one" {
  call = chess_at_a + "at 0s join b chess\nat 0s call a b\n"
  expect disks_after(call + only_at(2, "delay", "20h"))[0].outboxes.of(HostId(1)).size == 1
  expect disks_after(call + "at 2s randomly lose 100%\nat 3s calm")[0].queued_count() == 0
}

test "a host learns nothing from a message or a receipt" {
  orders = "at 0s join b chess\nat 0s write b/chess Hi\nat 0s call a b\n"
  text = chess_at_a + orders + "at 2s randomly lose 100%\nat 3s calm"
  expect events_with("posts", text) == ["a posts b/chess:1 (b > a)"]
  expect disks_after(text)[0].queued_count() == 0
}

test "no random crash strikes a purge" {
  expect events_with("a ", chess_at_a + "at 1m randomly crash 100% up to 1h\nat 1h purge a chess")
    == ["a writes a/chess:1", "a purges 1 message from chess, and keeps 0"]
}

test "a purge keeps an area's messages for a neighbor whose join is still to come, or to be heard of" {
  orders =
    "at {each("1m", "2h")} join b chess\nat 3h call a b\nat 1h every 3h until 4h purge a chess"
  expect events_with("chess", chess_at_a + orders).filter(event => event != "b joins chess") == [
    "a writes a/chess:1",
    "a purges 0 messages from chess, and keeps 1",
    "b posts a/chess:1 (a > b)",
    "a purges 1 message from chess, and keeps 0",
  ]
}

test "a purge keeps nothing for a join of another area, or by a host that isn't a neighbor" {
  orders = "at 1h purge a chess\nat 2h join {each("b modems", "c chess", "a chess")}"
  expect events_with("purges", chess_at_a + orders)
    == ["a purges 1 message from chess, and keeps 0"]
}
