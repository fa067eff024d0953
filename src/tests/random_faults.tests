// What the `randomly` orders do to packets, and what becomes of late ones.
import server/scenarios
import /src/main { expect_output }
import /src/clock { Seconds }
import /src/event { Envelope }
import ./runs { Run, disks_after, events_with, trace_of }
import ./scenes { chain, hourly, one_call, only_at }

test "nothing gets through while every packet is lost or every call drops, and then it does" {
  fault = each("lose", "drop")
  expect trace_of(hourly + "at 0s randomly {fault} 100%\nat 5h1m calm")
      .filter(line => line.contains("posts"))
    == ["0d 06:00:03  b posts a:1 (a > b)", "0d 06:30:03  c posts a:1 (a > b > c)"]
}

test "every fault can strike every packet of a call" {
  (second, packet, to) = each(
    (1, "hello from a to b", "b"),
    (2, "hello from b to a", "a"),
    (3, "a:1 from a to b", "b"),
    (4, "done from b to a", "a"),
    (5, "done from a to b", "b"),
    (6, "receipt from b to a", "a"),
    (7, "receipt from a to b", "b"),
  )

  (fault, outcome) = each<(Text, Text)>(
    ("lose 100%", "{packet} is lost"),
    ("drop 100%", "call from a to b drops"),
    ("delay 100% up to 1s", "{packet} is delayed until {clock.format(second + 1)}"),
    ("repeat 100% up to 1s", "{packet} will be repeated at {clock.format(second + 1)}"),
    ("crash 100% up to 1s", "{to} crashes "),
  )

  expect trace_of(one_call + "at {second}s randomly {fault}")
    .any(line => line.starts_with("{clock.format(second)}  {outcome}"))
}

test "a message that's delayed past the end of its call is still posted" {
  text = chain + "at 0s write a Hi\nat 0s call a b\nat 3s randomly delay 100% up to 9h"
  expect events_with("b", text).last_items(2) == ["call from a to b ends", "b posts a:1 (a > b)"]
}

test "a packet that's both delayed and repeated turns up twice" {
  faults = only_at(3, "delay", "1h") + only_at(3, "repeat", "1h")
  expect events_with("a:1", one_call + faults).last_items(2)
    == ["b posts a:1 (a > b)", "b refuses a copy of a:1 (it has a record)"]
}

test "a late packet of any kind turns up when the trace says, and is lost if its host is down" {
  second = each(1..=7)
  fault = each("delay", "repeat")
  orders = only_at(second, fault, "20h") + "at 10s crash a for 2d\nat 10s crash b for 2d"
  var promised = List<(Seconds, Envelope)>(), lost = List<(Seconds, Envelope)>()
  for (at, event) in Run.of(one_call + orders).events {
    if event is :delayed(envelope, wait) | :repeated(envelope, wait) {
      promised.push((at + wait, envelope))
    }

    if event is :lost(envelope) { lost.push((at, envelope)) }
  }

  expect promised.size == 1 and lost == promised
}

test "a late receipt or hello still empties the outbox" {
  // The receipt is lost, so the message stays queued until b's hello in a second call.
  no_receipt = one_call + "at 6s randomly lose 100%\nat 7s calm\n"
  expect disks_after(no_receipt)[0].queued_count() == 1
  expect disks_after(no_receipt + "at 1m call a b\n" + only_at(62, "delay", "20h"))[0]
      .queued_count()
    == 0
  expect disks_after(one_call + only_at(6, "delay", "20h"))[0].queued_count() == 0
}

test "a hello or a done that's repeated during its call is heard twice" {
  // Only the first hello is answered, but each done gets a receipt, which takes a second.
  expect trace_of(one_call + only_at(2, "repeat", "1s")).last()
    == "0d 00:00:07  call from a to b ends"
  expect trace_of(one_call + only_at(4, "repeat", "1s")).last()
    == "0d 00:00:08  call from a to b ends"
}

test "a call whose hellos are both lost ends at once" with scenarios {
  input = """
    hosts attic barn
    link attic barn
    at 0s write attic Hi
    at 0s randomly lose 100%
    at 1h every 1h until 2h call attic barn
    at 90m calm
    end 1d
    """

  expected = """
    0d 00:00:00  attic writes attic:1
    0d 01:00:00  call from attic to barn connects
    0d 01:00:01  hello from attic to barn is lost
    0d 01:00:02  hello from barn to attic is lost
    0d 01:00:02  call from attic to barn ends
    0d 02:00:00  call from attic to barn connects
    0d 02:00:03  barn posts attic:1 (attic > barn)
    0d 02:00:07  call from attic to barn ends

    host   posted  out of order  refused  after pruning  crashes  records  marks  queued
    attic       1             0        0              0        0        1      1       0
    barn        1             0        0              0        0        1      1       0

    Calls: 2 connected, 0 dropped, 0 busy, 0 unanswered.
    Packets: 2 lost, 0 delayed, 0 repeated.
    Seed 1: 1 of 1 message reached every host. No rule was broken.

    """

  expect_output("--trace --brief", input, 0, expected)
}
