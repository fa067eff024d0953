// When calls connect, and what busy modems and cut links do to them.
import /src/clock { Seconds }
import ./runs { Run, events_with, trace_of }
import ./scenes { chain }

test "a caller that finds a modem busy redials" {
  expect events_with("from c", chain + "at 1h call a b\nat 1h call c b")
    == ["call from c to b finds a modem busy", "call from c to b connects", "call from c to b ends"]
}

test "hosts that never stop calling don't shut each other out" {
  text = "hosts a b c\nlink a b\nlink b c\nend 1h\nat 0s write a Hi\n"
  expect events_with("posts", text + "at 0s every 1s call a b\nat 0s every 1s call c b").size == 2
}

test "a caller gets through to a modem that's free for one second between calls" {
  // Each call from a takes six seconds.
  orders = "at 0s write c Hi\nat 0s every 7s call a b\nat 1s call c b"
  expect events_with("posts", chain + orders) == ["b posts c:1 (c > b)", "a posts c:1 (c > b > a)"]
}

test "hosts whose modems are never both free never connect" {
  text = "hosts a b c d\nlink a b\nlink b c\nlink c d\nend 2h\nat 1m call b c\n"
  dials = events_with("from b", text + "at 0s every 8s call a b\nat 3s every 8s call d c")
  expect Set.of(dials) == Set.of(["call from b to c finds a modem busy"])
}

// Every ten minutes, a takes up the modem at b.
const collisions = "hosts a b c\nlink a b\nlink b c\nat 0s every 10m call a b\n"

test "a redial comes after 30 seconds to 5 minutes, whichever end was busy" {
  call = each("c b", "b c")
  var busy_at: Seconds? = none, waits = Set<Int>()
  for (at, event) in Run.of(collisions + "at 0s every 10m call {call}\nend 20d").events {
    if event is :busy(_) { busy_at = at }
    if event is :connected(_) and busy_at.take() is some(earlier) { waits.add(at - earlier) }
  }

  expect waits.keys().sorted() == List.filled_by(271, index => 30 + index)
}

test "orders for a call are skipped while its redial is waiting" {
  expect events_with("from c", chain + "at 0s call a b\nat 0s every 1s until 29s call c b")
    == ["call from c to b finds a modem busy", "call from c to b connects", "call from c to b ends"]
}

test "a caller that crashes forgets its redial, and makes the next call that's ordered" {
  orders = "at 0s call a b\nat 0s call c b\nat 1s crash c for 9s\nat 20s call c b"
  expect trace_of(chain + orders).filter(line => line.contains("from c")) == [
    "0d 00:00:00  call from c to b finds a modem busy",
    "0d 00:00:20  call from c to b connects",
    "0d 00:00:26  call from c to b ends",
  ]
}

test "a call that gets no answer isn't redialed" {
  expect events_with("call", chain + "at 0s {each("crash b", "cut a b")} for 10s\nat 0s call a b")
    == ["call from a to b gets no answer"]
}

test "a cut drops the call on that link, and blocks calls both ways until it's over" {
  orders = "at 0s every 1h until 2h call a b\nat 2s cut b a for 1h59m58s\nat 1m cut a b for 1s"
  expect trace_of(chain + orders) == [
    "0d 00:00:00  call from a to b connects",
    "0d 00:00:02  call from a to b drops",
    "0d 01:00:00  call from a to b gets no answer",
    "0d 02:00:00  call from a to b connects",
    "0d 02:00:06  call from a to b ends",
  ]
  expect events_with("drops", chain + "at 0s call a b\nat 2s cut b c for 1h") == []
}

test "a cut leaves alone the calls that its two ends are making to others" {
  orders = "hosts d\nlink c d\nat 0s call a b\nat 0s call c d\nat 2s cut b c for 1h"
  expect events_with("drops", chain + orders) == []
}
