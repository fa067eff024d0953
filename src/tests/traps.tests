// The `lose`, `delay` and `repeat` orders, and what the report says of them.
import server/scenarios
import /src/main { expect_output }
import ./runs { events_with, trace_of }
import ./scenes { chain, hourly, one_call }

test "a trap catches one packet, and the next call makes up for it" {
  expect events_with("a:1", hourly + "at 0s lose a:1 to c")
    == ["a writes a:1", "b posts a:1 (a > b)", "a:1 from b to c is lost", "c posts a:1 (a > b > c)"]
}

test "a trap tells an area's message from a plain one with the same number" {
  orders = "area chess a b\nat 0s write a/chess e4\n"
  id = each("a:1", "a/chess:1")
  expect events_with("lost", hourly + orders + "at 0s lose {id} to b")
    == ["{id} from a to b is lost"]
}

test "a trap that's waiting when calm comes still catches its packet" {
  expect events_with("lost", hourly + "at 0s lose a:1 to b\nat 1m calm")
    == ["a:1 from a to b is lost"]
}

test "`until` ends a trap's repeats, and those that are waiting still catch a packet each" {
  orders = "at 0s write a Hi\nat 0s every 1m until 2m lose a:1 to b\nat 1h every 1h call a b"
  lost = "a:1 from a to b is lost"
  expect events_with("a:1", chain + orders)
    == ["a writes a:1", lost, lost, lost, "b posts a:1 (a > b)"]
}

test "a late packet arrives even if its link is cut, or calm has come" {
  meanwhile = each("cut a b for 1d", "calm")
  expect trace_of(one_call + "at 0s delay a:1 to b by 1h\nat 1m {meanwhile}").last()
    == "0d 01:00:03  b posts a:1 (a > b)"
  expect trace_of(one_call + "at 0s repeat a:1 to b after 1h\nat 1m {meanwhile}").last()
    == "0d 01:00:03  b refuses a copy of a:1 (it has a record)"
}

test "the report names each fault that caught no packet, except with --runs" with scenarios {
  input = """
    # Line 6 has the wrong ID, and line 9 comes too late.
    hosts attic barn
    link attic barn

    at 0s write attic Hello
    at 0s delay attic:2 to barn by 1d
    at 0s repeat attic:1 to barn after 1h
    at 1h call attic barn
    at 90m lose attic:1 to barn
    at 0s lose attic:1 to barn
    end 1d
    """

  expected = """
    attic:1  Hello
      attic  0d 00:00:00  attic
      barn   0d 01:00:03  attic > barn

    host   posted  out of order  refused  after pruning  crashes  records  marks  queued
    attic       1             0        0              0        0        1      1       0
    barn        1             0        1              0        0        1      1       0

    Calls: 1 connected, 0 dropped, 0 busy, 0 unanswered.
    Packets: 0 lost, 0 delayed, 1 repeated.
    Line 6 caught no packet: delay attic:2 to barn
    Line 9 caught no packet: lose attic:1 to barn
    Line 10 caught no packet: lose attic:1 to barn
    Seed 1: 1 of 1 message reached every host. No rule was broken.

    """

  outcomes = """
    Seed 1: 1 of 1 message reached every host. No rule was broken.
    Seed 2: 1 of 1 message reached every host. No rule was broken.

    """

  expect_output("", input, 0, expected)
  expect_output("--runs 2", input, 0, outcomes)
}

test "a fault with `every` is named once, and only if none of its repeats caught a packet"
    with scenarios {
  input = """
    hosts attic barn
    link attic barn
    at 0s write attic Hello
    at 0s every 1m lose attic:1 to barn
    at 0s every 1m lose barn:1 to attic
    at 1h every 1h call attic barn
    end 5h30m
    """

  expected = """
    host   posted  out of order  refused  after pruning  crashes  records  marks  queued
    attic       1             0        0              0        0        1      1       1
    barn        0             0        0              0        0        0      0       0

    Calls: 5 connected, 0 dropped, 0 busy, 0 unanswered.
    Packets: 5 lost, 0 delayed, 0 repeated.
    Line 5 caught no packet: lose barn:1 to attic
    Seed 1: 0 of 1 message reached every host. No rule was broken.

    """

  expect_output("--brief", input, 1, expected)
}

test "a copy that's due after the end is named, except with --runs" with scenarios {
  input = """
    hosts attic barn
    link attic barn
    at 0s write attic Hi
    at 0s repeat attic:1 to barn after 2d
    at 1h call attic barn
    at 1d prune barn
    end 2d
    """

  expected = """
    0d 00:00:00  attic writes attic:1
    0d 01:00:00  call from attic to barn connects
    0d 01:00:03  attic:1 from attic to barn will be repeated at 2d 01:00:03
    0d 01:00:03  barn posts attic:1 (attic > barn)
    0d 01:00:07  call from attic to barn ends
    1d 00:00:00  barn prunes 1 record

    attic:1  Hi
      attic  0d 00:00:00  attic
      barn   0d 01:00:03  attic > barn

    host   posted  out of order  refused  after pruning  crashes  records  marks  queued
    attic       1             0        0              0        0        1      1       0
    barn        1             0        0              0        0        0      1       0

    Calls: 1 connected, 0 dropped, 0 busy, 0 unanswered.
    Packets: 0 lost, 0 delayed, 1 repeated.
    Line 4's late packet never arrived: repeat attic:1 to barn
    Seed 1: 1 of 1 message reached every host. No rule was broken.

    """

  outcomes = """
    Seed 1: 1 of 1 message reached every host. No rule was broken.
    Seed 2: 1 of 1 message reached every host. No rule was broken.

    """

  expect_output("--trace", input, 0, expected)
  expect_output("--runs 2", input, 0, outcomes)
}

test "a late packet arrives only if its host is up, even just that second" with scenarios {
  input = """
    hosts attic barn
    link attic barn
    at 0s write attic Hi
    at 0s write attic Again
    at 0s repeat attic:1 to barn after 1d
    at 0s repeat attic:2 to barn after 1d
    at 1h call attic barn
    at 12h prune barn
    at 1d crash barn for 1h5s
    end 2d
    """

  expected = """
    0d 00:00:00  attic writes attic:1
    0d 00:00:00  attic writes attic:2
    0d 01:00:00  call from attic to barn connects
    0d 01:00:03  attic:1 from attic to barn will be repeated at 1d 01:00:03
    0d 01:00:03  barn posts attic:1 (attic > barn)
    0d 01:00:05  attic:2 from attic to barn will be repeated at 1d 01:00:05
    0d 01:00:05  barn posts attic:2 (attic > barn)
    0d 01:00:08  call from attic to barn ends
    0d 12:00:00  barn prunes 2 records
    1d 00:00:00  barn crashes
    1d 01:00:03  attic:1 from attic to barn is lost
    1d 01:00:05  barn restarts
    1d 01:00:05  barn refuses a copy of attic:2 (its record was pruned)

    attic:1  Hi
      attic  0d 00:00:00  attic
      barn   0d 01:00:03  attic > barn

    attic:2  Again
      attic  0d 00:00:00  attic
      barn   0d 01:00:05  attic > barn

    host   posted  out of order  refused  after pruning  crashes  records  marks  queued
    attic       2             0        0              0        0        2      1       0
    barn        2             0        1              1        1        0      1       0

    Calls: 1 connected, 0 dropped, 0 busy, 0 unanswered.
    Packets: 1 lost, 0 delayed, 2 repeated.
    Line 5's late packet never arrived: repeat attic:1 to barn
    Seed 1: 2 of 2 messages reached every host. No rule was broken.

    """

  expect_output("--trace", input, 0, expected)
}

test "a late packet that's due in the last second arrives" with scenarios {
  input = """
    hosts attic barn
    link attic barn
    at 0s write attic Hi
    at 0s write barn Hello
    at 0s repeat attic:1 to barn after 1d
    at 0s repeat barn:1 to attic after 1d
    at 1h call attic barn
    end 1d1h3s
    """

  expected = """
    0d 00:00:00  attic writes attic:1
    0d 00:00:00  barn writes barn:1
    0d 01:00:00  call from attic to barn connects
    0d 01:00:03  attic:1 from attic to barn will be repeated at 1d 01:00:03
    0d 01:00:03  barn posts attic:1 (attic > barn)
    0d 01:00:04  barn:1 from barn to attic will be repeated at 1d 01:00:04
    0d 01:00:04  attic posts barn:1 (barn > attic)
    0d 01:00:08  call from attic to barn ends
    1d 01:00:03  barn refuses a copy of attic:1 (it has a record)

    host   posted  out of order  refused  after pruning  crashes  records  marks  queued
    attic       2             0        0              0        0        2      2       0
    barn        2             0        1              0        0        2      2       0

    Calls: 1 connected, 0 dropped, 0 busy, 0 unanswered.
    Packets: 0 lost, 0 delayed, 2 repeated.
    Line 6's late packet never arrived: repeat barn:1 to attic
    Seed 1: 2 of 2 messages reached every host. No rule was broken.

    """

  expect_output("--trace --brief", input, 0, expected)
}

test "a fault with `every` is named once, and only if none of its late packets arrived"
    with scenarios {
  input = """
    hosts attic barn
    link attic barn
    at 0s write attic Hi
    at 0s every 1m until 1m delay attic:1 to barn by 5d
    at 2m every 1m until 3m delay attic:1 to barn by 1d
    at 1h every 1h until 4h call attic barn
    end 1d3h30m
    """

  expected = """
    0d 00:00:00  attic writes attic:1
    0d 01:00:00  call from attic to barn connects
    0d 01:00:03  attic:1 from attic to barn is delayed until 5d 01:00:03
    0d 01:00:07  call from attic to barn ends
    0d 02:00:00  call from attic to barn connects
    0d 02:00:03  attic:1 from attic to barn is delayed until 5d 02:00:03
    0d 02:00:07  call from attic to barn ends
    0d 03:00:00  call from attic to barn connects
    0d 03:00:03  attic:1 from attic to barn is delayed until 1d 03:00:03
    0d 03:00:07  call from attic to barn ends
    0d 04:00:00  call from attic to barn connects
    0d 04:00:03  attic:1 from attic to barn is delayed until 1d 04:00:03
    0d 04:00:07  call from attic to barn ends
    1d 03:00:03  barn posts attic:1 (attic > barn)

    host   posted  out of order  refused  after pruning  crashes  records  marks  queued
    attic       1             0        0              0        0        1      1       1
    barn        1             0        0              0        0        1      1       0

    Calls: 4 connected, 0 dropped, 0 busy, 0 unanswered.
    Packets: 0 lost, 4 delayed, 0 repeated.
    Line 4's late packet never arrived: delay attic:1 to barn
    Seed 1: 1 of 1 message reached every host. No rule was broken.

    """

  expect_output("--trace --brief", input, 0, expected)
}

test "late packets that never arrived are listed among the faults that caught nothing"
    with scenarios {
  input = """
    hosts attic barn
    link attic barn
    area chess attic barn
    at 0s write attic/chess e4
    at 0s write barn Hello
    at 0s lose attic:7 to barn
    at 0s delay attic/chess:1 to barn by 3d
    at 0s repeat barn:2 to attic after 3d
    at 0s lose barn:1 to attic
    at 1h call attic barn
    at 2h call attic barn
    end 2d
    """

  expected = """
    host   posted  out of order  refused  after pruning  crashes  records  marks  queued
    attic       2             0        0              0        0        2      2       0
    barn        2             0        0              0        0        2      2       0

    Calls: 2 connected, 0 dropped, 0 busy, 0 unanswered.
    Packets: 1 lost, 1 delayed, 0 repeated.
    Area chess: 1 of 1 message reached its 2 hosts.
    Line 6 caught no packet: lose attic:7 to barn
    Line 7's late packet never arrived: delay attic/chess:1 to barn
    Line 8 caught no packet: repeat barn:2 to attic
    Seed 1: 2 of 2 messages reached every host. No rule was broken.

    """

  expect_output("--brief", input, 0, expected)
}

test "traps that are waiting after `until` and `calm` each lose a packet" with scenarios {
  input = """
    # Three traps are still waiting after `until` and `calm`.
    hosts attic barn
    link attic barn
    at 0s write attic Hi
    at 0s every 1m until 2m lose attic:1 to barn
    at 30m calm
    at 1h every 1h until 4h call attic barn
    end 1d
    """

  expected = """
    0d 00:00:00  attic writes attic:1
    0d 01:00:00  call from attic to barn connects
    0d 01:00:03  attic:1 from attic to barn is lost
    0d 01:00:07  call from attic to barn ends
    0d 02:00:00  call from attic to barn connects
    0d 02:00:03  attic:1 from attic to barn is lost
    0d 02:00:07  call from attic to barn ends
    0d 03:00:00  call from attic to barn connects
    0d 03:00:03  attic:1 from attic to barn is lost
    0d 03:00:07  call from attic to barn ends
    0d 04:00:00  call from attic to barn connects
    0d 04:00:03  barn posts attic:1 (attic > barn)
    0d 04:00:07  call from attic to barn ends

    host   posted  out of order  refused  after pruning  crashes  records  marks  queued
    attic       1             0        0              0        0        1      1       0
    barn        1             0        0              0        0        1      1       0

    Calls: 4 connected, 0 dropped, 0 busy, 0 unanswered.
    Packets: 3 lost, 0 delayed, 0 repeated.
    Seed 1: 1 of 1 message reached every host. No rule was broken.

    """

  expect_output("--trace --brief", input, 0, expected)
}
