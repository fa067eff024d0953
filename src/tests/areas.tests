// Who is sent an area's messages, and what the report says of each area.
import server/scenarios
import /src/main { expect_output }
import ./runs { events_with }
import ./scenes { chain }

test "an area's message goes only to hosts that carry it, and no other host relays it" {
  orders = "at 0s write a/chess e4\nat 1h every 1h call a b\nat 90m every 1h call b c"
  expect events_with("chess", chain + "area chess a b\n" + orders)
    == ["a writes a/chess:1", "b posts a/chess:1 (a > b)"]
  expect events_with("chess", chain + "area chess a c\n" + orders) == ["a writes a/chess:1"]
}

test "an area's messages go to its hosts, and only they are listed" with scenarios {
  input = """
    hosts hub attic barn depot
    link hub attic
    link hub barn
    link hub depot
    area chess barn hub attic
    area modems hub attic depot
    at 0s write attic/chess e4
    at 0s write attic Swap meet on Saturday
    at 0s write attic/modems 2400 baud for sale
    at 0s write attic/chess Your move
    at 0s write depot/modems Wanted: a cable
    at 1h every 1d call attic hub
    at 2h every 1d call barn hub
    at 3h every 1d call depot hub
    end 2d
    """

  expected = """
    attic/chess:1  e4
      hub    0d 01:00:03  attic > hub
      attic  0d 00:00:00  attic
      barn   0d 02:00:04  attic > hub > barn

    attic:1  Swap meet on Saturday
      hub    0d 01:00:05  attic > hub
      attic  0d 00:00:00  attic
      barn   0d 02:00:05  attic > hub > barn
      depot  0d 03:00:04  attic > hub > depot

    attic/modems:1  2400 baud for sale
      hub    0d 01:00:06  attic > hub
      attic  0d 00:00:00  attic
      depot  0d 03:00:06  attic > hub > depot

    attic/chess:2  Your move
      hub    0d 01:00:07  attic > hub
      attic  0d 00:00:00  attic
      barn   0d 02:00:06  attic > hub > barn

    depot/modems:1  Wanted: a cable
      hub    0d 03:00:03  depot > hub
      attic  1d 01:00:04  depot > hub > attic
      depot  0d 00:00:00  depot

    host   posted  out of order  refused  after pruning  crashes  records  marks  queued
    hub         5             0        0              0        0        5      4       0
    attic       5             0        0              0        0        5      4       0
    barn        3             0        0              0        0        3      2       0
    depot       3             0        0              0        0        3      3       0

    Calls: 6 connected, 0 dropped, 0 busy, 0 unanswered.
    Packets: 0 lost, 0 delayed, 0 repeated.
    Area chess: 2 of 2 messages reached its 3 hosts.
    Area modems: 2 of 2 messages reached its 3 hosts.
    Seed 1: 5 of 5 messages reached every host. No rule was broken.

    """

  expect_output("", input, 0, expected)
}

test "a gap in one area holds back no other, and a host is sent no area that it lacks"
    with scenarios {
  input = """
    # A gap in one area holds back no other, and depot is never sent chess.
    hosts attic barn depot
    link attic barn
    link barn depot
    records 1
    area chess attic barn
    area modems attic barn depot
    at 0s every 1s until 2s write attic/chess Move
    at 0s every 1s until 1s write attic/modems For sale
    at 0s delay attic/chess:1 to barn by 3d
    at 0s repeat attic/modems:1 to barn after 2d
    at 0s lose attic/chess:2 to depot
    at 1h call attic barn
    at 2h call barn depot
    at 1d crash barn for 1h
    end 4d
    """

  expected = """
    0d 00:00:00  attic writes attic/chess:1
    0d 00:00:00  attic writes attic/modems:1
    0d 00:00:01  attic writes attic/chess:2
    0d 00:00:01  attic writes attic/modems:2
    0d 00:00:02  attic writes attic/chess:3
    0d 01:00:00  call from attic to barn connects
    0d 01:00:03  attic/chess:1 from attic to barn is delayed until 3d 01:00:03
    0d 01:00:05  attic/modems:1 from attic to barn will be repeated at 2d 01:00:05
    0d 01:00:05  barn posts attic/modems:1 (attic > barn)
    0d 01:00:06  barn posts attic/chess:2 (attic > barn)
    0d 01:00:07  barn posts attic/modems:2 (attic > barn)
    0d 01:00:08  barn posts attic/chess:3 (attic > barn)
    0d 01:00:11  call from attic to barn ends
    0d 02:00:00  call from barn to depot connects
    0d 02:00:03  depot posts attic/modems:1 (attic > barn > depot)
    0d 02:00:05  depot posts attic/modems:2 (attic > barn > depot)
    0d 02:00:08  call from barn to depot ends
    1d 00:00:00  barn crashes
    1d 01:00:00  barn restarts
    2d 01:00:05  barn refuses a copy of attic/modems:1 (its record was pruned)
    3d 01:00:03  barn posts attic/chess:1 (attic > barn)

    host   posted  out of order  refused  after pruning  crashes  records  marks  queued
    attic       5             0        0              0        0        1      2       1
    barn        5             1        1              1        1        0      2       0
    depot       2             0        0              0        0        0      1       0

    Calls: 2 connected, 0 dropped, 0 busy, 0 unanswered.
    Packets: 0 lost, 1 delayed, 1 repeated.
    Area chess: 3 of 3 messages reached its 2 hosts.
    Area modems: 2 of 2 messages reached its 3 hosts.
    Line 12 caught no packet: lose attic/chess:2 to depot
    Seed 1: 5 of 5 messages reached every host. No rule was broken.

    """

  expect_output("--trace --brief", input, 0, expected)
}

test "a message that was never written counts under its own area" with scenarios {
  input = """
    hosts attic barn
    link attic barn
    area chess attic barn
    area modems attic barn
    at 0s write attic/chess e4
    at 1h call attic barn
    at 2h crash barn for 2d
    at 3h write barn/modems Wanted: a cable
    end 1d
    """

  expected = """
    attic/chess:1  e4
      attic  0d 00:00:00  attic
      barn   0d 01:00:03  attic > barn

    Never written, because barn was down: Wanted: a cable

    host   posted  out of order  refused  after pruning  crashes  records  marks  queued
    attic       1             0        0              0        0        1      1       0
    barn        1             0        0              0        1        1      1       0

    Calls: 1 connected, 0 dropped, 0 busy, 0 unanswered.
    Packets: 0 lost, 0 delayed, 0 repeated.
    Area chess: 1 of 1 message reached its 2 hosts.
    Area modems: 0 of 1 message reached its 2 hosts.
    Seed 1: 1 of 2 messages reached every host. No rule was broken.

    """

  expect_output("", input, 1, expected)
}
