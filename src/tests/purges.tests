// What a purge deletes, and what it keeps.
import server/scenarios
import /src/main { expect_output, expect_refusal }
import ./runs { events_with }
import ./scenes { chess_at_a }

test "no random crash strikes a purge" {
  expect events_with("a ", chess_at_a + "at 1m randomly crash 100% up to 1h\nat 1h purge a chess")
    == ["a writes a/chess:1", "a purges 1 message from chess, and keeps 0"]
}

test "a purge keeps an area's messages for a neighbor whose join is still to come, or to be heard of" {
  orders =
    "at {each("1m", "2h")} join b chess\nat 3h call a b\nat 1h every 3h until 4h purge a chess"
  expect events_with("chess", chess_at_a + orders).filter(event => event != "b joins chess") == [
    "a writes a/chess:1",
    "a purges 0 messages from chess, and keeps 1",
    "b posts a/chess:1 (a > b)",
    "a purges 1 message from chess, and keeps 0",
  ]
}

test "a purge keeps nothing for a join of another area, or by a host that isn't a neighbor" {
  orders = "at 1h purge a chess\nat 2h join {each("b modems", "c chess", "a chess")}"
  expect events_with("purges", chess_at_a + orders)
    == ["a purges 1 message from chess, and keeps 0"]
}

test "a purge deletes what has been passed on, and the report still shows it" with scenarios {
  input = """
    hosts attic barn
    link attic barn
    area chess attic barn
    at 0s write attic/chess e4
    at 0s write barn/chess Anyone for a game?
    at 0s write attic Swap meet on Saturday
    at 1h call attic barn
    at 2h write attic/chess Your move
    at 3h purge attic chess
    at 4h purge attic chess
    at 5h call attic barn
    at 6h purge attic chess
    at 6h purge barn chess
    end 1d
    """

  expected = """
    0d 00:00:00  attic writes attic/chess:1
    0d 00:00:00  barn writes barn/chess:1
    0d 00:00:00  attic writes attic:1
    0d 01:00:00  call from attic to barn connects
    0d 01:00:03  barn posts attic/chess:1 (attic > barn)
    0d 01:00:04  attic posts barn/chess:1 (barn > attic)
    0d 01:00:05  barn posts attic:1 (attic > barn)
    0d 01:00:09  call from attic to barn ends
    0d 02:00:00  attic writes attic/chess:2
    0d 03:00:00  attic purges 2 messages from chess, and keeps 1
    0d 04:00:00  attic purges 0 messages from chess, and keeps 1
    0d 05:00:00  call from attic to barn connects
    0d 05:00:03  barn posts attic/chess:2 (attic > barn)
    0d 05:00:07  call from attic to barn ends
    0d 06:00:00  attic purges 1 message from chess, and keeps 0
    0d 06:00:00  barn purges 3 messages from chess, and keeps 0

    attic/chess:1  e4
      attic  0d 00:00:00  attic
      barn   0d 01:00:03  attic > barn

    barn/chess:1  Anyone for a game?
      attic  0d 01:00:04  barn > attic
      barn   0d 00:00:00  barn

    attic:1  Swap meet on Saturday
      attic  0d 00:00:00  attic
      barn   0d 01:00:05  attic > barn

    attic/chess:2  Your move
      attic  0d 02:00:00  attic
      barn   0d 05:00:03  attic > barn

    host   posted  out of order  refused  after pruning  crashes  records  marks  queued
    attic       4             0        0              0        0        4      3       0
    barn        4             0        0              0        0        4      3       0

    Calls: 2 connected, 0 dropped, 0 busy, 0 unanswered.
    Packets: 0 lost, 0 delayed, 0 repeated.
    Area chess: 3 of 3 messages reached its 2 hosts.
    Seed 1: 4 of 4 messages reached every host. No rule was broken.

    """

  expect_output("--trace", input, 0, expected)
}

test "a hub keeps a message until both boards have it, and purges each area by itself"
    with scenarios {
  input = """
    # The hub keeps a message until both boards have it. Each area is purged by itself.
    hosts hub attic barn
    link hub attic
    link hub barn
    area chess hub attic barn
    area modems hub attic barn
    at 0s write hub/chess e4
    at 0s write hub/modems For sale
    at 0s write attic/chess e5
    at 1h call attic hub
    at 2h call barn hub
    at 30m every 1h until 3h purge hub chess
    at 4h purge hub modems
    end 1d
    """

  expected = """
    0d 00:00:00  hub writes hub/chess:1
    0d 00:00:00  hub writes hub/modems:1
    0d 00:00:00  attic writes attic/chess:1
    0d 00:30:00  hub purges 0 messages from chess, and keeps 1
    0d 01:00:00  call from attic to hub connects
    0d 01:00:03  hub posts attic/chess:1 (attic > hub)
    0d 01:00:04  attic posts hub/chess:1 (hub > attic)
    0d 01:00:06  attic posts hub/modems:1 (hub > attic)
    0d 01:00:09  call from attic to hub ends
    0d 01:30:00  hub purges 0 messages from chess, and keeps 2
    0d 02:00:00  call from barn to hub connects
    0d 02:00:04  barn posts hub/chess:1 (hub > barn)
    0d 02:00:05  barn posts hub/modems:1 (hub > barn)
    0d 02:00:06  barn posts attic/chess:1 (attic > hub > barn)
    0d 02:00:09  call from barn to hub ends
    0d 02:30:00  hub purges 2 messages from chess, and keeps 0
    0d 04:00:00  hub purges 1 message from modems, and keeps 0

    host   posted  out of order  refused  after pruning  crashes  records  marks  queued
    hub         3             0        0              0        0        3      3       0
    attic       3             0        0              0        0        3      3       0
    barn        3             0        0              0        0        3      3       0

    Calls: 2 connected, 0 dropped, 0 busy, 0 unanswered.
    Packets: 0 lost, 0 delayed, 0 repeated.
    Area chess: 2 of 2 messages reached its 3 hosts.
    Area modems: 1 of 1 message reached its 3 hosts.
    Seed 1: 3 of 3 messages reached every host. No rule was broken.

    """

  expect_output("--trace --brief", input, 0, expected)
}

test "after a purge, a lost message is still sent again, and a late copy is still refused"
    with scenarios {
  input = """
    hosts attic barn
    link attic barn
    area chess attic barn
    records 0
    at 0s write attic/chess e4
    at 0s write attic/chess Your move
    at 0s lose attic/chess:1 to barn
    at 0s repeat attic/chess:2 to barn after 2h
    at 1h call attic barn
    at 2h purge attic chess
    at 2h purge barn chess
    at 4h call attic barn
    at 5h purge attic chess
    at 5h purge barn chess
    end 1d
    """

  expected = """
    0d 00:00:00  attic writes attic/chess:1
    0d 00:00:00  attic writes attic/chess:2
    0d 01:00:00  call from attic to barn connects
    0d 01:00:03  attic/chess:1 from attic to barn is lost
    0d 01:00:05  attic/chess:2 from attic to barn will be repeated at 0d 03:00:05
    0d 01:00:05  barn posts attic/chess:2 (attic > barn)
    0d 01:00:08  call from attic to barn ends
    0d 02:00:00  attic purges 1 message from chess, and keeps 1
    0d 02:00:00  barn purges 1 message from chess, and keeps 0
    0d 03:00:05  barn refuses a copy of attic/chess:2 (it has a record)
    0d 04:00:00  call from attic to barn connects
    0d 04:00:03  barn posts attic/chess:1 (attic > barn)
    0d 04:00:07  call from attic to barn ends
    0d 05:00:00  attic purges 1 message from chess, and keeps 0
    0d 05:00:00  barn purges 1 message from chess, and keeps 0

    host   posted  out of order  refused  after pruning  crashes  records  marks  queued
    attic       2             0        0              0        0        0      1       0
    barn        2             1        1              0        0        0      1       0

    Calls: 2 connected, 0 dropped, 0 busy, 0 unanswered.
    Packets: 1 lost, 0 delayed, 1 repeated.
    Area chess: 2 of 2 messages reached its 2 hosts.
    Seed 1: 2 of 2 messages reached every host. No rule was broken.

    """

  expect_output("--trace --brief", input, 0, expected)
}

test "a purge during a call keeps a message whose receipt is missing" with scenarios {
  input = """
    # A purge during a call, which then drops before the receipt.
    hosts attic barn
    link attic barn
    area chess attic barn
    at 0s write attic/chess e4
    at 1h call attic barn
    at 1h3s purge attic chess
    at 1h4s cut attic barn for 1m
    at 2h purge attic chess
    at 3h call attic barn
    at 4h purge attic chess
    end 1d
    """

  expected = """
    0d 00:00:00  attic writes attic/chess:1
    0d 01:00:00  call from attic to barn connects
    0d 01:00:03  attic purges 0 messages from chess, and keeps 1
    0d 01:00:03  barn posts attic/chess:1 (attic > barn)
    0d 01:00:04  call from attic to barn drops
    0d 02:00:00  attic purges 0 messages from chess, and keeps 1
    0d 03:00:00  call from attic to barn connects
    0d 03:00:06  call from attic to barn ends
    0d 04:00:00  attic purges 1 message from chess, and keeps 0

    host   posted  out of order  refused  after pruning  crashes  records  marks  queued
    attic       1             0        0              0        0        1      1       0
    barn        1             0        0              0        0        1      1       0

    Calls: 2 connected, 1 dropped, 0 busy, 0 unanswered.
    Packets: 0 lost, 0 delayed, 0 repeated.
    Area chess: 1 of 1 message reached its 2 hosts.
    Seed 1: 1 of 1 message reached every host. No rule was broken.

    """

  expect_output("--trace --brief", input, 0, expected)
}

test "a host that's down skips a purge, and a crash doesn't undo one" with scenarios {
  input = """
    hosts attic barn
    link attic barn
    area chess attic barn
    at 0s write attic/chess e4
    at 1h call attic barn
    at 2h crash attic for 1h
    at 2h30m purge attic chess
    at 3h purge attic chess
    at 3h crash attic for 1h
    at 5h write attic/chess Your move
    at 5h purge attic chess
    end 1d
    """

  expected = """
    0d 00:00:00  attic writes attic/chess:1
    0d 01:00:00  call from attic to barn connects
    0d 01:00:03  barn posts attic/chess:1 (attic > barn)
    0d 01:00:07  call from attic to barn ends
    0d 02:00:00  attic crashes
    0d 03:00:00  attic restarts
    0d 03:00:00  attic purges 1 message from chess, and keeps 0
    0d 03:00:00  attic crashes
    0d 04:00:00  attic restarts
    0d 05:00:00  attic writes attic/chess:2
    0d 05:00:00  attic purges 0 messages from chess, and keeps 1

    host   posted  out of order  refused  after pruning  crashes  records  marks  queued
    attic       2             0        0              0        2        2      1       1
    barn        1             0        0              0        0        1      1       0

    Calls: 1 connected, 0 dropped, 0 busy, 0 unanswered.
    Packets: 0 lost, 0 delayed, 0 repeated.
    Area chess: 1 of 2 messages reached its 2 hosts.
    Seed 1: 1 of 2 messages reached every host. No rule was broken.

    """

  expect_output("--trace --brief", input, 1, expected)
}

test "a host that doesn't carry an area purges and keeps nothing" with scenarios {
  input = """
    hosts attic barn
    link attic barn
    area chess attic
    at 0s write attic/chess e4
    at 1h call attic barn
    at 2h purge barn chess
    end 1d
    """

  expected = """
    0d 00:00:00  attic writes attic/chess:1
    0d 01:00:00  call from attic to barn connects
    0d 01:00:06  call from attic to barn ends
    0d 02:00:00  barn purges 0 messages from chess, and keeps 0

    host   posted  out of order  refused  after pruning  crashes  records  marks  queued
    attic       1             0        0              0        0        1      1       0
    barn        0             0        0              0        0        0      0       0

    Calls: 1 connected, 0 dropped, 0 busy, 0 unanswered.
    Packets: 0 lost, 0 delayed, 0 repeated.
    Area chess: 1 of 1 message reached its 1 host.
    Seed 1: 1 of 1 message reached every host. No rule was broken.

    """

  expect_output("--trace --brief", input, 0, expected)
}

test "a purge of an unknown area exits with 2" with scenarios {
  input = """
    hosts attic barn
    link attic barn
    area chess attic barn
    at 1h purge attic chess
    at 2h purge attic modems
    end 1d
    """

  expect_refusal(input, "relay: line 5: no earlier line declares an area \"modems\"\n")
}

test "a hub's purge keeps what a later joiner will be owed, until that host has it" with scenarios {
  input = """
    # The hub's purge keeps what depot will be owed when it joins.
    hosts hub attic depot
    link hub attic
    link hub depot
    area chess hub attic
    at 0s write attic/chess e4
    at 1h call attic hub
    at 2h purge attic chess
    at 2h purge hub chess
    at 1d join depot chess
    at 1d1h call depot hub
    at 1d2h purge hub chess
    end 2d
    """

  expected = """
    0d 00:00:00  attic writes attic/chess:1
    0d 01:00:00  call from attic to hub connects
    0d 01:00:03  hub posts attic/chess:1 (attic > hub)
    0d 01:00:07  call from attic to hub ends
    0d 02:00:00  attic purges 1 message from chess, and keeps 0
    0d 02:00:00  hub purges 0 messages from chess, and keeps 1
    1d 00:00:00  depot joins chess
    1d 01:00:00  call from depot to hub connects
    1d 01:00:04  depot posts attic/chess:1 (attic > hub > depot)
    1d 01:00:07  call from depot to hub ends
    1d 02:00:00  hub purges 1 message from chess, and keeps 0

    host   posted  out of order  refused  after pruning  crashes  records  marks  queued
    hub         1             0        0              0        0        1      1       0
    attic       1             0        0              0        0        1      1       0
    depot       1             0        0              0        0        1      1       0

    Calls: 2 connected, 0 dropped, 0 busy, 0 unanswered.
    Packets: 0 lost, 0 delayed, 0 repeated.
    Area chess: 1 of 1 message reached its 3 hosts.
    Seed 1: 1 of 1 message reached every host. No rule was broken.

    """

  expect_output("--trace --brief", input, 0, expected)
}
