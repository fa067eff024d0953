// How a host joins an area, and how its neighbors learn of it.
import server/scenarios
import /src/main { expect_output, expect_refusal }
import /src/message { HostId }
import ./runs { disks_after, events_with }
import ./scenes { chess_at_a, only_at }

test "a host that's down makes its joins in order as it restarts, and then its writes" {
  orders = """
    at 1m crash b for 1h
    at 2m write b Hi
    at 3m every 1m join b modems
    at 4m join b chess
    at 5m write b/chess e5
    """

  expect events_with("b ", chess_at_a + orders) == [
    "b crashes",
    "b restarts",
    "b joins modems",
    "b joins chess",
    "b writes b:1",
    "b writes b/chess:1",
  ]
}

test "a join is never made if its host stays down, and no random crash strikes one" {
  expect events_with("b ", chess_at_a + "at 1m crash b for 2d\nat 1h join b chess") == ["b crashes"]
  expect events_with("b ", chess_at_a + "at 1m randomly crash 100% up to 1h\nat 1h join b chess")
    == ["b joins chess"]
}

test "a host learns of a join from a late hello, but not from a lost one" {
  call = chess_at_a + "at 0s join b chess\nat 0s call a b\n"
  expect disks_after(call + only_at(2, "delay", "20h"))[0].outboxes.of(HostId(1)).size == 1
  expect disks_after(call + "at 2s randomly lose 100%\nat 3s calm")[0].queued_count() == 0
}

test "a host learns nothing from a message or a receipt" {
  orders = "at 0s join b chess\nat 0s write b/chess Hi\nat 0s call a b\n"
  text = chess_at_a + orders + "at 2s randomly lose 100%\nat 3s calm"
  expect events_with("posts", text) == ["a posts b/chess:1 (b > a)"]
  expect disks_after(text)[0].queued_count() == 0
}

test "a host that joins late is sent what was posted before, however it was pruned" with scenarios {
  input = """
    # Depot joins two areas late, long after the hub has pruned their records.
    hosts hub attic depot
    link hub attic
    link hub depot
    records 0
    area chess hub attic
    area modems hub attic
    at 0s write attic/modems For sale
    at 0s write attic/chess e4
    at 1h call attic hub
    at 2h write hub/chess e5
    at 3h call depot hub
    at 1d write hub News
    at 1d join depot modems
    at 1d join depot chess
    at 1d write depot/chess May I play?
    at 1d1h call depot hub
    end 2d
    """

  expected = """
    0d 00:00:00  attic writes attic/modems:1
    0d 00:00:00  attic writes attic/chess:1
    0d 01:00:00  call from attic to hub connects
    0d 01:00:03  hub posts attic/modems:1 (attic > hub)
    0d 01:00:05  hub posts attic/chess:1 (attic > hub)
    0d 01:00:08  call from attic to hub ends
    0d 02:00:00  hub writes hub/chess:1
    0d 03:00:00  call from depot to hub connects
    0d 03:00:06  call from depot to hub ends
    1d 00:00:00  hub writes hub:1
    1d 00:00:00  depot joins modems
    1d 00:00:00  depot joins chess
    1d 00:00:00  depot writes depot/chess:1
    1d 01:00:00  call from depot to hub connects
    1d 01:00:03  hub posts depot/chess:1 (depot > hub)
    1d 01:00:04  depot posts hub:1 (hub > depot)
    1d 01:00:06  depot posts attic/chess:1 (attic > hub > depot)
    1d 01:00:07  depot posts hub/chess:1 (hub > depot)
    1d 01:00:08  depot posts attic/modems:1 (attic > hub > depot)
    1d 01:00:11  call from depot to hub ends

    host   posted  out of order  refused  after pruning  crashes  records  marks  queued
    hub         5             0        0              0        0        0      5       3
    attic       2             0        0              0        0        0      2       0
    depot       5             0        0              0        0        0      5       0

    Calls: 3 connected, 0 dropped, 0 busy, 0 unanswered.
    Packets: 0 lost, 0 delayed, 0 repeated.
    Area chess: 1 of 3 messages reached its 3 hosts.
    Area modems: 1 of 1 message reached its 3 hosts.
    Seed 1: 2 of 5 messages reached every host. No rule was broken.

    """

  expect_output("--trace --brief", input, 1, expected)
}

test "a join can mend a split area, and --runs leaves the areas out" with scenarios {
  input = """
    # The hub's join mends chess. Nothing mends modems, and depot is down to the end.
    hosts attic hub barn depot
    link attic hub
    link hub barn
    link barn depot
    area modems depot attic barn
    area chess attic barn
    area local hub
    at 0s write attic/chess e4
    at 0s write attic/modems For sale
    at 1h every 1d call attic hub
    at 2h every 1d call barn hub
    at 1d join hub chess
    at 1d crash depot for 9d
    at 1d write depot/modems Sold
    end 2d
    """

  expected = """
    attic/chess:1  e4
      attic  0d 00:00:00  attic
      hub    1d 01:00:03  attic > hub
      barn   1d 02:00:04  attic > hub > barn

    attic/modems:1  For sale
      attic  0d 00:00:00  attic
      barn   not arrived
      depot  not arrived

    Never written, because depot was down: Sold

    host   posted  out of order  refused  after pruning  crashes  records  marks  queued
    attic       2             0        0              0        0        2      2       0
    hub         1             0        0              0        0        1      1       0
    barn        1             0        0              0        0        1      1       0
    depot       0             0        0              0        1        0      0       0

    Calls: 4 connected, 0 dropped, 0 busy, 0 unanswered.
    Packets: 0 lost, 0 delayed, 0 repeated.
    Area modems: 0 of 2 messages reached its 3 hosts.
    Area modems is split: attic | barn depot
    Area chess: 1 of 1 message reached its 3 hosts.
    Area local: 0 of 0 messages reached its 1 host.
    Seed 1: 1 of 3 messages reached every host. No rule was broken.

    """

  expect_output("", input, 1, expected)
  expect_output("--runs 2", input, 1, """
    Seed 1: 1 of 3 messages reached every host. No rule was broken.
    Seed 2: 1 of 3 messages reached every host. No rule was broken.

    """)
}

test "a host can join during a call, or while it's down" with scenarios {
  input = """
    # Barn joins chess during a call, and modems while it's down.
    hosts attic barn
    link attic barn
    area chess attic
    area modems attic
    at 0s write attic/chess e4
    at 1h call attic barn
    at 1h1s join barn chess
    at 2h crash barn for 1h
    at 2h10m write barn/chess Hello
    at 2h20m join barn modems
    at 2h30m write barn/modems Wanted: a cable
    at 4h join barn chess
    at 5h call attic barn
    at 6h join barn modems
    at 6h write attic/chess Your move
    end 1d
    """

  expected = """
    0d 00:00:00  attic writes attic/chess:1
    0d 01:00:00  call from attic to barn connects
    0d 01:00:01  barn joins chess
    0d 01:00:06  call from attic to barn ends
    0d 02:00:00  barn crashes
    0d 03:00:00  barn restarts
    0d 03:00:00  barn joins modems
    0d 03:00:00  barn writes barn/chess:1
    0d 03:00:00  barn writes barn/modems:1
    0d 05:00:00  call from attic to barn connects
    0d 05:00:03  barn posts attic/chess:1 (attic > barn)
    0d 05:00:04  attic posts barn/chess:1 (barn > attic)
    0d 05:00:06  attic posts barn/modems:1 (barn > attic)
    0d 05:00:09  call from attic to barn ends
    0d 06:00:00  attic writes attic/chess:2

    host   posted  out of order  refused  after pruning  crashes  records  marks  queued
    attic       4             0        0              0        0        4      3       1
    barn        3             0        0              0        1        3      3       0

    Calls: 2 connected, 0 dropped, 0 busy, 0 unanswered.
    Packets: 0 lost, 0 delayed, 0 repeated.
    Area chess: 2 of 3 messages reached its 2 hosts.
    Area modems: 1 of 1 message reached its 2 hosts.
    Seed 1: 3 of 4 messages reached every host. No rule was broken.

    """

  expect_output("--trace --brief", input, 1, expected)
}

test "a write before its host's join exits with 2" with scenarios {
  input = """
    hosts attic barn
    link attic barn
    area chess attic
    at 1h write barn/chess Too soon
    at 1h join barn chess
    end 1d
    """

  expect_refusal(input, "relay: line 4: barn hasn't yet joined chess\n")
}
