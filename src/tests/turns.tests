// How long a packet takes, and how the two ends of a call share it.
import server/scenarios
import /src/main { expect_output }
import ./runs { trace_of }
import ./scenes { chain }

test "a long message takes longer to send" {
  expect trace_of(chain + "at 0s write a {"x".repeat(2400)}\nat 0s call b a")
    .has("0d 00:00:14  b posts a:1 (a > b)")
}

test "a packet takes another second for each whole 240 bytes" {
  (size, second) = each((239, 4), (240, 5), (479, 5), (480, 6))
  expect trace_of(chain + "at 0s write a {"x".repeat(size)}\nat 0s call b a")
    .has("0d 00:00:0{second}  b posts a:1 (a > b)")
}

test "a short message doesn't overtake a long one that keeps failing" {
  writes = "at 0s write a {"x".repeat(3000)}\nat 1s write a Hi\n"
  cuts = "at 1h every 1h call a b\nat 1h12s every 1h until 20h12s cut a b for 1s"
  expect trace_of(chain + writes + cuts).filter(line => line.contains("posts"))
    == ["0d 21:00:15  b posts a:1 (a > b)", "0d 21:00:17  b posts a:2 (a > b)"]
}

test "a turn is one packet, whatever its kind or length" with scenarios {
  input = """
    hosts attic barn
    link attic barn
    at 0s write attic One
    at 0s write barn {"x".repeat(480)}
    at 0s write barn Two
    at 0s write attic Three
    at 0s write barn Four
    at 0s write barn Five
    at 1m call attic barn
    end 1h
    """

  expected = """
    0d 00:00:00  attic writes attic:1
    0d 00:00:00  barn writes barn:1
    0d 00:00:00  barn writes barn:2
    0d 00:00:00  attic writes attic:2
    0d 00:00:00  barn writes barn:3
    0d 00:00:00  barn writes barn:4
    0d 00:01:00  call from attic to barn connects
    0d 00:01:03  barn posts attic:1 (attic > barn)
    0d 00:01:06  attic posts barn:1 (barn > attic)
    0d 00:01:07  barn posts attic:2 (attic > barn)
    0d 00:01:08  attic posts barn:2 (barn > attic)
    0d 00:01:10  attic posts barn:3 (barn > attic)
    0d 00:01:11  attic posts barn:4 (barn > attic)
    0d 00:01:14  call from attic to barn ends

    host   posted  out of order  refused  after pruning  crashes  records  marks  queued
    attic       6             0        0              0        0        6      2       0
    barn        6             0        0              0        0        6      2       0

    Calls: 1 connected, 0 dropped, 0 busy, 0 unanswered.
    Packets: 0 lost, 0 delayed, 0 repeated.
    Seed 1: 6 of 6 messages reached every host. No rule was broken.

    """

  expect_output("--trace --brief", input, 0, expected)
}

test "a lost packet takes its turn" with scenarios {
  input = """
    hosts hub leaf
    link hub leaf
    at 0s every 1s until 4s write hub News
    at 0s every 1s until 2s write leaf Reply
    at 0s lose leaf:1 to hub
    at 1h every 1h call leaf hub
    at 1h7s cut leaf hub for 1m
    end 2h30m
    """

  expected = """
    0d 00:00:00  hub writes hub:1
    0d 00:00:00  leaf writes leaf:1
    0d 00:00:01  hub writes hub:2
    0d 00:00:01  leaf writes leaf:2
    0d 00:00:02  hub writes hub:3
    0d 00:00:02  leaf writes leaf:3
    0d 00:00:03  hub writes hub:4
    0d 00:00:04  hub writes hub:5
    0d 01:00:00  call from leaf to hub connects
    0d 01:00:03  leaf:1 from leaf to hub is lost
    0d 01:00:04  leaf posts hub:1 (hub > leaf)
    0d 01:00:05  hub posts leaf:2 (leaf > hub)
    0d 01:00:06  leaf posts hub:2 (hub > leaf)
    0d 01:00:07  call from leaf to hub drops
    0d 02:00:00  call from leaf to hub connects
    0d 02:00:03  hub posts leaf:1 (leaf > hub)
    0d 02:00:04  leaf posts hub:3 (hub > leaf)
    0d 02:00:05  hub posts leaf:3 (leaf > hub)
    0d 02:00:06  leaf posts hub:4 (hub > leaf)
    0d 02:00:08  leaf posts hub:5 (hub > leaf)
    0d 02:00:11  call from leaf to hub ends

    host  posted  out of order  refused  after pruning  crashes  records  marks  queued
    hub        8             1        0              0        0        8      2       0
    leaf       8             0        0              0        0        8      2       0

    Calls: 2 connected, 1 dropped, 0 busy, 0 unanswered.
    Packets: 1 lost, 0 delayed, 0 repeated.
    Seed 1: 8 of 8 messages reached every host. No rule was broken.

    """

  expect_output("--trace --brief", input, 0, expected)
}

test "a call that a crash cuts short has carried messages both ways" with scenarios {
  input = """
    hosts attic barn
    link attic barn
    at 0s write attic Hello
    at 0s every 1s until 2s write barn News
    at 1m call attic barn
    at 1m7s crash barn for 1m
    end 1h
    """

  expected = """
    0d 00:00:00  attic writes attic:1
    0d 00:00:00  barn writes barn:1
    0d 00:00:01  barn writes barn:2
    0d 00:00:02  barn writes barn:3
    0d 00:01:00  call from attic to barn connects
    0d 00:01:03  barn posts attic:1 (attic > barn)
    0d 00:01:04  attic posts barn:1 (barn > attic)
    0d 00:01:06  attic posts barn:2 (barn > attic)
    0d 00:01:07  barn crashes
    0d 00:01:07  call from attic to barn drops
    0d 00:02:07  barn restarts

    host   posted  out of order  refused  after pruning  crashes  records  marks  queued
    attic       3             0        0              0        0        3      2       1
    barn        4             0        0              0        1        4      2       3

    Calls: 1 connected, 1 dropped, 0 busy, 0 unanswered.
    Packets: 0 lost, 0 delayed, 0 repeated.
    Seed 1: 3 of 4 messages reached every host. No rule was broken.

    """

  expect_output("--trace --brief", input, 1, expected)
}

test "a message crosses a bad line against a backlog that never clears" with scenarios {
  input = """
    hosts hub leaf
    link hub leaf
    at 0s write leaf Is anyone there?
    at 0s every 4m write hub News
    at 1h every 1h call leaf hub
    at 1h12s every 1h cut leaf hub for 1m
    end 30d
    """

  expected = """
    host  posted  out of order  refused  after pruning  crashes  records  marks  queued
    hub    10802             0        0              0        0        7      2    5058
    leaf    5752             0        0              0        0        6      2       0

    Calls: 720 connected, 719 dropped, 0 busy, 0 unanswered.
    Packets: 0 lost, 0 delayed, 0 repeated.
    Seed 1: 5,752 of 10,802 messages reached every host. No rule was broken.

    """

  expect_output("--brief", input, 1, expected)
}
