// How messages spread, and how hosts tell an old copy from a late message.
import server/scenarios
import /src/main { expect_output }
import ./runs { disks_after, events_with, trace_of }
import ./scenes { chain, hourly, one_call }

test "a message is relayed along a chain, and gains a path" {
  expect trace_of(chain + "at 0s write a Hi\nat 1h call a b\nat 2h call c b\nat 3h prune b") == [
    "0d 00:00:00  a writes a:1",
    "0d 01:00:00  call from a to b connects",
    "0d 01:00:03  b posts a:1 (a > b)",
    "0d 01:00:07  call from a to b ends",
    "0d 02:00:00  call from c to b connects",
    "0d 02:00:04  c posts a:1 (a > b > c)",
    "0d 02:00:07  call from c to b ends",
    "0d 03:00:00  b prunes 1 record",
  ]
}

test "in a ring, a host isn't sent what it got the other way round" {
  calls = "link a c\nat 0s write a Hi\nat 1h call a b\nat 2h call a c\nat 3h call b c"
  expect events_with("a:1", chain + calls)
    == ["a writes a:1", "b posts a:1 (a > b)", "c posts a:1 (a > c)"]
}

test "a host keeps as many records as the scenario allows, or else 16" {
  (setting, limit) = each(("records 3", 3), ("", 16))
  writes = "{chain}{setting}\nat 1s every 1s until"
  expect disks_after("{writes} {limit}s write a Hi")[0].seen.record_count() == limit
  expect disks_after("{writes} {limit + 1}s write a Hi")[0].seen.record_count() == 0
}

test "a prune doesn't count the records that wait behind a missing message" {
  orders = "at 0s write a Two\nat 0s write a Three\nat 0s lose a:2 to b\nat 1h prune b"
  expect events_with("prunes", one_call + orders) == ["b prunes 1 record"]
}

test "a repeated packet is refused, by its record or after pruning" {
  repeats = hourly + "at 0s randomly repeat 100% up to 10m\n"
  expect events_with("refuses", repeats + "records 1")
    == ["b refuses a copy of a:1 (it has a record)", "c refuses a copy of a:1 (it has a record)"]
  expect events_with("refuses", repeats + "records 0") == [
    "b refuses a copy of a:1 (its record was pruned)",
    "c refuses a copy of a:1 (its record was pruned)",
  ]
}

test "a copy that turns up after a prune and a crash is refused" {
  orders = "at 0s repeat a:1 to b after 9h\nat 2h prune b\nat 3h crash b for 1m"
  expect events_with("a:1", hourly + orders) == [
    "a writes a:1",
    "a:1 from a to b will be repeated at 0d 10:00:03",
    "b posts a:1 (a > b)",
    "c posts a:1 (a > b > c)",
    "b refuses a copy of a:1 (its record was pruned)",
  ]
}

test "a message that turns up after a later one, a prune and a crash is posted" {
  orders = """
    at 0s write a One
    at 0s write a Two
    at 0s delay a:1 to b by 9h
    at 1h call a b
    at 2h prune b
    at 3h crash b for 1m
    """

  expect events_with("posts", chain + orders) == ["b posts a:2 (a > b)", "b posts a:1 (a > b)"]
}

test "a message that one host missed comes round the ring, and a prune stops at the gap"
    with scenarios {
  input = """
    # In a ring, cellar gets the message that barn missed, and a prune stops at the gap.
    hosts attic barn cellar
    link attic barn
    link barn cellar
    link cellar attic
    at 0s every 1s until 2s write attic News
    at 0s lose attic:2 to barn
    at 1h call attic barn
    at 2h prune barn
    at 3h call attic cellar
    at 4h call cellar barn
    at 5h prune barn
    end 1d
    """

  expected = """
    0d 00:00:00  attic writes attic:1
    0d 00:00:01  attic writes attic:2
    0d 00:00:02  attic writes attic:3
    0d 01:00:00  call from attic to barn connects
    0d 01:00:03  barn posts attic:1 (attic > barn)
    0d 01:00:05  attic:2 from attic to barn is lost
    0d 01:00:06  barn posts attic:3 (attic > barn)
    0d 01:00:09  call from attic to barn ends
    0d 02:00:00  barn prunes 1 record
    0d 03:00:00  call from attic to cellar connects
    0d 03:00:03  cellar posts attic:1 (attic > cellar)
    0d 03:00:05  cellar posts attic:2 (attic > cellar)
    0d 03:00:06  cellar posts attic:3 (attic > cellar)
    0d 03:00:09  call from attic to cellar ends
    0d 04:00:00  call from cellar to barn connects
    0d 04:00:03  barn posts attic:2 (attic > cellar > barn)
    0d 04:00:07  call from cellar to barn ends
    0d 05:00:00  barn prunes 2 records

    attic:1  News
      attic   0d 00:00:00  attic
      barn    0d 01:00:03  attic > barn
      cellar  0d 03:00:03  attic > cellar

    attic:2  News
      attic   0d 00:00:01  attic
      barn    0d 04:00:03  attic > cellar > barn
      cellar  0d 03:00:05  attic > cellar

    attic:3  News
      attic   0d 00:00:02  attic
      barn    0d 01:00:06  attic > barn
      cellar  0d 03:00:06  attic > cellar

    host    posted  out of order  refused  after pruning  crashes  records  marks  queued
    attic        3             0        0              0        0        3      1       1
    barn         3             1        0              0        0        0      1       0
    cellar       3             0        0              0        0        3      1       0

    Calls: 3 connected, 0 dropped, 0 busy, 0 unanswered.
    Packets: 1 lost, 0 delayed, 0 repeated.
    Seed 1: 3 of 3 messages reached every host. No rule was broken.

    """

  expect_output("--trace", input, 0, expected)
}
