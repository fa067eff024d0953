// How messages spread, and how hosts tell an old copy from a late message.
import ./runs { disks_after, events_with, trace_of }
import ./scenes { chain, hourly, one_call }

test "a message is relayed along a chain, and gains a path" {
  expect trace_of(chain + "at 0s write a Hi\nat 1h call a b\nat 2h call c b\nat 3h prune b") == [
    "0d 00:00:00  a writes a:1",
    "0d 01:00:00  call from a to b connects",
    "0d 01:00:03  b posts a:1 (a > b)",
    "0d 01:00:07  call from a to b ends",
    "0d 02:00:00  call from c to b connects",
    "0d 02:00:04  c posts a:1 (a > b > c)",
    "0d 02:00:07  call from c to b ends",
    "0d 03:00:00  b prunes 1 record",
  ]
}

test "in a ring, a host isn't sent what it got the other way round" {
  calls = "link a c\nat 0s write a Hi\nat 1h call a b\nat 2h call a c\nat 3h call b c"
  expect events_with("a:1", chain + calls)
    == ["a writes a:1", "b posts a:1 (a > b)", "c posts a:1 (a > c)"]
}

test "a host keeps as many records as the scenario allows, or else 16" {
  (setting, limit) = each(("records 3", 3), ("", 16))
  writes = "{chain}{setting}\nat 1s every 1s until"
  expect disks_after("{writes} {limit}s write a Hi")[0].seen.record_count() == limit
  expect disks_after("{writes} {limit + 1}s write a Hi")[0].seen.record_count() == 0
}

test "a prune doesn't count the records that wait behind a missing message" {
  orders = "at 0s write a Two\nat 0s write a Three\nat 0s lose a:2 to b\nat 1h prune b"
  expect events_with("prunes", one_call + orders) == ["b prunes 1 record"]
}

test "a repeated packet is refused, by its record or after pruning" {
  repeats = hourly + "at 0s randomly repeat 100% up to 10m\n"
  expect events_with("refuses", repeats + "records 1")
    == ["b refuses a copy of a:1 (it has a record)", "c refuses a copy of a:1 (it has a record)"]
  expect events_with("refuses", repeats + "records 0") == [
    "b refuses a copy of a:1 (its record was pruned)",
    "c refuses a copy of a:1 (its record was pruned)",
  ]
}

test "a copy that turns up after a prune and a crash is refused" {
  orders = "at 0s repeat a:1 to b after 9h\nat 2h prune b\nat 3h crash b for 1m"
  expect events_with("a:1", hourly + orders) == [
    "a writes a:1",
    "a:1 from a to b will be repeated at 0d 10:00:03",
    "b posts a:1 (a > b)",
    "c posts a:1 (a > b > c)",
    "b refuses a copy of a:1 (its record was pruned)",
  ]
}

test "a message that turns up after a later one, a prune and a crash is posted" {
  orders = """
    at 0s write a One
    at 0s write a Two
    at 0s delay a:1 to b by 9h
    at 1h call a b
    at 2h prune b
    at 3h crash b for 1m
    """

  expect events_with("posts", chain + orders) == ["b posts a:2 (a > b)", "b posts a:1 (a > b)"]
}
