// How a host joins an area, and how its neighbors learn of it.
import /src/message { HostId }
import ./runs { disks_after, events_with }
import ./scenes { chess_at_a, only_at }

test "a host that's down makes its joins in order as it restarts, and then its writes" {
  orders = """
    at 1m crash b for 1h
    at 2m write b Hi
    at 3m every 1m join b modems
    at 4m join b chess
    at 5m write b/chess e5
    """

  expect events_with("b ", chess_at_a + orders) == [
    "b crashes",
    "b restarts",
    "b joins modems",
    "b joins chess",
    "b writes b:1",
    "b writes b/chess:1",
  ]
}

test "a join is never made if its host stays down, and no random crash strikes one" {
  expect events_with("b ", chess_at_a + "at 1m crash b for 2d\nat 1h join b chess") == ["b crashes"]
  expect events_with("b ", chess_at_a + "at 1m randomly crash 100% up to 1h\nat 1h join b chess")
    == ["b joins chess"]
}

test "a host learns of a join from a late hello, but not from a lost one" {
  call = chess_at_a + "at 0s join b chess\nat 0s call a b\n"
  expect disks_after(call + only_at(2, "delay", "20h"))[0].outboxes.of(HostId(1)).size == 1
  expect disks_after(call + "at 2s randomly lose 100%\nat 3s calm")[0].queued_count() == 0
}

test "a host learns nothing from a message or a receipt" {
  orders = "at 0s join b chess\nat 0s write b/chess Hi\nat 0s call a b\n"
  text = chess_at_a + orders + "at 2s randomly lose 100%\nat 3s calm"
  expect events_with("posts", text) == ["a posts b/chess:1 (b > a)"]
  expect disks_after(text)[0].queued_count() == 0
}
