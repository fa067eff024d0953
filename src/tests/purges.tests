// What a purge deletes, and what it keeps.
import ./runs { events_with }
import ./scenes { chess_at_a }

test "no random crash strikes a purge" {
  expect events_with("a ", chess_at_a + "at 1m randomly crash 100% up to 1h\nat 1h purge a chess")
    == ["a writes a/chess:1", "a purges 1 message from chess, and keeps 0"]
}

test "a purge keeps an area's messages for a neighbor whose join is still to come, or to be heard of" {
  orders =
    "at {each("1m", "2h")} join b chess\nat 3h call a b\nat 1h every 3h until 4h purge a chess"
  expect events_with("chess", chess_at_a + orders).filter(event => event != "b joins chess") == [
    "a writes a/chess:1",
    "a purges 0 messages from chess, and keeps 1",
    "b posts a/chess:1 (a > b)",
    "a purges 1 message from chess, and keeps 0",
  ]
}

test "a purge keeps nothing for a join of another area, or by a host that isn't a neighbor" {
  orders = "at 1h purge a chess\nat 2h join {each("b modems", "c chess", "a chess")}"
  expect events_with("purges", chess_at_a + orders)
    == ["a purges 1 message from chess, and keeps 0"]
}
