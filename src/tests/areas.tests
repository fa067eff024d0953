// Who is sent an area's messages, and what the report says of each area.
import ./runs { events_with }
import ./scenes { chain }

test "an area's message goes only to hosts that carry it, and no other host relays it" {
  orders = "at 0s write a/chess e4\nat 1h every 1h call a b\nat 90m every 1h call b c"
  expect events_with("chess", chain + "area chess a b\n" + orders)
    == ["a writes a/chess:1", "b posts a/chess:1 (a > b)"]
  expect events_with("chess", chain + "area chess a c\n" + orders) == ["a writes a/chess:1"]
}
