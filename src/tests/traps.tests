// The `lose`, `delay` and `repeat` orders, and what the report says of them.
import ./runs { events_with, trace_of }
import ./scenes { chain, hourly, one_call }

test "a trap catches one packet, and the next call makes up for it" {
  expect events_with("a:1", hourly + "at 0s lose a:1 to c")
    == ["a writes a:1", "b posts a:1 (a > b)", "a:1 from b to c is lost", "c posts a:1 (a > b > c)"]
}

test "a trap tells an area's message from a plain one with the same number" {
  orders = "area chess a b\nat 0s write a/chess e4\n"
  id = each("a:1", "a/chess:1")
  expect events_with("lost", hourly + orders + "at 0s lose {id} to b")
    == ["{id} from a to b is lost"]
}

test "a trap that's waiting when calm comes still catches its packet" {
  expect events_with("lost", hourly + "at 0s lose a:1 to b\nat 1m calm")
    == ["a:1 from a to b is lost"]
}

test "`until` ends a trap's repeats, and those that are waiting still catch a packet each" {
  orders = "at 0s write a Hi\nat 0s every 1m until 2m lose a:1 to b\nat 1h every 1h call a b"
  lost = "a:1 from a to b is lost"
  expect events_with("a:1", chain + orders)
    == ["a writes a:1", lost, lost, lost, "b posts a:1 (a > b)"]
}

test "a late packet arrives even if its link is cut, or calm has come" {
  meanwhile = each("cut a b for 1d", "calm")
  expect trace_of(one_call + "at 0s delay a:1 to b by 1h\nat 1m {meanwhile}").last()
    == "0d 01:00:03  b posts a:1 (a > b)"
  expect trace_of(one_call + "at 0s repeat a:1 to b after 1h\nat 1m {meanwhile}").last()
    == "0d 01:00:03  b refuses a copy of a:1 (it has a record)"
}
