// When a scenario's orders run, and what its seed decides.
import server/scenarios
import /src/main { expect_refusal }
import ./runs { events_with, trace_of }
import ./scenes { chain, hourly }

test "an order repeats up to and including its last time, or the end" {
  expect events_with("writes", chain + "at 1h every 1h until 3h write a Hi").size == 3
  expect events_with("writes", chain + "at 0s every 12h write a Hi").size == 3
  expect events_with("writes", chain + "at 0s every 12h until 9d write a Hi").size == 3
}

test "orders that are due at once go in the order of the file" {
  expect events_with("writes", chain + "at 0s every 1d write a Hi\nat 1d write b Hi")
    == ["a writes a:1", "a writes a:2", "b writes b:1"]
}

test "the seed alone decides a run" (seed: i32) {
  text = hourly + "at 0s randomly lose 30%\nat 0s randomly delay 30% up to 1h\n"
  expect trace_of(text + "seed {seed}") == trace_of(text + "seed {seed}")
  expect trace_of(text + "seed {seed}") != trace_of(text + "seed {Int(seed) + 1}")
}

test "an order may start in the last second, but one that starts later exits with 2"
    with scenarios {
  input = """
    hosts attic barn
    link attic barn
    at 1d call attic barn
    at 1d1s call barn attic
    end 1d
    """

  expect_refusal(input, "relay: line 4: the run ends before this\n")
}
