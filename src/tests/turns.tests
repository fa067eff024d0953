// How long a packet takes, and how the two ends of a call share it.
import ./runs { trace_of }
import ./scenes { chain }

test "a long message takes longer to send" {
  expect trace_of(chain + "at 0s write a {"x".repeat(2400)}\nat 0s call b a")
    .has("0d 00:00:14  b posts a:1 (a > b)")
}

test "a packet takes another second for each whole 240 bytes" {
  (size, second) = each((239, 4), (240, 5), (479, 5), (480, 6))
  expect trace_of(chain + "at 0s write a {"x".repeat(size)}\nat 0s call b a")
    .has("0d 00:00:0{second}  b posts a:1 (a > b)")
}

test "a short message doesn't overtake a long one that keeps failing" {
  writes = "at 0s write a {"x".repeat(3000)}\nat 1s write a Hi\n"
  cuts = "at 1h every 1h call a b\nat 1h12s every 1h until 20h12s cut a b for 1s"
  expect trace_of(chain + writes + cuts).filter(line => line.contains("posts"))
    == ["0d 21:00:15  b posts a:1 (a > b)", "0d 21:00:17  b posts a:2 (a > b)"]
}
