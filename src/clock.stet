// Simulated time, counted from the start of a run. It has nothing to do with the real clock.
import time

pub type Seconds = Int where it >= 0
pub type Period = Int where it >= 1

// Reads a whole number of seconds, written as in 90s, 2h or 1d12h.
pub fn parse(word: Str) -> Seconds? {
  duration = try time.parse_duration(word)
  if duration.round_down(1s) != duration { return none }
  Seconds.of(duration.seconds())
}

pub fn format(moment: Seconds) -> Text {
  hours = moment / 3600
  minutes = moment / 60 % 60
  seconds = moment % 60
  "{hours / 24}d {(hours % 24).zero_pad(2)}:{minutes.zero_pad(2)}:{seconds.zero_pad(2)}"
}

expect parse("1d12h") == 129_600 and parse("0s") == 0
expect parse(each("1500ms", "-1s", "12", "soon", "999999y")) is none
expect format(0) == "0d 00:00:00" and format(93_784) == "1d 02:03:04"
