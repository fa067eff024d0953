// The beginnings of scenarios, to which a test adds its own orders.

pub const chain = "hosts a b c\nlink a b\nlink b c\nend 1d\n"

pub const hourly = chain + "at 0s write a Hi\nat 1h every 1h call a b\nat 90m every 1h call b c\n"

// In this call, each packet takes a second: a's hello at 1s, b's hello at 2s, a:1 at 3s, b's done
// at 4s, a's done at 5s, b's receipt at 6s and a's receipt at 7s.
pub const one_call = chain + "at 0s write a Hi\nat 0s call a b\n"

pub const chess_at_a = chain + "area chess a\narea modems a\nat 0s write a/chess e4\n"

// Turns a fault on for just the packet that's sent at this second.
pub fn only_at(second: Int, fault: Str, longest: Str) -> Text {
  "at {second}s randomly {fault} 100% up to {longest}\nat {second + 1}s calm\n"
}
