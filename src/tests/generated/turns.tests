// Tests that the two ends of a call take turns, on generated backlogs and faults. Every packet is
// repeated unless something else befalls it, so the events show each one that's sent. What each end
// has waiting is worked out here, from what it has heard.
import /src/clock { Seconds }
import /src/event { Call, Envelope, Event }
import /src/host { Packet }
import /src/message { HostId }
import ../runs { Run }

type CallMinute = Int where 0 <= it < 10
type Count = Int where 1 <= it <= 12
type Length = Int where 1 <= it <= 600
type CallTime = Int where 1 <= it < 60
type Percent = Int where 0 <= it <= 50

table Lateness  | text: Str {
  next_second   | "1s"
  within_a_call | "8s"
  a_few_calls   | "3m"
  past_the_end  | "1000d"
}

type LineTrouble =
  | write(at_a: Bool, Count, Length)
  | lose(Percent)
  | delay(Percent, Lateness)
  | repeat(Lateness)
  | drop(Percent)
  | crash(Percent)

data BadLine { seed: Int, cut_after: CallTime, troubles: List<(CallMinute, LineTrouble)> }

fn LineTrouble.orders(self) -> List<Text> {
  match self {
    :write(at_a, count, length) => {
      List.filled(count, "write {if at_a { "a" } else { "b" }} {"x".repeat(length)}")
    }
    :lose(percent) => ["randomly lose {percent}%"]
    :delay(percent, lateness) => ["randomly delay {percent}% up to {lateness.text}"]
    :repeat(lateness) => ["randomly repeat 100% up to {lateness.text}"]
    :drop(percent) => ["randomly drop {percent / 5}%"]
    :crash(percent) => ["randomly crash {percent / 5}% up to 20s"]
  }
}

// The hosts phone each other by turns. Each call is cut before the next, so no modem is ever busy.
fn BadLine.text(self) -> Text {
  var text = "seed {@seed}\nhosts a b\nlink a b\nend 12m\n"
  text.add("at 0s randomly repeat 100% up to {Lateness.past_the_end.text}\n")
  for (minute, trouble) in @troubles {
    for order in trouble.orders() { text.add("at {minute}m {order}\n") }
  }

  text.add("at 0s every 2m call a b\nat 1m every 2m call b a\n")
  text + "at {@cut_after}s every 1m cut a b for 1s\n"
}

// A backlog is any number of messages, oldest first, and then `done`.
type Speech = hello | backlog | receipt

type End {
  waiting: Deque<Speech> = Deque.of([Speech.hello]),
  has_heard_hello: Bool = false,
  last_number: Int = 0,
}

fn End.hear(edit self, packet: Packet) {
  if packet is :done { @waiting.push_back(:receipt) }
  if packet is :hello(_, _) and not replace(edit @has_heard_hello, true) {
    @waiting.push_back(:backlog)
  }
}

fn End.say(edit self, packet: Packet) {
  match packet {
    :hello(_, _) => expect @waiting.pop_front() == :hello
    :message(message) => {
      expect @waiting.first() == :backlog and message.id.number > @last_number
      @last_number = message.id.number
    }
    :done => expect @waiting.pop_front() == :backlog
    :receipt(_) => expect @waiting.pop_front() == :receipt
  }
}

// Follows one call. `sender` has had the line since `since`, and is none if the call should end.
type Referee { sender: HostId?, since: Seconds, ends: List<End> = [End {}, End {}] }

fn Referee.hear(edit self, envelope: Envelope) { @ends[Int(envelope.to)].hear(envelope.packet) }

fn Referee.check_packet(edit self, now: Seconds, envelope: Envelope, is_on_time: Bool) {
  size = if envelope.packet is :message(message) { message.text.size } else { 0 }
  expect envelope.from == @sender
  expect now == @since + 1 + size / 240

  @ends[Int(envelope.from)].say(envelope.packet)
  if is_on_time { @hear(envelope) }
  @sender = copy [envelope.to, envelope.from].first_where(end => @ends[Int(end)].waiting.size > 0)
  @since = now
}

fn packet_in(event: Event) -> Envelope? {
  if event is :lost(sent) | :delayed(sent, _) | :repeated(sent, _) { sent } else { none }
}

fn check_turns(bad_line: BadLine) {
  run = Run.of(bad_line.text())
  var seconds = List.filled(run.scenario.end + 1, List<Event>())
  var late = List.filled(run.scenario.end + 1, List<Envelope>())
  for (at, event) in run.events {
    seconds[at].push(event)
    if event is :delayed(envelope, wait) | :repeated(envelope, wait) and at + wait < late.size {
      late[at + wait].push(envelope)
    }
  }

  var open: Referee? = none
  for now, events in seconds {
    for event in events {
      if event is :connected(call) { open = Referee { sender: call.caller, since: now } }
    }

    edit referee = open else continue
    for envelope in late[now] { referee.hear(envelope) }

    // What's lost after a drop is a late packet whose host has crashed.
    dropped_at = events.find_where(event => event is :dropped(_))
    during = events[..dropped_at else events.size]
    if during.filter_map(packet_in).first() is some(envelope) {
      is_on_time = not during.any(event => event is :lost(_) | :delayed(_, _))
      referee.check_packet(now, envelope, is_on_time)
    }

    has_ended = events.any(event => event is :hung_up(_))
    if dropped_at is none { expect has_ended == (referee.sender is none) }
    if has_ended or dropped_at is not none { open = none }
  }
}

test "the ends of a call take turns, whatever their backlogs and faults" (bad_line: BadLine) {
  set_time_limit(120s)
  check_turns(bad_line)
}

test "the ends take turns when both have a backlog and packets turn up in mid-call" {
  lateness = each(Lateness.next_second, :within_a_call, :a_few_calls)
  check_turns(BadLine {
    seed: each(0..5),
    cut_after: each(12, 59),
    troubles: [
      (0, :write(true, 12, 500)),
      (0, :write(false, 12, 1)),
      (0, :lose(10)),
      (0, :delay(30, lateness)),
      (0, :repeat(lateness)),
      (4, :write(false, 12, 300)),
      (4, :crash(10)),
    ],
  })
}

test "no backlog at the other end holds up a message" (backlog: u8, is_caller: Bool) {
  call = if is_caller { "a b" } else { "b a" }
  run = Run.of(
    "hosts a b\nlink a b\nat 0s write a Hi\nat 0s every 1s until {backlog}s write b News\n"
      + "at 5m call {call}\nat 5m5s cut a b for 1m\nend 1h"
  )

  expect run.events.any(((_, event)) => event is :posted(_, message) and message.text.value == "Hi")
}
