// Tests which `lose`, `delay` and `repeat` lines the report lists, on generated traps, crashes and
// faults. What each line caught is worked out here, from the run's events.
import /src/event { Envelope }
import /src/main { printed_lines }
import /src/trace
import ../runs { Run }

table Snag | ending: Str {
  lose     | ""
  delay    | " by 90s"
  repeat   | " after 90s"
}

// With so few targets, several lines often share one. Nobody ever writes a:3.
table Target | text: Str {
  first      | "a:1 to b"
  second     | "a:2 to b"
  elsewhere  | "a:1 to c"
  relayed    | "b:1 to c"
  unwritten  | "a:3 to b"
}

type TrapMinute = Int where 0 <= it <= 8

// Calls start on the minute, so a trap's late packet is due at about this second of a later one.
type LateSecond = Int where 32 <= it <= 37

data TrapLine { snag: Snag, target: Target, start: TrapMinute, repeats: Bool }
data Downtime { is_at_b: Bool, start: TrapMinute, length: LateSecond }

data Trapping {
  seed: Int,
  is_stormy: Bool,
  // Whether hosts crash at every packet, in the seconds when the traps' late packets are due.
  is_fragile: Bool,
  downtimes: List<Downtime>,
  overtime: LateSecond?,
  blank_lines: u8,
  lines: List<TrapLine>,
}

// All of the scenario that comes before its traps.
fn Trapping.preamble(self) -> Text {
  var text = """
    # A comment counts as a line.
    seed {@seed}
    hosts a b c
    link a b
    link a c
    end 8m{@overtime else 0}s
    at 0s every 3m until 3m write a Hi
    at 0s write b Hi
    at 1m every 2m call a b
    at 2m every 2m call c a

    """

  if @is_stormy {
    for fault in ["lose 20%", "drop 5%", "delay 20% up to 2m", "crash 5% up to 1m"] {
      text.add("at 0s randomly {fault}\n")
    }
  }

  if @is_fragile {
    text.add("at 30s every 1m randomly crash 100% up to 2s\n")
    text.add("at 50s every 1m randomly crash 0% up to 2s\n")
  }

  for Downtime { is_at_b, start, length } in @downtimes {
    text.add("at {start}m crash {if is_at_b { "b" } else { "c" }} for {length}s\n")
  }

  text + "\n".repeat(5 * Int(@blank_lines))
}

fn TrapLine.text(self) -> Text {
  "at {@start}m {if @repeats { "every 1m " } else { "" }}{@snag.name} {@target.text}{@snag.ending}\n"
}

// One that's late at random has no catcher.
data LatePacket { due: Int, envelope: Envelope, catcher: Int? }

// The positions of the lines that caught a packet, and of those that had a late packet arrive.
data Catchers { caught: Set<Int>, arrived: Set<Int> }

// What befalls a message as it's sent is the work of the oldest trap that's waiting for it, if
// there is one.
fn catchers(lines: [TrapLine], run: Run) -> Catchers {
  scenario = run.scenario
  var waiting = List<(Int, Int)>(), caught = Set<Int>(), down = Set<Int>()
  var late = List<LatePacket>()
  for minute in 0..=8 {
    for index, line in lines {
      if minute == line.start or (line.repeats and minute > line.start) {
        waiting.push((60 * minute, index))
      }
    }
  }

  for (now, event) in run.events {
    if event is :crashed(host, _) { down.add(Int(host)) }
    if event is :restarted(host) { down.swap_remove(Int(host)) }
    (snag, envelope): (Snag, Envelope) = match event {
      :lost(sent) if down.has(Int(sent.to)) => {
        // A host can't restart between two packets of one second, so of twins it loses the last.
        position = late.find_last_where(packet => packet.due == now and packet.envelope == sent)
        late.remove(position else panic("only a late packet reaches a host that's down"))
        continue
      }
      :lost(sent) => (:lose, sent)
      :delayed(sent, _) => (:delay, sent)
      :repeated(sent, _) => (:repeat, sent)
      else => continue
    }

    var catcher: Int? = none
    if envelope.packet is :message(message) {
      target = "{trace.id_text(scenario, message.id)} to {scenario.name(envelope.to)}"
      oldest = waiting.find_where(((at, index)) => at <= now and lines[index].target.text == target)
      catcher = oldest.map(position => waiting.remove(position).1)
    }

    if catcher is some(index) {
      expect lines[index].snag == snag
      caught.add(index)
    }

    if event is :delayed(_, wait) | :repeated(_, wait) {
      late.push(LatePacket { due: now + wait, envelope, catcher })
    }
  }

  late.retain(packet => packet.due <= scenario.end)
  Catchers { caught, arrived: Set.of(late.filter_map(packet => packet.catcher)) }
}

test "a fault is listed exactly when it caught no packet, or none of its late packets arrived" (
  trapping: Trapping,
) {
  set_time_limit(120s)
  preamble = trapping.preamble()
  run = Run.of(preamble + trapping.lines.map(line => line.text()).join(""))
  Catchers { caught, arrived } = catchers(trapping.lines, run)
  var expected = List<Text>()
  for index, line in trapping.lines {
    number = preamble.count("\n") + index + 1
    fault = "{line.snag.name} {line.target.text}"
    if not caught.has(index) {
      expected.push("Line {number} caught no packet: {fault}")
    } else if line.snag != :lose and not arrived.has(index) {
      expected.push("Line {number}'s late packet never arrived: {fault}")
    }
  }

  output = printed_lines(run.scenario, is_traced: each(false, true), is_brief: each(false, true))
  packets = output.find_where(line => line.starts_with("Packets:")) else panic("it has totals")
  expect output[packets + 1..output.size - 1] == expected
  expect not output[..packets].any(
    line => line.contains("caught") or line.contains("never arrived")
  )
}
