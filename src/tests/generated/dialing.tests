// Tests when hosts dial, on generated schedules that keep the modems busy. The expectations come
// from NOTES.md, and are worked out from the scenario and the events alone.
import /src/clock { Seconds }
import /src/event { Call, Event }
import /src/message { HostId }
import /src/scenario { Scenario }
import ../runs { Run }

type HostNumber = Int where 0 <= it < 4
type Step = Int where 1 <= it < 4
type Start = Int where 0 <= it < 600
type Interval = Int where 1 <= it <= 60

// The callee is `step` hosts along from the caller.
data Schedule { caller: HostNumber, step: Step, start: Start, period: Interval }
data Outage { host: HostNumber, start: Start, length: Interval }
data Exchange { seed: Int, schedules: List<Schedule>, outages: List<Outage>, is_flaky: Bool }

fn Exchange.text(self) -> Text {
  var text = "seed {@seed}\nhosts h0 h1 h2 h3\nend 30m\nat 0s every 1m write h0 Hi\n"
  for a in 0..4 {
    for b in 0..a { text.add("link h{a} h{b}\n") }
  }

  for Schedule { caller, step, start, period } in @schedules {
    text.add("at {start}s every {period}s call h{caller} h{(caller + step) % 4}\n")
  }

  for Outage { host, start, length } in @outages {
    text.add("at {start}s every 5m crash h{host} for {length}s\n")
  }

  if @is_flaky {
    text.add("at 0s randomly crash 2% up to 20s\nat 0s randomly drop 2%\n")
  }

  text
}

fn calls_ordered(scenario: Scenario, now: Seconds) -> Set<Call> {
  var calls = Set<Call>()
  for order in scenario.orders {
    if order.action is :call(caller, callee) and order.period is some(period) {
      if now >= order.start and (now - order.start) % period == 0 {
        calls.add(Call { caller, callee })
      }
    }
  }

  calls
}

type Switchboard {
  down: Set<HostId> = Set(),
  on_line: Set<HostId> = Set(),
  // When each call that's to be redialed found a modem busy. A host never saves this.
  busy_at: Map<Call, Seconds> = Map(),
}

fn Switchboard.check_second(edit self, now: Seconds, ordered: Set<Call>, events: [Event]) {
  var dialed = Set<Call>(), turned_away = List<Call>()
  for event in events {
    if event is :busy(call) and @busy_at.has(call) { turned_away.push(call) }

    // A host dials only when it's ordered to, or to redial a call that it made since it started.
    if event is :connected(call) | :busy(call) | :unanswered(call) {
      match @busy_at.swap_remove(call) {
        some(earlier) => expect 30 <= now - earlier <= 300
        none => expect ordered.has(call)
      }

      dialed.add(call)
    }

    match event {
      :busy(call) => @busy_at[call] = now
      :connected(call) => expect @on_line.add(call.caller) and @on_line.add(call.callee)
      :hung_up(call) | :dropped(call) => {
        expect @on_line.swap_remove(call.caller) and @on_line.swap_remove(call.callee)
      }
      :crashed(host, _) => {
        @down.add(host)
        @busy_at.retain((call, _) => call.caller != host)
      }
      :restarted(host) => @down.swap_remove(host)
      else => {}
    }
  }

  // And it always does then, if it's up.
  for call in ordered {
    expect dialed.has(call) or @busy_at.has(call) or @down.has(call.caller)
  }

  for _, earlier in @busy_at { expect now - earlier < 300 }

  // Nobody is shut out: a redial is never turned away from modems that are then left idle.
  for call in turned_away {
    expect @on_line.has(call.caller) or @on_line.has(call.callee)
  }
}

fn check_dialing(exchange: Exchange) {
  run = Run.of(exchange.text())
  var seconds = List.filled(run.scenario.end + 1, List<Event>()), switchboard = Switchboard {}
  for (at, event) in run.events { seconds[at].push(event) }
  for now, events in seconds {
    switchboard.check_second(now, calls_ordered(run.scenario, now), events)
  }
}

test "hosts dial just when they should, whatever their schedules and crashes" (exchange: Exchange) {
  set_time_limit(120s)
  check_dialing(exchange)
}
