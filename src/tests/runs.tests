// Runs a scenario for a test, and keeps all that happened.
import /src/clock { Seconds }
import /src/event { Event }
import /src/ledger { Ledger }
import /src/network
import /src/parser
import /src/scenario { Scenario }
import /src/store { Store }
import /src/trace

// `disks` are the hosts' at the end.
pub data Run { scenario: Scenario, events: List<(Seconds, Event)>, disks: List<Store> }

pub fn Run.new(scenario: Scenario) -> Run {
  var events = List<(Seconds, Event)>()
  ending = network.run(scenario, (at, event) => events.push((at, event)))
  Run { scenario, events, disks: take ending.stores }
}

pub fn Run.of(text: Str) -> Run { Run(parser.parse(text)) }

pub fn Run.ledger(self) -> Ledger {
  var ledger = Ledger(@scenario)
  for (at, event) in @events { ledger.add(at, event) }
  ledger
}

pub fn Run.trace(self) -> List<Text> {
  @events.map(((at, event)) => trace.line(@scenario, at, event))
}

pub fn trace_of(text: Str) -> List<Text> { Run.of(text).trace() }

// The events that mention a word, without their times.
pub fn events_with(word: Str, text: Str) -> List<Text> {
  trace_of(text).filter(line => line.contains(word)).map(line => copy line[13..])
}

pub fn disks_after(text: Str) -> List<Store> { Run.of(text).disks }
