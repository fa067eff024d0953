// Runs a scenario for a test, and keeps all that happened.
import /src/clock { Seconds }
import /src/event { Event }
import /src/ledger { Ledger }
import /src/network
import /src/parser
import /src/scenario { Scenario }
import /src/store { Store }
import /src/trace

// `disks` are the hosts' at the end.
pub data Run { scenario: Scenario, events: List<(Seconds, Event)>, disks: List<Store> }

pub fn Run.new(scenario: Scenario) -> Run {
  var events = List<(Seconds, Event)>()
  ending = network.run(scenario, (at, event) => events.push((at, event)))
  Run { scenario, events, disks: take ending.stores }
}

pub fn Run.of(text: Str) -> Run { Run(parser.parse(text)) }

pub fn Run.ledger(self) -> Ledger {
  var ledger = Ledger(@scenario)
  for (at, event) in @events { ledger.add(at, event) }
  ledger
}

pub fn Run.trace(self) -> List<Text> {
  @events.map(((at, event)) => trace.line(@scenario, at, event))
}

// The lines of the trace that mention a word, without their times.
pub fn Run.lines_with(self, word: Str) -> List<Text> {
  @trace().filter(line => line.contains(word)).map(line => copy line[13..])
}
