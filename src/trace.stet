// Puts the events of a run into words.
import ./clock { Seconds }
import ./event { Call, Event }
import ./message { HostId, MessageId }
import ./scenario { Scenario }

pub fn id_text(scenario: Scenario, id: MessageId) -> Text {
  "{scenario.name(id.origin)}:{id.number}"
}

pub fn path_text(scenario: Scenario, path: [HostId]) -> Text {
  path.map(host => scenario.name(host)).join(" > ")
}

fn call_text(scenario: Scenario, call: Call) -> Text {
  "call from {scenario.name(call.caller)} to {scenario.name(call.callee)}"
}

fn describe(scenario: Scenario, event: Event) -> Text {
  match event {
    :written(host, message) => "{scenario.name(host)} writes {id_text(scenario, message.id)}"
    :posted(host, message) => {
      path = path_text(scenario, message.path)
      "{scenario.name(host)} posts {id_text(scenario, message.id)} ({path})"
    }
    :refused(host, id, was_pruned) => {
      evidence = if was_pruned { "its record was pruned" } else { "it has a record" }
      "{scenario.name(host)} refuses a copy of {id_text(scenario, id)} ({evidence})"
    }
    :pruned(host, count) => "{scenario.name(host)} prunes {count.with_noun("record", "records")}"
    :connected(call) => "{call_text(scenario, call)} connects"
    :busy(call) => "{call_text(scenario, call)} finds a modem busy"
    :hung_up(call) => "{call_text(scenario, call)} ends"
  }
}

pub fn line(scenario: Scenario, at: Seconds, event: Event) -> Text {
  "{clock.format(at)}  {describe(scenario, event)}"
}
