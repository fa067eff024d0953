// Puts the events of a run into words.
import ./clock { Seconds }
import ./event { Call, Envelope, Event }
import ./message { HostId, MessageId }
import ./scenario { Scenario }

pub fn id_text(scenario: Scenario, id: MessageId) -> Text {
  origin = scenario.name(id.origin)
  match id.area {
    some(area) => "{origin}/{scenario.area(area).name}:{id.number}"
    none => "{origin}:{id.number}"
  }
}

pub fn path_text(scenario: Scenario, path: [HostId]) -> Text {
  path.map(host => scenario.name(host)).join(" > ")
}

fn call_text(scenario: Scenario, call: Call) -> Text {
  "call from {scenario.name(call.caller)} to {scenario.name(call.callee)}"
}

fn packet_text(scenario: Scenario, envelope: Envelope) -> Text {
  contents: Text = match envelope.packet {
    :hello(_, _) => "hello"
    :message(message) => id_text(scenario, message.id)
    :done => "done"
    :receipt(_) => "receipt"
  }

  "{contents} from {scenario.name(envelope.from)} to {scenario.name(envelope.to)}"
}

fn describe(scenario: Scenario, at: Seconds, event: Event) -> Text {
  match event {
    :written(host, message) => "{scenario.name(host)} writes {id_text(scenario, message.id)}"
    :posted(host, message) => {
      path = path_text(scenario, message.path)
      "{scenario.name(host)} posts {id_text(scenario, message.id)} ({path})"
    }
    :refused(host, id, was_pruned) => {
      evidence = if was_pruned { "its record was pruned" } else { "it has a record" }
      "{scenario.name(host)} refuses a copy of {id_text(scenario, id)} ({evidence})"
    }
    :pruned(host, count) => "{scenario.name(host)} prunes {count.with_noun("record", "records")}"
    :purged(host, area, deleted_count, kept_count) => {
      deleted = "{deleted_count.with_noun("message", "messages")} from {scenario.area(area).name}"
      "{scenario.name(host)} purges {deleted}, and keeps {kept_count.with_commas()}"
    }
    :joined(host, area) => "{scenario.name(host)} joins {scenario.area(area).name}"
    :connected(call) => "{call_text(scenario, call)} connects"
    :busy(call) => "{call_text(scenario, call)} finds a modem busy"
    :hung_up(call) => "{call_text(scenario, call)} ends"
    :dropped(call) => "{call_text(scenario, call)} drops"
    :unanswered(call) => "{call_text(scenario, call)} gets no answer"
    :crashed(host, point) => "{scenario.name(host)} {point.description}"
    :restarted(host) => "{scenario.name(host)} restarts"
    :never_written(host, _) => "{scenario.name(host)} is still down, with a user waiting to write"
    :lost(envelope) => "{packet_text(scenario, envelope)} is lost"
    :delayed(envelope, wait) =>
      "{packet_text(scenario, envelope)} is delayed until {clock.format(at + wait)}"
    :repeated(envelope, wait) =>
      "{packet_text(scenario, envelope)} will be repeated at {clock.format(at + wait)}"
  }
}

pub fn line(scenario: Scenario, at: Seconds, event: Event) -> Text {
  "{clock.format(at)}  {describe(scenario, at, event)}"
}
