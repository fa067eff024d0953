// What the operator sees at the end of a run.
import printf
import unicode
import ./clock
import ./faults { Effect, Miss }
import ./ledger { Entry, Ledger, Traffic }
import ./message { HostId, MessageId }
import ./scenario { Scenario }
import ./store { Store }
import ./trace { id_text, path_text }

// When a message reached each host that it's for, and by what path.
pub fn arrivals(scenario: Scenario, id: MessageId, entry: Entry) -> Text {
  var rows = List<List<Text>>()
  audience = if id.area is some(area) { copy scenario.area(area).hosts } else { scenario.hosts() }
  for host in audience {
    name = "  {scenario.name(host)}"
    rows.push(match entry.arrivals.get(host) {
      some(arrival) => [name, clock.format(arrival.at), path_text(scenario, arrival.path)]
      none => [name, "not arrived"]
    })
  }

  text = printf.replace_control_chars(entry.text)
  "{id_text(scenario, id)}  {text}\n{unicode.format_table(rows, [:left, :right])}"
}

pub fn unwritten(scenario: Scenario, host: HostId, text: Str) -> Text {
  "Never written, because {scenario.name(host)} was down: {printf.replace_control_chars(text)}\n"
}

// What each host did, and how much it's still keeping.
pub fn hosts(scenario: Scenario, ledger: Ledger, stores: [Store]) -> Text {
  headings: List<Text> = [
    "posted", "out of order", "refused", "after pruning", "crashes", "records", "marks", "queued",
  ]
  var rows: List<List<Text>> = [["host"] + headings]
  for index, store in stores {
    tally = ledger.tallies[index]
    counts = [
      tally.posted,
      tally.out_of_order,
      tally.refused,
      tally.refused_after_pruning,
      tally.crashes,
      store.seen.record_count(),
      store.seen.mark_count(),
      store.queued_count(),
    ]
    rows.push([copy scenario.name(store.owner)] + counts.map(count => "{count}"))
  }

  unicode.format_table(rows, [unicode.Align.left] + headings.map(_ => unicode.Align.right))
}

pub fn traffic(counts: Traffic) -> Text {
  "Calls: {counts.connected} connected, {counts.dropped} dropped, {counts.busy} busy, {counts.unanswered} unanswered.\n"
    + "Packets: {counts.lost} lost, {counts.delayed} delayed, {counts.repeated} repeated.\n"
}

// A line for each area, and another if it's split.
pub fn areas(scenario: Scenario, ledger: Ledger) -> Text {
  var text = ""
  for index, progress in ledger.area_progress() {
    area = scenario.areas[index]
    delivered = progress.delivered_count.with_commas()
    total = progress.message_count.with_noun("message", "messages")
    audience = area.hosts.size.with_noun("host", "hosts")
    text.add("Area {area.name}: {delivered} of {total} reached its {audience}.\n")

    groups = scenario.groups(area).map(group => group.map(host => scenario.name(host)).join(" "))
    if groups.size > 1 {
      text.add("Area {area.name} is split: {groups.join(" | ")}\n")
    }
  }

  text
}

table keyword(effect: Effect) -> Str {
  :lose      => "lose"
  :delay(_)  => "delay"
  :repeat(_) => "repeat"
}

pub fn missed(scenario: Scenario, miss: Miss) -> Text {
  line_number = Int(miss.trap.id)
  target = "{id_text(scenario, miss.target.message)} to {scenario.name(miss.target.to)}"
  order = "{keyword(miss.trap.effect)} {target}"
  match miss.shortfall {
    :caught_nothing => "Line {line_number} caught no packet: {order}\n"
    :never_arrived => "Line {line_number}'s late packet never arrived: {order}\n"
  }
}

// One line on how the run went, and another for each time that a rule was broken.
pub fn outcome(scenario: Scenario, ledger: Ledger) -> Text {
  total = ledger.message_count().with_noun("message", "messages")
  audit = if ledger.violations.is_empty() { "No rule was broken." } else { "A RULE WAS BROKEN:" }
  var text = "Seed {scenario.seed}: {ledger.delivered_count().with_commas()} of {total} reached every host. {audit}\n"
  for violation in ledger.violations {
    culprit = "{scenario.name(violation.host)} {violation.breach.description}"
    text.add("  {clock.format(violation.at)}  {id_text(scenario, violation.id)}: {culprit}\n")
  }

  text
}
