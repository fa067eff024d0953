// Keeps account of what arrived where, and audits the hosts. It goes by their events alone and
// never prunes, so it would notice if their records misled them.
import ./clock { Seconds }
import ./event { Event }
import ./message { AreaId, Draft, HostId, Message, MessageId, Series }
import ./scenario { Scenario }

pub data Arrival { at: Seconds, path: List<HostId> }

// A message's origin counts as its first arrival.
pub data Entry { text: Text, arrivals: Map<HostId, Arrival> = Map() }

pub table Breach | description: Str {
  posted_twice   | "posted it twice"
  reused_id      | "used its ID again"
  refused_new    | "refused it without ever having posted it"
  invented       | "posted it with a text that nobody wrote"
  not_carried    | "posted it without carrying its area"
}

pub data Violation { at: Seconds, host: HostId, id: MessageId, breach: Breach }

pub data Tally {
  posted: Int = 0,
  // Posts that came after a later message of the same series.
  out_of_order: Int = 0,
  refused: Int = 0,
  refused_after_pruning: Int = 0,
  crashes: Int = 0,
}

// How often each thing happened on the lines.
pub data Traffic {
  connected: Int = 0,
  dropped: Int = 0,
  busy: Int = 0,
  unanswered: Int = 0,
  lost: Int = 0,
  delayed: Int = 0,
  repeated: Int = 0,
}

pub type Ledger {
  // In the order that they were written.
  pub readonly entries: Map<MessageId, Entry> = Map(),
  // Messages that never got an ID, because their host was down until the end.
  pub readonly unwritten: List<(HostId, Draft)> = [],
  // One for each host.
  pub readonly tallies: List<Tally>,
  pub readonly traffic: Traffic = Traffic {},
  pub readonly violations: List<Violation> = [],
  // The highest number that each host has posted of each series.
  highest: Map<(HostId, Series), Int> = Map(),
  // How many hosts each area's messages have to reach.
  area_sizes: List<Int>,
  // The areas that each host carries so far.
  carried: Set<(HostId, AreaId)>,
}

pub fn Ledger.new(scenario: Scenario) -> Ledger {
  var carried = Set<(HostId, AreaId)>()
  for index, site in scenario.sites {
    for area in site.areas { carried.add((HostId(index), area)) }
  }

  Ledger {
    tallies: List.filled(scenario.sites.size, Tally {}),
    area_sizes: scenario.areas.map(area => area.hosts.size),
    carried,
  }
}

fn Ledger.has_posted(self, host: HostId, id: MessageId) -> Bool {
  @entries.get(id) is some(entry) and entry.arrivals.has(host)
}

fn Ledger.add_post(edit self, at: Seconds, host: HostId, message: Message) {
  id = message.id
  if @has_posted(host, id) {
    @violations.push(Violation { at, host, id, breach: :posted_twice })
  } else if id.area is some(area) and not @carried.has((host, area)) {
    @violations.push(Violation { at, host, id, breach: :not_carried })
  } else if edit @entries.get(id) is some(entry) and entry.text == message.text.value {
    entry.arrivals[host] = Arrival { at, path: message.path.value }
  } else {
    @violations.push(Violation { at, host, id, breach: :invented })
  }

  edit tally = @tallies[Int(host)]
  edit highest = @highest.get_or_insert((host, id.series()), 0)
  tally.posted += 1
  if id.number < highest { tally.out_of_order += 1 } else { highest = id.number }
}

pub fn Ledger.add(edit self, at: Seconds, event: Event) {
  match event {
    :written(host, message) if @entries.has(message.id) => {
      @violations.push(Violation { at, host, id: message.id, breach: :reused_id })
    }
    :written(host, message) => {
      @entries[message.id] = Entry { text: message.text.value }
      @add_post(at, host, message)
    }
    :posted(host, message) => @add_post(at, host, message)
    :refused(host, id, was_pruned) => {
      if not @has_posted(host, id) {
        @violations.push(Violation { at, host, id, breach: :refused_new })
      }

      @tallies[Int(host)].refused += 1
      if was_pruned { @tallies[Int(host)].refused_after_pruning += 1 }
    }
    :joined(host, area) => @carried.add((host, area))
    :connected(_) => @traffic.connected += 1
    :dropped(_) => @traffic.dropped += 1
    :busy(_) => @traffic.busy += 1
    :lost(_) => @traffic.lost += 1
    :delayed(_, _) => @traffic.delayed += 1
    :repeated(_, _) => @traffic.repeated += 1
    :unanswered(_) => @traffic.unanswered += 1
    :crashed(host, _) => @tallies[Int(host)].crashes += 1
    :never_written(host, draft) => @unwritten.push((host, draft))
    :pruned(_, _) | :purged(_, _, _, _) | :hung_up(_) | :restarted(_) => {}
  }
}

pub fn Ledger.message_count(self) -> Int { @entries.size + @unwritten.size }

fn Ledger.is_delivered(self, id: MessageId, entry: Entry) -> Bool {
  entry.arrivals.size == if id.area is some(area) { @area_sizes[Int(area)] } else { @tallies.size }
}

// How many messages have reached every host that they're for.
pub fn Ledger.delivered_count(self) -> Int {
  @entries.count((id, entry) => @is_delivered(id, entry))
}

pub data Progress { delivered_count: Int = 0, message_count: Int = 0 }

// One for each area.
pub fn Ledger.area_progress(self) -> List<Progress> {
  var areas = List.filled(@area_sizes.size, Progress {})
  for id, entry in @entries {
    area = id.area else continue
    areas[Int(area)].message_count += 1
    if @is_delivered(id, entry) { areas[Int(area)].delivered_count += 1 }
  }

  for (_, draft) in @unwritten {
    if draft.area is some(area) { areas[Int(area)].message_count += 1 }
  }

  areas
}

pub type Verdict = delivered | undelivered | rule_broken

pub fn Ledger.verdict(self) -> Verdict {
  if not @violations.is_empty() { return :rule_broken }
  if @delivered_count() == @message_count() { :delivered } else { :undelivered }
}
