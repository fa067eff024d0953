// Keeps account of what arrived where, and audits the hosts. It goes by their events alone and
// never prunes, so it would notice if their records misled them.
import ./clock { Seconds }
import ./event { Event }
import ./message { Draft, HostId, Message, MessageId, Series }

pub data Arrival { at: Seconds, path: List<HostId> }

// A message's origin counts as its first arrival.
pub data Entry { text: Text, arrivals: Map<HostId, Arrival> = Map() }

pub table Breach | description: Str {
  posted_twice   | "posted it twice"
  reused_id      | "used its ID again"
  refused_new    | "refused it without ever having posted it"
  invented       | "posted it with a text that nobody wrote"
}

pub data Violation { at: Seconds, host: HostId, id: MessageId, breach: Breach }

pub data Tally {
  posted: Int = 0,
  // Posts that came after a later message of the same series.
  out_of_order: Int = 0,
  refused: Int = 0,
  refused_after_pruning: Int = 0,
  crashes: Int = 0,
}

// How often each thing happened on the lines.
pub data Traffic {
  connected: Int = 0,
  dropped: Int = 0,
  busy: Int = 0,
  unanswered: Int = 0,
  lost: Int = 0,
  delayed: Int = 0,
  repeated: Int = 0,
}

pub type Ledger {
  // In the order that they were written.
  pub readonly entries: Map<MessageId, Entry> = Map(),
  // Messages that never got an ID, because their host was down until the end.
  pub readonly unwritten: List<(HostId, Draft)> = [],
  // One for each host.
  pub readonly tallies: List<Tally>,
  pub readonly traffic: Traffic = Traffic {},
  pub readonly violations: List<Violation> = [],
  // The highest number that each host has posted of each series.
  highest: Map<(HostId, Series), Int> = Map(),
}

pub fn Ledger.new(host_count: Size) -> Ledger {
  Ledger { tallies: List.filled(host_count, Tally {}) }
}

fn Ledger.has_posted(self, host: HostId, id: MessageId) -> Bool {
  @entries.get(id) is some(entry) and entry.arrivals.has(host)
}

fn Ledger.add_post(edit self, at: Seconds, host: HostId, message: Message) {
  id = message.id
  if @has_posted(host, id) {
    @violations.push(Violation { at, host, id, breach: :posted_twice })
  } else if edit @entries.get(id) is some(entry) and entry.text == message.text {
    entry.arrivals[host] = Arrival { at, path: message.path }
  } else {
    @violations.push(Violation { at, host, id, breach: :invented })
  }

  edit tally = @tallies[Int(host)]
  edit highest = @highest.get_or_insert((host, id.series()), 0)
  tally.posted += 1
  if id.number < highest { tally.out_of_order += 1 } else { highest = id.number }
}

pub fn Ledger.add(edit self, at: Seconds, event: Event) {
  match event {
    :written(host, message) if @entries.has(message.id) => {
      @violations.push(Violation { at, host, id: message.id, breach: :reused_id })
    }
    :written(host, message) => {
      @entries[message.id] = Entry { text: message.text }
      @add_post(at, host, message)
    }
    :posted(host, message) => @add_post(at, host, message)
    :refused(host, id, was_pruned) => {
      if not @has_posted(host, id) {
        @violations.push(Violation { at, host, id, breach: :refused_new })
      }

      @tallies[Int(host)].refused += 1
      if was_pruned { @tallies[Int(host)].refused_after_pruning += 1 }
    }
    :connected(_) => @traffic.connected += 1
    :dropped(_) => @traffic.dropped += 1
    :busy(_) => @traffic.busy += 1
    :lost(_) => @traffic.lost += 1
    :delayed(_, _) => @traffic.delayed += 1
    :repeated(_, _) => @traffic.repeated += 1
    :unanswered(_) => @traffic.unanswered += 1
    :crashed(host, _) => @tallies[Int(host)].crashes += 1
    :never_written(host, draft) => @unwritten.push((host, draft))
    :pruned(_, _) | :hung_up(_) | :restarted(_) => {}
  }
}

pub fn Ledger.message_count(self) -> Int { @entries.size + @unwritten.size }

// How many messages have reached every host.
pub fn Ledger.delivered_count(self) -> Int {
  @entries.count((_, entry) => entry.arrivals.size == @tallies.size)
}

pub type Verdict = delivered | undelivered | rule_broken

pub fn Ledger.verdict(self) -> Verdict {
  if not @violations.is_empty() { return :rule_broken }
  if @delivered_count() == @message_count() { :delivered } else { :undelivered }
}
