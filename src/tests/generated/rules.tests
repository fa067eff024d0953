// Tests the rules in NOTES.md on whole networks, with generated shapes, messages and faults. The
// expectations are worked out here from the scenario, without the ledger.
import /src/clock { Seconds }
import /src/event { Call, Envelope, Event }
import /src/ledger { Ledger }
import /src/message { HostId, MessageId }
import /src/parser
import ../runs { Run }

pub type Pick = Int where 0 <= it < 6

// Troubles and writes begin in the first four hours.
type TroubledMinute = Int where 0 <= it < 240
type SmallLimit = Int where 0 <= it <= 3

table Chance | percent: Int {
  never_once | 0
  sometimes  | 10
  often      | 40
  always     | 100
}

table TroubleLength | text: Str {
  within_a_call     | "10s"
  a_few_calls       | "1h"
  past_the_calm     | "8h"
}

type Trouble =
  | crash(Pick, TroubleLength)
  | prune(Pick)
  | cut(Pick, TroubleLength)
  | lose(Chance)
  | drop(Chance)
  | delay(Chance, TroubleLength)
  | repeat(Chance, TroubleLength)
  | crash_at_work(Chance, TroubleLength)

pub data World {
  seed: Int,
  record_limit: SmallLimit,
  // Each host after the first is linked to an earlier one, so the network is connected.
  parents: List<Pick>,
  extra_links: List<(Pick, Pick)>,
  authors: List<(TroubledMinute, Pick)>,
  troubles: List<(TroubledMinute, Trouble)>,
}

const messages_per_author = 4

pub fn World.host_count(self) -> Int { 2 + @parents.first_items(4).size }

pub fn World.host(self, pick: Pick) -> Text { "h{pick % @host_count()}" }

fn World.links(self) -> List<Text> {
  var links = Set.of([(0, 1)])
  for index, parent in @parents.first_items(4) { links.add((parent % (index + 2), index + 2)) }
  for (a, b) in @extra_links {
    if a < b < @host_count() { links.add((a, b)) }
  }

  links.map(((a, b)) => "h{a} h{b}")
}

fn World.action(self, trouble: Trouble) -> Text {
  match trouble {
    :crash(pick, span) => "crash {@host(pick)} for {span.text}"
    :prune(pick) => "prune {@host(pick)}"
    :cut(pick, span) => "cut {@links()[pick % @links().size]} for {span.text}"
    :lose(chance) => "randomly lose {chance.percent}%"
    :drop(chance) => "randomly drop {chance.percent}%"
    :delay(chance, span) => "randomly delay {chance.percent}% up to {span.text}"
    :repeat(chance, span) => "randomly repeat {chance.percent}% up to {span.text}"
    :crash_at_work(chance, span) => "randomly crash {chance.percent}% up to {span.text}"
  }
}

// The troubles stop at 5h, and the last of their effects by 13h. That leaves time for a message to
// cross every link in turn.
pub fn World.text(self) -> Text {
  var text = "seed {@seed}\nrecords {@record_limit}\nend 18h\nat 5h calm\n"
  for index in 0..@host_count() { text.add("hosts h{index}\nat 18h prune h{index}\n") }
  for link in @links() { text.add("link {link}\nat 0s every 20m call {link}\n") }
  for index, (minute, pick) in @authors {
    for part in 0..messages_per_author {
      text.add("at {minute + 7 * part}m write {@host(pick)} Part {part} by author {index}\n")
    }
  }

  for (minute, trouble) in @troubles { text.add("at {minute}m {@action(trouble)}\n") }
  text
}

// A call that's in progress, and what its two ends had posted when it began.
data OpenCall { call: Call, owed: Set<MessageId>, is_good: Bool = true }

// Follows a run's events, to check that the simulated network does what it says.
type Watcher {
  posted: List<Set<MessageId>>,
  down: Set<HostId> = Set(),
  calls: List<OpenCall> = [],
  // The late messages that haven't yet turned up, with when and where they're due.
  late: List<(Seconds, HostId, MessageId)> = [],
}

fn has_end(call: Call, host: HostId) -> Bool { call.caller == host or call.callee == host }

// src/delivery.stet proves that a good call gives both ends all that either had. This checks that
// the simulator's calls do so too, with late packets and everything else going on around them.
fn Watcher.follow_calls(edit self, event: Event) {
  match event {
    :connected(call) => {
      for end in [call.caller, call.callee] {
        expect not @down.has(end) and not @calls.any(open => has_end(open.call, end))
      }

      owed = @posted[Int(call.caller)].union(@posted[Int(call.callee)])
      @calls.push(OpenCall { call, owed })
    }
    :lost(envelope) | :delayed(envelope, _) => for edit open in @calls {
      if has_end(open.call, envelope.from) and has_end(open.call, envelope.to) {
        open.is_good = false
      }
    }
    :hung_up(call) | :dropped(call) => {
      open = @calls.remove(@calls.find_where(each => each.call == call) else panic("it connected"))
      if open.is_good and event is :hung_up(_) {
        for end in [call.caller, call.callee] { expect @posted[Int(end)].has_all(open.owed) }
      }
    }
    else => {}
  }
}

// A late message is posted, refused, lost or crashed on, at the second that the trace gave for it.
fn Watcher.follow_late_messages(edit self, at: Seconds, event: Event) {
  expect @late.all(((due, _, _)) => due >= at)
  match event {
    :delayed(envelope, wait) | :repeated(envelope, wait) => {
      if envelope.packet is :message(message) { @late.push((at + wait, envelope.to, message.id)) }
    }
    :posted(host, message) | :lost(Envelope { to: host, packet: :message(message), .. }) => {
      @turn_up(at, host, message.id)
    }
    :refused(host, id, _) => @turn_up(at, host, id)
    :crashed(host, :before_save) => @late.retain(((due, to, _)) => (due, to) != (at, host))
    else => {}
  }
}

fn Watcher.turn_up(edit self, at: Seconds, host: HostId, id: MessageId) {
  if @late.find((at, host, id)) is some(index) { @late.remove(index) }
}

fn Watcher.add(edit self, at: Seconds, event: Event) {
  @follow_calls(event)
  @follow_late_messages(at, event)
  match event {
    :written(host, message) | :posted(host, message) => {
      expect not @down.has(host) and @posted[Int(host)].add(message.id)
    }
    :crashed(host, _) => expect @down.add(host)
    :restarted(host) => expect @down.swap_remove(host)
    else => {}
  }
}

// Returns the ledger, so that a caller can see how much trouble there was.
fn check_rules(world: World) -> Ledger {
  run = Run.of(world.text())
  var boards = List.filled(world.host_count(), List<Text>())
  var texts = Map<MessageId, Text>()
  var watcher = Watcher { posted: List.filled(world.host_count(), Set<MessageId>()) }
  for (at, event) in run.events {
    watcher.add(at, event)
    if event is :written(_, message) {
      expect not texts.has(message.id)
      texts[message.id] = message.text
    }

    if event is :written(host, message) | :posted(host, message) {
      path = message.path
      expect path.first() == message.id.origin and path.last() == host
      expect Set.of(path).size == path.size
      for hop in 1..path.size {
        expect run.scenario.sites[Int(path[hop])].neighbors.has(path[hop - 1])
      }

      boards[Int(host)].push(message.text)
    }

    if event is :refused(host, id, _) { expect boards[Int(host)].has(texts[id]) }
  }

  // Every board ends up with every message exactly once.
  var expected = List<Text>()
  for index in 0..world.authors.size {
    for part in 0..messages_per_author { expected.push("Part {part} by author {index}") }
  }

  for board in boards { expect board.sorted() == expected.sorted() }
  ledger = run.ledger()
  expect ledger.verdict() == :delivered
  expect watcher.late.is_empty() and watcher.down.is_empty()

  // And all that a host still keeps is a mark for each origin.
  for store in run.disks {
    expect store.seen.record_count() == 0 and store.queued_count() == 0
  }

  ledger
}

test "the rules hold in any network, whatever goes wrong" (world: World) {
  set_time_limit(120s)
  _ = check_rules(world)
}

pub fn storm(seed: Int) -> World {
  World {
    seed,
    record_limit: 1,
    parents: [1, 2, 3, 4],
    extra_links: [(0, 5), (1, 4)],
    authors: List.filled_by(24, index => (index * 5, index % 6)),
    troubles: [
      (0, :lose(:sometimes)),
      (0, :drop(:sometimes)),
      (0, :delay(:often, :a_few_calls)),
      (0, :repeat(:often, :past_the_calm)),
      (120, :crash_at_work(:sometimes, :within_a_call)),
    ],
  }
}

test "the rules hold in a storm that brings about each of the hard cases" {
  set_time_limit(120s)
  ledger = check_rules(storm(each(0..20)))
  expect ledger.tallies.sum(tally => tally.refused_after_pruning) > 0
  expect ledger.tallies.sum(tally => tally.out_of_order) > 0
  expect ledger.tallies.sum(tally => tally.crashes) > 0
}

// Stops the run in the thick of its troubles, while there are still gaps.
fn check_records(world: World, stop: TroubledMinute) {
  var scenario = parser.parse(world.text())
  scenario.end = stop * 60
  var posted = List.filled(world.host_count(), Set<MessageId>())
  run = Run(scenario)
  for (_, event) in run.events {
    if event is :written(host, message) | :posted(host, message) {
      posted[Int(host)].add(message.id)
    }
  }

  for index, store in run.disks {
    var record_count = 0
    origins = posted[index].keys().group_by(id => id.origin)
    for origin, ids in origins {
      var missing = 1
      while posted[index].has(MessageId { origin, number: missing }) { missing += 1 }

      records = ids.filter(id => store.seen.has_record(id))
      expect records.size <= world.record_limit or records.all(id => id.number > missing)
      record_count += records.size
    }

    // The counts that the report shows leave nothing out.
    expect store.seen.record_count() == record_count and store.seen.mark_count() == origins.size
  }
}

test "at any moment, records are over the limit only behind a missing message" (
  world: World,
  stop: TroubledMinute,
) {
  set_time_limit(120s)
  check_records(world, stop)
}

test "records in a storm are over the limit only behind a missing message" {
  set_time_limit(120s)
  check_records(storm(each(0..5)), each(30, 90, 150, 239))
}

test "any run repeats, event for event" (world: World) {
  set_time_limit(120s)
  expect Run.of(world.text()).events == Run.of(world.text()).events
}
