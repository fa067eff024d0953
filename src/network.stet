// Runs a scenario: the hosts, their modems and the phone lines between them. A run reads no clock
// and takes every chance from one seeded generator, so it can always be repeated.
import random
import ./clock { Seconds }
import ./event { Call, CrashPoint, Envelope, Event }
import ./faults { Faults, Miss, TrapId }
import ./fleet { Fleet }
import ./host { Input, Packet }
import ./line { Line }
import ./message { AreaId, Draft, HostId }
import ./scenario { Action, Scenario }
import ./store { Store }

const bytes_per_second = 240  // A 2400 baud modem.
const shortest_redial = 30
const longest_redial = 300

type LineId = distinct Int

// What the simulator keeps for each host, apart from its machine.
type Node {
  // A host has one modem, so it's on at most one line.
  line: LineId? = none,
  // When it's going to redial each neighbor. That's only in its memory, so a crash loses it.
  redials: Map<HostId, Seconds> = Map(),
  // What its users are waiting to write. They try again when it restarts.
  drafts: Deque<Draft> = Deque(),
  // The areas that it was told to join while it was down, in order.
  joins: Set<AreaId> = Set(),
}

type Task =
  | order(Int)
  | redial(Call)
  | transmit(LineId)
  // `caught_by` is the trap that made the packet late, unless chance did.
  | arrive(Envelope, caught_by: TrapId?)
  | restart(HostId)

// When a task runs within its second. Redials come last, so that one can have a modem that has just
// come free, before the next second's orders take it again.
table stage(task: Task) -> Int {
  :restart(_)                   => 0
  :order(_)                     => 1
  :transmit(_) or :arrive(_, _) => 2
  :redial(_)                    => 3
}

// Within a stage, `rank` puts restarts in the order of their hosts, the scenario's orders in the
// order of the file, and the rest in the order that they were scheduled.
type Appointment { at: Seconds, rank: Int, task: Task }

fn is_sooner(a: Appointment, b: Appointment) -> Bool {
  (a.at, stage(a.task), a.rank) < (b.at, stage(b.task), b.rank)
}

type Network {
  scenario: Scenario,
  rng: random.Rng,
  fleet: Fleet,
  nodes: List<Node>,
  faults: Faults = Faults.new(),
  now: Seconds = 0,
  agenda: Heap<Appointment> = Heap(),
  next_rank: Int = 0,
  lines: Map<LineId, Line> = Map(),
  next_line: Int = 0,
  // What has happened since the observer was last told.
  events: List<Event> = [],
}
  // Every packet tells the truth, and none has a message from an area that its addressee doesn't
  // carry, whether it's waiting on a line or is going to arrive late.
  claim every _, line in @lines {
    every envelope in line.envelopes() { may_send(@fleet, envelope) }
  }

  claim every appointment in @agenda.items() { may_schedule(@fleet, appointment.task) }

  // No step takes the hosts back to an earlier state, where they'd post or number a message again.
  // Nor is a post shown and then undone within one step.
  claim every method except [node] { @fleet.follows(old @fleet) }
  claim every event in @events {
    if event is :written(host, message) | :posted(host, message) {
      @fleet.is_genuine(message, host)
    }
  }

spec fn may_send(fleet: Fleet, envelope: Envelope) -> Bool {
  fleet.is_truthful(envelope.from, envelope.packet)
    and fleet.is_welcome(envelope.to, envelope.packet)
}

spec fn may_schedule(fleet: Fleet, task: Task) -> Bool {
  if task is :arrive(envelope, _) { may_send(fleet, envelope) } else { true }
}

fn Network.new(scenario: Scenario) -> Network {
  var network = Network {
    scenario,
    rng: random.new(scenario.seed),
    fleet: Fleet(scenario.sites, scenario.record_limit, scenario.joins()),
    nodes: List.filled(scenario.sites.size, Node {}),
  }

  for index, order in scenario.orders { network.schedule_order(index, order.start) }
  network
}

fn Network.node(self, id: HostId) -> edit Node { @nodes[Int(id)] }

fn Network.schedule_restart(edit self, id: HostId, at: Seconds) {
  @agenda.push(Appointment { at, rank: Int(id), task: :restart(id) }, is_sooner)
}

fn Network.schedule_order(edit self, index: Int, at: Seconds) {
  @agenda.push(Appointment { at, rank: index, task: :order(index) }, is_sooner)
}

fn Network.schedule(edit self, wait: Seconds, take task: Task) {
  proved require may_schedule(@fleet, task)

  @agenda.push(Appointment { at: @now + wait, rank: @next_rank, task }, is_sooner)
  @next_rank += 1
}

// Gives a host one input, reports what it did with any message, and queues its packets on its line.
fn Network.give(edit self, id: HostId, input: Input) {
  proved require if input is :receive(from, packet) {
    may_send(@fleet, Envelope { from, to: id, packet })
  }

  proved require if input is :purge(area, joiners) { @fleet.are_joiners(joiners, id, area) }

  output = @fleet.give(id, input)
  if output.posted is some(message) {
    @events.push(if input is :write(_) { :written(id, message) } else { :posted(id, message) })
  } else if input is :receive(_, :message(message)) {
    was_pruned = not @fleet.store(id).seen.has_record(message.id)
    @events.push(:refused(id, message.id, was_pruned))
  }

  if output.packets.is_empty() { return }
  :connect(peer) | :receive(peer, _) = input else panic("a host only speaks when a peer is there")
  line_id = @node(id).line else panic("a host only speaks during a call")
  edit line = @lines[line_id]
  line.reserve(id, output.packets.size)
  for packet in take output.packets {
    invariant every envelope in line.envelopes() { may_send(@fleet, envelope) }

    line.queue(id, peer, packet)
  }
}

// Like `give`, but the host may crash while it's at work. Returns false if it did so before saving.
fn Network.give_at_risk(edit self, id: HostId, input: Input) -> Bool {
  proved require if input is :receive(from, packet) {
    may_send(@fleet, Envelope { from, to: id, packet })
  }

  proved require input is not :purge(_, _)

  downtime = @faults.strikes_for(:crash, edit @rng) else {
    @give(id, input)
    return true
  }

  is_saved = @rng.chance(0.5)
  if is_saved { @give(id, input) }
  @crash(id, if is_saved { :after_save } else { :before_save }, downtime)
  is_saved
}

fn Network.crash(edit self, id: HostId, point: CrashPoint, downtime: Seconds) {
  back_at = @now + downtime
  @schedule_restart(id, back_at)
  was_up = @fleet.is_up(id)
  @fleet.crash(id, back_at)
  if not was_up { return }

  @events.push(:crashed(id, point))
  @node(id).redials.clear()
  if @node(id).line is some(line) { @events.push(:dropped(@close(line))) }
}

fn Network.restart_if_due(edit self, id: HostId) {
  if @fleet.is_due_to_restart(id, @now) {
    @fleet.restart(id)
    @events.push(:restarted(id))
    for area in replace(edit @node(id).joins, Set()) { @join(id, area) }
    @write_drafts(id)
  }
}

fn Network.join(edit self, id: HostId, area: AreaId) {
  if not @fleet.is_up(id) {
    @node(id).joins.add(area)
  } else if not @fleet.store(id).carries(area) {
    @give(id, :join(area))
    @events.push(:joined(id, area))
  }
}

fn Network.write_drafts(edit self, id: HostId) {
  while @fleet.is_up(id) and @node(id).drafts.pop_front() is some(draft) {
    if not @give_at_risk(id, :write(draft)) { @node(id).drafts.push_front(draft) }
  }
}

fn Network.dial(edit self, call: Call) {
  if not @fleet.is_up(call.caller) { return }
  if not @fleet.is_up(call.callee) or @faults.is_cut(call.caller, call.callee, @now) {
    @events.push(:unanswered(call))
    return
  }

  if @node(call.caller).line is not none or @node(call.callee).line is not none {
    @events.push(:busy(call))

    // The wait is random so that two schedules that collide once don't collide forever.
    wait = @rng.between(shortest_redial, longest_redial)
    @node(call.caller).redials[call.callee] = @now + wait
    @schedule(wait, :redial(call))
    return
  }

  id = LineId(@next_line)
  @next_line += 1
  @lines[id] = Line(call)
  @node(call.caller).line = id
  @node(call.callee).line = id
  @events.push(:connected(call))
  @give(call.caller, :connect(call.callee))
  @give(call.callee, :connect(call.caller))
  @continue_call(id)
}

fn Network.redial_if_due(edit self, call: Call) {
  edit redials = @node(call.caller).redials
  if redials.get(call.callee) == @now {
    redials.swap_remove(call.callee)
    @dial(call)
  }
}

fn seconds_to_send(packet: Packet) -> Seconds {
  if packet is :message(message) { 1 + message.text.size / bytes_per_second } else { 1 }
}

fn Network.continue_call(edit self, id: LineId) {
  edit line = @lines.get(id) else return  // The last packet made a host crash.
  line.start_packet()
  if line.sending is some(next) {
    @schedule(seconds_to_send(next.packet), :transmit(id))
  } else {
    @events.push(:hung_up(@close(id)))
  }
}

// Frees both modems. Packets that were still waiting are never sent.
fn Network.close(edit self, id: LineId) -> Call {
  line = @lines.swap_remove(id) else panic("only an open line is closed")
  for end in [line.call.caller, line.call.callee] {
    @node(end).line = none
    if @fleet.is_up(end) { @give(end, :hang_up) }
  }

  line.call
}

// Finishes sending the packet that's on a line.
fn Network.transmit(edit self, id: LineId) {
  if not @lines.has(id) { return }  // The call dropped while the packet was on its way.
  if @faults.strikes(:drop, edit @rng) {
    @events.push(:dropped(@close(id)))
    return
  }

  envelope = @lines[id].finish_packet()
  @send(envelope)
  @continue_call(id)
}

// A late copy arrives whatever has become of its call.
fn Network.send(edit self, take envelope: Envelope) {
  proved require may_send(@fleet, envelope)

  fate = @faults.fate(envelope, edit @rng)
  if fate.repeat is some(wait) {
    @events.push(:repeated(envelope, wait))
    @schedule(wait, :arrive(envelope, fate.caught_by))
  }

  if fate.is_lost {
    @events.push(:lost(envelope))
  } else if fate.delay is some(wait) {
    @events.push(:delayed(envelope, wait))
    @schedule(wait, :arrive(envelope, fate.caught_by))
  } else {
    @deliver(envelope)
  }
}

fn Network.deliver(edit self, take envelope: Envelope, caught_by: TrapId? = none) {
  proved require may_send(@fleet, envelope)

  if @fleet.is_up(envelope.to) {
    if caught_by is some(trap) { @faults.note_arrival(trap) }
    _ = @give_at_risk(envelope.to, :receive(envelope.from, take envelope.packet))
  } else {
    @events.push(:lost(envelope))
  }
}

fn Network.cut(edit self, a: HostId, b: HostId, duration: Seconds) {
  @faults.cut(a, b, @now + duration)
  if @node(a).line is some(line) and @node(b).line == line { @events.push(:dropped(@close(line))) }
}

fn Network.prune(edit self, id: HostId) {
  before = @fleet.store(id).seen.record_count()
  @give(id, :prune)
  @events.push(:pruned(id, before - @fleet.store(id).seen.record_count()))
}

fn Network.purge(edit self, id: HostId, area: AreaId) {
  before = @fleet.store(id).kept_count(area)
  @give(id, :purge(area, @fleet.joiners(id, area)))
  kept_count = @fleet.store(id).kept_count(area)
  @events.push(:purged(id, area, before - kept_count, kept_count))
}

fn Network.act(edit self, action: Action) {
  match action {
    :write(id, draft) => {
      @node(id).drafts.push_back(draft)
      @write_drafts(id)
    }
    :join(id, area) => @join(id, area)
    :call(caller, callee) => {
      if not @node(caller).redials.has(callee) { @dial(Call { caller, callee }) }
    }
    :prune(id) => if @fleet.is_up(id) { @prune(id) }
    :purge(id, area) => if @fleet.is_up(id) { @purge(id, area) }
    :crash(id, downtime) => @crash(id, :between_steps, downtime)
    :cut(a, b, duration) => @cut(a, b, duration)
    :trap(target, trap) => @faults.add_trap(target, trap)
    :randomly(fault, risk) => @faults.set(fault, risk)
    :calm => @faults.calm()
  }
}

fn Network.follow_order(edit self, index: Int) {
  order = @scenario.orders[index]
  if order.period is some(period) and @now + period <= (order.until else @scenario.end) {
    @schedule_order(index, @now + period)
  }

  @act(order.action)
}

fn Network.perform(edit self, take task: Task) {
  proved require may_schedule(@fleet, task)

  match take task {
    :order(index) => @follow_order(index)
    :redial(call) => @redial_if_due(call)
    :transmit(id) => @transmit(id)
    :arrive(envelope, caught_by) => @deliver(envelope, caught_by)
    :restart(id) => @restart_if_due(id)
  }
}

// What's on each host's disk at the end of a run, and the traps that fell short, in the file's
// order.
pub data Ending { stores: List<Store>, misses: List<Miss> }

// Tells `observe` of each event as it happens.
pub fn run<E>(scenario: Scenario, observe: fn(Seconds, Event) fails E) -> Ending uses nothing {
  var network = Network(scenario)
  while network.agenda.pop(is_sooner) is some(next) and next.at <= scenario.end {
    network.now = next.at
    network.perform(next.task)
    for event in network.events { observe(network.now, event) }
    network.events.clear()
  }

  for id in scenario.hosts() {
    for draft in network.node(id).drafts { observe(scenario.end, :never_written(id, draft)) }
  }

  Ending {
    stores: scenario.hosts().map(id => copy network.fleet.store(id)),
    misses: scenario.traps().filter_map(((target, trap)) => network.faults.miss(target, trap)),
  }
}
