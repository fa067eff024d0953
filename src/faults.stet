// What can go wrong in a run, and how it's decided when it does.
import random
import ./clock { Period, Seconds }
import ./event { Envelope }
import ./message { HostId, MessageId }

// A fault that takes time is given the longest that it may take.
pub table Fault | takes_time: Bool {
  lose          | false
  delay         | true
  repeat        | true
  drop          | false
  crash         | true
}

pub type Probability = F64 where 0.0 <= it <= 1.0

pub data Risk { probability: Probability, longest: Period? = none }

// What happens to one packet. The times are counted from when it's sent, and `repeat` is for an
// extra copy.
pub data Fate { is_lost: Bool = false, delay: Seconds? = none, repeat: Seconds? = none }

// A fate that the operator has chosen for the next packet that carries a message to a host.
// `line_number` is its line in the scenario, which all the repeats of an `every` share.
pub data Trap { id: MessageId, to: HostId, fate: Fate, line_number: Int }

data WaitingTrap { fate: Fate, line_number: Int }

// How a trap's line fell short of what the operator meant it to try.
pub type Miss = caught_nothing | never_arrived

pub type Faults {
  risks: Map<Fault, Risk>,
  // The traps that are waiting for each message on its way to each host, in order.
  traps: Map<(MessageId, HostId), Deque<WaitingTrap>> = Map(),
  // The scenario's lines whose traps have caught a packet.
  sprung_lines: Set<Int> = Set(),
  // Those that have had a late packet arrive.
  arrived_lines: Set<Int> = Set(),
  // When each link that has been cut works again, under both orders of its ends.
  cuts: Map<(HostId, HostId), Seconds> = Map(),
}
  // Only a packet can spring a trap, and nothing undoes that.
  claim every method except [fate, spring_trap] { @sprung_lines == old @sprung_lines }
  claim every method except [note_arrival] { @arrived_lines == old @arrived_lines }

// The trap that has waited longest for this packet's message on its way to this host.
spec fn Faults.next_trap(self, envelope: Envelope) -> WaitingTrap? {
  :message(message) = envelope.packet else return none
  (try @traps.get((message.id, envelope.to))).first()
}

pub fn Faults.new() -> Faults {
  claim result.sprung_lines.is_empty() and result.arrived_lines.is_empty()

  Faults { risks: Map() }
}

pub fn Faults.set(edit self, fault: Fault, risk: Risk) { @risks[fault] = risk }

pub fn Faults.calm(edit self) { @risks.clear() }

pub fn Faults.add_trap(edit self, trap: Trap) {
  // It waits behind the others for its message and host, with its own fate and line.
  spec earlier = (old @traps).get((trap.id, trap.to)) else Deque()
  claim @traps[(trap.id, trap.to)].into_list()
    == earlier.into_list() + [WaitingTrap { fate: trap.fate, line_number: trap.line_number }]

  waiting = WaitingTrap { fate: trap.fate, line_number: trap.line_number }
  @traps.get_or_insert((trap.id, trap.to), Deque()).push_back(waiting)
}

// A packet that this line's trap made late has reached a host that's up.
pub fn Faults.note_arrival(edit self, trap_line: Int) {
  claim every number: Int {
    @arrived_lines.has(number) == ((old @arrived_lines).has(number) or number == trap_line)
  }

  @arrived_lines.add(trap_line)
}

pub fn Faults.miss(self, trap: Trap) -> Miss? {
  if not @sprung_lines.has(trap.line_number) { return :caught_nothing }
  if trap.fate.is_lost or @arrived_lines.has(trap.line_number) { none } else { :never_arrived }
}

fn Faults.spring_trap(edit self, envelope: Envelope) -> WaitingTrap? {
  :message(message) = envelope.packet else return none
  edit waiting = @traps.get((message.id, envelope.to)) else return none
  trap = try waiting.pop_front()
  @sprung_lines.add(trap.line_number)
  trap
}

// A link that's already cut stays cut until the later of its two times.
pub fn Faults.cut(edit self, a: HostId, b: HostId, until: Seconds) {
  for link in [(a, b), (b, a)] {
    edit mended_at = @cuts.get_or_insert(link, until)
    mended_at = max(mended_at, until)
  }
}

pub fn Faults.is_cut(self, a: HostId, b: HostId, now: Seconds) -> Bool {
  @cuts.get((a, b)) is some(until) and now < until
}

pub fn Faults.strikes(self, fault: Fault, edit rng: random.Rng) -> Bool {
  @risks.get(fault) is some(risk) and rng.chance(risk.probability)
}

// If a fault that takes time strikes, returns how long it takes.
pub fn Faults.strikes_for(self, fault: Fault, edit rng: random.Rng) -> Seconds? {
  if not @strikes(fault, edit rng) { return none }
  rng.between(1, @risks[fault].longest else panic("a fault that takes time has a longest time"))
}

// Also returns the line of the trap that caught the packet, if one did.
pub fn Faults.fate(edit self, envelope: Envelope, edit rng: random.Rng) -> (Fate, Int?) {
  // A line counts as sprung just when its own trap decides what happens to a packet.
  spec trap = (old self).next_trap(envelope)
  claim if trap is some(caught_by) { result.0 == caught_by.fate }
  claim result.1 == trap?.line_number
  claim every number: Int {
    @sprung_lines.has(number) == ((old @sprung_lines).has(number) or trap?.line_number == number)
  }

  if @spring_trap(envelope) is some(sprung) { return (sprung.fate, sprung.line_number) }
  if @strikes(:lose, edit rng) { return (Fate { is_lost: true }, none) }
  (Fate { delay: @strikes_for(:delay, edit rng), repeat: @strikes_for(:repeat, edit rng) }, none)
}
