// What can go wrong in a run, and how it's decided when it does.
import random
import ./clock { Period, Seconds }
import ./event { Envelope }
import ./message { HostId, MessageId }

// A fault that takes time is given the longest that it may take.
pub table Fault | takes_time: Bool {
  lose          | false
  delay         | true
  repeat        | true
  drop          | false
  crash         | true
}

pub type Probability = F64 where 0.0 <= it <= 1.0

pub data Risk { probability: Probability, longest: Period? = none }

// A trap is known by the number of its line in the scenario, so the repeats of an `every` share
// one.
pub type TrapId = distinct Int

pub type Effect = lose | delay(Period) | repeat(Period)

// A `lose`, `delay` or `repeat` order. It waits at its target, and catches one packet.
pub data Trap { id: TrapId, effect: Effect }

// The packets that carry one message to one host.
pub data Target { message: MessageId, to: HostId }

// How a trap fell short of what the operator meant it to try.
pub type Shortfall = caught_nothing | never_arrived
pub data Miss { target: Target, trap: Trap, shortfall: Shortfall }

// What happens to one packet. The times are counted from when it's sent, and `repeat` is for an
// extra copy. `caught_by` is none if it was left to chance.
pub data Fate {
  is_lost: Bool = false,
  delay: Seconds? = none,
  repeat: Seconds? = none,
  caught_by: TrapId? = none,
}

fn Trap.fate(self) -> Fate {
  match @effect {
    :lose => Fate { is_lost: true, caught_by: @id }
    :delay(wait) => Fate { delay: wait, caught_by: @id }
    :repeat(wait) => Fate { repeat: wait, caught_by: @id }
  }
}

pub type Faults {
  risks: Map<Fault, Risk>,
  // The traps that are waiting at each target, in order.
  waiting: Map<Target, Deque<Trap>> = Map(),
  // The traps that have caught a packet.
  sprung: Set<TrapId> = Set(),
  // Those that have had a late packet arrive.
  arrived: Set<TrapId> = Set(),
  // When each link that has been cut works again, under both orders of its ends.
  cuts: Map<(HostId, HostId), Seconds> = Map(),
}
  // Only a packet can spring a trap, and nothing undoes that.
  claim every method except [fate, spring_trap] { @sprung == old @sprung }
  claim every method except [note_arrival] { @arrived == old @arrived }

// The trap that has waited longest for this packet's message on its way to this host.
spec fn Faults.next_trap(self, envelope: Envelope) -> Trap? {
  :message(message) = envelope.packet else return none
  (try @waiting.get(Target { message: message.id, to: envelope.to })).first()
}

pub fn Faults.new() -> Faults {
  claim result.sprung.is_empty() and result.arrived.is_empty()

  Faults { risks: Map() }
}

pub fn Faults.set(edit self, fault: Fault, risk: Risk) { @risks[fault] = risk }

pub fn Faults.calm(edit self) { @risks.clear() }

pub fn Faults.add_trap(edit self, target: Target, trap: Trap) {
  // It waits behind the others at its target.
  spec earlier = (old @waiting).get(target) else Deque()
  claim @waiting[target].into_list() == earlier.into_list() + [trap]

  @waiting.get_or_insert(target, Deque()).push_back(trap)
}

// A packet that this trap made late has reached a host that's up.
pub fn Faults.note_arrival(edit self, trap: TrapId) {
  claim every id: TrapId { @arrived.has(id) == ((old @arrived).has(id) or id == trap) }

  @arrived.add(trap)
}

pub fn Faults.miss(self, target: Target, trap: Trap) -> Miss? {
  if not @sprung.has(trap.id) { return Miss { target, trap, shortfall: :caught_nothing } }
  if trap.effect is :lose or @arrived.has(trap.id) { return none }
  Miss { target, trap, shortfall: :never_arrived }
}

fn Faults.spring_trap(edit self, envelope: Envelope) -> Trap? {
  :message(message) = envelope.packet else return none
  edit traps = @waiting.get(Target { message: message.id, to: envelope.to }) else return none
  trap = try traps.pop_front()
  @sprung.add(trap.id)
  trap
}

// A link that's already cut stays cut until the later of its two times.
pub fn Faults.cut(edit self, a: HostId, b: HostId, until: Seconds) {
  for link in [(a, b), (b, a)] {
    edit mended_at = @cuts.get_or_insert(link, until)
    mended_at = max(mended_at, until)
  }
}

pub fn Faults.is_cut(self, a: HostId, b: HostId, now: Seconds) -> Bool {
  @cuts.get((a, b)) is some(until) and now < until
}

pub fn Faults.strikes(self, fault: Fault, edit rng: random.Rng) -> Bool {
  @risks.get(fault) is some(risk) and rng.chance(risk.probability)
}

// If a fault that takes time strikes, returns how long it takes.
pub fn Faults.strikes_for(self, fault: Fault, edit rng: random.Rng) -> Seconds? {
  if not @strikes(fault, edit rng) { return none }
  rng.between(1, @risks[fault].longest else panic("a fault that takes time has a longest time"))
}

pub fn Faults.fate(edit self, envelope: Envelope, edit rng: random.Rng) -> Fate {
  // A trap counts as sprung just when it decides what happens to a packet.
  spec trap = (old self).next_trap(envelope)
  claim if trap is some(catcher) { result == catcher.fate() }
  claim result.caught_by == trap?.id
  claim every id: TrapId { @sprung.has(id) == ((old @sprung).has(id) or trap?.id == id) }

  if @spring_trap(envelope) is some(sprung) { return sprung.fate() }
  if @strikes(:lose, edit rng) { return Fate { is_lost: true } }
  Fate { delay: @strikes_for(:delay, edit rng), repeat: @strikes_for(:repeat, edit rng) }
}
