// What can go wrong in a run, and how it's decided when it does.
import random
import ./clock { Period, Seconds }

// A fault that takes time is given the longest that it may take.
pub table Fault | takes_time: Bool {
  lose          | false
  delay         | true
  repeat        | true
  drop          | false
  crash         | true
}

pub type Probability = F64 where 0.0 <= it <= 1.0

pub data Risk { probability: Probability, longest: Period? = none }

// What happens to one packet. The times are counted from when it's sent, and `repeat` is for an
// extra copy.
pub data Fate { is_lost: Bool = false, delay: Seconds? = none, repeat: Seconds? = none }

pub type Faults { risks: Map<Fault, Risk> }

pub fn Faults.new() -> Faults { Faults { risks: Map() } }

pub fn Faults.set(edit self, fault: Fault, risk: Risk) { @risks[fault] = risk }

pub fn Faults.strikes(self, fault: Fault, edit rng: random.Rng) -> Bool {
  @risks.get(fault) is some(risk) and rng.chance(risk.probability)
}

// If a fault that takes time strikes, returns how long it takes.
pub fn Faults.strikes_for(self, fault: Fault, edit rng: random.Rng) -> Seconds? {
  if not @strikes(fault, edit rng) { return none }
  rng.between(1, @risks[fault].longest else panic("a fault that takes time has a longest time"))
}

pub fn Faults.fate(self, edit rng: random.Rng) -> Fate {
  if @strikes(:lose, edit rng) { return Fate { is_lost: true } }
  Fate { delay: @strikes_for(:delay, edit rng), repeat: @strikes_for(:repeat, edit rng) }
}
