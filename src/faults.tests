import ./host { Packet }
import ./message { Message }
import ./seen { Seen }

const a = HostId(0)
const b = HostId(1)
const c = HostId(2)
const first = MessageId { origin: a, number: 1 }

const lose = Trap { id: TrapId(1), effect: :lose }
const delay = Trap { id: TrapId(2), effect: :delay(60) }
const repeat = Trap { id: TrapId(3), effect: :repeat(60) }

// What each of those does to the packet that it catches.
const lost = Fate { is_lost: true, caught_by: TrapId(1) }
const late = Fate { delay: 60, caught_by: TrapId(2) }
const twice = Fate { repeat: 60, caught_by: TrapId(3) }

fn carrying(id: MessageId, to: HostId) -> Envelope {
  Envelope {
    from: a,
    to,
    packet: :message(Message { id, text: Frozen.of("Hi"), path: Frozen.of([a]) }),
  }
}

fn with_traps(traps: [Trap]) -> Faults {
  var faults = Faults()
  for trap in traps { faults.add_trap(Target { message: first, to: b }, trap) }
  faults
}

fn Faults.fates(edit self, envelope: Envelope, count: Size) -> List<Fate> {
  var rng = random.new(1), fates = List<Fate>()
  for _ in 0..count { fates.push(@fate(envelope, edit rng)) }
  fates
}

test "traps catch one packet each, in order, and only the message and host that they name" {
  var faults = with_traps([delay, lose, repeat])
  for other in [
    carrying(first, c),
    carrying(MessageId { origin: a, number: 2 }, b),
    carrying(MessageId { origin: c, number: 1 }, b),
    Envelope { from: a, to: b, packet: :done },
  ] {
    expect faults.fates(other, 1) == [Fate {}]
  }

  expect faults.fates(carrying(first, b), 4) == [late, lost, twice, Fate {}]
}

test "a packet that a trap catches is spared the random faults" {
  (trap, fate) = each((lose, lost), (delay, late), (repeat, twice))
  var faults = with_traps([trap])
  faults.set(each(Fault.lose, :delay, :repeat), Risk { probability: 1.0, longest: 1 })
  expect faults.fates(carrying(first, b), 1) == [fate]
}

test "calm ends every random fault, and leaves traps and cuts as they are" {
  var faults = with_traps([lose, delay, repeat]), rng = random.new(1)
  for fault in Fault.all { faults.set(fault, Risk { probability: 1.0, longest: 1 }) }
  faults.cut(a, b, 100)

  faults.calm()
  for fault in Fault.all { expect not faults.strikes(fault, edit rng) }
  expect faults.fates(carrying(first, b), 3) == [lost, late, twice]
  expect faults.is_cut(a, b, 99)
}

// With 10,000 tries, 200 is more than four standard deviations.
fn is_about(count: Int, expected: Int) -> Bool { (count - expected).abs() < 200 }

test "each kind of packet is lost, delayed and repeated as often as the scenario says" {
  packet = each(Packet.hello(Seen(), []), carrying(first, b).packet, :done, :receipt(Seen()))
  var faults = Faults()
  faults.set(:lose, Risk { probability: 0.2 })
  faults.set(:delay, Risk { probability: 0.5, longest: 3 })
  faults.set(:repeat, Risk { probability: 0.25, longest: 5 })

  fates = faults.fates(Envelope { from: a, to: b, packet }, 10_000)
  expect is_about(fates.count(fate => fate == Fate { is_lost: true }), 2000)
  expect is_about(fates.count(fate => fate.delay is not none), 4000)
  expect is_about(fates.count(fate => fate.repeat is not none), 2000)
  expect is_about(fates.count(fate => fate.delay is not none and fate.repeat is not none), 1000)
  expect Set.of(fates.filter_map(fate => fate.delay)).keys().sorted() == [1, 2, 3]
  expect Set.of(fates.filter_map(fate => fate.repeat)).keys().sorted() == [1, 2, 3, 4, 5]
}

test "a later chance replaces an earlier one" {
  var faults = Faults()
  faults.set(:lose, Risk { probability: 1.0 })
  faults.set(:lose, Risk { probability: 0.0 })
  expect faults.fates(carrying(first, b), 100).all(fate => fate == Fate {})
}
