// Proves that messages get through when calls do. The program doesn't run this. It makes calls in
// which nothing goes wrong, on the simulator's own Fleet, from any state that faults may have left.
import ./fleet { Fleet }
import ./host { Packet }
import ./message { HostId, MessageId }

spec fn are_neighbors(fleet: Fleet, a: HostId, b: HostId) -> Bool {
  a != b and fleet.is_linked(a, b) and fleet.is_linked(b, a)
}

// Hands over the packets, and returns the replies.
fn hand_over(edit fleet: Fleet, from: HostId, to: HostId, packets: [Packet]) -> List<Packet> {
  proved require every packet in packets { fleet.is_truthful(from, packet) }
  claim fleet.follows(old fleet)
  claim every reply in result { fleet.is_truthful(to, reply) }
  claim every packet in packets {
    if packet is :message(message) { fleet.has_posted(to, message.id) }
  }

  var replies = List<Packet>()
  for packet in packets {
    replies.append(fleet.give(to, :receive(from, packet)).packets)
  }

  replies
}

// After one good call between hosts that are up, both have every message that either had.
pub fn call(edit fleet: Fleet, a: HostId, b: HostId) {
  proved require are_neighbors(fleet, a, b)
  claim fleet.follows(old fleet)
  claim every id: MessageId {
    if (old fleet).has_posted(a, id) or (old fleet).has_posted(b, id) {
      fleet.has_posted(a, id) and fleet.has_posted(b, id)
    }
  }

  hello_from_a = fleet.give(a, :connect(b)).packets[0]
  hello_from_b = fleet.give(b, :connect(a)).packets[0]
  messages_from_b = fleet.give(b, :receive(a, hello_from_a)).packets
  messages_from_a = fleet.give(a, :receive(b, hello_from_b)).packets
  receipt_from_a = hand_over(edit fleet, b, a, messages_from_b)
  receipt_from_b = hand_over(edit fleet, a, b, messages_from_a)
  _ = hand_over(edit fleet, a, b, receipt_from_a)
  _ = hand_over(edit fleet, b, a, receipt_from_b)
  _ = fleet.give(a, :hang_up)
  _ = fleet.give(b, :hang_up)
}

// After one good call on each link of a route, every host on it has all that the first one had.
pub fn relay(edit fleet: Fleet, route: [HostId]) {
  proved require every hop in 1..route.size { are_neighbors(fleet, route[hop - 1], route[hop]) }
  claim every host in route {
    every id: MessageId {
      if (old fleet).has_posted(route[0], id) { fleet.has_posted(host, id) }
    }
  }

  for hop in 1..route.size {
    // The messages have got as far as the calls have, and no host on the way has lost them.
    invariant every reached in 0..min(hop, route.size) {
      every id: MessageId {
        if (old fleet).has_posted(route[0], id) { fleet.has_posted(route[reached], id) }
      }
    }

    call(edit fleet, route[hop - 1], route[hop])
  }
}
