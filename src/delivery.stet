// Proves that messages get through when calls do. The program doesn't run this. It makes calls in
// which nothing goes wrong, on the simulator's own Fleet, from any state that faults may have left.
import ./fleet { Fleet }
import ./host { Packet }
import ./message { HostId, MessageId }

spec fn are_neighbors(fleet: Fleet, a: HostId, b: HostId) -> Bool {
  a != b and fleet.is_linked(a, b) and fleet.is_linked(b, a)
}

spec fn all_carry(fleet: Fleet, hosts: [HostId], id: MessageId) -> Bool {
  every host in hosts { fleet.carries(host, id.area) }
}

spec fn may_send(fleet: Fleet, from: HostId, to: HostId, packets: [Packet]) -> Bool {
  every packet in packets {
    fleet.is_truthful(from, packet) and fleet.is_welcome(to, packet)
  }
}

spec fn has_message(packets: [Packet], id: MessageId) -> Bool {
  packets.any(packet => packet is :message(message) and message.id == id)
}

// Connects two hosts and trades their hellos. Returns what each of them then sends.
fn greet(edit fleet: Fleet, a: HostId, b: HostId) -> (List<Packet>, List<Packet>) {
  proved require are_neighbors(fleet, a, b)
  claim fleet.follows(old fleet)
  claim may_send(fleet, a, b, result.0) and may_send(fleet, b, a, result.1)
  claim every id: MessageId {
    if (old fleet).has_posted(a, id) and (old fleet).carries(b, id.area) {
      fleet.has_posted(b, id) or has_message(result.0, id)
    }
  }

  claim every id: MessageId {
    if (old fleet).has_posted(b, id) and (old fleet).carries(a, id.area) {
      fleet.has_posted(a, id) or has_message(result.1, id)
    }
  }

  hello_from_a = fleet.give(a, :connect(b)).packets[0]
  hello_from_b = fleet.give(b, :connect(a)).packets[0]
  messages_from_b = fleet.give(b, :receive(a, hello_from_a)).packets
  messages_from_a = fleet.give(a, :receive(b, hello_from_b)).packets
  (messages_from_a, messages_from_b)
}

// Hands over the packets, and returns the replies.
fn hand_over(edit fleet: Fleet, from: HostId, to: HostId, packets: [Packet]) -> List<Packet> {
  proved require may_send(fleet, from, to, packets)
  claim fleet.follows(old fleet)
  claim may_send(fleet, to, from, result)
  claim every packet in packets {
    if packet is :message(message) { fleet.has_posted(to, message.id) }
  }

  var replies = List<Packet>()
  for packet in packets {
    replies.append(fleet.give(to, :receive(from, packet)).packets)
  }

  replies
}

// After one good call between hosts that are up, both have every message that either had, if it's
// plain or from an area that both carry. Neither need have known of the other's joins.
pub fn call(edit fleet: Fleet, a: HostId, b: HostId) {
  proved require are_neighbors(fleet, a, b)
  claim fleet.follows(old fleet)
  claim every id: MessageId {
    if ((old fleet).has_posted(a, id) or (old fleet).has_posted(b, id))
        and all_carry(old fleet, [a, b], id) {
      fleet.has_posted(a, id) and fleet.has_posted(b, id)
    }
  }

  (messages_from_a, messages_from_b) = greet(edit fleet, a, b)
  receipt_from_a = hand_over(edit fleet, b, a, messages_from_b)
  receipt_from_b = hand_over(edit fleet, a, b, messages_from_a)
  _ = hand_over(edit fleet, a, b, receipt_from_a)
  _ = hand_over(edit fleet, b, a, receipt_from_b)
  _ = fleet.give(a, :hang_up)
  _ = fleet.give(b, :hang_up)
}

// After one good call on each link of a route, every host on it has all that the first one had,
// apart from the areas that some host on the route doesn't carry.
pub fn relay(edit fleet: Fleet, route: [HostId]) {
  proved require every hop in 1..route.size { are_neighbors(fleet, route[hop - 1], route[hop]) }
  claim every host in route {
    every id: MessageId {
      if (old fleet).has_posted(route[0], id) and all_carry(old fleet, route, id) {
        fleet.has_posted(host, id)
      }
    }
  }

  for hop in 1..route.size {
    invariant fleet.follows(old fleet)

    // The messages have got as far as the calls have, and no host on the way has lost them.
    invariant every reached in 0..min(hop, route.size) {
      every id: MessageId {
        if (old fleet).has_posted(route[0], id) and all_carry(old fleet, route, id) {
          fleet.has_posted(route[reached], id)
        }
      }
    }

    call(edit fleet, route[hop - 1], route[hop])
  }
}
