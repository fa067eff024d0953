// A call in progress. It carries one packet at a time, and its two ends take turns.
import ./event { Call, Envelope }
import ./host { Packet }
import ./message { HostId }

pub type Line {
  pub readonly call: Call,
  // The packet that's on the line. It has left its queue, so nothing can get ahead of it.
  pub readonly sending: Envelope? = none,
  // What each end has yet to send, in the order that it was made.
  from_caller: Deque<Envelope> = Deque(),
  from_callee: Deque<Envelope> = Deque(),
  last_sender: HostId? = none,
}
  claim every envelope in @from_caller { envelope.from == @call.caller }
  claim every envelope in @from_callee {
    envelope.from == @call.callee and envelope.from != @call.caller
  }

pub spec fn Line.envelopes(self) -> [Envelope] {
  @from_caller.into_list()
    + @from_callee.into_list()
    + if @sending is some(sent) { [sent] } else { [] }
}

spec fn Line.waiting(self, end: HostId) -> [Envelope] {
  if end == @call.caller { return @from_caller.into_list() }
  if end == @call.callee { @from_callee.into_list() } else { [] }
}

pub fn Line.new(call: Call) -> Line {
  claim result.envelopes().is_empty() and result.last_sender is none

  Line { call }
}

// Makes room for a backlog at once, so that it isn't moved again and again as it's queued.
pub fn Line.reserve(edit self, from: HostId, count: Size) {
  claim identical(@envelopes(), (old self).envelopes())

  if from == @call.caller { @from_caller.reserve(count) } else { @from_callee.reserve(count) }
}

pub fn Line.queue(edit self, from: HostId, to: HostId, take packet: Packet) {
  require @call == Call { caller: from, callee: to } or @call == Call { caller: to, callee: from }

  // A new packet goes behind its end's others. It takes no turn, and displaces nothing.
  claim @waiting(from).last() is some(added)
    and added.to == to
    and identical(added.packet, old packet)
    and identical(@waiting(from), (old self).waiting(from) + [added])
  claim every end: HostId {
    end == from or identical(@waiting(end), (old self).waiting(end))
  }

  claim identical(@sending, old @sending) and @last_sender == old @last_sender

  if from == @call.caller {
    @from_caller.push_back(Envelope { from, to, packet })
  } else {
    @from_callee.push_back(Envelope { from, to, packet })
  }
}

// Puts the next packet on the line, if either end has one. An end with none misses its turn.
pub fn Line.start_packet(edit self) {
  require @sending is none

  // No end sends two in a row while the other has a packet waiting, and the caller goes first.
  claim if @sending is some(next) and next.from == old @last_sender {
    every end: HostId { end == next.from or (old self).waiting(end).is_empty() }
  }

  claim if old @last_sender is none and not (old @from_caller).is_empty() {
    @sending is some(next) and next.from == @call.caller
  }

  // The line is idle only if nothing is waiting. No packet is skipped, or sent out of order.
  claim (@sending is none) == (old self).envelopes().is_empty()
  claim every end: HostId {
    if @sending is some(next) and next.from == end {
      identical((old self).waiting(end), [next] + @waiting(end))
    } else {
      identical((old self).waiting(end), @waiting(end))
    }
  }

  is_callers_turn = @last_sender != @call.caller
  caller_sends = if is_callers_turn { not @from_caller.is_empty() } else { @from_callee.is_empty() }
  @sending = if caller_sends { @from_caller.pop_front() } else { @from_callee.pop_front() }
}

// Takes the packet off the line when its time is over. That ends a turn, whatever becomes of it.
pub fn Line.finish_packet(edit self) -> Envelope {
  claim old @sending is some(sent) and identical(result, sent)
  claim @sending is none and @last_sender == result.from
  claim every end: HostId { identical(@waiting(end), (old self).waiting(end)) }

  envelope = @sending.take() else panic("a line with nothing to send is closed")
  @last_sender = envelope.from
  envelope
}
