// A call in progress. It carries one packet at a time, and its two ends take turns.
import ./event { Call, Envelope }
import ./host { Packet }
import ./message { HostId }

pub type Line {
  pub readonly call: Call,
  // The packet that's on the line. It has left its queue, so nothing can get ahead of it.
  pub readonly sending: Envelope? = none,
  // What each end has yet to send, in the order that it was made.
  from_caller: Deque<Envelope> = Deque(),
  from_callee: Deque<Envelope> = Deque(),
  is_callers_turn: Bool = true,
}

pub spec fn Line.envelopes(self) -> [Envelope] {
  @from_caller.into_list()
    + @from_callee.into_list()
    + if @sending is some(sent) { [sent] } else { [] }
}

pub fn Line.new(call: Call) -> Line { Line { call } }

pub fn Line.queue(edit self, from: HostId, take packet: Packet) {
  if from == @call.caller {
    @from_caller.push_back(Envelope { from, to: @call.callee, packet })
  } else {
    @from_callee.push_back(Envelope { from, to: @call.caller, packet })
  }
}

// Puts the next packet on the line, if either end has one. An end with none misses its turn.
pub fn Line.start_packet(edit self) {
  require @sending is none

  caller_sends = if @is_callers_turn {
    not @from_caller.is_empty()
  } else {
    @from_callee.is_empty()
  }

  @sending = if caller_sends { @from_caller.pop_front() } else { @from_callee.pop_front() }
  @is_callers_turn = not caller_sends
}

// Takes the packet off the line, when its time there is over.
pub fn Line.finish_packet(edit self) -> Envelope {
  @sending.take() else panic("a line with nothing to send is closed")
}
