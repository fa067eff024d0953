// What an observer of a simulated run sees.
import ./clock { Seconds }
import ./host { Packet }
import ./message { HostId, Message, MessageId }

pub data Call { caller: HostId, callee: HostId }
pub data Envelope { from: HostId, to: HostId, packet: Packet }

pub type Event =
  | written(HostId, Message)
  | posted(HostId, Message)
  | refused(HostId, MessageId, was_pruned: Bool)
  | pruned(HostId, record_count: Int)
  | connected(Call)
  | busy(Call)
  | hung_up(Call)
  | dropped(Call)
  | lost(Envelope)
  | delayed(Envelope, Seconds)
  | repeated(Envelope, Seconds)
