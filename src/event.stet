// What an observer of a simulated run sees.
import ./message { HostId, Message, MessageId }

pub data Call { caller: HostId, callee: HostId }

pub type Event =
  | written(HostId, Message)
  | posted(HostId, Message)
  | refused(HostId, MessageId, was_pruned: Bool)
  | pruned(HostId, record_count: Int)
  | connected(Call)
  | busy(Call)
  | hung_up(Call)
