// What an observer of a simulated run sees.
import ./clock { Seconds }
import ./host { Packet }
import ./message { AreaId, Draft, HostId, Message, MessageId }

pub data Call { caller: HostId, callee: HostId }
pub data Envelope { from: HostId, to: HostId, packet: Packet }

// Where in its work a host crashed. After a save, it hasn't yet sent anything that the save led to.
pub table CrashPoint | description: Str {
  between_steps      | "crashes"
  before_save        | "crashes before it can save"
  after_save         | "crashes just after saving"
}

pub type Event =
  | written(HostId, Message)
  | posted(HostId, Message)
  | refused(HostId, MessageId, was_pruned: Bool)
  | pruned(HostId, record_count: Int)
  | purged(HostId, AreaId, deleted_count: Int, kept_count: Int)
  | joined(HostId, AreaId)
  | connected(Call)
  | busy(Call)
  | hung_up(Call)
  | dropped(Call)
  | lost(Envelope)
  | delayed(Envelope, Seconds)
  | repeated(Envelope, Seconds)
  | unanswered(Call)
  | crashed(HostId, CrashPoint)
  | restarted(HostId)
  // The run ended while a user was waiting to write this at a host that was down.
  | never_written(HostId, Draft)
