// Messages, and the names that hosts and messages go by.

pub type HostId = distinct Int

// Each host numbers the messages that begin there 1, 2, 3 and so on, with no gaps.
pub type Number = Int where it >= 1

pub data MessageId { origin: HostId, number: Number }

// `path` lists the hosts that this copy has visited, starting with its origin.
pub data Message { id: MessageId, text: Text, path: List<HostId> }
