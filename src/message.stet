// Messages, and the names that hosts and messages go by.

pub type HostId = distinct Int

// One short of the largest Int, so that a host can always look for the next number.
pub const largest_number = Int.max_value() - 1

// Each host numbers the messages that begin there 1, 2, 3 and so on, with no gaps.
pub type Number = Int where 1 <= it <= largest_number

pub data MessageId { origin: HostId, number: Number }

// `path` lists the hosts that this copy has visited, starting with its origin.
pub data Message { id: MessageId, text: Text, path: List<HostId> }
