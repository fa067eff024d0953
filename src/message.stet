// Messages, and the names that hosts, areas and messages go by.

pub type HostId = distinct Int

// It's narrow to keep a MessageId small, since every stored message holds one.
pub type AreaId = distinct u32

// One short of the largest Int, so that a host can always look for the next number.
pub const largest_number = Int.max_value() - 1

// The messages of each series are numbered 1, 2, 3 and so on, with no gaps.
pub type Number = Int where 1 <= it <= largest_number

// A plain message, which goes to every host, has no area.
pub data MessageId { origin: HostId, area: AreaId? = none, number: Number }

// The messages that begin at one host in one area, or else its plain ones.
pub data Series { origin: HostId, area: AreaId? }

pub fn MessageId.series(self) -> Series { Series { origin: @origin, area: @area } }

// What a user wants to write, before it has an ID.
pub data Draft { text: Text, area: AreaId? = none }

// `path` lists the hosts that this copy has visited, starting with its origin. It and the text are
// shared by the outboxes, archives and packets that hold the message.
pub data Message { id: MessageId, text: Frozen<Text>, path: Frozen<List<HostId>> }
