// The IDs that a host has seen. A new ID gets a record of its own. Pruning replaces an unbroken run
// of records with one number for their origin, which says "everything up to here". It never steps
// over a gap, so it saves space without changing the answer for any ID.
import ./message { HostId, MessageId, Number }

// What has been seen from one origin: every number up to `mark`, and those in `records`.
type Track { mark: Int = 0, records: Set<Int> = Set() }
  claim @mark >= 0
  claim every number in @records { number > @mark }

fn Track.has(self, number: Number) -> Bool { number <= @mark or @records.has(number) }

// Nothing more can be pruned when the message just past the mark hasn't been seen.
spec fn Track.is_pruned(self) -> Bool { not @records.has(@mark + 1) }

fn Track.prune(edit self) {
  claim every number: Number { @has(number) == (old self).has(number) }
  claim @is_pruned()

  while @records.swap_remove(@mark + 1) { @mark += 1 }
}

fn Track.add(edit self, added: Number, record_limit: Size) {
  claim every number: Number { @has(number) == (number == added or (old self).has(number)) }
  claim @records.size <= record_limit or @is_pruned()

  if added > @mark { @records.add(added) }
  if @records.size > record_limit { @prune() }
}

pub type Seen { tracks: Map<HostId, Track> }

pub fn Seen.new() -> Seen { Seen { tracks: Map() } }

pub fn Seen.has(self, id: MessageId) -> Bool {
  @tracks.get(id.origin) is some(track) and track.has(id.number)
}

// Returns false for an ID whose record has been pruned, as well as for one that was never seen.
pub fn Seen.has_record(self, id: MessageId) -> Bool {
  @tracks.get(id.origin) is some(track) and track.records.has(id.number)
}

// Each origin has at most `record_limit` records, unless they all wait behind a missing message.
pub spec fn Seen.is_within(self, record_limit: Size) -> Bool {
  every _, track in @tracks { track.records.size <= record_limit or track.is_pruned() }
}

// Records an ID, and prunes its origin's records if there are more than `record_limit`.
pub fn Seen.add(edit self, added: MessageId, record_limit: Size) {
  claim every id: MessageId { @has(id) == (id == added or (old self).has(id)) }
  claim if (old self).is_within(record_limit) { @is_within(record_limit) }

  @tracks.get_or_insert(added.origin, Track {}).add(added.number, record_limit)
}

// Prunes every record that can be pruned.
pub fn Seen.prune(edit self) {
  claim every id: MessageId { @has(id) == (old self).has(id) }
  claim @is_within(0)

  for _, edit track in @tracks { track.prune() }
}

pub fn Seen.record_count(self) -> Int { @tracks.map((_, track) => track.records.size).sum() }

// There's one mark for each origin that has been heard from.
pub fn Seen.mark_count(self) -> Int { @tracks.size }
