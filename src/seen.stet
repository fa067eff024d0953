// The IDs that a host has seen. A new ID gets a record of its own. Pruning replaces an unbroken run
// of records with one number for their series, which says "everything up to here". It never steps
// over a gap, so it saves space without changing the answer for any ID.
import ./message { MessageId, Number, Series, largest_number }

// What has been seen of one series: every number up to `mark`, and those that have a record.
type Track {
  mark: Int = 0,
  // The records that run on from the mark with no gap.
  prunable: Set<Int> = Set(),
  // The records that wait behind a missing message.
  waiting: Set<Int> = Set(),
  // The most that have waited at once since that set last gave back its spare space.
  waiting_peak: Size = 0,
}
  claim 0 <= @mark <= largest_number - @prunable.size
  claim every number: Int {
    @prunable.has(number) == (@mark < number <= @mark + @prunable.size)
  }
  claim every number in @waiting { @mark + @prunable.size + 1 < number <= largest_number }

fn Track.has_record(self, number: Number) -> Bool { @prunable.has(number) or @waiting.has(number) }

fn Track.has(self, number: Number) -> Bool { number <= @mark or @has_record(number) }

fn Track.record_count(self) -> Int { @prunable.size + @waiting.size }

// Nothing more can be pruned when the message just past the mark hasn't been seen.
spec fn Track.is_pruned(self) -> Bool {
  not @prunable.has(@mark + 1) and not @waiting.has(@mark + 1)
}

spec fn Track.is_within(self, record_limit: Size) -> Bool {
  @prunable.size + @waiting.size <= record_limit or @is_pruned()
}

fn Track.prune(edit self) {
  claim every number: Number { @has(number) == (old self).has(number) }
  claim @is_pruned()

  @mark += @prunable.size
  @prunable = Set()
}

// The same as a copy that's then pruned, but it doesn't copy the records that would go.
fn Track.pruned(self) -> Track {
  claim every number: Number { result.has(number) == @has(number) }
  claim result.is_pruned()

  Track { mark: @mark + @prunable.size, waiting: @waiting, waiting_peak: @waiting_peak }
}

fn Track.add(edit self, added: Number, record_limit: Size) {
  claim every number: Number { @has(number) == (number == added or (old self).has(number)) }
  claim @is_within(record_limit)

  if not @has(added) { @waiting.add(added) }
  @waiting_peak = max(@waiting_peak, @waiting.size)
  while @waiting.swap_remove(@mark + @prunable.size + 1) {
    invariant every number in @waiting { @mark + @prunable.size < number <= largest_number }
    invariant every number: Number {
      (number <= @mark or @prunable.has(number) or @waiting.has(number))
        == (number == added or (old self).has(number))
    }

    @prunable.add(@mark + @prunable.size + 1)
  }

  // A set keeps its space as it empties, and every copy of it would then take as long as a full
  // one.
  if @waiting.size <= @waiting_peak / 2 {
    @waiting.shrink_to_fit()
    @waiting_peak = @waiting.size
  }

  if @record_count() > record_limit { @prune() }
}

pub type Seen { tracks: Map<Series, Track> }

pub fn Seen.new() -> Seen { Seen { tracks: Map() } }

pub fn Seen.has(self, id: MessageId) -> Bool {
  @tracks.get(id.series()) is some(track) and track.has(id.number)
}

// Returns false for an ID whose record has been pruned, as well as for one that was never seen.
pub fn Seen.has_record(self, id: MessageId) -> Bool {
  @tracks.get(id.series()) is some(track) and track.has_record(id.number)
}

// Each series has at most `record_limit` records, unless they all wait behind a missing message.
pub spec fn Seen.is_within(self, record_limit: Size) -> Bool {
  every _, track in @tracks { track.is_within(record_limit) }
}

// Records an ID, and prunes the records of its series if there are more than `record_limit`.
pub fn Seen.add(edit self, added: MessageId, record_limit: Size) {
  claim every id: MessageId { @has(id) == (id == added or (old self).has(id)) }
  claim if (old self).is_within(record_limit) { @is_within(record_limit) }

  @tracks.get_or_insert(added.series(), Track {}).add(added.number, record_limit)
}

// Prunes every record that can be pruned.
pub fn Seen.prune(edit self) {
  claim every id: MessageId { @has(id) == (old self).has(id) }
  claim @is_within(0)

  for _, edit track in @tracks { track.prune() }
}

// A copy with every record pruned that can be. It takes no longer for there being many of those.
pub fn Seen.pruned(self) -> Seen {
  claim every id: MessageId { result.has(id) == @has(id) }
  claim result.is_within(0)

  var tracks = Map<Series, Track>()
  tracks.reserve(@tracks.size)
  for series, track in @tracks {
    invariant every other: Series {
      tracks.has(other) == (@tracks.has(other) and not _rest.has(other))
    }

    invariant every other, kept in tracks {
      kept.is_pruned() and every number: Number { kept.has(number) == @tracks[other].has(number) }
    }

    tracks[series] = track.pruned()
  }

  Seen { tracks }
}

pub fn Seen.record_count(self) -> Int { @tracks.map((_, track) => track.record_count()).sum() }

// There's one mark for each series that has been heard from.
pub fn Seen.mark_count(self) -> Int { @tracks.size }
