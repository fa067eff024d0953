// The IDs that a host has seen. A real host would keep a record of each new ID, and prune an
// unbroken run of records to one mark for their series, which says "everything up to here". A mark
// never steps over a gap, so pruning doesn't change the answer for any ID.
//
// Here such a run is just a count, and only the records behind a gap are stored one by one. So
// pruning changes what the report counts as records, but frees no memory.
import ./message { AreaId, HostId, MessageId, Number, largest_number }

// What has been seen of one series: every number up to `mark`, and those that have a record.
type Track {
  mark: Int = 0,
  // How many records run on from the mark with no gap. That says which they are.
  prunable_count: Int = 0,
  // The records that wait behind a missing message.
  waiting: Set<Int> = Set(),
  // The most that have waited at once since that set last gave back its spare space.
  waiting_peak: Size = 0,
}
  claim 0 <= @mark <= @mark + @prunable_count <= largest_number
  claim every number in @waiting { @mark + @prunable_count + 1 < number <= largest_number }

fn Track.has_record(self, number: Number) -> Bool {
  @mark < number <= @mark + @prunable_count or @waiting.has(number)
}

fn Track.has(self, number: Number) -> Bool { number <= @mark or @has_record(number) }

fn Track.record_count(self) -> Int { @prunable_count + @waiting.size }

// Nothing more can be pruned when the message just past the mark hasn't been seen.
spec fn Track.is_pruned(self) -> Bool { @prunable_count == 0 and not @waiting.has(@mark + 1) }

spec fn Track.is_within(self, record_limit: Size) -> Bool {
  @prunable_count + @waiting.size <= record_limit or @is_pruned()
}

fn Track.prune(edit self) {
  claim every number: Number { @has(number) == (old self).has(number) }
  claim @is_pruned()

  @mark += @prunable_count
  @prunable_count = 0
}

fn Track.add(edit self, added: Number, record_limit: Size) {
  claim every number: Number { @has(number) == (number == added or (old self).has(number)) }
  claim @is_within(record_limit)

  if not @has(added) { @waiting.add(added) }
  @waiting_peak = max(@waiting_peak, @waiting.size)
  while @waiting.swap_remove(@mark + @prunable_count + 1) {
    invariant every number: Number {
      (number <= @mark + @prunable_count or @waiting.has(number))
        == (number == added or (old self).has(number))
    }

    @prunable_count += 1
  }

  // A set keeps its space as it empties, and every copy of it would then take as long as a full
  // one.
  if @waiting.size <= @waiting_peak / 2 {
    @waiting.shrink_to_fit()
    @waiting_peak = @waiting.size
  }

  if @waiting.size > record_limit - @prunable_count { @prune() }
}

// One origin's tracks, by area.
type Tracks = Frozen<Map<AreaId?, Track>>

// Copies share their tracks, so a hello or a receipt costs nothing to make. If a late packet still
// holds a copy when an ID is added, just the map of origins and that origin's tracks are copied.
pub type Seen { origins: Frozen<Map<HostId, Tracks>> }

pub fn Seen.new() -> Seen { Seen { origins: Frozen.of(Map()) } }

fn Seen.track(self, id: MessageId) -> read Track? { (try @origins.get(id.origin)).get(id.area) }

pub fn Seen.has(self, id: MessageId) -> Bool { @track(id) is some(track) and track.has(id.number) }

// Returns false for an ID whose record has been pruned, as well as for one that was never seen.
pub fn Seen.has_record(self, id: MessageId) -> Bool {
  @track(id) is some(track) and track.has_record(id.number)
}

// Each series has at most `record_limit` records, unless they all wait behind a missing message.
pub spec fn Seen.is_within(self, record_limit: Size) -> Bool {
  every _, tracks in @origins.value {
    every _, track in tracks.value { track.is_within(record_limit) }
  }
}

// Records an ID, and prunes the records of its series if there are more than `record_limit`.
pub fn Seen.add(edit self, added: MessageId, record_limit: Size) {
  claim every id: MessageId { @has(id) == (id == added or (old self).has(id)) }
  claim if (old self).is_within(record_limit) { @is_within(record_limit) }

  @origins.edit_value(origins => {
    origins.get_or_insert_by(added.origin, () => Frozen.of(Map())).edit_value(tracks => {
      tracks.get_or_insert(added.area, Track {}).add(added.number, record_limit)
    })
  })
}

// Prunes every record that can be pruned.
pub fn Seen.prune(edit self) {
  claim every id: MessageId { @has(id) == (old self).has(id) }
  claim @is_within(0)

  @origins.edit_value(origins => {
    for _, edit shared_tracks in origins {
      // Tracks with nothing to prune stay shared.
      if shared_tracks.any((_, track) => track.prunable_count > 0) {
        shared_tracks.edit_value(tracks => {
          for _, edit track in tracks { track.prune() }
        })
      }
    }
  })
}

pub fn Seen.record_count(self) -> Int {
  @origins.map((_, tracks) => tracks.map((_, track) => track.record_count()).sum()).sum()
}

// There's one mark for each series that has been heard from.
pub fn Seen.mark_count(self) -> Int { @origins.map((_, tracks) => tracks.size).sum() }
