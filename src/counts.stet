// A count for each message in an area. Each area's are kept apart, so that looking them up is no
// slower for there being many in other areas.
import ./message { AreaId, MessageId }

// A count is wide enough for every item of every list in a map, so it can't overflow.
pub type Counts { areas: Map<AreaId?, Map<MessageId, i128>> }

pub fn Counts.new() -> Counts {
  claim every id: MessageId { result.of(id) == 0 }

  Counts { areas: Map() }
}

pub fn Counts.of(self, id: MessageId) -> i128 {
  counts = @areas.get(id.area) else return 0
  counts.get(id) else 0
}

// Plain messages aren't counted, and a count that comes to 0 takes no space.
pub fn Counts.add(edit self, changed: MessageId, amount: Int) {
  proved require changed.area is none or -(1 << 120) <= @of(changed) <= 1 << 120
  claim every id: MessageId {
    id.area is none or @of(id) == (old self).of(id) + if id == changed { amount } else { 0 }
  }

  if changed.area is none or amount == 0 { return }
  edit counts = @areas.get_or_insert(changed.area, Map())
  edit count = counts.get_or_insert(changed, 0)
  count += amount
  if count == 0 { counts.swap_remove(changed) }
}
