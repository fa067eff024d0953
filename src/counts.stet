// A count for each message in an area. Each area's are kept apart, so that looking them up is no
// slower for there being many in other areas.
import ./message { AreaId, Message, MessageId }

// A count is wide enough for every item of every list in a map, so it can't overflow.
pub type Counts { areas: Map<AreaId, Map<MessageId, i128>> }

// Only a purge reads the counts, so a plain message's is left at 0.
pub fn is_counted(id: MessageId) -> Bool { id.area is not none }

pub spec fn count_in(messages: [Message], id: MessageId) -> Int {
  messages.count(message => message.id == id and is_counted(id))
}

pub fn Counts.new() -> Counts {
  claim every id: MessageId { result.of(id) == 0 }

  Counts { areas: Map() }
}

pub fn Counts.of(self, id: MessageId) -> i128 {
  area = id.area else return 0
  counts = @areas.get(area) else return 0
  counts.get(id) else 0
}

// A count that comes to 0 takes no space.
pub fn Counts.add(edit self, changed: MessageId, amount: Int) {
  proved require -(1 << 120) <= @of(changed) <= 1 << 120
  claim every id: MessageId {
    @of(id) == (old self).of(id) + if id == changed and is_counted(id) { amount } else { 0 }
  }

  area = changed.area else return
  if amount == 0 { return }
  edit counts = @areas.get_or_insert(area, Map())
  edit count = counts.get_or_insert(changed, 0)
  count += amount
  if count == 0 { counts.swap_remove(changed) }
}

type Step = Int where it == 1 or it == -1

// Counts each of the chosen messages up or down by one.
pub fn Counts.step_each(
  edit self,
  messages: [Message],
  step: Step,
  is_chosen: fn(MessageId) -> Bool,
) {
  proved require every id: MessageId { 0 <= @of(id) <= 1 << 112 }
  claim every id: MessageId {
    @of(id) == (old self).of(id) + if is_chosen(id) { step * count_in(messages, id) } else { 0 }
  }

  for index, message in messages {
    invariant every id: MessageId {
      @of(id)
        == (old self).of(id)
          + if is_chosen(id) { step * count_in(messages[..index], id) } else { 0 }
    }

    if is_counted(message.id) and is_chosen(message.id) { @add(message.id, step) }
  }
}
