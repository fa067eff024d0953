import ./message { AreaId, HostId }

fn id(origin: Size, number: Number) -> MessageId { MessageId { origin: HostId(origin), number } }

test "an ID is still known after its record is pruned" {
  var seen = Seen()
  seen.add(id(0, 1), 10)
  expect seen.has_record(id(0, 1))

  seen.prune()
  expect seen.has(id(0, 1)) and not seen.has_record(id(0, 1))
  expect not seen.has(id(0, 2)) and not seen.has(id(1, 1))
}

test "pruning stops at a gap, and goes on once the gap is filled" {
  var seen = Seen()
  for number in [1, 3, 4] { seen.add(id(0, number), 0) }
  expect not seen.has(id(0, 2))
  expect seen.record_count() == 2

  seen.add(id(0, 2), 0)
  expect seen.record_count() == 0 and seen.mark_count() == 1
}

test "records are pruned as soon as an origin has more than the limit" {
  var seen = Seen()
  for number in 1..=3 { seen.add(id(0, number), 3) }
  seen.add(id(1, 1), 3)
  expect seen.record_count() == 4

  seen.add(id(0, 4), 3)
  expect seen.record_count() == 1
}

test "each of an origin's areas has its own mark, gaps and limit" {
  chess = AreaId(0)
  var seen = Seen()
  for number in [2, 3] { seen.add(MessageId { ..id(0, number), area: chess }, 1) }
  seen.add(id(0, 1), 1)
  expect seen.record_count() == 3 and seen.mark_count() == 2
  expect not seen.has(id(0, 2)) and not seen.has(MessageId { ..id(0, 1), area: chess })

  seen.add(id(0, 2), 1)
  expect seen.record_count() == 2
}

// With so few IDs, generated steps often repeat one or fill a gap.
type FewOrigins = Int where 0 <= it < 2
type FewNumbers = Int where 1 <= it <= 6
type SmallLimit = Int where 0 <= it <= 3
type Step = add(FewOrigins, is_plain: Bool, FewNumbers) | prune

fn id_in(origin: Size, is_plain: Bool, number: Number) -> MessageId {
  MessageId { ..id(origin, number), area: if is_plain { none } else { AreaId(0) } }
}

fn expect_just(seen: Seen, model: [MessageId]) {
  for origin in 0..3 {
    for number in 1..=7 {
      for asked in [id_in(origin, true, number), id_in(origin, false, number)] {
        expect seen.has(asked) == model.has(asked)
      }
    }
  }
}

test "it answers like a list that's never pruned, and so do its old copies" (
  steps: List<Step>,
  limit: SmallLimit,
) {
  var seen = Seen(), model = List<MessageId>(), copies = List<(Seen, Size)>()
  for step in steps {
    match step {
      :add(origin, is_plain, number) => {
        seen.add(id_in(origin, is_plain, number), limit)
        model.push(id_in(origin, is_plain, number))
      }
      :prune => seen.prune()
    }

    expect_just(seen, model)
    copies.push((seen, model.size))
  }

  for (earlier, size) in copies { expect_just(earlier, model[..size]) }
}
