import ./parser

const a = HostId(0)
const b = HostId(1)

fn message(number: Int, text: Str = "Hi") -> Message {
  Message { id: MessageId { origin: a, number }, text: Frozen.of(copy text), path: Frozen.of([a]) }
}

fn ledger_of(events: [Event]) -> Ledger {
  var ledger = Ledger(parser.parse("hosts a b\narea chess a b\narea local a\nend 1d"))
  for at, event in events { ledger.add(at, event) }
  ledger
}

test "a run is delivered once every message is at every host" {
  expect ledger_of([]).verdict() == :delivered
  expect ledger_of([:written(a, message(1))]).verdict() == :undelivered
  expect ledger_of([:written(a, message(1)), :posted(b, message(1))]).verdict() == :delivered
}

test "counts posts that are out of order, and refusals" {
  ledger = ledger_of([
    :written(a, message(1)),
    :written(a, message(2)),
    :posted(b, message(2)),
    :posted(b, message(1)),
    :refused(b, message(1).id, false),
    :refused(b, message(2).id, true),
  ])

  expect ledger.tallies == [
    Tally { posted: 2 },
    Tally { posted: 2, out_of_order: 1, refused: 2, refused_after_pruning: 1 },
  ]
}

fn chess_move(number: Int) -> Message {
  Message {
    id: MessageId { origin: a, area: AreaId(0), number },
    text: Frozen.of("Move"),
    path: Frozen.of([a]),
  }
}

test "a post is out of order only within its own area" {
  messages = [message(1), message(2), chess_move(1), chess_move(2)]
  written = messages.map(each => Event.written(a, each))
  ledger = ledger_of(written + [0, 1, 3, 2].map(index => Event.posted(b, messages[index])))
  expect ledger.tallies == [Tally { posted: 4 }, Tally { posted: 4, out_of_order: 1 }]
}

// Returns what's wrong with an event that follows one message's arrival at both hosts.
fn breaches(event: Event) -> List<Breach> {
  ledger =
    ledger_of([:written(a, message(1)), :posted(b, message(1)), :written(a, message(2)), event])
  expect ledger.verdict() == :rule_broken
  ledger.violations.map(violation => violation.breach)
}

test "catches a host that breaks a rule" {
  expect breaches(:posted(each(a, b), message(1))) == [:posted_twice]
  expect breaches(:written(a, message(1, "Another"))) == [:reused_id]
  expect breaches(:refused(b, message(2).id, true)) == [:refused_new]
  expect breaches(:posted(b, message(2, "Garbled"))) == [:invented]
  expect breaches(:posted(b, message(3))) == [:invented]
}

test "catches a post from an area that its host doesn't carry" {
  local = Message {
    id: MessageId { origin: a, area: AreaId(1), number: 1 },
    text: Frozen.of("Hi"),
    path: Frozen.of([a]),
  }

  expect ledger_of([:written(a, local)]).verdict() == :delivered
  expect ledger_of([:written(a, local), :posted(b, local)]).violations.map(each => each.breach)
    == [:not_carried]
}
