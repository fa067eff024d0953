// Checks the report's numbers against the trace of the same run, and not against the ledger.
import ./parser
import ./tests/runs { Run }

const storm = """
  hosts a b c
  link a b
  link b c
  records 3
  at 0s every 10m write a Hi
  at 0s every 25m write c Hi
  at 0s every 1h call a b
  at 0s every 2h call c b
  at 0s randomly lose 20%
  at 0s randomly delay 20% up to 3h
  at 0s randomly repeat 40% up to 3h
  at 0s randomly drop 2%
  at 0s randomly crash 2% up to 2h
  end 3d
  """

// Counts the posts that came after a later message from the same origin.
fn count_out_of_order(lines: [Text], host: Str) -> Int {
  var earlier = List<(Text, Int)>(), count = 0
  for line in lines.filter(each => each.starts_with("{host} posts ")) {
    (origin, some(digits)) = line.words().list()[2].cut(':') else panic("a post has an ID")
    number = digits.to_int() else panic("an ID has a number")
    if earlier.any(post => post.0 == origin and post.1 > number) { count += 1 }
    earlier.push((origin, number))
  }

  count
}

test "the totals are those of the trace" {
  run = Run.of(storm + "\nseed {each(1..=3)}")
  ledger = run.ledger()
  lines = run.trace().map(line => copy line[13..])
  totals = [
    "connects", "drops", "modem busy", "no answer", "is lost", "is delayed", "be repeated",
  ].map(words => lines.count(line => line.contains(words)))
  expect not totals.has(0)
  expect traffic(ledger.traffic).lines() == [
    "Calls: {totals[0]} connected, {totals[1]} dropped, {totals[2]} busy, {totals[3]} unanswered.",
    "Packets: {totals[4]} lost, {totals[5]} delayed, {totals[6]} repeated.",
  ]

  rows = hosts(run.scenario, ledger, run.disks).lines().map(row => row.words().list().join(" "))
  for index, host in ["a", "b", "c"] {
    own = lines.filter(line => line.starts_with("{host} "))
    counts = [
      own.count(line => line.contains("writes") or line.contains("posts")),
      count_out_of_order(lines, host),
      own.count(line => line.contains("refuses")),
      own.count(line => line.contains("its record was pruned")),
      own.count(line => line.contains("crashes")),
      run.disks[index].seen.record_count(),
      run.disks[index].seen.mark_count(),
      run.disks[index].queued_count(),
    ]

    expect rows[index + 1] == "{host} {counts.map(count => "{count}").join(" ")}"
  }
}

test "a message that was never written can't send escape codes to the terminal" {
  expect unwritten(parser.parse(storm), HostId(0), "\u{1b}[2J")
    == "Never written, because a was down: \u{fffd}[2J\n"
}

fn area_lines(text: Str) -> List<Text> {
  run = Run.of(text)
  areas(run.scenario, run.ledger()).lines().map(line => copy line)
}

test "an area's counts have commas, and include the messages that were never written" {
  orders = "at 1s every 1s until 1200s write a/local Hi\nat 1101s crash a for 1d\nat 0s write a Hi"
  expect area_lines("hosts a\narea local a\nend 1h\n" + orders)
    == ["Area local: 1,101 of 1,200 messages reached its 1 host."]
}

test "a split area's hosts and groups go in the order that the hosts were declared" {
  links = "link b e\nlink e d\nlink a f\nlink a c\nlink c b\n"
  expect area_lines("hosts a b c d e f g\nend 1h\narea chess g f e d b a\n" + links)
    == ["Area chess: 0 of 0 messages reached its 6 hosts.", "Area chess is split: a f | b d e | g"]
}
