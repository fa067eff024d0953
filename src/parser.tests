const a = HostId(0)
const b = HostId(1)

test "reads hosts, links, settings and orders" {
  text = """
    # A comment, and then a blank line.

    hosts a b
    hosts c
    link a b
    records 3
    seed 42
    at 1m write a Hello,  world # 1
    at 0s every 1h until 1d call b a
      at 2s every 2s prune b
    end 2d
    """

  expect parse(text) == Scenario {
    sites: [
      Site { name: "a", neighbors: [b] },
      Site { name: "b", neighbors: [a] },
      Site { name: "c" },
    ],
    record_limit: 3,
    seed: 42,
    orders: [
      Order { start: 60, action: :write(a, Draft { text: "Hello,  world # 1" }) },
      Order { start: 0, period: 3600, until: 86_400, action: :call(b, a) },
      Order { start: 2, period: 2, action: :prune(b) },
    ],
    end: 172_800,
  }
}

// Returns what's wrong with a line that's added to a valid scenario.
fn problem(line: Str) -> Text {
  _ = parse("hosts a b c\nlink a b\nend 1d\n{line}") catch e {
    expect e.line_number == 4
    return e.problem
  }

  "nothing"
}

test "says what's wrong with a line" {
  expect problem("host d")
    == `expected hosts, link, area, records, seed, at or end, but found "host"`
  expect problem("hosts a") == "there's already a host named a"
  expect problem("hosts d:1").starts_with("expected a name")
  expect problem("link a a") == "a host can't be linked to itself"
  expect problem("link b a") == "these hosts are already linked"
  expect problem("link a d") == "expected a host from an earlier `hosts` line, but found \"d\""
  expect problem("link a c b") == `expected the end of the line, but found "b"`
  expect problem("records -1") == `expected a count, but found "-1"`
  expect problem("end 2d") == "`end` has already been given"
  expect problem("at noon prune a") == `expected a time such as 90s, 2h or 1d12h, but found "noon"`
  expect problem("at 1h every 0s prune a") == `expected a time of 1s or more, but found "0s"`
  expect problem("at 2h every 1h until 1h prune a") == "`until` is before the start"
  expect problem("at 1h call a c") == "no earlier line links a and c"
  expect problem("at 1h write a") == "expected the text of a message, but the line ends"
  expect problem("at 1h randomly melt 1%").starts_with("expected one of lose, delay, repeat, drop")
  expect problem("at 1h randomly lose {each("101%", "-1%", "5", "nan%")}")
    .starts_with("expected a chance")
  expect problem("at 1h randomly delay 0.5%") == "expected `up`, but the line ends"
  expect problem("at 1h crash a 2h") == "expected `for`, but found \"2h\""
  expect problem("at 1h cut a c for 1h") == "no earlier line links a and c"
  expect problem("at 1h lose {each("a", "a:0", "d:1", "a:x")} to b")
    .starts_with("expected a message ID")
  expect problem("at 1h lose a:1 to a") == "a message is never sent back to its origin"
  expect problem("at 1h delay a:1 to b") == "expected `by`, but the line ends"
  expect problem("at 1d1s prune a") == "the run ends before this"
  expect problem("at 1d prune a") == "nothing"
}

test "a scenario needs hosts and an end" {
  expect parse(each("", "end 1d", "hosts a")) fails Invalid { line_number: none, .. }
}

test "any line is read or refused without a panic" (start: Text, rest: Text) {
  keyword = each("", "hosts ", "link a ", "records ", "at ", "at 1h ", "at 1h write a ")
  _ = parse("hosts a b\nend 1d\n{keyword}{start} {rest}") catch _ { return }
}

fn order_of(line: Str) -> Order { parse("hosts a b\nlink a b\nend 1d\n{line}").orders[0] }

test "reads each fault with its chance and its time" {
  expect order_of("at 0s randomly lose 12.5%").action
    == :randomly(:lose, Risk { probability: 0.125 })
  expect order_of("at 0s randomly crash 50% up to 5d").action
    == :randomly(:crash, Risk { probability: 0.5, longest: 432_000 })
  expect order_of("at 0s crash b for 3d").action == :crash(b, 259_200)
  expect order_of("at 0s cut b a for 3d").action == :cut(b, a, 259_200)
  expect order_of("at 0s delay a:12 to b by 3d").action == :trap(
    Target { message: MessageId { origin: a, number: 12 }, to: b },
    Trap { id: TrapId(4), effect: :delay(259_200) },
  )
}

test "`until` may be the start itself" {
  expect order_of("at 1h every 1h until 1h calm").until == 3600
}

test "a name may have digits, dots, dashes and underscores, and its case matters" {
  expect problem("hosts A Node-1.east_2") == "nothing"
  expect problem("at 1h prune A").starts_with("expected a host")
  expect problem("hosts é").starts_with("expected a name")
}

const chess = AreaId(0)
const modems = AreaId(1)
const two_areas = "hosts a b c\narea chess b a\narea modems b\nend 1d\n"

test "reads areas, and the writes and IDs that name them" {
  scenario = parse(two_areas + "at 0s write a/chess e4/e5\nat 0s lose b/modems:2 to c")
  expect scenario.areas
    == [Area { name: "chess", hosts: [a, b] }, Area { name: "modems", hosts: [b] }]
  expect scenario.sites.map(site => copy site.areas) == [[chess], [chess, modems], []]
  expect scenario.orders[0].action == :write(a, Draft { text: "e4/e5", area: chess })
  expect scenario.traps()[0].0.message == MessageId { origin: b, area: modems, number: 2 }
}

// Returns what's wrong with the first of these lines, when they follow `two_areas`.
fn area_problem(lines: Str) -> Text {
  _ = parse(two_areas + lines) catch e {
    expect e.line_number == 5
    return e.problem
  }

  "nothing"
}

test "says what's wrong with an area" {
  expect area_problem("area chess c") == "there's already an area named chess"
  expect area_problem("area news")
    == "expected a host from an earlier `hosts` line, but the line ends"
  expect area_problem("area news a d").starts_with("expected a host")
  expect area_problem("area news a b a") == "a is named twice"
  expect area_problem(each("area", "area a/b a", "area é a")).starts_with("expected a name")
  expect area_problem(each("area a a", "area Chess a")) == "nothing"
}

test "an area has to be declared before it's named" {
  action = each("write a/news Hi", "lose a/news:1 to b", "delay a/news:1 to b by 1h")
  expect area_problem("at 0s {action}\narea news a") == "no earlier line declares an area \"news\""
  expect area_problem("at 0s write {each("a/", "a/chess/", "a/chess:1")} Hi")
    .starts_with("no earlier line")
  expect area_problem("at 0s write {each("d/chess", "/chess")} Hi").starts_with("expected a host")
}

test "a host can't write in an area that it never carries" {
  expect area_problem("at 0s write a/modems Hi") == "a never carries modems"
}

test "a join makes its host one of the area's, but not from the start" {
  scenario = parse(two_areas + "at 1h join a modems\nat 2h join a modems\nat 0s join b modems")
  expect scenario.orders[0].action == :join(a, modems)
  expect scenario.area(modems).hosts == [a, b] and scenario.sites[0].areas == [chess]
  expect area_problem("at 0s join a news\narea news a")
    == "no earlier line declares an area \"news\""
  expect area_problem("at 0s join a").starts_with("expected a name")
  expect area_problem("at 0s join d chess").starts_with("expected a host")
}

test "a write can't start before its host's first join, by time and then by line" {
  write = "at 1h {each("", "every 1h ")}write c/chess Hi\n"
  expect area_problem(write + "at {each("1h", "1h1s")} join c chess") == "c hasn't yet joined chess"
  expect area_problem(write + "at 0s join c modems") == "c never carries chess"
  expect area_problem(write + "at 2h join c chess\nat 59m59s join c chess") == "nothing"
  expect area_problem("at 1h join c chess\n" + write + "at 1h join c chess") == "nothing"
  expect area_problem("at 0s write a/chess Hi\nat {each("0s", "1h")} join a chess") == "nothing"
}

test "a purge names any host and a declared area, and doesn't make that host one of the area's" {
  scenario = parse(two_areas + "at 1h purge a modems")
  expect scenario.orders[0].action == :purge(a, modems) and scenario.area(modems).hosts == [b]
  expect area_problem("at 0s purge a news\narea news a")
    == `no earlier line declares an area "news"`
  expect area_problem("at 0s purge a").starts_with("expected a name")
  expect area_problem("at 0s purge {each("d chess", "a/chess")}").starts_with("expected a host")
  expect area_problem("at 0s purge a chess modems").starts_with("expected the end of the line")
}
