// Reads a scenario file. README.md describes the format.
import ./clock { Period, Seconds }
import ./faults { Fate, Fault, Probability, Risk, Trap }
import ./message { Draft, HostId, MessageId, Number }
import ./scenario { Action, Order, Scenario, Site }

// `line_number` is none for a mistake in the file as a whole.
pub data Invalid { line_number: Int?, problem: Text }

// The part of a line that hasn't been read yet.
type Line { number: Int, rest: Str }

fn Line.invalid(self, problem: Str) -> Invalid { Invalid { line_number: @number, problem } }

// Returns the next word without reading it, or "" at the end of the line.
fn Line.peek(self) -> Str { @rest.words().first() else "" }

fn Line.skip_word(edit self) { @rest = @rest[@peek().size..].trim_start() }

fn Line.unexpected(self, wanted: Str) -> Invalid {
  found = if @rest.is_empty() { "the line ends" } else { "found \"{@peek()}\"" }
  @invalid("expected {wanted}, but {found}")
}

// Reads the next word if it's this one.
fn Line.accept(edit self, keyword: Str) -> Bool {
  if @peek() != keyword { return false }
  @skip_word()
  true
}

fn Line.keyword(edit self, keyword: Str) {
  if not @accept(keyword) { fail @unexpected("`{keyword}`") }
}

// Reads the next word as whatever `convert` makes of it.
fn Line.value<T: Owned>(edit self, wanted: Str, convert: fn(Str) -> T?) -> T {
  value = convert(@peek()) else fail @unexpected(wanted)
  @skip_word()
  value
}

fn Line.time(edit self) -> Seconds { @value("a time such as 90s, 2h or 1d12h", clock.parse) }

fn Line.period(edit self) -> Period {
  @value("a time of 1s or more", word => Period.of(try clock.parse(word)))
}

fn Line.period_after(edit self, keyword: Str) -> Period {
  @keyword(keyword)
  @period()
}

fn Line.text(edit self) -> Text {
  if @rest.is_empty() { fail @unexpected("the text of a message") }
  replace(edit @rest, "")
}

fn as_probability(word: Str) -> Probability? {
  percent = try word.strip_suffix("%")
  Probability.of((try percent.to_float()) / 100.0)
}

fn Line.random_fault(edit self) -> Action {
  fault = @value("one of {Fault.all.map(each => each.name).join(", ")}", Fault.from_name)
  probability = @value("a chance from 0% to 100%", as_probability)
  if not fault.takes_time { return :randomly(fault, Risk { probability }) }

  @keyword("up")
  :randomly(fault, Risk { probability, longest: @period_after("to") })
}

const name_characters = ascii_set_where(c => c.is_letter() or c.is_digit() or c is '-' | '_' | '.')

fn as_name(word: Str) -> Text? {
  if word.is_empty() or not word.bytes.all(c => name_characters.has(c)) { none } else { word }
}

type Parser {
  scenario: Scenario = Scenario {},
  hosts_by_name: Map<Text, HostId> = Map(),
  // Each link, under both orders of its ends.
  links: Set<(HostId, HostId)> = Set(),
  // The settings that have been given, since each may be given only once.
  settings: Set<Text> = Set(),
  // The start and line number of each order, to check once the end is known.
  starts: List<(Seconds, Int)> = [],
}

fn Parser.host(self, edit line: Line) -> HostId {
  line.value("a host from an earlier `hosts` line", word => copy @hosts_by_name.get(word))
}

fn Parser.is_linked(self, a: HostId, b: HostId) -> Bool { @links.has((a, b)) }

fn Parser.check_linked(self, line: Line, a: HostId, b: HostId) {
  if not @is_linked(a, b) {
    fail line.invalid("no earlier line links {@scenario.name(a)} and {@scenario.name(b)}")
  }
}

fn Parser.linked_hosts(self, edit line: Line) -> (HostId, HostId) {
  a = @host(edit line)
  b = @host(edit line)
  @check_linked(line, a, b)
  (a, b)
}

fn Parser.as_message_id(self, word: Str) -> MessageId? {
  (name, number) = word.cut(':')
  MessageId {
    origin: try @hosts_by_name.get(name),
    number: try Number.of(try (try number).parse_digits(10)),
  }
}

// Reads words such as "attic:3 to barn".
fn Parser.target(self, edit line: Line) -> (MessageId, HostId) {
  id = line.value("a message ID, as in HOST:1", word => @as_message_id(word))
  line.keyword("to")
  to = @host(edit line)
  if to == id.origin {
    fail line.invalid("a message is never sent back to its origin")
  }

  (id, to)
}

fn Parser.action(self, edit line: Line) -> Action {
  if line.accept("write") {
    author = @host(edit line)
    :write(author, Draft { text: line.text() })
  } else if line.accept("call") {
    (caller, callee) = @linked_hosts(edit line)
    :call(caller, callee)
  } else if line.accept("prune") {
    :prune(@host(edit line))
  } else if line.accept("crash") {
    victim = @host(edit line)
    :crash(victim, line.period_after("for"))
  } else if line.accept("cut") {
    (a, b) = @linked_hosts(edit line)
    :cut(a, b, line.period_after("for"))
  } else if line.accept("lose") {
    (id, to) = @target(edit line)
    :trap(Trap { id, to, fate: Fate { is_lost: true }, line_number: line.number })
  } else if line.accept("delay") {
    (id, to) = @target(edit line)
    fate = Fate { delay: line.period_after("by") }
    :trap(Trap { id, to, fate, line_number: line.number })
  } else if line.accept("repeat") {
    (id, to) = @target(edit line)
    fate = Fate { repeat: line.period_after("after") }
    :trap(Trap { id, to, fate, line_number: line.number })
  } else if line.accept("randomly") {
    line.random_fault()
  } else if line.accept("calm") {
    :calm
  } else {
    fail line.unexpected("write, call, prune, crash, cut, lose, delay, repeat, randomly or calm")
  }
}

fn Parser.add_hosts(edit self, edit line: Line) {
  loop {
    name = line.value("a name made of letters, digits, dots, dashes and underscores", as_name)
    if @hosts_by_name.has(name) { fail line.invalid("there's already a host named {name}") }
    @hosts_by_name[name] = HostId(@scenario.sites.size)
    @scenario.sites.push(Site { name })
    if line.rest.is_empty() { return }
  }
}

fn Parser.add_link(edit self, edit line: Line) {
  a = @host(edit line)
  b = @host(edit line)
  if a == b { fail line.invalid("a host can't be linked to itself") }
  if @is_linked(a, b) { fail line.invalid("these hosts are already linked") }
  for (host, neighbor) in [(a, b), (b, a)] {
    @links.add((host, neighbor))
    @scenario.sites[Int(host)].neighbors.push(neighbor)
  }
}

fn Parser.add_order(edit self, edit line: Line) {
  start = line.time()
  period: Period? = if line.accept("every") { line.period() } else { none }
  until: Seconds? = if period is not none and line.accept("until") { line.time() } else { none }
  if until is some(last) and last < start { fail line.invalid("`until` is before the start") }

  @scenario.orders.push(Order { start, period, until, action: @action(edit line) })
  @starts.push((start, line.number))
}

fn Parser.accept_setting(edit self, edit line: Line, name: Str) -> Bool {
  if not line.accept(name) { return false }
  if not @settings.add(name) { fail line.invalid("`{name}` has already been given") }
  true
}

fn Parser.add_line(edit self, edit line: Line) {
  if line.accept("hosts") {
    @add_hosts(edit line)
  } else if line.accept("link") {
    @add_link(edit line)
  } else if line.accept("at") {
    @add_order(edit line)
  } else if @accept_setting(edit line, "records") {
    @scenario.record_limit = line.value("a count", word => Size.of(try word.parse_digits(10)))
  } else if @accept_setting(edit line, "seed") {
    @scenario.seed = line.value("a whole number", word => word.to_int())
  } else if @accept_setting(edit line, "end") {
    @scenario.end = line.time()
  } else {
    fail line.unexpected("hosts, link, records, seed, at or end")
  }

  if not line.rest.is_empty() { fail line.unexpected("the end of the line") }
}

fn Parser.check_complete(self) {
  if @scenario.sites.is_empty() {
    fail Invalid { line_number: none, problem: "there's no `hosts` line" }
  }

  if not @settings.has("end") {
    fail Invalid { line_number: none, problem: "there's no `end` line to say when the run stops" }
  }

  for (start, line_number) in @starts {
    if start > @scenario.end {
      fail Invalid { line_number, problem: "the run ends before this" }
    }
  }
}

pub fn parse(text: Str) -> Scenario {
  var parser = Parser {}
  for index, content in text.lines() {
    var line = Line { number: index + 1, rest: content.trim() }
    if not (line.rest.is_empty() or line.rest.starts_with("#")) { parser.add_line(edit line) }
  }

  parser.check_complete()
  parser.scenario
}
