// Reads a scenario file. README.md describes the format.
import ./clock { Period, Seconds }
import ./faults { Effect, Fault, Probability, Risk, Target, Trap, TrapId }
import ./message { AreaId, Draft, HostId, MessageId, Number, Series }
import ./scenario { Action, Area, Order, Scenario, Site }

// `line_number` is none for a mistake in the file as a whole.
pub data Invalid { line_number: Int?, problem: Text }

// The part of a line that hasn't been read yet.
type Line { number: Int, rest: Str }

fn Line.invalid(self, problem: Str) -> Invalid { Invalid { line_number: @number, problem } }

// Returns the next word without reading it, or "" at the end of the line.
fn Line.peek(self) -> Str { @rest.words().first() else "" }

fn Line.skip_word(edit self) { @rest = @rest[@peek().size..].trim_start() }

fn Line.unexpected(self, wanted: Str) -> Invalid {
  found = if @rest.is_empty() { "the line ends" } else { "found \"{@peek()}\"" }
  @invalid("expected {wanted}, but {found}")
}

// Reads the next word if it's this one.
fn Line.accept(edit self, keyword: Str) -> Bool {
  if @peek() != keyword { return false }
  @skip_word()
  true
}

fn Line.keyword(edit self, keyword: Str) {
  if not @accept(keyword) { fail @unexpected("`{keyword}`") }
}

// Reads the next word as whatever `convert` makes of it.
fn Line.value<T: Owned>(edit self, wanted: Str, convert: fn(Str) -> T?) -> T {
  value = convert(@peek()) else fail @unexpected(wanted)
  @skip_word()
  value
}

fn Line.time(edit self) -> Seconds { @value("a time such as 90s, 2h or 1d12h", clock.parse) }

fn Line.period(edit self) -> Period {
  @value("a time of 1s or more", word => Period.of(try clock.parse(word)))
}

fn Line.period_after(edit self, keyword: Str) -> Period {
  @keyword(keyword)
  @period()
}

fn Line.text(edit self) -> Text {
  if @rest.is_empty() { fail @unexpected("the text of a message") }
  replace(edit @rest, "")
}

fn as_probability(word: Str) -> Probability? {
  percent = try word.strip_suffix("%")
  Probability.of((try percent.to_float()) / 100.0)
}

fn Line.random_fault(edit self) -> Action {
  fault = @value("one of {Fault.all.map(each => each.name).join(", ")}", Fault.from_name)
  probability = @value("a chance from 0% to 100%", as_probability)
  if not fault.takes_time { return :randomly(fault, Risk { probability }) }

  @keyword("up")
  :randomly(fault, Risk { probability, longest: @period_after("to") })
}

const name_characters = ascii_set_where(c => c.is_letter() or c.is_digit() or c is '-' | '_' | '.')

fn as_name(word: Str) -> Text? {
  if word.is_empty() or not word.bytes.all(c => name_characters.has(c)) { none } else { word }
}

fn Line.name(edit self) -> Text {
  @value("a name made of letters, digits, dots, dashes and underscores", as_name)
}

// A time and a line number, since the order of the file decides within a second.
type Start = (Seconds, Int)

type Parser {
  scenario: Scenario = Scenario {},
  hosts_by_name: Map<Text, HostId> = Map(),
  areas_by_name: Map<Text, AreaId> = Map(),
  // When each host first carries each of its areas.
  carried_from: Map<(HostId, AreaId), Start> = Map(),
  // Each link, under both orders of its ends.
  links: Set<(HostId, HostId)> = Set(),
  // The settings that have been given, since each may be given only once.
  settings: Set<Text> = Set(),
  // The start of each order, to check once the whole file has been read.
  starts: List<Start> = [],
}

const known_host = "a host from an earlier `hosts` line"

fn Parser.host(self, edit line: Line) -> HostId {
  line.value(known_host, word => copy @hosts_by_name.get(word))
}

fn Parser.area_named(self, line: Line, name: Str) -> AreaId {
  copy @areas_by_name.get(name)
    else fail line.invalid("no earlier line declares an area \"{name}\"")
}

// Takes a word such as "attic" or "attic/chess". Returns none if there's no such host.
fn Parser.as_series(self, line: Line, word: Str) -> Series? {
  (host, area) = word.cut('/')
  origin = try copy @hosts_by_name.get(host)
  Series { origin, area: area.map(name => @area_named(line, name)) }
}

fn Parser.series(self, edit line: Line) -> Series {
  series = @as_series(line, line.peek()) else fail line.unexpected(known_host)
  line.skip_word()
  series
}

fn Parser.is_linked(self, a: HostId, b: HostId) -> Bool { @links.has((a, b)) }

fn Parser.check_linked(self, line: Line, a: HostId, b: HostId) {
  if not @is_linked(a, b) {
    fail line.invalid("no earlier line links {@scenario.name(a)} and {@scenario.name(b)}")
  }
}

fn Parser.linked_hosts(self, edit line: Line) -> (HostId, HostId) {
  a = @host(edit line)
  b = @host(edit line)
  @check_linked(line, a, b)
  (a, b)
}

fn Parser.as_message_id(self, line: Line, word: Str) -> MessageId? {
  (name, number) = word.cut(':')
  Series { origin, area } = try @as_series(line, name)
  MessageId { origin, area, number: try Number.of(try (try number).parse_digits(10)) }
}

// Reads words such as "attic:3 to barn".
fn Parser.target(self, edit line: Line) -> Target {
  id = @as_message_id(line, line.peek()) else fail line.unexpected("a message ID, as in HOST:1")
  line.skip_word()
  line.keyword("to")
  to = @host(edit line)
  if to == id.origin {
    fail line.invalid("a message is never sent back to its origin")
  }

  Target { message: id, to }
}

// Reads the rest of a `lose`, `delay` or `repeat` order. `effect` reads what follows its target.
fn Parser.trap(self, edit line: Line, effect: fn(edit Line) -> Effect fails Invalid) -> Action {
  target = @target(edit line)
  :trap(target, Trap { id: TrapId(line.number), effect: effect(edit line) })
}

fn Parser.action(self, edit line: Line) -> Action {
  if line.accept("write") {
    Series { origin, area } = @series(edit line)
    :write(origin, Draft { text: line.text(), area })
  } else if line.accept("join") {
    joiner = @host(edit line)
    name = line.name()
    :join(joiner, @area_named(line, name))
  } else if line.accept("call") {
    (caller, callee) = @linked_hosts(edit line)
    :call(caller, callee)
  } else if line.accept("prune") {
    :prune(@host(edit line))
  } else if line.accept("purge") {
    host = @host(edit line)
    name = line.name()
    :purge(host, @area_named(line, name))
  } else if line.accept("crash") {
    victim = @host(edit line)
    :crash(victim, line.period_after("for"))
  } else if line.accept("cut") {
    (a, b) = @linked_hosts(edit line)
    :cut(a, b, line.period_after("for"))
  } else if line.accept("lose") {
    @trap(edit line, (edit _) => :lose)
  } else if line.accept("delay") {
    @trap(edit line, (edit rest) => :delay(rest.period_after("by")))
  } else if line.accept("repeat") {
    @trap(edit line, (edit rest) => :repeat(rest.period_after("after")))
  } else if line.accept("randomly") {
    line.random_fault()
  } else if line.accept("calm") {
    :calm
  } else {
    fail line.unexpected(
      "write, join, call, prune, purge, crash, cut, lose, delay, repeat, randomly or calm"
    )
  }
}

fn Parser.add_hosts(edit self, edit line: Line) {
  loop {
    name = line.name()
    if @hosts_by_name.has(name) { fail line.invalid("there's already a host named {name}") }
    @hosts_by_name[name] = HostId(@scenario.sites.size)
    @scenario.sites.push(Site { name })
    if line.rest.is_empty() { return }
  }
}

fn Parser.add_link(edit self, edit line: Line) {
  a = @host(edit line)
  b = @host(edit line)
  if a == b { fail line.invalid("a host can't be linked to itself") }
  if @is_linked(a, b) { fail line.invalid("these hosts are already linked") }
  for (host, neighbor) in [(a, b), (b, a)] {
    @links.add((host, neighbor))
    @scenario.sites[Int(host)].neighbors.push(neighbor)
  }
}

fn Parser.add_area(edit self, edit line: Line) {
  name = line.name()
  if @areas_by_name.has(name) { fail line.invalid("there's already an area named {name}") }
  area = AreaId(u32(@scenario.areas.size))
  @areas_by_name[name] = area
  @scenario.areas.push(Area { name })
  loop {
    host = @host(edit line)
    if @carried_from.has((host, area)) {
      fail line.invalid("{@scenario.name(host)} is named twice")
    }

    @carried_from[(host, area)] = (0, line.number)
    @scenario.sites[Int(host)].areas.push(area)
    if line.rest.is_empty() { return }
  }
}

fn Parser.add_order(edit self, edit line: Line) {
  start = line.time()
  period: Period? = if line.accept("every") { line.period() } else { none }
  until: Seconds? = if period is not none and line.accept("until") { line.time() } else { none }
  if until is some(last) and last < start { fail line.invalid("`until` is before the start") }

  action = @action(edit line)
  if action is :join(host, area) {
    edit first = @carried_from.get_or_insert((host, area), (start, line.number))
    if start < first.0 { first = (start, line.number) }
  }

  @scenario.orders.push(Order { start, period, until, action })
  @starts.push((start, line.number))
}

fn Parser.accept_setting(edit self, edit line: Line, name: Str) -> Bool {
  if not line.accept(name) { return false }
  if not @settings.add(name) { fail line.invalid("`{name}` has already been given") }
  true
}

fn Parser.add_line(edit self, edit line: Line) {
  if line.accept("hosts") {
    @add_hosts(edit line)
  } else if line.accept("link") {
    @add_link(edit line)
  } else if line.accept("area") {
    @add_area(edit line)
  } else if line.accept("at") {
    @add_order(edit line)
  } else if @accept_setting(edit line, "records") {
    @scenario.record_limit = line.value("a count", word => Size.of(try word.parse_digits(10)))
  } else if @accept_setting(edit line, "seed") {
    @scenario.seed = line.value("a whole number", word => word.to_int())
  } else if @accept_setting(edit line, "end") {
    @scenario.end = line.time()
  } else {
    fail line.unexpected("hosts, link, area, records, seed, at or end")
  }

  if not line.rest.is_empty() { fail line.unexpected("the end of the line") }
}

fn Parser.check_carried(self, host: HostId, area: AreaId, start: Start) {
  problem = match @carried_from.get((host, area)) {
    some(first) if first < start => return
    some(_) => "hasn't yet joined"
    none => "never carries"
  }

  fail Invalid {
    line_number: start.1,
    problem: "{@scenario.name(host)} {problem} {@scenario.area(area).name}",
  }
}

fn Parser.check_complete(self) {
  if @scenario.sites.is_empty() {
    fail Invalid { line_number: none, problem: "there's no `hosts` line" }
  }

  if not @settings.has("end") {
    fail Invalid { line_number: none, problem: "there's no `end` line to say when the run stops" }
  }

  for index, (start, line_number) in @starts {
    if start > @scenario.end {
      fail Invalid { line_number, problem: "the run ends before this" }
    }

    if @scenario.orders[index].action is :write(host, Draft { area: some(area), .. }) {
      @check_carried(host, area, (start, line_number))
    }
  }
}

fn Parser.list_area_hosts(edit self) {
  for (host, area) in @carried_from.keys().sorted_by(((host, _)) => Int(host)) {
    @scenario.areas[Int(area)].hosts.push(host)
  }
}

pub fn parse(text: Str) -> Scenario {
  var parser = Parser {}
  for index, content in text.lines() {
    var line = Line { number: index + 1, rest: content.trim() }
    if not (line.rest.is_empty() or line.rest.starts_with("#")) { parser.add_line(edit line) }
  }

  parser.check_complete()
  parser.list_area_hosts()
  parser.scenario
}
