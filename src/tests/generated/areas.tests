// Tests the rules about areas, on the generated networks and faults of rules.tests. Who
// should end up with each message is worked out here, from the links and the lines that name areas.
import /src/event { Event }
import /src/message { AreaId, HostId, MessageId }
import /src/report
import /src/scenario { Scenario }
import ../runs { Run }
import ./rules { Pick, World, storm }

pub type Topic = Int where 0 <= it < 2

// The last of these leaves time for a message to cross every link, as in rules.tests.
pub type ActiveMinute = Int where 0 <= it <= 780

// A host that carries an area, either from the start or by joining, and then writes in it.
pub data Member {
  host: Pick,
  topic: Topic,
  joins_at: ActiveMinute?,
  writes_after: List<ActiveMinute>,
}

pub data Interests { world: World, founders: (Pick, Pick), members: List<Member> }

fn Interests.index(self, pick: Pick) -> Int { pick % @world.host_count() }

fn Interests.all_members(self) -> List<Member> {
  first = Member { host: @founders.0, topic: 0, joins_at: none, writes_after: [0] }
  [first, Member { ..first, host: @founders.1, topic: 1 }] + @members
}

fn Interests.hosts_where(self, is_wanted: fn(Member) -> Bool) -> List<Int> {
  Set.of(@all_members().filter(is_wanted).map(member => @index(member.host))).keys().sorted()
}

fn names(hosts: [Int]) -> Text { hosts.map(host => "h{host}").join(" ") }

pub fn Interests.text(self) -> Text {
  var text = @world.text()
  for topic in 0..2 {
    founders = @hosts_where(member => member.topic == topic and member.joins_at is none)
    text.add("area t{topic} {names(founders)}\n")
  }

  for Member { host, topic, joins_at, writes_after } in @all_members() {
    if joins_at is some(minute) { text.add("at {minute}m join {@world.host(host)} t{topic}\n") }
    for wait in writes_after {
      text.add("at {min((joins_at else 0) + wait, 780)}m write {@world.host(host)}/t{topic} Hi\n")
    }
  }

  text
}

// Those of `hosts` that `start` can reach without passing through any other host.
fn connected(scenario: Scenario, hosts: [Int], start: Int) -> List<Int> {
  var reached: List<Int> = [start]
  for _ in hosts {
    reached = hosts.filter(host => {
      reached.any(near => near == host or scenario.sites[near].neighbors.has(HostId(host)))
    })
  }

  reached
}

// The host that an event shows a message being sent to or posted by.
fn recipient(event: Event) -> (HostId, MessageId)? {
  match event {
    :written(host, message) | :posted(host, message) => (host, message.id)
    :refused(host, id, _) => (host, id)
    :lost(sent) | :delayed(sent, _) | :repeated(sent, _) => {
      if sent.packet is :message(message) { (sent.to, message.id) } else { none }
    }
    else => none
  }
}

// Returns how many times a host posted a message that was written before it joined.
fn check_areas(interests: Interests) -> Int {
  run = Run.of(interests.text())
  scenario = run.scenario
  members = interests.all_members()
  var posters = Map<MessageId, List<Int>>(), caught_up = 0

  // How many messages had been written when each host began to carry each area.
  var carried = Map<(HostId, AreaId), Int>()
  for member in members.filter(each => each.joins_at is none) {
    carried[(HostId(interests.index(member.host)), AreaId(member.topic))] = 0
  }

  for (_, event) in run.events {
    if event is :joined(host, area) { expect carried.put((host, area), posters.size) is none }
    if event is :written(_, message) { expect posters.put(message.id, []) is none }
    if event is :written(host, message) | :posted(host, message) {
      posters[message.id].push(Int(host))
    }

    if recipient(event) is some((host, id)) and id.area is some(area) {
      expect carried.has((host, area))
      position = posters.position(id) else panic("it has been written")
      if event is :posted(_, _) and position < carried[(host, area)] { caught_up += 1 }
    }
  }

  var lines = List<Text>(), is_delivered = true
  for topic in 0..2 {
    hosts = interests.hosts_where(member => member.topic == topic)
    messages = posters.filter((id, _) => id.area == AreaId(u32(topic)))
    expect messages.size
      == members.filter(each => each.topic == topic).sum(each => each.writes_after.size)
    for id, posted_by in messages {
      expect posted_by.sorted() == connected(scenario, hosts, Int(id.origin))
    }

    groups = Set.of(hosts.map(host => names(connected(scenario, hosts, host)))).keys()
    delivered = if groups.size == 1 { messages.size } else { 0 }
    total = messages.size.with_noun("message", "messages")
    audience = hosts.size.with_noun("host", "hosts")
    lines.push("Area t{topic}: {delivered.with_commas()} of {total} reached its {audience}.\n")
    if groups.size > 1 {
      lines.push("Area t{topic} is split: {groups.join(" | ")}\n")
      is_delivered = false
    }
  }

  expect posters.all(
    (id, posted_by) => id.area is not none or posted_by.size == scenario.sites.size
  )
  ledger = run.ledger()
  expect report.areas(scenario, ledger) == lines.join("")
  expect ledger.verdict() == if is_delivered { :delivered } else { :undelivered }
  for store in run.disks {
    expect store.seen.record_count() == 0 and store.queued_count() == 0
  }

  caught_up
}

test "an area's message reaches just the hosts that it should, once each" (interests: Interests) {
  set_time_limit(120s)
  _ = check_areas(interests)
}

pub fn joins_in_a_storm(seed: Int) -> Interests {
  members = List.filled_by(9, index => Member {
    host: index * 5 % 6,
    topic: index / 6,
    joins_at: index * 25,
    writes_after: [0, 10, 20, 200],
  })

  Interests { world: storm(seed), founders: (0, 2), members }
}

test "hosts that join one by one in a storm are each sent the whole history" {
  set_time_limit(120s)
  expect check_areas(joins_in_a_storm(each(0..20))) > 20
}
