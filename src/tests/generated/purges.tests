// Tests the rules about purges, on the generated networks, joins and faults of
// areas.tests. Each run is compared with the same run without its purges.
import /src/clock { Seconds }
import /src/message { AreaId, HostId, Message }
import /src/parser
import /src/scenario { Scenario }
import ../runs { Run }
import ./areas { ActiveMinute, Interests, Topic, joins_in_a_storm }
import ./rules { Pick }

// Calls are ordered every 20 minutes, so purges that come as often may each fall within one.
data Habit { host: Pick, topic: Topic, minute: ActiveMinute, second: Pick }

// How many of a host's posts in an area a purge at `now` should keep. It goes by the disk of a host
// that never purges, as it was a second earlier.
fn unfinished_count(
  unpurged: Scenario,
  now: Seconds,
  host: HostId,
  area: AreaId,
  posts: [(Seconds, Message)],
) -> Int {
  run = Run(Scenario { ..unpurged, end: now - 1 })
  store = run.disks[Int(host)]
  readers = unpurged.sites[Int(host)].neighbors.filter(each => unpurged.area(area).hosts.has(each))
  posts.count(((at, post)) => readers.any(reader => {
    if at < now and store.carriers.has((reader, area)) {
      store.outboxes.of(reader).has(post)
    } else {
      not post.path.has(reader)
    }
  }))
}

// Returns how many of the purges deleted some messages and kept others.
fn check_purges(interests: Interests, habits: [Habit], sample_from: ActiveMinute) -> Int {
  var text = interests.text()
  unpurged = parser.parse(text)
  for Habit { host, topic, minute, second } in habits {
    text.add("at {minute}m{second + 1}s every 20m purge {interests.world.host(host)} t{topic}\n")
  }

  // Nothing else changes, so every message still goes where areas.tests expects it.
  events = Run.of(text).events
  expect events.filter(((_, event)) => event is not :purged(_, _, _, _)) == Run(unpurged).events

  var posted = Map<(HostId, AreaId?), List<(Seconds, Message)>>()
  var purged = Map<(HostId, AreaId), Int>(), sampled = Set<(HostId, AreaId)>(), partial_count = 0
  for (at, event) in events {
    if event is :written(host, message) | :posted(host, message) {
      posted.get_or_insert((host, message.id.area), []).push((at, message))
    }

    :purged(host, area, deleted_count, kept_count) = event else continue
    posts = posted.get_or_insert((host, area), [])
    purged.get_or_insert((host, area), 0) += deleted_count
    expect deleted_count >= 0 and purged[(host, area)] + kept_count == posts.size
    if deleted_count > 0 and kept_count > 0 { partial_count += 1 }

    // The model makes a run of its own, so it checks just one purge for each host and area.
    if at >= sample_from * 60 and sampled.add((host, area)) {
      expect kept_count == unfinished_count(unpurged, at, host, area, posts)
    }

    // By the last round, everything has been passed on.
    if at > unpurged.end - 20 * 60 { expect kept_count == 0 }
  }

  partial_count
}

test "purges delete just what has been passed on, and change nothing else" (
  interests: Interests,
  habits: List<Habit>,
  sample_from: ActiveMinute,
) {
  set_time_limit(120s)
  _ = check_purges(interests, habits, sample_from)
}

test "purges add up in a storm, and cost the hosts that join during it nothing" {
  set_time_limit(120s)
  habits =
    List.filled_by(12, index => Habit { host: index % 6, topic: index / 6, minute: 0, second: 4 })
  seed = each(0..10)
  expect check_purges(joins_in_a_storm(seed), habits, 30 + 30 * seed) > 0
}
