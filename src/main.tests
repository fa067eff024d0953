// These tests run the real main on a simulated machine.
import server/scenarios { CommandResult, run_command }
import ./event { Envelope }
import ./tests/runs { Run }

const unfinished = """
  hosts attic barn cellar
  link attic barn
  link barn cellar
  at 0s write attic Hello, world
  at 1h call attic barn
  at 2h call barn cellar
  at 3h write cellar Anyone there?
  at 4h call barn cellar
  end 1d
  """

const finished = unfinished + "\nat 5h call attic barn"

fn with_tool(scene: fn()) {
  scenarios.run(main, autostart: false, files: [("finished", finished)], scene)
}

test "shows what arrived where, and exits with 1 if something didn't" with scenarios {
  expected = """
    attic:1  Hello, world
      attic   0d 00:00:00  attic
      barn    0d 01:00:03  attic > barn
      cellar  0d 02:00:03  attic > barn > cellar

    cellar:1  Anyone there?
      attic   not arrived
      barn    0d 04:00:04  cellar > barn
      cellar  0d 03:00:00  cellar

    host    posted  out of order  refused  after pruning  crashes  records  marks  queued
    attic        1             0        0              0        0        1      1       0
    barn         2             0        0              0        0        2      2       1
    cellar       2             0        0              0        0        2      2       0

    Calls: 3 connected, 0 dropped, 0 busy, 0 unanswered.
    Packets: 0 lost, 0 delayed, 0 repeated.
    Seed 1: 1 of 2 messages reached every host. No rule was broken.

    """

  with_tool(() => {
    expect run_command("", input: unfinished) == CommandResult { exit_code: 1, stdout: expected }
  })
}

test "a message that could never be written counts as undelivered" with scenarios {
  with_tool(() => {
    result = run_command("", input: "hosts a\nat 0s crash a for 2d\nat 1h write a Hi\nend 1d")
    expect result.exit_code == 1 and result.stdout.contains("0 of 1 message reached")
    expect result.stdout.starts_with("Never written, because a was down: Hi\n")
  })
}

test "the options choose the seed and how much is shown" with scenarios {
  with_tool(() => {
    result = run_command("finished --brief --seed 7")
    expect result.exit_code == 0 and result.stdout.starts_with("host ")
    expect result.stdout.ends_with(
      "Seed 7: 2 of 2 messages reached every host. No rule was broken.\n"
    )
    seed = each("0", "-7")
    expect run_command("finished --runs 1 --seed {seed}").stdout.starts_with("Seed {seed}: ")
    expect run_command("finished --trace").stdout.starts_with("0d 00:00:00  attic writes attic:1\n")
  })
}

test "--runs gives each seed the outcome that it has alone, and exits with the worst"
    with scenarios {
  lossy = finished + "\nat 0s randomly lose 10%"
  with_tool(() => {
    alone = List.filled_by(10, index => run_command("--seed {index + 3}", input: lossy))
    expect alone.any(run => run.exit_code == 0) and alone.any(run => run.exit_code == 1)

    outcomes = alone.map(run => "{run.stdout.lines().last() else panic("a run prints")}\n")
    expect run_command("--seed 3 --runs 10", input: lossy)
      == CommandResult { exit_code: 1, stdout: outcomes.join("") }

    // A good run doesn't hide the bad ones before it.
    last_good = alone.find_last_where(run => run.exit_code == 0) else panic("one is good")
    expect alone[..last_good].any(run => run.exit_code == 1)
    expect run_command("--seed 3 --runs {last_good + 1}", input: lossy).exit_code == 1
  })
}

test "--runs refuses what it can't do" with scenarios {
  with_tool(() => {
    options = each("--runs 0", "--runs 2 --trace", "--runs 2 --seed {Int.max_value()}")
    expect run_command("finished {options}").exit_code == 2
    expect run_command("finished --runs 1 --seed {Int.max_value()}").exit_code == 0
  })
}

test "a message can't send escape codes to the terminal" with scenarios {
  with_tool(() => {
    expect run_command("", input: "hosts a\nat 0s write a \u{1b}[2J\nend 0s").stdout
      .starts_with("a:1  \u{fffd}[2J\n")
  })
}

test "a scenario that can't be read exits with 2" with scenarios {
  with_tool(() => {
    expect run_command("x")
      == CommandResult { exit_code: 2, stderr: "relay: \"x\": no such file or folder\n" }
    expect run_command("", input: "hosts a\nlink a a")
      == CommandResult { exit_code: 2, stderr: "relay: line 2: a host can't be linked to itself\n" }
    expect run_command("")
      == CommandResult { exit_code: 2, stderr: "relay: there's no `hosts` line\n" }
  })
}

test "a broken rule is spelled out, and exits with 3" {
  var run = Run.of(finished)
  first_post =
    run.events.find_where(((_, event)) => event is :posted(_, _)) else panic("barn posts")
  run.events.insert(first_post, run.events[first_post])

  ledger = run.ledger()
  expect exit_code(ledger.verdict()) == 3
  expect report.outcome(run.scenario, ledger)
    .ends_with("A RULE WAS BROKEN:\n  0d 01:00:03  attic:1: barn posted it twice\n")
}

fn expect_output(options: Str, input: Str, exit_code: u8, stdout: Str) {
  with_tool(() => {
    expect run_command(options, input: input) == CommandResult { exit_code, stdout }
  })
}

test "a message crosses a bad line against a backlog that never clears" with scenarios {
  input = """
    hosts hub leaf
    link hub leaf
    at 0s write leaf Is anyone there?
    at 0s every 4m write hub News
    at 1h every 1h call leaf hub
    at 1h12s every 1h cut leaf hub for 1m
    end 30d
    """

  expected = """
    host  posted  out of order  refused  after pruning  crashes  records  marks  queued
    hub    10802             0        0              0        0        7      2    5058
    leaf    5752             0        0              0        0        6      2       0

    Calls: 720 connected, 719 dropped, 0 busy, 0 unanswered.
    Packets: 0 lost, 0 delayed, 0 repeated.
    Seed 1: 5,752 of 10,802 messages reached every host. No rule was broken.

    """

  expect_output("--brief", input, 1, expected)
}

test "a turn is one packet, whatever its kind or length" with scenarios {
  input = """
    hosts attic barn
    link attic barn
    at 0s write attic One
    at 0s write barn {"x".repeat(480)}
    at 0s write barn Two
    at 0s write attic Three
    at 0s write barn Four
    at 0s write barn Five
    at 1m call attic barn
    end 1h
    """

  expected = """
    0d 00:00:00  attic writes attic:1
    0d 00:00:00  barn writes barn:1
    0d 00:00:00  barn writes barn:2
    0d 00:00:00  attic writes attic:2
    0d 00:00:00  barn writes barn:3
    0d 00:00:00  barn writes barn:4
    0d 00:01:00  call from attic to barn connects
    0d 00:01:03  barn posts attic:1 (attic > barn)
    0d 00:01:06  attic posts barn:1 (barn > attic)
    0d 00:01:07  barn posts attic:2 (attic > barn)
    0d 00:01:08  attic posts barn:2 (barn > attic)
    0d 00:01:10  attic posts barn:3 (barn > attic)
    0d 00:01:11  attic posts barn:4 (barn > attic)
    0d 00:01:14  call from attic to barn ends

    host   posted  out of order  refused  after pruning  crashes  records  marks  queued
    attic       6             0        0              0        0        6      2       0
    barn        6             0        0              0        0        6      2       0

    Calls: 1 connected, 0 dropped, 0 busy, 0 unanswered.
    Packets: 0 lost, 0 delayed, 0 repeated.
    Seed 1: 6 of 6 messages reached every host. No rule was broken.

    """

  expect_output("--trace --brief", input, 0, expected)
}

test "a lost packet takes its turn" with scenarios {
  input = """
    hosts hub leaf
    link hub leaf
    at 0s every 1s until 4s write hub News
    at 0s every 1s until 2s write leaf Reply
    at 0s lose leaf:1 to hub
    at 1h every 1h call leaf hub
    at 1h7s cut leaf hub for 1m
    end 2h30m
    """

  expected = """
    0d 00:00:00  hub writes hub:1
    0d 00:00:00  leaf writes leaf:1
    0d 00:00:01  hub writes hub:2
    0d 00:00:01  leaf writes leaf:2
    0d 00:00:02  hub writes hub:3
    0d 00:00:02  leaf writes leaf:3
    0d 00:00:03  hub writes hub:4
    0d 00:00:04  hub writes hub:5
    0d 01:00:00  call from leaf to hub connects
    0d 01:00:03  leaf:1 from leaf to hub is lost
    0d 01:00:04  leaf posts hub:1 (hub > leaf)
    0d 01:00:05  hub posts leaf:2 (leaf > hub)
    0d 01:00:06  leaf posts hub:2 (hub > leaf)
    0d 01:00:07  call from leaf to hub drops
    0d 02:00:00  call from leaf to hub connects
    0d 02:00:03  hub posts leaf:1 (leaf > hub)
    0d 02:00:04  leaf posts hub:3 (hub > leaf)
    0d 02:00:05  hub posts leaf:3 (leaf > hub)
    0d 02:00:06  leaf posts hub:4 (hub > leaf)
    0d 02:00:08  leaf posts hub:5 (hub > leaf)
    0d 02:00:11  call from leaf to hub ends

    host  posted  out of order  refused  after pruning  crashes  records  marks  queued
    hub        8             1        0              0        0        8      2       0
    leaf       8             0        0              0        0        8      2       0

    Calls: 2 connected, 1 dropped, 0 busy, 0 unanswered.
    Packets: 1 lost, 0 delayed, 0 repeated.
    Seed 1: 8 of 8 messages reached every host. No rule was broken.

    """

  expect_output("--trace --brief", input, 0, expected)
}

test "a call that a crash cuts short has carried messages both ways" with scenarios {
  input = """
    hosts attic barn
    link attic barn
    at 0s write attic Hello
    at 0s every 1s until 2s write barn News
    at 1m call attic barn
    at 1m7s crash barn for 1m
    end 1h
    """

  expected = """
    0d 00:00:00  attic writes attic:1
    0d 00:00:00  barn writes barn:1
    0d 00:00:01  barn writes barn:2
    0d 00:00:02  barn writes barn:3
    0d 00:01:00  call from attic to barn connects
    0d 00:01:03  barn posts attic:1 (attic > barn)
    0d 00:01:04  attic posts barn:1 (barn > attic)
    0d 00:01:06  attic posts barn:2 (barn > attic)
    0d 00:01:07  barn crashes
    0d 00:01:07  call from attic to barn drops
    0d 00:02:07  barn restarts

    host   posted  out of order  refused  after pruning  crashes  records  marks  queued
    attic       3             0        0              0        0        3      2       1
    barn        4             0        0              0        1        4      2       3

    Calls: 1 connected, 1 dropped, 0 busy, 0 unanswered.
    Packets: 0 lost, 0 delayed, 0 repeated.
    Seed 1: 3 of 4 messages reached every host. No rule was broken.

    """

  expect_output("--trace --brief", input, 1, expected)
}

test "the report names each fault that caught no packet, except with --runs" with scenarios {
  input = """
    # Line 6 has the wrong ID, and line 9 comes too late.
    hosts attic barn
    link attic barn

    at 0s write attic Hello
    at 0s delay attic:2 to barn by 1d
    at 0s repeat attic:1 to barn after 1h
    at 1h call attic barn
    at 90m lose attic:1 to barn
    at 0s lose attic:1 to barn
    end 1d
    """

  expected = """
    attic:1  Hello
      attic  0d 00:00:00  attic
      barn   0d 01:00:03  attic > barn

    host   posted  out of order  refused  after pruning  crashes  records  marks  queued
    attic       1             0        0              0        0        1      1       0
    barn        1             0        1              0        0        1      1       0

    Calls: 1 connected, 0 dropped, 0 busy, 0 unanswered.
    Packets: 0 lost, 0 delayed, 1 repeated.
    Line 6 caught no packet: delay attic:2 to barn
    Line 9 caught no packet: lose attic:1 to barn
    Line 10 caught no packet: lose attic:1 to barn
    Seed 1: 1 of 1 message reached every host. No rule was broken.

    """

  outcomes = """
    Seed 1: 1 of 1 message reached every host. No rule was broken.
    Seed 2: 1 of 1 message reached every host. No rule was broken.

    """

  expect_output("", input, 0, expected)
  expect_output("--runs 2", input, 0, outcomes)
}

test "a fault with `every` is named once, and only if none of its repeats caught a packet"
    with scenarios {
  input = """
    hosts attic barn
    link attic barn
    at 0s write attic Hello
    at 0s every 1m lose attic:1 to barn
    at 0s every 1m lose barn:1 to attic
    at 1h every 1h call attic barn
    end 5h30m
    """

  expected = """
    host   posted  out of order  refused  after pruning  crashes  records  marks  queued
    attic       1             0        0              0        0        1      1       1
    barn        0             0        0              0        0        0      0       0

    Calls: 5 connected, 0 dropped, 0 busy, 0 unanswered.
    Packets: 5 lost, 0 delayed, 0 repeated.
    Line 5 caught no packet: lose barn:1 to attic
    Seed 1: 0 of 1 message reached every host. No rule was broken.

    """

  expect_output("--brief", input, 1, expected)
}

test "a copy that's due after the end is named, except with --runs" with scenarios {
  input = """
    hosts attic barn
    link attic barn
    at 0s write attic Hi
    at 0s repeat attic:1 to barn after 2d
    at 1h call attic barn
    at 1d prune barn
    end 2d
    """

  expected = """
    0d 00:00:00  attic writes attic:1
    0d 01:00:00  call from attic to barn connects
    0d 01:00:03  attic:1 from attic to barn will be repeated at 2d 01:00:03
    0d 01:00:03  barn posts attic:1 (attic > barn)
    0d 01:00:07  call from attic to barn ends
    1d 00:00:00  barn prunes 1 record

    attic:1  Hi
      attic  0d 00:00:00  attic
      barn   0d 01:00:03  attic > barn

    host   posted  out of order  refused  after pruning  crashes  records  marks  queued
    attic       1             0        0              0        0        1      1       0
    barn        1             0        0              0        0        0      1       0

    Calls: 1 connected, 0 dropped, 0 busy, 0 unanswered.
    Packets: 0 lost, 0 delayed, 1 repeated.
    Line 4's late packet never arrived: repeat attic:1 to barn
    Seed 1: 1 of 1 message reached every host. No rule was broken.

    """

  outcomes = """
    Seed 1: 1 of 1 message reached every host. No rule was broken.
    Seed 2: 1 of 1 message reached every host. No rule was broken.

    """

  expect_output("--trace", input, 0, expected)
  expect_output("--runs 2", input, 0, outcomes)
}

test "a late packet arrives only if its host is up, even just that second" with scenarios {
  input = """
    hosts attic barn
    link attic barn
    at 0s write attic Hi
    at 0s write attic Again
    at 0s repeat attic:1 to barn after 1d
    at 0s repeat attic:2 to barn after 1d
    at 1h call attic barn
    at 12h prune barn
    at 1d crash barn for 1h5s
    end 2d
    """

  expected = """
    0d 00:00:00  attic writes attic:1
    0d 00:00:00  attic writes attic:2
    0d 01:00:00  call from attic to barn connects
    0d 01:00:03  attic:1 from attic to barn will be repeated at 1d 01:00:03
    0d 01:00:03  barn posts attic:1 (attic > barn)
    0d 01:00:05  attic:2 from attic to barn will be repeated at 1d 01:00:05
    0d 01:00:05  barn posts attic:2 (attic > barn)
    0d 01:00:08  call from attic to barn ends
    0d 12:00:00  barn prunes 2 records
    1d 00:00:00  barn crashes
    1d 01:00:03  attic:1 from attic to barn is lost
    1d 01:00:05  barn restarts
    1d 01:00:05  barn refuses a copy of attic:2 (its record was pruned)

    attic:1  Hi
      attic  0d 00:00:00  attic
      barn   0d 01:00:03  attic > barn

    attic:2  Again
      attic  0d 00:00:00  attic
      barn   0d 01:00:05  attic > barn

    host   posted  out of order  refused  after pruning  crashes  records  marks  queued
    attic       2             0        0              0        0        2      1       0
    barn        2             0        1              1        1        0      1       0

    Calls: 1 connected, 0 dropped, 0 busy, 0 unanswered.
    Packets: 1 lost, 0 delayed, 2 repeated.
    Line 5's late packet never arrived: repeat attic:1 to barn
    Seed 1: 2 of 2 messages reached every host. No rule was broken.

    """

  expect_output("--trace", input, 0, expected)
}

test "late packets that never arrived are listed among the faults that caught nothing"
    with scenarios {
  input = """
    hosts attic barn
    link attic barn
    area chess attic barn
    at 0s write attic/chess e4
    at 0s write barn Hello
    at 0s lose attic:7 to barn
    at 0s delay attic/chess:1 to barn by 3d
    at 0s repeat barn:2 to attic after 3d
    at 0s lose barn:1 to attic
    at 1h call attic barn
    at 2h call attic barn
    end 2d
    """

  expected = """
    host   posted  out of order  refused  after pruning  crashes  records  marks  queued
    attic       2             0        0              0        0        2      2       0
    barn        2             0        0              0        0        2      2       0

    Calls: 2 connected, 0 dropped, 0 busy, 0 unanswered.
    Packets: 1 lost, 1 delayed, 0 repeated.
    Area chess: 1 of 1 message reached its 2 hosts.
    Line 6 caught no packet: lose attic:7 to barn
    Line 7's late packet never arrived: delay attic/chess:1 to barn
    Line 8 caught no packet: repeat barn:2 to attic
    Seed 1: 2 of 2 messages reached every host. No rule was broken.

    """

  expect_output("--brief", input, 0, expected)
}

test "a late packet that's due in the last second arrives" with scenarios {
  input = """
    hosts attic barn
    link attic barn
    at 0s write attic Hi
    at 0s write barn Hello
    at 0s repeat attic:1 to barn after 1d
    at 0s repeat barn:1 to attic after 1d
    at 1h call attic barn
    end 1d1h3s
    """

  expected = """
    0d 00:00:00  attic writes attic:1
    0d 00:00:00  barn writes barn:1
    0d 01:00:00  call from attic to barn connects
    0d 01:00:03  attic:1 from attic to barn will be repeated at 1d 01:00:03
    0d 01:00:03  barn posts attic:1 (attic > barn)
    0d 01:00:04  barn:1 from barn to attic will be repeated at 1d 01:00:04
    0d 01:00:04  attic posts barn:1 (barn > attic)
    0d 01:00:08  call from attic to barn ends
    1d 01:00:03  barn refuses a copy of attic:1 (it has a record)

    host   posted  out of order  refused  after pruning  crashes  records  marks  queued
    attic       2             0        0              0        0        2      2       0
    barn        2             0        1              0        0        2      2       0

    Calls: 1 connected, 0 dropped, 0 busy, 0 unanswered.
    Packets: 0 lost, 0 delayed, 2 repeated.
    Line 6's late packet never arrived: repeat barn:1 to attic
    Seed 1: 2 of 2 messages reached every host. No rule was broken.

    """

  expect_output("--trace --brief", input, 0, expected)
}

test "a fault with `every` is named once, and only if none of its late packets arrived"
    with scenarios {
  input = """
    hosts attic barn
    link attic barn
    at 0s write attic Hi
    at 0s every 1m until 1m delay attic:1 to barn by 5d
    at 2m every 1m until 3m delay attic:1 to barn by 1d
    at 1h every 1h until 4h call attic barn
    end 1d3h30m
    """

  expected = """
    0d 00:00:00  attic writes attic:1
    0d 01:00:00  call from attic to barn connects
    0d 01:00:03  attic:1 from attic to barn is delayed until 5d 01:00:03
    0d 01:00:07  call from attic to barn ends
    0d 02:00:00  call from attic to barn connects
    0d 02:00:03  attic:1 from attic to barn is delayed until 5d 02:00:03
    0d 02:00:07  call from attic to barn ends
    0d 03:00:00  call from attic to barn connects
    0d 03:00:03  attic:1 from attic to barn is delayed until 1d 03:00:03
    0d 03:00:07  call from attic to barn ends
    0d 04:00:00  call from attic to barn connects
    0d 04:00:03  attic:1 from attic to barn is delayed until 1d 04:00:03
    0d 04:00:07  call from attic to barn ends
    1d 03:00:03  barn posts attic:1 (attic > barn)

    host   posted  out of order  refused  after pruning  crashes  records  marks  queued
    attic       1             0        0              0        0        1      1       1
    barn        1             0        0              0        0        1      1       0

    Calls: 4 connected, 0 dropped, 0 busy, 0 unanswered.
    Packets: 0 lost, 4 delayed, 0 repeated.
    Line 4's late packet never arrived: delay attic:1 to barn
    Seed 1: 1 of 1 message reached every host. No rule was broken.

    """

  expect_output("--trace --brief", input, 0, expected)
}

table Snag | ending: Str {
  lose     | ""
  delay    | " by 90s"
  repeat   | " after 90s"
}

// With so few targets, several lines often share one. Nobody ever writes a:3.
table Target | text: Str {
  first      | "a:1 to b"
  second     | "a:2 to b"
  elsewhere  | "a:1 to c"
  relayed    | "b:1 to c"
  unwritten  | "a:3 to b"
}

type Minute = Int where 0 <= it <= 8

// Calls start on the minute, so a trap's late packet is due at about this second of a later one.
type LateSecond = Int where 32 <= it <= 37

data TrapLine { snag: Snag, target: Target, start: Minute, repeats: Bool }
data Outage { is_at_b: Bool, start: Minute, length: LateSecond }

data Trapping {
  seed: Int,
  is_stormy: Bool,
  // Whether hosts crash at every packet, in the seconds when the traps' late packets are due.
  is_fragile: Bool,
  outages: List<Outage>,
  overtime: LateSecond?,
  blank_lines: u8,
  lines: List<TrapLine>,
}

// All of the scenario that comes before its traps.
fn Trapping.preamble(self) -> Text {
  var text = """
    # A comment counts as a line.
    seed {@seed}
    hosts a b c
    link a b
    link a c
    end 8m{@overtime else 0}s
    at 0s every 3m until 3m write a Hi
    at 0s write b Hi
    at 1m every 2m call a b
    at 2m every 2m call c a

    """

  if @is_stormy {
    for fault in ["lose 20%", "drop 5%", "delay 20% up to 2m", "crash 5% up to 1m"] {
      text.add("at 0s randomly {fault}\n")
    }
  }

  if @is_fragile {
    text.add("at 30s every 1m randomly crash 100% up to 2s\n")
    text.add("at 50s every 1m randomly crash 0% up to 2s\n")
  }

  for Outage { is_at_b, start, length } in @outages {
    text.add("at {start}m crash {if is_at_b { "b" } else { "c" }} for {length}s\n")
  }

  text + "\n".repeat(5 * Int(@blank_lines))
}

fn TrapLine.text(self) -> Text {
  "at {@start}m {if @repeats { "every 1m " } else { "" }}{@snag.name} {@target.text}{@snag.ending}\n"
}

// One that's late at random has no catcher.
data LatePacket { due: Int, envelope: Envelope, catcher: Int? }

// Works out from a run's events which lines caught a packet, and which had a late packet arrive, by
// their positions. What befalls a message on the line is the work of the oldest trap that's waiting
// for it, if there is one.
fn catchers(lines: [TrapLine], scenario: Scenario) -> (Set<Int>, Set<Int>) {
  var waiting = List<(Int, Int)>(), caught = Set<Int>(), down = Set<Int>()
  var late = List<LatePacket>()
  for minute in 0..=8 {
    for index, line in lines {
      if minute == line.start or (line.repeats and minute > line.start) {
        waiting.push((60 * minute, index))
      }
    }
  }

  _ = network.run(scenario, (now, event) => {
    if event is :crashed(host, _) { down.add(Int(host)) }
    if event is :restarted(host) { down.swap_remove(Int(host)) }
    (snag, envelope): (Snag, Envelope) = match event {
      :lost(sent) if down.has(Int(sent.to)) => {
        // A host can't restart between two packets of one second, so of twins it loses the last.
        position = late.find_last_where(packet => packet.due == now and packet.envelope == sent)
        late.remove(position else panic("only a late packet reaches a host that's down"))
        return
      }
      :lost(sent) => (:lose, sent)
      :delayed(sent, _) => (:delay, sent)
      :repeated(sent, _) => (:repeat, sent)
      else => return
    }

    var catcher: Int? = none
    if envelope.packet is :message(message) {
      target = "{trace.id_text(scenario, message.id)} to {scenario.name(envelope.to)}"
      oldest = waiting.find_where(((at, index)) => at <= now and lines[index].target.text == target)
      catcher = oldest.map(position => waiting.remove(position).1)
    }

    if catcher is some(index) {
      expect lines[index].snag == snag
      caught.add(index)
    }

    if event is :delayed(_, wait) | :repeated(_, wait) {
      late.push(LatePacket { due: now + wait, envelope, catcher })
    }
  })

  late.retain(packet => packet.due <= scenario.end)
  (caught, Set.of(late.filter_map(packet => packet.catcher)))
}

test "a fault is listed exactly when it caught no packet, or none of its late packets arrived" (
  trapping: Trapping,
) {
  set_time_limit(120s)
  preamble = trapping.preamble()
  scenario = parser.parse(preamble + trapping.lines.map(line => line.text()).join(""))
  (caught, arrived) = catchers(trapping.lines, scenario)
  var expected = List<Text>(), printed = List<u8>()
  for index, line in trapping.lines {
    number = preamble.count("\n") + index + 1
    fault = "{line.snag.name} {line.target.text}"
    if not caught.has(index) {
      expected.push("Line {number} caught no packet: {fault}")
    } else if line.snag != :lose and not arrived.has(index) {
      expected.push("Line {number}'s late packet never arrived: {fault}")
    }
  }

  options = Options {
    file: none,
    seed: none,
    trace: each(false, true),
    brief: each(false, true),
    runs: none,
  }

  _ = show_run(scenario, options, bytes => printed.extend(bytes))
  output = printed.utf8_lossy().lines().map(line => copy line)
  packets = output.find_where(line => line.starts_with("Packets:")) else panic("it has totals")
  expect output[packets + 1..output.size - 1] == expected
  expect not output[..packets].any(
    line => line.contains("caught") or line.contains("never arrived")
  )
}

test "an area's messages go to its hosts, and only they are listed" with scenarios {
  input = """
    hosts hub attic barn depot
    link hub attic
    link hub barn
    link hub depot
    area chess barn hub attic
    area modems hub attic depot
    at 0s write attic/chess e4
    at 0s write attic Swap meet on Saturday
    at 0s write attic/modems 2400 baud for sale
    at 0s write attic/chess Your move
    at 0s write depot/modems Wanted: a cable
    at 1h every 1d call attic hub
    at 2h every 1d call barn hub
    at 3h every 1d call depot hub
    end 2d
    """

  expected = """
    attic/chess:1  e4
      hub    0d 01:00:03  attic > hub
      attic  0d 00:00:00  attic
      barn   0d 02:00:04  attic > hub > barn

    attic:1  Swap meet on Saturday
      hub    0d 01:00:05  attic > hub
      attic  0d 00:00:00  attic
      barn   0d 02:00:05  attic > hub > barn
      depot  0d 03:00:04  attic > hub > depot

    attic/modems:1  2400 baud for sale
      hub    0d 01:00:06  attic > hub
      attic  0d 00:00:00  attic
      depot  0d 03:00:06  attic > hub > depot

    attic/chess:2  Your move
      hub    0d 01:00:07  attic > hub
      attic  0d 00:00:00  attic
      barn   0d 02:00:06  attic > hub > barn

    depot/modems:1  Wanted: a cable
      hub    0d 03:00:03  depot > hub
      attic  1d 01:00:04  depot > hub > attic
      depot  0d 00:00:00  depot

    host   posted  out of order  refused  after pruning  crashes  records  marks  queued
    hub         5             0        0              0        0        5      4       0
    attic       5             0        0              0        0        5      4       0
    barn        3             0        0              0        0        3      2       0
    depot       3             0        0              0        0        3      3       0

    Calls: 6 connected, 0 dropped, 0 busy, 0 unanswered.
    Packets: 0 lost, 0 delayed, 0 repeated.
    Area chess: 2 of 2 messages reached its 3 hosts.
    Area modems: 2 of 2 messages reached its 3 hosts.
    Seed 1: 5 of 5 messages reached every host. No rule was broken.

    """

  expect_output("", input, 0, expected)
}

test "a gap in one area holds back no other, and a host is sent no area that it lacks"
    with scenarios {
  input = """
    # A gap in one area holds back no other, and depot is never sent chess.
    hosts attic barn depot
    link attic barn
    link barn depot
    records 1
    area chess attic barn
    area modems attic barn depot
    at 0s every 1s until 2s write attic/chess Move
    at 0s every 1s until 1s write attic/modems For sale
    at 0s delay attic/chess:1 to barn by 3d
    at 0s repeat attic/modems:1 to barn after 2d
    at 0s lose attic/chess:2 to depot
    at 1h call attic barn
    at 2h call barn depot
    at 1d crash barn for 1h
    end 4d
    """

  expected = """
    0d 00:00:00  attic writes attic/chess:1
    0d 00:00:00  attic writes attic/modems:1
    0d 00:00:01  attic writes attic/chess:2
    0d 00:00:01  attic writes attic/modems:2
    0d 00:00:02  attic writes attic/chess:3
    0d 01:00:00  call from attic to barn connects
    0d 01:00:03  attic/chess:1 from attic to barn is delayed until 3d 01:00:03
    0d 01:00:05  attic/modems:1 from attic to barn will be repeated at 2d 01:00:05
    0d 01:00:05  barn posts attic/modems:1 (attic > barn)
    0d 01:00:06  barn posts attic/chess:2 (attic > barn)
    0d 01:00:07  barn posts attic/modems:2 (attic > barn)
    0d 01:00:08  barn posts attic/chess:3 (attic > barn)
    0d 01:00:11  call from attic to barn ends
    0d 02:00:00  call from barn to depot connects
    0d 02:00:03  depot posts attic/modems:1 (attic > barn > depot)
    0d 02:00:05  depot posts attic/modems:2 (attic > barn > depot)
    0d 02:00:08  call from barn to depot ends
    1d 00:00:00  barn crashes
    1d 01:00:00  barn restarts
    2d 01:00:05  barn refuses a copy of attic/modems:1 (its record was pruned)
    3d 01:00:03  barn posts attic/chess:1 (attic > barn)

    host   posted  out of order  refused  after pruning  crashes  records  marks  queued
    attic       5             0        0              0        0        1      2       1
    barn        5             1        1              1        1        0      2       0
    depot       2             0        0              0        0        0      1       0

    Calls: 2 connected, 0 dropped, 0 busy, 0 unanswered.
    Packets: 0 lost, 1 delayed, 1 repeated.
    Area chess: 3 of 3 messages reached its 2 hosts.
    Area modems: 2 of 2 messages reached its 3 hosts.
    Line 12 caught no packet: lose attic/chess:2 to depot
    Seed 1: 5 of 5 messages reached every host. No rule was broken.

    """

  expect_output("--trace --brief", input, 0, expected)
}

test "a host that joins late is sent what was posted before, however it was pruned" with scenarios {
  input = """
    # Depot joins two areas late, long after the hub has pruned their records.
    hosts hub attic depot
    link hub attic
    link hub depot
    records 0
    area chess hub attic
    area modems hub attic
    at 0s write attic/modems For sale
    at 0s write attic/chess e4
    at 1h call attic hub
    at 2h write hub/chess e5
    at 3h call depot hub
    at 1d write hub News
    at 1d join depot modems
    at 1d join depot chess
    at 1d write depot/chess May I play?
    at 1d1h call depot hub
    end 2d
    """

  expected = """
    0d 00:00:00  attic writes attic/modems:1
    0d 00:00:00  attic writes attic/chess:1
    0d 01:00:00  call from attic to hub connects
    0d 01:00:03  hub posts attic/modems:1 (attic > hub)
    0d 01:00:05  hub posts attic/chess:1 (attic > hub)
    0d 01:00:08  call from attic to hub ends
    0d 02:00:00  hub writes hub/chess:1
    0d 03:00:00  call from depot to hub connects
    0d 03:00:06  call from depot to hub ends
    1d 00:00:00  hub writes hub:1
    1d 00:00:00  depot joins modems
    1d 00:00:00  depot joins chess
    1d 00:00:00  depot writes depot/chess:1
    1d 01:00:00  call from depot to hub connects
    1d 01:00:03  hub posts depot/chess:1 (depot > hub)
    1d 01:00:04  depot posts hub:1 (hub > depot)
    1d 01:00:06  depot posts attic/chess:1 (attic > hub > depot)
    1d 01:00:07  depot posts hub/chess:1 (hub > depot)
    1d 01:00:08  depot posts attic/modems:1 (attic > hub > depot)
    1d 01:00:11  call from depot to hub ends

    host   posted  out of order  refused  after pruning  crashes  records  marks  queued
    hub         5             0        0              0        0        0      5       3
    attic       2             0        0              0        0        0      2       0
    depot       5             0        0              0        0        0      5       0

    Calls: 3 connected, 0 dropped, 0 busy, 0 unanswered.
    Packets: 0 lost, 0 delayed, 0 repeated.
    Area chess: 1 of 3 messages reached its 3 hosts.
    Area modems: 1 of 1 message reached its 3 hosts.
    Seed 1: 2 of 5 messages reached every host. No rule was broken.

    """

  expect_output("--trace --brief", input, 1, expected)
}

test "a join can mend a split area, and --runs leaves the areas out" with scenarios {
  input = """
    # The hub's join mends chess. Nothing mends modems, and depot is down to the end.
    hosts attic hub barn depot
    link attic hub
    link hub barn
    link barn depot
    area modems depot attic barn
    area chess attic barn
    area local hub
    at 0s write attic/chess e4
    at 0s write attic/modems For sale
    at 1h every 1d call attic hub
    at 2h every 1d call barn hub
    at 1d join hub chess
    at 1d crash depot for 9d
    at 1d write depot/modems Sold
    end 2d
    """

  expected = """
    attic/chess:1  e4
      attic  0d 00:00:00  attic
      hub    1d 01:00:03  attic > hub
      barn   1d 02:00:04  attic > hub > barn

    attic/modems:1  For sale
      attic  0d 00:00:00  attic
      barn   not arrived
      depot  not arrived

    Never written, because depot was down: Sold

    host   posted  out of order  refused  after pruning  crashes  records  marks  queued
    attic       2             0        0              0        0        2      2       0
    hub         1             0        0              0        0        1      1       0
    barn        1             0        0              0        0        1      1       0
    depot       0             0        0              0        1        0      0       0

    Calls: 4 connected, 0 dropped, 0 busy, 0 unanswered.
    Packets: 0 lost, 0 delayed, 0 repeated.
    Area modems: 0 of 2 messages reached its 3 hosts.
    Area modems is split: attic | barn depot
    Area chess: 1 of 1 message reached its 3 hosts.
    Area local: 0 of 0 messages reached its 1 host.
    Seed 1: 1 of 3 messages reached every host. No rule was broken.

    """

  expect_output("", input, 1, expected)
  expect_output("--runs 2", input, 1, """
    Seed 1: 1 of 3 messages reached every host. No rule was broken.
    Seed 2: 1 of 3 messages reached every host. No rule was broken.

    """)
}

test "a host can join during a call, or while it's down" with scenarios {
  input = """
    # Barn joins chess during a call, and modems while it's down.
    hosts attic barn
    link attic barn
    area chess attic
    area modems attic
    at 0s write attic/chess e4
    at 1h call attic barn
    at 1h1s join barn chess
    at 2h crash barn for 1h
    at 2h10m write barn/chess Hello
    at 2h20m join barn modems
    at 2h30m write barn/modems Wanted: a cable
    at 4h join barn chess
    at 5h call attic barn
    at 6h join barn modems
    at 6h write attic/chess Your move
    end 1d
    """

  expected = """
    0d 00:00:00  attic writes attic/chess:1
    0d 01:00:00  call from attic to barn connects
    0d 01:00:01  barn joins chess
    0d 01:00:06  call from attic to barn ends
    0d 02:00:00  barn crashes
    0d 03:00:00  barn restarts
    0d 03:00:00  barn joins modems
    0d 03:00:00  barn writes barn/chess:1
    0d 03:00:00  barn writes barn/modems:1
    0d 05:00:00  call from attic to barn connects
    0d 05:00:03  barn posts attic/chess:1 (attic > barn)
    0d 05:00:04  attic posts barn/chess:1 (barn > attic)
    0d 05:00:06  attic posts barn/modems:1 (barn > attic)
    0d 05:00:09  call from attic to barn ends
    0d 06:00:00  attic writes attic/chess:2

    host   posted  out of order  refused  after pruning  crashes  records  marks  queued
    attic       4             0        0              0        0        4      3       1
    barn        3             0        0              0        1        3      3       0

    Calls: 2 connected, 0 dropped, 0 busy, 0 unanswered.
    Packets: 0 lost, 0 delayed, 0 repeated.
    Area chess: 2 of 3 messages reached its 2 hosts.
    Area modems: 1 of 1 message reached its 2 hosts.
    Seed 1: 3 of 4 messages reached every host. No rule was broken.

    """

  expect_output("--trace --brief", input, 1, expected)
}

test "a write before its host's join exits with 2" with scenarios {
  input = """
    hosts attic barn
    link attic barn
    area chess attic
    at 1h write barn/chess Too soon
    at 1h join barn chess
    end 1d
    """

  with_tool(() => {
    expect run_command("", input: input)
      == CommandResult { exit_code: 2, stderr: "relay: line 4: barn hasn't yet joined chess\n" }
  })
}

test "a purge deletes what has been passed on, and the report still shows it" with scenarios {
  input = """
    hosts attic barn
    link attic barn
    area chess attic barn
    at 0s write attic/chess e4
    at 0s write barn/chess Anyone for a game?
    at 0s write attic Swap meet on Saturday
    at 1h call attic barn
    at 2h write attic/chess Your move
    at 3h purge attic chess
    at 4h purge attic chess
    at 5h call attic barn
    at 6h purge attic chess
    at 6h purge barn chess
    end 1d
    """

  expected = """
    0d 00:00:00  attic writes attic/chess:1
    0d 00:00:00  barn writes barn/chess:1
    0d 00:00:00  attic writes attic:1
    0d 01:00:00  call from attic to barn connects
    0d 01:00:03  barn posts attic/chess:1 (attic > barn)
    0d 01:00:04  attic posts barn/chess:1 (barn > attic)
    0d 01:00:05  barn posts attic:1 (attic > barn)
    0d 01:00:09  call from attic to barn ends
    0d 02:00:00  attic writes attic/chess:2
    0d 03:00:00  attic purges 2 messages from chess, and keeps 1
    0d 04:00:00  attic purges 0 messages from chess, and keeps 1
    0d 05:00:00  call from attic to barn connects
    0d 05:00:03  barn posts attic/chess:2 (attic > barn)
    0d 05:00:07  call from attic to barn ends
    0d 06:00:00  attic purges 1 message from chess, and keeps 0
    0d 06:00:00  barn purges 3 messages from chess, and keeps 0

    attic/chess:1  e4
      attic  0d 00:00:00  attic
      barn   0d 01:00:03  attic > barn

    barn/chess:1  Anyone for a game?
      attic  0d 01:00:04  barn > attic
      barn   0d 00:00:00  barn

    attic:1  Swap meet on Saturday
      attic  0d 00:00:00  attic
      barn   0d 01:00:05  attic > barn

    attic/chess:2  Your move
      attic  0d 02:00:00  attic
      barn   0d 05:00:03  attic > barn

    host   posted  out of order  refused  after pruning  crashes  records  marks  queued
    attic       4             0        0              0        0        4      3       0
    barn        4             0        0              0        0        4      3       0

    Calls: 2 connected, 0 dropped, 0 busy, 0 unanswered.
    Packets: 0 lost, 0 delayed, 0 repeated.
    Area chess: 3 of 3 messages reached its 2 hosts.
    Seed 1: 4 of 4 messages reached every host. No rule was broken.

    """

  expect_output("--trace", input, 0, expected)
}

test "a hub keeps a message until both boards have it, and purges each area by itself"
    with scenarios {
  input = """
    # The hub keeps a message until both boards have it. Each area is purged by itself.
    hosts hub attic barn
    link hub attic
    link hub barn
    area chess hub attic barn
    area modems hub attic barn
    at 0s write hub/chess e4
    at 0s write hub/modems For sale
    at 0s write attic/chess e5
    at 1h call attic hub
    at 2h call barn hub
    at 30m every 1h until 3h purge hub chess
    at 4h purge hub modems
    end 1d
    """

  expected = """
    0d 00:00:00  hub writes hub/chess:1
    0d 00:00:00  hub writes hub/modems:1
    0d 00:00:00  attic writes attic/chess:1
    0d 00:30:00  hub purges 0 messages from chess, and keeps 1
    0d 01:00:00  call from attic to hub connects
    0d 01:00:03  hub posts attic/chess:1 (attic > hub)
    0d 01:00:04  attic posts hub/chess:1 (hub > attic)
    0d 01:00:06  attic posts hub/modems:1 (hub > attic)
    0d 01:00:09  call from attic to hub ends
    0d 01:30:00  hub purges 0 messages from chess, and keeps 2
    0d 02:00:00  call from barn to hub connects
    0d 02:00:04  barn posts hub/chess:1 (hub > barn)
    0d 02:00:05  barn posts hub/modems:1 (hub > barn)
    0d 02:00:06  barn posts attic/chess:1 (attic > hub > barn)
    0d 02:00:09  call from barn to hub ends
    0d 02:30:00  hub purges 2 messages from chess, and keeps 0
    0d 04:00:00  hub purges 1 message from modems, and keeps 0

    host   posted  out of order  refused  after pruning  crashes  records  marks  queued
    hub         3             0        0              0        0        3      3       0
    attic       3             0        0              0        0        3      3       0
    barn        3             0        0              0        0        3      3       0

    Calls: 2 connected, 0 dropped, 0 busy, 0 unanswered.
    Packets: 0 lost, 0 delayed, 0 repeated.
    Area chess: 2 of 2 messages reached its 3 hosts.
    Area modems: 1 of 1 message reached its 3 hosts.
    Seed 1: 3 of 3 messages reached every host. No rule was broken.

    """

  expect_output("--trace --brief", input, 0, expected)
}

test "after a purge, a lost message is still sent again, and a late copy is still refused"
    with scenarios {
  input = """
    hosts attic barn
    link attic barn
    area chess attic barn
    records 0
    at 0s write attic/chess e4
    at 0s write attic/chess Your move
    at 0s lose attic/chess:1 to barn
    at 0s repeat attic/chess:2 to barn after 2h
    at 1h call attic barn
    at 2h purge attic chess
    at 2h purge barn chess
    at 4h call attic barn
    at 5h purge attic chess
    at 5h purge barn chess
    end 1d
    """

  expected = """
    0d 00:00:00  attic writes attic/chess:1
    0d 00:00:00  attic writes attic/chess:2
    0d 01:00:00  call from attic to barn connects
    0d 01:00:03  attic/chess:1 from attic to barn is lost
    0d 01:00:05  attic/chess:2 from attic to barn will be repeated at 0d 03:00:05
    0d 01:00:05  barn posts attic/chess:2 (attic > barn)
    0d 01:00:08  call from attic to barn ends
    0d 02:00:00  attic purges 1 message from chess, and keeps 1
    0d 02:00:00  barn purges 1 message from chess, and keeps 0
    0d 03:00:05  barn refuses a copy of attic/chess:2 (it has a record)
    0d 04:00:00  call from attic to barn connects
    0d 04:00:03  barn posts attic/chess:1 (attic > barn)
    0d 04:00:07  call from attic to barn ends
    0d 05:00:00  attic purges 1 message from chess, and keeps 0
    0d 05:00:00  barn purges 1 message from chess, and keeps 0

    host   posted  out of order  refused  after pruning  crashes  records  marks  queued
    attic       2             0        0              0        0        0      1       0
    barn        2             1        1              0        0        0      1       0

    Calls: 2 connected, 0 dropped, 0 busy, 0 unanswered.
    Packets: 1 lost, 0 delayed, 1 repeated.
    Area chess: 2 of 2 messages reached its 2 hosts.
    Seed 1: 2 of 2 messages reached every host. No rule was broken.

    """

  expect_output("--trace --brief", input, 0, expected)
}

test "a purge during a call keeps a message whose receipt is missing" with scenarios {
  input = """
    # A purge during a call, which then drops before the receipt.
    hosts attic barn
    link attic barn
    area chess attic barn
    at 0s write attic/chess e4
    at 1h call attic barn
    at 1h3s purge attic chess
    at 1h4s cut attic barn for 1m
    at 2h purge attic chess
    at 3h call attic barn
    at 4h purge attic chess
    end 1d
    """

  expected = """
    0d 00:00:00  attic writes attic/chess:1
    0d 01:00:00  call from attic to barn connects
    0d 01:00:03  attic purges 0 messages from chess, and keeps 1
    0d 01:00:03  barn posts attic/chess:1 (attic > barn)
    0d 01:00:04  call from attic to barn drops
    0d 02:00:00  attic purges 0 messages from chess, and keeps 1
    0d 03:00:00  call from attic to barn connects
    0d 03:00:06  call from attic to barn ends
    0d 04:00:00  attic purges 1 message from chess, and keeps 0

    host   posted  out of order  refused  after pruning  crashes  records  marks  queued
    attic       1             0        0              0        0        1      1       0
    barn        1             0        0              0        0        1      1       0

    Calls: 2 connected, 1 dropped, 0 busy, 0 unanswered.
    Packets: 0 lost, 0 delayed, 0 repeated.
    Area chess: 1 of 1 message reached its 2 hosts.
    Seed 1: 1 of 1 message reached every host. No rule was broken.

    """

  expect_output("--trace --brief", input, 0, expected)
}

test "a host that's down skips a purge, and a crash doesn't undo one" with scenarios {
  input = """
    hosts attic barn
    link attic barn
    area chess attic barn
    at 0s write attic/chess e4
    at 1h call attic barn
    at 2h crash attic for 1h
    at 2h30m purge attic chess
    at 3h purge attic chess
    at 3h crash attic for 1h
    at 5h write attic/chess Your move
    at 5h purge attic chess
    end 1d
    """

  expected = """
    0d 00:00:00  attic writes attic/chess:1
    0d 01:00:00  call from attic to barn connects
    0d 01:00:03  barn posts attic/chess:1 (attic > barn)
    0d 01:00:07  call from attic to barn ends
    0d 02:00:00  attic crashes
    0d 03:00:00  attic restarts
    0d 03:00:00  attic purges 1 message from chess, and keeps 0
    0d 03:00:00  attic crashes
    0d 04:00:00  attic restarts
    0d 05:00:00  attic writes attic/chess:2
    0d 05:00:00  attic purges 0 messages from chess, and keeps 1

    host   posted  out of order  refused  after pruning  crashes  records  marks  queued
    attic       2             0        0              0        2        2      1       1
    barn        1             0        0              0        0        1      1       0

    Calls: 1 connected, 0 dropped, 0 busy, 0 unanswered.
    Packets: 0 lost, 0 delayed, 0 repeated.
    Area chess: 1 of 2 messages reached its 2 hosts.
    Seed 1: 1 of 2 messages reached every host. No rule was broken.

    """

  expect_output("--trace --brief", input, 1, expected)
}

test "a host that doesn't carry an area purges and keeps nothing" with scenarios {
  input = """
    hosts attic barn
    link attic barn
    area chess attic
    at 0s write attic/chess e4
    at 1h call attic barn
    at 2h purge barn chess
    end 1d
    """

  expected = """
    0d 00:00:00  attic writes attic/chess:1
    0d 01:00:00  call from attic to barn connects
    0d 01:00:06  call from attic to barn ends
    0d 02:00:00  barn purges 0 messages from chess, and keeps 0

    host   posted  out of order  refused  after pruning  crashes  records  marks  queued
    attic       1             0        0              0        0        1      1       0
    barn        0             0        0              0        0        0      0       0

    Calls: 1 connected, 0 dropped, 0 busy, 0 unanswered.
    Packets: 0 lost, 0 delayed, 0 repeated.
    Area chess: 1 of 1 message reached its 1 host.
    Seed 1: 1 of 1 message reached every host. No rule was broken.

    """

  expect_output("--trace --brief", input, 0, expected)
}

test "a purge of an unknown area exits with 2" with scenarios {
  input = """
    hosts attic barn
    link attic barn
    area chess attic barn
    at 1h purge attic chess
    at 2h purge attic modems
    end 1d
    """

  stderr = "relay: line 5: no earlier line declares an area \"modems\"\n"
  with_tool(() => {
    expect run_command("", input: input) == CommandResult { exit_code: 2, stderr }
  })
}
