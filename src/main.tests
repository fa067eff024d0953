// Tests the command's options and exit codes, by running the real main on a simulated machine. The
// tests in src/tests use its helpers to check whole reports.
import server/scenarios { CommandResult, run_command }
import ./tests/runs { Run }

const unfinished = """
  hosts attic barn cellar
  link attic barn
  link barn cellar
  at 0s write attic Hello, world
  at 1h call attic barn
  at 2h call barn cellar
  at 3h write cellar Anyone there?
  at 4h call barn cellar
  end 1d
  """

const finished = unfinished + "\nat 5h call attic barn"

fn with_tool(scene: fn()) {
  scenarios.run(main, autostart: false, files: [("finished", finished)], scene)
}

pub fn expect_output(options: Str, input: Str, exit_code: u8, stdout: Str) {
  with_tool(() => {
    expect run_command(options, input: input) == CommandResult { exit_code, stdout }
  })
}

pub fn expect_refusal(input: Str, stderr: Str) {
  with_tool(() => {
    expect run_command("", input: input) == CommandResult { exit_code: 2, stderr }
  })
}

// What the command prints for one run. It needs no simulated machine, so it suits a generated test.
pub fn printed_lines(scenario: Scenario, is_traced: Bool, is_brief: Bool) -> List<Text> {
  options = Options { file: none, seed: none, trace: is_traced, brief: is_brief, runs: none }
  var printed = List<u8>()
  _ = show_run(scenario, options, bytes => printed.extend(bytes))
  printed.utf8_lossy().lines().map(line => copy line)
}

test "shows what arrived where, and exits with 1 if something didn't" with scenarios {
  expected = """
    attic:1  Hello, world
      attic   0d 00:00:00  attic
      barn    0d 01:00:03  attic > barn
      cellar  0d 02:00:03  attic > barn > cellar

    cellar:1  Anyone there?
      attic   not arrived
      barn    0d 04:00:04  cellar > barn
      cellar  0d 03:00:00  cellar

    host    posted  out of order  refused  after pruning  crashes  records  marks  queued
    attic        1             0        0              0        0        1      1       0
    barn         2             0        0              0        0        2      2       1
    cellar       2             0        0              0        0        2      2       0

    Calls: 3 connected, 0 dropped, 0 busy, 0 unanswered.
    Packets: 0 lost, 0 delayed, 0 repeated.
    Seed 1: 1 of 2 messages reached every host. No rule was broken.

    """

  with_tool(() => {
    expect run_command("", input: unfinished) == CommandResult { exit_code: 1, stdout: expected }
  })
}

test "a message that could never be written counts as undelivered" with scenarios {
  with_tool(() => {
    result = run_command("", input: "hosts a\nat 0s crash a for 2d\nat 1h write a Hi\nend 1d")
    expect result.exit_code == 1 and result.stdout.contains("0 of 1 message reached")
    expect result.stdout.starts_with("Never written, because a was down: Hi\n")
  })
}

test "the options choose the seed and how much is shown" with scenarios {
  with_tool(() => {
    result = run_command("finished --brief --seed 7")
    expect result.exit_code == 0 and result.stdout.starts_with("host ")
    expect result.stdout.ends_with(
      "Seed 7: 2 of 2 messages reached every host. No rule was broken.\n"
    )
    seed = each("0", "-7")
    expect run_command("finished --runs 1 --seed {seed}").stdout.starts_with("Seed {seed}: ")
    expect run_command("finished --trace").stdout.starts_with("0d 00:00:00  attic writes attic:1\n")
  })
}

test "a scenario can come from a file, and its redials from another seed" with scenarios {
  input = """
    hosts hub attic barn
    link hub attic
    link hub barn
    at 0s write attic Hello
    at 1h call attic hub
    at 1h call barn hub
    end 1d
    """

  expected = """
    host   posted  out of order  refused  after pruning  crashes  records  marks  queued
    hub         1             0        0              0        0        1      1       0
    attic       1             0        0              0        0        1      1       0
    barn        1             0        0              0        0        1      1       0

    Calls: 2 connected, 0 dropped, 1 busy, 0 unanswered.
    Packets: 0 lost, 0 delayed, 0 repeated.
    Seed 7: 1 of 1 message reached every host. No rule was broken.

    """

  scenarios.run(main, autostart: false, files: [("busy.txt", input)], () => {
    expect run_command("busy.txt --brief --seed 7")
      == CommandResult { exit_code: 0, stdout: expected }
  })
}

test "--runs gives each seed the outcome that it has alone, and exits with the worst"
    with scenarios {
  lossy = finished + "\nat 0s randomly lose 10%"
  with_tool(() => {
    alone = List.filled_by(10, index => run_command("--seed {index + 3}", input: lossy))
    expect alone.any(run => run.exit_code == 0) and alone.any(run => run.exit_code == 1)

    outcomes = alone.map(run => "{run.stdout.lines().last() else panic("a run prints")}\n")
    expect run_command("--seed 3 --runs 10", input: lossy)
      == CommandResult { exit_code: 1, stdout: outcomes.join("") }

    // A good run doesn't hide the bad ones before it.
    last_good = alone.find_last_where(run => run.exit_code == 0) else panic("one is good")
    expect alone[..last_good].any(run => run.exit_code == 1)
    expect run_command("--seed 3 --runs {last_good + 1}", input: lossy).exit_code == 1
  })
}

test "--runs refuses what it can't do" with scenarios {
  with_tool(() => {
    options = each("--runs 0", "--runs 2 --trace", "--runs 2 --seed {Int.max_value()}")
    expect run_command("finished {options}").exit_code == 2
    expect run_command("finished --runs 1 --seed {Int.max_value()}").exit_code == 0
  })
}

test "a message can't send escape codes to the terminal" with scenarios {
  with_tool(() => {
    expect run_command("", input: "hosts a\nat 0s write a \u{1b}[2J\nend 0s").stdout
      .starts_with("a:1  \u{fffd}[2J\n")
  })
}

test "a scenario that can't be read exits with 2" with scenarios {
  with_tool(() => {
    expect run_command("x")
      == CommandResult { exit_code: 2, stderr: "relay: \"x\": no such file or folder\n" }
    expect run_command("", input: "hosts a\nlink a a")
      == CommandResult { exit_code: 2, stderr: "relay: line 2: a host can't be linked to itself\n" }
    expect run_command("")
      == CommandResult { exit_code: 2, stderr: "relay: there's no `hosts` line\n" }
  })
}

test "a broken rule is spelled out, and exits with 3" {
  var run = Run.of(finished)
  first_post =
    run.events.find_where(((_, event)) => event is :posted(_, _)) else panic("barn posts")
  run.events.insert(first_post, run.events[first_post])

  ledger = run.ledger()
  expect exit_code(ledger.verdict()) == 3
  expect report.outcome(run.scenario, ledger)
    .ends_with("A RULE WAS BROKEN:\n  0d 01:00:03  attic:1: barn posted it twice\n")
}
