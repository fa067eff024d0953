// relay [OPTIONS] [SCENARIO]
//
// Reads a scenario, runs it, and prints what arrived where.
import cli
import io
import system
import ./ledger { Ledger, Verdict }
import ./network
import ./parser
import ./report
import ./scenario { Scenario }
import ./trace

// Simulates dial-up bulletin hosts relaying messages, and shows what arrived where.
data Options {
  file: cli.File?,  // the scenario, or else standard input
  seed: Int?,       // use this seed in place of the scenario's
  trace: Bool,      // print each event as it happens
  brief: Bool,      // leave out the list of messages
  runs: RunCount?,  // try this many seeds in a row, and print one line for each
} where runs is none or not trace, "--trace shows one run, so it can't go with --runs"

type RunCount = Int where it >= 1

Options is cli.Cli { file as "SCENARIO" }

const bad_input: u8 = 2

table exit_code(verdict: Verdict) -> u8 {
  :delivered   => 0
  :undelivered => 1
  :rule_broken => 3
}

type Unreadable { problem: Text }

fn read_scenario(file: cli.File?) -> Scenario {
  bytes = io.reader_or_stdin(file?.path()).read_all() catch e { fail Unreadable { problem: "{e}" } }
  text = bytes.utf8() else fail Unreadable { problem: "the scenario isn't UTF-8" }
  parser.parse(text) catch e {
    place = if e.line_number is some(number) { "line {number}: " } else { "" }
    fail Unreadable { problem: place + e.problem }
  }
}

fn show_run(scenario: Scenario, options: Options, print: fn([u8]) fails io.Error) -> Verdict {
  var ledger = Ledger(scenario)
  ending = network.run(scenario, (at, event) => {
    ledger.add(at, event)
    if options.trace { print("{trace.line(scenario, at, event)}\n") }
  })

  if options.trace { print("\n") }
  if not options.brief {
    for id, entry in ledger.entries { print("{report.arrivals(scenario, id, entry)}\n") }
    for (host, draft) in ledger.unwritten {
      print("{report.unwritten(scenario, host, draft.text)}\n")
    }
  }

  print("{report.hosts(scenario, ledger, ending.stores)}\n")
  print(report.traffic(ledger.traffic))
  print(report.areas(scenario, ledger))
  for miss in ending.misses { print(report.missed(scenario, miss)) }
  print(report.outcome(scenario, ledger))
  ledger.verdict()
}

// Runs the scenario with each seed from its own to `last_seed`, and returns the worst exit code.
fn show_runs(take scenario: Scenario, last_seed: Int, print: fn([u8]) fails io.Error) -> u8 {
  var worst: u8 = 0
  first_seed = scenario.seed
  for seed in first_seed..=last_seed {
    scenario.seed = seed
    var ledger = Ledger(scenario)
    _ = network.run(scenario, (at, event) => ledger.add(at, event))
    print(report.outcome(scenario, ledger))
    worst = max(worst, exit_code(ledger.verdict()))
  }

  worst
}

fn main() -> u8 {
  options = cli.read<Options>("relay") catch e { return cli.report(e) }
  var scenario = read_scenario(options.file) catch e {
    return io.report(bad_input, "relay: {system.unquoted_line(e.problem)}")
  }

  if options.seed is some(seed) { scenario.seed = seed }
  last_seed = scenario.seed.checked_add((options.runs else 1) - 1)
    else return io.report(bad_input, "relay: --runs goes past the largest seed")

  var code: u8 = 0
  io.with_stdout(print => {
    code = if options.runs is none {
      exit_code(show_run(scenario, options, print))
    } else {
      show_runs(scenario, last_seed, print)
    }
  }) catch e {
    return io.report(101, "relay: the output is incomplete: {e}")
  }

  code
}
