// The command: reads a scenario from the options or a script, simulates it, and prints what became
// of the table.
import cli
import io
import ./audit { Violation }
import ./cluster { Cluster }
import ./report
import ./script { Limits, Line }
import ./simulation { Outcome, Scenario }
import ./stage { Setup }
import ./workload { Goal }

type Servers = Int where 1 <= it <= 255
type Count = Int where 1 <= it <= 65_535
type Amount = Int where 1 <= it <= 4_294_967_295

// With more loss than this, elections fail so often that a run may never end.
type Loss = Int where 0 <= it <= 50

// Simulates a table that grows and shrinks on servers that crash, and prints its ranges and their
// ancestry.
data Options {
  seed: u64 = 1,             // the same seed and options give the same run
  servers: Servers = 5,      // how many servers, each with a replica of every range
  clients: Count = 4,        // how many clients work at once
  keys: Amount = 10_000,     // keys are the numbers from 0 to N - 1
  rows: u32 = 200,           // grow the table to N rows
  keep: u32?,                // then delete all but N of them (default: a fifth)
  rounds: Count = 1,         // grow and delete N times
  max_rows: Amount = 20,     // split above N rows, and merge neighbors with N/2 between them
  crashes: u16 = 8,          // how many times a server crashes
  partitions: u16 = 3,       // how many times the network is cut in two
  loss: Loss = 5,            // lose N percent of packets, and repeat N percent late
  history: Bool,             // also print every fault, split and merge
  script: cli.File? = none,  // run the lines of FILE, in place of the random workload and faults
}
  where script is not none or rows <= keys, "--rows is above --keys",
    script is not none or (keep else 0) <= rows, "--keep is above --rows"

Options is cli.Cli { script as "--script FILE" }

// All that may be given with a script. Reading the command line as this too finds any other option,
// even one that's given its default, and any second script.
data ScriptOptions {
  script: List<Text>,
  seed: u64?,
  servers: Servers?,
  keys: Amount?,
  loss: Loss?,
  history: Bool,
}

ScriptOptions is cli.Cli

fn Options.scenario(self) -> Scenario {
  Scenario {
    seed: @seed,
    server_count: @servers,
    client_count: @clients,
    max_rows: @max_rows,
    goal: Goal {
      key_count: @keys,
      peak_rows: @rows,
      kept_rows: @keep else (@rows / 5),
      rounds: @rounds,
    },
    crashes: @crashes,
    partitions: @partitions,
    loss: @loss,
  }
}

fn Options.setup(self) -> Setup {
  Setup { seed: @seed, server_count: @servers, key_count: @keys, loss: @loss }
}

fn output(outcome: Outcome, wants_history: Bool) -> Text {
  Outcome { cluster, violation } = outcome
  ending(cluster, violation, wants_history, () => report.summary(cluster))
}

fn script_output(lines: [Line], outcome: stage.Outcome, wants_history: Bool) -> Text {
  stage.Outcome { answers, family, cluster, violation } = outcome
  var text = "Script\n"
  for at, answer in answers { text.add("  {lines[at].text}: {answer}\n") }
  text
    + "\n"
    + ending(cluster, violation, wants_history, () => report.ranges_and_ancestry(cluster, family))
}

// After a broken rule there's no settled table to show, and the history is what explains it.
fn ending(
  cluster: Cluster,
  violation: Violation?,
  wants_history: Bool,
  summary: fn() -> Text,
) -> Text {
  if violation is not none { return report.timeline(cluster) }
  history: Text = if wants_history { "{report.timeline(cluster)}\n" } else { "" }
  "{history}{summary()}\nNo rule was broken, and every server has the same rows.\n"
}

fn report_lost_output(e: io.Error) -> u8 { io.report(3, "ranges: the output is incomplete: {e}") }

fn print_help(lines: [LogLine]) -> u8 {
  io.with_stdout(add => for line in lines { add("{line}\n") }) catch e {
    return report_lost_output(e)
  }

  0
}

fn print(text: Str, cluster: Cluster, violation: Violation?) -> u8 {
  io.with_stdout(add => add(text)) catch e { return report_lost_output(e) }
  broken = violation else return 0
  io.report(1, "ranges: at tick {cluster.now}, {broken.message}")
}

fn finish(outcome: Outcome, wants_history: Bool) -> u8 {
  print(output(outcome, wants_history), outcome.cluster, outcome.violation)
}

fn finish_script(lines: [Line], setup: Setup, wants_history: Bool) -> u8 {
  outcome = stage.run(lines, setup)
  print(script_output(lines, outcome, wants_history), outcome.cluster, outcome.violation)
}

fn run_script(path: Path, options: Options) -> u8 {
  given = cli.parse<ScriptOptions>("ranges", Env.args().map(word => word[..])) catch e {
    return cli.report(cli.invalid("ranges", "{e.name} can't be used with --script"))
  }

  if given.script.size > 1 {
    return cli.report(cli.invalid("ranges", "--script can only be given once"))
  }

  // A comment may be in any encoding.
  text = io.read(path).utf8_lossy() catch e { return io.report(2, "ranges: {e}") }
  limits = Limits { key_count: options.keys, server_count: options.servers }
  lines = script.parse(text, limits) catch bad {
    return io.report(2, "ranges: line {bad.number}: {bad.problem.message}")
  }

  finish_script(lines, options.setup(), options.history)
}

fn main() -> u8 {
  // The library would print the help itself, and exit with 101 if that was lost.
  options = cli.read<Options>("ranges", prints_help: false) catch e {
    return if e.reason is :help { print_help(e.help) } else { cli.report(e) }
  }

  if options.script is some(file) { return run_script(file.path(), options) }
  finish(simulation.run(options.scenario()), options.history)
}
