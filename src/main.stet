// The command: reads a scenario from the options, simulates it, and prints what became of the
// table.
import cli
import io
import ./report
import ./simulation { Outcome, Scenario }
import ./workload { Goal }

type Servers = Int where 1 <= it <= 255
type Count = Int where 1 <= it <= 65_535
type Amount = Int where 1 <= it <= 4_294_967_295

// With more loss than this, elections fail so often that a run may never end.
type Loss = Int where 0 <= it <= 50

// Simulates a table that grows and shrinks on servers that crash, and prints its ranges and their
// ancestry.
data Options {
  seed: u64 = 1,          // the same seed and options give the same run
  servers: Servers = 5,   // how many servers, each with a replica of every range
  clients: Count = 4,     // how many clients work at once
  keys: Amount = 10_000,  // keys are the numbers from 0 to N - 1
  rows: u32 = 200,        // grow the table to N rows
  keep: u32?,             // then delete all but N of them (default: a fifth)
  rounds: Count = 1,      // grow and delete N times
  max_rows: Amount = 20,  // split above N rows, and merge neighbors with N/2 between them
  crashes: u16 = 8,       // how many times a server crashes
  partitions: u16 = 3,    // how many times the network is cut in two
  loss: Loss = 5,         // lose N percent of packets, and repeat N percent late
  history: Bool,          // also print every fault, split and merge
} where rows <= keys, "--rows is above --keys", (keep else 0) <= rows, "--keep is above --rows"

Options is cli.Cli

fn Options.scenario(self) -> Scenario {
  Scenario {
    seed: @seed,
    server_count: @servers,
    client_count: @clients,
    max_rows: @max_rows,
    goal: Goal {
      key_count: @keys,
      peak_rows: @rows,
      kept_rows: @keep else (@rows / 5),
      rounds: @rounds,
    },
    crashes: @crashes,
    partitions: @partitions,
    loss: @loss,
  }
}

// After a broken rule there's no settled table to show, and the history is what explains it.
fn output(outcome: Outcome, wants_history: Bool) -> Text {
  if outcome.violation is not none { return report.timeline(outcome.cluster) }
  history: Text = if wants_history { "{report.timeline(outcome.cluster)}\n" } else { "" }
  "{history}{report.summary(outcome.cluster)}\nNo rule was broken, and every server has the same rows.\n"
}

fn finish(outcome: Outcome, wants_history: Bool) -> u8 {
  io.with_stdout(add => add(output(outcome, wants_history))) catch e {
    return io.report(3, "ranges: the output is incomplete: {e}")
  }

  violation = outcome.violation else return 0
  io.report(1, "ranges: at tick {outcome.cluster.now}, {violation.message}")
}

fn main() -> u8 {
  options = cli.read<Options>("ranges") catch e { return cli.report(e) }
  finish(simulation.run(options.scenario()), options.history)
}
