// The command line, and the run that it asks for.
import cli
import ./script { Limits }
import ./simulation { Scenario }
import ./stage { Setup }
import ./workload { Goal }

type Servers = Int where 1 <= it <= 255
type Count = Int where 1 <= it <= 65_535
type Amount = Int where 1 <= it <= 4_294_967_295

// With more loss than this, elections fail so often that a run may never end.
type Loss = Int where 0 <= it <= 50

// Simulates a table that grows and shrinks on servers that crash, and prints its ranges and their
// ancestry.
pub data Options {
  seed: u64 = 1,             // the same seed and options give the same run
  servers: Servers = 5,      // how many servers, each with a replica of every range
  clients: Count = 4,        // how many clients work at once
  keys: Amount = 10_000,     // keys are the numbers from 0 to N - 1
  rows: u32 = 200,           // grow the table to N rows
  keep: u32?,                // then delete all but N of them (default: a fifth)
  rounds: Count = 1,         // grow and delete N times
  max_rows: Amount = 20,     // split above N rows, and merge neighbors with N/2 between them
  crashes: u16 = 8,          // how many times a server crashes
  partitions: u16 = 3,       // how many times the network is cut in two
  loss: Loss = 5,            // lose N percent of packets, and repeat N percent late
  history: Bool,             // also print every fault, split and merge
  script: cli.File? = none,  // run the lines of FILE, in place of the random workload and faults
}
  where script is not none or rows <= keys, "--rows is above --keys",
    script is not none or (keep else 0) <= rows, "--keep is above --rows"

Options is cli.Cli { script as "--script FILE" }

// All that may be given with a script. Reading the command line as this too finds any other option,
// even one that's given its default, and any second script.
data ScriptOptions {
  script: List<Text>,
  seed: u64?,
  servers: Servers?,
  keys: Amount?,
  loss: Loss?,
  history: Bool,
}

ScriptOptions is cli.Cli

// A request for help is a failure too, and is left to the caller. The library would print the help
// itself, and exit with 101 if that was lost.
pub fn Options.read() -> Options {
  options = cli.read<Options>("ranges", prints_help: false)
  if options.script is not none { check_script_options(Env.args().map(word => word[..])) }
  options
}

fn check_script_options(words: [Str]) {
  given = cli.parse<ScriptOptions>("ranges", words) catch e {
    fail cli.invalid("ranges", "{e.name} can't be used with --script")
  }

  if given.script.size > 1 {
    fail cli.invalid("ranges", "--script can only be given once")
  }
}

pub fn Options.scenario(self) -> Scenario {
  Scenario {
    seed: @seed,
    server_count: @servers,
    client_count: @clients,
    max_rows: @max_rows,
    goal: Goal {
      key_count: @keys,
      peak_rows: @rows,
      kept_rows: @keep else (@rows / 5),
      rounds: @rounds,
    },
    crashes: @crashes,
    partitions: @partitions,
    loss: @loss,
  }
}

pub fn Options.setup(self) -> Setup {
  Setup { seed: @seed, server_count: @servers, key_count: @keys, loss: @loss }
}

pub fn Options.limits(self) -> Limits { Limits { key_count: @keys, server_count: @servers } }
