// The command: reads a scenario from the options or a script, simulates it, and prints what became
// of the table.
import cli
import io
import ./audit { Violation }
import ./cluster { Tick }
import ./options { Options }
import ./outcome { Outcome }
import ./report
import ./script { BadLine, Limits, Line }
import ./simulation
import ./stage

type Failure =
  | broken_rule(Violation, at: Tick)
  | bad_option(cli.Error)
  | unreadable_script(io.Error)
  | bad_line(BadLine)
  | lost_output(io.Error)

fn main() -> u8 { exit_code_of(run) }

// Runs the command, and says on standard error why it failed, if it did.
fn exit_code_of(command: fn() fails Failure) -> u8 {
  command() catch failure {
    return match failure {
      :broken_rule(violation, tick) => io.report(1, "ranges: at tick {tick}, {violation.message}")
      :bad_option(e) => cli.report(e)  // This gives 2.
      :unreadable_script(e) => io.report(2, "ranges: {e}")
      :bad_line(bad) => io.report(2, "ranges: line {bad.number}: {bad.problem.message}")
      :lost_output(e) => io.report(3, "ranges: the output is incomplete: {e}")
    }
  }

  0
}

fn run() {
  options = Options.read() catch e {
    if e.reason is not :help { fail Failure.bad_option(e) }
    print(e.help.map(line => "{line}\n").join(""))
    return
  }

  outcome = if options.script is some(file) {
    stage.run(read_script(file.path(), options.limits()), options.setup())
  } else {
    simulation.run(options.scenario())
  }

  finish(outcome, options.history)
}

fn read_script(path: Path, limits: Limits) -> List<Line> {
  // A comment may be in any encoding.
  text = io.read(path).utf8_lossy() catch e { fail Failure.unreadable_script(e) }
  script.parse(text, limits) catch bad { fail Failure.bad_line(bad) }
}

fn finish(outcome: Outcome, wants_history: Bool) {
  print(report.text(outcome, wants_history))
  if outcome.violation is some(violation) {
    fail Failure.broken_rule(violation, outcome.cluster.now)
  }
}

fn print(text: Str) {
  io.with_stdout(add => add(text)) catch e { fail Failure.lost_output(e) }
}
