// The command: reads a scenario from the options or a script, simulates it, and prints what became
// of the table.
import cli
import io
import ./options { Options }
import ./outcome { Outcome }
import ./report
import ./script
import ./simulation
import ./stage

fn report_lost_output(e: io.Error) -> u8 { io.report(3, "ranges: the output is incomplete: {e}") }

fn print_help(lines: [LogLine]) -> u8 {
  io.with_stdout(add => for line in lines { add("{line}\n") }) catch e {
    return report_lost_output(e)
  }

  0
}

fn finish(outcome: Outcome, wants_history: Bool) -> u8 {
  text = report.text(outcome, wants_history)
  io.with_stdout(add => add(text)) catch e { return report_lost_output(e) }
  broken = outcome.violation else return 0
  io.report(1, "ranges: at tick {outcome.cluster.now}, {broken.message}")
}

fn run_script(path: Path, options: Options) -> u8 {
  // A comment may be in any encoding.
  text = io.read(path).utf8_lossy() catch e { return io.report(2, "ranges: {e}") }
  lines = script.parse(text, options.limits()) catch bad {
    return io.report(2, "ranges: line {bad.number}: {bad.problem.message}")
  }

  finish(stage.run(lines, options.setup()), options.history)
}

fn main() -> u8 {
  options = Options.read() catch e {
    return if e.reason is :help { print_help(e.help) } else { cli.report(e) }
  }

  if options.script is some(file) { return run_script(file.path(), options) }
  finish(simulation.run(options.scenario()), options.history)
}
