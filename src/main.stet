// The command: reads a scenario from the options or a script, simulates it, and prints what became
// of the table.
import cli
import io
import ./audit { Violation }
import ./cluster { Cluster }
import ./options { Options }
import ./report
import ./script { Line }
import ./simulation { Outcome }
import ./stage { Setup }

fn output(outcome: Outcome, wants_history: Bool) -> Text {
  Outcome { cluster, violation } = outcome
  ending(cluster, violation, wants_history, () => report.summary(cluster))
}

fn script_output(lines: [Line], outcome: stage.Outcome, wants_history: Bool) -> Text {
  stage.Outcome { answers, family, cluster, violation } = outcome
  var text = "Script\n"
  for at, answer in answers { text.add("  {lines[at].text}: {answer}\n") }
  text
    + "\n"
    + ending(cluster, violation, wants_history, () => report.ranges_and_ancestry(cluster, family))
}

// After a broken rule there's no settled table to show, and the history is what explains it.
fn ending(
  cluster: Cluster,
  violation: Violation?,
  wants_history: Bool,
  summary: fn() -> Text,
) -> Text {
  if violation is not none { return report.timeline(cluster) }
  history: Text = if wants_history { "{report.timeline(cluster)}\n" } else { "" }
  "{history}{summary()}\nNo rule was broken, and every server has the same rows.\n"
}

fn report_lost_output(e: io.Error) -> u8 { io.report(3, "ranges: the output is incomplete: {e}") }

fn print_help(lines: [LogLine]) -> u8 {
  io.with_stdout(add => for line in lines { add("{line}\n") }) catch e {
    return report_lost_output(e)
  }

  0
}

fn print(text: Str, cluster: Cluster, violation: Violation?) -> u8 {
  io.with_stdout(add => add(text)) catch e { return report_lost_output(e) }
  broken = violation else return 0
  io.report(1, "ranges: at tick {cluster.now}, {broken.message}")
}

fn finish(outcome: Outcome, wants_history: Bool) -> u8 {
  print(output(outcome, wants_history), outcome.cluster, outcome.violation)
}

fn finish_script(lines: [Line], setup: Setup, wants_history: Bool) -> u8 {
  outcome = stage.run(lines, setup)
  print(script_output(lines, outcome, wants_history), outcome.cluster, outcome.violation)
}

fn run_script(path: Path, options: Options) -> u8 {
  // A comment may be in any encoding.
  text = io.read(path).utf8_lossy() catch e { return io.report(2, "ranges: {e}") }
  lines = script.parse(text, options.limits()) catch bad {
    return io.report(2, "ranges: line {bad.number}: {bad.problem.message}")
  }

  finish_script(lines, options.setup(), options.history)
}

fn main() -> u8 {
  options = Options.read() catch e {
    return if e.reason is :help { print_help(e.help) } else { cli.report(e) }
  }

  if options.script is some(file) { return run_script(file.path(), options) }
  finish(simulation.run(options.scenario()), options.history)
}
