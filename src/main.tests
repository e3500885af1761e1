// These tests run the real main on a simulated machine. They try how a run ends, and the tests in
// options.tests and transcripts/ share their helpers.
import server/scenarios { CommandResult, run_command, start_command, write_file }
import ./simulation { Scenario }
import ./stage { Setup }

pub fn with_tool(scene: fn()) { scenarios.run(main, autostart: false, scene) }

pub fn run_script_file(text: [u8], options: Str) -> CommandResult {
  write_file("case.txt", text)
  run_command("--script case.txt {options}")
}

// A run that succeeds, and prints just these lines.
pub fn success(printed: Str) -> CommandResult {
  CommandResult { exit_code: 0, stdout: "{printed}\n", stderr: "" }
}

pub fn expect_transcript(script: [u8], options: Str, printed: Str) {
  with_tool(() => { expect run_script_file(script, options) == success(printed) })
}

// Expects that nothing ran, because of a wrong option or script.
pub fn expect_refusal(result: CommandResult, complaint: Str) {
  expect result.exit_code == 2 and result.stdout == "" and result.stderr.contains(complaint)
}

// What the command should print for a scenario.
pub fn printed_for(scenario: Scenario) -> CommandResult {
  CommandResult { exit_code: 0, stdout: report.text(simulation.run(scenario), false), stderr: "" }
}

fn finish_badly() -> u8 {
  scenario = Options { keep: none, history: false, rows: 0, crashes: 0, partitions: 0 }.scenario()
  exit_code_of(
    () => finish(Outcome { ..simulation.run(scenario), violation: :stale_served }, false)
  )
}

test "a broken rule is reported with the history, and exit code 1" with scenarios {
  scenarios.run(finish_badly, autostart: false, () => {
    expect run_command("") == CommandResult {
      exit_code: 1,
      stdout: "History\n",
      stderr: "ranges: at tick 0, a request with an old generation was served\n",
    }
  })
}

test "a reader that goes away ends the tool with 141" with scenarios {
  with_tool(() => {
    process = start_command("--rows 0")
    process.close_output()
    expect process.wait_for_exit(1m) == 141
  })
}

test "a script's first wrong line is named, and nothing runs" with scenarios {
  (text, options, complaint) = each(
    ("put 1 1\n\n# keys end at 99\nget 100\njump 3\n", "--keys 100", "line 4:"),
    ("show 2\nshow 3\n", "--servers 3", "line 2:"),
    ("put 1 1\nget 1 at 2\nget 1 at 3\n", "--servers 3", "line 3:"),
    ("get 1 at 0\nput 1 1 at 0\n", "", "line 2:"),
    ("get 1 at 0 via r1 1\n\n# The server comes first.\nget 1 via r1 1 at 0\n", "", "line 4:"),
    ("put 1 1\r\n# note\rput 1\r1\n", "", "line 3:"),
    ("put 1 4294967295\nput 1 4294967296\n", "", "line 2: a value"),
  )
  with_tool(() => expect_refusal(run_script_file(text, options), complaint))
}

test "a script that's missing is named, and nothing runs" with scenarios {
  with_tool(() => expect_refusal(run_command("--script missing.txt"), "missing.txt"))
}

fn stall_in_a_script() -> u8 {
  lines: List<Line> = [
    Line { number: 1, text: "crash 0", step: :fault(:crash, 0) },
    Line { number: 2, text: "split 5", step: :split(5) },
  ]

  setup = Setup { seed: 1, server_count: 15, key_count: 10, loss: 100 }
  exit_code_of(() => finish(stage.run(lines, setup), false))
}

test "a script that breaks a rule prints its answers so far, and then the history" with scenarios {
  scenarios.run(stall_in_a_script, autostart: false, () => {
    expect run_command("") == CommandResult {
      exit_code: 1,
      stdout: "Script\n  crash 0: ok\n\nHistory\n  0  server 0 crashes\n",
      stderr: "ranges: at tick 50001, the cluster stopped making progress\n",
    }
  })
}
