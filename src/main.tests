// These tests run the real main on a simulated machine. Those in transcripts/ share the helpers.
import server/scenarios { CommandResult, run_command, start_command, write_file }

pub fn with_tool(scene: fn()) { scenarios.run(main, autostart: false, scene) }

pub fn run_script_file(text: [u8], options: Str) -> CommandResult {
  write_file("case.txt", text)
  run_command("--script case.txt {options}")
}

// A run that succeeds, and prints just these lines.
pub fn success(printed: Str) -> CommandResult {
  CommandResult { exit_code: 0, stdout: "{printed}\n", stderr: "" }
}

pub fn expect_transcript(script: [u8], options: Str, printed: Str) {
  with_tool(() => { expect run_script_file(script, options) == success(printed) })
}

// What the command should print for a scenario.
fn printed_for(scenario: Scenario) -> CommandResult {
  CommandResult { exit_code: 0, stdout: output(simulation.run(scenario), false), stderr: "" }
}

test "every option reaches the run" with scenarios {
  arguments = "--seed 9 --servers 3 --clients 2 --keys 500 --rows 30 --keep 11 --rounds 4 "
    + "--max-rows 7 --crashes 6 --partitions 1 --loss 12"

  scenario = Scenario {
    seed: 9,
    server_count: 3,
    client_count: 2,
    max_rows: 7,
    goal: Goal { key_count: 500, peak_rows: 30, kept_rows: 11, rounds: 4 },
    crashes: 6,
    partitions: 1,
    loss: 12,
  }

  expected = printed_for(scenario)
  with_tool(() => { expect run_command(arguments) == expected })
}

test "the options that are left out have their defaults" {
  expect Options { keep: none, history: false }.scenario() == Scenario {
    seed: 1,
    server_count: 5,
    client_count: 4,
    max_rows: 20,
    goal: Goal { key_count: 10_000, peak_rows: 200, kept_rows: 40, rounds: 1 },
    crashes: 8,
    partitions: 3,
    loss: 5,
  }
}

test "options that make no sense are refused" with scenarios {
  (arguments, complaint) = each(
    ("--servers 0", "--servers"),
    ("--max-rows 0", "--max-rows"),
    ("--loss 51", "--loss"),
    ("--rows 11 --keys 10", "--rows is above --keys"),
    ("--rows 10 --keep 11", "--keep is above --rows"),
  )
  with_tool(() => {
    refused = run_command(arguments)
    expect refused.exit_code == 2 and refused.stdout == "" and refused.stderr.contains(complaint)
  })
}

test "a number that's out of range is refused with the range that's accepted" with scenarios {
  (option, least, most) = each(
    ("--servers", 1, 255),
    ("--clients", 1, 65_535),
    ("--keys", 1, 4_294_967_295),
    ("--rows", 0, 4_294_967_295),
    ("--keep", 0, 4_294_967_295),
    ("--rounds", 1, 65_535),
    ("--max-rows", 1, 4_294_967_295),
    ("--crashes", 0, 65_535),
    ("--partitions", 0, 65_535),
    ("--loss", 0, 50),
  )
  number = each(least - 1, most + 1)
  with_tool(() => {
    refused = run_command("{option} {number}")
    expect refused.exit_code == 2 and refused.stdout == ""
    expect refused.stderr.replace("be from", "be")
      == "ranges: {option} must be {least} to {most} (see --help)\n"
  })
}

fn finish_badly() -> u8 {
  scenario = Options { keep: none, history: false, rows: 0, crashes: 0, partitions: 0 }.scenario()
  finish(Outcome { cluster: simulation.run(scenario).cluster, violation: :stale_served }, false)
}

test "a broken rule is reported with the history, and exit code 1" with scenarios {
  scenarios.run(finish_badly, autostart: false, () => {
    expect run_command("") == CommandResult {
      exit_code: 1,
      stdout: "History\n",
      stderr: "ranges: at tick 0, a request with an old generation was served\n",
    }
  })
}

test "a reader that goes away ends the tool with 141" with scenarios {
  with_tool(() => {
    process = start_command("--rows 0")
    process.close_output()
    expect process.wait_for_exit(1m) == 141
  })
}

test "a script's seed and loss reach its run" with scenarios {
  with_tool(() => {
    first = run_script_file("split 5\nsplit 9\nsplit 7\n", "--history")
    other = run_command("--script case.txt --history {each("--seed 2", "--loss 50")}")
    expect first.exit_code == 0 and other.exit_code == 0 and first != other
  })
}

test "a wrong script, or an option that can't go with one, is named and nothing runs"
    with scenarios {
  (text, options, complaint) = each(
    ("put 1 1\n\n# keys end at 99\nget 100\njump 3\n", "--keys 100", "line 4:"),
    ("show 2\nshow 3\n", "--servers 3", "line 2:"),
    ("put 1 1\nget 1 at 2\nget 1 at 3\n", "--servers 3", "line 3:"),
    ("get 1 at 0\nput 1 1 at 0\n", "", "line 2:"),
    ("get 1 at 0 via r1 1\n\n# The server comes first.\nget 1 via r1 1 at 0\n", "", "line 4:"),
    ("put 1 1\r\n# note\rput 1\r1\n", "", "line 3:"),
    ("put 1 4294967295\nput 1 4294967296\n", "", "line 2: a value"),
    ("get 1\n", "--crashes 8", "--crashes can't"),
    ("get 1\n", "--partitions=3", "--partitions can't"),
    ("get 1\n", "--clients 4", "--clients can't"),
    ("get 1\n", "--keys 10 --rows 200", "--rows can't"),
    ("get 1\n", "--keep 201", "--keep can't"),
    ("get 1\n", "--rounds 1", "--rounds can't"),
    ("get 1\n", "--max-rows 20", "--max-rows can't"),
  )
  with_tool(() => {
    refused = run_script_file(text, options)
    expect refused.exit_code == 2 and refused.stdout == "" and refused.stderr.contains(complaint)
  })
}

test "a script that's missing is named, and nothing runs" with scenarios {
  with_tool(() => {
    refused = run_command("--script missing.txt")
    expect refused.exit_code == 2
      and refused.stdout == ""
      and refused.stderr.contains("missing.txt")
  })
}

test "a second script is refused, even if it's the same file" with scenarios {
  arguments = each("--script a.txt --script b.txt", "--script=a.txt --seed 2 --script a.txt")
  with_tool(() => {
    write_file("a.txt", "put 1 1\n")
    write_file("b.txt", "get 1\n")
    refused = run_command(arguments)
    expect refused.exit_code == 2 and refused.stdout == "" and refused.stderr.contains("--script")
  })
}

table Argument | text: Str        | names_script: Bool = false {
  first        | "--script a.txt" | true
  first_joined | "--script=a.txt" | true
  second       | "--script b.txt" | true
  malformed    | "--script=c.txt" | true
  missing      | "--script d.txt" | true
  seed         | "--seed 2"
  history      | "--history"
  not_allowed  | "--rows=3"
}

type Arguments = List<Argument> where it.size <= 4

test "a run only passes if every script that it names has run" (others: Arguments, at: u8)
    with scenarios {
  var arguments: List<Argument> = others
  arguments.insert(at % (others.size + 1), :first)
  with_tool(() => {
    write_file("a.txt", "get 1\n")
    write_file("b.txt", "get 2\n")
    write_file("c.txt", "jump\n")
    result = run_command(arguments.map(argument => argument.text).join(" "))
    if others.any(argument => argument.names_script or argument is :not_allowed) {
      expect result.exit_code == 2 and result.stdout == "" and result.stderr.contains("--script")
    } else {
      expect result.exit_code == 0 and result.stdout.starts_with("Script\n  get 1: none\n")
    }
  })
}

test "any other option may be repeated, and its last value counts" with scenarios {
  with_tool(() => {
    repeated = run_script_file("put 70 1\nget 70\n", "--keys 10 --keys 100")
    expect repeated.exit_code == 0 and repeated.stdout.contains("get 70: 1\n")
    expect repeated == run_command("--script case.txt --keys 100")
  })
}

fn stall_in_a_script() -> u8 {
  lines = [
    Line { number: 1, text: "crash 0", step: :fault(:crash, 0) },
    Line { number: 2, text: "split 5", step: :split(5) },
  ]

  finish_script(lines, Setup { seed: 1, server_count: 15, key_count: 10, loss: 100 }, false)
}

test "a script that breaks a rule prints its answers so far, and then the history" with scenarios {
  scenarios.run(stall_in_a_script, autostart: false, () => {
    expect run_command("") == CommandResult {
      exit_code: 1,
      stdout: "Script\n  crash 0: ok\n\nHistory\n  0  server 0 crashes\n",
      stderr: "ranges: at tick 50001, the cluster stopped making progress\n",
    }
  })
}
