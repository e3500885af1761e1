// These tests run the real main on a simulated machine.
import server/scenarios { CommandResult, run_command, start_command }

fn with_tool(scene: fn()) { scenarios.run(main, autostart: false, scene) }

test "a run prints the ranges and their ancestry, and its seed repeats it" with scenarios {
  with_tool(() => {
    first = run_command("--rows 40 --max-rows 8")
    expect first.exit_code == 0 and first.stderr == ""
    expect first.stdout.starts_with("Ranges\n") and first.stdout.contains("\nAncestry\n  r1 ")
    expect first.stdout.contains("merged into")
    expect run_command("--rows 40 --max-rows 8") == first
    expect run_command("--rows 40 --max-rows 8 --seed 2") != first

    with_history = run_command("--rows 40 --max-rows 8 --history").stdout
    expect with_history.starts_with("History\n") and with_history.ends_with(first.stdout)
  })
}

// What the command should print for a scenario.
fn printed_for(scenario: Scenario) -> CommandResult {
  CommandResult { exit_code: 0, stdout: output(simulation.run(scenario), false), stderr: "" }
}

test "every option reaches the run" with scenarios {
  arguments = "--seed 9 --servers 3 --clients 2 --keys 500 --rows 30 --keep 11 --rounds 4 "
    + "--max-rows 7 --crashes 6 --partitions 1 --loss 12"

  scenario = Scenario {
    seed: 9,
    server_count: 3,
    client_count: 2,
    max_rows: 7,
    goal: Goal { key_count: 500, peak_rows: 30, kept_rows: 11, rounds: 4 },
    crashes: 6,
    partitions: 1,
    loss: 12,
  }

  expected = printed_for(scenario)
  with_tool(() => { expect run_command(arguments) == expected })
}

test "the options that are left out have their defaults" {
  expect Options { keep: none, history: false }.scenario() == Scenario {
    seed: 1,
    server_count: 5,
    client_count: 4,
    max_rows: 20,
    goal: Goal { key_count: 10_000, peak_rows: 200, kept_rows: 40, rounds: 1 },
    crashes: 8,
    partitions: 3,
    loss: 5,
  }
}

test "options that make no sense are refused" with scenarios {
  (arguments, complaint) = each(
    ("--servers 0", "--servers"),
    ("--max-rows 0", "--max-rows"),
    ("--loss 51", "--loss"),
    ("--rows 11 --keys 10", "--rows is above --keys"),
    ("--rows 10 --keep 11", "--keep is above --rows"),
  )
  with_tool(() => {
    refused = run_command(arguments)
    expect refused.exit_code == 2 and refused.stdout == "" and refused.stderr.contains(complaint)
  })
}

test "a number that's out of range is refused with the range that's accepted" with scenarios {
  (option, least, most) = each(
    ("--servers", 1, 255),
    ("--clients", 1, 65_535),
    ("--keys", 1, 4_294_967_295),
    ("--rows", 0, 4_294_967_295),
    ("--keep", 0, 4_294_967_295),
    ("--rounds", 1, 65_535),
    ("--max-rows", 1, 4_294_967_295),
    ("--crashes", 0, 65_535),
    ("--partitions", 0, 65_535),
    ("--loss", 0, 50),
  )
  number = each(least - 1, most + 1)
  with_tool(() => {
    refused = run_command("{option} {number}")
    expect refused.exit_code == 2 and refused.stdout == ""
    expect refused.stderr.replace("be from", "be")
      == "ranges: {option} must be {least} to {most} (see --help)\n"
  })
}

fn finish_badly() -> u8 {
  scenario = Options { keep: none, history: false, rows: 0, crashes: 0, partitions: 0 }.scenario()
  finish(Outcome { cluster: simulation.run(scenario).cluster, violation: :stale_served }, false)
}

test "a broken rule is reported with the history, and exit code 1" with scenarios {
  scenarios.run(finish_badly, autostart: false, () => {
    expect run_command("") == CommandResult {
      exit_code: 1,
      stdout: "History\n",
      stderr: "ranges: at tick 0, a request with an old generation was served\n",
    }
  })
}

test "a reader that goes away ends the tool with 141" with scenarios {
  with_tool(() => {
    process = start_command("--rows 0")
    process.close_output()
    expect process.wait_for_exit(1m) == 141
  })
}
