import server/scenarios { run_command, write_file }
import ./main { expect_refusal, printed_for, run_script_file, with_tool }

test "every option reaches the run" with scenarios {
  arguments = "--seed 9 --servers 3 --clients 2 --keys 500 --rows 30 --keep 11 --rounds 4 "
    + "--max-rows 7 --crashes 6 --partitions 1 --loss 12"

  scenario = Scenario {
    seed: 9,
    server_count: 3,
    client_count: 2,
    max_rows: 7,
    goal: Goal { key_count: 500, peak_rows: 30, kept_rows: 11, rounds: 4 },
    crashes: 6,
    partitions: 1,
    loss: 12,
  }

  expected = printed_for(scenario)
  with_tool(() => { expect run_command(arguments) == expected })
}

test "the options that are left out have their defaults" {
  expect Options { keep: none, history: false }.scenario() == Scenario {
    seed: 1,
    server_count: 5,
    client_count: 4,
    max_rows: 20,
    goal: Goal { key_count: 10_000, peak_rows: 200, kept_rows: 40, rounds: 1 },
    crashes: 8,
    partitions: 3,
    loss: 5,
  }
}

test "a script's seed and loss reach its run" with scenarios {
  with_tool(() => {
    first = run_script_file("split 5\nsplit 9\nsplit 7\n", "--history")
    other = run_command("--script case.txt --history {each("--seed 2", "--loss 50")}")
    expect first.exit_code == 0 and other.exit_code == 0 and first != other
  })
}

test "any other option may be repeated, and its last value counts" with scenarios {
  with_tool(() => {
    repeated = run_script_file("put 70 1\nget 70\n", "--keys 10 --keys 100")
    expect repeated.exit_code == 0 and repeated.stdout.contains("get 70: 1\n")
    expect repeated == run_command("--script case.txt --keys 100")
  })
}

test "options that make no sense are refused" with scenarios {
  (arguments, complaint) = each(
    ("--servers 0", "--servers"),
    ("--max-rows 0", "--max-rows"),
    ("--loss 51", "--loss"),
    ("--rows 11 --keys 10", "--rows is above --keys"),
    ("--rows 10 --keep 11", "--keep is above --rows"),
  )
  with_tool(() => expect_refusal(run_command(arguments), complaint))
}

test "a number that's out of range is refused with the range that's accepted" with scenarios {
  (option, least, most) = each(
    ("--servers", 1, 255),
    ("--clients", 1, 65_535),
    ("--keys", 1, 4_294_967_295),
    ("--rows", 0, 4_294_967_295),
    ("--keep", 0, 4_294_967_295),
    ("--rounds", 1, 65_535),
    ("--max-rows", 1, 4_294_967_295),
    ("--crashes", 0, 65_535),
    ("--partitions", 0, 65_535),
    ("--loss", 0, 50),
  )
  number = each(least - 1, most + 1)
  with_tool(() => {
    refused = run_command("{option} {number}")
    expect refused.exit_code == 2 and refused.stdout == ""
    expect refused.stderr.replace("be from", "be")
      == "ranges: {option} must be {least} to {most} (see --help)\n"
  })
}

test "an option that can't go with a script is named, and nothing runs" with scenarios {
  (options, complaint) = each(
    ("--crashes 8", "--crashes can't"),
    ("--partitions=3", "--partitions can't"),
    ("--clients 4", "--clients can't"),
    ("--keys 10 --rows 200", "--rows can't"),
    ("--keep 201", "--keep can't"),
    ("--rounds 1", "--rounds can't"),
    ("--max-rows 20", "--max-rows can't"),
  )
  with_tool(() => expect_refusal(run_script_file("get 1\n", options), complaint))
}

test "a second script is refused, even if it's the same file" with scenarios {
  arguments = each("--script a.txt --script b.txt", "--script=a.txt --seed 2 --script a.txt")
  with_tool(() => {
    write_file("a.txt", "put 1 1\n")
    write_file("b.txt", "get 1\n")
    expect_refusal(run_command(arguments), "--script")
  })
}

table Argument | text: Str        | names_script: Bool = false {
  first        | "--script a.txt" | true
  first_joined | "--script=a.txt" | true
  second       | "--script b.txt" | true
  malformed    | "--script=c.txt" | true
  missing      | "--script d.txt" | true
  seed         | "--seed 2"
  history      | "--history"
  not_allowed  | "--rows=3"
}

type Arguments = List<Argument> where it.size <= 4

test "a run only passes if every script that it names has run" (others: Arguments, at: u8)
    with scenarios {
  var arguments: List<Argument> = others
  arguments.insert(at % (others.size + 1), :first)
  with_tool(() => {
    write_file("a.txt", "get 1\n")
    write_file("b.txt", "get 2\n")
    write_file("c.txt", "jump\n")
    result = run_command(arguments.map(argument => argument.text).join(" "))
    if others.any(argument => argument.names_script or argument is :not_allowed) {
      expect_refusal(result, "--script")
    } else {
      expect result.exit_code == 0 and result.stdout.starts_with("Script\n  get 1: none\n")
    }
  })
}
