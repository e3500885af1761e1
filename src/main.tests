// These tests run the real main on a simulated machine.
import server/scenarios { CommandResult, run_command, start_command, write_file }

fn with_tool(scene: fn()) { scenarios.run(main, autostart: false, scene) }

test "a run prints the ranges and their ancestry, and its seed repeats it" with scenarios {
  with_tool(() => {
    first = run_command("--rows 40 --max-rows 8")
    expect first.exit_code == 0 and first.stderr == ""
    expect first.stdout.starts_with("Ranges\n") and first.stdout.contains("\nAncestry\n  r1 ")
    expect first.stdout.contains("merged into")
    expect run_command("--rows 40 --max-rows 8") == first
    expect run_command("--rows 40 --max-rows 8 --seed 2") != first

    with_history = run_command("--rows 40 --max-rows 8 --history").stdout
    expect with_history.starts_with("History\n") and with_history.ends_with(first.stdout)
  })
}

// What the command should print for a scenario.
fn printed_for(scenario: Scenario) -> CommandResult {
  CommandResult { exit_code: 0, stdout: output(simulation.run(scenario), false), stderr: "" }
}

test "every option reaches the run" with scenarios {
  arguments = "--seed 9 --servers 3 --clients 2 --keys 500 --rows 30 --keep 11 --rounds 4 "
    + "--max-rows 7 --crashes 6 --partitions 1 --loss 12"

  scenario = Scenario {
    seed: 9,
    server_count: 3,
    client_count: 2,
    max_rows: 7,
    goal: Goal { key_count: 500, peak_rows: 30, kept_rows: 11, rounds: 4 },
    crashes: 6,
    partitions: 1,
    loss: 12,
  }

  expected = printed_for(scenario)
  with_tool(() => { expect run_command(arguments) == expected })
}

test "the options that are left out have their defaults" {
  expect Options { keep: none, history: false }.scenario() == Scenario {
    seed: 1,
    server_count: 5,
    client_count: 4,
    max_rows: 20,
    goal: Goal { key_count: 10_000, peak_rows: 200, kept_rows: 40, rounds: 1 },
    crashes: 8,
    partitions: 3,
    loss: 5,
  }
}

test "options that make no sense are refused" with scenarios {
  (arguments, complaint) = each(
    ("--servers 0", "--servers"),
    ("--max-rows 0", "--max-rows"),
    ("--loss 51", "--loss"),
    ("--rows 11 --keys 10", "--rows is above --keys"),
    ("--rows 10 --keep 11", "--keep is above --rows"),
  )
  with_tool(() => {
    refused = run_command(arguments)
    expect refused.exit_code == 2 and refused.stdout == "" and refused.stderr.contains(complaint)
  })
}

test "a number that's out of range is refused with the range that's accepted" with scenarios {
  (option, least, most) = each(
    ("--servers", 1, 255),
    ("--clients", 1, 65_535),
    ("--keys", 1, 4_294_967_295),
    ("--rows", 0, 4_294_967_295),
    ("--keep", 0, 4_294_967_295),
    ("--rounds", 1, 65_535),
    ("--max-rows", 1, 4_294_967_295),
    ("--crashes", 0, 65_535),
    ("--partitions", 0, 65_535),
    ("--loss", 0, 50),
  )
  number = each(least - 1, most + 1)
  with_tool(() => {
    refused = run_command("{option} {number}")
    expect refused.exit_code == 2 and refused.stdout == ""
    expect refused.stderr.replace("be from", "be")
      == "ranges: {option} must be {least} to {most} (see --help)\n"
  })
}

fn finish_badly() -> u8 {
  scenario = Options { keep: none, history: false, rows: 0, crashes: 0, partitions: 0 }.scenario()
  finish(Outcome { cluster: simulation.run(scenario).cluster, violation: :stale_served }, false)
}

test "a broken rule is reported with the history, and exit code 1" with scenarios {
  scenarios.run(finish_badly, autostart: false, () => {
    expect run_command("") == CommandResult {
      exit_code: 1,
      stdout: "History\n",
      stderr: "ranges: at tick 0, a request with an old generation was served\n",
    }
  })
}

test "a reader that goes away ends the tool with 141" with scenarios {
  with_tool(() => {
    process = start_command("--rows 0")
    process.close_output()
    expect process.wait_for_exit(1m) == 141
  })
}

fn run_script_file(text: [u8], options: Str) -> CommandResult {
  write_file("case.txt", text)
  run_command("--script case.txt {options}")
}

// The script is the lines of its own output, without their answers. `skipped` is those that it
// doesn't print, by number.
fn expect_transcript(options: Str, printed: Str, skipped: [(Size, Str)] = []) {
  var lines = printed.cut_text("\n\n").0.lines().filter_map(line => {
    (command, answer) = line.cut(':')
    if answer is none { none } else { command.trim() }
  })

  for (number, text) in skipped { lines.insert(number - 1, text) }
  with_tool(() => {
    expect run_script_file(lines.join("\n") + "\n", options)
      == CommandResult { exit_code: 0, stdout: "{printed}\n", stderr: "" }
  })
}

test "a script crashes the left leader just after a freeze" with scenarios {
  printed = """
    Script
      put 10 1: ok
      put 70 2: ok
      split 50: r2
      freeze r2: ok
      crash leader r1: ok
      get 70: frozen
      put 70 3: frozen
      put 20 4: ok
      commit r2: ok
      get 70: 2
      heal: ok
      show 0: up
        r1 [0, 100) generation 3 active \{10=1, 20=4, 70=2}

    Ranges
      range  keys      generation  rows  split from  absorbed
      r1     [0, 100)           3     3  -           r2

    Ancestry
      r1    began as [0, 100) at line 0       live
      └─r2  split off as [50, 100) at line 4  merged into r1 at line 11

    No rule was broken, and every server has the same rows.
    """

  expect_transcript("--keys 100", printed, [
    (1, "# The left leader crashes just after the freeze."),
    (5, ""),
  ])
}

test "a script sends requests from old maps" with scenarios {
  printed = """
    Script
      put 70 1 via r1 1: ok
      split 50: r2
      put 70 2 via r1 1: refused, now r2 generation 2
      get 10 via r1 1: refused, now r1 generation 2
      get 70 via r1 2: refused, now r2 generation 2
      put 70 3 via r2 3: no such generation
      get 70 via r2 1: no such generation
      get 70 via r9 1: no such generation
      freeze r2: ok
      delete 70 via r2 2: frozen
      get 70 via r1 1: refused, now r2 generation 2
      abort r2: ok
      get 70 via r2 2: refused, now r2 generation 3
      get 70 via r2 3: 1
      split 80: r3
      freeze r2: ok
      commit r2: ok
      get 70 via r2 4: refused, now r1 generation 5
      get 70 via r1 4: no such generation
      get 70 via r1 5: 1
      delete 70: ok
      delete 70: ok
      get 70: none

    Ranges
      range  keys       generation  rows  split from  absorbed
      r1     [0, 80)             5     0  -           r2
      r3     [80, 100)           4     0  r2          -

    Ancestry
      r1      began as [0, 100) at line 0        live
      └─r2    split off as [50, 100) at line 2   merged into r1 at line 17
        └─r3  split off as [80, 100) at line 15  live

    No rule was broken, and every server has the same rows.
    """

  expect_transcript("--servers 3 --keys 100 --loss 50 --seed 7", printed)
}

test "a script shows a stale server, and waits for a majority" with scenarios {
  printed = """
    Script
      put 60 6: ok
      put 5 1: ok
      split 50: r2
      freeze r2: ok
      cut 2: ok
      commit r2: ok
      put 60 7: ok
      split 30: r3
      put 40 4: ok
      show 2: up
        r1 [0, 50) generation 2 merging \{5=1}
        r2 [50, 100) generation 2 frozen \{60=6}
      show 0: up
        r1 [0, 30) generation 4 active \{5=1}
        r3 [30, 100) generation 4 active \{40=4, 60=7}
      crash 0: ok
      get 60: no majority
      put 60 8: no majority
      split 0: no majority
      crash leader r1: no majority
      show 0: down
      heal 2: ok
      show 2: up
        r1 [0, 30) generation 4 active \{5=1}
        r3 [30, 100) generation 4 active \{40=4, 60=7}
      get 60: 7

    Ranges
      range  keys       generation  rows  split from  absorbed
      r1     [0, 30)             4     1  -           r2
      r3     [30, 100)           4     2  r1          -

    Ancestry
      r1    began as [0, 100) at line 0       live
      ├─r2  split off as [50, 100) at line 3  merged into r1 at line 6
      └─r3  split off as [30, 100) at line 8  live

    No rule was broken, and every server has the same rows.
    """

  expect_transcript("--servers 3 --keys 100 --loss 25", printed)
}

test "a script's splits and merges are refused in the order given" with scenarios {
  printed = """
    Script
      split 0: already split
      split 20: r2
      split 40: r3
      split 60: r4
      split 40: already split
      freeze r1: no left neighbor
      freeze r5: no such range
      commit r2: not frozen
      freeze r3: ok
      freeze r3: busy
      freeze r2: busy
      freeze r4: busy
      split 30: busy
      split 50: busy
      split 40: already split
      split 10: r5
      commit r2: not frozen
      abort r2: not frozen
      commit r3: ok
      abort r3: no such range
      cut leader r3: no such range
      freeze r4: ok
      freeze r5: ok
      show 0: up
        r1 [0, 10) generation 3 merging \{}
        r5 [10, 20) generation 3 frozen \{}
        r2 [20, 60) generation 5 merging \{}
        r4 [60, 100) generation 4 frozen \{}

    Ranges
      range  keys       generation  rows  split from  absorbed
      r1     [0, 10)             4     0  -           -
      r5     [10, 20)            4     0  r1          -
      r2     [20, 60)            6     0  r1          r3
      r4     [60, 100)           5     0  r3          -

    Ancestry
      r1        began as [0, 100) at line 0       live
      ├─r2      split off as [20, 100) at line 2  live
      │ └─r3    split off as [40, 100) at line 3  merged into r2 at line 19
      │   └─r4  split off as [60, 100) at line 4  live
      └─r5      split off as [10, 20) at line 16  live

    No rule was broken, and every server has the same rows.
    """

  expect_transcript("--servers 1 --keys 100", printed)
}

test "a script's majority may be the side that's cut off" with scenarios {
  printed = """
    Script
      put 1 1: ok
      put 9 9: ok
      split 5: r2
      freeze r2: ok
      crash 0: ok
      crash 1: ok
      crash 1: ok
      commit r2: no majority
      crash 2: ok
      crash 3: ok
      heal: ok
      show 3: up
        r1 [0, 5) generation 2 merging \{1=1}
        r2 [5, 10) generation 2 frozen \{9=9}
      cut 0: ok
      cut 1: ok
      abort r2: no majority
      cut 2: ok
      abort r2: ok
      put 9 10: ok
      show 0: up
        r1 [0, 5) generation 3 active \{1=1}
        r2 [5, 10) generation 3 active \{9=10}
      crash 2: ok
      delete 9: no majority

    Ranges
      range  keys     generation  rows  split from  absorbed
      r1     [0, 5)            3     1  -           -
      r2     [5, 10)           3     1  r1          -

    Ancestry
      r1    began as [0, 10) at line 0      live
      └─r2  split off as [5, 10) at line 3  live

    No rule was broken, and every server has the same rows.
    """

  expect_transcript("--servers 4 --keys 10 --loss 0", printed)
}

test "a script may have tabs and CRLF, and its comments any bytes" with scenarios {
  printed = """
    Script
      put 9999 4294967295: ok
      split 9999: r2
      cut leader r2: ok
      get 9999: 4294967295

    Ranges
      range  keys           generation  rows  split from  absorbed
      r1     [0, 9999)               2     0  -           -
      r2     [9999, 10000)           2     1  r1          -

    Ancestry
      r1    began as [0, 10000) at line 0         live
      └─r2  split off as [9999, 10000) at line 4  live

    No rule was broken, and every server has the same rows.
    """

  note = each<List<u8>>(concat(["a note"]), [0xe9, 0xff])
  text = concat([
    "\t put  9999\t4294967295 \r\n  # ",
    note,
    "\r\n\r\nsplit 9999\r\ncut leader r2\r\nget 9999",
  ])
  with_tool(() => {
    expect run_script_file(text, "")
      == CommandResult { exit_code: 0, stdout: "{printed}\n", stderr: "" }
  })
}

test "a script's lines may end in a bare carriage return, after a comment too" with scenarios {
  printed = """
    Script
      put 1 1: ok
      get 1: 1

    Ranges
      range  keys        generation  rows  split from  absorbed
      r1     [0, 10000)           1     1  -           -

    Ancestry
      r1  began as [0, 10000) at line 0  live

    No rule was broken, and every server has the same rows.
    """

  note = each<List<u8>>(concat(["note"]), [0xe9])
  with_tool(() => {
    expect run_script_file(concat(["# ", note, "\rput 1 1\rget 1\r"]), "")
      == CommandResult { exit_code: 0, stdout: "{printed}\n", stderr: "" }
  })
}

test "a script may mix line endings, and the ancestry counts each" with scenarios {
  printed = """
    Script
      put 70 2: ok
      split 50: r2
      freeze r2: ok
      commit r2: ok
      get 70: 2

    Ranges
      range  keys      generation  rows  split from  absorbed
      r1     [0, 100)           3     1  -           r2

    Ancestry
      r1    began as [0, 100) at line 0       live
      └─r2  split off as [50, 100) at line 4  merged into r1 at line 8

    No rule was broken, and every server has the same rows.
    """

  text = "put 70 2\r\n\r# Line 4 splits.\rsplit 50\n\rfreeze r2\r\r\ncommit r2\r\nget 70"
  with_tool(() => {
    expect run_script_file(text, "--keys 100")
      == CommandResult { exit_code: 0, stdout: "{printed}\n", stderr: "" }
  })
}

test "a script reads at each server, through a split and a merge" with scenarios {
  printed = """
    Script
      get 70 at 0: none
      put 70 1: ok
      get 70 at 0: 1
      get 70 at 1: 1
      get 70 at 2: 1
      split 50: r2
      put 70 2: ok
      get 70 at 2: 2
      get 10 at 1: none
      freeze r2: ok
      put 10 3: ok
      get 70 at 1: frozen
      get 10 at 1: 3
      commit r2: ok
      get 70 at 0: 2
      delete 70: ok
      get 70 at 2: none

    Ranges
      range  keys      generation  rows  split from  absorbed
      r1     [0, 100)           3     1  -           r2

    Ancestry
      r1    began as [0, 100) at line 0       live
      └─r2  split off as [50, 100) at line 6  merged into r1 at line 14

    No rule was broken, and every server has the same rows.
    """

  expect_transcript("--servers 3 --keys 100", printed)
}

test "a script reads at a server from old maps" with scenarios {
  printed = """
    Script
      put 70 1: ok
      split 50: r2
      get 70 at 4 via r2 2: 1
      get 70 at 4 via r1 1: refused, now r2 generation 2
      get 70 at 3 via r1 2: refused, now r2 generation 2
      get 70 at 3 via r2 3: no such generation
      freeze r2: ok
      get 70 at 2 via r2 2: frozen
      get 70 at 2 via r1 1: refused, now r2 generation 2
      abort r2: ok
      get 70 at 1 via r2 2: refused, now r2 generation 3
      get 70 at 1 via r2 3: 1
      freeze r2: ok
      commit r2: ok
      get 70 at 0 via r2 3: refused, now r1 generation 4
      get 70 at 0 via r1 4: 1

    Ranges
      range  keys      generation  rows  split from  absorbed
      r1     [0, 100)           4     1  -           r2

    Ancestry
      r1    began as [0, 100) at line 0       live
      └─r2  split off as [50, 100) at line 2  merged into r1 at line 14

    No rule was broken, and every server has the same rows.
    """

  expect_transcript("--keys 100 --loss 50 --seed 9", printed)
}

test "a script reads at a server that's down, and again once it's healed" with scenarios {
  printed = """
    Script
      put 60 6: ok
      split 50: r2
      crash 2: ok
      get 60 at 2: unavailable
      get 60 at 2 via r9 1: unavailable
      freeze r2: ok
      get 60 at 2: unavailable
      commit r2: ok
      put 60 7: ok
      get 60 at 0: 7
      crash 0: ok
      get 60 at 0: no majority
      get 60 via r1 3: no majority
      heal 2: ok
      get 60 at 2: 7
      get 60 at 0: unavailable

    Ranges
      range  keys      generation  rows  split from  absorbed
      r1     [0, 100)           3     1  -           r2

    Ancestry
      r1    began as [0, 100) at line 0       live
      └─r2  split off as [50, 100) at line 2  merged into r1 at line 8

    No rule was broken, and every server has the same rows.
    """

  expect_transcript("--servers 3 --keys 100 --loss 25", printed)
}

test "a script reads at a lone server" with scenarios {
  printed = """
    Script
      put 9 4294967295: ok
      get 9 at 0: 4294967295
      crash 0: ok
      get 9 at 0: no majority
      heal 0: ok
      get 9 at 0 via r1 1: 4294967295

    Ranges
      range  keys     generation  rows  split from  absorbed
      r1     [0, 10)           1     1  -           -

    Ancestry
      r1  began as [0, 10) at line 0  live

    No rule was broken, and every server has the same rows.
    """

  expect_transcript("--servers 1 --keys 10", printed)
}

test "a server catches up on the writes, splits and merges of a long outage" with scenarios {
  var writes = List.filled_by(300, key => "  put {key} {key}: ok\n")
  writes.insert(10, "  crash 2: ok\n")
  rest = """
      split 150: r2
      freeze r2: ok
      commit r2: ok
      split 150: r3
      freeze r3: ok
      commit r3: ok
      split 150: r4
      freeze r4: ok
      commit r4: ok
      split 200: r5
      delete 5: ok
      put 299 7: ok
      crash 0: ok
      get 5: no majority
      heal 2: ok
      get 5 at 2: none
      get 299 at 2: 7
      get 150 at 2: 150
      get 299 via r4 6: refused, now r5 generation 8
      put 250 1: ok
      crash 1: ok
      heal 0: ok
      get 250 at 0: 1

    Ranges
      range  keys        generation  rows  split from  absorbed
      r1     [0, 200)             8   199  -           r2 r3 r4
      r5     [200, 300)           8   100  r1          -

    Ancestry
      r1    began as [0, 300) at line 0          live
      ├─r2  split off as [150, 300) at line 302  merged into r1 at line 304
      ├─r3  split off as [150, 300) at line 305  merged into r1 at line 307
      ├─r4  split off as [150, 300) at line 308  merged into r1 at line 310
      └─r5  split off as [200, 300) at line 311  live

    No rule was broken, and every server has the same rows.
    """

  expect_transcript("--servers 3 --keys 300 --loss 0", "Script\n{writes.join("")}{rest}")
}

test "a script's history comes after its answers" with scenarios {
  with_tool(() => {
    plain = run_script_file("cut 3\ncut 1\ncut 1\nsplit 5\nheal 3\n", "").stdout.split_text("\n\n")
    var parts = run_command("--script case.txt --history").stdout.split_text("\n\n")
    expect parts.remove(1).lines()[1..].map(line => line.words().list()[1..].join(" ")) == [
      "the network cuts off server 3",
      "the network cuts off server 1, server 3",
      "r1 splits, keeping [0, 5) and giving [5, 10000) to r2",
      "the network cuts off server 1",
      "the network heals",
    ]
    expect parts == plain
  })
}

test "a script's seed and loss reach its run" with scenarios {
  with_tool(() => {
    first = run_script_file("split 5\nsplit 9\nsplit 7\n", "--history")
    other = run_command("--script case.txt --history {each("--seed 2", "--loss 50")}")
    expect first.exit_code == 0 and other.exit_code == 0 and first != other
  })
}

test "a wrong script, or an option that can't go with one, is named and nothing runs"
    with scenarios {
  (text, options, complaint) = each(
    ("put 1 1\n\n# keys end at 99\nget 100\njump 3\n", "--keys 100", "line 4:"),
    ("show 2\nshow 3\n", "--servers 3", "line 2:"),
    ("put 1 1\nget 1 at 2\nget 1 at 3\n", "--servers 3", "line 3:"),
    ("get 1 at 0\nput 1 1 at 0\n", "", "line 2:"),
    ("get 1 at 0 via r1 1\n\n# The server comes first.\nget 1 via r1 1 at 0\n", "", "line 4:"),
    ("put 1 1\r\n# note\rput 1\r1\n", "", "line 3:"),
    ("get 1\n", "--crashes 8", "--crashes can't"),
    ("get 1\n", "--partitions=3", "--partitions can't"),
    ("get 1\n", "--clients 4", "--clients can't"),
    ("get 1\n", "--keys 10 --rows 200", "--rows can't"),
    ("get 1\n", "--keep 201", "--keep can't"),
    ("get 1\n", "--rounds 1", "--rounds can't"),
    ("get 1\n", "--max-rows 20", "--max-rows can't"),
  )
  with_tool(() => {
    refused = run_script_file(text, options)
    expect refused.exit_code == 2 and refused.stdout == "" and refused.stderr.contains(complaint)
  })
}

test "a script that's missing is named, and nothing runs" with scenarios {
  with_tool(() => {
    refused = run_command("--script missing.txt")
    expect refused.exit_code == 2
      and refused.stdout == ""
      and refused.stderr.contains("missing.txt")
  })
}

test "a second script is refused, even if it's the same file" with scenarios {
  arguments = each("--script a.txt --script b.txt", "--script=a.txt --seed 2 --script a.txt")
  with_tool(() => {
    write_file("a.txt", "put 1 1\n")
    write_file("b.txt", "get 1\n")
    refused = run_command(arguments)
    expect refused.exit_code == 2 and refused.stdout == "" and refused.stderr.contains("--script")
  })
}

table Argument | text: Str        | names_script: Bool = false {
  first        | "--script a.txt" | true
  first_joined | "--script=a.txt" | true
  second       | "--script b.txt" | true
  malformed    | "--script=c.txt" | true
  missing      | "--script d.txt" | true
  seed         | "--seed 2"
  history      | "--history"
  not_allowed  | "--rows=3"
}

type Arguments = List<Argument> where it.size <= 4

test "a run only passes if every script that it names has run" (others: Arguments, at: u8)
    with scenarios {
  var arguments: List<Argument> = others
  arguments.insert(at % (others.size + 1), :first)
  with_tool(() => {
    write_file("a.txt", "get 1\n")
    write_file("b.txt", "get 2\n")
    write_file("c.txt", "jump\n")
    result = run_command(arguments.map(argument => argument.text).join(" "))
    if others.any(argument => argument.names_script or argument is :not_allowed) {
      expect result.exit_code == 2 and result.stdout == "" and result.stderr.contains("--script")
    } else {
      expect result.exit_code == 0 and result.stdout.starts_with("Script\n  get 1: none\n")
    }
  })
}

test "any other option may be repeated, and its last value counts" with scenarios {
  with_tool(() => {
    repeated = run_script_file("put 70 1\nget 70\n", "--keys 10 --keys 100")
    expect repeated.exit_code == 0 and repeated.stdout.contains("get 70: 1\n")
    expect repeated == run_command("--script case.txt --keys 100")
  })
}

fn stall_in_a_script() -> u8 {
  lines = [
    Line { number: 1, text: "crash 0", step: :fault(:crash, 0) },
    Line { number: 2, text: "split 5", step: :split(5) },
  ]

  finish_script(lines, Setup { seed: 1, server_count: 15, key_count: 10, loss: 100 }, false)
}

test "a script that breaks a rule prints its answers so far, and then the history" with scenarios {
  scenarios.run(stall_in_a_script, autostart: false, () => {
    expect run_command("") == CommandResult {
      exit_code: 1,
      stdout: "Script\n  crash 0: ok\n\nHistory\n  0  server 0 crashes\n",
      stderr: "ranges: at tick 50001, the cluster stopped making progress\n",
    }
  })
}
