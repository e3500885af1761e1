// What the command prints for random runs, and the History of any run.
import server/scenarios { run_command }
import ../main { run_script_file, with_tool }

test "a run prints the ranges and their ancestry, and its seed repeats it" with scenarios {
  with_tool(() => {
    first = run_command("--rows 40 --max-rows 8")
    expect first.exit_code == 0 and first.stderr == ""
    expect first.stdout.starts_with("Ranges\n") and first.stdout.contains("\nAncestry\n  r1 ")
    expect first.stdout.contains("merged into")
    expect run_command("--rows 40 --max-rows 8") == first
    expect run_command("--rows 40 --max-rows 8 --seed 2") != first

    with_history = run_command("--rows 40 --max-rows 8 --history").stdout
    expect with_history.starts_with("History\n") and with_history.ends_with(first.stdout)
  })
}

test "a script's history comes after its answers" with scenarios {
  with_tool(() => {
    plain = run_script_file("cut 3\ncut 1\ncut 1\nsplit 5\nheal 3\n", "").stdout.split_text("\n\n")
    var parts = run_command("--script case.txt --history").stdout.split_text("\n\n")
    expect parts.remove(1).lines()[1..].map(line => line.words().list()[1..].join(" ")) == [
      "the network cuts off server 3",
      "the network cuts off server 1, server 3",
      "r1 splits, keeping [0, 5) and giving [5, 10000) to r2",
      "the network cuts off server 1",
      "the network heals",
    ]
    expect parts == plain
  })
}
