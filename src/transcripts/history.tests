// What the command prints for random runs, and the History of any run.
import server/scenarios { run_command }
import ../main { expect_transcript, run_script_file, success, with_tool }

test "a run prints the ranges and their ancestry, and its seed repeats it" with scenarios {
  with_tool(() => {
    first = run_command("--rows 40 --max-rows 8")
    expect first.exit_code == 0 and first.stderr == ""
    expect first.stdout.starts_with("Ranges\n") and first.stdout.contains("\nAncestry\n  r1 ")
    expect first.stdout.contains("merged into")
    expect run_command("--rows 40 --max-rows 8") == first
    expect run_command("--rows 40 --max-rows 8 --seed 2") != first

    with_history = run_command("--rows 40 --max-rows 8 --history").stdout
    expect with_history.starts_with("History\n") and with_history.ends_with(first.stdout)
  })
}

test "a random run prints its history, ranges, ancestry and totals" with scenarios {
  arguments = "--seed 12 --servers 3 --keys 40 --rows 12 --keep 2 --max-rows 4 "
    + "--crashes 3 --partitions 1 --loss 25 --history"

  printed = """
    History
       87  server 0 crashes
       90  r1 splits, keeping [0, 12) and giving [12, 40) to r2
      196  server 0 restarts
      236  r2 splits, keeping [12, 32) and giving [32, 40) to r3
      297  r1 splits, keeping [0, 5) and giving [5, 12) to r4
      390  server 0 crashes
      496  r4 freezes for a merge into r1
      500  r1 absorbs r4, and now has [0, 12)
      519  server 1 crashes
      651  server 0 restarts
      744  server 1 restarts
      753  the network cuts off server 1
      811  r3 freezes for a merge into r2
      815  r2 absorbs r3, and now has [12, 40)
      821  r1 aborts its merge with r2
      858  the network heals
      937  r1 aborts its merge with r2
      944  r2 freezes for a merge into r1
      947  r2 resumes
      966  r2 freezes for a merge into r1
      991  r1 absorbs r2, and now has [0, 40)

    Ranges
      range  keys     generation  rows  split from  absorbed
      r1     [0, 40)           7     2  -           r4 r2

    Ancestry
      r1      began as [0, 40) at tick 0         live
      ├─r2    split off as [12, 40) at tick 90   merged into r1 at tick 991
      │ └─r3  split off as [32, 40) at tick 236  merged into r2 at tick 815
      └─r4    split off as [5, 12) at tick 297   merged into r1 at tick 500

    Totals
      ticks                     992
      packets sent             1303
      crashes                     3
      partitions                  1
      splits                      3
      merges committed            3
      merges aborted              2
      frozen ranges resumed       1
      operations served          29
      refusals for an old map    18
      refusals while frozen       0
      catch-ups by snapshot       3

    No rule was broken, and every server has the same rows.
    """

  with_tool(() => { expect run_command(arguments) == success(printed) })
}

test "a run with no work and no faults takes no ticks" with scenarios {
  arguments = "--rows 0 --crashes 0 --partitions 0"
  printed = """
    Ranges
      range  keys        generation  rows  split from  absorbed
      r1     [0, 10000)           1     0  -           -

    Ancestry
      r1  began as [0, 10000) at tick 0  live

    Totals
      ticks                    0
      packets sent             0
      crashes                  0
      partitions               0
      splits                   0
      merges committed         0
      merges aborted           0
      frozen ranges resumed    0
      operations served        0
      refusals for an old map  0
      refusals while frozen    0
      catch-ups by snapshot    0

    No rule was broken, and every server has the same rows.
    """

  with_tool(() => { expect run_command(arguments) == success(printed) })
}

test "a script's history comes after its answers" with scenarios {
  with_tool(() => {
    plain = run_script_file("cut 3\ncut 1\ncut 1\nsplit 5\nheal 3\n", "").stdout.split_text("\n\n")
    var parts = run_command("--script case.txt --history").stdout.split_text("\n\n")
    expect parts.remove(1).lines()[1..].map(line => line.words().list()[1..].join(" ")) == [
      "the network cuts off server 3",
      "the network cuts off server 1, server 3",
      "r1 splits, keeping [0, 5) and giving [5, 10000) to r2",
      "the network cuts off server 1",
      "the network heals",
    ]
    expect parts == plain
  })
}

test "a script's history is dated by ticks, and its ancestry by lines" with scenarios {
  script = """
    put 70 1
    cut 3
    cut 1
    cut 1
    split 50
    freeze r2
    heal 3
    crash 0
    crash 0
    abort r2
    freeze r2
    commit r2
    split 20
    freeze r3
    """

  printed = """
    Script
      put 70 1: ok
      cut 3: ok
      cut 1: ok
      cut 1: ok
      split 50: r2
      freeze r2: ok
      heal 3: ok
      crash 0: ok
      crash 0: ok
      abort r2: ok
      freeze r2: ok
      commit r2: ok
      split 20: r3
      freeze r3: ok

    History
       73  the network cuts off server 3
       73  the network cuts off server 1, server 3
       80  r1 splits, keeping [0, 50) and giving [50, 100) to r2
      120  r2 freezes for a merge into r1
      122  the network cuts off server 1
      131  server 0 crashes
      146  r1 aborts its merge with r2
      151  r2 resumes
      170  r2 freezes for a merge into r1
      178  r1 absorbs r2, and now has [0, 100)
      186  r1 splits, keeping [0, 20) and giving [20, 100) to r3
      222  r3 freezes for a merge into r1
      228  the network heals
      228  server 0 restarts
      294  r1 aborts its merge with r3
      302  r3 resumes

    Ranges
      range  keys       generation  rows  split from  absorbed
      r1     [0, 20)             6     0  -           r2
      r3     [20, 100)           6     1  r1          -

    Ancestry
      r1    began as [0, 100) at line 0        live
      ├─r2  split off as [50, 100) at line 5   merged into r1 at line 12
      └─r3  split off as [20, 100) at line 13  live

    No rule was broken, and every server has the same rows.
    """

  expect_transcript(script, "--keys 100 --history", printed)
}
