// All that the command prints for scripts that read at a chosen server.
import server/scenarios
import ../main { expect_transcript }

test "a script reads at each server, through a split and a merge" with scenarios {
  script = """
    get 70 at 0
    put 70 1
    get 70 at 0
    get 70 at 1
    get 70 at 2
    split 50
    put 70 2
    get 70 at 2
    get 10 at 1
    freeze r2
    put 10 3
    get 70 at 1
    get 10 at 1
    commit r2
    get 70 at 0
    delete 70
    get 70 at 2
    """

  printed = """
    Script
      get 70 at 0: none
      put 70 1: ok
      get 70 at 0: 1
      get 70 at 1: 1
      get 70 at 2: 1
      split 50: r2
      put 70 2: ok
      get 70 at 2: 2
      get 10 at 1: none
      freeze r2: ok
      put 10 3: ok
      get 70 at 1: frozen
      get 10 at 1: 3
      commit r2: ok
      get 70 at 0: 2
      delete 70: ok
      get 70 at 2: none

    Ranges
      range  keys      generation  rows  split from  absorbed
      r1     [0, 100)           3     1  -           r2

    Ancestry
      r1    began as [0, 100) at line 0       live
      └─r2  split off as [50, 100) at line 6  merged into r1 at line 14

    No rule was broken, and every server has the same rows.
    """

  expect_transcript(script, "--servers 3 --keys 100", printed)
}

test "a script reads at a server from old maps" with scenarios {
  script = """
    put 70 1
    split 50
    get 70 at 4 via r2 2
    get 70 at 4 via r1 1
    get 70 at 3 via r1 2
    get 70 at 3 via r2 3
    freeze r2
    get 70 at 2 via r2 2
    get 70 at 2 via r1 1
    abort r2
    get 70 at 1 via r2 2
    get 70 at 1 via r2 3
    freeze r2
    commit r2
    get 70 at 0 via r2 3
    get 70 at 0 via r1 4
    """

  printed = """
    Script
      put 70 1: ok
      split 50: r2
      get 70 at 4 via r2 2: 1
      get 70 at 4 via r1 1: refused, now r2 generation 2
      get 70 at 3 via r1 2: refused, now r2 generation 2
      get 70 at 3 via r2 3: no such generation
      freeze r2: ok
      get 70 at 2 via r2 2: frozen
      get 70 at 2 via r1 1: refused, now r2 generation 2
      abort r2: ok
      get 70 at 1 via r2 2: refused, now r2 generation 3
      get 70 at 1 via r2 3: 1
      freeze r2: ok
      commit r2: ok
      get 70 at 0 via r2 3: refused, now r1 generation 4
      get 70 at 0 via r1 4: 1

    Ranges
      range  keys      generation  rows  split from  absorbed
      r1     [0, 100)           4     1  -           r2

    Ancestry
      r1    began as [0, 100) at line 0       live
      └─r2  split off as [50, 100) at line 2  merged into r1 at line 14

    No rule was broken, and every server has the same rows.
    """

  expect_transcript(script, "--keys 100 --loss 50 --seed 9", printed)
}

test "a script reads at a server that's down, and again once it's healed" with scenarios {
  script = """
    put 60 6
    split 50
    crash 2
    get 60 at 2
    get 60 at 2 via r9 1
    freeze r2
    get 60 at 2
    commit r2
    put 60 7
    get 60 at 0
    crash 0
    get 60 at 0
    get 60 via r1 3
    heal 2
    get 60 at 2
    get 60 at 0
    """

  printed = """
    Script
      put 60 6: ok
      split 50: r2
      crash 2: ok
      get 60 at 2: unavailable
      get 60 at 2 via r9 1: unavailable
      freeze r2: ok
      get 60 at 2: unavailable
      commit r2: ok
      put 60 7: ok
      get 60 at 0: 7
      crash 0: ok
      get 60 at 0: no majority
      get 60 via r1 3: no majority
      heal 2: ok
      get 60 at 2: 7
      get 60 at 0: unavailable

    Ranges
      range  keys      generation  rows  split from  absorbed
      r1     [0, 100)           3     1  -           r2

    Ancestry
      r1    began as [0, 100) at line 0       live
      └─r2  split off as [50, 100) at line 2  merged into r1 at line 8

    No rule was broken, and every server has the same rows.
    """

  expect_transcript(script, "--servers 3 --keys 100 --loss 25", printed)
}

test "a script reads at a lone server" with scenarios {
  script = """
    put 9 4294967295
    get 9 at 0
    crash 0
    get 9 at 0
    heal 0
    get 9 at 0 via r1 1
    """

  printed = """
    Script
      put 9 4294967295: ok
      get 9 at 0: 4294967295
      crash 0: ok
      get 9 at 0: no majority
      heal 0: ok
      get 9 at 0 via r1 1: 4294967295

    Ranges
      range  keys     generation  rows  split from  absorbed
      r1     [0, 10)           1     1  -           -

    Ancestry
      r1  began as [0, 10) at line 0  live

    No rule was broken, and every server has the same rows.
    """

  expect_transcript(script, "--servers 1 --keys 10", printed)
}
