// All that the command prints for scripts that split and merge, through faults and from old maps.
import server/scenarios
import ../main { expect_transcript }

test "a script crashes the left leader just after a freeze" with scenarios {
  script = """
    # The left leader crashes just after the freeze.
    put 10 1
    put 70 2
    split 50

    freeze r2
    crash leader r1
    get 70
    put 70 3
    put 20 4
    commit r2
    get 70
    heal
    show 0
    """

  printed = """
    Script
      put 10 1: ok
      put 70 2: ok
      split 50: r2
      freeze r2: ok
      crash leader r1: ok
      get 70: frozen
      put 70 3: frozen
      put 20 4: ok
      commit r2: ok
      get 70: 2
      heal: ok
      show 0: up
        r1 [0, 100) generation 3 active \{10=1, 20=4, 70=2}

    Ranges
      range  keys      generation  rows  split from  absorbed
      r1     [0, 100)           3     3  -           r2

    Ancestry
      r1    began as [0, 100) at line 0       live
      └─r2  split off as [50, 100) at line 4  merged into r1 at line 11

    No rule was broken, and every server has the same rows.
    """

  expect_transcript(script, "--keys 100", printed)
}

test "a script sends requests from old maps" with scenarios {
  script = """
    put 70 1 via r1 1
    split 50
    put 70 2 via r1 1
    get 10 via r1 1
    get 70 via r1 2
    put 70 3 via r2 3
    get 70 via r2 1
    get 70 via r9 1
    freeze r2
    delete 70 via r2 2
    get 70 via r1 1
    abort r2
    get 70 via r2 2
    get 70 via r2 3
    split 80
    freeze r2
    commit r2
    get 70 via r2 4
    get 70 via r1 4
    get 70 via r1 5
    delete 70
    delete 70
    get 70
    """

  printed = """
    Script
      put 70 1 via r1 1: ok
      split 50: r2
      put 70 2 via r1 1: refused, now r2 generation 2
      get 10 via r1 1: refused, now r1 generation 2
      get 70 via r1 2: refused, now r2 generation 2
      put 70 3 via r2 3: no such generation
      get 70 via r2 1: no such generation
      get 70 via r9 1: no such generation
      freeze r2: ok
      delete 70 via r2 2: frozen
      get 70 via r1 1: refused, now r2 generation 2
      abort r2: ok
      get 70 via r2 2: refused, now r2 generation 3
      get 70 via r2 3: 1
      split 80: r3
      freeze r2: ok
      commit r2: ok
      get 70 via r2 4: refused, now r1 generation 5
      get 70 via r1 4: no such generation
      get 70 via r1 5: 1
      delete 70: ok
      delete 70: ok
      get 70: none

    Ranges
      range  keys       generation  rows  split from  absorbed
      r1     [0, 80)             5     0  -           r2
      r3     [80, 100)           4     0  r2          -

    Ancestry
      r1      began as [0, 100) at line 0        live
      └─r2    split off as [50, 100) at line 2   merged into r1 at line 17
        └─r3  split off as [80, 100) at line 15  live

    No rule was broken, and every server has the same rows.
    """

  expect_transcript(script, "--servers 3 --keys 100 --loss 50 --seed 7", printed)
}

test "a script shows a stale server, and waits for a majority" with scenarios {
  script = """
    put 60 6
    put 5 1
    split 50
    freeze r2
    cut 2
    commit r2
    put 60 7
    split 30
    put 40 4
    show 2
    show 0
    crash 0
    get 60
    put 60 8
    split 0
    crash leader r1
    show 0
    heal 2
    show 2
    get 60
    """

  printed = """
    Script
      put 60 6: ok
      put 5 1: ok
      split 50: r2
      freeze r2: ok
      cut 2: ok
      commit r2: ok
      put 60 7: ok
      split 30: r3
      put 40 4: ok
      show 2: up
        r1 [0, 50) generation 2 merging \{5=1}
        r2 [50, 100) generation 2 frozen \{60=6}
      show 0: up
        r1 [0, 30) generation 4 active \{5=1}
        r3 [30, 100) generation 4 active \{40=4, 60=7}
      crash 0: ok
      get 60: no majority
      put 60 8: no majority
      split 0: no majority
      crash leader r1: no majority
      show 0: down
      heal 2: ok
      show 2: up
        r1 [0, 30) generation 4 active \{5=1}
        r3 [30, 100) generation 4 active \{40=4, 60=7}
      get 60: 7

    Ranges
      range  keys       generation  rows  split from  absorbed
      r1     [0, 30)             4     1  -           r2
      r3     [30, 100)           4     2  r1          -

    Ancestry
      r1    began as [0, 100) at line 0       live
      ├─r2  split off as [50, 100) at line 3  merged into r1 at line 6
      └─r3  split off as [30, 100) at line 8  live

    No rule was broken, and every server has the same rows.
    """

  expect_transcript(script, "--servers 3 --keys 100 --loss 25", printed)
}

test "a script's splits and merges are refused in the order given" with scenarios {
  script = """
    split 0
    split 20
    split 40
    split 60
    split 40
    freeze r1
    freeze r5
    commit r2
    freeze r3
    freeze r3
    freeze r2
    freeze r4
    split 30
    split 50
    split 40
    split 10
    commit r2
    abort r2
    commit r3
    abort r3
    cut leader r3
    freeze r4
    freeze r5
    show 0
    """

  printed = """
    Script
      split 0: already split
      split 20: r2
      split 40: r3
      split 60: r4
      split 40: already split
      freeze r1: no left neighbor
      freeze r5: no such range
      commit r2: not frozen
      freeze r3: ok
      freeze r3: busy
      freeze r2: busy
      freeze r4: busy
      split 30: busy
      split 50: busy
      split 40: already split
      split 10: r5
      commit r2: not frozen
      abort r2: not frozen
      commit r3: ok
      abort r3: no such range
      cut leader r3: no such range
      freeze r4: ok
      freeze r5: ok
      show 0: up
        r1 [0, 10) generation 3 merging \{}
        r5 [10, 20) generation 3 frozen \{}
        r2 [20, 60) generation 5 merging \{}
        r4 [60, 100) generation 4 frozen \{}

    Ranges
      range  keys       generation  rows  split from  absorbed
      r1     [0, 10)             4     0  -           -
      r5     [10, 20)            4     0  r1          -
      r2     [20, 60)            6     0  r1          r3
      r4     [60, 100)           5     0  r3          -

    Ancestry
      r1        began as [0, 100) at line 0       live
      ├─r2      split off as [20, 100) at line 2  live
      │ └─r3    split off as [40, 100) at line 3  merged into r2 at line 19
      │   └─r4  split off as [60, 100) at line 4  live
      └─r5      split off as [10, 20) at line 16  live

    No rule was broken, and every server has the same rows.
    """

  expect_transcript(script, "--servers 1 --keys 100", printed)
}

test "a script's majority may be the side that's cut off" with scenarios {
  script = """
    put 1 1
    put 9 9
    split 5
    freeze r2
    crash 0
    crash 1
    crash 1
    commit r2
    crash 2
    crash 3
    heal
    show 3
    cut 0
    cut 1
    abort r2
    cut 2
    abort r2
    put 9 10
    show 0
    crash 2
    delete 9
    """

  printed = """
    Script
      put 1 1: ok
      put 9 9: ok
      split 5: r2
      freeze r2: ok
      crash 0: ok
      crash 1: ok
      crash 1: ok
      commit r2: no majority
      crash 2: ok
      crash 3: ok
      heal: ok
      show 3: up
        r1 [0, 5) generation 2 merging \{1=1}
        r2 [5, 10) generation 2 frozen \{9=9}
      cut 0: ok
      cut 1: ok
      abort r2: no majority
      cut 2: ok
      abort r2: ok
      put 9 10: ok
      show 0: up
        r1 [0, 5) generation 3 active \{1=1}
        r2 [5, 10) generation 3 active \{9=10}
      crash 2: ok
      delete 9: no majority

    Ranges
      range  keys     generation  rows  split from  absorbed
      r1     [0, 5)            3     1  -           -
      r2     [5, 10)           3     1  r1          -

    Ancestry
      r1    began as [0, 10) at line 0      live
      └─r2  split off as [5, 10) at line 3  live

    No rule was broken, and every server has the same rows.
    """

  expect_transcript(script, "--servers 4 --keys 10 --loss 0", printed)
}

test "a server catches up on the writes, splits and merges of a long outage" with scenarios {
  var writes = List.filled_by(300, key => "put {key} {key}")
  writes.insert(10, "crash 2")
  script = """
    {writes.join("\n")}
    split 150
    freeze r2
    commit r2
    split 150
    freeze r3
    commit r3
    split 150
    freeze r4
    commit r4
    split 200
    delete 5
    put 299 7
    crash 0
    get 5
    heal 2
    get 5 at 2
    get 299 at 2
    get 150 at 2
    get 299 via r4 6
    put 250 1
    crash 1
    heal 0
    get 250 at 0
    """

  printed = """
    Script
    {writes.map(line => "  {line}: ok").join("\n")}
      split 150: r2
      freeze r2: ok
      commit r2: ok
      split 150: r3
      freeze r3: ok
      commit r3: ok
      split 150: r4
      freeze r4: ok
      commit r4: ok
      split 200: r5
      delete 5: ok
      put 299 7: ok
      crash 0: ok
      get 5: no majority
      heal 2: ok
      get 5 at 2: none
      get 299 at 2: 7
      get 150 at 2: 150
      get 299 via r4 6: refused, now r5 generation 8
      put 250 1: ok
      crash 1: ok
      heal 0: ok
      get 250 at 0: 1

    Ranges
      range  keys        generation  rows  split from  absorbed
      r1     [0, 200)             8   199  -           r2 r3 r4
      r5     [200, 300)           8   100  r1          -

    Ancestry
      r1    began as [0, 300) at line 0          live
      ├─r2  split off as [150, 300) at line 302  merged into r1 at line 304
      ├─r3  split off as [150, 300) at line 305  merged into r1 at line 307
      ├─r4  split off as [150, 300) at line 308  merged into r1 at line 310
      └─r5  split off as [200, 300) at line 311  live

    No rule was broken, and every server has the same rows.
    """

  expect_transcript(script, "--servers 3 --keys 300 --loss 0", printed)
}
