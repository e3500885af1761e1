// All that the command prints for scripts that are written in odd ways.
import server/scenarios
import ../main { expect_transcript }

test "a script may have tabs and CRLF, and its comments any bytes" with scenarios {
  printed = """
    Script
      put 9999 4294967295: ok
      split 9999: r2
      cut leader r2: ok
      get 9999: 4294967295

    Ranges
      range  keys           generation  rows  split from  absorbed
      r1     [0, 9999)               2     0  -           -
      r2     [9999, 10000)           2     1  r1          -

    Ancestry
      r1    began as [0, 10000) at line 0         live
      └─r2  split off as [9999, 10000) at line 4  live

    No rule was broken, and every server has the same rows.
    """

  note = each<List<u8>>(concat(["a note"]), [0xe9, 0xff])
  script = concat([
    "\t put  9999\t4294967295 \r\n  # ",
    note,
    "\r\n\r\nsplit 9999\r\ncut leader r2\r\nget 9999",
  ])
  expect_transcript(script, "", printed)
}

test "a script's lines may end in a bare carriage return, after a comment too" with scenarios {
  printed = """
    Script
      put 1 1: ok
      get 1: 1

    Ranges
      range  keys        generation  rows  split from  absorbed
      r1     [0, 10000)           1     1  -           -

    Ancestry
      r1  began as [0, 10000) at line 0  live

    No rule was broken, and every server has the same rows.
    """

  note = each<List<u8>>(concat(["note"]), [0xe9])
  expect_transcript(concat(["# ", note, "\rput 1 1\rget 1\r"]), "", printed)
}

test "a script may mix line endings, and the ancestry counts each" with scenarios {
  printed = """
    Script
      put 70 2: ok
      split 50: r2
      freeze r2: ok
      commit r2: ok
      get 70: 2

    Ranges
      range  keys      generation  rows  split from  absorbed
      r1     [0, 100)           3     1  -           r2

    Ancestry
      r1    began as [0, 100) at line 0       live
      └─r2  split off as [50, 100) at line 4  merged into r1 at line 8

    No rule was broken, and every server has the same rows.
    """

  script = "put 70 2\r\n\r# Line 4 splits.\rsplit 50\n\rfreeze r2\r\r\ncommit r2\r\nget 70"
  expect_transcript(script, "--keys 100", printed)
}

test "a script may have nothing to do" with scenarios {
  printed = """
    Script

    Ranges
      range  keys        generation  rows  split from  absorbed
      r1     [0, 10000)           1     0  -           -

    Ancestry
      r1  began as [0, 10000) at line 0  live

    No rule was broken, and every server has the same rows.
    """

  expect_transcript("# Nothing to do.\n\n \t\n#put 1 1\n", "", printed)
}

test "a number may have leading zeros, but a range's name has none" with scenarios {
  script = """
    put 007 0042
    get 7 at 02
    split 050
    freeze r02
    crash leader r0
    get 70 via r2 002
    get 70 via r02 2
    put 70 1 via r2 99999999999999999999
    get 70
    get 07
    """

  printed = """
    Script
      put 007 0042: ok
      get 7 at 02: 42
      split 050: r2
      freeze r02: no such range
      crash leader r0: no such range
      get 70 via r2 002: none
      get 70 via r02 2: no such generation
      put 70 1 via r2 99999999999999999999: no such generation
      get 70: none
      get 07: 42

    Ranges
      range  keys       generation  rows  split from  absorbed
      r1     [0, 50)             2     1  -           -
      r2     [50, 100)           2     0  r1          -

    Ancestry
      r1    began as [0, 100) at line 0       live
      └─r2  split off as [50, 100) at line 3  live

    No rule was broken, and every server has the same rows.
    """

  expect_transcript(script, "--servers 3 --keys 100", printed)
}
