# Reviews

## 2027-01-07, at 11856b5
No wrong answer, lost write, panic or false alarm was found. One bug is in speed, and one is a
harmless answer that NOTES.md rules out.

### What was tried
- The 15 given cases, and README.md's two random runs.
- 71,000 random scripts, against a model written for this review. They had every kind of line, 1 to
  100 servers, bare majorities and up to 50% loss. Every answer and final range matched. `show` of a
  server outside the majority wasn't compared.
- 33,000 random runs without a script, on 1 to 11 servers, with tiny ranges, up to 400 crashes and up
  to 50% loss. Each ended with no gaps, the right number of rows, and no split or merge due.
- Odd scripts: empty, with a byte order mark or bad UTF-8, long and signed numbers, a misplaced `at`,
  and read through a link, a pipe or from the program's own output. Options that clash with a script.
- The most servers, clients, rounds, crashes and partitions, and scripts of 100,000 lines.

### Bugs
**1. One crash turns a second's work into five minutes.**

    { seq 0 99 | sed 's/.*/put & &/'; echo crash 4; seq 100 99999 | sed 's/.*/put & &/'; } > case.txt
    tmp/main --script case.txt --keys 100000 --loss 0

It should take seconds: it takes 1.1 s without the `crash` line, and 0.9 s with that line but the
default loss. It took 293 s, and gave the usual last line. 25,000 writes took 19 s and 50,000 took
80 s, so the time is quadratic. With `crash 3` as well, it was stopped after 9 minutes. README.md warns
of "a minute" for 50,000 writes, but writing while a server is down is what scripts are for.

Reads and the default loss can be slow too: 50,000 writes, `crash 4` and 50,000 `get`s took 22 s.

**2. A restarted server outside the majority can show more than its last snapshot.** With `--seed 2`:

    put 1 1
    cut 0
    cut 1
    cut 2
    crash 4
    heal 4
    show 4
    put 2 2
    show 4

NOTES.md says of a restarted server, "Until it's in a majority again, `show` gives each of its
replicas as of that replica's last snapshot". Server 4 is outside the majority from its restart on,
so by that rule both `show`s give `{}`. The first gives `{}` and the second `{1=1}`. That row is
committed, so nobody is harmed, and it may be the note that should change.

### For the owner to decide
- **Is it all right that scripts slow down with every range?** README.md says that time grows with
  ranges × ticks, but its figures for scripts, a second for 100,000 writes and three for 1,000 splits,
  don't add up when a script has both. 99 splits and then 100,000 writes took 40 s. 1,000 splits and
  then 50,000 writes took 312 s.
- **Should `show` say when a server is outside the majority?** On 3 servers and 100 keys, run
  `put 70 1`, `split 50`, `put 70 2`, crash all three, `heal 0` and `show 0`. It says `up`, and lists
  `r1 [0, 100) generation 1 active {}` and `r2 [50, 100) generation 2 active {70=1}`. NOTES.md allows
  that, and `heal` puts it right, but it looks like double ownership and a lost write.
- **Should a script whose lines end in a bare carriage return be refused?** It's read as one line.
  If that begins with a comment, nothing runs, and it exits 0 with "No rule was broken".

NOTES.md's open question was tried too: a cut-off server answers `get K at S` with `unavailable`, and
never gave an old row.

## 2027-01-07, at 721ac7a
A second look at the same code, where the review above didn't go. No wrong answer, lost write, panic
or false alarm was found. The one new bug is a harmless exit code. The two above are still open.

### What was tried
- 31,000 scripts of up to 900 lines, against a new model, on 2 to 7 servers with up to 50% loss.
  Servers missed long runs of splits and merges, and then formed a bare majority with just one that
  hadn't. Every answer matched, as did the faults in History. In 295,000 `show`s of a server outside
  the majority, every replica was in a state that its range had once committed.
- The ticket's two rules, against a build of 8fe564c. 10,000 of those scripts printed the same there
  without their `at` lines, History included. So did some 3,500 runs without a script.
- 10,800 random runs, with History replayed to check the report: the ranges, their names, the
  ancestry's tree and dates, the totals of faults, splits and merges, and each fault's length.
- 44 runs of scripts on 254 or 255 servers at 50% loss, with a bare majority in which only one or two
  servers could win an election. None stalled. The longest line measured took about 11,000 ticks of
  the 50,000 allowed.
- 1,000 ranges that all merge at once, a million rows in one range, and 20,000 clients at 50% loss.
- Odd script paths (`-`, empty, a folder, not UTF-8, like an option), repeated options, and a full or
  closed standard output.

### Bugs
**1. `tmp/main --help > /dev/full` exits 101.** README.md says 3 if the output couldn't be written,
and lists no 101. It printed "The program couldn't write its standard output." A run does exit 3.

### For the owner to decide
- **Is it all right that memory grows with every split and merge of a large table?** This table never
  has more than 100,000 rows or two ranges:

      { seq 0 99999 | sed 's/.*/put & &/'; seq 2 201 | sed 's/.*/split 50000\nfreeze r&\ncommit r&/'; } > case.txt
      tmp/main --script case.txt --keys 100000

  The writes alone take 0.24 GB, and with the 200 merges it's 2.9 GB. With 1,000 merges it was stopped
  at 12 GB, after 23 s. 10,000 rows and 1,000 merges take 1.9 GB. NOTES.md says that nothing limits
  the work, but README.md only warns of memory for many clients.
- **Is it all right that restarts are slow on a large table?** The same writes, and then
  `crash leader r1` and `heal` 1,000 times, took 56 s, against 0.9 s for the writes alone.
- **Should a second `--script` be refused?** `--script a.txt --script b.txt` runs only b.txt, and
  exits 0 with "No rule was broken", so someone could think that both had passed.
