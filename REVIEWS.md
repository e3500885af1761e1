# Reviews

## 2027-01-07, at 11856b5
No wrong answer, lost write, panic or false alarm was found. One bug is in speed, and one is a
harmless answer that NOTES.md rules out.

### What was tried
- The 15 given cases, and README.md's two random runs.
- 71,000 random scripts, against a model written for this review. They had every kind of line, 1 to
  100 servers, bare majorities and up to 50% loss. Every answer and final range matched. `show` of a
  server outside the majority wasn't compared.
- 33,000 random runs without a script, on 1 to 11 servers, with tiny ranges, up to 400 crashes and up
  to 50% loss. Each ended with no gaps, the right number of rows, and no split or merge due.
- Odd scripts: empty, with a byte order mark or bad UTF-8, long and signed numbers, a misplaced `at`,
  and read through a link, a pipe or from the program's own output. Options that clash with a script.
- The most servers, clients, rounds, crashes and partitions, and scripts of 100,000 lines.

### Bugs
**1. One crash turns a second's work into five minutes.**

    { seq 0 99 | sed 's/.*/put & &/'; echo crash 4; seq 100 99999 | sed 's/.*/put & &/'; } > case.txt
    tmp/main --script case.txt --keys 100000 --loss 0

It should take seconds: it takes 1.1 s without the `crash` line, and 0.9 s with that line but the
default loss. It took 293 s, and gave the usual last line. 25,000 writes took 19 s and 50,000 took
80 s, so the time is quadratic. With `crash 3` as well, it was stopped after 9 minutes. README.md warns
of "a minute" for 50,000 writes, but writing while a server is down is what scripts are for.

Reads and the default loss can be slow too: 50,000 writes, `crash 4` and 50,000 `get`s took 22 s.

**2. A restarted server outside the majority can show more than its last snapshot.** With `--seed 2`:

    put 1 1
    cut 0
    cut 1
    cut 2
    crash 4
    heal 4
    show 4
    put 2 2
    show 4

NOTES.md says of a restarted server, "Until it's in a majority again, `show` gives each of its
replicas as of that replica's last snapshot". Server 4 is outside the majority from its restart on,
so by that rule both `show`s give `{}`. The first gives `{}` and the second `{1=1}`. That row is
committed, so nobody is harmed, and it may be the note that should change.

### For the owner to decide
- **Is it all right that scripts slow down with every range?** README.md says that time grows with
  ranges × ticks, but its figures for scripts, a second for 100,000 writes and three for 1,000 splits,
  don't add up when a script has both. 99 splits and then 100,000 writes took 40 s. 1,000 splits and
  then 50,000 writes took 312 s.
- **Should `show` say when a server is outside the majority?** On 3 servers and 100 keys, run
  `put 70 1`, `split 50`, `put 70 2`, crash all three, `heal 0` and `show 0`. It says `up`, and lists
  `r1 [0, 100) generation 1 active {}` and `r2 [50, 100) generation 2 active {70=1}`. NOTES.md allows
  that, and `heal` puts it right, but it looks like double ownership and a lost write.
- **Should a script whose lines end in a bare carriage return be refused?** It's read as one line.
  If that begins with a comment, nothing runs, and it exits 0 with "No rule was broken".

NOTES.md's open question was tried too: a cut-off server answers `get K at S` with `unavailable`, and
never gave an old row.
