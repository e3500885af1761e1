# Splitting and joining groups

This program shows how a replicated table can split and merge its ranges without ever leaving a key
with no owner, or with two. It's for people who want to study those rules, or try them against
faults. It's a simulation, so it stores no real data and opens no connections.

The table is sorted, and its keys and values are whole numbers. It's divided into ranges of keys,
and each range is kept by its own Raft group: every server has a copy of the range, called a
replica, and a change counts once a majority of them have it in their logs. A large range splits in
two, and two small neighbors merge, for which the right one is frozen first. Each split or merge
moves a range on to a new generation, and a request that names an old generation is refused.

## Running a simulation
These commands build the program, grow a table to 60 rows and delete all but 15 of them. Meanwhile
servers crash, the network is cut in two, and packets are lost.

    stet build
    tmp/main --rows 60 --keep 15

The program prints the ranges that are left, where each range came from, and totals for the run:

```
Ranges
  range  keys           generation  rows  split from  absorbed
  r1     [0, 3497)               3     3  -           -
  r3     [3497, 5634)            3     8  r1          -
  r2     [5634, 10000)           4     4  r1          r4

Ancestry
  r1      began as [0, 10000) at tick 0           live
  ├─r2    split off as [5634, 10000) at tick 198  live
  │ └─r4  split off as [7054, 10000) at tick 620  merged into r2 at tick 1157
  └─r3    split off as [3497, 5634) at tick 465   live

Totals
  ticks                    1429
  packets sent             4295
  crashes                     8
  partitions                  3
  splits                      3
  merges committed            1
  merges aborted              0
  frozen ranges resumed       0
  operations served         146
  refusals for an old map    16
  refusals while frozen       0
  catch-ups by snapshot      11

No rule was broken, and every server has the same rows.
```

Time is counted in simulated ticks, and the same options and `--seed` always give the same run.
`--history` adds every fault, split, freeze and abort. `--help` lists all the options, even beside a
wrong value or a second `--script`. In this run, merges abort and a frozen range resumes:

    tmp/main --max-rows 4 --crashes 40 --loss 25 --history

| Exit code | What it means |
|-|-|
| 0 | Every rule held. |
| 1 | A rule broke. The program prints the history, and names the rule. |
| 2 | An option or the script was wrong, and nothing ran. |
| 3 | The output or the help couldn't be written. This says nothing about the rules. |
| 141 | The output's reader went away. This says nothing about the rules either. |

## What's proved and what's tested, in short
- **It's proved** that a range refuses a request with an old generation, that a frozen range serves
  nothing, and that splits and merges keep every row.
- **It's proved of two models,** which run the real code, that a group agrees on one log, that every
  key belongs to exactly one committed range, and that a frozen range only resumes after its merge
  has aborted. No proof joins those models to each other, or to a running server.
- **It's checked in every run, but not proved,** that the whole cluster never loses a write or gives
  an old row.
- **It's only tested** that work ever finishes and that nothing panics. So are a script's answers,
  the options, the output, time and memory.

[The last section](#whats-proved-and-whats-tested-in-full) has the details. `stet prove --thorough`
checks the proofs, and `stet test --thorough --scripts` runs the tests.

## Staging a case with a script
`--script FILE` replaces the random workload and faults with lines that you write. The table starts
empty, as r1, its ranges split and merge only when told, and merges never time out. Only `--seed`,
`--servers`, `--keys`, `--loss` and `--history` may go with it, and a second `--script` is refused.
Put this in case.txt:

```
# The left leader crashes just after the freeze.
put 70 2
split 50
freeze r2
crash leader r1
put 70 3
commit r2
get 70 via r2 2
heal
show 0
```

Then `tmp/main --script case.txt --keys 100` prints:

```
Script
  put 70 2: ok
  split 50: r2
  freeze r2: ok
  crash leader r1: ok
  put 70 3: frozen
  commit r2: ok
  get 70 via r2 2: refused, now r1 generation 3
  heal: ok
  show 0: up
    r1 [0, 100) generation 3 active {70=2}

Ranges
  range  keys      generation  rows  split from  absorbed
  r1     [0, 100)           3     1  -           r2

Ancestry
  r1    began as [0, 100) at line 0       live
  └─r2  split off as [50, 100) at line 3  merged into r1 at line 7

No rule was broken, and every server has the same rows.
```

K is a key, V is 0 to 4294967295, S is a server from 0, R is a name like `r2`, and G is a generation
from 1. A line gets the first answer that applies.

| Line | What it does | Answers |
|-|-|-|
| `get K` | Reads | `frozen`, the value or `none` |
| `put K V`, `delete K` | Writes | `frozen`, `ok` |
| Those, then `via R G` | Sends it from that map, unmended | `no such generation` if R never had G, `refused, now r2 generation 3`, or as above |
| `get K at S`, and it may end in `via R G` | Reads server S's own replica, whether or not S leads | `unavailable` if S is down or outside the majority, or as for `get` |
| `split K` | Starts a new range at K | `already split`, `busy` in a merge, the new range's name |
| `freeze R` | Begins merging R into its left neighbor, and holds R frozen | `no such range`, `no left neighbor`, `busy`, `ok` |
| `commit R`, `abort R` | Ends that merge | `no such range`, `not frozen`, `ok` |
| `crash S` | Stops a server | `ok` |
| `cut S` | Moves it to the side of cut-off servers, which reach only each other | `ok` |
| `crash leader R`, `cut leader R` | Does that to R's leader in the majority | `no such range`, `ok` |
| `heal S`, `heal` | Restarts and reconnects one server, or all | `ok` |
| `show S` | Lists that server's own replicas, however stale | `down`, `up` |

A majority is over half of the servers, up and in touch, on either side of a cut. It catches up
completely after each line. Without one, every line but `show`, `heal` and a fault by number answers
`no majority`, and does nothing. At the end, all faults heal and open merges abort.

A server outside the majority answers `get K at S` with `unavailable`, even if it has missed
nothing. Its `show` gives each replica in some state that its range once committed. After a restart
that needn't be its last snapshot, and the replicas may overlap.

A line ends at a line feed, a carriage return, or the two together as CR LF, and a script may mix
them. Blank lines, and those whose first word starts with `#`, are skipped. The whole script is
checked before any of it runs, and the first wrong line is named.

A script that names no leader prints the same whatever the seed and loss, apart from History and
`show` of a server outside the majority. A write that's answered `ok` is never lost, and one that's
answered otherwise never takes effect.

## Time and memory
Every group's heartbeats are simulated, so time grows with ranges × ticks: `--rows 10000` makes some
700 ranges and takes about 30 seconds. Every range remembers each client's last write, so 20,000
clients on 1,400 ranges take about 4 GB.

These scripts were measured on 5 servers, at the default loss:
- 100,000 writes take about a second and 0.2 GB. With a minority missing, it's about a second too.
- Memory doesn't grow with the rows that splits and merges move. Splitting off half of those rows
  and merging them back 1,000 times takes about 35 seconds, and 0.24 GB in all.
- Time may grow with ranges × lines. 1,000 splits take about 4 seconds, and 100,000 writes after 99
  splits take about 40.
- A restart's time may grow with the table's size. `crash leader r1` and `heal`, 1,000 times over,
  take about 4 seconds on 10,000 rows, and 80 on 100,000.

## How it works
- **A split** is one entry. Each replica that applies it starts a replica of the new right half.
- **A merge** is begun in the left range's log. The right range freezes through its own log, and the
  left one then logs either a commit, which carries the frozen rows, or an abort. After an abort,
  the left range waits until the right one has been released, so the outcome is never forgotten.
- **A missing server** is one that has left 16 rounds of a leader's messages unanswered. It's only
  told where the log ends, until it answers.
- **A lagging server** catches up by log or snapshot, and asks for a snapshot of any range that it
  hasn't heard of. It drops a replica once it sees a later range own that one's first key.
- **A client** routes by its own map. An old generation is refused, and the reply mends the map.
- **A script** sends each request through the network to its range's leader in the majority. Splits
  and merges are orders to that leader, which logs them. Refusals such as `busy` come from the
  committed ranges, and log nothing.
- **A read at a server** uses no packets and no log. A server can't tell whether its replica is
  stale, so the script only asks one that's in the majority, which has caught up with every line.

| In src/ | What's there |
|-|-|
| main, options | The command, its exit codes and its command line |
| descriptor, range, range_rules, planner | What each log entry does, and what a leader proposes |
| raft, raft_log, raft_rules | Elections and replication, and the rules proved of each member |
| node, replica, directory, client | The rules that each server and client follows |
| network, cluster, workload, simulation | The simulated cluster, and a random run on it |
| script, stage | Reading a script, and running it on a cluster |
| audit, seen_logs | The checks that are made in every run |
| outcome, family, report | How a run ended, the ranges' names and ancestry, and what's printed |
| group | The proof that a group agrees on one log |
| committed | The proof that splits and merges are safe together |
| proofs/ | Their lemmas. For the argument about Raft, begin with raft_history |
| transcripts/ | Tests of all that the command prints. Other tests lie beside their modules |

NOTES.md has the rules that must always hold, and the smaller ones that this page leaves out.

## What's proved and what's tested, in full

### Proved
These are proved of the code that applies a range's log entries:
- A request that carries an old generation is refused, and changes nothing.
- Once a range has refused a request for its own generation or an earlier one, it refuses every copy
  of it, whatever entries come between.
- A frozen range serves nothing, and only the release from its own merge changes it.
- A read gives the range's row, and a write changes just that row. A range never applies a write
  that it remembers applying, and a write adds only itself to that memory. Splits and merges keep
  every row and all of that memory.
- A read straight from a replica is refused if it's for another generation, range or key. Otherwise
  it gets `frozen` if that replica is frozen, or else that replica's row, which may be an old one.

These are proved of a model of one group of any size, whose members run the real Raft code. They
campaign, propose, crash, compact their logs and join late in any order, and any message may be
lost, late or repeated. The model takes a snapshot's contents as given, and **supposes that disks
survive and that messages aren't forged.**
- A term never has two leaders.
- No two members ever commit different entries at the same index.
- A committed entry is never replaced. The member that committed it, a majority, and the leader of
  every later term all have it, or a snapshot that stands for it.
- A log holds only commands that were proposed, and only the first snapshot or one that a member
  made.

These are proved of a model of the whole table, which runs the real range, planner and map code. It
takes each group as having one log, and **supposes that a leader's view of its neighbors, and all
that a map is shown, is some state that has been committed,** however old.
- Every key belongs to exactly one committed range, in whatever order the entries commit.
- A live range refuses a request once any range has had its key in a later generation.
- A frozen range only resumes once the left range has aborted that merge, and a merge that has
  committed is never aborted. If lagging servers keep a merged range's group going, it refuses every
  request and never changes.
- A merge takes the right range exactly as it is at that moment.
- A map never takes a live range for one that was merged away. It does know that a range is gone
  once it's shown a later owner of its first key, and never forgets that.

These are proved of the code of each server and client:
- A member votes once in a term, and only for a log that's as up to date as its own. A candidate
  leads just when it has a majority's votes. A leader only commits up to an entry of its own term
  that a majority has reported.
- A server's restart keeps its map, and every replica's term, vote and log. Each replica starts
  again from its snapshot, as a follower.
- A replica catches up by applying each committed command after its snapshot, once and in order. A
  snapshot that it makes holds its state at that index, and it keeps its vote and its later entries.
- With no limit on rows, as in a script, a leader's planner never chooses to split a range, or to
  begin, commit or abort a merge. When it's told to do one of those, it plans that step or nothing.
- A leader logs each request that it's given, unless that very request is waiting in its log.
- A client's retry is the same operation under the same number, and only an answer that served that
  number finishes it.
- A map holds the newest descriptor that it's been shown for each key. No server's or client's ever
  goes back to an older generation, and a request carries the one in its client's map.
- Learning a descriptor drops only the replicas that the map shows to be gone. A snapshot never
  makes a replica of such a range, or one in place of a replica that's there.

These are proved of the simulation, though the checks that they speak of are only tested:
- A run only succeeds once it has passed its final check, that every server has caught up and has
  the right rows.
- When a script sends a request, the reply that it gets has been put to the audit.

### Checked in every run
An audit compares each applied entry, each accepted reply and each read at a server with a plain
table, and at the end it compares every server's rows. It looks for gaps and overlaps, old or reused
generations, early resumes, replicas that disagree, old reads, and lost or repeated writes. In a
script it also looks for a refused write that takes effect, and the run doesn't end until the last
late packet has arrived. Each read at a server checks that the server has caught up.

Replicas' entries are compared exactly, except for the rows and the record of writes that a split or
a merge carries. Those are compared by their sizes and a 64-bit fingerprint, so that they needn't be
kept.

### Only tested
- The code in node.stet joins the two models. It's only tested that it hands each message to the
  right group, starts a new range's replicas from the same state, makes and drops replicas in no
  other way, shows its map and its planner only committed states, proposes what the planner chose,
  and sends the right answers.
- The claims are about calls that return, so it's only tested that nothing panics.
- All progress is only tested: that a leader is elected, that a split or a merge begins when it's
  due, that lagging servers catch up, and that operations and merges finish once a majority is back.
- A script's reading and its answers are only tested. That includes that they don't depend on the
  seed or the loss, that a write is never sent without a majority or for a generation to come, and
  that `get K at S` finds the right replica, or is `unavailable`. A script sends its own requests,
  so what's proved of clients doesn't cover it.
- So are the options, the simulated faults, the output, the audit itself, time and memory.

The tests run generated clusters under random faults, compare generated scripts with a plain model
that has no logs or network, and plant faults that the audit has to catch. Real peak memory is only
measured by slow/memory.sh, which takes a few minutes and has to be run by hand.
