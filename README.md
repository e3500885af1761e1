# Splitting and joining groups

A sorted table is divided into key ranges, and each range is kept by its own Raft group on the same
servers. Ranges split and merge through their own logs. The command simulates growth, deletion,
crashes, partitions and a lossy network, and then prints the ranges and their ancestry.

    stet build
    tmp/main --rows 60 --keep 15

```
Ranges
  range  keys           generation  rows  split from  absorbed
  r1     [0, 5634)               4     9  -           r3
  r2     [5634, 10000)           4     6  r1          r4

Ancestry
  r1      began as [0, 10000) at tick 0           live
  ├─r2    split off as [5634, 10000) at tick 246  live
  │ └─r4  split off as [7054, 10000) at tick 720  merged into r2 at tick 1385
  └─r3    split off as [3497, 5634) at tick 645   merged into r1 at tick 1438
```

Totals for the run follow. `--history` adds every fault, split, freeze and abort, and `--help` lists
all the options. The same options and `--seed` always give the same run. In this one, merges abort
and frozen ranges resume:

    tmp/main --max-rows 4 --crashes 40 --loss 25 --history

It exits with 0 if every rule held, 1 if one broke (it then prints the history, and names the rule),
2 for a wrong option, and 3 if the output couldn't be written.

Every group's heartbeats are simulated, so time grows with ranges × ticks: `--rows 10000` makes some
700 ranges and takes about 30 seconds. Every range remembers each client's last write, so 20,000
clients on 1,400 ranges take about 4 GB.

## How it works
- **A split** is one entry. Each replica that applies it starts a replica of the new right half.
- **A merge** is begun in the left range's log. The right range freezes through its own log, and the
  left one then logs either a commit, which carries the frozen rows, or an abort. After an abort,
  the left range waits until the right one has been released, so the outcome is never forgotten.
- **A lagging server** catches up by log or snapshot, and asks for a snapshot of any range that it
  hasn't heard of. It drops a replica once it sees a later range own that one's first key.
- **A client** routes by its own map. An old generation is refused, and the reply mends the map.

| In src/ | What's there |
|-|-|
| descriptor, range, planner | What each log entry does, and what a leader proposes |
| raft, raft_log | Elections and replication |
| node, replica, directory, client | The rules that each server and client follows |
| network, cluster, workload, simulation, audit | The simulation, and its checks |
| committed | The proof that splits and merges are safe together |

## What's proved
Of the code that applies a range's log entries:
- A request that carries an old generation is refused, and changes nothing.
- A frozen range serves nothing, and only the release from its own merge changes it.
- A read gives the range's row, and a write changes just that row. A range never applies a write
  that it remembers applying, and splits and merges keep every row and that memory.

Of a model of the whole table, which runs that same code and the leaders' planner. It **supposes that
each group agrees on one log**, and that a leader's view of its neighbors is some state that they've
committed, however old:
- Every key belongs to exactly one committed range, in whatever order the entries commit.
- A release is only proposed once the left range has aborted that merge, and a merge that has
  committed is never aborted.
- A merge takes the right range exactly as it is at that moment.

Of Raft, only this: no message lowers a member's term or commit index, or changes its vote in a term.

## What's only checked or tested
Those two suppositions are only tested. So is the code around the proved functions, which hands them
entries, proposes what the planner chose and sends the answers. So are restarts, snapshots, making
and dropping replicas, the clients' maps, the report, that a split or a merge begins when it's due,
and that operations and merges finish once a majority is back.

In every run, an audit checks each applied entry and each accepted reply against a plain table. It
looks for gaps and overlaps, old generations, early resumes, replicas that disagree, old reads, and
lost or repeated writes. The tests run it on generated clusters of 1 to 6 servers under random
faults, and show it faulty histories that it has to catch.
