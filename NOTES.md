# Notes

## Open questions about the spec
None.

## What must always hold
1. Every key belongs to exactly one committed range, even if that range is briefly frozen.
2. A request that carries an old range generation is refused.
3. A frozen range serves nothing, not even a read, since its merge may already have committed. It
   changes nothing, and resumes only after that merge is known to have aborted.
4. No split, merge, crash or retry loses a write that was served, repeats it, or lets a read see an
   old value. A script's write that isn't answered `ok` never takes effect, however late its packets
   arrive.
5. The replicas of a range apply the same entries in the same order, and a committed entry is never
   replaced. Every run checks that they do, with the rows that those entries move.
6. A server's or a client's map never goes back to an older generation, and a live range is never
   taken for one that was merged away.
7. While a majority of the servers are up and in touch, every key gets served and every merge ends,
   even if the rest are cut off and still answer clients. Each server in that majority catches up
   completely, however much it missed, and drops the ranges that are gone. Only a script's merge
   stays open, with its right range frozen, until a line or the end of the script ends it.
8. Without a majority, the logs stop growing, however often clients retry.
9. A script that names no leader prints the same whatever the seed and loss, apart from History and
   `show` of a server outside the majority.
10. A read at a chosen server changes nothing, and takes no ticks, so it moves nothing in History.
    It's `unavailable` whenever that server is outside the majority, even if it has missed nothing.
11. While a minority is missing, a script's time grows in step with its lines: 100,000 writes or
    reads take under 10 seconds. It may also grow with its ranges times its lines, and a restart's
    with the table's size.
12. Memory doesn't keep growing with the rows that past splits and merges moved: 1,000 rounds on
    100,000 rows fit in 1 GB.

## Other rules that a user would notice
In every run:
- Nothing limits the work that the options or a script ask for.
- The names r1, r2 and so on are given in the order of birth, and never reused. The left half of a
  split keeps the range's name, as does the left range of a merge.
- A split adds 1 to the generation of both halves. A merged range's is 1 more than the higher of the
  two. An aborted merge ends the generation of both ranges, though their keys stay the same.
- The left range of a merge goes on serving. Neither range splits or joins another merge meanwhile.
- A crash loses everything but the disk, and a disk is never lost. What a server writes is on its
  disk before the messages of the same step are sent.
- A partition divides only the servers, and clients reach both sides. Packets that are already on
  their way still arrive.
- Once the work and the faults are over, no more packets are lost, and the run goes on until no
  split or merge is due and every server has caught up.

Without a script:
- A range splits at its middle row.
- A merge aborts if the right range has moved to a later generation, or hasn't frozen in 60 ticks.
  The left range's leader judges both by its own server's replicas, and its clock starts again after
  a crash or a catch-up by snapshot.
- A client retries an operation until it's served, so a refusal only delays it.
- The totals count each refusal that a range's log commits, once. They leave out a request that a
  server only redirects, because it doesn't lead that range, or the range has been merged away.
- Each crash and partition lasts 20 to 300 ticks. Crashes may overlap, and take out every server.
  There's no pause between faults, so many can add up to one long outage. One server has no
  partitions.
- 50,000 ticks with no operation served, split, merge or new fault count as a broken rule.

With a script:
- Numbers are plain digits, with no sign, and may have leading zeros. A generation has no upper
  limit. Any `r` followed by digits is a name, though no range is called `r0` or `r02`.
- `heal` only restarts a server that's down.
- While there's no majority, no ticks pass, so servers don't catch up with each other.
- History is in ticks. It leaves out a fault that changed nothing, and after each `cut` or `heal` it
  lists all the servers that are still cut off.
- A line that takes 50,000 ticks counts as a broken rule.
