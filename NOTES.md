# Notes

## Open questions about the spec
- **May a frozen range be read?** The spec doesn't say. It refuses reads as well as writes, since
  its merge may already have committed, and the left range may have changed the rows.
- **What does a crash lose?** Everything but the disk, and a disk is never lost. What a node writes
  is on its disk before the messages of the same step are sent.
- **What are keys and values?** Whole numbers, since only the order of keys matters here.
- **How large may a run be?** The spec gives no size, and nothing limits the work that the options
  ask for. Time grows with ticks × (ranges + clients). Memory grows with ranges × clients, so
  doubling both from README.md's 4 GB run would need some 16 GB. Idle groups could stop their
  heartbeats, and each half of a split could remember only the writes to its own keys. Both would
  make the argument for safety or progress longer.
- **Should there be a pause between faults?** There's none. One that falls due during an earlier
  partition, or while every server is down, begins in the tick that it can. So many faults can add
  up to one long outage, though the history shows each of them end.

## What must always hold
1. Every key belongs to exactly one committed range, even if that range is briefly frozen.
2. A request that carries an old range generation is refused.
3. A frozen range changes nothing, and resumes only after its merge is known to have aborted.
4. No split, merge, crash or retry loses a write, repeats it, or lets a read see an old value.
5. The replicas of a range apply the same entries in the same order, and a committed entry is never
   replaced.
6. A server's or a client's map never goes back to an older generation, and a live range is never
   taken for one that was merged away.
7. While a majority of the servers are up and in touch, every key gets served, every merge ends,
   and their lagging replicas catch up or are dropped. That's so even if the rest are cut off and
   still answer clients.
8. Without a majority, the logs stop growing, however often clients retry.

## Other rules that a user would notice
- A range splits at its middle row. The left half keeps the range's name, as does the left range of
  a merge.
- A split adds 1 to the generation of both halves. A merged range's is 1 more than the higher of the
  two. An aborted merge ends the generation of both ranges, though their keys stay the same.
- A merge aborts if the right range has moved to a later generation, or hasn't frozen in 60 ticks.
  The left range's leader judges both by its own server's replicas, and its clock starts again after
  a crash or a catch-up by snapshot.
- The left range of a merge goes on serving. Neither range splits or joins another merge meanwhile.
- A client retries an operation until it's served, so a refusal only delays it.
- The totals count each refusal that a range's log commits, once. They leave out a request that a
  server only redirects, because it doesn't lead that range, or the range has been merged away.
- The numbers r1, r2 and so on are given in the order of birth, and never reused.
- Each crash and partition lasts 20 to 300 ticks. Crashes may overlap, and take out every server.
- A partition divides only the servers, and clients reach both sides. One server has no partitions.
- Once the workload and the faults are over, no more packets are lost, and the run goes on until no
  split or merge is due and every server has caught up.
- 50,000 ticks with no operation served, split, merge or new fault count as a broken rule.
