# Notes

## Open questions about the spec
- **May a frozen range be read?** The spec doesn't say. It refuses reads as well as writes, since
  its merge may already have committed, and the left range may have changed the rows.
- **What does a crash lose?** Everything but the disk, and a disk is never lost. What a node writes
  is on its disk before the messages of the same step are sent.
- **What are keys and values?** Whole numbers, since only the order of keys matters here.

## What must always hold
1. Every key belongs to exactly one committed range, even if that range is briefly frozen.
2. A request that carries an old range generation is refused.
3. A frozen range changes nothing, and resumes only after its merge is known to have aborted.
4. No split, merge, crash or retry loses a write, repeats it, or lets a read see an old value.
5. The replicas of a range apply the same entries in the same order.
6. While a majority of the servers are up and in touch, every key gets served, every merge ends,
   and their lagging replicas catch up or are dropped.
