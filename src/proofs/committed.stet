// A lemma for each way that an entry can change the table.
part of committed

spec fn differs_only_at(before: Map<Key, Range>, after: Map<Key, Range>, a: Key, b: Key) -> Bool {
  every key: Key {
    key == a or key == b or identical(after.get(key), before.get(key))
  }
}

spec fn spans(range: Range, start: Key, end: Key) -> Bool {
  range.descriptor.start == start and range.descriptor.end == end
}

spec fn keeps_ranks(before: Map<Key, Range>, after: Map<Key, Range>) -> Bool {
  every merge: Merge {
    (if has_reached(before, merge.left.start, aborted_rank(merge)) {
      has_reached(after, merge.left.start, aborted_rank(merge))
    })
      and (if has_reached(before, merge.left.start, aborted_rank(merge) + 1) {
        has_reached(after, merge.left.start, aborted_rank(merge) + 1)
      })
  }
}

// Whether the table's claims would hold of its history so far, with `after` as its live ranges.
spec fn may_follow(table: CommittedTable, after: Map<Key, Range>) -> Bool {
  is_tiled(after, table.key_count)
    and (every state in table.past { is_harmless(after, state) })
    and (every merge in table.merged {
      has_reached(after, merge.left.start, aborted_rank(merge) + 1)
    })
}

proof fn owner_has_reached(live: Map<Key, Range>, key_count: Key, start: Key, least: Int) {
  require is_tiled(live, key_count), live.has(start), rank(live[start]) >= least
  claim has_reached(live, start, least)
}

proof fn past_stays_harmless(table: CommittedTable, after: Map<Key, Range>) {
  require is_tiled(after, table.key_count), keeps_ranks(table.live, after)
  require every _, range in table.live {
    range.status is not :frozen(_) or is_harmless(after, range)
  }

  claim may_follow(table, after)
}

proof fn step_is_safe(
  table: CommittedTable,
  after: Map<Key, Range>,
  start: Key,
  command: Command,
  effect: Effect,
) {
  require differs_only_at(table.live, after, start, start), table.live.has(start), after.has(start)
  require has_grounds(table.past, command)
  require is_transition(table.live[start], command, effect, after[start])
  require effect is not :split_off(_), not (effect is :advanced and command is :commit_merge(_))
  require effect is :advanced
    or table.live[start].status is not :frozen(_)
    or identical(table.live[start], after[start])
  claim may_follow(table, after), is_harmless(after, after[start])
  claim every merge in table.merged { after[start].status != :aborting(merge) }

  prove spans(after[start], start, table.live[start].descriptor.end)
  prove rank(after[start]) >= rank(table.live[start])
  prove is_tiled(after, table.key_count)

  // A release makes the frozen state stale, but by then that merge can no longer commit.
  prove if command is :release(merge) {
    has_reached(table.live, merge.left.start, aborted_rank(merge))
  }

  past_stays_harmless(table, after)
}

proof fn split_is_safe(table: CommittedTable, after: Map<Key, Range>, start: Key, at: Key) {
  require differs_only_at(table.live, after, start, at)
  require table.live.has(start),
    after.has(start),
    after.has(at),
    table.live[start].status is :active
  require spans(after[start], start, at), spans(after[at], at, table.live[start].descriptor.end)
  require rank(after[start]) >= rank(table.live[start]), rank(after[at]) >= rank(table.live[start])
  claim may_follow(table, after)

  prove not table.live.has(at)
  prove is_tiled(after, table.key_count)
  prove keeps_ranks(table.live, after)
}

proof fn merge_is_safe(
  table: CommittedTable,
  after: Map<Key, Range>,
  start: Key,
  right: Range,
  merge: Merge,
) {
  require differs_only_at(table.live, after, start, right.descriptor.start)
  require table.live.has(start), after.has(start), not after.has(right.descriptor.start)
  require has_grounds(table.past, :commit_merge(right))
  require table.live[start].status == :merging(merge), right.status == :frozen(merge)
  require spans(after[start], start, right.descriptor.end)
  require rank(after[start]) > max(rank(table.live[start]) + 1, rank(right))
  claim may_follow(table, after), is_live(table.live, right)
  claim has_reached(after, merge.left.start, aborted_rank(merge) + 1)
  claim every state in table.past { state.status != :aborting(merge) }

  // The merge is still open, so nothing can have released the right range since it froze.
  prove not has_reached(table.live, merge.left.start, aborted_rank(merge))
  prove is_live(table.live, right)
  prove is_tiled(after, table.key_count)
  prove keeps_ranks(table.live, after)

  owner_has_reached(after, table.key_count, start, aborted_rank(merge) + 1)
  prove is_harmless(after, right)
}
