// The proof that splits and merges are safe together. No server holds this state, and the command
// doesn't use it. It's the whole table as the groups' logs have committed it, supposing only that
// each group agrees on one log.
//
// Any range may apply any command that a planner could ever have proposed, however late or often.
part proofs/committed, proofs/lineage

import ./descriptor { Descriptor, Key, Merge, whole_table }
import ./directory { Directory }
import ./planner { MaxRows, Neighbors, Order }
import ./range { Command, Effect, Range, is_transition }

pub type CommittedTable {
  pub readonly key_count: Key,
  pub readonly live: Map<Key, Range>,  // By first key.
  pub readonly past: List<Range>,  // Every state that any range has been in. A replica shows one.
  pub readonly merged: List<Merge>,
  pub readonly map: Directory,  // Any server's or client's. It may be shown any state of the past.
}
  // There are no gaps and no overlaps.
  claim is_tiled(@live, @key_count)

  // A merge that has committed is never seen to abort, so the range that it took never resumes.
  claim every merge in @merged {
    every state in @past { state.status != :aborting(merge) }
  }

  // A live range is never taken for one that was merged away.
  claim every _, range in @live { not seems_gone(@map, range.descriptor) }

  // Once a range is known to be gone it stays so, and no server makes a replica of it again.
  claim every method {
    every state in old @past {
      if seems_gone(old @map, state.descriptor) { seems_gone(@map, state.descriptor) }
    }
  }

  // What keeps those true: anything that a stale replica shows is either still so, or harmless.
  claim every merge in @merged {
    has_reached(@live, merge.left.start, aborted_rank(merge) + 1)
  }
  claim every state in @past { is_harmless(@live, state) }
  claim is_lineage(@live, @past)
  claim is_drawn_from(@map, @past, @key_count)

spec fn seems_gone(map: Directory, range: Descriptor) -> Bool { map.shows_gone(range.id()) }

spec fn is_tiled(live: Map<Key, Range>, key_count: Key) -> Bool {
  live.has(0)
    and (every start, range in live {
      range.descriptor.start == start
        and range.descriptor.end <= key_count
        and (range.descriptor.end == key_count or live.has(range.descriptor.end))
    })
    and (every start, range in live {
      every other, _ in live { other <= start or other >= range.descriptor.end }
    })
}

// How far a key's owner has come. It never goes down.
spec fn rank(range: Range) -> Int {
  2 * range.descriptor.generation + if range.status is :aborting(_) { 1 } else { 0 }
}

// Once the left range has this rank, the merge can no longer commit.
spec fn aborted_rank(merge: Merge) -> Int { 2 * merge.left.generation + 1 }

spec fn has_reached(live: Map<Key, Range>, key: Key, least: Int) -> Bool {
  every _, range in live {
    if range.descriptor.start <= key < range.descriptor.end { rank(range) >= least }
  }
}

spec fn is_harmless(live: Map<Key, Range>, state: Range) -> Bool {
  match state.status {
    :aborting(merge) => has_reached(live, merge.left.start, aborted_rank(merge))
    :frozen(merge) =>
      is_live(live, state) or has_reached(live, merge.left.start, aborted_rank(merge))
    else => true
  }
}

spec fn is_live(live: Map<Key, Range>, state: Range) -> Bool {
  live.get(state.descriptor.start) is some(range) and identical(range, state)
}

// Only these two commands rest on what another range's log says.
pub spec fn has_grounds(past: [Range], command: Command) -> Bool {
  match command {
    :release(merge) => any state in past { state.status == :aborting(merge) }
    :commit_merge(right) => any state in past { identical(state, right) }
    else => true
  }
}

pub fn CommittedTable.new(key_count: Key) -> CommittedTable {
  require key_count > 0

  first = Range(whole_table(key_count))
  var live = Map<Key, Range>()
  live[0] = first
  CommittedTable { key_count, live, past: [first], merged: [], map: Directory(first.descriptor) }
}

// What the planner proposes when its server's replicas are in any three states of the past.
pub fn CommittedTable.proposal(
  self,
  own: Size,
  left: Size,
  right: Size,
  max_rows: MaxRows?,
  is_overdue: Bool,
) -> Command? {
  claim if result is some(command) { has_grounds(@past, command) }

  neighbors = Neighbors { left: @past.get(left), right: @past.get(right) }
  planner.next_command(try @past.get(own), neighbors, max_rows, is_overdue)
}

// What an order leads to when its server's replicas are in any two states of the past.
pub fn CommittedTable.ordered(self, order: Order, own: Size, right: Size) -> Command? {
  claim if result is some(command) { has_grounds(@past, command) }

  planner.ordered_command(order, try @past.get(own), @past.get(right))
}

// Applies the next entry of the range that begins at `start`.
pub fn CommittedTable.commit(edit self, start: Key, command: Command) -> Effect {
  require @live.has(start)
  proved require has_grounds(@past, command)

  // Grounds never lapse, so a command may be delayed for any time.
  claim (old @past).is_prefix_of(@past)

  // A merge takes the right range exactly as it is now, however old the copy that it carries.
  claim if command is :commit_merge(right) and result is :advanced { is_live(old @live, right) }

  // Every merge that commits is on record for good, or the claims about `merged` would say nothing.
  claim (old @merged).is_prefix_of(@merged)
  claim if command is :commit_merge(right) and result is :advanced {
    right.status is :frozen(merge) and @merged.has(merge)
  }

  // A frozen range stays just as it is, unless its merge has aborted.
  spec before = (old @live)[start]
  claim if before.status is :frozen(merge) {
    is_live(@live, before) or any state in old @past { state.status == :aborting(merge) }
  }

  // A request is refused once any range at all has had its key in a later generation.
  claim if command is :request(request) {
    every state in old @past {
      seen = state.descriptor
      if seen.start <= request.operation.key < seen.end and seen.generation > request.generation {
        result is :answered(:stale_map)
      }
    }
  }

  var range = @live[start]
  effect = range.apply(command)
  @live[start] = range
  @past.push(range)

  if effect is :split_off(right) {
    @live[right.descriptor.start] = right
    @past.push(right)
    proof split_is_safe(old self, @live, start, right.descriptor.start)
  } else if effect is :advanced and command is :commit_merge(right) {
    :frozen(merge) = right.status else panic("only a frozen range is absorbed")
    _ = @live.swap_remove(right.descriptor.start)
    @merged.push(merge)
    proof merge_is_safe(old self, @live, start, right, merge)
  } else {
    proof step_is_safe(old self, @live, start, command, effect)
  }

  proof lineage_goes_on(old self, @live, @past, start)
  proof live_ranges_are_kept(@live, @past, @map, @key_count)
  effect
}

// Lagging servers may keep a range's group going after it's been merged away. This applies one more
// entry of such a group to its frozen state.
pub fn CommittedTable.commit_after_merge(self, edit range: Range, command: Command) -> Effect {
  proved require range.status is :frozen(merge) and @merged.has(merge)
  proved require has_grounds(@past, command)

  // It never owns its keys again.
  claim identical(range, old range)
  claim if command is :request(_) { result is :answered(:stale_map | :frozen) }

  range.apply(command)
}

// The map learns of a state of the past, however old.
pub fn CommittedTable.show(edit self, at: Size) {
  require at < @past.size
  spec seen = (old @past)[at].descriptor

  // A range that's been merged away is recognized once a later owner of its first key is seen.
  claim every state in @past {
    range = state.descriptor
    if seen.has(range.start) and seen.id() != range.id() and seen.generation >= range.born {
      seems_gone(@map, range)
    }
  }

  @map.learn(@past[at].descriptor)
}

// Every key belongs to exactly one committed range.
pub fn CommittedTable.owner(self, key: Key) -> Key {
  require key < @key_count
  claim never panics
  claim terminates
  claim @live.has(result)
  claim every start, range in @live { range.descriptor.has(key) == (start == result) }

  var start: Key = 0
  while @live[start].descriptor.end <= key {
    invariant @live.has(start) and start <= key
    decreases key - start

    start = @live[start].descriptor.end
  }

  start
}
