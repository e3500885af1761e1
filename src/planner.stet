// What a range's leader should propose next. Every server keeps a replica of every range, so a
// leader learns of its neighbors from its own server's replicas, and merging needs no messages of
// its own. Those replicas may be any amount out of date, but all that they show was committed.
import ./descriptor { Descriptor, Key, Merge }
import ./range { Command, Range }

// A range with more rows than this is split. Neighbors merge once they have half as many together.
pub type MaxRows = Int where it >= 1

// This server's replicas of the ranges on either side, if it has them.
pub data Neighbors { left: read Range?, right: read Range? }

// What a range may be told to do. A merge's orders go to its left range.
pub type Order = split(at: Key) | begin_merge | commit_merge | abort_merge

// `is_overdue` says that the range's own merge has waited too long for the right range to freeze.
// With no `max_rows`, the range decides nothing for itself, and only follows through on orders.
pub fn next_command(
  range: Range,
  neighbors: Neighbors,
  max_rows: MaxRows?,
  is_overdue: Bool,
) -> Command? {
  // A range is only released once the left range's log has been seen to abort that merge.
  claim if result is some(:release(merge)) {
    neighbors.left is some(left) and left.status == :aborting(merge)
  }

  // A merge is only committed with a state that the right range has been seen to be in.
  claim if result is some(:commit_merge(frozen)) {
    neighbors.right is some(right) and identical(frozen, right)
  }

  // With no `max_rows`, no range splits, and no merge begins, commits or aborts, however overdue.
  claim if max_rows is none {
    result is none | some(:freeze(_) | :release(_) | :finish_abort(_))
  }

  if answer_to_left(range, neighbors.left) is some(command) { return command }
  if range.status is :aborting(merge) and has_moved_on(neighbors.right, merge.right) {
    return :finish_abort(merge)
  }

  limit = try max_rows
  match range.status {
    :active if range.rows.size > limit => :split(range.descriptor, middle_key(range))
    :active => :begin_merge(try merge_worth_trying(range, try neighbors.right, limit))
    :merging(merge) => {
      if neighbors.right is some(right) and right.status == :frozen(merge) {
        return :commit_merge(right)
      }

      if is_overdue or has_moved_on(neighbors.right, merge.right) {
        :abort_merge(merge)
      } else {
        none
      }
    }
    // A frozen range has no timeout, since the merge that it's waiting for may have committed.
    :aborting(_) | :frozen(_) => none
  }
}

// The command that carries out an order. It's none once the order has been carried out, and while
// this server's replica of the right range isn't ready for it.
pub fn ordered_command(order: Order, range: Range, right: read Range?) -> Command? {
  // It's just what was ordered, and a commit carries a state that the right range was seen in.
  claim if result is some(command) {
    match order {
      :split(at) => command is :split(_, key) and key == at
      :begin_merge => command is :begin_merge(_)
      :commit_merge =>
        command is :commit_merge(frozen) and right is some(seen) and identical(frozen, seen)
      :abort_merge => command is :abort_merge(_)
    }
  }

  match (order, range.status) {
    (:split(at), :active) if range.descriptor.start < at < range.descriptor.end =>
      :split(range.descriptor, at)
    (:begin_merge, :active) => :begin_merge(try possible_merge(range, try right))
    (:commit_merge, :merging(merge)) if right is some(seen) and seen.status == :frozen(merge) =>
      :commit_merge(seen)
    (:abort_merge, :merging(merge)) => :abort_merge(merge)
    else => none
  }
}

// The step that a range owes to a merge that its left neighbor began. While it's busy with a merge
// of its own it owes none, and the generation that ends its own merge ends the neighbor's too.
fn answer_to_left(range: Range, left: read Range?) -> Command? {
  match (try left).status {
    :merging(merge) if range.is_active_as(merge.right) => :freeze(merge)
    :aborting(merge) if range.is_active_as(merge.right) or range.status == :frozen(merge) =>
      :release(merge)
    else => none
  }
}

fn merge_worth_trying(left: Range, right: Range, max_rows: MaxRows) -> Merge? {
  are_small = left.rows.size + right.rows.size <= max_rows / 2
  if are_small { possible_merge(left, right) } else { none }
}

fn possible_merge(left: Range, right: Range) -> Merge? {
  are_adjacent = left.descriptor.end == right.descriptor.start
  if not (are_adjacent and right.status is :active) { return none }
  Merge { left: left.descriptor, right: right.descriptor }
}

// Whether `seen` shows that a generation is over, so that it's not frozen and never will be.
fn has_moved_on(seen: read Range?, earlier: Descriptor) -> Bool {
  seen is some(range)
    and range.descriptor.has(earlier.start)
    and range.descriptor.generation > earlier.generation
}

fn middle_key(range: Range) -> Key { range.rows.keys().sorted()[range.rows.size / 2] }
