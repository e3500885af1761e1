import ./helpers { after, born_as, with_rows }

const merge = Merge { left: born_as(0, 50, 2), right: born_as(50, 100, 2) }

fn left_after(commands: [Command]) -> Range { after(with_rows(merge.left, [1]), commands) }
fn right_after(commands: [Command]) -> Range { after(with_rows(merge.right, [51]), commands) }

fn left_plans(left: Range, right: Range, is_overdue: Bool = false) -> Command? {
  next_command(left, Neighbors { left: none, right }, 4, is_overdue)
}

fn right_plans(left: Range, right: Range, is_overdue: Bool = false) -> Command? {
  next_command(right, Neighbors { left, right: none }, 4, is_overdue)
}

test "a range splits at its middle row once it has too many" {
  alone = Neighbors { left: none, right: none }
  expect next_command(with_rows(merge.left, [9, 1, 40, 3]), alone, 4, false) is none
  expect next_command(with_rows(merge.left, [9, 1, 40, 3, 2]), alone, 4, false)
    == :split(merge.left, 3)
  expect next_command(with_rows(merge.left, [0, 1]), alone, 1, false) == :split(merge.left, 1)
}

test "only small, idle, adjacent ranges begin a merge" {
  left = left_after([])
  expect left_plans(left, right_after([])) == :begin_merge(merge)
  expect left_plans(left, with_rows(merge.right, [51, 52])) is none
  expect left_plans(left, right_after([:freeze(merge)])) is none
  expect left_plans(left, Range(born_as(60, 100, 3))) is none
}

test "a merge commits once the right range has frozen, however late" {
  left = left_after([:begin_merge(merge)])
  frozen = right_after([:freeze(merge)])
  expect left_plans(left, right_after([])) is none
  expect right_plans(left, right_after([])) == :freeze(merge)
  expect left_plans(left, frozen, is_overdue: each(false, true)) == :commit_merge(frozen)
}

test "a merge aborts if it's overdue, or the right range has split" {
  left = left_after([:begin_merge(merge)])
  expect left_plans(left, right_after([]), is_overdue: true) == :abort_merge(merge)
  expect left_plans(left, right_after([:split(merge.right, 70)])) == :abort_merge(merge)
}

test "an abort lasts until the right range has been released" {
  left = left_after([:begin_merge(merge), :abort_merge(merge)])
  right = right_after(if each(false, true) { [Command.freeze(merge)] } else { List<Command>() })
  expect left_plans(left, right, is_overdue: true) is none
  expect right_plans(left, right) == :release(merge)
  expect left_plans(left, after(right, [:release(merge)])) == :finish_abort(merge)
}

test "a frozen range doesn't take a neighbor of the old shape for an abort" {
  frozen = right_after([:freeze(merge)])
  merged = left_after([:begin_merge(merge), :commit_merge(frozen)])
  split_again = after(merged, [:split(merged.descriptor, 50)])
  expect right_plans(each(left_after([]), merged, split_again), frozen, is_overdue: true) is none
}

test "with no limit on rows, a range only follows through on what it was told" {
  plans = [
    (left_after([]), right_after([])),
    (left_after([:begin_merge(merge)]), right_after([])),
    (left_after([:begin_merge(merge)]), right_after([:freeze(merge)])),
    (left_after([:begin_merge(merge), :abort_merge(merge)]), right_after([:freeze(merge)])),
    (left_after([:begin_merge(merge), :abort_merge(merge)]), right_after([:release(merge)])),
  ].map(
    ((left, right)) => (
      next_command(left, Neighbors { left: none, right }, none, true),
      next_command(right, Neighbors { left, right: none }, none, true),
    )
  )

  expect plans == [
    (none, none),
    (none, :freeze(merge)),
    (none, none),
    (none, :release(merge)),
    (:finish_abort(merge), none),
  ]
}

test "an order gives a command until it has been carried out" {
  merging = left_after([:begin_merge(merge)])
  frozen = right_after([:freeze(merge)])
  (order, left, right, command) = each<(Order, Range, Range, Command)>(
    (:split(49), left_after([]), right_after([]), :split(merge.left, 49)),
    (:begin_merge, left_after([]), right_after([]), :begin_merge(merge)),
    (:commit_merge, merging, frozen, :commit_merge(frozen)),
    (:abort_merge, merging, frozen, :abort_merge(merge)),
  )
  expect ordered_command(order, left, right) == command
  expect ordered_command(order, after(left, [command]), right) is none
}

test "an order to commit waits until the right range is seen to be frozen" {
  expect ordered_command(:commit_merge, left_after([:begin_merge(merge)]), right_after([])) is none
}
