// Each test but the first shows the audit something that a faulty server might do.
import ./descriptor { whole_table }
import ./helpers { after, born_as, put_request, with_rows }
import ./range { Action, Command, Effect, Operation }

const whole = whole_table(100)
const merge = Merge { left: whole.halves(50).0, right: whole.halves(50).1 }

// Reports the next entry of a range's log.
fn Audit.see(
  edit self,
  command: Command,
  effect: Effect,
  descriptor: Descriptor,
  status: Status = :active,
) -> Change? {
  @observe(Applied { index: @last_index(descriptor.id()) + 1, command, effect, descriptor, status })
}

fn Audit.see_put(
  edit self,
  map: Descriptor,
  key: Key,
  server: Descriptor,
  status: Status = :active,
) {
  _ = @see(:request(put_request(map, key)), :answered(:written), server, status)
}

fn after_split() -> Audit {
  var audit = Audit(whole)
  expect audit.see(:split(whole, 50), :split_off(Range(merge.right)), merge.left)
    == :split(merge.left, merge.right)
  audit
}

fn after_freeze() -> Audit {
  var audit = after_split()
  expect audit.see(:begin_merge(merge), :advanced, merge.left, :merging(merge)) is none
  expect audit.see(:freeze(merge), :advanced, merge.right, :frozen(merge)) == :froze(merge)
  audit
}

fn Audit.see_commit(edit self) -> Change? {
  @see(:commit_merge(Range(merge.right)), :advanced, merge.joined())
}

fn Audit.see_release(edit self) -> Change? {
  @see(:release(merge), :advanced, merge.right.renewed())
}

test "a merge may commit, or abort and resume" {
  var committed = after_freeze(), aborted = after_freeze()
  expect committed.see_commit() == :merged(merge, merge.joined())
  expect aborted.see(:abort_merge(merge), :advanced, merge.left, :aborting(merge))
    == :aborted(merge)
  expect aborted.see_release() == :resumed(merge)
}

test "a split that leaves a gap or an overlap is caught" {
  var audit = Audit(whole)
  child = Range(each(born_as(49, 100, 2), born_as(51, 100, 2), born_as(50, 99, 2)))
  expect audit.see(:split(whole, 50), :split_off(child), merge.left) fails :gap_or_overlap
}

test "serving another range's key, an old generation or a frozen range is caught" {
  var audit = after_freeze()
  expect audit.see_put(merge.left, 70, merge.left) fails :gap_or_overlap
  expect audit.see_put(whole, 10, merge.left) fails :stale_served
  expect audit.see_put(merge.right, 70, merge.right, :frozen(merge)) fails :frozen_served
}

test "resuming is caught while the merge is open, and after it has committed" {
  var audit = after_freeze()
  if each(false, true) { _ = audit.see_commit() }
  expect audit.see_release() fails :resumed_early
}

test "a merge with a range that isn't frozen is caught" {
  var audit = after_split()
  _ = audit.see(:begin_merge(merge), :advanced, merge.left, :merging(merge))
  expect audit.see_commit() fails :merged_unfrozen
}

test "a repeated write, an old read, a lost row and a false reply are caught" {
  var audit = Audit(whole)
  audit.see_put(whole, 10, whole)
  expect audit.see_put(whole, 10, whole) fails :repeated_write

  read_request = Request {
    ..put_request(whole, 11),
    operation: Operation { key: 10, action: :get },
  }

  expect audit.see(:request(read_request), :answered(:found(none)), whole) fails :wrong_rows

  expect audit.check_rows([with_rows(whole, [10])]) succeeds
  expect audit.check_rows([Range(whole)]) fails :wrong_rows
  expect audit.check_rows([with_rows(whole, [11])]) fails :wrong_rows

  reply = Reply { client: 10, sequence: 1, answer: :written, owner: whole, leader: none }
  expect audit.check_reply(reply) succeeds
  expect audit.check_reply(Reply { ..reply, sequence: 2 }) fails :false_reply
  expect audit.check_reply(Reply { ..reply, answer: :found(10) }) fails :false_reply
  expect audit.check_reply(Reply { ..reply, answer: :frozen }) fails :false_reply
}

test "a replica that applies something else at the same index is caught" {
  var audit = after_split()
  first = split_giving(Range(merge.right))
  expect audit.observe(first) is none
  expect audit.observe(Applied { ..first, effect: :ignored }) fails :replicas_differ
}

fn split_giving(child: Range) -> Applied {
  effect = Effect.split_off(child)
  Applied { index: 1, command: :split(whole, 50), effect, descriptor: merge.left, status: :active }
}

fn commit_taking(right: Range) -> Applied {
  command = Command.commit_merge(right)
  Applied { index: 3, command, effect: :advanced, descriptor: merge.joined(), status: :active }
}

// The right range after these writes, each of which is a client, a key and a value.
fn right_after(writes: [(ClientId, Key, Value)]) -> Range {
  after(
    Range(merge.right),
    writes.map(((client, key, value)) => Command.request(Request {
      ..put_request(merge.right, key),
      client,
      operation: Operation { key, action: :put(value) },
    })),
  )
}

test "a replica that splits off or merges in a range with any difference is caught" {
  usual = right_after([(1, 60, 0), (2, 70, 1)])
  reordered = right_after([(2, 70, 1), (1, 60, 0)])
  different = each(
    right_after([(1, 60, 0), (2, 70, 2)]),  // Another value.
    right_after([(1, 60, 1), (2, 70, 0)]),  // The values swapped.
    right_after([(1, 61, 0), (2, 70, 1)]),  // Another key.
    right_after([(1, 70, 0), (2, 70, 1)]),  // A row fewer.
    right_after([(1, 60, 0), (3, 70, 1)]),  // Another client's write remembered.
    after(usual, [:freeze(merge)]),
    after(usual, [:release(merge)]),
  )

  var before_split = Audit(whole), before_commit = after_freeze()
  for same in [usual, usual, reordered] {
    _ = before_split.observe(split_giving(same))
    _ = before_commit.observe(commit_taking(same))
  }

  expect before_split.observe(split_giving(different)) fails :replicas_differ
  expect before_commit.observe(commit_taking(different)) fails :replicas_differ
}

test "a command where another replica had none is caught" {
  var audit = Audit(whole)
  request = Command.request(put_request(whole, 10))
  effect = Effect.answered(:written)
  second = Applied { index: 2, command: request, effect, descriptor: whole, status: :active }
  _ = audit.observe(second)
  expect audit.observe(Applied { ..second, index: 1 }) fails :replicas_differ
}

test "a row that a server keeps under an old descriptor is caught" {
  var audit = after_split()
  audit.see_put(merge.left, 10, merge.left)
  expect audit.check_rows([with_rows(merge.left, [10]), Range(merge.right)]) succeeds
  expect audit.check_rows([with_rows(whole, [10])]) fails :wrong_rows
}

test "a read has to be answered with a row, and a write has to be applied" {
  var audit = Audit(whole)
  action = each(Action.get, :put(1), :delete)
  answer = each(Answer.found(none), :written, :already_written)
  request = Request { ..put_request(whole, 10), operation: Operation { key: 10, action } }
  right_answer: Answer = if action is :get { :found(none) } else { :written }
  if answer == right_answer {
    expect audit.see(:request(request), :answered(answer), whole) succeeds
  } else {
    expect audit.see(:request(request), :answered(answer), whole) fails :wrong_answer
  }
}

test "a split or a merge that doesn't move its keys to a later generation is caught" {
  var fresh = Audit(whole)
  (left, right) = each(
    (Descriptor { ..merge.left, generation: 1 }, merge.right),
    (merge.left, born_as(50, 100, 1)),
  )
  expect fresh.see(:split(whole, 50), :split_off(Range(right)), left) fails :generation_reused

  // The right range is a generation ahead here, so the left one's next isn't late enough.
  var audit = after_split()
  _ = audit.see_release()
  later = Merge { ..merge, right: merge.right.renewed() }
  _ = audit.see(:begin_merge(later), :advanced, later.left, :merging(later))
  _ = audit.see(:freeze(later), :advanced, later.right, :frozen(later))
  expect audit.see_commit() fails :generation_reused
}
