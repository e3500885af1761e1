// An observer that sees every entry that any server applies, and every reply that a client accepts.
// It checks the rules against a plain table of its own, and runs none of the ranges' code.
import ./descriptor { Descriptor, Key, Merge, RangeId }
import ./node { Reply }
import ./raft_log { Index }
import ./range { Answer, ClientId, Range, Request, Sequence, Status, Value }
import ./replica { Applied }
import ./seen_logs { SeenLogs }

pub table Violation | message: LogLine {
  gap_or_overlap    | "a key didn't belong to exactly one committed range"
  stale_served      | "a request with an old generation was served"
  generation_reused | "a range changed without moving its keys to a later generation"
  frozen_served     | "a frozen range served a request"
  resumed_early     | "a frozen range resumed though its merge hadn't aborted"
  merged_unfrozen   | "a merge committed though its right range wasn't frozen for it"
  wrong_rows        | "a read or a replica didn't have the rows last written"
  wrong_answer      | "an operation was answered without being carried out"
  repeated_write    | "a write was applied twice"
  refused_write     | "a write took effect though its sender was told that it was refused"
  false_reply       | "a client was told something that no log had committed"
  replicas_differ   | "two replicas applied different entries"
  stalled           | "the cluster stopped making progress"
}

// A committed change to the table's shape.
pub type Change =
  | split(left: Descriptor, right: Descriptor)
  | froze(Merge)
  | merged(Merge, joined: Descriptor)
  | aborted(Merge)
  | resumed(Merge)

pub data Owner { descriptor: Descriptor, status: Status }

pub type Audit {
  key_count: Key,
  pub readonly owners: List<Owner>,  // The committed ranges, in order.
  rows: Map<Key, Value> = Map(),
  logs: SeenLogs = SeenLogs(),
  aborted: Set<Merge> = Set(),
  writes: Set<(ClientId, Sequence)> = Set(),
  given_up: Set<(ClientId, Sequence)> = Set(),
  reads: Set<(ClientId, Sequence, Value?)> = Set(),
}

pub fn Audit.new(whole: Descriptor) -> Audit {
  Audit { key_count: whole.end, owners: [Owner { descriptor: whole, status: :active }] }
}

pub fn Audit.last_index(self, range: RangeId) -> Index { @logs.last_index(range) }

pub fn Audit.owner(self, key: Key) -> Owner { @owners[@position(key)] }

// This is none if the range has been merged away.
pub fn Audit.live_range(self, range: RangeId) -> Owner? {
  owner = @owner(range.start)
  if owner.descriptor.id() == range { owner } else { none }
}

// Whether no replica has yet been seen to get this far.
pub fn Audit.is_new(self, applied: Applied) -> Bool {
  applied.index > @last_index(applied.descriptor.id())
}

// Returns the change, if this is the first replica to apply one.
pub fn Audit.observe(edit self, applied: Applied) -> Change? {
  if not @is_new(applied) {
    if not @logs.agrees_with(applied) { fail Violation.replicas_differ }
    return none
  }

  if applied.command is :request(request) and applied.effect is :answered(answer) {
    @check_answer(applied.descriptor.id(), request, answer)
    @follow_answer(request, answer)
  }

  change = @follow_shape(applied)
  @logs.add(applied)
  change
}

// A reply that finished an operation has to come from an entry. That entry was committed while the
// client waited, so the clients' operations are linearizable.
pub fn Audit.check_reply(self, reply: Reply) {
  is_true = match reply.answer {
    some(:found(value)) => @reads.has((reply.client, reply.sequence, value))
    some(:written | :already_written) => @writes.has((reply.client, reply.sequence))
    some(:stale_map | :frozen) | none => false
  }

  if not is_true { fail Violation.false_reply }
}

// A sender that takes a refusal as final relies on no copy of its write ever being applied.
pub fn Audit.check_refusal(edit self, reply: Reply) {
  if @writes.has((reply.client, reply.sequence)) { fail Violation.refused_write }
  @given_up.add((reply.client, reply.sequence))
}

// `ranges` are one server's replicas, which are up to date with all of the committed ranges.
pub fn Audit.check_rows(self, ranges: [Range]) {
  has_every_row = ranges.sum(range => range.rows.size) == @rows.size
  are_right = ranges.all(range => range.rows.all((key, value) => {
    @rows.get(key) == value and @owner(key).descriptor == range.descriptor
  }))

  if not (has_every_row and are_right) { fail Violation.wrong_rows }
}

fn Audit.position(self, key: Key) -> Size {
  @owners.partition_point(owner => owner.descriptor.start <= key) - 1
}

// Checks that a range may give this answer now, be it in its log or straight from a replica.
pub fn Audit.check_answer(self, range: RangeId, request: Request, answer: Answer) {
  if answer is :stale_map | :frozen { return }
  key = request.operation.key
  owner = @owner(key)
  if owner.descriptor.id() != range { fail Violation.gap_or_overlap }
  if owner.descriptor.generation != request.generation { fail Violation.stale_served }
  if owner.status is :frozen(_) { fail Violation.frozen_served }
  if (answer is :found(_)) != (request.operation.action is :get) { fail Violation.wrong_answer }
  if answer is :found(value) and value != @rows.get(key) { fail Violation.wrong_rows }
}

fn Audit.follow_answer(edit self, request: Request, answer: Answer) {
  if answer is :stale_map | :frozen { return }
  key = request.operation.key
  if answer is :found(value) {
    @reads.add((request.client, request.sequence, value))
  } else if answer is :written {
    if @writes.has((request.client, request.sequence)) { fail Violation.repeated_write }
    if @given_up.has((request.client, request.sequence)) { fail Violation.refused_write }
    @writes.add((request.client, request.sequence))
    if request.operation.action is :put(value) {
      @rows[key] = value
    } else {
      _ = @rows.swap_remove(key)
    }
  } else if not @writes.has((request.client, request.sequence)) {
    fail Violation.wrong_answer
  }
}

fn Audit.follow_shape(edit self, applied: Applied) -> Change? {
  at = @position(applied.descriptor.start)
  before = @owners[at]
  after = Owner { descriptor: applied.descriptor, status: applied.status }
  if before.descriptor.id() != after.descriptor.id() {
    // The range has been merged away, and what's left of its group may only refuse things.
    if after.status is not :frozen(_) { fail Violation.resumed_early }
    return none
  }

  if after == before { return none }
  @owners[at] = after
  if after.descriptor != before.descriptor { check_succession(before, after.descriptor) }
  if applied.effect is :split_off(child) {
    check_succession(before, child.descriptor)
    @owners.insert(at + 1, Owner { descriptor: child.descriptor, status: child.status })
  }

  change: Change? = match (before.status, after.status) {
    (:frozen(merge), _) if @aborted.has(merge) => :resumed(merge)
    (:frozen(_), _) => fail Violation.resumed_early
    (:merging(merge), :active) => {
      if @owners.get(at + 1)?.status != :frozen(merge) { fail Violation.merged_unfrozen }
      check_succession(@owners.remove(at + 1), after.descriptor)
      :merged(merge, after.descriptor)
    }
    (_, :aborting(merge)) => {
      @aborted.add(merge)
      :aborted(merge)
    }
    (_, :frozen(merge)) => :froze(merge)
    _ if applied.effect is :split_off(child) => :split(after.descriptor, child.descriptor)
    else => none
  }

  @check_coverage()
  change
}

// Generations only tell an old map from a new one if they go up whenever keys change hands.
fn check_succession(earlier: Owner, later: Descriptor) {
  if later.generation <= earlier.descriptor.generation { fail Violation.generation_reused }
}

fn Audit.check_coverage(self) {
  var next: Key = 0
  for owner in @owners {
    if owner.descriptor.start != next { fail Violation.gap_or_overlap }
    next = owner.descriptor.end
  }

  if next != @key_count { fail Violation.gap_or_overlap }
}
