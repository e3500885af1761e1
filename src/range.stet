// The state of one range, and what each entry of its log does to it. Every replica applies the same
// entries, so everything is decided here, as an entry is applied, and not when it's proposed.
//
// A merge takes three entries, and the left range's log alone decides how it ends:
//
//   left:  begin_merge ──────────┬─ commit_merge
//   right:             freeze ───┘
//
//   left:  begin_merge ── abort_merge ─────────── finish_abort
//   right:           (freeze)            release
part range_rules

import ./descriptor { Descriptor, Generation, Key, Merge, RangeId }

pub type Value = Int
pub type ClientId = Size

// A client numbers its operations from 1, and finishes each one before it starts the next.
pub type Sequence = Size

pub type Action = get | put(Value) | delete
pub data Operation { key: Key, action: Action }

// An operation, and the range that the client's map says it belongs to.
pub data Request {
  client: ClientId,
  sequence: Sequence,
  range: RangeId,
  generation: Generation,
  operation: Operation,
}

pub type Answer =
  | found(Value?)
  | written
  | already_written  // The request was a repeat, and changed nothing.
  | stale_map        // Refused, since the request wasn't for this generation of this range.
  | frozen           // Refused for now. The client should try again.

pub type Status =
  | active
  | merging(Merge)   // The left range, while the outcome is open. It still serves requests.
  | aborting(Merge)  // The left range, which stays so until the right one has seen the abort.
  | frozen(Merge)    // The right range. It stays so for ever if the merge commits.

// What an entry of a range's log asks for. A command names the generation that it was meant for, so
// one that's late or repeated is ignored.
pub type Command =
  | request(Request)
  | split(Descriptor, at: Key)
  | begin_merge(Merge)
  | freeze(Merge)
  // This carries the frozen right range, so that a server can apply it however far its own replica
  // of that range lags.
  | commit_merge(Range)
  | abort_merge(Merge)
  | release(Merge)  // Tells the right range of the abort, whether or not it has frozen yet.
  | finish_abort(Merge)

// What applying a command did.
pub type Effect =
  | answered(Answer)
  | split_off(Range)  // The new right half, which needs a group of its own.
  | advanced          // A merge took the step that the command asked for.
  | ignored

pub type Range {
  pub readonly descriptor: Descriptor,
  pub readonly status: Status = :active,
  pub readonly rows: Map<Key, Value> = Map(),
  // Each client's latest write, so that a repeat of it, or of an earlier one, does nothing.
  pub readonly last_writes: Map<ClientId, Sequence> = Map(),
}
  // A range holds no row that it doesn't own.
  claim every key, _ in @rows { @descriptor.has(key) }

  // A range can't be reshaped in the middle of a merge.
  claim match @status {
    :active => true
    :merging(merge) | :aborting(merge) => merge.left == @descriptor
    :frozen(merge) => merge.right == @descriptor
  }

pub fn Range.new(descriptor: Descriptor) -> Range { Range { descriptor } }

// Whether this write, or a later one of the same client, has been applied.
fn Range.has_applied(self, client: ClientId, sequence: Sequence) -> Bool {
  @last_writes.get(client) is some(last) and sequence <= last
}

pub fn Range.apply(edit self, command: Command) -> Effect {
  claim if result is :ignored { identical(self, old self) }
  claim is_transition(old self, command, result, self)

  // A range keeps its name for life, and a new one is named by the generation that it begins in.
  claim @descriptor.id() == (old @descriptor).id()
  claim if result is :split_off(right) { right.descriptor.born == right.descriptor.generation }

  // A request that carries an old generation is refused, and a frozen range serves nothing.
  claim if command is :request(request) and request.generation < (old @descriptor).generation {
    result is :answered(:stale_map) and identical(self, old self)
  }

  claim if command is :request(_) and old @status is :frozen(_) {
    result is :answered(:stale_map | :frozen)
  }

  // A refusal is final, unless the request named a generation that was still to come. No later
  // entry, not even the release of a frozen range, lets a copy of that request be served.
  claim if command is :request(request) and request.generation <= (old @descriptor).generation {
    (result is :answered(:stale_map | :frozen)) == is_shut_out(old self, request)
  }

  claim every request: Request {
    if is_shut_out(old self, request) { is_shut_out(self, request) }
  }

  // Nothing changes a frozen range but the release from its own merge.
  claim if old @status is :frozen(merge) and not (command is :release(ended) and ended == merge) {
    identical(self, old self)
  }

  // Only a request, a split or a merge's commit touches the rows or the record of writes.
  claim match command {
    :request(request) => result is :answered(answer) and has_served(old self, request, answer, self)
    :split(expected, at) => has_split(old self, expected, at, result, self)
    :commit_merge(right) => has_absorbed(old self, right, result, self)
    else => identical(@rows, old @rows) and identical(@last_writes, old @last_writes)
  }

  match command {
    :request(request) => return :answered(@serve(request))
    :split(expected, at) => return @split(expected, at)
    :commit_merge(right) => return @absorb(right)
    :begin_merge(merge) if @is_active_as(merge.left) => @status = :merging(merge)
    :freeze(merge) if @is_active_as(merge.right) => @status = :frozen(merge)
    :abort_merge(merge) if @status == :merging(merge) => @status = :aborting(merge)
    // If the range hasn't frozen, its new generation keeps a late `freeze` from taking effect.
    :release(merge) if @status == :frozen(merge) or @is_active_as(merge.right) => @renew()
    :finish_abort(merge) if @status == :aborting(merge) => @renew()
    :begin_merge(_) | :freeze(_) | :abort_merge(_) | :release(_) | :finish_abort(_) =>
      return :ignored
  }

  :advanced
}

// All the ways that a range's descriptor and status may change.
pub spec fn is_transition(before: Range, command: Command, effect: Effect, after: Range) -> Bool {
  was = before.descriptor
  match effect {
    :answered(_) | :ignored => after.descriptor == was and after.status == before.status
    :split_off(right) => before.status is :active
      and is_fresh(after, was.start, right.descriptor.start, was.generation)
      and is_fresh(right, after.descriptor.end, was.end, was.generation)
    :advanced => match command {
      :begin_merge(merge) =>
        before.status is :active and after.status == :merging(merge) and after.descriptor == was
      :freeze(merge) =>
        before.status is :active and after.status == :frozen(merge) and after.descriptor == was
      :abort_merge(merge) => before.status == :merging(merge)
        and after.status == :aborting(merge)
        and after.descriptor == was
      :commit_merge(right) => before.status is :merging(merge)
        and right.status == :frozen(merge)
        and is_fresh(
          after,
          was.start,
          right.descriptor.end,
          max(was.generation, right.descriptor.generation),
        )
      :release(merge) => (before.status is :active or before.status == :frozen(merge))
        and is_fresh(after, was.start, was.end, was.generation)
      :finish_abort(merge) =>
        before.status == :aborting(merge) and is_fresh(after, was.start, was.end, was.generation)
      :request(_) | :split(_, _) => false
    }
  }
}

// Whether a range is active with these keys, in the generation after `last`.
pub spec fn is_fresh(range: Range, start: Key, end: Key, last: Int) -> Bool {
  range.status is :active
    and range.descriptor.start == start
    and range.descriptor.end == end
    and range.descriptor.generation == last + 1
}

pub fn Range.is_active_as(self, expected: Descriptor) -> Bool {
  @status is :active and @descriptor == expected
}

fn Range.renew(edit self) {
  @status = :active
  @descriptor = @descriptor.renewed()
}

// Answers a read as an entry of the log would be answered in this state.
pub fn Range.look_up(self, request: Request) -> Answer {
  require request.operation.action is :get
  claim has_served(self, request, result, self)

  @refusal(request) else :found(@rows.get(request.operation.key))
}

fn Range.refusal(self, request: Request) -> Answer? {
  is_current = request.range == @descriptor.id() and request.generation == @descriptor.generation
  if not is_current or not @descriptor.has(request.operation.key) { return :stale_map }
  if @status is :frozen(_) { :frozen } else { none }
}

fn Range.serve(edit self, request: Request) -> Answer {
  claim has_served(old self, request, result, self)

  if @refusal(request) is some(refusal) { return refusal }

  key = request.operation.key
  match request.operation.action {
    :get => return :found(@rows.get(key))
    _ if @has_applied(request.client, request.sequence) => return :already_written
    :put(value) => @rows[key] = value
    :delete => _ = @rows.swap_remove(key)
  }

  @last_writes[request.client] = request.sequence
  :written
}

fn Range.split(edit self, expected: Descriptor, at: Key) -> Effect {
  claim has_split(old self, expected, at, result, self)

  if not @is_active_as(expected) or not (expected.start < at < expected.end) { return :ignored }

  (left, right) = expected.halves(at)
  var right_rows = @rows
  right_rows.retain((key, _) => key >= at)
  @rows.retain((key, _) => key < at)

  // Each half would otherwise keep room for all of the rows.
  right_rows.shrink_to_fit()
  @rows.shrink_to_fit()
  @descriptor = left
  :split_off(Range { descriptor: right, rows: right_rows, last_writes: @last_writes })
}

fn Range.absorb(edit self, right: Range) -> Effect {
  claim has_absorbed(old self, right, result, self)

  :merging(merge) = @status else return :ignored
  if right.status != :frozen(merge) { return :ignored }

  @status = :active
  @descriptor = merge.joined()
  for key, value in right.rows { @rows[key] = value }
  keep_latest(edit @last_writes, right.last_writes)
  :advanced
}

fn keep_latest(edit ours: Map<ClientId, Sequence>, theirs: Map<ClientId, Sequence>) {
  claim every client: ClientId {
    ours.get(client) == later((old ours).get(client), theirs.get(client))
  }

  for client, sequence in theirs { ours[client] = max(sequence, ours.get(client) else sequence) }
}

spec fn later(a: Sequence?, b: Sequence?) -> Sequence? {
  if a is some(x) and b is some(y) { max(x, y) } else { a else b }
}
