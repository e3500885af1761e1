// One server's copy of one range: its member of the range's group, and the state that the log has
// led to so far.
import ./descriptor { Descriptor, RangeId }
import ./raft { Member, ServerId, has_appended, has_same_disk, has_same_vote }
import ./raft_log { Index, Position, RaftLog, Snapshot, is_rebased }
import ./range { ClientId, Command, Effect, Range, Request, Status }

// How long a merge waits for the right range to freeze.
const merge_timeout_ticks = 60

// A command that a replica has applied, and the descriptor and status that it left.
pub data Applied {
  index: Index,
  command: Command,
  effect: Effect,
  descriptor: Descriptor,
  status: Status,
}

// All but the member's own disk is rebuilt from the log after a crash.
pub type Replica {
  pub member: Member<Command, Range>,
  pub readonly range: Range,
  pub readonly applied: Index,
  // Ranges that were split from this one, and that a majority may not have heard of yet.
  pub readonly young_children: List<RangeId> = [],
  merging_ticks: Size = 0,
  // How many rows the entries applied since the snapshot have split off or merged in.
  moved_rows: Size = 0,
  // Where each client's request was last proposed. It's only a hint, as the entry may be replaced.
  proposed_at: Map<ClientId, Index> = Map(),
}

// What a new group's log begins with.
pub fn first_snapshot(take range: Range) -> Snapshot<Range> {
  Snapshot { last: Position { term: 0, index: 0 }, state: Frozen.of(range) }
}

pub fn Replica.new(server: ServerId, server_count: Size, snapshot: Snapshot<Range>) -> Replica {
  Replica {
    member: Member(server, server_count, snapshot),
    range: snapshot.state.value,
    applied: snapshot.last.index,
  }
}

pub fn Replica.restart(edit self) {
  claim has_restarted(old self, self)

  @member.restart()
  @load_snapshot()
  @young_children.clear()
  @proposed_at.clear()
}

// The disk is as it was, and the replica starts again from its snapshot, as a follower.
pub spec fn has_restarted(before: Replica, after: Replica) -> Bool {
  snapshot = before.member.log.snapshot
  has_same_disk(before.member, after.member)
    and after.member.role is :follower(none)
    and after.member.commit == snapshot.last.index
    and after.applied == snapshot.last.index
    and identical(after.range, snapshot.state.value)
}

// A request that's waiting in the log will be answered when it commits. To log its retries too
// would make the log, and each heartbeat, grow for as long as there's no majority.
pub fn Replica.propose_request(edit self, request: Request) {
  // A request is only passed over if an entry that has yet to commit holds that very request.
  spec log = (old @member).log
  claim has_appended(old @member, Command.request(request), @member)
    or (identical(self, old self) and any index in @member.commit + 1..=log.end() {
      log.keeps(index) and log.entry_at(index).command == :request(request)
    })

  if @is_waiting(request) { return }
  @member.propose(:request(request))
  @proposed_at[request.client] = @member.log.last().index
}

fn Replica.is_waiting(self, request: Request) -> Bool {
  @proposed_at.get(request.client) is some(index)
    and @member.commit < index <= @member.log.last().index
    and @member.log.entry(index).command == :request(request)
}

// This and the next are the only times at which a log is compacted.
pub fn Replica.apply_and_compact(edit self, min_entries: Size) -> List<Applied> {
  done = @apply_committed()
  @compact_if_due(min_entries)
  done
}

// These children are no longer young, so their splits' entries may go. There may never be a later
// entry to prompt that.
pub fn Replica.forget_children_and_compact(edit self, grown: [RangeId], min_entries: Size) {
  @young_children.retain(child => not grown.has(child))
  @compact_if_due(min_entries)
}

fn Replica.apply_committed(edit self) -> List<Applied> {
  spec log = (old @member).log
  spec start = max(old @applied, log.snapshot.last.index)
  claim identical(@member, old @member) and @applied == max(start, @member.commit)
  claim lists_commands(result, log, start, @applied)

  // The range is what those commands make of it, or of the snapshot if that was further on.
  spec first = if old @applied < start { log.snapshot.state.value } else { old @range }
  claim replayed(first, result) is some(range) and identical(range, @range)

  if @applied < @member.log.base() { @load_snapshot() }

  var done = List<Applied>()
  while @applied < @member.commit {
    invariant replayed(first, done) is some(range) and identical(range, @range)

    @applied += 1
    command = @member.log.entry(@applied).command else continue
    effect = @range.apply(command)
    if effect is :split_off(child) { @young_children.push(child.descriptor.id()) }
    if effect is :advanced { @merging_ticks = 0 }
    @moved_rows += rows_moved(command, effect)
    done.push(Applied {
      index: @applied,
      command,
      effect,
      descriptor: @range.descriptor,
      status: @range.status,
    })
  }

  done
}

fn rows_moved(command: Command, effect: Effect) -> Size {
  if command is :commit_merge(right) { return right.rows.size }
  if effect is :split_off(child) { child.rows.size } else { 0 }
}

// Whether `done` has each command of the log after `start` and up to `end`, once and in order.
spec fn lists_commands(
  done: [Applied],
  log: RaftLog<Command, Range>,
  start: Int,
  end: Int,
) -> Bool {
  (every applied in done {
    start < applied.index <= end
      and log.keeps(applied.index)
      and log.entry_at(applied.index).command is some(command)
      and identical(command, applied.command)
  })
    and (every at in 1..done.size { done[at - 1].index < done[at].index })
    and every index in start + 1..=end {
      log.keeps(index)
        and (log.entry_at(index).command is none or any applied in done { applied.index == index })
    }
}

spec fn replayed(range: Range, done: [Applied]) -> Range? {
  last = done.last() else return range
  with_applied(try replayed(range, done[..done.size - 1]), last.command)
}

// A claim can't edit a range. To a proof, this is none if `apply` doesn't return.
fn with_applied(take range: Range, command: Command) -> Range? {
  _ = range.apply(command)
  range
}

fn Replica.is_compaction_due(self, min_entries: Size) -> Bool {
  // A snapshot stands for all that's committed, so the range must have applied it all. It may not
  // have in a group of one, where an entry commits as soon as it's proposed.
  if @applied != @member.commit { return false }

  // A split's entry is kept while its child is young: a server that skipped it would get no replica
  // of the child, whose rows might then be on one server alone.
  if not @young_children.is_empty() { return false }

  // There have to be enough entries to pay for a snapshot. Each row that they moved counts as one,
  // since a merge's are in the log, and a split's in the old snapshot.
  @applied - @member.log.base() + @moved_rows > max(min_entries, @range.rows.size)
}

// Replaces the applied entries with a snapshot, if it's time to.
fn Replica.compact_if_due(edit self, min_entries: Size) {
  // A new snapshot has the state that the replica was in at that index.
  claim identical(self, old self)
    or (@member.log.snapshot.last.index == @applied
      and identical(@member.log.snapshot.state.value, @range))

  // Nothing else is forgotten: not the vote, and not the entries that have yet to commit.
  claim has_same_vote(old @member, @member) and @member.commit == (old @member).commit
  claim identical(@range, old @range) and @applied == old @applied
  claim identical(@member.log, (old @member).log)
    or (is_rebased((old @member).log, @member.log.snapshot, @member.log)
      and @member.log.end() == (old @member).log.end())

  if @is_compaction_due(min_entries) {
    @member.compact(@range)
    @moved_rows = 0
  }
}

pub fn Replica.time_merge(edit self) {
  @merging_ticks = if @range.status is :merging(_) { @merging_ticks + 1 } else { 0 }
}

pub fn Replica.is_merge_overdue(self) -> Bool { @merging_ticks > merge_timeout_ticks }

// A leader takes one step at a time, and only once its own term's first entry has been applied. It
// waits for young children too, since a merge would end this group, and its log with it.
pub fn Replica.may_plan(self) -> Bool {
  @member.is_leader()
    and @young_children.is_empty()
    and @member.log.entries_after(@applied).all(entry => entry.command is some(:request(_)))
}

fn Replica.load_snapshot(edit self) {
  @range = @member.log.snapshot.state.value
  @applied = @member.log.base()
  @merging_ticks = 0
  @moved_rows = 0
}
