// The rules that each server follows. It keeps a replica of every range, makes one when it learns
// of a new range, and drops one when it learns that the range was merged away.
import random { Rng }
import ./descriptor { Descriptor, Key, RangeId, whole_table }
import ./directory { Directory }
import ./planner { MaxRows, Neighbors, Order }
import ./raft { ServerId }
import ./raft_log { Snapshot }
import ./range { Answer, ClientId, Command, Range, Request, Sequence }
import ./replica { Applied, Replica, first_snapshot, has_restarted }

pub const default_min_log_entries = 32

// What all the servers of a table are configured with.
pub data Settings {
  server_count: Size,
  key_count: Key,
  max_rows: MaxRows?,  // With none, ranges split and merge only when they're told to.
  // A log isn't compacted until it's longer than this.
  min_log_entries: Size = default_min_log_entries,
} where server_count > 0, key_count > 0

pub type Message =
  | request(Request)
  | group(RangeId, raft.Message<Command, Range>)
  // A server that missed a split asks whoever speaks of the new range for a snapshot to start from.
  | unknown_range(RangeId, from: ServerId)
  | introduction(Snapshot<Range>)

// Every reply says where the server thinks that the key is now, so that an old map gets mended.
pub data Reply {
  client: ClientId,
  sequence: Sequence,
  // This is none if the server doesn't lead the range that was asked for, or, from `look_up`, if it
  // has no replica of it.
  answer: Answer?,
  owner: Descriptor,
  leader: ServerId?,  // The leader of `owner`.
}

// What a server does in one step: the messages to send, and two reports for an observer.
pub data Outbox {
  messages: List<(ServerId, Message)> = [],
  replies: List<Reply> = [],
  applied: List<Applied> = [],
  snapshots_taken_in: Size = 0,
}

pub type Node {
  id: ServerId,
  settings: Settings,
  pub readonly replicas: Map<RangeId, Replica> = Map(),
  // This is on disk. It's what stops a dropped replica from being made again with its votes
  // forgotten, which could let a group that has been merged away commit something new.
  directory: Directory,
}
  // Nothing takes the map back to an older generation, not even a crash.
  claim every method {
    every key: Key {
      @directory.newest(key).generation >= (old @directory).newest(key).generation
    }
  }

pub fn Node.new(id: ServerId, settings: Settings) -> Node {
  whole = whole_table(settings.key_count)
  var node = Node { id, settings, directory: Directory(whole) }
  _ = node.adopt(first_snapshot(Range(whole)))
  node
}

// Forgets all that isn't on disk.
pub fn Node.restart(edit self) {
  claim identical(@directory, old @directory) and @replicas.size == (old @replicas).size
  claim every range, before in old @replicas {
    @replicas.get(range) is some(after) and has_restarted(before, after)
  }

  for _, edit replica in @replicas { replica.restart() }
}

pub fn Node.receive(edit self, take message: Message, edit outbox: Outbox) {
  match take message {
    :request(request) => @take_request(request, edit outbox)
    :group(range, inner) => @take_group_message(range, inner, edit outbox)
    :unknown_range(range, from) => if @replicas.get(range) is some(replica) {
      outbox.messages.push((from, :introduction(replica.member.log.snapshot)))
    }
    :introduction(snapshot) => if @adopt(snapshot) { outbox.snapshots_taken_in += 1 }
  }
}

pub fn Node.tick(edit self, edit rng: Rng, edit outbox: Outbox) {
  var busy = List<RangeId>()
  for range, edit replica in @replicas {
    replica.time_merge()
    for message in take replica.member.tick(edit rng) {
      outbox.messages.push((message.to, :group(range, message)))
    }

    if replica.member.is_leader() or not replica.young_children.is_empty() { busy.push(range) }
  }

  for range in busy {
    // One of the ranges before it may have just merged it away.
    if not @replicas.has(range) { continue }
    grown = @grown_children(range)
    if not grown.is_empty() {
      @replicas[range].forget_children_and_compact(grown, @settings.min_log_entries)
    }

    if @plan(range) is some(command) { @replicas[range].member.propose(command) }
    @follow_log(range, edit outbox)
  }
}

// Proposes what the order calls for, if this server leads the range and is ready to. The proposal
// may be lost with its leader, so give the order until it's seen to have been carried out.
pub fn Node.obey(edit self, range: RangeId, order: Order) {
  replica = @replicas.get(range) else return
  if not replica.may_plan() { return }
  right = @neighbors(replica.range.descriptor).right
  command = planner.ordered_command(order, replica.range, right) else return
  @replicas[range].member.propose(command)
}

// Answers a read from this server's own replica, whether or not it leads. The replica may be stale,
// and the server can't tell, so the caller has to know that it has caught up.
pub fn Node.look_up(self, request: Request) -> Reply {
  require request.operation.action is :get

  @reply(request, @replicas.get(request.range)?.range.look_up(request))
}

// Reads go through the log too, so a deposed or lagging leader can't answer from an old state.
fn Node.take_request(edit self, request: Request, edit outbox: Outbox) {
  if edit @replicas.get(request.range) is some(replica) and replica.member.is_leader() {
    replica.propose_request(request)
    @follow_log(request.range, edit outbox)
  } else {
    outbox.replies.push(@reply(request, none))
  }
}

fn Node.take_group_message(
  edit self,
  range: RangeId,
  take message: raft.Message<Command, Range>,
  edit outbox: Outbox,
) {
  edit replica = @replicas.get(range) else {
    if not @directory.is_merged_away(range) {
      outbox.messages.push((message.from, :unknown_range(range, @id)))
    }

    return
  }

  if replica.member.receive(message) is some(reply) {
    outbox.messages.push((reply.to, :group(range, reply)))
  }

  if replica.applied < replica.member.log.base() { outbox.snapshots_taken_in += 1 }
  @follow_log(range, edit outbox)
}

fn Node.plan(self, range: RangeId) -> Command? {
  replica = @replicas[range]
  if not replica.may_plan() { return none }
  neighbors = @neighbors(replica.range.descriptor)
  planner.next_command(replica.range, neighbors, @settings.max_rows, replica.is_merge_overdue())
}

fn Node.neighbors(self, own: Descriptor) -> Neighbors {
  Neighbors {
    left: if own.start > 0 { @local_owner(own.start - 1) } else { none },
    right: if own.end < @settings.key_count { @local_owner(own.end) } else { none },
  }
}

fn Node.local_owner(self, key: Key) -> read Range? {
  @replicas.get(@directory.owner(key).id())?.range
}

// The range's young children that no longer are. A child is young until it's been merged away or
// has committed an entry, which takes a majority.
fn Node.grown_children(self, range: RangeId) -> List<RangeId> {
  @replicas[range].young_children.filter(child => @replicas.get(child)?.member.commit != 0)
}

// Has a replica apply what's newly committed, and does the server's part for each entry.
fn Node.follow_log(edit self, range: RangeId, edit outbox: Outbox) {
  edit replica = @replicas[range]
  if replica.applied == replica.member.commit { return }
  before = replica.range.descriptor
  done = replica.apply_and_compact(@settings.min_log_entries)
  after = replica.range.descriptor
  is_leader = replica.member.is_leader()

  if after != before { @learn(after) }
  for applied in take done {
    if applied.effect is :split_off(child) { @start_child(child, is_leader) }
    if is_leader { @answer_client(applied, edit outbox) }
    outbox.applied.push(applied)
  }
}

// The parent's leader stands for election at once, so that the child needn't wait for a timeout.
fn Node.start_child(edit self, child: Range, leads_parent: Bool) {
  is_new = @adopt(first_snapshot(child))
  if is_new and leads_parent { @replicas[child.descriptor.id()].member.campaign() }
}

fn Node.answer_client(self, applied: Applied, edit outbox: Outbox) {
  if applied.command is :request(request) and applied.effect is :answered(answer) {
    outbox.replies.push(@reply(request, answer))
  }
}

// Makes a replica, unless this server has one of that range, or knows that the range is gone.
fn Node.adopt(edit self, snapshot: Snapshot<Range>) -> Bool {
  spec range = snapshot.state.descriptor.id()
  claim result == not ((old @replicas).has(range) or (old @directory).shows_gone(range))
  claim if not result { identical(self, old self) }

  seen = snapshot.state.descriptor
  if @replicas.has(seen.id()) or @directory.is_merged_away(seen.id()) { return false }
  @replicas[seen.id()] = Replica(@id, @settings.server_count, snapshot)
  @learn(seen)
  true
}

fn Node.learn(edit self, seen: Descriptor) {
  // A replica is only dropped if the map shows that its range is gone.
  claim every range, replica in old @replicas {
    @directory.shows_gone(range) or (@replicas.has(range) and identical(@replicas[range], replica))
  }

  @directory.learn(seen)
  @replicas.retain((range, _) => not (seen.has(range.start) and @directory.is_merged_away(range)))
}

fn Node.reply(self, request: Request, answer: Answer?) -> Reply {
  owner = @directory.owner(request.operation.key)
  leader = if @replicas.get(owner.id()) is some(replica) { replica.member.leader() } else { none }
  Reply { client: request.client, sequence: request.sequence, answer, owner, leader }
}
