// One member of a majority-voting group, by the rules of Raft (Ongaro and Ousterhout, 2014). The
// members never change. It knows nothing of ranges, and is driven by `tick` and `receive`.
part raft_rules, proofs/raft

import random { Rng }
import ./raft_log { Entry, Index, Position, RaftLog, Snapshot, Term, has_taken_in, is_rebased }

pub type ServerId = Size  // From 0 to one less than the number of servers.

const heartbeat_ticks = 10
const min_election_ticks = 50

// Once that has passed, some member stands for election about this often, however many there are.
const ticks_between_candidates = 8

// A member that answers none of this many rounds of messages is taken to be missing. Even if half
// of all packets are lost, that seldom happens to one that's there.
const max_unanswered_rounds = 16

pub type Body<Command, State: Owned> =
  | request_vote(last: Position)
  | vote
  | append(after: Position, entries: List<Entry<Command>>, commit: Index)
  | install(Snapshot<State>)
  | accepted(Index)  // The sender's log agrees with the leader's up to here.
  | rejected(Index)  // The leader should go back to the entries after this.

pub data Message<Command, State: Owned> {
  from: ServerId,
  to: ServerId,
  term: Term,
  body: Body<Command, State>,
}

// What a leader knows of a member's log. It sends the entries after `assumed`.
pub data Progress {
  matched: Index,
  assumed: Index,
  heard_in: Size = 0,  // The round in which the member last answered.
}

pub type Role =
  | follower(leader: ServerId?)
  | candidate(voters: Set<ServerId>)
  | leader(List<Progress>)

pub type Member<Command: Copy, State: Owned> {
  // These are on disk.
  pub readonly id: ServerId,
  pub readonly server_count: Size,
  pub readonly term: Term,
  pub readonly voted_for: ServerId? = none,
  pub readonly log: RaftLog<Command, State>,

  // These are lost in a crash.
  pub readonly commit: Index,
  pub readonly role: Role = :follower(none),
  silent_ticks: Size = 0,
  ticks_until_send: Size = 0,
  round: Size = 0,  // How many times it has sent to all the others, since it last won an election.
}
  claim if @role is :leader(members) { members.size == @server_count }

  // A member's vote in a term is final, even through a crash.
  claim every method { @term >= old @term }
  claim every method {
    if @term == old @term and old @voted_for is not none { @voted_for == old @voted_for }
  }

// The server must never have been in this group before, or it would forget its votes.
pub fn Member.new<Command: Copy, State: Owned>(
  id: ServerId,
  server_count: Size,
  take snapshot: Snapshot<State>,
) -> Member<Command, State> {
  claim is_new(result, id, server_count, snapshot)

  last = snapshot.last
  Member { id, server_count, term: last.term, log: RaftLog(snapshot), commit: last.index }
}

// Forgets all that isn't on disk.
pub fn Member.restart(edit self) {
  claim has_same_disk(old self, self)
  claim @commit == @log.snapshot.last.index and @role is :follower(none)

  @commit = @log.base()
  @role = :follower(none)
  @silent_ticks = 0
  @ticks_until_send = 0
  @round = 0
}

pub fn Member.leader(self) -> ServerId? {
  match @role {
    :follower(leader) => leader
    :candidate(_) => none
    :leader(_) => @id
  }
}

pub fn Member.is_leader(self) -> Bool { @role is :leader(_) }

pub fn Member.propose(edit self, take command: Command) {
  require @is_leader()
  claim has_appended(old self, command, self)

  @append(command)
}

// Replaces the committed entries with the state that they lead to.
pub fn Member.compact(edit self, take state: State) {
  require @commit > @log.base()
  claim has_same_vote(old self, self) and identical(@role, old @role) and @commit == old @commit
  claim @log.snapshot.last == Position { term: (old @log).term_at(@commit), index: @commit }
  claim identical(@log.snapshot.state.value, state) and is_rebased(old @log, @log.snapshot, @log)

  @log.rebase(Snapshot { last: @log.position(@commit), state: Frozen.of(state) })
}

// Stands for election. The votes are asked for at the next heartbeat.
pub fn Member.campaign(edit self) {
  claim has_campaigned(old self, self)

  @term += 1
  @voted_for = @id
  @role = :candidate(Set())
  @silent_ticks = 0
  @ticks_until_send = heartbeat_ticks
  @count_vote(@id)
}

pub fn Member.tick(edit self, edit rng: Rng) -> List<Message<Command, State>> {
  claim is_unchanged(old self, self) or has_campaigned(old self, self)
  claim every message in result { may_send(self, message) }

  if not @is_leader() {
    @silent_ticks += 1
    if @silent_ticks > min_election_ticks
        and rng.below(ticks_between_candidates * @server_count) == 0 {
      @campaign()
      @ticks_until_send = 0
    }
  }

  if @ticks_until_send > 0 { @ticks_until_send -= 1 }
  if @ticks_until_send > 0 or @role is :follower(_) { return [] }

  @ticks_until_send = heartbeat_ticks
  @round += 1
  var messages = List<Message<Command, State>>()
  for to in 0..@server_count {
    if to == @id { continue }
    body = if @role is :leader(members) {
      @update_for(members[to])
    } else {
      :request_vote(@log.last())
    }

    messages.push(Message { from: @id, to, term: @term, body })
  }

  messages
}

// Returns the reply, if there is one.
pub fn Member.receive(
  edit self,
  take message: Message<Command, State>,
) -> Message<Command, State>? {
  // What's committed stays so.
  claim @commit >= old @commit
  claim has_received(old self, message, result, self)

  Message { from, term, body, .. } = take message
  if term > @term {
    @term = term
    @voted_for = none
    @role = :follower(none)
  }

  // The reply's term tells the sender that its own is over.
  reply: Body<Command, State> = if term < @term {
    :rejected(@commit)
  } else {
    try @handle(from, body)
  }

  Message { from: @id, to: from, term: @term, body: reply }
}

fn Member.handle(
  edit self,
  from: ServerId,
  take body: Body<Command, State>,
) -> Body<Command, State>? {
  claim has_handled(old self, from, body, result, self)

  match take body {
    :request_vote(last) => return @consider_candidate(from, last)
    :append(after, entries, commit) => return @follow_entries(from, after, entries, commit)
    :install(snapshot) => return @follow_snapshot(from, snapshot)
    :vote => @count_vote(from)
    :accepted(index) => if edit @role is :leader(members) {
      edit member = members[from]
      member.matched = max(member.matched, index)
      member.assumed = max(member.assumed, index)
      member.heard_in = @round
      @advance_commit()
    }
    :rejected(index) => if edit @role is :leader(members) {
      edit member = members[from]
      member.assumed = max(member.matched, min(member.assumed, index))
      member.heard_in = @round
    }
  }

  none
}

fn Member.consider_candidate(edit self, from: ServerId, last: Position) -> Body<Command, State>? {
  ours = @log.last()
  is_behind = (last.term, last.index) < (ours.term, ours.index)
  if is_behind or (@voted_for is some(chosen) and chosen != from) { return none }
  @voted_for = from
  @silent_ticks = 0
  :vote
}

fn Member.count_vote(edit self, from: ServerId) {
  claim has_counted_vote(old self, from, self)

  if edit @role is :candidate(voters) {
    voters.add(from)
    if voters.size <= @server_count / 2 { return }
    @role = :leader(List.filled(@server_count, Progress { matched: 0, assumed: @log.last().index }))
    @round = 0
    @append(none)  // Earlier terms' entries can only be committed along with one of this term.
  }
}

fn Member.follow(edit self, leader: ServerId) {
  @role = :follower(leader)
  @silent_ticks = 0
}

fn Member.follow_entries(
  edit self,
  leader: ServerId,
  after: Position,
  take entries: List<Entry<Command>>,
  commit: Index,
) -> Body<Command, State> {
  @follow(leader)
  if not @log.has(after) { return :rejected(@commit) }
  matched = after.index + entries.size
  @log.accept(after.index, entries)
  @commit = max(@commit, min(commit, matched))
  :accepted(matched)
}

fn Member.follow_snapshot(
  edit self,
  leader: ServerId,
  take snapshot: Snapshot<State>,
) -> Body<Command, State> {
  @follow(leader)
  matched = snapshot.last.index

  // If we have the entries, we apply them, since they may do more than change the state.
  if not @log.has(snapshot.last) { @log.rebase(snapshot) }
  @commit = max(@commit, matched)
  :accepted(matched)
}

// What a missing member lacks keeps growing, so it's only told where the log ends. Once it answers
// that, it gets all that it lacks.
fn Member.update_for(self, member: Progress) -> Body<Command, State> {
  is_missing = @round - member.heard_in > max_unanswered_rounds
  @entries_after(if is_missing { @log.last().index } else { member.assumed })
}

// This sends all of the rest, so that a follower only ever commits up to where a leader did. If it
// stopped short, a newcomer could start from a snapshot that a deposed leader would then add to.
fn Member.entries_after(self, index: Index) -> Body<Command, State> {
  claim is_from_log(self, result)

  if index < @log.base() { return :install(@log.snapshot) }
  :append(@log.position(index), copy @log.entries_after(index), @commit)
}

fn Member.append(edit self, take command: Command?) {
  claim if old @role is :leader(_) { has_appended(old self, command, self) }

  @log.push(Entry { term: @term, command })
  @ticks_until_send = 0
  if edit @role is :leader(members) { members[@id].matched = @log.last().index }
  @advance_commit()
}

fn Member.advance_commit(edit self) {
  claim has_same_disk(old self, self) and identical(@role, old @role)
  claim may_commit(old @commit, self)

  :leader(members) = @role else return
  matched = members.map(member => member.matched).sorted()
  on_majority = matched[(@server_count - 1) / 2]
  proof median_is_on_majority(members, matched, on_majority)
  if on_majority > @commit and @log.position(on_majority).term == @term {
    @commit = on_majority
    @ticks_until_send = 0
  }
}
