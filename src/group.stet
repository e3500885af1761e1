// The proof that a group agrees on one log. No server holds this state, and the command doesn't use
// it. It's a group of any size whose members run the real code of raft.stet.
//
// They take steps in any order, and any message that was ever sent may arrive however late or
// often, or never.
part proofs/group

import random { Rng }
import ./proofs/raft_history {
  chosen_is_not_lost, chosen_positions_agree, everyone, later_leader_has_chosen, logs_match_up_to,
  origin,
}
import ./proofs/raft_ledger {
  Entries, Ledger, Member, Message, backing_stays, bystander_fits, committed_position, moves_join,
  moves_on, seen_stays, sent_is_backed,
}
import ./proofs/raft_messages { handled }
import ./proofs/raft_steps { count_grows, first_history }
import ./raft { ServerId }
import ./raft_log { Position, Snapshot }
import ./range { Command, Range }

pub type Group {
  pub readonly members: List<Member>,
  pub readonly sent: List<Message>,
  pub readonly past: List<Member>,  // Every state that any member has been in.
  pub readonly proposed: List<Command>,
  pub readonly snapshots: List<Snapshot<Range>>,  // The first one, and each that a member has made.
  ledger: ProofOnly<Ledger>,
}
  // A term never has two leaders.
  claim every a in @past {
    every b in @past {
      if a.role is :leader(_) and b.role is :leader(_) and a.term == b.term { a.id == b.id }
    }
  }

  // No two members ever commit different entries at one index, nor one member at different times.
  claim every a in @past {
    every b in @past { commit_the_same(a, b) }
  }

  // A committed entry is never replaced. The member that committed it still has it, whatever
  // crashes came between, and so do a majority, and the leader of every later term.
  claim every state in @past {
    state.id < @members.size and has_committed_entries(@members[state.id].log, state)
  }

  claim every state in @past {
    2 * @members.count(member => has_committed_entries(member.log, state)) > @members.size
  }

  claim every state in @past {
    every leader in @past {
      if leader.role is :leader(_) and leader.term > state.term {
        has_committed_entries(leader.log, state)
      }
    }
  }

  // No command or snapshot is made up or altered on its way.
  claim every state in @past { has_only_proposed(state.log, @proposed) }
  claim every state in @past { is_among(state.log.snapshot, @snapshots) }

  // What keeps those true.
  claim wrote_only_proposed(@ledger, @proposed)
  claim every message in @sent { carries_only(message, @snapshots) }
  claim every member in @members { is_among(member.log.snapshot, @snapshots) }
  claim is_accounted_for(@ledger, @members, @sent, @past)

  // The past is complete.
  claim every member in @members { is_among(member, @past) }
  claim every method { (old @past).is_prefix_of(@past) }

spec fn commit_the_same(a: Member, b: Member) -> Bool {
  first = max(a.log.snapshot.last.index, b.log.snapshot.last.index)
  every index in first..=min(a.commit, b.commit) { agree_at(a.log, b.log, index) }
}

// Whether a log has each entry that a member had committed, or a snapshot that stands for it.
spec fn has_committed_entries(log: Entries, state: Member) -> Bool {
  first = max(log.snapshot.last.index, state.log.snapshot.last.index)
  state.commit <= log.end()
    and every index in first..=state.commit { agree_at(log, state.log, index) }
}

// A snapshot only keeps the term of its last entry.
spec fn agree_at(a: Entries, b: Entries, index: Int) -> Bool {
  a.term_at(index) == b.term_at(index)
    and (not a.keeps(index)
      or not b.keeps(index)
      or identical(a.entry_at(index), b.entry_at(index)))
}

spec fn has_only_proposed(log: Entries, proposed: [Command]) -> Bool {
  every entry in log.entries { is_proposed(entry.command, proposed) }
}

spec fn is_proposed(command: Command?, proposed: [Command]) -> Bool {
  if command is some(given) { is_among(given, proposed) } else { true }
}

spec fn is_among<T: Exact>(item: T, items: [T]) -> Bool {
  any other in items { identical(other, item) }
}

pub fn Group.new(size: Size, take first: Range) -> Group {
  require size > 0

  snapshot = Snapshot { last: Position { term: 0, index: 0 }, state: Frozen.of(first) }
  members = List.filled_by(size, id => raft.Member<Command, Range>(id, size, snapshot))
  spec ledger = Ledger { history: first_history(size), written: SpecMap() }
  proof accounts_give_safety(ledger, members, [], members)
  Group {
    members,
    sent: [],
    past: members,
    proposed: [],
    snapshots: [snapshot],
    ledger: proof_only(ledger),
  }
}

// The member may stand for election, and sends whatever is due.
pub fn Group.tick(edit self, id: ServerId, edit rng: Rng) {
  var member = copy @members[id]
  messages = member.tick(edit rng)
  spec before = @members[id]
  spec ledger = if raft.is_unchanged(before, member) {
    @ledger
  } else {
    @ledger.campaigned(before, member)
  }

  prove every message in messages { is_backed(ledger, message) } by {
    sent_is_backed(ledger, member, message)
  }

  @record(member, messages, proof_only(none), proof_only(ledger))
}

pub fn Group.campaign(edit self, id: ServerId) {
  var member = copy @members[id]
  member.campaign()
  @record(member, [], proof_only(none), proof_only(@ledger.campaigned(@members[id], member)))
}

pub fn Group.propose(edit self, id: ServerId, command: Command) {
  require @members[id].is_leader()

  var member = copy @members[id]
  member.propose(command)
  @proposed.push(command)
  @record(
    member,
    [],
    proof_only(command),
    proof_only(@ledger.appended(@members[id], command, member)),
  )
}

// One of the messages that have been sent arrives.
pub fn Group.deliver(edit self, at: Size) {
  message = @sent[at]
  var member = copy @members[message.to]
  reply = member.receive(message)
  spec ledger = received(@ledger, @members[message.to], message, reply, member)
  @record(
    member,
    if reply is some(sent) { [sent] } else { [] },
    proof_only(none),
    proof_only(ledger),
  )
}

pub fn Group.restart(edit self, id: ServerId) {
  var member = copy @members[id]
  member.restart()
  @record(member, [], proof_only(none), @ledger)
}

pub fn Group.compact(edit self, id: ServerId, take state: Range) {
  require @members[id].commit > @members[id].log.base()

  var member = copy @members[id]
  member.compact(state)
  @snapshots.push(member.log.snapshot)
  @record(member, [], proof_only(none), @ledger)
}

// A server that hasn't yet been in the group starts from the snapshot of any state of the past.
pub fn Group.join(edit self, id: ServerId, at: Size) {
  require @members[id].term == 0

  member = raft.Member<Command, Range>(id, @members.size, @past[at].log.snapshot)
  @record(member, [], proof_only(none), proof_only(joined(@ledger, @members[id], member)))
}

fn Group.record(
  edit self,
  member: Member,
  take messages: List<Message>,
  command: ProofOnly<Command?>,
  ledger: ProofOnly<Ledger>,
) {
  proved require moves_on(member.id, command, @ledger, ledger), ledger.fits(member)
  proved require is_proposed(command, @proposed), is_among(member.log.snapshot, @snapshots)
  proved require every message in messages { carries_only(message, @snapshots) }
  proved require has_led(member), every message in messages { is_backed(ledger, message) }

  @members[member.id] = member
  @sent.append(messages)
  @past.push(member)
  @ledger = ledger
  prove every other in @members { ledger.fits(other) } by {
    if other.id != member.id {
      bystander_fits(member.id, command, old @ledger, ledger, other)
    }
  }

  prove every message in old @sent { is_backed(ledger, message) } by {
    backing_stays(
      member.id,
      command,
      old @ledger,
      ledger,
      message.from,
      message.to,
      message.term,
      message.body,
    )
  }

  prove every state in old @past { ledger.has_seen(state) } by {
    seen_stays(member.id, command, old @ledger, ledger, state)
  }

  proof log_has_only_proposed(ledger, member, @proposed)
  proof accounts_give_safety(@ledger, @members, @sent, @past)
}
