// Raft's rules for one member: what each step may do to it, and what it may send. The member's code
// is proved to follow them, and group.stet proves that a group of such members agrees on one log.
part of raft

pub spec fn has_same_vote<C: Copy, S: Owned>(before: Member<C, S>, after: Member<C, S>) -> Bool {
  after.id == before.id
    and after.server_count == before.server_count
    and after.term == before.term
    and after.voted_for == before.voted_for
}

pub spec fn has_same_disk<C: Copy, S: Owned>(before: Member<C, S>, after: Member<C, S>) -> Bool {
  has_same_vote(before, after) and identical(after.log, before.log)
}

// Only the timers may differ.
pub spec fn is_unchanged<C: Copy, S: Owned>(before: Member<C, S>, after: Member<C, S>) -> Bool {
  has_same_disk(before, after)
    and after.commit == before.commit
    and identical(after.role, before.role)
}

pub spec fn is_new<C: Copy, S: Owned>(
  member: Member<C, S>,
  id: ServerId,
  server_count: Size,
  snapshot: Snapshot<S>,
) -> Bool {
  member.id == id
    and member.server_count == server_count
    and member.term == snapshot.last.term
    and member.voted_for is none
    and identical(member.log.snapshot, snapshot)
    and member.log.entries.is_empty()
    and member.commit == snapshot.last.index
    and member.role is :follower(_)
}

// A member that hears of a later term starts it as a follower that hasn't voted.
pub spec fn Member.in_term(self, term: Term) -> Member<Command, State> {
  if term <= @term { return self }
  Member { ..self, term, voted_for: none, role: :follower(none) }
}

pub spec fn Member.with_commit(self, commit: Index) -> Member<Command, State> {
  Member { ..self, commit }
}

// The member in a new term, before it has counted its own vote.
pub spec fn Member.as_candidate(self, term: Term) -> Member<Command, State> {
  Member { ..self, term, voted_for: @id, role: :candidate(Set()) }
}

pub spec fn has_campaigned<C: Copy, S: Owned>(before: Member<C, S>, after: Member<C, S>) -> Bool {
  after.term == before.term + 1
    and has_counted_vote(before.as_candidate(after.term), before.id, after)
}

// The member once it has won, before it knows anything of the others' logs.
pub spec fn Member.as_leader(self) -> Member<Command, State> {
  Member { ..self, role: :leader(List.filled(@server_count, Progress { matched: 0, assumed: 0 })) }
}

// A candidate leads just when more than half of the members have voted for it.
pub spec fn has_counted_vote<C: Copy, S: Owned>(
  before: Member<C, S>,
  voter: ServerId,
  after: Member<C, S>,
) -> Bool {
  :candidate(voters) = before.role else return is_unchanged(before, after)
  votes = voters.size + if voters.has(voter) { 0 } else { 1 }
  if 2 * votes > before.server_count { return has_appended(before.as_leader(), none, after) }

  has_same_disk(before, after)
    and after.commit == before.commit
    and after.role is :candidate(more)
    and every id: ServerId { more.has(id) == (voters.has(id) or id == voter) }
}

// A leader only ever adds to its log.
pub spec fn has_appended<C: Copy, S: Owned>(
  before: Member<C, S>,
  command: C?,
  after: Member<C, S>,
) -> Bool {
  has_same_vote(before, after)
    and identical(after.log.snapshot, before.log.snapshot)
    and identical(after.log.entries, before.log.entries + [Entry { term: before.term, command }])
    and has_matched(before, before.id, after.log.end(), after)
    and (after.role is :leader(members) and members.get(after.id)?.matched == after.log.end())
}

// A leader notes that one member has its log up to an index, and may then commit more.
pub spec fn has_matched<C: Copy, S: Owned>(
  before: Member<C, S>,
  from: ServerId,
  index: Int,
  after: Member<C, S>,
) -> Bool {
  before.role is :leader(was)
    and after.role is :leader(members)
    and members.size == was.size
    and (every id, member in members {
      member.matched == was[id].matched or (id == from and member.matched == index)
    })
    and may_commit(before.commit, after)
}

// A leader only commits up to an entry of its own term that more than half of the members have.
pub spec fn may_commit<C: Copy, S: Owned>(old_commit: Index, member: Member<C, S>) -> Bool {
  member.commit == old_commit
    or (old_commit < member.commit <= member.log.end()
      and member.log.term_at(member.commit) == member.term
      and member.role is :leader(members)
      and 2 * members.count(each => each.matched >= member.commit) > member.server_count)
}

// A message of an earlier term changes nothing, and is rejected.
pub spec fn has_received<C: Copy, S: Owned>(
  before: Member<C, S>,
  message: Message<C, S>,
  reply: Message<C, S>?,
  after: Member<C, S>,
) -> Bool {
  if reply is some(sent)
      and (sent.from, sent.to, sent.term) != (after.id, message.from, after.term) {
    return false
  }

  if message.term < before.term {
    return identical(after, before) and reply?.body is some(:rejected(_))
  }

  has_handled(before.in_term(message.term), message.from, message.body, reply?.body, after)
}

// What a member does with a message of its own term.
pub spec fn has_handled<C: Copy, S: Owned>(
  before: Member<C, S>,
  from: ServerId,
  body: Body<C, S>,
  reply: Body<C, S>?,
  after: Member<C, S>,
) -> Bool {
  match body {
    :request_vote(last) => if may_vote(before, from, last) {
      reply is some(:vote) and is_unchanged(Member { ..before, voted_for: from }, after)
    } else {
      reply is none and is_unchanged(before, after)
    }
    :vote => reply is none and has_counted_vote(before, from, after)
    :append(previous, entries, commit) => if before.log.reaches(previous.term, previous.index) {
      matched = previous.index + entries.size
      has_followed(before, min(commit, matched), after)
        and (reply is some(:accepted(index)) and index == matched)
        and (previous.index > before.log.end()
          or has_taken_in(before.log, previous.index, entries, after.log))
    } else {
      has_followed(before, 0, after)
        and reply is some(:rejected(_))
        and identical(after.log, before.log)
    }
    :install(snapshot) => has_followed(before, snapshot.last.index, after)
      and (reply is some(:accepted(index)) and index == snapshot.last.index)
      and if before.log.reaches(snapshot.last.term, snapshot.last.index) {
        identical(after.log, before.log)
      } else {
        is_rebased(before.log, snapshot, after.log)
      }
    :accepted(index) => reply is none and has_heard(before, from, index, after)
    :rejected(_) => reply is none and has_heard(before, from, 0, after)
  }
}

// A member votes once in a term, and only for a log that's at least as up to date as its own.
pub spec fn may_vote<C: Copy, S: Owned>(
  voter: Member<C, S>,
  candidate: ServerId,
  last: Position,
) -> Bool {
  own_term = voter.log.term_at(voter.log.end())
  (voter.voted_for is none or voter.voted_for == candidate)
    and (last.term > own_term or (last.term == own_term and last.index >= voter.log.end()))
}

pub spec fn has_followed<C: Copy, S: Owned>(
  before: Member<C, S>,
  commit: Int,
  after: Member<C, S>,
) -> Bool {
  has_same_vote(before, after)
    and after.role is :follower(_)
    and after.commit == max(before.commit, commit)
}

pub spec fn has_heard<C: Copy, S: Owned>(
  before: Member<C, S>,
  from: ServerId,
  matched: Index,
  after: Member<C, S>,
) -> Bool {
  if before.role is not :leader(_) { return is_unchanged(before, after) }
  has_same_disk(before, after) and has_matched(before, from, matched, after)
}

pub spec fn may_send<C: Copy, S: Owned>(member: Member<C, S>, message: Message<C, S>) -> Bool {
  message.from == member.id and message.term == member.term and match member.role {
    :follower(_) => false
    :candidate(_) => message.body is :request_vote(last) and member.log.ends_at(last)
    :leader(_) => is_from_log(member, message.body)
  }
}

// A leader sends its snapshot, or all of its entries from some point on.
pub spec fn is_from_log<C: Copy, S: Owned>(leader: Member<C, S>, body: Body<C, S>) -> Bool {
  log = leader.log
  match body {
    :install(snapshot) => identical(snapshot, log.snapshot)
    :append(previous, entries, commit) => commit == leader.commit
      and log.snapshot.last.index <= previous.index
      and previous.term == log.term_at(previous.index)
      and previous.index + entries.size == log.end()
      and every at, entry in entries { identical(entry, log.entry_at(previous.index + at + 1)) }
    else => false
  }
}
