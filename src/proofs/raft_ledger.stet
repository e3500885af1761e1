// Ties real members and messages to a History, and gives the history that goes with a member once
// it has campaigned, counted a vote or appended an entry by the rules of raft_rules.stet.
import ../raft { ServerId, has_appended, has_campaigned, has_counted_vote, may_commit, may_send }
import ../raft_log { Index, Position, Term }
import ../range { Command, Range }
import ./raft_history { Ballot, History, everyone, logs_match_up_to }
import ./raft_steps {
  after_append, after_new_term, after_vote, after_win, count_grows, is_step, steps_join,
}

pub type Member = raft.Member<Command, Range>
pub type Message = raft.Message<Command, Range>
pub type Body = raft.Body<Command, Range>
pub type Entry = raft_log.Entry<Command>
pub type Entries = raft_log.RaftLog<Command, Range>

// `written` has each entry as the leader of its term wrote it.
pub spec data Ledger { history: History, written: SpecMap<(Term, Index), Entry> }

pub spec fn Ledger.is_sound(self) -> Bool {
  @history.is_sound() and every term: Term, index: Index {
    if @written.has((term, index)) { index < @history.log(term).size }
  }
}

pub spec fn Ledger.is_written(self, index: Int, entry: Entry) -> Bool {
  0 <= index <= Size.largest()
    and @written.get((entry.term, index)) is some(first)
    and identical(first, entry)
}

// One member took a step, and wrote no command but this one.
pub spec fn moves_on(actor: ServerId, command: Command?, before: Ledger, after: Ledger) -> Bool {
  after.is_sound()
    and is_step(actor, before.history, after.history)
    and every term: Term, index: Index {
      identical(after.written.get((term, index)), before.written.get((term, index)))
        or (not before.written.has((term, index))
          and after.written.get((term, index)) is some(entry)
          and identical(entry.command, command))
    }
}

pub proof fn moves_join(actor: ServerId, first: Ledger, second: Ledger, third: Ledger) {
  require moves_on(actor, none, first, second), moves_on(actor, none, second, third)
  claim moves_on(actor, none, first, third)

  steps_join(actor, first.history, second.history, third.history)
}

pub spec fn lies_on(log: Entries, terms: [Term]) -> Bool {
  log.end() < terms.size
    and every index in log.snapshot.last.index..=log.end() { terms[index] == log.term_at(index) }
}

pub spec fn committed_position(member: Member) -> Position {
  Position { term: member.log.term_at(member.commit), index: member.commit }
}

// What stays true of a state that a member has been in.
pub spec fn Ledger.has_seen(self, member: Member) -> Bool {
  log = member.log
  last_term = log.term_at(log.end())
  member.id < @history.size
    and last_term <= member.term
    and lies_on(log, @history.log(last_term))
    and (every index in log.snapshot.last.index + 1..=log.end() {
      @is_written(index, log.entry_at(index))
    })
    and log.snapshot.last.index <= member.commit <= log.end()
    and @history.is_chosen(log.snapshot.last)
    and @history.is_chosen(committed_position(member))
    and @history.leads_to(committed_position(member), @history.lasts[member.id])
    and (member.role is not :leader(_) or @history.leaders.get(member.term) == member.id)
}

// Whether the member is as the history now has it.
pub spec fn Ledger.fits(self, member: Member) -> Bool {
  id = member.id
  @has_seen(member)
    and member.server_count == @history.size
    and member.term == @history.terms[id]
    and member.log.ends_at(@history.lasts[id])
    and member.voted_for == @history.ballots.get((id, member.term))?.candidate
    and role_fits(@history, member)
}

pub spec fn role_fits(history: History, member: Member) -> Bool {
  id = member.id
  term = member.term
  last = history.lasts.get(id) else return false
  match member.role {
    :follower(_) => true
    :candidate(voters) => history.ballots.get((id, term)) == Ballot { candidate: id, last }
      and history.leaders.get(term) != id
      and every voter in voters { history.voted(voter, term, id) }
    :leader(members) => history.has(term, last)
      and history.log(term).size == last.index + 1
      and every other in 0..history.size {
        other < members.size and members[other].matched <= history.matched_by(other, term)
      }
  }
}

// Whether a message says only what's so.
pub spec fn Ledger.backs(self, from: ServerId, to: ServerId, term: Term, body: Body) -> Bool {
  terms = @history.log(term)
  match body {
    :request_vote(last) => @history.ballots.get((from, term)) == Ballot { candidate: from, last }
      and @history.has(last.term, last)
    :vote => @history.voted(from, term, to)
    :append(previous, entries, commit) => @history.has(term, previous)
      and commit <= previous.index + entries.size < terms.size
      and @history.is_chosen(Position { term: terms[commit], index: commit })
      and every at, entry in entries {
        terms[previous.index + at + 1] == entry.term and @is_written(previous.index + at + 1, entry)
      }
    :install(snapshot) => @history.has(term, snapshot.last) and @history.is_chosen(snapshot.last)
    :accepted(index) => index <= @history.matched_by(from, term)
    :rejected(_) => true
  }
}

pub proof fn seen_stays(
  actor: ServerId,
  command: Command?,
  before: Ledger,
  after: Ledger,
  member: Member,
) {
  require moves_on(actor, command, before, after), before.has_seen(member)
  claim after.has_seen(member)
}

pub proof fn bystander_fits(
  actor: ServerId,
  command: Command?,
  before: Ledger,
  after: Ledger,
  member: Member,
) {
  require moves_on(actor, command, before, after), before.fits(member), member.id != actor
  require before.is_sound()
  claim after.fits(member)

  seen_stays(actor, command, before, after, member)
  prove role_fits(after.history, member)
}

pub proof fn backing_stays(
  actor: ServerId,
  command: Command?,
  before: Ledger,
  after: Ledger,
  from: ServerId,
  to: ServerId,
  term: Term,
  body: Body,
) {
  require moves_on(actor, command, before, after), before.backs(from, to, term, body)
  claim after.backs(from, to, term, body)
}

pub proof fn sent_is_backed(ledger: Ledger, member: Member, message: Message) {
  require ledger.is_sound(), ledger.fits(member), may_send(member, message)
  claim ledger.backs(message.from, message.to, message.term, message.body)

  if member.role is :leader(_) {
    logs_match_up_to(ledger.history, member.term, ledger.history.lasts[member.id])
  }
}

pub spec fn Ledger.in_term(self, member: Member, term: Term) -> Ledger {
  opaque

  require @is_sound(), @fits(member), term >= member.term
  claim moves_on(member.id, none, self, result), result.fits(member.in_term(term))

  after = Ledger { ..self, history: after_new_term(@history, member.id, term) }
  prove moves_on(member.id, none, self, after)
  seen_stays(member.id, none, self, after, member)
  after
}

// What a leader commits is chosen.
pub proof fn commit_is_chosen(ledger: Ledger, before: Member, after: Member) {
  require ledger.is_sound(), ledger.fits(after.with_commit(before.commit))
  require may_commit(before.commit, after)
  claim ledger.fits(after)

  history = ledger.history
  if after.commit != before.commit and after.role is :leader(members) {
    position = committed_position(after)

    // The entry is of the leader's own term, so each member that has matched it has accepted it.
    prove history.has(after.term, position)
    count_grows(
      history.size,
      id => id < members.size and members[id].matched >= after.commit,
      id => history.accepted(id, position),
    )
  }
}

pub spec fn Ledger.appended(self, before: Member, command: Command?, after: Member) -> Ledger {
  opaque

  require @is_sound(), @fits(before), has_appended(before, command, after)
  claim moves_on(before.id, command, self, result), result.fits(after)

  added = Position { term: before.term, index: after.log.end() }
  ledger = Ledger {
    history: after_append(@history, before.id, before.term, added),
    written: @written.with_entry((added.term, added.index), Entry { term: before.term, command }),
  }

  prove moves_on(before.id, command, self, ledger)
  seen_stays(before.id, command, self, ledger, before)
  logs_match_up_to(@history, before.term, @history.lasts[before.id])
  prove lies_on(after.log, ledger.history.log(after.term))
  prove ledger.has_seen(after.with_commit(before.commit))
  prove role_fits(ledger.history, after)
  commit_is_chosen(ledger, before, after)
  ledger
}

proof fn voters_elect(history: History, candidate: ServerId, term: Term, voters: [ServerId]) {
  require history.is_sound(), voters.all_distinct(voter => voter), 2 * voters.size > history.size
  require every voter in voters { history.voted(voter, term, candidate) }
  claim history.is_elected(candidate, term)

  in_favor = everyone(history.size).filter(id => history.voted(id, term, candidate))
  prove every voter in voters {
    voter < history.size and everyone(history.size)[voter] == voter and in_favor.has(voter)
  }

  pigeonhole(voters, voter => voter, in_favor)
}

pub spec fn Ledger.counted_vote(self, before: Member, voter: ServerId, after: Member) -> Ledger {
  opaque

  require @is_sound(), @fits(before), has_counted_vote(before, voter, after)
  require @history.voted(voter, before.term, before.id)
  claim moves_on(before.id, none, self, result), result.fits(after)

  :candidate(voters) = before.role else return self
  if after.role is not :leader(_) { return self }

  all_voters = if voters.has(voter) { voters.keys() } else { voters.keys() + [voter] }
  voters_elect(@history, before.id, before.term, all_voters)
  won = Ledger {
    ..self,
    history: after_win(@history, before.id, before.term, @history.lasts[before.id]),
  }

  prove moves_on(before.id, none, self, won)
  seen_stays(before.id, none, self, won, before)
  prove won.fits(before.as_leader())
  ledger = won.appended(before.as_leader(), none, after)
  moves_join(before.id, self, won, ledger)
  ledger
}

pub spec fn Ledger.campaigned(self, before: Member, after: Member) -> Ledger {
  opaque

  require @is_sound(), @fits(before), has_campaigned(before, after)
  claim moves_on(before.id, none, self, result), result.fits(after)

  id = before.id
  begun = Ledger { ..self, history: after_new_term(@history, id, after.term) }
  prove moves_on(id, none, self, begun)
  ballot = Ballot { candidate: id, last: @history.lasts[id] }
  prove @history.ballots.get((id, after.term)) is none and @history.leaders.get(after.term) != id
  standing = Ledger { ..self, history: after_vote(begun.history, id, after.term, ballot) }
  prove moves_on(id, none, begun, standing)
  moves_join(id, self, begun, standing)
  seen_stays(id, none, self, standing, before)
  prove standing.fits(before.as_candidate(after.term))
  ledger = standing.counted_vote(before.as_candidate(after.term), id, after)
  moves_join(id, self, standing, ledger)
  ledger
}
