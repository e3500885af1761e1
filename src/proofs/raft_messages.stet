// The history that goes with a member once it has received a message.
import ../raft { ServerId, has_followed, has_handled, has_heard, may_vote }
import ../raft_log { Index, Position, Snapshot, Term, has_taken_in }
import ./raft_history { Ballot, later_leader_has_chosen, logs_match_up_to }
import ./raft_ledger {
  Body, Entry, Ledger, Member, commit_is_chosen, committed_position, lies_on, moves_on, seen_stays,
}
import ./raft_steps { after_follow, after_vote, steps_join }

// The leader of a member's term has all that the member has committed.
proof fn leader_has_committed(ledger: Ledger, member: Member) {
  spec terms = ledger.history.log(member.term)

  require ledger.is_sound(), ledger.fits(member), terms.size > 0

  claim member.commit < terms.size
  claim every index in member.log.snapshot.last.index..=member.commit {
    terms[index] == member.log.term_at(index)
  }

  history = ledger.history
  position = committed_position(member)
  later_leader_has_chosen(history, position, member.term)
}

// A log that reaches one of its leader's positions is the same as the leader's up to there.
proof fn reached_is_shared(ledger: Ledger, member: Member, position: Position) {
  spec terms = ledger.history.log(member.term)

  require ledger.is_sound(), ledger.fits(member), ledger.history.has(member.term, position)

  claim member.log.reaches(position.term, position.index)
    == ledger.history.leads_to(position, ledger.history.lasts[member.id])

  claim if member.log.reaches(position.term, position.index) {
    every index in member.log.snapshot.last.index..=position.index {
      terms[index] == member.log.term_at(index)
    }
  }

  leader_has_committed(ledger, member)
}

// A log that already reaches `tip` is kept, and any other becomes the leader's up to there.
spec fn has_caught_up(ledger: Ledger, before: Member, tip: Position, after: Member) -> Bool {
  log = after.log
  if before.log.reaches(tip.term, tip.index) { return identical(log, before.log) }
  log.end() == tip.index
    and lies_on(log, ledger.history.log(before.term))
    and (every index in log.snapshot.last.index + 1..=log.end() {
      ledger.is_written(index, log.entry_at(index))
    })
    and ledger.history.is_chosen(log.snapshot.last)
    and log.snapshot.last.index <= after.commit
}

proof fn entries_catch_up(
  ledger: Ledger,
  before: Member,
  previous: Position,
  entries: [Entry],
  tip: Position,
  after: Member,
) {
  spec terms = ledger.history.log(before.term)

  require ledger.is_sound(), ledger.fits(before), after.commit >= before.commit
  require ledger.history.has(before.term, previous), ledger.history.has(before.term, tip)
  require tip.index == previous.index + entries.size
  require every at, entry in entries {
    terms[previous.index + at + 1] == entry.term
      and ledger.is_written(previous.index + at + 1, entry)
  }

  require before.log.reaches(previous.term, previous.index)
  require has_taken_in(before.log, previous.index, entries, after.log)

  claim has_caught_up(ledger, before, tip, after)

  leader_has_committed(ledger, before)
  reached_is_shared(ledger, before, tip)
}

spec fn followed(
  ledger: Ledger,
  before: Member,
  tip: Position,
  commit: Position,
  after: Member,
) -> Ledger {
  opaque

  require ledger.is_sound(), ledger.fits(before)
  require ledger.history.has(before.term, tip), has_caught_up(ledger, before, tip, after)
  require ledger.history.has(before.term, commit), ledger.history.is_chosen(commit)
  require commit.index <= tip.index, has_followed(before, commit.index, after)
  claim moves_on(before.id, none, ledger, result), result.fits(after)
  claim tip.index <= result.history.matched_by(before.id, before.term)

  id = before.id
  next = Ledger { ..ledger, history: after_follow(ledger.history, id, before.term, tip) }
  prove moves_on(id, none, ledger, next)
  seen_stays(id, none, ledger, next, before)
  leader_has_committed(ledger, before)
  reached_is_shared(ledger, before, tip)
  logs_match_up_to(ledger.history, before.term, tip)
  prove after.log.ends_at(next.history.lasts[id])
  prove lies_on(after.log, next.history.log(next.history.lasts[id].term))
  prove after.commit <= after.log.end()
  prove committed_position(after)
    == if commit.index > before.commit { commit } else { committed_position(before) }
  prove next.has_seen(after)
  next
}

spec fn heard(
  ledger: Ledger,
  before: Member,
  from: ServerId,
  matched: Index,
  after: Member,
) -> Ledger {
  opaque

  require ledger.is_sound(), ledger.fits(before), has_heard(before, from, matched, after)
  require matched <= ledger.history.matched_by(from, before.term)
  claim identical(result, ledger), ledger.fits(after)

  if before.role is :leader(_) { proof commit_is_chosen(ledger, before, after) }
  ledger
}

pub spec fn handled(
  ledger: Ledger,
  before: Member,
  from: ServerId,
  body: Body,
  reply: Body?,
  after: Member,
) -> Ledger {
  opaque

  require ledger.is_sound(), ledger.fits(before), ledger.backs(from, before.id, before.term, body)
  require has_handled(before, from, body, reply, after)
  claim moves_on(before.id, none, ledger, result), result.fits(after)
  claim if reply is some(answer) { result.backs(before.id, from, before.term, answer) }

  id = before.id
  terms = ledger.history.log(before.term)
  prove moves_on(id, none, ledger, ledger)
  match body {
    :request_vote(last) => {
      if not may_vote(before, from, last) { return ledger }
      ballot = Ballot { candidate: from, last }
      next = Ledger { ..ledger, history: after_vote(ledger.history, id, before.term, ballot) }
      prove moves_on(id, none, ledger, next)
      seen_stays(id, none, ledger, next, before)
      prove next.fits(after)
      next
    }
    :vote => ledger.counted_vote(before, from, after)
    :append(previous, entries, commit) => {
      :accepted(index) = (reply else :vote) else return ledger
      tip = Position { term: terms[index], index }
      reached_is_shared(ledger, before, previous)
      entries_catch_up(ledger, before, previous, entries, tip, after)
      followed(ledger, before, tip, Position { term: terms[commit], index: commit }, after)
    }
    :install(snapshot) => followed(ledger, before, snapshot.last, snapshot.last, after)
    :accepted(index) => heard(ledger, before, from, index, after)
    :rejected(_) => heard(ledger, before, from, 0, after)
  }
}
