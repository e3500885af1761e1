// Why a group whose ledger accounts for it is safe, and the ledger's part in the remaining steps.
part of group

spec fn is_backed(ledger: Ledger, message: Message) -> Bool {
  ledger.backs(message.from, message.to, message.term, message.body)
}

// A leader's last entry is of its own term.
spec fn has_led(member: Member) -> Bool {
  member.role is not :leader(_) or member.log.term_at(member.log.end()) == member.term
}

spec fn is_accounted_for(
  ledger: Ledger,
  members: [Member],
  sent: [Message],
  past: [Member],
) -> Bool {
  ledger.is_sound()
    and members.size == ledger.history.size
    and (every id, member in members {
      member.id == id and ledger.fits(member) and has_led(member)
    })
    and (every message in sent { is_backed(ledger, message) })
    and every state in past { ledger.has_seen(state) and has_led(state) }
}

spec fn wrote_only_proposed(ledger: Ledger, proposed: [Command]) -> Bool {
  every term: raft_log.Term, index: raft_log.Index {
    if ledger.written.get((term, index)) is some(entry) { is_proposed(entry.command, proposed) }
  }
}

spec fn carries_only(message: Message, snapshots: [Snapshot<Range>]) -> Bool {
  if message.body is :install(snapshot) { is_among(snapshot, snapshots) } else { true }
}

proof fn log_has_only_proposed(ledger: Ledger, member: Member, proposed: [Command]) {
  require ledger.has_seen(member), wrote_only_proposed(ledger, proposed)
  claim has_only_proposed(member.log, proposed)
}

spec fn last_term(member: Member) -> raft_log.Term { member.log.term_at(member.log.end()) }

proof fn commits_agree(ledger: Ledger, a: Member, b: Member) {
  require ledger.is_sound(), ledger.has_seen(a), ledger.has_seen(b)
  claim commit_the_same(a, b)

  chosen_positions_agree(ledger.history, committed_position(a), committed_position(b))
}

proof fn log_has_committed(ledger: Ledger, holder: Member, state: Member) {
  require ledger.is_sound(), ledger.has_seen(holder), ledger.has_seen(state)
  require state.commit <= holder.log.end()
  require ledger.history.has(last_term(holder), committed_position(state))
  claim has_committed_entries(holder.log, state)
}

proof fn later_leader_has_committed(ledger: Ledger, leader: Member, state: Member) {
  require ledger.is_sound(), ledger.has_seen(leader), ledger.has_seen(state)
  require last_term(leader) == leader.term, leader.term > state.term
  claim has_committed_entries(leader.log, state)

  position = committed_position(state)
  logs_match_up_to(ledger.history, last_term(state), position)
  later_leader_has_chosen(ledger.history, position, leader.term)
}

proof fn majority_has_committed(ledger: Ledger, members: [Member], state: Member) {
  require ledger.is_sound(), ledger.has_seen(state), members.size == ledger.history.size
  require every id, member in members { member.id == id and ledger.fits(member) }
  claim 2 * members.count(member => has_committed_entries(member.log, state)) > members.size

  history = ledger.history
  position = committed_position(state)
  chosen_is_not_lost(history, position)
  prove every id in 0..members.size {
    if history.accepted(id, position) { has_committed_entries(members[id].log, state) }
  } by {
    prove history.leads_to(position, history.lasts[id])
    log_has_committed(ledger, members[id], state)
  }

  count_grows(
    members.size,
    id => history.accepted(id, position),
    id => id < members.size and has_committed_entries(members[id].log, state),
  )
}

proof fn accounts_give_safety(ledger: Ledger, members: [Member], sent: [Message], past: [Member]) {
  require is_accounted_for(ledger, members, sent, past)
  claim every a in past {
    every b in past { commit_the_same(a, b) }
  } by {
    commits_agree(ledger, a, b)
  }

  claim every state in past {
    state.id < members.size and has_committed_entries(members[state.id].log, state)
  } by {
    log_has_committed(ledger, members[state.id], state)
  }

  claim every state in past {
    2 * members.count(member => has_committed_entries(member.log, state)) > members.size
  } by {
    majority_has_committed(ledger, members, state)
  }

  claim every state in past {
    every leader in past {
      if leader.role is :leader(_) and leader.term > state.term {
        has_committed_entries(leader.log, state)
      }
    }
  } by {
    later_leader_has_committed(ledger, leader, state)
  }
}

spec fn received(
  ledger: Ledger,
  before: Member,
  message: Message,
  reply: Message?,
  after: Member,
) -> Ledger {
  opaque

  require ledger.is_sound(),
    ledger.fits(before),
    is_backed(ledger, message),
    message.to == before.id
  require raft.has_received(before, message, reply, after)
  claim moves_on(before.id, none, ledger, result), result.fits(after)
  claim if reply is some(sent) { is_backed(result, sent) }
  claim if has_led(before) { has_led(after) }

  if message.term < before.term { return ledger }
  begun = ledger.in_term(before, message.term)
  backing_stays(
    before.id, none, ledger, begun, message.from, message.to, message.term, message.body,
  )
  next =
    handled(begun, before.in_term(message.term), message.from, message.body, reply?.body, after)
  moves_join(before.id, ledger, begun, next)
  next
}

// A newcomer is like a member in term 0 that's sent the snapshot by the leader of its last entry.
spec fn joined(ledger: Ledger, before: Member, after: Member) -> Ledger {
  opaque

  require ledger.is_sound(), ledger.fits(before), before.term == 0
  require ledger.history.is_chosen(after.log.snapshot.last)
  require raft.is_new(after, before.id, before.server_count, after.log.snapshot)
  claim moves_on(before.id, none, ledger, result), result.fits(after)

  id = before.id
  last = after.log.snapshot.last
  chosen_is_not_lost(ledger.history, last)
  begun = ledger.in_term(before, last.term)
  prove begun.history.has(last.term, last) and begun.history.lasts[id] == origin
  next = Ledger { ..begun, history: raft_steps.after_follow(begun.history, id, last.term, last) }
  prove moves_on(id, none, begun, next)
  moves_join(id, ledger, begun, next)
  prove next.history.lasts[id] == last
  next
}
