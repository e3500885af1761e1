// The five things that a member can do to a History, each of which keeps it sound.
import ../raft { ServerId }
import ../raft_log { Index, Position, Term }
import ./raft_history {
  Ballot, History, everyone, later_leader_has_chosen, logs_match_up_to, majorities_meet,
  one_is_elected, origin,
}

// Nothing that has happened is undone.
pub spec fn extends(before: History, after: History) -> Bool {
  opaque
  after.size == before.size
    and (every id in 0..before.size { after.terms[id] >= before.terms[id] })
    and (every term: Term { before.log(term).is_prefix_of(after.log(term)) })
    and (every id: ServerId, term: Term {
      after.matched_by(id, term) >= before.matched_by(id, term)
    })
    and (every id: ServerId, term: Term {
      if before.ballots.get((id, term)) is some(ballot) { after.ballots.get((id, term)) == ballot }
    })
    and (every term: Term {
      if before.leaders.get(term) is some(leader) { after.leaders.get(term) == leader }
    })
}

// No other member moved, and no other leader's log grew.
pub spec fn is_by(actor: ServerId, before: History, after: History) -> Bool {
  opaque
  after.size == before.size
    and (every id in 0..before.size {
      id == actor or (after.terms[id] == before.terms[id] and after.lasts[id] == before.lasts[id])
    })
    and (every id: ServerId, term: Term {
      id == actor or after.ballots.get((id, term)) == before.ballots.get((id, term))
    })
    and every term: Term {
      after.leaders.get(term) == actor
        or (after.leaders.get(term) == before.leaders.get(term)
          and after.log(term) == before.log(term))
    }
}

// What was chosen still is, and no member has dropped any of it.
pub spec fn keeps_chosen(before: History, after: History) -> Bool {
  opaque
  after.size == before.size and every position: Position {
    if before.is_chosen(position) {
      after.is_chosen(position) and every id in 0..before.size {
        if before.leads_to(position, before.lasts[id]) { after.leads_to(position, after.lasts[id]) }
      }
    }
  }
}

pub spec fn is_step(actor: ServerId, before: History, after: History) -> Bool {
  after.is_sound()
    and after.size == before.size
    and extends(before, after)
    and is_by(actor, before, after)
    and keeps_chosen(before, after)
}

pub proof fn steps_join(actor: ServerId, first: History, second: History, third: History) {
  require is_step(actor, first, second), is_step(actor, second, third)
  claim is_step(actor, first, third)
}

pub proof fn count_grows(size: Size, was: fn(ServerId) -> Bool, now: fn(ServerId) -> Bool) {
  require every id in 0..size {
    if was(id) { now(id) }
  }

  claim everyone(size).count(was) <= everyone(size).count(now)

  if size > 0 { count_grows(size - 1, was, now) }
}

// A member only accepts positions of the term that it's in, so every majority stays one.
proof fn majorities_stay(before: History, after: History) {
  require extends(before, after), after.size == before.size
  require every id in 0..before.size {
    every position: Position {
      if before.missed(id, position) { after.missed(id, position) }
    }
  }

  claim every position: Position {
    if before.is_lost(position) { after.is_lost(position) }
  }

  claim every position: Position {
    if before.is_chosen(position) { after.is_chosen(position) }
  } by {
    count_grows(
      before.size,
      id => before.accepted(id, position),
      id => after.accepted(id, position),
    )
  }

  claim every candidate: ServerId, term: Term {
    if before.is_elected(candidate, term) { after.is_elected(candidate, term) }
  }
}

spec fn with_log(logs: [List<Term>], term: Term, log: [Term]) -> [List<Term>] {
  opaque

  claim every other: Term {
    (result.get(other) else []) == if other == term { log } else { logs.get(other) else [] }
  }

  range_list(0, max(logs.size, term + 1))
    .map(at => if at == term { log } else { logs.get(at) else [] })
}

pub spec fn first_history(size: Size) -> History {
  require size > 0
  claim result.is_sound(), result.is_chosen(origin)

  history = History {
    size,
    terms: everyone(size).map(_ => Term(0)),
    lasts: everyone(size).map(_ => origin),
    ballots: SpecMap(),
    leaders: SpecMap(),
    logs: [[0]],
    matched: SpecMap(),
  }

  history
}

// A member moves on to a later term.
pub spec fn after_new_term(history: History, id: ServerId, term: Term) -> History {
  require history.is_sound(), id < history.size, term >= history.terms[id]
  claim is_step(id, history, result)

  after = History { ..history, terms: history.terms.with_item_at(id, term) }
  prove extends(history, after)
  majorities_stay(history, after)
  prove after.logs_match()
  prove after.has_fair_leaders()
  prove after.has_fair_ballots()
  prove after.has_fair_members()
  prove after.members_keep()
  prove after.candidates_keep()
  prove after.leaders_keep()
  prove is_by(id, history, after)
  prove keeps_chosen(history, after)
  after
}

// A log that's at least as up to date as another has all of its positions that aren't lost.
proof fn newer_log_keeps(history: History, older: Position, newer: Position, position: Position) {
  require history.is_sound(), history.has(newer.term, newer), history.leads_to(position, older)
  require newer.term > older.term or (newer.term == older.term and newer.index >= older.index)
  claim history.leads_to(position, newer) or history.is_lost(position)
}

// A member votes, for itself or for another candidate.
pub spec fn after_vote(history: History, id: ServerId, term: Term, ballot: Ballot) -> History {
  require history.is_sound(), id < history.size, history.terms[id] == term, term > 0

  spec own = history.lasts[id]

  require history.ballots.get((id, term)) is none or history.ballots.get((id, term)) == ballot
  require ballot.candidate == id or history.ballots.get((ballot.candidate, term)) == ballot
  require history.has(ballot.last.term, ballot.last)
  require ballot.last.term > own.term
    or (ballot.last.term == own.term and ballot.last.index >= own.index)

  claim is_step(id, history, result)

  after = History { ..history, ballots: history.ballots.with_entry((id, term), ballot) }
  prove extends(history, after)
  majorities_stay(history, after)
  prove every position: Position {
    if history.leads_to(position, own) {
      history.leads_to(position, ballot.last) or history.is_lost(position)
    }
  } by {
    newer_log_keeps(history, own, ballot.last, position)
  }

  prove after.logs_match()
  prove after.has_fair_leaders()
  prove after.has_fair_ballots()
  prove after.has_fair_members()
  prove after.members_keep()
  prove after.candidates_keep()
  prove after.leaders_keep()
  prove is_by(id, history, after)
  prove keeps_chosen(history, after)
  after
}

// Either one of the voters had accepted the position, or they all missed it.
proof fn winner_keeps(history: History, term: Term, ballot: Ballot, position: Position) {
  require history.is_sound(), history.is_elected(ballot.candidate, term), position.term < term
  require history.ballots.get((ballot.candidate, term)) == ballot
  claim history.leads_to(position, ballot.last) or history.is_lost(position)

  if not history.leads_to(position, ballot.last) and not history.is_lost(position) {
    count_grows(
      history.size,
      id => history.voted(id, term, ballot.candidate),
      id => history.missed(id, position),
    )
  }
}

// A candidate that has a majority's votes becomes the term's leader.
pub spec fn after_win(history: History, id: ServerId, term: Term, last: Position) -> History {
  require history.is_sound(), id < history.size, history.terms[id] == term
  require history.lasts[id] == last, history.is_elected(id, term), history.leaders.get(term) != id
  require history.ballots.get((id, term)) == Ballot { candidate: id, last }
  claim is_step(id, history, result)
  claim result.log(term).size == last.index + 1, result.has(term, last)

  if history.leaders.get(term) is some(rival) { proof one_is_elected(history, term, id, rival) }
  prove history.log(term).size == 0 and history.has(last.term, last) and last.term < term
  after = History {
    ..history,
    leaders: history.leaders.with_entry(term, id),
    logs: with_log(history.logs, term, history.log(last.term)[..=last.index]),
  }

  prove every position: Position {
    after.has(term, position) == history.leads_to(position, last)
  }

  prove every other: Term, position: Position {
    other == term or after.has(other, position) == history.has(other, position)
  }

  prove every position: Position {
    after.has(position.term, position) == history.has(position.term, position)
  }

  prove extends(history, after)
  majorities_stay(history, after)
  prove every position: Position {
    if position.term < term {
      history.leads_to(position, last) or history.is_lost(position)
    }
  } by {
    winner_keeps(history, term, Ballot { candidate: id, last }, position)
  }

  prove after.logs_match()
  prove after.has_fair_leaders()
  prove after.has_fair_ballots()
  prove after.has_fair_members()
  prove after.members_keep()
  prove after.candidates_keep()
  prove after.leaders_keep()
  prove is_by(id, history, after)
  prove keeps_chosen(history, after)
  after
}

// A leader adds an entry to its log.
pub spec fn after_append(history: History, id: ServerId, term: Term, added: Position) -> History {
  require history.is_sound(), id < history.size, history.terms[id] == term
  require history.leaders.get(term) == id, history.has(term, history.lasts[id])
  require added.term == term, added.index == history.lasts[id].index + 1
  require added.index == history.log(term).size
  claim is_step(id, history, result)

  last = history.lasts[id]
  after = History {
    ..history,
    lasts: history.lasts.with_item_at(id, added),
    logs: with_log(history.logs, term, history.log(term) + [term]),
    matched: history.matched.with_entry((id, term), added.index),
  }

  prove every other: Term, position: Position {
    after.has(other, position)
      == (history.has(other, position) or (other == term and position == added))
  }

  prove every member in 0..history.size {
    every position: Position {
      after.accepted(member, position)
        == (history.accepted(member, position)
          or (member == id and position.term == term and after.has(term, position)))
    }
  }

  prove extends(history, after)
  majorities_stay(history, after)
  logs_match_up_to(history, term, last)
  prove every position: Position {
    if history.leads_to(position, last) { after.leads_to(position, added) }
  }

  prove after.logs_match()
  prove after.has_fair_leaders()
  prove after.has_fair_ballots()
  prove after.has_fair_members()
  prove after.members_keep()
  prove after.candidates_keep()
  prove after.leaders_keep()
  prove is_by(id, history, after)
  prove keeps_chosen(history, after)
  after
}

// A member that lacks part of its leader's log keeps whatever the two logs share.
proof fn shared_is_kept(
  history: History,
  term: Term,
  own: Position,
  tip: Position,
  position: Position,
) {
  require history.is_sound(), history.has(term, tip), not history.leads_to(tip, own)
  require history.has(term, position), history.leads_to(position, own)
  claim history.leads_to(position, tip)
}

// A member takes in its leader's log as far as `tip`.
pub spec fn after_follow(history: History, id: ServerId, term: Term, tip: Position) -> History {
  require history.is_sound(), id < history.size, history.terms[id] == term
  require history.has(term, tip)
  claim is_step(id, history, result)
  claim result.leads_to(tip, result.lasts[id])

  own = history.lasts[id]
  last = if history.leads_to(tip, own) { own } else { tip }
  after = History {
    ..history,
    lasts: history.lasts.with_item_at(id, last),
    matched: history.matched.with_entry((id, term), max(history.matched_by(id, term), tip.index)),
  }

  prove extends(history, after)
  majorities_stay(history, after)
  logs_match_up_to(history, term, tip)
  prove every position: Position {
    if history.has(term, position) and history.leads_to(position, own) {
      history.leads_to(position, last)
    }
  } by {
    if last != own { shared_is_kept(history, term, own, tip, position) }
  }

  logs_match_up_to(history, last.term, tip)
  prove every position: Position {
    if history.has(term, position) and position.index <= tip.index {
      history.leads_to(position, last)
    }
  }

  prove every position: Position {
    if history.is_chosen(position) and history.leads_to(position, own) {
      history.has(term, position)
    }
  } by {
    logs_match_up_to(history, own.term, position)
    later_leader_has_chosen(history, position, term)
  }

  prove after.logs_match()
  prove after.has_fair_leaders()
  prove after.has_fair_ballots()
  prove after.has_fair_members()
  prove after.members_keep()
  prove after.candidates_keep()
  prove after.leaders_keep()
  prove is_by(id, history, after)
  prove keeps_chosen(history, after)
  after
}
