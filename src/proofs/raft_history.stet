// Why Raft is safe, told of terms and positions alone. A History is all that a group's members have
// done so far, and no server holds one.
//
// A position is *chosen* once a majority has had it in the term that it was written in, and *lost*
// once a majority has left that term without it. It can't be both. The heart of the proof is that a
// leader has every position of an earlier term that isn't lost.
import ../raft { ServerId }
import ../raft_log { Index, Position, Term }

// A vote for a candidate whose log ended at `last`.
pub data Ballot { candidate: ServerId, last: Position }

pub spec data History {
  size: Size,
  terms: List<Term>,      // Each member's term.
  lasts: List<Position>,  // Where each member's log ends.
  ballots: SpecMap<(ServerId, Term), Ballot>,
  leaders: SpecMap<Term, ServerId>,
  // For each term, the terms of the entries in its leader's log. Index 0 is the first snapshot.
  logs: List<List<Term>>,
  // How much of a term's leader's log a member had while it was in that term.
  matched: SpecMap<(ServerId, Term), Index>,
} where terms.size == size, lasts.size == size

pub const origin = Position { term: 0, index: 0 }

pub spec fn History.log(self, term: Term) -> [Term] { @logs.get(term) else [] }

// Whether the leader of this term had the position.
pub spec fn History.has(self, term: Term, position: Position) -> Bool {
  position.index < @log(term).size and @log(term)[position.index] == position.term
}

// Whether a log that ends at `last` has the position.
pub spec fn History.leads_to(self, position: Position, last: Position) -> Bool {
  position.index <= last.index and @has(last.term, position)
}

pub spec fn History.matched_by(self, id: ServerId, term: Term) -> Index {
  @matched.get((id, term)) else 0
}

pub spec fn History.accepted(self, id: ServerId, position: Position) -> Bool {
  @has(position.term, position) and position.index <= @matched_by(id, position.term)
}

pub spec fn History.missed(self, id: ServerId, position: Position) -> Bool {
  id < @size and @terms[id] > position.term and not @accepted(id, position)
}

pub spec fn History.voted(self, id: ServerId, term: Term, candidate: ServerId) -> Bool {
  @ballots.get((id, term)) is some(ballot) and ballot.candidate == candidate
}

pub spec fn everyone(size: Size) -> [ServerId] {
  claim result.size == size
  claim every id in 0..size { result[id] == id }

  if size == 0 { [] } else { everyone(size - 1) + [ServerId(size - 1)] }
}

pub spec fn History.is_chosen(self, position: Position) -> Bool {
  opaque
  2 * everyone(@size).count(id => @accepted(id, position)) > @size
}

pub spec fn History.is_lost(self, position: Position) -> Bool {
  opaque
  2 * everyone(@size).count(id => @missed(id, position)) > @size
}

pub spec fn History.is_elected(self, candidate: ServerId, term: Term) -> Bool {
  opaque
  2 * everyone(@size).count(id => @voted(id, term, candidate)) > @size
}

// Two logs that share a position are the same up to there, and terms never go down along a log.
pub spec fn History.logs_match(self) -> Bool {
  opaque
  every term: Term, position: Position {
    if @has(term, position) {
      position.term <= term
        and @has(position.term, position)
        and @log(term)[0] == 0
        and every index in 0..=position.index {
          @log(position.term)[index] == @log(term)[index] and @log(term)[index] <= position.term
        }
    }
  }
}

pub spec fn History.has_fair_leaders(self) -> Bool {
  opaque
  every term: Term {
    if @leaders.get(term) is some(leader) {
      @log(term).size > 0 and @is_elected(leader, term) and @voted(leader, term, leader)
    } else {
      @log(term).size == if term == 0 { 1 } else { 0 }
    }
  }
}

pub spec fn History.has_fair_ballots(self) -> Bool {
  opaque
  every id: ServerId, term: Term {
    if @ballots.get((id, term)) is some(ballot) {
      id < @size and 0 < term <= @terms[id] and @ballots.get((ballot.candidate, term)) == ballot
    }
  }
}

pub spec fn History.has_fair_members(self) -> Bool {
  opaque
  every id in 0..@size {
    last = @lasts[id]
    @has(last.term, last) and last.term <= @terms[id] and every term: Term {
      @matched_by(id, term) == 0 or (term <= @terms[id] and @matched_by(id, term) < @log(term).size)
    }
  }
}

// A member keeps what it accepted, unless that's lost.
pub spec fn History.members_keep(self) -> Bool {
  opaque
  every id in 0..@size {
    every position: Position {
      if @accepted(id, position) { @leads_to(position, @lasts[id]) or @is_lost(position) }
    }
  }
}

// So does a candidate that it voted for.
pub spec fn History.candidates_keep(self) -> Bool {
  opaque
  every id: ServerId, term: Term, position: Position {
    if @ballots.get((id, term)) is some(ballot)
        and position.term < term
        and @accepted(id, position) {
      @leads_to(position, ballot.last) or @is_lost(position)
    }
  }
}

// And so does every later leader.
pub spec fn History.leaders_keep(self) -> Bool {
  opaque
  every term: Term, position: Position {
    if @log(term).size > 0 and position.term < term { @has(term, position) or @is_lost(position) }
  }
}

pub spec fn History.is_sound(self) -> Bool {
  @size > 0
    and @logs_match()
    and @has_fair_leaders()
    and @has_fair_ballots()
    and @has_fair_members()
    and @members_keep()
    and @candidates_keep()
    and @leaders_keep()
}

pub proof fn majorities_meet(
  size: Size,
  first: fn(ServerId) -> Bool,
  second: fn(ServerId) -> Bool,
) {
  require 2 * everyone(size).count(first) > size, 2 * everyone(size).count(second) > size
  claim any id in 0..size { first(id) and second(id) }
}

pub proof fn one_is_elected(history: History, term: Term, a: ServerId, b: ServerId) {
  require history.is_elected(a, term), history.is_elected(b, term)
  claim a == b

  // Some member is in both majorities, and it has one ballot in the term.
  majorities_meet(history.size, id => history.voted(id, term, a), id => history.voted(id, term, b))
}

pub proof fn chosen_is_not_lost(history: History, position: Position) {
  require history.is_chosen(position)
  claim not history.is_lost(position), history.has(position.term, position)

  if history.is_lost(position) {
    majorities_meet(
      history.size,
      id => history.accepted(id, position),
      id => history.missed(id, position),
    )
  }
}

pub proof fn later_leader_has_chosen(history: History, position: Position, term: Term) {
  require history.is_sound(), history.is_chosen(position)
  require position.term <= term, history.log(term).size > 0
  claim history.has(term, position)

  chosen_is_not_lost(history, position)
}

pub proof fn logs_match_up_to(history: History, term: Term, position: Position) {
  require history.logs_match(), history.has(term, position)
  claim position.term <= term, history.has(position.term, position), history.has(term, origin)
  claim every index in 0..=position.index {
    history.log(position.term)[index] == history.log(term)[index]
  }
}

// What's chosen lies on one log.
pub proof fn chosen_positions_agree(history: History, a: Position, b: Position) {
  require history.is_sound(), history.is_chosen(a), history.is_chosen(b)
  claim history.has(a.term, a), history.has(b.term, b)
  claim every index in 0..=min(a.index, b.index) {
    history.log(a.term)[index] == history.log(b.term)[index]
  }

  chosen_is_not_lost(history, a)
  chosen_is_not_lost(history, b)

  // Neither is lost, so the leader of the later one's term has both.
  prove history.has(max(a.term, b.term), a) and history.has(max(a.term, b.term), b)
}
