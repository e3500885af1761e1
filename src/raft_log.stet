// A group's log as one member keeps it: a snapshot of the state, and the entries since.

pub type Term = Size
pub type Index = Size  // The first entry has index 1.

// Two logs that have an entry at the same position are the same up to there.
pub data Position { term: Term, index: Index }

// A new leader's first entry has no command.
pub data Entry<Command> { term: Term, command: Command? }

// The state after the committed entries up to `last`. It's shared by the messages that carry it.
pub data Snapshot<State: Owned> { last: Position, state: Frozen<State> }

pub type RaftLog<Command, State: Owned> {
  pub readonly snapshot: Snapshot<State>,
  pub readonly entries: List<Entry<Command>> = [],
}

// The index of the last entry.
pub spec fn RaftLog.end(self) -> Int { @snapshot.last.index + @entries.size }

// Whether the log still has the entry at this index, and not just a snapshot that stands for it.
pub spec fn RaftLog.keeps(self, index: Int) -> Bool { @snapshot.last.index < index <= @end() }

pub spec fn RaftLog.entry_at(self, index: Int) -> Entry<Command> {
  require @keeps(index)

  @entries[index - @snapshot.last.index - 1]
}

// For an index that the log doesn't keep, this is the snapshot's term.
pub spec fn RaftLog.term_at(self, index: Int) -> Term {
  if @keeps(index) { @entry_at(index).term } else { @snapshot.last.term }
}

pub spec fn RaftLog.ends_at(self, last: Position) -> Bool {
  last.index == @end() and last.term == @term_at(last.index)
}

// Whether the log has an entry of this term at this index, or a snapshot that stands for the index.
pub spec fn RaftLog.reaches(self, term: Term, index: Int) -> Bool {
  index <= @snapshot.last.index or (index <= @end() and @term_at(index) == term)
}

pub fn RaftLog.new<Command, State: Owned>(
  take snapshot: Snapshot<State>,
) -> RaftLog<Command, State> {
  RaftLog { snapshot }
}

// The index of the last entry that the snapshot stands for.
pub fn RaftLog.base(self) -> Index { @snapshot.last.index }

pub fn RaftLog.last(self) -> Position {
  claim @ends_at(result)

  @position(@base() + @entries.size)
}

pub fn RaftLog.position(self, index: Index) -> Position {
  claim @snapshot.last.index <= index <= @end()
  claim result.index == index and result.term == @term_at(index)

  if index == @base() { @snapshot.last } else { Position { term: @entry(index).term, index } }
}

pub fn RaftLog.entry(self, index: Index) -> read Entry<Command> { @entries[index - @base() - 1] }

pub fn RaftLog.entries_after(self, index: Index) -> [Entry<Command>] { @entries[index - @base()..] }

// Whether this log agrees with a leader's up to a position. A snapshot does, as it's committed.
pub fn RaftLog.has(self, position: Position) -> Bool {
  claim result == @reaches(position.term, position.index)

  position.index <= @base()
    or (position.index <= @last().index and @position(position.index) == position)
}

pub fn RaftLog.push(edit self, take entry: Entry<Command>) { @entries.push(entry) }

// Takes in a leader's entries that follow `after`. Our own are only dropped from where they differ,
// so a late copy of a message can't undo a newer one.
pub fn RaftLog.accept(edit self, after: Index, take entries: List<Entry<Command>>) {
  claim if after <= (old self).end() { has_taken_in(old self, after, entries, self) }

  var index = after
  for entry in take entries {
    index += 1
    if @has(Position { term: entry.term, index }) { continue }
    @entries.truncate(index - @base() - 1)
    @entries.push(entry)
  }
}

// A log that reaches all of the entries is unchanged. Any other now ends with the last of them, and
// keeps each entry of its own up to the first that it lacked.
pub spec fn has_taken_in<Command, State: Owned>(
  before: RaftLog<Command, State>,
  after: Index,
  entries: [Entry<Command>],
  log: RaftLog<Command, State>,
) -> Bool {
  if every at, entry in entries { before.reaches(entry.term, after + at + 1) } {
    return identical(log, before)
  }

  identical(log.snapshot, before.snapshot)
    and log.end() == after + entries.size
    and every index in log.snapshot.last.index + 1..=log.end() {
      is_ours = before.keeps(index) and identical(log.entry_at(index), before.entry_at(index))
      if index <= after {
        is_ours
      } else {
        theirs = entries[index - after - 1]
        identical(log.entry_at(index), theirs) or (is_ours and log.term_at(index) == theirs.term)
      }
    }
}

// Moves on to a later snapshot, and keeps the entries that follow on from it.
pub fn RaftLog.rebase(edit self, take snapshot: Snapshot<State>) {
  require snapshot.last.index > @base()
  claim is_rebased(old self, snapshot, self)

  if @has(snapshot.last) {
    @entries.remove_range(0, snapshot.last.index - @base())
  } else {
    @entries.clear()
  }

  @snapshot = snapshot
}

pub spec fn is_rebased<Command, State: Owned>(
  before: RaftLog<Command, State>,
  snapshot: Snapshot<State>,
  log: RaftLog<Command, State>,
) -> Bool {
  last = snapshot.last
  identical(log.snapshot, snapshot)
    and log.end() == (if before.reaches(last.term, last.index) { before.end() } else { last.index })
    and every index in last.index + 1..=log.end() {
      before.keeps(index) and identical(log.entry_at(index), before.entry_at(index))
    }
}
