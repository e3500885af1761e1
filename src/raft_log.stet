// A group's log as one member keeps it: a snapshot of the state, and the entries since.

pub type Term = Size
pub type Index = Size  // The first entry has index 1.

// Two logs that have an entry at the same position are the same up to there.
pub data Position { term: Term, index: Index }

// A new leader's first entry has no command.
pub data Entry<Command> { term: Term, command: Command? }

// The state after the committed entries up to `last`. It's shared by the messages that carry it.
pub data Snapshot<State: Owned> { last: Position, state: Frozen<State> }

pub type RaftLog<Command, State: Owned> {
  pub readonly snapshot: Snapshot<State>,
  entries: List<Entry<Command>> = [],
}

pub fn RaftLog.new<Command, State: Owned>(
  take snapshot: Snapshot<State>,
) -> RaftLog<Command, State> {
  RaftLog { snapshot }
}

// The index of the last entry that the snapshot stands for.
pub fn RaftLog.base(self) -> Index { @snapshot.last.index }

pub fn RaftLog.last(self) -> Position { @position(@base() + @entries.size) }

pub fn RaftLog.position(self, index: Index) -> Position {
  if index == @base() { @snapshot.last } else { Position { term: @entry(index).term, index } }
}

pub fn RaftLog.entry(self, index: Index) -> read Entry<Command> { @entries[index - @base() - 1] }

pub fn RaftLog.entries_after(self, index: Index) -> [Entry<Command>] { @entries[index - @base()..] }

// Whether this log agrees with a leader's up to a position. A snapshot does, as it's committed.
pub fn RaftLog.has(self, position: Position) -> Bool {
  position.index <= @base()
    or (position.index <= @last().index and @position(position.index) == position)
}

pub fn RaftLog.push(edit self, take entry: Entry<Command>) { @entries.push(entry) }

// Takes in a leader's entries that follow `after`. Our own are only dropped from where they differ,
// so a late copy of a message can't undo a newer one.
pub fn RaftLog.accept(edit self, after: Index, take entries: List<Entry<Command>>) {
  var index = after
  for entry in take entries {
    index += 1
    if @has(Position { term: entry.term, index }) { continue }
    @entries.truncate(index - @base() - 1)
    @entries.push(entry)
  }
}

// Moves on to a later snapshot, and keeps the entries that follow on from it.
pub fn RaftLog.rebase(edit self, take snapshot: Snapshot<State>) {
  require snapshot.last.index > @base()

  if @has(snapshot.last) {
    @entries.remove_range(0, snapshot.last.index - @base())
  } else {
    @entries.clear()
  }

  @snapshot = snapshot
}
