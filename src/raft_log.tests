fn snapshot_at(term: Term, index: Index) -> Snapshot<Int> {
  Snapshot { last: Position { term, index }, state: Frozen.of(0) }
}

fn of_terms(terms: [Term]) -> List<Entry<Int>> {
  terms.map(term => Entry<Int> { term, command: none })
}

fn log_of(terms: [Term]) -> RaftLog<Int, Int> {
  var log = RaftLog<Int, Int>(snapshot_at(0, 0))
  log.accept(0, of_terms(terms))
  log
}

test "a leader's entries replace ours from the first that differs" {
  var log = log_of([1, 1, 2, 2])
  log.accept(1, of_terms([1, 3]))
  expect log.entries == of_terms([1, 1, 3])
  expect log.last() == Position { term: 3, index: 3 }
}

test "a late message drops nothing" {
  var log = log_of([1, 1, 2])
  log.accept(0, of_terms([1]))
  expect log.entries == of_terms([1, 1, 2])
}

test "entries that the snapshot stands for are skipped" {
  var log = log_of([1, 1, 2])
  log.rebase(snapshot_at(1, 2))
  expect log.entries == of_terms([2])
  log.accept(0, of_terms([1, 1, 2, 3]))
  expect log.entries_after(2) == of_terms([2, 3])
}

test "a snapshot that the log doesn't lead to replaces it all" {
  var log = log_of([1, 1, 1])
  index = each(2, 9)
  log.rebase(snapshot_at(2, index))
  expect log.last() == Position { term: 2, index }
}
