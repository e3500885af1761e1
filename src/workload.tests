import random

test "each round reaches the peak, and ends with the rows to keep" {
  (peak_rows, kept_rows) = each((0, 0), (10, 10), (10, 0), (7, 3))
  var workload = Workload(Goal { key_count: 10, peak_rows, kept_rows, rounds: 3 })
  var rng = random.new(1), rows = Set<Key>(), peaks = 0
  while workload.next(true, edit rng) is some(operation) {
    size_before = rows.size
    if operation.action is :put(_) { rows.add(operation.key) }
    if operation.action is :delete { _ = rows.swap_remove(operation.key) }
    if size_before == peak_rows and rows.size < peak_rows { peaks += 1 }
    expect rows.size <= peak_rows
  }

  expect workload.is_finished() and rows.size == kept_rows
  expect peaks == if kept_rows < peak_rows { 3 } else { 0 }
}

test "deletion waits for the last write" {
  var workload = Workload(Goal { key_count: 10, peak_rows: 5, kept_rows: 0, rounds: 1 })
  var rng = random.new(1)
  while workload.next(false, edit rng) is some(operation) { expect operation.action is not :delete }
  expect workload.steps_taken == 5 and workload.next(true, edit rng) is not none
}

// Otherwise the audit couldn't tell an old read from a new one.
test "every write has a value of its own" {
  var workload = Workload(Goal { key_count: 10, peak_rows: 10, kept_rows: 0, rounds: 5 })
  var rng = random.new(1), values = Set<Value>()
  while workload.next(true, edit rng) is some(operation) {
    if operation.action is :put(value) { expect values.add(value) }
  }

  expect values.size > 50
}
