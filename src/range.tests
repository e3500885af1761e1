import ./descriptor { whole_table }

// A request of client 0, whose map is up to date.
fn Range.request(self, sequence: Sequence, key: Key, action: Action) -> Request {
  Request {
    client: 0,
    sequence,
    range: @descriptor.id(),
    generation: @descriptor.generation,
    operation: Operation { key, action },
  }
}

fn Range.ask(edit self, sequence: Sequence, key: Key, action: Action) -> Answer {
  @serve(@request(sequence, key, action))
}

test "a row is written, read and deleted" {
  var range = Range(whole_table(100))
  expect range.ask(1, 7, :put(70)) == :written
  expect range.ask(2, 7, :get) == :found(70)
  expect range.ask(3, 7, :delete) == :written
  expect range.ask(4, 7, :get) == :found(none)
}

test "a late repeat of a write doesn't undo a later one" {
  var range = Range(whole_table(100))
  expect range.ask(1, 7, :put(70)) == :written
  expect range.ask(2, 7, :delete) == :written
  expect range.ask(1, 7, :put(70)) == :already_written
  expect range.rows.is_empty()
}

test "a request for another generation or key is refused" {
  var range = Range(whole_table(100))
  request = range.request(1, 7, :put(70))
  expect range.serve(Request { ..request, generation: each(0, 2) }) == :stale_map
  expect range.ask(1, 100, :put(70)) == :stale_map
  expect range.rows.is_empty()
}

// The keys 0 to 49 and 50 to 99, with a row in each.
fn two_halves() -> (Range, Range) {
  var left = Range(whole_table(100))
  _ = left.ask(1, 49, :put(490))
  _ = left.ask(2, 50, :put(500))
  :split_off(right) = left.apply(:split(whole_table(100), 50)) else panic("the split is valid")
  (left, right)
}

test "a split gives each row to one half" {
  (left, right) = two_halves()
  expect left.descriptor == Descriptor { start: 0, end: 50, born: 1, generation: 2 }
  expect right.descriptor == Descriptor { start: 50, end: 100, born: 2, generation: 2 }
  expect left.rows.keys() == [49] and right.rows.keys() == [50]
}

test "a map from before a split is refused, even for a key that didn't move" {
  var left = two_halves().0
  request = Range(whole_table(100)).request(3, each(49, 50), :get)
  expect left.serve(request) == :stale_map
}

test "a write that's retried on the new half isn't applied again" {
  var right = two_halves().1
  expect right.ask(2, 50, :put(500)) == :already_written
}

test "a split that's repeated, or would leave a half with no keys, is ignored" {
  var left = two_halves().0
  expect left.apply(:split(whole_table(100), 20)) == :ignored
  expect left.apply(:split(left.descriptor, each(0, 50, 51))) == :ignored
}

// The two halves, with their merge begun and the right one frozen.
fn frozen_halves() -> (Range, Range, Merge) {
  var left = two_halves().0, right = two_halves().1
  merge = Merge { left: left.descriptor, right: right.descriptor }
  _ = right.ask(3, 60, :put(600))
  _ = left.apply(:begin_merge(merge))
  _ = right.apply(:freeze(merge))
  (left, right, merge)
}

test "during a merge, the left range serves and the right one doesn't" {
  var left = frozen_halves().0, right = frozen_halves().1
  expect left.ask(4, 10, :put(100)) == :written
  expect right.ask(5, 50, each(Action.get, :put(1), :delete)) == :frozen
}

test "neither range splits during a merge" {
  var left = frozen_halves().0, right = frozen_halves().1
  expect left.apply(:split(left.descriptor, 20)) == :ignored
  expect right.apply(:split(right.descriptor, 70)) == :ignored
}

test "a committed merge has the rows and writes of both, and can't be aborted" {
  (before, right, merge) = frozen_halves()
  var left = copy before
  expect left.apply(:commit_merge(right)) == :advanced
  expect left.descriptor == Descriptor { start: 0, end: 100, born: 1, generation: 3 }
  expect left.rows == Map.of_pairs([(49, 490), (50, 500), (60, 600)])
  expect left.ask(3, 60, :put(600)) == :already_written
  expect left.serve(before.request(4, 49, :get)) == :stale_map
  expect left.apply(:abort_merge(merge)) == :ignored
}

test "a merge doesn't commit until the right range is frozen" {
  var left = frozen_halves().0
  expect left.apply(:commit_merge(two_halves().1)) == :ignored
}

test "an aborted merge never commits, even during a second attempt" {
  (before, frozen, merge) = frozen_halves()
  var left = copy before, right = copy frozen
  expect left.apply(:abort_merge(merge)) == :advanced
  expect left.apply(:commit_merge(frozen)) == :ignored
  expect right.apply(:release(merge)) == :advanced
  expect right.ask(4, 50, :get) == :found(500)
  expect left.apply(:finish_abort(merge)) == :advanced

  second = Merge { left: left.descriptor, right: right.descriptor }
  expect left.apply(:begin_merge(merge)) == :ignored
  expect left.apply(:begin_merge(second)) == :advanced
  expect right.apply(:freeze(second)) == :advanced
  expect left.apply(:commit_merge(frozen)) == :ignored
  expect right.apply(:release(merge)) == :ignored
  expect left.apply(:commit_merge(right)) == :advanced
}

test "a freeze that comes after its release is ignored" {
  var right = two_halves().1
  merge = frozen_halves().2
  expect right.apply(:release(merge)) == :advanced
  expect right.apply(:freeze(merge)) == :ignored
}
