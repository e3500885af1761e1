import ./descriptor { whole_table }

// A request of client 0, whose map is up to date.
fn Range.request(self, sequence: Sequence, key: Key, action: Action) -> Request {
  Request {
    client: 0,
    sequence,
    range: @descriptor.id(),
    generation: @descriptor.generation,
    operation: Operation { key, action },
  }
}

fn Range.ask(edit self, sequence: Sequence, key: Key, action: Action) -> Answer {
  @serve(@request(sequence, key, action))
}

test "a row is written, read and deleted" {
  var range = Range(whole_table(100))
  expect range.ask(1, 7, :put(70)) == :written
  expect range.ask(2, 7, :get) == :found(70)
  expect range.ask(3, 7, :delete) == :written
  expect range.ask(4, 7, :get) == :found(none)
}

test "a late repeat of a write doesn't undo a later one" {
  var range = Range(whole_table(100))
  expect range.ask(1, 7, :put(70)) == :written
  expect range.ask(2, 7, :delete) == :written
  expect range.ask(1, 7, :put(70)) == :already_written
  expect range.rows.is_empty()
}

test "a request for another generation or key is refused" {
  var range = Range(whole_table(100))
  request = range.request(1, 7, :put(70))
  expect range.serve(Request { ..request, generation: each(0, 2) }) == :stale_map
  expect range.ask(1, 100, :put(70)) == :stale_map
  expect range.rows.is_empty()
}
