// What a request, a split and a merge have to do with a range's rows and its record of writes.
// Range.apply is proved to follow these, so they hold of every entry that a replica applies.
part of range

spec fn has_served(before: Range, request: Request, answer: Answer, after: Range) -> Bool {
  asked = request.operation
  is_current = request.generation == before.descriptor.generation
    and request.range == before.descriptor.id()
    and before.descriptor.has(asked.key)

  // A request is refused just when it's for another generation, range or key, or the range is
  // frozen.
  if not is_current { return answer is :stale_map and identical(after, before) }
  if before.status is :frozen(_) { return answer is :frozen and identical(after, before) }

  if asked.action is :get {
    return answer is :found(value)
      and value == before.rows.get(asked.key)
      and identical(after, before)
  }

  // No write is applied twice.
  if before.last_writes.get(request.client) is some(last) and request.sequence <= last {
    return answer is :already_written and identical(after, before)
  }

  answer is :written and has_written(before, request, after)
}

// Whether the request is for a generation that's over, or for this one and can't be served in it.
spec fn is_shut_out(range: Range, request: Request) -> Bool {
  own = range.descriptor
  request.generation < own.generation
    or (request.generation == own.generation
      and (request.range != own.id()
        or not own.has(request.operation.key)
        or range.status is :frozen(_)))
}

// A write changes only its own row, and records only itself, so no later write is taken for a
// repeat.
spec fn has_written(before: Range, request: Request, after: Range) -> Bool {
  asked = request.operation
  value: Value? = if asked.action is :put(given) { given } else { none }
  (every key: Key {
    after.rows.get(key) == if key == asked.key { value } else { before.rows.get(key) }
  })
    and after.last_writes.get(request.client) == request.sequence
    and every other: ClientId {
      other == request.client or after.last_writes.get(other) == before.last_writes.get(other)
    }
}

// Each row goes to the half that owns its key, and both halves remember every client's writes.
spec fn has_split(
  before: Range,
  expected: Descriptor,
  at: Key,
  effect: Effect,
  left: Range,
) -> Bool {
  is_valid = before.status is :active
    and before.descriptor == expected
    and expected.start < at < expected.end
  if not is_valid { return effect is :ignored }

  effect is :split_off(right)
    and right.descriptor.start == at
    and left.last_writes == before.last_writes
    and right.last_writes == before.last_writes
    and every key: Key {
      before.rows.get(key) == if key < at { left.rows.get(key) } else { right.rows.get(key) }
    }
}

// A merge commits just when it's still open, and the right range froze for this very attempt. The
// merged range has the rows of both, and remembers the writes of both.
spec fn has_absorbed(left: Range, right: Range, effect: Effect, joined: Range) -> Bool {
  is_valid = left.status is :merging(open) and right.status == :frozen(open)
  if not is_valid { return effect is :ignored }

  effect is :advanced
    and (every key: Key {
      joined.rows.get(key)
        == if key < right.descriptor.start { left.rows.get(key) } else { right.rows.get(key) }
    })
    and every client: ClientId {
      joined.last_writes.get(client)
        == later(left.last_writes.get(client), right.last_writes.get(client))
    }
}
