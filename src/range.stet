// The state of one range, and what each entry of its log does to it. Every replica applies the same
// entries, so everything is decided here, as an entry is applied, and not when it's proposed.
import ./descriptor { Descriptor, Generation, Key, RangeId }

pub type Value = Int
pub type ClientId = Size

// A client numbers its operations from 1, and finishes each one before it starts the next.
pub type Sequence = Size

pub type Action = get | put(Value) | delete
pub data Operation { key: Key, action: Action }

// An operation, and the range that the client's map says it belongs to.
pub data Request {
  client: ClientId,
  sequence: Sequence,
  range: RangeId,
  generation: Generation,
  operation: Operation,
}

pub type Answer =
  | found(Value?)
  | written
  | already_written  // The request was a repeat, and changed nothing.
  | stale_map        // Refused, since the request wasn't for this generation of this range.

// What an entry of a range's log asks for. A command names the generation that it was meant for, so
// one that's late or repeated is ignored.
pub type Command = request(Request) | split(Descriptor, at: Key)

// What applying a command did.
pub type Effect =
  | answered(Answer)
  | split_off(Range)  // The new right half, which needs a group of its own.
  | ignored

pub type Range {
  pub readonly descriptor: Descriptor,
  pub readonly rows: Map<Key, Value> = Map(),
  // Each client's latest write, so that a repeat of it, or of an earlier one, does nothing.
  pub readonly last_writes: Map<ClientId, Sequence> = Map(),
}
  // A range holds no row that it doesn't own.
  claim every key, _ in @rows { @descriptor.has(key) }

pub fn Range.new(descriptor: Descriptor) -> Range { Range { descriptor } }

// Whether this write, or a later one of the same client, has been applied.
pub fn Range.has_applied(self, client: ClientId, sequence: Sequence) -> Bool {
  @last_writes.get(client) is some(last) and sequence <= last
}

pub fn Range.apply(edit self, command: Command) -> Effect {
  claim if result is :ignored { identical(self, old self) }

  match command {
    :request(request) => :answered(@serve(request))
    :split(expected, at) => @split(expected, at)
  }
}

fn Range.serve(edit self, request: Request) -> Answer {
  spec asked = request.operation

  // A request is refused just when it's for another generation, range or key.
  claim (result is :stale_map)
    == (request.generation != @descriptor.generation
      or request.range != @descriptor.id()
      or not @descriptor.has(asked.key))

  // Only a write changes anything, and only its own row.
  claim if result is not :written { identical(self, old self) }
  claim @descriptor == old @descriptor
  claim every other: Key {
    other == asked.key or @rows.get(other) == (old @rows).get(other)
  }

  claim match result {
    :found(value) => asked.action is :get and value == @rows.get(asked.key)
    :written => match asked.action {
      :get => false
      :put(value) => @rows.get(asked.key) == value
      :delete => not @rows.has(asked.key)
    }
    :already_written => asked.action is not :get and @has_applied(request.client, request.sequence)
    else => true
  }

  // No write is applied twice.
  claim if result is :written {
    not (old self).has_applied(request.client, request.sequence)
      and @has_applied(request.client, request.sequence)
  }

  claim every client: ClientId, sequence: Sequence {
    if (old self).has_applied(client, sequence) { @has_applied(client, sequence) }
  }

  key = request.operation.key
  is_current = request.range == @descriptor.id() and request.generation == @descriptor.generation
  if not is_current or not @descriptor.has(key) { return :stale_map }

  match request.operation.action {
    :get => return :found(@rows.get(key))
    _ if @has_applied(request.client, request.sequence) => return :already_written
    :put(value) => @rows[key] = value
    :delete => _ = @rows.swap_remove(key)
  }

  @last_writes[request.client] = request.sequence
  :written
}

fn Range.split(edit self, expected: Descriptor, at: Key) -> Effect {
  spec before = old self
  claim (result is :split_off(_))
    == (before.descriptor == expected and expected.start < at < expected.end)

  // Each row goes to the half that owns its key, and both halves remember every client's writes.
  claim if result is :split_off(right) {
    (@descriptor, right.descriptor) == expected.halves(at)
      and @last_writes == before.last_writes
      and right.last_writes == before.last_writes
      and every key: Key {
        before.rows.get(key) == if key < at { @rows.get(key) } else { right.rows.get(key) }
      }
  }

  if @descriptor != expected or not (expected.start < at < expected.end) { return :ignored }

  (left, right) = expected.halves(at)
  var right_rows = @rows
  right_rows.retain((key, _) => key >= at)
  @rows.retain((key, _) => key < at)
  @descriptor = left
  :split_off(Range { descriptor: right, rows: right_rows, last_writes: @last_writes })
}
