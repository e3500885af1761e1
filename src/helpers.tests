// Values that the tests of several modules build.
import ./descriptor { Descriptor, Generation, Key }
import ./range { Command, Operation, Range, Request }

// A range in its first generation.
pub fn born_as(start: Key, end: Key, generation: Generation) -> Descriptor {
  Descriptor { start, end, born: generation, generation }
}

// A write of a client that writes nothing else. The row's value is its key.
pub fn put_request(descriptor: Descriptor, key: Key) -> Request {
  Request {
    client: key,
    sequence: 1,
    range: descriptor.id(),
    generation: descriptor.generation,
    operation: Operation { key, action: :put(key) },
  }
}

pub fn get_request(descriptor: Descriptor, key: Key) -> Request {
  Request { ..put_request(descriptor, key), operation: Operation { key, action: :get } }
}

pub fn with_rows(descriptor: Descriptor, keys: [Key]) -> Range {
  after(Range(descriptor), keys.map(key => Command.request(put_request(descriptor, key))))
}

pub fn after(take range: Range, commands: [Command]) -> Range {
  for command in commands { _ = range.apply(command) }
  range
}
