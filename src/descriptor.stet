// How a range is named and described, wherever it's spoken of.

pub type Key = Size

// Whenever a key's descriptor is replaced, the new one has a higher generation. So of two
// descriptors that share a key, the one with the higher generation is the later.
pub type Generation = Size

// A range keeps its first key for life, and a key is never in one generation twice. So this names
// one range for ever, and nobody has to hand out ids.
pub data RangeId { start: Key, born: Generation }

// One generation of a range, which owns the keys from `start` up to but not including `end`.
pub data Descriptor { start: Key, end: Key, born: Generation, generation: Generation }
  where start < end

// One attempt to merge two neighbors. However it ends, the left range's generation ends with it, so
// no two attempts are equal.
pub data Merge { left: Descriptor, right: Descriptor } where left.end == right.start

// The range that a table begins with.
pub fn whole_table(key_count: Key) -> Descriptor {
  require key_count > 0

  Descriptor { start: 0, end: key_count, born: 1, generation: 1 }
}

pub fn Descriptor.id(self) -> RangeId { RangeId { start: @start, born: @born } }

pub fn Descriptor.has(self, key: Key) -> Bool {
  claim result == (@start <= key < @end)

  @start <= key and key < @end
}

// The descriptors of the two halves of a split. The left half keeps the range's id.
pub fn Descriptor.halves(self, at: Key) -> (Descriptor, Descriptor) {
  require @start < at < @end

  generation = @generation + 1
  (
    Descriptor { ..self, end: at, generation },
    Descriptor { start: at, end: @end, born: generation, generation },
  )
}

// The same keys, in a generation that nothing sent so far can name.
pub fn Descriptor.renewed(self) -> Descriptor { Descriptor { ..self, generation: @generation + 1 } }

// The descriptor of the merged range, which keeps the left one's id.
pub fn Merge.joined(self) -> Descriptor {
  Descriptor { ..@left, end: @right.end, generation: max(@left.generation, @right.generation) + 1 }
}

test "a range has its start and not its end" {
  table = whole_table(10)
  expect table.has(0) and table.has(9) and not table.has(10)
}
