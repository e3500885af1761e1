// A map from each key to the newest descriptor that's been seen to own it. Clients route by one,
// and servers use one to find neighbors and to recognize ranges that have been merged away.
part proofs/directory

import ./descriptor { Descriptor, Key, RangeId }

// The keys from `start` to the next piece. Newer descriptors may cover the rest of the owner's.
data Piece { start: Key, owner: Descriptor }

pub type Directory { pieces: List<Piece> }
  claim is_in_order(@pieces)

  // A descriptor that's here for one of its keys has been taken in for all of them.
  claim every known: Key, other: Key {
    if owner_in(@pieces, known).has(other) {
      owner_in(@pieces, other).generation >= owner_in(@pieces, known).generation
    }
  }

  // A map never goes back to an older generation.
  claim every method {
    every key: Key { @newest(key).generation >= (old self).newest(key).generation }
  }

spec fn is_in_order(pieces: [Piece]) -> Bool {
  pieces.size > 0 and pieces[0].start == 0 and every j in 0..pieces.size {
    every i in 0..j { pieces[i].start < pieces[j].start }
  }
}

// The owner of the last piece that starts at or before the key.
spec fn owner_in(pieces: [Piece], key: Int) -> Descriptor {
  require pieces.size > 0

  last = pieces[pieces.size - 1]
  if pieces.size == 1 or last.start <= key { return last.owner }
  owner_in(pieces[..pieces.size - 1], key)
}

// What the map holds for a key.
pub spec fn Directory.newest(self, key: Int) -> Descriptor { owner_in(@pieces, key) }

// `whole` is the table's first descriptor.
pub fn Directory.new(whole: Descriptor) -> Directory {
  require whole.start == 0
  claim every key: Key { result.newest(key) == whole }

  Directory { pieces: [Piece { start: 0, owner: whole }] }
}

pub fn Directory.owner(self, key: Key) -> Descriptor {
  claim never panics
  claim terminates
  claim result == @newest(key)

  at = @position(key)
  @pieces[at].owner
}

// Takes in a committed descriptor, for those of its keys of which nothing newer is known.
pub fn Directory.learn(edit self, seen: Descriptor) {
  claim every key: Key {
    known = (old self).newest(key)
    @newest(key) == if seen.has(key) and seen.generation > known.generation { seen } else { known }
  }

  // A descriptor that has been taken in before is usually still here, which saves the work.
  if @owner(seen.start) == seen { return }

  first = @cut(seen.start)
  after = @cut(seen.end)
  spec divided = @pieces
  for edit piece in @pieces[first..after] {
    if piece.owner.generation < seen.generation { piece.owner = seen }
  }

  proof renewing_changes_owners(divided, @pieces, first, after, seen)
  proof joining_keeps_owners(@pieces)
  @pieces.dedup_by(piece => piece.owner)
}

// A range owns its first key for life, so any later owner of that key shows that it's gone.
pub spec fn Directory.shows_gone(self, range: RangeId) -> Bool {
  owner = @newest(range.start)
  owner.generation > range.born and (owner.start != range.start or owner.born != range.born)
}

pub fn Directory.is_merged_away(self, range: RangeId) -> Bool {
  claim result == @shows_gone(range)

  owner = @owner(range.start)
  owner.generation > range.born and owner.id() != range
}

fn Directory.position(self, key: Key) -> Size {
  claim never panics
  claim terminates
  claim covers(@pieces, result, key)

  @pieces.partition_point(piece => piece.start <= key) - 1
}

// Returns the position of a piece that starts at `key`, after dividing one if need be.
fn Directory.cut(edit self, key: Key) -> Size {
  claim result < @pieces.size and @pieces[result].start == key
  claim every other: Key { @newest(other) == (old self).newest(other) }
  claim every i, piece in old @pieces {
    if piece.start <= key { i < @pieces.size and @pieces[i] == piece }
  }

  at = @position(key)
  if @pieces[at].start == key { return at }
  @pieces.insert(at + 1, Piece { start: key, owner: @pieces[at].owner })
  proof dividing_keeps_owners(old @pieces, @pieces, at, key)
  at + 1
}
