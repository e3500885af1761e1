// A map from each key to the newest descriptor that's been seen to own it. Clients route by one,
// and servers use one to find neighbors and to recognize ranges that have been merged away.
import ./descriptor { Descriptor, Key, RangeId }

// The keys from `start` to the next piece. Newer descriptors may cover the rest of the owner's.
data Piece { start: Key, owner: Descriptor }

pub type Directory { pieces: List<Piece> }  // In order of `start`, beginning with 0.

// `whole` is the table's first descriptor.
pub fn Directory.new(whole: Descriptor) -> Directory {
  require whole.start == 0

  Directory { pieces: [Piece { start: 0, owner: whole }] }
}

pub fn Directory.owner(self, key: Key) -> Descriptor { @pieces[@position(key)].owner }

// Takes in a committed descriptor, for those of its keys of which nothing newer is known.
pub fn Directory.learn(edit self, seen: Descriptor) {
  // A descriptor that has been taken in before is usually still here, which saves the work.
  if @owner(seen.start) == seen { return }

  first = @cut(seen.start)
  after = @cut(seen.end)
  for edit piece in @pieces[first..after] {
    if piece.owner.generation < seen.generation { piece.owner = seen }
  }

  @pieces.dedup_by(piece => piece.owner)
}

// A range owns its first key for life, so any later owner of that key shows that it's gone.
pub fn Directory.is_merged_away(self, range: RangeId) -> Bool {
  owner = @owner(range.start)
  owner.generation > range.born and owner.id() != range
}

fn Directory.position(self, key: Key) -> Size {
  @pieces.partition_point(piece => piece.start <= key) - 1
}

// Returns the position of a piece that starts at `key`, after dividing one if need be.
fn Directory.cut(edit self, key: Key) -> Size {
  at = @position(key)
  if @pieces[at].start == key { return at }
  @pieces.insert(at + 1, Piece { start: key, owner: @pieces[at].owner })
  at + 1
}
