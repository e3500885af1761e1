// How each change to the list of pieces affects the keys' owners.
part of directory

spec fn covers(pieces: [Piece], at: Int, key: Int) -> Bool {
  0 <= at < pieces.size
    and pieces[at].start <= key
    and (at == pieces.size - 1 or key < pieces[at + 1].start)
}

spec fn position_in(pieces: [Piece], key: Int) -> Int {
  require pieces.size > 0
  claim if pieces[0].start <= key { covers(pieces, result, key) }

  if pieces.size == 1 or pieces[pieces.size - 1].start <= key { return pieces.size - 1 }
  position_in(pieces[..pieces.size - 1], key)
}

proof fn piece_gives_owner(pieces: [Piece], at: Int, key: Int) {
  require is_in_order(pieces), covers(pieces, at, key)
  claim owner_in(pieces, key) == pieces[at].owner

  if at < pieces.size - 1 { piece_gives_owner(pieces[..pieces.size - 1], at, key) }
}

proof fn dividing_keeps_owners(before: [Piece], after: [Piece], at: Int, start: Key) {
  require is_in_order(before), covers(before, at, start), before[at].start < start
  require after.size == before.size + 1
  require after[at + 1].start == start, after[at + 1].owner == before[at].owner
  require every i in 0..=at { after[i] == before[i] }
  require every i in at + 2..after.size { after[i] == before[i - 1] }
  claim is_in_order(after)
  claim every key: Key { owner_in(after, key) == owner_in(before, key) }
}

proof fn renewing_changes_owners(
  before: [Piece],
  after: [Piece],
  first: Int,
  end: Int,
  seen: Descriptor,
) {
  require is_in_order(before), after.size == before.size, 0 <= first <= end < before.size
  require before[first].start == seen.start, before[end].start == seen.end
  require every i, piece in before {
    is_renewed = first <= i < end and piece.owner.generation < seen.generation
    after[i].start == piece.start and after[i].owner == if is_renewed { seen } else { piece.owner }
  }

  claim is_in_order(after)
  claim every key: Key {
    known = owner_in(before, key)
    owner_in(after, key)
      == if seen.has(key) and seen.generation > known.generation { seen } else { known }
  }

  prove every key: Key {
    known = owner_in(before, key)
    owner_in(after, key)
      == if seen.has(key) and seen.generation > known.generation { seen } else { known }
  } by {
    at = position_in(before, key)
    piece_gives_owner(after, at, key)
  }
}

proof fn joining_keeps_owners(pieces: [Piece]) {
  spec joined = pieces.deduped_by(piece => piece.owner)

  require is_in_order(pieces)

  claim is_in_order(joined)
  claim every key: Key { owner_in(joined, key) == owner_in(pieces, key) }
  claim joined[joined.size - 1].start <= pieces[pieces.size - 1].start
  claim joined[joined.size - 1].owner == pieces[pieces.size - 1].owner

  if pieces.size > 1 { joining_keeps_owners(pieces[..pieces.size - 1]) }
}
