// Why a map can tell from generations alone that a range is gone.
part of committed

spec fn overlap(a: Descriptor, b: Descriptor) -> Bool { a.start < b.end and b.start < a.end }

// From its birth to this generation, a range was the only owner of its first key.
spec fn kept_first_key(range: Descriptor, other: Descriptor) -> Bool {
  if other.start <= range.start < other.end and range.born <= other.generation <= range.generation {
    other.start == range.start and other.born == range.born
  } else {
    true
  }
}

spec fn is_recorded(past: [Range], descriptor: Descriptor) -> Bool {
  any state in past { state.descriptor == descriptor }
}

// No key's generation is past that of its live owner.
spec fn is_newest(past: [Range], owner: Descriptor) -> Bool {
  every state in past {
    if overlap(state.descriptor, owner) { state.descriptor.generation <= owner.generation }
  }
}

spec fn is_lineage(live: Map<Key, Range>, past: [Range]) -> Bool {
  (every _, range in live {
    is_recorded(past, range.descriptor) and is_newest(past, range.descriptor)
  })
    and (every state in past { state.descriptor.born <= state.descriptor.generation })
    and (every state in past {
      every other in past { kept_first_key(state.descriptor, other.descriptor) }
    })
}

spec fn is_drawn_from(map: Directory, past: [Range], key_count: Key) -> Bool {
  (every key in 0..key_count {
    map.newest(key).start <= key < map.newest(key).end and is_recorded(past, map.newest(key))
  }) and every state in past { state.descriptor.end <= key_count }
}

proof fn live_ranges_are_kept(
  live: Map<Key, Range>,
  past: [Range],
  map: Directory,
  key_count: Key,
) {
  require is_lineage(live, past), is_drawn_from(map, past, key_count)
  claim every _, range in live { not seems_gone(map, range.descriptor) }
}

// `next` follows all the states of its keys, and is a range's next generation or a new range.
spec fn comes_next(past: [Range], next: Descriptor) -> Bool {
  (every state in past {
    if overlap(state.descriptor, next) { state.descriptor.generation < next.generation }
  })
    and (next.born == next.generation or any state in past {
      was = state.descriptor
      was.start == next.start and was.born == next.born and is_newest(past, was)
    })
}

proof fn lineage_goes_on(table: CommittedTable, live: Map<Key, Range>, past: [Range], start: Key) {
  require table.live.has(start), is_tiled(live, table.key_count), table.past.is_prefix_of(past)
  require every _, range in live {
    (any i in table.past.size..past.size { past[i].descriptor == range.descriptor })
      or (table.live.get(range.descriptor.start) is some(was)
        and was.descriptor == range.descriptor)
  }

  require every i in table.past.size..past.size {
    next = past[i].descriptor
    live.get(next.start) is some(range)
      and range.descriptor == next
      and (next == table.live[start].descriptor or comes_next(table.past, next))
  }

  claim is_lineage(live, past), is_drawn_from(table.map, past, table.key_count)
}
