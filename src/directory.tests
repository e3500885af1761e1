import ./descriptor { Merge, whole_table }
import ./helpers { born_as }

type Small = Int where 0 <= it <= 7

test "agrees with a list of each key's newest owner" (sightings: List<(Small, Small, Small)>) {
  var directory = Directory(whole_table(8)), newest = List.filled(8, whole_table(8))
  for (a, b, generation) in sightings {
    seen = born_as(min(a, b), max(a, b) + 1, generation)
    directory.learn(seen)
    for key in 0..8 {
      if seen.has(key) and seen.generation > newest[key].generation { newest[key] = seen }
      expect directory.owner(key) == newest[key]
    }
  }
}

test "a range is known to be gone only once a later one has its first key" {
  var directory = Directory(whole_table(100))
  (left, right) = whole_table(100).halves(50)
  expect not directory.is_merged_away(right.id())
  directory.learn(right.renewed())
  expect not directory.is_merged_away(right.id())

  // The merge itself is missed, and the range is split again, at the same key or another.
  (new_left, new_right) = Merge { left, right: right.renewed() }.joined().halves(each(20, 50))
  directory.learn(new_left)
  expect not directory.is_merged_away(right.id())
  directory.learn(new_right)
  directory.learn(right)
  expect directory.is_merged_away(right.id())
  expect not directory.is_merged_away(left.id()) and not directory.is_merged_away(new_right.id())
}
