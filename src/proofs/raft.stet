part of raft

proof fn median_is_on_majority(members: [Progress], matched: [Index], median: Index) {
  require is_permutation(matched, members.map(member => member.matched))
  require members.size > 0, matched.size == members.size
  require every at in (members.size - 1) / 2..members.size { matched[at] >= median }
  claim 2 * members.count(member => member.matched >= median) > members.size

  middle = (members.size - 1) / 2
  prove matched[middle..].count(index => index >= median) == members.size - middle
}
