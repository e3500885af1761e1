// The audit's record of what the first replica to get to each index did there, which every other
// replica is compared with.
import splitmix
import ./descriptor { Descriptor, RangeId }
import ./raft_log { Index }
import ./range { Answer, Command, Range, Status }
import ./replica { Applied }

pub type SeenLogs { logs: Map<RangeId, SeenLog> }

data SeenLog { last: Index = 0, entries: Map<Index, Digest> = Map() }

// What's kept of an applied entry. It's kept for the whole run, so where a split or a merge moves a
// range, it has just that range's outline. All the rest is exact.
data Digest { command: SeenCommand, effect: SeenEffect, descriptor: Descriptor, status: Status }

type SeenCommand = commit_merge(Outline) | other(Command)

// Nearly all effects are answers, and the box keeps those small.
type SeenEffect = answered(Answer) | split_off(Box<Outline>) | advanced | ignored

// A range, with a fingerprint in place of each of its maps.
data Outline { descriptor: Descriptor, status: Status, rows: Fingerprint, last_writes: Fingerprint }

// Equal maps have the same one, whatever their order. Maps that differ in one value never do, and
// any others only by a chance of one in 2^64.
data Fingerprint { size: Size, sum: u64 }

pub fn SeenLogs.new() -> SeenLogs { SeenLogs { logs: Map() } }

pub fn SeenLogs.last_index(self, range: RangeId) -> Index { @logs.get(range)?.last else 0 }

// Records an entry that no replica had got to before.
pub fn SeenLogs.add(edit self, applied: Applied) {
  edit log = @logs.get_or_insert(applied.descriptor.id(), SeenLog {})
  log.last = applied.index
  log.entries[applied.index] = digest(applied)
}

// Whether the first replica to pass this entry's index did just the same there.
pub fn SeenLogs.agrees_with(self, applied: Applied) -> Bool {
  @logs[applied.descriptor.id()].entries.get(applied.index) is some(first)
    and first == digest(applied)
}

fn digest(applied: Applied) -> Digest {
  // Every field is named, so that a new one can't be left out of the comparison.
  Applied { index: _, command, effect, descriptor, status } = applied
  Digest {
    command: if command is :commit_merge(right) {
      :commit_merge(outline(right))
    } else {
      :other(command)
    },
    effect: match effect {
      :answered(answer) => :answered(answer)
      :split_off(child) => :split_off(Box.of(outline(child)))
      :advanced => :advanced
      :ignored => :ignored
    },
    descriptor,
    status,
  }
}

fn outline(range: Range) -> Outline {
  Outline {
    descriptor: range.descriptor,
    status: range.status,
    rows: fingerprint(range.rows, value => u64.wrap(value)),
    last_writes: fingerprint(range.last_writes, sequence => u64(sequence)),
  }
}

fn fingerprint<V>(map: Map<Size, V>, bits: fn(V) -> u64) -> Fingerprint {
  var sum: u64 = 0
  for key, value in map {
    sum = sum +% splitmix.mix(splitmix.mix(u64(key)) +% bits(value))
  }

  Fingerprint { size: map.size, sum }
}
