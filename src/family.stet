// The name and the ancestry of every range that there has been. A script looks ranges up here by
// name, and the report tells their story from it.
import ./audit { Change }
import ./cluster { Tick }
import ./descriptor { Descriptor, RangeId }

// All that happened to one range. Its name is its place in the order of births.
pub data Life {
  name: Text,
  first: Descriptor,
  born_at: Tick,
  children: List<RangeId> = [],
  absorbed: List<RangeId> = [],
  parent: RangeId? = none,
  end: (Tick, RangeId)? = none,  // When it was merged away, and into which range.
}

pub type Family {
  pub readonly root: RangeId,
  pub readonly lives: Map<RangeId, Life> = Map(),
  by_name: Map<Text, RangeId> = Map(),
}

pub fn Family.new(whole: Descriptor) -> Family {
  var family = Family { root: whole.id() }
  family.add(whole, 0, none)
  family
}

pub fn Family.record(edit self, tick: Tick, change: Change) {
  match change {
    :split(left, right) => {
      @lives[left.id()].children.push(right.id())
      @add(right, tick, left.id())
    }
    :merged(merge, _) => {
      @lives[merge.left.id()].absorbed.push(merge.right.id())
      @lives[merge.right.id()].end = (tick, merge.left.id())
    }
    :froze(_) | :aborted(_) | :resumed(_) => {}
  }
}

fn Family.add(edit self, first: Descriptor, born_at: Tick, parent: RangeId?) {
  name = "r{@lives.size + 1}"
  @by_name[name] = first.id()
  @lives[first.id()] = Life { name, first, born_at, parent }
}

// The range that was given this name, though it may since have been merged away.
pub fn Family.find(self, name: Str) -> RangeId? { @by_name.get(name) }

pub fn Family.name(self, range: RangeId) -> Str { @lives[range].name }
