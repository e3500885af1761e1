// What the clients ask for. Each round grows the table with rows at random keys, and then deletes
// rows at random. Reads and overwrites of the latest key are mixed in, so that clients collide.
import random { Rng }
import ./descriptor { Key }
import ./range { Operation, Value }

pub data Goal { key_count: Key, peak_rows: Size, kept_rows: Size, rounds: Size }
  where kept_rows <= peak_rows <= key_count, rounds > 0

// How many inserts and deletes there are in all.
pub fn Goal.steps(self) -> Size { @kept_rows + 2 * @rounds * (@peak_rows - @kept_rows) }

pub type Workload {
  goal: Goal,
  pub readonly steps_taken: Size = 0,
  is_growing: Bool = true,
  keys: List<Key> = [],       // The rows that there will be, once all that was asked for is done.
  key_set: Set<Key> = Set(),  // The same keys, to look up.
  latest_key: Key = 0,
  latest_value: Value = 0,
}

pub fn Workload.new(goal: Goal) -> Workload { Workload { goal } }

pub fn Workload.is_finished(self) -> Bool { @steps_taken == @goal.steps() }

// Growth and deletion never overlap, or a slow write could bring back a deleted row. So between
// them this returns none, until no operation is under way.
pub fn Workload.next(edit self, are_all_idle: Bool, edit rng: Rng) -> Operation? {
  if @is_finished() { return none }
  if @keys.size == if @is_growing { @goal.peak_rows } else { @goal.kept_rows } {
    if not are_all_idle { return none }
    @is_growing = not @is_growing
  }

  match rng.below(8) {
    0 => Operation { key: @latest_key, action: :get }
    1 => Operation { key: rng.choice(@keys) else @latest_key, action: :get }
    2 if @is_growing and @key_set.has(@latest_key) => @put_latest()
    _ if @is_growing => @insert(edit rng)
    else => @delete(edit rng)
  }
}

fn Workload.insert(edit self, edit rng: Rng) -> Operation {
  @steps_taken += 1
  @latest_key = rng.below(@goal.key_count)
  while @key_set.has(@latest_key) { @latest_key = rng.below(@goal.key_count) }
  @keys.push(@latest_key)
  @key_set.add(@latest_key)
  @put_latest()
}

// Every write has a value of its own, so that an old one can't pass for a new one.
fn Workload.put_latest(edit self) -> Operation {
  @latest_value += 1
  Operation { key: @latest_key, action: :put(@latest_value) }
}

fn Workload.delete(edit self, edit rng: Rng) -> Operation {
  @steps_taken += 1
  @latest_key = @keys.swap_remove(rng.below(@keys.size))
  _ = @key_set.swap_remove(@latest_key)
  Operation { key: @latest_key, action: :delete }
}
