// The time and the memory that scripts take. test/outage.sh and slow/memory.sh measure real runs.
import random { Rng }
import sim
import ./range { Range }
import ./stage { Setup, Stage, lines_for, play_all, play_out }
import ./stage_model { Model }

// What a run allocates stands in for its time, and is the same on any machine.
fn Stage.cost_of(edit self, texts: [Str]) -> Int {
  lines = lines_for(self, texts)
  sim.bytes_allocated(() => for line in lines { @play(line) })
}

test "lines cost about the same, whichever minority is missing and however long" (seed: u64) {
  set_time_limit(120s)
  var rng = random.new(seed)
  server_count = rng.between(3, 7)
  var healthy = Stage(Setup { seed, server_count, key_count: 2000, loss: each(0, 20) })
  writes = List.filled_by(rng.below(1000), key => "put {key} 1").join("\n")
  play_all(edit healthy, [writes])

  var faults = List<Text>(), wounded = copy healthy
  for _ in 0..rng.between(1, (server_count - 1) / 2) {
    target: Text = if rng.chance(0.3) { "leader r1" } else { "{rng.below(server_count)}" }
    faults.push("{if rng.chance(0.5) { "crash" } else { "cut" }} {target}")
  }

  read_share = rng.float()
  work = List
    .filled_by(1000, at => {
      if rng.chance(read_share) { "get {at}" } else { "put {1000 + at} 1" }
    })
    .join("\n")

  expect wounded.cost_of([faults.join("\n"), work]) < 2 * healthy.cost_of([work])
  wounded.finish()
}

// How many bytes the run holds. A copy shares each snapshot, so those are copied apart. It leaves
// out spare room, which only slow/memory.sh sees.
fn Stage.memory(self) -> Int {
  var stages = List<Stage>(), snapshots = List<Range>()
  sim.bytes_allocated(() => {
    stages.push(self)
    for node in @cluster.nodes {
      for _, replica in node.replicas { snapshots.push(replica.member.log.snapshot.state.value) }
    }
  })
}

// Gives every key a row.
fn Stage.fill(edit self) {
  play_out(edit self, List.filled_by(@cluster.whole().end, key => "put {key} {key}").join("\n"))
}

test "splitting a table and merging it again, many times over, doesn't double the memory" {
  var stage = Stage(Setup { seed: 1, server_count: 5, key_count: 1000, loss: 0 })
  stage.fill()
  before = stage.memory()
  rounds = List.filled_by(100, at => "split 500\nfreeze r{at + 2}\ncommit r{at + 2}")
  play_out(edit stage, rounds.join("\n"))
  expect stage.memory() < 2 * before
}

// Splits and merges that each move many rows, with writes between them. A server may be missing.
fn reshaping_script(setup: Setup, edit rng: Rng) -> Text {
  var model = Model(setup.key_count, setup.server_count), lines = List<Text>()
  (merge_share, low_share) = (rng.below(3), rng.below(3))  // Out of 2.
  for _ in 0..40 {
    span = copy (model.spans.max_by(span => span.end - span.start) else panic("there's always r1"))
    key = if rng.below(2) < low_share { span.start + 1 } else { span.end - 1 }
    var step: List<Text> = ["split {key}", "put {rng.below(setup.key_count)} 1"]
    if rng.chance(0.1) { step.push(["crash 0", "cut 0", "heal"][rng.below(3)]) }
    answers = step.map(line => model.answer(line))
    if answers[0] is some(name) and name != "no majority" and rng.below(2) < merge_share {
      for verb in ["freeze", "commit"] {
        step.push("{verb} {name}")
        _ = model.answer("{verb} {name}")
      }
    }

    lines.append(step)
  }

  lines.join("\n")
}

fn Stage.growth(edit self, text: Str) -> Int {
  before = @memory()
  play_out(edit self, text)
  @memory() - before
}

test "however rows are split off and merged, each server keeps only a few copies" (seed: u64) {
  set_time_limit(120s)
  var rng = random.new(seed)
  setup = Setup { seed, server_count: rng.between(1, 4), key_count: 1000, loss: rng.below(20) }
  var full = Stage(setup), empty = Stage(setup), copies = List<Range>()
  full.fill()
  one_copy = sim.bytes_allocated(() => {
    copies.push(full.cluster.nodes[0].replicas[full.cluster.whole().id()].range)
  })

  // The empty table shows what the lines and the ranges cost by themselves.
  text = reshaping_script(setup, edit rng)
  expect full.growth(text) - empty.growth(text) < 3 * setup.server_count * one_copy
  full.finish()
}
