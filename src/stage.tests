import random { Rng }
import sim
import ./range { Answer, Range }
import ./script { Limits }
import ./stage_model { Model }

fn lines_of(texts: [Str], setup: Setup) -> List<Line> {
  script.parse(texts.join("\n"), Limits {
    key_count: setup.key_count,
    server_count: setup.server_count,
  })
}

// Runs lines written as "command: answer", at several seeds and losses, and checks the answers.
fn expect_answers(server_count: Size, expected: [Str]) {
  setup = Setup { seed: each(1, 2, 3), server_count, key_count: 100, loss: each(0, 50) }
  lines = lines_of(expected.map(text => text.cut(':').0), setup)
  outcome = run(lines, setup)
  expect outcome.violation is none
  answers = outcome.transcript?.answers else panic("a script has a transcript")
  for at, line in lines { expect "{line.text}: {answers[at]}" == expected[at] }
}

test "a frozen range refuses, and its left neighbor serves, until the merge is ended" {
  expect_answers(3, [
    "put 70 1: ok",
    "split 50: r2",
    "freeze r2: ok",
    "put 70 2: frozen",
    "put 10 3: ok",
    "split 20: busy",
    "{each("commit", "abort")} r2: ok",
    "get 70: 1",
    "delete 10: ok",
    "get 10: none",
  ])
}

test "a map of a range that's gone is refused, though a stale server still has the range" {
  expect_answers(3, [
    "split 50: r2",
    "cut 0: ok",
    "freeze r2: ok",
    "commit r2: ok",
    "split 50: r3",
    "put 70 1 via r2 2: refused, now r3 generation 4",
    "put 70 1 via r3 5: no such generation",
    "put 70 1 via r3 99999999999999999999: no such generation",
    "freeze r3: ok",
    "abort r3: ok",
    "get 70 via r3 5: none",
    "crash leader r2: no such range",
  ])
}

test "with no majority, that's the answer before any other" {
  expect_answers(2, [
    "{each("crash", "cut")} 1: ok",
    "put 1 1: no majority",
    "get 1 via r9 1: no majority",
    "get 1 at 0: no majority",
    "get 1 at 1 via r9 1: no majority",
    "split 0: no majority",
    "freeze r9: no majority",
    "commit r9: no majority",
    "abort r9: no majority",
    "cut leader r9: no majority",
    "heal 1: ok",
    "get 1: none",
  ])
}

test "a server that's cut off never gives an old row, or serves a range that's gone" {
  expect_answers(3, [
    "put 70 1: ok",
    "split 50: r2",
    "cut 2: ok",
    "get 70 at 2: unavailable",
    "freeze r2: ok",
    "get 70 at 2: unavailable",
    "commit r2: ok",
    "put 70 2: ok",
    "get 70 at 2: unavailable",
    "get 70 at 2 via r2 2: unavailable",
    "get 70 at 2 via r9 1: unavailable",
    "heal 2: ok",
    "get 70 at 2: 2",
    "get 70 at 2 via r2 2: refused, now r1 generation 3",
  ])
}

test "when the side that's cut off is the majority, only its servers answer a read" {
  expect_answers(3, [
    "put 1 1: ok",
    "cut 0: ok",
    "put 1 2: ok",
    "cut 1: ok",
    "get 1 at 0: 2",
    "get 1 at 1: 2",
    "get 1 at 2: unavailable",
  ])
}

test "a server outside the majority doesn't answer a read, though it has missed nothing" {
  expect_answers(3, [
    "put 70 1: ok",
    "cut 2: ok",
    "get 70 at 2: unavailable",
    "get 70 at 2 via r1 1: unavailable",
    "get 70 at 1: 1",
    "cut 1: ok",
    "get 70 at 2: 1",
    "get 70 at 0: unavailable",
    "heal: ok",
    "get 70 at 0: 1",
  ])
}

test "a server that's healed outside a majority shows its disk, unless it never stopped" {
  expect_answers(3, [
    "put 1 1: ok",
    "crash 0: ok",
    "crash 1: ok",
    "cut 1: ok",
    "show 1: down",
    "heal 2: ok",
    "show 2: up\n    r1 [0, 100) generation 1 active \{1=1}",
    "crash 2: ok",
    "heal 2: ok",
    "show 2: up\n    r1 [0, 100) generation 1 active \{}",
  ])
}

test "a leader's fault strikes the server that leads that range" {
  setup = Setup { seed: u64(each(1..10)), server_count: 5, key_count: 100, loss: 0 }
  fault = each("crash", "cut")
  lines = lines_of(["split 50", "crash leader r1", "heal", "get 70", "{fault} leader r2"], setup)
  var stage = Stage(setup)
  for line in lines[..4] { stage.play(line) }
  r2 = RangeId { start: 50, born: 2 }
  leader = stage.cluster.nodes.find_where(node => node.replicas[r2].member.is_leader())
  stage.play(lines[4])
  expect stage.cluster.majority().size == 4
  expect leader is some(server) and not stage.cluster.majority().has(server)
  expect stage.cluster.cut_off.is_empty() == (fault == "crash")
}

test "at the end, faults heal and open merges abort" {
  setup = Setup { seed: 1, server_count: 3, key_count: 100, loss: 50 }
  lines = lines_of(["split 50", "freeze r2", "crash 0", "cut 1"], setup)
  Outcome { cluster, violation, .. } = run(lines, setup)
  expect violation is none and cluster.majority() == [0, 1, 2]
  expect cluster.audit.owners.map(owner => owner.descriptor.generation) == [3, 3]
}

// With this loss only the late copies arrive, and too few of them in time to elect one of so many.
test "a line that can't finish ends the run, with the answers so far" {
  setup = Setup { seed: 1, server_count: 15, key_count: 100, loss: 100 }
  outcome = run(lines_of(["split 0", "put 1 1", "heal"], setup), setup)
  expect outcome.violation == :stalled and outcome.transcript?.answers == ["already split"]
}

// The model knows nothing of the seed or the loss, so no answer that it gives can depend on them.
test "any script gets the model's answers, and leaves its rows on every server" (seed: u64) {
  set_time_limit(120s)
  var rng = random.new(seed)
  (server_count, key_count) = (rng.between(1, 6), rng.between(1, 12))
  setup = Setup { seed, server_count, key_count, loss: min(rng.below(8) * 10, 50) }
  var stage = Stage(setup), model = Model(key_count, server_count)
  var committed = Set.of(model.replicas())

  // Short logs make lagging servers catch up by snapshot.
  if rng.chance(0.5) {
    settings = Settings { server_count, key_count, max_rows: none, min_log_entries: 2 }
    stage.cluster = Cluster(settings, :script, setup.loss, random.stream(seed, 1))
  }

  for _ in 0..rng.below(200) {
    line = lines_of([model.random_line(edit rng)], setup)[0]
    before = stage.cluster.majority()
    stage.play(line)
    if model.answer(line.text) is some(answer) { expect stage.answers.last() == answer }

    // Only the cluster knows which server led.
    if line.step is :leader_fault(fault, _) {
      struck = before.filter(server => {
        if fault is :crash {
          not stage.cluster.is_up[server]
        } else {
          stage.cluster.cut_off.has(server)
        }
      })

      for server in struck { _ = model.answer("{fault.name} {server}") }
    }

    committed.extend(model.replicas())
    for server, node in stage.cluster.nodes {
      shown = report.replica_lines(node, stage.cluster.family)
      if model.is_in_majority(server) { expect shown == model.replicas() }

      // The model has no step between an abort and its end, in which the left range is aborting.
      expect shown.all(replica => committed.has(replica.replace("aborting", "merging")))
    }
  }

  stage.finish()
  model.abort_all()
  for node in stage.cluster.nodes {
    expect report.replica_lines(node, stage.cluster.family) == model.replicas()
  }
}

test "reads at every server, after every line, leave the run as it would have been" {
  setup = Setup { seed: each(1, 2, 3), server_count: 3, key_count: 100, loss: each(0, 50) }
  plain = ["put 70 1", "split 50", "cut 0", "freeze r2", "commit r2", "crash 1", "heal", "get 70"]
  reads = "get 70 at 0\nget 70 at 1\nget 70 at 2\nget 70 at 2 via r2 2"
  mixed = plain.map(line => "{line}\n{reads}")
  actual = run(lines_of(mixed, setup), setup).cluster
  expected = run(lines_of(plain, setup), setup).cluster
  expect actual.nodes == expected.nodes and actual.history == expected.history
  expect actual.now == expected.now and actual.network.sent == expected.network.sent
}

test "a refused write has no effect, whenever a copy of it arrives" {
  setup = Setup { seed: 1, server_count: 3, key_count: 100, loss: 0 }
  (range, generation) = each(
    (RangeId { start: 50, born: 2 }, 2),
    (RangeId { start: 0, born: 1 }, 1),
    (RangeId { start: 0, born: 1 }, 2),
  )
  var stage = Stage(setup)
  for line in lines_of(["split 50", "freeze r2"], setup) { stage.play(line) }
  write = "put 70 1 via {stage.cluster.family.name(range)} {generation}"
  later = [
    write,
    each("commit r2", "abort r2"),
    "split 60",
    "split 50",
    "crash leader r1",
    "get 70",
  ]
  operation = Operation { key: 70, action: :put(1) }
  request = Request { client: 0, sequence: 1, range, generation, operation }
  var rng = random.new(1)
  for line in lines_of(later, setup) {
    stage.play(line)
    for server in 0..3 {
      stage.cluster.network.send(:to_server(server, :request(request)), edit rng)
    }

    for _ in 0..100 { stage.tick() }
  }

  stage.finish()
  expect stage.answers[2] != "ok" and stage.answers.last() == "none"
}

test "a false reply to a line ends the run, whether it serves the line or refuses it" {
  setup = Setup { seed: 1, server_count: 3, key_count: 100, loss: 0 }
  (text, answer, violation) =
    each(("get 1", Answer.found(8), Violation.false_reply), ("put 1 1", :frozen, :refused_write))
  var stage = Stage(setup), rng = random.new(1)
  stage.play(lines_of(["put 1 7"], setup)[0])

  // It's sent first, so it comes before the true reply.
  forged = Reply { client: 0, sequence: 2, answer, owner: stage.cluster.whole(), leader: none }
  stage.cluster.network.send(:to_client(forged), edit rng)
  expect stage.run(lines_of([text], setup)) fails violation
}

test "a write with no majority, or from a generation to come, sends nothing" {
  setup = Setup { seed: 1, server_count: 2, key_count: 100, loss: 0 }
  lines = lines_of(["put 1 1 via r1 2", "cut 0", "put 1 1"], setup)
  var stage = Stage(setup)
  for line in lines { stage.play(line) }
  expect stage.answers == ["no such generation", "ok", "no majority"]
  expect stage.cluster.network.sent == 0
}

test "healing every server is one event for the network, be it by a line or at the end" {
  setup = Setup { seed: 1, server_count: 3, key_count: 100, loss: 0 }
  lines = lines_of(["cut 0", "cut 2", each("heal", "show 0")], setup)
  expect run(lines, setup).cluster.history.map(((_, event)) => event)
    == [:partition([0]), :partition([0, 2]), :heal]
}

// What a run allocates stands in for its time, and is the same on any machine.
fn Stage.cost_of(edit self, lines: [Line]) -> Int {
  sim.bytes_allocated(() => for line in lines { @play(line) })
}

test "lines cost about the same, whichever minority is missing and however long" (seed: u64) {
  set_time_limit(120s)
  var rng = random.new(seed)
  server_count = rng.between(3, 7)
  setup = Setup { seed, server_count, key_count: 2000, loss: each(0, 20) }
  var healthy = Stage(setup)
  writes = List.filled_by(rng.below(1000), key => "put {key} 1").join("\n")
  for line in lines_of([writes], setup) { healthy.play(line) }

  var faults = List<Text>(), wounded = copy healthy
  for _ in 0..rng.between(1, (server_count - 1) / 2) {
    target: Text = if rng.chance(0.3) { "leader r1" } else { "{rng.below(server_count)}" }
    faults.push("{if rng.chance(0.5) { "crash" } else { "cut" }} {target}")
  }

  read_share = rng.float()
  work = List
    .filled_by(1000, at => {
      if rng.chance(read_share) { "get {at}" } else { "put {1000 + at} 1" }
    })
    .join("\n")

  expect wounded.cost_of(lines_of([faults.join("\n"), work], setup))
    < 2 * healthy.cost_of(lines_of([work], setup))
  wounded.finish()
}

// How many bytes the run holds. A copy shares each snapshot, so those are copied apart. It leaves
// out spare room, which only slow/memory.sh sees.
fn Stage.memory(self) -> Int {
  var stages = List<Stage>(), snapshots = List<Range>()
  sim.bytes_allocated(() => {
    stages.push(self)
    for node in @cluster.nodes {
      for _, replica in node.replicas { snapshots.push(replica.member.log.snapshot.state.value) }
    }
  })
}

// Plays the lines, and waits for their last late packet.
fn Stage.play_out(edit self, text: Str, setup: Setup) {
  for line in lines_of([text], setup) { @play(line) }
  for _ in 0..max_repeat_delay_ticks { @tick() }
}

// Gives every key a row.
fn Stage.fill(edit self, setup: Setup) {
  @play_out(List.filled_by(setup.key_count, key => "put {key} {key}").join("\n"), setup)
}

test "splitting a table and merging it again, many times over, doesn't double the memory" {
  setup = Setup { seed: 1, server_count: 5, key_count: 1000, loss: 0 }
  var stage = Stage(setup)
  stage.fill(setup)
  before = stage.memory()
  rounds = List.filled_by(100, at => "split 500\nfreeze r{at + 2}\ncommit r{at + 2}")
  stage.play_out(rounds.join("\n"), setup)
  expect stage.memory() < 2 * before
}

// Splits and merges that each move many rows, with writes between them. A server may be missing.
fn reshaping_script(setup: Setup, edit rng: Rng) -> Text {
  var model = Model(setup.key_count, setup.server_count), lines = List<Text>()
  (merge_share, low_share) = (rng.below(3), rng.below(3))  // Out of 2.
  for _ in 0..40 {
    span = copy (model.spans.max_by(span => span.end - span.start) else panic("there's always r1"))
    key = if rng.below(2) < low_share { span.start + 1 } else { span.end - 1 }
    var step: List<Text> = ["split {key}", "put {rng.below(setup.key_count)} 1"]
    if rng.chance(0.1) { step.push(["crash 0", "cut 0", "heal"][rng.below(3)]) }
    answers = step.map(line => model.answer(line))
    if answers[0] is some(name) and name != "no majority" and rng.below(2) < merge_share {
      for verb in ["freeze", "commit"] {
        step.push("{verb} {name}")
        _ = model.answer("{verb} {name}")
      }
    }

    lines.append(step)
  }

  lines.join("\n")
}

fn Stage.growth(edit self, text: Str, setup: Setup) -> Int {
  before = @memory()
  @play_out(text, setup)
  @memory() - before
}

test "however rows are split off and merged, each server keeps only a few copies" (seed: u64) {
  set_time_limit(120s)
  var rng = random.new(seed)
  setup = Setup { seed, server_count: rng.between(1, 4), key_count: 1000, loss: rng.below(20) }
  var full = Stage(setup), empty = Stage(setup), copies = List<Range>()
  full.fill(setup)
  one_copy = sim.bytes_allocated(() => {
    copies.push(full.cluster.nodes[0].replicas[full.cluster.whole().id()].range)
  })

  // The empty table shows what the lines and the ranges cost by themselves.
  text = reshaping_script(setup, edit rng)
  expect full.growth(text, setup) - empty.growth(text, setup) < 3 * setup.server_count * one_copy
  full.finish()
}
