// What a script's lines answer and do. The tests in stage_comparison.tests and stage_cost.tests
// share the helpers.
import ./range { Answer }
import ./script { Limits }

const usual = Setup { seed: 1, server_count: 3, key_count: 100, loss: 0 }

pub fn lines_for(stage: Stage, texts: [Str]) -> List<Line> {
  limits = Limits { key_count: stage.cluster.whole().end, server_count: stage.cluster.nodes.size }
  script.parse(texts.join("\n"), limits)
}

pub fn play_all(edit stage: Stage, texts: [Str]) {
  for line in lines_for(stage, texts) { stage.play(line) }
}

// Plays the lines, and waits for their last late packet.
pub fn play_out(edit stage: Stage, text: Str) {
  play_all(edit stage, [text])
  for _ in 0..max_repeat_delay_ticks { stage.tick() }
}

fn run_all(texts: [Str], setup: Setup) -> Outcome { run(lines_for(Stage(setup), texts), setup) }

// Runs lines written as "command: answer", at several seeds and losses, and checks the answers.
fn expect_answers(server_count: Size, expected: [Str]) {
  setup = Setup { ..usual, seed: each(1, 2, 3), server_count, loss: each(0, 50) }
  outcome = run_all(expected.map(text => text.cut(':').0), setup)
  expect outcome.violation is none
  Transcript { lines, answers, .. } = outcome.transcript else panic("a script has a transcript")
  for at, line in lines { expect "{line.text}: {answers[at]}" == expected[at] }
}

test "a frozen range refuses, and its left neighbor serves, until the merge is ended" {
  expect_answers(3, [
    "put 70 1: ok",
    "split 50: r2",
    "freeze r2: ok",
    "put 70 2: frozen",
    "put 10 3: ok",
    "split 20: busy",
    "{each("commit", "abort")} r2: ok",
    "get 70: 1",
    "delete 10: ok",
    "get 10: none",
  ])
}

test "a map of a range that's gone is refused, though a stale server still has the range" {
  expect_answers(3, [
    "split 50: r2",
    "cut 0: ok",
    "freeze r2: ok",
    "commit r2: ok",
    "split 50: r3",
    "put 70 1 via r2 2: refused, now r3 generation 4",
    "put 70 1 via r3 5: no such generation",
    "put 70 1 via r3 99999999999999999999: no such generation",
    "freeze r3: ok",
    "abort r3: ok",
    "get 70 via r3 5: none",
    "crash leader r2: no such range",
  ])
}

test "with no majority, that's the answer before any other" {
  expect_answers(2, [
    "{each("crash", "cut")} 1: ok",
    "put 1 1: no majority",
    "get 1 via r9 1: no majority",
    "get 1 at 0: no majority",
    "get 1 at 1 via r9 1: no majority",
    "split 0: no majority",
    "freeze r9: no majority",
    "commit r9: no majority",
    "abort r9: no majority",
    "cut leader r9: no majority",
    "heal 1: ok",
    "get 1: none",
  ])
}

test "a server that's cut off never gives an old row, or serves a range that's gone" {
  expect_answers(3, [
    "put 70 1: ok",
    "split 50: r2",
    "cut 2: ok",
    "get 70 at 2: unavailable",
    "freeze r2: ok",
    "get 70 at 2: unavailable",
    "commit r2: ok",
    "put 70 2: ok",
    "get 70 at 2: unavailable",
    "get 70 at 2 via r2 2: unavailable",
    "get 70 at 2 via r9 1: unavailable",
    "heal 2: ok",
    "get 70 at 2: 2",
    "get 70 at 2 via r2 2: refused, now r1 generation 3",
  ])
}

test "when the side that's cut off is the majority, only its servers answer a read" {
  expect_answers(3, [
    "put 1 1: ok",
    "cut 0: ok",
    "put 1 2: ok",
    "cut 1: ok",
    "get 1 at 0: 2",
    "get 1 at 1: 2",
    "get 1 at 2: unavailable",
  ])
}

test "a server outside the majority doesn't answer a read, though it has missed nothing" {
  expect_answers(3, [
    "put 70 1: ok",
    "cut 2: ok",
    "get 70 at 2: unavailable",
    "get 70 at 2 via r1 1: unavailable",
    "get 70 at 1: 1",
    "cut 1: ok",
    "get 70 at 2: 1",
    "get 70 at 0: unavailable",
    "heal: ok",
    "get 70 at 0: 1",
  ])
}

test "a server that's healed outside a majority shows its disk, unless it never stopped" {
  expect_answers(3, [
    "put 1 1: ok",
    "crash 0: ok",
    "crash 1: ok",
    "cut 1: ok",
    "show 1: down",
    "heal 2: ok",
    "show 2: up\n    r1 [0, 100) generation 1 active \{1=1}",
    "crash 2: ok",
    "heal 2: ok",
    "show 2: up\n    r1 [0, 100) generation 1 active \{}",
  ])
}

test "a leader's fault strikes the server that leads that range" {
  var stage = Stage(Setup { ..usual, seed: u64(each(1..10)), server_count: 5 })
  fault = each("crash", "cut")
  play_all(edit stage, ["split 50", "crash leader r1", "heal", "get 70"])
  r2 = RangeId { start: 50, born: 2 }
  leader = stage.cluster.nodes.find_where(node => node.replicas[r2].member.is_leader())
  play_all(edit stage, ["{fault} leader r2"])
  expect stage.cluster.majority().size == 4
  expect leader is some(server) and not stage.cluster.majority().has(server)
  expect stage.cluster.cut_off.is_empty() == (fault == "crash")
}

test "at the end, faults heal and open merges abort" {
  Outcome { cluster, violation, .. } =
    run_all(["split 50", "freeze r2", "crash 0", "cut 1"], Setup { ..usual, loss: 50 })
  expect violation is none and cluster.majority() == [0, 1, 2]
  expect cluster.audit.owners.map(owner => owner.descriptor.generation) == [3, 3]
}

// With this loss only the late copies arrive, and too few of them in time to elect one of so many.
test "a line that can't finish ends the run, with the answers so far" {
  outcome = run_all(["split 0", "put 1 1", "heal"], Setup { ..usual, server_count: 15, loss: 100 })
  expect outcome.violation == :stalled and outcome.transcript?.answers == ["already split"]
}

test "reads at every server, after every line, leave the run as it would have been" {
  setup = Setup { ..usual, seed: each(1, 2, 3), loss: each(0, 50) }
  plain = ["put 70 1", "split 50", "cut 0", "freeze r2", "commit r2", "crash 1", "heal", "get 70"]
  reads = "get 70 at 0\nget 70 at 1\nget 70 at 2\nget 70 at 2 via r2 2"
  mixed = plain.map(line => "{line}\n{reads}")
  actual = run_all(mixed, setup).cluster
  expected = run_all(plain, setup).cluster
  expect actual.nodes == expected.nodes and actual.history == expected.history
  expect actual.now == expected.now and actual.network.sent == expected.network.sent
}

test "a refused write has no effect, whenever a copy of it arrives" {
  (range, generation) = each(
    (RangeId { start: 50, born: 2 }, 2),
    (RangeId { start: 0, born: 1 }, 1),
    (RangeId { start: 0, born: 1 }, 2),
  )
  var stage = Stage(usual)
  play_all(edit stage, ["split 50", "freeze r2"])
  write = "put 70 1 via {stage.cluster.family.name(range)} {generation}"
  later = [
    write,
    each("commit r2", "abort r2"),
    "split 60",
    "split 50",
    "crash leader r1",
    "get 70",
  ]
  operation = Operation { key: 70, action: :put(1) }
  request = Request { client: 0, sequence: 1, range, generation, operation }
  var rng = random.new(1)
  for line in lines_for(stage, later) {
    stage.play(line)
    for server in 0..3 {
      stage.cluster.network.send(:to_server(server, :request(request)), edit rng)
    }

    for _ in 0..100 { stage.tick() }
  }

  stage.finish()
  expect stage.answers[2] != "ok" and stage.answers.last() == "none"
}

test "a false reply to a line ends the run, whether it serves the line or refuses it" {
  (text, answer, violation) =
    each(("get 1", Answer.found(8), Violation.false_reply), ("put 1 1", :frozen, :refused_write))
  var stage = Stage(usual), rng = random.new(1)
  play_all(edit stage, ["put 1 7"])

  // It's sent first, so it comes before the true reply.
  forged = Reply { client: 0, sequence: 2, answer, owner: stage.cluster.whole(), leader: none }
  stage.cluster.network.send(:to_client(forged), edit rng)
  expect stage.run(lines_for(stage, [text])) fails violation
}

test "a write with no majority, or from a generation to come, sends nothing" {
  var stage = Stage(Setup { ..usual, server_count: 2 })
  play_all(edit stage, ["put 1 1 via r1 2", "cut 0", "put 1 1"])
  expect stage.answers == ["no such generation", "ok", "no majority"]
  expect stage.cluster.network.sent == 0
}

test "healing every server is one event for the network, be it by a line or at the end" {
  outcome = run_all(["cut 0", "cut 2", each("heal", "show 0")], usual)
  expect outcome.cluster.history.map(((_, event)) => event)
    == [:partition([0]), :partition([0, 2]), :heal]
}
