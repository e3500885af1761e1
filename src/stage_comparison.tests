// Generated scripts, run on a cluster and on the plain model.
import random
import ./node { default_min_log_entries }
import ./report
import ./stage { Setup, Stage, lines_for }
import ./stage_model { Model }

// The model knows nothing of the seed or the loss, so no answer that it gives can depend on them.
test "any script gets the model's answers, and leaves its rows on every server" (seed: u64) {
  set_time_limit(120s)
  var rng = random.new(seed)
  (server_count, key_count) = (rng.between(1, 6), rng.between(1, 12))
  loss = min(rng.below(8) * 10, 50)

  // Short logs make lagging servers catch up by snapshot.
  min_log_entries = if rng.chance(0.5) { 2 } else { default_min_log_entries }
  var stage = Stage(Setup { seed, server_count, key_count, loss, min_log_entries })
  var model = Model(key_count, server_count), committed = Set.of(model.replicas())

  for _ in 0..rng.below(200) {
    line = lines_for(stage, [model.random_line(edit rng)])[0]
    before = stage.cluster.majority()
    stage.play(line)
    if model.answer(line.text) is some(answer) { expect stage.answers.last() == answer }

    // Only the cluster knows which server led.
    if line.step is :leader_fault(fault, _) {
      struck = before.filter(server => {
        if fault is :crash {
          not stage.cluster.is_up[server]
        } else {
          stage.cluster.cut_off.has(server)
        }
      })

      for server in struck { _ = model.answer("{fault.name} {server}") }
    }

    committed.extend(model.replicas())
    for server, node in stage.cluster.nodes {
      shown = report.replica_lines(node, stage.cluster.family)
      if model.is_in_majority(server) { expect shown == model.replicas() }

      // The model has no step between an abort and its end, in which the left range is aborting.
      expect shown.all(replica => committed.has(replica.replace("aborting", "merging")))
    }
  }

  stage.finish()
  model.abort_all()
  for node in stage.cluster.nodes {
    expect report.replica_lines(node, stage.cluster.family) == model.replicas()
  }
}
