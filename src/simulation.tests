const stormy = Scenario {
  seed: 1,
  server_count: 3,
  client_count: 6,
  max_rows: 4,
  goal: Goal { key_count: 100, peak_rows: 60, kept_rows: 5, rounds: 3 },
  crashes: 20,
  partitions: 10,
  loss: 10,
}

test "any scenario ends with every rule kept, its rows on every server, and each fault tried" (
  seed: u64,
) {
  set_time_limit(120s)
  var rng = random.new(seed)
  key_count = rng.between(1, 60)
  peak_rows = rng.between(0, key_count)
  scenario = Scenario {
    seed,
    server_count: rng.between(1, 6),
    client_count: rng.between(1, 8),
    max_rows: rng.between(1, 8),
    goal: Goal {
      key_count,
      peak_rows,
      kept_rows: rng.between(0, peak_rows),
      rounds: rng.between(1, 3),
    },
    crashes: rng.below(12),
    partitions: rng.below(6),
    loss: rng.between(0, 50),
  }

  Outcome { cluster, violation, .. } = run(scenario)
  expect violation is none
  for node in cluster.nodes {
    expect node.replicas.map((_, replica) => replica.range.rows.size).sum()
      == scenario.goal.kept_rows
  }

  events = cluster.history.map(((_, event)) => event)
  partitions = if scenario.server_count > 1 { scenario.partitions } else { 0 }
  expect events.count(event => event is :crash(_)) == scenario.crashes
  expect events.count(event => event is :restart(_)) == scenario.crashes
  expect events.count(event => event is :heal) == partitions
  expect partitions
    == events.count(event => event is :partition(cut_off) and cut_off.size < scenario.server_count)

  expect cluster.network.loss == 0
}

test "a stormy run reaches the hard cases" {
  goal = Goal { ..stormy.goal, rounds: 12 }
  Outcome { cluster, violation, .. } = run(Scenario { ..stormy, goal, crashes: 80, partitions: 40 })
  expect violation is none
  expect cluster.history.any(((_, event)) => event is :change(:merged(_, _)))
  expect cluster.history.any(((_, event)) => event is :change(:resumed(_)))
  expect cluster.counts.old_map_refusals > 0 and cluster.counts.frozen_refusals > 0
  expect cluster.counts.snapshots > 0
}

// With this loss only the late copies arrive, and they take longer than an election lasts.
test "a run that can't finish is reported" {
  expect run(Scenario { ..stormy, server_count: 5, loss: 100 }).violation == :stalled
}

test "a run doesn't end until every server has every range" {
  Outcome { cluster, .. } = run(Scenario { ..stormy, seed: each(1, 2, 3) })
  expect cluster.is_up.all(is_up => is_up) and cluster.cut_off.is_empty() and cluster.is_idle()
  for node in cluster.nodes {
    expect node.replicas
        .map((_, replica) => replica.range.descriptor)
        .sorted_by(range => range.start)
      == cluster.audit.owners.map(owner => owner.descriptor)
  }
}

test "each crash and partition lasts 20 to 300 ticks" {
  history = run(stormy).cluster.history
  for at, (start, event) in history {
    end: cluster.Event = match event {
      :crash(server) => :restart(server)
      :partition(_) => :heal
      else => continue
    }

    (tick, _) = history[at..].first_where(((_, later)) => later == end) else panic("it ends")
    expect 20 <= tick - start <= 300
  }
}

test "the cluster and the workload are made as the scenario says" {
  loss = each(0, 10, 50)
  simulation = Simulation(Scenario { ..stormy, loss })
  cluster = simulation.cluster
  settings = Settings { server_count: 3, key_count: 100, max_rows: 4 }
  expect cluster.nodes == List.filled_by(3, id => node.Node(id, settings))
  expect cluster.network.loss == loss and cluster.clients.size == 6
  expect simulation.workload == Workload(stormy.goal)
}

test "a run does all of its rounds" {
  rounds = each(1, 3)
  var simulation = Simulation(Scenario { ..stormy, goal: Goal { ..stormy.goal, rounds } })
  simulation.run()

  // Each round deletes 55 rows, and each but the first puts as many back.
  expect simulation.workload.steps_taken == 60 + 55 * (2 * rounds - 1)
  expect simulation.cluster.counts.operations >= simulation.workload.steps_taken
}

test "a long run isn't taken for a stalled one, while it serves operations or begins faults" {
  set_time_limit(120s)
  (rounds, peak_rows, crashes) = each((6000, 1, 0), (1, 0, 400))
  goal = Goal { key_count: 1, peak_rows, kept_rows: 0, rounds }
  Outcome { cluster, violation, .. } =
    run(Scenario { ..stormy, server_count: 1, client_count: 1, goal, crashes, loss: 0 })

  expect violation is none and cluster.now > 50_000
}
