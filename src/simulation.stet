// One whole run: the workload with faults spread through it, and then quiet until the table
// settles. The seed decides everything, so a run can be repeated.
import random { Rng }
import ./audit { Violation }
import ./cluster { Cluster, Tick, stall_ticks }
import ./network { Percent }
import ./node { Settings }
import ./outcome { Outcome }
import ./planner { MaxRows }
import ./raft { ServerId }
import ./workload { Goal, Workload }

const min_fault_ticks = 20
const max_fault_ticks = 300

pub data Scenario {
  seed: u64,
  server_count: Size,
  client_count: Size,
  max_rows: MaxRows,
  goal: Goal,
  crashes: Size,
  partitions: Size,
  loss: Percent,
} where server_count > 0, client_count > 0

type Simulation {
  cluster: Cluster,
  workload: Workload,
  rng: Rng,
  // The workload's steps at which the faults still to come are due, with the next one last.
  crash_steps: List<Size>,
  partition_steps: List<Size>,
  restarts: Map<ServerId, Tick> = Map(),
  heals_at: Tick? = none,
  last_progress: Tick = 0,
}

pub fn run(scenario: Scenario) -> Outcome {
  var simulation = Simulation(scenario), violation: Violation? = none
  simulation.run() catch broken { violation = broken }
  Outcome { cluster: take simulation.cluster, transcript: none, violation }
}

fn Simulation.new(scenario: Scenario) -> Simulation {
  Scenario { seed, server_count, max_rows, goal, .. } = scenario
  settings = Settings { server_count, key_count: goal.key_count, max_rows }
  var rng = random.stream(seed, 0)
  Simulation {
    cluster: Cluster(
      settings,
      :clients(scenario.client_count),
      scenario.loss,
      random.stream(seed, 1),
    ),
    workload: Workload(goal),
    crash_steps: fault_steps(scenario.crashes, goal, edit rng),
    // One server can't be cut off from the others.
    partition_steps: fault_steps(
      if server_count > 1 { scenario.partitions } else { 0 },
      goal,
      edit rng,
    ),
    rng,
  }
}

fn fault_steps(count: Size, goal: Goal, edit rng: Rng) -> List<Size> {
  List.filled_by(count, _ => Size(rng.between(0, goal.steps()))).sorted().reversed()
}

fn Simulation.run(edit self) {
  // The command says that every server has the same rows, and this is the call that checks it.
  claim if succeeds { last Cluster.has_settled returned true }

  while not (@workload.is_finished() and @cluster.is_idle()) or @has_faults_left() {
    @start_operations()
    @end_faults()
    @start_faults()
    @tick()
  }

  @cluster.network.loss = 0
  while not @cluster.has_settled() { @tick() }
}

fn Simulation.has_faults_left(self) -> Bool {
  @crash_steps.size + @partition_steps.size + @restarts.size > 0 or @heals_at is not none
}

// A merge that aborts isn't progress, since that could go on for ever.
fn Simulation.tick(edit self) {
  before = (@cluster.counts.operations, @cluster.audit.owners.size)
  @cluster.tick()
  if (@cluster.counts.operations, @cluster.audit.owners.size) != before {
    @last_progress = @cluster.now
  }

  if @cluster.now - @last_progress > stall_ticks { fail Violation.stalled }
}

fn Simulation.start_operations(edit self) {
  var are_all_idle = @cluster.is_idle()
  for client in 0..@cluster.clients.size {
    if not @cluster.clients[client].is_idle() { continue }
    operation = @workload.next(are_all_idle, edit @rng) else return
    @cluster.start(client, operation)
    are_all_idle = false
  }
}

// Faults may overlap, and take out a majority or every server for a while.
fn Simulation.start_faults(edit self) {
  if @is_due(@crash_steps)
      and @rng.choice(@servers().filter(server => @cluster.is_up[server])) is some(server) {
    _ = @crash_steps.pop()
    @cluster.crash(server)
    @restarts[server] = @begin_outage()
  }

  if @is_due(@partition_steps) and @heals_at is none {
    _ = @partition_steps.pop()
    servers = @servers()
    count = @rng.between(1, servers.size / 2)
    @cluster.partition(@rng.sample(servers, count).sorted())
    @heals_at = @begin_outage()
  }
}

fn Simulation.end_faults(edit self) {
  for server in 0..@cluster.nodes.size {
    if @restarts.get(server) == @cluster.now {
      _ = @restarts.swap_remove(server)
      @cluster.restart(server)
    }
  }

  if @heals_at == @cluster.now {
    @heals_at = none
    @cluster.partition([])
  }
}

// Returns when a fault that starts now will end. The cluster isn't blamed for stalling before it.
fn Simulation.begin_outage(edit self) -> Tick {
  @last_progress = @cluster.now
  @cluster.now + @rng.between(min_fault_ticks, max_fault_ticks)
}

fn Simulation.is_due(self, steps: [Size]) -> Bool {
  steps.last() is some(step) and step <= @workload.steps_taken
}

fn Simulation.servers(self) -> List<ServerId> {
  List.filled_by(@cluster.nodes.size, server => server)
}
