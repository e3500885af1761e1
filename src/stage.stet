// Runs a script on a cluster, a line at a time. Each line begins with the majority caught up and
// nothing under way, which is why the seed and the loss can't change its answer.
import random
import ./audit { Owner, Violation }
import ./cluster { Cluster, Tick, stall_ticks }
import ./descriptor { Descriptor, Generation, Key, RangeId }
import ./network { Percent, max_repeat_delay_ticks }
import ./node { Reply, Settings, default_min_log_entries }
import ./outcome { Outcome, Transcript }
import ./planner { Order }
import ./raft { ServerId }
import ./range { Operation, Request, Sequence }
import ./report
import ./script { Fault, Line, Name, Step, Via }

pub data Setup {
  seed: u64,
  server_count: Size,
  key_count: Key,
  loss: Percent,
  min_log_entries: Size = default_min_log_entries,
}

pub type Stage {
  pub readonly cluster: Cluster,
  pub readonly answers: List<Text> = [],
  line_numbers: Map<Tick, Size> = Map.of_pairs([(0, 0)]),  // The table begins at line 0.
  generations: Set<(RangeId, Generation)> = Set(),         // All that each range has had.
  sequence: Sequence = 0,
  deadline: Tick = 0,
}

pub fn run(take lines: List<Line>, setup: Setup) -> Outcome {
  var stage = Stage(setup), violation: Violation? = none
  stage.run(lines) catch broken { violation = broken }
  Stage { answers, line_numbers, cluster, .. } = take stage
  Outcome { cluster, transcript: Transcript { lines, answers, line_numbers }, violation }
}

pub fn Stage.new(setup: Setup) -> Stage {
  Setup { seed, server_count, key_count, loss, min_log_entries } = setup
  settings = Settings { server_count, key_count, max_rows: none, min_log_entries }
  Stage { cluster: Cluster(settings, :script, loss, random.stream(seed, 1)) }
}

fn Stage.run(edit self, lines: [Line]) {
  // The command says that every server has the same rows, and this is the call that checks it.
  claim if succeeds { last Cluster.has_settled returned true }

  for line in lines { @play(line) }
  @finish()
}

pub fn Stage.play(edit self, line: Line) {
  earlier_events = @cluster.history.size
  @deadline = @cluster.now + stall_ticks

  // A line takes a range through one new generation at most, so none is missed.
  for owner in @cluster.audit.owners {
    @generations.add((owner.descriptor.id(), owner.descriptor.generation))
  }

  answer = @answer(line.step)
  @answers.push(answer)
  @await_laggards()

  for (tick, event) in @cluster.history[earlier_events..] {
    if event is :change(_) { @line_numbers[tick] = line.number }
  }
}

pub fn Stage.finish(edit self) {
  @cluster.network.loss = 0
  @heal_all()
  for owner in copy @cluster.audit.owners {
    if owner.status is :merging(_) {
      @deadline = @cluster.now + stall_ticks
      @carry_out(:abort_merge, owner)
    }
  }

  // The last of the late packets get to arrive, so that the audit sees what they do.
  @deadline = @cluster.now + stall_ticks
  for _ in 0..max_repeat_delay_ticks { @tick() }
  while not @cluster.has_settled() { @tick() }
}

fn Stage.answer(edit self, step: Step) -> Text {
  match step {
    :show(server) => return @show(server)
    :heal(server) => @heal(server)
    :heal_all => @heal_all()
    :fault(fault, server) => @cause(fault, server)
    _ if @cluster.majority().is_empty() => return "no majority"
    :request(operation, via) => return @request(operation, via)
    :read_at(key, server, via) => return @read_at(key, server, via)
    :split(key) => return @split(key)
    :freeze(name) => return @freeze(name)
    :commit(name) => return @end_merge(name, :commit_merge)
    :abort(name) => return @end_merge(name, :abort_merge)
    :leader_fault(fault, name) => {
      range = @live_range(name) else return "no such range"
      leader = @cluster.await_leader(range.descriptor.id(), @deadline)
      @cause(fault, leader)
    }
  }

  "ok"
}

fn Stage.show(self, server: ServerId) -> Text {
  if not @cluster.is_up[server] { return "down" }
  replicas = report.replica_lines(@cluster.nodes[server], @cluster.family)
  "up" + replicas.map(line => "\n    {line}").join("")
}

fn Stage.cause(edit self, fault: Fault, server: ServerId) {
  match fault {
    :crash => if @cluster.is_up[server] { @cluster.crash(server) }
    :cut => if not @cluster.cut_off.has(server) {
      @cluster.partition((@cluster.cut_off + [server]).sorted())
    }
  }
}

fn Stage.heal(edit self, server: ServerId) {
  if not @cluster.is_up[server] { @cluster.restart(server) }
  if @cluster.cut_off.has(server) {
    @cluster.partition(@cluster.cut_off.filter(other => other != server))
  }
}

// The network heals first, so that the history has one event for it and not one for each server.
fn Stage.heal_all(edit self) {
  if not @cluster.cut_off.is_empty() { @cluster.partition([]) }
  for server in 0..@cluster.nodes.size { @heal(server) }
}

fn Stage.request(edit self, operation: Operation, via: Via?) -> Text {
  request = @next_request(operation, via) else return "no such generation"
  @sequence = request.sequence
  reply = @cluster.ask(request, @deadline)
  @describe(reply)
}

fn Stage.read_at(self, key: Key, server: ServerId, via: Via?) -> Text {
  // A server that's cut off can't tell whether its replica is old, so it's as if it were down.
  if not @cluster.majority().has(server) { return "unavailable" }
  request = @next_request(Operation { key, action: :get }, via) else return "no such generation"
  @describe(@cluster.read_at(server, request))
}

// This is none if the map names a generation that its range never had.
fn Stage.next_request(self, operation: Operation, via: Via?) -> Request? {
  owner = @cluster.audit.owner(operation.key).descriptor
  var range = owner.id(), generation = owner.generation

  // A generation that has yet to come must never be sent, since a late copy could be served in it.
  if via is some(map) { (range, generation) = try @known_generation(map) }
  Request { client: 0, sequence: @sequence + 1, range, generation, operation }
}

fn Stage.describe(self, reply: Reply) -> Text {
  match reply.answer {
    some(:found(some(value))) => "{value}"
    some(:found(none)) => "none"
    some(:written | :already_written) => "ok"
    some(:frozen) => "frozen"
    some(:stale_map) | none =>
      "refused, now {@cluster.family.name(reply.owner.id())} generation {reply.owner.generation}"
  }
}

fn Stage.known_generation(self, via: Via) -> (RangeId, Generation)? {
  map = (try @cluster.family.find(via.range), try via.generation)
  if @generations.has(map) { map } else { none }
}

fn Stage.split(edit self, key: Key) -> Text {
  range = @cluster.audit.owner(key)
  if range.descriptor.start == key { return "already split" }
  if range.status is not :active { return "busy" }
  @carry_out(:split(key), range)
  @cluster.family.name(@cluster.audit.owner(key).descriptor.id())
}

fn Stage.freeze(edit self, name: Name) -> Text {
  right = @live_range(name) else return "no such range"
  if right.descriptor.start == 0 { return "no left neighbor" }
  left = @left_of(right)
  if left.status is not :active or right.status is not :active { return "busy" }
  @carry_out(:begin_merge, left)
  "ok"
}

fn Stage.end_merge(edit self, name: Name, order: Order) -> Text {
  right = @live_range(name) else return "no such range"
  if right.status is not :frozen(_) { return "not frozen" }
  @carry_out(order, @left_of(right))
  "ok"
}

fn Stage.live_range(self, name: Str) -> Owner? {
  @cluster.audit.live_range(try @cluster.family.find(name))
}

fn Stage.left_of(self, right: Owner) -> Owner { @cluster.audit.owner(right.descriptor.start - 1) }

// Gives the order until the range's log has committed it, and waits for the steps that follow.
fn Stage.carry_out(edit self, order: Order, range: Owner) {
  while @cluster.audit.owner(range.descriptor.start) == range {
    @cluster.tell(range.descriptor.id(), order)
    @tick()
  }

  while @owes_a_step(range.descriptor) { @tick() }
}

// Whether a range's right neighbor has yet to freeze for it, or its abort has yet to finish.
fn Stage.owes_a_step(self, range: Descriptor) -> Bool {
  match @cluster.audit.owner(range.start).status {
    :merging(merge) => @cluster.audit.owner(merge.right.start).status != :frozen(merge)
    :aborting(_) => true
    :active | :frozen(_) => false
  }
}

// Waits until every server in the majority has caught up.
fn Stage.await_laggards(edit self) {
  majority = @cluster.majority()
  while not majority.all(server => @cluster.has_caught_up(server)) { @tick() }
}

fn Stage.tick(edit self) { @cluster.tick_within(@deadline) }
