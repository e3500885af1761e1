import random
import ./descriptor { Key }
import ./helpers { get_request, put_request }
import ./raft_log { Index, Term }
import ./range { Action, Answer, Range }

// So few keys and rows that ranges split and merge all the time, and often at the same keys.
fn tiny_cluster(server_count: Size, loss: Percent, seed: u32) -> Cluster {
  settings = Settings { server_count, key_count: 12, max_rows: 2, min_log_entries: 2 }
  Cluster(settings, :clients(4), loss, random.new(seed))
}

fn Cluster.settle(edit self) {
  @network.loss = 0
  deadline = @now + 5000
  while not (@is_idle() and @has_settled()) {
    expect @now < deadline
    @tick()
  }
}

// All the clients act at once, on the same keys.
fn Cluster.give_work(edit self, edit rng: Rng) {
  is_growing = @now / 300 % 2 == 0
  for client in 0..@clients.size {
    if not @clients[client].is_idle() { continue }
    action: Action = if rng.chance(0.3) { :get } else if is_growing { :put(@now) } else { :delete }
    @start(client, Operation { key: rng.below(12), action })
  }
}

fn Cluster.keep_busy(edit self, edit rng: Rng) {
  @give_work(edit rng)
  @tick()
}

fn Cluster.cause_trouble(edit self, edit rng: Rng) {
  server = rng.below(@nodes.size)
  match rng.below(200) {
    0 | 1 => if @is_up[server] { @crash(server) }
    2..=21 => if not @is_up[server] { @restart(server) }
    22 => @partition(List.filled_by(2, _ => ServerId(rng.below(@nodes.size))))
    23 => @partition([])
    else => {}
  }
}

// Settles with just a majority up, and then with every server.
fn Cluster.finish_with_any_majority(edit self, edit rng: Rng) {
  server_count = @nodes.size
  @partition([])
  survivors = rng.sample(List.filled_by(server_count, server => server), server_count / 2 + 1)
  for server in 0..server_count {
    if survivors.has(server) and not @is_up[server] { @restart(server) }
    if not survivors.has(server) and @is_up[server] { @crash(server) }
  }

  @settle()

  for server in 0..server_count {
    if not @is_up[server] { @restart(server) }
  }

  @settle()
}

// Has one client do this to each key, and lets the cluster settle after each.
pub fn do_all(edit cluster: Cluster, keys: [Key], action: Action) {
  for key in keys {
    cluster.start(0, Operation { key, action })
    cluster.settle()
  }
}

test "a table splits as it grows, and is one range again once it's empty" {
  var cluster = tiny_cluster(each(1, 2, 3), 0, 1)
  do_all(edit cluster, [0, 3, 6, 11], :put(1))
  expect cluster.audit.owners.map(owner => owner.descriptor.start) == [0, 3, 6]
  do_all(edit cluster, [0, 3, 6, 11], :delete)
  expect cluster.audit.owners.size == 1 and cluster.counts.old_map_refusals > 0
}

test "a minority commits nothing" {
  var cluster = tiny_cluster(5, 0, 1)
  do_all(edit cluster, [1], :put(1))
  cluster.crash(0)
  cluster.partition([1, 2])
  cluster.start(0, Operation { key: 1, action: :get })
  for _ in 0..1000 { cluster.tick() }
  expect not cluster.is_idle()
  cluster.partition([])
  cluster.settle()
}

test "a client gets past a leader that's cut off with one of its followers" {
  var cluster = tiny_cluster(5, 0, 1)
  do_all(edit cluster, [1], :put(1))
  member = cluster.nodes[0].replicas[cluster.whole().id()].member
  leader = member.leader() else panic("the group has just committed a write")
  cluster.partition([leader, (leader + each(1..5)) % 5])
  cluster.start(0, Operation { key: 1, action: :get })
  for _ in 0..1000 { cluster.tick() }
  expect cluster.is_idle()
}

test "the rules hold through any faults, and then any majority can finish the work" (seed: u32) {
  set_time_limit(120s)
  var rng = random.stream(seed, 1)
  server_count = rng.between(1, 5)
  var cluster = tiny_cluster(server_count, rng.below(30), seed)
  for _ in 0..rng.below(3000) {
    cluster.cause_trouble(edit rng)
    cluster.keep_busy(edit rng)
  }

  cluster.finish_with_any_majority(edit rng)
}

test "every client is served, whichever minority is cut off" (seed: u32) {
  set_time_limit(120s)
  var rng = random.stream(seed, 1)
  server_count = rng.between(3, 7)

  // A lost packet can shake a client out of a loop, so no loss is the harder case.
  var cluster = tiny_cluster(server_count, each(0, 20), seed)
  servers = List.filled_by(server_count, server => ServerId(server))
  for _ in 0..10 {
    for _ in 0..rng.between(1, 200) { cluster.keep_busy(edit rng) }
    cluster.partition(rng.sample(servers, rng.between(1, (server_count - 1) / 2)))
    deadline = cluster.now + 5000
    while not cluster.is_idle() {
      expect cluster.now < deadline
      cluster.tick()
    }
  }
}

fn Cluster.entry_count(self) -> Int {
  @nodes.sum(node => node.replicas.map((_, replica) => replica.member.log.entries.size).sum())
}

test "the logs stop growing, however long there's no majority" (seed: u32) {
  set_time_limit(120s)
  var rng = random.stream(seed, 1)
  half = rng.between(1, 3)
  var cluster = tiny_cluster(2 * half, rng.below(30), seed)
  for _ in 0..rng.below(1000) { cluster.keep_busy(edit rng) }

  cluster.network.loss = 0
  lost = rng.sample(List.filled_by(2 * half, server => ServerId(server)), half)
  if each(true, false) {
    cluster.partition(lost)
  } else {
    for server in lost { cluster.crash(server) }
  }

  // By then, the late packets have come, and every client has tried every server.
  for _ in 0..1000 { cluster.keep_busy(edit rng) }
  before = cluster.entry_count()
  for _ in 0..500 { cluster.keep_busy(edit rng) }
  expect cluster.entry_count() == before
}

// Three servers that have all applied one write, of this value.
fn with_one_row(value: Int) -> Cluster {
  var cluster = tiny_cluster(3, 0, 1)
  do_all(edit cluster, [1], :put(value))
  cluster
}

test "a reply that no log committed ends the run" {
  var cluster = with_one_row(7)
  cluster.start(0, Operation { key: 1, action: each(Action.get, :delete) })
  answer = each(Answer.found(8), :written, :already_written)
  forged = Reply { client: 0, sequence: 2, answer, owner: cluster.whole(), leader: none }
  for server in 0..3 { cluster.crash(server) }
  cluster.network.send(:to_client(forged), edit cluster.rng)
  expect cluster.settle() fails :false_reply
}

test "a cluster doesn't settle with the wrong rows on any one server" {
  var cluster = with_one_row(7)
  expect cluster.has_settled()

  server = each(0..3)
  cluster.nodes[server] = with_one_row(8).nodes[server]
  expect cluster.has_settled() fails :wrong_rows
}

test "a read at a server comes from that server, and a wrong row there ends the run" {
  var cluster = with_one_row(7)
  (wrong, server) = (each(0..3), each(0..3))
  cluster.nodes[wrong] = with_one_row(8).nodes[wrong]
  request = get_request(cluster.whole(), 1)
  if server == wrong {
    expect cluster.read_at(server, request) fails :wrong_rows
  } else {
    expect cluster.read_at(server, request).answer == :found(7)
  }
}

test "a server that applies another entry than the rest did ends the run" {
  var cluster = with_one_row(7)
  server = each(0..3)
  cluster.nodes[server] = with_one_row(8).nodes[server]

  // After a crash, it applies its log again.
  cluster.crash(server)
  cluster.restart(server)
  expect cluster.settle() fails :replicas_differ
}

test "a crash loses all but the disk" {
  var cluster = with_one_row(7)
  whole = cluster.whole().id()
  server = each(0..3)
  before = cluster.nodes[server].replicas[whole]
  expect before.member.leader() is not none and before.range.rows.get(1) == 7

  cluster.crash(server)
  cluster.restart(server)
  after = cluster.nodes[server].replicas[whole]
  expect after.member.leader() is none and after.member.commit == 0
  expect after.applied == 0 and after.range.rows.is_empty()
  expect after.member.term == before.member.term and after.member.log == before.member.log

  cluster.settle()
  expect cluster.nodes[server].replicas[whole].range.rows.get(1) == 7
}

test "a server that's down does nothing, and one that's cut off hears from no other" {
  var cluster = with_one_row(7)
  server = each(0..3)
  before = cluster.nodes[server]
  is_down = each(true, false)
  if is_down { cluster.crash(server) } else { cluster.partition([server]) }
  cluster.start(0, Operation { key: 1, action: :put(8) })
  for _ in 0..1000 { cluster.tick() }

  expect cluster.is_idle()
  expect cluster.nodes[server].replicas[cluster.whole().id()].range.rows.get(1) == 7
  if is_down { expect cluster.nodes[server] == before }
}

test "a refusal is counted once, though a restarted leader sends it again" {
  settings = Settings { server_count: 1, key_count: 12, max_rows: 2 }
  var cluster = Cluster(settings, :clients(1), 0, random.new(1))

  // The third write splits the table, so the fourth is first sent by an old map.
  do_all(edit cluster, [0, 3, 6, 1], :put(1))
  expect cluster.counts.old_map_refusals == 1

  cluster.crash(0)
  cluster.restart(0)
  for _ in 0..500 { cluster.tick() }
  expect cluster.has_settled() and cluster.counts.old_map_refusals == 1
}

test "faults add no operations or refusals to the totals while nothing is asked" (seed: u32) {
  set_time_limit(120s)
  var rng = random.stream(seed, 1)
  settings = Settings { server_count: rng.between(1, 5), key_count: 12, max_rows: 2 }
  var cluster = Cluster(settings, :clients(4), 0, random.new(seed))
  for _ in 0..rng.below(1000) { cluster.keep_busy(edit rng) }
  cluster.settle()
  for _ in 0..100 { cluster.tick() }

  before = cluster.counts
  cluster.network.loss = rng.below(30)
  for _ in 0..1000 {
    cluster.cause_trouble(edit rng)
    cluster.tick()
  }

  expect cluster.counts == Counts { ..before, snapshots: cluster.counts.snapshots }
}

// A network that's worse than the simulated one. It makes a server deaf to one group at a time, so
// that its replicas lag by different amounts, and it can deliver any packet again at any later
// time.
type Adversary { deaf: Set<(ServerId, RangeId)> = Set(), kept: List<Packet> = [] }

fn Adversary.arrivals(edit self, edit cluster: Cluster, edit rng: Rng) -> List<Packet> {
  if rng.chance(0.1) and rng.choice(cluster.audit.owners) is some(owner) {
    @deaf.add((rng.below(cluster.nodes.size), owner.descriptor.id()))
  }

  if rng.chance(0.01) { @deaf.retain(_ => rng.chance(0.3)) }

  sent = cluster.network.tick()
  @kept.extend(sent)
  var arrivals = sent.filter(packet => {
    not (packet is :to_server(server, :group(range, _)) and @deaf.has((server, range)))
  })

  if rng.choice(@kept) is some(packet) { arrivals.push(packet) }
  arrivals
}

// What a replica has given its word on.
data Promise { term: Term, voted_for: ServerId?, commit: Index }

// Checks of running servers what group.stet and committed.stet suppose.
type Witness {
  states: Map<(RangeId, Index), Range> = Map(),
  promises: Map<(ServerId, RangeId), Promise> = Map(),
  dropped: Set<(ServerId, RangeId)> = Set(),
}

fn Witness.check(edit self, cluster: Cluster) {
  for server, node in cluster.nodes {
    for range, replica in node.replicas {
      // The state at an index is the same, whether it came by log, snapshot, split or restart.
      expect replica.range == @states.get_or_insert((range, replica.applied), replica.range)

      expect not @dropped.has((server, range))
      member = replica.member
      now = Promise { term: member.term, voted_for: member.voted_for, commit: member.commit }
      given = @promises.get((server, range)) else now
      expect now.term >= given.term and member.log.last().index >= given.commit
      expect now.term > given.term or given.voted_for is none or now.voted_for == given.voted_for
      @promises[(server, range)] = Promise { ..now, commit: max(now.commit, given.commit) }
    }
  }

  for (server, range) in @promises.keys() {
    if cluster.nodes[server].replicas.has(range) { continue }
    expect cluster.audit.owners.all(owner => owner.descriptor.id() != range)
    @dropped.add((server, range))
    _ = @promises.swap_remove((server, range))
  }
}

test "servers keep their word and agree, though each group lags in its own way" (seed: u32) {
  set_time_limit(120s)
  var rng = random.stream(seed, 1), adversary = Adversary {}, witness = Witness {}
  var cluster = tiny_cluster(rng.between(2, 5), rng.below(20), seed)
  for _ in 0..rng.below(3000) {
    cluster.cause_trouble(edit rng)
    cluster.give_work(edit rng)
    cluster.tick_with(adversary.arrivals(edit cluster, edit rng))
    witness.check(cluster)
  }

  cluster.finish_with_any_majority(edit rng)
  witness.check(cluster)
}

test "a majority is over half of the servers, up and on the same side" {
  (down, cut_off, majority) = each<(List<ServerId>, List<ServerId>, List<ServerId>)>(
    ([], [], [0, 1, 2, 3]),
    ([1], [1], [0, 2, 3]),
    ([0], [1], []),
    ([], [0, 1], []),
    ([], [0, 1, 3], [0, 1, 3]),
    ([3], [0, 1, 3], []),
  )
  var cluster = tiny_cluster(4, 0, 1)
  for server in down { cluster.crash(server) }
  cluster.partition(cut_off)
  expect cluster.majority() == majority
}

fn scripted_cluster(seed: u64 = 1) -> Cluster {
  Cluster(Settings { server_count: 3, key_count: 12, max_rows: none }, :script, 0, random.new(seed))
}

test "a deposed leader isn't taken for the leader, before or after it's reconnected" {
  var cluster = scripted_cluster(u64(each(1..10)))
  whole = cluster.whole().id()
  for _ in 0..500 { cluster.tick() }
  deposed = cluster.leader(whole) else panic("there's been time for an election")
  cluster.partition([deposed])
  expect cluster.leader(whole) is none

  for _ in 0..500 { cluster.tick() }
  elected = cluster.leader(whole) else panic("there's been time for an election")
  cluster.partition([])
  expect cluster.nodes[deposed].replicas[whole].member.is_leader()
  expect cluster.leader(whole) == elected and elected != deposed

  cluster.tell(whole, :split(5))
  for _ in 0..100 { cluster.tick() }
  expect cluster.audit.owners.size == 2 and cluster.has_settled()
}

test "a script gets the reply to its request, which is kept for a tick and is audited" {
  var cluster = scripted_cluster()
  write = put_request(cluster.whole(), 9)
  reply = cluster.ask(write, stall_ticks)
  expect reply.answer == :written
  cluster.tick()
  expect cluster.script_replies.is_empty()

  // This comes before any log has committed the write that it answers.
  cluster.network.send(:to_client(Reply { ..reply, sequence: 2 }), edit cluster.rng)
  expect cluster.ask(Request { ..write, sequence: 2 }, stall_ticks) fails :false_reply
}

test "a write that takes effect, before or after its sender takes it as refused, ends the run" {
  var cluster = scripted_cluster()
  write = put_request(cluster.whole(), 9)
  answer = each<Answer?>(:frozen, :stale_map, none)
  refusal = Reply { client: 9, sequence: 1, answer, owner: cluster.whole(), leader: none }
  if each(true, false) {
    cluster.accept(refusal)
    expect cluster.ask(write, stall_ticks) fails :refused_write
  } else {
    _ = cluster.ask(write, stall_ticks)
    expect cluster.accept(refusal) fails :refused_write
  }
}
