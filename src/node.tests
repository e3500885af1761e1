import random
import ./helpers { get_request, put_request }
import ./range { Action, Operation }

// Three servers, whose messages take one tick. Those of the `silenced` range's group are lost.
type Trio {
  nodes: List<Node>,
  rng: Rng,
  outbox: Outbox = Outbox {},
  cut_off: List<ServerId> = [],
  silenced: RangeId? = none,
  sequence: Sequence = 0,
}

const whole = whole_table(100)
const left_half = whole.halves(60).0
const right_half = whole.halves(60).1

fn Trio.new(max_rows: MaxRows? = 2) -> Trio {
  settings = Settings { server_count: 3, key_count: 100, max_rows, min_log_entries: 2 }
  var trio = Trio { nodes: List.filled_by(3, id => Node(id, settings)), rng: random.new(1) }
  trio.nodes[0].replicas[whole.id()].member.campaign()
  trio.run(20)
  trio
}

fn Trio.run(edit self, ticks: Size) {
  for _ in 0..ticks {
    for (to, message) in replace(edit @outbox.messages, []) {
      is_silenced = message is :group(range, _) and @silenced == range
      if not is_silenced and not @cut_off.has(to) { @nodes[to].receive(message, edit @outbox) }
    }

    for id in 0..3 {
      if not @cut_off.has(id) { @nodes[id].tick(edit @rng, edit @outbox) }
    }
  }
}

// Sends a request to one server, and returns its reply.
fn Trio.ask(edit self, server: ServerId, map: Descriptor, key: Key, action: Action) -> Reply? {
  @sequence += 1
  request = Request {
    ..put_request(map, key),
    client: 0,
    sequence: @sequence,
    operation: Operation { key, action },
  }

  @nodes[server].receive(:request(request), edit @outbox)
  @run(40)
  @outbox.replies.first_where(reply => reply.sequence == @sequence)
}

fn Trio.grow_and_split(edit self) {
  for key in [10, 60, 70] { expect @ask(0, whole, key, :put(key))?.answer == :written }
}

// Leaves just the row 70.
fn Trio.shrink_and_merge(edit self) {
  expect @ask(0, left_half, 10, :delete)?.answer == :written
  expect @ask(0, right_half, 60, :delete)?.answer == :written
}

fn Trio.keys(self, server: ServerId) -> List<List<Key>> {
  @nodes[server].replicas.map((_, replica) => replica.range.rows.keys().sorted())
}

test "every server splits a large range, and merges two small ones" {
  var trio = Trio()
  trio.grow_and_split()
  for server in 0..3 { expect trio.keys(server) == [[10], [60, 70]] }
  trio.shrink_and_merge()
  for server in 0..3 { expect trio.keys(server) == [[70]] }
}

test "an old map is refused, and the reply says where to go" {
  var trio = Trio()
  trio.grow_and_split()
  reply = trio.ask(0, whole, 70, :get) else panic("the leader replies")
  expect reply.answer == :stale_map and reply.owner == right_half and reply.leader == 0

  trio.shrink_and_merge()
  later = trio.ask(0, right_half, 70, :get) else panic("the server replies")
  expect later.answer is none and later.owner.id() == whole.id() and later.owner.has(70)
}

test "any server reads its own replica, and refuses an old map" {
  var trio = Trio()
  server = each(0..3)
  trio.grow_and_split()
  expect trio.nodes[server].look_up(get_request(right_half, 70)).answer == :found(70)
  expect trio.nodes[server].look_up(get_request(right_half, 71)).answer == :found(none)
  refused = trio.nodes[server].look_up(get_request(each(whole, left_half), 70))
  expect refused.answer == :stale_map and refused.owner == right_half

  trio.shrink_and_merge()
  gone = trio.nodes[server].look_up(get_request(right_half, 70))
  expect gone.answer is none and gone.owner.id() == whole.id() and gone.owner.has(70)
}

test "a server that missed a split gets both halves by snapshot" {
  var trio = Trio()
  trio.cut_off = [2]
  trio.grow_and_split()
  for _ in 0..5 { _ = trio.ask(0, left_half, 10, :get) }
  trio.cut_off = []
  trio.run(40)
  expect trio.keys(2) == [[10], [60, 70]] and trio.outbox.snapshots_taken_in == 2
}

test "a server that missed a merge drops its replica, and never makes it again" {
  var trio = Trio()
  trio.grow_and_split()
  old_snapshot = trio.nodes[2].replicas[right_half.id()].member.log.snapshot
  trio.cut_off = [2]
  trio.shrink_and_merge()
  trio.cut_off = []
  trio.run(200)
  expect trio.keys(2) == [[70]]

  trio.nodes[2].restart()
  trio.nodes[2].receive(:introduction(old_snapshot), edit trio.outbox)
  expect trio.nodes[2].replicas.keys() == [whole.id()]
}

test "a frozen range waits as long as its merge's outcome is unknown" {
  var trio = Trio()
  trio.grow_and_split()
  merge = descriptor.Merge { left: left_half, right: right_half }
  trio.nodes[0].replicas[left_half.id()].member.propose(:begin_merge(merge))
  while trio.nodes[0].replicas[left_half.id()].range.status is :active { trio.run(1) }
  trio.silenced = left_half.id()
  trio.run(2000)
  expect trio.ask(0, right_half, 70, :get)?.answer == :frozen

  trio.silenced = none
  trio.run(500)
  for server in 0..3 {
    expect trio.keys(server) == [[10], [60, 70]]
    expect trio.nodes[server].replicas.all((_, replica) => replica.range.status is :active)
  }
}

test "a merge whose right range can't be reached aborts, and its late freeze is undone" {
  var trio = Trio()
  trio.grow_and_split()
  trio.silenced = right_half.id()
  merge = descriptor.Merge { left: left_half, right: right_half }
  trio.nodes[0].replicas[left_half.id()].member.propose(:begin_merge(merge))
  trio.run(100)
  expect trio.nodes[0].replicas[left_half.id()].range.status == :aborting(merge)

  trio.silenced = none
  trio.run(500)
  for server in 0..3 {
    expect trio.nodes[server].replicas[left_half.id()].range.is_active_as(left_half.renewed())
    expect trio.nodes[server].replicas[right_half.id()].range.is_active_as(right_half.renewed())
  }
}

test "a split can't be skipped by snapshot until its child is on a majority" {
  var trio = Trio()
  trio.cut_off = [2]
  trio.silenced = right_half.id()
  trio.grow_and_split()
  for _ in 0..5 { _ = trio.ask(0, left_half, 10, :get) }

  trio.cut_off = [0]
  trio.run(500)
  expect trio.keys(2) == [[10], [60, 70]]
}

test "a crash restarts every replica" {
  var trio = Trio()
  trio.grow_and_split()
  expect trio.nodes[0].replicas.count((_, replica) => replica.member.is_leader()) == 2

  trio.nodes[0].restart()
  expect trio.nodes[0].replicas.size == 2
  for _, replica in trio.nodes[0].replicas {
    expect replica.member.leader() is none and replica.applied == replica.member.log.base()
  }
}

test "a request that's retried while it waits in the log isn't logged again" {
  var trio = Trio()
  trio.cut_off = [1, 2]
  before = trio.nodes[0].replicas[whole.id()].member.log.last().index
  for _ in 0..10 {
    trio.nodes[0].receive(:request(put_request(whole, 10)), edit trio.outbox)
  }

  expect trio.nodes[0].replicas[whole.id()].member.log.last().index == before + 1

  // Once it's been applied, a retry means that the reply was lost, and gets another.
  trio.cut_off = []
  trio.run(20)
  trio.nodes[0].receive(:request(put_request(whole, 10)), edit trio.outbox)
  trio.run(20)
  expect trio.outbox.replies.filter_map(reply => reply.answer) == [:written, :already_written]
}

test "a lone server answers in the step that it's asked" {
  var node = Node(0, Settings { server_count: 1, key_count: 100, max_rows: 2 }), outbox = Outbox {}
  node.replicas[whole.id()].member.campaign()
  node.receive(:request(put_request(whole, 10)), edit outbox)
  expect outbox.replies.filter_map(reply => reply.answer) == [:written]
}

// Tells every server, again and again, though only the leader should act, and only once.
fn Trio.tell(edit self, order: Order) {
  for _ in 0..200 {
    for edit node in @nodes { node.obey(whole.id(), order) }
    @run(1)
  }
}

test "with no limit on rows, ranges split and merge only when told, and a merge stays open" {
  var trio = Trio(max_rows: none)
  for key in [10, 60, 70] {
    expect trio.ask(0, whole, key, :put(key))?.answer == :written
  }

  expect trio.keys(0) == [[10, 60, 70]]

  trio.tell(:split(60))
  trio.tell(:begin_merge)
  trio.run(2000)
  expect trio.ask(0, right_half, 70, :get)?.answer == :frozen

  commits = each(true, false)
  trio.tell(if commits { :commit_merge } else { :abort_merge })
  for server in 0..3 {
    expect trio.keys(server).size == if commits { 1 } else { 2 }
    expect trio.nodes[server].replicas.all((_, replica) => {
      replica.range.status is :active and replica.range.descriptor.generation == 3
    })
  }
}

test "a server lets go of the rows that it split off, though no entry follows the split" {
  var trio = Trio(max_rows: none)
  for key in [10, 60, 70, 80, 90] { _ = trio.ask(0, whole, key, :put(key)) }
  trio.tell(:split(60))
  for node in trio.nodes {
    expect node.replicas[whole.id()].member.log.snapshot.state.rows.keys() == [10]
  }
}
