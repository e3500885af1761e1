// Servers on a simulated network, with clients or a script, under the eye of an audit.
import random { Rng }
import ./audit { Audit, Change, Violation }
import ./client { Client, reply_timeout_ticks }
import ./descriptor { Descriptor, RangeId, whole_table }
import ./family { Family }
import ./network { Network, Percent }
import ./node { Message, Node, Outbox, Reply, Settings }
import ./planner { Order }
import ./raft { ServerId }
import ./range { ClientId, Operation, Request }
import ./replica { Applied }

pub type Tick = Size

// Far longer than any fault, election or merge takes.
pub const stall_ticks = 50_000

// Where a cluster's requests come from. Clients work side by side, and each is given its operations
// by `start`. A script makes one request at a time, by `ask`.
pub type Senders = clients(count: Size) | script

pub type Event =
  | change(Change)
  | crash(ServerId)
  | restart(ServerId)
  | partition(cut_off: List<ServerId>)
  | heal

pub data Counts {
  operations: Size = 0,  // Those that have been served.
  old_map_refusals: Size = 0,
  frozen_refusals: Size = 0,
  snapshots: Size = 0,
}

pub type Packet = to_server(ServerId, Message) | to_client(Reply)

pub type Cluster {
  settings: Settings,
  pub readonly nodes: List<Node>,
  pub readonly is_up: List<Bool>,
  // These servers only reach each other. Clients reach every server, so they meet deposed leaders.
  pub readonly cut_off: List<ServerId> = [],
  senders: Senders,
  pub readonly clients: List<Client>,
  script_replies: List<Reply> = [],  // Those that the last tick brought, unaudited.
  pub network: Network<Packet>,
  rng: Rng,
  pub readonly now: Tick = 0,
  pub readonly audit: Audit,
  pub readonly history: List<(Tick, Event)> = [],
  pub readonly family: Family,
  pub readonly counts: Counts = Counts {},
}

pub fn Cluster.new(settings: Settings, senders: Senders, loss: Percent, take rng: Rng) -> Cluster {
  whole = whole_table(settings.key_count)
  client_count = if senders is :clients(count) { count } else { 0 }
  Cluster {
    settings,
    nodes: List.filled_by(settings.server_count, id => Node(id, settings)),
    is_up: List.filled(settings.server_count, true),
    senders,
    clients: List.filled_by(
      client_count,
      id => Client(id, settings.server_count, settings.key_count),
    ),
    network: Network(loss),
    rng,
    audit: Audit(whole),
    family: Family(whole),
  }
}

pub fn Cluster.whole(self) -> Descriptor { whole_table(@settings.key_count) }

pub fn Cluster.start(edit self, client: ClientId, operation: Operation) {
  @clients[client].start(operation)
}

pub fn Cluster.is_idle(self) -> Bool { @clients.all(client => client.is_idle()) }

// Sends a script's request until its range's log answers it, and returns that reply, which may be a
// refusal. A range that's been merged away has no log, so any server of the majority turns the
// request away. One outside it might name an old owner.
pub fn Cluster.ask(edit self, request: Request, deadline: Tick) -> Reply {
  require @senders is :script

  // A script never sees a reply that the audit hasn't passed.
  claim if succeeds { Cluster.accept(reply: result) returned _ }

  is_live = @audit.live_range(request.range) is not none
  loop {
    server = if is_live { @await_leader(request.range, deadline) } else { @majority()[0] }
    @network.send(:to_server(server, :request(request)), edit @rng)
    for _ in 0..reply_timeout_ticks {
      @tick_within(deadline)
      reply = @script_replies.first_where(reply => {
        reply.sequence == request.sequence and (reply.answer is not none or not is_live)
      }) else continue

      @accept(reply)
      return reply
    }
  }
}

// Tells the audit of the reply that a script takes as final, be it a refusal or not.
fn Cluster.accept(edit self, reply: Reply) {
  if reply.answer is some(:stale_map | :frozen) | none {
    @audit.check_refusal(reply)
  } else {
    @audit.check_reply(reply)
  }
}

// Reads from one server's own replica, with no packets, and has the audit check the answer.
pub fn Cluster.read_at(self, server: ServerId, request: Request) -> Reply {
  require request.operation.action is :get
  require @majority().has(server) and @has_caught_up(server)

  reply = @nodes[server].look_up(request)
  if reply.answer is some(answer) { @audit.check_answer(request.range, request, answer) }
  reply
}

// Gives an order to the range's leader in the majority, if it has one.
pub fn Cluster.tell(edit self, range: RangeId, order: Order) {
  if @leader(range) is some(server) { @nodes[server].obey(range, order) }
}

// The servers that are up and in touch, on whichever side has over half of all the servers. It's
// empty if neither has.
pub fn Cluster.majority(self) -> List<ServerId> {
  for is_cut_off in [false, true] {
    var side = List<ServerId>()
    for server, is_up in @is_up {
      if is_up and @cut_off.has(server) == is_cut_off { side.push(server) }
    }

    if side.size > @is_up.size / 2 { return side }
  }

  []
}

// The range's leader in the majority. One that has yet to hear of a later term doesn't count.
pub fn Cluster.leader(self, range: RangeId) -> ServerId? {
  holders = @majority().filter(server => @nodes[server].replicas.has(range))
  term = try holders.map(server => @nodes[server].replicas[range].member.term).max()
  holders.first_where(server => {
    member = @nodes[server].replicas[range].member
    member.is_leader() and member.term == term
  })
}

pub fn Cluster.await_leader(edit self, range: RangeId, deadline: Tick) -> ServerId {
  loop {
    if @leader(range) is some(server) { return server }
    @tick_within(deadline)
  }
}

pub fn Cluster.crash(edit self, server: ServerId) {
  require @is_up[server]

  @is_up[server] = false
  @history.push((@now, :crash(server)))
}

pub fn Cluster.restart(edit self, server: ServerId) {
  require not @is_up[server]

  @nodes[server].restart()
  @is_up[server] = true
  @history.push((@now, :restart(server)))
}

// An empty list heals the network.
pub fn Cluster.partition(edit self, cut_off: [ServerId]) {
  @cut_off = cut_off
  @history.push((@now, if cut_off.is_empty() { :heal } else { :partition(cut_off) }))
}

// Fails as soon as a rule is broken.
pub fn Cluster.tick(edit self) { @tick_with(@network.tick()) }

// A tick that passes the deadline counts as a broken rule too.
pub fn Cluster.tick_within(edit self, deadline: Tick) {
  @tick()
  if @now > deadline { fail Violation.stalled }
}

fn Cluster.tick_with(edit self, take arrivals: List<Packet>) {
  @now += 1
  @script_replies.clear()
  for packet in take arrivals {
    match take packet {
      :to_server(server, message) => if @is_up[server] {
        var outbox = Outbox {}
        @nodes[server].receive(message, edit outbox)
        @dispatch(server, outbox)
      }
      :to_client(reply) => @deliver_reply(reply)
    }
  }

  for server in 0..@nodes.size {
    if not @is_up[server] { continue }
    var outbox = Outbox {}
    @nodes[server].tick(edit @rng, edit outbox)
    @dispatch(server, outbox)
  }

  for edit client in @clients {
    if client.tick() is some((server, request)) {
      @network.send(:to_server(server, :request(request)), edit @rng)
    }
  }
}

// Whether no split or merge is under way or due, and every server that's up has caught up with
// every range and dropped all others. Their rows are then checked.
pub fn Cluster.has_settled(self) -> Bool {
  for server, node in @nodes {
    if @is_up[server] and not (@has_caught_up(server) and @is_at_rest(node)) { return false }
  }

  for server, node in @nodes {
    if @is_up[server] {
      @audit.check_rows(node.replicas.map((_, replica) => replica.range))
    }
  }

  true
}

// Whether a server has applied all that's committed, and has replicas of just the live ranges.
pub fn Cluster.has_caught_up(self, server: ServerId) -> Bool {
  replicas = @nodes[server].replicas
  replicas.size == @audit.owners.size and @audit.owners.all(owner => {
    range = owner.descriptor.id()
    replicas.get(range) is some(replica) and replica.applied >= @audit.last_index(range)
  })
}

// The node must have caught up.
fn Cluster.is_at_rest(self, node: Node) -> Bool {
  if @audit.owners.any(owner => owner.status is not :active) { return false }
  max_rows = @settings.max_rows else return true
  sizes = @audit.owners.map(owner => node.replicas[owner.descriptor.id()].range.rows.size)
  for i in 1..sizes.size {
    if sizes[i - 1] + sizes[i] <= max_rows / 2 { return false }
  }

  sizes.all(size => size <= max_rows)
}

fn Cluster.dispatch(edit self, from: ServerId, take outbox: Outbox) {
  Outbox { messages, replies, applied, snapshots_taken_in } = take outbox
  @counts.snapshots += snapshots_taken_in
  for entry in applied { @record(entry) }

  for (to, message) in take messages {
    if @cut_off.has(from) == @cut_off.has(to) { @network.send(:to_server(to, message), edit @rng) }
  }

  for reply in replies { @network.send(:to_client(reply), edit @rng) }
}

// Every server applies an entry, and does so again after a crash, but it only counts once.
fn Cluster.record(edit self, entry: Applied) {
  if @audit.is_new(entry) {
    if entry.effect is :answered(:stale_map) { @counts.old_map_refusals += 1 }
    if entry.effect is :answered(:frozen) { @counts.frozen_refusals += 1 }
  }

  if @audit.observe(entry) is some(change) {
    @history.push((@now, :change(change)))
    @family.record(@now, change)
  }
}

fn Cluster.deliver_reply(edit self, reply: Reply) {
  match @senders {
    :script => @script_replies.push(reply)
    :clients(_) => if @clients[reply.client].receive(reply) {
      @audit.check_reply(reply)
      @counts.operations += 1
    }
  }
}
