// Servers and clients on a simulated network, under the eye of an audit.
import random { Rng }
import ./audit { Audit, Change }
import ./client { Client }
import ./descriptor { Descriptor, whole_table }
import ./network { Network, Percent }
import ./node { Message, Node, Outbox, Reply, Settings }
import ./raft { ServerId }
import ./range { ClientId, Operation }
import ./replica { Applied }

pub type Tick = Size

pub type Event =
  | change(Change)
  | crash(ServerId)
  | restart(ServerId)
  | partition(cut_off: List<ServerId>)
  | heal

pub data Counts {
  operations: Size = 0,  // Those that have been served.
  old_map_refusals: Size = 0,
  frozen_refusals: Size = 0,
  snapshots: Size = 0,
}

type Packet = to_server(ServerId, Message) | to_client(Reply)

pub type Cluster {
  settings: Settings,
  pub readonly nodes: List<Node>,
  pub readonly is_up: List<Bool>,
  // These servers only reach each other. Clients reach every server, so they meet deposed leaders.
  pub readonly cut_off: List<ServerId> = [],
  pub readonly clients: List<Client>,
  pub network: Network<Packet>,
  rng: Rng,
  pub readonly now: Tick = 0,
  pub readonly audit: Audit,
  pub readonly history: List<(Tick, Event)> = [],
  pub readonly counts: Counts = Counts {},
}

pub fn Cluster.new(
  settings: Settings,
  client_count: Size,
  loss: Percent,
  take rng: Rng,
) -> Cluster {
  Cluster {
    settings,
    nodes: List.filled_by(settings.server_count, id => Node(id, settings)),
    is_up: List.filled(settings.server_count, true),
    clients: List.filled_by(
      client_count,
      id => Client(id, settings.server_count, settings.key_count),
    ),
    network: Network(loss),
    rng,
    audit: Audit(whole_table(settings.key_count)),
  }
}

pub fn Cluster.whole(self) -> Descriptor { whole_table(@settings.key_count) }

pub fn Cluster.start(edit self, client: ClientId, operation: Operation) {
  @clients[client].start(operation)
}

pub fn Cluster.is_idle(self) -> Bool { @clients.all(client => client.is_idle()) }

pub fn Cluster.crash(edit self, server: ServerId) {
  require @is_up[server]

  @is_up[server] = false
  @history.push((@now, :crash(server)))
}

pub fn Cluster.restart(edit self, server: ServerId) {
  require not @is_up[server]

  @nodes[server].restart()
  @is_up[server] = true
  @history.push((@now, :restart(server)))
}

// An empty list heals the network.
pub fn Cluster.partition(edit self, cut_off: [ServerId]) {
  @cut_off = cut_off
  @history.push((@now, if cut_off.is_empty() { :heal } else { :partition(cut_off) }))
}

// Fails as soon as a rule is broken.
pub fn Cluster.tick(edit self) { @tick_with(@network.tick()) }

fn Cluster.tick_with(edit self, take arrivals: List<Packet>) {
  @now += 1
  for packet in take arrivals {
    match take packet {
      :to_server(server, message) => if @is_up[server] {
        var outbox = Outbox {}
        @nodes[server].receive(message, edit outbox)
        @dispatch(server, outbox)
      }
      :to_client(reply) => @deliver_reply(reply)
    }
  }

  for server in 0..@nodes.size {
    if not @is_up[server] { continue }
    var outbox = Outbox {}
    @nodes[server].tick(edit @rng, edit outbox)
    @dispatch(server, outbox)
  }

  for edit client in @clients {
    if client.tick() is some((server, request)) {
      @network.send(:to_server(server, :request(request)), edit @rng)
    }
  }
}

// Whether no split or merge is under way or due, and every server that's up has caught up with
// every range and dropped all others. Their rows are then checked.
pub fn Cluster.has_settled(self) -> Bool {
  for server, node in @nodes {
    if @is_up[server] and not @is_at_rest(node) { return false }
  }

  for server, node in @nodes {
    if @is_up[server] {
      @audit.check_rows(node.replicas.map((_, replica) => replica.range))
    }
  }

  true
}

fn Cluster.is_at_rest(self, node: Node) -> Bool {
  var sizes = List<Size>()
  for owner in @audit.owners {
    range = owner.descriptor.id()
    replica = node.replicas.get(range) else return false
    if owner.status is not :active or replica.applied < @audit.last_index(range) { return false }
    sizes.push(replica.range.rows.size)
  }

  if node.replicas.size != sizes.size { return false }
  max_rows = @settings.max_rows else return true
  for i in 1..sizes.size {
    if sizes[i - 1] + sizes[i] <= max_rows / 2 { return false }
  }

  sizes.all(size => size <= max_rows)
}

fn Cluster.dispatch(edit self, from: ServerId, take outbox: Outbox) {
  Outbox { messages, replies, applied, snapshots_taken_in } = take outbox
  @counts.snapshots += snapshots_taken_in
  for entry in take applied { @record(entry) }

  for (to, message) in take messages {
    if @cut_off.has(from) == @cut_off.has(to) { @network.send(:to_server(to, message), edit @rng) }
  }

  for reply in replies { @network.send(:to_client(reply), edit @rng) }
}

// Every server applies an entry, and does so again after a crash, but it only counts once.
fn Cluster.record(edit self, take entry: Applied) {
  if @audit.is_new(entry) {
    if entry.effect is :answered(:stale_map) { @counts.old_map_refusals += 1 }
    if entry.effect is :answered(:frozen) { @counts.frozen_refusals += 1 }
  }

  if @audit.observe(entry) is some(change) { @history.push((@now, :change(change))) }
}

fn Cluster.deliver_reply(edit self, reply: Reply) {
  if @clients[reply.client].receive(reply) {
    @audit.check_reply(reply)
    @counts.operations += 1
  }
}
