// A client, which routes by a map of its own, and only mends that map when a server corrects it.
import ./descriptor { Key, RangeId, whole_table }
import ./directory { Directory }
import ./node { Reply }
import ./raft { ServerId }
import ./range { ClientId, Operation, Request, Sequence }

// How long a client, or a script, waits before it sends a request again.
pub const reply_timeout_ticks = 30

const retry_pause_ticks = 3

pub type Client {
  id: ClientId,
  server_count: Size,
  map: Directory,
  leaders: Map<RangeId, ServerId> = Map(),
  sequence: Sequence = 0,
  pending: Operation? = none,
  turn: ServerId = 0,  // The server that was last tried for want of a known leader.
  ticks_until_send: Size = 0,
}
  // No reply, however late, takes the map back to an older generation.
  claim every method {
    every key: Key {
      @map.newest(key).generation >= (old @map).newest(key).generation
    }
  }

pub fn Client.new(id: ClientId, server_count: Size, key_count: Key) -> Client {
  Client { id, server_count, map: Directory(whole_table(key_count)) }
}

pub fn Client.is_idle(self) -> Bool { @pending is none }

pub fn Client.start(edit self, operation: Operation) {
  require @is_idle()
  claim @sequence == old @sequence + 1 and @pending == operation

  @sequence += 1
  @pending = operation
  @ticks_until_send = 0
}

// Returns the request to send now, and where to. An operation is sent until it's been served.
pub fn Client.tick(edit self) -> (ServerId, Request)? {
  // A request carries the newest generation that the client has heard of for its key.
  claim if result is some((_, request)) {
    newest = @map.newest(request.operation.key)
    request.range == newest.id() and request.generation == newest.generation
  }

  // A retry is the same operation under the same number, which is how a range knows it for one.
  claim @id == old @id and @sequence == old @sequence and @pending == old @pending
  claim if result is some((_, request)) {
    request.client == @id and request.sequence == @sequence and @pending == request.operation
  }

  operation = try @pending
  if @ticks_until_send > 0 { @ticks_until_send -= 1 }
  if @ticks_until_send > 0 { return none }

  owner = @map.owner(operation.key)

  // A leader is only tried once for each reply that names it, in case it has crashed.
  server = @leaders.swap_remove(owner.id()) else @next_in_turn()
  @ticks_until_send = reply_timeout_ticks
  (
    server,
    Request {
      client: @id,
      sequence: @sequence,
      range: owner.id(),
      generation: owner.generation,
      operation,
    },
  )
}

// No reply moves the turn, so servers that name a deposed leader can't keep a client from the rest.
fn Client.next_in_turn(edit self) -> ServerId {
  @turn = (@turn + 1) % @server_count
  @turn
}

// Returns true if this reply finishes the operation.
pub fn Client.receive(edit self, reply: Reply) -> Bool {
  // Every reply mends the map.
  claim every key in reply.owner.start..reply.owner.end {
    @map.newest(key).generation >= reply.owner.generation
  }

  // An operation is finished just by an answer that served it, and never by a refusal or an answer
  // to an earlier one.
  claim result
    == (old @pending is not none
      and reply.sequence == @sequence
      and reply.answer is some(:found(_) | :written | :already_written))

  claim @id == old @id and @sequence == old @sequence
  claim if result { @pending is none } else { @pending == old @pending }

  @map.learn(reply.owner)
  if @is_idle() or reply.sequence != @sequence { return false }
  if reply.leader is some(leader) { @leaders[reply.owner.id()] = leader }

  match reply.answer {
    some(:found(_) | :written | :already_written) => @pending = none
    some(:stale_map | :frozen) | none =>
      @ticks_until_send = min(@ticks_until_send, retry_pause_ticks)
  }

  @is_idle()
}
