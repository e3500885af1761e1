import random

// A group whose state is the list of its commands. The test decides which messages arrive.
type Group { members: List<Member<Int, List<Int>>>, rng: Rng }

fn Group.new(size: Size) -> Group {
  empty = Snapshot { last: Position { term: 0, index: 0 }, state: Frozen.of(List<Int>()) }
  Group {
    members: List.filled_by(size, id => Member<Int, List<Int>>(id, size, empty)),
    rng: random.new(1),
  }
}

// Has one member send what it would at its next heartbeat, of which only some arrives.
fn Group.exchange(edit self, from: ServerId, reached: [ServerId]) {
  @members[from].ticks_until_send = 0
  for message in take @members[from].tick(edit @rng) {
    to = message.to
    if reached.has(to) and @members[to].receive(message) is some(reply) {
      _ = @members[from].receive(reply)
    }
  }
}

fn Group.elect(edit self, id: ServerId, reached: [ServerId]) -> Bool {
  @members[id].campaign()
  @exchange(id, reached)
  @members[id].is_leader()
}

fn Group.committed(self, id: ServerId) -> List<Int> {
  member = @members[id]
  entries = member.log.entries_after(member.log.base())[..member.commit - member.log.base()]
  member.log.snapshot.state.value + entries.filter_map(entry => entry.command)
}

test "an entry is committed once a majority has it" {
  var group = Group(4)
  expect not group.elect(0, [1]) and group.elect(0, [1, 2])
  group.members[0].propose(7)
  group.exchange(0, [1])
  expect group.committed(0) == []
  group.exchange(0, [2])
  expect group.committed(0) == [7]
}

test "a member votes once in a term, even after a crash" {
  var group = Group(3)
  expect group.elect(0, [1])
  group.members[1].restart()
  expect not group.elect(2, [0, 1])
}

test "a member that lacks a committed entry isn't elected" {
  var group = Group(3)
  expect group.elect(0, [1, 2])
  group.exchange(0, [1])
  expect not group.elect(2, [0, 1])
}

test "an earlier term's entry isn't committed by counting its copies" {
  var group = Group(3)
  expect group.elect(0, [1])
  group.members[0].propose(7)
  expect group.elect(0, [1])
  _ = group.members[0].receive(Message { from: 1, to: 0, term: 2, body: :accepted(2) })
  expect group.members[0].commit == 0
}

test "a deposed leader's entries give way to a snapshot" {
  var group = Group(3)
  expect group.elect(0, [1, 2])
  group.members[0].propose(7)
  expect group.elect(1, [2])
  group.members[1].propose(8)
  group.exchange(1, [2])
  group.members[1].compact([8])
  group.exchange(0, [2])
  expect not group.members[0].is_leader()

  group.exchange(1, [0])
  expect group.committed(0) == [8]
}

test "members agree, whatever is lost, late or repeated, and whoever crashes" (seed: u32) {
  var rng = random.new(seed), in_flight = List<Message<Int, List<Int>>>(), agreed = List<Int>()
  size = rng.between(1, 5)
  var group = Group(size)
  for step in 0..3000 {
    id = rng.below(size)
    match rng.below(100) {
      0 => group.members[id].restart()
      1 => group.members[id].campaign()
      2..=9 => if group.members[id].is_leader() { group.members[id].propose(step) }
      10..=12 => if group.members[id].commit > group.members[id].log.base() {
        group.members[id].compact(group.committed(id))
      }
      13..=49 => in_flight.append(group.members[id].tick(edit rng))
      else => if not in_flight.is_empty() {
        message = in_flight.swap_remove(rng.below(in_flight.size))
        if rng.chance(0.3) { in_flight.push(message) }
        if rng.chance(0.7) and group.members[message.to].receive(message) is some(reply) {
          in_flight.push(reply)
        }
      }
    }

    committed = group.committed(id)
    shared = min(committed.size, agreed.size)
    expect committed[..shared] == agreed[..shared]
    if committed.size > agreed.size { agreed = committed }
  }
}

test "a leader that's heard from is never deposed" {
  var group = Group(3)
  expect group.elect(0, [1, 2])
  for _ in 0..500 {
    group.exchange(0, [1, 2])
    for id in 1..3 { expect group.members[id].tick(edit group.rng).is_empty() }
  }

  expect group.members.all(member => member.term == 1 and member.leader() == 0)
}

test "a member waits a whole timeout after it restarts, votes or stands" (seed: u32) {
  var group = Group(3), rng = random.new(seed)
  for _ in 0..min_election_ticks { _ = group.members[1].tick(edit rng) }
  match each("restarts", "votes", "stands") {
    "restarts" => group.members[1].restart()
    "votes" => expect group.elect(0, [1])
    else => group.members[1].campaign()
  }

  term = group.members[1].term
  for _ in 0..min_election_ticks { _ = group.members[1].tick(edit rng) }
  expect group.members[1].term == term
}

fn Group.ticks_to_send(edit self, id: ServerId) -> Int {
  var ticks = 1
  while @members[id].tick(edit @rng).is_empty() { ticks += 1 }
  ticks
}

test "a leader sends a new entry or commit at once, and otherwise waits for its heartbeat" {
  var group = Group(3)
  expect group.elect(0, [1])
  group.exchange(0, [1])
  expect group.ticks_to_send(0) == 1
  expect group.ticks_to_send(0) == heartbeat_ticks
  group.members[0].propose(7)
  expect group.ticks_to_send(0) == 1
}

// A new range's first candidate gives the other servers time to apply the split.
test "a member that times out asks for votes at once, and one that's told to stand waits" {
  var group = Group(3)
  _ = group.ticks_to_send(0)
  expect group.members[0].term == 1 and group.members[0].silent_ticks == 0
  group.members[1].campaign()
  expect group.ticks_to_send(1) == heartbeat_ticks
}

test "a missing member is sent no entries until it answers, and then gets all that it lacks" {
  var group = Group(3)
  expect group.elect(0, [1, 2])
  for command in 0..100 {
    group.members[0].propose(command)
    group.exchange(0, [1])
  }

  if each(false, true) { group.members[0].compact(group.committed(0)) }
  group.members[0].propose(100)
  expect group.members[0].tick(edit group.rng).map(message => {
    if message.body is :append(_, entries, _) { entries.size } else { -1 }
  }) == [1, 0]

  for _ in 0..4 { group.exchange(0, [2]) }
  expect group.committed(2) == List.filled_by(101, command => Int(command))
}
