import random
import ./descriptor { whole_table }
import ./helpers { born_as, put_request }

// The leader of a group of one, which has applied three writes.
fn lone_leader() -> Replica {
  var replica = Replica(0, 1, first_snapshot(Range(whole_table(100))))
  replica.member.campaign()
  for key in [10, 20, 60] {
    replica.member.propose(:request(put_request(whole_table(100), key)))
  }

  _ = replica.apply_committed()
  replica
}

test "after a crash, the state is rebuilt from the snapshot and the log" {
  var replica = lone_leader()
  replica.compact_if_due(0)
  replica.member.propose(:request(put_request(whole_table(100), 70)))
  expect replica.apply_committed().map(applied => applied.index) == [5]

  replica.restart()
  expect replica.range.rows.keys() == [10, 20, 60]
  replica.member.campaign()
  expect not replica.may_plan()
  _ = replica.apply_committed()
  expect replica.range.rows.keys() == [10, 20, 60, 70] and replica.may_plan()
}

test "a split's entry is kept while its child is young" {
  var replica = lone_leader()
  replica.member.propose(:split(whole_table(100), 50))
  _ = replica.apply_committed()
  replica.compact_if_due(0)
  expect replica.member.log.base() == 0 and not replica.may_plan()

  replica.forget_children_and_compact([whole_table(100).halves(50).1.id()], 0)
  expect replica.member.log.base() == 5 and replica.may_plan()
}

test "a log isn't compacted while a committed entry has yet to be applied" {
  var replica = lone_leader()
  replica.member.propose(:split(whole_table(100), 50))
  _ = replica.apply_and_compact(0)
  (left, right) = whole_table(100).halves(50)
  replica.member.propose(:request(put_request(left, 30)))
  replica.forget_children_and_compact([right.id()], 0)
  expect replica.member.log.base() == 0

  _ = replica.apply_and_compact(0)
  expect replica.member.log.base() == 6 and replica.member.log.snapshot.state.rows.has(30)
}

test "a crash leaves just what a new replica would make of the same disk" {
  var replica = lone_leader()
  replica.member.propose(:split(whole_table(100), 50))
  (left, right) = whole_table(100).halves(50)
  replica.member.propose(:begin_merge(descriptor.Merge { left, right }))
  _ = replica.apply_committed()
  replica.time_merge()
  expect replica.young_children.size == 1 and replica.merging_ticks == 1

  replica.restart()
  expect replica == Replica { ..Replica(0, 1, replica.member.log.snapshot), member: replica.member }
}

// Wins an election in a group of three.
fn Replica.win(edit self) {
  @member.campaign()
  _ = @member.receive(raft.Message { from: 1, to: 0, term: @member.term, body: :vote })
}

test "a request whose entry another leader has dropped is proposed again" {
  var replica = Replica(0, 3, first_snapshot(Range(whole_table(100))))
  replica.win()
  for key in [10, 20, 30] { replica.propose_request(put_request(whole_table(100), key)) }

  entries: List<raft_log.Entry<Command>> = [raft_log.Entry { term: 2, command: none }]
  start = Position { term: 0, index: 0 }
  _ = replica.member.receive(raft.Message {
    from: 1,
    to: 0,
    term: 2,
    body: :append(start, entries, 0),
  })

  replica.win()

  request = put_request(whole_table(100), each(10, 30))
  replica.propose_request(request)
  expect replica.member.log.entries.filter_map(entry => entry.command) == [:request(request)]
}

// Proposes a merge with a range that's beyond the table's keys.
fn Replica.propose_merge(edit self, left: Descriptor) -> descriptor.Merge {
  merge = descriptor.Merge { left, right: born_as(100, 200, 1) }
  @member.propose(:begin_merge(merge))
  merge
}

test "a merge isn't overdue because the one before it was" {
  var replica = lone_leader()
  first = replica.propose_merge(whole_table(100))
  _ = replica.apply_committed()
  for _ in 0..100 { replica.time_merge() }

  // A replica that has lagged applies these all at once.
  replica.member.propose(:abort_merge(first))
  replica.member.propose(:finish_abort(first))
  second = replica.propose_merge(first.left.renewed())
  _ = replica.apply_committed()
  replica.time_merge()
  expect replica.range.status == :merging(second) and not replica.is_merge_overdue()
}

test "a merge is overdue just when that merge has been open for over 60 ticks" (seed: u32) {
  var rng = random.new(seed), replica = lone_leader(), ticks_open = 0
  for _ in 0..20 {
    for _ in 0..rng.below(5) {
      match copy replica.range.status {
        :merging(merge) => replica.member.propose(:abort_merge(merge))
        :aborting(merge) => replica.member.propose(:finish_abort(merge))
        else => _ = replica.propose_merge(replica.range.descriptor)
      }

      _ = replica.apply_committed()
      ticks_open = 0
    }

    for _ in 0..rng.below(100) {
      replica.time_merge()
      if replica.range.status is :merging(_) { ticks_open += 1 }
      expect replica.is_merge_overdue() == (ticks_open > 60)
    }
  }
}
