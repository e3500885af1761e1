// A group in which nothing could happen would meet the claims too, so this shows that things do.
import random
import ./descriptor { whole_table }

const first = Range(whole_table(100))
const split = Command.split(whole_table(100), 50)

// Runs one member's clock, and delivers what it and these members send each other, until its log
// has been committed by all of them.
fn Group.spread(edit self, leader: ServerId, reached: [ServerId]) {
  var rng = random.new(1), delivered = @sent.size
  for _ in 0..40 {
    @tick(leader, edit rng)
    while delivered < @sent.size {
      if reached.has(@sent[delivered].to) { @deliver(delivered) }
      delivered += 1
    }
  }

  expect reached.all(id => @members[id].commit == @members[leader].log.last().index)
}

test "a group commits, outlives its leader, and takes in a newcomer" {
  var group = Group(5, first)
  group.campaign(0)
  group.spread(0, [0, 1, 2])
  group.propose(0, split)
  group.spread(0, [0, 1, 2])
  expect group.members[1].commit == 2 and group.members[1].log.entry(2).command == split

  group.restart(0)
  group.compact(1, first)
  group.join(3, group.past.size - 1)
  expect group.members[0].commit == 0 and group.members[3].log.base() == 2

  group.campaign(3)
  group.spread(3, [0, 3, 4])
  expect group.members[4].log.base() == 2 and group.members[4].commit == 3

  // Every message comes again.
  for at in 0..group.sent.size { group.deliver(at) }
  expect group.members.map(member => member.commit) == [3; 5]
}
