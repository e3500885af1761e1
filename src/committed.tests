// A table in which nothing could happen would meet the claims too, so this shows that things do.
import ./helpers { put_request }

// Commits what the planner proposes from these states of the past.
fn CommittedTable.follow(edit self, own: Size, left: Size, right: Size, max_rows: MaxRows) {
  command = @proposal(own, left, right, max_rows, false) else panic("there's a step to take")
  expect @commit(@past[own].descriptor.start, command) is not :ignored
}

test "the planner's steps split a table and merge it again" {
  var table = CommittedTable(100)
  for key in [10, 60] {
    _ = table.commit(0, :request(put_request(whole_table(100), key)))
  }

  table.follow(own: 2, left: 0, right: 0, max_rows: 1)  // The halves are states 3 and 4.
  expect table.owner(59) == 0 and table.owner(60) == 60

  table.follow(own: 3, left: 0, right: 4, max_rows: 4)
  table.follow(own: 4, left: 5, right: 0, max_rows: 4)
  expect table.live[60].status is :frozen(_) and table.owner(60) == 60

  table.follow(own: 5, left: 0, right: 6, max_rows: 4)
  expect table.owner(99) == 0 and table.live[0].rows.keys() == [10, 60]

  var left_behind = copy table.past[6]
  request = Command.request(put_request(left_behind.descriptor, 70))
  expect table.commit_after_merge(edit left_behind, request) == :answered(:frozen)

  // The map takes the right half for gone once it has seen the merge, whatever it's shown later.
  right_half = table.past[4].descriptor.id()
  for at in 0..=6 { table.show(at) }
  expect not table.map.is_merged_away(right_half)
  table.show(7)
  table.show(6)
  expect table.map.is_merged_away(right_half)
}

test "an order splits a table" {
  var table = CommittedTable(100)
  command = table.ordered(:split(60), own: 0, right: 0) else panic("there's a step to take")
  _ = table.commit(0, command)
  expect table.owner(59) == 0 and table.owner(60) == 60
}
