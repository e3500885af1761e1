import ./range { Answer }

const right_half = whole_table(100).halves(50).1

fn writing_client() -> Client {
  var client = Client(0, 3, 100)
  client.start(Operation { key: 70, action: :put(1) })
  client
}

fn Client.next_send(edit self) -> (ServerId, Request) {
  loop {
    if @tick() is some(send) { return send }
  }
}

fn reply_of(sequence: Sequence, answer: Answer?) -> Reply {
  Reply { client: 0, sequence, answer, owner: right_half, leader: 0 }
}

test "a request with no reply goes to each server in turn" {
  var client = writing_client()
  (first, request) = client.next_send()
  expect first == 1 and client.tick() is none
  expect client.next_send() == (2, request)
  expect client.next_send() == (0, request)
}

test "a refused operation is sent again, to where the reply says" {
  var client = writing_client()
  request = client.next_send().1
  expect not client.receive(reply_of(1, each(Answer.stale_map, :frozen)))
  expect client.next_send() == (0, Request { ..request, range: right_half.id(), generation: 2 })
  expect client.receive(reply_of(1, :written)) and client.is_idle()
}

test "a late reply to an earlier operation finishes nothing" {
  var client = writing_client()
  expect client.receive(reply_of(1, :written))
  expect not client.receive(reply_of(1, :written))
  client.start(Operation { key: 70, action: :delete })
  expect not client.receive(reply_of(1, :written))
}
