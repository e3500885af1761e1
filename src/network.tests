import random

// Sends the numbers 0 to 999 at once, and returns those that arrive in this many ticks.
fn arrivals(loss: Percent, ticks: Size) -> List<Int> {
  var network = Network<Int>(loss), rng = random.new(1), arrived = List<Int>()
  for packet in 0..1000 { network.send(packet, edit rng) }
  for _ in 0..ticks { arrived.append(network.tick()) }
  arrived
}

test "with no loss, each packet arrives once and soon, but not in order" {
  arrived = arrivals(0, max_delay_ticks)
  expect arrived.sorted() == List.filled_by(1000, packet => packet) and not arrived.is_sorted()
  expect arrivals(0, 1000) == arrived
}

test "with loss, some packets never arrive, and some arrive again later" {
  arrived = arrivals(20, 1000)
  distinct = Set.of(arrived).size
  expect 750 < arrivals(20, max_delay_ticks).size < 850
  expect distinct < 900 and arrived.size > distinct + 100
}
