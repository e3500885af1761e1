// A simulated network, which delays, reorders, loses and repeats what's sent.
import random { Rng }

const max_delay_ticks = 3

// A repeat can come after the range that it was meant for has split or merged more than once.
pub const max_repeat_delay_ticks = 400

pub type Percent = Int where 0 <= it <= 100

pub type Network<Packet: Copy> {
  // This share of packets is lost. The same share, chosen apart from those, has a copy come late.
  pub loss: Percent,
  pub readonly sent: Size = 0,
  due: List<List<Packet>>,  // A ring, with a list for each tick.
  now: Size = 0,
}

pub fn Network.new<Packet: Copy>(loss: Percent) -> Network<Packet> {
  Network { loss, due: List.filled(max_repeat_delay_ticks + 1, List<Packet>()) }
}

pub fn Network.send(edit self, take packet: Packet, edit rng: Rng) {
  @sent += 1
  if rng.below(100) < @loss { @deliver_in(rng.between(1, max_repeat_delay_ticks), packet) }
  if rng.below(100) >= @loss { @deliver_in(rng.between(1, max_delay_ticks), packet) }
}

// Moves on by a tick, and returns the packets that arrive.
pub fn Network.tick(edit self) -> List<Packet> {
  @now = (@now + 1) % @due.size
  replace(edit @due[@now], [])
}

fn Network.deliver_in(edit self, ticks: Size, take packet: Packet) {
  @due[(@now + ticks) % @due.size].push(packet)
}
