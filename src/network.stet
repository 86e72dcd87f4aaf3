// Decides what becomes of each message: how long it takes, and whether it's lost or repeated.
import random { Rng }
import ./meeting { Meeting, Node }
import ./scenario { Faults }

pub type Network { everyone: Frozen<Meeting>, faults: Faults, rng: Rng }

pub fn Network.new(everyone: Frozen<Meeting>, faults: Faults, seed: Int) -> Network {
  Network { everyone, faults, rng: random.new(seed) }
}

// The delay of each copy of a signal that arrives. A repeat comes up to five seconds late, which is
// long enough to outlast the move that it's about.
pub fn Network.signal_delays(edit self, from: Node, to: Node) -> List<Duration> {
  if @rng.chance(@faults.signal_loss) { return [] }
  delay = @delay(from, to)
  if not @rng.chance(@faults.signal_repeat) { return [delay] }
  [delay, delay + @up_to(5s)]
}

// None if the packet is lost.
pub fn Network.packet_delay(edit self, from: Node, to: Node) -> Duration? {
  if @rng.chance(@faults.packet_loss) { none } else { @delay(from, to) }
}

fn Network.delay(edit self, from: Node, to: Node) -> Duration {
  base = @everyone.delay_between(from, to) else panic("nodes only use links that exist")
  base + @up_to(@everyone.jitter)
}

fn Network.up_to(edit self, most: Duration) -> Duration {
  Duration.from_ms(@rng.between(0, most.ms()))
}
