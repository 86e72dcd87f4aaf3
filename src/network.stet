// Decides what becomes of each message: how long it takes, and whether it's lost or repeated.
import random { Rng }
import ./meeting { Meeting, Node }
import ./messages { Frame, Signal }
import ./scenario { Faults }

// Blanks and catch-ups have dice of their own, so they don't change the luck of the rest of a run.
pub type Network {
  everyone: Frozen<Meeting>,
  faults: Faults,
  dice: Rng,
  blank_dice: Rng,
  catch_up_dice: Rng,
}

pub fn Network.new(everyone: Frozen<Meeting>, faults: Faults, seed: Int) -> Network {
  Network {
    everyone,
    faults,
    dice: random.new(seed),
    blank_dice: random.new(~seed),
    catch_up_dice: random.new(seed ^ Int.max_value()),
  }
}

// The delay of each copy of a signal that arrives. A repeat comes up to five seconds late, which is
// long enough to outlast the move that it's about.
pub fn Network.signal_delays(edit self, signal: Signal, from: Node) -> List<Duration> {
  edit dice = if signal is :to_relay(_, :catch_up(_)) { @catch_up_dice } else { @dice }
  if dice.chance(@faults.signal_loss) { return [] }
  delay = link_delay(@everyone.value, from, signal.recipient(), edit dice)
  if not dice.chance(@faults.signal_repeat) { return [delay] }
  [delay, delay + up_to(5s, edit dice)]
}

// None if the frame is lost.
pub fn Network.frame_delay(edit self, frame: Frame, from: Node, to: Node) -> Duration? {
  edit dice = if frame.is_blank { @blank_dice } else { @dice }
  if dice.chance(@faults.packet_loss) { return none }
  link_delay(@everyone.value, from, to, edit dice)
}

fn link_delay(everyone: Meeting, from: Node, to: Node, edit dice: Rng) -> Duration {
  base = everyone.delay_between(from, to) else panic("nodes only use links that exist")
  base + up_to(everyone.jitter, edit dice)
}

fn up_to(most: Duration, edit dice: Rng) -> Duration {
  Duration.from_ms(dice.between(0, most.ms()))
}
