// What the nodes send each other. Any signal may be lost, repeated or overtaken, so each one states
// a fact that's safe to hear again, and its sender repeats it on every heartbeat. A sign of life
// or a confirmation has the time of the heartbeat that it stems from, since it says nothing of any
// later one.
import ./bulletin { Bulletin }
import ./meeting { Node, PersonId, RelayId }
import ./roster { Move }

pub const heartbeat_interval = 100ms
pub const packet_interval = 20ms

// Packets are numbered by the meeting's clock, so a client that restarts never reuses a number.
pub data Packet { speaker: PersonId, number: Int }

// One copy of a packet on its way. A relay that knows of a mute sends a blank in the packet's
// place, which has no sound or picture. That's how a watcher knows not to play what other relays,
// which haven't heard yet, are still sending.
pub data Frame {
  packet: Packet,
  version: Int,  // Of the bulletin that blanked it, or else of the newest that let it through.
  is_blank: Bool = false,
}

pub type ToClient =
  | update(Frozen<Bulletin>)                            // From the controller.
  | welcome(RelayId, Frozen<Bulletin>, beat: Duration)  // This relay has a session for the client.

pub type ToRelay =
  | update(Frozen<Bulletin>)                           // From the controller.
  | hello(PersonId, Frozen<Bulletin>, beat: Duration)  // This client wants a session.
  | probe(Frozen<Bulletin>, beat: Duration)            // From the source, over the bridge.
  | catch_up(Frozen<Bulletin>)                         // Back to a source whose probe was behind.

pub type ToController =
  | alive(RelayId, beat: Duration)
  | bridged(RelayId, Frozen<Bulletin>, beat: Duration)  // A probe got here, with this bulletin.
  | confirmed(Move, beat: Duration)  // The mover has been welcomed by their new relay.

pub type Signal =
  | to_client(PersonId, ToClient)
  | to_relay(RelayId, ToRelay)
  | to_controller(ToController)

pub fn Signal.recipient(self) -> Node {
  match self {
    :to_client(person, _) => :client(person)
    :to_relay(relay, _) => :relay(relay)
    :to_controller(_) => :controller
  }
}
