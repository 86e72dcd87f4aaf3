// Measures what a relay sends to its clients, from the packets themselves.
import ./bulletin { Bulletin }
import ./meeting { RelayId }
import ./messages { Packet }

// Each stream has one packet for each number, so the rates of the packets that share a number add
// up to the relay's rate, whatever delays they met on the way.
pub type CapacityMeter { relay: RelayId, bulletin: Frozen<Bulletin>, kbps_by_number: Map<Int, Int> }

pub fn CapacityMeter.new(relay: RelayId, bulletin: Frozen<Bulletin>) -> CapacityMeter {
  CapacityMeter { relay, bulletin, kbps_by_number: Map() }
}

// Returns false if these copies take the relay over its capacity.
pub fn CapacityMeter.record(
  edit self,
  packet: Packet,
  copies: Int,
  bulletin: Frozen<Bulletin>,
) -> Bool {
  capacity = bulletin.everyone().sites[@relay].capacity_kbps else return true
  if bulletin.version != @bulletin.version { @follow(bulletin) }
  edit kbps = @kbps_by_number.get_or_insert(packet.number, 0)
  kbps += copies * bulletin.everyone().people[packet.speaker].kbps
  kbps <= capacity
}

// A slow packet may go to someone who took the place of a watcher of a fast one with the same
// number. So the count starts again when someone leaves, and goes on through any other change.
fn CapacityMeter.follow(edit self, bulletin: Frozen<Bulletin>) {
  has_anyone_left = bulletin.everyone().person_ids().any(person => {
    @bulletin.is_on(person, @relay) and not bulletin.is_on(person, @relay)
  })

  if has_anyone_left { @kbps_by_number.clear() }
  @bulletin = bulletin
}
