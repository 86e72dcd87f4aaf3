// Measures what a relay sends to its clients, from the packets themselves.
import ./meeting { RelayId }
import ./messages { Packet }
import ./roster { Roster }

// Each stream has one packet for each number, so the rates of the packets that share a number add
// up to the relay's rate, whatever delays they met on the way.
pub type CapacityMeter { relay: RelayId, roster: Frozen<Roster>, kbps_by_number: Map<Int, Int> }

pub fn CapacityMeter.new(relay: RelayId, roster: Frozen<Roster>) -> CapacityMeter {
  CapacityMeter { relay, roster, kbps_by_number: Map() }
}

// Returns false if these copies take the relay over its capacity.
pub fn CapacityMeter.record(
  edit self,
  packet: Packet,
  copies: Int,
  roster: Frozen<Roster>,
) -> Bool {
  capacity = roster.meeting.sites[@relay].capacity_kbps else return true
  if roster.version != @roster.version { @follow(roster) }
  edit kbps = @kbps_by_number.get_or_insert(packet.number, 0)
  kbps += copies * roster.meeting.people[packet.speaker].kbps
  kbps <= capacity
}

// A slow packet may go to someone who took the place of a watcher of a fast one with the same
// number. So the count starts again when someone leaves, and goes on through any other change.
fn CapacityMeter.follow(edit self, roster: Frozen<Roster>) {
  has_anyone_left = roster.meeting.everyone().any(person => {
    @roster.placement.is_on(person, @relay) and not roster.placement.is_on(person, @relay)
  })

  if has_anyone_left { @kbps_by_number.clear() }
  @roster = roster
}
