// Measures the bridge from the packets that are put on it, without asking the roster what it
// expects.
import ./backlog { Backlog }
import ./bulletin { Bulletin }
import ./meeting { PersonId, RelayId, source }
import ./messages { Packet, packet_interval }

pub data Direction { from: RelayId, to: RelayId }

// Streams have steady rates and only start or stop when the relay gets a new bulletin. So its rate
// is the total of the streams that it has bridged under its present one. The backlog covers what
// happens across a change.
pub type Meter {
  pub readonly packets: Int = 0,
  pub readonly bits: Int = 0,
  pub readonly peak_kbps: Int = 0,
  pub readonly limit_kbps: Int,
  version: Int,
  streams: Set<PersonId> = Set(),
  backlog: Backlog,
}

pub type Traffic { pub readonly meters: Map<Direction, Meter> }

pub fn Traffic.new() -> Traffic { Traffic { meters: Map() } }

pub fn Traffic.record(
  edit self,
  packet: Packet,
  from: RelayId,
  bulletin: Frozen<Bulletin>,
  now: Duration,
) {
  people = bulletin.everyone().people
  destination = bulletin.peer(packet.speaker, source)
  limit_kbps = bulletin.everyone().sites[destination].bridge_kbps
  direction = Direction { from, to: bulletin.peer(packet.speaker, from) }
  edit meter = @meters.get_or_insert_by(direction, () => {
    Meter { limit_kbps, version: bulletin.version, backlog: Backlog(bulletin, destination) }
  })

  meter.backlog.add(packet.speaker, bulletin, now)
  meter.packets += 1
  meter.bits += people[packet.speaker].kbps * packet_interval.ms()

  if meter.version != bulletin.version { meter.streams.clear() }
  meter.version = bulletin.version
  if meter.streams.add(packet.speaker) {
    meter.peak_kbps =
      max(meter.peak_kbps, meter.streams.keys().sum(speaker => Int(people[speaker].kbps)))
  }
}

pub fn Traffic.is_overloaded(self) -> Bool {
  @meters.any((_, meter) => meter.peak_kbps > meter.limit_kbps or meter.backlog.is_too_long())
}
