// What would be waiting at one end of a bridge that sends at exactly its limit. It runs on through
// every change of bulletin, and counts every packet, even a repeated one.
import ./bulletin { Bulletin }
import ./meeting { Kbps, PersonId, RelayId }
import ./messages { packet_interval }

pub type Backlog {
  limit_kbps: Kbps,
  burst: Duration,  // How far a steady stream can get ahead: one packet, and any jitter.
  bits: i128 = 0,
  measured_at: Duration = 0s,
  bulletin: Frozen<Bulletin>,
  settles_at: Duration = 0s,               // One burst after any placement last changed.
  streams: Set<PersonId> = Set(),          // Those that have crossed under these placements.
  earlier_streams: Set<PersonId> = Set(),  // Those that crossed under those before.
}

pub fn Backlog.new(bulletin: Frozen<Bulletin>, destination: RelayId) -> Backlog {
  Backlog {
    limit_kbps: bulletin.everyone().sites[destination].bridge_kbps,
    burst: packet_interval + bulletin.everyone().jitter,
    bulletin,
  }
}

pub fn Backlog.add(edit self, speaker: PersonId, bulletin: Frozen<Bulletin>, now: Duration) {
  if bulletin.version != @bulletin.version { @follow(bulletin, now) }

  // A stream that a step starts may come right behind the last packet of one that it stops, so
  // it's allowed one burst of its own.
  kbps = bulletin.everyone().people[speaker].kbps
  is_starting = @streams.add(speaker) and not @earlier_streams.has(speaker)
  allowance = if is_starting and now < @settles_at { bits_in(@burst, kbps) } else { 0 }

  sent = bits_in(now - @measured_at, @limit_kbps)
  @bits = max(@bits - sent - allowance, 0) + bits_in(packet_interval, kbps)
  @measured_at = now
}

fn Backlog.follow(edit self, bulletin: Frozen<Bulletin>, now: Duration) {
  if not bulletin.places_alike(@bulletin.value) {
    @settles_at = now + @burst
    @earlier_streams = replace(edit @streams, Set())
  }

  @bulletin = bulletin
}

// Streams that fit the limit never leave more than one burst waiting.
pub fn Backlog.is_too_long(self) -> Bool { @bits > bits_in(@burst, @limit_kbps) }

fn bits_in(time: Duration, kbps: Kbps) -> i128 { i128(time.ms()) * i128(kbps) }
