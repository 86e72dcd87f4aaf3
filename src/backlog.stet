// What would be waiting at one end of a bridge that sends at exactly its limit. It runs on through
// every change of roster, and counts every packet, even a repeated one.
import ./meeting { Kbps, PersonId }
import ./messages { packet_interval }
import ./placement { Placement }
import ./roster { Roster }

pub type Backlog {
  limit_kbps: Kbps,
  burst: Duration,  // How far a steady stream can get ahead: one packet, and any jitter.
  bits: i128 = 0,
  measured_at: Duration = 0s,
  version: Int,
  placement: Placement,
  settles_at: Duration = 0s,               // One burst after the placement last changed.
  streams: Set<PersonId> = Set(),          // Those that have crossed under this placement.
  earlier_streams: Set<PersonId> = Set(),  // Those that crossed under the one before.
}

pub fn Backlog.new(roster: Roster) -> Backlog {
  Backlog {
    limit_kbps: roster.meeting.sites[roster.placement.destination].bridge_kbps,
    burst: packet_interval + roster.meeting.jitter,
    version: roster.version,
    placement: roster.placement,
  }
}

pub fn Backlog.add(edit self, speaker: PersonId, roster: Roster, now: Duration) {
  if roster.version != @version and roster.placement != @placement {
    @placement = roster.placement
    @settles_at = now + @burst
    @earlier_streams = replace(edit @streams, Set())
  }

  // A stream that a step starts may come right behind the last packet of one that it stops, so
  // it's allowed one burst of its own.
  kbps = roster.meeting.people[speaker].kbps
  is_starting = @streams.add(speaker) and not @earlier_streams.has(speaker)
  allowance = if is_starting and now < @settles_at { bits_in(@burst, kbps) } else { 0 }

  sent = bits_in(now - @measured_at, @limit_kbps)
  @bits = max(@bits - sent - allowance, 0) + bits_in(packet_interval, kbps)
  @measured_at = now
  @version = roster.version
}

// Streams that fit the limit never leave more than one burst waiting.
pub fn Backlog.is_too_long(self) -> Bool { @bits > bits_in(@burst, @limit_kbps) }

fn bits_in(time: Duration, kbps: Kbps) -> i128 { i128(time.ms()) * i128(kbps) }
