// Lets each packet through once. Copies come by paths with different delays, so a lower number may
// still be new after a higher one.
import ./meeting { PersonId }
import ./messages { Packet, packet_interval }

pub type RepeatFilter {
  window: Int,  // A packet that's further behind another than this is too late to be played.
  oldest: Int = 0,  // Lower numbers are too late, and have been forgotten.
  recent: Map<Int, Set<PersonId>> = Map(),  // For each number, whose packets have passed.
}

pub fn RepeatFilter.new(playout_delay: Duration) -> RepeatFilter {
  RepeatFilter { window: playout_delay.ms() / packet_interval.ms() }
}

// Returns whether the packet may go on.
pub fn RepeatFilter.pass(edit self, packet: Packet) -> Bool {
  claim result == (old self).is_new(packet)
  claim not @is_new(packet)

  // No other packet is shut out, unless this one shows that it's too late.
  claim every other: Packet {
    if other != packet and not @is_outdated(other, packet) {
      @is_new(other) == (old self).is_new(other)
    }
  }

  // Nothing that has been shut out is let in again.
  claim every other: Packet { (old self).is_new(other) or not @is_new(other) }

  if packet.number < @oldest { return false }
  if not @recent.get_or_insert(packet.number, Set()).add(packet.speaker) { return false }

  oldest = packet.number - @window
  if oldest > @oldest {
    @oldest = oldest
    @recent.retain((number, _) => number >= oldest)
  }

  true
}

// For claims: the packet hasn't passed, and isn't known to be too late.
pub spec fn RepeatFilter.is_new(self, packet: Packet) -> Bool {
  packet.number >= @oldest
    and not (@recent.get(packet.number) is some(speakers) and speakers.has(packet.speaker))
}

pub spec fn RepeatFilter.is_outdated(self, packet: Packet, newer: Packet) -> Bool {
  packet.number < newer.number - @window
}

test "a packet passes once, in any order, for as long as it could be played" {
  var filter = RepeatFilter(59ms)
  passes = [5, 3, 5, 4, 3, 2, 6, 3, 4].map(number => filter.pass(Packet { speaker: 0, number }))
  expect passes == [true, true, false, true, false, false, true, false, false]
  expect filter.pass(Packet { speaker: 1, number: 4 })
  expect filter.recent.keys().sorted() == [4, 5, 6]
}
