// What the controller believes about the relays, going by when it last heard of each.
import ./meeting { RelayId, source }

pub type Health {
  pub readonly patience: Duration,
  heard_at: List<Duration>,
  bridged_at: List<Duration>,
}

// Every relay starts with the benefit of the doubt.
pub fn Health.new(relay_count: Size, patience: Duration, now: Duration) -> Health {
  Health {
    patience,
    heard_at: List.filled(relay_count, now),
    bridged_at: List.filled(relay_count, now),
  }
}

pub fn Health.note_alive(edit self, relay: RelayId, now: Duration) {
  // No bridge is to blame for the probes that a silent source didn't send.
  if relay == source and not @is_alive(source, now) {
    for edit time in @bridged_at { time = now }
  }

  @heard_at[relay] = now
}

pub fn Health.note_bridged(edit self, relay: RelayId, now: Duration) { @bridged_at[relay] = now }

pub fn Health.is_alive(self, relay: RelayId, now: Duration) -> Bool {
  now < @heard_at[relay] + @patience
}

// Whether this destination answers, and has a working bridge if there's a source to bridge to.
pub fn Health.is_usable(self, relay: RelayId, now: Duration) -> Bool {
  is_bridged = @heard_at[source] < @bridged_at[relay] + @patience
  @is_alive(relay, now) and (is_bridged or not @is_alive(source, now))
}
