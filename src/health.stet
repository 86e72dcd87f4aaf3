// What the controller believes about the relays, going by when it last heard of each.
import ./meeting { RelayId, source }

pub type Health {
  pub readonly patience: Duration,
  relay_heard_at: List<Duration>,
  bridge_heard_at: List<Duration>,
  reported_at: Duration,  // When the source last spoke for itself, and not over a bridge.
  judged_at: Duration,    // Bridges are judged as of this news of the source's heartbeat.
}

// Every relay starts with the benefit of the doubt.
pub fn Health.new(relay_count: Size, patience: Duration, now: Duration) -> Health {
  Health {
    patience,
    relay_heard_at: List.filled(relay_count, now),
    bridge_heard_at: List.filled(relay_count, now),
    reported_at: now,
    judged_at: now,
  }
}

pub fn Health.note_alive(edit self, relay: RelayId, now: Duration) {
  @note_heard(relay, now)
  if relay == source {
    @reported_at = now
    @judged_at = now
  }
}

// Only the source sends probes, so a bridge that answers shows that the source works too.
pub fn Health.note_bridged(edit self, relay: RelayId, probed_at: Duration, now: Duration) {
  @note_heard(source, now)
  @bridge_heard_at[relay] = now

  // While the source speaks for itself, one bridge's delay has no say in when another has failed.
  if @reported_at < probed_at { @judged_at = now }
}

fn Health.note_heard(edit self, relay: RelayId, now: Duration) {
  // No bridge is to blame for the probes that a silent source didn't send.
  if relay == source and not @is_alive(source, now) {
    for edit time in @bridge_heard_at { time = now }
  }

  @relay_heard_at[relay] = now
}

pub fn Health.is_alive(self, relay: RelayId, now: Duration) -> Bool {
  now < @relay_heard_at[relay] + @patience
}

// Whether this destination answers, and has a working bridge if there's a source to bridge to.
pub fn Health.is_usable(self, relay: RelayId, now: Duration) -> Bool {
  is_bridged = @judged_at < @bridge_heard_at[relay] + @patience
  @is_alive(relay, now) and (is_bridged or not @is_alive(source, now))
}
