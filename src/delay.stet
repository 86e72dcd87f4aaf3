// The rule on delay, for a step that takes one person to the other end of the bridge. `is_moved`
// says who is on the destination.
import ./meeting { Meeting, PersonId, RelayId, source }

// `to` is the destination, or the source for a step back.
pub data Transfer { person: PersonId, to: RelayId, destination: RelayId }

// The worst delay of a stream to or from the mover, if the step would put it over both the playout
// delay and its worst on the source.
pub fn late_path(meeting: Meeting, step: Transfer, is_moved: fn(PersonId) -> Bool) -> Duration? {
  claim (result is none) == is_fast_enough(meeting, step, is_moved)

  // No step that's allowed silences a stream that could be played on the source.
  claim if result is none { silences_nobody(meeting, step, is_moved) }

  Transfer { person, to, destination } = step
  mover = meeting.people[person]
  own_hop = hop(meeting, person, to)
  bridge = meeting.sites[destination].bridge_delay + meeting.jitter
  others = mover.watches + mover.watchers
  for at, other in others {
    invariant every earlier in others[..at] {
      not is_too_slow(meeting, step, earlier, is_moved(earlier))
        and stays_playable(meeting, step, earlier, is_moved(earlier))
    }

    home = if is_moved(other) { destination } else { source }
    delay = own_hop + hop(meeting, other, home) + if home == to { 0s } else { bridge }
    if delay <= meeting.playout_delay { continue }

    // A stream that was always too late on the source is no reason to stay.
    least_on_source = meeting.link_delay(person, source) + meeting.link_delay(other, source)
    if least_on_source > meeting.playout_delay { continue }

    if delay > hop(meeting, person, source) + hop(meeting, other, source) { return delay }
  }

  none
}

fn hop(meeting: Meeting, person: PersonId, relay: RelayId) -> Duration {
  meeting.link_delay(person, relay) + meeting.jitter
}

// For claims: the rule itself.
pub spec fn is_fast_enough(
  meeting: Meeting,
  step: Transfer,
  is_moved: fn(PersonId) -> Bool,
) -> Bool {
  mover = meeting.people.get(step.person) else return false
  every other in mover.watches + mover.watchers {
    not is_too_slow(meeting, step, other, is_moved(other))
  }
}

// For claims: the harm that the rule is there to prevent. After the step, each stream to or from
// the mover that could be played on the source still can be.
pub spec fn silences_nobody(
  meeting: Meeting,
  step: Transfer,
  is_moved: fn(PersonId) -> Bool,
) -> Bool {
  mover = meeting.people.get(step.person) else return false
  every other in mover.watches + mover.watchers {
    stays_playable(meeting, step, other, is_moved(other))
  }
}

spec fn is_too_slow(meeting: Meeting, step: Transfer, other: PersonId, is_moved: Bool) -> Bool {
  home = if is_moved { step.destination } else { source }
  before = least_delay(meeting, step, (step.person, source), (other, source)) else return false
  after = least_delay(meeting, step, (step.person, step.to), (other, home)) else return true
  worst = after + meeting.jitter * if home == step.to { 2 } else { 3 }
  before <= meeting.playout_delay
    and worst > meeting.playout_delay
    and worst > before + meeting.jitter * 2
}

spec fn stays_playable(meeting: Meeting, step: Transfer, other: PersonId, is_moved: Bool) -> Bool {
  home = if is_moved { step.destination } else { source }
  if is_on_time(meeting, least_delay(meeting, step, (step.person, source), (other, source))) {
    is_on_time(meeting, least_delay(meeting, step, (step.person, step.to), (other, home)))
  }
}

spec fn is_on_time(meeting: Meeting, delay: Duration?) -> Bool {
  delay is some(time) and time <= meeting.playout_delay
}

// How long a packet that meets no jitter takes between two people on these relays, if it has a way.
spec fn least_delay(
  meeting: Meeting,
  step: Transfer,
  a: (PersonId, RelayId),
  b: (PersonId, RelayId),
) -> Duration? {
  up = try meeting.people.get(a.0)?.delays.get(a.1)
  down = try meeting.people.get(b.0)?.delays.get(b.1)
  site = try meeting.sites.get(step.destination)
  up + down + if a.1 == b.1 { 0s } else { site.bridge_delay }
}
