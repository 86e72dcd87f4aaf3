// Who is on which relay, and what that asks of the bridge and the destination.
import ./delay { Transfer }
import ./meeting { Meeting, PersonId, RelayId, source }

pub data Placement {
  destination: RelayId,
  moved: Set<PersonId> = Set(),  // Those whose home is the destination, in order of arrival.
  mover: PersonId? = none,       // The one person who is on both relays.
}

// The relay that this person stays on if the move under way is called off.
pub fn Placement.home(self, person: PersonId) -> RelayId {
  if @moved.has(person) { @destination } else { source }
}

// The relay at the other end of the bridge.
pub fn Placement.peer(self, relay: RelayId) -> RelayId {
  if relay == source { @destination } else { source }
}

pub fn Placement.is_on(self, person: PersonId, relay: RelayId) -> Bool {
  // Everyone is on their home relay, the mover is on both ends of the bridge, and that's all.
  claim result
    == if @mover == person {
      relay == source or relay == @destination
    } else {
      relay == if @moved.has(person) { @destination } else { source }
    }

  relay == @home(person) or (@mover == person and relay == @peer(@home(person)))
}

// A stream crosses the bridge once, however many people watch it on the other side.
pub fn Placement.crosses(self, meeting: Meeting, speaker: PersonId, from: RelayId) -> Bool {
  claim result == @is_bridged(meeting, speaker, from)

  @is_on(speaker, from)
    and meeting.people[speaker].watchers.any(watcher => @is_on(watcher, @peer(from)))
}

// The kbps that this relay sends over the bridge.
pub fn Placement.bridge_load(self, meeting: Meeting, from: RelayId) -> Int {
  claim result == @load(meeting, from)

  var total = 0
  for speaker in 0..meeting.people.size {
    if @crosses(meeting, speaker, from) { total += meeting.people[speaker].reserved_kbps() }
  }

  total
}

pub fn Placement.fits_bridge(self, meeting: Meeting) -> Bool {
  claim result == @is_within_limit(meeting)

  limit = meeting.sites[@destination].bridge_kbps
  @bridge_load(meeting, source) <= limit and @bridge_load(meeting, @destination) <= limit
}

pub fn Placement.fits_destination(self, meeting: Meeting) -> Bool {
  claim result == @is_within_capacity(meeting)

  capacity = meeting.sites[@destination].capacity_kbps else return true
  var total = 0
  for person in 0..meeting.people.size {
    if @is_on(person, @destination) { total += meeting.demand_kbps(person) }
  }

  total <= capacity
}

// Whether this person has a link to the relay at the other end, and the rule on delay lets them go.
pub fn Placement.has_fast_path(self, meeting: Meeting, person: PersonId) -> Bool {
  claim result == @keeps_rule_on_delay(meeting, person)
  claim if result { @silences_nobody(meeting, person) }

  step = @step(person)
  meeting.people[person].delays.has(step.to)
    and delay.late_path(meeting, step, other => @moved.has(other)) is none
}

fn Placement.step(self, person: PersonId) -> Transfer {
  Transfer { person, to: @peer(@home(person)), destination: @destination }
}

// For claims: these two are about the step that takes this person to the other relay.
pub spec fn Placement.keeps_rule_on_delay(self, meeting: Meeting, person: PersonId) -> Bool {
  meeting.people.get(person) is some(mover)
    and mover.delays.has(@step(person).to)
    and delay.is_fast_enough(meeting, @step(person), other => @moved.has(other))
}

pub spec fn Placement.silences_nobody(self, meeting: Meeting, person: PersonId) -> Bool {
  delay.silences_nobody(meeting, @step(person), other => @moved.has(other))
}

// For claims: the total rate of the streams that are sent to this relay and watched on the other.
pub spec fn Placement.load(self, meeting: Meeting, from: RelayId) -> Int {
  range_list(0, meeting.people.size).sum(speaker => @load_of_stream(meeting, speaker, from))
}

spec fn Placement.load_of_stream(self, meeting: Meeting, speaker: Int, from: RelayId) -> Int {
  if @is_bridged(meeting, speaker, from) { meeting.counted_kbps(speaker) } else { 0 }
}

pub spec fn Placement.is_bridged(self, meeting: Meeting, speaker: Int, from: RelayId) -> Bool {
  person = meeting.people.get(speaker) else return false
  is_wanted = any watcher in person.watchers { @is_on(watcher, @peer(from)) }
  @is_on(speaker, from) and is_wanted
}

pub spec fn Placement.is_within_limit(self, meeting: Meeting) -> Bool {
  meeting.sites.get(@destination) is some(site)
    and @load(meeting, source) <= site.bridge_kbps
    and @load(meeting, @destination) <= site.bridge_kbps
}

// For claims: what's watched by everyone who is on the destination, including a mover.
pub spec fn Placement.demand(self, meeting: Meeting) -> Int {
  range_list(0, meeting.people.size).sum(person => {
    if @is_on(person, @destination) { meeting.watched_kbps(person) } else { 0 }
  })
}

pub spec fn Placement.is_within_capacity(self, meeting: Meeting) -> Bool {
  if meeting.sites.get(@destination)?.capacity_kbps is some(capacity) {
    @demand(meeting) <= capacity
  }
}

// Closing paths adds nothing to the bridge or the destination, so a move that fits can end either
// way.
pub proof fn closing_paths_adds_no_load(meeting: Meeting, before: Placement, after: Placement) {
  require after.destination == before.destination
  require every person: PersonId {
    every relay: RelayId {
      if after.is_on(person, relay) { before.is_on(person, relay) }
    }
  }

  claim after.load(meeting, source) <= before.load(meeting, source)
  claim after.load(meeting, after.destination) <= before.load(meeting, after.destination)
  claim after.demand(meeting) <= before.demand(meeting)
}

pub proof fn one_relay_needs_no_bridge(meeting: Meeting, placement: Placement, from: RelayId) {
  require meeting.is_watched_from_within()
  require placement.mover is none and placement.destination != source
  require placement.moved.is_empty()
    or every person in 0..meeting.people.size { placement.moved.has(person) }
  claim placement.load(meeting, from) == 0
}
