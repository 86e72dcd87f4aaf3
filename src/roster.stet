// The controller's decisions so far. Only the controller changes a roster, and the other nodes pass
// their copies on, so one that missed some signals catches up from whoever it hears next.
import ./meeting { Meeting, PersonId, RelayId, source }
import ./placement { Placement, closing_paths_adds_no_load, one_relay_needs_no_bridge }

// One attempt to move one person. Its id tells a late signal about an earlier attempt from news.
pub data Move { id: Int, person: PersonId, from: RelayId, to: RelayId }

pub type Roster {
  pub readonly meeting: Frozen<Meeting>,
  pub readonly version: Int = 0,
  pub readonly placement: Placement,
  pub readonly muted: Set<PersonId> = Set(),  // By the host.
  moves_begun: Int = 0,
}
  // No roster overloads the bridge, so neither does a relay that follows an outdated one.
  claim @placement.is_within_limit(@meeting.value)

  // Nor does one put more on the destination than it can serve.
  claim @placement.is_within_capacity(@meeting.value)

  // Nobody is on their way to a destination where a stream of theirs would be too late.
  claim if @placement.mover is some(person) and not @placement.moved.has(person) {
    @placement.keeps_rule_on_delay(@meeting.value, person)
      and @placement.silences_nobody(@meeting.value, person)
  }

  // Only the meeting's own people move, and never with the source as their destination.
  claim @placement.destination != source
  claim every person in @placement.moved { person < @meeting.people.size }

  // A mute survives every move.
  claim every method except [set_muted] { identical(@muted, old @muted) }

  // Every change makes a newer version.
  claim every method { identical(self, old self) or @version > old @version }

pub fn Roster.new(meeting: Frozen<Meeting>) -> Roster {
  require meeting.sites.size > 1

  Roster { meeting, placement: Placement { destination: 1 } }
}

pub fn Roster.move(self) -> Move? {
  person = try @placement.mover
  from = @placement.home(person)
  Move { id: @moves_begun, person, from, to: @placement.peer(from) }
}

pub fn Roster.is_source_empty(self) -> Bool { @placement.moved.size == @meeting.people.size }

// A meeting holds its room until it's all on the source with nobody moving.
pub fn Roster.holds_room(self) -> Bool {
  @placement.mover is not none or not @placement.moved.is_empty()
}

// And its share until it's all on one relay with nobody moving.
pub fn Roster.holds_share(self) -> Bool {
  @placement.mover is not none or (not @placement.moved.is_empty() and not @is_source_empty())
}

// In kbps. A meeting's share is the limit that its own roster keeps to.
pub fn Roster.held_share(self, relay: RelayId) -> Int {
  claim result == @share_of(relay)

  if @placement.destination == relay and @holds_share() {
    @meeting.sites[relay].bridge_kbps
  } else {
    0
  }
}

// In kbps. A lone meeting may move in part, and then holds all that there is.
pub fn Roster.held_room(self, relay: RelayId) -> Int {
  claim result == @room_on(relay)

  if @placement.destination != relay or not @holds_room() { return 0 }
  room = @meeting.room_kbps()
  if @meeting.sites[relay].capacity_kbps is some(capacity) { min(room, capacity) } else { room }
}

pub fn Roster.set_destination(edit self, destination: RelayId) {
  require source < destination < @meeting.sites.size
  require @placement.moved.is_empty() and @placement.mover is none

  @placement = Placement { destination }
  @version += 1
}

// Puts the person on both relays. Returns false if the bridge or the destination couldn't carry
// that, or the destination would be too slow. Whether a step back may be slow is up to the caller.
pub fn Roster.begin_move(edit self, person: PersonId) -> Bool {
  require @placement.mover is none
  spec wanted = Placement { ..old @placement, mover: person }
  claim result
    == (wanted.is_within_limit(@meeting.value)
      and wanted.is_within_capacity(@meeting.value)
      and (wanted.moved.has(person) or wanted.keeps_rule_on_delay(@meeting.value, person)))
  claim if result { @placement.mover == person } else { identical(self, old self) }

  during = Placement { ..@placement, mover: person }
  if not (during.moved.has(person) or during.has_fast_path(@meeting.value, person)) { return false }
  if not (during.fits_bridge(@meeting.value) and during.fits_destination(@meeting.value)) {
    return false
  }

  @placement = during
  @moves_begun += 1
  @version += 1
  true
}

// Closes the mover's old path.
pub fn Roster.finish_move(edit self) {
  // The mover changes sides, and nobody else does.
  claim @placement.mover is none and @placement.destination == (old @placement).destination
  claim every other: PersonId {
    @placement.moved.has(other)
      == ((old @placement).moved.has(other) != ((old @placement).mover == other))
  }

  person = @placement.mover else panic("only a move that's under way is finished")
  var moved = @placement.moved
  if not moved.add(person) { moved.retain(other => other != person) }
  settled = Placement { destination: @placement.destination, moved }
  proof closing_paths_adds_no_load(@meeting.value, @placement, settled)
  @placement = settled
  @version += 1
}

// Closes the mover's new path, and leaves them at home.
pub fn Roster.cancel_move(edit self) {
  settled = Placement { ..@placement, mover: none }
  proof closing_paths_adds_no_load(@meeting.value, @placement, settled)
  @placement = settled
  @version += 1
}

pub fn Roster.set_muted(edit self, person: PersonId, is_muted: Bool) {
  claim every other: PersonId {
    @muted.has(other) == if other == person { is_muted } else { (old @muted).has(other) }
  }

  if is_muted { @muted.add(person) } else { @muted.swap_remove(person) }
  @version += 1
}

// For claims: any step that's under way keeps the rule on delay, and silences no stream.
pub spec fn Roster.is_step_fast_enough(self) -> Bool {
  if @placement.mover is some(person) {
    @placement.keeps_rule_on_delay(@meeting.value, person)
      and @placement.silences_nobody(@meeting.value, person)
  }
}

// For claims: nobody is moving, and this many people have arrived.
spec fn Roster.rests_with(self, arrivals: Int) -> Bool {
  @placement.mover is none and @placement.moved.size == arrivals
}

pub spec fn Roster.share_of(self, relay: Int) -> Int {
  site = @meeting.sites.get(relay) else return 0
  is_on_one_relay = @rests_with(0) or @rests_with(@meeting.people.size)
  if relay != @placement.destination or is_on_one_relay { 0 } else { site.bridge_kbps }
}

pub spec fn Roster.room_on(self, relay: Int) -> Int {
  if relay != @placement.destination or @rests_with(0) { return 0 }
  room = @meeting.all_watched_kbps()
  if @meeting.sites.get(relay)?.capacity_kbps is some(capacity) and capacity < room {
    capacity
  } else {
    room
  }
}

// For claims: what this meeting sends from one end of this destination's bridge.
pub spec fn Roster.load_on(self, relay: RelayId, from: RelayId) -> Int {
  if relay == @placement.destination { @placement.load(@meeting.value, from) } else { 0 }
}

// For claims: what this destination sends to this meeting's people.
pub spec fn Roster.demand_on(self, relay: RelayId) -> Int {
  if relay == @placement.destination { @placement.demand(@meeting.value) } else { 0 }
}

pub proof fn uses_only_what_it_holds(roster: Roster, relay: RelayId, from: RelayId) {
  require roster.meeting.is_watched_from_within() and (from == source or from == relay)
  claim roster.load_on(relay, from) <= roster.share_of(relay)
  claim roster.demand_on(relay) <= roster.room_on(relay)

  spec placement = roster.placement
  spec count = roster.meeting.people.size
  if relay == placement.destination and (roster.rests_with(0) or roster.rests_with(count)) {
    pigeonhole_in_range(placement.moved.keys(), person => person, 0, count)
    one_relay_needs_no_bridge(roster.meeting.value, placement, from)
  }
}
