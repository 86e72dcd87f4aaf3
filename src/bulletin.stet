// Every meeting's roster as of one moment. Rosters only travel together, so a node that hears of a
// meeting taking some of a bridge or a destination also hears of those that gave it up.
import ./directory { Directory, MeetingId, Seat }
import ./meeting { Meeting, PersonId, RelayId }
import ./roster { Move, Roster }

pub type Bulletin {
  pub readonly directory: Frozen<Directory>,
  pub readonly version: Int = 0,
  pub readonly rosters: List<Frozen<Roster>>,  // One for each meeting.
}

pub fn Bulletin.new(directory: Frozen<Directory>, rosters: [Roster]) -> Bulletin {
  require rosters.all(roster => not roster.holds_room())

  Bulletin { directory, rosters: rosters.map(roster => Frozen.of(roster)) }
}

// Replaces one meeting's roster. Returns false if the meetings would then hold more of a bridge or
// a destination than there is.
pub fn Bulletin.revise(edit self, meeting: MeetingId, roster: Frozen<Roster>) -> Bool {
  var rosters = @rosters
  rosters[meeting] = roster
  for relay, site in @directory.everyone.sites {
    if held_share(rosters, relay) > site.bridge_kbps { return false }
    if site.capacity_kbps is some(capacity) and held_room(rosters, relay) > capacity {
      return false
    }
  }

  @rosters = rosters
  @version += 1
  true
}

// The kbps of this destination's bridge that the meetings hold.
pub fn held_share(rosters: [Frozen<Roster>], relay: RelayId) -> Int {
  rosters.sum(roster => roster.held_share(relay))
}

pub fn held_room(rosters: [Frozen<Roster>], relay: RelayId) -> Int {
  rosters.sum(roster => roster.held_room(relay))
}

// The kbps of this destination's bridge that no meeting holds.
pub fn Bulletin.free_share(self, relay: RelayId) -> Int {
  @meeting().sites[relay].bridge_kbps - held_share(@rosters, relay)
}

// Everyone, as though they were in one meeting.
pub fn Bulletin.meeting(self) -> read Meeting { @directory.everyone.value }

pub fn Bulletin.places_alike(self, other: Bulletin) -> Bool {
  @directory.ids().all(id => @rosters[id].placement == other.rosters[id].placement)
}

// From here on, people are numbered as they are among everyone, even in a Move.

pub fn Bulletin.move_in(self, meeting: MeetingId) -> Move? {
  move = try @rosters[meeting].move()
  Move { ..move, person: @directory.person_at(Seat { meeting, person: move.person }) }
}

// The move under way, if it's this person's.
pub fn Bulletin.move_of(self, person: PersonId) -> Move? {
  seat = @directory.seats[person]
  move = try @rosters[seat.meeting].move()
  if move.person == seat.person { Move { ..move, person } } else { none }
}

pub fn Bulletin.home(self, person: PersonId) -> RelayId {
  seat = @directory.seats[person]
  @rosters[seat.meeting].placement.home(seat.person)
}

pub fn Bulletin.is_on(self, person: PersonId, relay: RelayId) -> Bool {
  seat = @directory.seats[person]
  @rosters[seat.meeting].placement.is_on(seat.person, relay)
}

// The relay at the other end of the bridge that this person's meeting uses.
pub fn Bulletin.peer(self, person: PersonId, relay: RelayId) -> RelayId {
  @rosters[@directory.seats[person].meeting].placement.peer(relay)
}

pub fn Bulletin.crosses(self, speaker: PersonId, from: RelayId) -> Bool {
  seat = @directory.seats[speaker]
  roster = @rosters[seat.meeting]
  roster.placement.crosses(roster.meeting.value, seat.person, from)
}

// By the host.
pub fn Bulletin.is_muted(self, person: PersonId) -> Bool {
  seat = @directory.seats[person]
  @rosters[seat.meeting].muted.has(seat.person)
}

// For claims: this stream is sent to this relay, and watched at the other end of its bridge.
pub spec fn Bulletin.is_bridged(self, speaker: PersonId, from: RelayId) -> Bool {
  seat = @directory.seats.get(speaker) else return false
  roster = @rosters.get(seat.meeting) else return false
  roster.placement.is_bridged(roster.meeting.value, seat.person, from)
}
