// Every meeting's roster as of one moment. Rosters only travel together, so a node that hears of a
// meeting taking some of a bridge or a destination also hears of those that gave it up.
import ./directory { Directory, MeetingId, Seat }
import ./meeting { Meeting, PersonId, RelayId, source }
import ./roster { Move, Roster, uses_only_what_it_holds }

pub type Bulletin {
  pub readonly directory: Frozen<Directory>,
  pub readonly version: Int = 0,
  pub readonly rosters: List<Frozen<Roster>>,  // One for each meeting.
}
  // No bulletin overbooks a bridge or a destination, so neither does a relay with an outdated one.
  claim is_within_limits(@directory.everyone.value, @rosters)

pub fn Bulletin.new(directory: Frozen<Directory>, rosters: [Roster]) -> Bulletin {
  require rosters.all(roster => not roster.holds_room())

  Bulletin { directory, rosters: rosters.map(roster => Frozen.of(roster)) }
}

// Replaces one meeting's roster. Returns false if the meetings would then hold more of a bridge or
// a destination than there is.
pub fn Bulletin.revise(edit self, meeting: MeetingId, roster: Frozen<Roster>) -> Bool {
  // What the other meetings hold is never taken from them, and what's free is never refused.
  spec wanted = (old @rosters)[..meeting] + [roster] + (old @rosters)[meeting + 1..]
  claim result == is_within_limits(@directory.everyone.value, wanted)
  claim if result {
    identical(@rosters, wanted) and @version > old @version
  } else {
    identical(self, old self)
  }

  var rosters = @rosters
  rosters[meeting] = roster
  for relay, site in @directory.everyone.sites {
    if held_share(rosters, relay) > site.bridge_kbps { return false }
    if site.capacity_kbps is some(capacity) and held_room(rosters, relay) > capacity {
      return false
    }
  }

  @rosters = rosters
  @version += 1
  true
}

// The kbps of this destination's bridge that the meetings hold.
pub fn held_share(rosters: [Frozen<Roster>], relay: RelayId) -> Int {
  claim result == rosters.sum(roster => roster.share_of(relay))

  rosters.sum(roster => roster.held_share(relay))
}

pub fn held_room(rosters: [Frozen<Roster>], relay: RelayId) -> Int {
  claim result == rosters.sum(roster => roster.room_on(relay))

  rosters.sum(roster => roster.held_room(relay))
}

// The kbps of this destination's bridge that no meeting holds.
pub fn Bulletin.free_share(self, relay: RelayId) -> Int {
  @everyone().sites[relay].bridge_kbps - held_share(@rosters, relay)
}

// Everyone, as though they were in one meeting.
pub fn Bulletin.everyone(self) -> read Meeting { @directory.everyone.value }

pub fn Bulletin.places_alike(self, other: Bulletin) -> Bool {
  @directory.ids().all(id => @rosters[id].placement == other.rosters[id].placement)
}

// From here on, people are numbered as they are among everyone, even in a Move.

pub fn Bulletin.move_in(self, meeting: MeetingId) -> Move? {
  move = try @rosters[meeting].move()
  Move { ..move, person: @directory.person_at(Seat { meeting, person: move.person }) }
}

// The move under way, if it's this person's.
pub fn Bulletin.move_of(self, person: PersonId) -> Move? {
  seat = @directory.seats[person]
  move = try @rosters[seat.meeting].move()
  if move.person == seat.person { Move { ..move, person } } else { none }
}

pub fn Bulletin.home(self, person: PersonId) -> RelayId {
  seat = @directory.seats[person]
  @rosters[seat.meeting].placement.home(seat.person)
}

pub fn Bulletin.is_on(self, person: PersonId, relay: RelayId) -> Bool {
  claim result == @is_placed_on(person, relay)

  seat = @directory.seats[person]
  @rosters[seat.meeting].placement.is_on(seat.person, relay)
}

// The relay at the other end of the bridge that this person's meeting uses.
pub fn Bulletin.peer(self, person: PersonId, relay: RelayId) -> RelayId {
  @rosters[@directory.seats[person].meeting].placement.peer(relay)
}

pub fn Bulletin.crosses(self, speaker: PersonId, from: RelayId) -> Bool {
  seat = @directory.seats[speaker]
  roster = @rosters[seat.meeting]
  roster.placement.crosses(roster.meeting.value, seat.person, from)
}

// By the host.
pub fn Bulletin.is_muted(self, person: PersonId) -> Bool {
  seat = @directory.seats[person]
  @rosters[seat.meeting].muted.has(seat.person)
}

// For claims: this person's own roster has them on this relay.
pub spec fn Bulletin.is_placed_on(self, person: PersonId, relay: RelayId) -> Bool {
  seat = @directory.seats.get(person) else return false
  roster = @rosters.get(seat.meeting) else return false
  roster.placement.is_on(seat.person, relay)
}

// For claims: this stream is sent to this relay, and watched at the other end of its bridge.
pub spec fn Bulletin.is_bridged(self, speaker: PersonId, from: RelayId) -> Bool {
  seat = @directory.seats.get(speaker) else return false
  roster = @rosters.get(seat.meeting) else return false
  roster.placement.is_bridged(roster.meeting.value, seat.person, from)
}

// For claims: the shares fit each bridge, and the rooms each capacity.
spec fn is_within_limits(everyone: Meeting, rosters: [Frozen<Roster>]) -> Bool {
  every relay, site in everyone.sites {
    rosters.sum(roster => roster.share_of(relay)) <= site.bridge_kbps
      and if site.capacity_kbps is some(capacity) {
        rosters.sum(roster => roster.room_on(relay)) <= capacity
      }
  }
}

// The harm that shares and rooms are there to prevent: the streams of all the meetings together fit
// each direction of a bridge, and what their people watch fits its destination.
pub proof fn overloads_nothing(bulletin: Bulletin, relay: RelayId, from: RelayId) {
  require relay < bulletin.directory.everyone.sites.size and (from == source or from == relay)
  require every roster in bulletin.rosters { roster.meeting.is_watched_from_within() }

  spec site = bulletin.directory.everyone.sites[relay]
  claim bulletin.rosters.sum(roster => roster.load_on(relay, from)) <= site.bridge_kbps
  claim if site.capacity_kbps is some(capacity) {
    bulletin.rosters.sum(roster => roster.demand_on(relay)) <= capacity
  }

  prove every roster in bulletin.rosters {
    roster.load_on(relay, from) <= roster.share_of(relay)
      and roster.demand_on(relay) <= roster.room_on(relay)
  } by {
    uses_only_what_it_holds(roster.value, relay, from)
  }
}
