// Decides where and when each meeting goes, when several share the bridges and the destinations.
import ./assignment { Assignment, assign }
import ./bulletin { Bulletin, held_room }
import ./controller { Controller }
import ./directory { Directory, MeetingId }
import ./meeting { RelayId }
import ./needs { Needs, all_room }

// What each meeting holds isn't kept here, since it follows from the bulletin.
pub type Turns {
  pub readonly needs: List<Needs>,
  called_off: Map<MeetingId, Int> = Map(),
  assignment: Assignment = Assignment {},       // The latest.
  pub readonly assignments_cut_short: Int = 0,  // In the whole run, even before a restart.
}

pub fn Turns.new(directory: Directory) -> Turns {
  Turns { needs: directory.meetings.map(meeting => Needs(meeting)) }
}

pub fn Turns.restart(edit self) {
  for meeting, _ in @called_off { @needs[meeting].rank(Map()) }
  @called_off.clear()
  @assignment = Assignment {}
}

// Gives a heartbeat to the controller of each meeting that may go on. Shares and room are counted
// from the bulletin as it was before any of that, so what one frees is free at the next heartbeat.
pub fn Turns.heartbeat(
  edit self,
  edit controllers: List<Controller>,
  bulletin: Bulletin,
  now: Duration,
) {
  @assignment =
    @assign_afresh(bulletin, (meeting, relay) => controllers[meeting].is_usable(relay, now))
  if @assignment.is_cut_short { @assignments_cut_short += 1 }
  var free = List.filled_by(bulletin.everyone().sites.size, relay => bulletin.free_share(relay))

  for meeting in bulletin.directory.ids().sorted_by(id => @called_off.get(id) else 0) {
    roster = bulletin.rosters[meeting]
    relay = if roster.holds_room() {
      roster.placement.destination
    } else {
      @assignment.destinations[meeting] else continue
    }

    wanted = if roster.holds_share() { 0 } else { @needs[meeting].share_kbps(relay) }
    if wanted > free[relay] { continue }

    edit controller = controllers[meeting]
    controller.heartbeat(now, relay)
    if roster.move() is not none and controller.roster.move() is none {
      @called_off.increment(meeting)
      @needs[meeting].rank(controller.failures)
    }

    // A meeting that has arrived only takes its share again if it has to go back.
    if controller.roster.holds_share() { free[relay] -= wanted }
  }
}

// Assigns the meetings that hold nothing, among the destinations that are open to them and the room
// that isn't held.
pub fn Turns.assign_afresh(
  self,
  bulletin: Bulletin,
  is_open: fn(MeetingId, RelayId) -> Bool,
) -> Assignment {
  var free = all_room(bulletin.everyone())
  for relay, edit kbps in free { kbps -= held_room(bulletin.rosters, relay) }
  requests = List.filled_by(@needs.size, meeting => {
    holds_nothing = not bulletin.rosters[meeting].holds_room()
    @needs[meeting].request(relay => holds_nothing and is_open(meeting, relay))
  })

  assign(requests, free, @assignment)
}
