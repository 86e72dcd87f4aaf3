// The controller's node. It has a Controller for each meeting, and publishes their rosters
// together. With several meetings, it decides where each goes and when.
import ./assignment { Assignment, assign }
import ./bulletin { Bulletin, held_room }
import ./controller { Controller, patience_for }
import ./directory { Directory, MeetingId }
import ./meeting { Meeting, PersonId, RelayId }
import ./messages { Signal, ToController }
import ./needs { Needs, all_room }
import ./planner
import ./roster { Move, Roster }

pub type Dispatcher {
  pub readonly bulletin: Bulletin,  // Kept on disk. What each meeting holds follows from it.
  pub readonly controllers: List<Controller>,
  pub readonly needs: List<Needs> = [],  // This and the rest are only for a scenario's `meetings`.
  called_off: Map<MeetingId, Int> = Map(),
  assignment: Assignment = Assignment {},
  pub readonly was_cut_short: Bool = false,  // For the report: some assignment's search gave up.
}
  // Nodes tell bulletins apart by their versions, even across a restart.
  claim every method {
    identical(@bulletin, old @bulletin) or @bulletin.version > (old @bulletin).version
  }

pub fn Dispatcher.new(directory: Frozen<Directory>) -> Dispatcher {
  needs = if directory.is_lone() { [] } else { directory.meetings.map(meeting => Needs(meeting)) }
  rosters = if directory.is_lone() {
    [lone_roster(directory.everyone)]
  } else {
    needs.map(one => Roster(one.within_shares))
  }

  patience = patience_for(directory.everyone.value)
  controllers = rosters.map(roster => Controller(roster, patience, 0s))
  Dispatcher { bulletin: Bulletin(directory, rosters), controllers, needs }
}

// This names the planned destination, so that a report does even if the controller never runs.
fn lone_roster(meeting: Frozen<Meeting>) -> Roster {
  var roster = Roster(meeting)
  roster.set_destination(planner.first_plan(meeting).destination)
  roster
}

pub fn Dispatcher.restart(edit self, now: Duration) {
  for edit controller in @controllers { controller.restart(now) }
  for meeting, _ in @called_off { @needs[meeting].rank(Map()) }
  @called_off.clear()
  @assignment = Assignment {}
}

pub fn Dispatcher.set_muted(edit self, person: PersonId, is_muted: Bool) {
  seat = @bulletin.directory.seats[person]
  @controllers[seat.meeting].set_muted(seat.person, is_muted)
  @publish(seat.meeting)
}

pub fn Dispatcher.heartbeat(edit self, now: Duration) -> List<Signal> {
  if @bulletin.directory.is_lone() {
    @controllers[0].heartbeat(now)
    @publish(0)
  } else {
    @take_turns(now)
  }

  bulletin = Frozen.of(@bulletin)
  var signals = List.filled_by(
    bulletin.everyone().sites.size,
    relay => Signal.to_relay(relay, :update(bulletin)),
  )
  for meeting in 0..@controllers.size {
    move = bulletin.move_in(meeting) else continue
    signals.push(:to_client(move.person, :update(bulletin)))
  }

  signals
}

// Shares and room are counted before any meeting's turn, so what one frees is free at the next
// heartbeat.
fn Dispatcher.take_turns(edit self, now: Duration) {
  @assignment = @assign_afresh((meeting, relay) => @controllers[meeting].is_usable(relay, now))
  if @assignment.is_cut_short { @was_cut_short = true }
  var free = List.filled_by(@bulletin.everyone().sites.size, relay => @bulletin.free_share(relay))

  for meeting in @bulletin.directory.ids().sorted_by(id => @called_off.get(id) else 0) {
    roster = @bulletin.rosters[meeting]
    relay = if roster.holds_room() {
      roster.placement.destination
    } else {
      @assignment.destinations[meeting] else continue
    }

    wanted = if roster.holds_share() { 0 } else { @needs[meeting].share_kbps(relay) }
    if wanted > free[relay] { continue }

    // A meeting that has arrived only takes its share again if it has to go back.
    @take_turn(meeting, relay, now)
    if @bulletin.rosters[meeting].holds_share() { free[relay] -= wanted }
  }
}

fn Dispatcher.take_turn(edit self, meeting: MeetingId, destination: RelayId, now: Duration) {
  edit controller = @controllers[meeting]
  was_moving = controller.roster.move() is not none
  controller.heartbeat(now, destination)
  if was_moving and controller.roster.move() is none {
    @called_off.increment(meeting)
    @needs[meeting].rank(controller.failures)
  }

  @publish(meeting)
}

// Assigns the meetings that hold nothing, among the destinations that are open to them and the room
// that isn't held.
pub fn Dispatcher.assign_afresh(self, is_open: fn(MeetingId, RelayId) -> Bool) -> Assignment {
  var free = all_room(@bulletin.everyone())
  for relay, edit kbps in free { kbps -= held_room(@bulletin.rosters, relay) }
  requests = List.filled_by(@needs.size, meeting => {
    holds_nothing = not @bulletin.rosters[meeting].holds_room()
    @needs[meeting].request(relay => holds_nothing and is_open(meeting, relay))
  })

  assign(requests, free, @assignment)
}

// Every meeting's controller hears each sign of life, so they agree on which relays work.
pub fn Dispatcher.receive(edit self, signal: ToController, now: Duration) {
  match signal {
    :alive(relay, beat) => for edit controller in @controllers {
      controller.receive(:alive(relay, beat), now)
    }
    :bridged(relay, probe, beat) => for meeting, edit controller in @controllers {
      controller.receive(:bridged(relay, probe.rosters[meeting].move(), beat), now)
    }
    :confirmed(move, beat) => {
      seat = @bulletin.directory.seats[move.person]
      within_meeting = Move { ..move, person: seat.person }
      @controllers[seat.meeting].receive(:confirmed(within_meeting, beat), now)
      @publish(seat.meeting)
    }
  }
}

fn Dispatcher.publish(edit self, meeting: MeetingId) {
  roster = @controllers[meeting].roster
  if roster.version == @bulletin.rosters[meeting].version { return }
  if not @bulletin.revise(meeting, Frozen.of(roster)) {
    panic("a meeting took more of a bridge or a destination than was free")
  }
}
