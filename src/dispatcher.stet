// The controller's node. It has a Controller for each meeting, and publishes their rosters
// together.
import ./bulletin { Bulletin }
import ./controller { Controller, patience_for }
import ./directory { Directory, MeetingId }
import ./meeting { PersonId }
import ./messages { Signal, ToController }
import ./planner
import ./roster { Move, Roster }
import ./turns { Turns }

// A scenario's `participants` are a lone meeting, which has the relays to itself. It chooses its
// own destination, and may move in part. Its `meetings` take turns, and each moves whole or stays.
// Only this file and verdict.stet, for the reports, ask which a scenario has.
pub type Mode = lone | shared(Turns)

pub type Dispatcher {
  pub readonly bulletin: Bulletin,  // Kept on disk. What each meeting holds follows from it.
  pub readonly controllers: List<Controller>,
  pub readonly mode: Mode,
}
  // Nodes tell bulletins apart by their versions, even across a restart.
  claim every method {
    identical(@bulletin, old @bulletin) or @bulletin.version > (old @bulletin).version
  }

pub fn Dispatcher.new(directory: Frozen<Directory>) -> Dispatcher {
  mode: Mode = if directory.is_lone() { :lone } else { :shared(Turns(directory.value)) }
  rosters = mode.first_rosters(directory.value)
  patience = patience_for(directory.everyone.value)
  controllers = rosters.map(roster => Controller(roster, patience, 0s))
  Dispatcher { bulletin: Bulletin(directory, rosters), controllers, mode }
}

fn Mode.first_rosters(self, directory: Directory) -> List<Roster> {
  match self {
    // This names the planned destination, so that a report does even if the controller never runs.
    :lone => {
      var roster = Roster(directory.everyone)
      roster.set_destination(planner.first_plan(directory.everyone).destination)
      [roster]
    }
    :shared(turns) => turns.needs.map(needs => Roster(needs.within_shares))
  }
}

pub fn Dispatcher.restart(edit self, now: Duration) {
  for edit controller in @controllers { controller.restart(now) }
  if edit @mode is :shared(turns) { turns.restart() }
}

pub fn Dispatcher.set_muted(edit self, person: PersonId, is_muted: Bool) {
  seat = @bulletin.directory.seats[person]
  @controllers[seat.meeting].set_muted(seat.person, is_muted)
  @publish(seat.meeting)
}

pub fn Dispatcher.heartbeat(edit self, now: Duration) -> List<Signal> {
  match edit @mode {
    :lone => @controllers[0].heartbeat(now)
    :shared(turns) => turns.heartbeat(edit @controllers, @bulletin, now)
  }

  for meeting in 0..@controllers.size { @publish(meeting) }

  bulletin = Frozen.of(@bulletin)
  var signals = List.filled_by(
    bulletin.everyone().sites.size,
    relay => Signal.to_relay(relay, :update(bulletin)),
  )
  for meeting in 0..@controllers.size {
    move = bulletin.move_in(meeting) else continue
    signals.push(:to_client(move.person, :update(bulletin)))
  }

  signals
}

// Every meeting's controller hears each sign of life, so they agree on which relays work.
pub fn Dispatcher.receive(edit self, signal: ToController, now: Duration) {
  match signal {
    :alive(relay, beat) => for edit controller in @controllers {
      controller.receive(:alive(relay, beat), now)
    }
    :bridged(relay, probe, beat) => for meeting, edit controller in @controllers {
      controller.receive(:bridged(relay, probe.rosters[meeting].move(), beat), now)
    }
    :confirmed(move, beat) => {
      seat = @bulletin.directory.seats[move.person]
      within_meeting = Move { ..move, person: seat.person }
      @controllers[seat.meeting].receive(:confirmed(within_meeting, beat), now)
      @publish(seat.meeting)
    }
  }
}

fn Dispatcher.publish(edit self, meeting: MeetingId) {
  roster = @controllers[meeting].roster
  if roster.version == @bulletin.rosters[meeting].version { return }
  if not @bulletin.revise(meeting, Frozen.of(roster)) {
    panic("a meeting took more of a bridge or a destination than was free")
  }
}
