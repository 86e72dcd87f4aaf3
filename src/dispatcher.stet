// The controller's node. It has a Controller for each meeting, and publishes their rosters
// together.
import ./bulletin { Bulletin }
import ./controller { Controller }
import ./directory { Directory, MeetingId }
import ./meeting { PersonId }
import ./messages { Signal, ToController }
import ./planner
import ./roster { Move, Roster }

pub type Dispatcher {
  pub readonly bulletin: Bulletin,  // Kept on disk.
  pub readonly controllers: List<Controller>,
}

pub fn Dispatcher.new(directory: Frozen<Directory>) -> Dispatcher {
  // This names the planned destination, so that a report does even if the controller never runs.
  var roster = Roster(directory.everyone)
  roster.set_destination(planner.first_plan(directory.everyone).destination)
  Dispatcher { bulletin: Bulletin(directory, [roster]), controllers: [Controller(roster, 0s)] }
}

pub fn Dispatcher.restart(edit self, now: Duration) {
  for edit controller in @controllers { controller.restart(now) }
}

pub fn Dispatcher.set_muted(edit self, person: PersonId, is_muted: Bool) {
  seat = @bulletin.directory.seats[person]
  @controllers[seat.meeting].set_muted(seat.person, is_muted)
  @publish(seat.meeting)
}

pub fn Dispatcher.heartbeat(edit self, now: Duration) -> List<Signal> {
  @controllers[0].heartbeat(now)
  @publish(0)

  bulletin = Frozen.of(@bulletin)
  var signals = List.filled_by(
    bulletin.meeting().sites.size,
    relay => Signal.to_relay(relay, :update(bulletin)),
  )
  for meeting in 0..@controllers.size {
    move = bulletin.move_in(meeting) else continue
    signals.push(:to_client(move.person, :update(bulletin)))
  }

  signals
}

// Every meeting's controller hears each sign of life, so they agree on which relays work.
pub fn Dispatcher.receive(edit self, signal: ToController, now: Duration) {
  match signal {
    :alive(relay, beat) => for edit controller in @controllers {
      controller.receive(:alive(relay, beat), now)
    }
    :bridged(relay, probe, beat) => for meeting, edit controller in @controllers {
      controller.receive(:bridged(relay, probe.rosters[meeting].move(), beat), now)
    }
    :confirmed(move) => {
      seat = @bulletin.directory.seats[move.person]
      @controllers[seat.meeting].receive(:confirmed(Move { ..move, person: seat.person }), now)
      @publish(seat.meeting)
    }
  }
}

fn Dispatcher.publish(edit self, meeting: MeetingId) {
  roster = @controllers[meeting].roster
  if roster.version == @bulletin.rosters[meeting].version { return }
  if not @bulletin.revise(meeting, Frozen.of(roster)) {
    panic("a meeting took more of a bridge or a destination than was free")
  }
}
