// The rules that the controller follows. A move has three stages:
// 1. The roster puts the mover on both relays, and the bridge carries what either path needs.
// 2. The mover confirms the new path, and the destination confirms the bridge.
// 3. Both paths stay open until the packets that only took the old one have arrived. The mover's
//    next confirmation then closes it.
import ./meeting { Meeting, PersonId }
import ./messages { Signal, ToController }
import ./planner { Failures }
import ./roster { Move, Roster }

// Times are measured from the start of the simulation.
pub type Controller {
  pub readonly roster: Roster,  // Kept on disk. The rest is lost in a crash.
  patience: Duration,
  attempt: Attempt,
  order: List<PersonId> = [],  // Those still to move, starting with any mover.
  failures: Failures = Map(),
}
  claim every method except [set_muted] { identical(@roster.muted, (old @roster).muted) }
  claim every method {
    identical(@roster, old @roster) or @roster.version > (old @roster).version
  }

  // No timeout, restart or change of destination takes anyone from their relay.
  claim every method except [receive] {
    every person: PersonId {
      @roster.placement.home(person) == (old @roster).placement.home(person)
    }
  }

// How far the latest move has got.
data Attempt { deadline: Duration, is_bridged: Bool = false, overlap_ends: Duration? = none }

pub fn Controller.new(meeting: Frozen<Meeting>) -> Controller {
  patience = patience_for(meeting.value)
  Controller { roster: Roster(meeting), patience, attempt: Attempt { deadline: patience } }
}

// Time for the four hops of a confirmation, and for many of them to be lost.
fn patience_for(meeting: Meeting) -> Duration { 3s + meeting.slowest_hop() * 4 }

pub fn Controller.restart(edit self, now: Duration) {
  self = Controller {
    roster: @roster,
    patience: @patience,
    attempt: Attempt { deadline: now + @patience },
  }
}

pub fn Controller.set_muted(edit self, person: PersonId, is_muted: Bool) {
  claim every other: PersonId {
    @roster.muted.has(other)
      == if other == person { is_muted } else { (old @roster).muted.has(other) }
  }

  @roster.set_muted(person, is_muted)
}

pub fn Controller.heartbeat(edit self, now: Duration) -> List<Signal> {
  if @roster.move() is some(move) { @review(move, now) } else { @begin_next_move(now) }

  roster = Frozen.of(@roster)
  var signals =
    List.filled_by(roster.meeting.sites.size, relay => Signal.to_relay(relay, :update(roster)))
  if roster.placement.mover is some(mover) { signals.push(:to_client(mover, :update(roster))) }
  signals
}

pub fn Controller.receive(edit self, signal: ToController, now: Duration) {
  // Someone leaves their old relay only on a confirmation of the very attempt that's under way.
  claim every person: PersonId {
    @roster.placement.home(person) == (old @roster).placement.home(person)
      or (signal is :confirmed(move) and (old @roster).move() == move and move.person == person)
  }

  match signal {
    :alive(_) => {}
    :bridged(relay, move) => if relay == @roster.placement.destination and move == @roster.move() {
      @attempt.is_bridged = true
    }
    :confirmed(move) => if @roster.move() == move and @attempt.is_bridged {
      overlap_ends = @attempt.overlap_ends else return @begin_overlap(move, now)
      if now < overlap_ends { return }
      @roster.finish_move()
      @order.retain(person => person != move.person)
    }
  }
}

// The last packet that only takes the old path has the bridge and the mover's old link to cross.
fn Controller.begin_overlap(edit self, move: Move, now: Duration) {
  meeting = @roster.meeting
  bridge_delay = meeting.sites[@roster.placement.destination].bridge_delay
  @attempt.overlap_ends =
    now + bridge_delay + meeting.link_delay(move.person, move.from) + meeting.jitter * 2
  @attempt.deadline = now + @patience
}

fn Controller.review(edit self, move: Move, now: Duration) {
  if now >= @attempt.deadline {
    @roster.cancel_move()
    @failures.increment((move.person, move.to))
    @replan()
  }
}

fn Controller.begin_next_move(edit self, now: Duration) {
  if @order.is_empty() { @replan() }
  person = @order.first() else return
  if not @roster.begin_move(person) {
    panic("the planner proposed a step that overloads the bridge")
  }

  @attempt = Attempt { deadline: now + @patience }
}

// The destination can change for as long as nobody is on it.
fn Controller.replan(edit self) {
  meeting = @roster.meeting
  placement = @roster.placement
  if placement.moved.is_empty() {
    plan = planner.choose(meeting, meeting.destinations(), @failures) else return
    if plan.destination != placement.destination { @roster.set_destination(plan.destination) }
    @order = plan.order()
  } else {
    // A search that was cut short may not match the order that's already known.
    plan = planner.plan_for(meeting, placement.destination, placement.moved.keys(), @failures)
    if plan.steps.size >= @order.size { @order = plan.order() }
  }
}
