// The rules that the controller follows for one meeting. A move has three stages:
// 1. The roster puts the mover on both relays, and the bridge carries what either path needs.
// 2. The mover confirms the new path, and the destination confirms the bridge.
// 3. Both paths stay open until the packets that only took the old one have arrived. The mover's
//    next confirmation then closes it.
// A confirmation only counts if it's on time, and the mover's only soon after one of the bridge.
import ./health { Health }
import ./meeting { Meeting, PersonId, RelayId, source }
import ./placement { Placement }
import ./planner { Failures, Plan }
import ./roster { Move, Roster }
import ./way_back { lets_the_rest_follow }

// How long a confirmation of the bridge vouches for it.
const bridge_trust = 500ms

// Times are measured from the start of the simulation.
pub type Controller {
  pub readonly roster: Roster,  // Kept on disk. The rest is lost in a crash.
  patience: Duration,
  health: Health,
  sufficient: List<RelayId>,  // The destinations that could take everyone.
  attempt: Attempt,
  order: List<PersonId> = [],  // Those still to move, starting with any mover.
  pub readonly failures: Failures = Map(),
}
  claim every method except [set_muted] { identical(@roster.muted, (old @roster).muted) }
  claim every method {
    identical(@roster, old @roster) or @roster.version > (old @roster).version
  }

  // No timeout, restart or change of destination takes anyone from their relay.
  claim every method except [receive] {
    every person: PersonId {
      @roster.placement.home(person) == (old @roster).placement.home(person)
    }
  }

  // Only a signal or a restart changes what the controller has heard.
  claim every method except [receive, restart] { identical(@health, old @health) }

  // Only a signal gives or renews word of the bridge.
  claim every method except [receive] {
    @attempt.bridge_confirmed_at is none
      or @attempt.bridge_confirmed_at == (old @attempt).bridge_confirmed_at
  }

  // Steps only begin on a heartbeat.
  claim every method except [heartbeat, advance, retreat, begin_move] {
    @roster.move() is none or @roster.move() == (old @roster).move()
  }

// What a signal to the controller says, as far as it concerns this meeting.
pub type News =
  | alive(RelayId, beat: Duration)
  | bridged(RelayId, Move?, beat: Duration)  // A probe got there, and both ends know of this move.
  | confirmed(Move, beat: Duration)

// How far the latest move has got.
data Attempt {
  deadline: Duration,
  bridge_confirmed_at: Duration? = none,  // When the latest confirmation of the bridge arrived.
  overlap_ends: Duration? = none,
}

// This is time for the four hops of a confirmation, and for many of them to be lost.
pub fn patience_for(everyone: Meeting) -> Duration { 3s + everyone.slowest_hop() * 4 }

pub fn Controller.new(take roster: Roster, patience: Duration, now: Duration) -> Controller {
  health = Health(roster.meeting.sites.size, patience, now)
  sufficient = roster.meeting.destinations().filter(relay => {
    planner.might_take_everyone(roster.meeting, relay)
      and planner.plan_for(roster.meeting, relay, []).left_behind.is_empty()
  })

  Controller { roster, patience, health, sufficient, attempt: Attempt { deadline: now + patience } }
}

pub fn Controller.restart(edit self, now: Duration) { self = Controller(@roster, @patience, now) }

pub fn Controller.set_muted(edit self, person: PersonId, is_muted: Bool) {
  claim every other: PersonId {
    @roster.muted.has(other)
      == if other == person { is_muted } else { (old @roster).muted.has(other) }
  }

  @roster.set_muted(person, is_muted)
}

// A meeting that shares the relays with others is assigned its destination. A lone one chooses.
pub fn Controller.heartbeat(edit self, now: Duration, assigned: RelayId? = none) {
  // A step only breaks the rule on delay if it's begun when the destination has failed. The
  // roster's own claim says that it's then a step back.
  claim if @is_destination_usable(now) returns true {
    if @roster.move() != (old @roster).move() { @roster.is_step_fast_enough() }
  }

  // Nobody starts moving to a destination while the controller has given up on it or its bridge.
  claim if @roster.move() is some(move) and (old @roster).move() != move and move.to != source {
    (old @health).is_usable(move.to, now)
  }

  // Nothing that was confirmed of an earlier attempt counts for a new one.
  claim if @roster.move() != (old @roster).move() { @is_unconfirmed() }

  // When everyone is on the source and any destination that they may go to works, such a one is
  // chosen at once, and someone starts moving there unless the plan has no step.
  spec before = (old @roster).placement
  claim if before.mover is none
      and before.moved.is_empty()
      and (old self).candidates(now) returns working
      and working.any(relay => permits(assigned, relay)) {
    working.has(@roster.placement.destination)
      and permits(assigned, @roster.placement.destination)
      and (@roster.placement.mover is not none or @remaining_plan().steps.is_empty())
  }

  if @roster.move() is some(move) {
    @review(move, now)
  } else if @roster.placement.moved.is_empty() {
    @choose_destination(now, assigned)
    @advance(now)
  } else if @target(now) is some(target) {
    if target == source { @retreat(now) } else { @advance(now) }
  }
}

pub fn Controller.receive(edit self, signal: News, now: Duration) {
  // Someone leaves their old relay only on a confirmation of the very attempt that's under way.
  claim every person: PersonId {
    @roster.placement.home(person) == (old @roster).placement.home(person)
      or (signal is :confirmed(move, _) and (old @roster).move() == move and move.person == person)
  }

  // And only once the overlap that an earlier confirmation began is over.
  claim if @roster.version != (old @roster).version {
    (old @attempt).overlap_ends is some(ends) and ends <= now
  }

  // A signal that's later than its links allow is as good as lost.
  claim if not (old self).is_on_time(signal, now) { identical(self, old self) }

  // So is the mover's confirmation without recent word of the bridge, unless what they're leaving
  // seems dead.
  claim if signal is :confirmed(move, _) and not identical(self, old self) {
    (old self).has_word_of_bridge(now) or (old self).seems_dead(move.from, now)
  }

  // Only the destination confirms the bridge, and only for the attempt that's under way.
  claim if signal is :bridged(relay, move, _)
      and relay == (old @roster).placement.destination
      and move == (old @roster).move()
      and (old self).is_on_time(signal, now) {
    @attempt.bridge_confirmed_at == now
  } else {
    @attempt.bridge_confirmed_at == (old @attempt).bridge_confirmed_at
  }

  // Once all of that holds, a confirmation does finish the move.
  claim if signal is :confirmed(move, _)
      and (old @roster).move() == move
      and (old self).is_on_time(signal, now)
      and ((old self).has_word_of_bridge(now) or (old self).seems_dead(move.from, now))
      and (old @attempt).overlap_ends is some(ends)
      and ends <= now {
    @roster.placement.mover is none and @roster.placement.home(move.person) == move.to
  }

  // The source seems to work for the full time after each sign of life from it or over any bridge.
  // No other signal changes how long it does.
  claim every time: Duration {
    @health.is_alive(source, time)
      == if (old self).shows_source_works(signal, now) {
        time < now + (old @health).patience
      } else {
        (old @health).is_alive(source, time)
      }
  }

  if signal is :confirmed(move, _) and @roster.move() != move { return }

  // A signal that comes any later is a repeat, and says nothing of the present.
  if now > @latest_arrival(signal) { return }

  match signal {
    :alive(relay, _) => @health.note_alive(relay, now)
    :bridged(relay, move, beat) => {
      @health.note_bridged(relay, beat, now)
      if relay == @roster.placement.destination and move == @roster.move() {
        @attempt.bridge_confirmed_at = now
      }
    }
    :confirmed(move, _) => {
      if @awaits_bridge(move, now) { return }
      overlap_ends = @attempt.overlap_ends else return @begin_overlap(move, now)
      if now < overlap_ends { return }
      @roster.finish_move()
      @order.retain(person => person != move.person)
    }
  }
}

// When the signal gets here if every link since its heartbeat is at its slowest.
fn Controller.latest_arrival(self, signal: News) -> Duration {
  meeting = @roster.meeting
  sent_by = match signal {
    :alive(_, beat) => beat
    :bridged(relay, _, beat) => beat + meeting.sites[relay].bridge_delay + meeting.jitter
    :confirmed(move, beat) => beat + (meeting.link_delay(move.person, move.to) + meeting.jitter) * 2
  }

  sent_by + meeting.control_delay + meeting.jitter
}

// The last packet that only takes the old path has the bridge and the mover's old link to cross.
fn Controller.begin_overlap(edit self, move: Move, now: Duration) {
  meeting = @roster.meeting
  bridge_delay = meeting.sites[@roster.placement.destination].bridge_delay
  @attempt.overlap_ends =
    now + bridge_delay + meeting.link_delay(move.person, move.from) + meeting.jitter * 2
  @attempt.deadline = now + @patience
}

// Someone who is leaving a dead relay or a broken bridge can't wait for that bridge to work.
fn Controller.awaits_bridge(self, move: Move, now: Duration) -> Bool {
  if @attempt.bridge_confirmed_at is some(time) and now < time + bridge_trust { return false }
  if move.from == source {
    @health.is_alive(source, now)
  } else {
    @health.is_usable(move.from, now)
  }
}

// Where people should be going: to the destination, or back to the source if that has failed, or
// was only chosen because a better one was down.
fn Controller.target(self, now: Duration) -> RelayId? {
  destination = @roster.placement.destination
  is_usable = @is_destination_usable(now)
  is_outdone = not @roster.is_source_empty() and not @candidates(now).has(destination)
  if (is_outdone or not is_usable) and @health.is_alive(source, now) { return source }
  if is_usable { destination } else { none }
}

// The working destinations that could take everyone, or all working ones if none could.
fn Controller.candidates(self, now: Duration) -> List<RelayId> {
  claim result.all(relay => @health.is_usable(relay, now))
  claim result.is_empty()
    != @roster.meeting.destinations().any(relay => @health.is_usable(relay, now))

  usable = @roster.meeting.destinations().filter(relay => @health.is_usable(relay, now))
  best = usable.filter(relay => @sufficient.has(relay))
  if best.is_empty() { usable } else { best }
}

// Whether this destination and its bridge seem to work.
pub fn Controller.is_usable(self, relay: RelayId, now: Duration) -> Bool {
  @health.is_usable(relay, now)
}

// Once the source is empty, the bridge no longer matters.
pub fn Controller.is_destination_usable(self, now: Duration) -> Bool {
  destination = @roster.placement.destination
  @health.is_usable(destination, now)
    or (@roster.is_source_empty() and @health.is_alive(destination, now))
}

// Calls the move off if it's going the wrong way or has taken too long.
fn Controller.review(edit self, move: Move, now: Duration) {
  if @target(now) != move.to {
    @roster.cancel_move()
  } else if now >= @attempt.deadline {
    @roster.cancel_move()
    @failures.increment((move.person, move.to))
    if move.from == source { @reorder() }
  }
}

// The destination can change for as long as nobody is on it.
fn Controller.choose_destination(edit self, now: Duration, assigned: RelayId?) {
  claim if (old self).candidates(now) returns working
      and working.any(relay => permits(assigned, relay)) {
    working.has(@roster.placement.destination) and permits(assigned, @roster.placement.destination)
  }

  @order.clear()
  choices = @candidates(now).filter(relay => permits(assigned, relay))
  plan = planner.choose(@roster.meeting, choices, @failures) else return
  if plan.destination != @roster.placement.destination { @roster.set_destination(plan.destination) }
  @order = plan.order()
}

fn permits(assigned: RelayId?, relay: RelayId) -> Bool { assigned is none or assigned == relay }

pub fn Controller.remaining_plan(self) -> Plan {
  placement = @roster.placement
  planner.plan_for(@roster.meeting, placement.destination, placement.moved.keys(), @failures)
}

// The plan for another destination, if that's only waiting for people to leave this one.
pub fn Controller.next_plan(self, now: Duration) -> Plan? {
  placement = @roster.placement
  if placement.moved.is_empty() or @target(now) == placement.destination { return none }
  planner.choose(@roster.meeting, @candidates(now), @failures)
}

fn Controller.reorder(edit self) {
  order = @remaining_plan().order()

  // A search that was cut short may do worse than the order that's already known.
  if order.size >= @order.size { @order = order }
}

fn Controller.advance(edit self, now: Duration) {
  require @roster.placement.mover is none
  claim if @is_destination_usable(now) returns true { @roster.is_step_fast_enough() }
  claim @is_unconfirmed()

  // When no destination works, the roster still names the last one that was chosen.
  if not @health.is_usable(@roster.placement.destination, now) { return }

  if @order.is_empty() { @reorder() }
  person = @order.first() else return
  if not @begin_move(person, now) { panic("the planner proposed a step that the roster refuses") }
}

// Undoing the latest move first retraces steps that are known to fit the bridge and to be fast
// enough. Going ahead of someone whose move back has failed may be neither, or may strand the rest.
fn Controller.retreat(edit self, now: Duration) {
  require @roster.placement.mover is none
  claim if @is_destination_usable(now) returns true { @roster.is_step_fast_enough() }
  claim @is_unconfirmed()
  claim if @roster.move() is some(move) { move.to == source }

  @order.clear()
  latest_first = @roster.placement.moved.keys().reversed()
  for person in latest_first.sorted_by(id => @failures.get((id, source)) else 0) {
    invariant identical(@roster, old @roster)

    if @begin_move(person, now) { return }
  }
}

fn Controller.begin_move(edit self, person: PersonId, now: Duration) -> Bool {
  require @roster.placement.mover is none
  claim if @is_destination_usable(now) returns true { @roster.is_step_fast_enough() }
  claim @is_unconfirmed()

  if @roster.placement.moved.has(person) and not @may_go_back(person, now) { return false }

  @attempt = Attempt { deadline: now + @patience }
  @roster.begin_move(person)
}

fn Controller.may_go_back(self, person: PersonId, now: Duration) -> Bool {
  meeting = @roster.meeting
  during = Placement { ..@roster.placement, mover: person }
  if not during.fits_bridge(meeting.value) { return false }

  // This goes for a working destination too, since it may fail before the next step.
  if not lets_the_rest_follow(meeting, during, person, :bridge) { return false }

  // A slow stream is no reason to stay on a destination that has failed.
  if not @is_destination_usable(now) { return true }
  during.has_fast_path(meeting.value, person)
    and lets_the_rest_follow(meeting, during, person, :bridge_and_delay)
}

// For claims: nothing has been confirmed of any move that's under way.
spec fn Controller.is_unconfirmed(self) -> Bool {
  @roster.placement.mover is none
    or (@attempt.bridge_confirmed_at is none and @attempt.overlap_ends is none)
}

// For claims: the bridge was confirmed for this attempt less than 500 ms ago.
spec fn Controller.has_word_of_bridge(self, now: Duration) -> Bool {
  @attempt.bridge_confirmed_at is some(time) and now < time + 500ms
}

// For claims: this relay seems dead, or it's a destination whose bridge does.
spec fn Controller.seems_dead(self, relay: RelayId, now: Duration) -> Bool {
  relay < @roster.meeting.sites.size
    and (not @health.is_alive(relay, now)
      or (relay != source and not @health.is_usable(relay, now)))
}

// For claims: since its heartbeat, the signal has taken no longer than its links allow.
spec fn Controller.is_on_time(self, signal: News, now: Duration) -> Bool {
  meeting = @roster.meeting
  last_hop = meeting.control_delay + meeting.jitter
  match signal {
    :alive(_, beat) => now <= beat + last_hop
    :bridged(relay, _, beat) => meeting.sites.get(relay) is some(site)
      and now <= beat + site.bridge_delay + meeting.jitter + last_hop
    :confirmed(move, beat) => meeting.people.get(move.person)?.delays.get(move.to) is some(link)
      and now <= beat + (link + meeting.jitter) * 2 + last_hop
  }
}

// For claims: the signal stems from the source's heartbeat, and is on time.
spec fn Controller.shows_source_works(self, signal: News, now: Duration) -> Bool {
  (signal is :bridged(_, _, _) or (signal is :alive(relay, _) and relay == source))
    and @is_on_time(signal, now)
}
