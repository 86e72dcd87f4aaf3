import random
import ./samples { all_watch_all, borderline_meeting, bulletin_of_three, changed, moving }

fn controller_of(roster: Roster) -> Controller {
  Controller(roster, patience_for(roster.meeting.value), 0s)
}

// A controller that has just begun to move person 0 to relay 1. The overlap is 30 ms.
fn started() -> Controller {
  var controller = controller_of(bulletin_of_three().rosters[0].value)
  controller.heartbeat(0s)
  controller
}

fn Controller.move(self) -> Move { @roster.move() else panic("no move is under way") }

fn Controller.moved(self) -> List<PersonId> { @roster.placement.moved.keys() }

fn Controller.confirm(edit self, move: Move, now: Duration) {
  @receive(:bridged(1, move, now), now)
  @receive(:confirmed(move, now), now)
}

// A heartbeat, just after good news of these relays and their bridges.
fn Controller.beat_hearing(edit self, relays: [RelayId], now: Duration) {
  for relay in relays {
    @receive(:alive(relay, now), now)
    @receive(:bridged(relay, @roster.move(), now), now)
  }

  @heartbeat(now)
}

test "the old path stays open for the overlap, and closes on the next confirmation" {
  var controller = started()
  move = controller.move()
  for now in [100ms, 129ms] { controller.confirm(move, now) }
  controller.heartbeat(130ms)
  expect controller.moved() == []
  controller.confirm(move, 130ms)
  expect controller.moved() == [0]
}

test "a move isn't finished until its own bridge is confirmed" {
  var controller = started()
  move = controller.move()
  controller.receive(:bridged(1, none, 0s), 0s)
  controller.receive(:bridged(2, move, 0s), 0s)
  for now in [1s, 2s] { controller.receive(:confirmed(move, now), now) }
  expect controller.moved() == []
}

test "going back from a working destination waits for the bridge too" {
  going_back = moving(changed(moving(bulletin_of_three(), 0), next => next.finish_move()), 0)
  var controller = controller_of(going_back.rosters[0].value)
  move = controller.move()
  for now in [1s, 2s] { controller.receive(:confirmed(move, now), now) }
  expect controller.moved() == [0]
}

test "the overlap allows for jitter on the bridge and on the old link" {
  var controller = controller_of(Roster(Frozen.of(Meeting { ..all_watch_all(3), jitter: 50ms })))
  controller.heartbeat(0s)
  move = controller.move()
  for now in [100ms, 229ms] { controller.confirm(move, now) }
  expect controller.moved() == []
  controller.confirm(move, 230ms)
  expect controller.moved() == [0]
}

test "a move that times out is put last, and its late confirmations are ignored" {
  var controller = started()
  move = controller.move()
  controller.beat_hearing([0, 1, 2], 3s)
  expect controller.move() == move
  for now in [3.1s, 3.2s] { controller.heartbeat(now) }
  expect controller.order == [1, 2, 0]
  for now in [3.3s, 3.4s] { controller.confirm(move, now) }
  expect controller.moved() == []
}

test "after a crash, the move under way has to be confirmed afresh" {
  var controller = started()
  move = controller.move()
  controller.confirm(move, 100ms)
  controller.restart(10s)
  controller.heartbeat(10s)
  controller.confirm(move, 10.1s)
  expect controller.moved() == []
  controller.confirm(move, 10.2s)
  controller.heartbeat(10.3s)
  expect controller.moved() == [0] and controller.move().person == 1
}

test "when the destination falls silent, people go back and then on to another" {
  var controller = started()
  first = controller.move()
  for now in [100ms, 200ms] { controller.confirm(first, now) }
  controller.beat_hearing([0, 2], 2s)
  expect controller.move() is Move { person: 1, to: 1, .. }

  for now in [4s, 4.1s] { controller.beat_hearing([0, 2], now) }
  back = controller.move()
  expect back is Move { person: 0, to: 0, .. }

  for now in [4.2s, 4.3s] { controller.receive(:confirmed(back, now), now) }
  controller.beat_hearing([0, 2], 4.4s)
  expect controller.move() is Move { person: 0, to: 2, .. }
}

test "while both relays and every bridge are silent, the move is called off and no other begins" {
  var controller = started()
  first = controller.move()
  for now in [100ms, 200ms] { controller.confirm(first, now) }
  for now in [2s, 4s, 4.1s] {
    controller.receive(:alive(2, now), now)
    controller.heartbeat(now)
    expect controller.roster.move()?.person == if now == 2s { 1 } else { none }
  }

  expect controller.moved() == [0]
}

test "while both relays are silent but another bridge answers, people go back to the source" {
  var controller = started()
  first = controller.move()
  for now in [100ms, 200ms] { controller.confirm(first, now) }
  controller.beat_hearing([2], 2s)
  expect controller.move().person == 1
  for now in [4s, 4.1s] { controller.beat_hearing([2], now) }
  expect controller.move() is Move { person: 0, to: 0, .. }
}

test "moving resumes when a destination is back, even if the source is silent" {
  var controller = started()
  if each(false, true) {
    first = controller.move()
    for now in [100ms, 200ms] { controller.confirm(first, now) }
  }

  for now in [4s, 4.1s] { controller.beat_hearing([], now) }
  expect controller.roster.move() is none

  controller.receive(:alive(1, 4.15s), 4.15s)
  controller.heartbeat(4.2s)
  expect controller.move().to == 1
}

test "a move that's confirmed at the last moment still gets its overlap" {
  var controller = started()
  move = controller.move()
  controller.beat_hearing([0, 1, 2], 3s)
  controller.confirm(move, 3.03s)
  controller.beat_hearing([0, 1, 2], 3.1s)
  controller.confirm(move, 3.13s)
  expect controller.moved() == [0]
}

// Relay 1 has a narrow bridge and can't take person 0. Relay 2 can take everyone.
fn on_a_narrow_destination(edit rng: random.Rng) -> Roster {
  var meeting = borderline_meeting(edit rng, 7)
  meeting.playout_delay += 80ms
  meeting.people[0].delays.swap_remove(1)
  meeting.sites[1].bridge_kbps = u32(100 * rng.between(6, 14))
  meeting.sites[2].bridge_delay = 0s
  for edit person in meeting.people { person.delays[2] = 0s }

  var roster = Roster(Frozen.of(meeting))
  for person in planner.plan_for(roster.meeting, 1, []).order() {
    expect roster.begin_move(person)
    roster.finish_move()
  }

  roster
}

test "everyone gets back from a dead or second-best destination, whichever attempts fail first" (
  seed: u32,
) {
  set_time_limit(120s)
  var rng = random.new(seed)
  for _ in 0..20 {
    var controller = controller_of(on_a_narrow_destination(edit rng))
    working: List<RelayId> = if rng.chance(0.5) { [0, 2] } else { [0, 1, 2] }
    for round in 1..=12 {
      now = 20s * round
      controller.beat_hearing(working, now)
      if controller.moved().is_empty() { break }

      expect controller.roster.move()?.to == source
      if round > 6 or rng.chance(0.4) {
        move = controller.move()
        for time in [now, now + 1s] { controller.confirm(move, time) }
      } else {
        controller.beat_hearing(working, now + 5s)
      }

      if rng.chance(0.1) { controller.restart(now + 6s) }
    }

    expect controller.moved().is_empty()
  }
}

test "a sign of life counts for as long as its links and their jitter could take, and no longer" {
  var controller = controller_of(Roster(Frozen.of(Meeting { ..all_watch_all(3), jitter: 50ms })))
  (relay_delay, bridge_delay) = (each(60ms, 61ms), each(130ms, 131ms))
  for now in [3s, 6s] { controller.receive(:alive(source, now), now) }
  controller.receive(:alive(1, 6s), 6s + relay_delay)
  controller.receive(:bridged(1, none, 6s), 6s + bridge_delay)
  expect controller.is_destination_usable(7s) == (relay_delay == 60ms and bridge_delay == 130ms)
}

// Each link takes 10 ms and the bridge 20 ms, and any of them may take 50 ms more.
fn in_overlap_with_jitter() -> Controller {
  var controller = controller_of(Roster(Frozen.of(Meeting { ..all_watch_all(3), jitter: 50ms })))
  controller.heartbeat(0s)
  controller.confirm(controller.move(), 100ms)
  controller
}

test "a confirmation counts for as long as its links and their jitter could take, and no longer" {
  var controller = in_overlap_with_jitter()
  move = controller.move()
  (bridge_delay, mover_delay) = (each(130ms, 131ms), each(180ms, 181ms))
  controller.receive(:bridged(1, move, 1s), 1s + bridge_delay)
  controller.receive(:confirmed(move, 1s), 1s + mover_delay)
  expect controller.moved().has(0) == (bridge_delay == 130ms and mover_delay == 180ms)
}

test "word of the bridge lasts for less than 500 ms from when it arrives" {
  var controller = in_overlap_with_jitter()
  move = controller.move()
  controller.receive(:bridged(1, move, 900ms), 1s)
  now = each(1499ms, 1500ms)
  controller.receive(:confirmed(move, now), now)
  expect controller.moved().has(0) == (now == 1499ms)
}

test "someone who is leaving a source that seems dead needs no word of the bridge" {
  var controller = started()
  move = controller.move()
  controller.confirm(move, 100ms)
  now = each(3s, 3.2s)
  controller.receive(:confirmed(move, now), now)
  expect controller.moved().has(0) == (now == 3.2s)
}
