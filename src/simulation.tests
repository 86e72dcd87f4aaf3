import random
import ./incidents { Incident, MutedBy }
import ./meeting { Meeting, source }
import ./runs { holds }
import ./samples { all_watch_all, random_meeting }
import ./scenario { Faults }

fn scenario_of_three(incidents: [Incident] = []) -> Scenario {
  Scenario { everyone: Frozen.of(all_watch_all(3)), duration: 3.4s, incidents }
}

// The numbers of person 0's packets that person 2 plays while everyone moves.
fn numbers_heard(scenario: Scenario) -> List<Int> {
  var heard = List<Int>()
  ending = run(scenario, 1, (_, observation) => {
    if observation is :played(2, number, speakers) and speakers.has(0) { heard.push(number) }
  })

  expect ending.dispatcher.bulletin.rosters[0].is_source_empty()
  heard
}

fn numbers(from: Int, to: Int) -> List<Int> { List.filled_by(to - from, at => from + at) }

test "everyone moves, and every packet is played once and in order" {
  expect numbers_heard(scenario_of_three()) == numbers(0, 150)
}

test "a packet that arrives over the bridge just as it's due is played" {
  meeting = Frozen.of(Meeting { ..all_watch_all(3), playout_delay: 40ms })
  expect numbers_heard(Scenario { everyone: meeting, duration: 3.04s }) == numbers(0, 150)
}

test "someone who muted themselves is silent through their move, and heard when they unmute" {
  mute = Incident { condition: :muted(0, :participant), start: 20ms, end: 2s }
  expect numbers_heard(scenario_of_three([mute])) == [0] + numbers(100, 150)
}

test "the host's mute holds through a move, and takes a heartbeat to lift" {
  mute = Incident { condition: :muted(0, :host), start: 0s, end: 2s }
  expect numbers_heard(scenario_of_three([mute])) == numbers(102, 150)
}

test "the host's mute waits for a crashed controller" {
  crash = Incident { condition: :down(:controller), start: 50ms, end: 1s }
  mute = Incident { condition: :muted(0, :host), start: 500ms }
  expect numbers_heard(scenario_of_three([crash, mute])) == numbers(0, 50)
}

test "a crashed client loses what it had buffered, and hears nothing until it's welcomed again" {
  crash = Incident { condition: :down(:client(2)), start: 2s, end: 2.45s }
  expect numbers_heard(scenario_of_three([crash])) == numbers(0, 80) + numbers(125, 150)
}

// The audit can only catch what it's shown.
test "the observer sees every packet that's sent, served and received, and every blank" {
  mutes = [
    Incident { condition: :muted(0, :host), start: 450ms },
    Incident { condition: :muted(1, :participant), start: 2s },
    Incident { condition: :muted(2, :participant), start: 2s },
  ]

  var sent = Set<Packet>(), received = Set<(PersonId, Packet)>(), in_flight = 0, blanks = 0
  _ = run(scenario_of_three(mutes), 1, (_, observation) => {
    if observation is :sent(packet) { sent.add(packet) }
    if observation is :served(packet, copies, _, _) {
      expect sent.has(packet)
      in_flight += copies
    }

    if observation is :received(person, frame) {
      if frame.is_blank { blanks += 1 } else { in_flight -= 1 }
      received.add((person, frame.packet))
    }

    if observation is :played(person, number, speakers) {
      expect speakers.all(speaker => received.has((person, Packet { speaker, number })))
    }
  })

  expect in_flight == 0 and blanks > 0 and received.size == 2 * sent.size
}

// In these runs no packet is lost or late, and no mute is lifted. So only a mute can stop a stream,
// and it has to stay stopped.
fn expect_no_stream_resumes(scenario: Scenario, seed: Int) {
  people = scenario.everyone.people
  var stopped = Set<(PersonId, PersonId)>()
  _ = run(scenario, seed, (_, observation) => {
    if observation is :played(watcher, _, speakers) {
      for speaker in people[watcher].watches {
        if not speakers.has(speaker) { stopped.add((watcher, speaker)) }
        expect speakers.has(speaker) != stopped.has((watcher, speaker))
      }
    }
  })

  for incident in scenario.incidents {
    :muted(speaker, _) = incident.condition else continue
    expect people[speaker].watchers.all(watcher => stopped.has((watcher, speaker)))
  }
}

test "a voice that the host has stopped doesn't come back, however late the relays hear of it" (
  seed: u32,
) {
  set_time_limit(120s)
  var rng = random.new(seed)
  meeting = Frozen.of(random_meeting(edit rng, 4, 2000))
  incidents = meeting.person_ids().map(person => {
    Incident { condition: :muted(person, :host), start: Duration.from_ms(rng.below(1500)) }
  })

  faults = Faults { signal_loss: 0.5 * rng.float(), signal_repeat: 0.2 }
  expect_no_stream_resumes(Scenario { everyone: meeting, duration: 4s, faults, incidents }, seed)
}

test "a muted voice doesn't come back over a new path whose relay hasn't heard of the mute" {
  var meeting = all_watch_all(2)
  meeting.sites[1].bridge_delay = 10ms * each(0..15)
  meeting.people[0].delays[1] = 20ms * each(0..5)
  incidents = [
    Incident { condition: :muted(each(0, 1), :host), start: 100ms * each(0..8) + 1ms },
    Incident { condition: :cut(:controller, :relay(each(0, 1))), start: 1ms },
  ]

  expect_no_stream_resumes(Scenario { everyone: Frozen.of(meeting), duration: 2s, incidents }, 1)
}

// The gaps in a report leave out whatever the nodes say that a mute covers. This goes by the
// scenario instead, so a stream that never came back after its mute would show.
test "a watcher plays just the streams that they watch, and misses only what's near a mute" (
  seed: u32,
) {
  set_time_limit(120s)
  var rng = random.new(seed)
  meeting = Frozen.of(random_meeting(edit rng, 4, 2000))
  incidents = List.filled_by(3, _ => {
    start = Duration.from_ms(rng.below(1500))
    condition = Condition.muted(rng.below(4), MutedBy.all[rng.below(2)])
    Incident { condition, start, end: start + Duration.from_ms(rng.below(1000)) }
  })

  scenario = Scenario {
    everyone: meeting,
    duration: 4s,
    faults: Faults { signal_repeat: 0.5 },
    incidents,
  }

  _ = run(scenario, seed, (_, observation) => {
    if observation is :played(watcher, number, speakers) {
      for speaker in meeting.person_ids() {
        if expects_to_hear(scenario, watcher, speaker, packet_interval * number) is some(is_heard) {
          expect speakers.has(speaker) == is_heard
        }
      }
    }
  })
}

// None if the host's mute may still be on its way, or may catch a packet that's on its own.
fn expects_to_hear(
  scenario: Scenario,
  watcher: PersonId,
  speaker: PersonId,
  captured: Duration,
) -> Bool? {
  if not scenario.everyone.people[watcher].watches.has(speaker) { return false }
  if holds(scenario, :muted(speaker, :participant), captured) { return false }

  mute = Condition.muted(speaker, :host)
  if holds(scenario, mute, captured, early: -200ms, late: -200ms) { return false }
  if holds(scenario, mute, captured, early: 500ms, late: 500ms) { none } else { true }
}

// Watchers take a packet's version as proof that any earlier mute has been lifted.
test "no packet reaches a watcher with the version of a roster that mutes its speaker" (seed: u32) {
  set_time_limit(120s)
  var rng = random.new(seed)
  meeting = Frozen.of(random_meeting(edit rng, 4, 2000))
  incidents = meeting.person_ids().map(person => {
    start = Duration.from_ms(rng.below(1500))
    end = start + Duration.from_ms(rng.below(1000))
    Incident { condition: :muted(person, :host), start, end }
  })

  faults = Faults { signal_loss: 0.5 * rng.float(), signal_repeat: 0.2 }
  var muted_in = Map<Int, Set<PersonId>>()
  _ = run(
    Scenario { everyone: meeting, duration: 3s, faults, incidents },
    seed,
    (_, observation) => {
      if observation is :published(next) { muted_in[next.version] = next.rosters[0].muted }
      if observation is :received(_, frame) and not frame.is_blank {
        expect muted_in.get(frame.version) is some(muted) and not muted.has(frame.packet.speaker)
      }
    },
  )
}

test "mutes and unmutes arrive wherever people are, if the controller can't reach one relay" (
  seed: u32,
) {
  set_time_limit(120s)
  var rng = random.new(seed)
  var meeting = random_meeting(edit rng, 4, 2000)

  // Some can't move, so the source is often still in use when the moves are over.
  for edit person in meeting.people {
    if rng.chance(0.6) { person.delays.retain((relay, _) => relay == source) }
  }

  cut = Incident {
    condition: :cut(:controller, :relay(each(0..3))),
    start: Duration.from_ms(rng.below(3000)),
  }

  mutes = meeting.person_ids().map(person => {
    start = Duration.from_ms(rng.below(3000))
    end = start + Duration.from_ms(rng.between(1500, 3000))
    Incident { condition: :muted(person, :host), start, end }
  })

  scenario = Scenario { everyone: Frozen.of(meeting), duration: 8s, incidents: mutes + [cut] }
  _ = run(scenario, seed, (_, observation) => {
    if observation is :played(watcher, number, speakers) {
      captured = packet_interval * number
      for speaker in meeting.people[watcher].watches {
        // The margins allow for news that goes the long way round, on links of up to 130 ms.
        mute = Condition.muted(speaker, :host)
        if holds(scenario, mute, captured, early: -750ms, late: -750ms) {
          expect not speakers.has(speaker)
        }

        if not holds(scenario, mute, captured, early: 1s, late: 1s) { expect speakers.has(speaker) }
      }
    }
  })
}
