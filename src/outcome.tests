// Whole runs. The audit fails any of them that breaks a rule.
import random { Rng }
import ./gaps { Gap }
import ./incidents { Incident, MutedBy }
import ./meeting { Meeting, Node, PersonId, RelayId, source }
import ./messages { heartbeat_interval }
import ./placement { Placement }
import ./planner
import ./runs { brief, holds }
import ./samples {
  all_watch_all, borderline_meeting, draw_audience, is_too_slow, meeting_of, random_meeting,
}
import ./scenario { Faults }
import ./simulation { Ending }

fn Outcome.missed(self) -> Int { @receptions.sum(reception => reception.missed) }

fn Outcome.homes(self) -> List<RelayId> {
  @directory.seats.map(seat => @verdict.standings[seat.meeting].roster.placement.home(seat.person))
}

// Undisturbed, these three move to relay 1 in order, and each takes 300 ms.
fn run_three_people(incidents: [Incident]) -> Outcome {
  simulate_move(Scenario { everyone: Frozen.of(all_watch_all(3)), duration: 10s, incidents }, 1)
}

test "someone who can't reach the destination stays connected, and the rest move" {
  outcome = run_three_people([Incident { condition: :cut(:client(0), :relay(1)), start: 0s }])
  expect outcome.homes() == [source, 1, 1] and outcome.missed() == 0
}

// Five people who can only cross in a few orders, and too many pairs for a complete search.
test "a first move that times out doesn't lead a large meeting into a dead end" {
  set_time_limit(120s)
  pairs = [(0, 1), (0, 4), (1, 0), (1, 3), (2, 0), (3, 0), (4, 2), (4, 3)]
  var meeting = meeting_of(33, 1100, (watcher, speaker) => {
    pairs.has((watcher, speaker)) or (watcher > 4 and (watcher + 1) / 2 == (speaker + 1) / 2)
  })

  for edit person in meeting.people { person.kbps = 550 }
  for person, kbps in [400, 400, 400, 500, 400] { meeting.people[person].kbps = u32(kbps) }
  meeting.sites[2].bridge_kbps = 0
  incidents = [Incident { condition: :cut(:client(2), :relay(1)), start: 0s, end: 4s }]
  outcome = simulate_move(Scenario { everyone: Frozen.of(meeting), duration: 20s, incidents }, 1)
  expect outcome.verdict.standings[0].roster.placement.moved.size == 33
}

test "a destination that can't work is passed over without a gap" {
  conditions: List<Condition> = match each(0..3) {
    0 => [:down(:relay(1))]
    1 => [:cut(:relay(source), :relay(1))]
    else => List.filled_by(3, person => Condition.cut(:client(person), :relay(1)))
  }

  outcome = simulate_move(
    Scenario {
      everyone: Frozen.of(all_watch_all(3)),
      duration: 12s,
      incidents: conditions.map(condition => Incident { condition, start: 0s }),
    },
    1,
  )

  expect outcome.homes() == [2, 2, 2] and outcome.missed() == 0
}

test "if the destination or its bridge fails midway, everyone ends up on the spare" {
  condition = each(Condition.down(:relay(1)), Condition.cut(:relay(source), :relay(1)))
  outcome = run_three_people([Incident { condition, start: 250ms }])
  expect outcome.homes() == [2, 2, 2]
  for reception in outcome.receptions {
    expect reception.longest is some(gap) and gap.packets < 200
  }
}

test "a destination that's too small is left without a gap once a better one is back" {
  var meeting = all_watch_all(3)
  meeting.sites[2].capacity_kbps = 400
  incidents = [Incident { condition: :down(:relay(1)), start: 0s, end: 5s }]
  scenario = Scenario { everyone: Frozen.of(meeting), duration: 5s, incidents }
  expect simulate_move(scenario, 1).homes() == [2, 2, source]

  outcome = simulate_move(Scenario { ..scenario, duration: 8s }, 1)
  expect outcome.homes() == [1, 1, 1] and outcome.missed() == 0
}

test "a destination with no room to spare takes everyone, without a gap or a packet too many" {
  var meeting = all_watch_all(3)
  meeting.sites[1].capacity_kbps = 600
  outcome = simulate_move(Scenario { everyone: Frozen.of(meeting), duration: 2s }, 1)
  expect outcome.homes() == [1, 1, 1] and outcome.missed() == 0
}

// Persons 1 and 0 move to relay 2 while relay 1 is down, and then 0 can't get back for a while.
// Their streams are on time if both are on one relay, and too late if only 0 is on relay 2.
fn run_with_a_slow_way_back(duration: Duration, others: [Incident] = []) -> Outcome {
  var meeting = all_watch_all(3)
  meeting.people[0].delays[2] = 300ms
  meeting.people[1].delays[source] = 100ms
  meeting.people[2].delays.swap_remove(2)
  incidents = others + [
    Incident { condition: :down(:relay(1)), start: 0s, end: 7s },
    Incident { condition: :cut(:client(0), :relay(source)), start: 7s, end: 14s },
  ]

  simulate_move(Scenario { everyone: Frozen.of(meeting), duration, incidents }, 1)
}

test "nobody goes back from a working destination if that would silence someone who's stuck there" {
  expect run_with_a_slow_way_back(14s).homes() == [2, 2, source]
  outcome = run_with_a_slow_way_back(18s)
  expect outcome.homes() == [1, 1, 1] and outcome.missed() == 0
}

test "a slow stream keeps nobody on a destination that has failed" {
  condition = each(Condition.down(:relay(2)), Condition.cut(:relay(source), :relay(2)))
  expect run_with_a_slow_way_back(14s, [Incident { condition, start: 7s }]).homes()
    == [2, source, source]
}

test "a crashed client doesn't strand the others on a dead destination" {
  crashes =
    [Node.relay(1), Node.client(2)].map(node => Incident { condition: :down(node), start: 1s })
  expect run_three_people(crashes).homes() == [source, source, 1]
}

// They arrive in the order 0, 3, 1, 2. If 1 went back ahead of 2, no other step would ever fit.
test "a client that's down for a while leaves nobody on a dead destination for good" {
  pairs = [(1, 2), (2, 1), (3, 0), (3, 2)]
  var meeting = meeting_of(4, 500, (watcher, speaker) => pairs.has((watcher, speaker)))
  for person, kbps in [400, 500, 200, 400] { meeting.people[person].kbps = u32(kbps) }
  incidents = [
    Incident { condition: :down(:relay(1)), start: 2s },
    Incident { condition: :down(:client(2)), start: 4s, end: 9s },
  ]

  outcome = simulate_move(Scenario { everyone: Frozen.of(meeting), duration: 20s, incidents }, 1)
  expect outcome.homes() == [2, 2, 2, 2]
}

test "if the source dies midway, everyone still reaches the destination" {
  outcome = run_three_people([Incident { condition: :down(:relay(source)), start: 250ms }])
  expect outcome.homes() == [1, 1, 1]
  for reception in outcome.receptions {
    expect reception.longest is some(gap) and gap.packets < 200
  }
}

test "once the source is empty, it or the bridge can go without anyone noticing" {
  condition = each(Condition.down(:relay(source)), Condition.cut(:relay(source), :relay(1)))
  outcome = run_three_people([Incident { condition, start: 1s }])
  expect outcome.homes() == [1, 1, 1] and outcome.missed() == 0
}

test "a mute outlasts a crash of any node at any stage of the move" {
  node = each(Node.controller, Node.relay(source), Node.relay(1), Node.client(0))
  start = 25ms * each(0..14)
  incidents = [
    Incident { condition: :muted(0, each(MutedBy.all)), start: 0s },
    Incident { condition: :down(node), start: start + 1ms, end: start + 60ms },
  ]

  outcome =
    simulate_move(Scenario { everyone: Frozen.of(all_watch_all(2)), duration: 2s, incidents }, 1)
  expect outcome.homes() == [1, 1]
  expect outcome.receptions[1].played == 0 and outcome.receptions[1].missed == 0
}

test "a host's mute makes no gap, whenever it comes and whichever relay hears of it late" {
  var meeting = all_watch_all(2)
  meeting.sites[1].bridge_delay = 90ms
  for relay in [source, 1] { meeting.people[1].delays[relay] = 150ms }
  incidents = [
    Incident { condition: :muted(each(0, 1), :host), start: 20ms * each(0..60) },
    Incident { condition: :cut(:controller, :relay(each(source, 1))), start: 1ms },
  ]

  outcome = simulate_move(Scenario { everyone: Frozen.of(meeting), duration: 2s, incidents }, 1)
  expect outcome.missed() == 0
}

// On a slow path, a packet from before a mute can outlast it, and only its watcher refuses it.
test "brief mutes make no gap while people move between near and far relays" (seed: u32) {
  set_time_limit(120s)
  var rng = random.new(seed)
  for _ in 0..5 {
    var meeting = all_watch_all(3)
    meeting.playout_delay = 1.5s
    for edit person in meeting.people {
      person.delays[rng.below(2)] = Duration.from_ms(rng.between(200, 500))
    }

    incidents = List.filled_by(12, _ => {
      start = Duration.from_ms(rng.below(3000))
      end = start + Duration.from_ms(rng.below(250))
      Incident { condition: :muted(rng.below(3), :host), start, end }
    })

    scenario = Scenario { everyone: Frozen.of(meeting), duration: 5s, incidents }
    expect simulate_move(scenario, seed).missed() == 0
  }
}

test "a host's mute that's waiting for a crashed controller hides no gap" {
  outcome = run_three_people([
    Incident { condition: :down(:controller), start: 1s },
    Incident { condition: :muted(0, :host), start: 2s },
    Incident { condition: :down(:relay(1)), start: 5s, end: 7s },
  ])

  expect outcome.receptions.map(reception => reception.gaps) == [2, 2, 2]
}

// Person 0 is muted from 1 s to 2 s, and loses their link to relay 1 in between.
fn unmuted_too_late(others: [Incident]) -> Outcome {
  run_three_people(
    others + [
      Incident { condition: :muted(0, :host), start: 1s, end: 2s },
      Incident { condition: :cut(:client(0), :relay(1)), start: 1.5s },
    ]
  )
}

test "a lifted mute is no excuse from when the controller takes the unmute" {
  crash = Incident { condition: :down(:controller), start: 1.5s, end: 3s }
  expect unmuted_too_late([crash]).receptions[1].longest
    == Gap { speaker: 0, first_number: 150, packets: 330 }
}

test "a mute that holds still excuses someone whose earlier one was lifted" {
  mute = Incident { condition: :muted(0, each(MutedBy.all)), start: 3s }
  expect unmuted_too_late([mute]).receptions[1].missed == 50
}

test "attempts to move someone who can't hear of them don't bring back a lifted mute's excuse" {
  outcome = run_three_people([
    Incident { condition: :muted(2, :host), start: 0s, end: 2s },
    Incident { condition: :cut(:client(2), :controller), start: 0s },
    Incident { condition: :cut(:client(2), :relay(source)), start: 400ms },
  ])

  expect outcome.verdict.reasons.get(2) == :unconfirmed(2)
  expect outcome.receptions[1].longest == Gap { speaker: 2, first_number: 100, packets: 380 }
}

test "a run fails if its nodes break a rule" {
  // No scenario file gives this: relays serve a watcher whom the plan knows nothing of.
  var meeting = all_watch_all(2)
  meeting.people[0].watches.clear()
  meeting.sites[1].capacity_kbps = 100
  scenario = Scenario { everyone: Frozen.of(meeting), duration: 2s }
  expect simulate_move(scenario, 1) fails :relay_overloaded
}

fn random_mutes(edit rng: Rng, meeting: Meeting) -> List<Incident> {
  List.filled_by(3, _ => {
    mute = Condition.muted(rng.below(meeting.people.size), MutedBy.all[rng.below(2)])
    brief(edit rng, mute)
  })
}

fn random_breakages(edit rng: Rng, meeting: Meeting) -> List<Incident> {
  List.filled_by(6, _ => {
    nodes = rng.sample(meeting.nodes(), 2)
    is_crash = rng.chance(0.5)
    brief(edit rng, if is_crash { :down(nodes[0]) } else { :cut(nodes[0], nodes[1]) })
  })
}

test "lost signals and a crashing controller cost no packets, and the plan is carried out" (
  seed: u32,
) {
  set_time_limit(120s)
  var rng = random.new(seed)
  bridge_kbps = u32(100 * rng.between(3, 15))
  meeting = Frozen.of(random_meeting(edit rng, 4, bridge_kbps))
  incidents = random_mutes(edit rng, meeting.value) + [brief(edit rng, :down(:controller))]
  faults = Faults { signal_loss: 0.3 * rng.float(), signal_repeat: 0.2 }

  outcome = simulate_move(Scenario { everyone: meeting, duration: 20s, faults, incidents }, seed)
  expect outcome.missed() == 0
  expect outcome.verdict.standings[0].roster.placement.moved.size
    == planner.choose(meeting, [1, 2])?.steps.size
}

// It begins in the first two seconds, and lasts for good or for longer than the controller waits.
fn source_out_of_reach(edit rng: Rng) -> Incident {
  start = Duration.from_ms(rng.below(2000))
  end = if rng.chance(0.3) { start + Duration.from_ms(rng.between(5000, 8000)) } else { none }
  Incident { condition: :cut(:controller, :relay(source)), start, end }
}

test "a source that the controller can't reach is emptied without a gap" (seed: u32) {
  set_time_limit(120s)
  var rng = random.new(seed)

  // In small rooms on slow links, streams still join the bridge after the controller's wait is
  // over.
  room_size = rng.between(2, 3)
  var slow = meeting_of(12, 2000, (watcher, speaker) => watcher / room_size == speaker / room_size)
  slow.playout_delay = 1.5s
  slow.jitter = Duration.from_ms(rng.below(31))
  for edit site in slow.sites[1..] { site.bridge_delay = Duration.from_ms(rng.below(100)) }
  for edit person in slow.people {
    for relay in 0..3 {
      person.delays[relay] = Duration.from_ms(rng.below(if relay == source { 600 } else { 40 }))
    }
  }

  meeting = Frozen.of(slow)
  incidents = [source_out_of_reach(edit rng)]
  faults = Faults { signal_repeat: 0.2 }
  outcome = simulate_move(Scenario { everyone: meeting, duration: 25s, faults, incidents }, seed)
  expect outcome.missed() == 0 and outcome.verdict.is_emptied()
}

test "a source that the controller can't reach still takes people to a working destination" (
  seed: u32,
) {
  set_time_limit(120s)
  var rng = random.new(seed)
  meeting = Frozen.of(random_meeting(edit rng, 3, 2000))
  failing = planner.first_plan(meeting).destination
  spare = 3 - failing

  // A bridge only matters until everyone has moved.
  failure = if rng.chance(0.5) {
    Incident { condition: :down(:relay(failing)), start: Duration.from_ms(rng.below(5000)) }
  } else {
    Incident { condition: :cut(:relay(source), :relay(failing)), start: 100ms * rng.below(3) }
  }

  incidents = [source_out_of_reach(edit rng), failure]
  faults = Faults { signal_repeat: 0.2 }
  outcome = simulate_move(Scenario { everyone: meeting, duration: 15s, faults, incidents }, seed)
  expect outcome.homes() == [spare, spare, spare]
}

test "whatever breaks for a while, everyone moves in the end and the gaps stop" (seed: u32) {
  set_time_limit(120s)
  var rng = random.new(seed)
  meeting = Frozen.of(random_meeting(edit rng, 4, 2000))
  incidents = random_mutes(edit rng, meeting.value) + random_breakages(edit rng, meeting.value)
  scenario = Scenario {
    everyone: meeting,
    duration: 20s,
    faults: Faults { signal_loss: 0.2, signal_repeat: 0.2 },
    incidents,
  }

  outcome = simulate_move(scenario, seed)
  expect outcome.verdict.standings[0].roster.is_source_empty()
  expect outcome.missed() == simulate_move(Scenario { ..scenario, duration: 10s }, seed).missed()
}

test "mutes that never reach the controller leave the gaps as they are without them" (seed: u32) {
  set_time_limit(120s)
  var rng = random.new(seed)
  meeting = Frozen.of(random_meeting(edit rng, 4, 2000))
  crash = Incident { condition: :down(:controller), start: Duration.from_ms(rng.below(1500)) }
  incidents = random_breakages(edit rng, meeting.value) + [crash]
  mutes = meeting.person_ids().map(person => brief(edit rng, :muted(person, :host)))
  unheard = mutes.filter(mute => mute.start > crash.start)

  scenario = Scenario {
    everyone: meeting,
    duration: 5s,
    faults: Faults { packet_loss: 0.1 },
    incidents,
  }

  expect simulate_move(Scenario { ..scenario, incidents: incidents + unheard }, seed).receptions
    == simulate_move(scenario, seed).receptions
}

test "no rule is broken on a terrible network with a narrow bridge" (seed: u32) {
  set_time_limit(120s)
  var rng = random.new(seed)
  bridge_kbps = u32(100 * rng.between(5, 12))
  meeting = Frozen.of(random_meeting(edit rng, 5, bridge_kbps))
  incidents = random_mutes(edit rng, meeting.value) + random_breakages(edit rng, meeting.value)
  faults = Faults { signal_loss: 0.8 * rng.float(), signal_repeat: rng.float(), packet_loss: 0.2 }

  outcome = simulate_move(Scenario { everyone: meeting, duration: 12s, faults, incidents }, seed)
  expect outcome.traffic.meters.all((_, meter) => meter.peak_kbps <= bridge_kbps)
}

test "a bridge that's always full isn't overloaded as one room takes over from another" (
  seed: u32,
) {
  set_time_limit(120s)
  var rng = random.new(seed)
  var meeting = meeting_of(6, 100, (watcher, speaker) => watcher / 2 == speaker / 2)
  meeting.jitter = Duration.from_ms(rng.below(3))
  for edit person in meeting.people {
    for relay in 0..3 { person.delays[relay] = Duration.from_ms(rng.below(60)) }
  }

  faults = Faults { signal_loss: 0.1 * rng.float() }
  outcome = simulate_move(Scenario { everyone: Frozen.of(meeting), duration: 8s, faults }, seed)
  expect outcome.verdict.standings[0].roster.is_source_empty() and outcome.missed() == 0
  expect outcome.traffic.meters.all((_, meter) => meter.peak_kbps == 100)
}

// Each destination has room for just what some of the people watch, and often for everyone.
fn with_tight_capacities(edit rng: Rng, take meeting: Meeting) -> Frozen<Meeting> {
  for relay in meeting.destinations() {
    people = meeting.person_ids().filter(_ => rng.chance(0.8))
    meeting.sites[relay].capacity_kbps = u32(people.sum(person => meeting.demand_kbps(person)))
  }

  Frozen.of(meeting)
}

test "keeping to a tight capacity costs no packets, and the plan is carried out" (seed: u32) {
  set_time_limit(120s)
  var rng = random.new(seed)
  roomy = random_meeting(edit rng, 4, 2000)
  meeting = with_tight_capacities(edit rng, roomy)
  faults = Faults { signal_loss: 0.2, signal_repeat: 0.2 }

  outcome = simulate_move(Scenario { everyone: meeting, duration: 12s, faults }, seed)
  expect outcome.missed() == 0
  expect outcome.verdict.standings[0].roster.placement.moved.size
    == planner.choose(meeting, [1, 2])?.steps.size
}

test "no destination goes over its capacity, whatever breaks" (seed: u32) {
  set_time_limit(120s)
  var rng = random.new(seed)
  roomy = random_meeting(edit rng, 4, 2000)
  meeting = with_tight_capacities(edit rng, roomy)
  incidents = random_mutes(edit rng, meeting.value) + random_breakages(edit rng, meeting.value)
  faults = Faults { signal_loss: 0.6 * rng.float(), signal_repeat: rng.float() }
  expect simulate_move(
    Scenario { everyone: meeting, duration: 12s, faults, incidents },
    seed,
  ) succeeds
}

// There's little to spare on the bridges and destinations, so the audience's streams seldom fit.
fn tight_with_an_audience(edit rng: Rng) -> Scenario {
  bridge_kbps = u32(100 * rng.between(3, 8))
  var meeting = random_meeting(edit rng, 5, bridge_kbps)
  incidents = draw_audience(edit rng, edit meeting) + random_mutes(edit rng, meeting)
  Scenario { everyone: with_tight_capacities(edit rng, meeting), duration: 20s, incidents }
}

test "an audience moves as planned and misses nothing, even if the controller starts late" (
  seed: u32,
) {
  set_time_limit(120s)
  var rng = random.new(seed)
  var scenario = tight_with_an_audience(edit rng)
  scenario.faults = Faults { signal_loss: 0.2, signal_repeat: 0.2 }
  crash = brief(edit rng, :down(:controller))
  scenario.incidents.push(if rng.chance(0.5) { Incident { ..crash, start: 0s } } else { crash })

  outcome = simulate_move(scenario, seed)
  expect outcome.missed() == 0
  expect outcome.verdict.standings[0].roster.placement.moved.size
    == planner.first_plan(scenario.everyone).steps.size
}

test "no packet of the audience is put on a bridge or sent by a destination, whatever breaks" (
  seed: u32,
) {
  set_time_limit(120s)
  var rng = random.new(seed)
  var scenario = tight_with_an_audience(edit rng)
  meeting = scenario.everyone
  scenario.duration = 10s
  scenario.faults = Faults { signal_loss: 0.8 * rng.float(), signal_repeat: rng.float() }
  scenario.incidents += random_breakages(edit rng, meeting.value)

  // These are there from the start, so some nodes hear of the mutes late or never.
  for breakage in random_breakages(edit rng, meeting.value) {
    scenario.incidents.insert(0, Incident { ..breakage, start: 0s })
  }

  expect simulate_move(scenario, seed) succeeds
  _ = simulation.run(scenario, seed, (_, observation) => {
    if observation is :bridged(packet, _, _) {
      expect not meeting.people[packet.speaker].is_audience
    }

    if observation is :served(packet, copies, relay, _) and relay != source and copies > 0 {
      expect not meeting.people[packet.speaker].is_audience
    }
  })
}

test "an audience that isn't muted is caught by the audit, which goes by real rates" {
  // No scenario file gives this.
  var meeting = all_watch_all(2, bridge_kbps: 99)
  for edit person in meeting.people { person.is_audience = true }
  scenario = Scenario { everyone: Frozen.of(meeting), duration: 2s }
  expect simulate_move(scenario, 1) fails :bridge_overloaded
}

test "no step between working relays makes a stream too slow, whichever way it goes" (seed: u32) {
  set_time_limit(120s)
  var rng = random.new(seed)
  var meeting = borderline_meeting(edit rng, 5)

  // Relay 2 can't take everyone, so people leave it once relay 1 is back, but one of them is stuck.
  meeting.people[4].delays.swap_remove(2)
  meeting.sites[1].bridge_delay = 0s
  for edit person in meeting.people { person.delays[1] = 0s }
  incidents = [
    Incident { condition: :down(:relay(1)), start: 0s, end: 6s },
    Incident { condition: :cut(:client(rng.below(4)), :relay(source)), start: 6s },
  ]

  outcome = simulate_move(Scenario { everyone: Frozen.of(meeting), duration: 12s, incidents }, seed)
  var moved = Set<PersonId>()
  for (_, milestone) in outcome.timeline {
    :move_finished(move) = milestone else continue
    if move.to == source { moved.swap_remove(move.person) } else { moved.add(move.person) }
    after = Placement { destination: max(move.from, move.to), moved }
    expect not is_too_slow(meeting, after, move.person)
  }
}

test "a late repeat from a crashed destination sends nobody to it again" {
  var meeting = all_watch_all(2)
  meeting.sites[2].bridge_kbps = 0
  scenario = Scenario {
    everyone: Frozen.of(meeting),
    duration: 12s,
    faults: Faults { signal_repeat: 0.05 },
    incidents: [Incident { condition: :down(:relay(1)), start: 5s }],
  }

  timeline = simulate_move(scenario, each(0..40)).timeline
  expect timeline.count(((_, milestone)) => milestone is :move_began(move) and move.to == 1) == 2
}

// These begin and end on heartbeats, and often leave no destination working for a while.
fn outages_on_heartbeats(edit rng: Rng) -> List<Incident> {
  List.filled_by(5, _ => {
    relay = Node.relay(rng.between(1, 2))
    condition: Condition = match rng.below(7) {
      0 | 1 => :down(relay)
      2 | 3 => :cut(:relay(source), relay)
      4 => :cut(:controller, relay)
      5 => :cut(:client(0), relay)
      else => :down(:controller)
    }

    start = heartbeat_interval * rng.below(if rng.chance(0.6) { 6 } else { 60 })
    Incident { condition, start, end: start + heartbeat_interval * rng.between(1, 120) }
  })
}

// How long it is since the controller started, or since the last heartbeat whose news reached it
// because none of the obstacles held.
fn Scenario.silence(self, obstacles: [Condition], now: Duration) -> Duration {
  var time = now
  while time > 0s and not holds(self, :down(:controller), time - heartbeat_interval) {
    time -= heartbeat_interval
    if not obstacles.any(condition => holds(self, condition, time)) { break }
  }

  now - time
}

// A model of what the controller knows in `all_watch_all`, where it gives up after 3.08 seconds. A
// relay's news takes 10 ms, and a bridge's 30 ms. A bridge is judged as of the source's latest
// news, which is 90 ms old at a heartbeat.
fn Scenario.seems_to_work(self, destination: RelayId, now: Duration) -> Bool {
  relay = Node.relay(destination)
  obstacles: List<Condition> = [:down(relay), :cut(:controller, relay)]
  @silence(obstacles, now) - 10ms < 3.08s
    and @silence(obstacles + [:cut(:relay(source), relay)], now) - 30ms - 90ms < 3.08s
}

test "a move to a destination begins at just those heartbeats at which one seems to work" (
  seed: u32,
) {
  set_time_limit(120s)
  var rng = random.new(seed)
  meeting = Frozen.of(all_watch_all(2))
  scenario = Scenario {
    everyone: meeting,
    duration: 15s,
    incidents: outages_on_heartbeats(edit rng),
  }

  timeline = simulate_move(scenario, seed).timeline

  var moved = Map<PersonId, RelayId>(), is_moving = false
  for beat in 0..150 {
    now = heartbeat_interval * beat

    // The destination only changes while nobody is on it.
    choices = if moved.is_empty() { meeting.destinations() } else { moved.values() }
    working = choices.filter(relay => scenario.seems_to_work(relay, now))
    is_ready = not is_moving and moved.size < 2 and not holds(scenario, :down(:controller), now)

    var has_begun = false
    for (time, milestone) in timeline {
      if time < now or time >= now + heartbeat_interval { continue }
      match milestone {
        :move_began(move) => {
          is_moving = true
          has_begun = move.to != source
          expect move.to == source or working.has(move.to)
        }
        :move_finished(move) => {
          is_moving = false
          if move.to == source {
            _ = moved.swap_remove(move.person)
          } else {
            moved[move.person] = move.to
          }
        }
        :move_canceled(_) => is_moving = false
        :began(_) | :ended(_) => {}
      }
    }

    expect has_begun == (is_ready and not working.is_empty())
  }
}

test "repeated signals never change whether a destination seems to work" (seed: u32) {
  set_time_limit(120s)
  var rng = random.new(seed)

  // Nobody can move, so the bridge matters to the end.
  meeting = Frozen.of(all_watch_all(2, bridge_kbps: 0))
  faults = Faults { signal_repeat: rng.float() }
  incidents = outages_on_heartbeats(edit rng)
  for _ in 0..5 {
    duration = heartbeat_interval * rng.between(30, 120)
    scenario = Scenario { everyone: meeting, duration, faults, incidents }
    Ending { dispatcher, conditions } = simulation.run(scenario, seed, (_, _) => {})
    controller = dispatcher.controllers[0]
    if conditions.has(:down(:controller)) { continue }
    expect controller.is_destination_usable(duration)
      == scenario.seems_to_work(controller.roster.placement.destination, duration)
  }
}

// Each breaks a part of some new path, often as someone is moving. None makes the source seem dead.
fn random_path_failures(edit rng: Rng, meeting: Meeting) -> List<Incident> {
  List.filled_by(4, _ => {
    (client, relay) = (Node.client(rng.below(meeting.people.size)), Node.relay(rng.between(1, 2)))
    conditions: List<Condition> = [
      :down(client),
      :down(relay),
      :cut(client, relay),
      :cut(:relay(source), relay),
    ]
    start = Duration.from_ms(rng.below(1500))
    end = start + Duration.from_ms(rng.below(4000))
    Incident { condition: conditions[rng.below(4)], start, end }
  })
}

// Whether one of these holds now, and began more than `span` ago.
fn Scenario.has_held(self, conditions: [Condition], span: Duration, now: Duration) -> Bool {
  conditions.any(condition => holds(self, condition, now, early: -(span + 1us)))
}

test "nobody leaves the source for a path or a bridge that broke too long ago to vouch for" (
  seed: u32,
) {
  set_time_limit(120s)
  var rng = random.new(seed)
  for _ in 0..10 {
    meeting = Frozen.of(random_meeting(edit rng, 3, 2000))
    incidents = random_path_failures(edit rng, meeting.value)
    faults = Faults { signal_loss: 0.3 * rng.float(), signal_repeat: rng.float() }
    scenario = Scenario { everyone: meeting, duration: 6s, faults, incidents }
    for (now, milestone) in simulate_move(scenario, seed).timeline {
      :move_finished(move) = milestone else continue
      if move.to == source { continue }

      (client, relay) = (Node.client(move.person), Node.relay(move.to))
      link = meeting.link_delay(move.person, move.to) + meeting.jitter
      bridge = meeting.sites[move.to].bridge_delay + meeting.jitter
      last_hop = meeting.control_delay + meeting.jitter
      path_failures: List<Condition> = [:down(client), :down(relay), :cut(client, relay)]
      expect not scenario.has_held(path_failures, link * 2 + last_hop, now)
      expect not scenario.has_held([:cut(:relay(source), relay)], bridge + last_hop + 500ms, now)
    }
  }
}
