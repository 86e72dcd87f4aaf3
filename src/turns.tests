// Whole runs of several meetings. The audit fails any of them that breaks a rule. In
// `side_by_side`, each step takes 300 ms, and a meeting's share is 100 kbps for all but one person.
import random { Rng }
import ./incidents { Condition, Incident }
import ./joint_plan { JointPlan }
import ./meeting { Meeting, Node, source }
import ./outcome { Outcome, simulate_move }
import ./run_report
import ./runs { brief, run_meetings }
import ./samples { draw_audience, in_groups, random_meeting, side_by_side }
import ./scenario { Faults, Scenario }

// When each move began in ms, whose it was, and where to.
fn starts(outcome: Outcome) -> List<(Int, Int, Int)> {
  outcome.timeline.filter_map(((time, milestone)) => {
    :move_began(move) = milestone else return none
    (time.ms(), Int(move.person), Int(move.to))
  })
}

test "a meeting whose share doesn't fit is passed over, and goes when enough is free" {
  outcome = run_meetings([2, 3, 2], side_by_side([2, 3, 2], 200), 1s)
  expect starts(outcome)
    == [(0, 0, 1), (0, 5, 1), (300, 1, 1), (300, 6, 1), (600, 2, 1), (900, 3, 1)]
}

test "what a called-off move frees goes at the next heartbeat to a meeting with fewer" {
  cut = Incident { condition: :cut(:client(0), :relay(1)), start: 0s }
  outcome = run_meetings([2, 2], side_by_side([2, 2], 100), 3.9s, [cut])
  expect starts(outcome) == [(0, 0, 1), (3200, 2, 1), (3500, 3, 1), (3800, 1, 1)]
}

test "a restart forgets which moves were called off, but not what's held" {
  incidents = [
    Incident { condition: :cut(:client(0), :relay(1)), start: 0s },
    Incident { condition: :down(:controller), start: 3.11s, end: 3.15s },
    Incident { condition: :down(:controller), start: 3.3s, end: 3.4s },
  ]

  expect starts(run_meetings([2, 2], side_by_side([2, 2], 100), 5s, incidents))
    == [(0, 0, 1), (3200, 0, 1)]
}

test "a meeting tries another destination once every first step to its best has failed" {
  cuts = [0, 1].map(person => Incident { condition: :cut(:client(person), :relay(1)), start: 0s })
  outcome = run_meetings([2], side_by_side([2], 100), 7s, cuts)
  expect starts(outcome) == [(0, 0, 1), (3200, 1, 1), (6400, 0, 2), (6700, 1, 2)]
}

test "meetings take turns to leave a dead destination, and each goes on as soon as it's back" {
  crash = Incident { condition: :down(:relay(1)), start: 2s }
  outcome = run_meetings([2, 2], side_by_side([2, 2], 100), 7s, [crash])
  expect starts(outcome)[4..] == [
    (5000, 1, source),
    (5300, 0, source),
    (5600, 0, 2),
    (5600, 3, source),
    (5900, 1, 2),
    (5900, 2, source),
    (6200, 2, 2),
    (6500, 3, 2),
  ]
}

// While the bridges are cut too, the source only learns that the first meeting's move is off from
// the second meeting's mover, whose step takes a heartbeat longer for it.
test "a source that can't hear the controller stops one meeting's streams as it starts another's" {
  (cut_bridges, last_start) = each((List<RelayId>(), 3500), ([1, 2], 3600))
  incidents = cut_bridges.map(relay => {
    Incident { condition: :cut(:relay(source), :relay(relay)), start: 3.1s, end: 3.3s }
  })
    + [
      Incident { condition: :cut(:client(0), :relay(1)), start: 0s },
      Incident { condition: :cut(:controller, :relay(source)), start: 0s },
    ]

  outcome = run_meetings([2, 2], side_by_side([2, 2], 100), 3.8s, incidents)
  expect starts(outcome) == [(0, 0, 1), (3200, 2, 1), (last_start, 3, 1)]
  expect outcome.traffic.meters.all((_, meter) => meter.peak_kbps == 100)
}

test "the controller waits as long for every meeting, going by the slowest link of all" {
  var everyone = side_by_side([2, 2], 200)
  everyone.people[3].delays[2] = 250ms
  outcome =
    run_meetings([2, 2], everyone, 4.2s, [Incident { condition: :down(:relay(1)), start: 0s }])
  expect starts(outcome) == [(0, 0, 1), (0, 2, 1), (4100, 0, 2), (4100, 2, 2)]
}

// Four meetings with uneven rates, delays and watching. Each bridge and destination has just enough
// for some of them, so one often takes over all that another gives up.
fn crowded(edit rng: Rng, duration: Duration, has_audience: Bool) -> Scenario {
  sizes = List<Size>.filled_by(4, _ => rng.between(1, 3))
  var everyone = random_meeting(edit rng, sizes.sum(), 10_000)
  seats = Directory(Frozen.of(side_by_side(sizes, 0)), in_groups(sizes)).seats
  for id, edit person in everyone.people {
    person.watches.retain(other => seats[other].meeting == seats[id].meeting)
    person.watchers.retain(other => seats[other].meeting == seats[id].meeting)
  }

  if rng.chance(0.5) { everyone.jitter = 0s }
  incidents = if has_audience { draw_audience(edit rng, edit everyone) } else { [] }
  needs = JointPlan(Directory(Frozen.of(everyone), in_groups(sizes))).needs
  for relay in [1, 2] {
    shares = needs.map(one => one.share_kbps(relay)).sorted()
    rooms = needs.filter(_ => rng.chance(0.6)).sum(one => one.within_shares.room_kbps())
    everyone.sites[relay].bridge_kbps = u32(shares[3] + shares[..rng.below(3)].sum())
    if rng.chance(0.7) { everyone.sites[relay].capacity_kbps = u32(rooms) }
  }

  Scenario { everyone: Frozen.of(everyone), groups: in_groups(sizes), duration, incidents }
}

// Goes by the timeline alone, and returns where each meeting holds its room at the end.
fn expect_nothing_overbooked(scenario: Scenario, outcome: Outcome) -> List<RelayId?> {
  JointPlan { directory, needs, .. } = JointPlan(scenario.directory())
  count = needs.size
  var arrived = List.filled(count, 0), is_moving = List.filled(count, false)
  var held = List<RelayId?>.filled(count, none)
  for (_, milestone) in outcome.timeline {
    (:move_began(move) | :move_finished(move) | :move_canceled(move)) = milestone else continue
    id = directory.seats[move.person].meeting
    destination = max(move.from, move.to)
    expect (held[id] else destination) == destination and needs[id].choices.has(destination)
    expect is_moving[id] != (milestone is :move_began(_))
    is_moving[id] = not is_moving[id]
    if milestone is :move_finished(_) {
      arrived[id] += if move.to == source { -1 } else { 1 }
    }

    held[id] = if is_moving[id] or arrived[id] > 0 { destination } else { none }

    site = scenario.everyone.sites[destination]
    there = directory.ids().filter(other => held[other] == destination)
    split = there.filter(
      other => is_moving[other] or arrived[other] < needs[other].within_shares.people.size
    )
    expect split.sum(other => needs[other].share_kbps(destination)) <= site.bridge_kbps
    if site.capacity_kbps is some(capacity) {
      expect there.sum(other => needs[other].within_shares.room_kbps()) <= capacity
    }
  }

  held
}

test "lost signals and a crashing controller cost no packets, and the plan is carried out" (
  seed: u32,
) {
  set_time_limit(120s)
  var rng = random.new(seed)
  var scenario = crowded(edit rng, 25s, has_audience: each(false, true))
  scenario.faults = Faults { signal_loss: 0.2 * rng.float(), signal_repeat: 0.2 }
  scenario.incidents += List.filled_by(
    2,
    _ => brief(edit rng, :down(:controller), begins_before: 4s),
  )
  for person in rng.sample(scenario.everyone.person_ids(), 2) {
    scenario.incidents.push(brief(edit rng, :muted(person, :host), begins_before: 4s))
  }

  outcome = simulate_move(scenario, seed)
  expect outcome.receptions.all(reception => reception.missed == 0)
  expect expect_nothing_overbooked(scenario, outcome)
    == JointPlan(scenario.directory()).assignment.destinations
  expect outcome.verdict.standings.all(meeting => not meeting.roster.holds_share())
}

test "whatever breaks, nothing is overloaded or overbooked, and no meeting stays split" (
  seed: u32,
) {
  set_time_limit(120s)
  var rng = random.new(seed)
  var scenario = crowded(edit rng, 15s, has_audience: each(false, true))
  nodes = scenario.everyone.nodes()
  scenario.incidents += List.filled_by(8, _ => {
    relay = Node.relay(rng.below(3))
    other = nodes[rng.below(nodes.size)]
    condition: Condition = match rng.below(5) {
      0 => :down(relay)
      1 => :down(if rng.chance(0.5) { :controller } else { other })
      2 => :cut(:controller, relay)
      else => :cut(other, relay)
    }

    brief(edit rng, condition, begins_before: 4s)
  })

  lossy = Faults { signal_loss: 0.8 * rng.float(), signal_repeat: rng.float(), packet_loss: 0.1 }
  _ = expect_nothing_overbooked(
    scenario,
    simulate_move(Scenario { ..scenario, faults: lossy }, seed),
  )

  outcome = simulate_move(Scenario { ..scenario, duration: 30s }, seed)
  _ = expect_nothing_overbooked(scenario, outcome)
  for person, seat in outcome.directory.seats {
    roster = outcome.verdict.standings[seat.meeting].roster
    is_left_out = outcome.verdict.reasons.get(person)
      is some(:no_room(_) | :keeps_meeting_back(_, _) | :stays_with(_))
    expect roster.is_source_empty() or (not roster.holds_room() and is_left_out)
  }
}

// A model of the queue for one bridge, with people who can't reach the destination for a while.
test "each heartbeat starts just the meetings whose turn it is, and the rest are told why" (
  seed: u32,
) {
  set_time_limit(120s)
  var rng = random.new(seed)
  sizes = List<Size>.filled_by(5, _ => rng.between(2, 4))
  limit = rng.between(3, 5)  // In 100 kbps, as the shares are.
  var everyone = side_by_side(sizes, u32(100 * limit))
  everyone.sites[2].bridge_kbps = 0
  cuts = everyone.person_ids().filter(_ => rng.chance(0.3)).map(person => {
    Incident {
      condition: :cut(:client(person), :relay(1)),
      start: 0s,
      end: 1s * rng.between(1, 12),
    }
  })

  beats = rng.between(1, 120)
  outcome = run_meetings(sizes, everyone, 100ms * beats, cuts)
  (ids, seats) = (outcome.directory.ids(), outcome.directory.seats)
  var arrived = List.filled(5, 0), called_off = List.filled(5, 0), holders = Set<MeetingId>()
  for beat in 0..beats {
    var free = limit - holders.keys().sum(id => sizes[id] - 1), due = List<MeetingId>()
    for id in ids.sorted_by(id => called_off[id]) {
      if holders.has(id) or arrived[id] > 0 or sizes[id] - 1 > free { continue }
      free -= sizes[id] - 1
      due.push(id)
    }

    var started = List<MeetingId>()
    for (time, milestone) in outcome.timeline {
      if time.ms() / 100 != beat { continue }
      (:move_began(move) | :move_finished(move) | :move_canceled(move)) = milestone else continue
      id = seats[move.person].meeting
      if milestone is :move_finished(_) { arrived[id] += 1 }
      if milestone is :move_canceled(_) { called_off[id] += 1 }
      if milestone is :move_began(_) {
        if holders.add(id) { started.push(id) }
      } else if arrived[id] == 0 or arrived[id] == sizes[id] {
        holders.swap_remove(id)
      }
    }

    expect started == due.sorted()
  }

  free = limit - holders.keys().sum(id => sizes[id] - 1)
  lines = run_report.render(outcome).lines().map(line => line.words().list().join(" "))
  for person, seat in seats {
    id = seat.meeting
    is_waiting = not holders.has(id) and arrived[id] == 0 and sizes[id] - 1 > free
    reason = "p{person} is waiting for m{holders.keys().min() else 0} to free the bridge"
    expect lines.has(reason) == is_waiting
  }
}
