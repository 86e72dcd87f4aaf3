// Whole runs of several meetings. The audit fails any of them that breaks a rule.
import ./incidents { Incident }
import ./meeting { source }
import ./outcome { Outcome, simulate_move }
import ./samples { in_groups, side_by_side }
import ./scenario { Scenario }

// Each step takes 300 ms. A meeting's share is 100 kbps for each of its people but one.
fn run_of(
  sizes: [Size],
  everyone: Meeting,
  duration: Duration,
  incidents: [Incident] = [],
) -> Outcome {
  groups = in_groups(sizes)
  simulate_move(Scenario { meeting: Frozen.of(everyone), groups, duration, incidents }, 1)
}

// When each move began in ms, whose it was, and where to.
fn starts(outcome: Outcome) -> List<(Int, Int, Int)> {
  outcome.timeline.filter_map(((time, milestone)) => {
    :move_began(move) = milestone else return none
    (time.ms(), Int(move.person), Int(move.to))
  })
}

test "a meeting whose share doesn't fit is passed over, and goes when enough is free" {
  outcome = run_of([2, 3, 2], side_by_side([2, 3, 2], 200), 1s)
  expect starts(outcome)
    == [(0, 0, 1), (0, 5, 1), (300, 1, 1), (300, 6, 1), (600, 2, 1), (900, 3, 1)]
}

test "what a called-off move frees goes at the next heartbeat to a meeting with fewer" {
  cut = Incident { condition: :cut(:client(0), :relay(1)), start: 0s }
  outcome = run_of([2, 2], side_by_side([2, 2], 100), 3.9s, [cut])
  expect starts(outcome) == [(0, 0, 1), (3200, 2, 1), (3500, 3, 1), (3800, 1, 1)]
}

test "a restart forgets which moves were called off, but not what's held" {
  incidents = [
    Incident { condition: :cut(:client(0), :relay(1)), start: 0s },
    Incident { condition: :down(:controller), start: 3.11s, end: 3.15s },
    Incident { condition: :down(:controller), start: 3.3s, end: 3.4s },
  ]

  expect starts(run_of([2, 2], side_by_side([2, 2], 100), 5s, incidents))
    == [(0, 0, 1), (3200, 0, 1)]
}

test "a meeting tries another destination once every first step to its best has failed" {
  cuts = [0, 1].map(person => Incident { condition: :cut(:client(person), :relay(1)), start: 0s })
  outcome = run_of([2], side_by_side([2], 100), 7s, cuts)
  expect starts(outcome) == [(0, 0, 1), (3200, 1, 1), (6400, 0, 2), (6700, 1, 2)]
}

test "meetings take turns to leave a dead destination, and each goes on as soon as it's back" {
  crash = Incident { condition: :down(:relay(1)), start: 2s }
  outcome = run_of([2, 2], side_by_side([2, 2], 100), 7s, [crash])
  expect starts(outcome)[4..] == [
    (5000, 1, source),
    (5300, 0, source),
    (5600, 0, 2),
    (5600, 3, source),
    (5900, 1, 2),
    (5900, 2, source),
    (6200, 2, 2),
    (6500, 3, 2),
  ]
}

// The source only learns that the first meeting's move is off from the second meeting's mover,
// whose step takes a heartbeat longer for it.
test "a source that can't hear the controller stops one meeting's streams as it starts another's" {
  incidents = [
    Incident { condition: :cut(:client(0), :relay(1)), start: 0s },
    Incident { condition: :cut(:controller, :relay(source)), start: 0s },
  ]

  outcome = run_of([2, 2], side_by_side([2, 2], 100), 3.8s, incidents)
  expect starts(outcome) == [(0, 0, 1), (3200, 2, 1), (3600, 3, 1)]
  expect outcome.traffic.meters.all((_, meter) => meter.peak_kbps == 100)
}
