// What the tests of whole runs share.
import random { Rng }
import ./incidents { Condition, Incident }
import ./meeting { Meeting }
import ./outcome { Outcome, simulate_move }
import ./samples { in_groups }
import ./scenario { Scenario }

// `everyone` is divided into meetings of these sizes.
pub fn run_meetings(
  sizes: [Size],
  everyone: Meeting,
  duration: Duration,
  incidents: [Incident] = [],
) -> Outcome {
  groups = in_groups(sizes)
  simulate_move(Scenario { everyone: Frozen.of(everyone), groups, duration, incidents }, 1)
}

// It lasts for less than five seconds.
pub fn brief(edit rng: Rng, condition: Condition, begins_before: Duration = 3s) -> Incident {
  start = Duration.from_ms(rng.below(begins_before.ms()))
  longest = if rng.chance(0.5) { 300 } else { 5000 }
  Incident { condition, start, end: start + Duration.from_ms(rng.below(longest)) }
}

// Whether one of the scenario's incidents has this condition at this time. Each counts from `early`
// before its start until `late` after its end, so a negative margin shortens it.
pub fn holds(
  scenario: Scenario,
  condition: Condition,
  time: Duration,
  early: Duration = 0s,
  late: Duration = 0s,
) -> Bool {
  scenario.incidents.any(incident => {
    is_over = incident.end is some(end) and end + late <= time
    incident.condition == condition and incident.start - early <= time and not is_over
  })
}
