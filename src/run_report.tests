import random { Rng }
import ./incidents { Incident }
import ./meeting { Node }
import ./outcome { simulate_move }
import ./planner
import ./samples { all_watch_all, random_meeting }
import ./scenario { Scenario }
import ./simulation

// Many of these last for good, overlap, or begin or end just as the run does.
fn random_outages(edit rng: Rng, duration: Duration) -> List<Incident> {
  times = [0s, 100ms, 400ms, 1s, duration - 1ms, duration]
  count = rng.between(1, 4)
  List.filled_by(count, _ => {
    relay = Node.relay(rng.between(1, 2))
    condition: Condition = match rng.below(9) {
      0 | 1 => :down(:controller)
      2 | 3 => :down(relay)
      4 => :down(:relay(source))
      5 => :cut(:relay(source), relay)
      6 => :cut(relay, :relay(source))
      7 => :cut(:controller, relay)
      else => :cut(:client(0), relay)
    }

    span = rng.sample(times, 2).sorted()
    Incident { condition, start: span[0], end: if rng.chance(0.5) { span[1] } else { none } }
  })
}

// Nothing happens at the moment that the run ends.
fn holds_at_end(scenario: Scenario, condition: Condition) -> Bool {
  scenario.incidents.any(incident => {
    is_over = incident.end is some(end) and end < scenario.duration
    incident.condition == condition and incident.start < scenario.duration and not is_over
  })
}

fn expect_true_verdict(scenario: Scenario) {
  controller = simulation.run(scenario, 1, (_, _) => {}).controller
  placement = controller.roster.placement
  to = Node.relay(placement.destination)
  left = scenario.meeting.everyone().filter(person => not placement.moved.has(person))
  is_controller_down = holds_at_end(scenario, :down(:controller))
  is_bridge_cut = holds_at_end(scenario, :cut(:relay(source), to))
    or holds_at_end(scenario, :cut(to, :relay(source)))
  is_silent = holds_at_end(scenario, :down(to))
    or (is_bridge_cut and not left.is_empty())
    or (not is_controller_down and not controller.is_destination_usable(scenario.duration))

  var warnings = List<Text>()
  if is_controller_down { warnings.push("At the end, the controller was down.") }
  if is_silent {
    warnings.push("At the end, {scenario.meeting.name_of(to)} or its bridge wasn't answering.")
  }

  outcome = simulate_move(scenario, 1)
  expect summary(outcome).lines()[1..].join("\n") == warnings.join("\n")
  expect outcome.is_emptied() == (left.is_empty() and not is_silent)
  for person in left {
    reason = why_left(outcome, person)
    if outcome.remaining_plan.left_behind.has(person) {
      expect reason.ends_with("which is over its capacity")
    } else {
      expect (reason == "had no working destination") == is_silent
      expect (reason == "had no working controller") == (is_controller_down and not is_silent)
    }
  }
}

test "the verdict and the reasons go by how the timeline leaves things" (seed: u32) {
  set_time_limit(120s)
  var rng = random.new(seed)
  for duration in [500ms, 2s, 5s] {
    var meeting = all_watch_all(2)
    for edit site in meeting.sites[1..] {
      if rng.chance(0.3) { site.capacity_kbps = 100 }
    }

    incidents = random_outages(edit rng, duration)
    expect_true_verdict(Scenario { meeting: Frozen.of(meeting), duration, incidents })
  }
}

test "the reasons count just those attempts that the timeline shows to leave the source" (
  seed: u32,
) {
  set_time_limit(120s)
  var rng = random.new(seed)
  var meeting = all_watch_all(2)
  meeting.sites[2].bridge_kbps = 0

  // The destination is back just before the end, and moves in either direction may have failed.
  var incidents: List<Incident> = [
    Incident { condition: :down(:relay(1)), start: 100ms * rng.below(8), end: 9s },
  ]
  for person in meeting.everyone() {
    cut = Condition.cut(:client(person), :relay(rng.below(2)))
    incidents.push(Incident { condition: cut, start: 200ms, end: 1s * rng.between(1, 8) })
  }

  outcome = simulate_move(Scenario { meeting: Frozen.of(meeting), duration: 9.2s, incidents }, 1)
  counts = meeting.people.map(person => {
    timeline(outcome).count("{person.name} isn't confirmed, and stays on old")
  })

  order = outcome.remaining_plan.order()
  for person in order {
    expect why_left(outcome, person).starts_with(match (counts[person], counts[order[0]]) {
      (0, 0) => "ran out of time"
      (0, _) => "is waiting for p{order[0]} "
      (count, _) => "wasn't confirmed in {count} attempt"
    })
  }
}

test "a crash of the controller alone never changes the destination, or who has an obstacle" (
  seed: u32,
) {
  set_time_limit(120s)
  var rng = random.new(seed)
  var uneven = random_meeting(edit rng, 4, 0)
  for edit site in uneven.sites[1..] { site.bridge_kbps = u32(100 * rng.below(12)) }
  meeting = Frozen.of(uneven)
  plan = planner.first_plan(meeting)

  for start in [0s, 1ms, Duration.from_ms(rng.below(1000))] {
    end = if rng.chance(0.5) { 999ms } else { none }
    incidents = [Incident { condition: :down(:controller), start, end }]
    outcome = simulate_move(Scenario { meeting, duration: 1s, incidents }, seed)
    expect summary(outcome).contains("to {meeting.sites[plan.destination].name}.")
    expect outcome.is_destination_answering
    expect outcome.remaining_plan.left_behind == plan.left_behind
  }
}

test "a run that followed a plan to its end still says that the search was cut short" {
  set_time_limit(120s)
  var meeting = all_watch_all(24)
  meeting.sites[1].capacity_kbps = 23_000
  meeting.sites[2].bridge_kbps = 0
  outcome = simulate_move(Scenario { meeting: Frozen.of(meeting), duration: 3s }, 1)
  expect outcome.remaining_plan.steps.is_empty()
  expect left_behind(outcome).ends_with("Not every order was tried, so another might move more.\n")
}
