import random { Rng }
import ./incidents { Incident }
import ./meeting { Node, PersonId, Site }
import ./outcome { simulate_move }
import ./planner
import ./runs { holds, run_meetings }
import ./samples { all_watch_all, random_meeting, side_by_side }
import ./scenario { Scenario }
import ./simulation

fn why_left(outcome: Outcome, person: PersonId) -> Text {
  reason = outcome.verdict.reasons.get(person) else panic("they have moved")
  report_parts.describe_reason(outcome.directory.value, reason)
}

// Many of these last for good, overlap, or begin or end just as the run does.
fn outages_near_the_end(edit rng: Rng, duration: Duration) -> List<Incident> {
  times = [0s, 100ms, 400ms, 1s, duration - 1ms, duration]
  count = rng.between(1, 4)
  List.filled_by(count, _ => {
    relay = Node.relay(rng.between(1, 2))
    condition: Condition = match rng.below(9) {
      0 | 1 => :down(:controller)
      2 | 3 => :down(relay)
      4 => :down(:relay(source))
      5 => :cut(:relay(source), relay)
      6 => :cut(relay, :relay(source))
      7 => :cut(:controller, relay)
      else => :cut(:client(0), relay)
    }

    span = rng.sample(times, 2).sorted()
    Incident { condition, start: span[0], end: if rng.chance(0.5) { span[1] } else { none } }
  })
}

// Nothing happens at the moment that the run ends.
fn holds_at_end(scenario: Scenario, condition: Condition) -> Bool {
  holds(scenario, condition, scenario.duration - 1us)
}

fn expect_true_verdict(scenario: Scenario) {
  controller = simulation.run(scenario, 1, (_, _) => {}).dispatcher.controllers[0]
  placement = controller.roster.placement
  to = Node.relay(placement.destination)
  left = scenario.everyone.person_ids().filter(person => not placement.moved.has(person))
  is_controller_down = holds_at_end(scenario, :down(:controller))
  is_bridge_cut = holds_at_end(scenario, :cut(:relay(source), to))
    or holds_at_end(scenario, :cut(to, :relay(source)))
  is_silent = holds_at_end(scenario, :down(to))
    or (is_bridge_cut and not left.is_empty())
    or (not is_controller_down and not controller.is_destination_usable(scenario.duration))

  var warnings = List<Text>()
  if is_controller_down { warnings.push("At the end, the controller was down.") }
  if is_silent {
    warnings.push("At the end, {scenario.everyone.name_of(to)} or its bridge wasn't answering.")
  }

  outcome = simulate_move(scenario, 1)
  expect summary(outcome).lines()[1..].join("\n") == warnings.join("\n")
  expect outcome.verdict.is_emptied() == (left.is_empty() and not is_silent)
  for person in left {
    reason = why_left(outcome, person)
    if outcome.verdict.standings[0].remaining_plan.left_behind.has(person) {
      expect reason.ends_with("which is over its capacity")
    } else {
      expect (reason == "had no working destination") == is_silent
      expect (reason == "had no working controller") == (is_controller_down and not is_silent)
    }
  }
}

test "the verdict and the reasons go by how the timeline leaves things" (seed: u32) {
  set_time_limit(120s)
  var rng = random.new(seed)
  for duration in [500ms, 2s, 5s] {
    var meeting = all_watch_all(2)
    for edit site in meeting.sites[1..] {
      if rng.chance(0.3) { site.capacity_kbps = 100 }
    }

    incidents = outages_near_the_end(edit rng, duration)
    expect_true_verdict(Scenario { everyone: Frozen.of(meeting), duration, incidents })
  }
}

test "the reasons count just those attempts that the timeline shows to leave the source" (
  seed: u32,
) {
  set_time_limit(120s)
  var rng = random.new(seed)
  var meeting = all_watch_all(2)
  meeting.sites[2].bridge_kbps = 0

  // The destination is back just before the end, and moves in either direction may have failed.
  var incidents: List<Incident> = [
    Incident { condition: :down(:relay(1)), start: 100ms * rng.below(8), end: 9s },
  ]
  for person in meeting.person_ids() {
    cut = Condition.cut(:client(person), :relay(rng.below(2)))
    incidents.push(Incident { condition: cut, start: 200ms, end: 1s * rng.between(1, 8) })
  }

  outcome = simulate_move(Scenario { everyone: Frozen.of(meeting), duration: 9.2s, incidents }, 1)
  counts = meeting.people.map(person => {
    timeline(outcome).count("{person.name} isn't confirmed, and stays on old")
  })

  order = outcome.verdict.standings[0].remaining_plan.order()
  for person in order {
    expect why_left(outcome, person).starts_with(match (counts[person], counts[order[0]]) {
      (0, 0) => "ran out of time"
      (0, _) => "is waiting for p{order[0]} "
      (count, _) => "wasn't confirmed in {count} attempt"
    })
  }
}

test "a crash of the controller alone never changes the destination, or who has an obstacle" (
  seed: u32,
) {
  set_time_limit(120s)
  var rng = random.new(seed)
  var uneven = random_meeting(edit rng, 4, 0)
  for edit site in uneven.sites[1..] { site.bridge_kbps = u32(100 * rng.below(12)) }
  meeting = Frozen.of(uneven)
  plan = planner.first_plan(meeting)

  for start in [0s, 1ms, Duration.from_ms(rng.below(1000))] {
    end = if rng.chance(0.5) { 999ms } else { none }
    incidents = [Incident { condition: :down(:controller), start, end }]
    outcome = simulate_move(Scenario { everyone: meeting, duration: 1s, incidents }, seed)
    expect summary(outcome).contains("to {meeting.sites[plan.destination].name}.")
    expect outcome.verdict.standings[0].is_destination_answering
    expect outcome.verdict.standings[0].remaining_plan.left_behind == plan.left_behind
  }
}

test "a run that followed a plan to its end still says that the search was cut short" {
  set_time_limit(120s)
  var meeting = all_watch_all(24)
  meeting.sites[1].capacity_kbps = 23_000
  meeting.sites[2].bridge_kbps = 0
  outcome = simulate_move(Scenario { everyone: Frozen.of(meeting), duration: 3s }, 1)
  expect outcome.verdict.standings[0].remaining_plan.steps.is_empty()
  expect render(outcome).ends_with("Not every order was tried, so another might move more.\n")
}

// People go to relay 2 while relays 1 and 3 are down, and then some can't get back. Any of the
// three may work at the end, and the controller has had time to learn which.
fn stuck_on_the_spare(edit rng: Rng) -> Scenario {
  var meeting = all_watch_all(4)
  meeting.sites.push(Site { ..meeting.sites[1], name: "third" })

  // Whoever can reach the smaller of relays 1 and 3 can reach the larger too.
  var reach = meeting.person_ids()
  rng.shuffle(edit reach)
  var incidents = List<Incident>()
  for relay in [1, 3] {
    for person in reach { meeting.people[person].delays[relay] = 10ms }
    for person in reach[rng.between(2, 4)..] { meeting.people[person].delays.swap_remove(relay) }
    end = if rng.chance(0.7) { 7s } else { none }
    incidents.push(Incident { condition: :down(:relay(relay)), start: 0s, end })
  }

  for person in meeting.person_ids() {
    if rng.chance(0.2) { meeting.people[person].delays.swap_remove(2) }
    if rng.chance(0.4) {
      incidents.push(Incident { condition: :down(:client(person)), start: 6s })
    }
  }

  if rng.chance(0.5) {
    incidents.push(Incident { condition: :down(:relay(2)), start: 6s })
  }

  if rng.chance(0.4) {
    end = if rng.chance(0.7) { 14s } else { none }
    incidents.push(Incident { condition: :down(:controller), start: 13s, end })
  }

  Scenario { everyone: Frozen.of(meeting), duration: 100ms * rng.between(180, 260), incidents }
}

// Those who could go on to a working destination, if everyone would only leave relay 2.
fn held_up_by_the_spare(scenario: Scenario) -> List<PersonId> {
  meeting = scenario.everyone
  linked = List.filled_by(4, relay => {
    meeting.person_ids().filter(person => meeting.people[person].delays.has(relay))
  })

  working = [1, 3].filter(relay => not holds_at_end(scenario, :down(:relay(relay))))
  next = working.max_by(relay => linked[relay].size) else return []
  is_outdone = linked[next].size == 4 and linked[2].size < 4
  is_to_be_left = is_outdone or holds_at_end(scenario, :down(:relay(2)))
  if is_to_be_left and not holds_at_end(scenario, :down(:controller)) { linked[next] } else { [] }
}

test "just those who are kept from a working destination are told who keeps them" (seed: u32) {
  set_time_limit(120s)
  var rng = random.new(seed)
  for _ in 0..5 {
    scenario = stuck_on_the_spare(edit rng)
    outcome = simulate_move(scenario, 1)
    placement = outcome.verdict.standings[0].roster.placement
    everyone = scenario.everyone.person_ids()
    ranked = everyone.filter(person => placement.home(person) == 2).sorted_by(person => {
      -timeline(outcome).count("p{person} isn't confirmed, and stays on spare")
    })

    for person in everyone.filter(id => placement.home(id) == source) {
      reason = why_left(outcome, person)
      if ranked is [stuck, ..] and held_up_by_the_spare(scenario).has(person) {
        expect reason == "is waiting for p{stuck} to leave spare"
      } else {
        expect not reason.contains("to leave")
      }
    }
  }
}

// Persons 0 and 1 are on relay 2 when relay 1 comes back. Person 2 can only reach relay 1.
fn reason_once_a_better_one_is_back(crashed: [Node]) -> Text {
  var meeting = all_watch_all(3)
  meeting.people[2].delays.swap_remove(2)
  incidents = [Incident { condition: :down(:relay(1)), start: 0s, end: 9s }]
    + crashed.map(node => Incident { condition: :down(node), start: 5s })
  why_left(simulate_move(Scenario { everyone: Frozen.of(meeting), duration: 10s, incidents }, 1), 2)
}

test "while the source seems dead, people are only waited for on a destination that has failed" {
  expect reason_once_a_better_one_is_back([:relay(source)]) == "has no link to spare"

  // The source is last heard of over a bridge, a little after the spare, so one move back is begun.
  expect reason_once_a_better_one_is_back([:relay(source), :relay(2)])
    == "is waiting for p1 to leave spare"
}

fn down_from(node: Node, start: Duration) -> Incident { Incident { condition: :down(node), start } }

// Five pairs. The first is moving to relay 1, whose bridge the second needs too, and which has no
// room for the third. The fourth can't go anywhere whole, and the fifth only to relay 2.
fn reasons_of_five_pairs(incidents: [Incident]) -> List<Text> {
  sizes = List<Size>.filled(5, 2)
  var everyone = side_by_side(sizes, 100)
  everyone.sites[1].capacity_kbps = 400
  for person in 0..8 { everyone.people[person].delays.swap_remove(2) }
  for person in 7..10 { everyone.people[person].delays.swap_remove(1) }
  outcome = run_meetings(sizes, everyone, 100ms, incidents)
  [0, 2, 4, 6, 7, 8].map(person => why_left(outcome, person))
}

test "a meeting that holds nothing gets the first reason that applies" {
  (late, no_room) = ("ran out of time", "no destination has room for m2")
  (stays, no_link) = ("stays with p7", "has no link to new")
  expect reasons_of_five_pairs([])
    == [late, "is waiting for m0 to free the bridge", no_room, stays, no_link, late]

  no_controller = "had no working controller"
  crash = down_from(:controller, each(0s, 50ms))
  expect reasons_of_five_pairs([crash])
    == [no_controller, no_controller, no_room, stays, no_link, no_controller]

  nowhere = "had no working destination"
  failure = each(down_from(:relay(1), 50ms), Incident {
    condition: :cut(:relay(source), :relay(1)),
    start: 0s,
  })

  expect reasons_of_five_pairs([crash, failure])
    == [nowhere, nowhere, nowhere, stays, no_link, no_controller]
}

test "a meeting that's about to try again is told of its attempts" {
  cuts = [0, 1].map(person => Incident { condition: :cut(:client(person), :relay(1)), start: 0s })
  outcome = run_meetings([2], side_by_side([2], 100), 3.15s, cuts)
  expect [0, 1].map(person => why_left(outcome, person))
    == ["wasn't confirmed in 1 attempt", "ran out of time"]
}

test "each silent destination is named once, as listed, if a meeting has someone on it" {
  var everyone = side_by_side([2, 2, 2], 200)
  for person in 0..2 { everyone.people[person].delays.swap_remove(1) }
  crashes = [2, 1].map(relay => down_from(:relay(relay), 1s))
  outcome = run_meetings([2, 2, 2], everyone, 2s, crashes)
  expect not outcome.verdict.is_emptied() and summary(outcome) == """
    6 of 6 moved from old.
    At the end, new or its bridge wasn't answering.
    At the end, spare or its bridge wasn't answering.

    """

  // A cut bridge only matters to a meeting that isn't all across.
  cut = Incident { condition: :cut(:relay(source), :relay(1)), start: 1s }
  expect run_meetings([2, 2, 2], everyone, 2s, [cut]).verdict.is_emptied()

  unreached =
    run_meetings([2, 2, 2], everyone, 2s, [1, 2].map(relay => down_from(:relay(relay), 0s)))
  expect summary(unreached) + meetings(unreached) == "0 of 6 moved from old.\n\nMeetings\n  none\n"
}

test "someone who's stuck is only waited for if another destination could take the whole meeting" {
  var everyone = side_by_side([1, 3], 200)
  is_whole = each(false, true)
  if not is_whole { everyone.people[1].delays.swap_remove(2) }
  outcome =
    run_meetings([1, 3], everyone, 8s, [down_from(:relay(1), 250ms), down_from(:client(1), 250ms)])
  expect why_left(outcome, 2)
    == if is_whole { "is waiting for p1 to leave new" } else { "had no working destination" }
}

test "moves of one instant are listed in their meetings' order, whichever was confirmed first" {
  var everyone = side_by_side([1, 1], 0)
  everyone.people[0].delays[1] = 20ms
  everyone.people[0].delays.swap_remove(2)
  everyone.people[1].delays[1] = 70ms
  everyone.people[1].delays.swap_remove(2)
  cut = Incident { condition: :cut(:client(0), :relay(1)), start: 0s, end: 150ms }
  expect timeline(run_meetings([1, 1], everyone, 1s, [cut])).ends_with("""
      0.350s  p0 is confirmed, and leaves old
      0.350s  p1 is confirmed, and leaves old

    """)
}

test "a run says that a search was cut short, even if the last assignment was exact" {
  count = each(10, 11)
  sizes = List<Size>.filled(count, 2)
  var everyone = side_by_side(sizes, 2000)
  everyone.sites[1].capacity_kbps = 1800
  everyone.sites[2].bridge_kbps = 0
  outcome = run_meetings(sizes, everyone, 1s)
  expect summary(outcome).starts_with("18 of ")
  expect render(outcome).contains("Not every order was tried") == (count == 11)
}
