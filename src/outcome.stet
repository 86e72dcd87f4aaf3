// Runs a scenario under audit, and gathers what the report needs.
import ./audit { Audit }
import ./bulletin { Bulletin }
import ./directory { MeetingId }
import ./gaps { GapFinder, Reception }
import ./incidents { Condition }
import ./meeting { Node, PersonId, source }
import ./planner { Plan }
import ./roster { Move, Roster }
import ./scenario { Scenario }
import ./simulation { Ending }
import ./traffic { Traffic }

pub type Milestone =
  | began(Condition)
  | ended(Condition)
  | move_began(Move)
  | move_finished(Move)
  | move_canceled(Move)

// Someone who is still on the destination, and those whom the next destination would take.
pub data Holdup { stuck: PersonId, waiting: Set<PersonId> }

pub data Outcome {
  timeline: List<(Duration, Milestone)>,
  receptions: List<Reception>,  // One for each participant.
  traffic: Traffic,
  roster: Roster,  // This and the rest are as they stood at the end.
  remaining_plan: Plan,
  holdup: Holdup?,
  might_move_more: Bool,
  is_controller_down: Bool,
  is_destination_answering: Bool,
}

pub fn Outcome.is_emptied(self) -> Bool { @roster.is_source_empty() and @is_destination_answering }

pub fn Outcome.failed_departures(self, person: PersonId) -> Int {
  @timeline.count(((_, milestone)) => {
    milestone is :move_canceled(move) and move.person == person and move.from == source
  })
}

// Fails with a Violation if the nodes break a rule.
pub fn simulate_move(scenario: Scenario, seed: Int) -> Outcome {
  directory = scenario.directory()
  var bulletin =
    Frozen.of(Bulletin(Frozen.of(directory), directory.meetings.map(one => Roster(one))))
  var audit = Audit(bulletin), gaps = GapFinder(scenario.meeting)
  var timeline = List<(Duration, Milestone)>()
  ending = simulation.run(scenario, seed, (time, observation) => {
    audit.observe(observation, time)
    match observation {
      :began(condition) => timeline.push((time, :began(condition)))
      :ended(condition) => timeline.push((time, :ended(condition)))
      :published(next) => {
        for meeting in 0..next.rosters.size {
          timeline.push((time, progress(bulletin.value, next.value, meeting) else continue))
        }

        bulletin = next
      }
      :withheld(packet) => gaps.note_withheld(packet)
      :played(person, number, speakers) => gaps.note_played(person, number, speakers)
      :signaled(_) | :sent(_) | :bridged(_, _, _) | :served(_, _, _, _) | :received(_, _) => {}
    }
  })

  remaining_plan = ending.dispatcher.controllers[0].remaining_plan()
  might_move_more = planner.might_move_more(scenario.meeting, remaining_plan)
  holdup = find_holdup(ending, timeline, scenario.duration)
  Outcome {
    timeline,
    receptions: gaps.receptions,
    traffic: audit.traffic,
    roster: ending.dispatcher.controllers[0].roster,
    remaining_plan,
    holdup,
    might_move_more,
    is_controller_down: ending.conditions.has(:down(:controller)),
    is_destination_answering: is_destination_answering(ending, scenario.duration),
  }
}

fn is_destination_answering(ending: Ending, now: Duration) -> Bool {
  (controller, conditions) = (ending.dispatcher.controllers[0], ending.conditions)
  destination = Node.relay(controller.roster.placement.destination)
  if conditions.has(:down(destination)) { return false }

  needs_bridge = not controller.roster.is_source_empty()
  if needs_bridge and conditions.is_cut(:relay(source), destination) { return false }

  // A crashed controller hears from nobody, so its view says nothing about the destination.
  conditions.has(:down(:controller)) or controller.is_destination_usable(now)
}

// Of those on the destination, this names the one whose moves back were called off most often, or
// the first listed in a tie.
fn find_holdup(ending: Ending, timeline: [(Duration, Milestone)], now: Duration) -> Holdup? {
  (controller, conditions) = (ending.dispatcher.controllers[0], ending.conditions)
  if conditions.has(:down(:controller)) { return none }
  plan = try controller.next_plan(now)

  var called_off = Map<PersonId, Int>()
  for (_, milestone) in timeline {
    if milestone is :move_canceled(move) and move.to == source { called_off.increment(move.person) }
  }

  on_destination = controller.roster.placement.moved.keys()
  stuck = on_destination.min_by(person => (-(called_off.get(person) else 0), person))
    else panic("a next plan only waits while someone is on the destination")
  Holdup { stuck, waiting: Set.of(plan.order()) }
}

// The controller never ends one of a meeting's moves and begins another in the same step.
fn progress(before: Bulletin, after: Bulletin, meeting: MeetingId) -> Milestone? {
  move = before.move_in(meeting) else return :move_began(try after.move_in(meeting))
  if after.move_in(meeting) == move { return none }
  if after.home(move.person) == move.to { :move_finished(move) } else { :move_canceled(move) }
}
