// Runs a scenario under audit, and gathers what the report needs.
import ./audit { Audit }
import ./bulletin { Bulletin }
import ./caveat
import ./directory { Directory, MeetingId }
import ./excuses { Excuses }
import ./gaps { GapFinder, Reception }
import ./incidents { Condition }
import ./reasons { Reasons }
import ./roster { Move, Roster }
import ./scenario { Scenario }
import ./simulation
import ./standing { Standing }
import ./traffic { Traffic }

pub type Milestone =
  | began(Condition)
  | ended(Condition)
  | move_began(Move)
  | move_finished(Move)
  | move_canceled(Move)

pub data Outcome {
  directory: Frozen<Directory>,
  timeline: List<(Duration, Milestone)>,
  receptions: List<Reception>,  // One for each participant.
  traffic: Traffic,
  meetings: List<Standing>,  // This and the rest are as they stood at the end.
  reasons: Reasons,
  has_caveat: Bool,
  is_controller_down: Bool,
}

pub fn Outcome.is_emptied(self) -> Bool {
  @meetings.all(meeting => meeting.roster.is_source_empty() and meeting.is_destination_answering)
}

// Fails with a Violation if the nodes break a rule.
pub fn simulate_move(scenario: Scenario, seed: Int) -> Outcome {
  directory = Frozen.of(scenario.directory())
  var bulletin = Frozen.of(Bulletin(directory, directory.meetings.map(one => Roster(one))))
  var audit = Audit(bulletin), excuses = Excuses(bulletin), gaps = GapFinder(scenario.everyone)
  var timeline = List<(Duration, Milestone)>()
  ending = simulation.run(scenario, seed, (time, observation) => {
    audit.observe(observation, time)
    excuses.observe(observation)
    match observation {
      :began(condition) => timeline.push((time, :began(condition)))
      :ended(condition) => timeline.push((time, :ended(condition)))
      :published(next) => {
        for meeting in 0..next.rosters.size {
          timeline.push((time, progress(bulletin.value, next.value, meeting) else continue))
        }

        bulletin = next
      }
      :played(person, number, speakers) =>
        gaps.note_played(person, number, speakers, packet => excuses.covers(packet))
      else => {}
    }
  })

  timeline.sort_by(((time, milestone)) => (time, place_in_instant(directory.value, milestone)))
  called_off = timeline.filter_map(((_, milestone)) => {
    if milestone is :move_canceled(move) { move } else { none }
  })

  (meetings, why_left, has_caveat) = match ending.dispatcher.mode {
    :lone => {
      standings: List<Standing> = [standing.under_way(ending, 0, scenario.duration)]
      (
        standings,
        reasons.after_run(ending, standings, called_off),
        caveat.for_lone_run(standings[0]),
      )
    }
    :shared(turns) => {
      last = standing.last_assignment(ending, turns, scenario.duration)
      standings = standing.in_turns(ending, turns, last, scenario.duration)
      found = reasons.after_run(ending, standings, called_off)
      (standings, found, caveat.for_joint_run(standings, found, turns, last))
    }
  }

  Outcome {
    directory,
    timeline,
    receptions: gaps.receptions,
    traffic: audit.traffic,
    reasons: why_left,
    meetings,
    has_caveat,
    is_controller_down: ending.is_controller_down(),
  }
}

// What the scenario does comes first, and then moves in their meetings' order.
fn place_in_instant(directory: Directory, milestone: Milestone) -> Int {
  match milestone {
    :began(_) | :ended(_) => -1
    :move_began(move) | :move_finished(move) | :move_canceled(move) =>
      directory.seats[move.person].meeting
  }
}

// The controller never ends one of a meeting's moves and begins another in the same step.
fn progress(before: Bulletin, after: Bulletin, meeting: MeetingId) -> Milestone? {
  move = before.move_in(meeting) else return :move_began(try after.move_in(meeting))
  if after.move_in(meeting) == move { return none }
  if after.home(move.person) == move.to { :move_finished(move) } else { :move_canceled(move) }
}
