// Runs a scenario under audit, and gathers what the report needs.
import ./audit { Audit }
import ./bulletin { Bulletin }
import ./directory { Directory, MeetingId }
import ./excuses { Excuses }
import ./gaps { GapFinder, Reception }
import ./incidents { Condition }
import ./roster { Move, Roster }
import ./scenario { Scenario }
import ./simulation
import ./traffic { Traffic }
import ./verdict { Verdict }

pub type Milestone =
  | began(Condition)
  | ended(Condition)
  | move_began(Move)
  | move_finished(Move)
  | move_canceled(Move)

pub data Outcome {
  directory: Frozen<Directory>,
  timeline: List<(Duration, Milestone)>,
  receptions: List<Reception>,  // One for each participant.
  traffic: Traffic,
  verdict: Verdict,
}

// Fails with a Violation if the nodes break a rule.
pub fn simulate_move(scenario: Scenario, seed: Int) -> Outcome {
  directory = Frozen.of(scenario.directory())
  var bulletin = Frozen.of(Bulletin(directory, directory.meetings.map(one => Roster(one))))
  var audit = Audit(bulletin), excuses = Excuses(bulletin), gaps = GapFinder(scenario.everyone)
  var timeline = List<(Duration, Milestone)>()
  ending = simulation.run(scenario, seed, (time, observation) => {
    audit.observe(observation, time)
    excuses.observe(observation)
    match observation {
      :began(condition) => timeline.push((time, :began(condition)))
      :ended(condition) => timeline.push((time, :ended(condition)))
      :published(next) => {
        for meeting in 0..next.rosters.size {
          timeline.push((time, progress(bulletin.value, next.value, meeting) else continue))
        }

        bulletin = next
      }
      :played(person, number, speakers) =>
        gaps.note_played(person, number, speakers, packet => excuses.covers(packet))
      else => {}
    }
  })

  timeline.sort_by(((time, milestone)) => (time, place_in_instant(directory.value, milestone)))
  called_off = timeline.filter_map(((_, milestone)) => {
    if milestone is :move_canceled(move) { move } else { none }
  })

  Outcome {
    directory,
    timeline,
    receptions: gaps.receptions,
    traffic: audit.traffic,
    verdict: verdict.after_run(ending, called_off, scenario.duration),
  }
}

// What the scenario does comes first, and then moves in their meetings' order.
fn place_in_instant(directory: Directory, milestone: Milestone) -> Int {
  match milestone {
    :began(_) | :ended(_) => -1
    :move_began(move) | :move_finished(move) | :move_canceled(move) =>
      directory.seats[move.person].meeting
  }
}

// The controller never ends one of a meeting's moves and begins another in the same step.
fn progress(before: Bulletin, after: Bulletin, meeting: MeetingId) -> Milestone? {
  move = before.move_in(meeting) else return :move_began(try after.move_in(meeting))
  if after.move_in(meeting) == move { return none }
  if after.home(move.person) == move.to { :move_finished(move) } else { :move_canceled(move) }
}
