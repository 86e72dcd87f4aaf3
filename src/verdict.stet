// What each report concludes. This is where the reports differ for a scenario's `participants` and
// its `meetings`, and Mode in dispatcher.stet is where the moves do.
import ./caveat
import ./directory { Directory, MeetingId }
import ./joint_plan { JointPlan }
import ./meeting { RelayId }
import ./planner { Plan }
import ./reasons { Reasons }
import ./roster { Move }
import ./simulation { Ending }
import ./standing { Standing }

// For `plan`.
pub data Forecast { moves: Moves, reasons: Reasons, has_caveat: Bool }
pub type Moves = order(Plan) | assignment(JointPlan)

pub fn Forecast.is_emptied(self) -> Bool { @reasons.is_empty() }

pub fn before_moving(directory: Directory) -> Forecast {
  if directory.is_lone() {
    meeting = directory.everyone
    plans = planner.contenders(meeting, meeting.destinations())
    plan = planner.best_of(meeting.value, plans) else panic("a scenario has a destination")
    Forecast {
      reasons: reasons.in_lone_plan(meeting.value, plan),
      has_caveat: caveat.for_lone_plan(plan, plans),
      moves: :order(plan),
    }
  } else {
    joint = JointPlan(directory)
    Forecast {
      reasons: reasons.in_joint_plan(joint),
      has_caveat: caveat.for_joint_plan(joint),
      moves: :assignment(joint),
    }
  }
}

// For `run`, as things stand at the end.
pub data Verdict {
  standings: List<Standing>,          // One for each meeting.
  destination: RelayId? = none,       // The first line names it, if there is one.
  meetings: List<MeetingId>? = none,  // The rows of the Meetings table, if there is one.
  silent: Set<RelayId>,               // The destinations that are said not to be answering.
  is_controller_down: Bool,
  reasons: Reasons,
  has_caveat: Bool,
}

pub fn Verdict.is_emptied(self) -> Bool {
  @standings.all(one => one.roster.is_source_empty() and one.is_destination_answering)
}

// `called_off` has every move that the timeline shows as not confirmed.
pub fn after_run(ending: Ending, called_off: [Move], now: Duration) -> Verdict {
  match ending.dispatcher.mode {
    :lone => {
      only = standing.under_way(ending, 0, now)
      Verdict {
        destination: only.roster.placement.destination,
        silent: silent_for([only]),
        is_controller_down: ending.is_controller_down(),
        reasons: reasons.after_run(ending, [only], called_off),
        has_caveat: caveat.for_lone_run(only),
        standings: [only],
      }
    }
    :shared(turns) => {
      last = standing.last_assignment(ending, turns, now)
      standings = standing.in_turns(ending, turns, last, now)
      why_left = reasons.after_run(ending, standings, called_off)
      arrived = ending.dispatcher.bulletin.directory.ids()
        .filter(meeting => not standings[meeting].roster.placement.moved.is_empty())
      Verdict {
        silent: silent_for(arrived.map(meeting => standings[meeting])),
        meetings: arrived,
        is_controller_down: ending.is_controller_down(),
        has_caveat: caveat.for_joint_run(standings, why_left, turns, last),
        reasons: why_left,
        standings,
      }
    }
  }
}

fn silent_for(standings: [Standing]) -> Set<RelayId> {
  Set.of(standings.filter_map(one => {
    if one.is_destination_answering { none } else { one.roster.placement.destination }
  }))
}
