// Decides whether a report says "Not every order was tried". A Plan or an Assignment only says
// whether its own search was cut short. Some of these functions search again, which is slow, so
// they only do once they know that someone is left behind.
import ./assignment { Assignment }
import ./joint_plan { JointPlan }
import ./meeting { Meeting }
import ./needs { Needs }
import ./planner { Plan, plan_for, search_budget }
import ./reasons { Reasons }
import ./standing { Standing }
import ./turns { Turns }

// Whether some order might leave fewer people behind than this plan does, going by each
// destination's plan from the start.
pub fn for_lone_plan(plan: Plan, from_the_start: [Plan]) -> Bool {
  left = plan.left_behind.size
  left > 0 and from_the_start.any(other => {
    other.is_cut_short or (other.destination == plan.destination and other.left_behind.size < left)
  })
}

pub fn for_joint_plan(joint: JointPlan) -> Bool {
  joint.assignment.destinations.has(none) and might_assign_more(joint.needs, joint.assignment)
}

pub fn for_lone_run(standing: Standing) -> Bool {
  might_move_more(standing.roster.meeting, standing.remaining_plan)
}

// A meeting that's under way counts as a lone one does. The others only count if one of them stays
// for want of room, or of a destination that takes it whole.
pub fn for_joint_run(
  standings: [Standing],
  reasons: Reasons,
  turns: Turns,
  last: Assignment,
) -> Bool {
  if standings.any(standing => standing.stage is :under_way and for_lone_run(standing)) {
    return true
  }

  reasons.any((_, reason) => reason is :no_room(_) | :keeps_meeting_back(_, _))
    and (turns.assignments_cut_short > 0 or might_assign_more(turns.needs, last))
}

// A plan that goes on from the moves of a run takes those as given, so this starts again.
fn might_move_more(meeting: Frozen<Meeting>, plan: Plan, budget: Int = search_budget) -> Bool {
  if plan.left_behind.is_empty() { return false }
  plans = meeting.destinations().map(relay => plan_for(meeting, relay, [], budget: budget))
  for_lone_plan(plan, plans)
}

// Whether the search for the assignment is cut short, or the one for any meeting's lone plan is.
fn might_assign_more(all_needs: [Needs], assignment: Assignment) -> Bool {
  assignment.is_cut_short or all_needs.any(needs => {
    needs.lone_plans.any(plan => plan.is_cut_short)
      or needs.ruled_out.any(relay => plan_for(needs.alone, relay, []).is_cut_short)
  })
}
