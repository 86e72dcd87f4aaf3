// Where several meetings go while nothing has failed.
import ./assignment { Assignment, assign }
import ./directory { Directory }
import ./needs { Needs, all_room }

pub data JointPlan { directory: Directory, needs: List<Needs>, assignment: Assignment }

pub fn JointPlan.new(directory: Directory) -> JointPlan {
  needs = directory.meetings.map(meeting => Needs(meeting))
  requests = needs.map(one => one.request(_ => true))
  JointPlan { directory, needs, assignment: assign(requests, all_room(directory.everyone.value)) }
}
