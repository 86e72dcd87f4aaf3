// Puts a plan into words.
import ./directory { Directory }
import ./joint_plan { JointPlan }
import ./meeting { Meeting, source }
import ./planner { Plan }
import ./report_parts { left_behind, section }
import ./verdict { Forecast }

pub fn render(directory: Directory, forecast: Forecast) -> Text {
  everyone = directory.everyone
  count = everyone.people.size
  can_move =
    "{count - forecast.reasons.size} of {count} can move from {everyone.sites[source].name}"
  text = match forecast.moves {
    :order(plan) =>
      "{can_move} to {everyone.sites[plan.destination].name}.\n" + order(everyone.value, plan)
    :assignment(joint) => "{can_move}.\n" + meetings(joint)
  }

  if forecast.reasons.is_empty() { return text }
  text + left_behind(directory, forecast.reasons, forecast.has_caveat)
}

fn order(meeting: Meeting, plan: Plan) -> Text {
  if plan.steps.is_empty() { return "" }

  (from, to) = (meeting.sites[source], meeting.sites[plan.destination])
  var rows: List<List<Text>> = [["step", "who", "to {to.name}", "to {from.name}"]]
  for at, step in plan.steps {
    name = meeting.people[step.person].name
    rows.push(["{at + 1}", name, "{step.load.outbound} kbps", "{step.load.inbound} kbps"])
  }

  title = "Order, and the load on the bridge (limit {to.bridge_kbps} kbps each way)"
  section(title, rows, [:right, :left, :right, :right])
}

fn meetings(joint: JointPlan) -> Text {
  var rows = List<List<Text>>()
  for id, needs in joint.needs {
    relay = joint.assignment.destinations[id] else continue
    meeting = needs.within_shares
    names = planner.plan_for(meeting, relay, []).order().map(person => meeting.people[person].name)
    share = "{needs.share_kbps(relay)} kbps"
    rows.push([joint.directory.name(id), meeting.sites[relay].name, share, names.join(", ")])
  }

  if rows.is_empty() { return "" }
  rows.insert(0, ["meeting", "to", "share", "order"])
  section("Meetings", rows, [:left, :left, :right])
}
