// Puts a plan into words.
import ./directory { Directory }
import ./joint_plan { JointPlan }
import ./meeting { source }
import ./planner { Plan }
import ./reasons
import ./report_parts { left_behind, section }

pub fn render(directory: Directory, plan: Plan, has_caveat: Bool) -> Text {
  meeting = directory.everyone
  from = meeting.sites[source].name
  to = meeting.sites[plan.destination]
  var text = "{plan.steps.size} of {meeting.people.size} can move from {from} to {to.name}.\n"

  if not plan.steps.is_empty() {
    var rows: List<List<Text>> = [["step", "who", "to {to.name}", "to {from}"]]
    for at, step in plan.steps {
      name = meeting.people[step.person].name
      rows.push(["{at + 1}", name, "{step.load.outbound} kbps", "{step.load.inbound} kbps"])
    }

    title = "Order, and the load on the bridge (limit {to.bridge_kbps} kbps each way)"
    text += section(title, rows, [:right, :left, :right, :right])
  }

  if not plan.left_behind.is_empty() {
    text += left_behind(directory, reasons.in_lone_plan(meeting.value, plan), has_caveat)
  }

  text
}

pub fn render_joint(joint: JointPlan, has_caveat: Bool) -> Text {
  directory = joint.directory
  everyone = directory.everyone
  var moving = List<List<Text>>()
  for id, needs in joint.needs {
    relay = joint.assignment.destinations[id] else continue
    meeting = needs.within_shares
    order = planner.plan_for(meeting, relay, []).order().map(person => meeting.people[person].name)
    share = "{needs.share_kbps(relay)} kbps"
    moving.push([directory.name(id), everyone.sites[relay].name, share, order.join(", ")])
  }

  staying = reasons.in_joint_plan(joint)
  count = everyone.people.size
  var text = "{count - staying.size} of {count} can move from {everyone.sites[source].name}.\n"
  if not moving.is_empty() {
    moving.insert(0, ["meeting", "to", "share", "order"])
    text += section("Meetings", moving, [:left, :left, :right])
  }

  if not staying.is_empty() { text += left_behind(directory, staying, has_caveat) }

  text
}
