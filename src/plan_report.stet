// Puts a plan into words.
import unicode
import ./directory { Directory, MeetingId }
import ./joint_plan { JointPlan }
import ./meeting { Meeting, PersonId, source }
import ./planner { Plan }
import ./split { Obstacle }

pub fn render(meeting: Meeting, plan: Plan) -> Text {
  from = meeting.sites[source].name
  to = meeting.sites[plan.destination]
  var text = "{plan.steps.size} of {meeting.people.size} can move from {from} to {to.name}.\n"

  if not plan.steps.is_empty() {
    var rows: List<List<Text>> = [["step", "who", "to {to.name}", "to {from}"]]
    for at, step in plan.steps {
      name = meeting.people[step.person].name
      rows.push(["{at + 1}", name, "{step.load.outbound} kbps", "{step.load.inbound} kbps"])
    }

    title = "Order, and the load on the bridge (limit {to.bridge_kbps} kbps each way)"
    text += section(title, rows, [:right, :left, :right, :right])
  }

  if not plan.left_behind.is_empty() {
    var rows = List<List<Text>>()
    for person, obstacle in plan.left_behind {
      rows.push([meeting.people[person].name, describe_obstacle(meeting, plan, obstacle)])
    }

    text += section("Couldn't move", rows) + search_caveat(plan.is_cut_short)
  }

  text
}

pub fn render_joint(joint: JointPlan) -> Text {
  directory = joint.directory
  everyone = directory.everyone
  var moving = List<List<Text>>(), staying = List<List<Text>>()
  for id, needs in joint.needs {
    people = needs.within_shares.people
    if joint.assignment.destinations[id] is some(relay) {
      order =
        planner.plan_for(needs.within_shares, relay, []).order().map(person => people[person].name)
      share = "{needs.share_kbps(relay)} kbps"
      moving.push([directory.name(id), everyone.sites[relay].name, share, order.join(", ")])
    } else {
      reasons = if needs.choices.is_empty() {
        alone = directory.meetings[id]
        lone_plan = planner.first_plan(alone)
        alone.person_ids().map(person => why_not_whole(alone.value, lone_plan, person))
      } else {
        List.filled(people.size, no_room(directory, id))
      }

      for at, person in people { staying.push([person.name, reasons[at]]) }
    }
  }

  count = everyone.people.size
  var text = "{count - staying.size} of {count} can move from {everyone.sites[source].name}.\n"
  if not moving.is_empty() {
    moving.insert(0, ["meeting", "to", "share", "order"])
    text += section("Meetings", moving, [:left, :left, :right])
  }

  if not staying.is_empty() {
    text += section("Couldn't move", staying) + search_caveat(joint.is_cut_short())
  }

  text
}

// This person's reason, in a meeting that no destination could take whole.
pub fn why_not_whole(meeting: Meeting, lone_plan: Plan, person: PersonId) -> Text {
  match lone_plan.left_behind.get(person) {
    some(obstacle) => describe_obstacle(meeting, lone_plan, obstacle)
    none => "stays with {meeting.people[lone_plan.left_behind.key_at(0)].name}"
  }
}

pub fn no_room(directory: Directory, meeting: MeetingId) -> Text {
  "no destination has room for {directory.name(meeting)}"
}

pub fn describe_obstacle(meeting: Meeting, plan: Plan, obstacle: Obstacle) -> Text {
  site = meeting.sites[plan.destination]
  match obstacle {
    :no_link => "has no link to {site.name}"
    :too_slow(delay) => "a stream could take {delay}, and is played after {meeting.playout_delay}"
    :relay_full(kbps) => "{site.name} would have to send {kbps} kbps, which is over its capacity"
    :bridge_full(kbps) => "the bridge would need {kbps} kbps, and has {site.bridge_kbps}"
  }
}

pub fn search_caveat(might_move_more: Bool) -> Str {
  if might_move_more { "  Not every order was tried, so another might move more.\n" } else { "" }
}

// A blank line, a title and an indented table.
pub fn section(title: Str, rows: [List<Text>], alignments: [unicode.Align] = []) -> Text {
  var text = "\n{title}\n"
  if rows.is_empty() { text += "  none\n" }
  for line in unicode.format_table(rows, alignments).lines() { text += "  {line}\n" }
  text
}
