// Puts the outcome of a run into words.
import ./incidents { Condition }
import ./meeting { Meeting, PersonId, source }
import ./messages { packet_interval }
import ./outcome { Milestone, Outcome }
import ./plan_report { describe_obstacle, search_caveat, section }

pub fn render(outcome: Outcome) -> Text {
  summary(outcome)
    + timeline(outcome)
    + gaps(outcome)
    + bridge_traffic(outcome)
    + left_behind(outcome)
}

fn summary(outcome: Outcome) -> Text {
  meeting = outcome.roster.meeting
  placement = outcome.roster.placement
  (from, to) = (meeting.sites[source].name, meeting.sites[placement.destination].name)
  var text = "{placement.moved.size} of {meeting.people.size} moved from {from} to {to}.\n"
  if outcome.is_controller_down { text += "At the end, the controller was down.\n" }
  if not outcome.is_destination_answering {
    text += "At the end, {to} or its bridge wasn't answering.\n"
  }

  text
}

fn timeline(outcome: Outcome) -> Text {
  var rows = List<List<Text>>()
  for (time, milestone) in outcome.timeline {
    rows.push([timestamp(time), describe_milestone(outcome.roster.meeting.value, milestone)])
  }

  section("Timeline", rows, [:right])
}

fn timestamp(time: Duration) -> Text { "{time.seconds()}.{(time.ms() % 1000).zero_pad(3)}s" }

fn describe_milestone(meeting: Meeting, milestone: Milestone) -> Text {
  people = meeting.people
  sites = meeting.sites
  match milestone {
    :began(condition) => describe_condition(meeting, condition).0
    :ended(condition) => describe_condition(meeting, condition).1
    :move_began(move) => "{people[move.person].name} starts moving to {sites[move.to].name}"
    :move_finished(move) =>
      "{people[move.person].name} is confirmed, and leaves {sites[move.from].name}"
    :move_canceled(move) =>
      "{people[move.person].name} isn't confirmed, and stays on {sites[move.from].name}"
  }
}

// What to say when it begins, and when it ends.
fn describe_condition(meeting: Meeting, condition: Condition) -> (Text, Text) {
  match condition {
    :down(node) => ("{meeting.name_of(node)} crashes", "{meeting.name_of(node)} restarts")
    :cut(a, b) => {
      link = "the link between {meeting.name_of(a)} and {meeting.name_of(b)}"
      ("{link} is cut", "{link} is back")
    }
    :muted(person, muted_by) => {
      name = meeting.people[person].name
      match muted_by {
        :participant => ("{name} mutes", "{name} unmutes")
        :host => ("the host mutes {name}", "the host unmutes {name}")
      }
    }
  }
}

fn gaps(outcome: Outcome) -> Text {
  people = outcome.roster.meeting.people
  var rows = List<List<Text>>()
  for watcher, reception in outcome.receptions {
    gap = reception.longest else continue
    start = timestamp(packet_interval * gap.first_number)
    longest = "{packet_interval * gap.packets} of {people[gap.speaker].name}, from {start}"
    rows.push([
      people[watcher].name,
      reception.gaps.with_commas(),
      reception.missed.with_commas(),
      longest,
    ])
  }

  if not rows.is_empty() { rows.insert(0, ["watcher", "gaps", "missed", "longest"]) }
  played = outcome.receptions.sum(reception => reception.played).with_commas()
  missed = outcome.receptions.sum(reception => reception.missed).with_commas()
  section("Gaps ({played} packets played, {missed} missed)", rows, [:left, :right, :right])
}

fn bridge_traffic(outcome: Outcome) -> Text {
  sites = outcome.roster.meeting.sites
  var rows = List<List<Text>>()
  for direction, meter in outcome.traffic.meters {
    rows.push([
      "{sites[direction.from].name} to {sites[direction.to].name}",
      meter.packets.with_commas(),
      "{meter.bits.ceil_div(8000).with_commas()} kB",
      "{meter.peak_kbps} kbps",
      "{meter.limit_kbps} kbps",
    ])
  }

  if not rows.is_empty() {
    rows.insert(0, ["direction", "packets", "total", "peak", "limit"])
  }

  section("Bridge traffic", rows, [:left, :right, :right, :right, :right])
}

fn left_behind(outcome: Outcome) -> Text {
  var rows = List<List<Text>>()
  for id, person in outcome.roster.meeting.people {
    if not outcome.roster.placement.moved.has(id) {
      rows.push([person.name, why_left(outcome, id)])
    }
  }

  section("Couldn't move", rows) + search_caveat(outcome.might_move_more)
}

fn why_left(outcome: Outcome, person: PersonId) -> Text {
  meeting = outcome.roster.meeting
  if outcome.holdup is some(holdup) and holdup.waiting.has(person) {
    destination = meeting.sites[outcome.roster.placement.destination]
    return "is waiting for {meeting.people[holdup.stuck].name} to leave {destination.name}"
  }

  plan = outcome.remaining_plan
  if plan.left_behind.get(person) is some(obstacle) {
    return describe_obstacle(meeting.value, plan, obstacle)
  }

  if not outcome.is_destination_answering { return "had no working destination" }
  if outcome.is_controller_down { return "had no working controller" }
  attempts = outcome.failed_departures(person)
  if attempts > 0 {
    return "wasn't confirmed in {attempts.with_noun("attempt", "attempts")}"
  }

  next = plan.steps[0].person
  if outcome.failed_departures(next) == 0 { return "ran out of time" }
  "is waiting for {meeting.people[next].name} to move first"
}
