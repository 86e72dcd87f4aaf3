// Puts the outcome of a run into words.
import ./incidents { Condition }
import ./meeting { Meeting, source }
import ./messages { packet_interval }
import ./outcome { Milestone, Outcome }
import ./report_parts { left_behind, section }

pub fn render(outcome: Outcome) -> Text {
  summary(outcome)
    + meetings(outcome)
    + timeline(outcome)
    + gaps(outcome)
    + bridge_traffic(outcome)
    + left_behind(outcome.directory.value, outcome.verdict.reasons, outcome.verdict.has_caveat)
}

fn summary(outcome: Outcome) -> Text {
  (everyone, verdict) = (outcome.directory.everyone, outcome.verdict)
  moved = verdict.standings.sum(standing => standing.roster.placement.moved.size)
  var text = "{moved} of {everyone.people.size} moved from {everyone.sites[source].name}"
  if verdict.destination is some(relay) { text += " to {everyone.sites[relay].name}" }
  text += ".\n"

  if verdict.is_controller_down { text += "At the end, the controller was down.\n" }
  for relay, site in everyone.sites {
    if verdict.silent.has(relay) {
      text += "At the end, {site.name} or its bridge wasn't answering.\n"
    }
  }

  text
}

fn meetings(outcome: Outcome) -> Text {
  listed = outcome.verdict.meetings else return ""
  var rows = List<List<Text>>()
  for id in listed {
    roster = outcome.verdict.standings[id].roster
    (meeting, placement) = (roster.meeting, roster.placement)
    rows.push([
      outcome.directory.name(id),
      meeting.sites[placement.destination].name,
      "{placement.moved.size} of {meeting.people.size}",
    ])
  }

  if not rows.is_empty() { rows.insert(0, ["meeting", "to", "moved"]) }
  section("Meetings", rows, [:left, :left, :right])
}

fn timeline(outcome: Outcome) -> Text {
  var rows = List<List<Text>>()
  for (time, milestone) in outcome.timeline {
    rows.push([timestamp(time), describe_milestone(outcome.directory.everyone.value, milestone)])
  }

  section("Timeline", rows, [:right])
}

fn timestamp(time: Duration) -> Text { "{time.seconds()}.{(time.ms() % 1000).zero_pad(3)}s" }

fn describe_milestone(everyone: Meeting, milestone: Milestone) -> Text {
  people = everyone.people
  sites = everyone.sites
  match milestone {
    :began(condition) => describe_condition(everyone, condition).0
    :ended(condition) => describe_condition(everyone, condition).1
    :move_began(move) => "{people[move.person].name} starts moving to {sites[move.to].name}"
    :move_finished(move) =>
      "{people[move.person].name} is confirmed, and leaves {sites[move.from].name}"
    :move_canceled(move) =>
      "{people[move.person].name} isn't confirmed, and stays on {sites[move.from].name}"
  }
}

// What to say when it begins, and when it ends.
fn describe_condition(everyone: Meeting, condition: Condition) -> (Text, Text) {
  match condition {
    :down(node) => ("{everyone.name_of(node)} crashes", "{everyone.name_of(node)} restarts")
    :cut(a, b) => {
      link = "the link between {everyone.name_of(a)} and {everyone.name_of(b)}"
      ("{link} is cut", "{link} is back")
    }
    :muted(person, muted_by) => {
      name = everyone.people[person].name
      match muted_by {
        :participant => ("{name} mutes", "{name} unmutes")
        :host => ("the host mutes {name}", "the host unmutes {name}")
      }
    }
  }
}

fn gaps(outcome: Outcome) -> Text {
  people = outcome.directory.everyone.people
  var rows = List<List<Text>>()
  for watcher, reception in outcome.receptions {
    gap = reception.longest else continue
    start = timestamp(packet_interval * gap.first_number)
    longest = "{packet_interval * gap.packets} of {people[gap.speaker].name}, from {start}"
    rows.push([
      people[watcher].name,
      reception.gaps.with_commas(),
      reception.missed.with_commas(),
      longest,
    ])
  }

  if not rows.is_empty() { rows.insert(0, ["watcher", "gaps", "missed", "longest"]) }
  played = outcome.receptions.sum(reception => reception.played).with_commas()
  missed = outcome.receptions.sum(reception => reception.missed).with_commas()
  section("Gaps ({played} packets played, {missed} missed)", rows, [:left, :right, :right])
}

fn bridge_traffic(outcome: Outcome) -> Text {
  sites = outcome.directory.everyone.sites
  var rows = List<List<Text>>()
  for direction, meter in outcome.traffic.meters {
    rows.push([
      "{sites[direction.from].name} to {sites[direction.to].name}",
      meter.packets.with_commas(),
      "{meter.bits.ceil_div(8000).with_commas()} kB",
      "{meter.peak_kbps} kbps",
      "{meter.limit_kbps} kbps",
    ])
  }

  if not rows.is_empty() {
    rows.insert(0, ["direction", "packets", "total", "peak", "limit"])
  }

  section("Bridge traffic", rows, [:left, :right, :right, :right, :right])
}
