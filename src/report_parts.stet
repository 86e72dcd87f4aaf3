// The words and the layout that both reports use.
import unicode
import ./directory { Directory }
import ./meeting { Meeting, Site }
import ./reasons { Reason, Reasons }
import ./split { Obstacle }

// A blank line, a title and an indented table.
pub fn section(title: Str, rows: [List<Text>], alignments: [unicode.Align] = []) -> Text {
  var text = "\n{title}\n"
  if rows.is_empty() { text += "  none\n" }
  for line in unicode.format_table(rows, alignments).lines() { text += "  {line}\n" }
  text
}

pub fn left_behind(directory: Directory, reasons: Reasons, has_caveat: Bool) -> Text {
  var rows = List<List<Text>>()
  for person, reason in reasons {
    rows.push([directory.everyone.people[person].name, describe_reason(directory, reason)])
  }

  var text = section("Couldn't move", rows)
  if has_caveat {
    text += "  Not every order was tried, so another might move more.\n"
  }

  text
}

pub fn describe_reason(directory: Directory, reason: Reason) -> Text {
  everyone = directory.everyone
  people = everyone.people
  match reason {
    :keeps_meeting_back(obstacle, site) | :blocked(obstacle, site) =>
      describe_obstacle(everyone.value, obstacle, site)
    :stays_with(other) => "stays with {people[other].name}"
    :no_room(meeting) => "no destination has room for {directory.name(meeting)}"
    :bridge_held(holder) => "is waiting for {directory.name(holder)} to free the bridge"
    :held_up(stuck, relay) =>
      "is waiting for {people[stuck].name} to leave {everyone.sites[relay].name}"
    :no_destination => "had no working destination"
    :no_controller => "had no working controller"
    :unconfirmed(attempts) => "wasn't confirmed in {attempts.with_noun("attempt", "attempts")}"
    :waits_for(next) => "is waiting for {people[next].name} to move first"
    :out_of_time => "ran out of time"
  }
}

fn describe_obstacle(everyone: Meeting, obstacle: Obstacle, site: Site) -> Text {
  match obstacle {
    :no_link => "has no link to {site.name}"
    :too_slow(delay) => "a stream could take {delay}, and is played after {everyone.playout_delay}"
    :relay_full(kbps) => "{site.name} would have to send {kbps} kbps, which is over its capacity"
    :bridge_full(kbps) => "the bridge would need {kbps} kbps, and has {site.bridge_kbps}"
  }
}
