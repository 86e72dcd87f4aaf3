// Finds those whose streams need no bandwidth, because the host keeps them muted from start to end.
// Anyone who's unmuted along the way might then overload a bridge or a destination.
import ./incidents { Condition, Incident }
import ./meeting { PersonId }

pub fn find_audience(incidents: [Incident], duration: Duration) -> List<PersonId> {
  // Nobody in the audience is free to speak at any time in the run, and nobody else is left out.
  claim every person: PersonId {
    result.has(person) == holds_throughout(incidents, :muted(person, :host), duration)
  }

  by_condition = incidents.group_by(incident => incident.condition)
  prove every condition, alike in by_condition {
    identical(alike, incidents.filter(incident => incident.condition == condition))
  }

  by_condition.filter_map((condition, alike) => {
    :muted(person, :host) = condition else return none
    if lasts_throughout(alike, duration) { person } else { none }
  })
}

// Incidents that overlap or touch leave no break, and what's due at `duration` never happens.
fn lasts_throughout(incidents: [Incident], duration: Duration) -> Bool {
  claim result == (incidents.any(incident => incident.start == 0s) and covers(incidents, duration))

  if not incidents.any(incident => incident.start == 0s) { return false }

  by_start = incidents.sorted_by(incident => incident.start)
  var covered_until = 0s
  for at, incident in by_start {
    invariant covered_until >= 0s and covers(incidents, covered_until)
    invariant every earlier in by_start[..at] { (earlier.end else duration) <= covered_until }

    if incident.start > covered_until { break }
    covered_until = max(covered_until, incident.end else duration)
  }

  covered_until >= duration
}

// For claims: the condition begins at 0, and holds at every time in the run.
spec fn holds_throughout(incidents: [Incident], condition: Condition, duration: Duration) -> Bool {
  alike = incidents.filter(incident => incident.condition == condition)
  alike.any(incident => incident.start == 0s) and covers(alike, duration)
}

// For claims: one of these incidents holds at every time before this one.
spec fn covers(incidents: [Incident], until: Duration) -> Bool {
  every time: Duration {
    if 0s <= time < until { incidents.any(incident => holds_at(incident, time)) }
  }
}

spec fn holds_at(incident: Incident, time: Duration) -> Bool {
  incident.start <= time and if incident.end is some(end) { time < end }
}
