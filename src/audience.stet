// Finds those whose streams need no bandwidth, because the host keeps them muted from start to end.
// Anyone who's unmuted along the way might then overload a bridge or a destination.
import ./incidents { Incident }
import ./meeting { PersonId }

pub fn find_audience(incidents: [Incident], duration: Duration) -> List<PersonId> {
  var audience = List<PersonId>()
  for condition, alike in incidents.group_by(incident => incident.condition) {
    if condition is :muted(person, :host) and lasts_throughout(alike, duration) {
      audience.push(person)
    }
  }

  audience
}

// Incidents that overlap or touch leave no break, and what's due at `duration` never happens.
fn lasts_throughout(incidents: [Incident], duration: Duration) -> Bool {
  if not incidents.any(incident => incident.start == 0s) { return false }

  var covered_until = 0s
  for incident in incidents.sorted_by(one => one.start) {
    if incident.start > covered_until { break }
    covered_until = max(covered_until, incident.end else duration)
  }

  covered_until >= duration
}
