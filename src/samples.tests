// Meetings that the tests share.
import random { Rng }
import ./bulletin { Bulletin }
import ./directory { Directory, Group, MeetingId }
import ./incidents { Incident }
import ./meeting { Kbps, Meeting, Person, PersonId, Site, source }
import ./needs { Needs }
import ./placement { Placement }
import ./roster { Roster }

// People with 100 kbps streams, who are 10 ms from the relays "old", "new" and "spare".
pub fn meeting_of(
  count: Size,
  bridge_kbps: Kbps,
  watches: fn(PersonId, PersonId) -> Bool,
) -> Meeting {
  everyone = List<PersonId>.filled_by(count, id => id)
  Meeting {
    people: everyone.map(id => Person {
      name: "p{id}",
      kbps: 100,
      watches: everyone.filter(other => other != id and watches(id, other)),
      watchers: everyone.filter(other => other != id and watches(other, id)),
      delays: Map.of_pairs([(0, 10ms), (1, 10ms), (2, 10ms)]),
    }),
    sites: [
      Site { name: "old" },
      Site { name: "new", bridge_kbps, bridge_delay: 20ms },
      Site { name: "spare", bridge_kbps, bridge_delay: 20ms },
    ],
    playout_delay: 400ms,
    control_delay: 10ms,
    jitter: 0s,
  }
}

pub fn all_watch_all(count: Size, bridge_kbps: Kbps = 10_000) -> Meeting {
  meeting_of(count, bridge_kbps, (_, _) => true)
}

// Everyone in meetings of these sizes. Each watches all of their own.
pub fn side_by_side(sizes: [Size], bridge_kbps: Kbps) -> Meeting {
  ids = List.filled_by(sizes.size, id => List.filled(sizes[id], id)).join([])
  meeting_of(ids.size, bridge_kbps, (watcher, speaker) => ids[watcher] == ids[speaker])
}

pub fn in_groups(sizes: [Size]) -> List<Group> {
  List.filled_by(sizes.size, id => Group { name: "m{id}", size: sizes[id] })
}

// Uneven rates, delays and watching. No path is too slow, even over the bridge.
pub fn random_meeting(edit rng: Rng, count: Size, bridge_kbps: Kbps) -> Meeting {
  is_watching = List.filled_by(count * count, _ => rng.chance(0.45))
  var meeting =
    meeting_of(count, bridge_kbps, (watcher, speaker) => is_watching[watcher * count + speaker])
  meeting.jitter = Duration.from_ms(rng.below(31))
  meeting.control_delay = Duration.from_ms(rng.below(30))
  for edit site in meeting.sites[1..] { site.bridge_delay = Duration.from_ms(rng.below(101)) }
  for edit person in meeting.people {
    person.kbps = Kbps(100 * rng.between(1, 5))
    for relay in 0..3 { person.delays[relay] = Duration.from_ms(rng.below(101)) }
  }

  meeting
}

// Puts about half of the people in the audience, and returns the host's mutes of them.
pub fn draw_audience(edit rng: Rng, edit meeting: Meeting) -> List<Incident> {
  audience = meeting.person_ids().filter(_ => rng.chance(0.5))
  for person in audience { meeting.people[person].is_audience = true }
  audience.map(person => Incident { condition: :muted(person, :host), start: 0s })
}

// Paths take about as long as the playout delay, in steps of 10 ms so that there are many ties.
pub fn borderline_meeting(edit rng: Rng, count: Size) -> Meeting {
  var meeting = random_meeting(edit rng, count, 10_000)
  meeting.playout_delay = 10ms * rng.between(6, 16)
  meeting.jitter = 10ms * rng.below(4)
  for edit site in meeting.sites[1..] { site.bridge_delay = 10ms * rng.below(3) }
  for edit person in meeting.people {
    for relay in 0..3 { person.delays[relay] = 10ms * rng.below(9) }
  }

  meeting
}

// A slow model of the rule on delay: whether the step that left this person here is to be refused.
pub fn is_too_slow(meeting: Meeting, after: Placement, person: PersonId) -> Bool {
  mover = meeting.people[person]
  (mover.watches + mover.watchers).any(other => {
    on_source = [person, other].map(id => meeting.link_delay(id, source).ms())
    var links = [person, other].map(id => meeting.link_delay(id, after.home(id)).ms())
    if after.home(person) != after.home(other) {
      links.push(meeting.sites[after.destination].bridge_delay.ms())
    }

    (playout, jitter) = (meeting.playout_delay.ms(), meeting.jitter.ms())
    worst = links.sum(link => link + jitter)
    on_source.sum() <= playout and worst > playout and worst > on_source.sum(link => link + jitter)
  })
}

// The bulletin that the controller would publish after this change to a meeting's roster.
pub fn changed(
  bulletin: Frozen<Bulletin>,
  change: fn(edit Roster),
  meeting: MeetingId = 0,
) -> Frozen<Bulletin> {
  var roster = bulletin.rosters[meeting].value, next = bulletin.value
  change(edit roster)
  expect next.revise(meeting, Frozen.of(roster))
  Frozen.of(next)
}

pub fn moving(bulletin: Frozen<Bulletin>, person: PersonId) -> Frozen<Bulletin> {
  seat = bulletin.directory.seats[person]
  changed(bulletin, next => { expect next.begin_move(seat.person) }, seat.meeting)
}

pub fn bulletin_of(meeting: Meeting) -> Frozen<Bulletin> {
  first_bulletin(Directory(Frozen.of(meeting)))
}

pub fn bulletin_of_three() -> Frozen<Bulletin> { bulletin_of(all_watch_all(3)) }

// Everyone is on the source, and bound for relay 1.
pub fn first_bulletin(directory: Directory) -> Frozen<Bulletin> {
  rosters = directory.meetings.map(meeting => {
    Roster(if directory.is_lone() { meeting } else { Needs(meeting).within_shares })
  })

  Frozen.of(Bulletin(Frozen.of(directory), rosters))
}

// Persons 0 and 1 are one meeting, and 2 and 3 another. Each has a share of 100 kbps and a room of
// 200, and the limits are relay 1's.
pub fn two_pairs(bridge_kbps: Kbps, capacity_kbps: Kbps? = none) -> Frozen<Bulletin> {
  var everyone = side_by_side([2, 2], bridge_kbps)
  everyone.sites[1].capacity_kbps = capacity_kbps
  first_bulletin(Directory(Frozen.of(everyone), in_groups([2, 2])))
}
