// Who is in which meeting. Nodes know everyone on the source by one numbering, in the order listed,
// while each meeting's plans and roster number its own people from 0.
import ./meeting { Meeting, Person, PersonId }

pub type MeetingId = Size  // A position in Directory.meetings.

// A meeting's name, and how many of the people who are listed next are in it.
pub data Group { name: Text, size: Size }

// Someone's meeting, and their number within it.
pub data Seat { meeting: MeetingId, person: PersonId }

pub type Directory {
  pub readonly everyone: Frozen<Meeting>,
  pub readonly meetings: List<Frozen<Meeting>>,
  pub readonly seats: List<Seat>,
  names: List<Text>?,
  firsts: List<PersonId>,  // Where each meeting begins among everyone.
}

// Without groups, everyone is in one meeting that has the relays to itself.
pub fn Directory.new(everyone: Frozen<Meeting>, groups: List<Group>? = none) -> Directory {
  sizes = groups?.map(group => group.size) else [everyone.people.size]
  var meetings = List<Frozen<Meeting>>(), seats = List<Seat>(), firsts = List<PersonId>()
  for meeting, size in sizes {
    first = seats.size
    meetings.push(if groups is none { everyone } else { part(everyone.value, first, size) })
    firsts.push(first)
    for person in 0..size { seats.push(Seat { meeting, person }) }
  }

  Directory { everyone, meetings, seats, names: groups?.map(group => group.name), firsts }
}

fn part(everyone: Meeting, first: PersonId, size: Size) -> Frozen<Meeting> {
  people = everyone.people[first..first + size].map(person => Person {
    ..person,
    watches: person.watches.map(other => PersonId(other - first)),
    watchers: person.watchers.map(other => PersonId(other - first)),
  })

  Frozen.of(Meeting { ..everyone, people })
}

// Whether the scenario gave `participants`, and not `meetings`.
pub fn Directory.is_lone(self) -> Bool { @names is none }

pub fn Directory.ids(self) -> List<MeetingId> { List.filled_by(@meetings.size, id => id) }

pub fn Directory.name(self, meeting: MeetingId) -> Text {
  @names?.get(meeting) else panic("a lone meeting is never named")
}

pub fn Directory.person_at(self, seat: Seat) -> PersonId { @firsts[seat.meeting] + seat.person }
