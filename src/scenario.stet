// Reads a scenario file, checks it, and turns its names into ids.
import json { Json }
import ./audience { find_audience }
import ./directory { Directory, Group }
import ./incidents { Condition, Incident, MutedBy }
import ./meeting { Delay, Kbps, Meeting, Person, PersonId, RelayId, Site, source }

pub data Scenario {
  everyone: Frozen<Meeting>,    // The people of all the meetings, as though they were in one.
  groups: List<Group>? = none,  // How they're divided, if the file gave `meetings`.
  duration: Duration,
  faults: Faults = Faults {},
  incidents: List<Incident> = [],
}

pub fn Scenario.directory(self) -> Directory { Directory(@everyone, @groups) }

// The chance of each, from 0 to 1, on every link that a message crosses.
pub data Faults { signal_loss: F64 = 0.0, signal_repeat: F64 = 0.0, packet_loss: F64 = 0.0 }

pub data Invalid { message: Text }

type Millis = u32
type Percent = F64 where 0.0 <= it <= 100.0, "must be from 0 to 100"
type Name = Text where is_name(it), "must be a name with no control characters"

fn is_name(text: Str) -> Bool {
  not text.is_blank() and not text.char_list().any(char => char.is_unsafe_to_print())
}

data ScenarioFile is Json {
  source: Name,
  destinations: List<DestinationEntry>,
  participants: List<ParticipantEntry>?,
  meetings: List<MeetingEntry>?,
  playout_ms: Millis = 400,
  duration_ms: Millis = 30_000,
  network: NetworkEntry = NetworkEntry {},
  mutes: List<MuteEntry> = [],
  crashes: List<CrashEntry> = [],
  cuts: List<CutEntry> = [],
}

data DestinationEntry { name: Name, bridge_kbps: Kbps, bridge_ms: Millis, capacity_kbps: Kbps? }

data MeetingEntry { name: Name, participants: List<ParticipantEntry> }

data ParticipantEntry {
  name: Name,
  kbps: Kbps,
  watches: List<Text>?,  // Everyone else in their meeting, if it's left out.
  delay_ms: Map<Text, Millis>,
}

data NetworkEntry {
  control_ms: Millis = 20,
  jitter_ms: Millis = 0,
  signal_loss_percent: Percent = 0.0,
  signal_repeat_percent: Percent = 0.0,
  packet_loss_percent: Percent = 0.0,
}

// Without for_ms, an incident lasts to the end.
data MuteEntry { who: Text, muted_by: MutedBy, at_ms: Millis, for_ms: Millis? }
data CrashEntry { node: Text, at_ms: Millis, for_ms: Millis? }
data CutEntry { between: (Text, Text), at_ms: Millis, for_ms: Millis? }

// The names of one kind of thing, numbered in the order that they were listed.
type Names { kind: Text, listed: Set<Text> }

fn Names.new(kind: Str, names: [Text]) -> Names {
  var listed = Set<Text>()
  for name in names {
    if not listed.add(name) { fail Invalid { message: "two {kind}s are named \"{name}\"" } }
  }

  Names { kind, listed }
}

fn Names.id(self, name: Str) -> Size {
  @listed.position(name) else fail Invalid { message: "no {@kind} is named \"{name}\"" }
}

pub fn parse(contents: [u8]) -> Scenario {
  claim if succeeds { is_watching_mirrored(result.everyone.people) }

  file = json.decode_strict<ScenarioFile>(contents) catch e { fail Invalid { message: "{e}" } }
  lists = participant_lists(file)
  if file.destinations.is_empty() { fail Invalid { message: "there's no destination" } }

  relays = Names("relay", [file.source] + file.destinations.map(entry => entry.name))
  var everyone = Meeting {
    people: read_people(lists, relays),
    sites: [Site { name: file.source }] + file.destinations.map(read_site),
    playout_delay: Duration.from_ms(file.playout_ms),
    control_delay: Duration.from_ms(file.network.control_ms),
    jitter: Duration.from_ms(file.network.jitter_ms),
  }

  incidents = read_incidents(file, everyone)
  duration = Duration.from_ms(file.duration_ms)
  for person in find_audience(incidents, duration) { everyone.people[person].is_audience = true }

  Scenario {
    incidents,
    groups: file.meetings.map(entries => read_groups(entries, everyone)),
    everyone: Frozen.of(everyone),
    duration,
    faults: Faults {
      signal_loss: file.network.signal_loss_percent / 100.0,
      signal_repeat: file.network.signal_repeat_percent / 100.0,
      packet_loss: file.network.packet_loss_percent / 100.0,
    },
  }
}

// The people of each meeting.
fn participant_lists(file: ScenarioFile) -> List<List<ParticipantEntry>> {
  match (file.participants, file.meetings) {
    (some(participants), none) => [participants]
    (none, some(meetings)) => meetings.map(entry => entry.participants)
    (none, none) => fail Invalid { message: `"participants": is needed` }
    (some(_), some(_)) => fail Invalid { message: `give "participants" or "meetings", not both` }
  }
}

fn read_groups(entries: [MeetingEntry], everyone: Meeting) -> List<Group> {
  names = Names("meeting", entries.map(entry => entry.name))
  for node in everyone.nodes() {
    name = everyone.name_of(node)
    if names.listed.has(name) {
      fail Invalid { message: "a meeting and a node are both named \"{name}\"" }
    }
  }

  if entries.first_where(entry => entry.participants.is_empty()) is some(empty) {
    fail Invalid { message: "the meeting \"{empty.name}\" is empty" }
  }

  entries.map(entry => Group { name: entry.name, size: entry.participants.size })
}

fn read_incidents(file: ScenarioFile, everyone: Meeting) -> List<Incident> {
  nodes = everyone.nodes()
  names = Names("node", nodes.map(node => copy everyone.name_of(node)))
  var incidents = List<Incident>()
  for mute in file.mutes {
    :client(person) = nodes[names.id(mute.who)]
      else fail Invalid { message: "{mute.who} has no stream to mute" }
    incidents.push(incident(:muted(person, mute.muted_by), mute.at_ms, mute.for_ms))
  }

  for crash in file.crashes {
    incidents.push(incident(:down(nodes[names.id(crash.node)]), crash.at_ms, crash.for_ms))
  }

  for cut in file.cuts {
    (a, b) = (nodes[names.id(cut.between.0)], nodes[names.id(cut.between.1)])
    if everyone.delay_between(a, b) is none {
      fail Invalid { message: "there's no link to cut between {cut.between.0} and {cut.between.1}" }
    }

    incidents.push(incident(:cut(a, b), cut.at_ms, cut.for_ms))
  }

  incidents
}

fn incident(condition: Condition, at_ms: Millis, for_ms: Millis?) -> Incident {
  start = Duration.from_ms(at_ms)
  Incident { condition, start, end: for_ms.map(length => start + Duration.from_ms(length)) }
}

fn read_site(entry: DestinationEntry) -> Site {
  Site {
    name: entry.name,
    bridge_kbps: entry.bridge_kbps,
    bridge_delay: Duration.from_ms(entry.bridge_ms),
    capacity_kbps: entry.capacity_kbps,
  }
}

fn read_people(lists: [List<ParticipantEntry>], relays: Names) -> List<Person> {
  // Relays go by a stream's watchers, and the planner and the report by whom each person watches.
  claim if succeeds { is_watching_mirrored(result) }

  entries = lists.join([])
  names = Names("participant", entries.map(entry => entry.name))
  meetings = lists.map(list => Set<Text>.of(list.map(entry => entry.name)))
  meeting_of = List.filled_by(lists.size, id => List.filled(lists[id].size, id)).join([])

  var people = entries.map(entry => Person {
    name: entry.name,
    kbps: entry.kbps,
    watches: [],
    watchers: [],
    delays: read_delays(entry, relays),
  })

  for watcher, entry in entries {
    invariant is_watching_mirrored(people)

    for speaker in read_watches(entry, meetings[meeting_of[watcher]], names) {
      invariant is_watching_mirrored(people)

      people[watcher].watches.push(speaker)
      people[speaker].watchers.push(watcher)
    }
  }

  people
}

spec fn is_watching_mirrored(people: [Person]) -> Bool {
  every watcher in 0..people.size {
    every speaker in 0..people.size {
      people[watcher].watches.has(speaker) == people[speaker].watchers.has(watcher)
    }
  }
}

fn read_watches(entry: ParticipantEntry, meeting: Set<Text>, people: Names) -> Set<PersonId> {
  var speakers = Set<PersonId>()
  for name in entry.watches else meeting.keys().filter(other => other != entry.name) {
    if name == entry.name {
      fail Invalid { message: "{name} can't watch their own stream" }
    }

    if not speakers.add(people.id(name)) {
      fail Invalid { message: "{entry.name} watches {name} twice" }
    }

    if not meeting.has(name) {
      fail Invalid { message: "{entry.name} can't watch {name}, who is in another meeting" }
    }
  }

  speakers
}

fn read_delays(entry: ParticipantEntry, relays: Names) -> Map<RelayId, Delay> {
  var delays = Map<RelayId, Delay>()
  for relay, millis in entry.delay_ms { delays[relays.id(relay)] = Duration.from_ms(millis) }
  if not delays.has(source) {
    fail Invalid { message: "{entry.name} needs a delay to {relays.listed.key_at(source)}" }
  }

  delays
}
