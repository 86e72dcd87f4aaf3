// Reads a scenario file, checks it, and turns its names into ids.
import json { Json }
import ./meeting { Kbps, Meeting, Person, PersonId, RelayId, Site, source }

pub data Scenario { meeting: Frozen<Meeting> }

pub data Invalid { message: Text }

type Millis = u32
type Name = Text where is_name(it), "must be a name with no control characters"

fn is_name(text: Str) -> Bool {
  not text.is_blank() and not text.char_list().any(char => char.is_unsafe_to_print())
}

data ScenarioFile is Json {
  source: Name,
  destinations: List<DestinationEntry>,
  participants: List<ParticipantEntry>,
  playout_ms: Millis = 400,
  network: NetworkEntry = NetworkEntry {},
}

data DestinationEntry { name: Name, bridge_kbps: Kbps, bridge_ms: Millis, capacity_kbps: Kbps? }

data ParticipantEntry {
  name: Name,
  kbps: Kbps,
  watches: List<Text>?,  // Everyone else, if it's left out.
  delay_ms: Map<Text, Millis>,
}

data NetworkEntry { control_ms: Millis = 20, jitter_ms: Millis = 0 }

// The names of one kind of thing, numbered in the order that they were listed.
type Names { kind: Text, listed: Set<Text> }

fn Names.new(kind: Str, names: [Name]) -> Names {
  var listed = Set<Text>()
  for name in names {
    if not listed.add(name) { fail Invalid { message: "two {kind}s are named \"{name}\"" } }
  }

  Names { kind, listed }
}

fn Names.id(self, name: Str) -> Size {
  @listed.position(name) else fail Invalid { message: "no {@kind} is named \"{name}\"" }
}

pub fn parse(contents: [u8]) -> Scenario {
  file = json.decode_strict<ScenarioFile>(contents) catch e { fail Invalid { message: "{e}" } }
  if file.destinations.is_empty() { fail Invalid { message: "there's no destination" } }

  relays = Names("relay", [file.source] + file.destinations.map(entry => entry.name))
  people = Names("participant", file.participants.map(entry => entry.name))
  meeting = Meeting {
    people: read_people(file.participants, people, relays),
    sites: [Site { name: file.source }] + file.destinations.map(read_site),
    playout_delay: Duration.from_ms(file.playout_ms),
    control_delay: Duration.from_ms(file.network.control_ms),
    jitter: Duration.from_ms(file.network.jitter_ms),
  }

  Scenario { meeting: Frozen.of(meeting) }
}

fn read_site(entry: DestinationEntry) -> Site {
  Site {
    name: entry.name,
    bridge_kbps: entry.bridge_kbps,
    bridge_delay: Duration.from_ms(entry.bridge_ms),
    capacity_kbps: entry.capacity_kbps,
  }
}

fn read_people(entries: [ParticipantEntry], names: Names, relays: Names) -> List<Person> {
  var people = entries.map(entry => Person {
    name: entry.name,
    kbps: entry.kbps,
    watches: [],
    watchers: [],
    delays: read_delays(entry, relays),
  })

  for watcher, entry in entries {
    for speaker in read_watches(entry, names) {
      people[watcher].watches.push(speaker)
      people[speaker].watchers.push(watcher)
    }
  }

  people
}

fn read_watches(entry: ParticipantEntry, people: Names) -> Set<PersonId> {
  var speakers = Set<PersonId>()
  for name in entry.watches else people.listed.keys().filter(other => other != entry.name) {
    if name == entry.name {
      fail Invalid { message: "{name} can't watch their own stream" }
    }

    if not speakers.add(people.id(name)) {
      fail Invalid { message: "{entry.name} watches {name} twice" }
    }
  }

  speakers
}

fn read_delays(entry: ParticipantEntry, relays: Names) -> Map<RelayId, Duration> {
  var delays = Map<RelayId, Duration>()
  for relay, millis in entry.delay_ms { delays[relays.id(relay)] = Duration.from_ms(millis) }
  if not delays.has(source) {
    fail Invalid { message: "{entry.name} needs a delay to {relays.listed.key_at(source)}" }
  }

  delays
}
