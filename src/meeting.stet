// The facts about a meeting that don't change while it's moved.

pub type PersonId = Size  // A position in Meeting.people.
pub type RelayId = Size   // A position in Meeting.sites.
pub type Kbps = u32
pub type Delay = Duration where 0s <= it <= 4_294_967_295ms  // A scenario gives a u32 of ms.
pub type Node = controller | relay(RelayId) | client(PersonId)

// The relay that is to be emptied. Every other one is a possible destination.
pub const source: RelayId = 0

pub data Person {
  name: Text,
  kbps: Kbps,  // The rate of this person's stream.
  watches: List<PersonId>,
  watchers: List<PersonId>,
  delays: Map<RelayId, Delay>,  // One way, to each relay that this person has a link to.
  is_audience: Bool = false,    // The host keeps them muted from start to end.
}

// The bandwidth that's set aside for this person's stream. The audit goes by its real rate.
pub fn Person.reserved_kbps(self) -> Kbps {
  if @is_audience { 0 } else { @kbps }
}

// A relay server, which a bridge joins to the source.
pub data Site {
  name: Text,
  bridge_kbps: Kbps = 0,  // The most that this meeting may put on the bridge, in each direction.
  bridge_delay: Delay = 0s,
  capacity_kbps: Kbps? = none,  // The most that it can send to this meeting's clients.
}

pub data Meeting {
  people: List<Person>,
  sites: List<Site>,
  playout_delay: Delay,  // A packet is played this long after it was captured, or never.
  control_delay: Delay,  // One way, between the controller and any other node.
  jitter: Delay,         // Any link may take up to this much longer than its delay.
}

pub fn Meeting.person_ids(self) -> List<PersonId> { List.filled_by(@people.size, id => id) }

pub fn Meeting.destinations(self) -> List<RelayId> {
  claim result == range_list(source + 1, @sites.size)

  List.filled_by(@sites.size - 1, at => at + 1)
}

pub fn Meeting.link_delay(self, person: PersonId, relay: RelayId) -> Duration {
  @people[person].delays.get(relay) else panic("nobody is put on a relay that they can't reach")
}

// The one-way delay between two nodes, or none if no link joins them.
pub fn Meeting.delay_between(self, a: Node, b: Node) -> Duration? {
  if a == b { return none }
  match (a, b) {
    (:controller, _) | (_, :controller) => @control_delay
    (:client(person), :relay(relay)) | (:relay(relay), :client(person)) =>
      @people[person].delays.get(relay)
    (:relay(one), :relay(other)) if min(one, other) == source =>
      @sites[max(one, other)].bridge_delay
    (:relay(_), :relay(_)) | (:client(_), :client(_)) => none
  }
}

pub fn Meeting.name_of(self, node: Node) -> Str {
  match node {
    :controller => "controller"
    :relay(relay) => @sites[relay].name
    :client(person) => @people[person].name
  }
}

pub fn Meeting.nodes(self) -> List<Node> {
  relays = List.filled_by(@sites.size, relay => Node.relay(relay))
  [Node.controller] + relays + @person_ids().map(person => Node.client(person))
}

// What a relay has to send to this person.
pub fn Meeting.demand_kbps(self, person: PersonId) -> Int {
  claim result == @watched_kbps(person)

  var total = 0
  for speaker in @people[person].watches { total += @people[speaker].reserved_kbps() }
  total
}

// What a relay has to send if everyone is on it.
pub fn Meeting.room_kbps(self) -> Int {
  claim result == @all_watched_kbps()

  var total = 0
  for person in 0..@people.size { total += @demand_kbps(person) }
  total
}

// For claims: the rate of this person's stream, or 0 if they're in the audience.
pub spec fn Meeting.counted_kbps(self, speaker: Int) -> Int {
  if @people.get(speaker) is some(person) and not person.is_audience { person.kbps } else { 0 }
}

// For claims: the total rate of the streams that this person watches.
pub spec fn Meeting.watched_kbps(self, person: Int) -> Int {
  claim result >= 0

  watcher = @people.get(person) else return 0
  watcher.watches.sum(speaker => @counted_kbps(speaker))
}

pub spec fn Meeting.all_watched_kbps(self) -> Int {
  range_list(0, @people.size).sum(person => @watched_kbps(person))
}

// For claims: every stream's watchers are people of this meeting.
pub spec fn Meeting.is_watched_from_within(self) -> Bool {
  every person in @people {
    every watcher in person.watchers { watcher < @people.size }
  }
}

// The longest that any one link can take.
pub fn Meeting.slowest_hop(self) -> Duration {
  var slowest = @control_delay
  for site in @sites { slowest = max(slowest, site.bridge_delay) }
  for person in @people {
    for _, delay in person.delays { slowest = max(slowest, delay) }
  }

  slowest + @jitter
}
