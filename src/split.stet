// A meeting partway through its move, as the planner sees it. It keeps running totals, so trying a
// step only looks at the mover's own streams.
import ./delay { Transfer, late_path, silences_nobody }
import ./meeting { Meeting, PersonId, RelayId, Site }

// In kbps. Outbound is from the source to the destination.
pub data BridgeLoad { outbound: Int = 0, inbound: Int = 0 }

pub fn BridgeLoad.peak(self) -> Int { max(@outbound, @inbound) }

// Why someone can't move next. A value is what the step would need.
pub type Obstacle =
  | no_link
  | too_slow(delay: Duration)
  | relay_full(kbps: Int)
  | bridge_full(kbps: Int)

pub type Split {
  meeting: Frozen<Meeting>,
  pub readonly destination: RelayId,
  pub readonly is_moved: List<Bool>,
  moved_watchers: List<Int>,  // For each stream, how many of its watchers have moved.
  load: BridgeLoad = BridgeLoad {},
  demand_kbps: Int = 0,  // What the destination sends to its clients.
}

pub fn Split.new(meeting: Frozen<Meeting>, destination: RelayId, moved: [PersonId]) -> Split {
  count = meeting.people.size
  var split = Split {
    meeting,
    destination,
    is_moved: List.filled(count, false),
    moved_watchers: List.filled(count, 0),
  }

  for person in moved { split.move(person) }
  split
}

pub fn Split.remaining(self) -> List<PersonId> {
  @meeting.person_ids().filter(person => not @is_moved[person])
}

pub fn Split.move(edit self, person: PersonId) {
  @load = @load_after(person)
  @demand_kbps += @meeting.demand_kbps(person)
  @is_moved[person] = true
  for speaker in @meeting.people[person].watches { @moved_watchers[speaker] += 1 }
}

pub fn Split.obstacle(self, person: PersonId) -> Obstacle? {
  // No step that's allowed silences a stream that could be played on the source.
  claim if result is none {
    silences_nobody(@meeting.value, @step(person), other => @is_moved.get(other) == true)
  }

  if not @meeting.people[person].delays.has(@destination) { return :no_link }
  late = late_path(@meeting.value, @step(person), other => @is_moved.get(other) == true)
  if late is some(delay) { return :too_slow(delay) }

  demand = @demand_kbps + @meeting.demand_kbps(person)
  if @site().capacity_kbps is some(capacity) and demand > capacity { return :relay_full(demand) }

  peak = @load_during(person).peak()
  if peak > @site().bridge_kbps { :bridge_full(peak) } else { none }
}

// The load while this person is on both relays.
pub fn Split.load_during(self, person: PersonId) -> BridgeLoad {
  people = @meeting.people
  var load = @load
  if @watchers_left(person) > 0 { load.inbound += people[person].reserved_kbps() }
  for speaker in people[person].watches {
    if not @is_moved[speaker] and @moved_watchers[speaker] == 0 {
      load.outbound += people[speaker].reserved_kbps()
    }
  }

  load
}

// The load once this person has left the source.
pub fn Split.load_after(self, person: PersonId) -> BridgeLoad {
  people = @meeting.people
  var load = @load_during(person)
  if @moved_watchers[person] > 0 { load.outbound -= people[person].reserved_kbps() }
  for speaker in people[person].watches {
    if @is_moved[speaker] and @watchers_left(speaker) == 1 {
      load.inbound -= people[speaker].reserved_kbps()
    }
  }

  load
}

fn Split.step(self, person: PersonId) -> Transfer {
  Transfer { person, to: @destination, destination: @destination }
}

fn Split.site(self) -> read Site { @meeting.sites[@destination] }

fn Split.watchers_left(self, speaker: PersonId) -> Int {
  @meeting.people[speaker].watchers.size - @moved_watchers[speaker]
}
