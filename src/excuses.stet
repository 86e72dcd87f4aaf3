// Decides which packets a mute excuses, so that nobody is said to miss them. It watches a run from
// outside, as the audit does.
import ./bulletin { Bulletin }
import ./directory { Seat }
import ./incidents { Conditions }
import ./meeting { Node, PersonId, RelayId, source }
import ./messages { Packet }
import ./simulation { Observation }

// For each packet number, some of the speakers.
type Speakers = Map<Int, Set<PersonId>>

pub type Excuses {
  bulletin: Frozen<Bulletin>,     // The controller's.
  heard: List<Frozen<Bulletin>>,  // The newest that has reached each client.
  conditions: Conditions,
  muted: Set<PersonId> = Set(),    // Those whom the controller's bulletin mutes.
  unmuted: Set<PersonId> = Set(),  // Those whose mute it has lifted, and not put back.
  stranded: Speakers = Map(),      // No mute excuses their packets.
  excused: Speakers = Map(),
  playing: Int = 0,  // Earlier numbers have had their turn, and are forgotten.
}

pub fn Excuses.new(first: Frozen<Bulletin>) -> Excuses {
  heard = List.filled(first.everyone().people.size, first)
  Excuses { bulletin: first, heard, conditions: Conditions() }
}

pub fn Excuses.covers(self, packet: Packet) -> Bool { has(@excused, packet) }

pub fn Excuses.observe(edit self, observation: Observation) {
  match observation {
    :began(condition) => _ = @conditions.begin(condition)
    :ended(condition) => _ = @conditions.end(condition)
    :published(bulletin) => @follow(bulletin)
    :signaled(:to_client(person, :update(bulletin) | :welcome(_, bulletin, _))) => {
      if bulletin.version > @heard[person].version { @heard[person] = bulletin }
    }
    :captured(number) => {
      // The host's mute counts from when the controller takes it, until the host lifts it.
      @excused[number] = @muted.filter(person => @conditions.has(:muted(person, :host)))
      @stranded[number] = @unmuted.filter(person => @is_stranded(person))
    }

    // The node that stopped it may be going by a mute that has since been lifted. A packet whose
    // number has been forgotten is too late to matter.
    :withheld(packet) => if not has(@stranded, packet) {
      if edit @excused.get(packet.number) is some(speakers) { speakers.add(packet.speaker) }
    }
    :played(_, number, _) => if number != @playing {
      @stranded.swap_remove(@playing)
      @excused.swap_remove(@playing)
      @playing = number
    }
    :signaled(_) | :sent(_) | :bridged(_, _, _) | :served(_, _, _, _) | :received(_, _) => {}
  }
}

fn Excuses.follow(edit self, bulletin: Frozen<Bulletin>) {
  var muted = Set<PersonId>()
  for meeting, roster in bulletin.rosters {
    for person in roster.muted {
      muted.add(bulletin.directory.person_at(Seat { meeting, person }))
    }
  }

  @unmuted = @unmuted.union(@muted).difference(muted)
  @muted = muted
  @bulletin = bulletin
}

// Of someone who has been unmuted: whether a crash or a lost link is what keeps them from being
// heard.
fn Excuses.is_stranded(self, person: PersonId) -> Bool {
  if @conditions.has(:muted(person, :participant)) { return false }
  @conditions.has(:down(:client(person)))
    or not [source, @bulletin.peer(person, source)].any(relay => @can_use(person, relay))
}

// A mover who can't be told of the move isn't on the new relay.
fn Excuses.can_use(self, person: PersonId, relay: RelayId) -> Bool {
  @bulletin.is_on(person, relay)
    and @can_reach(person, :relay(relay))
    and (@heard[person].is_on(person, relay) or @can_reach(person, :controller))
}

fn Excuses.can_reach(self, person: PersonId, node: Node) -> Bool {
  not @conditions.has(:down(node)) and not @conditions.is_cut(:client(person), node)
}

fn has(speakers: Speakers, packet: Packet) -> Bool {
  speakers.get(packet.number) is some(listed) and listed.has(packet.speaker)
}
