// Decides which packets a mute excuses, so that nobody is said to miss them. It watches a run from
// outside, as the audit does.
import ./bulletin { Bulletin }
import ./incidents { Conditions }
import ./meeting { Node, PersonId, RelayId, source }
import ./messages { Packet }
import ./simulation { Observation }

// For each packet number, some of the speakers.
type Speakers = Map<Int, Set<PersonId>>

pub type Excuses {
  bulletin: Frozen<Bulletin>,  // The controller's.
  conditions: Conditions,
  unmuted: Set<PersonId> = Set(),  // Those whose mute the controller has lifted, and not put back.
  stranded: Speakers = Map(),      // No mute excuses their packets.
  excused: Speakers = Map(),
  playing: Int = 0,  // Earlier numbers have had their turn, and are forgotten.
}

pub fn Excuses.new(bulletin: Frozen<Bulletin>) -> Excuses {
  Excuses { bulletin, conditions: Conditions() }
}

pub fn Excuses.covers(self, packet: Packet) -> Bool { has(@excused, packet) }

pub fn Excuses.observe(edit self, observation: Observation) {
  match observation {
    :began(condition) => _ = @conditions.begin(condition)
    :ended(condition) => _ = @conditions.end(condition)
    :published(bulletin) => @follow(bulletin)
    :captured(packet, is_muted, theirs) => {
      if @is_stranded(packet.speaker, theirs.value) {
        add(edit @stranded, packet)
      } else if is_muted or @is_muted_by_host(packet.speaker) {
        add(edit @excused, packet)
      }
    }

    // The node that stopped it may be going by a mute that has since been lifted.
    :withheld(packet) => if not has(@stranded, packet) { add(edit @excused, packet) }
    :played(_, number, _) => if number != @playing {
      @stranded.swap_remove(@playing)
      @excused.swap_remove(@playing)
      @playing = number
    }
    :signaled(_) | :sent(_) | :bridged(_, _, _) | :served(_, _, _, _) | :received(_, _) => {}
  }
}

fn Excuses.follow(edit self, bulletin: Frozen<Bulletin>) {
  for person in 0..bulletin.everyone().people.size {
    if bulletin.is_muted(person) {
      @unmuted.swap_remove(person)
    } else if @bulletin.is_muted(person) {
      @unmuted.add(person)
    }
  }

  @bulletin = bulletin
}

// The host's mute counts from when the controller takes it.
fn Excuses.is_muted_by_host(self, person: PersonId) -> Bool {
  @bulletin.is_muted(person) and @conditions.has(:muted(person, :host))
}

// Whether this person's mute is over, and a crash or a lost link is what keeps them from being
// heard. `theirs` is the bulletin that their client has.
fn Excuses.is_stranded(self, person: PersonId, theirs: Bulletin) -> Bool {
  if not @unmuted.has(person) or @conditions.has(:muted(person, :participant)) { return false }
  @conditions.has(:down(:client(person)))
    or not [source, @bulletin.peer(person, source)].any(relay => @can_use(person, relay, theirs))
}

// A mover who can't be told of the move isn't on the new relay.
fn Excuses.can_use(self, person: PersonId, relay: RelayId, theirs: Bulletin) -> Bool {
  @bulletin.is_on(person, relay)
    and @can_reach(person, :relay(relay))
    and (theirs.is_on(person, relay) or @can_reach(person, :controller))
}

fn Excuses.can_reach(self, person: PersonId, node: Node) -> Bool {
  not @conditions.has(:down(node)) and not @conditions.is_cut(:client(person), node)
}

fn has(speakers: Speakers, packet: Packet) -> Bool {
  speakers.get(packet.number) is some(listed) and listed.has(packet.speaker)
}

fn add(edit speakers: Speakers, packet: Packet) {
  speakers.get_or_insert(packet.number, Set()).add(packet.speaker)
}
