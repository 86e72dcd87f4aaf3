// Watches a run from outside, and fails if the nodes together break a rule. It goes by what was
// sent and played, and not by what any node believes.
import ./bulletin { Bulletin }
import ./capacity { CapacityMeter }
import ./incidents { Condition }
import ./meeting { PersonId }
import ./messages { Frame, Packet, ToClient }
import ./roster { Move }
import ./simulation { Observation }
import ./traffic { Traffic }

pub table Violation | message: Str {
  played_twice      | "a packet was played twice, or out of order"
  own_stream        | "someone received their own stream"
  foreign_stream    | "someone received a stream from another meeting"
  mute_lost         | "a mute was lost"
  bridge_overloaded | "the bridge was overloaded"
  relay_overloaded  | "a destination sent more than its capacity"
  closed_early      | "an old path closed before the new one was confirmed"
}

pub type Audit {
  pub readonly traffic: Traffic,
  bulletin: Frozen<Bulletin>,
  people: List<Record>,
  relays: List<CapacityMeter>,
}

data Record {
  is_self_muted: Bool = false,
  host_muted_from: Int? = none,  // The first version of the bulletin that has to carry the mute.
  latest_version: Int = 0,       // Of the bulletins that have reached this client.
  welcomed: Move? = none,        // Their latest move in which they heard from the new relay.
  last_played: Int = -1,
  blanks: Set<Packet> = Set(),     // Those that have come in time, of the host's present mutes.
  stopped: Set<PersonId> = Set(),  // The speakers that such a blank has silenced for this client.
}

pub fn Audit.new(bulletin: Frozen<Bulletin>) -> Audit {
  people = List.filled(bulletin.everyone().people.size, Record {})
  relays = List.filled_by(bulletin.everyone().sites.size, relay => CapacityMeter(relay, bulletin))
  Audit { traffic: Traffic(), people, relays, bulletin }
}

pub fn Audit.observe(edit self, observation: Observation, now: Duration) {
  match observation {
    :began(:down(:client(person))) => @people[person].blanks.clear()
    :began(condition) => @note_mute(condition, true)
    :ended(condition) => @note_mute(condition, false)
    :published(bulletin) => @check_bulletin(bulletin)
    :signaled(:to_client(person, signal)) => @note_signal(person, signal)
    :sent(packet) => @check_unmuted(packet)
    :bridged(packet, from, bulletin) => {
      @traffic.record(packet, from, bulletin, now)
      if @traffic.is_overloaded() { fail Violation.bridge_overloaded }
    }
    :served(packet, copies, from, bulletin) => {
      if not @relays[from].record(packet, copies, bulletin) { fail Violation.relay_overloaded }
    }
    :received(person, frame) => {
      if frame.packet.speaker == person { fail Violation.own_stream }
      seats = @bulletin.directory.seats
      if seats[frame.packet.speaker].meeting != seats[person].meeting {
        fail Violation.foreign_stream
      }

      if frame.is_blank { @note_blank(person, frame) }
    }
    :played(person, number, speakers) => @people[person].check_played(number, speakers)
    :signaled(_) | :captured(_) | :withheld(_) => {}
  }
}

fn Audit.note_mute(edit self, condition: Condition, holds: Bool) {
  :muted(person, muted_by) = condition else return
  match muted_by {
    :participant => @people[person].is_self_muted = holds
    :host if holds => @people[person].host_muted_from = @bulletin.version + 1
    :host => {
      @people[person].host_muted_from = none
      for edit record in @people {
        record.blanks.retain(packet => packet.speaker != person)
        record.stopped.swap_remove(person)
      }
    }
  }
}

fn Audit.note_blank(edit self, watcher: PersonId, blank: Frame) {
  muted_from = @people[blank.packet.speaker].host_muted_from else return
  edit record = @people[watcher]
  if blank.version >= muted_from and blank.packet.number > record.last_played {
    record.blanks.add(blank.packet)
  }
}

// Whichever relay it comes through, a voice that a mute has stopped stays stopped.
fn Record.check_played(edit self, number: Int, speakers: Set<PersonId>) {
  if number <= @last_played { fail Violation.played_twice }
  @last_played = number

  if @stopped.has_any(speakers) { fail Violation.mute_lost }
  for blank in @blanks {
    if blank.number == number and not speakers.has(blank.speaker) { @stopped.add(blank.speaker) }
  }

  @blanks.retain(blank => blank.number > number)
}

fn Audit.note_signal(edit self, person: PersonId, signal: ToClient) {
  version = match signal {
    :update(bulletin) | :welcome(_, bulletin, _) => bulletin.version
  }

  @people[person].latest_version = max(@people[person].latest_version, version)

  :welcome(relay, theirs, _) = signal else return
  move = @bulletin.move_of(person) else return
  if move.to == relay and theirs.move_of(person) == move { @people[person].welcomed = move }
}

fn Audit.check_unmuted(self, packet: Packet) {
  record = @people[packet.speaker]
  knows_of_host_mute = record.host_muted_from is some(version) and record.latest_version >= version
  if record.is_self_muted or knows_of_host_mute { fail Violation.mute_lost }
}

fn Audit.check_bulletin(edit self, bulletin: Frozen<Bulletin>) {
  for person, record in @people {
    if record.host_muted_from is not none and not bulletin.is_muted(person) {
      fail Violation.mute_lost
    }

    has_left = not bulletin.is_on(person, @bulletin.home(person))
    may_leave = @bulletin.move_of(person) is some(move) and record.welcomed == move
    if has_left and not may_leave { fail Violation.closed_early }
  }

  @bulletin = bulletin
}
