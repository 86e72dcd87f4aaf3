// The rules that a relay follows.
import ./meeting { PersonId, RelayId, source }
import ./messages { Frame, Packet, Signal, ToRelay }
import ./repeats { RepeatFilter }
import ./roster { Roster }

pub type Relay {
  id: RelayId,
  pub readonly roster: Frozen<Roster>,  // Kept on disk.
  sessions: Set<PersonId> = Set(),
  repeats: RepeatFilter,  // Of what has gone to clients, if this relay has a capacity.
}
  claim every person in @sessions { @roster.placement.is_on(person, @id) }

  // A late signal can't bring back an older roster, and with it an old path or a muted voice.
  claim every method {
    identical(@roster, old @roster) or @roster.version > (old @roster).version
  }

  // Short of a crash, a session ends only when the controller has closed that path.
  claim every method except [crash] {
    every person in old @sessions {
      @sessions.has(person) or not @roster.placement.is_on(person, @id)
    }
  }

  // Nothing makes it forget that a packet has gone to clients.
  claim every method {
    every packet: Packet { (old @repeats).is_new(packet) or not @repeats.is_new(packet) }
  }

pub type Origin = speaker | bridge

// What goes on, and where.
pub data Forwarding { frame: Frame, watchers: List<PersonId> = [], bridge_to: RelayId? = none }

// A relay in a meeting that's already under way.
pub fn Relay.new(id: RelayId, roster: Frozen<Roster>) -> Relay {
  present = roster.meeting.everyone().filter(person => roster.placement.is_on(person, id))
  Relay {
    id,
    roster,
    sessions: Set.of(present),
    repeats: RepeatFilter(roster.meeting.playout_delay),
  }
}

pub fn Relay.crash(edit self) { @sessions.clear() }

pub fn Relay.heartbeat(self, now: Duration) -> List<Signal> {
  var signals: List<Signal> = [:to_controller(:alive(@id, now))]
  if @id == source {
    for relay in @roster.meeting.destinations() {
      signals.push(:to_relay(relay, :probe(@roster, now)))
    }
  }

  signals
}

pub fn Relay.receive(edit self, signal: ToRelay) -> Signal? {
  // A client is only welcomed on a path that's open at this end.
  claim if result is some(:to_client(person, _)) { @sessions.has(person) }

  // Whichever signal brings a newer roster, the relay takes it up whole, mutes included.
  claim if signal is :update(roster) | :probe(roster, _) | :hello(_, roster) {
    identical(@roster, if roster.version > (old @roster).version { roster } else { old @roster })
  }

  // Everyone who belongs here is welcomed, and the welcome passes the relay's roster on.
  claim if signal is :hello(person, _) and @roster.placement.is_on(person, @id) {
    result is some(:to_client(welcomed, :welcome(sender, roster)))
      and welcomed == person
      and sender == @id
      and identical(roster, @roster)
  }

  // Only a probe shows that the bridge works, and only for the move that the source knew of.
  claim if result is some(:to_controller(report)) {
    signal is :probe(roster, beat) and report == :bridged(@id, roster.move(), beat)
  }

  match signal {
    :update(roster) => {
      @adopt(roster)
      none
    }
    :probe(roster, beat) => {
      @adopt(roster)
      :to_controller(:bridged(@id, roster.move(), beat))
    }
    :hello(person, roster) => {
      @adopt(roster)
      if not @roster.placement.is_on(person, @id) { return none }
      @sessions.add(person)
      :to_client(person, :welcome(@id, @roster))
    }
  }
}

fn Relay.adopt(edit self, roster: Frozen<Roster>) {
  if roster.version <= @roster.version { return }
  @sessions = @sessions.filter(person => roster.placement.is_on(person, @id))
  @roster = roster
}

pub fn Relay.forward(edit self, frame: Frame, origin: Origin) -> Forwarding {
  claim not result.watchers.has(frame.packet.speaker)

  // Nothing of a muted stream goes on but a blank, and nothing else is blanked.
  claim result.frame.packet == frame.packet
  claim result.frame.is_blank == (frame.is_blank or @roster.muted.has(frame.packet.speaker))
  claim result.frame.version == match (frame.is_blank, result.frame.is_blank) {
    (true, _) => frame.version
    (false, true) => @roster.version
    (false, false) => max(frame.version, @roster.version)
  }

  // It goes to exactly those here who watch the speaker.
  claim every person: PersonId {
    result.watchers.has(person)
      == (@admits(frame, origin)
        and @serves(person, frame.packet.speaker)
        and (not @uses_capacity(result.frame) or (old @repeats).is_new(frame.packet)))
  }

  // Exactly the streams that the roster has counted go on the bridge, and none comes back over it.
  claim (result.bridge_to is not none)
    == (origin == :speaker
      and @admits(frame, origin)
      and @roster.placement.is_bridged(@roster.meeting.value, frame.packet.speaker, @id))
  claim if result.bridge_to is some(peer) { peer == @roster.placement.peer(@id) }

  // A relay with a capacity sends a packet to its clients only once.
  claim if @uses_capacity(result.frame) and not result.watchers.is_empty() {
    (old @repeats).is_new(frame.packet) and not @repeats.is_new(frame.packet)
  }

  // Forwarding one packet shuts out no other, unless it shows that the other is too late.
  claim every other: Packet {
    if other != frame.packet and not @repeats.is_outdated(other, frame.packet) {
      @repeats.is_new(other) == (old @repeats).is_new(other)
    }
  }

  // Nor does a blank, or a copy that went to nobody, use up the packet's one turn.
  claim if result.frame.is_blank or result.watchers.is_empty() {
    @repeats.is_new(frame.packet) == (old @repeats).is_new(frame.packet)
  }

  claim identical(@sessions, old @sessions) and identical(@roster, old @roster)

  speaker = frame.packet.speaker
  screened = @screen(frame)
  if origin == :speaker and not @sessions.has(speaker) { return Forwarding { frame: screened } }

  meeting = @roster.meeting.value
  var watchers = meeting.people[speaker].watchers.filter(
    watcher => watcher != speaker and @sessions.has(watcher)
  )

  if @serves_once(screened) and not watchers.is_empty() and not @repeats.pass(frame.packet) {
    watchers.clear()
  }

  crosses = origin == :speaker and @roster.placement.crosses(meeting, speaker, @id)
  bridge_to = if crosses { @roster.placement.peer(@id) } else { none }
  Forwarding { frame: screened, watchers, bridge_to }
}

fn Relay.screen(self, frame: Frame) -> Frame {
  if frame.is_blank { return frame }
  if @roster.muted.has(frame.packet.speaker) {
    Frame { ..frame, version: @roster.version, is_blank: true }
  } else {
    Frame { ..frame, version: max(frame.version, @roster.version) }
  }
}

// A mover's packets arrive both directly and over the bridge, and a capacity counts them once.
fn Relay.serves_once(self, frame: Frame) -> Bool {
  not frame.is_blank and @roster.meeting.sites.get(@id)?.capacity_kbps is not none
}

// For claims: a packet comes over the bridge, or from a speaker who has a session here.
spec fn Relay.admits(self, frame: Frame, origin: Origin) -> Bool {
  origin == :bridge or @sessions.has(frame.packet.speaker)
}

spec fn Relay.serves(self, person: PersonId, speaker: PersonId) -> Bool {
  stream = @roster.meeting.people.get(speaker) else return false
  person != speaker and stream.watchers.has(person) and @sessions.has(person)
}

spec fn Relay.uses_capacity(self, frame: Frame) -> Bool {
  site = @roster.meeting.sites.get(@id) else return false
  site.capacity_kbps is not none and not frame.is_blank
}
