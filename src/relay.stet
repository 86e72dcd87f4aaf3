// The rules that a relay follows.
import ./bulletin { Bulletin }
import ./meeting { PersonId, RelayId, source }
import ./messages { Frame, Packet, Signal, ToRelay }
import ./repeats { RepeatFilter }

pub type Relay {
  id: RelayId,
  pub readonly bulletin: Frozen<Bulletin>,  // Kept on disk.
  sessions: Set<PersonId> = Set(),
  repeats: RepeatFilter,  // Of what has gone to clients, if this relay has a capacity.
}
  claim every person in @sessions { @bulletin.is_placed_on(person, @id) }

  // A late signal can't bring back an older bulletin, and with it an old path or a muted voice.
  claim every method {
    identical(@bulletin, old @bulletin) or @bulletin.version > (old @bulletin).version
  }

  // Short of a crash, a session ends only when the controller has closed that path.
  claim every method except [crash] {
    every person in old @sessions {
      @sessions.has(person) or not @bulletin.is_placed_on(person, @id)
    }
  }

  // Nothing makes it forget that a packet has gone to clients.
  claim every method {
    every packet: Packet { (old @repeats).is_new(packet) or not @repeats.is_new(packet) }
  }

pub type Origin = speaker | bridge

// What goes on, and where.
pub data Forwarding { frame: Frame, watchers: List<PersonId> = [], bridge_to: RelayId? = none }

// A relay in meetings that are already under way.
pub fn Relay.new(id: RelayId, bulletin: Frozen<Bulletin>) -> Relay {
  present = bulletin.everyone().person_ids().filter(person => bulletin.is_on(person, id))
  Relay {
    id,
    bulletin,
    sessions: Set.of(present),
    repeats: RepeatFilter(bulletin.everyone().playout_delay),
  }
}

pub fn Relay.crash(edit self) { @sessions.clear() }

pub fn Relay.heartbeat(self, now: Duration) -> List<Signal> {
  claim every signal in result {
    signal is :to_controller(:alive(_, beat)) | :to_relay(_, :probe(_, beat)) and beat == now
  }

  var signals: List<Signal> = [:to_controller(:alive(@id, now))]
  if @id == source {
    for relay in @bulletin.everyone().destinations() {
      signals.push(:to_relay(relay, :probe(@bulletin, now)))
    }
  }

  signals
}

// Returns the replies, in the order that they're sent.
pub fn Relay.receive(edit self, signal: ToRelay) -> List<Signal> {
  // A client is only welcomed on a path that's open at this end.
  claim every reply in result {
    if reply is :to_client(person, _) { @sessions.has(person) }
  }

  // Whichever signal brings a newer bulletin, the relay takes it up whole, mutes included.
  claim if signal is :update(bulletin)
      | :catch_up(bulletin)
      | :probe(bulletin, _)
      | :hello(_, bulletin, _) {
    identical(
      @bulletin,
      if bulletin.version > (old @bulletin).version { bulletin } else { old @bulletin },
    )
  }

  // Everyone who belongs here is welcomed, and the welcome passes the relay's bulletin on. It's as
  // old as the hello.
  claim if signal is :hello(person, _, hello_beat) and @bulletin.is_placed_on(person, @id) {
    result is [:to_client(welcomed, :welcome(sender, bulletin, beat))]
      and beat == hello_beat
      and welcomed == person
      and sender == @id
      and identical(bulletin, @bulletin)
  }

  // Only a probe shows that the bridge works, and only for the moves that the source knew of.
  claim every reply in result {
    if reply is :to_controller(report) {
      signal is :probe(bulletin, beat) and identical(report, :bridged(@id, bulletin, beat))
    }
  }

  // A source that's behind gets this relay's bulletin back, and nothing else goes to a relay.
  claim if signal is :probe(theirs, _) and theirs.version < (old @bulletin).version {
    result is [:to_relay(relay, :catch_up(ours)), :to_controller(_)]
      and relay == source
      and identical(ours, old @bulletin)
  } else {
    every reply in result { reply is not :to_relay(_, _) }
  }

  match signal {
    :update(bulletin) | :catch_up(bulletin) => {
      @adopt(bulletin)
      []
    }
    :probe(bulletin, beat) => {
      @adopt(bulletin)
      report = Signal.to_controller(:bridged(@id, bulletin, beat))

      // This is how a source that can't hear the controller gets its news.
      is_behind = bulletin.version < @bulletin.version
      if is_behind { [:to_relay(source, :catch_up(@bulletin)), report] } else { [report] }
    }
    :hello(person, bulletin, beat) => {
      @adopt(bulletin)
      if not @bulletin.is_on(person, @id) { return [] }
      @sessions.add(person)
      [:to_client(person, :welcome(@id, @bulletin, beat))]
    }
  }
}

fn Relay.adopt(edit self, bulletin: Frozen<Bulletin>) {
  if bulletin.version <= @bulletin.version { return }
  @sessions = @sessions.filter(person => bulletin.is_on(person, @id))
  @bulletin = bulletin
}

pub fn Relay.forward(edit self, frame: Frame, origin: Origin) -> Forwarding {
  claim not result.watchers.has(frame.packet.speaker)

  // Nothing of a muted stream goes on but a blank, and nothing else is blanked.
  claim result.frame.packet == frame.packet
  claim result.frame.is_blank == (frame.is_blank or @bulletin.is_muted(frame.packet.speaker))
  claim result.frame.version == match (frame.is_blank, result.frame.is_blank) {
    (true, _) => frame.version
    (false, true) => @bulletin.version
    (false, false) => max(frame.version, @bulletin.version)
  }

  // It goes to exactly those here who watch the speaker.
  claim every person: PersonId {
    result.watchers.has(person)
      == (@admits(frame, origin)
        and @serves(person, frame.packet.speaker)
        and (not @uses_capacity(result.frame) or (old @repeats).is_new(frame.packet)))
  }

  // Exactly the streams that the roster has counted go on the bridge, and none comes back over it.
  claim (result.bridge_to is not none)
    == (origin == :speaker
      and @admits(frame, origin)
      and @bulletin.is_bridged(frame.packet.speaker, @id))
  claim if result.bridge_to is some(peer) { peer == @bulletin.peer(frame.packet.speaker, @id) }

  // A relay with a capacity sends a packet to its clients only once.
  claim if @uses_capacity(result.frame) and not result.watchers.is_empty() {
    (old @repeats).is_new(frame.packet) and not @repeats.is_new(frame.packet)
  }

  // Forwarding one packet shuts out no other, unless it shows that the other is too late.
  claim every other: Packet {
    if other != frame.packet and not @repeats.is_outdated(other, frame.packet) {
      @repeats.is_new(other) == (old @repeats).is_new(other)
    }
  }

  // Nor does a blank, or a copy that went to nobody, use up the packet's one turn.
  claim if result.frame.is_blank or result.watchers.is_empty() {
    @repeats.is_new(frame.packet) == (old @repeats).is_new(frame.packet)
  }

  claim identical(@sessions, old @sessions) and identical(@bulletin, old @bulletin)

  speaker = frame.packet.speaker
  screened = @screen(frame)
  if origin == :speaker and not @sessions.has(speaker) { return Forwarding { frame: screened } }

  var watchers = @bulletin.everyone().people[speaker].watchers
    .filter(watcher => watcher != speaker and @sessions.has(watcher))

  if @serves_once(screened) and not watchers.is_empty() and not @repeats.pass(frame.packet) {
    watchers.clear()
  }

  crosses = origin == :speaker and @bulletin.crosses(speaker, @id)
  bridge_to = if crosses { @bulletin.peer(speaker, @id) } else { none }
  Forwarding { frame: screened, watchers, bridge_to }
}

fn Relay.screen(self, frame: Frame) -> Frame {
  if frame.is_blank { return frame }
  if @bulletin.is_muted(frame.packet.speaker) {
    Frame { ..frame, version: @bulletin.version, is_blank: true }
  } else {
    Frame { ..frame, version: max(frame.version, @bulletin.version) }
  }
}

// A mover's packets arrive both directly and over the bridge, and a capacity counts them once.
fn Relay.serves_once(self, frame: Frame) -> Bool {
  not frame.is_blank and @bulletin.everyone().sites.get(@id)?.capacity_kbps is not none
}

// For claims: a packet comes over the bridge, or from a speaker who has a session here.
spec fn Relay.admits(self, frame: Frame, origin: Origin) -> Bool {
  origin == :bridge or @sessions.has(frame.packet.speaker)
}

spec fn Relay.serves(self, person: PersonId, speaker: PersonId) -> Bool {
  stream = @bulletin.everyone().people.get(speaker) else return false
  person != speaker and stream.watchers.has(person) and @sessions.has(person)
}

spec fn Relay.uses_capacity(self, frame: Frame) -> Bool {
  site = @bulletin.everyone().sites.get(@id) else return false
  site.capacity_kbps is not none and not frame.is_blank
}
