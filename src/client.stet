// The rules that a participant's client follows.
import ./bulletin { Bulletin }
import ./meeting { PersonId, RelayId, source }
import ./messages { Frame, Packet, Signal, ToClient }

// For each speaker, the version of a bulletin.
type Versions = Map<PersonId, Int>

// What has arrived under one number.
data Turn { packets: Versions = Map(), blanks: Versions = Map() }

// Whose packets are played in one turn, and whose came but are covered by a mute.
pub data Playback { speakers: Set<PersonId> = Set(), withheld: List<PersonId> = [] }

// `paths` and `waiting` are lost in a crash. The rest is kept on disk.
pub type Client {
  id: PersonId,
  pub readonly bulletin: Frozen<Bulletin>,
  is_self_muted: Bool = false,
  next_number: Int = 0,  // Packets with lower numbers have had their turn.
  paths: Set<RelayId>,  // The relays that have welcomed this client.
  waiting: Map<Int, Turn> = Map(),  // By number.
  stopped_by: Versions = Map(),  // The newest mute that has stopped each speaker's stream here.
  played: ProofOnly<List<Int>> = proof_only([]),  // Every number that has been played.
}
  claim every number in @played { number < @next_number }
  claim every method except [play] { @played == old @played and @next_number == old @next_number }

  // Packets only come in through `buffer`, and only their turn or a crash takes them out.
  claim every method except [buffer, play, crash] { identical(@waiting, old @waiting) }

  // No signal or crash makes a client forget that a mute has stopped a stream.
  claim every method except [play] { identical(@stopped_by, old @stopped_by) }

  // Only the participant lifts their own mute, and only a newer bulletin lifts the host's.
  claim every method except [set_self_muted] { @is_self_muted == old @is_self_muted }
  claim every method {
    identical(@bulletin, old @bulletin) or @bulletin.version > (old @bulletin).version
  }

  // Short of a crash, a path closes only when the one to the client's home is open.
  claim every method except [crash] {
    every relay in old @paths { @paths.has(relay) or @paths.has(@bulletin.home(@id)) }
  }

// A client in a meeting that's already under way.
pub fn Client.new(id: PersonId, bulletin: Frozen<Bulletin>) -> Client {
  claim result.waiting.is_empty() and result.stopped_by.is_empty()

  Client { id, bulletin, paths: Set.of([bulletin.home(id)]) }
}

pub fn Client.crash(edit self) {
  claim @waiting.is_empty()

  @paths.clear()
  @waiting.clear()
}

pub fn Client.set_self_muted(edit self, is_muted: Bool) {
  claim @is_self_muted == is_muted

  @is_self_muted = is_muted
}

// Hellos go on for as long as a path is wanted, since its relay may have crashed and forgotten it.
pub fn Client.heartbeat(self, now: Duration) -> List<Signal> {
  claim every signal in result { signal is :to_relay(_, :hello(_, _, beat)) and beat == now }

  [source, @bulletin.peer(@id, source)].filter_map(relay => {
    if @bulletin.is_on(@id, relay) {
      Signal.to_relay(relay, :hello(@id, @bulletin, now))
    } else {
      none
    }
  })
}

pub fn Client.receive(edit self, signal: ToClient) -> Signal? {
  // A newer bulletin is never passed over, and so nor is a mute.
  claim if signal is :update(bulletin) | :welcome(_, bulletin, _) {
    identical(
      @bulletin,
      if bulletin.version > (old @bulletin).version { bulletin } else { old @bulletin },
    )
  }

  // Only a relay's welcome opens a path to it.
  claim every relay in @paths {
    (old @paths).has(relay) or (signal is :welcome(sender, _, _) and sender == relay)
  }

  // A client confirms only its own move, when the new relay has welcomed it for that very attempt.
  // The confirmation is as old as that welcome.
  claim if result is some(:to_controller(:confirmed(move, beat))) {
    move.person == @id
      and @paths.has(move.to)
      and signal is :welcome(sender, bulletin, welcome_beat)
      and welcome_beat == beat
      and sender == move.to
      and bulletin.move_of(@id) == move
  }

  // And it answers every such welcome.
  claim if signal is :welcome(sender, bulletin, _) and @bulletin.move_of(@id) is some(move) {
    if move.person == @id and move.to == sender and bulletin.move_of(@id) == move {
      result is some(:to_controller(:confirmed(confirmed, _))) and confirmed == move
    }
  }

  match signal {
    :update(bulletin) => {
      @adopt(bulletin)
      @close_unwanted_paths()
      none
    }
    :welcome(relay, bulletin, beat) => {
      @adopt(bulletin)
      if @bulletin.is_on(@id, relay) { @paths.add(relay) }
      @close_unwanted_paths()

      move = try @bulletin.move_of(@id)
      if move.to != relay or bulletin.move_of(@id) != move { return none }
      :to_controller(:confirmed(move, beat))
    }
  }
}

fn Client.adopt(edit self, bulletin: Frozen<Bulletin>) {
  if bulletin.version > @bulletin.version { @bulletin = bulletin }
}

fn Client.close_unwanted_paths(edit self) {
  if @paths.has(@bulletin.home(@id)) {
    @paths = @paths.filter(relay => @bulletin.is_on(@id, relay))
  }
}

// The relays that the client sends its next packet to.
pub fn Client.uplinks(self) -> List<RelayId> {
  claim if @is_self_muted or @bulletin.is_muted(@id) {
    result.is_empty()
  } else {
    result == @paths.keys()
  }

  if @is_muted() { [] } else { @paths.keys() }
}

pub fn Client.is_muted(self) -> Bool { @is_self_muted or @bulletin.is_muted(@id) }

// Keeps a packet until its turn. During a move, most arrive twice.
pub fn Client.buffer(edit self, frame: Frame, from: RelayId) {
  // What comes in time is kept under its own number and speaker, and nothing else changes.
  claim every packet: Packet {
    arrived = if packet == frame.packet and packet.number >= @next_number {
      frame.version
    } else {
      none
    }

    sound = if not frame.is_blank and @paths.has(from) { arrived } else { none }
    blank = if frame.is_blank { arrived } else { none }
    @packet_version(packet) == newest((old self).packet_version(packet), sound)
      and @blank_version(packet) == newest((old self).blank_version(packet), blank)
  }

  Packet { speaker, number } = frame.packet
  if number < @next_number { return }
  if frame.is_blank {
    raise(edit @waiting.get_or_insert(number, Turn {}).blanks, speaker, frame.version)
  } else if @paths.has(from) {
    raise(edit @waiting.get_or_insert(number, Turn {}).packets, speaker, frame.version)
  }
}

// Plays the packets with this number.
pub fn Client.play(edit self, number: Int) -> Playback {
  claim result.speakers.is_empty() or (not (old @played).has(number) and @played.has(number))
  claim every earlier in old @played { @played.has(earlier) }

  // Exactly what arrived under this number is played, but for what a mute has since stopped.
  claim every speaker: PersonId {
    result.speakers.has(speaker)
      == (number >= old @next_number
        and (old self).packet_version(Packet { speaker, number }) is some(version)
        and not (old self).is_stopped(speaker, version))
  }

  claim every speaker in result.withheld {
    (old self).packet_version(Packet { speaker, number }) is some(version)
      and (old self).is_stopped(speaker, version)
  }

  // A blank that's left in a packet's place stops the stream, and nothing else does.
  claim every speaker: PersonId {
    is_missed = number >= old @next_number and not result.speakers.has(speaker)
    blank = if is_missed { (old self).blank_version(Packet { speaker, number }) } else { none }
    @stopped_by.get(speaker) == newest((old @stopped_by).get(speaker), blank)
  }

  // Later numbers still get their turn.
  claim @next_number == max(old @next_number, number + 1)
  claim every later: Int {
    if later != number { identical(@waiting.get(later), (old @waiting).get(later)) }
  }

  if number < @next_number { return Playback {} }
  @next_number = number + 1
  @played = proof_only(@played + [number])
  turn = @waiting.swap_remove(number) else return Playback {}

  var playback = Playback {}
  for speaker, version in turn.packets {
    if @stopped_by.get(speaker) is some(mute) and version <= mute {
      playback.withheld.push(speaker)
    } else {
      playback.speakers.add(speaker)
    }
  }

  for speaker, mute in turn.blanks {
    if not playback.speakers.has(speaker) { raise(edit @stopped_by, speaker, mute) }
  }

  playback
}

fn raise(edit versions: Versions, speaker: PersonId, version: Int) {
  edit kept = versions.get_or_insert(speaker, version)
  kept = max(kept, version)
}

// For claims: the newest version among the copies of this packet that are waiting, if any are.
spec fn Client.packet_version(self, packet: Packet) -> Int? {
  @waiting.get(packet.number)?.packets.get(packet.speaker)
}

spec fn Client.blank_version(self, packet: Packet) -> Int? {
  @waiting.get(packet.number)?.blanks.get(packet.speaker)
}

spec fn Client.is_stopped(self, speaker: PersonId, version: Int) -> Bool {
  @stopped_by.get(speaker) is some(mute) and version <= mute
}

spec fn newest(a: Int?, b: Int?) -> Int? {
  if (a, b) is (some(one), some(other)) { max(one, other) } else { a else b }
}
