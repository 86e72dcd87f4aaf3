// Finds the gaps in what each participant plays. A gap is a run of one watched stream's packets
// that weren't played, for any reason but a mute.
import ./meeting { Meeting, PersonId }
import ./messages { Packet }

pub data Gap { speaker: PersonId, first_number: Int, packets: Int }

// What one watcher got.
pub type Reception {
  pub readonly played: Int = 0,
  pub readonly missed: Int = 0,
  pub readonly gaps: Int = 0,
  pub readonly longest: Gap? = none,
  missed_in_a_row: List<Int>,  // For each stream that they watch.
}

pub type GapFinder {
  meeting: Frozen<Meeting>,
  pub readonly receptions: List<Reception>,
  withheld: Map<Int, Set<PersonId>> = Map(),  // For each number, whose packets a mute covers.
}

pub fn GapFinder.new(meeting: Frozen<Meeting>) -> GapFinder {
  receptions =
    meeting.people.map(person => Reception { missed_in_a_row: List.filled(person.watches.size, 0) })
  GapFinder { meeting, receptions }
}

pub fn GapFinder.note_withheld(edit self, packet: Packet) {
  @withheld.get_or_insert(packet.number, Set()).add(packet.speaker)
}

// Everyone plays a number before anyone plays the next.
pub fn GapFinder.note_played(edit self, watcher: PersonId, number: Int, speakers: Set<PersonId>) {
  @withheld.swap_remove(number - 1)
  edit reception = @receptions[watcher]
  for at, speaker in @meeting.people[watcher].watches {
    is_withheld = @withheld.get(number) is some(muted) and muted.has(speaker)
    if speakers.has(speaker) { reception.played += 1 }
    if speakers.has(speaker) or is_withheld {
      reception.missed_in_a_row[at] = 0
    } else {
      reception.miss(at, Packet { speaker, number })
    }
  }
}

fn Reception.miss(edit self, stream: Size, packet: Packet) {
  @missed += 1
  @missed_in_a_row[stream] += 1
  packets = @missed_in_a_row[stream]
  if packets == 1 { @gaps += 1 }
  if packets > (@longest?.packets else 0) {
    @longest = Gap { speaker: packet.speaker, first_number: packet.number - packets + 1, packets }
  }
}
