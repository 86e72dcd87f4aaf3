// Finds the gaps in what each participant plays. A gap is a run of one watched stream's packets
// that weren't played, and that no mute excuses. excuses.stet decides which those are.
import ./meeting { Meeting, PersonId }
import ./messages { Packet }

pub data Gap { speaker: PersonId, first_number: Int, packets: Int }

// What one watcher got.
pub type Reception {
  pub readonly played: Int = 0,
  pub readonly missed: Int = 0,
  pub readonly gaps: Int = 0,
  pub readonly longest: Gap? = none,
  latest: List<Gap>,  // For each stream that they watch. It has no packets until one is missed.
}

// `stream` is a position in the list of those whom this person watches.
data Subscription { watcher: PersonId, stream: Size }

pub type GapFinder {
  everyone: Frozen<Meeting>,
  pub readonly receptions: List<Reception>,
  subscriptions: List<List<Subscription>>,  // For each speaker.
  number: Int? = none,  // The one that's being played.
  due: List<List<Size>>,  // For each watcher, the streams that had no excuse as its turn began.
}

pub fn GapFinder.new(everyone: Frozen<Meeting>) -> GapFinder {
  var subscriptions = List.filled(everyone.people.size, List<Subscription>())
  for watcher, person in everyone.people {
    for stream, speaker in person.watches {
      subscriptions[speaker].push(Subscription { watcher, stream })
    }
  }

  receptions = everyone.people.map(person => Reception {
    latest: person.watches.map(speaker => Gap { speaker, first_number: 0, packets: 0 }),
  })

  due = List.filled(everyone.people.size, List<Size>())
  GapFinder { everyone, receptions, subscriptions, due }
}

// Everyone plays a number before anyone plays the next, and only of streams that they watch.
pub fn GapFinder.note_played(
  edit self,
  watcher: PersonId,
  number: Int,
  speakers: Set<PersonId>,
  is_excused: fn(Packet) -> Bool,
) {
  if @number != number { @begin_turn(number, is_excused) }

  watches = @everyone.people[watcher].watches
  missed = @due[watcher].filter(stream => {
    not speakers.has(watches[stream])
      and not is_excused(Packet { speaker: watches[stream], number })
  })

  @receptions[watcher].played += speakers.size
  for stream in missed.sorted() { @receptions[watcher].miss(stream, number) }
}

// Going by speakers, a muted stream costs the same however many watch it.
fn GapFinder.begin_turn(edit self, number: Int, is_excused: fn(Packet) -> Bool) {
  @number = number
  for edit streams in @due { streams.clear() }
  for speaker, subscriptions in @subscriptions {
    if is_excused(Packet { speaker, number }) { continue }
    for subscription in subscriptions { @due[subscription.watcher].push(subscription.stream) }
  }
}

fn Reception.miss(edit self, stream: Size, number: Int) {
  edit gap = @latest[stream]
  if gap.first_number + gap.packets != number {
    gap = Gap { ..gap, first_number: number, packets: 0 }
  }

  gap.packets += 1
  @missed += 1
  if gap.packets == 1 { @gaps += 1 }
  if gap.packets > (@longest?.packets else 0) { @longest = gap }
}
