import ./samples { all_watch_all }

type Fate = played | missed | excused

test "the gaps are the runs of missed packets" (fates: List<Fate>) {
  var finder = GapFinder(Frozen.of(all_watch_all(2)))
  for number, fate in fates {
    speakers = if fate == :played { Set<PersonId>.of([1]) } else { Set() }
    finder.note_played(0, number, speakers, packet => fates[packet.number] == :excused)
  }

  numbers = List.filled_by(fates.size, number => number)
  runs = numbers.split_where(number => fates[number] != :missed).filter(run => not run.is_empty())
  reception = finder.receptions[0]
  expect reception.played == fates.count(fate => fate == :played)
  expect reception.missed == fates.count(fate => fate == :missed)
  expect reception.gaps == runs.size
  expect reception.longest == runs
    .min_by(run => -run.size)
    .map(run => Gap { speaker: 1, first_number: run[0], packets: run.size })
}

test "of gaps that are as long and as early, the longest is of whoever is watched first" {
  var meeting = all_watch_all(4)
  meeting.people[0].watches = [3, 2, 1]
  var finder = GapFinder(Frozen.of(meeting))
  finder.note_played(0, 0, Set(), packet => packet.speaker == 3)
  expect finder.receptions[0].missed == 2
  expect finder.receptions[0].longest == Gap { speaker: 2, first_number: 0, packets: 1 }
}
