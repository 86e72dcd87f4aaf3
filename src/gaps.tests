import ./samples { all_watch_all }

type Fate = played | missed | withheld

test "the gaps are the runs of missed packets" (fates: List<Fate>) {
  var finder = GapFinder(Frozen.of(all_watch_all(2)))
  for number, fate in fates {
    if fate == :withheld { finder.note_withheld(Packet { speaker: 1, number }) }
  }

  for number, fate in fates {
    finder.note_played(0, number, if fate == :played { Set.of([1]) } else { Set() })
  }

  numbers = List.filled_by(fates.size, number => number)
  runs = numbers.split_where(number => fates[number] != :missed).filter(run => not run.is_empty())
  reception = finder.receptions[0]
  expect reception.played == fates.count(fate => fate == :played)
  expect reception.missed == fates.count(fate => fate == :missed)
  expect reception.gaps == runs.size
  expect reception.longest == runs
    .min_by(run => -run.size)
    .map(run => Gap { speaker: 1, first_number: run[0], packets: run.size })
}
