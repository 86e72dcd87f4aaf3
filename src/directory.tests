import ./samples { meeting_of }

test "each meeting numbers its own people from 0" {
  everyone = Frozen.of(meeting_of(5, 0, (watcher, speaker) => (watcher < 2) == (speaker < 2)))
  directory = Directory(everyone, [Group { name: "a", size: 2 }, Group { name: "b", size: 3 }])
  second = directory.meetings[1].people
  expect directory.name(1) == "b" and not directory.is_lone()
  expect second.map(person => "{person.name} {person.watches} {person.watchers}")
    == ["p2 [1, 2] [1, 2]", "p3 [0, 2] [0, 2]", "p4 [0, 1] [0, 1]"]
  expect directory.seats[3] == Seat { meeting: 1, person: 1 }
  expect directory.seats.map(seat => directory.person_at(seat)) == everyone.person_ids()
}

test "without groups, everyone is in one meeting" {
  everyone = Frozen.of(meeting_of(each(0, 3), 0, (_, _) => true))
  directory = Directory(everyone)
  expect directory.is_lone() and directory.meetings == [everyone]
  expect directory.seats.map(seat => seat.person) == everyone.person_ids()
}
