import ./meeting { source }
import ./samples { two_pairs }

fn Bulletin.change(edit self, meeting: MeetingId, change: fn(edit Roster)) -> Bool {
  var roster = @rosters[meeting].value
  change(edit roster)
  @revise(meeting, Frozen.of(roster))
}

fn Bulletin.begin(edit self, meeting: MeetingId, person: PersonId) -> Bool {
  @change(meeting, roster => { expect roster.begin_move(person) })
}

fn Bulletin.finish(edit self, meeting: MeetingId) {
  expect @change(meeting, roster => roster.finish_move())
}

test "meetings move side by side only if their shares fit, and a refusal changes nothing" {
  limit: u32 = each(199, 200)
  var bulletin = copy two_pairs(limit).value
  expect bulletin.begin(0, 0)
  expect bulletin.begin(1, 0) == (limit == 200)
  expect bulletin.version == if limit == 200 { 2 } else { 1 }
  expect bulletin.is_on(2, 1) == (limit == 200)
}

test "a share is held until the meeting is on one relay, and going back needs it again" {
  var bulletin = copy two_pairs(100).value
  expect bulletin.begin(0, 0)
  bulletin.finish(0)
  expect not bulletin.begin(1, 0) and bulletin.begin(0, 1)
  bulletin.finish(0)
  expect bulletin.begin(1, 0) and not bulletin.begin(0, 1)
  expect bulletin.change(1, roster => roster.cancel_move())
  expect bulletin.begin(0, 1)
}

test "the whole room is held from the first step until everyone is back on the source" {
  capacity: u32 = each(399, 400)
  var bulletin = copy two_pairs(200, capacity).value
  for person in [0, 1, 1, 0] {
    expect bulletin.begin(0, person)
    var rival = copy bulletin
    expect rival.begin(1, 0) == (capacity == 400)
    bulletin.finish(0)
  }

  expect bulletin.begin(1, 0)
}

test "people are found in their own meeting's roster" {
  var bulletin = copy two_pairs(200).value
  expect bulletin.begin(1, 1) and bulletin.change(1, roster => roster.set_muted(0, true))
  move = Move { id: 1, person: 3, from: source, to: 1 }
  expect bulletin.move_in(1) == move and bulletin.move_in(0) is none
  expect [0, 1, 2, 3].map(person => bulletin.move_of(person)) == [none, none, none, move]
  expect [0, 1, 2, 3].filter(person => bulletin.is_muted(person)) == [2]
  expect [0, 1, 2, 3].filter(person => bulletin.crosses(person, source)) == [2]
  bulletin.finish(1)
  expect [0, 1, 2, 3].map(person => bulletin.home(person)) == [source, source, source, 1]
}
