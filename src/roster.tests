import ./samples { all_watch_all, meeting_of }

fn Roster.loads(self) -> (Int, Int) {
  (@placement.bridge_load(@meeting.value, source), @placement.bridge_load(@meeting.value, 1))
}

test "a mover counts on both sides of the bridge, and a stream crosses once" {
  var roster = Roster(Frozen.of(all_watch_all(4)))
  expect roster.loads() == (0, 0)
  expect roster.begin_move(0)
  expect roster.loads() == (300, 100)
  roster.finish_move()
  expect roster.begin_move(1)
  expect roster.loads() == (300, 200)
  roster.finish_move()
  expect roster.loads() == (200, 200)
}

test "a step may fill the bridge exactly, in either direction, but no more" {
  limit: u32 = each(299, 300)
  var roster = Roster(Frozen.of(meeting_of(4, limit, (watcher, _) => watcher == 0)))
  expect roster.begin_move(0) == (limit == 300)
  roster.cancel_move()
  for person in 1..=2 {
    expect roster.begin_move(person)
    roster.finish_move()
  }

  expect roster.begin_move(3) == (limit == 300)
}

test "a step may fill the destination exactly, and a full one still lets people leave" {
  var meeting = all_watch_all(3)
  capacity: u32 = each(399, 400)
  meeting.sites[1].capacity_kbps = capacity
  var roster = Roster(Frozen.of(meeting))
  expect roster.begin_move(0)
  roster.finish_move()
  expect roster.begin_move(1) == (capacity == 400)
  if capacity == 400 { roster.finish_move() }
  expect not roster.begin_move(2)
  expect roster.begin_move(0)
}

test "nobody is put on a destination that's too slow or out of reach, but anyone may leave one" {
  var meeting = all_watch_all(4)
  meeting.people[0].delays[1] = 370ms
  meeting.people[1].delays[1] = 371ms
  meeting.people[2].delays.swap_remove(1)
  var roster = Roster(Frozen.of(meeting))
  expect not roster.begin_move(1) and not roster.begin_move(2)
  expect roster.begin_move(0)
  roster.finish_move()
  expect roster.begin_move(0)
}

test "each attempt has its own id, and someone who has moved goes back" {
  var roster = Roster(Frozen.of(all_watch_all(2)))
  expect roster.begin_move(1)
  roster.cancel_move()
  expect roster.begin_move(1)
  expect roster.move() == Move { id: 2, person: 1, from: source, to: 1 }
  roster.finish_move()
  expect roster.begin_move(1)
  expect roster.move() == Move { id: 3, person: 1, from: 1, to: source }
  roster.finish_move()
  expect roster.placement.moved.is_empty()
}
