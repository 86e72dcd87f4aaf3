// Events in order of time. Those with the same time keep the order in which they were added.

// Many events share each time, so only the times go through the heap.
pub type Agenda<T> { times: Heap<Duration>, events: Map<Duration, Deque<T>> }

pub fn Agenda.new<T>() -> Agenda<T> {
  Agenda { times: Heap<Duration>(), events: Map<Duration, Deque<T>>() }
}

pub fn Agenda.add(edit self, time: Duration, take event: T) {
  edit due = @events.get_or_insert(time, Deque<T>())
  if due.is_empty() { @times.push(time, (a, b) => a < b) }
  due.push_back(event)
}

pub fn Agenda.pop(edit self) -> (Duration, T)? {
  time = try @times.peek()
  edit due = @events.get(time) else panic("every listed time has its events")
  event = due.pop_front() else panic("a time is only listed while it has an event")
  if due.is_empty() {
    _ = @events.swap_remove(time)
    @times.pop((a, b) => a < b)
  }

  (time, event)
}

test "an agenda is a stable sort by time" (times: List<u8>) {
  events = List.filled_by(times.size, at => (Duration.from_ms(times[at] % 4), at))
  var agenda = Agenda<Int>()
  for (time, event) in events { agenda.add(time, event) }
  for expected in events.sorted_by(((time, _)) => time) { expect agenda.pop() == expected }
  expect agenda.pop() is none
}

test "events can be added while others are taken, even for a time that's been emptied" {
  var agenda = Agenda<Int>()
  agenda.add(2s, 0)
  agenda.add(1s, 1)
  expect agenda.pop() == (1s, 1)
  agenda.add(2s, 2)
  agenda.add(1s, 3)
  for expected in [(1s, 3), (2s, 0), (2s, 2)] { expect agenda.pop() == expected }
  expect agenda.pop() is none
}
