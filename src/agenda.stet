// Events in order of time. Those with the same time keep the order in which they were added.

pub type Agenda<T> { entries: Heap<Entry<T>>, added: Int = 0 }

type Entry<T> { time: Duration, serial: Int, event: T }

fn is_earlier<T>(a: Entry<T>, b: Entry<T>) -> Bool { (a.time, a.serial) < (b.time, b.serial) }

pub fn Agenda.new<T>() -> Agenda<T> { Agenda { entries: Heap<Entry<T>>() } }

pub fn Agenda.add(edit self, time: Duration, take event: T) {
  @entries.push(Entry { time, serial: @added, event }, (a, b) => is_earlier(a, b))
  @added += 1
}

pub fn Agenda.pop(edit self) -> (Duration, T)? {
  Entry { time, event, .. } = try @entries.pop((a, b) => is_earlier(a, b))
  (time, event)
}

test "an agenda is a stable sort by time" (times: List<u8>) {
  events = List.filled_by(times.size, at => (Duration.from_ms(times[at] % 4), at))
  var agenda = Agenda<Int>()
  for (time, event) in events { agenda.add(time, event) }
  for expected in events.sorted_by(((time, _)) => time) { expect agenda.pop() == expected }
  expect agenda.pop() is none
}
