import ./meeting { Delay, Meeting }
import ./samples { all_watch_all, bulletin_of, changed, moving }

// The bridge has room for one stream.
fn first_move(jitter: Delay = 0s) -> Frozen<Bulletin> {
  moving(bulletin_of(Meeting { ..all_watch_all(2, bridge_kbps: 100), jitter }), 0)
}

// When the backlog first gets too long. Each packet is a time in ms, a speaker and a roster.
fn overloaded_at(packets: [(Int, PersonId, Frozen<Bulletin>)]) -> Int? {
  var backlog = Backlog(packets[0].2, 1)
  for (ms, speaker, bulletin) in packets {
    backlog.add(speaker, bulletin, Duration.from_ms(ms))
    if backlog.is_too_long() { return ms }
  }

  none
}

test "a stream may fill the bridge, and run ahead by no more than the jitter" {
  bulletin = first_move(jitter: 5ms)
  expect overloaded_at([5, 20, 40, 60].map(ms => (ms, 0, bulletin))) is none
  expect overloaded_at([5, 20, 40, 59].map(ms => (ms, 0, bulletin))) == 59
}

test "a quiet spell earns no room for later, and a repeated packet counts twice" {
  bulletin = first_move()
  expect overloaded_at([0, 1000, 1000].map(ms => (ms, 0, bulletin))) == 1000
}

test "one stream too many shows, even if each packet goes under a new roster" {
  var bulletin = first_move(), packets = List<(Int, PersonId, Frozen<Bulletin>)>()
  for at in 0..6 {
    bulletin = changed(bulletin, next => next.set_muted(1, false))
    packets.push((10 * at, at % 2, bulletin))
  }

  expect overloaded_at(packets) == 10
}

test "at a step, one stream may follow right behind another, but both can't go on" {
  before = first_move()
  after = changed(before, next => next.finish_move())
  expect overloaded_at([(0, 0, before), (1, 1, after), (21, 1, after)]) is none
  expect overloaded_at([(0, 0, before), (1, 1, after), (20, 0, after)]) == 20
  expect overloaded_at([(0, 0, before), (1, 0, after)]) == 1
  expect overloaded_at([(0, 0, before), (20, 0, after), (40, 0, after), (41, 1, after)]) == 41
}

test "the widest bridge and the longest jitter don't overflow" {
  meeting = Meeting { ..all_watch_all(2, u32.max_value()), jitter: 4_294_967_295ms }
  bulletin = moving(bulletin_of(Meeting { ..meeting, playout_delay: 0s }), 0)
  expect overloaded_at([(4_294_967_295, 0, bulletin)]) is none
}
