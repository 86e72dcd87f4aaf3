import ./samples { changed, moving, roster_of_three }

test "a client uses both paths from its welcome until the move is finished" {
  during = moving(roster_of_three(), 0)
  var client = Client(0, roster_of_three())
  expect client.receive(:update(during)) is none
  expect client.heartbeat() is [:to_relay(0, :hello(0, _)), :to_relay(1, :hello(0, _))]
  expect client.uplinks() == [source]

  expect client.receive(:welcome(1, during)) is some(:to_controller(:confirmed(_)))
  expect client.uplinks() == [source, 1]

  expect client.receive(:update(changed(during, next => next.finish_move()))) is none
  expect client.uplinks() == [1]
}

test "a welcome from an earlier attempt confirms nothing" {
  first = moving(roster_of_three(), 0)
  second = moving(changed(first, next => next.cancel_move()), 0)
  var client = Client(0, second)
  expect client.receive(:welcome(1, first)) is none
}

test "a client that crashed during its move keeps the old path until it's welcomed again" {
  during = moving(roster_of_three(), 0)
  finished = changed(during, next => next.finish_move())
  var client = Client(0, during)
  client.crash()
  _ = client.receive(:welcome(source, during))
  _ = client.receive(:update(finished))
  expect client.uplinks() == [source]
  _ = client.receive(:welcome(1, finished))
  expect client.uplinks() == [1]
}

test "either mute outlasts a crash and a move, and lifting the other doesn't lift it" {
  is_by_host = each(false, true)
  during = moving(changed(roster_of_three(), next => next.set_muted(0, is_by_host)), 0)
  var client = Client(0, during)
  client.set_self_muted(not is_by_host)
  client.crash()
  _ = client.receive(:welcome(source, roster_of_three()))
  _ = client.receive(:welcome(1, changed(during, next => next.finish_move())))
  expect client.uplinks() == []
}

test "packets that are repeated, reordered or late are played at most once" {
  var client = Client(0, roster_of_three())
  for number in [1, 0, 1, 0] { client.buffer(Packet { speaker: 2, number }, source) }
  expect client.play(0).keys() == [2]
  client.buffer(Packet { speaker: 2, number: 0 }, source)
  expect client.play(0).is_empty()
  expect client.play(1).keys() == [2]
  expect client.waiting.is_empty()
}
