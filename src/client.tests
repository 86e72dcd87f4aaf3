import ./samples { bulletin_of_three, changed, moving }

fn frame_of(number: Int, version: Int = 0, is_blank: Bool = false) -> Frame {
  Frame { packet: Packet { speaker: 2, number }, version, is_blank }
}

test "a client uses both paths from its welcome until the move is finished" {
  during = moving(bulletin_of_three(), 0)
  var client = Client(0, bulletin_of_three())
  expect client.receive(:update(during)) is none
  expect client.heartbeat(0s) is [:to_relay(0, :hello(0, _, _)), :to_relay(1, :hello(0, _, _))]
  expect client.uplinks() == [source]

  expect client.receive(:welcome(1, during, 0s)) is some(:to_controller(:confirmed(_, _)))
  expect client.uplinks() == [source, 1]

  expect client.receive(:update(changed(during, next => next.finish_move()))) is none
  expect client.uplinks() == [1]
}

test "a welcome from an earlier attempt confirms nothing" {
  first = moving(bulletin_of_three(), 0)
  second = moving(changed(first, next => next.cancel_move()), 0)
  var client = Client(0, second)
  expect client.receive(:welcome(1, first, 0s)) is none
}

test "a client that crashed during its move keeps the old path until it's welcomed again" {
  during = moving(bulletin_of_three(), 0)
  finished = changed(during, next => next.finish_move())
  var client = Client(0, during)
  client.crash()
  _ = client.receive(:welcome(source, during, 0s))
  _ = client.receive(:update(finished))
  expect client.uplinks() == [source]
  _ = client.receive(:welcome(1, finished, 0s))
  expect client.uplinks() == [1]
}

test "either mute outlasts a crash and a move, and lifting the other doesn't lift it" {
  is_by_host = each(false, true)
  during = moving(changed(bulletin_of_three(), next => next.set_muted(0, is_by_host)), 0)
  var client = Client(0, during)
  client.set_self_muted(not is_by_host)
  client.crash()
  _ = client.receive(:welcome(source, bulletin_of_three(), 0s))
  _ = client.receive(:welcome(1, changed(during, next => next.finish_move()), 0s))
  expect client.uplinks() == []
}

test "packets that are repeated, reordered or late are played at most once" {
  var client = Client(0, bulletin_of_three())
  for number in [1, 0, 1, 0] { client.buffer(frame_of(number), source) }
  expect client.play(0).speakers.keys() == [2]
  client.buffer(frame_of(0), source)
  expect client.play(0).speakers.is_empty()
  expect client.play(1).speakers.keys() == [2]
  expect client.waiting.is_empty()
}

test "once a blank has stopped a stream, only a newer roster starts it again, even after a crash" {
  var client = Client(0, bulletin_of_three())
  for frame in [frame_of(0, 4), frame_of(2, 4), frame_of(1, 5, is_blank: true)] {
    client.buffer(frame, source)
  }

  expect client.play(0).speakers.keys() == [2]
  expect client.play(1) == Playback {}
  expect client.play(2) == Playback { withheld: [2] }

  client.crash()
  _ = client.receive(:welcome(source, bulletin_of_three(), 0s))
  for frame in [frame_of(3, 4), frame_of(4, 6), frame_of(4, 4)] { client.buffer(frame, source) }
  expect client.play(3) == Playback { withheld: [2] }
  expect client.play(4).speakers.keys() == [2]
}
