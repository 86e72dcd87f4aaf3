import ./samples { all_watch_all, bulletin_of, bulletin_of_three, changed, moving }

fn frame_from(speaker: PersonId) -> Frame {
  Frame { packet: Packet { speaker, number: 7 }, version: 0 }
}

data Route { watchers: List<PersonId> = [], bridge_to: RelayId? = none }

// Where this speaker's packet goes, leaving out blanks.
fn Relay.route(edit self, speaker: PersonId, origin: Origin) -> Route {
  Forwarding { frame, watchers, bridge_to } = @forward(frame_from(speaker), origin)
  if frame.is_blank { Route {} } else { Route { watchers, bridge_to } }
}

test "the source bridges a stream once it's watched on the other side, and never back" {
  var relay = Relay(source, bulletin_of_three())
  expect relay.route(1, :speaker) == Route { watchers: [0, 2] }
  expect relay.receive(:update(moving(bulletin_of_three(), 0))) is []
  expect relay.route(1, :speaker) == Route { watchers: [0, 2], bridge_to: 1 }
  expect relay.route(0, :speaker) == Route { watchers: [1, 2] }
  expect relay.route(1, :bridge) == Route { watchers: [0, 2] }
}

test "the destination admits only the mover, and learns of a mute from their hello" {
  bulletin = moving(changed(bulletin_of_three(), next => next.set_muted(0, true)), 0)
  var relay = Relay(1, bulletin_of_three())
  expect relay.receive(:hello(0, bulletin, 0s)) is [:to_client(0, :welcome(1, _, _))]
  expect relay.receive(:hello(1, bulletin, 0s)) is []
  expect relay.route(0, :speaker) == Route {}
  expect relay.route(1, :speaker) == Route {}
  expect relay.route(1, :bridge) == Route { watchers: [0] }
}

test "a relay learns of a mute from any signal, and no late signal lifts it" {
  (before, muted) =
    (bulletin_of_three(), changed(bulletin_of_three(), next => next.set_muted(0, true)))
  var relay = Relay(source, before)
  _ = relay.receive(
    each(
      ToRelay.update(muted),
      ToRelay.catch_up(muted),
      ToRelay.probe(muted, 1s),
      ToRelay.hello(1, muted, 0s),
    )
  )
  _ = relay.receive(
    each(
      ToRelay.update(before),
      ToRelay.catch_up(before),
      ToRelay.probe(before, 1s),
      ToRelay.hello(1, before, 0s),
    )
  )
  expect relay.bulletin.is_muted(0)
}

test "a late hello can't reopen a closed path, even after a crash" {
  during = moving(bulletin_of_three(), 0)
  var relay = Relay(source, during)
  _ = relay.receive(:update(changed(during, next => next.finish_move())))
  expect relay.route(1, :speaker).watchers == [2]
  relay.crash()
  expect relay.receive(:hello(0, during, 0s)) is []
  expect relay.receive(:hello(1, during, 0s)) is [_]
}

test "a probe vouches only for the move that the source knew of, and one that's behind is told" {
  (before, during) = (bulletin_of_three(), moving(bulletin_of_three(), 0))
  var relay = Relay(1, during)
  expect relay.receive(:probe(during, 1s)) == [:to_controller(:bridged(1, during, 1s))]
  expect relay.receive(:probe(before, 1s))
    == [:to_relay(source, :catch_up(during)), :to_controller(:bridged(1, before, 1s))]
}

test "a relay with a capacity serves one copy of a mover's packet, and still bridges the other" {
  var meeting = all_watch_all(3)
  has_capacity = each(false, true)
  if has_capacity { meeting.sites[1].capacity_kbps = 400 }
  first_moved = changed(moving(bulletin_of(meeting), 0), next => next.finish_move())
  var relay = Relay(1, moving(first_moved, 1))
  expect relay.route(1, :bridge) == Route { watchers: [0] }
  second = relay.route(1, :speaker)
  expect second.watchers.is_empty() == has_capacity and second.bridge_to == source
}

test "a muted packet goes on as a blank, which a relay that hasn't heard leaves as it is" {
  during = moving(bulletin_of_three(), 0)
  muted = changed(during, next => next.set_muted(1, true))
  blank = Frame { ..frame_from(1), version: muted.version, is_blank: true }
  var near = Relay(source, muted), far = Relay(1, during)
  expect near.forward(frame_from(1), :speaker)
    == Forwarding { frame: blank, watchers: [0, 2], bridge_to: 1 }
  expect far.forward(blank, :bridge) == Forwarding { frame: blank, watchers: [0] }
}
