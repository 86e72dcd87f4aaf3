import ./messages { Frame }
import ./samples { all_watch_all, bulletin_of, bulletin_of_three, changed, moving, two_pairs }
import ./traffic { Direction }

const packet = Packet { speaker: 0, number: 7 }
const frame = Frame { packet, version: 0 }

fn audited(observations: [Observation], first: Frozen<Bulletin> = bulletin_of_three()) -> Audit {
  var audit = Audit(first)
  for observation in observations { audit.observe(observation, 0s) }
  audit
}

test "it catches a repeated packet and an echo" {
  play = Observation.played(1, 7, Set.of([0]))
  _ = audited([:received(1, frame), play])
  expect audited([play, play]) fails :played_twice
  expect audited([:received(0, frame)]) fails :own_stream
}

test "it catches a mute that the client or the controller has lost" {
  expect audited([:began(:muted(0, :participant)), :sent(packet)]) fails :mute_lost

  mute = Observation.began(:muted(0, :host))
  told = Observation.signaled(
    :to_client(0, :update(changed(bulletin_of_three(), next => next.set_muted(0, true))))
  )
  _ = audited([mute, :sent(packet)])
  expect audited([mute, told, :sent(packet)]) fails :mute_lost
  expect audited([mute, :published(moving(bulletin_of_three(), 0))]) fails :mute_lost
}

test "it catches a voice that comes back to a watcher while the host's mute lasts" {
  mute = Condition.muted(0, :host)
  blank = Observation.received(1, Frame { packet, version: 1, is_blank: true })
  (silence, voice) = (Observation.played(1, 7, Set()), Observation.played(1, 8, Set.of([0])))
  expect audited([:began(mute), blank, silence, voice]) fails :mute_lost

  _ = audited([:began(mute), blank, silence, :ended(mute), voice])
  _ = audited([:began(mute), blank, :played(1, 7, Set.of([0])), voice])
  _ = audited([:began(mute), silence, blank, voice])
  _ = audited([:began(mute), :received(1, Frame { ..frame, is_blank: true }), silence, voice])
  _ = audited([:began(mute), blank, :began(:down(:client(1))), silence, voice])
}

test "it catches a move that finishes without the new relay's welcome" {
  during = moving(bulletin_of_three(), 0)
  finished = Observation.published(changed(during, next => next.finish_move()))
  _ = audited([:published(during), :signaled(:to_client(0, :welcome(1, during, 0s))), finished])
  expect audited([
    :published(during),
    :signaled(:to_client(0, :welcome(0, during, 0s))),
    finished,
  ]) fails :closed_early
}

test "a welcome only counts for its own attempt, and its own mover" {
  first = moving(bulletin_of_three(), 1)
  second = moving(changed(first, next => next.cancel_move()), each(1, 2))
  welcome = Observation.signaled(:to_client(1, :welcome(1, first, 0s)))
  finished = Observation.published(changed(second, next => next.finish_move()))
  expect audited([
    :published(first),
    welcome,
    :published(second),
    welcome,
    finished,
  ]) fails :closed_early
  expect audited([finished]) fails :closed_early
}

test "it measures the bridge, and catches one stream too many" {
  first = bulletin_of(all_watch_all(3, bridge_kbps: 100))
  second = changed(first, next => next.set_muted(2, true))
  other = Packet { speaker: 1, number: 8 }
  expect audited([:bridged(packet, 0, first), :bridged(other, 0, first)]) fails :bridge_overloaded
  expect audited([:bridged(packet, 0, first), :bridged(other, 0, second)]) fails :bridge_overloaded

  // One stream may take over from another, but not under the same roster.
  var audit = audited([:bridged(packet, 0, first)])
  audit.observe(:bridged(other, 0, second), 20ms)
  meter = audit.traffic.meters.get(Direction { from: 0, to: 1 }) else panic("nothing was measured")
  expect (meter.packets, meter.bits, meter.peak_kbps) == (2, 4000, 100)
  expect audit.observe(:bridged(packet, 0, second), 1s) fails :bridge_overloaded
}

test "it catches a destination that sends too much, unless someone has made room by leaving" {
  var meeting = all_watch_all(3)
  meeting.sites[1].capacity_kbps = 200
  first = moving(bulletin_of(meeting), 0)
  full = Observation.served(packet, 2, 1, first)
  _ = audited([full, :served(Packet { ..packet, number: 8 }, 2, 1, first)], first)

  finished = changed(first, next => next.finish_move())
  expect audited(
    [full, :served(packet, 1, 1, each(first, finished))],
    first,
  ) fails :relay_overloaded

  replaced = moving(changed(first, next => next.cancel_move()), 1)
  _ = audited([full, :served(Packet { ..packet, speaker: 2 }, 1, 1, replaced)], first)
}

// There's bridge and room for either pair alone.
fn tight_pairs() -> Frozen<Bulletin> { two_pairs(bridge_kbps: 100, capacity_kbps: 200) }

test "it catches a stream from another meeting" {
  _ = audited([:received(1, frame)], tight_pairs())
  expect audited([:received(2, frame)], tight_pairs()) fails :foreign_stream
}

test "it adds up the meetings on a bridge and on a destination" {
  (first, other) = (tight_pairs(), Packet { ..packet, speaker: 2 })
  expect audited(
    [:bridged(packet, 0, first), :bridged(other, 0, first)],
    first,
  ) fails :bridge_overloaded
  expect audited(
    [:served(packet, 2, 1, first), :served(other, 1, 1, first)],
    first,
  ) fails :relay_overloaded
}
