import ./messages { Packet }
import ./samples { all_watch_all, bulletin_of_three }

const frame = Frame { packet: Packet { speaker: 0, number: 0 }, version: 0 }

test "messages are delayed, lost and repeated about as often as the scenario says" {
  meeting = Frozen.of(Meeting { ..all_watch_all(1), jitter: 5ms })
  var network =
    Network(meeting, Faults { signal_loss: 0.5, signal_repeat: 0.2, packet_loss: 0.1 }, 1)

  update = Signal.to_client(0, :update(bulletin_of_three()))
  copies = List.filled_by(1000, _ => network.signal_delays(update, :controller).size)
  expect 450 < copies.count(count => count == 0) < 550
  expect 70 < copies.count(count => count == 2) < 130

  delays = List
    .filled_by(1000, _ => network.frame_delay(frame, :relay(1), :relay(0)))
    .filter_map(delay => delay)
  expect 870 < delays.size < 930
  expect delays.min() == 20ms and delays.max() == 25ms
}

test "blanks and catch-ups don't change the luck of other messages" (seed: Int) {
  meeting = Frozen.of(Meeting { ..all_watch_all(1), jitter: 50ms })
  var busy = Network(meeting, Faults {}, seed), quiet = Network(meeting, Faults {}, seed)
  for _ in 0..10 {
    _ = busy.frame_delay(Frame { ..frame, is_blank: true }, :relay(1), :relay(0))
    _ = busy.signal_delays(:to_relay(0, :catch_up(bulletin_of_three())), :relay(1))
    expect busy.frame_delay(frame, :relay(1), :relay(0))
      == quiet.frame_delay(frame, :relay(1), :relay(0))
  }
}
