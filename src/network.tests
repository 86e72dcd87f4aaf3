import ./samples { all_watch_all }

test "messages are delayed, lost and repeated about as often as the scenario says" {
  meeting = Frozen.of(Meeting { ..all_watch_all(1), jitter: 5ms })
  var network =
    Network(meeting, Faults { signal_loss: 0.5, signal_repeat: 0.2, packet_loss: 0.1 }, 1)

  copies = List.filled_by(1000, _ => network.signal_delays(:controller, :client(0)).size)
  expect 450 < copies.count(count => count == 0) < 550
  expect 70 < copies.count(count => count == 2) < 130

  delays =
    List.filled_by(1000, _ => network.packet_delay(:relay(1), :relay(0))).filter_map(delay => delay)
  expect 870 < delays.size < 930
  expect delays.min() == 20ms and delays.max() == 25ms
}
