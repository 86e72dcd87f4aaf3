test "a bridge counts as broken only while the source is there to probe it" {
  var health = Health(2, 3s, 0s)
  for now in [2s, 4s] {
    for relay in 0..2 { health.note_alive(relay, now) }
  }

  expect not health.is_usable(1, 4s)

  health.note_alive(1, 7s)
  expect health.is_usable(1, 7s)
  health.note_alive(source, 8s)
  expect health.is_usable(1, 8s)
  expect not health.is_usable(1, 10s)
}
