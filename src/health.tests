test "a bridge counts as broken only while the source is there to probe it" {
  var health = Health(2, 3s, 0s)
  for now in [2s, 4s] {
    for relay in 0..2 { health.note_alive(relay, now) }
  }

  expect not health.is_usable(1, 4s)

  health.note_alive(1, 7s)
  expect health.is_usable(1, 7s)
  health.note_alive(source, 8s)
  expect health.is_usable(1, 8s)
  expect not health.is_usable(1, 10s)
}

test "a bridge that answers keeps the source alive, and shows up one that doesn't" {
  var health = Health(3, 3s, 0s)
  for now in [2s, 4s] {
    for relay in 1..3 { health.note_alive(relay, now) }
    health.note_bridged(2, now - 30ms, now)
  }

  expect not health.is_usable(1, 4s) and health.is_usable(2, 4s)
  expect health.is_alive(source, 6999ms) and not health.is_alive(source, 7s)

  // When the source is heard from again, every bridge gets its full time.
  health.note_alive(1, 8s)
  health.note_bridged(2, 7970ms, 8s)
  expect health.is_usable(1, 8s)
}

test "while the source speaks for itself, a slow bridge doesn't hasten the verdict on another" {
  var health = Health(3, 3s, 0s)
  for relay in 0..3 { health.note_alive(relay, 2.9s) }
  health.note_bridged(2, 2.9s, 3.05s)
  expect health.is_usable(1, 3.05s)
  health.note_alive(source, 3.06s)
  expect not health.is_usable(1, 3.06s)
}
