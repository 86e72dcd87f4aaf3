import random { Rng }

// Relays 1 to `relays`, most of which have a capacity. Rooms come in few sizes, so ties are common.
fn drawn(edit rng: Rng, count: Size, relays: Size) -> (List<Request>, FreeRoom) {
  all = List<RelayId>.filled_by(relays, at => at + 1)
  requests = List.filled_by(count, _ => {
    wanted = rng.between(0, relays)
    choices = rng.sample(all, wanted)
    Request { people: rng.between(1, 4), room_kbps: 100 * rng.below(6), choices }
  })

  limited = all.filter(_ => rng.chance(0.9))
  (requests, Map.of(limited, relay => (relay, 100 * rng.below(1 + 3 * count / relays))))
}

fn is_allowed(requests: [Request], free: FreeRoom, destinations: [RelayId?]) -> Bool {
  var used = Map<RelayId, Int>()
  for id, destination in destinations {
    relay = destination else continue
    if not requests[id].choices.has(relay) { return false }
    used.get_or_insert(relay, 0) += requests[id].room_kbps
  }

  free.all((relay, kbps) => (used.get(relay) else 0) <= kbps)
}

fn people_moved(requests: [Request], destinations: [RelayId?]) -> Int {
  var total = 0
  for id, destination in destinations {
    if destination is not none { total += requests[id].people }
  }

  total
}

// Tries every assignment, from the most preferred down, and keeps the first that moves most.
fn slowly(requests: [Request], free: FreeRoom, so_far: List<RelayId?> = []) -> List<RelayId?> {
  request = requests.get(so_far.size) else return so_far
  var best = List<RelayId?>()
  for rank in 0..=request.choices.size {
    var next = so_far
    next.push(request.choices.get(rank))
    if not is_allowed(requests, free, next) { continue }
    found = slowly(requests, free, next)
    if best.is_empty() or people_moved(requests, found) > people_moved(requests, best) {
      best = found
    }
  }

  best
}

test "up to ten meetings get just what trying every assignment gives" (seed: u32) {
  set_time_limit(120s)
  var rng = random.new(seed)
  for (count, relays) in [(0, 1), (2, 5), (3, 8), (5, 3), (7, 3), (10, 2)] {
    (requests, free) = drawn(edit rng, count, relays)
    expect assign(requests, free) == Assignment { destinations: slowly(requests, free) }
  }
}

test "more meetings always fit, and are only beyond doubt if no assignment moves more" (seed: u32) {
  set_time_limit(120s)
  var rng = random.new(seed)
  (drafts, free) = drawn(edit rng, 12, 2)
  requests = drafts.map(draft => Request {
    ..draft,
    choices: if draft.choices.is_empty() { [1] } else { draft.choices },
  })

  best = slowly(requests, free)
  most = people_moved(requests, best)

  assignment = assign(requests, free)
  expect is_allowed(requests, free, assignment.destinations)
  expect assignment.is_cut_short or people_moved(requests, assignment.destinations) == most

  // A good assignment isn't given up for a worse one, and one that no longer fits isn't kept.
  expect people_moved(
    requests,
    assign(requests, free, Assignment { destinations: best }).destinations,
  ) == most
  crowded = Assignment { destinations: List<RelayId?>.filled(12, 1) }
  expect is_allowed(requests, free, assign(requests, free, crowded).destinations)
}

test "ten meetings are exact however many destinations they could choose from" {
  relays = List<RelayId>.filled_by(40, at => at + 1)
  requests = List.filled_by(10, id => {
    Request { people: 1 + id, room_kbps: 100, choices: if id < 8 { relays } else { [1] } }
  })

  expect assign(requests, Map.of(relays, relay => (relay, 100)))
    == Assignment { destinations: [2, 3, 4, 5, 6, 7, 8, 9, none, 1] }
}

test "one large meeting that's listed first doesn't shut out dozens of small ones" {
  small = Request { people: 2, room_kbps: 200, choices: [1] }
  requests = [Request { people: 9, room_kbps: 7200, choices: [1] }] + List.filled(36, small)
  assignment = assign(requests, Map.of_pairs([(1, 7200)]))
  expect people_moved(requests, assignment.destinations) == 72 and assignment.is_cut_short
}
