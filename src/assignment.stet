// Gives each meeting one destination or none, so that their rooms together fit the capacities.
import ./meeting { RelayId }

// How many meetings the exact search takes. Its work triples with each one.
const exact_limit = 10

pub data Request {
  people: Int,
  room_kbps: Int,
  choices: List<RelayId>,  // Best first.
}

// The kbps that's free on each destination that has a capacity.
pub type FreeRoom = Map<RelayId, Int>

pub data Assignment {
  destinations: List<RelayId?> = [],  // One for each request.
  is_cut_short: Bool = false,         // This search was inexact, and left a request out.
}

// The assignment that moves most people. In a tie, the first request gets its best choice, then the
// second, and so on. A search that's cut short still does as well as what's left of `earlier`.
pub fn assign(
  requests: [Request],
  free: FreeRoom,
  earlier: Assignment = Assignment {},
) -> Assignment {
  fitting = requests.map(request => Request {
    ..request,
    choices: request.choices.filter(relay => fits(free, relay, request.room_kbps)),
  })

  open =
    List<Size>.filled_by(fitting.size, id => id).filter(id => not fitting[id].choices.is_empty())
  as_listed = first_fit(fitting, free, open)
  if open.all(id => as_listed[id] is not none) { return Assignment { destinations: as_listed } }
  if open.size <= exact_limit {
    return Assignment { destinations: best_of_all(fitting, free, open) }
  }

  cheapest_first = open.sorted_by(id => F64(fitting[id].room_kbps) / F64(fitting[id].people))
  hardest_first = open.sorted_by(id => (fitting[id].choices.size, -fitting[id].room_kbps))
  tries = [
    as_listed,
    first_fit(fitting, free, cheapest_first),
    first_fit(fitting, free, hardest_first),
    first_fit(fitting, free, cheapest_first, earlier.destinations),
  ]

  best = tries.min_by(tried => open.sum(id => if tried[id] is none {
    fitting[id].people
  } else {
    0
  })) else panic("there are four tries")

  Assignment { destinations: best, is_cut_short: open.any(id => best[id] is none) }
}

fn fits(free: FreeRoom, relay: RelayId, room_kbps: Int) -> Bool {
  kbps = free.get(relay) else return true
  room_kbps <= kbps
}

// Keeps what it can of `kept`, and then gives each request in turn its best choice that has room.
fn first_fit(
  requests: [Request],
  free: FreeRoom,
  order: [Size],
  kept: [RelayId?] = [],
) -> List<RelayId?> {
  var destinations = List<RelayId?>.filled(requests.size, none)
  var left = copy free
  for is_keeping in [true, false] {
    for id in order {
      if destinations[id] is not none { continue }
      request = requests[id]
      relay = request.choices.first_where(choice => {
        (not is_keeping or (id < kept.size and kept[id] == choice))
          and fits(left, choice, request.room_kbps)
      }) else continue

      destinations[id] = relay
      if edit left.get(relay) is some(kbps) { kbps -= request.room_kbps }
    }
  }

  destinations
}

// Scores an assignment by one number, which has the people that it moves on top, and below that a
// digit for each open request that's higher for a better choice, and 0 for staying. Scores add up,
// so the best for each set of requests can be found one destination at a time.
fn best_of_all(requests: [Request], free: FreeRoom, open: [Size]) -> List<RelayId?> {
  count = open.size
  base = count + 1

  // The others can't fill more destinations than there are of them, so later choices never matter.
  choices = open.map(id => copy requests[id].choices.first_items(count))

  var best = List.filled(1 << count, 0)  // For each set, as a bit mask, with the relays so far.
  for relay in Set.of(choices.join([])) {
    var batches: List<Batch> = [Batch {}]  // Every set that this relay could take.
    for at, id in open {
      rank = choices[at].find(relay) else continue
      score = requests[id].people * base.pow(count) + (count - rank) * base.pow(count - 1 - at)
      larger = batches.map(batch => Batch {
        members: batch.members | (1 << at),
        room_kbps: batch.room_kbps + requests[id].room_kbps,
        score: batch.score + score,
      })

      batches += larger.filter(batch => fits(free, relay, batch.room_kbps))
    }

    best = with_one_more_relay(best, batches)
  }

  var destinations = List<RelayId?>.filled(requests.size, none)
  for at, id in open {
    digit = best[best.size - 1] / base.pow(count - 1 - at) % base
    if digit > 0 { destinations[id] = choices[at][count - digit] }
  }

  destinations
}

// Requests that go to one relay together.
data Batch { members: Int = 0, room_kbps: Int = 0, score: Int = 0 }

fn with_one_more_relay(before: [Int], batches: [Batch]) -> List<Int> {
  var best = copy before
  for batch in batches {
    others = (before.size - 1) ^ batch.members
    var rest = others
    loop {
      both = rest | batch.members
      best[both] = max(best[both], before[rest] + batch.score)
      if rest == 0 { break }
      rest = (rest - 1) & others  // The next subset of the others.
    }
  }

  best
}
