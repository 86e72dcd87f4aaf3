import random
import ./incidents { Condition, Incident }
import ./messages { packet_interval }
import ./runs { holds }
import ./samples { bulletin_of, random_meeting }
import ./scenario { Faults, Scenario }

// Whether the speaker is crashed, or every relay that this bulletin has them on is lost to them.
fn is_out_of_reach(
  scenario: Scenario,
  bulletin: Bulletin,
  speaker: PersonId,
  time: Duration,
) -> Bool {
  client = Node.client(speaker)
  relays = [0, 1, 2].filter(relay => bulletin.is_on(speaker, relay))
  holds(scenario, :down(client), time) or relays.all(relay => {
    holds(scenario, :down(:relay(relay)), time)
      or holds(scenario, :cut(client, :relay(relay)), time)
  })
}

test "no node's outdated mute excuses a packet of a speaker who is crashed or cut off" (seed: u32) {
  set_time_limit(120s)
  var rng = random.new(seed)
  for _ in 0..10 {
    meeting = Frozen.of(random_meeting(edit rng, 3, 2000))
    mutes = meeting.person_ids().map(person => {
      start = Duration.from_ms(rng.below(1500))
      end = start + Duration.from_ms(rng.below(1000))
      Incident { condition: :muted(person, :host), start, end }
    })

    breakages = List.filled_by(6, _ => {
      (client, relay) = (Node.client(rng.below(3)), Node.relay(rng.below(3)))
      conditions: List<Condition> = [
        :down(client),
        :down(relay),
        :cut(client, relay),
        :cut(:controller, relay),
      ]
      start = Duration.from_ms(rng.below(2500))
      end = start + Duration.from_ms(rng.below(4000))
      Incident { condition: conditions[rng.below(4)], start, end }
    })

    faults = Faults { signal_loss: 0.8 * rng.float() }
    scenario = Scenario { everyone: meeting, duration: 7s, faults, incidents: mutes + breakages }
    var published = List<(Duration, Frozen<Bulletin>)>(), excused = Set<Packet>()
    var excuses = Excuses(bulletin_of(meeting.value))
    _ = simulation.run(scenario, seed, (now, observation) => {
      if observation is :published(bulletin) { published.push((now, bulletin)) }
      excuses.observe(observation)
      packets: List<Packet> = match observation {
        :captured(number) => meeting.person_ids().map(speaker => Packet { speaker, number })
        :withheld(packet) => [packet]
        else => []
      }

      excused.extend(packets.filter(packet => excuses.covers(packet)))
    })

    for packet in excused {
      captured = packet_interval * packet.number
      if captured < (mutes[packet.speaker].end else panic("each mute is lifted")) { continue }

      // A bulletin of the same instant may have come before the packet or after it.
      first = published.find_last_where(((time, _)) => time < captured) else 0
      current = published[first..].filter(((time, _)) => time <= captured)
      expect not current.all(((_, bulletin)) => {
        is_out_of_reach(scenario, bulletin.value, packet.speaker, captured)
      })
    }
  }
}
