// Runs every node on the simulated network, and tells an observer what happens.
import ./agenda { Agenda }
import ./bulletin { Bulletin }
import ./client { Client, Playback }
import ./dispatcher { Dispatcher }
import ./incidents { Condition, Conditions }
import ./meeting { Node, PersonId, RelayId }
import ./messages { Frame, Packet, Signal, heartbeat_interval, packet_interval }
import ./network { Network }
import ./relay { Forwarding, Origin, Relay }
import ./scenario { Scenario }

pub type Observation =
  | began(Condition)
  | ended(Condition)
  | published(Frozen<Bulletin>)  // The first bulletin, or one that the controller has changed.
  | signaled(Signal)             // A signal has reached a running node.
  | captured(number: Int)        // Every speaker's packet with this number is due.
  | sent(Packet)
  | withheld(Packet)  // Its speaker's client, a relay or a watcher has stopped it for a mute.
  | bridged(Packet, from: RelayId, Frozen<Bulletin>)  // With the bulletin that the relay followed.
  | served(Packet, copies: Int, from: RelayId, Frozen<Bulletin>)  // Sent on to that many clients.
  | received(PersonId, Frame)
  | played(PersonId, number: Int, speakers: Set<PersonId>)  // For every number, even with nothing.

type Event =
  | begin(Condition)
  | end(Condition)
  | heartbeat
  | signal(Signal)
  | capture(number: Int)
  | to_relay(RelayId, Frame, Origin)
  | to_client(PersonId, Frame, from: RelayId)
  | play(number: Int)

type World {
  dispatcher: Dispatcher,
  relays: List<Relay>,
  clients: List<Client>,
  network: Network,
  conditions: Conditions,
  agenda: Agenda<Event>,
  now: Duration = 0s,
  observations: List<Observation> = [],
}

// How a run leaves things. A controller that's down is as it was when it crashed.
pub data Ending { dispatcher: Dispatcher, conditions: Conditions }

pub fn Ending.is_controller_down(self) -> Bool { @conditions.has(:down(:controller)) }

// The same seed gives the same run.
pub fn run<E>(scenario: Scenario, seed: Int, observe: fn(Duration, Observation) fails E) -> Ending {
  var world = World(scenario, seed)
  while world.step(until: scenario.duration) {
    for observation in world.observations { observe(world.now, observation) }
    world.observations.clear()
  }

  Ending { dispatcher: world.dispatcher, conditions: world.conditions }
}

fn World.new(scenario: Scenario, seed: Int) -> World {
  everyone = scenario.everyone
  var agenda = Agenda<Event>()

  // Beginnings are added first, so that there's no break between two incidents that touch.
  for incident in scenario.incidents { agenda.add(incident.start, :begin(incident.condition)) }
  for incident in scenario.incidents {
    agenda.add(incident.end else continue, :end(incident.condition))
  }

  agenda.add(0s, :heartbeat)
  agenda.add(0s, :capture(0))

  // Every other time is a whole millisecond, so a packet that arrives just as it's due is played.
  agenda.add(everyone.playout_delay + 1us, :play(0))

  dispatcher = Dispatcher(Frozen.of(scenario.directory()))
  bulletin = Frozen.of(dispatcher.bulletin)
  World {
    dispatcher,
    relays: List.filled_by(everyone.sites.size, id => Relay(id, bulletin)),
    clients: List.filled_by(everyone.people.size, id => Client(id, bulletin)),
    network: Network(everyone, scenario.faults, seed),
    conditions: Conditions(),
    agenda,
    observations: [:published(bulletin)],
  }
}

// Handles the next event. Returns false when the time is up.
fn World.step(edit self, until: Duration) -> Bool {
  (time, event) = @agenda.pop() else panic("there's always another heartbeat")
  if time >= until { return false }
  @now = time
  version = @dispatcher.bulletin.version
  match event {
    :begin(condition) => if @conditions.begin(condition) { @set_condition(condition, true) }
    :end(condition) => if @conditions.end(condition) { @set_condition(condition, false) }
    :heartbeat => @heartbeat()
    :signal(signal) => if @is_up(signal.recipient()) { @deliver(signal) }
    :capture(number) => @capture(number)
    :to_relay(relay, frame, origin) => if @is_up(:relay(relay)) { @forward(relay, frame, origin) }
    :to_client(person, frame, from) => if @is_up(:client(person)) {
      @observations.push(:received(person, frame))
      @clients[person].buffer(frame, from)
    }
    :play(number) => @play(number)
  }

  if @dispatcher.bulletin.version != version {
    @observations.push(:published(Frozen.of(@dispatcher.bulletin)))
  }

  true
}

fn World.is_up(self, node: Node) -> Bool { not @conditions.has(:down(node)) }

fn World.set_condition(edit self, condition: Condition, holds: Bool) {
  @observations.push(if holds { :began(condition) } else { :ended(condition) })
  match condition {
    :down(:client(person)) => if holds { @clients[person].crash() }
    :down(:relay(relay)) => if holds { @relays[relay].crash() }
    :down(:controller) => if not holds {
      @dispatcher.restart(@now)
      for person in 0..@clients.size { @pass_on_host_mute(person) }
    }
    :muted(person, :participant) => @clients[person].set_self_muted(holds)
    :muted(person, :host) => if @is_up(:controller) { @pass_on_host_mute(person) }
    :cut(_, _) => {}
  }
}

// The host asks the controller, and asks again after a restart.
fn World.pass_on_host_mute(edit self, person: PersonId) {
  is_muted = @conditions.has(:muted(person, :host))
  if @dispatcher.bulletin.is_muted(person) != is_muted { @dispatcher.set_muted(person, is_muted) }
}

fn World.heartbeat(edit self) {
  @agenda.add(@now + heartbeat_interval, :heartbeat)
  for node in @dispatcher.bulletin.everyone().nodes() {
    if not @is_up(node) { continue }
    signals = match node {
      :controller => @dispatcher.heartbeat(@now)
      :relay(relay) => @relays[relay].heartbeat(@now)
      :client(person) => @clients[person].heartbeat(@now)
    }

    for signal in signals { @send_signal(node, signal) }
  }
}

fn World.deliver(edit self, signal: Signal) {
  @observations.push(:signaled(signal))
  match signal {
    :to_client(person, content) => if @clients[person].receive(content) is some(reply) {
      @send_signal(:client(person), reply)
    }
    :to_relay(relay, content) => for reply in @relays[relay].receive(content) {
      @send_signal(:relay(relay), reply)
    }
    :to_controller(content) => @dispatcher.receive(content, @now)
  }
}

fn World.capture(edit self, number: Int) {
  @agenda.add(@now + packet_interval, :capture(number + 1))
  @observations.push(:captured(number))
  for speaker in 0..@clients.size {
    packet = Packet { speaker, number }
    if @clients[speaker].is_muted() { @observations.push(:withheld(packet)) }

    frame = Frame { packet, version: @clients[speaker].bulletin.version }
    for relay in @clients[speaker].uplinks() {
      @observations.push(:sent(packet))
      @send_frame(frame, :client(speaker), :relay(relay), :to_relay(relay, frame, :speaker))
    }
  }
}

fn World.forward(edit self, relay: RelayId, arrived: Frame, origin: Origin) {
  bulletin = @relays[relay].bulletin
  Forwarding { frame, watchers, bridge_to } = @relays[relay].forward(arrived, origin)
  if frame.is_blank {
    @observations.push(:withheld(frame.packet))
  } else {
    @observations.push(:served(frame.packet, watchers.size, relay, bulletin))
    if bridge_to is not none { @observations.push(:bridged(frame.packet, relay, bulletin)) }
  }

  for watcher in watchers {
    @send_frame(frame, :relay(relay), :client(watcher), :to_client(watcher, frame, relay))
  }

  if bridge_to is some(peer) {
    @send_frame(frame, :relay(relay), :relay(peer), :to_relay(peer, frame, :bridge))
  }
}

fn World.play(edit self, number: Int) {
  @agenda.add(@now + packet_interval, :play(number + 1))
  for person in 0..@clients.size {
    Playback { speakers, withheld } = take @clients[person].play(number)
    for speaker in withheld { @observations.push(:withheld(Packet { speaker, number })) }
    @observations.push(:played(person, number, speakers))
  }
}

fn World.send_signal(edit self, from: Node, signal: Signal) {
  if @conditions.is_cut(from, signal.recipient()) { return }
  for delay in @network.signal_delays(signal, from) { @agenda.add(@now + delay, :signal(signal)) }
}

fn World.send_frame(edit self, frame: Frame, from: Node, to: Node, take arrival: Event) {
  if @conditions.is_cut(from, to) { return }
  if @network.frame_delay(frame, from, to) is some(delay) { @agenda.add(@now + delay, arrival) }
}
