// Scenario files for the tests in this folder, which run the real main. A test starts from one of
// the inputs at the end, and changes just the fields that it's about.
import json { Json }
import server/scenarios { CommandResult }
import ../main { examples, movecall }

// These have the file's form. They're apart from the types that read it, so that a field which is
// renamed there fails the tests. A none is left out of the file.
pub data Input is Json {
  source: Text = "old",
  destinations: List<Destination> = [Destination { name: "new" }],
  participants: List<Participant>? = none,
  meetings: List<Meeting>? = none,
  duration_ms: Int? = none,
  playout_ms: Int? = none,
  network: Network? = none,
  mutes: List<Mute>? = none,
  crashes: List<Crash>? = none,
  cuts: List<Cut>? = none,
}

pub data Destination {
  name: Text,
  bridge_kbps: Int = 2000,
  bridge_ms: Int = 10,
  capacity_kbps: Int? = none,
}

pub data Participant { name: Text, kbps: Int, watches: List<Text>?, delay_ms: Map<Text, Int> }
pub data Meeting { name: Text, participants: List<Participant> }

pub data Network {
  jitter_ms: Int? = none,
  signal_loss_percent: Int? = none,
  signal_repeat_percent: Int? = none,
  packet_loss_percent: Int? = none,
}

pub data Mute { who: Text, muted_by: Text, at_ms: Int, for_ms: Int? }
pub data Crash { node: Text, at_ms: Int, for_ms: Int? }
pub data Cut { between: (Text, Text), at_ms: Int, for_ms: Int? }

pub fn plan(input: Input) -> CommandResult { movecall("plan -", json.encode(input)) }

pub fn run(input: Input, seed: Int? = none) -> CommandResult {
  movecall(if seed is some(number) { "run - --seed {number}" } else { "run -" }, json.encode(input))
}

// One of the files in examples/.
pub fn example(name: Str) -> Input {
  (_, contents) = examples.first_where(((file, _)) => file == name) else panic("no such example")
  json.decode_strict<Input>(contents) catch e { panic("{e}") }
}

// The relays that someone can reach, each with its delay in ms.
pub type Links = List<(Text, Int)>

pub fn person(name: Text, kbps: Int, links: Links, watches: List<Text>? = none) -> Participant {
  Participant { name, kbps, watches, delay_ms: Map.of_pairs(links) }
}

// People who differ only in their names.
pub fn people(names: [Text], kbps: Int, links: Links) -> List<Participant> {
  names.map(name => person(name, kbps, links))
}

pub fn meeting(name: Text, participants: List<Participant>) -> Meeting {
  Meeting { name, participants }
}

pub fn host_mute(who: Text, at_ms: Int, for_ms: Int? = none) -> Mute {
  Mute { who, muted_by: "host", at_ms, for_ms }
}

pub fn own_mute(who: Text, at_ms: Int, for_ms: Int? = none) -> Mute {
  Mute { who, muted_by: "participant", at_ms, for_ms }
}

pub fn crash(node: Text, at_ms: Int, for_ms: Int? = none) -> Crash { Crash { node, at_ms, for_ms } }

pub fn cut(one: Text, other: Text, at_ms: Int, for_ms: Int? = none) -> Cut {
  Cut { between: (one, other), at_ms, for_ms }
}

pub const near: Links = [("old", 15), ("new", 15)]
pub const usual: Links = [("old", 20), ("new", 20)]
pub const usual_and_spare: Links = [("old", 20), ("new", 20), ("spare", 20)]

pub const wide_new = Destination { name: "new", bridge_kbps: 10_000 }
pub const wide_spare = Destination { name: "spare", bridge_kbps: 10_000 }

// In each of these, everyone watches everyone else, and moves in the order listed.
pub const ann_and_bo = Input { participants: people(["ann", "bo"], 800, usual) }
pub const near_pair = Input { participants: people(["ann", "bo"], 500, near) }
pub const near_trio = Input { participants: people(["ann", "bo", "cy"], 500, near) }

pub const pair_with_a_spare = Input {
  destinations: [wide_new, wide_spare],
  participants: people(["ann", "bo"], 800, usual_and_spare),
}
