const valid = `
  {
    "source": "old",
    "destinations": [{"name": "new", "bridge_kbps": 900, "bridge_ms": 15}],
    "participants": [
      {"name": "ann", "kbps": 100, "delay_ms": {"old": 10, "new": 20}},
      {"name": "bo", "kbps": 200, "watches": ["cy"], "delay_ms": {"old": 30}},
      {"name": "cy", "kbps": 400, "watches": [], "delay_ms": {"old": 40}}
    ],
    "network": {"signal_loss_percent": 25},
    "mutes": [{"who": "cy", "muted_by": "host", "at_ms": 0}],
    "crashes": [{"node": "controller", "at_ms": 500, "for_ms": 250}],
    "cuts": [{"between": ["ann", "new"], "at_ms": 1000}]
  }
  `

const two_meetings = `
  {
    "source": "old",
    "destinations": [{"name": "new", "bridge_kbps": 900, "bridge_ms": 15}],
    "meetings": [
      {"name": "solo", "participants": [{"name": "ann", "kbps": 100, "delay_ms": {"old": 10}}]},
      {"name": "sales", "participants": [
        {"name": "bo", "kbps": 200, "watches": ["cy"], "delay_ms": {"old": 30}},
        {"name": "cy", "kbps": 400, "delay_ms": {"old": 40}},
        {"name": "dee", "kbps": 400, "delay_ms": {"old": 40}}
      ]}
    ],
    "mutes": [{"who": "cy", "muted_by": "host", "at_ms": 0}]
  }
  `

// Why a valid file is refused once one piece of it is replaced.
fn refusal(piece: Str, replacement: Str, file: Str = valid) -> Text {
  _ = parse(file.replace(piece, replacement)) catch e { return e.message }
  "accepted"
}

test "names become ids, and someone who lists nobody watches everyone else" {
  meeting = parse(valid).everyone
  expect meeting.sites.map(site => site.name) == ["old", "new"]
  expect meeting.people.map(person => "{person.watches}") == ["[1, 2]", "[2]", "[]"]
  expect meeting.people.map(person => "{person.watchers}") == ["[]", "[0]", "[0, 1]"]
  expect meeting.link_delay(0, 1) == 20ms
  expect meeting.people.map(person => person.kbps) == [100, 200, 400]
}

test "nothing is set aside for someone whom the host keeps muted for the file's duration" {
  expect parse(valid).everyone.demand_kbps(0) == 200
  for (times, kbps) in [
    (`"at_ms": 1`, 600),
    (`"at_ms": 0, "for_ms": 29999`, 600),
    (`"at_ms": 0, "for_ms": 30000`, 200),
  ] {
    expect parse(valid.replace(`"at_ms": 0`, times)).everyone.demand_kbps(0) == kbps
  }
}

test "a meeting that makes no sense is refused" {
  expect refusal(`"bo"`, `"ann"`) == `two participants are named "ann"`
  expect refusal(`"name": "new"`, `"name": "old"`) == `two relays are named "old"`
  expect refusal(`["cy"]`, `["di"]`) == `no participant is named "di"`
  expect refusal(`["cy"]`, `["bo"]`) == "bo can't watch their own stream"
  expect refusal(`["cy"]`, `["cy", "cy"]`) == "bo watches cy twice"
  expect refusal(`"old": 30`, `"far": 30`) == `no relay is named "far"`
  expect refusal(`"old": 30`, `"new": 30`) == "bo needs a delay to old"
  expect refusal(`{"name": "new", "bridge_kbps": 900, "bridge_ms": 15}`, "")
    == "there's no destination"
}

test "someone who lists nobody watches the rest of their own meeting" {
  scenario = parse(two_meetings)
  expect scenario.groups == [Group { name: "solo", size: 1 }, Group { name: "sales", size: 3 }]
  expect scenario.everyone.people.map(person => "{person.watches}")
    == ["[]", "[2]", "[1, 3]", "[1, 2]"]
  expect scenario.incidents == [Incident { condition: :muted(2, :host), start: 0s }]
}

test "meetings that make no sense are refused" {
  ann = `{"name": "ann", "kbps": 100, "delay_ms": {"old": 10}}`
  for (piece, replacement, message) in [
    (`["cy"]`, `["ann"]`, "bo can't watch ann, who is in another meeting"),
    (`["cy"]`, `["di"]`, `no participant is named "di"`),
    (ann, "", `the meeting "solo" is empty`),
    (`"solo"`, `"sales"`, `two meetings are named "sales"`),
    (`"ann"`, `"dee"`, `two participants are named "dee"`),
    (`"solo"`, `"dee"`, `a meeting and a node are both named "dee"`),
    (`"mutes"`, `"participants": [], "mutes"`, `give "participants" or "meetings", not both`),
  ] {
    expect refusal(piece, replacement, two_meetings) == message
  }

  expect parse(`{"source": "old", "destinations": []}`) fails Invalid {
    message: `"participants": is needed`,
  }
}

test "incidents and faults are read" {
  scenario = parse(valid)
  expect scenario.faults == Faults { signal_loss: 0.25 }
  expect scenario.incidents == [
    Incident { condition: :muted(2, :host), start: 0s },
    Incident { condition: :down(:controller), start: 500ms, end: 750ms },
    Incident { condition: :cut(:client(0), :relay(1)), start: 1s },
  ]
}

test "an incident that makes no sense is refused" {
  expect refusal(`"bo"`, `"controller"`) == `two nodes are named "controller"`
  expect refusal(`"controller"`, `"boss"`) == `no node is named "boss"`
  expect refusal(`"who": "cy"`, `"who": "old"`) == "old has no stream to mute"
  expect refusal(`["ann", "new"]`, `["bo", "new"]`) == "there's no link to cut between bo and new"
  expect refusal(`["ann", "new"]`, `["old", "old"]`) == "there's no link to cut between old and old"
}

test "a bad field is named" {
  expect refusal("25}", "101}").contains("must be from 0 to 100")
  expect refusal("200", "-1").contains("participants[1].kbps")
  expect refusal(`"bo"`, `"b\u001b"`).contains("participants[1].name")
  expect refusal("watches", "watchs").contains("watchs")
}

test "a damaged file is read or refused, and never panics" (position: u16, byte: u8) {
  file = each(valid, two_meetings)
  var contents = copy file.bytes
  contents[Int(position) % contents.size] = byte
  _ = parse(contents) catch e { expect not e.message.is_empty() }
}
