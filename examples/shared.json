{
  "source": "old",
  "destinations": [
    {"name": "near", "bridge_kbps": 2000, "bridge_ms": 10, "capacity_kbps": 5600},
    {"name": "far", "bridge_kbps": 1000, "bridge_ms": 30}
  ],
  "meetings": [
    {"name": "standup", "participants": [
      {"name": "ann", "kbps": 800, "delay_ms": {"old": 15, "near": 15, "far": 40}},
      {"name": "bo", "kbps": 800, "delay_ms": {"old": 15, "near": 15, "far": 40}}
    ]},
    {"name": "sales", "participants": [
      {"name": "cy", "kbps": 400, "delay_ms": {"old": 15, "near": 15, "far": 40}},
      {"name": "dee", "kbps": 400, "delay_ms": {"old": 15, "near": 15, "far": 40}},
      {"name": "eli", "kbps": 400, "delay_ms": {"old": 15, "near": 15, "far": 40}}
    ]},
    {"name": "board", "participants": [
      {"name": "fay", "kbps": 800, "delay_ms": {"old": 15, "near": 15, "far": 40}},
      {"name": "gus", "kbps": 800, "delay_ms": {"old": 15, "near": 15, "far": 40}},
      {"name": "hal", "kbps": 800, "delay_ms": {"old": 15, "near": 15, "far": 40}}
    ]}
  ]
}
