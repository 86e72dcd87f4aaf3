{
  "source": "old",
  "destinations": [{"name": "new", "bridge_kbps": 8000, "bridge_ms": 10}],
  "participants": [
    {"name": "ann", "kbps": 800, "delay_ms": {"old": 15, "new": 15}},
    {"name": "bo", "kbps": 800, "delay_ms": {"old": 15, "new": 15}},
    {"name": "cy", "kbps": 800, "delay_ms": {"old": 15, "new": 15}},
    {"name": "dee", "kbps": 800, "delay_ms": {"old": 15, "new": 15}},
    {"name": "eli", "kbps": 800, "delay_ms": {"old": 15, "new": 15}},
    {"name": "fay", "kbps": 800, "delay_ms": {"old": 15, "new": 15}},
    {"name": "gus", "kbps": 800, "delay_ms": {"old": 15, "new": 15}},
    {"name": "hal", "kbps": 800, "delay_ms": {"old": 15, "new": 15}},
    {"name": "ida", "kbps": 800, "delay_ms": {"old": 15, "new": 15}},
    {"name": "jo", "kbps": 800, "delay_ms": {"old": 15, "new": 15}},
    {"name": "kit", "kbps": 800, "delay_ms": {"old": 15, "new": 15}},
    {"name": "lou", "kbps": 800, "delay_ms": {"old": 15, "new": 15}}
  ],
  "mutes": [
    {"who": "cy", "muted_by": "host", "at_ms": 0},
    {"who": "dee", "muted_by": "host", "at_ms": 0},
    {"who": "eli", "muted_by": "host", "at_ms": 0},
    {"who": "fay", "muted_by": "host", "at_ms": 0},
    {"who": "gus", "muted_by": "host", "at_ms": 0},
    {"who": "hal", "muted_by": "host", "at_ms": 0},
    {"who": "ida", "muted_by": "host", "at_ms": 0},
    {"who": "jo", "muted_by": "host", "at_ms": 0},
    {"who": "kit", "muted_by": "host", "at_ms": 0},
    {"who": "lou", "muted_by": "host", "at_ms": 0}
  ]
}
