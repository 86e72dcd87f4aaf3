{
  "source": "frankfurt",
  "destinations": [
    {"name": "amsterdam", "bridge_kbps": 1500, "bridge_ms": 8},
    {"name": "paris", "bridge_kbps": 2600, "bridge_ms": 12},
    {"name": "virginia", "bridge_kbps": 10000, "bridge_ms": 45}
  ],
  "participants": [
    {"name": "ann", "kbps": 1500, "watches": ["bo", "cy"],
     "delay_ms": {"frankfurt": 12, "amsterdam": 10, "paris": 15, "virginia": 55}},
    {"name": "bo", "kbps": 600, "watches": ["ann", "cy"],
     "delay_ms": {"frankfurt": 25, "amsterdam": 20, "paris": 9, "virginia": 48}},
    {"name": "cy", "kbps": 600, "watches": ["ann", "bo", "dee"],
     "delay_ms": {"frankfurt": 18, "amsterdam": 22, "paris": 24, "virginia": 62}},
    {"name": "dee", "kbps": 800, "watches": ["ann", "eli"],
     "delay_ms": {"frankfurt": 70, "amsterdam": 75, "paris": 72, "virginia": 115}},
    {"name": "eli", "kbps": 300, "watches": ["ann", "dee"],
     "delay_ms": {"frankfurt": 30, "amsterdam": 28, "paris": 35, "virginia": 70}}
  ],
  "duration_ms": 12000,
  "network": {"jitter_ms": 15, "signal_loss_percent": 20, "signal_repeat_percent": 5},
  "mutes": [{"who": "bo", "muted_by": "host", "at_ms": 200}],
  "crashes": [
    {"node": "controller", "at_ms": 300, "for_ms": 700},
    {"node": "paris", "at_ms": 2000, "for_ms": 250}
  ],
  "cuts": [{"between": ["eli", "paris"], "at_ms": 0}]
}
