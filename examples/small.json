{
  "source": "old",
  "destinations": [{"name": "new", "bridge_kbps": 2000, "bridge_ms": 10}],
  "participants": [
    {"name": "ann", "kbps": 800, "delay_ms": {"old": 20, "new": 20}},
    {"name": "bo", "kbps": 500, "delay_ms": {"old": 15, "new": 30}}
  ],
  "crashes": [{"node": "new", "at_ms": 2000, "for_ms": 200}]
}
