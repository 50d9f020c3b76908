{
  "trigger_days": 2,
  "recovery_days": 7,
  "notice_days": 2,
  "gap_days": {"millbrook": 2},
  "uses": ["drinking", "lawns", "fountains", "car-washing", "pools", "gardens"],
  "stages": [
    {"name": "watch", "bans": ["lawns", "fountains"]},
    {"name": "warning", "bans": ["car-washing", "pools"]},
    {"name": "emergency", "bans": ["gardens"]}
  ],
  "sources": {
    "highland": [
      {"from": "04-01", "below": {"watch": 70, "warning": 55, "emergency": 35}},
      {"from": "10-01", "below": {"watch": 60, "warning": 45, "emergency": 30}}
    ],
    "millbrook": [
      {"from": "01-01", "below": {"watch": 50, "warning": 37.5, "emergency": 25}}
    ]
  },
  "zones": {
    "north": ["highland", "millbrook"],
    "harbor": ["millbrook"]
  }
}
