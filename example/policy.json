{
  "line": {"from": 0, "to": 20000},
  "line_speed": 160,
  "margin": 50,
  "grades": [
    {"name": "watch", "repair_days": 180},
    {"name": "minor", "speed": 120, "repair_days": 60},
    {"name": "major", "speed": 80, "repair_days": 14},
    {"name": "severe", "speed": 30, "repair_days": 3},
    {"name": "critical", "speed": 0, "repair_days": 1}
  ],
  "kinds": {
    "crack": {
      "tolerance": 5,
      "bands": {"minor": 5, "major": 10, "severe": 20, "critical": 40},
      "growth": 3,
      "size_per_meter": 1,
      "clamp": {"days": 2, "speeds": {"severe": 80, "critical": 30}}
    },
    "twist": {
      "tolerance": 10,
      "bands": {"minor": 4, "major": 5.5, "severe": 7},
      "growth": 1
    }
  },
  "cluster": {"count": 3, "within": 100},
  "recurrence_days": 365
}
