{
  "runs": [
    {
      "id": "R1",
      "time": "2026-10-05T02:00:00Z",
      "measures": ["crack", "twist"],
      "covered": [{"from": 0, "to": 20000}],
      "findings": [
        {"kind": "crack", "at": 1200, "size": 6},
        {"kind": "twist", "at": 8400, "size": 4.5},
        {"kind": "crack", "at": 15000, "size": 11}
      ]
    },
    {
      "id": "R2",
      "time": "2026-11-02T02:00:00Z",
      "measures": ["crack", "twist"],
      "covered": [{"from": 0, "to": 14000}],
      "findings": [{"kind": "crack", "at": 1203, "size": 7.5}]
    }
  ],
  "repairs": [
    {"id": "W1", "time": "2026-10-12T04:30:00Z", "kind": "crack", "stretch": {"from": 14990, "to": 15010}},
    {"id": "W2", "time": "2026-10-20T05:00:00Z", "kind": "twist", "stretch": {"from": 8300, "to": 8500}}
  ]
}
