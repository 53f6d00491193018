{
  "runs": [
    {
      "id": "R3",
      "time": "2026-12-07T02:00:00Z",
      "measures": ["crack", "twist"],
      "covered": [{"from": 0, "to": 14000}, {"from": 16000, "to": 20000}],
      "findings": [
        {"kind": "crack", "at": 1198, "size": 9},
        {"kind": "twist", "at": 1280, "size": 4.2},
        {"kind": "twist", "at": 8406, "size": 3},
        {"kind": "crack", "at": 18000, "size": 2}
      ]
    }
  ]
}
