{
  "profile": [
    {"depth": 0, "speed": 1445},
    {"depth": 4, "speed": 1450},
    {"depth": 12, "speed": 1492},
    {"depth": 40, "speed": 1480},
    {"depth": 120, "speed": 1476}
  ],
  "beacons": [
    {"name": "A", "east": 0, "north": 0, "depth": 118},
    {"name": "B", "east": 900, "north": 0, "depth": 112},
    {"name": "C", "east": 450, "north": 750, "depth": 115},
    {"name": "D", "east": 1300, "north": 700, "depth": 110}
  ],
  "fixes": [
    {"name": "10:00", "depth": 6, "pings": [
      {"beacon": "A", "seconds": 0.585547},
      {"beacon": "B", "seconds": 0.309678},
      {"beacon": "C", "seconds": 0.310177},
      {"beacon": "D", "seconds": 0.45}
    ]},
    {"name": "10:15", "depth": 6, "pings": [
      {"beacon": "A", "seconds": 0.255101},
      {"beacon": "B", "seconds": 0.433175},
      {"beacon": "D", "seconds": 0.92}
    ]}
  ]
}
